// Playoffs with conferences.
import random
import server/scenarios { CommandResult, run_command }
import ../main { refusal, with_tool }
import ../plain
import ../samples
import ./csv_report { short_names, table_of }

test "two conferences need crews in one city" with scenarios {
  file = """
    conference East
    conference West
    team 1 Comets city Chicago strength 3 conference East
    team 2 Nomads city "New York" strength 1 conference East
    team 3 Otters city Omaha strength 1 conference East
    team 1 Herons city Houston strength 1 conference West
    team 2 Yetis city "New York" strength 3 conference West
    team 3 Pilots city Portland strength 1 conference West
    round "Wild Card" byes 1
    round "Conference Finals" reseed
    round Final at "Las Vegas"

    """
  stdout = """
    Wild Card: matchups
       certain  (East 3) Otters  at (East 2) Nomads  in New York
       certain  (West 3) Pilots  at (West 2) Yetis   in New York

    Wild Card: byes
       certain  (East 1) Comets
       certain  (West 1) Herons

    Wild Card: host cities
       certain  New York, at least 2 games

    Conference Finals: matchups
         75.0%  (West 2) Yetis   at (West 1) Herons  in Houston
         50.0%  (East 2) Nomads  at (East 1) Comets  in Chicago
         50.0%  (East 3) Otters  at (East 1) Comets  in Chicago
         25.0%  (West 3) Pilots  at (West 1) Herons  in Houston

    Conference Finals: host cities
       certain  Chicago
       certain  Houston

    Final: matchups
         42.2%  (West 2) Yetis   vs (East 1) Comets  in Las Vegas
         23.4%  (West 1) Herons  vs (East 1) Comets  in Las Vegas
          9.4%  (West 3) Pilots  vs (East 1) Comets  in Las Vegas
          7.0%  (West 2) Yetis   vs (East 2) Nomads  in Las Vegas
          7.0%  (West 2) Yetis   vs (East 3) Otters  in Las Vegas
          3.9%  (West 1) Herons  vs (East 2) Nomads  in Las Vegas
          3.9%  (West 1) Herons  vs (East 3) Otters  in Las Vegas
          1.6%  (West 3) Pilots  vs (East 2) Nomads  in Las Vegas
          1.6%  (West 3) Pilots  vs (East 3) Otters  in Las Vegas

    Final: host cities
       certain  Las Vegas

    East champion
         75.0%  (East 1) Comets
         12.5%  (East 2) Nomads
         12.5%  (East 3) Otters

    West champion
         56.3%  (West 2) Yetis
         31.3%  (West 1) Herons
         12.5%  (West 3) Pilots

    Champion
         45.7%  (East 1) Comets
         31.6%  (West 2) Yetis
          9.8%  (West 1) Herons
          4.5%  (East 2) Nomads
          4.5%  (East 3) Otters
          3.9%  (West 3) Pilots

    """
  with_tool(file, () => { expect run_command("bracket") == CommandResult { stdout } })
}

test "one conference's results may run rounds ahead of the other's" with scenarios {
  file = """
    conference AFC
    conference NFC
    team 1 Chiefs city "Kansas City" strength 3 conference AFC
    team 2 Bills city Buffalo strength 3 conference AFC
    team 3 Ravens city Baltimore strength 1 conference AFC
    team 4 Texans city Houston strength 1 conference AFC
    team 5 Chargers city "Los Angeles" strength 1 conference AFC
    team 6 Steelers city Pittsburgh strength 1 conference AFC
    team 7 Broncos city Denver strength 1 conference AFC
    team 1 Lions city Detroit strength 3 conference NFC
    team 2 Eagles city Philadelphia strength 1 conference NFC
    team 3 Bucs city Tampa strength 1 conference NFC
    team 4 Rams city "Los Angeles" strength 1 conference NFC
    team 5 Vikings city Minneapolis strength 1 conference NFC
    team 6 Commanders city Washington strength 1 conference NFC
    team 7 Packers city "Green Bay" strength 1 conference NFC
    round "Wild Card" byes 1
    round Divisional reseed
    round Championships reseed
    round Final at "New Orleans"
    result Broncos beats Bills
    result Ravens beats Steelers
    result Chargers beats Texans
    result Broncos beats Chiefs
    result Chargers beats Ravens
    result Eagles beats Packers
    result Rams beats Vikings

    """
  stdout = """
    kind,round,team,opponent,city,games,winner,verdict,chance,conference
    matchup,Wild Card,Bills,Broncos,Buffalo,,Broncos,certain,1.000000000000,AFC
    matchup,Wild Card,Ravens,Steelers,Baltimore,,Ravens,certain,1.000000000000,AFC
    matchup,Wild Card,Texans,Chargers,Houston,,Chargers,certain,1.000000000000,AFC
    matchup,Wild Card,Eagles,Packers,Philadelphia,,Eagles,certain,1.000000000000,NFC
    matchup,Wild Card,Bucs,Commanders,Tampa,,,certain,1.000000000000,NFC
    matchup,Wild Card,Rams,Vikings,Los Angeles,,Rams,certain,1.000000000000,NFC
    bye,Wild Card,Chiefs,,,,,certain,1.000000000000,AFC
    bye,Wild Card,Lions,,,,,certain,1.000000000000,NFC
    city,Wild Card,,,Buffalo,1,,certain,1.000000000000,
    city,Wild Card,,,Baltimore,1,,certain,1.000000000000,
    city,Wild Card,,,Houston,1,,certain,1.000000000000,
    city,Wild Card,,,Los Angeles,1,,certain,1.000000000000,
    city,Wild Card,,,Philadelphia,1,,certain,1.000000000000,
    city,Wild Card,,,Tampa,1,,certain,1.000000000000,
    matchup,Divisional,Chiefs,Broncos,Kansas City,,Broncos,certain,1.000000000000,AFC
    matchup,Divisional,Ravens,Chargers,Baltimore,,Chargers,certain,1.000000000000,AFC
    matchup,Divisional,Lions,Rams,Detroit,,,possible,0.500000000000,NFC
    matchup,Divisional,Lions,Commanders,Detroit,,,possible,0.500000000000,NFC
    matchup,Divisional,Eagles,Bucs,Philadelphia,,,possible,0.500000000000,NFC
    matchup,Divisional,Eagles,Rams,Philadelphia,,,possible,0.500000000000,NFC
    city,Divisional,,,Kansas City,1,,certain,1.000000000000,
    city,Divisional,,,Baltimore,1,,certain,1.000000000000,
    city,Divisional,,,Detroit,1,,certain,1.000000000000,
    city,Divisional,,,Philadelphia,1,,certain,1.000000000000,
    matchup,Championships,Chargers,Broncos,Los Angeles,,,certain,1.000000000000,AFC
    matchup,Championships,Lions,Eagles,Detroit,,,possible,0.375000000000,NFC
    matchup,Championships,Lions,Bucs,Detroit,,,possible,0.187500000000,NFC
    matchup,Championships,Lions,Rams,Detroit,,,possible,0.187500000000,NFC
    matchup,Championships,Eagles,Rams,Philadelphia,,,possible,0.062500000000,NFC
    matchup,Championships,Eagles,Commanders,Philadelphia,,,possible,0.062500000000,NFC
    matchup,Championships,Bucs,Rams,Tampa,,,possible,0.062500000000,NFC
    matchup,Championships,Rams,Commanders,Los Angeles,,,possible,0.062500000000,NFC
    city,Championships,,,Los Angeles,1,,certain,1.000000000000,
    city,Championships,,,Detroit,1,,possible,0.750000000000,
    city,Championships,,,Philadelphia,1,,possible,0.125000000000,
    city,Championships,,,Los Angeles,2,,possible,0.062500000000,
    city,Championships,,,Tampa,1,,possible,0.062500000000,
    matchup,Final,Chargers,Lions,New Orleans,,,possible,0.281250000000,
    matchup,Final,Broncos,Lions,New Orleans,,,possible,0.281250000000,
    matchup,Final,Chargers,Eagles,New Orleans,,,possible,0.078125000000,
    matchup,Final,Broncos,Eagles,New Orleans,,,possible,0.078125000000,
    matchup,Final,Chargers,Rams,New Orleans,,,possible,0.070312500000,
    matchup,Final,Broncos,Rams,New Orleans,,,possible,0.070312500000,
    matchup,Final,Chargers,Bucs,New Orleans,,,possible,0.039062500000,
    matchup,Final,Broncos,Bucs,New Orleans,,,possible,0.039062500000,
    matchup,Final,Chargers,Commanders,New Orleans,,,possible,0.031250000000,
    matchup,Final,Broncos,Commanders,New Orleans,,,possible,0.031250000000,
    city,Final,,,New Orleans,1,,certain,1.000000000000,
    conference_champion,,Chargers,,,,,possible,0.500000000000,AFC
    conference_champion,,Broncos,,,,,possible,0.500000000000,AFC
    conference_champion,,Lions,,,,,possible,0.562500000000,NFC
    conference_champion,,Eagles,,,,,possible,0.156250000000,NFC
    conference_champion,,Rams,,,,,possible,0.140625000000,NFC
    conference_champion,,Bucs,,,,,possible,0.078125000000,NFC
    conference_champion,,Commanders,,,,,possible,0.062500000000,NFC
    champion,,Lions,,,,,possible,0.421875000000,NFC
    champion,,Chargers,,,,,possible,0.179687500000,AFC
    champion,,Broncos,,,,,possible,0.179687500000,AFC
    champion,,Eagles,,,,,possible,0.078125000000,NFC
    champion,,Rams,,,,,possible,0.070312500000,NFC
    champion,,Bucs,,,,,possible,0.039062500000,NFC
    champion,,Commanders,,,,,possible,0.031250000000,NFC

    """
  with_tool(file, () => {
    expect run_command("bracket --csv") == CommandResult { stdout }
  })
}

test "--follow takes a game between champions once it's certain" with scenarios {
  file = """
    team 2 D city Denver rank 30 conference east strength 1
    team 1 C city Chicago conference EAST rank 4 strength 1
    conference West
    team 1 A city Austin strength 1 conference West rank 9
    team 2 B city Boston strength 1 rank 2 conference West
    round Semis
    round Final
    conference East
    chance A beats C 75%
    chance D beats B 25%
    chance A beats B 75%

    """
  stdout = """
    Semis: matchups
       certain  (West 2) B  at (West 1) A  in Austin
       certain  (East 2) D  at (East 1) C  in Chicago

    Semis: host cities
       certain  Austin
       certain  Chicago

    Final: matchups
         37.5%  (East 2) D  at (West 1) A  in Austin
         37.5%  (West 1) A  at (East 1) C  in Chicago
         12.5%  (East 1) C  at (West 2) B  in Boston
         12.5%  (East 2) D  at (West 2) B  in Boston

    Final: host cities
         37.5%  Austin
         37.5%  Chicago
         25.0%  Boston

    West champion
         75.0%  (West 1) A
         25.0%  (West 2) B

    East champion
         50.0%  (East 1) C
         50.0%  (East 2) D

    Champion
         46.9%  (West 1) A
         21.9%  (East 2) D
         15.6%  (West 2) B
         15.6%  (East 1) C

    === C beats D ===

    Semis: matchups
       certain  (West 2) B  at (West 1) A  in Austin
       certain  (East 2) D  at (East 1) C  in Chicago  won by C

    Semis: host cities
       certain  Austin
       certain  Chicago

    Final: matchups
         75.0%  (West 1) A  at (East 1) C  in Chicago
         25.0%  (East 1) C  at (West 2) B  in Boston

    Final: host cities
         75.0%  Chicago
         25.0%  Boston

    West champion
         75.0%  (West 1) A
         25.0%  (West 2) B

    East champion
       certain  (East 1) C

    Champion
         56.3%  (West 1) A
         31.3%  (East 1) C
         12.5%  (West 2) B

    === A beats B ===

    Semis: matchups
       certain  (West 2) B  at (West 1) A  in Austin   won by A
       certain  (East 2) D  at (East 1) C  in Chicago  won by C

    Semis: host cities
       certain  Austin
       certain  Chicago

    Final: matchups
       certain  (West 1) A  at (East 1) C  in Chicago

    Final: host cities
       certain  Chicago

    West champion
       certain  (West 1) A

    East champion
       certain  (East 1) C

    Champion
         75.0%  (West 1) A
         25.0%  (East 1) C

    === A beats C ===

    Semis: matchups
       certain  (West 2) B  at (West 1) A  in Austin   won by A
       certain  (East 2) D  at (East 1) C  in Chicago  won by C

    Semis: host cities
       certain  Austin
       certain  Chicago

    Final: matchups
       certain  (West 1) A  at (East 1) C  in Chicago  won by A

    Final: host cities
       certain  Chicago

    West champion
       certain  (West 1) A

    East champion
       certain  (East 1) C

    Champion
       certain  (West 1) A

    """
  input = """
    result C beats D
    result A beats C
    result A beats B
    result A beats C

    """
  early = refusal(2, "that game isn't certain yet, so an earlier result is missing")
  with_tool(file, () => {
    expect run_command("bracket --follow", input) == CommandResult { ..early, stdout }
  })
}

test "five champions start in the order of conferences, and are reseeded by rank" with scenarios {
  file = """
    conference North
    conference South
    conference East
    conference West
    conference Central
    team 1 A city Austin strength 1 conference North rank 5
    team 2 B city Boston strength 1 conference North rank 10
    team 1 C city Chicago strength 1 conference South rank 3
    team 2 D city Denver strength 1 conference South rank 8
    team 1 E city Erie strength 1 conference East rank 1
    team 2 F city Fresno strength 1 conference East rank 6
    team 1 G city Gary strength 1 conference West rank 7
    team 2 H city Houston strength 1 conference West rank 9
    team 1 I city Irvine strength 1 conference Central rank 4
    team 2 J city Juneau strength 1 conference Central rank 2
    round Regions
    round Play-in byes 3
    round Semis reseed
    round Final
    result A beats B
    result C beats D
    result F beats E
    result G beats H

    """
  stdout = """
    kind,round,team,opponent,city,games,winner,verdict,chance,conference
    matchup,Regions,A,B,Austin,,A,certain,1.000000000000,North
    matchup,Regions,C,D,Chicago,,C,certain,1.000000000000,South
    matchup,Regions,E,F,Erie,,F,certain,1.000000000000,East
    matchup,Regions,G,H,Gary,,G,certain,1.000000000000,West
    matchup,Regions,I,J,Irvine,,,certain,1.000000000000,Central
    city,Regions,,,Austin,1,,certain,1.000000000000,
    city,Regions,,,Chicago,1,,certain,1.000000000000,
    city,Regions,,,Erie,1,,certain,1.000000000000,
    city,Regions,,,Gary,1,,certain,1.000000000000,
    city,Regions,,,Irvine,1,,certain,1.000000000000,
    matchup,Play-in,I,G,Irvine,,,possible,0.500000000000,
    matchup,Play-in,J,G,Juneau,,,possible,0.500000000000,
    bye,Play-in,A,,,,,certain,1.000000000000,North
    bye,Play-in,C,,,,,certain,1.000000000000,South
    bye,Play-in,F,,,,,certain,1.000000000000,East
    city,Play-in,,,Irvine,1,,possible,0.500000000000,
    city,Play-in,,,Juneau,1,,possible,0.500000000000,
    matchup,Semis,A,F,Austin,,,possible,0.500000000000,
    matchup,Semis,C,G,Chicago,,,possible,0.500000000000,
    matchup,Semis,C,A,Chicago,,,possible,0.250000000000,
    matchup,Semis,C,F,Chicago,,,possible,0.250000000000,
    matchup,Semis,I,A,Irvine,,,possible,0.250000000000,
    matchup,Semis,J,F,Juneau,,,possible,0.250000000000,
    city,Semis,,,Chicago,1,,certain,1.000000000000,
    city,Semis,,,Austin,1,,possible,0.500000000000,
    city,Semis,,,Irvine,1,,possible,0.250000000000,
    city,Semis,,,Juneau,1,,possible,0.250000000000,
    matchup,Final,C,A,Chicago,,,possible,0.187500000000,
    matchup,Final,C,F,Chicago,,,possible,0.187500000000,
    matchup,Final,A,F,Austin,,,possible,0.125000000000,
    matchup,Final,A,G,Austin,,,possible,0.125000000000,
    matchup,Final,F,G,Fresno,,,possible,0.125000000000,
    matchup,Final,C,I,Chicago,,,possible,0.062500000000,
    matchup,Final,I,F,Irvine,,,possible,0.062500000000,
    matchup,Final,J,A,Juneau,,,possible,0.062500000000,
    matchup,Final,J,C,Juneau,,,possible,0.062500000000,
    city,Final,,,Chicago,1,,possible,0.437500000000,
    city,Final,,,Austin,1,,possible,0.250000000000,
    city,Final,,,Fresno,1,,possible,0.125000000000,
    city,Final,,,Juneau,1,,possible,0.125000000000,
    city,Final,,,Irvine,1,,possible,0.062500000000,
    conference_champion,,A,,,,,certain,1.000000000000,North
    conference_champion,,C,,,,,certain,1.000000000000,South
    conference_champion,,F,,,,,certain,1.000000000000,East
    conference_champion,,G,,,,,certain,1.000000000000,West
    conference_champion,,I,,,,,possible,0.500000000000,Central
    conference_champion,,J,,,,,possible,0.500000000000,Central
    champion,,A,,,,,possible,0.250000000000,North
    champion,,C,,,,,possible,0.250000000000,South
    champion,,F,,,,,possible,0.250000000000,East
    champion,,G,,,,,possible,0.125000000000,West
    champion,,I,,,,,possible,0.062500000000,Central
    champion,,J,,,,,possible,0.062500000000,Central

    """
  with_tool(file, () => {
    expect run_command("bracket --csv") == CommandResult { stdout }
  })
}

test "without ranks, --all shows the earlier conference's team as host" with scenarios {
  file = """
    conference West
    conference East
    team 1 A city Austin strength 1 conference West
    team 2 B city Boston strength 1 conference West
    team 1 C city Chicago strength 1 conference East
    team 2 D city Denver strength 3 conference East
    round Semis
    round Final at Erie
    chance A beats B 1

    """
  stdout = """
    kind,round,team,opponent,city,games,winner,verdict,chance,conference
    matchup,Semis,A,B,Austin,,,certain,1.000000000000,West
    matchup,Semis,C,D,Chicago,,,certain,1.000000000000,East
    matchup,Semis,A,C,Austin,,,impossible,0.000000000000,
    matchup,Semis,A,D,Austin,,,impossible,0.000000000000,
    matchup,Semis,B,C,Boston,,,impossible,0.000000000000,
    matchup,Semis,B,D,Boston,,,impossible,0.000000000000,
    city,Semis,,,Austin,1,,certain,1.000000000000,
    city,Semis,,,Chicago,1,,certain,1.000000000000,
    city,Semis,,,Boston,1,,impossible,0.000000000000,
    city,Semis,,,Denver,1,,impossible,0.000000000000,
    city,Semis,,,Erie,1,,impossible,0.000000000000,
    matchup,Final,A,D,Erie,,,possible,0.750000000000,
    matchup,Final,A,C,Erie,,,possible,0.250000000000,
    matchup,Final,B,C,Erie,,,possible,0.000000000000,
    matchup,Final,B,D,Erie,,,possible,0.000000000000,
    matchup,Final,A,B,Erie,,,impossible,0.000000000000,West
    matchup,Final,C,D,Erie,,,impossible,0.000000000000,East
    city,Final,,,Erie,1,,certain,1.000000000000,
    city,Final,,,Austin,1,,impossible,0.000000000000,
    city,Final,,,Boston,1,,impossible,0.000000000000,
    city,Final,,,Chicago,1,,impossible,0.000000000000,
    city,Final,,,Denver,1,,impossible,0.000000000000,
    conference_champion,,A,,,,,possible,1.000000000000,West
    conference_champion,,B,,,,,possible,0.000000000000,West
    conference_champion,,D,,,,,possible,0.750000000000,East
    conference_champion,,C,,,,,possible,0.250000000000,East
    champion,,D,,,,,possible,0.562500000000,East
    champion,,A,,,,,possible,0.312500000000,West
    champion,,C,,,,,possible,0.125000000000,East
    champion,,B,,,,,possible,0.000000000000,West

    """
  with_tool(file, () => {
    expect run_command("bracket --csv --all") == CommandResult { stdout }
  })
}

test "a final with no site needs ranks, and conferences need equally many teams" with scenarios {
  input = """
    conference West
    conference East
    team 1 A city Austin strength 1 conference West
    team 2 B city Boston strength 1 conference West
    team 1 C city Chicago strength 1 conference East
    team 2 D city Denver strength 3 conference East
    round Semis
    round Final

    """
  uneven =
    input.replace("round Semis", "team 3 E city Erie strength 1 conference East\nround Semis")
  with_tool(() => {
    expect run_command("-", input) == refusal(
      8,
      "the teams need ranks, since this round of champions is reseeded or has no site",
    )
    expect run_command("-", input: uneven.replace("Final", "Final at Fresno"))
      == refusal(2, "conference East has 3 teams, but West has 2")
  })
}

test "a conference's rows are those of a file of its own, to the last digit" (seed: u64)
    with scenarios {
  var rng = random.new(seed)
  sample = samples.conferences_under_way(edit rng)
  size = sample.chances.size / sample.conferences
  inside = samples.unplayed(sample).first_of_finals()
  with_tool(() => {
    whole = table_of(sample, short_names(sample, 0))
    for at in 0..sample.conferences {
      first = at * size
      alone = plain.Playoff {
        rounds: sample.rounds[..inside],
        chances: sample.chances[first..][..size].map(row => row[first..][..size].list()),
        results: sample.results
          .filter(((winner, _)) => winner / size == at)
          .map(((winner, loser)) => (winner - first, loser - first)),
      }

      own = whole.filter(row => {
        row[9] == "K{at}" and row[0] != "champion" and (row[1].to_int() else 0) < inside
      })

      expected =
        table_of(alone, short_names(alone, first)).filter(row => row[0] is not "kind" | "city")
      expect own.map(row => row[..9].join(",").replace("conference_", ""))
        == expected.map(row => row.join(","))
    }
  })
}

test "teams from two conferences meet only after those are over, and if both may win them" (
  seed: u64,
) with scenarios {
  var rng = random.new(seed)
  sample = samples.conferences_under_way(edit rng)
  inside = samples.unplayed(sample).first_of_finals()
  with_tool(() => {
    rows = table_of(sample, short_names(sample, 0))
    for game in rows.filter(row => row[0] == "matchup") {
      is_across = game[9].is_empty()
      expect is_across == ((game[1].to_int() else -1) >= inside)
      if not is_across { continue }
      for team in game[2..4] {
        title = rows.first_where(row => row[0] == "conference_champion" and row[2] == team)
          else panic("{team} plays in the finals, but can't win its conference")
        expect game[7] != "certain" or title[7] == "certain"
      }
    }
  })
}
