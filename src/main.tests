// These tests run the real main on a simulated machine. Those of its command line and exit codes
// are here, and command/ has a file for each other subject.
import random
import server/scenarios { CommandResult, run_command, start_command, write_file }
import ./plain
import ./plain_report { Names }
import ./samples { FewTeams, word }
import ./command/fixtures { after_a_cr, before_any_result, six_teams, three_teams, with_red_sox }

// Runs a scene on a machine that has the command, and this text in a file called `bracket`.
pub fn with_tool(file: Str = "", scene: fn()) {
  scenarios.run(main, autostart: false, files: [("bracket", file)], scene)
}

// How a run ends if a line of standard input is refused.
pub fn refusal(line: Int, message: Str) -> CommandResult {
  CommandResult { exit_code: 1, stderr: "odds: -:{line}: {message}\n" }
}

test "each way to fail has its message and exit code" with scenarios {
  with_tool(three_teams, () => {
    expect run_command("-", input: three_teams + "result Ants beats Dogs")
      == CommandResult { exit_code: 1, stderr: "odds: -:7: there's no team called Dogs\n" }
    expect run_command("-")
      == CommandResult { exit_code: 1, stderr: "odds: -: a playoff needs at least 2 teams\n" }
    expect run_command("x")
      == CommandResult { exit_code: 2, stderr: "odds: \"x\": no such file or folder\n" }
    expect run_command("").exit_code == 2

    process = start_command("bracket")
    process.close_output()
    expect process.wait_for_exit(1m) == 3
  })
}

// After `--`, a command line is left to the full parser.
test "the shortcut for usual command lines reads them as the full parser does" with scenarios {
  flags = each("", "--all", "--csv --follow", "--follow --all --csv", "--csv --csv")
  file = each("bracket", "missing")
  with_tool(three_teams, () => {
    expected = run_command("{flags} -- {file}", "result Cats beats Bees")
    expect run_command("{flags} {file}", "result Cats beats Bees") == expected
    expect run_command("{file} {flags}", "result Cats beats Bees") == expected
  })
}

test "the shortcut for usual command lines leaves mistakes to the full parser" with scenarios {
  command = each("bracket bracket", "bracket --cvs", "--csv")
  with_tool(three_teams, () => {
    refused = run_command(command)
    expect refused.exit_code == 2 and refused.stdout.is_empty()
  })
}

test "--csv prints the report's entries as a table" with scenarios {
  stdout = """
    kind,round,team,opponent,city,games,winner,verdict,chance
    matchup,Semi,Bees,Cats,"Boston, MA",,Cats,certain,1.000000000000
    bye,Semi,Ants,,,,,certain,1.000000000000
    city,Semi,,,"Boston, MA",1,,certain,1.000000000000
    matchup,Final,Ants,Cats,Austin,,,certain,1.000000000000
    city,Final,,,Austin,1,,certain,1.000000000000
    champion,,Ants,,,,,possible,0.750000000000
    champion,,Cats,,,,,possible,0.250000000000

    """
  input = three_teams.replace("Boston", "\"Boston, MA\"") + "result Cats beats Bees"
  with_tool(three_teams, () => {
    expect run_command("- --csv", input) == CommandResult { stdout }
    expect run_command("bracket --csv --follow", "result Cats beats Bees").stdout
      .ends_with("0\n\n" + stdout.replace("\"Boston, MA\"", "Boston"))
  })
}

const two_in_los_angeles = """
  team 1 Rams city "Los Angeles" strength 1
  team 2 Chargers city "Los\u{a0}Angeles" strength 1
  team 3 Bills city Buffalo strength 1
  team 4 Jets city Newark strength 1
  round Semis
  round Final

  """

test "a city is counted once, whatever space is in its name" with scenarios {
  input = two_in_los_angeles.replace("\u{a0}", each("\u{a0}", "  ", " \u{200b}"))
  stdout = """
    Semis: matchups
       certain  (4) Jets   at (1) Rams      in Los Angeles
       certain  (3) Bills  at (2) Chargers  in Los Angeles

    Semis: host cities
       certain  Los Angeles, at least 2 games

    Final: matchups
         25.0%  (2) Chargers  at (1) Rams      in Los Angeles
         25.0%  (3) Bills     at (1) Rams      in Los Angeles
         25.0%  (4) Jets      at (2) Chargers  in Los Angeles
         25.0%  (4) Jets      at (3) Bills     in Buffalo

    Final: host cities
         75.0%  Los Angeles
         25.0%  Buffalo

    Champion
         25.0%  (1) Rams
         25.0%  (2) Chargers
         25.0%  (3) Bills
         25.0%  (4) Jets

    """
  with_tool(() => { expect run_command("-", input) == CommandResult { stdout } })
}

test "a site matches a team's city, which is printed as it was first written" with scenarios {
  input = """
    team 1 A city "New  York" strength 1
    team 2 B city NewYork strength 1
    team 3 C city Reseed strength 1
    round One byes 1
    round Final at "\u{2060} new \u{200b} YO\u{ad}RK\u{feff}"

    """
  stdout = """
    kind,round,team,opponent,city,games,winner,verdict,chance
    matchup,One,B,C,NewYork,,,certain,1.000000000000
    bye,One,A,,,,,certain,1.000000000000
    city,One,,,NewYork,1,,certain,1.000000000000
    matchup,Final,A,B,New  York,,,possible,0.500000000000
    matchup,Final,A,C,New  York,,,possible,0.500000000000
    city,Final,,,New  York,1,,certain,1.000000000000
    champion,,A,,,,,possible,0.500000000000
    champion,,B,,,,,possible,0.250000000000
    champion,,C,,,,,possible,0.250000000000

    """
  with_tool(() => {
    expect run_command("- --csv", input) == CommandResult { stdout }
  })
}

test "a chance and a result find a team by any spelling that matches" with scenarios {
  file = """
    team 1 "Red Sox" city Austin  # top seed\r\r
    team 2 Mariners city Boston\r
    round Final # last \r\u{20}
    chance "Red  Sox" beats Mariners 70%

    """
  stdout = """
    kind,round,team,opponent,city,games,winner,verdict,chance
    matchup,Final,Red Sox,Mariners,Austin,,,certain,1.000000000000
    city,Final,,,Austin,1,,certain,1.000000000000
    champion,,Red Sox,,,,,possible,0.700000000000
    champion,,Mariners,,,,,possible,0.300000000000

    kind,round,team,opponent,city,games,winner,verdict,chance
    matchup,Final,Red Sox,Mariners,Austin,,Mariners,certain,1.000000000000
    city,Final,,,Austin,1,,certain,1.000000000000
    champion,,Mariners,,,,,certain,1.000000000000

    """
  input = "result Mari\u{ad}ners beats \"red\u{202f}sox\"\n"
  with_tool(file, () => {
    expect run_command("bracket --csv --follow", input) == CommandResult { stdout }
  })
}

test "two teams whose names match are refused" with scenarios {
  input = """
    team 1 "Red Sox" city Austin strength 1
    team 2 "Red\u{a0}Sox" city Boston strength 1
    round Final
    """
  with_tool(() => {
    expect run_command("-", input) == refusal(2, "there's already a team called Red\u{a0}Sox")
  })
}

test "a name with nothing to see is refused" with scenarios {
  input = """
    team 1 A city Austin strength 1
    team 2 B city "\u{200b}" strength 1
    round Final
    """
  with_tool(() => {
    expect run_command("-", input) == refusal(2, "a name can't be blank")
  })
}

// The kind, the verdict and the chance of every entry, before and after each result.
fn odds_as_spelled(sample: plain.Playoff, names: Names, spell: fn(Str) -> Text) -> List<Text> {
  input = samples.result_lines(sample, names, spell)
  write_file("bracket", samples.file_text(sample, names, spell))
  run = run_command("bracket --csv --all --follow", input)
  expect run.exit_code == 0
  var found = List<Text>()
  for line in run.stdout.lines() {
    cells = line.split(',').list()
    verdict = cells.find_last_where(cell => cell is "certain" | "possible" | "impossible") else 0
    found.push("{cells[0]} {cells[verdict..].first_items(2).join(" ")}")
  }

  found
}

test "respelling names changes no chance and no verdict" (teams: FewTeams, seed: u64)
    with scenarios {
  var rng = random.new(seed)
  expect_spelling_is_ignored(samples.playoff_under_way(teams, seed), edit rng)
}

test "respelling names in a file with conferences changes no chance and no verdict" (seed: u64)
    with scenarios {
  var rng = random.new(seed)
  sample = conferences_under_way(edit rng)
  expect_spelling_is_ignored(sample, edit rng)
}

fn expect_spelling_is_ignored(sample: plain.Playoff, edit rng: random.Rng) {
  names = samples.any_names(sample, edit rng)
  with_tool(() => {
    expect odds_as_spelled(sample, names, name => word(samples.respelled(name, edit rng)))
      == odds_as_spelled(sample, names, word)
  })
}

test "a round that has reseed in place of its name is refused" with scenarios {
  input = """
    team 1 A city Austin strength 1
    team 2 B city Boston strength 1
    team 3 C city Chicago strength 1
    team 4 D city Denver strength 1
    team 5 E city Erie strength 1
    team 6 F city Fresno strength 1
    round One byes 2
    round reseed
    round Final
    """
  with_tool(() => {
    expect run_command("-", input) == refusal(8, "the round needs a name first, before reseed")
  })
}

const one_game = """
  team 1 A city Austin strength 1
  team 2 B city Boston strength 1
  round Final

  """

test "a result after a comment and a CR stops the run" with scenarios {
  with_tool(() => {
    expect run_command("-", input: one_game + "# played\rresult B beats A\n")
      == refusal(4, after_a_cr)
  })
}

test "--follow skips a line whose comment goes on after a CR, and takes other CRs as spaces"
    with scenarios {
  input = "result A beats B # first\rresult B beats A\nresult B\rbeats A # mended\r\n"
  stdout = """
    kind,round,team,opponent,city,games,winner,verdict,chance
    matchup,Final,A,B,Austin,,,certain,1.000000000000
    city,Final,,,Austin,1,,certain,1.000000000000
    champion,,A,,,,,possible,0.500000000000
    champion,,B,,,,,possible,0.500000000000

    kind,round,team,opponent,city,games,winner,verdict,chance
    matchup,Final,A,B,Austin,,B,certain,1.000000000000
    city,Final,,,Austin,1,,certain,1.000000000000
    champion,,B,,,,,certain,1.000000000000

    """
  with_tool(one_game, () => {
    expect run_command("bracket --csv --follow", input)
      == CommandResult { ..refusal(1, after_a_cr), stdout }
  })
}

test "a line whose comment goes on after a line break other than CR is refused" with scenarios {
  line = "# played{each("\u{2028}", "\u{2029}", "\u{85}", "\u{b}", "\u{c}")}result B beats A\n"
  message = "the comment has more text after a line break, so end the line with LF or CR LF"
  with_tool(one_game, () => {
    expect run_command("-", input: one_game + line) == refusal(4, message)
    expect run_command("bracket --follow", input: line)
      == CommandResult { ..refusal(1, message), stdout: run_command("bracket").stdout }
  })
}

test "two conferences need crews in one city" with scenarios {
  file = """
    conference East
    conference West
    team 1 Comets city Chicago strength 3 conference East
    team 2 Nomads city "New York" strength 1 conference East
    team 3 Otters city Omaha strength 1 conference East
    team 1 Herons city Houston strength 1 conference West
    team 2 Yetis city "New York" strength 3 conference West
    team 3 Pilots city Portland strength 1 conference West
    round "Wild Card" byes 1
    round "Conference Finals" reseed
    round Final at "Las Vegas"

    """
  stdout = """
    Wild Card: matchups
       certain  (East 3) Otters  at (East 2) Nomads  in New York
       certain  (West 3) Pilots  at (West 2) Yetis   in New York

    Wild Card: byes
       certain  (East 1) Comets
       certain  (West 1) Herons

    Wild Card: host cities
       certain  New York, at least 2 games

    Conference Finals: matchups
         75.0%  (West 2) Yetis   at (West 1) Herons  in Houston
         50.0%  (East 2) Nomads  at (East 1) Comets  in Chicago
         50.0%  (East 3) Otters  at (East 1) Comets  in Chicago
         25.0%  (West 3) Pilots  at (West 1) Herons  in Houston

    Conference Finals: host cities
       certain  Chicago
       certain  Houston

    Final: matchups
         42.2%  (West 2) Yetis   vs (East 1) Comets  in Las Vegas
         23.4%  (West 1) Herons  vs (East 1) Comets  in Las Vegas
          9.4%  (West 3) Pilots  vs (East 1) Comets  in Las Vegas
          7.0%  (West 2) Yetis   vs (East 2) Nomads  in Las Vegas
          7.0%  (West 2) Yetis   vs (East 3) Otters  in Las Vegas
          3.9%  (West 1) Herons  vs (East 2) Nomads  in Las Vegas
          3.9%  (West 1) Herons  vs (East 3) Otters  in Las Vegas
          1.6%  (West 3) Pilots  vs (East 2) Nomads  in Las Vegas
          1.6%  (West 3) Pilots  vs (East 3) Otters  in Las Vegas

    Final: host cities
       certain  Las Vegas

    East champion
         75.0%  (East 1) Comets
         12.5%  (East 2) Nomads
         12.5%  (East 3) Otters

    West champion
         56.3%  (West 2) Yetis
         31.3%  (West 1) Herons
         12.5%  (West 3) Pilots

    Champion
         45.7%  (East 1) Comets
         31.6%  (West 2) Yetis
          9.8%  (West 1) Herons
          4.5%  (East 2) Nomads
          4.5%  (East 3) Otters
          3.9%  (West 3) Pilots

    """
  with_tool(file, () => { expect run_command("bracket") == CommandResult { stdout } })
}

test "one conference's results may run rounds ahead of the other's" with scenarios {
  file = """
    conference AFC
    conference NFC
    team 1 Chiefs city "Kansas City" strength 3 conference AFC
    team 2 Bills city Buffalo strength 3 conference AFC
    team 3 Ravens city Baltimore strength 1 conference AFC
    team 4 Texans city Houston strength 1 conference AFC
    team 5 Chargers city "Los Angeles" strength 1 conference AFC
    team 6 Steelers city Pittsburgh strength 1 conference AFC
    team 7 Broncos city Denver strength 1 conference AFC
    team 1 Lions city Detroit strength 3 conference NFC
    team 2 Eagles city Philadelphia strength 1 conference NFC
    team 3 Bucs city Tampa strength 1 conference NFC
    team 4 Rams city "Los Angeles" strength 1 conference NFC
    team 5 Vikings city Minneapolis strength 1 conference NFC
    team 6 Commanders city Washington strength 1 conference NFC
    team 7 Packers city "Green Bay" strength 1 conference NFC
    round "Wild Card" byes 1
    round Divisional reseed
    round Championships reseed
    round Final at "New Orleans"
    result Broncos beats Bills
    result Ravens beats Steelers
    result Chargers beats Texans
    result Broncos beats Chiefs
    result Chargers beats Ravens
    result Eagles beats Packers
    result Rams beats Vikings

    """
  stdout = """
    kind,round,team,opponent,city,games,winner,verdict,chance,conference
    matchup,Wild Card,Bills,Broncos,Buffalo,,Broncos,certain,1.000000000000,AFC
    matchup,Wild Card,Ravens,Steelers,Baltimore,,Ravens,certain,1.000000000000,AFC
    matchup,Wild Card,Texans,Chargers,Houston,,Chargers,certain,1.000000000000,AFC
    matchup,Wild Card,Eagles,Packers,Philadelphia,,Eagles,certain,1.000000000000,NFC
    matchup,Wild Card,Bucs,Commanders,Tampa,,,certain,1.000000000000,NFC
    matchup,Wild Card,Rams,Vikings,Los Angeles,,Rams,certain,1.000000000000,NFC
    bye,Wild Card,Chiefs,,,,,certain,1.000000000000,AFC
    bye,Wild Card,Lions,,,,,certain,1.000000000000,NFC
    city,Wild Card,,,Buffalo,1,,certain,1.000000000000,
    city,Wild Card,,,Baltimore,1,,certain,1.000000000000,
    city,Wild Card,,,Houston,1,,certain,1.000000000000,
    city,Wild Card,,,Los Angeles,1,,certain,1.000000000000,
    city,Wild Card,,,Philadelphia,1,,certain,1.000000000000,
    city,Wild Card,,,Tampa,1,,certain,1.000000000000,
    matchup,Divisional,Chiefs,Broncos,Kansas City,,Broncos,certain,1.000000000000,AFC
    matchup,Divisional,Ravens,Chargers,Baltimore,,Chargers,certain,1.000000000000,AFC
    matchup,Divisional,Lions,Rams,Detroit,,,possible,0.500000000000,NFC
    matchup,Divisional,Lions,Commanders,Detroit,,,possible,0.500000000000,NFC
    matchup,Divisional,Eagles,Bucs,Philadelphia,,,possible,0.500000000000,NFC
    matchup,Divisional,Eagles,Rams,Philadelphia,,,possible,0.500000000000,NFC
    city,Divisional,,,Kansas City,1,,certain,1.000000000000,
    city,Divisional,,,Baltimore,1,,certain,1.000000000000,
    city,Divisional,,,Detroit,1,,certain,1.000000000000,
    city,Divisional,,,Philadelphia,1,,certain,1.000000000000,
    matchup,Championships,Chargers,Broncos,Los Angeles,,,certain,1.000000000000,AFC
    matchup,Championships,Lions,Eagles,Detroit,,,possible,0.375000000000,NFC
    matchup,Championships,Lions,Bucs,Detroit,,,possible,0.187500000000,NFC
    matchup,Championships,Lions,Rams,Detroit,,,possible,0.187500000000,NFC
    matchup,Championships,Eagles,Rams,Philadelphia,,,possible,0.062500000000,NFC
    matchup,Championships,Eagles,Commanders,Philadelphia,,,possible,0.062500000000,NFC
    matchup,Championships,Bucs,Rams,Tampa,,,possible,0.062500000000,NFC
    matchup,Championships,Rams,Commanders,Los Angeles,,,possible,0.062500000000,NFC
    city,Championships,,,Los Angeles,1,,certain,1.000000000000,
    city,Championships,,,Detroit,1,,possible,0.750000000000,
    city,Championships,,,Philadelphia,1,,possible,0.125000000000,
    city,Championships,,,Los Angeles,2,,possible,0.062500000000,
    city,Championships,,,Tampa,1,,possible,0.062500000000,
    matchup,Final,Chargers,Lions,New Orleans,,,possible,0.281250000000,
    matchup,Final,Broncos,Lions,New Orleans,,,possible,0.281250000000,
    matchup,Final,Chargers,Eagles,New Orleans,,,possible,0.078125000000,
    matchup,Final,Broncos,Eagles,New Orleans,,,possible,0.078125000000,
    matchup,Final,Chargers,Rams,New Orleans,,,possible,0.070312500000,
    matchup,Final,Broncos,Rams,New Orleans,,,possible,0.070312500000,
    matchup,Final,Chargers,Bucs,New Orleans,,,possible,0.039062500000,
    matchup,Final,Broncos,Bucs,New Orleans,,,possible,0.039062500000,
    matchup,Final,Chargers,Commanders,New Orleans,,,possible,0.031250000000,
    matchup,Final,Broncos,Commanders,New Orleans,,,possible,0.031250000000,
    city,Final,,,New Orleans,1,,certain,1.000000000000,
    conference_champion,,Chargers,,,,,possible,0.500000000000,AFC
    conference_champion,,Broncos,,,,,possible,0.500000000000,AFC
    conference_champion,,Lions,,,,,possible,0.562500000000,NFC
    conference_champion,,Eagles,,,,,possible,0.156250000000,NFC
    conference_champion,,Rams,,,,,possible,0.140625000000,NFC
    conference_champion,,Bucs,,,,,possible,0.078125000000,NFC
    conference_champion,,Commanders,,,,,possible,0.062500000000,NFC
    champion,,Lions,,,,,possible,0.421875000000,NFC
    champion,,Chargers,,,,,possible,0.179687500000,AFC
    champion,,Broncos,,,,,possible,0.179687500000,AFC
    champion,,Eagles,,,,,possible,0.078125000000,NFC
    champion,,Rams,,,,,possible,0.070312500000,NFC
    champion,,Bucs,,,,,possible,0.039062500000,NFC
    champion,,Commanders,,,,,possible,0.031250000000,NFC

    """
  with_tool(file, () => {
    expect run_command("bracket --csv") == CommandResult { stdout }
  })
}

test "--follow takes a game between champions once it's certain" with scenarios {
  file = """
    team 2 D city Denver rank 30 conference east strength 1
    team 1 C city Chicago conference EAST rank 4 strength 1
    conference West
    team 1 A city Austin strength 1 conference West rank 9
    team 2 B city Boston strength 1 rank 2 conference West
    round Semis
    round Final
    conference East
    chance A beats C 75%
    chance D beats B 25%
    chance A beats B 75%

    """
  stdout = """
    Semis: matchups
       certain  (West 2) B  at (West 1) A  in Austin
       certain  (East 2) D  at (East 1) C  in Chicago

    Semis: host cities
       certain  Austin
       certain  Chicago

    Final: matchups
         37.5%  (East 2) D  at (West 1) A  in Austin
         37.5%  (West 1) A  at (East 1) C  in Chicago
         12.5%  (East 1) C  at (West 2) B  in Boston
         12.5%  (East 2) D  at (West 2) B  in Boston

    Final: host cities
         37.5%  Austin
         37.5%  Chicago
         25.0%  Boston

    West champion
         75.0%  (West 1) A
         25.0%  (West 2) B

    East champion
         50.0%  (East 1) C
         50.0%  (East 2) D

    Champion
         46.9%  (West 1) A
         21.9%  (East 2) D
         15.6%  (West 2) B
         15.6%  (East 1) C

    === C beats D ===

    Semis: matchups
       certain  (West 2) B  at (West 1) A  in Austin
       certain  (East 2) D  at (East 1) C  in Chicago  won by C

    Semis: host cities
       certain  Austin
       certain  Chicago

    Final: matchups
         75.0%  (West 1) A  at (East 1) C  in Chicago
         25.0%  (East 1) C  at (West 2) B  in Boston

    Final: host cities
         75.0%  Chicago
         25.0%  Boston

    West champion
         75.0%  (West 1) A
         25.0%  (West 2) B

    East champion
       certain  (East 1) C

    Champion
         56.3%  (West 1) A
         31.3%  (East 1) C
         12.5%  (West 2) B

    === A beats B ===

    Semis: matchups
       certain  (West 2) B  at (West 1) A  in Austin   won by A
       certain  (East 2) D  at (East 1) C  in Chicago  won by C

    Semis: host cities
       certain  Austin
       certain  Chicago

    Final: matchups
       certain  (West 1) A  at (East 1) C  in Chicago

    Final: host cities
       certain  Chicago

    West champion
       certain  (West 1) A

    East champion
       certain  (East 1) C

    Champion
         75.0%  (West 1) A
         25.0%  (East 1) C

    === A beats C ===

    Semis: matchups
       certain  (West 2) B  at (West 1) A  in Austin   won by A
       certain  (East 2) D  at (East 1) C  in Chicago  won by C

    Semis: host cities
       certain  Austin
       certain  Chicago

    Final: matchups
       certain  (West 1) A  at (East 1) C  in Chicago  won by A

    Final: host cities
       certain  Chicago

    West champion
       certain  (West 1) A

    East champion
       certain  (East 1) C

    Champion
       certain  (West 1) A

    """
  input = """
    result C beats D
    result A beats C
    result A beats B
    result A beats C

    """
  early = refusal(2, "that game isn't certain yet, so an earlier result is missing")
  with_tool(file, () => {
    expect run_command("bracket --follow", input) == CommandResult { ..early, stdout }
  })
}

test "five champions start in the order of conferences, and are reseeded by rank" with scenarios {
  file = """
    conference North
    conference South
    conference East
    conference West
    conference Central
    team 1 A city Austin strength 1 conference North rank 5
    team 2 B city Boston strength 1 conference North rank 10
    team 1 C city Chicago strength 1 conference South rank 3
    team 2 D city Denver strength 1 conference South rank 8
    team 1 E city Erie strength 1 conference East rank 1
    team 2 F city Fresno strength 1 conference East rank 6
    team 1 G city Gary strength 1 conference West rank 7
    team 2 H city Houston strength 1 conference West rank 9
    team 1 I city Irvine strength 1 conference Central rank 4
    team 2 J city Juneau strength 1 conference Central rank 2
    round Regions
    round Play-in byes 3
    round Semis reseed
    round Final
    result A beats B
    result C beats D
    result F beats E
    result G beats H

    """
  stdout = """
    kind,round,team,opponent,city,games,winner,verdict,chance,conference
    matchup,Regions,A,B,Austin,,A,certain,1.000000000000,North
    matchup,Regions,C,D,Chicago,,C,certain,1.000000000000,South
    matchup,Regions,E,F,Erie,,F,certain,1.000000000000,East
    matchup,Regions,G,H,Gary,,G,certain,1.000000000000,West
    matchup,Regions,I,J,Irvine,,,certain,1.000000000000,Central
    city,Regions,,,Austin,1,,certain,1.000000000000,
    city,Regions,,,Chicago,1,,certain,1.000000000000,
    city,Regions,,,Erie,1,,certain,1.000000000000,
    city,Regions,,,Gary,1,,certain,1.000000000000,
    city,Regions,,,Irvine,1,,certain,1.000000000000,
    matchup,Play-in,I,G,Irvine,,,possible,0.500000000000,
    matchup,Play-in,J,G,Juneau,,,possible,0.500000000000,
    bye,Play-in,A,,,,,certain,1.000000000000,North
    bye,Play-in,C,,,,,certain,1.000000000000,South
    bye,Play-in,F,,,,,certain,1.000000000000,East
    city,Play-in,,,Irvine,1,,possible,0.500000000000,
    city,Play-in,,,Juneau,1,,possible,0.500000000000,
    matchup,Semis,A,F,Austin,,,possible,0.500000000000,
    matchup,Semis,C,G,Chicago,,,possible,0.500000000000,
    matchup,Semis,C,A,Chicago,,,possible,0.250000000000,
    matchup,Semis,C,F,Chicago,,,possible,0.250000000000,
    matchup,Semis,I,A,Irvine,,,possible,0.250000000000,
    matchup,Semis,J,F,Juneau,,,possible,0.250000000000,
    city,Semis,,,Chicago,1,,certain,1.000000000000,
    city,Semis,,,Austin,1,,possible,0.500000000000,
    city,Semis,,,Irvine,1,,possible,0.250000000000,
    city,Semis,,,Juneau,1,,possible,0.250000000000,
    matchup,Final,C,A,Chicago,,,possible,0.187500000000,
    matchup,Final,C,F,Chicago,,,possible,0.187500000000,
    matchup,Final,A,F,Austin,,,possible,0.125000000000,
    matchup,Final,A,G,Austin,,,possible,0.125000000000,
    matchup,Final,F,G,Fresno,,,possible,0.125000000000,
    matchup,Final,C,I,Chicago,,,possible,0.062500000000,
    matchup,Final,I,F,Irvine,,,possible,0.062500000000,
    matchup,Final,J,A,Juneau,,,possible,0.062500000000,
    matchup,Final,J,C,Juneau,,,possible,0.062500000000,
    city,Final,,,Chicago,1,,possible,0.437500000000,
    city,Final,,,Austin,1,,possible,0.250000000000,
    city,Final,,,Fresno,1,,possible,0.125000000000,
    city,Final,,,Juneau,1,,possible,0.125000000000,
    city,Final,,,Irvine,1,,possible,0.062500000000,
    conference_champion,,A,,,,,certain,1.000000000000,North
    conference_champion,,C,,,,,certain,1.000000000000,South
    conference_champion,,F,,,,,certain,1.000000000000,East
    conference_champion,,G,,,,,certain,1.000000000000,West
    conference_champion,,I,,,,,possible,0.500000000000,Central
    conference_champion,,J,,,,,possible,0.500000000000,Central
    champion,,A,,,,,possible,0.250000000000,North
    champion,,C,,,,,possible,0.250000000000,South
    champion,,F,,,,,possible,0.250000000000,East
    champion,,G,,,,,possible,0.125000000000,West
    champion,,I,,,,,possible,0.062500000000,Central
    champion,,J,,,,,possible,0.062500000000,Central

    """
  with_tool(file, () => {
    expect run_command("bracket --csv") == CommandResult { stdout }
  })
}

test "without ranks, --all shows the earlier conference's team as host" with scenarios {
  file = """
    conference West
    conference East
    team 1 A city Austin strength 1 conference West
    team 2 B city Boston strength 1 conference West
    team 1 C city Chicago strength 1 conference East
    team 2 D city Denver strength 3 conference East
    round Semis
    round Final at Erie
    chance A beats B 1

    """
  stdout = """
    kind,round,team,opponent,city,games,winner,verdict,chance,conference
    matchup,Semis,A,B,Austin,,,certain,1.000000000000,West
    matchup,Semis,C,D,Chicago,,,certain,1.000000000000,East
    matchup,Semis,A,C,Austin,,,impossible,0.000000000000,
    matchup,Semis,A,D,Austin,,,impossible,0.000000000000,
    matchup,Semis,B,C,Boston,,,impossible,0.000000000000,
    matchup,Semis,B,D,Boston,,,impossible,0.000000000000,
    city,Semis,,,Austin,1,,certain,1.000000000000,
    city,Semis,,,Chicago,1,,certain,1.000000000000,
    city,Semis,,,Boston,1,,impossible,0.000000000000,
    city,Semis,,,Denver,1,,impossible,0.000000000000,
    city,Semis,,,Erie,1,,impossible,0.000000000000,
    matchup,Final,A,D,Erie,,,possible,0.750000000000,
    matchup,Final,A,C,Erie,,,possible,0.250000000000,
    matchup,Final,B,C,Erie,,,possible,0.000000000000,
    matchup,Final,B,D,Erie,,,possible,0.000000000000,
    matchup,Final,A,B,Erie,,,impossible,0.000000000000,West
    matchup,Final,C,D,Erie,,,impossible,0.000000000000,East
    city,Final,,,Erie,1,,certain,1.000000000000,
    city,Final,,,Austin,1,,impossible,0.000000000000,
    city,Final,,,Boston,1,,impossible,0.000000000000,
    city,Final,,,Chicago,1,,impossible,0.000000000000,
    city,Final,,,Denver,1,,impossible,0.000000000000,
    conference_champion,,A,,,,,possible,1.000000000000,West
    conference_champion,,B,,,,,possible,0.000000000000,West
    conference_champion,,D,,,,,possible,0.750000000000,East
    conference_champion,,C,,,,,possible,0.250000000000,East
    champion,,D,,,,,possible,0.562500000000,East
    champion,,A,,,,,possible,0.312500000000,West
    champion,,C,,,,,possible,0.125000000000,East
    champion,,B,,,,,possible,0.000000000000,West

    """
  with_tool(file, () => {
    expect run_command("bracket --csv --all") == CommandResult { stdout }
  })
}

test "a final with no site needs ranks, and conferences need equally many teams" with scenarios {
  input = """
    conference West
    conference East
    team 1 A city Austin strength 1 conference West
    team 2 B city Boston strength 1 conference West
    team 1 C city Chicago strength 1 conference East
    team 2 D city Denver strength 3 conference East
    round Semis
    round Final

    """
  uneven =
    input.replace("round Semis", "team 3 E city Erie strength 1 conference East\nround Semis")
  with_tool(() => {
    expect run_command("-", input) == refusal(
      8,
      "the teams need ranks, since this round of champions is reseeded or has no site",
    )
    expect run_command("-", input: uneven.replace("Final", "Final at Fresno"))
      == refusal(2, "conference East has 3 teams, but West has 2")
  })
}

fn table_of(sample: plain.Playoff, names: Names) -> List<List<Text>> {
  input = samples.file_text(sample, names, word) + samples.result_lines(sample, names, word)
  run = run_command("- --csv", input)
  expect run.exit_code == 0
  run.stdout.lines().map(line => line.split(',').map(cell => Text(cell)))
}

// Names that need no quotes. A team is T and its number in the league.
fn short_names(sample: plain.Playoff, first_team: Int) -> Names {
  Names {
    teams: List.filled_by(sample.chances.size, team => "T{first_team + team}"),
    cities: List.filled(sample.chances.size, "Austin"),
    rounds: List.filled_by(sample.rounds.size, round => "{round}"),
    sites: List<Text?>.filled(sample.rounds.size, "Denver"),
    conferences: List.filled_by(sample.conferences, at => "K{at}"),
  }
}

// Each conference's results are cut off at a point of its own, and the finals have none.
fn conferences_under_way(edit rng: random.Rng) -> plain.Playoff {
  var sample = samples.any_conferences(edit rng)
  size = sample.chances.size / sample.conferences
  history = samples.any_history(sample, edit rng)
  for at in 0..sample.conferences {
    own = history.filter(((winner, loser)) => winner / size == at and loser / size == at)
    sample.results.extend(own.first_items(rng.below(size)))
  }

  sample
}

test "a conference's rows are those of a file of its own, to the last digit" (seed: u64)
    with scenarios {
  var rng = random.new(seed)
  sample = conferences_under_way(edit rng)
  size = sample.chances.size / sample.conferences
  inside = samples.league(sample).first_of_finals()
  with_tool(() => {
    whole = table_of(sample, short_names(sample, 0))
    for at in 0..sample.conferences {
      first = at * size
      alone = plain.Playoff {
        rounds: sample.rounds[..inside],
        chances: sample.chances[first..][..size].map(row => row[first..][..size].list()),
        results: sample.results
          .filter(((winner, _)) => winner / size == at)
          .map(((winner, loser)) => (winner - first, loser - first)),
      }

      own = whole.filter(row => {
        row[9] == "K{at}" and row[0] != "champion" and (row[1].to_int() else 0) < inside
      })

      expected =
        table_of(alone, short_names(alone, first)).filter(row => row[0] is not "kind" | "city")
      expect own.map(row => row[..9].join(",").replace("conference_", ""))
        == expected.map(row => row.join(","))
    }
  })
}

test "teams from two conferences meet only after those are over, and if both may win them" (
  seed: u64,
) with scenarios {
  var rng = random.new(seed)
  sample = conferences_under_way(edit rng)
  inside = samples.league(sample).first_of_finals()
  with_tool(() => {
    rows = table_of(sample, short_names(sample, 0))
    for game in rows.filter(row => row[0] == "matchup") {
      is_across = game[9].is_empty()
      expect is_across == ((game[1].to_int() else -1) >= inside)
      if not is_across { continue }
      for team in game[2..4] {
        title = rows.first_where(row => row[0] == "conference_champion" and row[2] == team)
          else panic("{team} plays in the finals, but can't win its conference")
        expect game[7] != "certain" or title[7] == "certain"
      }
    }
  })
}

// A city can expect as many games as its matchups' chances add up to.
fn expect_cities_to_add_up(sample: plain.Playoff, edit rng: random.Rng) {
  names = Names {
    ..short_names(sample, 0),
    cities: sample.chances.map(_ => "C{rng.below(3)}"),
    sites: sample.rounds.map(_ => {
      if rng.below(3) == 0 or (sample.conferences > 0 and sample.ranks.is_empty()) {
        "C0"
      } else {
        none
      }
    }),
  }

  with_tool(() => {
    rows = table_of(sample, names)
    for round in names.rounds {
      for city in Set.of(names.cities + ["C0"]) {
        own = rows.filter(row => row[1] == round and row[4] == city)
        games = own.filter(row => row[0] == "matchup")
        counts = own.filter(row => row[0] == "city")
        expect (total_chance(counts) - total_chance(games)).abs() < 1e-10
        expect counts.count(row => row[5] == "1") == Int(not games.is_empty())
      }
    }
  })
}

fn total_chance(rows: [List<Text>]) -> F64 {
  rows.sum(row => row[8].to_float() else panic("a chance is a number"))
}

test "in CSV, every host has a row for one game, and its chances add up to its expected games" (
  teams: FewTeams,
  seed: u64,
) with scenarios {
  var rng = random.new(seed)
  expect_cities_to_add_up(samples.playoff_under_way(teams, seed), edit rng)
}

test "in CSV, a host's chances add up to its expected games across conferences" (seed: u64)
    with scenarios {
  var rng = random.new(seed)
  sample = conferences_under_way(edit rng)
  expect_cities_to_add_up(sample, edit rng)
}

test "a round whose name would be cut short at # and a digit is refused" with scenarios {
  input = six_teams.replace("Semifinals ", "Round #2")
  message = "a # and a digit would start a comment, so put quotes around a name that has them"
  with_tool(() => { expect run_command("-", input) == refusal(9, message) })
}

test "in CSV, a city or a site that's certain of several games has a row for each" with scenarios {
  file = """
    team 1 A city Boston strength 1
    team 2 B city "New York" strength 1
    team 3 C city "New York" strength 1
    team 4 D city "New York" strength 1
    team 5 E city Omaha strength 1
    team 6 F city Omaha strength 1
    team 7 G city Omaha strength 1
    team 8 H city Omaha strength 1
    round Quarterfinals
    round Semifinals reseed at "Las Vegas"
    round Final
    result A beats H
    result B beats G
    result C beats F

    """
  stdout = """
    kind,round,team,opponent,city,games,winner,verdict,chance
    matchup,Quarterfinals,A,H,Boston,,A,certain,1.000000000000
    matchup,Quarterfinals,B,G,New York,,B,certain,1.000000000000
    matchup,Quarterfinals,C,F,New York,,C,certain,1.000000000000
    matchup,Quarterfinals,D,E,New York,,,certain,1.000000000000
    city,Quarterfinals,,,Boston,1,,certain,1.000000000000
    city,Quarterfinals,,,New York,1,,certain,1.000000000000
    city,Quarterfinals,,,New York,2,,certain,1.000000000000
    city,Quarterfinals,,,New York,3,,certain,1.000000000000
    matchup,Semifinals,B,C,Las Vegas,,,certain,1.000000000000
    matchup,Semifinals,A,D,Las Vegas,,,possible,0.500000000000
    matchup,Semifinals,A,E,Las Vegas,,,possible,0.500000000000
    city,Semifinals,,,Las Vegas,1,,certain,1.000000000000
    city,Semifinals,,,Las Vegas,2,,certain,1.000000000000
    matchup,Final,A,B,Boston,,,possible,0.250000000000
    matchup,Final,A,C,Boston,,,possible,0.250000000000
    matchup,Final,B,D,New York,,,possible,0.125000000000
    matchup,Final,B,E,New York,,,possible,0.125000000000
    matchup,Final,C,D,New York,,,possible,0.125000000000
    matchup,Final,C,E,New York,,,possible,0.125000000000
    city,Final,,,Boston,1,,possible,0.500000000000
    city,Final,,,New York,1,,possible,0.500000000000
    champion,,A,,,,,possible,0.250000000000
    champion,,B,,,,,possible,0.250000000000
    champion,,C,,,,,possible,0.250000000000
    champion,,D,,,,,possible,0.125000000000
    champion,,E,,,,,possible,0.125000000000

    """
  with_tool(file, () => {
    expect run_command("bracket --csv") == CommandResult { stdout }
  })
}

test "in CSV with --all, a city that's certain of several games has a row for each" with scenarios {
  file = """
    team 1 A city Boston strength 1
    team 2 B city Boston strength 1
    team 3 C city Omaha strength 1
    team 4 D city Omaha strength 1
    team 5 E city Omaha strength 1
    round Play-in byes 3
    round Semifinals reseed
    round Final

    """
  stdout = """
    kind,round,team,opponent,city,games,winner,verdict,chance
    matchup,Play-in,D,E,Omaha,,,certain,1.000000000000
    matchup,Play-in,A,B,Boston,,,impossible,0.000000000000
    matchup,Play-in,A,C,Boston,,,impossible,0.000000000000
    matchup,Play-in,A,D,Boston,,,impossible,0.000000000000
    matchup,Play-in,A,E,Boston,,,impossible,0.000000000000
    matchup,Play-in,B,C,Boston,,,impossible,0.000000000000
    matchup,Play-in,B,D,Boston,,,impossible,0.000000000000
    matchup,Play-in,B,E,Boston,,,impossible,0.000000000000
    matchup,Play-in,C,D,Omaha,,,impossible,0.000000000000
    matchup,Play-in,C,E,Omaha,,,impossible,0.000000000000
    bye,Play-in,A,,,,,certain,1.000000000000
    bye,Play-in,B,,,,,certain,1.000000000000
    bye,Play-in,C,,,,,certain,1.000000000000
    bye,Play-in,D,,,,,impossible,0.000000000000
    bye,Play-in,E,,,,,impossible,0.000000000000
    city,Play-in,,,Omaha,1,,certain,1.000000000000
    city,Play-in,,,Boston,1,,impossible,0.000000000000
    matchup,Semifinals,B,C,Boston,,,certain,1.000000000000
    matchup,Semifinals,A,D,Boston,,,possible,0.500000000000
    matchup,Semifinals,A,E,Boston,,,possible,0.500000000000
    matchup,Semifinals,A,B,Boston,,,impossible,0.000000000000
    matchup,Semifinals,A,C,Boston,,,impossible,0.000000000000
    matchup,Semifinals,B,D,Boston,,,impossible,0.000000000000
    matchup,Semifinals,B,E,Boston,,,impossible,0.000000000000
    matchup,Semifinals,C,D,Omaha,,,impossible,0.000000000000
    matchup,Semifinals,C,E,Omaha,,,impossible,0.000000000000
    matchup,Semifinals,D,E,Omaha,,,impossible,0.000000000000
    city,Semifinals,,,Boston,1,,certain,1.000000000000
    city,Semifinals,,,Boston,2,,certain,1.000000000000
    city,Semifinals,,,Omaha,1,,impossible,0.000000000000
    matchup,Final,A,B,Boston,,,possible,0.250000000000
    matchup,Final,A,C,Boston,,,possible,0.250000000000
    matchup,Final,B,D,Boston,,,possible,0.125000000000
    matchup,Final,B,E,Boston,,,possible,0.125000000000
    matchup,Final,C,D,Omaha,,,possible,0.125000000000
    matchup,Final,C,E,Omaha,,,possible,0.125000000000
    matchup,Final,A,D,Boston,,,impossible,0.000000000000
    matchup,Final,A,E,Boston,,,impossible,0.000000000000
    matchup,Final,B,C,Boston,,,impossible,0.000000000000
    matchup,Final,D,E,Omaha,,,impossible,0.000000000000
    city,Final,,,Boston,1,,possible,0.750000000000
    city,Final,,,Omaha,1,,possible,0.250000000000
    champion,,A,,,,,possible,0.250000000000
    champion,,B,,,,,possible,0.250000000000
    champion,,C,,,,,possible,0.250000000000
    champion,,D,,,,,possible,0.125000000000
    champion,,E,,,,,possible,0.125000000000

    """
  with_tool(file, () => {
    expect run_command("bracket --csv --all") == CommandResult { stdout }
  })
}

test "a city in curly quotes is refused" with scenarios {
  input = six_teams
    .replace("Nomads  city \"New York\"", "Nomads  city LA")
    .replace("\"New York\"", each("“LA”", "“New York”"))
  message = "a word can't begin with a curly quote, so use straight quotes"
  with_tool(() => { expect run_command("-", input) == refusal(4, message) })
}

test "a round that has reseed in place of its site is refused" with scenarios {
  input = six_teams.replace("Semifinals  reseed", "Semifinals at reseed")
  with_tool(() => {
    expect run_command("-", input) == refusal(9, "the round needs a site after at, before reseed")
  })
}

test "joined files may have byte order marks, and what's like a refused line is still taken"
    with scenarios {
  file = """
    team 1 Comets  city Chicago    strength 3 #1 seed
    team 2 Herons  city "“H”"    strength 2
    team 3 Nomads  city "New York" strength 2
    team 4 Yetis   city "New York" strength 1.5
    team 5 Otters  city reseed     strength 1
    team 6 Pilots  city Portland   strength 1

    round "Wild Card" byes 2
    round "Round #2" reseed # 2 games, “reseeded”
    round Final       at "Las Vegas"

    chance Nomads beats Pilots 60%  # This overrides their strengths.
    \u{feff}# Saturday
    \u{feff}result Pilots beats Nomads

    """
  stdout = """
    Wild Card: matchups
       certain  (6) Pilots  at (3) Nomads  in New York  won by Pilots
       certain  (5) Otters  at (4) Yetis   in New York

    Wild Card: byes
       certain  (1) Comets
       certain  (2) Herons

    Wild Card: host cities
       certain  New York, at least 2 games

    Round #2: matchups
       certain  (6) Pilots  at (1) Comets  in Chicago
         60.0%  (4) Yetis   at (2) Herons  in “H”
         40.0%  (5) Otters  at (2) Herons  in “H”

    Round #2: host cities
       certain  Chicago
       certain  “H”

    Final: matchups
         45.7%  (2) Herons  vs (1) Comets  in Las Vegas
         19.3%  (4) Yetis   vs (1) Comets  in Las Vegas
         15.2%  (6) Pilots  vs (2) Herons  in Las Vegas
         10.0%  (5) Otters  vs (1) Comets  in Las Vegas
          6.4%  (6) Pilots  vs (4) Yetis   in Las Vegas
          3.3%  (6) Pilots  vs (5) Otters  in Las Vegas

    Final: host cities
       certain  Las Vegas

    Champion
         47.8%  (1) Comets
         28.4%  (2) Herons
         10.3%  (4) Yetis
          9.3%  (6) Pilots
          4.2%  (5) Otters

    """
  with_tool(file, () => { expect run_command("bracket") == CommandResult { stdout } })
}

test "--follow takes a line with a byte order mark, after one that's mistyped" with scenarios {
  input = """
    Undo Herons beats Nomads
    \u{feff}result Herons beats Nomads

    """
  stdout = """
    Semifinals: matchups
       certain  (4) Red Sox  at (1) Comets  in Chicago
       certain  (3) Nomads   at (2) Herons  in Houston

    Semifinals: host cities
       certain  Chicago
       certain  Houston

    Final: matchups
         37.5%  (2) Herons   at (1) Comets  in Chicago
         37.5%  (3) Nomads   at (1) Comets  in Chicago
         12.5%  (4) Red Sox  at (2) Herons  in Houston
         12.5%  (4) Red Sox  at (3) Nomads  in Omaha

    Final: host cities
         75.0%  Chicago
         12.5%  Houston
         12.5%  Omaha

    Champion
         56.3%  (1) Comets
         15.6%  (2) Herons
         15.6%  (3) Nomads
         12.5%  (4) Red Sox

    === Herons beats Nomads ===

    Semifinals: matchups
       certain  (4) Red Sox  at (1) Comets  in Chicago
       certain  (3) Nomads   at (2) Herons  in Houston  won by Herons

    Semifinals: host cities
       certain  Chicago
       certain  Houston

    Final: matchups
         75.0%  (2) Herons   at (1) Comets  in Chicago
         25.0%  (4) Red Sox  at (2) Herons  in Houston

    Final: host cities
         75.0%  Chicago
         25.0%  Houston

    Champion
         56.3%  (1) Comets
         31.3%  (2) Herons
         12.5%  (4) Red Sox

    """
  mistyped = refusal(1, "expected result or undo, not Undo")
  with_tool(with_red_sox, () => {
    expect run_command("bracket --follow", input) == CommandResult { ..mistyped, stdout }
  })
}

// Each line has a byte order mark or not, at random.
fn with_marks(text: Str, edit rng: random.Rng) -> Text {
  text.split('\n').map(line => "\u{feff}".repeat(rng.below(2)) + line).join("\n")
}

test "a byte order mark at the start of a line changes nothing" (teams: FewTeams, seed: u64)
    with scenarios {
  var rng = random.new(seed)
  sample = samples.playoff_under_way(teams, seed)
  names = samples.any_names(sample, edit rng)
  file = "# notes\r\n\n" + samples.file_text(sample, names, word)
  var input = ""
  for game in samples.games_played(sample, names, word) {
    input.add("result {game}\r\n undo {game}\n# notes\n\nUndo {game}\nresult {game}\n")
  }

  with_tool(file, () => {
    expected = run_command("bracket --follow", input)
    write_file("bracket", with_marks(file, edit rng))
    expect run_command("bracket --follow", with_marks(input, edit rng)) == expected
  })
}

test "just one byte order mark is ignored, on the first line as on any other" with scenarios {
  line = each(1, 2)
  input = "\n".repeat(line - 1) + "\u{feff}\u{feff}result Cats beats Bees\n"
  with_tool(three_teams, () => {
    expect run_command("-", input: input + three_teams)
      == refusal(line, "expected conference, team, round, chance or result, not \u{feff}result")
    expect run_command("bracket --follow", input) == CommandResult {
      ..refusal(line, "expected result or undo, not \u{feff}result"),
      stdout: before_any_result,
    }
  })
}
