// The report that --csv prints.
import random
import server/scenarios { CommandResult, run_command }
import ../main { with_tool }
import ../plain
import ../plain_report { Names }
import ../samples { FewTeams, word }
import ./fixtures { three_teams }

test "--csv prints the report's entries as a table" with scenarios {
  stdout = """
    kind,round,team,opponent,city,games,winner,verdict,chance
    matchup,Semi,Bees,Cats,"Boston, MA",,Cats,certain,1.000000000000
    bye,Semi,Ants,,,,,certain,1.000000000000
    city,Semi,,,"Boston, MA",1,,certain,1.000000000000
    matchup,Final,Ants,Cats,Austin,,,certain,1.000000000000
    city,Final,,,Austin,1,,certain,1.000000000000
    champion,,Ants,,,,,possible,0.750000000000
    champion,,Cats,,,,,possible,0.250000000000

    """
  input = three_teams.replace("Boston", "\"Boston, MA\"") + "result Cats beats Bees"
  with_tool(three_teams, () => {
    expect run_command("- --csv", input) == CommandResult { stdout }
    expect run_command("bracket --csv --follow", "result Cats beats Bees").stdout
      .ends_with("0\n\n" + stdout.replace("\"Boston, MA\"", "Boston"))
  })
}

test "in CSV, a city or a site that's certain of several games has a row for each" with scenarios {
  file = """
    team 1 A city Boston strength 1
    team 2 B city "New York" strength 1
    team 3 C city "New York" strength 1
    team 4 D city "New York" strength 1
    team 5 E city Omaha strength 1
    team 6 F city Omaha strength 1
    team 7 G city Omaha strength 1
    team 8 H city Omaha strength 1
    round Quarterfinals
    round Semifinals reseed at "Las Vegas"
    round Final
    result A beats H
    result B beats G
    result C beats F

    """
  stdout = """
    kind,round,team,opponent,city,games,winner,verdict,chance
    matchup,Quarterfinals,A,H,Boston,,A,certain,1.000000000000
    matchup,Quarterfinals,B,G,New York,,B,certain,1.000000000000
    matchup,Quarterfinals,C,F,New York,,C,certain,1.000000000000
    matchup,Quarterfinals,D,E,New York,,,certain,1.000000000000
    city,Quarterfinals,,,Boston,1,,certain,1.000000000000
    city,Quarterfinals,,,New York,1,,certain,1.000000000000
    city,Quarterfinals,,,New York,2,,certain,1.000000000000
    city,Quarterfinals,,,New York,3,,certain,1.000000000000
    matchup,Semifinals,B,C,Las Vegas,,,certain,1.000000000000
    matchup,Semifinals,A,D,Las Vegas,,,possible,0.500000000000
    matchup,Semifinals,A,E,Las Vegas,,,possible,0.500000000000
    city,Semifinals,,,Las Vegas,1,,certain,1.000000000000
    city,Semifinals,,,Las Vegas,2,,certain,1.000000000000
    matchup,Final,A,B,Boston,,,possible,0.250000000000
    matchup,Final,A,C,Boston,,,possible,0.250000000000
    matchup,Final,B,D,New York,,,possible,0.125000000000
    matchup,Final,B,E,New York,,,possible,0.125000000000
    matchup,Final,C,D,New York,,,possible,0.125000000000
    matchup,Final,C,E,New York,,,possible,0.125000000000
    city,Final,,,Boston,1,,possible,0.500000000000
    city,Final,,,New York,1,,possible,0.500000000000
    champion,,A,,,,,possible,0.250000000000
    champion,,B,,,,,possible,0.250000000000
    champion,,C,,,,,possible,0.250000000000
    champion,,D,,,,,possible,0.125000000000
    champion,,E,,,,,possible,0.125000000000

    """
  with_tool(file, () => {
    expect run_command("bracket --csv") == CommandResult { stdout }
  })
}

test "in CSV with --all, a city that's certain of several games has a row for each" with scenarios {
  file = """
    team 1 A city Boston strength 1
    team 2 B city Boston strength 1
    team 3 C city Omaha strength 1
    team 4 D city Omaha strength 1
    team 5 E city Omaha strength 1
    round Play-in byes 3
    round Semifinals reseed
    round Final

    """
  stdout = """
    kind,round,team,opponent,city,games,winner,verdict,chance
    matchup,Play-in,D,E,Omaha,,,certain,1.000000000000
    matchup,Play-in,A,B,Boston,,,impossible,0.000000000000
    matchup,Play-in,A,C,Boston,,,impossible,0.000000000000
    matchup,Play-in,A,D,Boston,,,impossible,0.000000000000
    matchup,Play-in,A,E,Boston,,,impossible,0.000000000000
    matchup,Play-in,B,C,Boston,,,impossible,0.000000000000
    matchup,Play-in,B,D,Boston,,,impossible,0.000000000000
    matchup,Play-in,B,E,Boston,,,impossible,0.000000000000
    matchup,Play-in,C,D,Omaha,,,impossible,0.000000000000
    matchup,Play-in,C,E,Omaha,,,impossible,0.000000000000
    bye,Play-in,A,,,,,certain,1.000000000000
    bye,Play-in,B,,,,,certain,1.000000000000
    bye,Play-in,C,,,,,certain,1.000000000000
    bye,Play-in,D,,,,,impossible,0.000000000000
    bye,Play-in,E,,,,,impossible,0.000000000000
    city,Play-in,,,Omaha,1,,certain,1.000000000000
    city,Play-in,,,Boston,1,,impossible,0.000000000000
    matchup,Semifinals,B,C,Boston,,,certain,1.000000000000
    matchup,Semifinals,A,D,Boston,,,possible,0.500000000000
    matchup,Semifinals,A,E,Boston,,,possible,0.500000000000
    matchup,Semifinals,A,B,Boston,,,impossible,0.000000000000
    matchup,Semifinals,A,C,Boston,,,impossible,0.000000000000
    matchup,Semifinals,B,D,Boston,,,impossible,0.000000000000
    matchup,Semifinals,B,E,Boston,,,impossible,0.000000000000
    matchup,Semifinals,C,D,Omaha,,,impossible,0.000000000000
    matchup,Semifinals,C,E,Omaha,,,impossible,0.000000000000
    matchup,Semifinals,D,E,Omaha,,,impossible,0.000000000000
    city,Semifinals,,,Boston,1,,certain,1.000000000000
    city,Semifinals,,,Boston,2,,certain,1.000000000000
    city,Semifinals,,,Omaha,1,,impossible,0.000000000000
    matchup,Final,A,B,Boston,,,possible,0.250000000000
    matchup,Final,A,C,Boston,,,possible,0.250000000000
    matchup,Final,B,D,Boston,,,possible,0.125000000000
    matchup,Final,B,E,Boston,,,possible,0.125000000000
    matchup,Final,C,D,Omaha,,,possible,0.125000000000
    matchup,Final,C,E,Omaha,,,possible,0.125000000000
    matchup,Final,A,D,Boston,,,impossible,0.000000000000
    matchup,Final,A,E,Boston,,,impossible,0.000000000000
    matchup,Final,B,C,Boston,,,impossible,0.000000000000
    matchup,Final,D,E,Omaha,,,impossible,0.000000000000
    city,Final,,,Boston,1,,possible,0.750000000000
    city,Final,,,Omaha,1,,possible,0.250000000000
    champion,,A,,,,,possible,0.250000000000
    champion,,B,,,,,possible,0.250000000000
    champion,,C,,,,,possible,0.250000000000
    champion,,D,,,,,possible,0.125000000000
    champion,,E,,,,,possible,0.125000000000

    """
  with_tool(file, () => {
    expect run_command("bracket --csv --all") == CommandResult { stdout }
  })
}

test "in CSV, a conference's name is quoted like any other" with scenarios {
  file = """
    conference "East, Upper"
    conference West
    team 1 Comets city "Portland, ME" strength 3 conference "East, Upper" rank 2
    team 2 O"Neil city Boston strength 1 conference "East, Upper" rank 3
    team 1 Herons city Houston strength 1 conference West rank 4
    team 2 Pilots city "Portland, ME" strength 1 conference West rank 1
    round "Semis, first"
    round Final
    result Pilots beats Herons

    """
  stdout = """
    kind,round,team,opponent,city,games,winner,verdict,chance,conference
    matchup,"Semis, first",Comets,"O""Neil","Portland, ME",,,certain,1.000000000000,"East, Upper"
    matchup,"Semis, first",Herons,Pilots,Houston,,Pilots,certain,1.000000000000,West
    city,"Semis, first",,,"Portland, ME",1,,certain,1.000000000000,
    city,"Semis, first",,,Houston,1,,certain,1.000000000000,
    matchup,Final,Pilots,Comets,"Portland, ME",,,possible,0.750000000000,
    matchup,Final,Pilots,"O""Neil","Portland, ME",,,possible,0.250000000000,
    city,Final,,,"Portland, ME",1,,certain,1.000000000000,
    conference_champion,,Comets,,,,,possible,0.750000000000,"East, Upper"
    conference_champion,,"O""Neil",,,,,possible,0.250000000000,"East, Upper"
    conference_champion,,Pilots,,,,,certain,1.000000000000,West
    champion,,Comets,,,,,possible,0.562500000000,"East, Upper"
    champion,,Pilots,,,,,possible,0.312500000000,West
    champion,,"O""Neil",,,,,possible,0.125000000000,"East, Upper"

    """
  with_tool(file, () => {
    expect run_command("bracket --csv") == CommandResult { stdout }
  })
}

// The cells of each row. It has to be called in a scene, with names that need no quotes.
pub fn table_of(sample: plain.Playoff, names: Names) -> List<List<Text>> {
  input = samples.file_text(sample, names, word) + samples.result_lines(sample, names, word)
  run = run_command("- --csv", input)
  expect run.exit_code == 0
  run.stdout.lines().map(line => line.split(',').map(cell => Text(cell)))
}

// Names that need no quotes. A team is T and its number in the playoff.
pub fn short_names(sample: plain.Playoff, first_team: Int) -> Names {
  Names {
    teams: List.filled_by(sample.chances.size, team => "T{first_team + team}"),
    cities: List.filled(sample.chances.size, "Austin"),
    rounds: List.filled_by(sample.rounds.size, round => "{round}"),
    sites: List<Text?>.filled(sample.rounds.size, "Denver"),
    conferences: List.filled_by(sample.conferences, at => "K{at}"),
  }
}

// A city can expect as many games as its matchups' chances add up to.
fn expect_cities_to_add_up(sample: plain.Playoff, edit rng: random.Rng) {
  names = Names {
    ..short_names(sample, 0),
    cities: sample.chances.map(_ => "C{rng.below(3)}"),
    sites: sample.rounds.map(_ => {
      if rng.below(3) == 0 or (sample.conferences > 0 and sample.ranks.is_empty()) {
        "C0"
      } else {
        none
      }
    }),
  }

  with_tool(() => {
    rows = table_of(sample, names)
    for round in names.rounds {
      for city in Set.of(names.cities + ["C0"]) {
        own = rows.filter(row => row[1] == round and row[4] == city)
        games = own.filter(row => row[0] == "matchup")
        counts = own.filter(row => row[0] == "city")
        expect (total_chance(counts) - total_chance(games)).abs() < 1e-10
        expect counts.count(row => row[5] == "1") == Int(not games.is_empty())
      }
    }
  })
}

fn total_chance(rows: [List<Text>]) -> F64 {
  rows.sum(row => row[8].to_float() else panic("a chance is a number"))
}

test "in CSV, every host has a row for one game, and its chances add up to its expected games" (
  teams: FewTeams,
  seed: u64,
) with scenarios {
  var rng = random.new(seed)
  expect_cities_to_add_up(samples.playoff_under_way(teams, seed), edit rng)
}

test "in CSV, a host's chances add up to its expected games across conferences" (seed: u64)
    with scenarios {
  var rng = random.new(seed)
  sample = samples.conferences_under_way(edit rng)
  expect_cities_to_add_up(sample, edit rng)
}
