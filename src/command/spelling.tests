// Which spellings of a name match, and which is printed.
import random
import server/scenarios { CommandResult, run_command, write_file }
import ../main { refusal, with_tool }
import ../plain
import ../plain_report { Names }
import ../samples { FewTeams, word }

const two_in_los_angeles = """
  team 1 Rams city "Los Angeles" strength 1
  team 2 Chargers city "Los\u{a0}Angeles" strength 1
  team 3 Bills city Buffalo strength 1
  team 4 Jets city Newark strength 1
  round Semis
  round Final

  """

test "a city is counted once, whatever space is in its name" with scenarios {
  input = two_in_los_angeles.replace("\u{a0}", each("\u{a0}", "  ", " \u{200b}"))
  stdout = """
    Semis: matchups
       certain  (4) Jets   at (1) Rams      in Los Angeles
       certain  (3) Bills  at (2) Chargers  in Los Angeles

    Semis: host cities
       certain  Los Angeles, at least 2 games

    Final: matchups
         25.0%  (2) Chargers  at (1) Rams      in Los Angeles
         25.0%  (3) Bills     at (1) Rams      in Los Angeles
         25.0%  (4) Jets      at (2) Chargers  in Los Angeles
         25.0%  (4) Jets      at (3) Bills     in Buffalo

    Final: host cities
         75.0%  Los Angeles
         25.0%  Buffalo

    Champion
         25.0%  (1) Rams
         25.0%  (2) Chargers
         25.0%  (3) Bills
         25.0%  (4) Jets

    """
  with_tool(() => { expect run_command("-", input) == CommandResult { stdout } })
}

test "a site matches a team's city, which is printed as it was first written" with scenarios {
  input = """
    team 1 A city "New  York" strength 1
    team 2 B city NewYork strength 1
    team 3 C city Reseed strength 1
    round One byes 1
    round Final at "\u{2060} new \u{200b} YO\u{ad}RK\u{feff}"

    """
  stdout = """
    kind,round,team,opponent,city,games,winner,verdict,chance
    matchup,One,B,C,NewYork,,,certain,1.000000000000
    bye,One,A,,,,,certain,1.000000000000
    city,One,,,NewYork,1,,certain,1.000000000000
    matchup,Final,A,B,New  York,,,possible,0.500000000000
    matchup,Final,A,C,New  York,,,possible,0.500000000000
    city,Final,,,New  York,1,,certain,1.000000000000
    champion,,A,,,,,possible,0.500000000000
    champion,,B,,,,,possible,0.250000000000
    champion,,C,,,,,possible,0.250000000000

    """
  with_tool(() => {
    expect run_command("- --csv", input) == CommandResult { stdout }
  })
}

test "a chance and a result find a team by any spelling that matches" with scenarios {
  file = """
    team 1 "Red Sox" city Austin  # top seed\r\r
    team 2 Mariners city Boston\r
    round Final # last \r\u{20}
    chance "Red  Sox" beats Mariners 70%

    """
  stdout = """
    kind,round,team,opponent,city,games,winner,verdict,chance
    matchup,Final,Red Sox,Mariners,Austin,,,certain,1.000000000000
    city,Final,,,Austin,1,,certain,1.000000000000
    champion,,Red Sox,,,,,possible,0.700000000000
    champion,,Mariners,,,,,possible,0.300000000000

    kind,round,team,opponent,city,games,winner,verdict,chance
    matchup,Final,Red Sox,Mariners,Austin,,Mariners,certain,1.000000000000
    city,Final,,,Austin,1,,certain,1.000000000000
    champion,,Mariners,,,,,certain,1.000000000000

    """
  input = "result Mari\u{ad}ners beats \"red\u{202f}sox\"\n"
  with_tool(file, () => {
    expect run_command("bracket --csv --follow", input) == CommandResult { stdout }
  })
}

test "two teams whose names match are refused" with scenarios {
  input = """
    team 1 "Red Sox" city Austin strength 1
    team 2 "Red\u{a0}Sox" city Boston strength 1
    round Final
    """
  with_tool(() => {
    expect run_command("-", input) == refusal(2, "there's already a team called Red\u{a0}Sox")
  })
}

test "a second chance for a pair is refused, with the names as it spells them" with scenarios {
  file = """
    team 1 Comets city Chicago strength 3
    team 2 Herons city Houston strength 1
    round Final
    chance Comets beats Herons 60%
    chance HERONS beats Comets 40%

    """
  stderr = "odds: bracket:5: HERONS and Comets already have a chance\n"
  with_tool(file, () => {
    expect run_command("bracket") == CommandResult { exit_code: 1, stderr }
  })
}

test "a name with nothing to see is refused" with scenarios {
  input = """
    team 1 A city Austin strength 1
    team 2 B city "\u{200b}" strength 1
    round Final
    """
  with_tool(() => {
    expect run_command("-", input) == refusal(2, "a name can't be blank")
  })
}

// The kind, the verdict and the chance of every entry, before and after each result.
fn odds_as_spelled(sample: plain.Playoff, names: Names, spell: fn(Str) -> Text) -> List<Text> {
  input = samples.result_lines(sample, names, spell)
  write_file("bracket", samples.file_text(sample, names, spell))
  run = run_command("bracket --csv --all --follow", input)
  expect run.exit_code == 0
  var found = List<Text>()
  for line in run.stdout.lines() {
    cells = line.split(',').list()
    verdict = cells.find_last_where(cell => cell is "certain" | "possible" | "impossible") else 0
    found.push("{cells[0]} {cells[verdict..].first_items(2).join(" ")}")
  }

  found
}

fn expect_spelling_is_ignored(sample: plain.Playoff, edit rng: random.Rng) {
  names = samples.any_names(sample, edit rng)
  with_tool(() => {
    expect odds_as_spelled(sample, names, name => word(samples.respelled(name, edit rng)))
      == odds_as_spelled(sample, names, word)
  })
}

test "respelling names changes no chance and no verdict" (teams: FewTeams, seed: u64)
    with scenarios {
  var rng = random.new(seed)
  expect_spelling_is_ignored(samples.playoff_under_way(teams, seed), edit rng)
}

test "respelling names in a file with conferences changes no chance and no verdict" (seed: u64)
    with scenarios {
  var rng = random.new(seed)
  sample = samples.conferences_under_way(edit rng)
  expect_spelling_is_ignored(sample, edit rng)
}
