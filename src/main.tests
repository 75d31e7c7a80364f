// These tests run the real main on a simulated machine. Those of its command line and exit codes
// are here, and command/ has a file for each other subject.
import random
import server/scenarios { CommandResult, run_command, start_command, write_file }
import ./plain
import ./plain_report { Names }
import ./samples { FewTeams, word }
import ./command/fixtures { after_a_cr, before_any_result, six_teams, three_teams, with_red_sox }

// Runs a scene on a machine that has the command, and this text in a file called `bracket`.
pub fn with_tool(file: Str = "", scene: fn()) {
  scenarios.run(main, autostart: false, files: [("bracket", file)], scene)
}

// How a run ends if a line of standard input is refused.
pub fn refusal(line: Int, message: Str) -> CommandResult {
  CommandResult { exit_code: 1, stderr: "odds: -:{line}: {message}\n" }
}

test "each way to fail has its message and exit code" with scenarios {
  with_tool(three_teams, () => {
    expect run_command("-", input: three_teams + "result Ants beats Dogs")
      == CommandResult { exit_code: 1, stderr: "odds: -:7: there's no team called Dogs\n" }
    expect run_command("-")
      == CommandResult { exit_code: 1, stderr: "odds: -: a playoff needs at least 2 teams\n" }
    expect run_command("x")
      == CommandResult { exit_code: 2, stderr: "odds: \"x\": no such file or folder\n" }
    expect run_command("").exit_code == 2

    process = start_command("bracket")
    process.close_output()
    expect process.wait_for_exit(1m) == 3
  })
}

// After `--`, a command line is left to the full parser.
test "the shortcut for usual command lines reads them as the full parser does" with scenarios {
  flags = each("", "--all", "--csv --follow", "--follow --all --csv", "--csv --csv")
  file = each("bracket", "missing")
  with_tool(three_teams, () => {
    expected = run_command("{flags} -- {file}", "result Cats beats Bees")
    expect run_command("{flags} {file}", "result Cats beats Bees") == expected
    expect run_command("{file} {flags}", "result Cats beats Bees") == expected
  })
}

test "the shortcut for usual command lines leaves mistakes to the full parser" with scenarios {
  command = each("bracket bracket", "bracket --cvs", "--csv")
  with_tool(three_teams, () => {
    refused = run_command(command)
    expect refused.exit_code == 2 and refused.stdout.is_empty()
  })
}

const two_in_los_angeles = """
  team 1 Rams city "Los Angeles" strength 1
  team 2 Chargers city "Los\u{a0}Angeles" strength 1
  team 3 Bills city Buffalo strength 1
  team 4 Jets city Newark strength 1
  round Semis
  round Final

  """

test "a city is counted once, whatever space is in its name" with scenarios {
  input = two_in_los_angeles.replace("\u{a0}", each("\u{a0}", "  ", " \u{200b}"))
  stdout = """
    Semis: matchups
       certain  (4) Jets   at (1) Rams      in Los Angeles
       certain  (3) Bills  at (2) Chargers  in Los Angeles

    Semis: host cities
       certain  Los Angeles, at least 2 games

    Final: matchups
         25.0%  (2) Chargers  at (1) Rams      in Los Angeles
         25.0%  (3) Bills     at (1) Rams      in Los Angeles
         25.0%  (4) Jets      at (2) Chargers  in Los Angeles
         25.0%  (4) Jets      at (3) Bills     in Buffalo

    Final: host cities
         75.0%  Los Angeles
         25.0%  Buffalo

    Champion
         25.0%  (1) Rams
         25.0%  (2) Chargers
         25.0%  (3) Bills
         25.0%  (4) Jets

    """
  with_tool(() => { expect run_command("-", input) == CommandResult { stdout } })
}

test "a site matches a team's city, which is printed as it was first written" with scenarios {
  input = """
    team 1 A city "New  York" strength 1
    team 2 B city NewYork strength 1
    team 3 C city Reseed strength 1
    round One byes 1
    round Final at "\u{2060} new \u{200b} YO\u{ad}RK\u{feff}"

    """
  stdout = """
    kind,round,team,opponent,city,games,winner,verdict,chance
    matchup,One,B,C,NewYork,,,certain,1.000000000000
    bye,One,A,,,,,certain,1.000000000000
    city,One,,,NewYork,1,,certain,1.000000000000
    matchup,Final,A,B,New  York,,,possible,0.500000000000
    matchup,Final,A,C,New  York,,,possible,0.500000000000
    city,Final,,,New  York,1,,certain,1.000000000000
    champion,,A,,,,,possible,0.500000000000
    champion,,B,,,,,possible,0.250000000000
    champion,,C,,,,,possible,0.250000000000

    """
  with_tool(() => {
    expect run_command("- --csv", input) == CommandResult { stdout }
  })
}

test "a chance and a result find a team by any spelling that matches" with scenarios {
  file = """
    team 1 "Red Sox" city Austin  # top seed\r\r
    team 2 Mariners city Boston\r
    round Final # last \r\u{20}
    chance "Red  Sox" beats Mariners 70%

    """
  stdout = """
    kind,round,team,opponent,city,games,winner,verdict,chance
    matchup,Final,Red Sox,Mariners,Austin,,,certain,1.000000000000
    city,Final,,,Austin,1,,certain,1.000000000000
    champion,,Red Sox,,,,,possible,0.700000000000
    champion,,Mariners,,,,,possible,0.300000000000

    kind,round,team,opponent,city,games,winner,verdict,chance
    matchup,Final,Red Sox,Mariners,Austin,,Mariners,certain,1.000000000000
    city,Final,,,Austin,1,,certain,1.000000000000
    champion,,Mariners,,,,,certain,1.000000000000

    """
  input = "result Mari\u{ad}ners beats \"red\u{202f}sox\"\n"
  with_tool(file, () => {
    expect run_command("bracket --csv --follow", input) == CommandResult { stdout }
  })
}

test "two teams whose names match are refused" with scenarios {
  input = """
    team 1 "Red Sox" city Austin strength 1
    team 2 "Red\u{a0}Sox" city Boston strength 1
    round Final
    """
  with_tool(() => {
    expect run_command("-", input) == refusal(2, "there's already a team called Red\u{a0}Sox")
  })
}

test "a name with nothing to see is refused" with scenarios {
  input = """
    team 1 A city Austin strength 1
    team 2 B city "\u{200b}" strength 1
    round Final
    """
  with_tool(() => {
    expect run_command("-", input) == refusal(2, "a name can't be blank")
  })
}

// The kind, the verdict and the chance of every entry, before and after each result.
fn odds_as_spelled(sample: plain.Playoff, names: Names, spell: fn(Str) -> Text) -> List<Text> {
  input = samples.result_lines(sample, names, spell)
  write_file("bracket", samples.file_text(sample, names, spell))
  run = run_command("bracket --csv --all --follow", input)
  expect run.exit_code == 0
  var found = List<Text>()
  for line in run.stdout.lines() {
    cells = line.split(',').list()
    verdict = cells.find_last_where(cell => cell is "certain" | "possible" | "impossible") else 0
    found.push("{cells[0]} {cells[verdict..].first_items(2).join(" ")}")
  }

  found
}

test "respelling names changes no chance and no verdict" (teams: FewTeams, seed: u64)
    with scenarios {
  var rng = random.new(seed)
  expect_spelling_is_ignored(samples.playoff_under_way(teams, seed), edit rng)
}

test "respelling names in a file with conferences changes no chance and no verdict" (seed: u64)
    with scenarios {
  var rng = random.new(seed)
  sample = samples.conferences_under_way(edit rng)
  expect_spelling_is_ignored(sample, edit rng)
}

fn expect_spelling_is_ignored(sample: plain.Playoff, edit rng: random.Rng) {
  names = samples.any_names(sample, edit rng)
  with_tool(() => {
    expect odds_as_spelled(sample, names, name => word(samples.respelled(name, edit rng)))
      == odds_as_spelled(sample, names, word)
  })
}

test "a round that has reseed in place of its name is refused" with scenarios {
  input = """
    team 1 A city Austin strength 1
    team 2 B city Boston strength 1
    team 3 C city Chicago strength 1
    team 4 D city Denver strength 1
    team 5 E city Erie strength 1
    team 6 F city Fresno strength 1
    round One byes 2
    round reseed
    round Final
    """
  with_tool(() => {
    expect run_command("-", input) == refusal(8, "the round needs a name first, before reseed")
  })
}

const one_game = """
  team 1 A city Austin strength 1
  team 2 B city Boston strength 1
  round Final

  """

test "a result after a comment and a CR stops the run" with scenarios {
  with_tool(() => {
    expect run_command("-", input: one_game + "# played\rresult B beats A\n")
      == refusal(4, after_a_cr)
  })
}

test "--follow skips a line whose comment goes on after a CR, and takes other CRs as spaces"
    with scenarios {
  input = "result A beats B # first\rresult B beats A\nresult B\rbeats A # mended\r\n"
  stdout = """
    kind,round,team,opponent,city,games,winner,verdict,chance
    matchup,Final,A,B,Austin,,,certain,1.000000000000
    city,Final,,,Austin,1,,certain,1.000000000000
    champion,,A,,,,,possible,0.500000000000
    champion,,B,,,,,possible,0.500000000000

    kind,round,team,opponent,city,games,winner,verdict,chance
    matchup,Final,A,B,Austin,,B,certain,1.000000000000
    city,Final,,,Austin,1,,certain,1.000000000000
    champion,,B,,,,,certain,1.000000000000

    """
  with_tool(one_game, () => {
    expect run_command("bracket --csv --follow", input)
      == CommandResult { ..refusal(1, after_a_cr), stdout }
  })
}

test "a line whose comment goes on after a line break other than CR is refused" with scenarios {
  line = "# played{each("\u{2028}", "\u{2029}", "\u{85}", "\u{b}", "\u{c}")}result B beats A\n"
  message = "the comment has more text after a line break, so end the line with LF or CR LF"
  with_tool(one_game, () => {
    expect run_command("-", input: one_game + line) == refusal(4, message)
    expect run_command("bracket --follow", input: line)
      == CommandResult { ..refusal(1, message), stdout: run_command("bracket").stdout }
  })
}

test "a round whose name would be cut short at # and a digit is refused" with scenarios {
  input = six_teams.replace("Semifinals ", "Round #2")
  message = "a # and a digit would start a comment, so put quotes around a name that has them"
  with_tool(() => { expect run_command("-", input) == refusal(9, message) })
}

test "a city in curly quotes is refused" with scenarios {
  input = six_teams
    .replace("Nomads  city \"New York\"", "Nomads  city LA")
    .replace("\"New York\"", each("“LA”", "“New York”"))
  message = "a word can't begin with a curly quote, so use straight quotes"
  with_tool(() => { expect run_command("-", input) == refusal(4, message) })
}

test "a round that has reseed in place of its site is refused" with scenarios {
  input = six_teams.replace("Semifinals  reseed", "Semifinals at reseed")
  with_tool(() => {
    expect run_command("-", input) == refusal(9, "the round needs a site after at, before reseed")
  })
}

test "joined files may have byte order marks, and what's like a refused line is still taken"
    with scenarios {
  file = """
    team 1 Comets  city Chicago    strength 3 #1 seed
    team 2 Herons  city "“H”"    strength 2
    team 3 Nomads  city "New York" strength 2
    team 4 Yetis   city "New York" strength 1.5
    team 5 Otters  city reseed     strength 1
    team 6 Pilots  city Portland   strength 1

    round "Wild Card" byes 2
    round "Round #2" reseed # 2 games, “reseeded”
    round Final       at "Las Vegas"

    chance Nomads beats Pilots 60%  # This overrides their strengths.
    \u{feff}# Saturday
    \u{feff}result Pilots beats Nomads

    """
  stdout = """
    Wild Card: matchups
       certain  (6) Pilots  at (3) Nomads  in New York  won by Pilots
       certain  (5) Otters  at (4) Yetis   in New York

    Wild Card: byes
       certain  (1) Comets
       certain  (2) Herons

    Wild Card: host cities
       certain  New York, at least 2 games

    Round #2: matchups
       certain  (6) Pilots  at (1) Comets  in Chicago
         60.0%  (4) Yetis   at (2) Herons  in “H”
         40.0%  (5) Otters  at (2) Herons  in “H”

    Round #2: host cities
       certain  Chicago
       certain  “H”

    Final: matchups
         45.7%  (2) Herons  vs (1) Comets  in Las Vegas
         19.3%  (4) Yetis   vs (1) Comets  in Las Vegas
         15.2%  (6) Pilots  vs (2) Herons  in Las Vegas
         10.0%  (5) Otters  vs (1) Comets  in Las Vegas
          6.4%  (6) Pilots  vs (4) Yetis   in Las Vegas
          3.3%  (6) Pilots  vs (5) Otters  in Las Vegas

    Final: host cities
       certain  Las Vegas

    Champion
         47.8%  (1) Comets
         28.4%  (2) Herons
         10.3%  (4) Yetis
          9.3%  (6) Pilots
          4.2%  (5) Otters

    """
  with_tool(file, () => { expect run_command("bracket") == CommandResult { stdout } })
}

test "--follow takes a line with a byte order mark, after one that's mistyped" with scenarios {
  input = """
    Undo Herons beats Nomads
    \u{feff}result Herons beats Nomads

    """
  stdout = """
    Semifinals: matchups
       certain  (4) Red Sox  at (1) Comets  in Chicago
       certain  (3) Nomads   at (2) Herons  in Houston

    Semifinals: host cities
       certain  Chicago
       certain  Houston

    Final: matchups
         37.5%  (2) Herons   at (1) Comets  in Chicago
         37.5%  (3) Nomads   at (1) Comets  in Chicago
         12.5%  (4) Red Sox  at (2) Herons  in Houston
         12.5%  (4) Red Sox  at (3) Nomads  in Omaha

    Final: host cities
         75.0%  Chicago
         12.5%  Houston
         12.5%  Omaha

    Champion
         56.3%  (1) Comets
         15.6%  (2) Herons
         15.6%  (3) Nomads
         12.5%  (4) Red Sox

    === Herons beats Nomads ===

    Semifinals: matchups
       certain  (4) Red Sox  at (1) Comets  in Chicago
       certain  (3) Nomads   at (2) Herons  in Houston  won by Herons

    Semifinals: host cities
       certain  Chicago
       certain  Houston

    Final: matchups
         75.0%  (2) Herons   at (1) Comets  in Chicago
         25.0%  (4) Red Sox  at (2) Herons  in Houston

    Final: host cities
         75.0%  Chicago
         25.0%  Houston

    Champion
         56.3%  (1) Comets
         31.3%  (2) Herons
         12.5%  (4) Red Sox

    """
  mistyped = refusal(1, "expected result or undo, not Undo")
  with_tool(with_red_sox, () => {
    expect run_command("bracket --follow", input) == CommandResult { ..mistyped, stdout }
  })
}

// Each line has a byte order mark or not, at random.
fn with_marks(text: Str, edit rng: random.Rng) -> Text {
  text.split('\n').map(line => "\u{feff}".repeat(rng.below(2)) + line).join("\n")
}

test "a byte order mark at the start of a line changes nothing" (teams: FewTeams, seed: u64)
    with scenarios {
  var rng = random.new(seed)
  sample = samples.playoff_under_way(teams, seed)
  names = samples.any_names(sample, edit rng)
  file = "# notes\r\n\n" + samples.file_text(sample, names, word)
  var input = ""
  for game in samples.games_played(sample, names, word) {
    input.add("result {game}\r\n undo {game}\n# notes\n\nUndo {game}\nresult {game}\n")
  }

  with_tool(file, () => {
    expected = run_command("bracket --follow", input)
    write_file("bracket", with_marks(file, edit rng))
    expect run_command("bracket --follow", with_marks(input, edit rng)) == expected
  })
}

test "just one byte order mark is ignored, on the first line as on any other" with scenarios {
  line = each(1, 2)
  input = "\n".repeat(line - 1) + "\u{feff}\u{feff}result Cats beats Bees\n"
  with_tool(three_teams, () => {
    expect run_command("-", input: input + three_teams)
      == refusal(line, "expected conference, team, round, chance or result, not \u{feff}result")
    expect run_command("bracket --follow", input) == CommandResult {
      ..refusal(line, "expected result or undo, not \u{feff}result"),
      stdout: before_any_result,
    }
  })
}
