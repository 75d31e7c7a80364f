// These tests run the real main on a simulated machine.
import random
import server/scenarios { CommandResult, becomes_true, run_command, start_command, write_file }
import ./plain
import ./plain_report { Names }
import ./samples { FewTeams, word }

const three_teams = """
  team 1 Ants city Austin strength 3
  team 2 Bees city Boston strength 1
  team 3 Cats city "Cape May" strength 1
  round Semi byes 1
  round Final
  chance Bees beats Cats 60%

  """

fn with_tool(scene: fn()) {
  scenarios.run(main, autostart: false, files: [("three", three_teams)], scene)
}

const before_any_result = """
  Semi: matchups
     certain  (3) Cats  at (2) Bees  in Boston

  Semi: byes
     certain  (1) Ants

  Semi: host cities
     certain  Boston

  Final: matchups
       60.0%  (2) Bees  at (1) Ants  in Austin
       40.0%  (3) Cats  at (1) Ants  in Austin

  Final: host cities
     certain  Austin

  Champion
       75.0%  (1) Ants
       15.0%  (2) Bees
       10.0%  (3) Cats

  """

const after_an_upset = """
  Semi: matchups
     certain  (3) Cats  at (2) Bees  in Boston  won by Cats

  Semi: byes
     certain  (1) Ants

  Semi: host cities
     certain  Boston

  Final: matchups
     certain  (3) Cats  at (1) Ants  in Austin

  Final: host cities
     certain  Austin

  Champion
       75.0%  (1) Ants
       25.0%  (3) Cats

  """

test "the report, before and after a result" with scenarios {
  with_tool(() => {
    expect run_command("three") == CommandResult { stdout: before_any_result }
    expect run_command("-", input: three_teams + "result Cats beats Bees")
      == CommandResult { stdout: after_an_upset }
  })
}

test "--all also lists what's impossible" with scenarios {
  with_tool(() => {
    expect run_command("three --all").stdout.contains("""
      Final: host cities
         certain  Austin
      impossible  Boston
      impossible  Cape May
      """)
  })
}

test "--all lists a round's site as impossible for the other rounds" with scenarios {
  input = three_teams.replace("round Final", "round Final at Denver")
  with_tool(() => {
    expect run_command("- --all", input).stdout.contains("""
      Semi: host cities
         certain  Boston
      impossible  Austin
      impossible  Cape May
      impossible  Denver
      """)
  })
}

test "a game with a chance of 100% isn't called certain" with scenarios {
  with_tool(() => {
    expect run_command("-", input: three_teams.replace("60%", "100%")).stdout.contains("""
      Final: matchups
          >99.9%  (2) Bees  at (1) Ants  in Austin
           <0.1%  (3) Cats  at (1) Ants  in Austin
      """)
  })
}

test "a chance of exactly 99.9% isn't shown as more, nor the rest as less than 0.1%"
    with scenarios {
  chance = each("99.9%", "0.999")
  with_tool(() => {
    expect run_command("-", input: three_teams.replace("60%", chance)).stdout.contains("""
      Final: matchups
           99.9%  (2) Bees  at (1) Ants  in Austin
            0.1%  (3) Cats  at (1) Ants  in Austin
      """)
  })
}

// The Cats and the Dogs both have 21.25%, by sums that round differently.
test "equal chances are shown as equal" with scenarios {
  input = """
    team 1 Ants city Austin strength 1
    team 2 Bees city Boston strength 1
    team 3 Cats city Camden strength 1
    team 4 Dogs city Dallas strength 1
    team 5 Eels city Eugene strength 1
    round First byes 3
    round Semis
    round Final
    chance Dogs beats Eels 85%
    chance Bees beats Eels 35%
    chance Ants beats Cats 65%
    """
  with_tool(() => {
    expect run_command("-", input).stdout.contains("21.3%  (3) Cats\n     21.3%  (4) Dogs\n")
  })
}

test "each way to fail has its message and exit code" with scenarios {
  with_tool(() => {
    expect run_command("-", input: three_teams + "result Ants beats Dogs")
      == CommandResult { exit_code: 1, stderr: "odds: -:7: there's no team called Dogs\n" }
    expect run_command("-")
      == CommandResult { exit_code: 1, stderr: "odds: -: a playoff needs at least 2 teams\n" }
    expect run_command("x")
      == CommandResult { exit_code: 2, stderr: "odds: \"x\": no such file or folder\n" }
    expect run_command("").exit_code == 2

    process = start_command("three")
    process.close_output()
    expect process.wait_for_exit(1m) == 3
  })
}

// After `--`, a command line is left to the full parser.
test "the shortcut for usual command lines reads them as the full parser does" with scenarios {
  flags = each("", "--all", "--csv --follow", "--follow --all --csv", "--csv --csv")
  file = each("three", "missing")
  with_tool(() => {
    expected = run_command("{flags} -- {file}", "result Cats beats Bees")
    expect run_command("{flags} {file}", "result Cats beats Bees") == expected
    expect run_command("{file} {flags}", "result Cats beats Bees") == expected
  })
}

test "it leaves mistakes to the full parser" with scenarios {
  command = each("three three", "three --cvs", "--csv")
  with_tool(() => {
    refused = run_command(command)
    expect refused.exit_code == 2 and refused.stdout.is_empty()
  })
}

const both_reports = before_any_result + "\n=== Cats beats Bees ===\n\n" + after_an_upset

test "--follow reports each result as it arrives" with scenarios {
  with_tool(() => {
    process = start_command("three --follow")
    expect becomes_true(1s, () => process.stdout() == before_any_result)
    process.type_text("result cats beats bees\n")
    expect becomes_true(1s, () => process.stdout() == both_reports)
    process.type_text("result Cats beats Ants\n")
    expect becomes_true(1s, () => process.stdout().ends_with("Champion\n   certain  (3) Cats\n"))
    process.close_input()
    expect process.wait_for_exit(1s) == 0
  })
}

test "--follow doesn't hold a report back while a line is unfinished" with scenarios {
  with_tool(() => {
    process = start_command("three --follow")
    process.type_text("result Cats beats Bees\n# a comment\nresult Cats be")
    expect becomes_true(1s, () => process.stdout() == both_reports)
    process.close_input()
    expect process.wait_for_exit(1s) == 1
  })
}

test "--follow goes on past bad lines and repeats, which change nothing" with scenarios {
  input = """
    result Ants beats Cats
    round Extra
    # a comment

    result Cats beats Bees
    result Cats beats Bees
    result Bees beats Cats
    """
  stderr = """
    odds: -:1: that game isn't certain yet, so an earlier result is missing
    odds: -:2: expected result TEAM beats TEAM
    odds: -:7: that game already has the opposite result

    """
  with_tool(() => {
    expect run_command("three --follow", input)
      == CommandResult { exit_code: 1, stdout: both_reports, stderr }
    expect run_command("- --follow", three_teams).exit_code == 2
  })
}

test "--csv prints the same entries as a table" with scenarios {
  stdout = """
    kind,round,team,opponent,city,games,winner,verdict,chance
    matchup,Semi,Bees,Cats,"Boston, MA",,Cats,certain,1.000000000000
    bye,Semi,Ants,,,,,certain,1.000000000000
    city,Semi,,,"Boston, MA",1,,certain,1.000000000000
    matchup,Final,Ants,Cats,Austin,,,certain,1.000000000000
    city,Final,,,Austin,1,,certain,1.000000000000
    champion,,Ants,,,,,possible,0.750000000000
    champion,,Cats,,,,,possible,0.250000000000

    """
  input = three_teams.replace("Boston", "\"Boston, MA\"") + "result Cats beats Bees"
  with_tool(() => {
    expect run_command("- --csv", input) == CommandResult { stdout }
    expect run_command("three --csv --follow", "result Cats beats Bees").stdout
      .ends_with("0\n\n" + stdout.replace("\"Boston, MA\"", "Boston"))
  })
}

// Follows a playoff's results, and compares all that's printed with the plain version's reports.
fn expect_plain_reports(sample: plain.Playoff, as_csv: Bool, all: Bool, edit rng: random.Rng) {
  names = samples.any_names(sample, edit rng)
  var so_far = plain.Playoff { ..sample, results: [] }, input = "", stdout = ""
  for count in 0..=sample.results.size {
    if count > 0 {
      so_far.results.push(sample.results[count - 1])
      winner = names.teams[sample.results[count - 1].0]
      loser = names.teams[sample.results[count - 1].1]
      input.add("result {word(winner)} beats {word(loser)}\n")
      stdout.add(if as_csv { "\n" } else { "\n=== {winner} beats {loser} ===\n\n" })
    }

    sections = plain_report.sections(so_far, names, all)
    table = plain_report.as_csv(sections, sample.conferences > 0)
    stdout.add(if as_csv { table } else { plain_report.as_text(sections) })
  }

  flags = (if as_csv { " --csv" } else { "" }) + (if all { " --all" } else { "" })
  file = samples.file_text(sample, names, word)
  scenarios.run(main, autostart: false, files: [("bracket", file)], () => {
    expect run_command("bracket --follow{flags}", input) == CommandResult { stdout }
  })
}

test "every report is the plain version's" (teams: FewTeams, seed: u64, as_csv: Bool, all: Bool)
    with scenarios {
  var rng = random.new(seed)
  expect_plain_reports(samples.playoff_under_way(teams, seed), as_csv, all, edit rng)
}

test "so are those of a large playoff, from its first game to its last" with scenarios {
  set_time_limit(120s)
  (teams, is_reseeded, as_csv) =
    each((16, true, true), (16, false, false), (14, true, false), (12, false, true))
  var rng = random.new(u64(teams))
  rounds = [16 - teams, 0, 0, 0].map(byes => plain.Round { byes, is_reseeded })
  var sample = plain.Playoff { rounds, chances: samples.any_chances(teams, edit rng), results: [] }
  sample.results = samples.any_history(sample, edit rng)
  expect_plain_reports(sample, as_csv, false, edit rng)
}

// The plain version adds up all the conferences' draws together, so the chances here are in
// eighths, which nothing rounds. test/exact.py tries others.
test "so are those of conferences" (seed: u64, as_csv: Bool, all: Bool) with scenarios {
  set_time_limit(120s)
  var rng = random.new(seed)
  var sample = samples.any_conferences(edit rng)
  for a in 0..sample.chances.size {
    for b in 0..a {
      sample.chances[a][b] = F64(rng.below(9)) / 8.0
      sample.chances[b][a] = 1.0 - sample.chances[a][b]
    }
  }

  sample.results = samples.any_history(sample, edit rng)
  expect_plain_reports(sample, as_csv, all, edit rng)
}

const two_in_los_angeles = """
  team 1 Rams city "Los Angeles" strength 1
  team 2 Chargers city "Los\u{a0}Angeles" strength 1
  team 3 Bills city Buffalo strength 1
  team 4 Jets city Newark strength 1
  round Semis
  round Final

  """

test "a city is counted once, whatever space is in its name" with scenarios {
  input = two_in_los_angeles.replace("\u{a0}", each("\u{a0}", "  ", " \u{200b}"))
  stdout = """
    Semis: matchups
       certain  (4) Jets   at (1) Rams      in Los Angeles
       certain  (3) Bills  at (2) Chargers  in Los Angeles

    Semis: host cities
       certain  Los Angeles, at least 2 games

    Final: matchups
         25.0%  (2) Chargers  at (1) Rams      in Los Angeles
         25.0%  (3) Bills     at (1) Rams      in Los Angeles
         25.0%  (4) Jets      at (2) Chargers  in Los Angeles
         25.0%  (4) Jets      at (3) Bills     in Buffalo

    Final: host cities
         75.0%  Los Angeles
         25.0%  Buffalo

    Champion
         25.0%  (1) Rams
         25.0%  (2) Chargers
         25.0%  (3) Bills
         25.0%  (4) Jets

    """
  with_tool(() => { expect run_command("-", input) == CommandResult { stdout } })
}

test "a site matches a team's city, which is printed as it was first written" with scenarios {
  input = """
    team 1 A city "New  York" strength 1
    team 2 B city NewYork strength 1
    team 3 C city Reseed strength 1
    round One byes 1
    round Final at "\u{2060} new \u{200b} YO\u{ad}RK\u{feff}"

    """
  stdout = """
    kind,round,team,opponent,city,games,winner,verdict,chance
    matchup,One,B,C,NewYork,,,certain,1.000000000000
    bye,One,A,,,,,certain,1.000000000000
    city,One,,,NewYork,1,,certain,1.000000000000
    matchup,Final,A,B,New  York,,,possible,0.500000000000
    matchup,Final,A,C,New  York,,,possible,0.500000000000
    city,Final,,,New  York,1,,certain,1.000000000000
    champion,,A,,,,,possible,0.500000000000
    champion,,B,,,,,possible,0.250000000000
    champion,,C,,,,,possible,0.250000000000

    """
  with_tool(() => {
    expect run_command("- --csv", input) == CommandResult { stdout }
  })
}

test "a chance and a result find a team by any spelling that matches" with scenarios {
  file = """
    team 1 "Red Sox" city Austin  # top seed\r\r
    team 2 Mariners city Boston\r
    round Final # last \r\u{20}
    chance "Red  Sox" beats Mariners 70%

    """
  stdout = """
    kind,round,team,opponent,city,games,winner,verdict,chance
    matchup,Final,Red Sox,Mariners,Austin,,,certain,1.000000000000
    city,Final,,,Austin,1,,certain,1.000000000000
    champion,,Red Sox,,,,,possible,0.700000000000
    champion,,Mariners,,,,,possible,0.300000000000

    kind,round,team,opponent,city,games,winner,verdict,chance
    matchup,Final,Red Sox,Mariners,Austin,,Mariners,certain,1.000000000000
    city,Final,,,Austin,1,,certain,1.000000000000
    champion,,Mariners,,,,,certain,1.000000000000

    """
  input = "result Mari\u{ad}ners beats \"red\u{202f}sox\"\n"
  scenarios.run(main, autostart: false, files: [("bracket", file)], () => {
    expect run_command("bracket --csv --follow", input) == CommandResult { stdout }
  })
}

fn refusal(line: Int, message: Str) -> CommandResult {
  CommandResult { exit_code: 1, stderr: "odds: -:{line}: {message}\n" }
}

test "two teams whose names match are refused" with scenarios {
  input = """
    team 1 "Red Sox" city Austin strength 1
    team 2 "Red\u{a0}Sox" city Boston strength 1
    round Final
    """
  with_tool(() => {
    expect run_command("-", input) == refusal(2, "there's already a team called Red\u{a0}Sox")
  })
}

test "a name with nothing to see is refused" with scenarios {
  input = """
    team 1 A city Austin strength 1
    team 2 B city "\u{200b}" strength 1
    round Final
    """
  with_tool(() => {
    expect run_command("-", input) == refusal(2, "a name can't be blank")
  })
}

// The kind, the verdict and the chance of every entry, before and after each result.
fn odds_as_spelled(sample: plain.Playoff, names: Names, spell: fn(Str) -> Text) -> List<Text> {
  var input = "", found = List<Text>()
  for (winner, loser) in sample.results {
    input.add("result {spell(names.teams[winner])} beats {spell(names.teams[loser])}\n")
  }

  write_file("bracket", samples.file_text(sample, names, spell))
  run = run_command("bracket --csv --all --follow", input)
  expect run.exit_code == 0
  for line in run.stdout.lines() {
    cells = line.split(',').list()
    found.push("{cells[0]} {cells.last_items(2).join(" ")}")
  }

  found
}

test "respelling names changes no chance and no verdict" (teams: FewTeams, seed: u64)
    with scenarios {
  var rng = random.new(seed)
  sample = samples.playoff_under_way(teams, seed)
  names = samples.any_names(sample, edit rng)
  with_tool(() => {
    expect odds_as_spelled(sample, names, name => word(samples.respelled(name, edit rng)))
      == odds_as_spelled(sample, names, word)
  })
}

test "a round that has reseed in place of its name is refused" with scenarios {
  input = """
    team 1 A city Austin strength 1
    team 2 B city Boston strength 1
    team 3 C city Chicago strength 1
    team 4 D city Denver strength 1
    team 5 E city Erie strength 1
    team 6 F city Fresno strength 1
    round One byes 2
    round reseed
    round Final
    """
  with_tool(() => {
    expect run_command("-", input) == refusal(8, "the round needs a name first, before reseed")
  })
}

const one_game = """
  team 1 A city Austin strength 1
  team 2 B city Boston strength 1
  round Final

  """

const after_a_cr = "the comment has more text after a CR, so end the line with LF or CR LF"

test "a result after a comment and a CR stops the run" with scenarios {
  with_tool(() => {
    expect run_command("-", input: one_game + "# played\rresult B beats A\n")
      == refusal(4, after_a_cr)
  })
}

test "--follow skips the whole of such a line, and takes any other CR as a space" with scenarios {
  input = "result A beats B # first\rresult B beats A\nresult B\rbeats A # mended\r\n"
  stdout = """
    kind,round,team,opponent,city,games,winner,verdict,chance
    matchup,Final,A,B,Austin,,,certain,1.000000000000
    city,Final,,,Austin,1,,certain,1.000000000000
    champion,,A,,,,,possible,0.500000000000
    champion,,B,,,,,possible,0.500000000000

    kind,round,team,opponent,city,games,winner,verdict,chance
    matchup,Final,A,B,Austin,,B,certain,1.000000000000
    city,Final,,,Austin,1,,certain,1.000000000000
    champion,,B,,,,,certain,1.000000000000

    """
  scenarios.run(main, autostart: false, files: [("bracket", one_game)], () => {
    expect run_command("bracket --csv --follow", input)
      == CommandResult { ..refusal(1, after_a_cr), stdout }
  })
}

test "any other line break in a comment is treated as a CR is" with scenarios {
  line = "# played{each("\u{2028}", "\u{2029}", "\u{85}", "\u{b}", "\u{c}")}result B beats A\n"
  message = "the comment has more text after a line break, so end the line with LF or CR LF"
  scenarios.run(main, autostart: false, files: [("bracket", one_game)], () => {
    expect run_command("-", input: one_game + line) == refusal(4, message)
    expect run_command("bracket --follow", input: line)
      == CommandResult { ..refusal(1, message), stdout: run_command("bracket").stdout }
  })
}
