// Compares both reports with the plain version's, byte for byte, after every result.
import random
import server/scenarios { CommandResult, run_command }
import ../main { with_tool }
import ../plain
import ../plain_report
import ../samples { FewTeams, word }

// Follows a playoff's results, and compares all that's printed with the plain version's reports.
fn expect_plain_reports(sample: plain.Playoff, as_csv: Bool, all: Bool, edit rng: random.Rng) {
  names = samples.any_names(sample, edit rng)
  headings = samples.games_played(sample, names, name => Text(name))
  var so_far = plain.Playoff { ..sample, results: [] }, stdout = ""
  for count in 0..=sample.results.size {
    if count > 0 {
      so_far.results.push(sample.results[count - 1])
      stdout.add(if as_csv { "\n" } else { "\n=== {headings[count - 1]} ===\n\n" })
    }

    sections = plain_report.sections(so_far, names, all)
    table = plain_report.as_csv(sections, sample.conferences > 0)
    stdout.add(if as_csv { table } else { plain_report.as_text(sections) })
  }

  flags = (if as_csv { " --csv" } else { "" }) + (if all { " --all" } else { "" })
  input = samples.result_lines(sample, names, word)
  with_tool(samples.file_text(sample, names, word), () => {
    expect run_command("bracket --follow{flags}", input) == CommandResult { stdout }
  })
}

test "every report is the plain version's" (teams: FewTeams, seed: u64, as_csv: Bool, all: Bool)
    with scenarios {
  var rng = random.new(seed)
  expect_plain_reports(samples.playoff_under_way(teams, seed), as_csv, all, edit rng)
}

test "a large playoff's reports are the plain version's, from its first game to its last"
    with scenarios {
  set_time_limit(120s)
  (teams, is_reseeded, as_csv) =
    each((16, true, true), (16, false, false), (14, true, false), (12, false, true))
  var rng = random.new(u64(teams))
  rounds = [16 - teams, 0, 0, 0].map(byes => plain.Round { byes, is_reseeded })
  var sample = plain.Playoff { rounds, chances: samples.any_chances(teams, edit rng), results: [] }
  sample.results = samples.any_history(sample, edit rng)
  expect_plain_reports(sample, as_csv, false, edit rng)
}

// The plain version adds up all the conferences' draws together, so the chances here are in
// eighths, which nothing rounds. test/exact.py tries others.
test "every report with conferences is the plain version's" (seed: u64, as_csv: Bool, all: Bool)
    with scenarios {
  set_time_limit(120s)
  var rng = random.new(seed)
  var sample = samples.any_conferences(edit rng)
  for a in 0..sample.chances.size {
    for b in 0..a {
      sample.chances[a][b] = F64(rng.below(9)) / 8.0
      sample.chances[b][a] = 1.0 - sample.chances[a][b]
    }
  }

  sample.results = samples.any_history(sample, edit rng)
  expect_plain_reports(sample, as_csv, all, edit rng)
}
