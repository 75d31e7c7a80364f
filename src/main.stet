// The command itself: its options, its input and output, and its exit codes.
import cli
import io
import system
import ./bracket_file { Problem }
import ./forecast
import ./playoff { Playoff }
import ./report

// Works out the chance of every matchup and host city in a playoff. FILE has lines like these:
//
//   team SEED NAME city CITY [strength NUMBER]
//   round NAME [byes COUNT] [reseed] [at CITY]
//   chance TEAM beats TEAM 64%
//   result TEAM beats TEAM
data Options {
  file: cli.FileOrDash,
  all: Bool,  // also list what's impossible
}

Options is cli.Cli { file as "FILE" }

const invalid_input: u8 = 1
const unreadable_input: u8 = 2
const lost_output: u8 = 3

data Failure { exit_code: u8, message: Text }

fn load(file: cli.FileOrDash) -> Playoff {
  contents = io.reader_or_stdin(file.path()).read_all() catch e {
    fail Failure { exit_code: unreadable_input, message: "{e}" }
  }

  bracket_file.read(contents) catch problem {
    fail Failure { exit_code: invalid_input, message: describe(file.text(), problem) }
  }
}

fn describe(source: Str, problem: Problem) -> Text {
  place = if problem.line is some(line) { "{source}:{line}" } else { "{source}" }
  "{place}: {problem.message}"
}

fn render(under_way: Playoff, options: Options) -> Text {
  var found = forecast.of(under_way)
  if not options.all { found.drop_impossible() }
  report.text(found)
}

fn print(text: Str) {
  io.write_stdout(text) catch e {
    fail Failure { exit_code: lost_output, message: "the output is incomplete: {e}" }
  }
}

fn main() -> u8 {
  options = cli.read<Options>("odds") catch e { return cli.report(e) }
  print(render(load(options.file), options)) catch failure {
    return io.report(failure.exit_code, "odds: {system.unquoted_line(failure.message)}")
  }

  0
}
