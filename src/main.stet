// The command itself: its options, its input and output, and its exit codes.
import cli
import io
import system
import ./bracket_file
import ./cities { CityMap }
import ./forecast { Forecast }
import ./mistakes { Problem }
import ./output { Buffer }
import ./playoff { Playoff }
import ./report { Report }
import ./sheet { Sheet }
import ./updates { News }

// Works out the chance of every matchup and host city in a playoff. FILE has lines like these:
//
//   conference NAME
//   team SEED NAME city CITY [strength NUMBER] [conference NAME] [rank NUMBER]
//   round NAME [byes COUNT] [reseed] [at CITY]
//   chance TEAM beats TEAM 64%
//   result TEAM beats TEAM
//
// With --follow, standard input has result lines, and this one, which takes a result back:
//
//   undo TEAM beats TEAM
data Options {
  file: cli.FileOrDash,
  all: Bool,     // also list what's impossible
  csv: Bool,     // print CSV, with chances to 12 places
  follow: Bool,  // then read result and undo lines from standard input, and report after each
}

Options is cli.Cli { file as "FILE" }

// What a command line asks for. `path` is none for standard input.
data Request { path: Path?, source: Text, all: Bool, csv: Bool, follow: Bool }

// Reads a command line that has just a file's name, and flags that are spelled out once each. That
// saves loading the code of the full parser, which reads every other.
fn usual_request() -> Request? {
  var request = Request { path: none, source: "", all: false, csv: false, follow: false }
  for word in Env.args() {
    match word {
      "--all" if not request.all => request.all = true
      "--csv" if not request.csv => request.csv = true
      "--follow" if not request.follow => request.follow = true
      else => {
        if word.is_empty() or word.starts_with("-") or request.path is not none { return none }
        path: Path = "{word}"
        (request.path, request.source) = (path, copy Str(word))
      }
    }
  }

  if request.path is none { none } else { request }
}

fn any_request() -> Request {
  Options { file, all, csv, follow } = cli.read<Options>("odds", prints_help: false)
  if follow and file.file() is none {
    fail cli.invalid("odds", "--follow reads standard input, so FILE can't be -")
  }

  Request { path: file.path(), source: file.text(), all, csv, follow }
}

const invalid_input: u8 = 1
const unreadable_input: u8 = 2
const lost_output: u8 = 3

data Failure { exit_code: u8, message: Text }

fn load(request: Request) -> Playoff {
  contents = io.reader_or_stdin(request.path).read_all() catch e {
    fail Failure { exit_code: unreadable_input, message: "{e}" }
  }

  bracket_file.read(contents) catch problem {
    fail Failure { exit_code: invalid_input, message: describe(request.source, problem) }
  }
}

fn describe(source: Str, problem: Problem) -> Text {
  place = if problem.line is some(line) { "{source}:{line}" } else { "{source}" }
  "{place}: {problem.message}"
}

type Format = text(Report) | csv(Sheet)

// Output is printed once there's this much, which keeps both the buffer and the number of writes
// small. It's also printed before any wait for input.
const batch_size = 8 * 1024

// Prints a playoff's reports.
type Printer { map: CityMap, forecast: Forecast, format: Format, out: Buffer }

spec fn Printer.is_right(self, under_way: Playoff) -> Bool { @forecast.is_right(under_way, @map) }

fn Printer.new(under_way: Playoff, request: Request) -> Printer {
  claim result.is_right(under_way)

  map = CityMap(under_way)
  forecast = Forecast(under_way, map, request.all)
  format: Format = if request.csv {
    :csv(Sheet(under_way, map))
  } else {
    :text(Report(under_way, map))
  }

  Printer { map, forecast, format, out: Buffer(3 * batch_size) }
}

fn Printer.add_report(edit self, under_way: Playoff) {
  // Every report's verdicts are those of the rules and of all the results so far, and whatever it
  // leaves out is impossible. Turning its entries into text is only tested.
  proved require @is_right(under_way)
  claim @is_right(under_way)

  for at in 0..@forecast.sections.size {
    section = @forecast.sections[at]
    entries = @forecast.entries_of(section)
    match @format {
      :text(report) => report.add_section(edit @out, under_way, @map, section, entries)
      :csv(sheet) => sheet.add_section(edit @out, under_way, @map, section, entries)
    }

    if @out.size >= batch_size { @flush() }
  }
}

fn Printer.add_update(edit self, under_way: Playoff, news: News) {
  proved require if news is :entered(win) { @forecast.is_right_up_to(win, under_way, @map) }
  claim if succeeds { @is_right(under_way) }

  (win, first_round) = match news {
    :entered(win) => (win, under_way.round_of_result(win) + 1)
    :undone(win) => (win, 0)
  }

  @forecast.update(under_way, @map, first_round)
  match @format {
    :text(_) => report.add_update_heading(edit @out, under_way, win, is_undone: news is :undone(_))
    :csv(_) => @out.add("\n")
  }

  @add_report(under_way)
}

fn Printer.flush(edit self) {
  if @out.size == 0 { return }
  print(@out.contents())
  @out.clear()
}

fn print(text: [u8]) {
  io.write_stdout(text) catch e {
    fail Failure { exit_code: lost_output, message: "the output is incomplete: {e}" }
  }
}

fn complain(exit_code: u8, message: Str) -> u8 {
  io.report(exit_code, "odds: {system.unquoted_line(message)}")
}

// A bad line is reported and skipped, so that one typo doesn't end a night's updates. Returns the
// exit code.
fn follow(edit under_way: Playoff, edit printer: Printer) -> u8 {
  proved require printer.is_right(under_way)

  var input = io.stdin(), line = 0, exit_code: u8 = 0
  loop {
    // A line that's skipped leaves the forecast right, and any other has it brought up to date.
    invariant printer.is_right(under_way)

    spec before = under_way
    if not input.buffered().has('\n') { printer.flush() }

    // The parser ignores one byte order mark, and read_line would drop another from the first line.
    next = input.read_until('\n') catch e {
      fail Failure { exit_code: unreadable_input, message: "{e}" }
    }

    text = next else return exit_code
    line += 1
    change = updates.enter_line(edit under_way, line, text) catch problem {
      printer.flush()
      exit_code = complain(invalid_input, describe("-", problem))
      continue
    }

    news = change else continue
    proof if news is :entered(win) {
      forecast.earlier_rounds_stay_right(printer.forecast, before, under_way, printer.map, win)
    }

    printer.add_update(under_way, news)
  }
}

fn run(request: Request) -> u8 {
  var under_way = load(request)
  var printer = Printer(under_way, request)
  printer.add_report(under_way)
  printer.flush()
  if request.follow { follow(edit under_way, edit printer) } else { 0 }
}

// Prints the help, or what's wrong with the command line. Returns the exit code.
fn explain(stop: cli.Error) -> u8 {
  if stop.reason != :help { return cli.report(stop) }
  print(stop.help.map(line => "{line}\n").join(""))
  0
}

fn main() -> u8 {
  {
    request = usual_request() else (any_request() catch stop { return explain(stop) })
    run(request)
  } catch failure {
    complain(failure.exit_code, failure.message)
  }
}
