// Puts a file's lines together into a playoff, and checks that they agree with each other.
import unicode
import ./outcomes { Chance, Schedule, WinChances }
import ./pairing { Shape, Team, TeamCount, max_teams }
import ./playoff { Bracket, Entrant, Playoff, Round, Win }
import ./statements { Beats, Mistake, RoundLine, TeamLine, mistake }

// A problem with the file as a whole has no line.
pub data Problem { line: Int?, message: Text }

// Each statement is kept with the number of its line.
data Contents {
  teams: List<(Int, TeamLine)> = [],
  rounds: List<(Int, RoundLine)> = [],
  chances: List<(Int, Beats, Chance)> = [],
  results: List<(Int, Beats)> = [],
}

pub fn read(file: [u8]) -> Playoff {
  contents = read_lines(file.strip_prefix("\u{feff}") else file)
  seeded = in_seed_order(contents.teams)
  teams = seeded.map(team => Entrant { name: team.name, city: team.city })
  rounds = named_rounds(contents.rounds)
  schedule = schedule_of(teams.size, contents.rounds)
  chances = win_chances(seeded, given_chances(teams, contents.chances))
  var under_way = Playoff(Bracket { teams, rounds, schedule, chances })
  enter_results(edit under_way, contents.results)
  under_way
}

// Enters a line that arrives after the file was read. Returns its result, if that's news.
pub fn enter_line(edit under_way: Playoff, line: Int, text: [u8]) -> Win? {
  statement = try on_line(line, () => statements.parse(text))
  :result(beats) = statement else fail Problem { line, message: "expected result TEAM beats TEAM" }
  win = on_line(line, () => find_teams(under_way.bracket.teams, beats))
  if under_way.has(win) { return none }
  under_way.enter(win) catch refusal { fail Problem { line, message: refusal.reason } }
  win
}

fn on_line<T>(line: Int, work: fn() -> T fails Mistake) -> T {
  work() catch e { fail Problem { line, message: e.message } }
}

fn read_lines(file: [u8]) -> Contents {
  var contents = Contents {}, line = 0
  for text in file.split('\n') {
    line += 1
    statement = on_line(line, () => statements.parse(text)) else continue
    match statement {
      :team(team) => contents.teams.push((line, team))
      :round(round) => contents.rounds.push((line, round))
      :chance(beats, chance) => contents.chances.push((line, beats, chance))
      :result(beats) => contents.results.push((line, beats))
    }
  }

  contents
}

fn in_seed_order(lines: [(Int, TeamLine)]) -> List<TeamLine> {
  var seeds = Set<Team>(), names = Set<Text>()
  for (line, team) in lines {
    if not seeds.add(team.team) {
      fail Problem { line, message: "seed {team.team + 1} is already taken" }
    }

    if not names.add(unicode.name_key(team.name)) {
      fail Problem { line, message: "there's already a team called {team.name}" }
    }
  }

  if lines.size < 2 {
    fail Problem { line: none, message: "a playoff needs at least 2 teams" }
  }

  seeded = lines.map(((_, team)) => team).sorted_by(team => team.team)
  for at, team in seeded {
    if team.team != at {
      fail Problem { line: none, message: "no team has seed {at + 1}" }
    }
  }

  seeded
}

fn named_rounds(lines: [(Int, RoundLine)]) -> List<Round> {
  var names = Set<Text>()
  for (line, round) in lines {
    if not names.add(unicode.name_key(round.name)) {
      fail Problem { line, message: "there's already a round called {round.name}" }
    }
  }

  lines.map(((_, round)) => Round { name: round.name, site: round.site })
}

fn schedule_of(teams: TeamCount, lines: [(Int, RoundLine)]) -> Schedule {
  var shapes = List<Shape>(), left = teams
  for (line, round) in lines {
    shape = on_line(line, () => shape_of(left, round.byes, round.is_reseeded))
    shapes.push(shape)
    left = shape.survivors()
  }

  if left != 1 {
    fail Problem { line: none, message: "the rounds leave {left} teams, so another is needed" }
  }

  shapes  // allow(slow-guard): there are at most 15 rounds, and they're checked once.
}

fn shape_of(teams: TeamCount, byes: TeamCount, is_reseeded: Bool) -> Shape {
  // A round is accepted just when it has a game and leaves nobody over, and then it seats everyone.
  claim succeeds == (teams >= byes + 2 and (teams - byes) % 2 == 0)
  claim if succeeds { result.byes == byes and byes + 2 * result.games == teams }

  if teams == 1 { fail mistake("the champion is decided before this round") }

  field = "{teams} teams with {byes.with_noun("bye", "byes")}"
  if teams - byes < 2 { fail mistake("{field} leave no game to play") }
  if (teams - byes) % 2 != 0 { fail mistake("{field} leave one with no opponent") }
  Shape { byes, games: (teams - byes) / 2, is_reseeded }
}

fn find_team(teams: [Entrant], name: Str) -> Team {
  key = unicode.name_key(name)
  at = teams.find_where(team => unicode.name_key(team.name) == key)
    else fail mistake("there's no team called {name}")
  u8(at)
}

fn find_teams(teams: [Entrant], beats: Beats) -> Win {
  win = Win { winner: find_team(teams, beats.winner), loser: find_team(teams, beats.loser) }
  if win.winner == win.loser { fail mistake("a team can't play itself") }
  win
}

type GivenChances = [[Chance?; max_teams]; max_teams]

fn given_chances(teams: [Entrant], lines: [(Int, Beats, Chance)]) -> GivenChances {
  var given: GivenChances = [[none; max_teams]; max_teams]
  for (line, beats, chance) in lines {
    Win { winner, loser } = on_line(line, () => find_teams(teams, beats))
    if given[winner][loser] is not none {
      fail Problem { line, message: "{beats.winner} and {beats.loser} already have a chance" }
    }

    given[winner][loser] = chance
    given[loser][winner] = 1.0 - chance
  }

  given
}

// Any two teams meet if they both keep winning, so every pair needs a chance.
fn win_chances(teams: [TeamLine], given: GivenChances) -> WinChances {
  var chances: WinChances = [[0.0; max_teams]; max_teams]
  for a in teams {
    for b in teams {
      if a.team == b.team { continue }
      chances[a.team][b.team] = given[a.team][b.team] else chance_by_strength(a, b)
    }
  }

  chances
}

fn chance_by_strength(a: TeamLine, b: TeamLine) -> Chance {
  (some(own), some(other)) = (a.strength, b.strength) else {
    message = "{a.name} and {b.name} need a chance line, or a strength each"
    fail Problem { line: none, message }
  }

  // This is own / (own + other), in a form that's still right if that sum would overflow.
  1.0 / (1.0 + other / own)
}

fn enter_results(edit under_way: Playoff, lines: [(Int, Beats)]) {
  var first_lines = Map<Win, Int>()
  for (line, beats) in lines {
    win = on_line(line, () => find_teams(under_way.bracket.teams, beats))
    if not first_lines.has(win) { first_lines[win] = line }
  }

  if under_way.enter_all(first_lines.keys()).first() is some(refused) {
    fail Problem { line: first_lines.get(refused.win), message: refused.refusal.reason }
  }
}
