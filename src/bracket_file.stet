// Puts a file's lines together into a playoff, and checks that they agree with each other.
import ./names { Spellings }
import ./outcomes { Chance, Rounds, WinChances }
import ./pairing { Shape, Team, TeamCount, TeamSet, max_teams }
import ./league { Entrant, League, Round }
import ./playoff { Win }
import ./statements { Beats, Mistake, RoundLine, TeamLine, mistake }

// A problem with the file as a whole has no line.
pub data Problem { line: Int?, message: Text }

// Each statement is kept with the number of its line.
data Contents {
  teams: List<(Int, TeamLine)> = [],
  rounds: List<(Int, RoundLine)> = [],
  chances: List<(Int, Beats, Chance)> = [],  // Those that couldn't be entered as they were read.
  results: List<(Int, Beats)> = [],
  spellings: Spellings = Spellings {},
}

pub fn read(file: [u8]) -> League {
  var given = GivenChances {}
  contents = read_lines(file.strip_prefix("\u{feff}") else file, edit given)
  seeded = in_seed_order(contents.teams)
  teams = seeded.map(team => Entrant { name: team.name, city: team.city })
  rounds = named_rounds(contents.rounds)
  shapes = shapes_of(teams.size, contents.rounds)
  given.enter_lines(teams, contents.chances)
  given.fill_from_strengths(seeded)
  var under_way = League(teams, rounds, shapes, given.chances)
  if not contents.results.is_empty() { enter_results(edit under_way, contents.results) }
  under_way
}

// Enters a line that arrives after the file was read. Returns its result, if that's news.
pub fn enter_line(edit under_way: League, line: Int, text: [u8]) -> Win? {
  // A line that's refused or isn't news changes nothing.
  claim if fails or result is none { identical(under_way, old under_way) }
  claim if succeeds and result is some(win) {
    under_way.has(win) and under_way.has_moved_on(old under_way, win)
  }

  // A result's line is refused or entered, and never passed over. If it's new, it's returned.
  claim if succeeds and statements.parse(text) returns some(:result(beats)) {
    win = find_teams(under_way.teams, beats)
    under_way.has(win) and result == if (old under_way).has(win) { none } else { win }
  }

  statement = try on_line(line, () => statements.parse(text))
  :result(beats) = statement else fail Problem { line, message: "expected result TEAM beats TEAM" }
  win = on_line(line, () => find_teams(under_way.teams, beats))
  if under_way.has(win) { return none }
  under_way.enter(win) catch refusal { fail Problem { line, message: refusal.reason } }
  win
}

fn on_line<T>(line: Int, work: fn() -> T fails Mistake) -> T {
  work() catch e { fail Problem { line, message: e.message } }
}

simd fn read_lines(file: [u8], edit given: GivenChances) -> Contents {
  from file

  var contents = Contents {}, line = 0, rest = file
  contents.teams.reserve_exact(max_teams)
  while not rest.is_empty() {
    line += 1
    if statements.usual_chance(rest) is some(usual) {
      contents.add_chance(line, usual.beats, usual.chance, edit given)
      rest = rest[usual.size..]
      continue
    }

    (text, after) = rest.cut('\n')
    rest = after else []
    statement = on_line(line, () => statements.parse(text)) else continue
    match statement {
      :team(team) => {
        contents.spellings.set(team.team, team.name)
        contents.teams.push((line, team))
      }
      :round(round) => contents.rounds.push((line, round))
      :chance(beats, chance) => contents.add_chance(line, beats, chance, edit given)
      :result(beats) => contents.results.push((line, beats))
    }
  }

  contents
}

// Once a line has had to wait, the rest do too, so that the first mistake is the one reported.
inline fn Contents.add_chance(
  edit self,
  line: Int,
  beats: Beats,
  chance: Chance,
  edit given: GivenChances,
) {
  from beats

  if @chances.is_empty() and given.enter_now(@spellings, beats, chance) { return }
  @chances.push((line, beats, chance))
}

fn in_seed_order(lines: [(Int, TeamLine)]) -> List<read TeamLine> {
  var by_seed: [Size?; max_teams] = [none; max_teams], keys = List<Text>()
  keys.reserve_exact(max_teams)
  for at, (line, team) in lines {
    if by_seed[team.team] is not none {
      fail Problem { line, message: "seed {team.team + 1} is already taken" }
    }

    key = names.key(team.name)
    if keys.has(key) {
      fail Problem { line, message: "there's already a team called {team.name}" }
    }

    by_seed[team.team] = at
    keys.push(key)
  }

  if lines.size < 2 {
    fail Problem { line: none, message: "a playoff needs at least 2 teams" }
  }

  var seeded = List<read TeamLine>()
  seeded.reserve_exact(lines.size)
  for team in 0..lines.size {
    at = by_seed[team] else fail Problem { line: none, message: "no team has seed {team + 1}" }
    seeded.push(lines[at].1)
  }

  seeded
}

fn named_rounds(lines: [(Int, RoundLine)]) -> List<Round> {
  var keys = Set<Text>()
  for (line, round) in lines {
    if not keys.add(names.key(round.name)) {
      fail Problem { line, message: "there's already a round called {round.name}" }
    }
  }

  lines.map(((_, round)) => Round { name: round.name, site: round.site })
}

fn shapes_of(teams: TeamCount, lines: [(Int, RoundLine)]) -> Rounds {
  // Each round has the byes and the reseeding that its line asks for.
  claim if succeeds {
    result.size == lines.size and every at, (_, round) in lines {
      result[at].byes == round.byes and result[at].is_reseeded == round.is_reseeded
    }
  }

  var shapes = List<Shape>(), left = teams
  for (line, round) in lines {
    shape = on_line(line, () => shape_of(left, round.byes, round.is_reseeded))
    shapes.push(shape)
    left = shape.survivors()
  }

  if left != 1 {
    fail Problem { line: none, message: "the rounds leave {left} teams, so another is needed" }
  }

  shapes  // allow(slow-guard): there are at most 15 rounds, and they're checked once.
}

fn shape_of(teams: TeamCount, byes: TeamCount, is_reseeded: Bool) -> Shape {
  // A round is accepted just when it has a game and leaves nobody over, and then it seats everyone.
  claim succeeds == (teams >= byes + 2 and (teams - byes) % 2 == 0)
  claim if succeeds { result.byes == byes and byes + 2 * result.games == teams }
  claim if succeeds { result.is_reseeded == is_reseeded }

  if teams == 1 { fail mistake("the champion is decided before this round") }

  if teams - byes < 2 { fail mistake("{field(teams, byes)} leave no game to play") }
  if (teams - byes) % 2 != 0 {
    fail mistake("{field(teams, byes)} leave one with no opponent")
  }

  Shape { byes, games: (teams - byes) / 2, is_reseeded }
}

fn field(teams: TeamCount, byes: TeamCount) -> Text {
  "{teams} teams with {byes.with_noun("bye", "byes")}"
}

fn find_team(teams: [Entrant], name: Str) -> Team {
  if teams.find_where(team => team.name == name) is some(at) { return u8(at) }

  key = names.key(name)
  at = teams.find_where(team => names.key(team.name) == key)
    else fail mistake("there's no team called {name}")
  u8(at)
}

spec fn is_called(teams: [Entrant], team: Team, name: Str) -> Bool {
  team < teams.size and (teams[team].name == name or names.key(teams[team].name) == names.key(name))
}

spec fn is_named_by(beats: Beats, teams: [Entrant], win: Win) -> Bool {
  is_called(teams, win.winner, beats.winner) and is_called(teams, win.loser, beats.loser)
}

fn find_teams(teams: [Entrant], beats: Beats) -> Win {
  claim if succeeds { is_named_by(beats, teams, result) }

  win = Win { winner: find_team(teams, beats.winner), loser: find_team(teams, beats.loser) }
  if win.winner == win.loser { fail mistake("a team can't play itself") }
  win
}

data GivenChances {
  chances: WinChances = [[0.0; max_teams]; max_teams],
  opponents: [TeamSet; max_teams] = [0; max_teams],  // Those that each team has a chance against.
}

// Returns false if the pair has a chance already.
inline fn GivenChances.enter(edit self, winner: Team, loser: Team, chance: Chance) -> Bool {
  if ((@opponents[winner] >> loser) & 1) == 1 { return false }
  @opponents[winner] |= u16(1) << loser
  @opponents[loser] |= u16(1) << winner
  @chances[winner][loser] = chance
  @chances[loser][winner] = 1.0 - chance
  true
}

// Enters a chance if it names two of the teams so far, as their own lines do, and is their first.
inline fn GivenChances.enter_now(
  edit self,
  known: Spellings,
  beats: Beats,
  chance: Chance,
) -> Bool {
  winner = known.find(beats.winner) else return false
  loser = known.find(beats.loser) else return false
  winner != loser and @enter(winner, loser, chance)
}

fn GivenChances.enter_lines(edit self, teams: [Entrant], lines: [(Int, Beats, Chance)]) {
  for (line, beats, chance) in lines {
    Win { winner, loser } = on_line(line, () => find_teams(teams, beats))
    if not @enter(winner, loser, chance) {
      fail Problem { line, message: "{beats.winner} and {beats.loser} already have a chance" }
    }
  }
}

// Any two teams meet if they both keep winning, so every pair needs a chance.
fn GivenChances.fill_from_strengths(edit self, teams: [read TeamLine]) {
  for a in teams {
    for b in teams {
      if a.team == b.team or ((@opponents[a.team] >> b.team) & 1) == 1 { continue }
      @chances[a.team][b.team] = chance_by_strength(a, b)
    }
  }
}

fn chance_by_strength(a: TeamLine, b: TeamLine) -> Chance {
  (some(own), some(other)) = (a.strength, b.strength) else {
    message = "{a.name} and {b.name} need a chance line, or a strength each"
    fail Problem { line: none, message }
  }

  // This is own / (own + other), in a form that's still right if that sum would overflow.
  1.0 / (1.0 + other / own)
}

fn enter_results(edit under_way: League, lines: [(Int, Beats)]) {
  // Unless the file is refused, each of its results is entered.
  claim if succeeds {
    every (_, beats) in lines {
      any win: Win {
        is_named_by(beats, under_way.teams, win) and under_way.has(win)
      }
    }
  }

  var first_lines = Map<Win, Int>()
  for done, (line, beats) in lines {
    invariant every at in 0..done {
      any win in first_lines.keys() { is_named_by(lines[at].1, under_way.teams, win) }
    }

    win = on_line(line, () => find_teams(under_way.teams, beats))
    if not first_lines.has(win) { first_lines[win] = line }
  }

  if under_way.enter_all(first_lines.keys()).first() is some(refused) {
    fail Problem { line: first_lines.get(refused.win), message: refused.refusal.reason }
  }
}
