// Puts a file's lines together into a playoff, and checks that they agree with each other.
import ./bracket { Win }
import ./chance_shortcut
import ./given_chances { GivenChances }
import ./membership
import ./mistakes { Problem, mistake, on_line }
import ./names { Spellings }
import ./outcomes { Chance, Rounds }
import ./pairing { Shape, TeamCount, max_teams }
import ./playoff { Conferences, Entrant, Playoff, Round }
import ./roster { find_opponents, is_named_by }
import ./statements { Beats, RoundLine, TeamLine }

// Each statement is kept with the number of its line.
data Contents {
  conferences: List<(Int, Str)> = [],
  teams: List<(Int, TeamLine)> = [],
  rounds: List<(Int, RoundLine)> = [],
  chances: List<(Int, Beats, Chance)> = [],  // Those that couldn't be entered as they were read.
  results: List<(Int, Beats)> = [],
  spellings: Spellings = Spellings {},
}

pub fn read(file: [u8]) -> Playoff {
  var given = GivenChances()
  contents = read_lines(file, edit given)
  var under_way = set_up(contents, edit given)
  if not contents.results.is_empty() { enter_results(edit under_way, contents.results) }
  under_way
}

// Returns the playoff with no results. The order of these steps decides which mistake is reported
// for a file that has several.
fn set_up(contents: Contents, edit given: GivenChances) -> Playoff {
  groups = membership.by_conference(contents.conferences, contents.teams)
  var keys = List<Text>()
  seeded = if groups.is_empty() {
    in_seed_order(contents.teams, edit keys)
  } else {
    groups.flat_map(group => in_seed_order(group, edit keys))
  }

  teams = entrants(seeded)
  rounds = named_rounds(contents.rounds)
  plan = plan_of(contents, seeded)
  given.enter_lines(teams, contents.chances)
  given.fill_from_strengths(seeded)
  match take plan {
    :one_bracket(shapes) => Playoff(teams, rounds, shapes, given.chances)
    :conferences(conferences) => Playoff.with_conferences(teams, rounds, conferences, given.chances)
  }
}

// Which brackets there are, and the rounds that each plays.
type Plan = one_bracket(Rounds) | conferences(Conferences)

fn plan_of(contents: Contents, seeded: [read TeamLine]) -> Plan {
  count = contents.conferences.size
  if count == 0 {
    return :one_bracket(last_shapes(seeded.size, "teams", contents.rounds))
  }

  inside = first_shapes(seeded.size / count, "teams in each conference", contents.rounds)
  finals = contents.rounds[inside.size..]
  between = last_shapes(count, "conference champions", finals)
  membership.check_ranks(contents.teams, finals)
  :conferences(Conferences {
    names: contents.conferences.map(((_, name)) => Text(name)),
    inside,
    between,
    standings: membership.standings(seeded),
  })
}

fn entrants(seeded: [read TeamLine]) -> List<Entrant> {
  seeded.map(team => Entrant { name: team.name, city: team.city })
}

simd fn read_lines(file: [u8], edit given: GivenChances) -> Contents {
  from file

  var contents = Contents {}, line = 0, rest = file
  contents.teams.reserve_exact(max_teams)
  while not rest.is_empty() {
    line += 1
    if chance_shortcut.usual_chance(rest) is some(usual) {
      contents.add_chance(line, usual.beats, usual.chance, edit given)
      rest = rest[usual.size..]
      continue
    }

    (text, after) = rest.cut('\n')
    rest = after else []
    statement = on_line(line, () => statements.parse(text)) else continue
    match statement {
      :conference(name) => contents.conferences.push((line, name))
      :team(team) => {
        // In a conference, a team's number isn't known until the end, so its chances have to wait.
        if team.conference is none { contents.spellings.set(team.team, team.name) }
        contents.teams.push((line, team))
      }
      :round(round) => contents.rounds.push((line, round))
      :chance(beats, chance) => contents.add_chance(line, beats, chance, edit given)
      :result(beats) => contents.results.push((line, beats))
    }
  }

  contents
}

// Once a line has had to wait, the rest do too, so that the first mistake is the one reported.
inline fn Contents.add_chance(
  edit self,
  line: Int,
  beats: Beats,
  chance: Chance,
  edit given: GivenChances,
) {
  from beats

  if @chances.is_empty() and given.enter_now(@spellings, beats, chance) { return }
  @chances.push((line, beats, chance))
}

// `keys` are those of the names that are taken, in any conference.
fn in_seed_order(lines: [(Int, TeamLine)], edit keys: List<Text>) -> List<read TeamLine> {
  from lines

  var by_seed: [Size?; max_teams] = [none; max_teams]
  keys.reserve_exact(max_teams)
  for at, (line, team) in lines {
    if by_seed[team.team] is not none {
      fail Problem { line, message: "seed {team.team + 1} is already taken{team.within()}" }
    }

    key = names.key(team.name)
    if keys.has(key) {
      anywhere = if team.conference is none { "" } else { ", in this conference or another" }
      fail Problem { line, message: "there's already a team called {team.name}{anywhere}" }
    }

    by_seed[team.team] = at
    keys.push(key)
  }

  if lines.size < 2 {
    fail Problem { line: none, message: "a playoff needs at least 2 teams" }
  }

  var seeded = List<read TeamLine>()
  seeded.reserve_exact(lines.size)
  for team in 0..lines.size {
    at = by_seed[team]
      else fail Problem { line: none, message: "no team has seed {team + 1}{lines[0].1.within()}" }
    seeded.push(lines[at].1)
  }

  seeded
}

fn named_rounds(lines: [(Int, RoundLine)]) -> List<Round> {
  var keys = Set<Text>()
  for (line, round) in lines {
    if not keys.add(names.key(round.name)) {
      fail Problem { line, message: "there's already a round called {round.name}" }
    }
  }

  lines.map(((_, round)) => Round { name: round.name, site: round.site })
}

// Whether each round has the byes and the reseeding that its line asks for.
spec fn are_as_asked(shapes: [Shape], lines: [(Int, RoundLine)]) -> Bool {
  shapes.size <= lines.size and every at, shape in shapes {
    shape.byes == lines[at].1.byes and shape.is_reseeded == lines[at].1.is_reseeded
  }
}

// As many of the rounds as it takes to leave one team. `who` is what a message calls the teams.
fn first_shapes(teams: TeamCount, who: Str, lines: [(Int, RoundLine)]) -> Rounds {
  claim if succeeds { are_as_asked(result, lines) }

  var shapes = List<Shape>(), left = teams
  for (line, round) in lines {
    shape = on_line(line, () => shape_of(left, who, round.byes, round.is_reseeded))
    shapes.push(shape)
    left = shape.survivors()

    // allow(slow-guard): there are at most 15 rounds, and they're checked once.
    if left == 1 { return shapes }
  }

  fail Problem { line: none, message: "the rounds leave {left} {who}, so another is needed" }
}

// The same, where no round may be left over.
fn last_shapes(teams: TeamCount, who: Str, lines: [(Int, RoundLine)]) -> Rounds {
  claim if succeeds { result.size == lines.size and are_as_asked(result, lines) }

  shapes = first_shapes(teams, who, lines)
  if lines.get(shapes.size) is some((line, _)) {
    fail Problem { line, message: "the champion is decided before this round" }
  }

  shapes
}

fn shape_of(teams: TeamCount, who: Str, byes: TeamCount, is_reseeded: Bool) -> Shape {
  // A round is accepted just when it has a game and leaves nobody over, and then it seats everyone.
  claim succeeds == (teams >= byes + 2 and (teams - byes) % 2 == 0)
  claim if succeeds { result.byes == byes and byes + 2 * result.games == teams }
  claim if succeeds { result.is_reseeded == is_reseeded }

  if teams - byes < 2 {
    fail mistake("{field(teams, who, byes)} leave no game to play")
  }

  if (teams - byes) % 2 != 0 {
    fail mistake("{field(teams, who, byes)} leave one with no opponent")
  }

  Shape { byes, games: (teams - byes) / 2, is_reseeded }
}

fn field(teams: TeamCount, who: Str, byes: TeamCount) -> Text {
  "{teams} {who} with {byes.with_noun("bye", "byes")}"
}

fn enter_results(edit under_way: Playoff, lines: [(Int, Beats)]) {
  // Unless the file is refused, each of its results is entered.
  claim if succeeds {
    every (_, beats) in lines {
      any win: Win {
        is_named_by(beats, under_way.teams, win) and under_way.has(win)
      }
    }
  }

  // Nothing else about the playoff changes.
  claim under_way.has_the_rules_of(old under_way)

  var first_lines = Map<Win, Int>()
  for done, (line, beats) in lines {
    invariant every at in 0..done {
      any win in first_lines.keys() { is_named_by(lines[at].1, under_way.teams, win) }
    }

    win = on_line(line, () => find_opponents(under_way.teams, beats))
    if not first_lines.has(win) { first_lines[win] = line }
  }

  if under_way.enter_all(first_lines.keys()).first() is some(refused) {
    fail Problem { line: first_lines.get(refused.win), message: refused.refusal.reason }
  }
}
