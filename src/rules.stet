// The bracket's rules, as a person would apply them by hand. Nothing here runs. The claims on the
// fast code are written in these terms, so this mustn't call any of that code.
import ./odds { Verdict }
import ./outcomes { Results, Schedule }
import ./pairing { Shape, Team, TeamCount }

// The byes, and then each game's host and visitor.
pub type Draw = List<Team>

pub spec fn team_at(teams: [Team], place: Int) -> Team { teams.get(place) else 0 }

pub spec fn host(shape: Shape, draw: [Team], game: Int) -> Team {
  team_at(draw, shape.byes + 2 * game)
}

pub spec fn visitor(shape: Shape, draw: [Team], game: Int) -> Team {
  team_at(draw, shape.byes + 2 * game + 1)
}

// An *ending* is one way for a round's games to go. Its bit g is set if the visitor wins game g.
pub spec fn is_upset(ending: Int, game: Int) -> Bool {
  0 <= ending < 256 and 0 <= game < 8 and (u8(ending) & (u8(1) << game)) != 0
}

// Whether an ending has the winner of this game, if that has been entered.
pub spec fn keeps_result(
  shape: Shape,
  draw: [Team],
  ending: Int,
  game: Int,
  results: Results,
) -> Bool {
  (home, away) = (host(shape, draw, game), visitor(shape, draw, game))
  if results[home] == away { return is_upset(ending, game) }
  if results[away] == home { not is_upset(ending, game) } else { true }
}

// Win chances have no say in this.
pub spec fn can_end(shape: Shape, draw: [Team], ending: Int, results: Results) -> Bool {
  can_begin(shape, draw, ending, shape.games, results)
}

// The same, for an ending of just the first few games.
pub spec fn can_begin(
  shape: Shape,
  draw: [Team],
  ending: Int,
  games: Int,
  results: Results,
) -> Bool {
  0 <= games <= 8
    and 0 <= ending < 1 << games
    and every game in 0..games { keeps_result(shape, draw, ending, game, results) }
}

// A team with a bye keeps its line, and a winner takes the better of its game's two lines.
pub spec fn survivor(shape: Shape, draw: [Team], ending: Int, line: Int) -> Team {
  game = line - shape.byes
  if game < 0 { return team_at(draw, line) }
  if is_upset(ending, game) { visitor(shape, draw, game) } else { host(shape, draw, game) }
}

pub spec fn survivors(shape: Shape, draw: [Team], ending: Int) -> List<Team> {
  opaque

  claim result.size == shape.survivors()
  claim every line, team in result { team == survivor(shape, draw, ending, line) }

  range_list(0, shape.survivors()).map(line => survivor(shape, draw, ending, line))
}

// The top lines sit out, and the rest meet from the outside in, with the better seed as host.
pub spec fn seated(shape: Shape, lines: [Team], seat: Int) -> Team {
  if seat < shape.byes { return team_at(lines, seat) }

  game = (seat - shape.byes) / 2
  (top, bottom) = (team_at(lines, shape.byes + game), team_at(lines, shape.entrants() - 1 - game))
  if (seat - shape.byes) % 2 == 0 { min(top, bottom) } else { max(top, bottom) }
}

pub spec fn paired(shape: Shape, lines: [Team]) -> Draw {
  opaque

  claim result.size == shape.entrants()
  claim every seat, team in result { team == seated(shape, lines, seat) }

  range_list(0, shape.entrants()).map(seat => seated(shape, lines, seat))
}

pub spec fn drawn(shape: Shape, lineup: [Team]) -> Draw {
  paired(shape, if shape.is_reseeded { lineup.sorted() } else { lineup })
}

pub spec fn draw_after(shape: Shape, draw: [Team], ending: Int, next: Shape) -> Draw {
  opaque

  claim result.size == next.entrants()

  drawn(next, survivors(shape, draw, ending))
}

// The next round's draw after each ending that each of these draws can have.
pub spec fn draws_after(shape: Shape, draws: [Draw], next: Shape, results: Results) -> List<Draw> {
  opaque

  claim every draw in draws, ending in 0..256 {
    if can_end(shape, draw, ending, results) { result.has(draw_after(shape, draw, ending, next)) }
  }

  claim every later in result {
    any draw in draws, ending in 0..256 {
      can_end(shape, draw, ending, results) and later == draw_after(shape, draw, ending, next)
    }
  }

  draws.flat_map(draw => {
    range_list(0, 256)
      .filter(ending => can_end(shape, draw, ending, results))
      .map(ending => draw_after(shape, draw, ending, next))
  })
}

// The title is treated as one more round, in which the champion has a bye.
pub spec fn shape_of(schedule: Schedule, round: Int) -> Shape {
  schedule.rounds.get(round) else Shape { byes: 1, games: 0, is_reseeded: false }
}

pub spec fn everyone(teams: TeamCount) -> List<Team> {
  opaque

  claim result.size == teams and every seed, team in result { team == seed }

  range_list(0, teams).map(team => u8(team))
}

pub spec fn first_draws(schedule: Schedule) -> List<Draw> {
  schedule.starts.map(start => drawn(schedule.rounds[0], start))
}

// Every draw that a round can have, by the bracket's rules and the results.
pub spec fn possible_draws(schedule: Schedule, results: Results, round: Int) -> List<Draw> {
  opaque

  decreases round

  if round <= 0 { return first_draws(schedule) }

  earlier = possible_draws(schedule, results, round - 1)
  draws_after(shape_of(schedule, round - 1), earlier, shape_of(schedule, round), results)
}

pub spec fn renumbered(draws: [Draw], members: [Team]) -> List<Draw> {
  draws.map(draw => draw.map(team => team_at(members, team)))
}

pub spec fn has_game(shape: Shape, draw: [Team], home: Int, away: Int) -> Bool {
  any game in 0..shape.games {
    host(shape, draw, game) == home and visitor(shape, draw, game) == away
  }
}

pub spec fn always_meet(
  schedule: Schedule,
  results: Results,
  round: Int,
  a: Team,
  b: Team,
) -> Bool {
  every draw in possible_draws(schedule, results, round) {
    has_game(shape_of(schedule, round), draw, min(a, b), max(a, b))
  }
}

pub spec fn may_meet(schedule: Schedule, results: Results, round: Int, a: Team, b: Team) -> Bool {
  any draw in possible_draws(schedule, results, round) {
    has_game(shape_of(schedule, round), draw, min(a, b), max(a, b))
  }
}

pub spec fn is_sure_game(schedule: Schedule, results: Results, a: Team, b: Team) -> Bool {
  any round in 0..schedule.rounds.size { always_meet(schedule, results, round, a, b) }
}

// Whether each result is for a game that's certain, and no game has two winners.
pub spec fn are_settled(schedule: Schedule, results: Results) -> Bool {
  every loser: Team {
    if results[loser] is some(winner) {
      results[winner] != loser and is_sure_game(schedule, results, winner, loser)
    }
  }
}

pub spec fn has_a_result(shape: Shape, draw: [Team], results: Results) -> Bool {
  any game in 0..shape.games {
    results[host(shape, draw, game)] == visitor(shape, draw, game)
      or results[visitor(shape, draw, game)] == host(shape, draw, game)
  }
}

pub spec fn is_within(some_draws: [Draw], draws: [Draw]) -> Bool {
  every draw in some_draws { draws.has(draw) }
}

// Their order doesn't count, and nor do repeats.
pub spec fn are_same(a: [Draw], b: [Draw]) -> Bool { is_within(a, b) and is_within(b, a) }

pub spec fn are_all_same(a: [List<Draw>], b: [List<Draw>]) -> Bool {
  a.size == b.size and every at in 0..a.size { are_same(a[at], b[at]) }
}

pub spec fn has_no_repeats(teams: [Team]) -> Bool {
  every a in 0..teams.size, b in 0..a { teams[a] != teams[b] }
}

// Whether no draw seats a team twice, and no two seat the same teams differently.
pub spec fn are_decided_by_teams(draws: [Draw]) -> Bool {
  (every draw in draws { has_no_repeats(draw) })
    and every a in draws, b in draws { a == b or not is_permutation(a, b) }
}

// How many of a draw's first games are in a city. `homes` says where each team would host.
pub spec fn games_in(city: Int, homes: [u8; 16], shape: Shape, draw: [Team], games: Int) -> Int {
  decreases games
  claim 0 <= result <= max(games, 0)
  claim if every home in homes { home != city } { result == 0 }
  claim if every home in homes { home == city } { result == max(games, 0) }

  if games <= 0 { return 0 }
  games_in(city, homes, shape, draw, games - 1) + Int(homes[host(shape, draw, games - 1)] == city)
}

// Something that a report gives a verdict on. Being champion is having a bye in the title's round.
pub spec type Event =
  | matchup(host: Int, visitor: Int)
  | bye(team: Int)
  | hosting(city: Int, at_least: Int, homes: [u8; 16])

pub spec fn happens(event: Event, shape: Shape, draw: [Team]) -> Bool {
  match event {
    :matchup(home, away) => has_game(shape, draw, home, away)
    :bye(team) => any seat in 0..shape.byes { team_at(draw, seat) == team }
    :hosting(city, at_least, homes) => games_in(city, homes, shape, draw, shape.games) >= at_least
  }
}

pub spec fn verdict_on(event: Event, shape: Shape, draws: [Draw]) -> Verdict {
  if every draw in draws { not happens(event, shape, draw) } { return :impossible }
  if every draw in draws { happens(event, shape, draw) } { :certain } else { :possible }
}

// Conferences play a round side by side, and any draw of one can go with any draw of another. These
// are the numbers of games that a city can get from one draw of each.
pub spec fn city_totals(
  city: Int,
  homes: [u8; 16],
  shape: Shape,
  brackets: [List<Draw>],
) -> List<Int> {
  opaque

  decreases brackets.size

  draws = brackets.last() else return [0]
  city_totals(city, homes, shape, brackets[..brackets.size - 1]).flat_map(total => {
    draws.map(draw => total + games_in(city, homes, shape, draw, shape.games))
  })
}

// The verdict for brackets that play side by side. A city's games add up across them, and anything
// else needs just one bracket to have it.
pub spec fn verdict_across(event: Event, shape: Shape, brackets: [List<Draw>]) -> Verdict {
  if event is :hosting(city, at_least, homes) {
    totals = city_totals(city, homes, shape, brackets)
    if every total in totals { total < at_least } { return :impossible }
    return if every total in totals { total >= at_least } { :certain } else { :possible }
  }

  if every draws in brackets { verdict_on(event, shape, draws) == :impossible } {
    return :impossible
  }

  is_certain = any draws in brackets { verdict_on(event, shape, draws) == :certain }
  if is_certain { :certain } else { :possible }
}
