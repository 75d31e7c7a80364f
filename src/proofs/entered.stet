// What the rules mean for results that have been entered.
import ../outcomes { Results, Schedule }
import ../pairing { Shape, Team, Upsets }
import ../rules {
  Draw, always_meet, are_same, are_settled, can_end, draw_after, has_game, host, is_upset,
  is_within, may_meet, possible_draws, shape_of, visitor,
}
import ./seating { each_survivor_has_one_seat, every_draw_is_seated, is_seated, loses }

// A result holds in every outcome. Its game is in every draw of some round, its winner is in every
// draw of the next, and its loser is in no later one.
//
// No other proof uses this. It states README.md's rule "A result holds".
pub proof fn a_result_holds(schedule: Schedule, results: Results, winner: Team, loser: Team) {
  require are_settled(schedule, results), results[loser] == winner
  claim any round in 0..schedule.rounds.size {
    always_meet(schedule, results, round, winner, loser)
      and always_play(schedule, results, round + 1, winner, winner)
      and every later in round + 1..schedule.rounds.size + 1 {
        not may_play(schedule, results, later, loser, loser)
      }
  }

  prove every round in 0..schedule.rounds.size {
    if always_meet(schedule, results, round, winner, loser) {
      always_play(schedule, results, round + 1, winner, winner)
        and every later in round + 1..schedule.rounds.size + 1 {
          not may_play(schedule, results, later, loser, loser)
        }
    }
  } by {
    the_winner_goes_on(schedule, results, round, winner, loser)
    prove every later in round + 1..schedule.rounds.size + 1 {
      not may_play(schedule, results, later, loser, loser)
    } by {
      nobody_comes_back(schedule, results, round + 1, later, loser, loser)
    }
  }
}

// Whether both teams have seats in every draw of a round.
spec fn always_play(schedule: Schedule, results: Results, round: Int, a: Team, b: Team) -> Bool {
  every draw in possible_draws(schedule, results, round) { draw.has(a) and draw.has(b) }
}

spec fn may_play(schedule: Schedule, results: Results, round: Int, a: Team, b: Team) -> Bool {
  any draw in possible_draws(schedule, results, round) { draw.has(a) and draw.has(b) }
}

pub proof fn an_upset_sets_one_bit(upsets: Upsets, game: Int) {
  require 0 <= game < 8, upsets < 1 << game

  spec more = upsets | (u8(1) << game)
  claim more == upsets + (1 << game)
  claim is_upset(more, game) and not is_upset(upsets, game)
  claim every earlier in 0..game { is_upset(more, earlier) == is_upset(upsets, earlier) }
}

// The ending of the first few games in which this team loses, unless a result says that it won.
spec fn worst_ending(shape: Shape, draw: [Team], results: Results, team: Team, games: Int) -> Int {
  decreases games

  if not (0 < games <= 8) { return 0 }
  earlier = worst_ending(shape, draw, results, team, games - 1)
  if is_worst_upset(shape, draw, results, team, games - 1) {
    earlier + (1 << (games - 1))
  } else {
    earlier
  }
}

spec fn is_worst_upset(
  shape: Shape,
  draw: [Team],
  results: Results,
  team: Team,
  game: Int,
) -> Bool {
  (home, away) = (host(shape, draw, game), visitor(shape, draw, game))
  results[home] == away or (results[away] != home and home == team)
}

proof fn the_worst_can_happen(
  shape: Shape,
  draw: [Team],
  results: Results,
  team: Team,
  games: Int,
) {
  require 0 <= games <= 8
  decreases games

  spec ending = worst_ending(shape, draw, results, team, games)
  claim 0 <= ending < 1 << games
  claim every game in 0..games {
    is_upset(ending, game) == is_worst_upset(shape, draw, results, team, game)
  }

  if games > 0 {
    the_worst_can_happen(shape, draw, results, team, games - 1)
    an_upset_sets_one_bit(u8(worst_ending(shape, draw, results, team, games - 1)), games - 1)
  }
}

spec fn worst_draw(
  schedule: Schedule,
  results: Results,
  round: Int,
  draw: [Team],
  team: Team,
) -> Draw {
  shape = shape_of(schedule, round)
  draw_after(
    shape,
    draw,
    worst_ending(shape, draw, results, team, shape.games),
    shape_of(schedule, round + 1),
  )
}

// Each draw leads to one that has no new team, and has lost one from each game.
proof fn every_draw_goes_on(
  schedule: Schedule,
  results: Results,
  round: Int,
  draw: Draw,
  team: Team,
) {
  require 0 <= round < schedule.rounds.size, possible_draws(schedule, results, round).has(draw)

  spec shape = shape_of(schedule, round)
  spec later = worst_draw(schedule, results, round, draw, team)
  claim possible_draws(schedule, results, round + 1).has(later)
  claim every other in later { draw.has(other) }
  claim every game in 0..shape.games {
    not later.has(
      if is_worst_upset(shape, draw, results, team, game) {
        host(shape, draw, game)
      } else {
        visitor(shape, draw, game)
      }
    )
  }

  spec ending = worst_ending(shape, draw, results, team, shape.games)
  the_worst_can_happen(shape, draw, results, team, shape.games)
  prove can_end(shape, draw, ending, results)
  every_draw_is_seated(schedule, results, round)
  each_survivor_has_one_seat(shape, draw, ending, shape_of(schedule, round + 1))
}

pub proof fn every_round_has_a_draw(schedule: Schedule, results: Results, round: Int) {
  require 0 <= round <= schedule.rounds.size
  decreases round
  claim possible_draws(schedule, results, round).size > 0

  if round > 0 {
    every_round_has_a_draw(schedule, results, round - 1)
    every_draw_goes_on(
      schedule,
      results,
      round - 1,
      possible_draws(schedule, results, round - 1)[0],
      0,
    )
  }
}

proof fn nobody_comes_back(
  schedule: Schedule,
  results: Results,
  round: Int,
  later: Int,
  a: Team,
  b: Team,
) {
  require 0 <= round <= later <= schedule.rounds.size
  decreases later
  claim if may_play(schedule, results, later, a, b) { may_play(schedule, results, round, a, b) }
  claim if always_play(schedule, results, later, a, b) {
    always_play(schedule, results, round, a, b)
  }

  if round < later {
    nobody_comes_back(schedule, results, round, later - 1, a, b)
    spec (shape, next) = (shape_of(schedule, later - 1), shape_of(schedule, later))
    spec draws = possible_draws(schedule, results, later - 1)
    every_draw_is_seated(schedule, results, later - 1)
    prove every draw in draws, ending in 0..256 {
      if draw_after(shape, draw, ending, next).has(a)
          and draw_after(shape, draw, ending, next).has(b) {
        draw.has(a) and draw.has(b)
      }
    } by {
      each_survivor_has_one_seat(shape, draw, ending, next)
    }

    if always_play(schedule, results, later, a, b) {
      prove every draw in draws { draw.has(a) and draw.has(b) } by {
        every_draw_goes_on(schedule, results, later - 1, draw, a)
      }
    }
  }
}

// Just one of a game's teams goes on, and it's the winner if that has been entered.
proof fn one_team_goes_on(
  shape: Shape,
  draw: [Team],
  ending: Int,
  next: Shape,
  results: Results,
  a: Team,
  b: Team,
) {
  require is_seated(shape, draw),
    next.entrants() == shape.survivors(),
    has_game(shape, draw, min(a, b), max(a, b))

  spec later = draw_after(shape, draw, ending, next)
  claim later.has(a) != later.has(b)
  claim if can_end(shape, draw, ending, results) and results[b] == a and results[a] != b {
    later.has(a)
  }

  each_survivor_has_one_seat(shape, draw, ending, next)
}

proof fn the_winner_goes_on(schedule: Schedule, results: Results, round: Int, a: Team, b: Team) {
  require 0 <= round < schedule.rounds.size, always_meet(schedule, results, round, a, b)
  claim not may_play(schedule, results, round + 1, a, b)
  claim if results[b] == a and results[a] != b {
    always_play(schedule, results, round + 1, a, a)
      and not may_play(schedule, results, round + 1, b, b)
  }

  spec (shape, next) = (shape_of(schedule, round), shape_of(schedule, round + 1))
  every_draw_is_seated(schedule, results, round)
  prove every draw in possible_draws(schedule, results, round), ending in 0..256 {
    later = draw_after(shape, draw, ending, next)
    later.has(a) != later.has(b)
      and if can_end(shape, draw, ending, results) and results[b] == a and results[a] != b {
        later.has(a)
      }
  } by {
    one_team_goes_on(shape, draw, ending, next, results, a, b)
  }
}

proof fn those_who_meet_have_seats(
  schedule: Schedule,
  results: Results,
  round: Int,
  a: Team,
  b: Team,
) {
  require 0 <= round <= schedule.rounds.size
  claim if may_meet(schedule, results, round, a, b) {
    a != b and may_play(schedule, results, round, a, b)
  }

  claim if always_meet(schedule, results, round, a, b) {
    may_meet(schedule, results, round, a, b) and always_play(schedule, results, round, a, b)
  }

  every_draw_is_seated(schedule, results, round)
  every_round_has_a_draw(schedule, results, round)
}

// A game that's certain in one round is impossible in all the others.
pub proof fn a_sure_game_has_one_round(
  schedule: Schedule,
  results: Results,
  round: Int,
  other: Int,
  a: Team,
  b: Team,
) {
  require 0 <= round < schedule.rounds.size,
    0 <= other <= schedule.rounds.size,
    always_meet(schedule, results, round, a, b)
  claim may_meet(schedule, results, other, a, b) == (other == round)

  those_who_meet_have_seats(schedule, results, round, a, b)
  if other > round {
    the_winner_goes_on(schedule, results, round, a, b)
    nobody_comes_back(schedule, results, round + 1, other, a, b)
  }

  if other < round {
    nobody_comes_back(schedule, results, other + 1, round, a, b)
    prove every draw in possible_draws(schedule, results, other) {
      not has_game(shape_of(schedule, other), draw, min(a, b), max(a, b))
    } by {
      every_draw_goes_on(schedule, results, other, draw, a)
    }
  }
}

// Whether each draw of a round has a game with a result, or none of them has.
pub spec fn agree_on_results(shape: Shape, draws: [Draw], results: Results) -> Bool {
  every a in draws, b in draws {
    rules.has_a_result(shape, a, results) == rules.has_a_result(shape, b, results)
  }
}

pub proof fn any_draw_shows_a_result(schedule: Schedule, results: Results, round: Int) {
  require 0 <= round <= schedule.rounds.size, are_settled(schedule, results)

  spec shape = shape_of(schedule, round)
  spec draws = possible_draws(schedule, results, round)
  claim agree_on_results(shape, draws, results)

  every_draw_is_seated(schedule, results, round)
  prove every a in draws, b in draws, game in 0..shape.games {
    (home, away) = (host(shape, a, game), visitor(shape, a, game))
    if results[home] == away or results[away] == home { has_game(shape, b, home, away) }
  } by {
    spec (home, away) = (host(shape, a, game), visitor(shape, a, game))
    prove home < away and has_game(shape, a, home, away)
    prove if results[home] == away or results[away] == home {
      rules.is_sure_game(schedule, results, home, away)
    }

    prove every sure in 0..schedule.rounds.size {
      if always_meet(schedule, results, sure, home, away) { sure == round }
    } by {
      a_sure_game_has_one_round(schedule, results, sure, round, home, away)
    }
  }
}

// Whether `after` has this result in place of any other that the loser had.
pub spec fn is_entered(before: Results, after: Results, winner: Team, loser: Team) -> Bool {
  after[loser] == winner and every team: Team { team == loser or after[team] == before[team] }
}

// A team can't have a game that's certain and unplayed if it has lost another.
proof fn a_team_loses_once(
  schedule: Schedule,
  results: Results,
  round: Int,
  winner: Team,
  loser: Team,
  other_round: Int,
  other: Team,
) {
  require 0 <= round < schedule.rounds.size,
    always_meet(schedule, results, round, winner, loser),
    results[winner] != loser
  require 0 <= other_round < schedule.rounds.size,
    always_meet(schedule, results, other_round, other, loser)
  require results[loser] == other, results[other] != loser
  claim other == winner

  those_who_meet_have_seats(schedule, results, round, winner, loser)
  every_draw_is_seated(schedule, results, round)
  spec draw = possible_draws(schedule, results, round)[0]
  prove has_game(shape_of(schedule, round), draw, min(winner, loser), max(winner, loser))
  if other_round < round {
    the_winner_goes_on(schedule, results, other_round, other, loser)
    nobody_comes_back(schedule, results, other_round + 1, round, loser, loser)
  }

  if other_round > round {
    nobody_comes_back(schedule, results, round + 1, other_round, loser, loser)
    every_draw_goes_on(schedule, results, round, draw, loser)
  }
}

proof fn a_result_only_removes_draws(
  schedule: Schedule,
  before: Results,
  after: Results,
  winner: Team,
  loser: Team,
  round: Int,
) {
  require is_entered(before, after, winner, loser),
    before[loser] is none,
    before[winner] != loser,
    winner != loser
  require 0 <= round <= schedule.rounds.size
  decreases round
  claim is_within(possible_draws(schedule, after, round), possible_draws(schedule, before, round))
  claim if every earlier in 0..round { not may_meet(schedule, before, earlier, winner, loser) } {
    is_within(possible_draws(schedule, before, round), possible_draws(schedule, after, round))
  }

  if round > 0 {
    a_result_only_removes_draws(schedule, before, after, winner, loser, round - 1)
    spec (shape, next) = (shape_of(schedule, round - 1), shape_of(schedule, round))
    spec (had, has) =
      (possible_draws(schedule, before, round - 1), possible_draws(schedule, after, round - 1))
    every_draw_is_seated(schedule, before, round - 1)

    fewer_endings_give_fewer_draws(shape, has, after, had, before, next)
    if every earlier in 0..round { not may_meet(schedule, before, earlier, winner, loser) } {
      prove every draw in had, ending in 0..256 {
        if can_end(shape, draw, ending, before) { can_end(shape, draw, ending, after) }
      }
    }
  }
}

pub proof fn fewer_endings_give_fewer_draws(
  shape: Shape,
  few: [Draw],
  strict: Results,
  many: [Draw],
  loose: Results,
  next: Shape,
) {
  require is_within(few, many)
  require every draw in few, ending in 0..256 {
    if can_end(shape, draw, ending, strict) { can_end(shape, draw, ending, loose) }
  }

  claim is_within(
    rules.draws_after(shape, few, next, strict),
    rules.draws_after(shape, many, next, loose),
  )
}

// The result of a game that's certain replaces no other, and changes only the later rounds.
pub proof fn a_result_changes_only_later_rounds(
  schedule: Schedule,
  before: Results,
  after: Results,
  round: Int,
  winner: Team,
  loser: Team,
) {
  require are_settled(schedule, before), is_entered(before, after, winner, loser)
  require before[loser] != winner, before[winner] != loser
  require 0 <= round < schedule.rounds.size, always_meet(schedule, before, round, winner, loser)
  claim before[loser] is none
    and are_settled(schedule, after)
    and always_meet(schedule, after, round, winner, loser)
  claim every earlier in 0..round + 1 {
    are_same(possible_draws(schedule, before, earlier), possible_draws(schedule, after, earlier))
  }

  claim is_within(
    possible_draws(schedule, after, schedule.rounds.size),
    possible_draws(schedule, before, schedule.rounds.size),
  )

  if before[loser] is some(other) {
    prove every other_round in 0..schedule.rounds.size {
      not always_meet(schedule, before, other_round, other, loser)
    } by {
      if always_meet(schedule, before, other_round, other, loser) {
        a_team_loses_once(schedule, before, round, winner, loser, other_round, other)
      }
    }
  }

  those_who_meet_have_seats(schedule, before, round, winner, loser)
  a_result_only_removes_draws(schedule, before, after, winner, loser, schedule.rounds.size)
  prove every earlier in 0..round { not may_meet(schedule, before, earlier, winner, loser) } by {
    a_sure_game_has_one_round(schedule, before, round, earlier, winner, loser)
  }

  prove every earlier in 0..round + 1 {
    are_same(possible_draws(schedule, before, earlier), possible_draws(schedule, after, earlier))
  } by {
    a_result_only_removes_draws(schedule, before, after, winner, loser, earlier)
  }

  prove every sure in 0..schedule.rounds.size, a: Team, b: Team {
    if always_meet(schedule, before, sure, a, b) { always_meet(schedule, after, sure, a, b) }
  } by {
    a_result_only_removes_draws(schedule, before, after, winner, loser, sure)
  }
}

proof fn fewer_starts_give_fewer_draws(
  few: Schedule,
  many: Schedule,
  results: Results,
  round: Int,
) {
  require few.rounds == many.rounds, every start in few.starts { many.starts.has(start) }
  require round >= 0
  decreases round
  claim is_within(possible_draws(few, results, round), possible_draws(many, results, round))

  if round > 0 { fewer_starts_give_fewer_draws(few, many, results, round - 1) }
}

pub proof fn fewer_starts_keep_results_settled(few: Schedule, many: Schedule, results: Results) {
  require few.rounds == many.rounds, every start in few.starts { many.starts.has(start) }
  require are_settled(many, results)
  claim are_settled(few, results)

  prove every sure in 0..few.rounds.size, a: Team, b: Team {
    if always_meet(many, results, sure, a, b) { always_meet(few, results, sure, a, b) }
  } by {
    fewer_starts_give_fewer_draws(few, many, results, sure)
  }
}
