// What the rules mean for who has a seat, and where.
import ../outcomes { Results, Schedule }
import ../pairing { Shape, Team }
import ../rules {
  Draw, can_end, draw_after, has_no_repeats, host, paired, possible_draws, shape_of, survivors,
  visitor,
}

// Every seat is filled, nobody has two, and the better seed hosts.
pub spec fn is_seated(shape: Shape, draw: [Team]) -> Bool {
  draw.size == shape.entrants()
    and has_no_repeats(draw)
    and every game in 0..shape.games { host(shape, draw, game) < visitor(shape, draw, game) }
}

pub spec fn loses(shape: Shape, draw: [Team], ending: Int, team: Team) -> Bool {
  any game in 0..shape.games {
    team
      == if rules.is_upset(ending, game) {
        host(shape, draw, game)
      } else {
        visitor(shape, draw, game)
      }
  }
}

// Every team of a start has one seat.
pub proof fn everyone_starts(schedule: Schedule, results: Results, draw: Draw) {
  require possible_draws(schedule, results, 0).has(draw)
  claim is_seated(schedule.rounds[0], draw)
  claim any start in schedule.starts {
    every team: Team { draw.has(team) == start.has(team) }
  }

  spec shape = schedule.rounds[0]
  prove every start in schedule.starts {
    is_seated(shape, rules.drawn(shape, start))
      and every team: Team { rules.drawn(shape, start).has(team) == start.has(team) }
  } by {
    pairing_keeps_the_teams(shape, if shape.is_reseeded { start.sorted() } else { start })
  }
}

// The next round has one seat for each team that had one and didn't lose, and no others.
pub proof fn each_survivor_has_one_seat(shape: Shape, draw: [Team], ending: Int, next: Shape) {
  require is_seated(shape, draw), next.entrants() == shape.survivors()

  spec later = draw_after(shape, draw, ending, next)
  claim is_seated(next, later)
  claim every team: Team {
    later.has(team) == (draw.has(team) and not loses(shape, draw, ending, team))
  }

  spec lineup = survivors(shape, draw, ending)
  only_losers_leave(shape, draw, ending)
  pairing_keeps_the_teams(next, if next.is_reseeded { lineup.sorted() } else { lineup })
}

// So no draw of any round has an empty seat, or a team in two.
pub proof fn every_draw_is_seated(schedule: Schedule, results: Results, round: Int) {
  require 0 <= round <= schedule.rounds.size
  decreases round
  claim are_seated(
    shape_of(schedule, round),
    possible_draws(schedule, results, round),
    schedule.teams,
  )

  if round == 0 {
    prove every draw in possible_draws(schedule, results, 0) {
      is_seated(schedule.rounds[0], draw)
    } by {
      everyone_starts(schedule, results, draw)
    }
  } else {
    every_draw_is_seated(schedule, results, round - 1)
    spec (shape, next) = (shape_of(schedule, round - 1), shape_of(schedule, round))
    prove every draw in possible_draws(schedule, results, round - 1), ending in 0..256 {
      is_seated(next, draw_after(shape, draw, ending, next))
        and every team in draw_after(shape, draw, ending, next) { draw.has(team) }
    } by {
      each_survivor_has_one_seat(shape, draw, ending, next)
    }
  }
}

// A draw's teams all come from one start.
pub proof fn every_draw_has_a_start(schedule: Schedule, results: Results, round: Int) {
  require 0 <= round <= schedule.rounds.size
  decreases round
  claim every draw in possible_draws(schedule, results, round) {
    any start in schedule.starts {
      every team in draw { start.has(team) }
    }
  }

  if round == 0 {
    prove every draw in possible_draws(schedule, results, 0) {
      any start in schedule.starts {
        every team in draw { start.has(team) }
      }
    } by {
      everyone_starts(schedule, results, draw)
    }
  } else {
    every_draw_has_a_start(schedule, results, round - 1)
    every_draw_is_seated(schedule, results, round - 1)
    spec (shape, next) = (shape_of(schedule, round - 1), shape_of(schedule, round))
    prove every draw in possible_draws(schedule, results, round - 1), ending in 0..256 {
      every team in draw_after(shape, draw, ending, next) { draw.has(team) }
    } by {
      each_survivor_has_one_seat(shape, draw, ending, next)
    }
  }
}

// Whether each draw is seated, with none but the bracket's own teams.
pub spec fn are_seated(shape: Shape, draws: [Draw], teams: Int) -> Bool {
  every draw in draws {
    is_seated(shape, draw) and every team in draw { team < teams }
  }
}

spec fn seat_of_survivor(shape: Shape, ending: Int, line: Int) -> Int {
  if line < shape.byes {
    line
  } else {
    2 * line - shape.byes + Int(rules.is_upset(ending, line - shape.byes))
  }
}

proof fn only_losers_leave(shape: Shape, draw: [Team], ending: Int) {
  require is_seated(shape, draw)

  spec lineup = survivors(shape, draw, ending)
  claim has_no_repeats(lineup)
  claim every team: Team {
    lineup.has(team) == (draw.has(team) and not loses(shape, draw, ending, team))
  }

  prove every team in lineup { draw.has(team) and not loses(shape, draw, ending, team) }
}

// The better of the two lines that meet.
spec fn top_line(shape: Shape, line: Int) -> Int {
  if line < shape.survivors() { line } else { shape.byes + shape.entrants() - 1 - line }
}

proof fn pairing_keeps_the_teams(shape: Shape, lines: [Team]) {
  require lines.size == shape.entrants(), has_no_repeats(lines)

  spec draw = paired(shape, lines)
  claim is_seated(shape, draw)
  claim every team: Team { draw.has(team) == lines.has(team) }

  prove every line, team in lines { draw.has(team) } by {
    spec seat = 2 * top_line(shape, line) - shape.byes
    prove if line < shape.byes {
      draw[line] == team
    } else {
      draw[seat] == team or draw[seat + 1] == team
    }
  }
}

spec fn first_lines(schedule: Schedule) -> List<Team> {
  if schedule.rounds[0].is_reseeded { schedule.starts[0].sorted() } else { schedule.starts[0] }
}

// The line that a team has in a round of a fixed bracket, whoever else is left.
spec fn fixed_line(schedule: Schedule, round: Int, team: Team) -> Int {
  decreases round

  if round <= 0 {
    first_lines(schedule).find(team) else 0
  } else {
    top_line(shape_of(schedule, round - 1), fixed_line(schedule, round - 1, team))
  }
}

spec fn is_fixed_before(schedule: Schedule, round: Int) -> Bool {
  schedule.starts.size == 1
    and every earlier in 1..round { not shape_of(schedule, earlier).is_reseeded }
}

spec fn has_fixed_lines(schedule: Schedule, round: Int, lineup: [Team]) -> Bool {
  every line, team in lineup { fixed_line(schedule, round, team) == line }
}

proof fn a_round_keeps_lines(schedule: Schedule, round: Int, lines: [Team], ending: Int) {
  spec shape = shape_of(schedule, round)

  require round >= 0, lines.size == shape.entrants(), has_fixed_lines(schedule, round, lines)

  claim has_fixed_lines(schedule, round + 1, survivors(shape, paired(shape, lines), ending))

  spec draw = paired(shape, lines)

  prove every line, team in survivors(shape, draw, ending) {
    team == draw[seat_of_survivor(shape, ending, line)]
  }
}

proof fn a_fixed_bracket_keeps_lines(schedule: Schedule, results: Results, round: Int) {
  require 0 <= round < schedule.rounds.size, is_fixed_before(schedule, round + 1)
  decreases round

  spec shape = shape_of(schedule, round)
  claim every draw in possible_draws(schedule, results, round), ending in 0..256 {
    has_fixed_lines(schedule, round + 1, survivors(shape, draw, ending))
  }

  if round == 0 {
    spec teams = first_lines(schedule)
    prove every ending in 0..256 {
      has_fixed_lines(schedule, 1, survivors(shape, paired(shape, teams), ending))
    } by {
      a_round_keeps_lines(schedule, 0, teams, ending)
    }
  } else {
    a_fixed_bracket_keeps_lines(schedule, results, round - 1)
    spec before = shape_of(schedule, round - 1)
    prove every draw in possible_draws(
      schedule,
      results,
      round - 1,
    ), first in 0..256, ending in 0..256 {
      has_fixed_lines(
        schedule,
        round + 1,
        survivors(shape, draw_after(before, draw, first, shape), ending),
      )
    } by {
      a_round_keeps_lines(schedule, round, survivors(before, draw, first), ending)
    }
  }
}

proof fn the_same_survivors_have_the_same_draw(
  schedule: Schedule,
  round: Int,
  a: [Team],
  b: [Team],
) {
  spec shape = shape_of(schedule, round)

  require a.size == shape.entrants(), b.size == a.size, has_no_repeats(a), has_no_repeats(b)
  require shape.is_reseeded
    or (has_fixed_lines(schedule, round, a) and has_fixed_lines(schedule, round, b))
  require is_permutation(rules.drawn(shape, a), rules.drawn(shape, b))

  claim rules.drawn(shape, a) == rules.drawn(shape, b)

  spec (x, y) = if shape.is_reseeded { (a.sorted(), b.sorted()) } else { (a.list(), b.list()) }
  prove paired(shape, x) == rules.drawn(shape, a) and paired(shape, y) == rules.drawn(shape, b)
  the_same_seats_come_from_the_same_teams(shape, x, y)
  if shape.is_reseeded { same_members_sorted(x, y, (p, q) => p < q) } else { prove a == b }
}

proof fn the_same_seats_come_from_the_same_teams(shape: Shape, a: [Team], b: [Team]) {
  require a.size == shape.entrants(), b.size == a.size, has_no_repeats(a), has_no_repeats(b)
  require is_permutation(paired(shape, a), paired(shape, b))
  claim every team: Team { a.has(team) == b.has(team) }

  pairing_keeps_the_teams(shape, a)
  pairing_keeps_the_teams(shape, b)
}

// Endings that leave the same teams lead to the same draw, if it's reseeded or no round has been.
pub proof fn the_teams_decide_the_draw(schedule: Schedule, results: Results, round: Int) {
  require 0 < round < schedule.rounds.size,
    schedule.rounds[round].is_reseeded or is_fixed_before(schedule, round)
  claim rules.are_decided_by_teams(possible_draws(schedule, results, round))

  spec (before, shape) = (shape_of(schedule, round - 1), shape_of(schedule, round))
  spec earlier = possible_draws(schedule, results, round - 1)
  every_draw_is_seated(schedule, results, round - 1)
  if not shape.is_reseeded { a_fixed_bracket_keeps_lines(schedule, results, round - 1) }
  prove every a in earlier, i in 0..256, b in earlier, j in 0..256 {
    if is_permutation(draw_after(before, a, i, shape), draw_after(before, b, j, shape)) {
      draw_after(before, a, i, shape) == draw_after(before, b, j, shape)
    }
  } by {
    only_losers_leave(before, a, i)
    only_losers_leave(before, b, j)
    the_same_survivors_have_the_same_draw(
      schedule,
      round,
      survivors(before, a, i),
      survivors(before, b, j),
    )
  }
}
