// Lemmas for the listing of draws.
part of outcomes

proof fn later_seats_are_ignored(seats: [Team], longer: [Team], entrants: Int, count: Int) {
  require entrants >= 0, count >= 0, count * entrants <= seats.size, seats.is_prefix_of(longer)
  claim draws_in(longer, entrants, count) == draws_in(seats, entrants, count)
}

proof fn a_final_leaves_its_winner(shape: Shape, draw: [Team], ending: Int, next: Shape) {
  require shape.byes == 0, shape.games == 1, draw.size == 2, 0 <= ending < 2, next.entrants() == 1
  claim draw_after(shape, draw, ending, next) == [draw[ending]]
}

proof fn semifinals_leave_their_winners(shape: Shape, draw: [Team], ending: Int, next: Shape) {
  require shape.byes == 0, shape.games == 2, draw.size == 4, 0 <= ending < 4
  require next.byes == 0, next.games == 1

  spec a = draw[ending & 1]
  spec b = draw[2 + (ending >> 1)]
  claim draw_after(shape, draw, ending, next) == [min(a, b), max(a, b)]

  prove rules.survivors(shape, draw, ending) == [a, b]
}

// Whether these are the finals that have been listed, and two teams only have a slot if theirs is.
spec fn holds_finals(
  finals: [[Team; 2]; 128],
  count: Slot,
  slots: [[Slot; max_teams]; max_teams],
  listed: [Draw],
) -> Bool {
  listed.size == count
    and (every at, draw in listed { draw == [finals[at + 1][0], finals[at + 1][1]] })
    and every a in 0..max_teams, b in 0..max_teams {
      slots[a][b] <= count
        and (slots[a][b] == 0
          or finals[slots[a][b]][0] == min(a, b) and finals[slots[a][b]][1] == max(a, b))
    }
}

// Whether each number that has been reached has the position of a draw with that number.
spec fn finds_by_number(positions: [u16; sets_of_four], listed: [Draw]) -> Bool {
  every number, position in positions {
    position == unreached or (position < listed.size and number_of(listed[position]) == number)
  }
}

spec fn has_number(draws: [Draw], number: Int) -> Bool {
  any draw in draws { number_of(draw) == number }
}

// Whether only the draws of the first few endings were added, and each has one with its number.
spec fn has_merged(before: [Draw], endings: Endings, count: Int, after: [Draw]) -> Bool {
  require count <= lanes

  is_within(before, after)
    and (every draw in after {
      before.has(draw) or any k in 0..count { draw == endings.draw(k) }
    })
    and every k in 0..count { has_number(after, endings.numbers[k]) }
}

proof fn one_of_each_number_is_all(listed: [Draw], expected: [Draw]) {
  require rules.are_decided_by_teams(expected), is_within(listed, expected)
  require every draw in expected { has_number(listed, number_of(draw)) and draw.size == 4 }
  claim is_within(expected, listed)

  prove every a in expected, b in listed {
    if number_of(a) == number_of(b) { a == b }
  } by {
    quarterfinals.numbers_tell_sets_apart(a, b)
  }
}

proof fn seats_make_a_draw(seats: [Team], draw: [Team], count: Int) {
  require count >= 0, seats.size == count * draw.size
  claim draws_in(seats + draw, draw.size, count + 1) == draws_in(seats, draw.size, count) + [draw]
}

// Whether each row that has been reached has the position of its draw.
spec fn finds_by_row(positions: Map<Row, Size>, listed: [Draw]) -> Bool {
  every row, at in positions { at < listed.size and pairing.starts_with(row, listed[at]) }
}

spec fn has_draws_after(
  listed: [Draw],
  shape: Shape,
  draw: [Team],
  next: Shape,
  results: Results,
) -> Bool {
  every ending in 0..256 {
    if can_end(shape, draw, ending, results) { listed.has(draw_after(shape, draw, ending, next)) }
  }
}

// Whether these are all the ways that a draw's first few games can go, and no others.
spec fn are_the_endings(
  endings: [Ending],
  shape: Shape,
  draw: [Team],
  games: Int,
  results: Results,
) -> Bool {
  not endings.is_empty()
    and (every ending in endings { rules.can_begin(shape, draw, ending.upsets, games, results) })
    and every upsets in 0..256 {
      if rules.can_begin(shape, draw, upsets, games, results) {
        any ending in endings { ending.upsets == upsets }
      }
    }
}

spec fn has_added_game(
  before: [Ending],
  after: [Ending],
  game: Game,
  upset: Upsets,
  results: Results,
) -> Bool {
  if results[game.host] == game.visitor {
    after.size == before.size
      and every at, ending in before { after[at].upsets == (ending.upsets | upset) }
  } else if results[game.visitor] == game.host {
    after.size == before.size and every at, ending in before { after[at].upsets == ending.upsets }
  } else {
    after.size == 2 * before.size and every at, ending in before {
      after[at].upsets == ending.upsets
        and after[before.size + at].upsets == (ending.upsets | upset)
    }
  }
}

proof fn one_more_game(
  before: [Ending],
  after: [Ending],
  shape: Shape,
  draw: [Team],
  game: Int,
  results: Results,
) {
  require 0 <= game < 8, are_the_endings(before, shape, draw, game, results)
  require has_added_game(
    before,
    after,
    Game { host: rules.host(shape, draw, game), visitor: rules.visitor(shape, draw, game) },
    u8(1) << game,
    results,
  )
  claim are_the_endings(after, shape, draw, game + 1, results)

  prove every at in 0..after.size {
    rules.can_begin(shape, draw, after[at].upsets, game + 1, results)
  } by {
    spec source = if at < before.size { at } else { at - before.size }
    prove rules.can_begin(shape, draw, before[source].upsets, game, results)
    entered.an_upset_sets_one_bit(before[source].upsets, game)
  }

  prove every upsets in 0..256 {
    if rules.can_begin(shape, draw, upsets, game + 1, results) {
      any ending in after { ending.upsets == upsets }
    }
  } by {
    spec earlier = if upsets < 1 << game { upsets } else { upsets - (1 << game) }
    entered.an_upset_sets_one_bit(u8(earlier), game)
    prove rules.can_begin(shape, draw, earlier, game, results)
    if before.find_where(ending => ending.upsets == earlier) is some(at) {
      prove after[at].upsets == upsets or after[before.size + at].upsets == upsets
    }
  }
}

proof fn no_result_matters(shape: Shape, draws: [Draw], next: Shape, results: Results) {
  require every draw in draws { not rules.has_a_result(shape, draw, results) }

  spec open = draws_after(shape, draws, next, no_results)
  spec expected = draws_after(shape, draws, next, results)
  claim are_same(open, expected)
  claim rules.are_decided_by_teams(open) == rules.are_decided_by_teams(expected)
}

proof fn the_rules_go_on_from(draws: [Draw], schedule: Schedule, results: Results, round: Int) {
  require 0 < round <= schedule.rounds.size, rules.are_settled(schedule, results)
  require are_same(draws, rules.possible_draws(schedule, results, round - 1))

  spec shape = rules.shape_of(schedule, round - 1)
  spec later = draws_after(shape, draws, rules.shape_of(schedule, round), results)
  spec expected = rules.possible_draws(schedule, results, round)
  claim are_same(later, expected) and entered.agree_on_results(shape, draws, results)
  claim rules.are_decided_by_teams(later) == rules.are_decided_by_teams(expected)

  entered.any_draw_shows_a_result(schedule, results, round - 1)
}
