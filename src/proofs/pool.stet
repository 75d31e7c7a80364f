// Lemmas that carry a bracket's draws over to the league's numbers for its teams.
part of pool

proof fn renumbering_keeps_draws_within(few: [Draw], many: [Draw], members: Members) {
  require rules.is_within(few, many)
  claim rules.is_within(rules.renumbered(few, members), rules.renumbered(many, members))

  prove every at, draw in few {
    rules.renumbered(many, members).has(rules.renumbered(few, members)[at])
  } by {
    if many.find(draw) is some(other) {
      prove rules.renumbered(many, members)[other] == rules.renumbered(few, members)[at]
    }
  }
}

// There's always a draw, which has only members and none of them twice.
pub proof fn draws_have_only_members(own: Pool, round: Int) {
  require 0 <= round <= own.round_count()
  claim own.draws(round).size > 0
  claim every draw in own.draws(round) {
    draw.size == own.shape(round).entrants()
      and rules.has_no_repeats(draw)
      and every team in draw { own.members.has(team) }
  }

  spec (schedule, results) = (own.playoff.bracket.schedule, own.playoff.results)
  spec by_seeds = rules.possible_draws(schedule, results, round)
  seating.every_draw_is_seated(schedule, results, round)
  entered.every_round_has_a_draw(schedule, results, round)
  unfold own.draws(round)
  prove every at, draw in own.draws(round) {
    draw.size == own.shape(round).entrants()
      and rules.has_no_repeats(draw)
      and every team in draw { own.members.has(team) }
  } by {
    prove by_seeds.has(by_seeds[at])
    prove every seat, team in draw { team == own.members[by_seeds[at][seat]] }
  }
}

proof fn the_same_draws_stay_within(before: Pool, after: Pool, round: Int) {
  require before.members == after.members
  claim if rules.is_within(after.draws_by_seeds(round), before.draws_by_seeds(round)) {
    rules.is_within(after.draws(round), before.draws(round))
  }

  if rules.is_within(after.draws_by_seeds(round), before.draws_by_seeds(round)) {
    renumbering_keeps_draws_within(
      after.draws_by_seeds(round),
      before.draws_by_seeds(round),
      after.members,
    )
  }
}

pub proof fn seeds_in_order_need_no_renumbering(own: Pool, round: Int) {
  require 0 <= round <= own.round_count(), own.members == rules.everyone(own.members.size)
  claim own.draws(round) == own.draws_by_seeds(round)

  seating.every_draw_is_seated(own.playoff.bracket.schedule, own.playoff.results, round)
  unfold own.draws(round)
  prove every at, draw in own.draws_by_seeds(round) { own.draws(round)[at] == draw }
}
