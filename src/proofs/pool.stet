// Lemmas that carry a bracket's draws over to the playoff's numbers for its teams.
part of pool

proof fn renumbering_keeps_draws_within(few: [Draw], many: [Draw], members: Members) {
  require rules.is_within(few, many)
  claim rules.is_within(rules.renumbered(few, members), rules.renumbered(many, members))
}

// There's always a draw, which has only members and none of them twice.
pub proof fn draws_have_only_members(own: Pool, round: Int) {
  require 0 <= round <= own.round_count()
  claim own.draws(round).size > 0
  claim every draw in own.draws(round) {
    draw.size == own.shape(round).entrants()
      and rules.has_no_repeats(draw)
      and every team in draw { own.members.has(team) }
  }

  spec (schedule, results) = (own.bracket.setup.schedule, own.bracket.results)
  spec by_seeds = rules.possible_draws(schedule, results, round)
  seating.every_draw_is_seated(schedule, results, round)
  entered.every_round_has_a_draw(schedule, results, round)
  prove every at, draw in own.draws(round) {
    draw.size == own.shape(round).entrants()
      and rules.has_no_repeats(draw)
      and every team in draw { own.members.has(team) }
  } by {
    prove every seat, team in draw { team == own.members[by_seeds[at][seat]] }
  }
}

proof fn the_same_draws_stay_within(before: Pool, after: Pool, round: Int) {
  require before.members == after.members
  claim if rules.is_within(after.draws_by_seeds(round), before.draws_by_seeds(round)) {
    rules.is_within(after.draws(round), before.draws(round))
  }
}

pub proof fn seeds_in_order_need_no_renumbering(own: Pool, round: Int) {
  require 0 <= round <= own.round_count(), own.members == rules.everyone(own.members.size)
  claim own.draws(round) == own.draws_by_seeds(round)

  seating.every_draw_is_seated(own.bracket.setup.schedule, own.bracket.results, round)
  unfold own.draws(round)
}

pub proof fn a_draw_has_a_start(own: Pool, round: Int, draw: Draw) {
  require 0 <= round <= own.round_count(), own.draws(round).has(draw)

  spec schedule = own.bracket.setup.schedule
  claim any start in schedule.starts {
    every team in draw {
      any line in 0..start.size { own.members[start[line]] == team }
    }
  }

  seating.every_draw_has_a_start(schedule, own.bracket.results, round)
  unfold own.draws(round)
  if own.draws(round).find(draw) is some(at) {
    spec by_seeds = own.draws_by_seeds(round)[at]
    prove every start in schedule.starts {
      if every seed in by_seeds { start.has(seed) } {
        every team in draw {
          any line in 0..start.size { own.members[start[line]] == team }
        }
      }
    }
  }
}

pub proof fn renumbering_keeps_verdicts(own: Pool, round: Int, a: Int, b: Int) {
  require 0 <= round <= own.round_count(), 0 <= a < own.members.size, 0 <= b < own.members.size

  spec (shape, members) = (own.shape(round), own.members)
  spec (draws, by_seeds) = (own.draws(round), own.draws_by_seeds(round))
  claim verdict_on(:matchup(members[a], members[b]), shape, draws)
    == verdict_on(:matchup(a, b), shape, by_seeds)
  claim verdict_on(:bye(members[a]), shape, draws) == verdict_on(:bye(a), shape, by_seeds)

  seating.every_draw_is_seated(own.bracket.setup.schedule, own.bracket.results, round)
  unfold own.draws(round)
  prove every at in 0..draws.size {
    rules.happens(:matchup(members[a], members[b]), shape, draws[at])
        == rules.happens(:matchup(a, b), shape, by_seeds[at])
      and rules.happens(:bye(members[a]), shape, draws[at])
        == rules.happens(:bye(a), shape, by_seeds[at])
  } by {
    prove by_seeds.has(by_seeds[at]) and draws[at].size == shape.entrants()
    prove every seat in 0..shape.entrants() {
      (draws[at][seat] == members[a]) == (by_seeds[at][seat] == a)
        and (draws[at][seat] == members[b]) == (by_seeds[at][seat] == b)
    }
  }
}
