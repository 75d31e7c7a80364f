// Lemmas that tie one lane of the quarterfinals' code to the rules.
part of quarterfinals

spec fn lane(lines: Lines, k: Int) -> List<Team> {
  require 0 <= k < lanes

  [lines[0][k], lines[1][k], lines[2][k], lines[3][k]]
}

pub proof fn the_winners_survive(shape: Shape, draw: [Team], teams: Teams, ending: Int) {
  require shape.byes == 0, shape.games == 4, draw.size == 8, 0 <= ending < lanes
  require every k in 0..8 { teams[k] == draw[k] }
  claim rules.survivors(shape, draw, ending) == four_winners(teams, ending)
}

spec fn copies_among(four: [Team], team: Team) -> Int {
  require four.size == 4

  Int(four[0] == team) + Int(four[1] == team) + Int(four[2] == team) + Int(four[3] == team)
}

proof fn four_have_one_order(teams: [Team], seeds: [Team]) {
  require teams.size == 4, seeds.size == 4, seeds[0] <= seeds[1] <= seeds[2] <= seeds[3]
  require every team: Team { copies_among(teams, team) == copies_among(seeds, team) }
  claim teams.sorted() == seeds

  prove teams == [teams[0], teams[1], teams[2], teams[3]]
  prove seeds == [seeds[0], seeds[1], seeds[2], seeds[3]]
  prove every team: Team { teams.count_of(team) == copies_among(teams, team) }
  prove every team: Team { seeds.count_of(team) == copies_among(seeds, team) }
  prove is_permutation(teams, seeds)
}

proof fn a_lane_follows_the_rules(next: Shape, winners: [Team], fixed: [Team], seeds: [Team]) {
  require next.byes == 0, next.games == 2, winners.size == 4, fixed.size == 4, seeds.size == 4
  require fixed[0] == min(winners[0], winners[3]), fixed[1] == max(winners[0], winners[3])
  require fixed[2] == min(winners[1], winners[2]), fixed[3] == max(winners[1], winners[2])
  require seeds[0] <= seeds[1] <= seeds[2] <= seeds[3]
  require every team: Team { copies_among(fixed, team) == copies_among(seeds, team) }

  spec reseeded = [seeds[0], seeds[3], seeds[1], seeds[2]]
  claim rules.drawn(next, winners) == if next.is_reseeded { reseeded[..] } else { fixed }
  claim fixed.sorted() == seeds and reseeded.sorted() == seeds

  four_have_one_order(winners, seeds)
  four_have_one_order(fixed, seeds)
  four_have_one_order(reseeded, seeds)
}

proof fn each_set_has_its_own_number(a: [Team], b: [Team]) {
  require a.size == 4, a[0] < a[1] < a[2] < a[3], b.size == 4, b[0] < b[1] < b[2] < b[3]
  require number(a[0], a[1], a[2], a[3]) == number(b[0], b[1], b[2], b[3])
  claim a == b

  // The sets whose worst team is y all have numbers below those whose worst is x. So the worst
  // teams are the same, and then so are the next worst.
  prove every x in 1..lanes, y in 0..x { fours[y] + threes[y] <= fours[x] }
  prove a[3] == b[3]
  prove a[2] == b[2]
  prove a[1] == b[1]
}

pub proof fn numbers_tell_sets_apart(a: [Team], b: [Team]) {
  require a.size == 4, b.size == 4, rules.has_no_repeats(a), rules.has_no_repeats(b)
  require number_of(a) == number_of(b)
  claim is_permutation(a, b)

  each_set_has_its_own_number(a.sorted(), b.sorted())
}
