import random
import ./plain
import ./samples { AnyTeams, FewTeams, draws_of, is_close, stages_of }

fn expect_plain_outcomes(playoff: plain.Playoff) {
  histories = playoff.histories()
  stages = stages_of(playoff)
  expect stages.size == playoff.rounds.size + 1
  for round, stage in stages {
    var expected = Map<List<Int>, F64>()
    for history in histories {
      expected.get_or_insert(history.draws[round].teams(), 0.0) += history.chance
    }

    expect draws_of(stage).sorted() == expected.keys().sorted()
    for position, draw in draws_of(stage) {
      expect is_close(stage.chances[position], expected.get(draw) else -1.0)
    }
  }
}

test "the draws and their chances are the plain version's" (teams: FewTeams, seed: u64) {
  expect_plain_outcomes(samples.playoff_under_way(teams, seed))
}

test "sixteen teams with no results have the plain version's draws and chances" {
  set_time_limit(120s)
  var rng = random.new(16)
  rounds = [false, true, false, true].map(is_reseeded => plain.Round { byes: 0, is_reseeded })
  chances = samples.any_chances(16, edit rng)
  expect_plain_outcomes(plain.Playoff { rounds, chances, results: [] })
}

fn expect_plain_stages(playoff: plain.Playoff) {
  samples.expect_plain_stages(stages_of(playoff), playoff)
}

test "the order of the draws, and every bit of their chances, are the plain version's" (
  teams: AnyTeams,
  seed: u64,
) {
  expect_plain_stages(samples.playoff_under_way(teams, seed))
}

test "the draws are the plain version's in every bit, whichever of four rounds are reseeded" {
  set_time_limit(120s)
  teams = each(13, 16)
  reseeds = each(0..8)
  rounds = List.filled_by(4, round => plain.Round {
    byes: if round == 0 { 16 - teams } else { 0 },
    is_reseeded: (((reseeds << 1) >> round) & 1) == 1,
  })

  var rng = random.new(u64(reseeds))
  chances = samples.any_chances(teams, edit rng)
  expect_plain_stages(plain.Playoff { rounds, chances, results: [] })
}

test "each round's chances add up to one" (teams: AnyTeams, seed: u64) {
  samples.expect_each_to_add_up_to_one(stages_of(samples.playoff_under_way(teams, seed)))
}

test "every survivor has exactly one seat, and nobody who's out has one" (
  teams: AnyTeams,
  seed: u64,
) {
  playoff = samples.playoff_under_way(teams, seed)
  var out = List<Int>()
  for stage in stages_of(playoff) {
    for seated in draws_of(stage) {
      expect seated.size == stage.shape.entrants() and Set.of(seated).size == seated.size
      expect seated.all(team => team < teams and not out.has(team))
    }

    // A game that has a result is in every draw of its round.
    for at in 0..stage.shape.games {
      Game { host, visitor } = stage.game(0, at)
      if playoff.results.has((Int(host), Int(visitor))) { out.push(visitor) }
      if playoff.results.has((Int(visitor), Int(host))) { out.push(host) }
    }
  }

  expect out.size == playoff.results.size
}

test "win chances don't change which draws are listed" (teams: AnyTeams, seed: u64) {
  playoff = samples.playoff_under_way(teams, seed)
  tossups = plain.Playoff { ..playoff, chances: List.filled(teams, List.filled(teams, 0.5)) }
  expect stages_of(playoff).map(stage => draws_of(stage))
    == stages_of(tossups).map(stage => draws_of(stage))
}
