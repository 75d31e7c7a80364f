import random
import ./plain
import ./samples { FewTeams }

fn win_of(winner: Int, loser: Int) -> Win { Win { winner: u8(winner), loser: u8(loser) } }

fn bracket_of(teams: Int, rounds: List<plain.Round>) -> Bracket {
  chances = List.filled(teams, List.filled(teams, 0.5))
  samples.bracket(plain.Playoff { rounds, chances, results: [] })
}

fn eight_teams(is_reseeded: Bool) -> Playoff {
  Playoff(bracket_of(8, List.filled(3, plain.Round { byes: 0, is_reseeded })))
}

test "a result has to be for a game that's certain" {
  var playoff = eight_teams(true)
  expect playoff.enter(win_of(0, 1)) fails :unsettled
  playoff.enter(win_of(7, 0))
  playoff.enter(win_of(7, 0))
  expect playoff.enter(win_of(0, 7)) fails :reversed
  expect playoff.enter(win_of(0, 1)) fails :impossible
  expect playoff.enter(win_of(1, 0)) fails :impossible
  expect playoff.enter(win_of(2, 2)) fails :impossible
}

test "half of a fixed bracket can run ahead of the other, but not if it's reseeded" {
  wins = [win_of(0, 7), win_of(3, 4), win_of(3, 0)]
  var fixed = eight_teams(false), reseeded = eight_teams(true)
  expect fixed.enter_all(wins).is_empty()
  expect reseeded.enter_all(wins) == [Refused { win: win_of(3, 0), refusal: :unsettled }]
}

test "results may be in any order" (teams: FewTeams, seed: u64) {
  sample = samples.playoff_under_way(teams, seed)
  var wins = sample.results.map(((winner, loser)) => win_of(winner, loser))
  var rng = random.new(seed), playoff = Playoff(samples.bracket(sample))
  rng.shuffle(edit wins)
  expect playoff.enter_all(wins).is_empty()
  expect playoff.results == samples.results(sample)
  expect playoff.stages == samples.stages_of(sample)
}

fn plain_refusal(sample: plain.Playoff, winner: Int, loser: Int) -> Refusal? {
  if sample.results.has((loser, winner)) { return :reversed }

  histories = sample.histories()
  var refusal = Refusal.impossible
  for round in 0..sample.rounds.size {
    meeting = plain.odds(histories, round, draw => {
      draw.games.has((winner, loser)) or draw.games.has((loser, winner))
    })

    if meeting.verdict == "certain" { return none }
    if meeting.verdict == "possible" { refusal = :unsettled }
  }

  refusal
}

type TinyField = Int where 2 <= it <= 6

test "any results are taken or refused as in the plain version" (teams: TinyField, seed: u64) {
  var rng = random.new(seed)
  var sample = samples.any_playoff(teams, edit rng)
  var playoff = Playoff(samples.bracket(sample))
  for _ in 0..40 {
    (winner, loser) = (rng.below(teams), rng.below(teams))
    var found: Refusal? = none
    playoff.enter(win_of(winner, loser)) catch refusal { found = refusal }
    expect found == plain_refusal(sample, winner, loser)
    if found is none { sample.results.push((winner, loser)) }
    expect playoff.stages == samples.stages_of(sample)
  }
}
