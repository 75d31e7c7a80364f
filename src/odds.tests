import ./plain
import ./samples { FewTeams, is_close, stages_of }

fn expect_same(found: Odds, expected: plain.Odds) {
  expect found.verdict.name == expected.verdict
  expect is_close(found.chance, expected.chance)
}

test "matchups and byes have the plain version's odds" (teams: FewTeams, seed: u64) {
  playoff = samples.playoff_under_way(teams, seed)
  histories = playoff.histories()
  for round, stage in stages_of(playoff) {
    matchups = of_matchups(stage)
    byes = of_byes(stage)
    for a in 0..teams {
      expect_same(byes[a], plain.odds(histories, round, draw => draw.byes.has(a)))
      for b in 0..teams {
        expect_same(matchups[a][b], plain.odds(histories, round, draw => draw.games.has((a, b))))
      }
    }
  }
}

type FewVenues = Int where 0 <= it < 3

test "so do venues that teams share" (teams: FewTeams, seed: u64, homes: [FewVenues; 16]) {
  var venues: [Venue; 16] = [0; 16]
  for team, home in homes { venues[team] = home }

  playoff = samples.playoff_under_way(teams, seed)
  histories = playoff.histories()
  for round, stage in stages_of(playoff) {
    hosting = of_venues(stage, venues)
    for venue in 0..3 {
      for n in 0..8 {
        expected = plain.odds(histories, round, draw => {
          draw.games.count(((host, _)) => homes[host] == venue) > n
        })

        expect_same(hosting[venue][n], expected)
      }
    }
  }
}

// Four teams, of which the better seed always wins.
fn one_sided(results: List<(Int, Int)>) -> plain.Playoff {
  round = plain.Round { byes: 0, is_reseeded: true }
  chances = List.filled_by(4, a => List.filled_by(4, b => if a < b { 1.0 } else { 0.0 }))
  plain.Playoff { rounds: [round, round], chances, results }
}

test "win chances of 0 and 1 settle nothing" {
  final = of_matchups(stages_of(one_sided([]))[1])
  expect final[0][1] == Odds { verdict: :possible, chance: 1.0 }
  expect final[2][3] == Odds { verdict: :possible, chance: 0.0 }
  expect final[0][3] == Odds { verdict: :impossible, chance: 0.0 }
}

test "a result counts even if it was given no chance" {
  final = of_matchups(stages_of(one_sided([(3, 0), (2, 1)]))[1])
  expect final[2][3] == Odds { verdict: :certain, chance: 1.0 }
}

test "a venue can be certain when none of its matchups is" {
  stage = stages_of(one_sided([(0, 3)]))[1]
  expect of_matchups(stage)[0][1].verdict == :possible
  expect of_venues(stage, [0, 1, 2, 3, 0, 0, 0, 0, 0, 0, 0, 0, 0, 0, 0, 0])[0][0].verdict
    == :certain
}
