import random
import ./plain
import ./samples { FewTeams, is_close, stages_of }

const own_cities: [Venue; 16] = [0, 1, 2, 3, 4, 5, 6, 7, 8, 9, 10, 11, 12, 13, 14, 15]

fn expect_same(found: Odds, expected: plain.Odds) {
  expect found.verdict.name == expected.verdict
  expect is_close(found.chance, expected.chance)
}

test "matchups and byes have the plain version's odds" (teams: FewTeams, seed: u64) {
  playoff = samples.playoff_under_way(teams, seed)
  histories = playoff.histories()
  for round, stage in stages_of(playoff) {
    matchups = of_games(stage, own_cities)
    byes = of_byes(stage)
    for a in 0..teams {
      expect_same(byes[a], plain.odds(histories, round, draw => draw.byes.has(a)))
      for b in 0..teams {
        expect_same(
          matchups.matchup(u8(a), u8(b)),
          plain.odds(histories, round, draw => draw.games.has((a, b))),
        )
      }
    }
  }
}

type FewVenues = Int where 0 <= it < 3

test "venues that teams share have the plain version's odds" (
  teams: FewTeams,
  seed: u64,
  homes: [FewVenues; 16],
) {
  var venues: [Venue; 16] = [0; 16]
  for team, home in homes { venues[team] = u8(home) }

  playoff = samples.playoff_under_way(teams, seed)
  histories = playoff.histories()
  for round, stage in stages_of(playoff) {
    hosting = of_games(stage, venues)
    for venue in 0..3 {
      for n in 0..8 {
        expected = plain.odds(histories, round, draw => {
          draw.games.count(((host, _)) => homes[host] == venue) > n
        })

        expect_same(hosting.hosting(u8(venue), n + 1), expected)
      }
    }
  }
}

// Four teams, of which the better seed always wins.
fn one_sided(results: List<(Int, Int)>) -> plain.Playoff {
  round = plain.Round { byes: 0, is_reseeded: true }
  chances = List.filled_by(4, a => List.filled_by(4, b => if a < b { 1.0 } else { 0.0 }))
  plain.Playoff { rounds: [round, round], chances, results }
}

test "win chances of 0 and 1 settle nothing" {
  final = of_games(stages_of(one_sided([]))[1], own_cities)
  expect final.matchup(0, 1) == Odds { verdict: :possible, chance: 1.0 }
  expect final.matchup(2, 3) == Odds { verdict: :possible, chance: 0.0 }
  expect final.matchup(0, 3) == Odds { verdict: :impossible, chance: 0.0 }
}

test "a result counts even if it was given no chance" {
  final = of_games(stages_of(one_sided([(3, 0), (2, 1)]))[1], own_cities)
  expect final.matchup(2, 3) == Odds { verdict: :certain, chance: 1.0 }
}

test "a venue can be certain when none of its matchups is" {
  final = of_games(stages_of(one_sided([(0, 3)]))[1], own_cities)
  expect final.matchup(0, 1).verdict == :possible
  expect final.hosting(0, 1).verdict == :certain
}

test "one venue can have all eight games" {
  rounds = List.filled(4, plain.Round { byes: 0, is_reseeded: true })
  chances = List.filled(16, List.filled(16, 0.5))
  first = stages_of(plain.Playoff { rounds, chances, results: [] })[0]
  venue = each(u8(0), u8(15))
  expect of_games(first, [venue; 16]).hosting(venue, each(1..=8))
    == Odds { verdict: :certain, chance: 1.0 }
}

type HalfField = Int where 2 <= it <= 6

test "side by side, two brackets keep their own odds and add up a venue's games" (
  teams: HalfField,
  seed: u64,
  homes: [FewVenues; 16],
) {
  var venues: [Venue; 16] = [0; 16], rng = random.new(seed)
  for team, home in homes { venues[team] = u8(home) }

  east = samples.playoff_under_way(teams, seed)
  var west = plain.Playoff { ..east, chances: samples.any_chances(teams, edit rng), results: [] }
  west.results = samples.any_history(west, edit rng).first_items(rng.below(teams))
  (east_histories, west_histories) = (east.histories(), west.histories())
  members = List.filled_by(teams, team => Team(teams + team))
  for round, first in stages_of(east) {
    second = stages_of(west)[round].renumbered(members)
    games = of_games_across([first, second], venues)
    byes = of_byes_across([first, second])
    for a in 0..u8(2 * teams) {
      own = if a < teams { first } else { second }
      own_games = of_games(own, venues)
      expect byes[a] == of_byes(own)[a]
      for b in 0..u8(2 * teams) { expect games.matchup(a, b) == own_games.matchup(a, b) }
    }

    both = east_histories.flat_map(one => west_histories.map(other => {
      moved = other.draws[round].games.map(((a, b)) => (teams + a, teams + b))
      draw = plain.Draw { byes: [], games: one.draws[round].games + moved }
      plain.History { draws: [draw], chance: one.chance * other.chance }
    }))

    for venue in 0..3 {
      for n in 0..8 {
        expected =
          plain.odds(both, 0, draw => { draw.games.count(((host, _)) => homes[host] == venue) > n })

        expect_same(games.hosting(u8(venue), n + 1), expected)
      }
    }
  }
}
