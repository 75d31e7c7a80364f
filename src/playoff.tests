import random
import ./plain
import ./samples { FewTeams, is_close, win_of }

fn eight_teams(is_reseeded: Bool) -> Playoff {
  rounds = List.filled(3, plain.Round { byes: 0, is_reseeded })
  chances = List.filled(8, List.filled(8, 0.5))
  samples.unplayed(plain.Playoff { rounds, chances, results: [] })
}

test "half of a fixed bracket can run ahead of the other, but not if it's reseeded" {
  wins = [win_of(0, 7), win_of(3, 4), win_of(3, 0)]
  var fixed = eight_teams(false), reseeded = eight_teams(true)
  expect fixed.enter_all(wins).is_empty()
  expect reseeded.enter_all(wins) == [Refused { win: win_of(3, 0), refusal: :unsettled }]
}

test "results may be in any order" (teams: FewTeams, seed: u64) {
  sample = samples.playoff_under_way(teams, seed)
  var wins = sample.results.map(((winner, loser)) => win_of(winner, loser))
  var rng = random.new(seed), under_way = samples.unplayed(sample)
  rng.shuffle(edit wins)
  expect under_way.enter_all(wins).is_empty()
  expect under_way.finals.bracket.results == samples.results(sample)
  expect under_way.finals.bracket.stages == samples.stages_of(sample)
}

// Any draw of one bracket goes with any draw of the next.
fn combined(stages: [Stage]) -> plain.Stage {
  var found = Map.of_pairs([(plain.Draw { byes: [], games: [] }, 1.0)])
  for stage in stages {
    var longer = plain.Stage()
    for so_far, chance in found {
      for position, teams in samples.draws_of(stage) {
        games = teams[stage.shape.byes..].chunks(2).map(pair => (pair[0], pair[1]))
        draw = plain.Draw {
          byes: so_far.byes + teams[..stage.shape.byes],
          games: so_far.games + games,
        }

        longer[draw] = chance * stage.chances[position]
      }
    }

    found = longer
  }

  found
}

fn expect_plain_draws(under_way: Playoff, sample: plain.Playoff) {
  for round, expected in sample.stages() {
    found = combined(under_way.stages_in(round))
    expect found.size == expected.size
    for draw, chance in expected { expect is_close(found.get(draw) else -1.0, chance) }
  }
}

// Tries every result, and then enters any one that's news, until there's a champion. So conferences
// run ahead of each other, and champions may play while other conferences are undecided.
test "conferences have the plain version's draws, chances and refusals" (seed: u64) {
  set_time_limit(120s)
  var rng = random.new(seed)
  var sample = samples.any_conferences(edit rng)
  var under_way = samples.unplayed(sample)
  loop {
    expect_plain_draws(under_way, sample)
    var news = List<(Int, Int)>()
    for winner, row in samples.plain_refusals(sample) {
      for loser, expected in row {
        win = win_of(winner, loser)
        expect under_way.has(win) == sample.results.has((winner, loser))
        if expected is none {
          if not under_way.has(win) { news.push((winner, loser)) }
          continue
        }

        var found: Refusal? = none
        under_way.enter(win) catch refusal { found = refusal }
        expect found == expected
      }
    }

    (winner, loser) = rng.choice(news) else break
    sample.results.push((winner, loser))
    under_way.enter(win_of(winner, loser))
  }

  expect sample.results.size == sample.chances.size - 1
}

test "results in conferences may be in any order" (seed: u64) {
  var rng = random.new(seed)
  var sample = samples.any_conferences(edit rng)
  sample.results = samples.any_history(sample, edit rng).first_items(rng.below(16))
  var wins = sample.results.map(((winner, loser)) => win_of(winner, loser))
  var under_way = samples.unplayed(sample)
  rng.shuffle(edit wins)
  expect under_way.enter_all(wins).is_empty()
  expect_plain_draws(under_way, sample)
}

test "two champions may play while other conferences are undecided" {
  rounds = List.filled(3, plain.Round { byes: 0, is_reseeded: false })
  chances = List.filled(8, List.filled(8, 0.5))
  var under_way = samples.unplayed(plain.Playoff { rounds, chances, results: [], conferences: 4 })
  under_way.enter(win_of(1, 0))
  expect under_way.enter(win_of(6, 1)) fails :unsettled
  under_way.enter(win_of(6, 7))
  under_way.enter(win_of(6, 1))
  under_way.enter(win_of(2, 3))
  expect under_way.has(win_of(6, 1)) and under_way.round_of(win_of(6, 1)) == 1
  expect under_way.enter(win_of(1, 6)) fails :reversed
  expect under_way.enter(win_of(1, 2)) fails :impossible
}

test "a result can be taken back, unless another's game would no longer be certain" {
  var under_way = eight_teams(false)
  wins = [win_of(0, 7), win_of(3, 4), win_of(3, 0), win_of(1, 6)]
  expect under_way.enter_all(wins).is_empty()
  expect under_way.undo(win_of(7, 0)) fails :no_such_result
  expect under_way.undo(win_of(0, 7)) fails :needed_by([Win { winner: 3, loser: 0 }])
  under_way.undo(win_of(1, 6))
  expect under_way.undo(win_of(1, 6)) fails :no_such_result
  under_way.enter(win_of(6, 1))
  expect under_way.has(win_of(3, 0))
}

test "with reseeding, a result may be needed by a game that neither of its teams is in" {
  var under_way = eight_teams(true)
  wins = [win_of(0, 7), win_of(1, 6), win_of(2, 5), win_of(3, 4), win_of(1, 2)]
  expect under_way.enter_all(wins).is_empty()
  expect under_way.undo(win_of(0, 7)) fails :needed_by([Win { winner: 1, loser: 2 }])

  // Seeds 2 and 3 meet whoever wins this one.
  under_way.undo(win_of(3, 4))
  expect under_way.has(win_of(1, 2))
}

fn playoff_with(sample: plain.Playoff) -> Playoff {
  var under_way = samples.unplayed(sample)
  for (winner, loser) in sample.results { under_way.enter(win_of(winner, loser)) }
  under_way
}

// Tries to take back each result. Where that's refused, it takes back those that were named, in
// their order, and then has to succeed. What's left is compared in every bit.
fn expect_undone_as_if_never_entered(sample: plain.Playoff) {
  before = playoff_with(sample)
  for game in sample.results {
    win = win_of(game.0, game.1)
    var rest = plain.Playoff { ..sample, results: sample.results.filter(other => other != game) }
    stranded = rest.unsettled_results()
    rest.results.retain(other => not stranded.has(other))

    var under_way = copy before, named = List<Win>()
    under_way.undo(win) catch :needed_by(later) { named = later }
    expect Set.of(named) == Set.of(stranded.map(((winner, loser)) => win_of(winner, loser)))
    if not named.is_empty() {
      expect under_way == before
      for each in named + [win] { under_way.undo(each) }
    }

    expect under_way == playoff_with(rest)
  }
}

test "a result that's taken back leaves no trace" (teams: FewTeams, seed: u64) {
  expect_undone_as_if_never_entered(samples.playoff_under_way(teams, seed))
}

test "a result that's taken back in a conference, or between champions, leaves no trace" (
  seed: u64,
) {
  set_time_limit(120s)
  var rng = random.new(seed)
  var sample = samples.any_conferences(edit rng)
  sample.results = samples.any_history(sample, edit rng).first_items(rng.below(20))
  expect_undone_as_if_never_entered(sample)
}
