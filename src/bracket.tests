import random
import ./plain
import ./samples { win_of }

fn setup_of(teams: Int, rounds: List<plain.Round>) -> Setup {
  chances = List.filled(teams, List.filled(teams, 0.5))
  samples.setup(plain.Playoff { rounds, chances, results: [] })
}

fn eight_teams(is_reseeded: Bool) -> Bracket {
  Bracket(setup_of(8, List.filled(3, plain.Round { byes: 0, is_reseeded })))
}

test "a result has to be for a game that's certain" {
  var under_way = eight_teams(true)
  expect under_way.enter(win_of(0, 1)) fails :unsettled
  under_way.enter(win_of(7, 0))
  under_way.enter(win_of(7, 0))
  expect under_way.enter(win_of(0, 7)) fails :reversed
  expect under_way.enter(win_of(0, 1)) fails :impossible
  expect under_way.enter(win_of(1, 0)) fails :impossible
  expect under_way.enter(win_of(2, 2)) fails :impossible
}

fn plain_refusal(sample: plain.Playoff, winner: Int, loser: Int) -> Refusal? {
  if sample.results.has((loser, winner)) { return :reversed }

  histories = sample.histories()
  var refusal = Refusal.impossible
  for round in 0..sample.rounds.size {
    meeting = plain.odds(histories, round, draw => {
      draw.games.has((winner, loser)) or draw.games.has((loser, winner))
    })

    if meeting.verdict == "certain" { return none }
    if meeting.verdict == "possible" { refusal = :unsettled }
  }

  refusal
}

type TinyField = Int where 2 <= it <= 6

test "any results are taken or refused as in the plain version" (teams: TinyField, seed: u64) {
  var rng = random.new(seed)
  var sample = samples.any_playoff(teams, edit rng)
  var under_way = Bracket(samples.setup(sample))
  for _ in 0..40 {
    (winner, loser) = (rng.below(teams), rng.below(teams))
    var found: Refusal? = none
    under_way.enter(win_of(winner, loser)) catch refusal { found = refusal }
    expect found == plain_refusal(sample, winner, loser)
    if found is none { sample.results.push((winner, loser)) }
    expect under_way.stages == samples.stages_of(sample)
  }
}

// Tries every result, and then enters any one that's news, until there's a champion. So a game may
// be played as soon as it's certain, even if the round before has games left.
fn expect_plain_refusals(take start: plain.Playoff, edit rng: random.Rng) {
  var sample = start
  var under_way = Bracket(samples.setup(sample))
  loop {
    var news = List<(Int, Int)>()
    for winner, row in samples.plain_refusals(sample) {
      for loser, expected in row {
        var tried = copy under_way, found: Refusal? = none
        tried.enter(win_of(winner, loser)) catch refusal { found = refusal }
        expect found == expected
        if found is none and not sample.results.has((winner, loser)) {
          news.push((winner, loser))
        } else {
          expect tried.results == under_way.results
        }
      }
    }

    (winner, loser) = rng.choice(news) else break
    sample.results.push((winner, loser))
    under_way.enter(win_of(winner, loser))
    samples.expect_plain_stages(under_way.stages, sample)
  }

  expect sample.results.size == sample.chances.size - 1
}

type LargeField = Int where 7 <= it <= 16

test "at each step of a large bracket, every result is taken or refused as in the plain version" (
  teams: LargeField,
  seed: u64,
) {
  set_time_limit(120s)
  var rng = random.new(seed)
  expect_plain_refusals(samples.any_playoff(teams, edit rng), edit rng)
}

test "the quarterfinals' own code gives the plain version's refusals, however it's reseeded" {
  set_time_limit(120s)
  teams = each(12, 16)
  reseeds = each(0..4)
  rounds = List.filled_by(4, round => plain.Round {
    byes: if round == 0 { 16 - teams } else { 0 },
    is_reseeded: (((reseeds << 1) >> round) & 1) == 1,
  })

  var rng = random.new(u64(teams + reseeds))
  chances = samples.any_chances(teams, edit rng)
  expect_plain_refusals(plain.Playoff { rounds, chances, results: [] }, edit rng)
}

// Each line of the bracket is open to two teams.
fn any_starts(lines: Int, edit rng: random.Rng) -> List<(List<Int>, F64)> {
  var teams = List.filled_by(16, team => team)
  rng.shuffle(edit teams)
  List.filled_by(1 << lines, picks => {
    (List.filled_by(lines, line => teams[2 * line + ((picks >> line) & 1)]), rng.float())
  })
}

fn lineups_of(starts: [(List<Int>, F64)]) -> List<Start> {
  starts.map(((lineup, _)) => Start(lineup.map(team => Team(team))))
}

fn expect_stages_from(under_way: Bracket, sample: plain.Playoff, starts: [(List<Int>, F64)]) {
  for round, expected in sample.stages_from(starts) {
    expect samples.draws_of(under_way.stages[round]) == expected.map((draw, _) => draw.teams())
    expect under_way.stages[round].chances == expected.values()
  }
}

type Lines = Int where 2 <= it <= 8

test "a bracket may have many starts, and keeps its results as they go" (lines: Lines, seed: u64) {
  var rng = random.new(seed)
  var sample = samples.any_playoff(lines, edit rng), starts = any_starts(lines, edit rng)
  rounds = samples.schedule(sample).rounds
  sample.chances = samples.any_chances(16, edit rng)
  var under_way = Bracket(Setup {
    schedule: Schedule { teams: 16, starts: lineups_of(starts), rounds },
    start_chances: starts.map(start => start.1),
    chances: samples.chances(sample),
  })

  for line in 0..lines {
    expect_stages_from(under_way, sample, starts)
    qualifier = starts[rng.below(starts.size)].0[line]
    starts.retain(start => start.0[line] == qualifier)
    under_way.narrow(lineups_of(starts), starts.map(start => start.1))

    // Any game that has become certain is played.
    for winner in 0..16 {
      for loser in 0..16 {
        under_way.enter(win_of(winner, loser)) catch _ { continue }
        sample.results.push_unique((winner, loser))
      }
    }
  }

  expect_stages_from(under_way, sample, starts)
  expect not sample.results.is_empty()
}
