// Some of a playoff's teams, and the bracket that they play among themselves. The bracket has its
// own seeds for them, so it's just what a file of their own would give. Everything here takes and
// returns the playoff's numbers for teams.
part proofs/pool

import ./bracket { Bracket, Refusal, Setup, Win }
import ./outcomes { Schedule, Stage, Start, WinChances }
import ./pairing { Shape, Team, max_teams }
import ./proofs/entered
import ./proofs/seating
import ./rules { Draw, verdict_on }

// The team that has each seed.
pub type Members = List<Team> where every a in 0..it.size, b in 0..a { it[a] != it[b] }

pub type Pool {
  pub readonly members: Members,
  seeds: [Team?; max_teams],
  pub readonly bracket: Bracket,
}
  claim @members.size == @bracket.setup.schedule.teams
  claim every seed, team in @members { @seeds[team] == seed }
  claim every team, seed in @seeds { seed is none or @members.has(u8(team)) }

pub fn Pool.new(take members: Members, take setup: Setup) -> Pool {
  require members.size == setup.schedule.teams
  claim result.members == old members and identical(result.bracket.setup, old setup)
  claim every winner in result.bracket.results { winner is none }

  var seeds: [Team?; max_teams] = [none; max_teams]
  for seed, team in members { seeds[team] = u8(seed) }
  Pool { members, seeds, bracket: Bracket(setup) }
}

// Picks the members' win chances out of the playoff's.
pub fn chances_among(members: Members, chances: WinChances) -> WinChances {
  var own: WinChances = [[0.0; max_teams]; max_teams]
  for a, winner in members {
    for b, loser in members { own[a][b] = chances[winner][loser] }
  }

  own
}

// A team's seed here, less one.
pub inline fn Pool.seed_of(self, team: Team) -> Team? { @seeds[team] }

// The same result by the teams' seeds, if they're both members.
pub inline fn Pool.by_seeds(self, win: Win) -> Win? {
  Win { winner: try @seeds[win.winner], loser: try @seeds[win.loser] }
}

pub fn Pool.round_count(self) -> Size { @bracket.setup.schedule.rounds.size }

// Whether all the members start, each on the line of its seed, and these are the rounds.
pub spec fn Pool.is_seeded_for(self, rounds: [Shape]) -> Bool {
  schedule = @bracket.setup.schedule
  schedule.starts == [rules.everyone(schedule.teams)] and schedule.rounds == rounds
}

pub spec fn Pool.shape(self, round: Int) -> Shape { rules.shape_of(@bracket.setup.schedule, round) }

// Every draw that a round can have, by the rules and the results.
pub spec fn Pool.draws_by_seeds(self, round: Int) -> List<Draw> {
  rules.possible_draws(@bracket.setup.schedule, @bracket.results, round)
}

pub spec fn Pool.draws(self, round: Int) -> List<Draw> {
  opaque

  rules.renumbered(@draws_by_seeds(round), @members)
}

// The title's draws, each of which has just a team that can still win.
pub spec fn Pool.champions(self) -> List<Draw> { @draws(@round_count()) }

pub fn Pool.stage(self, round: Size) -> Stage {
  require round <= @round_count()
  claim result.shape == @shape(round) and rules.are_same(result.draws(), @draws(round))

  spec listed = @bracket.stages[round].draws()
  proof renumbering_keeps_draws_within(listed, @draws_by_seeds(round), @members)
  @bracket.stages[round].renumbered(@members)
}

pub inline fn Pool.has(self, win: Win) -> Bool { @by_seeds(win) is some(own) and @bracket.has(own) }

// The winner, if these two have played.
pub inline fn Pool.winner_of(self, a: Team, b: Team) -> Team? {
  own = try @by_seeds(Win { winner: a, loser: b })
  if @bracket.has(own) { return a }
  if @bracket.has(Win { winner: own.loser, loser: own.winner }) { b } else { none }
}

pub spec fn Pool.can_take(self, win: Win) -> Bool {
  @by_seeds(win) is some(own) and @bracket.can_take(own)
}

pub spec fn Pool.refusal_of(self, win: Win) -> Refusal {
  own = @by_seeds(win) else return :impossible
  @bracket.refusal_of(own)
}

// Whether the game is in every draw of this round.
pub spec fn Pool.is_sure_in(self, round: Int, win: Win) -> Bool {
  own = @by_seeds(win) else return false
  0 <= round < @round_count()
    and rules.always_meet(@bracket.setup.schedule, @bracket.results, round, own.winner, own.loser)
}

pub fn Pool.round_of(self, win: Win) -> Size {
  claim succeeds == @can_take(win)
  claim if succeeds { @is_sure_in(result, win) }
  claim if fails refusal { refusal == @refusal_of(win) }

  @bracket.round_of(@by_seeds(win) else fail Refusal.impossible)
}

// Whether nothing has changed but the results and the starts.
pub spec fn Pool.has_the_rules_of(self, before: Pool) -> Bool {
  @members == before.members
    and @bracket.setup.schedule.rounds == before.bracket.setup.schedule.rounds
    and identical(@bracket.setup.chances, before.bracket.setup.chances)
}

// Whether nothing has changed but the results.
pub spec fn Pool.has_the_setup_of(self, before: Pool) -> Bool {
  @members == before.members and identical(@bracket.setup, before.bracket.setup)
}

pub fn Pool.enter(edit self, win: Win) {
  claim if fails { identical(self, old self) }
  claim if succeeds {
    every other: Win { @has(other) == (other == win or (old self).has(other)) }
  }

  claim succeeds == (old self).can_take(win)
  claim if fails refusal { refusal == @refusal_of(win) }
  claim @has_the_setup_of(old self)
  claim every team: Team { @seed_of(team) == (old self).seed_of(team) }
  claim rules.is_within(@champions(), (old self).champions())
  claim if succeeds {
    every round in 0..@round_count(), earlier in 0..round + 1 {
      if @is_sure_in(round, win) { rules.are_same((old self).draws(earlier), @draws(earlier)) }
    }
  }

  own = @by_seeds(win) else fail Refusal.impossible
  spec before = self
  @bracket.enter(own)
  proof the_same_draws_stay_within(before, self, @round_count())
  prove every round in 0..@round_count(), earlier in 0..round + 1 {
    if @is_sure_in(round, win) { rules.are_same(before.draws(earlier), @draws(earlier)) }
  } by {
    the_same_draws_stay_within(before, self, earlier)
    the_same_draws_stay_within(self, before, earlier)
  }
}

// The starts are by seeds.
pub fn Pool.narrow(edit self, take starts: List<Start>, take start_chances: List<F64>) {
  proved require every start in starts { @bracket.setup.schedule.starts.has(start) }
  claim @has_the_rules_of(old self) and @bracket.setup.schedule.starts == old starts
  claim every win: Win { @has(win) == (old self).has(win) }

  @bracket.narrow(starts, start_chances)
}
