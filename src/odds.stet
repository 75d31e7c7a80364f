// Adds up a round's outcomes into the odds of each matchup, bye and venue.
part proofs/odds

import masks
import ./outcomes { Stage }
import ./pairing { GameCount, Shape, Team, TeamCount, max_teams }
import ./proofs/across
import ./rows { Lane, Row, lanes }
import ./rules { Draw, games_in, verdict_across, verdict_on }

pub type Verdict = impossible | possible | certain

// The verdict never comes from the chance. Something that's possible may have a chance of 0 or 1.
pub data Odds { verdict: Verdict, chance: F64 }

pub const never_happens = Odds { verdict: :impossible, chance: 0.0 }

// One of the teams' cities.
pub type Venue = Lane

const max_games = max_teams / 2
pub const pairs = max_teams * max_teams

inline fn pair_of(host: Team, visitor: Team) -> u8 { host * max_teams + visitor }

// The odds of a round's matchups, and of how many games each venue has.
pub type GameOdds {
  is_possible: [Bool; pairs] = [false; pairs],
  is_certain: [Bool; pairs] = [false; pairs],
  chances: [F64; pairs] = [0.0; pairs],
  more_than: [[F64; max_games]; lanes] = [[0.0; max_games]; lanes],  // By venue, and then games.
  fewest: Row = [max_games; lanes],  // Each venue's fewest games in any draw.
  pub readonly most: Row = [0; lanes],
}

pub inline fn GameOdds.matchup(self, host: Team, visitor: Team) -> Odds {
  @of_pair(pair_of(host, visitor))
}

pub inline fn GameOdds.of_pair(self, pair: u8) -> Odds {
  if not @is_possible[pair] { return never_happens }
  Odds { verdict: if @is_certain[pair] { :certain } else { :possible }, chance: @chances[pair] }
}

// Bit k is set if the pair `first + k` may meet. Pairs are numbered in the order of seeds.
pub inline fn GameOdds.possible_pairs(self, first: Size) -> u64 {
  require first <= pairs - 64
  claim every k in 0..64 {
    has_bit(result, k) == (@verdict_on_pair(first + k) != :impossible)
  }

  masks.bitmask_x64(k => @is_possible[first + k])
}

pub spec fn GameOdds.verdict_on_pair(self, pair: Int) -> Verdict {
  require 0 <= pair < pairs

  @matchup(u8(pair / max_teams), u8(pair % max_teams)).verdict
}

// The odds that a venue has at least this many games.
pub inline fn GameOdds.hosting(self, venue: Venue, games: Int) -> Odds {
  require 1 <= games <= max_games

  if games > @most[venue] { return never_happens }
  verdict: Verdict = if games <= @fewest[venue] { :certain } else { :possible }
  Odds { verdict, chance: @more_than[venue][games - 1] }
}

// Whether something is certain just if it's in every draw, and impossible just if it's in none.
pub spec fn GameOdds.are_of(self, stage: Stage, venues: [Venue; max_teams]) -> Bool {
  (every a in 0..max_teams, b in 0..max_teams {
    @matchup(u8(a), u8(b)).verdict == verdict_on(:matchup(a, b), stage.shape, stage.draws())
  })
    and every venue in 0..lanes, games in 1..max_games + 1 {
      @fewest[venue] <= @most[venue] <= max_games
        and @hosting(u8(venue), games).verdict
          == verdict_on(:hosting(venue, games, venues), stage.shape, stage.draws())
    }
}

// `venues` says where each team would host.
pub simd fn of_games(stage: Stage, venues: [Venue; max_teams]) -> GameOdds {
  claim result.are_of(stage, venues)
  claim are_extremes(result.fewest, result.most, venues, stage, stage.chances.size)

  // The usual shapes are written out, so that their loops are unrolled.
  var found = GameOdds {}
  match (stage.shape.byes, stage.shape.games) {
    (0, 1) => found.add_draws(stage, 0, 1, venues)
    (0, 2) => found.add_draws(stage, 0, 2, venues)
    (0, 4) => found.add_draws(stage, 0, 4, venues)
    (byes, games) => found.add_draws(stage, byes, games, venues)
  }

  for at in 0..stage.shape.games {
    invariant every a in 0..max_teams, b in 0..max_teams {
      found.is_certain[a * max_teams + b]
        == (stage.meet_early(0, at, a, b)
          and every n in 0..stage.chances.size { stage.meet(n, a, b) })
    }

    game = stage.game(0, at)
    if stage.always_has(game) { found.is_certain[pair_of(game.host, game.visitor)] = true }
  }

  spec draws = stage.draws()
  prove draws.has(draws[0])
  prove every a in 0..max_teams, b in 0..max_teams, n in 0..draws.size {
    stage.meet(n, a, b) == rules.happens(:matchup(a, b), stage.shape, draws[n])
  }

  prove every venue in 0..lanes, games in 1..max_games + 1, n in 0..draws.size {
    rules.happens(:hosting(venue, games, venues), stage.shape, draws[n])
      == (games_at(venue, venues, stage, n) >= games)
  }

  found
}

type ZeroOrOne = u8 where it <= 1

fn one_game_at(venue: Int) -> [ZeroOrOne; lanes] {
  var row: [ZeroOrOne; lanes] = [0; lanes]
  row[venue] = 1
  row
}

const one_game = List.filled_by(lanes, one_game_at)

inline fn GameOdds.add_draws(
  edit self,
  stage: Stage,
  byes: TeamCount,
  games: GameCount,
  venues: [Venue; max_teams],
) {
  require byes == stage.shape.byes, games == stage.shape.games
  proved require are_extremes(@fewest, @most, venues, stage, 0)
  claim are_extremes(@fewest, @most, venues, stage, stage.chances.size)
  claim every a in 0..max_teams, b in 0..max_teams {
    @is_possible[a * max_teams + b]
      == ((old @is_possible)[a * max_teams + b]
        or any n in 0..stage.chances.size { stage.meet(n, a, b) })
  }

  entrants = byes + 2 * games
  all_seats = stage.seats[..stage.chances.size * entrants]
  var fewest = @fewest, most = @most
  for position, chance in stage.chances {
    // What's marked so far is just what the draws so far have.
    invariant every a in 0..max_teams, b in 0..max_teams {
      @is_possible[a * max_teams + b]
        == ((old @is_possible)[a * max_teams + b] or any n in 0..position { stage.meet(n, a, b) })
    }

    invariant are_extremes(fewest, most, venues, stage, position)

    spec before = @is_possible
    spec draw = stage.draws()[position]
    seats = all_seats[position * entrants + byes..][..2 * games]

    // Each venue's games are counted twice: in a row to compare, and in four bits to look up.
    var hosted = [u8(0); lanes], packed: u64 = 0
    for at in 0..games {
      invariant every a in 0..max_teams, b in 0..max_teams {
        @is_possible[a * max_teams + b]
          == (before[a * max_teams + b] or stage.meet_early(position, at, a, b))
      }

      invariant every k in 0..lanes { hosted[k] == games_in(k, venues, stage.shape, draw, at) }

      prove seats[2 * at] == rules.host(stage.shape, draw, at)
      pair = pair_of(seats[2 * at], seats[2 * at + 1])
      @is_possible[pair] = true
      @chances[pair] += chance

      venue = venues[seats[2 * at]]
      @more_than[venue][Int((packed >> (4 * venue)) & 15)] += chance
      packed += u64(1) << (4 * venue)
      for k in 0..lanes { hosted[k] += one_game[venue][k] }
    }

    for k in 0..lanes {
      (fewest[k], most[k]) = (min(fewest[k], hosted[k]), max(most[k], hosted[k]))
    }
  }

  (@fewest, @most) = (fewest, most)
}

// For the title's stage, these are each team's odds of being champion.
pub fn of_byes(stage: Stage) -> [Odds; max_teams] {
  proved require every draw in stage.draws() { rules.has_no_repeats(draw) }
  claim every team, found in result {
    found.verdict == verdict_on(:bye(team), stage.shape, stage.draws())
  }

  var found = [never_happens; max_teams], draws = [0; max_teams]
  for position, chance in stage.chances {
    invariant every team in 0..max_teams { draws[team] == byes_of(team, stage, position) }
    invariant every team in 0..max_teams {
      found[team].verdict == verdict_by_count(draws[team], stage.chances.size)
    }

    spec draw = stage.draws()[position]
    for seat, team in stage.teams(position)[..stage.shape.byes] {
      invariant every other in 0..max_teams {
        draws[other]
          == byes_of(other, stage, position)
            + Int(any earlier in 0..seat { draw[earlier] == other })
      }

      draws[team] += 1
      found[team].verdict = if draws[team] == stage.chances.size { :certain } else { :possible }
      found[team].chance += chance
    }
  }

  found
}

// The odds of something that's in all of a round's draws.
pub fn of_every_draw(stages: [Stage]) -> Odds {
  var product = 1.0
  for stage in stages {
    var total = 0.0
    for chance in stage.chances { total += chance }
    product *= total
  }

  Odds { verdict: :certain, chance: product }
}

// The rest is for brackets that play a round side by side, with a stage for each. A matchup or a
// bye only ever has 0 added to its chance, which stays the same in every bit as its own bracket's.

pub spec fn draws_of(stages: [Stage]) -> List<List<Draw>> { stages.map(stage => stage.draws()) }

pub spec fn are_alike(stages: [Stage]) -> Bool {
  stages.size > 0 and every stage in stages { stage.shape == stages[0].shape }
}

pub spec fn GameOdds.are_across(
  self,
  shape: Shape,
  brackets: [List<Draw>],
  venues: [Venue; max_teams],
) -> Bool {
  (every a in 0..max_teams, b in 0..max_teams {
    @matchup(u8(a), u8(b)).verdict == verdict_across(:matchup(a, b), shape, brackets)
  })
    and every venue in 0..lanes {
      @spans(venue, rules.city_totals(venue, venues, shape, brackets))
    }
}

// Whether a venue's fewest and most games are the least and the greatest of these.
pub spec fn GameOdds.spans(self, venue: Int, totals: [Int]) -> Bool {
  0 <= venue < lanes
    and totals.has(@fewest[venue])
    and totals.has(@most[venue])
    and @most[venue] <= max_games
    and every total in totals { @fewest[venue] <= total <= @most[venue] }
}

pub inline fn of_games_across(stages: [Stage], venues: [Venue; max_teams]) -> GameOdds {
  proved require are_alike(stages)
  claim result.are_across(stages[0].shape, draws_of(stages), venues)

  var found = of_games(stages[0], venues)
  proof one_bracket_is_added_up(found, stages[0], venues)
  for at in 1..stages.size {
    invariant found.are_across(stages[0].shape, draws_of(stages)[..at], venues)

    spec before = found
    own = of_games(stages[at], venues)
    found.add(own)
    proof one_more_bracket_is_added_up(
      before,
      own,
      found,
      draws_of(stages)[..at],
      stages[at],
      venues,
    )
  }

  found
}

fn GameOdds.add(edit self, other: GameOdds) {
  claim @are_the_sum_of(old self, other)

  for pair in 0..pairs {
    @is_certain[pair] = (@is_possible[pair] and @is_certain[pair])
      or (other.is_possible[pair] and other.is_certain[pair])
    @is_possible[pair] = @is_possible[pair] or other.is_possible[pair]
    @chances[pair] += other.chances[pair]
  }

  for venue in 0..lanes {
    if @most[venue] + other.most[venue] > max_games { panic("a round has at most eight games") }
    @fewest[venue] += other.fewest[venue]
    @most[venue] += other.most[venue]
    @more_than[venue] = more_than_together(@more_than[venue], other.more_than[venue])
  }
}

// Each row has the chances that a venue has more than 0, 1, 2… games, and the two are independent.
fn more_than_together(first: [F64; max_games], second: [F64; max_games]) -> [F64; max_games] {
  var together = first
  for games in 0..max_games {
    // Either the first has enough by itself, or it has exactly `own` and the second has the rest.
    for own in 0..games + 1 {
      at_least_own = if own == 0 { 1.0 } else { first[own - 1] }
      together[games] += (at_least_own - first[own]) * second[games - own]
    }
  }

  together
}

pub inline fn of_byes_across(stages: [Stage]) -> [Odds; max_teams] {
  proved require are_alike(stages)
  proved require every stage in stages, draw in stage.draws() { rules.has_no_repeats(draw) }
  claim every team, found in result {
    found.verdict == verdict_across(:bye(team), stages[0].shape, draws_of(stages))
  }

  var found = of_byes(stages[0])
  for at in 1..stages.size {
    invariant every team, so_far in found {
      so_far.verdict == verdict_across(:bye(team), stages[0].shape, draws_of(stages)[..at])
    }

    row = of_byes(stages[at])
    for team, own in row {
      if Int(own.verdict) > Int(found[team].verdict) { found[team].verdict = own.verdict }
      found[team].chance += own.chance
    }
  }

  found
}
