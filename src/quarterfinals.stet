// Squeezes, sorts and pairs all sixteen endings of four games at once. Most of a large bracket's
// draws are made here.
//
// Elsewhere a row is one lineup. Here a row is one line of the bracket, with an ending in each
// lane, so a whole layer of a sorting network is a minimum and a maximum. Lane k has the ending
// whose upsets are the bits of k.
part proofs/quarterfinals

import ./pairing { Shape, Team }
import ./rows { lanes }
import ./rules { Draw }

pub type Teams = [Team; lanes]

// The four teams that are left after each ending.
pub type Lines = [Teams; 4]

inline fn winners(draw: Teams, game: u8) -> Teams {
  require game < 4
  claim every k in 0..lanes { result[k] == winner(draw, game, k) }

  var line: Teams = [0; lanes]
  for k in 0..lanes { line[k] = draw[2 * game + ((u8(k) >> game) & 1)] }
  line
}

inline fn in_order(a: Teams, b: Teams) -> (Teams, Teams) {
  claim every k in 0..lanes {
    result.0[k] == min(a[k], b[k]) and result.1[k] == max(a[k], b[k])
  }

  var better: Teams = [0; lanes], worse: Teams = [0; lanes]
  for k in 0..lanes { (better[k], worse[k]) = (min(a[k], b[k]), max(a[k], b[k])) }
  (better, worse)
}

spec fn winner(draw: Teams, game: Int, upsets: Int) -> Team {
  require 0 <= game < 4, 0 <= upsets < lanes

  if (upsets & (1 << game)) == 0 { draw[2 * game] } else { draw[2 * game + 1] }
}

pub spec fn four_winners(draw: Teams, upsets: Int) -> List<Team> {
  require 0 <= upsets < lanes

  [
    winner(draw, 0, upsets),
    winner(draw, 1, upsets),
    winner(draw, 2, upsets),
    winner(draw, 3, upsets),
  ]
}

// Squeezes out the losers, and seats the top line with the bottom one, as a fixed bracket does.
inline fn fixed_draws(draw: Teams) -> Lines {
  claim every k in 0..lanes {
    result[0][k] == min(winner(draw, 0, k), winner(draw, 3, k))
      and result[1][k] == max(winner(draw, 0, k), winner(draw, 3, k))
      and result[2][k] == min(winner(draw, 1, k), winner(draw, 2, k))
      and result[3][k] == max(winner(draw, 1, k), winner(draw, 2, k))
  }

  (outer_host, outer_visitor) = in_order(winners(draw, 0), winners(draw, 3))
  (inner_host, inner_visitor) = in_order(winners(draw, 1), winners(draw, 2))
  [outer_host, outer_visitor, inner_host, inner_visitor]
}

spec fn copies(lines: Lines, k: Int, team: Team) -> Int {
  require 0 <= k < lanes

  Int(lines[0][k] == team)
    + Int(lines[1][k] == team)
    + Int(lines[2][k] == team)
    + Int(lines[3][k] == team)
}

// Choosing those hosts was the first layer of a sorting network, and these are the other two.
inline fn sorted(fixed: Lines) -> Lines {
  // Each ending's teams are in order, and none is lost or doubled.
  claim every k in 0..lanes {
    if fixed[0][k] <= fixed[1][k] and fixed[2][k] <= fixed[3][k] {
      result[0][k] <= result[1][k] <= result[2][k] <= result[3][k]
    }
  }

  claim every k in 0..lanes, team: Team { copies(result, k, team) == copies(fixed, k, team) }

  (first, worse_host) = in_order(fixed[0], fixed[2])
  (better_visitor, fourth) = in_order(fixed[1], fixed[3])
  (second, third) = in_order(worse_host, better_visitor)
  [first, second, third, fourth]
}

inline fn reseeded_draws(seeds: Lines) -> Lines { [seeds[0], seeds[3], seeds[1], seeds[2]] }

// How many sets of four there are among sixteen teams.
pub const sets_of_four = 1820

type SetCount = u16 where it < sets_of_four

// How many sets of this size there are among the teams that are better than each one.
fn sets_above(size: Int) -> [SetCount; lanes] {
  var sets: [SetCount; lanes] = [1; lanes]
  for team in 0..lanes {
    for chosen in 0..size {
      sets[team] = u16(Int(sets[team]) * (team - chosen) / (chosen + 1))
    }
  }

  sets
}

const twos = sets_above(2)
const threes = sets_above(3)
const fours = sets_above(4)

// Gives each set of four teams a number of its own, below `sets_of_four`, by counting the sets that
// come before it.
inline fn numbers(seeds: Lines) -> [u16; lanes] {
  claim every k in 0..lanes {
    result[k] == number(seeds[0][k], seeds[1][k], seeds[2][k], seeds[3][k])
  }

  var found = [u16(0); lanes]
  for k in 0..lanes {
    found[k] = u16(seeds[0][k]) + twos[seeds[1][k]] + threes[seeds[2][k]] + fours[seeds[3][k]]
  }

  found
}

spec fn number(first: Team, second: Team, third: Team, fourth: Team) -> Int {
  Int(first) + twos[second] + threes[third] + fours[fourth]
}

// The number of a draw's set of teams.
pub spec fn number_of(draw: [Team]) -> Int {
  opaque

  if draw.size != 4 { return 0 }
  seeds = draw.sorted()
  number(seeds[0], seeds[1], seeds[2], seeds[3])
}

// The semifinals' draw after each ending, and the number of its set of teams.
pub data Endings { seats: [Team; 4 * lanes], numbers: [u16; lanes] }

pub spec fn Endings.draw(self, ending: Int) -> Draw {
  require 0 <= ending < lanes

  [@seats[4 * ending], @seats[4 * ending + 1], @seats[4 * ending + 2], @seats[4 * ending + 3]]
}

// Only the first eight teams count.
pub inline fn endings(teams: Teams, is_reseeded: Bool) -> Endings {
  spec next = Shape { byes: 0, games: 2, is_reseeded }
  claim every k in 0..lanes { result.draw(k) == rules.drawn(next, four_winners(teams, k)) }
  claim every k in 0..lanes { result.numbers[k] == number_of(result.draw(k)) }

  fixed = fixed_draws(teams)
  seeds = sorted(fixed)
  lines = if is_reseeded { reseeded_draws(seeds) } else { fixed }
  var seats: [Team; 4 * lanes] = [0; 4 * lanes]
  for k in 0..lanes {
    for line in 0..4 { seats[4 * k + line] = lines[line][k] }
  }

  found = Endings { seats, numbers: numbers(seeds) }
  prove every k in 0..lanes {
    lane(lines, k) == rules.drawn(next, four_winners(teams, k))
      and lane(lines, k).sorted() == lane(seeds, k)
  } by {
    a_lane_follows_the_rules(next, four_winners(teams, k), lane(fixed, k), lane(seeds, k))
  }

  found
}
