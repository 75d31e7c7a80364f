// Squeezes, sorts and pairs all sixteen endings of four games at once. Most of a large bracket's
// draws are made here.
//
// Elsewhere a row is one lineup. Here a row is one line of the bracket, with an ending in each
// lane, so a whole layer of a sorting network is a minimum and a maximum. Lane k has the ending
// whose upsets are the bits of k.
import ./pairing { Team }
import ./rows { lanes }

pub type Teams = [Team; lanes]

// The four teams that are left after each ending.
pub type Lines = [Teams; 4]

inline fn winners(draw: Teams, game: u8) -> Teams {
  require game < 4
  claim every k in 0..lanes { result[k] == winner(draw, game, k) }

  var line: Teams = [0; lanes]
  for k in 0..lanes { line[k] = draw[2 * game + ((u8(k) >> game) & 1)] }
  line
}

inline fn in_order(a: Teams, b: Teams) -> (Teams, Teams) {
  claim every k in 0..lanes {
    result.0[k] == min(a[k], b[k]) and result.1[k] == max(a[k], b[k])
  }

  var better: Teams = [0; lanes], worse: Teams = [0; lanes]
  for k in 0..lanes { (better[k], worse[k]) = (min(a[k], b[k]), max(a[k], b[k])) }
  (better, worse)
}

spec fn winner(draw: Teams, game: Int, upsets: Int) -> Team {
  require 0 <= game < 4, 0 <= upsets < lanes

  if (upsets & (1 << game)) == 0 { draw[2 * game] } else { draw[2 * game + 1] }
}

// Squeezes out the losers, and seats the top line with the bottom one, as a fixed bracket does.
pub inline fn fixed_draws(draw: Teams) -> Lines {
  claim every k in 0..lanes {
    result[0][k] == min(winner(draw, 0, k), winner(draw, 3, k))
      and result[1][k] == max(winner(draw, 0, k), winner(draw, 3, k))
      and result[2][k] == min(winner(draw, 1, k), winner(draw, 2, k))
      and result[3][k] == max(winner(draw, 1, k), winner(draw, 2, k))
  }

  (outer_host, outer_visitor) = in_order(winners(draw, 0), winners(draw, 3))
  (inner_host, inner_visitor) = in_order(winners(draw, 1), winners(draw, 2))
  [outer_host, outer_visitor, inner_host, inner_visitor]
}

spec fn copies(lines: Lines, k: Int, team: Team) -> Int {
  require 0 <= k < lanes

  Int(lines[0][k] == team)
    + Int(lines[1][k] == team)
    + Int(lines[2][k] == team)
    + Int(lines[3][k] == team)
}

// Choosing those hosts was the first layer of a sorting network, and these are the other two.
pub inline fn sorted(fixed: Lines) -> Lines {
  // Each ending's teams are in order, and none is lost or doubled.
  claim every k in 0..lanes {
    if fixed[0][k] <= fixed[1][k] and fixed[2][k] <= fixed[3][k] {
      result[0][k] <= result[1][k] <= result[2][k] <= result[3][k]
    }
  }

  claim every k in 0..lanes, team: Team { copies(result, k, team) == copies(fixed, k, team) }

  (first, worse_host) = in_order(fixed[0], fixed[2])
  (better_visitor, fourth) = in_order(fixed[1], fixed[3])
  (second, third) = in_order(worse_host, better_visitor)
  [first, second, third, fourth]
}

pub inline fn reseeded_draws(seeds: Lines) -> Lines { [seeds[0], seeds[3], seeds[1], seeds[2]] }

// How many sets of four there are among sixteen teams.
pub const sets_of_four = 1820

type SetCount = u16 where it < sets_of_four

// How many sets of this size there are among the teams that are better than each one.
fn sets_above(size: Int) -> [SetCount; lanes] {
  var sets: [SetCount; lanes] = [1; lanes]
  for team in 0..lanes {
    for chosen in 0..size {
      sets[team] = u16(Int(sets[team]) * (team - chosen) / (chosen + 1))
    }
  }

  sets
}

const twos = sets_above(2)
const threes = sets_above(3)
const fours = sets_above(4)

// Gives each set of four teams a number of its own, below `sets_of_four`, by counting the sets that
// come before it.
pub inline fn numbers(seeds: Lines) -> [u16; lanes] {
  var found = [u16(0); lanes]
  for k in 0..lanes {
    found[k] = u16(seeds[0][k]) + twos[seeds[1][k]] + threes[seeds[2][k]] + fours[seeds[3][k]]
  }

  found
}
