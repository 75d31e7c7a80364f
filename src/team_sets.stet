// Numbers the sets of teams of one size from 0, with no gaps, so that a small table can have a slot
// for each. This is the combinatorial number system, looked up a byte at a time.
import ./pairing { TeamCount, max_teams }

// Bit t is set if team t is in the set.
pub type TeamSet = u16

// How many sets of this size there are among this many teams.
pub fn count(teams: Int, size: Int) -> Int {
  var sets = 1
  for chosen in 0..size { sets = sets * (teams - chosen) / (chosen + 1) }
  sets
}

// What some of a set's teams add to its number, if it has `below` better seeds as well.
fn share(members: TeamSet, below: Int) -> u16 {
  var total = 0, size = below
  for team in 0..max_teams {
    if ((members >> team) & 1) == 1 {
      size += 1
      total += count(team, size)
    }
  }

  u16(total)
}

fn shares_of_bytes(shift: Int, below: fn(u8) -> Int) -> [u16; 256] {
  var shares = [u16(0); 256]
  for byte in 0..256 { shares[byte] = share(u16(byte << shift), below(u8(byte))) }
  shares
}

const low_shares = shares_of_bytes(0, _ => 0)

// There's a table for each size of set. A byte with more teams than that is never looked up.
const high_shares = List.filled_by(
  max_teams + 1,
  size => shares_of_bytes(8, byte => max(size - byte.count_ones(), 0)),
)

// `teams` has to have `size` teams. The result is below `count(n, size)` if they're all below n.
pub inline fn number(teams: TeamSet, size: TeamCount) -> Size {
  Int(low_shares[teams & 0xff]) + Int(high_shares[size][teams >> 8])
}
