// Compares names, with shortcuts for those in ASCII and those that are spelled exactly alike.
import masks
import unicode
import ./pairing { Team, max_teams }

// Names match if their keys are equal. The name has to be trimmed already.
pub fn key(name: Str) -> Text {
  if name.is_ascii() { name.lower_ascii() } else { unicode.name_key(name) }
}

// Finds a team by the exact spelling of its name.
pub data Spellings {
  names: [Str; max_teams] = [""; max_teams],
  hashes: [u8; max_teams] = [0; max_teams],
}

// A name is never empty.
inline fn hash(name: Str) -> u8 {
  u8.wrap(name.size) +% 5 *% name[0] +% 23 *% name[name.size / 2] +% 71 *% name[name.size - 1]
}

pub fn Spellings.set(edit self, team: Team, name: Str) {
  from name

  @names[team] = name
  @hashes[team] = hash(name)
}

pub inline fn Spellings.find(self, name: Str) -> Team? {
  wanted = hash(name)
  var candidates = u64(masks.bitmask_x16(team => @hashes[team] == wanted))
  while candidates != 0 {
    team = masks.first_set_bit(candidates)
    if @names[team] == name { return u8(team) }
    candidates = masks.clear_first_set_bit(candidates)
  }

  none
}
