// Compares names, with shortcuts for those in ASCII and those that are spelled exactly alike.
import masks
import unicode
import ./pairing { Team, max_teams }

// Names match if their keys are equal.
pub fn key(name: Str) -> Text {
  if is_tidy_ascii(name) { return name.lower_ascii() }

  // Tidying comes first, since an invisible character may stand between a letter and its accent.
  tidy = tidied(name)
  if tidy.is_ascii() { tidy.lower_ascii() } else { unicode.name_key(tidy) }
}

pub fn is_blank(name: Str) -> Bool {
  name.chars.all(char => char.is_space() or is_invisible(char))
}

// A soft hyphen, a zero-width space, a word joiner or a byte order mark.
fn is_invisible(char: Char) -> Bool { char is '\u{ad}' | '\u{200b}' | '\u{2060}' | '\u{feff}' }

// Leaves out what's invisible, and has one plain space between words and none at the ends.
fn tidied(name: Str) -> Text {
  var tidy = "", needs_space = false
  for char in name.chars {
    if char.is_space() {
      needs_space = not tidy.is_empty()
    } else if not is_invisible(char) {
      if needs_space { tidy.push(' ') }
      tidy.push_char(char)
      needs_space = false
    }
  }

  tidy
}

fn is_tidy_ascii(name: Str) -> Bool {
  var previous: u8 = ' '
  for byte in name.bytes {
    if byte is not '!'..='~' and (byte != ' ' or previous == ' ') { return false }
    previous = byte
  }

  previous != ' '
}

// Finds a team by the exact spelling of its name.
pub data Spellings {
  names: [Str; max_teams] = [""; max_teams],
  hashes: [u8; max_teams] = [0; max_teams],
}

// A name is never empty.
inline fn hash(name: Str) -> u8 {
  u8.wrap(name.size) +% 5 *% name[0] +% 23 *% name[name.size / 2] +% 71 *% name[name.size - 1]
}

pub fn Spellings.set(edit self, team: Team, name: Str) {
  from name

  @names[team] = name
  @hashes[team] = hash(name)
}

pub inline fn Spellings.find(self, name: Str) -> Team? {
  wanted = hash(name)
  var candidates = u64(masks.bitmask_x16(team => @hashes[team] == wanted))
  while candidates != 0 {
    team = masks.first_set_bit(candidates)
    if @names[team] == name { return u8(team) }
    candidates = masks.clear_first_set_bit(candidates)
  }

  none
}
