// Most of a file is chance lines, so the usual ones are read here, without being split into words.
import masks
import ./outcomes { Chance }
import ./statements { Beats, chance_of }

const window_size = 64

// A chance line, and its size with its line break.
pub data UsualChance { beats: Beats, chance: Chance, size: Size }

// Reads the line that begins this text, if it's a chance line that's short and in ASCII, with
// single spaces and no comment. Returns none for any other, which is left to `statements.parse`.
// It finds the ends of words in bit masks of the line, so their sizes cost no branches.
pub inline fn usual_chance(text: [u8]) -> UsualChance? {
  if text.size < window_size or not text.starts_with("chance ") { return none }
  window = text[..window_size]
  unusual = masks.bitmask_x64(k => (window[k] < ' ') | (window[k] > '~') | (window[k] == '#'))
  if unusual == 0 { return none }

  end = masks.first_set_bit(unusual)
  line_break = end + Int(window[end] == '\r')
  if text.get(line_break) != '\n' { return none }

  line = Marked {
    text: (try window[..end].ascii()).as_str(),
    spaces: masks.bitmask_x64(k => window[k] == ' '),
    quotes: masks.bitmask_x64(k => window[k] == '"'),
  }

  (winner, after_winner) = try line.name_at("chance ".size)
  if not line.text[after_winner..].starts_with("beats ") { return none }
  (loser, after_loser) = try line.name_at(after_winner + "beats ".size)
  chance = try chance_of(line.text[after_loser..])
  UsualChance { beats: Beats { winner, loser }, chance, size: line_break + 1 }
}

// A line, with a bit for each of its spaces and quotes. Bits past its end mean nothing.
data Marked { text: Str, spaces: u64, quotes: u64 } where text.size < window_size

// Returns a name that needs no trimming, and the position after the space that follows it.
inline fn Marked.name_at(self, at: Size) -> (Str, Size)? {
  if at + 1 >= @text.size { return none }
  quote = Int(@text[at] == '"')
  start = at + quote
  end = start + ((if quote == 1 { @quotes } else { @spaces }) >> start).trailing_zeros()
  if end == start or @text.get(end + quote) != ' ' { return none }
  if @text[start] == ' ' or @text[end - 1] == ' ' { return none }
  (@text[start..end], end + quote + 1)
}
