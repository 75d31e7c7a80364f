// Writes names and numbers into a buffer, with no call or allocation for each.
//
// A piece whose size varies is copied as a whole block, and the next piece overwrites the excess.
import ./rounding { Rounded }

const block_size = 32

type Block = [u8; block_size]

// A piece of text that's written many times.
pub type Snippet {
  head: Block,  // Spaces fill any room that's left.
  pub readonly size: Size,
  tail: List<u8>,  // What doesn't fit in the head, which is nearly always nothing.
}

pub fn Snippet.new(text: [u8]) -> Snippet {
  head_size = min(text.size, block_size)
  var head: Block = [' '; block_size]
  head[..head_size].copy_from(text[..head_size])
  Snippet { head, size: text.size, tail: copy text[head_size..] }
}

pub fn longest(snippets: [Snippet]) -> Size {
  var most: Size = 0
  for snippet in snippets { most = max(most, snippet.size) }
  most
}

// Memory is first touched as the output reaches it, since a fresh page costs as much as a hundred
// lines do.
const growth = 512

// Output that hasn't been printed yet.
pub type Buffer { bytes: List<u8> = [], pub readonly size: Size = 0 }

pub fn Buffer.new(capacity: Size) -> Buffer {
  var buffer = Buffer {}
  buffer.bytes.reserve_exact(capacity)
  buffer
}

pub fn Buffer.contents(self) -> [u8] { @bytes[..@size] }
pub fn Buffer.clear(edit self) { @size = 0 }

// Adds what `write` writes to a line, which mustn't be more than `most` bytes.
pub inline fn Buffer.add_line(edit self, most: Size, write: fn(edit [u8], Size) -> Size) {
  if @bytes.size - @size < most + block_size { @bytes.grow_by(most + growth, 0) }

  @size = write(edit @bytes, @size)
}

pub fn Buffer.add(edit self, text: [u8]) {
  @add_line(text.size, (edit out, at) => put(edit out, at, text))
}

// Each of these writes at a position, and returns the position after what it wrote.

pub inline fn put(edit out: [u8], at: Size, text: [u8]) -> Size {
  out[at..][..text.size].copy_from(text)
  at + text.size
}

pub inline fn Snippet.put(self, edit out: [u8], at: Size) -> Size {
  @put_padded(edit out, at, @size)
}

// Adds spaces to make it up to `size` bytes.
pub inline fn Snippet.put_padded(self, edit out: [u8], at: Size, size: Size) -> Size {
  out[at..][..block_size].copy_from(@head)
  if size > block_size { @put_tail(edit out[at + block_size..at + size]) }

  at + size
}

fn Snippet.put_tail(self, edit out: [u8]) {
  out[..@tail.size].copy_from(@tail)
  out[@tail.size..].fill(' ')
}

// The digits of each number below 1,000, with the first in the lowest byte, and then a spare.
const three_digits: List<u32> = List.filled_by(1000, n => "{n.zero_pad(3)} ".bytes.load_le32(0))

// Writes a chance to twelve places, and then `end`. Each piece overwrites the last one's spare.
pub inline fn put_chance(edit out: [u8], at: Size, chance: Rounded, end: u8) -> Size {
  millionths = chance / 1_000_000
  rest = chance % 1_000_000
  places = if millionths < 1_000_000 { millionths } else { millionths - 1_000_000 }
  edit digits = out[at..][..15]
  digits[0] = if millionths < 1_000_000 { '0' } else { '1' }
  digits[1] = '.'
  digits.store_le32(2, three_digits[places / 1000])
  digits.store_le32(5, three_digits[places % 1000])
  digits.store_le32(8, three_digits[rest / 1000])
  digits.store_le32(11, three_digits[rest % 1000])
  digits[14] = end
  at + 15
}
