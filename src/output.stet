// Adds names and numbers to a list of bytes, with no call or allocation for each.
//
// A piece whose size varies is copied as a whole block, and then the list is cut back to fit.

const block_size = 32

type Block = [u8; block_size]

// A piece of text that's written many times.
pub type Snippet {
  head: Block,
  head_size: u8,
  tail: List<u8>,  // What doesn't fit in the head, which is nearly always nothing.
} where head_size <= block_size

pub fn Snippet.new(text: [u8]) -> Snippet {
  head_size = min(text.size, block_size)
  var head: Block = [0; block_size]
  head[..head_size].copy_from(text[..head_size])
  Snippet { head, head_size: u8(head_size), tail: copy text[head_size..] }
}

inline fn add_start_of(edit out: List<u8>, block: Block, size: Size) {
  end = out.size + size
  out.extend(block)
  out.truncate(end)
}

pub inline fn Snippet.add_to(self, edit out: List<u8>) {
  add_start_of(edit out, @head, @head_size)
  if not @tail.is_empty() { out.extend(@tail) }
}

pub inline fn add_spaces(edit out: List<u8>, count: Size) {
  if count > block_size { return out.grow_by(count, ' ') }
  add_start_of(edit out, [' '; block_size], count)
}

// Rounds `number * scale` as if the product were exact, with halves going up, as `to_fixed` does.
pub inline fn round_scaled(number: F64, scale: F64) -> u64 {
  product = number * scale
  whole = product.to_int(0, 1 << 50) else panic("a chance is never far from 0 to 1")
  fraction = product - F64(whole)

  // Rounding the product can move it onto a half, but never past one.
  if fraction == 0.5 {
    return u64(whole + Int(number.mul_add(scale, -product) >= 0.0))
  }

  u64(whole + Int(fraction > 0.5))
}

// The digits of a number below 100,000,000, with the first in the lowest byte. Each step splits
// every group of digits in two, dividing by a multiplication and a shift.
inline fn eight_digits(number: u64) -> u64 {
  require number < 100_000_000

  fours = (number / 10_000) | ((number % 10_000) << 32)
  hundreds = ((fours * 5243) >> 19) & 0x0000_007f_0000_007f
  twos = hundreds | ((fours - 100 * hundreds) << 16)
  tens = ((twos * 103) >> 10) & 0x000f_000f_000f_000f
  tens | ((twos - 10 * tens) << 8) | 0x3030_3030_3030_3030
}

pub inline fn add_twelve_places(edit out: List<u8>, chance: F64) {
  scaled = round_scaled(chance, 1e12)
  first = eight_digits(scaled / 100_000_000)
  out.put_le16(u16((first >> 24) & 0xff) | (u16('.') << 8))
  out.put_le32(u32(first >> 32))
  out.put_le64(eight_digits(scaled % 100_000_000))
}
