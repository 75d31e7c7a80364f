test "snippets of any size are written whole, with their padding" (text: List<u8>, spaces: u8) {
  var buffer = Buffer(0)
  buffer.add("before")
  for snippet in [Snippet(text), Snippet(text.repeat(9))] {
    size = snippet.size + spaces
    buffer.add_line(size, (edit out, at) => snippet.put_padded(edit out, at, size))
    buffer.add_line(snippet.size, (edit out, at) => snippet.put(edit out, at))
  }

  gap = " ".repeat(spaces)
  expect buffer.contents() == concat(["before", text, gap, text.repeat(10), gap, text.repeat(9)])
}

test "every group of three digits is written right, in each place" {
  for group in 0..1000 {
    expect_twelve_places(F64(group * 1_000_001_000 + (999 - group) * 1_000_001) / 1e12)
  }
}

fn expect_twelve_places(chance: F64) {
  var out = [u8(0); 15]
  expect put_chance(edit out, 0, rounding.to_twelve_places(chance), end: '\n') == out.size
  expect out.utf8_lossy() == "{chance.to_fixed(12)}\n"
}

test "a chance is written right at the ends of its range, and at an exact half" {
  expect_twelve_places(each(0.0, 5e-324, 5e-13, 0.9999999999999998, 1.0, 1.0000000000000002))
  expect_twelve_places(1.0 / 8192.0)
}

test "chances at or near a half are rounded as the library rounds them" (bits: u64) {
  for step in 0..50 {
    whole = (Int(bits % 1_000_000_000_000) >> step) + step
    half = (F64(whole) + 0.5) / 1e12
    for chance in [half.nextafter(0.0), half, half.nextafter(2.0)] { expect_twelve_places(chance) }
  }
}
