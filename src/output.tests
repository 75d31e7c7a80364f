test "snippets and spaces of any size are added whole" (text: List<u8>, spaces: u8) {
  var out = concat(["before"])
  Snippet(text).add_to(edit out)
  add_spaces(edit out, spaces)
  Snippet(text.repeat(9)).add_to(edit out)
  expect out == concat(["before", text, " ".repeat(spaces), text.repeat(9)])
}

test "every group of four digits is written right, in either half" {
  for group in 0..10_000 {
    number = group * 10_000 + (9999 - group)
    expect eight_digits(u64(number)).le_bytes()[..] == number.zero_pad(8).bytes
  }
}

fn expect_twelve_places(chance: F64) {
  var out = List<u8>()
  add_twelve_places(edit out, chance)
  expect out.utf8_lossy() == chance.to_fixed(12)
}

test "the ends of the range, and an exact half" {
  expect_twelve_places(each(0.0, 5e-324, 5e-13, 0.9999999999999998, 1.0, 1.0000000000000002))
  expect_twelve_places(1.0 / 8192.0)
}

test "chances at or near a half are rounded as the library rounds them" (bits: u64) {
  for step in 0..50 {
    whole = (Int(bits % 1_000_000_000_000) >> step) + step
    half = (F64(whole) + 0.5) / 1e12
    for chance in [half.nextafter(0.0), half, half.nextafter(2.0)] { expect_twelve_places(chance) }
  }
}
