import unicode
import ./plain_report

test "a key is the plain version's" (name: Text) { expect key(name) == plain_report.name_key(name) }

test "just four characters are left out, and just spaces count as a space" {
  (joined, parted) = (key("ab"), key("a b"))
  for code in u32(0)..0x1_0000 {
    char = Char.of(code) else continue
    found = key("a{char}b")
    expect (found == joined) == (code is 0xad | 0x200b | 0x2060 | 0xfeff)
    expect (found == parted) == char.is_space()
  }
}

expect key("İzmir") != key("İZMİR")
expect key("Montréal") != key("Montreal")

test "a key is the library's, with each printable character of ASCII" {
  for byte in u8(' ')..=u8('~') {
    expect key("A{Char(byte)}z") == unicode.name_key("A{Char(byte)}z")
  }
}

test "names with the same hash are told apart" {
  var known = Spellings {}
  known.set(3, "Hawks")
  known.set(9, "Howls")
  expect hash("Hawks") == hash("Howls") and hash("Hawks") == hash("Hewns")
  expect known.find("Hawks") == 3 and known.find("Howls") == 9
  expect known.find(each("Hewns", "hawks", "H")) is none
}
