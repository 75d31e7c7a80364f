import unicode

test "a key is the library's" (name: Text) {
  trimmed = unicode.trim(name)
  expect key(trimmed) == unicode.name_key(trimmed)
}

test "so it is with each printable character of ASCII" {
  for byte in u8(' ')..=u8('~') {
    expect key("A{Char(byte)}z") == unicode.name_key("A{Char(byte)}z")
  }
}

test "names with the same hash are told apart" {
  var known = Spellings {}
  known.set(3, "Hawks")
  known.set(9, "Howls")
  expect hash("Hawks") == hash("Howls") and hash("Hawks") == hash("Hewns")
  expect known.find("Hawks") == 3 and known.find("Howls") == 9
  expect known.find(each("Hewns", "hawks", "H")) is none
}
