import sim
import ./plain_report
import ./statements { message, parse }

// Every character that's shown as a gap in a line.
fn gaps() -> List<Text> {
  var found: List<Text> = ["\t"]
  for code in u32(0)..0x1_0000 {
    if Char.of(code) is some(char) and char.is_space() and not char.is_unsafe_to_print() {
      found.push("{char}")
    }
  }

  found
}

test "a line means the same whichever kind of space is between its words" {
  words = each(
    "team|1|Rams|city|\"Los Angeles\"|strength|2",
    "round|Semis|reseed|at|Québec|byes|2|#|note",
    "chance|Lions|beats|Rams|60%",
    "|result|Lions|beats|Rams|",
  )
    .split('|')
    .list()
  usual = words.join(" ")
  for gap in gaps() {
    for at in 1..words.size {
      for run in [gap, " {gap} "] {
        line = "{words[..at].join(" ")}{run}{words[at..].join(" ")}"
        expect parse(line) == parse(usual)
      }
    }
  }
}

test "a form feed is skipped before a word, but doesn't end one" {
  expect parse("\u{c}conference \u{c}East") == :conference("East")
  expect message("conference\u{c}East") == "a word can't hold a control character"
}

const curly_quotes: List<Text> = ["“", "”", "„"]
const use_straight_quotes = "a word can't begin with a curly quote, so use straight quotes"

test "curly quotes in place of straight ones are refused, around any name on any line" {
  line = each(
    "conference |",
    "team 1 | city B",
    "team 1 A city |",
    "team 1 A city B conference |",
    "round | reseed",
    "round R at |",
    "chance | beats B 1",
    "chance A beats | 1",
    "result | beats B",
    "result A beats |",
  )
  for name in ["LA", "New York", "Québec"] {
    expect message(line.replace("|", "\"{name}\"")) == "accepted"
    for open in curly_quotes {
      for close in curly_quotes + ["\"", ""] {
        expect message(line.replace("|", "{open}{name}{close}")) == use_straight_quotes
      }
    }
  }
}

test "curly quotes are kept later in a word and inside straight ones, and single quotes anywhere" {
  for quote in curly_quotes {
    expect parse("conference A{quote} # {quote}B") == :conference("A{quote}")
    expect parse("conference \"{quote}A {quote}B\"") == :conference("{quote}A {quote}B")
  }

  for name in ["'A'", "‘A’", "’A’", "‚A‘", "\u{201f}A”", "«A»"] {
    expect parse("conference {name}") == :conference(name)
  }
}

expect message("round \"Wild Card") == "a quote isn't closed"
expect message("round \" \"") == "a name can't be blank"
expect message("round \u{1b}[2J") == "a word can't hold a control character"
expect message([u8(255)]) == "the line isn't UTF-8"

const after_a_cr = "the comment has more text after a CR, so end the line with LF or CR LF"

const after_a_break =
  "the comment has more text after a line break, so end the line with LF or CR LF"

const other_breaks: List<Text> = ["\u{2028}", "\u{2029}", "\u{85}", "\u{b}", "\u{c}"]

test "only spaces, tabs and line breaks may follow a line break in a comment" {
  start = each("#", "result A beats B # a", "result A beats \"B\"#", "round R 1 2 3 4 5 6 7 # é")
  for line_break in other_breaks + ["\r"] {
    for gap in plain_spaces + other_breaks {
      expect message("{start}{line_break}{gap}") == message(start)
      is_cr = line_break == "\r" and not other_breaks.has(gap)
      for text in ["x", "#", "é", "\u{1c}", "\u{200b}"] {
        expect message("{start}{line_break}{gap}{text}\r")
          == if is_cr { after_a_cr } else { after_a_break }
      }
    }
  }
}

test "a line break is found anywhere in a comment of any size" {
  line_break = each(other_breaks + ["\r"])
  for before in 0..40 {
    for after in 1..40 {
      expect message("#{"x".repeat(before)}{line_break}{"y".repeat(after)}")
        == if line_break == "\r" { after_a_cr } else { after_a_break }
    }
  }
}

test "no other character breaks a comment" {
  for code in u32(0)..0x3100 {
    char = Char.of(code) else continue
    if char is '\n' | '\r' or other_breaks.has("{char}") { continue }
    expect parse("# a{char}b") is none
  }
}

// The plain version, which checks every word in the same way and keeps them all.
fn plain_split(line: Str) -> List<Text> {
  var words = List<Text>(), rest = after_spaces(line)
  while not rest.is_empty() and not rest.starts_with("#") {
    if curly_quotes.any(quote => rest.starts_with(quote)) { fail mistake(use_straight_quotes) }
    (word, after) = plain_first_word(rest)
    if plain_report.name_key(word).is_empty() { fail mistake("a name can't be blank") }
    if word.char_list().any(char => char.is_unsafe_to_print()) {
      fail mistake("a word can't hold a control character")
    }

    words.push(unicode.trim(word))
    rest = after_spaces(after)
  }

  if has_text_after(rest, other_breaks) { fail mistake(after_a_break) }
  if has_text_after(rest, ["\r"]) { fail mistake(after_a_cr) }
  words
}

fn has_text_after(comment: Str, breaks: [Text]) -> Bool {
  chars: List<Text> = comment.char_list().map(char => "{char}")
  first = chars.find_where(char => breaks.has(char)) else return false
  chars[first..].any(char => not plain_spaces.has(char) and not other_breaks.has(char))
}

const plain_spaces = gaps() + ["\r"]

fn after_spaces(text: Str) -> Str {
  space = plain_spaces.first_where(each => text.trim_start().starts_with(each))
    else return text.trim_start()
  after_spaces(text.trim_start()[space.size..])
}

fn plain_first_word(text: Str) -> (Str, Str) {
  if text.strip_prefix("\"") is some(quoted) {
    (word, some(after)) = quoted.cut('"') else fail mistake("a quote isn't closed")
    return (word, after)
  }

  end = plain_spaces.filter_map(space => text.find_bytes(space)).min() else text.size
  (text[..end], text[end..])
}

pub const usual_pieces: List<Text> = [" ", " ", "  ", "a", "Thunderbirds", "\"", "\"New York\""]

pub const odd_pieces: List<Text> = [
  "#",
  "\t",
  "\r",
  "\u{b}",
  "\u{c}",
  "\u{7f}",
  "\u{85}",
  "\u{a0}",
  "\u{2028}",
  "\u{200b}",
  "é",
  "\u{202e}",
  "\"\"",
  "“",
  "”",
  "„",
  "!",
  "~",
]

test "a line is split as the plain version splits it" (size: u8) {
  for _ in 0..50 {
    var line = ""
    for _ in 0..size % 32 {
      line.add(sim.one_of(if Sim.below(12) == 0 { odd_pieces } else { usual_pieces }))
    }

    expected = plain_split(line) catch e {
      expect message(line) == e.message
      continue
    }

    found = split(line)
    expect found.list[..found.size].join("|") == expected.first_items(kept_words).join("|")
  }
}

test "a line with more words than are kept is still refused for its first mistake" {
  expect message("round R byes 1 reseed at A at B").starts_with("expected round NAME")
  expect message("round R reseed at A byes x y z") == "byes is a whole number from 0 to 14, not x"
  expect message("team 1 A city B strength 1 2 3").starts_with("expected team SEED")
  expect message("team 1 A city B strength 1 2 3 4 5 6 7 \"8") == "a quote isn't closed"
}
