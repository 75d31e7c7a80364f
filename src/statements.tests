import random
import sim
import unicode
import ./plain_report
import ./samples

fn message(line: [u8]) -> Text {
  _ = parse(line) catch e { return e.message }
  "accepted"
}

const lions_beat_rams = Beats { winner: "Lions", loser: "Rams" }

test "each kind of line gives its statement" {
  expect parse("team 16 Rams city \"Los Angeles\"")
    == :team(TeamLine { team: 15, name: "Rams", city: "Los Angeles", strength: none })
  expect parse("team 1 Lions city Detroit strength 2.5")
    == :team(TeamLine { team: 0, name: "Lions", city: "Detroit", strength: 2.5 })
  expect parse("round Semis")
    == :round(RoundLine { name: "Semis", byes: 0, is_reseeded: false, site: none })
  expect parse("round Semis at Québec reseed byes 2")
    == :round(RoundLine { name: "Semis", byes: 2, is_reseeded: true, site: "Québec" })
  expect parse("chance Lions beats Rams 62.5%") == :chance(lions_beat_rams, 0.625)
  expect parse("chance Lions beats Rams 1") == :chance(lions_beat_rams, 1.0)
  expect parse("result Lions beats Rams") == :result(lions_beat_rams)
}

test "a team's options may be in any order" {
  (a, b, c) = ("strength 2", "conference \"Big East\"", "rank 999")
  options =
    each("{a} {b} {c}", "{a} {c} {b}", "{b} {a} {c}", "{b} {c} {a}", "{c} {a} {b}", "{c} {b} {a}")
  expect parse("team 2 rank city conference {options}") == :team(TeamLine {
    team: 1,
    name: "rank",
    city: "conference",
    strength: 2.0,
    conference: "Big East",
    rank: 999,
  })

  expect parse(b) == :conference("Big East")
}

test "a team's options are known, whole and given once" {
  options = each(
    "rank",
    "conference",
    "seed 1",
    "rank 1 rank 1",
    "conference E conference E",
    "strength 1 strength 1",
    "strength 1 conference E rank 1 x",
    "strength 1 conference E rank 1 rank 2",
  )
  expect message("team 1 A city B {options}").starts_with("expected team SEED NAME")
}

test "a rank is from 1 to 999" {
  word = each("0", "1000", "-1", "+1", "1.0", "first", "99999999999999999999")
  expect message("team 1 A city B rank {word}")
    == "a rank is a whole number from 1 to 999, not {word}"
}

test "a conference has one name" {
  expect message(each("conference", "conference Big East")).starts_with("expected conference NAME,")
}

test "spaces and comments are skipped" {
  expect parse(each("", " \t", "# an \"open quote")) is none
  expect parse("\tresult  Lions\tbeats \" Rams\"  # 24 to 23\r") == :result(lions_beat_rams)
  expect parse("result \"#1\" beats O'Neil#2") == :result(Beats { winner: "#1", loser: "O'Neil#2" })
}

// Every character that's shown as a gap in a line.
fn gaps() -> List<Text> {
  var found: List<Text> = ["\t"]
  for code in u32(0)..0x1_0000 {
    if Char.of(code) is some(char) and char.is_space() and not char.is_unsafe_to_print() {
      found.push("{char}")
    }
  }

  found
}

test "a line means the same whichever kind of space is between its words" {
  words = each(
    "team|1|Rams|city|\"Los Angeles\"|strength|2",
    "round|Semis|reseed|at|Québec|byes|2|#|note",
    "chance|Lions|beats|Rams|60%",
    "|result|Lions|beats|Rams|",
  )
    .split('|')
    .list()
  usual = words.join(" ")
  for gap in gaps() {
    for at in 1..words.size {
      for run in [gap, " {gap} "] {
        line = "{words[..at].join(" ")}{run}{words[at..].join(" ")}"
        expect parse(line) == parse(usual)
      }
    }
  }
}

const curly_quotes: List<Text> = ["“", "”", "„"]
const use_straight_quotes = "a word can't begin with a curly quote, so use straight quotes"

test "curly quotes in place of straight ones are refused, around any name on any line" {
  line = each(
    "conference |",
    "team 1 | city B",
    "team 1 A city |",
    "team 1 A city B conference |",
    "round | reseed",
    "round R at |",
    "chance | beats B 1",
    "chance A beats | 1",
    "result | beats B",
    "result A beats |",
  )
  for name in ["LA", "New York", "Québec"] {
    expect message(line.replace("|", "\"{name}\"")) == "accepted"
    for open in curly_quotes {
      for close in curly_quotes + ["\"", ""] {
        expect message(line.replace("|", "{open}{name}{close}")) == use_straight_quotes
      }
    }
  }
}

test "curly quotes are kept later in a word and inside straight ones, and single quotes anywhere" {
  for quote in curly_quotes {
    expect parse("conference A{quote} # {quote}B") == :conference("A{quote}")
    expect parse("conference \"{quote}A {quote}B\"") == :conference("{quote}A {quote}B")
  }

  for name in ["'A'", "‘A’", "’A’", "‚A‘", "\u{201f}A”", "«A»"] {
    expect parse("conference {name}") == :conference(name)
  }
}

test "a seed is from 1 to 16" {
  seed = each("0", "17", "-1", "1.0", "99999999999999999999")
  expect message("team {seed} A city B") == "a seed is a whole number from 1 to 16, not {seed}"
}

test "a strength has to be positive and finite" {
  word = each("0", "-2", "nan", "inf", "1e999", "1e-999")
  expect message("team 1 A city B strength {word}") == "a strength is a number above 0, not {word}"
}

test "a chance has to be in range" {
  word = each("64", "1.01", "100.1%", "-0.1", "%", "50%%", "nan")
  expect message("chance A beats B {word}")
    == "a chance is from 0% to 100%, or from 0 to 1, not {word}"
}

test "a round's options are known, whole and given once" {
  options = each("byes", "at", "reseeded", "reseed reseed", "byes 1 byes 1", "at A at B")
  expect message("round R {options}").starts_with("expected round NAME [byes COUNT]")
}

test "a round's line that says reseed is reseeded or refused" (seed: u64) {
  var rng = random.new(seed)
  for _ in 0..50 {
    var line = "round", reseeds = 0
    for _ in 0..1 + rng.below(4) {
      if rng.below(3) == 0 {
        respelled = samples.word(samples.respelled("reseed", edit rng))
        line.add(" " + sim.one_of(["reseed", "\"reseed\"", respelled]))
        reseeds += 1
      } else {
        line.add(" " + sim.one_of(["Semis", "byes", "byes 2", "at", "at Denver"]))
      }
    }

    statement = parse(line) catch _ { continue }
    some(:round(round)) = statement else panic("the line begins with round")
    expect reseeds == Int(round.is_reseeded)
  }
}

// A name such as `Round #2`, `#10` or `Game#3`.
fn any_numbered_name() -> Text {
  words = List.filled_by(1 + Sim.below(3), _ => {
    sim.one_of(["", "", "Game"]) + sim.one_of(["", "#"]) + "{Sim.below(12)}"
  })

  words.join(sim.one_of([" ", "\u{a0}"]))
}

test "a round with numbers in its names is read whole, or else asks for quotes" (
  byes: u8,
  is_reseeded: Bool,
  seed: u64,
) {
  var rng = random.new(seed)
  for _ in 0..20 {
    (name, site) = (any_numbered_name(), any_numbered_name())
    meant = RoundLine { name, byes: byes % 15, is_reseeded, site }
    (a, b) = (sim.one_of(["", "\""]), sim.one_of(["", "\""]))
    var options: List<Text> = [
      "byes {meant.byes}",
      "at {b}{site}{b}",
      if is_reseeded { "reseed" } else { "" },
    ]
    rng.shuffle(edit options)
    line = "round {a}{name}{a} {options.join(" ")}"
    found = parse(line) catch e {
      expect e.message.contains("quotes") and (a.is_empty() or b.is_empty())
      continue
    }

    expect found == :round(meant)
  }
}

test "a comment changes nothing, unless it's a round's and begins with # and a digit" {
  line =
    each("round R ", "round \"R\"", "team 1 A city B ", "conference E ", "result A beats B ", "")
  for char in "0123456789/: #a²٢２".chars {
    commented = "{line}#{char} games"
    if line.starts_with("round") and char is '0'..='9' {
      expect message(commented).contains("put quotes around")
    } else {
      expect parse(commented) == parse(line)
    }
  }
}

test "a round's missing name is what's reported, whatever follows it" {
  name = each("reseed", "\"reseed\"", "RESEED", "\" Re\u{ad}seed\u{200b}\"", "re\u{17f}eed")
  options = each("", "reseed", "byes 2", "at Denver", "Semis")
  expect message("round {name} {options}") == "the round needs a name first, before reseed"
}

test "a round's missing site is what's reported, whatever follows it" {
  site = each("reseed", "\"reseed\"", "RESEED", "\" Re\u{ad}seed\u{200b}\"", "re\u{17f}eed")
  options = each("at |", "at | reseed", "reseed at |", "at | byes 2", "at | Denver")
  expect message("round R {options.replace("|", site)}")
    == "the round needs a site after at, before reseed"
}

test "a team or its city may be called reseed, and a round or its site nearly so" {
  expect parse("team 1 reseed city reseed")
    == :team(TeamLine { team: 0, name: "reseed", city: "reseed", strength: none })
  name = each("Reseeded", "re seed", "reseed 2")
  expect parse("round \"{name}\" at \"{name}\"")
    == :round(RoundLine { name, byes: 0, is_reseeded: false, site: name })
}

expect message("round R byes 15") == "byes is a whole number from 0 to 14, not 15"

expect message("team 1 Rams city Los Angeles")
  == "expected team SEED NAME city CITY [strength NUMBER] [conference NAME] [rank NUMBER], "
    + "with quotes around a name that has spaces"

expect parse_update("undo Lions beats \"Rams\"  # too early") == :undo(lions_beat_rams)
expect message("score 3") == "expected conference, team, round, chance or result, not score"
expect message("round \"Wild Card") == "a quote isn't closed"
expect message("round \" \"") == "a name can't be blank"
expect message("round \u{1b}[2J") == "a word can't hold a control character"
expect message([u8(255)]) == "the line isn't UTF-8"

test "any line is read or refused" (keyword: u8, rest: List<u8>) {
  _ = message(concat([["", "team ", "round ", "chance \"", "result "][keyword % 5], rest]))
}

const after_a_cr = "the comment has more text after a CR, so end the line with LF or CR LF"

const after_a_break =
  "the comment has more text after a line break, so end the line with LF or CR LF"

const other_breaks: List<Text> = ["\u{2028}", "\u{2029}", "\u{85}", "\u{b}", "\u{c}"]

test "only spaces, tabs and line breaks may follow a line break in a comment" {
  start = each("#", "result A beats B # a", "result A beats \"B\"#", "round R 1 2 3 4 5 6 7 # é")
  for line_break in other_breaks + ["\r"] {
    for gap in plain_spaces + other_breaks {
      expect message("{start}{line_break}{gap}") == message(start)
      is_cr = line_break == "\r" and not other_breaks.has(gap)
      for text in ["x", "#", "é", "\u{1c}", "\u{200b}"] {
        expect message("{start}{line_break}{gap}{text}\r")
          == if is_cr { after_a_cr } else { after_a_break }
      }
    }
  }
}

test "a line break is found anywhere in a comment of any size" {
  line_break = each(other_breaks + ["\r"])
  for before in 0..40 {
    for after in 1..40 {
      expect message("#{"x".repeat(before)}{line_break}{"y".repeat(after)}")
        == if line_break == "\r" { after_a_cr } else { after_a_break }
    }
  }
}

test "no other character breaks a comment" {
  for code in u32(0)..0x3100 {
    char = Char.of(code) else continue
    if char is '\n' | '\r' or other_breaks.has("{char}") { continue }
    expect parse("# a{char}b") is none
  }
}

// The plain version, which checks every word in the same way and keeps them all.
fn plain_split(line: Str) -> List<Text> {
  var words = List<Text>(), rest = after_spaces(line)
  while not rest.is_empty() and not rest.starts_with("#") {
    if curly_quotes.any(quote => rest.starts_with(quote)) { fail mistake(use_straight_quotes) }
    (word, after) = plain_first_word(rest)
    if plain_report.name_key(word).is_empty() { fail mistake("a name can't be blank") }
    if word.char_list().any(char => char.is_unsafe_to_print()) {
      fail mistake("a word can't hold a control character")
    }

    words.push(unicode.trim(word))
    rest = after_spaces(after)
  }

  if has_text_after(rest, other_breaks) { fail mistake(after_a_break) }
  if has_text_after(rest, ["\r"]) { fail mistake(after_a_cr) }
  words
}

fn has_text_after(comment: Str, breaks: [Text]) -> Bool {
  chars: List<Text> = comment.char_list().map(char => "{char}")
  first = chars.find_where(char => breaks.has(char)) else return false
  chars[first..].any(char => not plain_spaces.has(char) and not other_breaks.has(char))
}

const plain_spaces = gaps() + ["\r"]

fn after_spaces(text: Str) -> Str {
  space = plain_spaces.first_where(each => text.trim_start().starts_with(each))
    else return text.trim_start()
  after_spaces(text.trim_start()[space.size..])
}

fn plain_first_word(text: Str) -> (Str, Str) {
  if text.strip_prefix("\"") is some(quoted) {
    (word, some(after)) = quoted.cut('"') else fail mistake("a quote isn't closed")
    return (word, after)
  }

  end = plain_spaces.filter_map(space => text.find_bytes(space)).min() else text.size
  (text[..end], text[end..])
}

pub const usual_pieces: List<Text> = [" ", " ", "  ", "a", "Thunderbirds", "\"", "\"New York\""]

pub const odd_pieces: List<Text> = [
  "#",
  "\t",
  "\r",
  "\u{b}",
  "\u{c}",
  "\u{7f}",
  "\u{85}",
  "\u{a0}",
  "\u{2028}",
  "\u{200b}",
  "é",
  "\u{202e}",
  "\"\"",
  "“",
  "”",
  "„",
  "!",
  "~",
]

test "a line is split as the plain version splits it" (size: u8) {
  for _ in 0..50 {
    var line = ""
    for _ in 0..size % 32 {
      line.add(sim.one_of(if Sim.below(12) == 0 { odd_pieces } else { usual_pieces }))
    }

    expected = plain_split(line) catch e {
      expect message(line) == e.message
      continue
    }

    found = split(line)
    expect found.list[..found.size].join("|") == expected.first_items(kept_words).join("|")
  }
}

test "a line with more words than are kept is still refused for its first mistake" {
  expect message("round R byes 1 reseed at A at B").starts_with("expected round NAME")
  expect message("round R reseed at A byes x y z") == "byes is a whole number from 0 to 14, not x"
  expect message("team 1 A city B strength 1 2 3").starts_with("expected team SEED")
  expect message("team 1 A city B strength 1 2 3 4 5 6 7 \"8") == "a quote isn't closed"
}
