// Reads one line of a bracket file, or of --follow's input. README.md describes the format.
import masks
import unicode
import ./mistakes { Mistake, mistake }
import ./names
import ./outcomes { Chance }
import ./pairing { Team, TeamCount, max_teams }

// A team beats another in proportion to their strengths.
pub type Strength = F64 where it > 0.0

const worst_rank = 999

pub type Rank = Int where 1 <= it <= worst_rank

// Names are borrowed from the line. `team` is the seed less one, within any conference.
pub data TeamLine {
  team: Team,
  name: Str,
  city: Str,
  strength: Strength?,
  conference: Str? = none,
  rank: Rank? = none,
}

pub data RoundLine { name: Str, byes: TeamCount, is_reseeded: Bool, site: Str? }
pub data Beats { winner: Str, loser: Str }

pub type Statement =
  | conference(Str)
  | team(TeamLine)
  | round(RoundLine)
  | chance(Beats, Chance)
  | result(Beats)

// A line that arrives after the file was read.
pub type Update = result(Beats) | undo(Beats)

// Returns none for a line that's blank or only has a comment.
pub fn parse(line: [u8]) -> Statement? {
  found = words_of(line)
  words = found.list[..found.size]
  match words {
    [] => none
    ["team", seed, name, "city", city, ..] => :team(parse_team(seed, name, city, words[5..]))
    ["round", ..] if may_be_a_number(found.comment) => {
      fail mistake(
        "a # and a digit would start a comment, so put quotes around a name that has them"
      )
    }
    ["round", name, ..] => :round(parse_round(name, words[2..]))
    ["chance", winner, "beats", loser, chance] => {
      :chance(Beats { winner, loser }, parse_chance(chance))
    }
    ["result", winner, "beats", loser] => :result(Beats { winner, loser })
    ["conference", name] => :conference(name)
    else => fail expected(words[0])
  }
}

// A round's options follow its name, so in `round Round #2 reseed` the comment would hide them.
fn may_be_a_number(comment: Str) -> Bool { comment.get(1) is some(byte) and byte.is_digit() }

// Returns none for a line that's blank or only has a comment.
pub fn parse_update(line: [u8]) -> Update? {
  found = words_of(line)
  words = found.list[..found.size]
  match words {
    [] => none
    ["result", winner, "beats", loser] => :result(Beats { winner, loser })
    ["undo", winner, "beats", loser] => :undo(Beats { winner, loser })
    ["result" | "undo", ..] => fail expected_form("{words[0]} TEAM beats TEAM")
    else => fail mistake("expected result or undo, not {words[0]}")
  }
}

table form_of(keyword: Str) -> Str {
  "conference" => "conference NAME"
  "team"       => "team SEED NAME city CITY [strength NUMBER] [conference NAME] [rank NUMBER]"
  "round"      => "round NAME [byes COUNT] [reseed] [at CITY]"
  "chance"     => "chance TEAM beats TEAM CHANCE"
  "result"     => "result TEAM beats TEAM"
  else         => ""
}

fn expected(keyword: Str) -> Mistake {
  form = form_of(keyword)
  if form.is_empty() {
    return mistake("expected conference, team, round, chance or result, not {keyword}")
  }

  expected_form(form)
}

fn expected_form(form: Str) -> Mistake {
  mistake("expected {form}, with quotes around a name that has spaces")
}

// No statement has more than eleven words, so a twelfth is enough to show that a line has too many.
const kept_words = 12

// `comment` begins with its #, or is empty.
data Words { list: [Str; kept_words] = [""; kept_words], size: Size = 0, comment: Str = "" }

inline fn Words.add(edit self, word: Str) {
  from word

  if @size == kept_words { return }
  @list[@size] = word
  @size += 1
}

// Where files were joined, any line may begin with a byte order mark.
fn words_of(line: [u8]) -> Words {
  text = line.utf8() else fail mistake("the line isn't UTF-8")
  split(text.trim_prefix("\u{feff}"))
}

// Splits a line at spaces that aren't in quotes. A word that begins with # starts a comment.
inline fn split(line: Str) -> Words {
  var words = Words {}, at: Size = 0
  while at < line.size {
    if line[at] == ' ' {
      at += 1
      continue
    }

    // Most words are printable ASCII, which needs no trimming and no other checks.
    if line[at] == '"' {
      end = line.skip(at + 1, in_quotes)
      if line.get(end) == '"' and end > at + 1 and line[at + 1] != ' ' and line[end - 1] != ' ' {
        words.add(line[at + 1..end])
        at = end + 1
        continue
      }
    } else if line[at] != '#' {
      end = line.skip(at, visible)
      if end == line.size or (end > at and spaces.has(line[end])) {
        words.add(line[at..end])
        at = end + 1
        continue
      }
    }

    (_, rest) = unicode.split_prefix_where(line[at..], char => is_gap(char) or char == form_feed)
    if rest.is_empty() or rest.starts_with("#") {
      check_comment(rest)
      words.comment = rest
      break
    }

    (word, after) = first_word(rest)
    words.add(checked(word))
    at = line.size - after.size
  }

  words
}

const spaces = ascii_set(" \t\r")
const visible = ascii_set_where(c => c is '!'..='~')
const in_quotes = ascii_set_where(c => c is ' '..='~' and c != '"')

const form_feed = '\u{c}'

// A no-break space, like the other spaces outside ASCII, can't be told from a plain one by eye.
fn is_gap(char: Char) -> Bool {
  char is '\t' | '\r' or (char.is_space() and not char.is_unsafe_to_print())
}

// The line breaks other than LF and CR.
const rare_breaks: List<Text> = ["\u{b}", "\u{c}", "\u{85}", "\u{2028}", "\u{2029}"]

// An editor may show what follows a line break as a line of its own, which mustn't be skipped
// unread.
fn check_comment(comment: Str) {
  if not may_have_a_break(comment.trim_end()) { return }

  text = unicode.trim(comment)  // Every line break is a space too.
  if rare_breaks.any(line_break => text.contains(line_break)) {
    fail mistake("the comment has more text after a line break, so end the line with LF or CR LF")
  }

  if text.has('\r') {
    fail mistake("the comment has more text after a CR, so end the line with LF or CR LF")
  }
}

// One quick pass, for the last two bytes of any line break that's after the comment's #.
simd fn may_have_a_break(comment: [u8]) -> Bool {
  if comment.size <= 16 { return comment.any(byte => byte is not ' '..='~') }

  for start in 0..comment.size - 1 by 16 {
    window = comment[min(start, comment.size - 17)..][..17]
    if masks.bitmask_x16(k => may_end_a_break(window[k], window[k + 1])) != 0 { return true }
  }

  false
}

inline fn may_end_a_break(before: u8, byte: u8) -> Bool {
  ((byte >= 0xb) & (byte <= '\r'))
    | ((before == 0xc2) & (byte == 0x85))
    | ((before == 0x80) & ((byte == 0xa8) | (byte == 0xa9)))
}

fn first_word(text: Str) -> (Str, Str) {
  if text.strip_prefix("\"") is some(quoted) {
    (word, some(after)) = quoted.cut('"') else fail mistake("a quote isn't closed")
    return (word, after)
  }

  if starts_with_a_curly_quote(text) {
    fail mistake("a word can't begin with a curly quote, so use straight quotes")
  }

  unicode.split_prefix_where(text, char => not is_gap(char))
}

// A mail or a word processor may put one of these in place of a straight quote.
fn starts_with_a_curly_quote(text: Str) -> Bool {
  text.starts_with("“") or text.starts_with("”") or text.starts_with("„")
}

// Writes a name that was read from a line, so that it's read the same way again. One that holds a
// quote was written without any around it, so it needs none.
pub fn as_word(name: Str) -> Text {
  needs_quotes = name.starts_with("#") or starts_with_a_curly_quote(name) or name.chars.any(is_gap)
  if needs_quotes { "\"{name}\"" } else { name }
}

fn checked(word: Str) -> Str {
  if names.is_blank(word) { fail mistake("a name can't be blank") }
  for char in word.chars {
    if char.is_unsafe_to_print() { fail mistake("a word can't hold a control character") }
  }

  unicode.trim(word)
}

// Each option may be given once, in any order.
fn parse_team(seed: Str, name: Str, city: Str, options: [Str]) -> TeamLine {
  var strength: Str? = none, conference: Str? = none, rank: Str? = none
  for at in 0..options.size by 2 {
    match options[at..] {
      ["strength", word, ..] if strength is none => strength = word
      ["conference", word, ..] if conference is none => conference = word
      ["rank", word, ..] if rank is none => rank = word
      else => fail expected("team")
    }
  }

  var team = TeamLine { team: 0, name, city, strength: none, conference }
  if strength is some(word) { team.strength = parse_strength(word) }
  if rank is some(word) { team.rank = parse_rank(word) }
  if seed.parse_digits(10) is some(number) and 1 <= number <= max_teams {
    return TeamLine { ..team, team: u8(number - 1) }
  }

  fail mistake("a seed{team.within()} is a whole number from 1 to {max_teams}, not {seed}")
}

// What a message adds to say whose seeds it means.
pub fn TeamLine.within(self) -> Text {
  if @conference is some(name) { " in conference {name}" } else { "" }
}

fn parse_rank(word: Str) -> Rank {
  if word.parse_digits(10) is some(number) and 1 <= number <= worst_rank { return Int(number) }
  fail mistake("a rank is a whole number from 1 to {worst_rank}, not {word}")
}

fn parse_strength(word: Str) -> Strength {
  if word.to_float() is some(number) and number > 0.0 { return number }
  fail mistake("a strength is a number above 0, not {word}")
}

pub fn chance_of(word: Str) -> Chance? {
  whole = if word.ends_with("%") { 100.0 } else { 1.0 }
  number = try word.trim_suffix("%").to_float()
  if 0.0 <= number <= whole { number / whole } else { none }
}

fn parse_chance(word: Str) -> Chance {
  chance_of(word) else fail mistake("a chance is from 0% to 100%, or from 0 to 1, not {word}")
}

fn parse_byes(word: Str) -> TeamCount {
  if word.parse_digits(10) is some(number) and 0 <= number <= max_teams - 2 { return Int(number) }
  fail mistake("byes is a whole number from 0 to {max_teams - 2}, not {word}")
}

// Each option may be given once, in any order.
fn parse_round(name: Str, options: [Str]) -> RoundLine {
  if names.key(name) == "reseed" { fail mistake("the round needs a name first, before reseed") }

  var byes: TeamCount? = none, is_reseeded = false, site: Str? = none, at = 0
  while at < options.size {
    match options[at..] {
      ["byes", count, ..] if byes is none => {
        byes = parse_byes(count)
        at += 2
      }
      ["reseed", ..] if not is_reseeded => {
        is_reseeded = true
        at += 1
      }
      ["at", city, ..] if site is none => {
        if names.key(city) == "reseed" {
          fail mistake("the round needs a site after at, before reseed")
        }

        site = city
        at += 2
      }
      else => fail expected("round")
    }
  }

  RoundLine { name, byes: byes else 0, is_reseeded, site }
}
