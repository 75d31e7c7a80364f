// Splits a line into its words and its comment, and writes a name as a word again.
import masks
import unicode
import ./mistakes { mistake }
import ./names

// No statement has more than eleven words, so a twelfth is enough to show that a line has too many.
const kept_words = 12

// `comment` begins with its #, or is empty.
pub data Words { list: [Str; kept_words] = [""; kept_words], size: Size = 0, comment: Str = "" }

inline fn Words.add(edit self, word: Str) {
  from word

  if @size == kept_words { return }
  @list[@size] = word
  @size += 1
}

// Where files were joined, any line may begin with a byte order mark.
pub fn words_of(line: [u8]) -> Words {
  text = line.utf8() else fail mistake("the line isn't UTF-8")
  split(text.trim_prefix("\u{feff}"))
}

// Splits a line at spaces that aren't in quotes. A word that begins with # starts a comment.
inline fn split(line: Str) -> Words {
  var words = Words {}, at: Size = 0
  while at < line.size {
    if line[at] == ' ' {
      at += 1
      continue
    }

    // Most words are printable ASCII, which needs no trimming and no other checks.
    if line[at] == '"' {
      end = line.skip(at + 1, in_quotes)
      if line.get(end) == '"' and end > at + 1 and line[at + 1] != ' ' and line[end - 1] != ' ' {
        words.add(line[at + 1..end])
        at = end + 1
        continue
      }
    } else if line[at] != '#' {
      end = line.skip(at, visible)
      if end == line.size or (end > at and spaces.has(line[end])) {
        words.add(line[at..end])
        at = end + 1
        continue
      }
    }

    (_, rest) = unicode.split_prefix_where(line[at..], is_skipped_before_a_word)
    if rest.is_empty() or rest.starts_with("#") {
      check_comment(rest)
      words.comment = rest
      break
    }

    (word, after) = first_word(rest)
    words.add(checked(word))
    at = line.size - after.size
  }

  words
}

const vertical_tab: u8 = 0xb
const form_feed: u8 = 0xc
const spaces = ascii_set(" \t\r")
const visible = ascii_set_where(c => c is '!'..='~')
const in_quotes = ascii_set_where(c => c is ' '..='~' and c != '"')

// A no-break space, like the other spaces outside ASCII, can't be told from a plain one by eye.
fn is_gap(char: Char) -> Bool {
  char is '\t' | '\r' or (char.is_space() and not char.is_unsafe_to_print())
}

// A form feed is a page break, which may stand before a word and is harmless there. It isn't a gap,
// so it doesn't end a word: inside one or at its end, it's refused as a control character.
fn is_skipped_before_a_word(char: Char) -> Bool { is_gap(char) or char == Char(form_feed) }

// The line breaks other than LF and CR: a vertical tab, a form feed, and Unicode's next line, line
// separator and paragraph separator.
const rare_breaks: List<Text> = ["\u{b}", "\u{c}", "\u{85}", "\u{2028}", "\u{2029}"]

// An editor may show what follows a line break as a line of its own, which mustn't be skipped
// unread.
fn check_comment(comment: Str) {
  if not may_have_a_break(comment.trim_end()) { return }

  text = unicode.trim(comment)  // Every line break is a space too.
  if rare_breaks.any(line_break => text.contains(line_break)) {
    fail mistake("the comment has more text after a line break, so end the line with LF or CR LF")
  }

  if text.has('\r') {
    fail mistake("the comment has more text after a CR, so end the line with LF or CR LF")
  }
}

// One quick pass, for the last two bytes of any line break that's after the comment's #.
simd fn may_have_a_break(comment: [u8]) -> Bool {
  if comment.size <= 16 { return comment.any(byte => byte is not ' '..='~') }

  for start in 0..comment.size - 1 by 16 {
    window = comment[min(start, comment.size - 17)..][..17]
    if masks.bitmask_x16(k => may_end_a_break(window[k], window[k + 1])) != 0 { return true }
  }

  false
}

inline fn may_end_a_break(before: u8, byte: u8) -> Bool {
  is_ascii_break = (byte >= vertical_tab) & (byte <= '\r')  // The form feed is between those two.
  is_next_line = (before == 0xc2) & (byte == 0x85)          // U+0085 is C2 85 in UTF-8.

  // The line separator, U+2028, is E2 80 A8, and the paragraph separator, U+2029, is E2 80 A9.
  may_be_a_separator = (before == 0x80) & ((byte == 0xa8) | (byte == 0xa9))
  is_ascii_break | is_next_line | may_be_a_separator
}

fn first_word(text: Str) -> (Str, Str) {
  if text.strip_prefix("\"") is some(quoted) {
    (word, some(after)) = quoted.cut('"') else fail mistake("a quote isn't closed")
    return (word, after)
  }

  if starts_with_a_curly_quote(text) {
    fail mistake("a word can't begin with a curly quote, so use straight quotes")
  }

  unicode.split_prefix_where(text, char => not is_gap(char))
}

// A mail or a word processor may put one of these in place of a straight quote.
fn starts_with_a_curly_quote(text: Str) -> Bool {
  text.starts_with("“") or text.starts_with("”") or text.starts_with("„")
}

// Writes a name that was read from a line, so that it's read the same way again. One that holds a
// quote was written without any around it, so it needs none.
pub fn as_word(name: Str) -> Text {
  needs_quotes = name.starts_with("#") or starts_with_a_curly_quote(name) or name.chars.any(is_gap)
  if needs_quotes { "\"{name}\"" } else { name }
}

fn checked(word: Str) -> Str {
  if names.is_blank(word) { fail mistake("a name can't be blank") }
  for char in word.chars {
    if char.is_unsafe_to_print() { fail mistake("a word can't hold a control character") }
  }

  unicode.trim(word)
}
