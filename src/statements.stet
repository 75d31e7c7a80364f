// The grammar of a line in a bracket file, or in --follow's input. README.md describes the format.
import ./mistakes { Mistake, mistake }
import ./names
import ./outcomes { Chance }
import ./pairing { Team, TeamCount, max_teams }
import ./splitting { words_of }

// A team beats another in proportion to their strengths.
pub type Strength = F64 where it > 0.0

const worst_rank = 999

pub type Rank = Int where 1 <= it <= worst_rank

// Names are borrowed from the line. `team` is the seed less one, within any conference.
pub data TeamLine {
  team: Team,
  name: Str,
  city: Str,
  strength: Strength?,
  conference: Str? = none,
  rank: Rank? = none,
}

pub data RoundLine { name: Str, byes: TeamCount, is_reseeded: Bool, site: Str? }
pub data Beats { winner: Str, loser: Str }

pub type Statement =
  | conference(Str)
  | team(TeamLine)
  | round(RoundLine)
  | chance(Beats, Chance)
  | result(Beats)

// A line that arrives after the file was read.
pub type Update = result(Beats) | undo(Beats)

// A line's first word, and the form that the whole line has to have.
table Keyword | form: Str {
  conference  | "conference NAME"
  team        | "team SEED NAME city CITY [strength NUMBER] [conference NAME] [rank NUMBER]"
  round       | "round NAME [byes COUNT] [reseed] [at CITY]"
  chance      | "chance TEAM beats TEAM CHANCE"
  result      | "result TEAM beats TEAM"
  undo        | "undo TEAM beats TEAM"
}

fn expected(keyword: Keyword) -> Mistake {
  mistake("expected {keyword.form}, with quotes around a name that has spaces")
}

// Returns none for a line that's blank or only has a comment.
pub fn parse(line: [u8]) -> Statement? {
  found = words_of(line)
  words = found.list[..found.size]
  match words {
    [] => none
    ["team", seed, name, "city", city, ..] => :team(parse_team(seed, name, city, words[5..]))
    ["round", ..] if starts_with_hash_and_digit(found.comment) => {
      // A round's options follow its name, so in `round Round #2 reseed` the comment hides them.
      fail mistake(
        "a # and a digit would start a comment, so put quotes around a name that has them"
      )
    }
    ["round", name, ..] => :round(parse_round(name, words[2..]))
    ["chance", winner, "beats", loser, chance] => {
      :chance(Beats { winner, loser }, parse_chance(chance))
    }
    ["result", winner, "beats", loser] => :result(Beats { winner, loser })
    ["conference", name] => :conference(name)
    [first, ..] if Keyword.from_name(first) is some(keyword) and keyword != :undo => {
      fail expected(keyword)
    }
    else => fail mistake("expected conference, team, round, chance or result, not {words[0]}")
  }
}

// Any comment's first byte is its #.
fn starts_with_hash_and_digit(comment: Str) -> Bool {
  comment.get(1) is some(byte) and byte.is_digit()
}

// Returns none for a line that's blank or only has a comment.
pub fn parse_update(line: [u8]) -> Update? {
  found = words_of(line)
  words = found.list[..found.size]
  match words {
    [] => none
    ["result", winner, "beats", loser] => :result(Beats { winner, loser })
    ["undo", winner, "beats", loser] => :undo(Beats { winner, loser })
    ["result", ..] => fail expected(:result)
    ["undo", ..] => fail expected(:undo)
    else => fail mistake("expected result or undo, not {words[0]}")
  }
}

// Each option may be given once, in any order.
fn parse_team(seed: Str, name: Str, city: Str, options: [Str]) -> TeamLine {
  var strength: Str? = none, conference: Str? = none, rank: Str? = none
  for at in 0..options.size by 2 {
    match options[at..] {
      ["strength", word, ..] if strength is none => strength = word
      ["conference", word, ..] if conference is none => conference = word
      ["rank", word, ..] if rank is none => rank = word
      else => fail expected(:team)
    }
  }

  var team = TeamLine { team: 0, name, city, strength: none, conference }
  if strength is some(word) { team.strength = parse_strength(word) }
  if rank is some(word) { team.rank = parse_rank(word) }
  if seed.parse_digits(10) is some(number) and 1 <= number <= max_teams {
    return TeamLine { ..team, team: u8(number - 1) }
  }

  fail mistake("a seed{team.within()} is a whole number from 1 to {max_teams}, not {seed}")
}

// What a message adds to say whose seeds it means.
pub fn TeamLine.within(self) -> Text {
  if @conference is some(name) { " in conference {name}" } else { "" }
}

fn parse_rank(word: Str) -> Rank {
  if word.parse_digits(10) is some(number) and 1 <= number <= worst_rank { return Int(number) }
  fail mistake("a rank is a whole number from 1 to {worst_rank}, not {word}")
}

fn parse_strength(word: Str) -> Strength {
  if word.to_float() is some(number) and number > 0.0 { return number }
  fail mistake("a strength is a number above 0, not {word}")
}

pub fn chance_of(word: Str) -> Chance? {
  whole = if word.ends_with("%") { 100.0 } else { 1.0 }
  number = try word.trim_suffix("%").to_float()
  if 0.0 <= number <= whole { number / whole } else { none }
}

fn parse_chance(word: Str) -> Chance {
  chance_of(word) else fail mistake("a chance is from 0% to 100%, or from 0 to 1, not {word}")
}

fn parse_byes(word: Str) -> TeamCount {
  if word.parse_digits(10) is some(number) and 0 <= number <= max_teams - 2 { return Int(number) }
  fail mistake("byes is a whole number from 0 to {max_teams - 2}, not {word}")
}

// Each option may be given once, in any order.
fn parse_round(name: Str, options: [Str]) -> RoundLine {
  if names.key(name) == "reseed" { fail mistake("the round needs a name first, before reseed") }

  var byes: TeamCount? = none, is_reseeded = false, site: Str? = none, at = 0
  while at < options.size {
    match options[at..] {
      ["byes", count, ..] if byes is none => {
        byes = parse_byes(count)
        at += 2
      }
      ["reseed", ..] if not is_reseeded => {
        is_reseeded = true
        at += 1
      }
      ["at", city, ..] if site is none => {
        if names.key(city) == "reseed" {
          fail mistake("the round needs a site after at, before reseed")
        }

        site = city
        at += 2
      }
      else => fail expected(:round)
    }
  }

  RoundLine { name, byes: byes else 0, is_reseeded, site }
}
