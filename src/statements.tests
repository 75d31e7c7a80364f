import random
import sim
import ./samples

pub fn message(line: [u8]) -> Text {
  _ = parse(line) catch e { return e.message }
  "accepted"
}

const lions_beat_rams = Beats { winner: "Lions", loser: "Rams" }

test "each kind of line gives its statement" {
  expect parse("team 16 Rams city \"Los Angeles\"")
    == :team(TeamLine { team: 15, name: "Rams", city: "Los Angeles", strength: none })
  expect parse("team 1 Lions city Detroit strength 2.5")
    == :team(TeamLine { team: 0, name: "Lions", city: "Detroit", strength: 2.5 })
  expect parse("round Semis")
    == :round(RoundLine { name: "Semis", byes: 0, is_reseeded: false, site: none })
  expect parse("round Semis at Québec reseed byes 2")
    == :round(RoundLine { name: "Semis", byes: 2, is_reseeded: true, site: "Québec" })
  expect parse("chance Lions beats Rams 62.5%") == :chance(lions_beat_rams, 0.625)
  expect parse("chance Lions beats Rams 1") == :chance(lions_beat_rams, 1.0)
  expect parse("result Lions beats Rams") == :result(lions_beat_rams)
}

test "a team's options may be in any order" {
  (a, b, c) = ("strength 2", "conference \"Big East\"", "rank 999")
  options =
    each("{a} {b} {c}", "{a} {c} {b}", "{b} {a} {c}", "{b} {c} {a}", "{c} {a} {b}", "{c} {b} {a}")
  expect parse("team 2 rank city conference {options}") == :team(TeamLine {
    team: 1,
    name: "rank",
    city: "conference",
    strength: 2.0,
    conference: "Big East",
    rank: 999,
  })

  expect parse(b) == :conference("Big East")
}

test "a team's options are known, whole and given once" {
  options = each(
    "rank",
    "conference",
    "seed 1",
    "rank 1 rank 1",
    "conference E conference E",
    "strength 1 strength 1",
    "strength 1 conference E rank 1 x",
    "strength 1 conference E rank 1 rank 2",
  )
  expect message("team 1 A city B {options}").starts_with("expected team SEED NAME")
}

test "a rank is from 1 to 999" {
  word = each("0", "1000", "-1", "+1", "1.0", "first", "99999999999999999999")
  expect message("team 1 A city B rank {word}")
    == "a rank is a whole number from 1 to 999, not {word}"
}

test "a conference has one name" {
  expect message(each("conference", "conference Big East")).starts_with("expected conference NAME,")
}

test "spaces and comments are skipped" {
  expect parse(each("", " \t", "# an \"open quote")) is none
  expect parse("\tresult  Lions\tbeats \" Rams\"  # 24 to 23\r") == :result(lions_beat_rams)
  expect parse("result \"#1\" beats O'Neil#2") == :result(Beats { winner: "#1", loser: "O'Neil#2" })
}

test "a seed is from 1 to 16" {
  seed = each("0", "17", "-1", "1.0", "99999999999999999999")
  expect message("team {seed} A city B") == "a seed is a whole number from 1 to 16, not {seed}"
}

test "a strength has to be positive and finite" {
  word = each("0", "-2", "nan", "inf", "1e999", "1e-999")
  expect message("team 1 A city B strength {word}") == "a strength is a number above 0, not {word}"
}

test "a chance has to be in range" {
  word = each("64", "1.01", "100.1%", "-0.1", "%", "50%%", "nan")
  expect message("chance A beats B {word}")
    == "a chance is from 0% to 100%, or from 0 to 1, not {word}"
}

test "a round's options are known, whole and given once" {
  options = each("byes", "at", "reseeded", "reseed reseed", "byes 1 byes 1", "at A at B")
  expect message("round R {options}").starts_with("expected round NAME [byes COUNT]")
}

test "a round's line that says reseed is reseeded or refused" (seed: u64) {
  var rng = random.new(seed)
  for _ in 0..50 {
    var line = "round", reseeds = 0
    for _ in 0..1 + rng.below(4) {
      if rng.below(3) == 0 {
        respelled = samples.word(samples.respelled("reseed", edit rng))
        line.add(" " + sim.one_of(["reseed", "\"reseed\"", respelled]))
        reseeds += 1
      } else {
        line.add(" " + sim.one_of(["Semis", "byes", "byes 2", "at", "at Denver"]))
      }
    }

    statement = parse(line) catch _ { continue }
    some(:round(round)) = statement else panic("the line begins with round")
    expect reseeds == Int(round.is_reseeded)
  }
}

// A name such as `Round #2`, `#10` or `Game#3`.
fn any_numbered_name() -> Text {
  words = List.filled_by(1 + Sim.below(3), _ => {
    sim.one_of(["", "", "Game"]) + sim.one_of(["", "#"]) + "{Sim.below(12)}"
  })

  words.join(sim.one_of([" ", "\u{a0}"]))
}

test "a round with numbers in its names is read whole, or else asks for quotes" (
  byes: u8,
  is_reseeded: Bool,
  seed: u64,
) {
  var rng = random.new(seed)
  for _ in 0..20 {
    (name, site) = (any_numbered_name(), any_numbered_name())
    meant = RoundLine { name, byes: byes % 15, is_reseeded, site }
    (a, b) = (sim.one_of(["", "\""]), sim.one_of(["", "\""]))
    var options: List<Text> = [
      "byes {meant.byes}",
      "at {b}{site}{b}",
      if is_reseeded { "reseed" } else { "" },
    ]
    rng.shuffle(edit options)
    line = "round {a}{name}{a} {options.join(" ")}"
    found = parse(line) catch e {
      expect e.message.contains("quotes") and (a.is_empty() or b.is_empty())
      continue
    }

    expect found == :round(meant)
  }
}

test "a comment changes nothing, unless it's a round's and begins with # and a digit" {
  line =
    each("round R ", "round \"R\"", "team 1 A city B ", "conference E ", "result A beats B ", "")
  for char in "0123456789/: #a²٢２".chars {
    commented = "{line}#{char} games"
    if line.starts_with("round") and char is '0'..='9' {
      expect message(commented).contains("put quotes around")
    } else {
      expect parse(commented) == parse(line)
    }
  }
}

test "a round's missing name is what's reported, whatever follows it" {
  name = each("reseed", "\"reseed\"", "RESEED", "\" Re\u{ad}seed\u{200b}\"", "re\u{17f}eed")
  options = each("", "reseed", "byes 2", "at Denver", "Semis")
  expect message("round {name} {options}") == "the round needs a name first, before reseed"
}

test "a round's missing site is what's reported, whatever follows it" {
  site = each("reseed", "\"reseed\"", "RESEED", "\" Re\u{ad}seed\u{200b}\"", "re\u{17f}eed")
  options = each("at |", "at | reseed", "reseed at |", "at | byes 2", "at | Denver")
  expect message("round R {options.replace("|", site)}")
    == "the round needs a site after at, before reseed"
}

test "a team or its city may be called reseed, and a round or its site nearly so" {
  expect parse("team 1 reseed city reseed")
    == :team(TeamLine { team: 0, name: "reseed", city: "reseed", strength: none })
  name = each("Reseeded", "re seed", "reseed 2")
  expect parse("round \"{name}\" at \"{name}\"")
    == :round(RoundLine { name, byes: 0, is_reseeded: false, site: name })
}

expect message("round R byes 15") == "byes is a whole number from 0 to 14, not 15"

expect message("team 1 Rams city Los Angeles")
  == "expected team SEED NAME city CITY [strength NUMBER] [conference NAME] [rank NUMBER], "
    + "with quotes around a name that has spaces"

expect parse_update("undo Lions beats \"Rams\"  # too early") == :undo(lions_beat_rams)
expect message("score 3") == "expected conference, team, round, chance or result, not score"

test "any line is read or refused" (keyword: u8, rest: List<u8>) {
  _ = message(concat([["", "team ", "round ", "chance \"", "result "][keyword % 5], rest]))
}
