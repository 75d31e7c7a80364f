fn message(line: [u8]) -> Text {
  _ = parse(line) catch e { return e.message }
  "accepted"
}

const lions_beat_rams = Beats { winner: "Lions", loser: "Rams" }

test "each kind of line" {
  expect parse("team 16 Rams city \"Los Angeles\"")
    == :team(TeamLine { team: 15, name: "Rams", city: "Los Angeles", strength: none })
  expect parse("team 1 Lions city Detroit strength 2.5")
    == :team(TeamLine { team: 0, name: "Lions", city: "Detroit", strength: 2.5 })
  expect parse("round Semis")
    == :round(RoundLine { name: "Semis", byes: 0, is_reseeded: false, site: none })
  expect parse("round Semis at Québec reseed byes 2")
    == :round(RoundLine { name: "Semis", byes: 2, is_reseeded: true, site: "Québec" })
  expect parse("chance Lions beats Rams 62.5%") == :chance(lions_beat_rams, 0.625)
  expect parse("chance Lions beats Rams 1") == :chance(lions_beat_rams, 1.0)
  expect parse("result Lions beats Rams") == :result(lions_beat_rams)
}

test "spaces and comments are skipped" {
  expect parse(each("", " \t", "# an \"open quote")) is none
  expect parse("\tresult  Lions\tbeats \" Rams\"  # 24 to 23\r") == :result(lions_beat_rams)
  expect parse("result \"#1\" beats O'Neil#2") == :result(Beats { winner: "#1", loser: "O'Neil#2" })
}

test "numbers are checked" {
  seed = each("0", "17", "-1", "1.0", "99999999999999999999")
  expect message("team {seed} A city B") == "a seed is a whole number from 1 to 16, not {seed}"
}

test "a strength has to be positive and finite" {
  word = each("0", "-2", "nan", "inf", "1e999", "1e-999")
  expect message("team 1 A city B strength {word}") == "a strength is a number above 0, not {word}"
}

test "a chance has to be in range" {
  word = each("64", "1.01", "100.1%", "-0.1", "%", "50%%", "nan")
  expect message("chance A beats B {word}")
    == "a chance is from 0% to 100%, or from 0 to 1, not {word}"
}

test "a round's options are known, whole and given once" {
  options = each("byes", "at", "reseeded", "reseed reseed", "byes 1 byes 1", "at A at B")
  expect message("round R {options}").starts_with("expected round NAME [byes COUNT]")
}

expect message("round R byes 15") == "byes is a whole number from 0 to 14, not 15"

expect message("team 1 Rams city Los Angeles")
  == "expected team SEED NAME city CITY [strength NUMBER], with quotes around a name that has spaces"

expect message("score 3") == "expected team, round, chance or result, not score"
expect message("round \"Wild Card") == "a quote isn't closed"
expect message("round \" \"") == "a name can't be blank"
expect message("round \u{1b}[2J") == "a word can't hold a control character"
expect message([u8(255)]) == "the line isn't UTF-8"

test "any line is read or refused" (keyword: u8, rest: List<u8>) {
  _ = message(concat([["", "team ", "round ", "chance \"", "result "][keyword % 5], rest]))
}
