import random
import ./samples { is_close, respelled, word }

const three_teams = """
  team 1 Ants city Austin strength 3
  team 2 Bees city Boston strength 1
  team 3 Cats city Camden strength 1
  round Semi byes 1
  round Final reseed at Denver

  """

fn problem(file: Str) -> Text {
  _ = read(file) catch e {
    return if e.line is some(line) { "{line}: {e.message}" } else { e.message }
  }

  "accepted"
}

fn changed(from: Str, to: Str) -> Text { problem(three_teams.replace(from, to)) }

test "a file gives the teams, the rounds and the chances" {
  found = read(three_teams)
  bracket = found.finals.playoff.bracket
  expect found.teams[1] == Entrant { name: "Bees", city: "Boston" }
  expect found.rounds[1] == Round { name: "Final", site: "Denver" }
  expect bracket.schedule.rounds[0] == Shape { byes: 1, games: 1, is_reseeded: false }
  expect bracket.schedule.rounds[1] == Shape { byes: 0, games: 1, is_reseeded: true }
  expect (bracket.chances[0][1], bracket.chances[1][0]) == (0.75, 0.25)
}

test "a chance line overrides the strengths of just its pair" {
  chances = read("chance CATS beats ants 87.5%\n" + three_teams).finals.playoff.bracket.chances
  expect (chances[2][0], chances[0][2], chances[0][1]) == (0.875, 0.125, 0.75)
}

test "extreme strengths still give chances" {
  chances = read(
    three_teams.replace("h 3", "h 1e-308").replace("h 1\n", "h 1e308\n")
  ).finals.playoff.bracket.chances
  expect (chances[0][1], chances[1][0], chances[1][2]) == (0.0, 1.0, 0.5)
}

const strengths: List<Text> = ["1e-308", "1e-17", "0.1", "1", "3", "1500", "1e17", "1e308"]

type Teams = Int where 2 <= it <= 16

test "with any strengths and chance lines, each round adds up to one" (teams: Teams, seed: u64) {
  var rng = random.new(seed), file = ""
  sample = samples.any_playoff(teams, edit rng)
  for team in 0..teams {
    file.add("team {team + 1} T{team} city C strength {strengths[rng.below(strengths.size)]}\n")
    for other in 0..team {
      (a, b) = if rng.below(2) == 0 { (team, other) } else { (other, team) }
      if rng.below(3) == 0 { file.add("chance T{a} beats T{b} {sample.chances[a][b]}\n") }
    }
  }

  for at, round in sample.rounds {
    file.add("round R{at} byes {round.byes}{if round.is_reseeded { " reseed" } else { "" }}\n")
  }

  var under_way = read(file)
  for (winner, loser) in samples.any_history(sample, edit rng) {
    for stage in under_way.finals.playoff.stages {
      var total = 0.0
      for chance in stage.chances { total += chance }
      expect is_close(total, 1.0)
    }

    expect enter_line(edit under_way, 1, "result T{winner} beats T{loser}") is not none
  }
}

test "teams and results may be in any order, in a file from Windows" {
  file = "\u{feff}result Cats beats Ants\nresult Cats beats Bees\nresult Cats beats Bees\n"
    + three_teams.replace("team 1", "team X").replace("team 2", "team 1").replace("X", "2")
  under_way = read(file.replace("\n", "\r\n"))
  expect under_way.teams.map(team => team.name).join(" ") == "Bees Ants Cats"
  expect under_way.finals.playoff.results[..3] == [u8(2), u8(2), none]
}

// An editor may show any of these as the end of a line.
const line_ends: List<Text> = ["\n", "\r\n", "\r\r\n", "\r", "\r\r", "\r\t", "\r \n"]
const rare_line_ends: List<Text> = ["\u{2028}", "\u{2029}", "\u{85}", "\u{b}", "\u{c}"]
const comments: List<Text> = ["", " ", " #", " # note", "\n# note", "\r# note", " # \"é\" # 2"]

test "no line is lost, whatever comment and line end come before it" {
  lines = (three_teams + "chance Ants beats Bees 10%\nresult Bees beats Cats").lines()
  usual = read(lines.join("\n"))
  for at in 1..lines.size {
    for comment in comments {
      for end in line_ends + if comment.has('#') { rare_line_ends } else { [] } {
        file = lines[..at].join("\n") + comment + end + lines[at..].join("\n")
        found = read(file) catch e {
          expect not end.has('\n') and e.line == at + comment.count("\n")
          continue
        }

        expect found == usual
      }
    }
  }
}

test "a round is reseeded even if the space before the word is a no-break one" {
  found = read(three_teams.replace("Final reseed", "Final\u{a0}reseed"))
  expect found.finals.playoff.bracket.schedule.rounds[1].is_reseeded
  expect found.rounds[1].name == "Final"
}

test "mistakes in the teams" {
  expect problem("") == "a playoff needs at least 2 teams"
  expect problem("team 1 A city B") == "a playoff needs at least 2 teams"
  expect changed("team 3", "team 17") == "3: a seed is a whole number from 1 to 16, not 17"
  expect changed("team 3", "team 1") == "3: seed 1 is already taken"
  expect changed("team 2", "team 4") == "no team has seed 2"
  expect changed("Cats", "ANTS") == "3: there's already a team called ANTS"
}

test "mistakes in the rounds" {
  expect changed("byes 1", "") == "4: 3 teams with 0 byes leave one with no opponent"
  expect changed("byes 1", "byes 3") == "4: 3 teams with 3 byes leave no game to play"
  expect changed("reseed", "byes 1") == "5: 2 teams with 1 bye leave no game to play"
  expect changed("Final", "semi") == "5: there's already a round called semi"
  expect changed("round Final", "#") == "the rounds leave 2 teams, so another is needed"
  expect changed("round", "#") == "the rounds leave 3 teams, so another is needed"
  expect problem(three_teams + "round More") == "6: the champion is decided before this round"
}

test "two teams or two rounds can't share a name, however it's spelled" (seed: u64) {
  var rng = random.new(seed)
  first = word(respelled("Côte Nord", edit rng))
  second = word(respelled("Côte Nord", edit rng))
  expect problem(three_teams.replace("Ants", first).replace("Cats", second))
    .starts_with("3: there's already a team called")
  expect problem(three_teams.replace("Semi", first).replace("Final", second))
    .starts_with("5: there's already a round called")
}

test "no name can be blank, however it's spelled" (seed: u64) {
  var rng = random.new(seed)
  for (line, name) in [(1, "Ants"), (2, "Boston"), (4, "Semi"), (5, "Denver")] {
    expect changed(name, word(respelled(" ", edit rng))) == "{line}: a name can't be blank"
    expect changed(name, "\u{ad}\u{200b}\u{2060}\u{feff}") == "{line}: a name can't be blank"
  }
}

test "mistakes in the chances" {
  expect changed(" strength 3", "") == "Ants and Bees need a chance line, or a strength each"
  expect problem(three_teams + "chance Ants beats Dogs 1") == "6: there's no team called Dogs"
  expect problem(three_teams + "chance Ants beats ants 1") == "6: a team can't play itself"
  expect problem(three_teams + "chance Ants beats Bees 1\nchance Bees beats Ants 0")
    == "7: Bees and Ants already have a chance"
}

test "the first mistake in the chances is reported, however their names are spelled" {
  first = each("Ants", "ANTS")
  second = each("Bees", "BEES")
  pair = "chance {first} beats Bees 1\nchance {second} beats Ants 0\n"
  expect problem(three_teams + pair + "chance Dogs beats Ants 1")
    == "7: {second} and Ants already have a chance"
  expect problem(pair + three_teams) == "2: {second} and Ants already have a chance"
  expect problem(three_teams + "chance {first} beats Ants 1\n" + pair)
    == "6: a team can't play itself"
  expect problem(three_teams + pair + "team 1 Dogs city Dallas") == "8: seed 1 is already taken"
}

test "mistakes in the results" {
  expect problem(three_teams + "result Ants beats Bees")
    == "6: that game isn't certain yet, so an earlier result is missing"
  expect problem(three_teams + "result Bees beats Cats\nresult Cats beats Bees")
    == "7: that game already has the opposite result"
  expect problem(three_teams + "result Ants beats Cats\nresult Bees beats Cats")
    == "6: those teams can't meet, given the other results"
}

test "a damaged file is read or refused" (position: u16, new_byte: u8?) {
  var file = concat([three_teams, "chance Ants beats Bees 50%\nresult Bees beats Cats\n"])
  at = Int(position) % file.size
  if new_byte is some(byte) { file[at] = byte } else { file.truncate(at) }
  _ = read(file) catch _ { return }
}
