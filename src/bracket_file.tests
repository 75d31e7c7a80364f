import random
import ./samples { AnyTeams, respelled, word }
import ./updates

pub const no_conferences = """
  team 1 Ants city Austin strength 3
  team 2 Bees city Boston strength 1
  team 3 Cats city Camden strength 1
  round Semi byes 1
  round Final reseed at Denver

  """

fn problem(file: Str) -> Text {
  _ = read(file) catch e {
    return if e.line is some(line) { "{line}: {e.message}" } else { e.message }
  }

  "accepted"
}

fn changed(from: Str, to: Str) -> Text { problem(no_conferences.replace(from, to)) }

test "a file gives the teams, the rounds and the chances" {
  found = read(no_conferences)
  setup = found.finals.bracket.setup
  expect found.teams[1] == Entrant { name: "Bees", city: "Boston" }
  expect found.rounds[1] == Round { name: "Final", site: "Denver" }
  expect setup.schedule.rounds[0] == Shape { byes: 1, games: 1, is_reseeded: false }
  expect setup.schedule.rounds[1] == Shape { byes: 0, games: 1, is_reseeded: true }
  expect (setup.chances[0][1], setup.chances[1][0]) == (0.75, 0.25)
}

test "a chance line overrides the strengths of just its pair" {
  chances = read("chance CATS beats ants 87.5%\n" + no_conferences).finals.bracket.setup.chances
  expect (chances[2][0], chances[0][2], chances[0][1]) == (0.875, 0.125, 0.75)
}

test "extreme strengths still give chances" {
  chances = read(
    no_conferences.replace("h 3", "h 1e-308").replace("h 1\n", "h 1e308\n")
  ).finals.bracket.setup.chances
  expect (chances[0][1], chances[1][0], chances[1][2]) == (0.0, 1.0, 0.5)
}

const strengths: List<Text> = ["1e-308", "1e-17", "0.1", "1", "3", "1500", "1e17", "1e308"]

test "with any strengths and chance lines, each round adds up to one" (teams: AnyTeams, seed: u64) {
  var rng = random.new(seed), file = ""
  sample = samples.any_playoff(teams, edit rng)
  for team in 0..teams {
    file.add("team {team + 1} T{team} city C strength {strengths[rng.below(strengths.size)]}\n")
    for other in 0..team {
      (a, b) = if rng.below(2) == 0 { (team, other) } else { (other, team) }
      if rng.below(3) == 0 { file.add("chance T{a} beats T{b} {sample.chances[a][b]}\n") }
    }
  }

  for at, round in sample.rounds {
    file.add("round R{at} byes {round.byes}{if round.is_reseeded { " reseed" } else { "" }}\n")
  }

  var under_way = read(file)
  for (winner, loser) in samples.any_history(sample, edit rng) {
    samples.expect_each_to_add_up_to_one(under_way.finals.bracket.stages)
    expect updates.enter_line(edit under_way, 1, "result T{winner} beats T{loser}") is not none
  }
}

test "teams and results may be in any order, in a file from Windows" {
  file = "\u{feff}result Cats beats Ants\nresult Cats beats Bees\nresult Cats beats Bees\n"
    + no_conferences.replace("team 1", "team X").replace("team 2", "team 1").replace("X", "2")
  under_way = read(file.replace("\n", "\r\n"))
  expect under_way.teams.map(team => team.name).join(" ") == "Bees Ants Cats"
  expect under_way.finals.bracket.results[..3] == [u8(2), u8(2), none]
}

// An editor may show any of these as the end of a line.
const line_ends: List<Text> = ["\n", "\r\n", "\r\r\n", "\r", "\r\r", "\r\t", "\r \n"]
const rare_line_ends: List<Text> = ["\u{2028}", "\u{2029}", "\u{85}", "\u{b}", "\u{c}"]
const comments: List<Text> = ["", " ", " #", " # note", "\n# note", "\r# note", " # \"é\" # 2"]

test "no line is lost, whatever comment and line end come before it" {
  lines = (no_conferences + "chance Ants beats Bees 10%\nresult Bees beats Cats").lines()
  usual = read(lines.join("\n"))
  for at in 1..lines.size {
    for comment in comments {
      for end in line_ends + if comment.has('#') { rare_line_ends } else { [] } {
        file = lines[..at].join("\n") + comment + end + lines[at..].join("\n")
        found = read(file) catch e {
          expect not end.has('\n') and e.line == at + comment.count("\n")
          continue
        }

        expect found == usual
      }
    }
  }
}

test "a round is reseeded even if the space before the word is a no-break one" {
  found = read(no_conferences.replace("Final reseed", "Final\u{a0}reseed"))
  expect found.finals.bracket.setup.schedule.rounds[1].is_reseeded
  expect found.rounds[1].name == "Final"
}

test "mistakes in the teams" {
  expect problem("") == "a playoff needs at least 2 teams"
  expect problem("team 1 A city B") == "a playoff needs at least 2 teams"
  expect changed("team 3", "team 17") == "3: a seed is a whole number from 1 to 16, not 17"
  expect changed("team 3", "team 1") == "3: seed 1 is already taken"
  expect changed("team 2", "team 4") == "no team has seed 2"
  expect changed("Cats", "ANTS") == "3: there's already a team called ANTS"
}

test "mistakes in the rounds" {
  expect changed("byes 1", "") == "4: 3 teams with 0 byes leave one with no opponent"
  expect changed("byes 1", "byes 3") == "4: 3 teams with 3 byes leave no game to play"
  expect changed("reseed", "byes 1") == "5: 2 teams with 1 bye leave no game to play"
  expect changed("Final", "semi") == "5: there's already a round called semi"
  expect changed("round Final", "#") == "the rounds leave 2 teams, so another is needed"
  expect changed("round", "#") == "the rounds leave 3 teams, so another is needed"
  expect problem(no_conferences + "round More") == "6: the champion is decided before this round"
}

test "two teams or two rounds can't share a name, however it's spelled" (seed: u64) {
  var rng = random.new(seed)
  first = word(respelled("Côte Nord", edit rng))
  second = word(respelled("Côte Nord", edit rng))
  expect problem(no_conferences.replace("Ants", first).replace("Cats", second))
    .starts_with("3: there's already a team called")
  expect problem(no_conferences.replace("Semi", first).replace("Final", second))
    .starts_with("5: there's already a round called")
}

test "no name can be blank, however it's spelled" (seed: u64) {
  var rng = random.new(seed)
  for (line, name) in [(1, "Ants"), (2, "Boston"), (4, "Semi"), (5, "Denver")] {
    expect changed(name, word(respelled(" ", edit rng))) == "{line}: a name can't be blank"
    expect changed(name, "\u{ad}\u{200b}\u{2060}\u{feff}") == "{line}: a name can't be blank"
  }
}

test "mistakes in the chances" {
  expect changed(" strength 3", "") == "Ants and Bees need a chance line, or a strength each"
  expect problem(no_conferences + "chance Ants beats Dogs 1") == "6: there's no team called Dogs"
  expect problem(no_conferences + "chance Ants beats ants 1") == "6: a team can't play itself"
  expect problem(no_conferences + "chance Ants beats Bees 1\nchance Bees beats Ants 0")
    == "7: Bees and Ants already have a chance"
}

test "the first mistake in the chances is reported, however their names are spelled" {
  first = each("Ants", "ANTS")
  second = each("Bees", "BEES")
  pair = "chance {first} beats Bees 1\nchance {second} beats Ants 0\n"
  expect problem(no_conferences + pair + "chance Dogs beats Ants 1")
    == "7: {second} and Ants already have a chance"
  expect problem(pair + no_conferences) == "2: {second} and Ants already have a chance"
  expect problem(no_conferences + "chance {first} beats Ants 1\n" + pair)
    == "6: a team can't play itself"
  expect problem(no_conferences + pair + "team 1 Dogs city Dallas") == "8: seed 1 is already taken"
}

test "mistakes in the results" {
  expect problem(no_conferences + "result Ants beats Bees")
    == "6: that game isn't certain yet, so an earlier result is missing"
  expect problem(no_conferences + "result Bees beats Cats\nresult Cats beats Bees")
    == "7: that game already has the opposite result"
  expect problem(no_conferences + "result Ants beats Cats\nresult Bees beats Cats")
    == "6: those teams can't meet, given the other results"
}

test "a damaged file is read or refused" (position: u16, new_byte: u8?) {
  var file = concat([no_conferences, "chance Ants beats Bees 50%\nresult Bees beats Cats\n"])
  at = Int(position) % file.size
  if new_byte is some(byte) { file[at] = byte } else { file.truncate(at) }
  _ = read(file) catch _ { return }
}

const two_conferences = """
  conference East
  conference West
  team 1 Ants city Austin strength 3 conference East rank 4
  team 2 Bees city Boston strength 1 conference East rank 2
  team 1 Cats city Camden strength 1 conference West rank 30
  team 2 Dogs city Dallas strength 1 conference West rank 1
  round Semis
  round Final

  """

const unranked = two_conferences.replace(" rank", " # rank")

fn with_change(from: Str, to: Str) -> Text { problem(two_conferences.replace(from, to)) }

test "conferences are in the order of their lines, which may stand anywhere" {
  found = read(two_conferences.replace("conference East\n", "") + "conference \"\u{200b}EAST\"")
  expect found.conference_names == ["West", "\u{200b}EAST"]
  expect found.teams.map(team => team.name).join(" ") == "Cats Dogs Ants Bees"
  expect found.finals.members == [1, 3, 2, 0]
}

test "a chance line finds its own teams, though other conferences have their seeds" {
  found = read(two_conferences + "chance Cats beats Dogs 12.5%\n" + "# padding\n".repeat(8))
  expect found.conferences.map(each => each.bracket.setup.chances[0][1]) == [0.75, 0.125]
}

test "mistakes in the conferences" {
  expect with_change("conference West\n", "")
    == "1: a file with a conference needs at least 2 of them"
  expect with_change("West\n", "EAST\n") == "2: there's already a conference called EAST"
  expect with_change("West\n", "North\n") == "5: there's no conference called West"
  expect with_change("conference West rank 1", "rank 1") == "6: Dogs needs a conference"
  expect with_change("West rank 1", "East rank 1") == "2: conference West needs at least 2 teams"
  expect problem(two_conferences + "conference North")
    == "9: conference North needs at least 2 teams"
  expect problem(two_conferences + "team 3 Eels city Erie conference West")
    == "2: conference West has 3 teams, but East has 2"
  expect problem(two_conferences + "team 3 Eels city Erie conference West\n".repeat(13))
    == "21: the conferences can't have more than 16 teams in all"
  expect problem("conference East\nconference West") == "1: conference East needs at least 2 teams"
  expect changed("Boston", "Boston conference East") == "2: there's no conference called East"
}

test "mistakes in the conferences' teams" {
  expect with_change("2 Dogs", "1 Dogs") == "6: seed 1 is already taken in conference West"
  expect with_change("2 Dogs", "4 Dogs") == "no team has seed 2 in conference West"
  expect with_change("2 Dogs", "0 Dogs")
    == "6: a seed in conference West is a whole number from 1 to 16, not 0"
  expect with_change("Dogs", "ants")
    == "6: there's already a team called ants, in this conference or another"
  expect problem(two_conferences.replace(" strength 3", "") + "chance Ants beats Bees 1")
    == "Ants and Cats need a chance line, or a strength each"
}

test "mistakes in the rounds of a file with conferences" {
  expect with_change("Semis", "Semis byes 2")
    == "7: 2 teams in each conference with 2 byes leave no game to play"
  expect with_change("Final", "Final byes 1")
    == "8: 2 conference champions with 1 bye leave no game to play"
  expect with_change("round", "#")
    == "the rounds leave 2 teams in each conference, so another is needed"
  expect with_change("round Final", "")
    == "the rounds leave 2 conference champions, so another is needed"
  expect problem(two_conferences + "round More") == "9: the champion is decided before this round"
}

test "mistakes in the ranks" {
  expect with_change("rank 30", "rank 04") == "5: rank 4 is already taken"
  expect with_change(" rank 4", "") == "3: Ants needs a rank, since another team has one"
  expect changed("Boston", "Boston rank 1")
    == "2: a rank needs conference lines, and this file has none"
  expect problem(unranked.replace("Final", each("Final", "Final reseed", "Final reseed at Erie")))
    == "8: the teams need ranks, since this round of champions is reseeded or has no site"
  expect problem(unranked.replace("Final", "Final at Erie").replace("Semis", "Semis reseed"))
    == "accepted"
}

test "a damaged file with conferences is read or refused" (position: u16, new_byte: u8?) {
  var file = concat([two_conferences, "result Bees beats Ants\nresult Cats beats Dogs\n"])
  at = Int(position) % file.size
  if new_byte is some(byte) { file[at] = byte } else { file.truncate(at) }
  _ = read(file) catch _ { return }
}
