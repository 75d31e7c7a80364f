// Byte order marks, which any line may begin with where files were joined.
import random
import server/scenarios { CommandResult, run_command, write_file }
import ../main { refusal, with_tool }
import ../samples { FewTeams, word }
import ./fixtures { before_any_result, three_teams, with_red_sox }

test "joined files may have byte order marks, and what's like a refused line is still taken"
    with scenarios {
  file = """
    team 1 Comets  city Chicago    strength 3 #1 seed
    team 2 Herons  city "“H”"    strength 2
    team 3 Nomads  city "New York" strength 2
    team 4 Yetis   city "New York" strength 1.5
    team 5 Otters  city reseed     strength 1
    team 6 Pilots  city Portland   strength 1

    round "Wild Card" byes 2
    round "Round #2" reseed # 2 games, “reseeded”
    round Final       at "Las Vegas"

    chance Nomads beats Pilots 60%  # This overrides their strengths.
    \u{feff}# Saturday
    \u{feff}result Pilots beats Nomads

    """
  stdout = """
    Wild Card: matchups
       certain  (6) Pilots  at (3) Nomads  in New York  won by Pilots
       certain  (5) Otters  at (4) Yetis   in New York

    Wild Card: byes
       certain  (1) Comets
       certain  (2) Herons

    Wild Card: host cities
       certain  New York, at least 2 games

    Round #2: matchups
       certain  (6) Pilots  at (1) Comets  in Chicago
         60.0%  (4) Yetis   at (2) Herons  in “H”
         40.0%  (5) Otters  at (2) Herons  in “H”

    Round #2: host cities
       certain  Chicago
       certain  “H”

    Final: matchups
         45.7%  (2) Herons  vs (1) Comets  in Las Vegas
         19.3%  (4) Yetis   vs (1) Comets  in Las Vegas
         15.2%  (6) Pilots  vs (2) Herons  in Las Vegas
         10.0%  (5) Otters  vs (1) Comets  in Las Vegas
          6.4%  (6) Pilots  vs (4) Yetis   in Las Vegas
          3.3%  (6) Pilots  vs (5) Otters  in Las Vegas

    Final: host cities
       certain  Las Vegas

    Champion
         47.8%  (1) Comets
         28.4%  (2) Herons
         10.3%  (4) Yetis
          9.3%  (6) Pilots
          4.2%  (5) Otters

    """
  with_tool(file, () => { expect run_command("bracket") == CommandResult { stdout } })
}

test "--follow takes a line with a byte order mark, after one that's mistyped" with scenarios {
  input = """
    Undo Herons beats Nomads
    \u{feff}result Herons beats Nomads

    """
  stdout = """
    Semifinals: matchups
       certain  (4) Red Sox  at (1) Comets  in Chicago
       certain  (3) Nomads   at (2) Herons  in Houston

    Semifinals: host cities
       certain  Chicago
       certain  Houston

    Final: matchups
         37.5%  (2) Herons   at (1) Comets  in Chicago
         37.5%  (3) Nomads   at (1) Comets  in Chicago
         12.5%  (4) Red Sox  at (2) Herons  in Houston
         12.5%  (4) Red Sox  at (3) Nomads  in Omaha

    Final: host cities
         75.0%  Chicago
         12.5%  Houston
         12.5%  Omaha

    Champion
         56.3%  (1) Comets
         15.6%  (2) Herons
         15.6%  (3) Nomads
         12.5%  (4) Red Sox

    === Herons beats Nomads ===

    Semifinals: matchups
       certain  (4) Red Sox  at (1) Comets  in Chicago
       certain  (3) Nomads   at (2) Herons  in Houston  won by Herons

    Semifinals: host cities
       certain  Chicago
       certain  Houston

    Final: matchups
         75.0%  (2) Herons   at (1) Comets  in Chicago
         25.0%  (4) Red Sox  at (2) Herons  in Houston

    Final: host cities
         75.0%  Chicago
         25.0%  Houston

    Champion
         56.3%  (1) Comets
         31.3%  (2) Herons
         12.5%  (4) Red Sox

    """
  mistyped = refusal(1, "expected result or undo, not Undo")
  with_tool(with_red_sox, () => {
    expect run_command("bracket --follow", input) == CommandResult { ..mistyped, stdout }
  })
}

// Each line has a byte order mark or not, at random.
fn with_marks(text: Str, edit rng: random.Rng) -> Text {
  text.split('\n').map(line => "\u{feff}".repeat(rng.below(2)) + line).join("\n")
}

test "a byte order mark at the start of a line changes nothing" (teams: FewTeams, seed: u64)
    with scenarios {
  var rng = random.new(seed)
  sample = samples.playoff_under_way(teams, seed)
  names = samples.any_names(sample, edit rng)
  file = "# notes\r\n\n" + samples.file_text(sample, names, word)
  var input = ""
  for game in samples.games_played(sample, names, word) {
    input.add("result {game}\r\n undo {game}\n# notes\n\nUndo {game}\nresult {game}\n")
  }

  with_tool(file, () => {
    expected = run_command("bracket --follow", input)
    write_file("bracket", with_marks(file, edit rng))
    expect run_command("bracket --follow", with_marks(input, edit rng)) == expected
  })
}

test "just one byte order mark is ignored, on the first line as on any other" with scenarios {
  line = each(1, 2)
  input = "\n".repeat(line - 1) + "\u{feff}\u{feff}result Cats beats Bees\n"
  with_tool(three_teams, () => {
    expect run_command("-", input: input + three_teams)
      == refusal(line, "expected conference, team, round, chance or result, not \u{feff}result")
    expect run_command("bracket --follow", input) == CommandResult {
      ..refusal(line, "expected result or undo, not \u{feff}result"),
      stdout: before_any_result,
    }
  })
}
