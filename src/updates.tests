import ./bracket_file { no_conferences }

test "after the file, any first word but result and undo is what's reported" {
  first = each("conference", "team", "round", "chance", "Result", "UNDO", "results", "é", "4")
  rests = [
    "",
    "East",
    "4 Dogs city Dallas",
    "17 Dogs city Dallas",
    "Round #2 reseed",
    "Extra at reseed",
    "Bees beats Cats",
    "Bees beats Cats 50%",
    "Bees beats Cats 200%",
  ]
  var under_way = bracket_file.read(no_conferences)
  for rest in rests {
    expect enter_line(edit under_way, 7, "{first} {rest}") fails Problem {
      line: 7,
      message: "expected result or undo, not {first}",
    }
  }
}

const name_pieces: List<Text> = [
  "",
  "x",
  "é",
  " ",
  "\u{a0}",
  "\u{3000}",
  "\u{feff}",
  "#",
  "“",
  "”",
  "„",
  "'",
  ",",
  "\"",
  "beats",
]

test "a refused undo lists results that work as shown, with just the quotes that they need" {
  (first, second) = (each(name_pieces), each(name_pieces))
  for name in ["{first}{second}Z", "Z{first}{second}"] {
    written = if name.has('"') { name } else { "\"{name}\"" }
    file = """
      team 1 {written} city Austin strength 1
      team 2 B city Boston strength 1
      team 3 C city Camden strength 1
      team 4 D city Dallas strength 1
      round First byes 2
      round Second byes 1
      round Final
      result C beats D
      result C beats B
      result C beats {written}
      """

    // A name that holds a quote can't be quoted, so some of those can't be written at all.
    var under_way = bracket_file.read(file) catch _ {
      expect name.has('"')
      continue
    }

    var message = ""
    _ = enter_line(edit under_way, 1, "undo C beats D") catch e { message = e.message }
    listed = try message.cut_text("first undo ").1
    for game in listed.split_text(", then ") {
      if game.ends_with("\"") and not name.has('"') {
        expect enter_line(edit under_way, 1, "undo {game.replace("\"", "")}") fails Problem { .. }
      }

      expect enter_line(edit under_way, 1, "undo {game}") is some(:undone(_))
    }

    expect enter_line(edit under_way, 1, "undo C beats D") is some(:undone(_))
  }
}
