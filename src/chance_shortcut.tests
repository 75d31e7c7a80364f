import sim
import ./splitting { odd_pieces, usual_pieces }
import ./statements { parse }

fn followed(line: Str) -> Text { line + "\n" + "chance \"A\" beats B 1\n".repeat(4) }

test "the shortcut for chance lines reads the usual ones" {
  line = each("chance Lions beats Rams 62.5%", "chance \"Red Hawks\" beats \"Rams\" .5\r")
  text = followed(line)
  usual = try usual_chance(text)
  expect parse(line) == :chance(usual.beats, usual.chance) and usual.size == line.size + 1
}

test "whatever the shortcut for chance lines reads, it reads as parse does" (size: u8) {
  for _ in 0..100 {
    names: List<Text> = ["A", "\"B C\"", "beats", "\"\"", "x".repeat(size % 56)]
    var line = "chance {sim.one_of(names)} beats {sim.one_of(names)} {sim.one_of(["1", "5%", "2"])}"
    for _ in 0..Sim.below(3) {
      at = Sim.below(line.size + 1)
      piece = sim.one_of(if Sim.below(2) == 0 { odd_pieces } else { usual_pieces })
      if line.is_boundary(at) { line.insert(at, piece) }
    }

    text = followed(line)
    usual = usual_chance(text) else continue
    expect parse(line) == :chance(usual.beats, usual.chance) and usual.size == line.size + 1
  }
}
