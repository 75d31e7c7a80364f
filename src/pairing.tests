import random
import ./plain

fn row_of(teams: [Int]) -> Row {
  var row = [vacant; lanes]
  for lane, team in teams { row[lane] = u8(team) }
  row
}

// These two are written with seeds, as a fan would.
fn seeds(numbers: [Int]) -> Row { row_of(numbers.map(seed => seed - 1)) }

fn drawn(lineup: [Int], byes: TeamCount, is_reseeded: Bool) -> Row {
  Pairer(Shape { byes, games: (lineup.size - byes) / 2, is_reseeded }).draw(seeds(lineup))
}

expect lineup_of([0, 1, 2]) == seeds([1, 2, 3])
expect drawn([1, 2, 3, 4, 5, 6], 2, false) == seeds([1, 2, 3, 6, 4, 5])

test "the losers are squeezed out, and the rest keep their order" {
  squeezer = Squeezer(Shape { byes: 2, games: 2, is_reseeded: false })
  expect squeezer.survivors(seeds([1, 2, 3, 6, 4, 5]), 0b01) == seeds([1, 2, 6, 4])
}

test "the best seed meets the worst only if the round is reseeded" {
  expect drawn([1, 2, 6, 4], 0, true) == seeds([1, 6, 2, 4])
  expect drawn([1, 2, 6, 4], 0, false) == seeds([1, 4, 2, 6])
}

test "in a fixed bracket an underdog takes over a line and its bye, but doesn't host" {
  expect drawn([8, 2, 3, 4], 0, false) == seeds([4, 8, 2, 3])
  expect drawn([6, 2, 3], 1, false) == seeds([6, 2, 3])
  expect drawn([6, 2, 3], 1, true) == seeds([2, 3, 6])
}

fn every_shape() -> List<Shape> {
  var shapes = List<Shape>()
  for games in 0..=8 {
    for byes in 0..=16 - 2 * games {
      for is_reseeded in [false, true] { shapes.push(Shape { byes, games, is_reseeded }) }
    }
  }

  shapes
}

fn any_teams(count: Int, edit rng: random.Rng) -> List<Int> {
  var teams = List.filled_by(16, team => team)
  rng.shuffle(edit teams)
  teams.truncate(count)
  teams
}

test "every shape of round is drawn as the plain version draws it" (seed: u64) {
  var rng = random.new(seed)
  for shape in every_shape() {
    lineup = any_teams(shape.entrants(), edit rng)
    expected = plain.draw(lineup, shape.byes, shape.is_reseeded)
    expect Pairer(shape).draw(row_of(lineup)) == row_of(expected.teams())
  }
}

// Squeezing doesn't look at the teams, so one draw of each shape covers them all.
test "every set of upsets in every shape of round leaves the plain version's survivors" {
  for shape in every_shape() {
    squeezer = Squeezer(shape)
    draw = plain.draw(List.filled_by(shape.entrants(), team => team), shape.byes, false)
    for upsets in 0..1 << shape.games {
      expect squeezer.survivors(row_of(draw.teams()), u8(upsets)) == row_of(draw.survivors(upsets))
    }
  }
}
