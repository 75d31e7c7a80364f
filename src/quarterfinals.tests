import ./pairing { Pairer, Shape, Squeezer }

test "each lane has the draw that its ending gets by itself" (teams: Teams, is_reseeded: Bool) {
  var draw = [u8(0); lanes]
  for k, team in teams { draw[k] = team }

  squeezer = Squeezer(Shape { byes: 0, games: 4, is_reseeded: false })
  pairer = Pairer(Shape { byes: 0, games: 2, is_reseeded })
  found = endings(teams, is_reseeded)
  for upsets in 0..lanes {
    expect found.seats[4 * upsets..][..4].map(team => u8(team))
      == pairer.draw(squeezer.survivors(draw, u8(upsets)))[..4]
  }
}

test "the sets of four are numbered in order, with no gaps" {
  var next = 0
  for d in 0..u8(16) {
    for c in 0..d {
      for b in 0..c {
        for a in 0..b {
          expect numbers([[a; lanes], [b; lanes], [c; lanes], [d; lanes]]) == [u16(next); lanes]
          next += 1
        }
      }
    }
  }

  expect next == sets_of_four
}
