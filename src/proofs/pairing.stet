// Lemmas that tie squeezing, sorting and pairing to the rules.
part of pairing

pub spec fn starts_with(row: Row, teams: [Team]) -> Bool {
  teams.size <= lanes and every k, team in teams { row[k] == team }
}

// Whether a row has just these teams.
pub spec fn is_lineup(row: Row, teams: [Team]) -> Bool {
  starts_with(row, teams) and every k in teams.size..lanes { row[k] == vacant }
}

proof fn copies_are_counted(row: Row, value: u8) {
  claim rows.copies(row, value) == row.count_of(value)
}

spec fn padded(teams: [Team]) -> List<u8> {
  teams.map(team => u8(team)) + repeated_byte(vacant, lanes - teams.size)
}

proof fn the_network_reseeds(row: Row, teams: [Team]) {
  require is_lineup(row, teams)
  claim starts_with(rows.sort(row), teams.sorted())

  spec in_order = rows.sort(row)
  prove every value: u8 { in_order.count_of(value) == row.count_of(value) } by {
    copies_are_counted(row, value)
  }

  prove row[..] == padded(teams)
  permutation_sorted(in_order[..], padded(teams.sorted()), (a, b) => a < b)
}

pub proof fn pairing_follows_the_rules(shape: Shape, row: Row, lineup: [Team]) {
  require is_lineup(row, lineup), lineup.size == shape.entrants()
  claim starts_with(Pairer(shape).draw(row), rules.drawn(shape, lineup))

  the_network_reseeds(row, lineup)
  spec lines = if shape.is_reseeded { lineup.sorted() } else { lineup }
  prove every seat in 0..shape.entrants() {
    Pairer(shape).draw(row)[seat] == rules.seated(shape, lines, seat)
  } by {
    the_top_line_meets_the_bottom(shape, row, (seat - shape.byes) / 2)
  }
}

// The general code for a round gives the draw that the rules do.
pub proof fn a_round_follows_the_rules(
  shape: Shape,
  draw: [Team],
  row: Row,
  upsets: Upsets,
  next: Shape,
) {
  require draw.size == shape.entrants(),
    starts_with(row, draw),
    next.entrants() == shape.survivors()
  claim starts_with(
    Pairer(next).draw(Squeezer(shape).survivors(row, upsets)),
    rules.draw_after(shape, draw, upsets, next),
  )

  spec lineup = Squeezer(shape).survivors(row, upsets)
  prove every line in 0..shape.survivors() {
    lineup[line] == rules.survivor(shape, draw, upsets, line)
  }

  pairing_follows_the_rules(next, lineup, rules.survivors(shape, draw, upsets))
}
