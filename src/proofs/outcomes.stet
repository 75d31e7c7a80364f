// Lemmas for the listing of draws.
part of outcomes

proof fn later_seats_are_ignored(seats: [Team], longer: [Team], entrants: Int, count: Int) {
  require entrants >= 0, count >= 0, count * entrants <= seats.size, seats.is_prefix_of(longer)
  claim draws_in(longer, entrants, count) == draws_in(seats, entrants, count)

  prove every n in 0..count {
    draws_in(longer, entrants, count)[n] == draws_in(seats, entrants, count)[n]
  } by {
    prove (n + 1) * entrants <= count * entrants
  }
}

proof fn a_final_leaves_its_winner(shape: Shape, draw: [Team], ending: Int, next: Shape) {
  require shape.byes == 0, shape.games == 1, draw.size == 2, 0 <= ending < 2, next.entrants() == 1
  claim draw_after(shape, draw, ending, next) == [draw[ending]]

  unfold draw_after(shape, draw, ending, next)
  prove rules.survivors(shape, draw, ending) == [draw[ending]]
}

proof fn semifinals_leave_their_winners(shape: Shape, draw: [Team], ending: Int, next: Shape) {
  require shape.byes == 0, shape.games == 2, draw.size == 4, 0 <= ending < 4
  require next.byes == 0, next.games == 1

  spec a = draw[ending & 1]
  spec b = draw[2 + (ending >> 1)]
  claim draw_after(shape, draw, ending, next) == [min(a, b), max(a, b)]

  unfold draw_after(shape, draw, ending, next)
  prove rules.survivors(shape, draw, ending) == [a, b]
  spec lines: List<Team> = [min(a, b), max(a, b)]
  prove is_permutation(rules.survivors(shape, draw, ending), lines)
  prove rules.survivors(shape, draw, ending).sorted() == lines
}

// Whether these are the finals that have been listed, and two teams only have a slot if theirs is.
spec fn holds_finals(
  finals: [[Team; 2]; 128],
  count: Slot,
  slots: [[Slot; max_teams]; max_teams],
  listed: [Draw],
) -> Bool {
  listed.size == count
    and (every at, draw in listed { draw == [finals[at + 1][0], finals[at + 1][1]] })
    and every a in 0..max_teams, b in 0..max_teams {
      slots[a][b] <= count
        and (slots[a][b] == 0
          or finals[slots[a][b]][0] == min(a, b) and finals[slots[a][b]][1] == max(a, b))
    }
}
