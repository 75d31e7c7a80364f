// The plain version, which works as a person would with a pencil. It calls none of the program's
// code, and has to stay that way. Teams are numbered from 0, the best seed.

pub data Draw { byes: List<Int>, games: List<(Int, Int)> }

// The top teams sit out, and then the first that's left meets the last. The better seed hosts.
pub fn draw(lineup: [Int], byes: Int, is_reseeded: Bool) -> Draw {
  var waiting = copy lineup
  if is_reseeded { waiting.sort() }

  var drawn = Draw { byes: [], games: [] }
  for _ in 0..byes { drawn.byes.push(waiting.remove(0)) }
  while waiting.pop() is some(last) {
    first = waiting.remove(0)
    drawn.games.push((min(first, last), max(first, last)))
  }

  drawn
}

pub fn Draw.survivors(self, upsets: Int) -> List<Int> {
  var lineup = copy @byes
  for game, (host, visitor) in @games {
    lineup.push(if ((upsets >> game) & 1) == 1 { visitor } else { host })
  }

  lineup
}

pub fn Draw.teams(self) -> List<Int> {
  var teams = copy @byes
  for (host, visitor) in @games { teams.extend([host, visitor]) }
  teams
}
