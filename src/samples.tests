// Makes playoffs for the tests, and turns them into the program's types.
import random
import ./outcomes { Results, Schedule, Stage, WinChances }
import ./pairing { Shape }
import ./plain
import ./playoff { Bracket, Entrant, Round }

// Few enough teams for the plain version to play out quickly.
pub type FewTeams = Int where 2 <= it <= 9

// Many chances are 0 or 1, which mustn't make anything certain or impossible.
pub fn any_chances(teams: Int, edit rng: random.Rng) -> List<List<F64>> {
  var chances = List.filled(teams, List.filled(teams, 0.5))
  for a in 0..teams {
    for b in 0..a {
      chances[a][b] = if rng.below(4) == 0 { F64(rng.below(2)) } else { rng.float() }
      chances[b][a] = 1.0 - chances[a][b]
    }
  }

  chances
}

// Has any byes and reseeding, and no results.
pub fn any_playoff(teams: Int, edit rng: random.Rng) -> plain.Playoff {
  var rounds = List<plain.Round>(), left = teams
  while left > 1 {
    games = if rng.below(2) == 0 { left / 2 } else { 1 + rng.below(left / 2) }
    rounds.push(plain.Round { byes: left - 2 * games, is_reseeded: rng.below(2) == 0 })
    left -= games
  }

  plain.Playoff { rounds, chances: any_chances(teams, edit rng), results: [] }
}

// The first results of some history, in the order that they could arrive.
pub fn any_results(sample: plain.Playoff, edit rng: random.Rng) -> List<(Int, Int)> {
  var results = List<(Int, Int)>(), lineup = List.filled_by(sample.chances.size, team => team)
  for round in sample.rounds {
    draw = plain.draw(lineup, round.byes, round.is_reseeded)
    lineup = draw.survivors(rng.below(256))
    var played = draw.games.map(((a, b)) => if lineup.has(a) { (a, b) } else { (b, a) })
    rng.shuffle(edit played)
    results.append(played)
  }

  results.truncate(rng.below(results.size + 1))
  results
}

pub fn playoff_under_way(teams: Int, seed: u64) -> plain.Playoff {
  var rng = random.new(seed)
  var sample = any_playoff(teams, edit rng)
  sample.results = any_results(sample, edit rng)
  sample
}

pub fn schedule(sample: plain.Playoff) -> Schedule {
  var shapes = List<Shape>(), left = sample.chances.size
  for round in sample.rounds {
    games = (left - round.byes) / 2
    shapes.push(Shape { byes: round.byes, games, is_reseeded: round.is_reseeded })
    left -= games
  }

  shapes
}

pub fn chances(sample: plain.Playoff) -> WinChances {
  var grid: WinChances = [[0.5; 16]; 16]
  for a, row in sample.chances {
    for b, chance in row { grid[a][b] = chance }
  }

  grid
}

pub fn results(sample: plain.Playoff) -> Results {
  var lost_to = outcomes.no_results
  for (winner, loser) in sample.results { lost_to[loser] = u8(winner) }
  lost_to
}

pub fn bracket(sample: plain.Playoff) -> Bracket {
  Bracket {
    teams: List.filled_by(sample.chances.size, at => Entrant { name: "T{at}", city: "C{at}" }),
    rounds: List.filled_by(sample.rounds.size, at => Round { name: "R{at}", site: none }),
    schedule: schedule(sample),
    chances: chances(sample),
  }
}

pub fn stages_of(sample: plain.Playoff) -> List<Stage> {
  outcomes.enumerate(schedule(sample), chances(sample), results(sample))
}

pub fn is_close(a: F64, b: F64) -> Bool { (a - b).abs() <= 1e-12 }
