// Makes playoffs for the tests, and turns them into the program's types.
import random
import ./outcomes { Results, Schedule, Stage, WinChances }
import ./pairing { Shape }
import ./plain

// Few enough teams for the plain version to play out quickly.
pub type FewTeams = Int where 2 <= it <= 9

// Many chances are 0 or 1, which mustn't make anything certain or impossible.
pub fn any_chances(teams: Int, edit rng: random.Rng) -> List<List<F64>> {
  var chances = List.filled(teams, List.filled(teams, 0.5))
  for a in 0..teams {
    for b in 0..a {
      chances[a][b] = if rng.below(4) == 0 { F64(rng.below(2)) } else { rng.float() }
      chances[b][a] = 1.0 - chances[a][b]
    }
  }

  chances
}

// Has any byes and reseeding, and no results.
pub fn any_playoff(teams: Int, edit rng: random.Rng) -> plain.Playoff {
  var rounds = List<plain.Round>(), left = teams
  while left > 1 {
    games = if rng.below(2) == 0 { left / 2 } else { 1 + rng.below(left / 2) }
    rounds.push(plain.Round { byes: left - 2 * games, is_reseeded: rng.below(2) == 0 })
    left -= games
  }

  plain.Playoff { rounds, chances: any_chances(teams, edit rng), results: [] }
}

// The first results of some history, in the order that they could arrive.
pub fn any_results(playoff: plain.Playoff, edit rng: random.Rng) -> List<(Int, Int)> {
  var results = List<(Int, Int)>(), lineup = List.filled_by(playoff.chances.size, team => team)
  for round in playoff.rounds {
    draw = plain.draw(lineup, round.byes, round.is_reseeded)
    lineup = draw.survivors(rng.below(256))
    var played = draw.games.map(((a, b)) => if lineup.has(a) { (a, b) } else { (b, a) })
    rng.shuffle(edit played)
    results.append(played)
  }

  results.truncate(rng.below(results.size + 1))
  results
}

pub fn playoff_under_way(teams: Int, seed: u64) -> plain.Playoff {
  var rng = random.new(seed)
  var playoff = any_playoff(teams, edit rng)
  playoff.results = any_results(playoff, edit rng)
  playoff
}

pub fn schedule(playoff: plain.Playoff) -> Schedule {
  var shapes = List<Shape>(), left = playoff.chances.size
  for round in playoff.rounds {
    games = (left - round.byes) / 2
    shapes.push(Shape { byes: round.byes, games, is_reseeded: round.is_reseeded })
    left -= games
  }

  shapes
}

pub fn chances(playoff: plain.Playoff) -> WinChances {
  var grid: WinChances = [[0.5; 16]; 16]
  for a, row in playoff.chances {
    for b, chance in row { grid[a][b] = chance }
  }

  grid
}

pub fn results(playoff: plain.Playoff) -> Results {
  var lost_to = outcomes.no_results
  for (winner, loser) in playoff.results { lost_to[loser] = u8(winner) }
  lost_to
}

pub fn stages_of(playoff: plain.Playoff) -> List<Stage> {
  outcomes.enumerate(schedule(playoff), chances(playoff), results(playoff))
}

pub fn is_close(a: F64, b: F64) -> Bool { (a - b).abs() <= 1e-12 }
