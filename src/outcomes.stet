// Lists every draw that each round can have, with its chance.
//
// Which draws are listed depends only on the rounds and the results. A draw whose chance is 0 is
// kept like any other, since "certain" and "impossible" are read from these lists.
import ./pairing { Game, Pairer, Shape, Squeezer, Team, Upsets, max_teams }
import ./rows { Row }

pub type Chance = F64 where 0.0 <= it <= 1.0

// `chances[a][b]` is the chance that a beats b.
pub type WinChances = [[Chance; max_teams]; max_teams]

// Who knocked each team out. Two teams meet at most once, so a result needs no round.
pub type Results = [Team?; max_teams]

pub const no_results: Results = [none; max_teams]

// The rounds of a whole playoff. Each is played by the survivors of the last, until one is left.
pub type Schedule = List<Shape>
  where not it.is_empty(),
    it[it.size - 1].survivors() == 1,
    every round in 1..it.size { it[round].entrants() == it[round - 1].survivors() }

pub data Outcome { draw: Row, chance: F64 }

// All the different draws that a round can have.
pub data Stage { shape: Shape, outcomes: List<Outcome> } where not outcomes.is_empty()

// The title is treated as one more round, in which the champion has a bye.
const title = Shape { byes: 1, games: 0, is_reseeded: false }

// Returns a stage for each round, and then one for the title.
pub fn enumerate(schedule: Schedule, chances: WinChances, results: Results) -> List<Stage> {
  first = schedule[0]
  draw = Pairer(first).draw(pairing.first_lineup(first.entrants()))
  var stages: List<Stage> = [Stage { shape: first, outcomes: [Outcome { draw, chance: 1.0 }] }]
  for round in 1..=schedule.size {
    shape = if round < schedule.size { schedule[round] } else { title }
    stages.push(next_stage(stages[round - 1], shape, chances, results))
  }

  stages
}

// Outcomes that lead to the same draw have the same future, so they're merged as they're found.
simd fn next_stage(stage: Stage, next: Shape, chances: WinChances, results: Results) -> Stage {
  squeezer = Squeezer(stage.shape)
  pairer = Pairer(next)
  var merged = Map<Row, F64>(), endings = List<Ending>()
  for outcome in stage.outcomes {
    endings.clear()
    endings.push(Ending { upsets: 0, chance: outcome.chance })
    for game in 0..stage.shape.games {
      play(edit endings, stage.shape.game(outcome.draw, game), u8(1) << game, chances, results)
    }

    for ending in endings {
      draw = pairer.draw(squeezer.survivors(outcome.draw, ending.upsets))
      merged.get_or_insert(draw, 0.0) += ending.chance
    }
  }

  Stage { shape: next, outcomes: merged.map((draw, chance) => Outcome { draw, chance }) }
}

// One way that a draw's games can go.
data Ending { upsets: Upsets, chance: F64 }

// Adds a game to each ending. One that has no result yet splits every ending in two.
inline fn play(
  edit endings: List<Ending>,
  game: Game,
  upset: Upsets,
  chances: WinChances,
  results: Results,
) {
  if results[game.host] == game.visitor {
    for edit ending in endings { ending.upsets |= upset }
  } else if results[game.visitor] != game.host {
    for at in 0..endings.size {
      Ending { upsets, chance } = endings[at]
      endings[at].chance = chance * chances[game.host][game.visitor]
      endings.push(Ending {
        upsets: upsets | upset,
        chance: chance * chances[game.visitor][game.host],
      })
    }
  }
}
