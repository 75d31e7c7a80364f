// Lists every draw that each round can have, with its chance.
//
// Which draws are listed depends only on the rounds and the results. A draw whose chance is 0 is
// kept like any other, since "certain" and "impossible" are read from these lists.
//
// Draws are listed in the order that they're first reached, and chances are multiplied and added in
// that order. Any other order would round differently, which can change a printed digit.
import masks
import ./pairing { Game, Pairer, Shape, Squeezer, Team, TeamCount, Upsets, max_teams }
import ./rows { Row, lanes }
import ./team_sets { TeamSet }

pub type Chance = F64 where 0.0 <= it <= 1.0

// `chances[a][b]` is the chance that a beats b.
pub type WinChances = [[Chance; max_teams]; max_teams]

// Who knocked each team out. Two teams meet at most once, so a result needs no round.
pub type Results = [Team?; max_teams]

pub const no_results: Results = [none; max_teams]

// The rounds of a whole playoff. Each is played by the survivors of the last, until one is left.
pub type Schedule = List<Shape>
  where not it.is_empty(),
    it[it.size - 1].survivors() == 1,
    every round in 1..it.size { it[round].entrants() == it[round - 1].survivors() }

// All the different draws that a round can have, each with its chance.
pub type Stage {
  pub readonly shape: Shape,
  pub readonly chances: List<F64> = [],
  // Each draw's teams in turn, and then a spare row, so that the last draw can be read as a row.
  pub readonly seats: List<u8> = [],
}

pub inline fn Stage.teams(self, position: Size) -> [u8] {
  start = position * @shape.entrants()
  @seats[start..start + @shape.entrants()]
}

pub inline fn Stage.game(self, position: Size, game: Size) -> Game {
  seat = position * @shape.entrants() + @shape.byes + 2 * game
  Game { host: @seats[seat], visitor: @seats[seat + 1] }
}

inline fn Stage.has_game(self, position: Size, a: Team, b: Team) -> Bool {
  wanted = Game { host: min(a, b), visitor: max(a, b) }
  for game in 0..@shape.games {
    if @game(position, game) == wanted { return true }
  }

  false
}

// Whether these two teams meet in every draw.
pub fn Stage.always_has(self, a: Team, b: Team) -> Bool {
  for position in 0..@chances.size {
    if not @has_game(position, a, b) { return false }
  }

  true
}

// Whether they meet in any.
pub fn Stage.may_have(self, a: Team, b: Team) -> Bool {
  for position in 0..@chances.size {
    if @has_game(position, a, b) { return true }
  }

  false
}

// The lanes after the draw's teams mean nothing, and squeezing never picks them.
inline fn Stage.row(self, position: Size) -> Row {
  seats = @seats[position * @shape.entrants()..][..lanes]
  var row = [u8(0); lanes]
  for k in 0..lanes { row[k] = seats[k] }
  row
}

inline fn Stage.push(edit self, draw: Row, chance: F64) {
  end = @seats.size + @shape.entrants()
  @seats.extend(draw)
  @seats.truncate(end)
  @chances.push(chance)
}

const spare_row: Row = [pairing.vacant; lanes]

// The title is treated as one more round, in which the champion has a bye.
const title = Shape { byes: 1, games: 0, is_reseeded: false }

// Returns a stage for each round, and then one for the title.
pub fn enumerate(schedule: Schedule, chances: WinChances, results: Results) -> List<Stage> {
  var stages = schedule.map(shape => Stage { shape })
  stages.push(Stage { shape: title })

  first = schedule[0]
  stages[0].push(Pairer(first).draw(pairing.first_lineup(first.entrants())), 1.0)
  stages[0].seats.extend(spare_row)
  enumerate_after(edit stages, 0, chances, results)
  stages
}

// Lists the draws of the later rounds again, after a result in this one.
pub fn enumerate_after(edit stages: [Stage], round: Size, chances: WinChances, results: Results) {
  teams = stages[0].shape.entrants()
  for at in round + 1..stages.size {
    by_survivors = survivors_decide_draw(stages[..at + 1])
    stages[at].follow(stages[at - 1], teams, by_survivors, chances, results)
  }
}

// Whether the last of these rounds has just one draw for each set of teams. It does if they're
// sorted, or if each still has the line that it was given at the start.
fn survivors_decide_draw(stages: [Stage]) -> Bool {
  last = stages[stages.size - 1].shape
  last.is_reseeded or last.entrants() <= 2 or stages[1..].all(stage => not stage.shape.is_reseeded)
}

// Replaces these draws with those that can follow the round before. Outcomes that lead to the same
// draw have the same future, so they're merged as they're found.
fn Stage.follow(
  edit self,
  before: Stage,
  teams: TeamCount,
  by_survivors: Bool,
  chances: WinChances,
  results: Results,
) {
  sets = team_sets.count(teams, @shape.entrants())
  usual_most = min(sets, before.chances.size << before.shape.games)
  @chances.clear()
  @chances.reserve_exact(usual_most)
  @seats.clear()
  @seats.reserve_exact(usual_most * @shape.entrants() + lanes)

  is_usual = by_survivors and before.chances.size > 1 and not before.has_a_result(results)
  match before.shape.games {
    1 if is_usual => @follow_open_games<2>(before, sets, chances)
    2 if is_usual => @follow_open_games<4>(before, sets, chances)
    4 if is_usual => @follow_open_games<16>(before, sets, chances)
    else => @follow_any_games(before, chances, results)
  }

  @seats.extend(spare_row)
}

// A game that has a result is certain, so it's in the first draw as in all the others.
fn Stage.has_a_result(self, results: Results) -> Bool {
  @teams(0)[@shape.byes..].any(team => results[team] is some(winner) and @has_game(0, team, winner))
}

// Nearly all of the work is in rounds whose games have no results, and so can end in n ways. Each
// ending finds its draw by who survives it, so a draw is only made the first time that it's
// reached.
simd fn Stage.follow_open_games<n>(edit self, before: Stage, sets: Size, chances: WinChances) {
  squeezer = Squeezer(before.shape)
  pairer = Pairer(@shape)
  games = u32(n).trailing_zeros()
  byes = before.shape.byes
  size = @shape.entrants()

  // For each set of survivors, 1 more than its draw's position, or 0 if it has none yet.
  var slots = List.filled(sets, u16(0))
  for position, chance in before.chances {
    teams = before.teams(position)
    var survivors: [TeamSet; n] = [0; n], onward = [chance; n]
    for team in teams[..byes] { survivors[0] |= u16(1) << team }
    for game in 0..games {
      host = teams[byes + 2 * game]
      visitor = teams[byes + 2 * game + 1]
      upset = 1 << game
      for k in 0..n / 2 {
        if k < upset {
          survivors[k + upset] = survivors[k] | (u16(1) << visitor)
          survivors[k] |= u16(1) << host
          onward[k + upset] = onward[k] * chances[visitor][host]
          onward[k] *= chances[host][visitor]
        }
      }
    }

    var numbers = [u32(0); n], unseen: u64 = 0
    for k in 0..n {
      numbers[k] = u32(team_sets.number(survivors[k], size))
      unseen |= u64(slots[numbers[k]] == 0) << k
    }

    while unseen != 0 {
      upsets = masks.first_set_bit(unseen)
      unseen = masks.clear_first_set_bit(unseen)
      @push(pairer.draw(squeezer.survivors(before.row(position), u8(upsets))), 0.0)
      slots[numbers[upsets]] = u16(@chances.size)
    }

    for k in 0..n { @chances[Int(slots[numbers[k]]) - 1] += onward[k] }
  }
}

simd fn Stage.follow_any_games(edit self, before: Stage, chances: WinChances, results: Results) {
  squeezer = Squeezer(before.shape)
  pairer = Pairer(@shape)
  var positions = Map<Row, Size>(), endings = List<Ending>()
  endings.reserve_exact(1 << before.shape.games)
  for position, chance in before.chances {
    endings.clear()
    endings.push(Ending { upsets: 0, chance })
    for game in 0..before.shape.games {
      play(edit endings, before.game(position, game), u8(1) << game, chances, results)
    }

    row = before.row(position)
    for ending in endings {
      draw = pairer.draw(squeezer.survivors(row, ending.upsets))

      // One draw's endings all leave different teams, so there's nothing to merge.
      at = if before.chances.size == 1 {
        @chances.size
      } else {
        positions.get_or_insert(draw, @chances.size)
      }

      if at == @chances.size { @push(draw, ending.chance) } else { @chances[at] += ending.chance }
    }
  }
}

// One way that a draw's games can go.
data Ending { upsets: Upsets, chance: F64 }

// Adds a game to each ending. One that has no result yet splits every ending in two.
inline fn play(
  edit endings: List<Ending>,
  game: Game,
  upset: Upsets,
  chances: WinChances,
  results: Results,
) {
  if results[game.host] == game.visitor {
    for edit ending in endings { ending.upsets |= upset }
  } else if results[game.visitor] != game.host {
    for at in 0..endings.size {
      Ending { upsets, chance } = endings[at]
      endings[at].chance = chance * chances[game.host][game.visitor]
      endings.push(Ending {
        upsets: upsets | upset,
        chance: chance * chances[game.visitor][game.host],
      })
    }
  }
}
