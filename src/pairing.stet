// Gets from one round's games to the next round's, without leaving a vector register.
//
// A *lineup* is a row with the teams that are still in, from the top line of the bracket down. A
// *draw* has the same teams in the order that they play: the byes, and then each game's host and
// visitor. The games are in the order of their lines too, so squeezing the losers out of a draw
// leaves the next lineup.
//
//     lineup   1 2 3 4 5 6
//     draw     1 2 3 6 4 5     with two byes
//     lineup   1 2 6 4         6 wins at 3, and 4 beats 5
//     sorted   1 2 4 6         only if the next round is reseeded
//     draw     1 6 2 4
part proofs/pairing

import ./rows { Row, Shuffle, lanes }
import ./rules

pub const max_teams = 16

// A team is known by its seed less one, so the best is 0.
pub type Team = u8 where it < max_teams
pub type TeamCount = Int where 0 <= it <= max_teams
pub type GameCount = Int where 0 <= it <= max_teams / 2

// Bit t is set if team t is in the set.
pub type TeamSet = u16

// Bit g is set if the visitor wins game g.
pub type Upsets = u8

// Fills the lanes after the last team. It sorts after every team, and has all of its bits set.
pub const vacant: u8 = 255

// All that pairing needs to know about a round.
pub data Shape { byes: TeamCount, games: GameCount, is_reseeded: Bool }
  where byes + 2 * games <= max_teams

pub fn Shape.entrants(self) -> TeamCount { @byes + 2 * @games }

pub fn Shape.survivors(self) -> TeamCount {
  // Each game knocks one team out.
  claim result == @entrants() - @games

  @byes + @games
}

// The host is the better seed.
pub data Game { host: Team, visitor: Team }

pub fn lineup_of(teams: [Team]) -> Row {
  require teams.size <= lanes
  claim is_lineup(result, teams)

  var lineup = [vacant; lanes]
  for line, team in teams { lineup[line] = team }
  lineup
}

const in_place: Shuffle = [0, 1, 2, 3, 4, 5, 6, 7, 8, 9, 10, 11, 12, 13, 14, 15]

// The fixed shuffles that make a round's draw from its lineup.
pub type Pairer {
  is_reseeded: Bool,
  seats: Shuffle,      // Puts the top line that plays beside the bottom one, and so on inward.
  opponents: Shuffle,  // The lane of each seat's opponent, or its own if it has none.
}

spec fn Pairer.is_for(self, shape: Shape) -> Bool {
  @is_reseeded == shape.is_reseeded and every k in 0..lanes {
    @seats[k] == line_of_seat(shape, k) and @opponents[k] == opponent_of_seat(shape, k)
  }
}

spec fn line_of_seat(shape: Shape, seat: Int) -> Int {
  past_byes = seat - shape.byes
  if not (0 <= past_byes < 2 * shape.games) { return seat }
  if past_byes % 2 == 0 {
    shape.byes + past_byes / 2
  } else {
    shape.byes + 2 * shape.games - 1 - past_byes / 2
  }
}

spec fn opponent_of_seat(shape: Shape, seat: Int) -> Int {
  past_byes = seat - shape.byes
  if not (0 <= past_byes < 2 * shape.games) { return seat }
  if past_byes % 2 == 0 { seat + 1 } else { seat - 1 }
}

pub fn Pairer.new(shape: Shape) -> Pairer {
  claim result.is_for(shape)

  var seats = in_place, opponents = in_place
  for game in 0..shape.games {
    seat = shape.byes + 2 * game
    seats[seat] = u8(shape.byes + game)
    seats[seat + 1] = u8(shape.entrants() - 1 - game)
    opponents[seat] = u8(seat + 1)
    opponents[seat + 1] = u8(seat)
  }

  Pairer { is_reseeded: shape.is_reseeded, seats, opponents }
}

pub inline fn Pairer.draw(self, lineup: Row) -> Row {
  if @is_reseeded { return rows.shuffle(rows.sort(lineup), @seats) }

  // After an upset in a fixed bracket, the higher line may have the worse seed.
  rows.order_pairs(rows.shuffle(lineup, @seats), @opponents)
}

// What it takes to squeeze the losers out of a round's draw. Each field describes the lanes of the
// lineup that's left.
pub type Squeezer {
  favorites: Shuffle,  // Where each survivor comes from if every host wins.
  underdogs: Shuffle,  // The same, if every visitor wins.
  game_bits: Row,      // The bit of Upsets that decides the lane, if any does.
  vacancies: Row,      // `vacant` after the last survivor, and 0 until then.
}

pub fn Squeezer.new(shape: Shape) -> Squeezer {
  claim every k in 0..shape.survivors() {
    result.vacancies[k] == 0
      and if k < shape.byes {
        result.favorites[k] == k and result.game_bits[k] == 0
      } else {
        result.favorites[k] == 2 * k - shape.byes
          and result.underdogs[k] == 2 * k - shape.byes + 1
          and result.game_bits[k] == 1 << (k - shape.byes)
      }
  }

  claim every k in shape.survivors()..lanes { result.vacancies[k] == vacant }

  var favorites = in_place, underdogs = in_place, game_bits = [u8(0); lanes]
  for game in 0..shape.games {
    line = shape.byes + game
    favorites[line] = u8(line + game)
    underdogs[line] = u8(line + game + 1)
    game_bits[line] = u8(1) << game
  }

  var vacancies = [u8(0); lanes]
  vacancies[shape.survivors()..].fill(vacant)
  Squeezer { favorites, underdogs, game_bits, vacancies }
}

// Packs the byes and the winners to the front, in their order, with one shuffle.
pub inline fn Squeezer.survivors(self, draw: Row, upsets: Upsets) -> Row {
  claim every k in 0..lanes {
    result[k]
      == (draw[if (@game_bits[k] & upsets) == 0 { @favorites[k] } else { @underdogs[k] }]
        | @vacancies[k])
  }

  var sources = in_place
  for k in 0..lanes {
    sources[k] = if (@game_bits[k] & upsets) == 0 { @favorites[k] } else { @underdogs[k] }
  }

  var lineup = rows.shuffle(draw, sources)
  for k in 0..lanes { lineup[k] |= @vacancies[k] }
  lineup
}

// Squeezing keeps each bye and each game's winner, in their order, and nobody else.
//
// No other proof uses this. It states README.md's rule "Squeezing".
pub proof fn squeezing_keeps_the_survivors(shape: Shape, draw: Row, upsets: Upsets, game: Int) {
  spec lineup = Squeezer(shape).survivors(draw, upsets)
  claim every line in 0..shape.byes { lineup[line] == draw[line] }
  claim if 0 <= game < shape.games {
    lineup[shape.byes + game] == draw[shape.byes + 2 * game + Int((upsets & (u8(1) << game)) != 0)]
  }

  claim every line in shape.byes + shape.games..lanes { lineup[line] == vacant }
}

// The top lines sit out, and the rest meet from the outside in, with the better seed as host.
pub proof fn the_top_line_meets_the_bottom(shape: Shape, lineup: Row, game: Int) {
  spec lines = if shape.is_reseeded { rows.sort(lineup) } else { lineup }
  spec entrants = shape.byes + 2 * shape.games
  spec draw = Pairer(shape).draw(lineup)
  claim every line in 0..shape.byes { draw[line] == lines[line] }
  claim every line in entrants..lanes { draw[line] == lines[line] }
  claim if 0 <= game < shape.games {
    draw[shape.byes + 2 * game] == min(lines[shape.byes + game], lines[entrants - 1 - game])
      and draw[shape.byes + 2 * game + 1]
        == max(lines[shape.byes + game], lines[entrants - 1 - game])
  }
}
