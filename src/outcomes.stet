// Lists every draw that each round can have, with its chance.
//
// Which draws are listed depends only on the rounds and the results. A draw whose chance is 0 is
// kept like any other, since "certain" and "impossible" are read from these lists.
//
// Draws are listed in the order that they're first reached, and chances are multiplied and added in
// that order. Any other order would round differently, which can change a printed digit.
part proofs/outcomes

import ./pairing { Game, Pairer, Shape, Squeezer, Team, TeamCount, Upsets, max_teams }
import ./proofs/entered
import ./proofs/seating
import ./quarterfinals { Endings, number_of, sets_of_four }
import ./rows { Row, lanes }
import ./rules { Draw, are_same, can_end, draw_after, draws_after, is_within }

pub type Chance = F64 where 0.0 <= it <= 1.0

// `chances[a][b]` is the chance that a beats b.
pub type WinChances = [[Chance; max_teams]; max_teams]

// Who knocked each team out. Two teams meet at most once, so a result needs no round.
pub type Results = [Team?; max_teams]

pub const no_results: Results = [none; max_teams]

// The rounds of a bracket. Each is played by the survivors of the last, until one is left.
pub type Rounds = List<Shape>
  where not it.is_empty(),
    it[it.size - 1].survivors() == 1,
    every round in 1..it.size { it[round].entrants() == it[round - 1].survivors() }

// The teams of a first round, from the top line of the bracket down.
pub type Start = List<Team> where every a in 0..it.size, b in 0..a { it[a] != it[b] }

// A bracket has several starts while it isn't known which of its teams will qualify.
pub data Schedule { teams: TeamCount, starts: List<Start>, rounds: Rounds }
  where not starts.is_empty(),
    every start in starts {
      start.size == rounds[0].entrants() and every team in start { team < teams }
    }

// Every team starts, on the line of its seed.
pub fn Schedule.by_seed(take rounds: Rounds) -> Schedule {
  claim result.rounds == old rounds and result.starts == [rules.everyone(result.teams)]

  teams = rounds[0].entrants()
  Schedule { teams, starts: [List.filled_by(teams, team => u8(team))], rounds }
}

// All the different draws that a round can have, each with its chance.
pub type Stage {
  pub readonly shape: Shape,
  pub readonly chances: List<F64>,
  // Each draw's teams in turn, and then a spare row, so that the last draw can be read as a row.
  pub readonly seats: List<Team>,
}
  // There's always a draw, and each chance has a full set of seats.
  claim not @chances.is_empty()
  claim @seats.size == @chances.size * @shape.entrants() + lanes

const spare_row: [Team; lanes] = [0; lanes]

inline fn Stage.new(shape: Shape, take chances: List<F64>, take seats: List<Team>) -> Stage {
  proved require not chances.is_empty(), seats.size == chances.size * shape.entrants()
  claim result.shape == shape
  claim result.draws() == draws_in(seats, shape.entrants(), chances.size)

  seats.extend(spare_row)
  Stage { shape, chances, seats }
}

pub spec fn Stage.draws(self) -> List<Draw> { draws_in(@seats, @shape.entrants(), @chances.size) }

// Whether the next round has just the draws that the rules give it, after these.
pub spec fn Stage.leads_to(self, next: Stage, results: Results) -> Bool {
  are_same(next.draws(), draws_after(@shape, @draws(), next.shape, results))
}

// The first few draws in a list of seats.
pub spec fn draws_in(seats: [Team], entrants: Int, count: Int) -> List<Draw> {
  opaque

  claim result.size == max(count, 0)
  claim every draw in result { draw.size == max(entrants, 0) }
  claim every position in 0..count, seat in 0..entrants {
    result[position][seat] == rules.team_at(seats, position * entrants + seat)
  }

  range_list(0, count).map(position => {
    range_list(0, entrants).map(seat => rules.team_at(seats, position * entrants + seat))
  })
}

// The same draws, with `members[team]` in place of each team.
pub fn Stage.renumbered(self, members: [Team]) -> Stage {
  claim result.shape == @shape and result.draws() == rules.renumbered(@draws(), members)

  Stage { shape: @shape, chances: @chances, seats: @seats.map(team => members[team]) }
}

pub inline fn Stage.teams(self, position: Size) -> [Team] {
  start = position * @shape.entrants()
  @seats[start..start + @shape.entrants()]
}

pub inline fn Stage.game(self, position: Size, game: Size) -> Game {
  claim if position < @chances.size and game < @shape.games {
    result.host == rules.host(@shape, @draws()[position], game)
      and result.visitor == rules.visitor(@shape, @draws()[position], game)
  }

  seat = position * @shape.entrants() + @shape.byes + 2 * game
  Game { host: @seats[seat], visitor: @seats[seat + 1] }
}

// Whether the two teams have the seats of one of a draw's first games.
pub spec fn Stage.meet_early(self, position: Int, games: Int, host: Int, visitor: Int) -> Bool {
  draw = @draws().get(position) else return false
  any game in 0..games {
    rules.host(@shape, draw, game) == host and rules.visitor(@shape, draw, game) == visitor
  }
}

pub spec fn Stage.meet(self, position: Int, host: Int, visitor: Int) -> Bool {
  @meet_early(position, @shape.games, host, visitor)
}

inline fn Stage.has_game(self, position: Size, wanted: Game) -> Bool {
  proved require position < @chances.size
  claim result == rules.has_game(@shape, @draws()[position], wanted.host, wanted.visitor)

  for game in 0..@shape.games {
    if @game(position, game) == wanted { return true }
  }

  false
}

// Whether this game is in every draw.
pub fn Stage.always_has(self, game: Game) -> Bool {
  claim result == every draw in @draws() { rules.has_game(@shape, draw, game.host, game.visitor) }

  for position in 0..@chances.size {
    if not @has_game(position, game) { return false }
  }

  true
}

// Whether it's in any.
pub fn Stage.may_have(self, game: Game) -> Bool {
  claim result == any draw in @draws() { rules.has_game(@shape, draw, game.host, game.visitor) }

  for position in 0..@chances.size {
    if @has_game(position, game) { return true }
  }

  false
}

// The lanes after the draw's teams mean nothing, and squeezing never picks them.
inline fn Stage.row(self, position: Size) -> Row {
  proved require position < @chances.size
  claim every k in 0..@shape.entrants() { result[k] == @draws()[position][k] }

  seats = @seats[position * @shape.entrants()..][..lanes]
  var row = [u8(0); lanes]
  for k in 0..lanes { row[k] = seats[k] }
  row
}

inline fn add_draw(edit seats: List<Team>, draw: Row, entrants: TeamCount) {
  claim seats.size == old seats.size + entrants and (old seats).is_prefix_of(seats)
  claim every k in 0..entrants {
    if draw[k] < max_teams { seats[old seats.size + k] == draw[k] }
  }

  // A vacant lane isn't a team, so it's masked to look like one until it's cut off.
  var teams: [Team; lanes] = [0; lanes]
  for k in 0..lanes { teams[k] = draw[k] & 15 }

  end = seats.size + entrants
  seats.extend(teams)
  seats.truncate(end)
}

// The title is treated as one more round, in which the champion has a bye.
const title = Shape { byes: 1, games: 0, is_reseeded: false }

// Whether each stage has just the draws that the rules and the results give its round.
pub spec fn follow_the_rules(stages: [Stage], schedule: Schedule, results: Results) -> Bool {
  every round, stage in stages {
    stage.shape == rules.shape_of(schedule, round)
      and are_same(stage.draws(), rules.possible_draws(schedule, results, round))
  }
}

// Returns a stage for each round, and then one for the title.
pub fn enumerate(
  schedule: Schedule,
  start_chances: [F64],
  chances: WinChances,
  results: Results,
) -> List<Stage> {
  require start_chances.size == schedule.starts.size
  proved require rules.are_settled(schedule, results)
  claim result.size == schedule.rounds.size + 1 and follow_the_rules(result, schedule, results)

  var stages = List<Stage>()
  stages.reserve_exact(schedule.rounds.size + 1)
  stages.push(opening(schedule, start_chances))
  enumerate_after(edit stages, 0, schedule, chances, results)
  stages
}

fn opening(schedule: Schedule, start_chances: [F64]) -> Stage {
  proved require start_chances.size == schedule.starts.size
  claim result.shape == schedule.rounds[0] and result.draws() == rules.first_draws(schedule)

  shape = schedule.rounds[0]
  pairer = Pairer(shape)
  var seats = List<Team>()
  seats.reserve_exact((schedule.starts.size + 1) * lanes)
  for done, start in schedule.starts {
    invariant seats.size == done * shape.entrants()
    invariant draws_in(seats, shape.entrants(), done) == rules.first_draws(schedule)[..done]

    lineup = pairing.lineup_of(start)
    proof pairing.pairing_follows_the_rules(shape, lineup, start)
    add_draw(edit seats, pairer.draw(lineup), shape.entrants())
  }

  Stage(shape, copy start_chances, seats)
}

// Lists the draws of the later rounds again, after a result in this one.
pub fn enumerate_after(
  edit stages: List<Stage>,
  round: Size,
  schedule: Schedule,
  chances: WinChances,
  results: Results,
) {
  proved require rules.are_settled(schedule, results)
  proved require round < schedule.rounds.size, round < stages.size
  proved require follow_the_rules(stages[..=round], schedule, results)
  claim stages.size == schedule.rounds.size + 1 and follow_the_rules(stages, schedule, results)

  stages.truncate(round + 1)
  for at in round + 1..schedule.rounds.size + 1 {
    invariant stages.size == at and follow_the_rules(stages, schedule, results)

    shape = schedule.rounds.get(at) else title
    proof the_rules_go_on_from(stages[at - 1].draws(), schedule, results, at)
    stages.push(stages[at - 1].next(shape, survivors_decide_draw(schedule, at), chances, results))
    prove are_same(stages[at].draws(), rules.possible_draws(schedule, results, at))
  }
}

// Whether a round has just one draw for each set of teams. It does if they're sorted, or if each
// still has the line that it was given at the only start.
fn survivors_decide_draw(schedule: Schedule, round: Size) -> Bool {
  require round > 0
  claim every results: Results {
    if result {
      rules.are_decided_by_teams(rules.possible_draws(schedule, results, round))
    }
  } by {
    seating.the_teams_decide_the_draw(schedule, results, round)
  }

  shape = schedule.rounds.get(round) else return false
  if shape.is_reseeded { return true }
  schedule.starts.size == 1 and schedule.rounds[1..round].all(earlier => not earlier.is_reseeded)
}

// The draws that can follow these. Outcomes that lead to the same draw have the same future, so
// they're merged as they're found.
fn Stage.next(
  self,
  shape: Shape,
  by_survivors: Bool,
  chances: WinChances,
  results: Results,
) -> Stage {
  require shape.entrants() == @shape.survivors()
  proved require entered.agree_on_results(@shape, @draws(), results)
  proved require if by_survivors {
    rules.are_decided_by_teams(draws_after(@shape, @draws(), shape, results))
  }

  claim result.shape == shape and @leads_to(result, results)

  // Nearly all of the work is in the last three rounds, while their games have no results.
  is_open = @shape.byes == 0 and not @has_a_result(results)
  proof if is_open { no_result_matters(@shape, @draws(), shape, results) }
  match @shape.games {
    1 if is_open => @after_final(shape, chances)
    2 if is_open and shape.byes == 0 => @after_semifinals(shape, chances)
    4 if is_open and by_survivors and shape.byes == 0 => @after_quarterfinals(shape, chances)
    else => @after_any_round(shape, chances, results)
  }
}

// A game that has a result is certain, so it's in the first draw as in all the others.
fn Stage.has_a_result(self, results: Results) -> Bool {
  proved require entered.agree_on_results(@shape, @draws(), results)
  claim every draw in @draws() { result == rules.has_a_result(@shape, draw, results) }

  prove @draws().has(@draws()[0])
  for at in 0..@shape.games {
    Game { host, visitor } = @game(0, at)
    if results[host] == visitor or results[visitor] == host { return true }
  }

  false
}

// The totals of a few draws, by the order in which they were reached. Slot 0 is for none yet.
type Totals = [F64; 128]
type Slot = u8 where it < 128

fn Stage.after_final(self, shape: Shape, chances: WinChances) -> Stage {
  proved require @shape.byes == 0, @shape.games == 1, shape.entrants() == 1
  claim result.shape == shape and @leads_to(result, no_results)

  var slots: [Slot; max_teams] = [0; max_teams], totals: Totals = [0.0; 128]
  var champions = List<Team>()
  champions.reserve_exact(max_teams + lanes)
  spec draws = @draws()
  spec expected = draws_after(@shape, draws, shape, no_results)
  for position, chance in @chances {
    teams = @seats[2 * position..][..2]
    for side in 0..2 {
      invariant every team: Team { slots[team] == 0 or champions.has(team) }
      invariant every team in champions { expected.has([team]) }
      invariant every n in 0..position, ending in 0..2 { champions.has(draws[n][ending]) }
      invariant every ending in 0..side { champions.has(draws[position][ending]) }

      champion = teams[side]
      proof a_final_leaves_its_winner(@shape, draws[position], side, shape)
      if slots[champion] == 0 {
        champions.push(champion)
        slots[champion] = u8(champions.size)
      }

      totals[slots[champion]] += chance * chances[champion][teams[1 - side]]
    }
  }

  spec listed = draws_in(champions, 1, champions.size)
  prove every at, team in champions { listed[at] == [team] }
  prove every draw in draws, ending in 0..2 {
    listed.has(draw_after(@shape, draw, ending, shape))
  } by {
    a_final_leaves_its_winner(@shape, draw, ending, shape)
  }

  Stage(shape, copy totals[1..][..champions.size], champions)
}

fn Stage.after_semifinals(self, shape: Shape, chances: WinChances) -> Stage {
  proved require @shape.byes == 0, @shape.games == 2, shape.byes == 0, shape.games == 1
  claim result.shape == shape and @leads_to(result, no_results)

  var slots: [[Slot; max_teams]; max_teams] = [[0; max_teams]; max_teams]
  var finals: [[Team; 2]; 128] = [[0; 2]; 128], totals: Totals = [0.0; 128], count: Slot = 0
  seats = @seats[..4 * @chances.size]
  spec draws = @draws()
  spec expected = draws_after(@shape, draws, shape, no_results)
  spec var listed = List<Draw>()
  for position, chance in @chances {
    teams = seats[4 * position..][..4]
    halfway = [chance * chances[teams[0]][teams[1]], chance * chances[teams[1]][teams[0]]]
    second = [chances[teams[2]][teams[3]], chances[teams[3]][teams[2]]]
    for upsets in 0..4 {
      invariant holds_finals(finals, count, slots, listed) and is_within(listed, expected)
      invariant every n in 0..position, ending in 0..4 {
        listed.has(draw_after(@shape, draws[n], ending, shape))
      }

      invariant every ending in 0..upsets {
        listed.has(draw_after(@shape, draws[position], ending, shape))
      }

      a = teams[upsets & 1]
      b = teams[2 + (upsets >> 1)]
      spec final = draw_after(@shape, draws[position], upsets, shape)
      proof semifinals_leave_their_winners(@shape, draws[position], upsets, shape)
      prove final == [min(a, b), max(a, b)]
      var slot = slots[a][b]
      if slot == 0 {
        count += 1
        finals[count] = [min(a, b), max(a, b)]
        (slots[a][b], slots[b][a], slot) = (count, count, count)
        spec listed = listed + [final]
      }

      totals[slot] += halfway[upsets & 1] * second[upsets >> 1]
    }
  }

  var finalists = List<Team>()
  finalists.reserve_exact(2 * Int(count) + lanes)
  for at, teams in finals[1..][..count] {
    invariant finalists.size == 2 * at

    finalists.extend(teams)
  }

  prove every n, draw in draws_in(finalists, 2, count) { draw == listed[n] }
  Stage(shape, copy totals[1..][..count], finalists)
}

// The position of a draw that has none yet. It's above any other, and only it has the top bit.
const unreached: u16 = 0xffff

// Each ending finds its draw by the number of its set of survivors.
simd fn Stage.after_quarterfinals(self, shape: Shape, chances: WinChances) -> Stage {
  spec draws = @draws()
  spec expected = draws_after(@shape, draws, shape, no_results)
  proved require @shape.byes == 0, @shape.games == 4, shape.byes == 0, shape.games == 2
  claim result.shape == shape
  claim if rules.are_decided_by_teams(expected) { @leads_to(result, no_results) }

  var totals = List<F64>(), next_seats = List<Team>()
  most = min(sets_of_four, lanes * @chances.size) + 4 * lanes
  totals.reserve_exact(most)
  next_seats.reserve_exact(4 * most)

  var positions = [unreached; sets_of_four], count: u16 = 0
  for position, chance in @chances {
    invariant next_seats.size == 4 * totals.size and count <= totals.size

    spec listed = draws_in(next_seats, 4, count)

    invariant finds_by_number(positions, listed) and is_within(listed, expected)
    invariant every n in 0..position, ending in 0..lanes {
      has_number(listed, number_of(draw_after(@shape, draws[n], ending, shape)))
    }

    seats = @seats[8 * position..][..lanes]
    var teams: [Team; lanes] = [0; lanes]
    for k in 0..lanes { teams[k] = seats[k] }

    endings = quarterfinals.endings(teams, shape.is_reseeded)
    prove every k in 0..8 { teams[k] == draws[position][k] }
    prove every k in 0..lanes {
      endings.draw(k) == draw_after(@shape, draws[position], k, shape)
    } by {
      quarterfinals.the_winners_survive(@shape, draws[position], teams, k)
    }

    prove every k in 0..lanes { expected.has(endings.draw(k)) }

    var onward = [chance; lanes]
    for game in 0..4 {
      held = chances[seats[2 * game]][seats[2 * game + 1]]
      upset = chances[seats[2 * game + 1]][seats[2 * game]]
      for k in 0..lanes {
        onward[k] *= if ((k >> game) & 1) == 0 { held } else { upset }
      }
    }

    spec shorter = next_seats
    if totals.size < Int(count) + lanes {
      totals.grow_by(4 * lanes, 0.0)
      next_seats.grow_by(16 * lanes, 0)
    }

    proof later_seats_are_ignored(shorter, next_seats, 4, count)
    count = merge(endings, onward, count, edit positions, edit next_seats, edit totals)

    spec merged = draws_in(next_seats, 4, count)
    prove is_within(merged, expected)
  }

  totals.truncate(count)
  spec longer = next_seats
  spec all = draws_in(longer, 4, count)
  prove has_number(all, number_of(draw_after(@shape, draws[0], 0, shape)))
  proof if rules.are_decided_by_teams(expected) { one_of_each_number_is_all(all, expected) }
  next_seats.truncate(4 * Int(count))
  proof later_seats_are_ignored(next_seats, longer, 4, count)
  Stage(shape, totals, next_seats)
}

// Whether a draw is new can't be predicted, so each is written as if it were, and then counted or
// not. Returns the new count.
inline fn merge(
  endings: Endings,
  onward: [F64; lanes],
  known: u16,
  edit positions: [u16; sets_of_four],
  edit seats: [Team],
  edit totals: [F64],
) -> u16 {
  require known <= sets_of_four
  spec before = draws_in(old seats, 4, known)
  proved require finds_by_number(positions, before)
  proved require every k in 0..lanes { endings.numbers[k] == number_of(endings.draw(k)) }
  claim known <= result <= known + lanes
  claim finds_by_number(positions, draws_in(seats, 4, result))
  claim has_merged(before, endings, lanes, draws_in(seats, 4, result))

  edit room = seats[4 * Int(known)..][..4 * lanes]
  var added: Size = 0
  spec var listed = before
  for k in 0..lanes {
    invariant added <= k and listed.size == known + added

    invariant finds_by_number(positions, listed) and has_merged(before, endings, k, listed)

    room[4 * added..][..4].copy_from(endings.seats[4 * k..][..4])
    found = Int(positions[endings.numbers[k]])
    position = min(found, known + added)
    prove found >> 15 == Int(found == unreached)
    spec listed = if found == unreached { listed + [endings.draw(k)] } else { listed }
    added += found >> 15
    positions[endings.numbers[k]] = u16(position)
    totals[position] += onward[k]
  }

  prove every at, draw in draws_in(seats, 4, known + added) { draw == listed[at] }

  u16(known + added)
}

simd fn Stage.after_any_round(self, shape: Shape, chances: WinChances, results: Results) -> Stage {
  proved require shape.entrants() == @shape.survivors()
  claim result.shape == shape and @leads_to(result, results)

  squeezer = Squeezer(@shape)
  pairer = Pairer(shape)
  var positions = Map<Row, Size>(), endings = List<Ending>()
  var totals = List<F64>(), seats = List<Team>()
  most = 1 << @shape.games
  endings.reserve_exact(most)
  totals.reserve_exact(most)
  seats.reserve_exact(most * shape.entrants() + lanes)
  spec draws = @draws()
  spec expected = draws_after(@shape, draws, shape, results)
  for position, chance in @chances {
    spec listed = draws_in(seats, shape.entrants(), totals.size)

    invariant finds_by_row(positions, listed) and is_within(listed, expected)

    @list_endings(edit endings, position, chance, chances, results)
    row = @row(position)
    for done, ending in endings {
      spec so_far = draws_in(seats, shape.entrants(), totals.size)

      invariant seats.size == totals.size * shape.entrants() and (done == 0 or totals.size > 0)
      invariant finds_by_row(positions, so_far) and is_within(so_far, expected)
      invariant every n in 0..position { has_draws_after(so_far, @shape, draws[n], shape, results) }
      invariant every n in 0..done {
        so_far.has(draw_after(@shape, draws[position], endings[n].upsets, shape))
      }

      draw = pairer.draw(squeezer.survivors(row, ending.upsets))
      spec by_hand = draw_after(@shape, draws[position], ending.upsets, shape)
      proof pairing.a_round_follows_the_rules(@shape, draws[position], row, ending.upsets, shape)
      prove pairing.starts_with(draw, by_hand)

      // One draw's endings all leave different teams, so there's nothing to merge.
      at = if @chances.size == 1 { totals.size } else { positions.get_or_insert(draw, totals.size) }
      if at == totals.size {
        spec shorter = seats
        add_draw(edit seats, draw, shape.entrants())
        prove seats == shorter + by_hand
        proof seats_make_a_draw(shorter, by_hand, totals.size)
        totals.push(ending.chance)
        prove draws_in(seats, shape.entrants(), totals.size) == so_far + [by_hand]
      } else {
        prove so_far[at] == by_hand
        totals[at] += ending.chance
      }
    }
  }

  Stage(shape, totals, seats)
}

// One way that a draw's games can go.
data Ending { upsets: Upsets, chance: F64 }

// Replaces the list with each ending that a draw can have.
inline fn Stage.list_endings(
  self,
  edit endings: List<Ending>,
  position: Size,
  chance: F64,
  chances: WinChances,
  results: Results,
) {
  proved require position < @chances.size
  claim are_the_endings(endings, @shape, @draws()[position], @shape.games, results)

  endings.clear()
  endings.push(Ending { upsets: 0, chance })
  for game in 0..@shape.games {
    spec before = endings
    play(edit endings, @game(position, game), u8(1) << game, chances, results)
    proof one_more_game(before, endings, @shape, @draws()[position], game, results)
  }
}

// Adds a game to each ending. One that has no result yet splits every ending in two.
inline fn play(
  edit endings: List<Ending>,
  game: Game,
  upset: Upsets,
  chances: WinChances,
  results: Results,
) {
  claim has_added_game(old endings, endings, game, upset, results)

  if results[game.host] == game.visitor {
    for edit ending in endings { ending.upsets |= upset }
  } else if results[game.visitor] != game.host {
    for at in 0..endings.size {
      Ending { upsets, chance } = endings[at]
      endings[at].chance = chance * chances[game.host][game.visitor]
      endings.push(Ending {
        upsets: upsets | upset,
        chance: chance * chances[game.visitor][game.host],
      })
    }
  }
}
