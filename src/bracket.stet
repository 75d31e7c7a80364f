// One bracket that's under way: its setup, the results so far, and what can still happen.
import ./outcomes { Results, Schedule, Stage, Start, WinChances }
import ./pairing { Game, Team, max_teams }
import ./proofs/entered
import ./proofs/seating
import ./rules

// All that a bracket is given before its first result.
pub data Setup {
  schedule: Schedule,
  start_chances: List<F64> = [1.0],  // One for each of the schedule's starts.
  chances: WinChances,
} where start_chances.size == schedule.starts.size

pub data Win { winner: Team, loser: Team }

pub table Refusal | reason: Str {
  reversed        | "that game already has the opposite result"
  impossible      | "those teams can't meet, given the other results"
  unsettled       | "that game isn't certain yet, so an earlier result is missing"
}

pub type Bracket {
  pub readonly setup: Setup,
  pub readonly results: Results,
  pub readonly stages: List<Stage>,  // One for each round, and then one for the title.
}
  // Each round lists all the draws that the rules and the results allow, and no others.
  claim @stages.size == @setup.schedule.rounds.size + 1
  claim outcomes.follow_the_rules(@stages, @setup.schedule, @results)
  // Each result is for a game that's certain, so `entered.a_result_holds` applies to it.
  claim rules.are_settled(@setup.schedule, @results)

pub fn Bracket.new(take setup: Setup) -> Bracket {
  claim identical(result.setup, old setup) and every winner in result.results { winner is none }

  stages =
    outcomes.enumerate(setup.schedule, setup.start_chances, setup.chances, outcomes.no_results)
  Bracket { setup, results: outcomes.no_results, stages }
}

pub fn Bracket.has(self, win: Win) -> Bool { @results[win.loser] == win.winner }

pub spec fn Bracket.can_take(self, win: Win) -> Bool {
  @results[win.winner] != win.loser
    and rules.is_sure_game(@setup.schedule, @results, win.winner, win.loser)
}

pub spec fn Bracket.refusal_of(self, win: Win) -> Refusal {
  if @results[win.winner] == win.loser { return :reversed }

  can_meet = any round in 0..@setup.schedule.rounds.size {
    rules.may_meet(@setup.schedule, @results, round, win.winner, win.loser)
  }

  if can_meet { :unsettled } else { :impossible }
}

// Only a game that's certain can have a result, and that means that its round is known too. So a
// result removes no draw of its own round or an earlier one, and each round's chances still add up
// to one without being rescaled.
pub fn Bracket.round_of(self, win: Win) -> Size {
  claim succeeds == @can_take(win)
  claim if succeeds {
    result < @setup.schedule.rounds.size
      and rules.always_meet(@setup.schedule, @results, result, win.winner, win.loser)
  }

  claim if fails refusal { refusal == @refusal_of(win) }

  proof stages_show_who_meets(self, win)
  if @has(Win { winner: win.loser, loser: win.winner }) { fail Refusal.reversed }

  game = Game { host: min(win.winner, win.loser), visitor: max(win.winner, win.loser) }
  for round, stage in @stages {
    if stage.always_has(game) { return round }
  }

  can_meet = @stages.any(stage => stage.may_have(game))
  fail if can_meet { Refusal.unsettled } else { Refusal.impossible }
}

// Whether only the rounds after this game's have changed.
pub spec fn Bracket.has_moved_on(self, before: Bracket, win: Win) -> Bool {
  schedule = @setup.schedule
  schedule == before.setup.schedule
    and every round in 0..schedule.rounds.size, earlier in 0..round + 1 {
      if rules.always_meet(schedule, @results, round, win.winner, win.loser) {
        rules.are_same(
          rules.possible_draws(schedule, before.results, earlier),
          rules.possible_draws(schedule, @results, earlier),
        )
      }
    }
}

// The title's draws, each of which has just a team that can still win.
pub spec fn Bracket.champions(self) -> List<rules.Draw> {
  rules.possible_draws(@setup.schedule, @results, @setup.schedule.rounds.size)
}

// Entering a result again does nothing.
pub fn Bracket.enter(edit self, win: Win) {
  // A result that's refused changes nothing, and one that's taken is recorded with no other.
  claim if fails { identical(self, old self) }
  claim if succeeds { @results[win.loser] == win.winner }
  claim every team in 0..max_teams { team == win.loser or @results[team] == (old @results)[team] }

  // It's taken just when its game is certain and has no other winner, and it replaces no result.
  claim succeeds == (old self).can_take(win)
  claim if fails refusal { refusal == @refusal_of(win) }
  claim every team, winner in old @results { winner is none or @results[team] == winner }
  claim identical(@setup, old @setup)
  claim if succeeds { @has_moved_on(old self, win) }
  claim rules.is_within(@champions(), (old self).champions())

  if @has(win) { return }
  round = @round_of(win)
  @results[win.loser] = win.winner
  proof entered.a_result_changes_only_later_rounds(
    @setup.schedule,
    old @results,
    @results,
    round,
    win.winner,
    win.loser,
  )
  prove every other in 0..@setup.schedule.rounds.size {
    if rules.always_meet(@setup.schedule, @results, other, win.winner, win.loser) { other == round }
  } by {
    entered.a_sure_game_has_one_round(
      @setup.schedule, @results, round, other, win.winner, win.loser,
    )
    entered.a_sure_game_has_one_round(
      @setup.schedule, @results, other, other, win.winner, win.loser,
    )
  }

  outcomes.enumerate_after(edit @stages, round, @setup.schedule, @setup.chances, @results)
}

// Rules out some of the starts, and gives the rest new chances. A game that was certain still is,
// so the results are kept.
pub fn Bracket.narrow(edit self, take starts: List<Start>, take start_chances: List<F64>) {
  proved require every start in starts { @setup.schedule.starts.has(start) }
  claim @setup.schedule.starts == old starts and @results == old @results
  claim @setup.schedule.rounds == old @setup.schedule.rounds
  claim @setup.schedule.teams == old @setup.schedule.teams
  claim identical(@setup.chances, old @setup.chances)

  // allow(slow-guard): there are at most 256 starts, and each is about to be drawn anyway.
  schedule = Schedule { ..@setup.schedule, starts }
  proof entered.fewer_starts_keep_results_settled(schedule, @setup.schedule, @results)
  @stages = outcomes.enumerate(schedule, start_chances, @setup.chances, @results)
  @setup = Setup { ..@setup, schedule, start_chances }
}

proof fn stages_show_who_meets(under_way: Bracket, win: Win) {
  spec schedule = under_way.setup.schedule
  spec host = min(win.winner, win.loser)
  spec visitor = max(win.winner, win.loser)
  claim every round, stage in under_way.stages {
    (every draw in stage.draws() { rules.has_game(stage.shape, draw, host, visitor) })
      == (round < schedule.rounds.size
        and rules.always_meet(schedule, under_way.results, round, win.winner, win.loser))
  }

  claim every round, stage in under_way.stages {
    (any draw in stage.draws() { rules.has_game(stage.shape, draw, host, visitor) })
      == (round < schedule.rounds.size
        and rules.may_meet(schedule, under_way.results, round, win.winner, win.loser))
  }

  spec title = under_way.stages[schedule.rounds.size]
  prove title.draws().has(title.draws()[0]) and title.shape.games == 0
}

// Every draw that the program lists has all its seats filled, with no team in two, and the better
// seed hosts each game.
//
// No other proof uses this. It states README.md's rule "Everyone plays once".
pub proof fn stages_are_seated(under_way: Bracket, round: Int) {
  require 0 <= round < under_way.stages.size

  spec stage = under_way.stages[round]
  claim seating.are_seated(stage.shape, stage.draws(), under_way.setup.schedule.teams)

  seating.every_draw_is_seated(under_way.setup.schedule, under_way.results, round)
}
