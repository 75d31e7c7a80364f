// A playoff that's under way: its bracket, the results so far, and what can still happen.
import ./outcomes { Results, Schedule, Stage, WinChances }
import ./pairing { Game, Team, max_teams }

pub data Entrant { name: Text, city: Text }

// With no site, each game is in its host's city.
pub data Round { name: Text, site: Text? }

// The teams are in the order of their seeds.
pub data Bracket {
  teams: List<Entrant>,
  rounds: List<Round>,
  schedule: Schedule,
  chances: WinChances,
} where rounds.size == schedule.size, teams.size == schedule[0].entrants()

pub data Win { winner: Team, loser: Team }

pub table Refusal | reason: Str {
  reversed        | "that game already has the opposite result"
  impossible      | "those teams can't meet, given the other results"
  unsettled       | "that game isn't certain yet, so an earlier result is missing"
}

pub type Playoff {
  pub readonly bracket: Bracket,
  pub readonly results: Results,
  pub readonly stages: List<Stage>,  // One for each round, and then one for the title.
}

pub fn Playoff.new(take bracket: Bracket) -> Playoff {
  stages = outcomes.enumerate(bracket.schedule, bracket.chances, outcomes.no_results)
  Playoff { bracket, results: outcomes.no_results, stages }
}

pub fn Playoff.has(self, win: Win) -> Bool { @results[win.loser] == win.winner }

// Only a game that's certain can have a result, and that means that its round is known too. So a
// result removes no draw of its own round or an earlier one, and each round's chances still add up
// to one without being rescaled.
pub fn Playoff.round_of(self, win: Win) -> Size {
  if @has(Win { winner: win.loser, loser: win.winner }) { fail Refusal.reversed }

  game = Game { host: min(win.winner, win.loser), visitor: max(win.winner, win.loser) }
  for round, stage in @stages {
    if stage.always_has(game) { return round }
  }

  can_meet = @stages.any(stage => stage.may_have(game))
  fail if can_meet { Refusal.unsettled } else { Refusal.impossible }
}

// Entering a result again does nothing.
pub fn Playoff.enter(edit self, win: Win) {
  // A result that's refused changes nothing, and one that's taken is recorded with no other.
  claim if fails { identical(self, old self) }
  claim if succeeds { @results[win.loser] == win.winner }
  claim every team in 0..max_teams { team == win.loser or @results[team] == (old @results)[team] }

  if @has(win) { return }
  round = @round_of(win)
  @results[win.loser] = win.winner
  outcomes.enumerate_after(edit @stages, round, @bracket.schedule, @bracket.chances, @results)
}

pub data Refused { win: Win, refusal: Refusal }

// Enters results that may be in any order. If some never fit, the rest are still entered.
pub fn Playoff.enter_all(edit self, wins: [Win]) -> List<Refused> {
  var waiting = copy wins
  loop {
    var refused = List<Refused>()
    for win in waiting {
      @enter(win) catch refusal { refused.push(Refused { win, refusal }) }
    }

    if refused.size == waiting.size { return refused }
    waiting = refused.map(each => each.win)
  }
}
