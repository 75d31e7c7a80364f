// Adds up a round's outcomes into the odds of each matchup, bye and venue.
import ./outcomes { Stage }
import ./pairing { max_teams }

pub type Verdict = impossible | possible | certain

// The verdict never comes from the chance. Something that's possible may have a chance of 0 or 1.
pub data Odds { verdict: Verdict, chance: F64 }

pub const never_happens = Odds { verdict: :impossible, chance: 0.0 }

// What's known of one event, such as a matchup, from the outcomes so far.
data Tally {
  is_seen: Bool = false,
  streak: Size = 0,  // How many outcomes have had it, from the first until one that didn't.
  chance: F64 = 0.0,
}

// Notes that the outcome at this position has the event.
fn Tally.add(edit self, position: Size, chance: F64) {
  @is_seen = true
  if @streak == position { @streak += 1 }
  @chance += chance
}

fn Tally.odds(self, outcome_count: Size) -> Odds {
  if not @is_seen { return never_happens }
  Odds { verdict: if @streak == outcome_count { :certain } else { :possible }, chance: @chance }
}

fn odds_of_each<n>(tallies: [Tally; n], outcome_count: Size) -> [Odds; n] {
  claim every event in 0..n {
    result[event].verdict == tallies[event].odds(outcome_count).verdict
  }

  var found = [never_happens; n]
  for event in 0..n { found[event] = tallies[event].odds(outcome_count) }
  found
}

// Indexed by the host, and then the visitor.
pub type MatchupOdds = [[Odds; max_teams]; max_teams]

// Whether the two teams have the seats of one of a draw's first games.
spec fn meet(stage: Stage, position: Int, games: Int, host: Int, visitor: Int) -> Bool {
  first = position * stage.shape.entrants() + stage.shape.byes
  any game in 0..games {
    stage.seats.get(first + 2 * game) == host and stage.seats.get(first + 2 * game + 1) == visitor
  }
}

spec fn meet_in(stage: Stage, position: Int, host: Int, visitor: Int) -> Bool {
  meet(stage, position, stage.shape.games, host, visitor)
}

pub fn of_matchups(stage: Stage) -> MatchupOdds {
  require not stage.chances.is_empty()

  // A matchup is certain if it's in every outcome and impossible if it's in none, whatever their
  // chances.
  tested claim every a in 0..max_teams, b in 0..max_teams {
    (result[a][b].verdict == :certain)
      == every n in 0..stage.chances.size { meet_in(stage, n, a, b) }
  }

  tested claim every a in 0..max_teams, b in 0..max_teams {
    (result[a][b].verdict != :impossible)
      == any n in 0..stage.chances.size { meet_in(stage, n, a, b) }
  }

  var tallies = [[Tally {}; max_teams]; max_teams]
  for position, chance in stage.chances {
    invariant every a in 0..max_teams, b in 0..max_teams {
      tallies[a][b].streak <= position
        and (tallies[a][b].streak == position)
          == (every n in 0..position { meet_in(stage, n, a, b) })
        and tallies[a][b].is_seen == (any n in 0..position { meet_in(stage, n, a, b) })
    }

    spec before = tallies
    for at in 0..stage.shape.games {
      invariant every a in 0..max_teams, b in 0..max_teams {
        if meet(stage, position, at, a, b) {
          tallies[a][b].is_seen
            and tallies[a][b].streak == before[a][b].streak + Int(before[a][b].streak == position)
        } else {
          tallies[a][b].is_seen == before[a][b].is_seen
            and tallies[a][b].streak == before[a][b].streak
        }
      }

      game = stage.game(position, at)
      tallies[game.host][game.visitor].add(position, chance)
    }
  }

  var found = [[never_happens; max_teams]; max_teams]
  for host in 0..max_teams {
    found[host] = odds_of_each(tallies[host], stage.chances.size)
  }

  found
}

// For the title's stage, these are each team's odds of being champion.
pub fn of_byes(stage: Stage) -> [Odds; max_teams] {
  var tallies = [Tally {}; max_teams]
  for position, chance in stage.chances {
    for team in stage.teams(position)[..stage.shape.byes] { tallies[team].add(position, chance) }
  }

  odds_of_each(tallies, stage.chances.size)
}

// The odds of something that's in all of a round's draws.
pub fn of_every_draw(stage: Stage) -> Odds {
  var total = 0.0
  for chance in stage.chances { total += chance }
  Odds { verdict: :certain, chance: total }
}

const max_venues = max_teams
const max_games = max_teams / 2

pub type Venue = Int where 0 <= it < max_venues

// `venues` says where each team would host. In the result, `[venue][n]` is the odds that the venue
// has more than n games.
pub fn of_venues(stage: Stage, venues: [Venue; max_teams]) -> [[Odds; max_games]; max_venues] {
  var tallies = [[Tally {}; max_games]; max_venues]
  for position, chance in stage.chances {
    var hosted = [u8(0); max_venues]
    for at in 0..stage.shape.games {
      venue = venues[stage.game(position, at).host]
      tallies[venue][hosted[venue]].add(position, chance)
      hosted[venue] += 1
    }
  }

  var found = [[never_happens; max_games]; max_venues]
  for venue in 0..max_venues {
    found[venue] = odds_of_each(tallies[venue], stage.chances.size)
  }

  found
}
