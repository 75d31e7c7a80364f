// Fills in the table of win chances, from a file's `chance` lines and then from its strengths.
import ./bracket { Win }
import ./mistakes { Problem, on_line }
import ./names { Spellings }
import ./outcomes { Chance, WinChances }
import ./pairing { Team, TeamSet, max_teams }
import ./playoff { Entrant }
import ./roster { find_opponents }
import ./statements { Beats, TeamLine }

pub type GivenChances {
  pub readonly chances: WinChances = [[0.0; max_teams]; max_teams],
  opponents: [TeamSet; max_teams] = [0; max_teams],  // Those that each team has a chance against.
}

pub inline fn GivenChances.new() -> GivenChances { GivenChances {} }

// Returns false if the pair has a chance already.
inline fn GivenChances.enter(edit self, winner: Team, loser: Team, chance: Chance) -> Bool {
  if ((@opponents[winner] >> loser) & 1) == 1 { return false }
  @opponents[winner] |= u16(1) << loser
  @opponents[loser] |= u16(1) << winner
  @chances[winner][loser] = chance
  @chances[loser][winner] = 1.0 - chance
  true
}

// Enters a chance if it names two of the teams so far, as their own lines do, and is their first.
pub inline fn GivenChances.enter_now(
  edit self,
  known: Spellings,
  beats: Beats,
  chance: Chance,
) -> Bool {
  winner = known.find(beats.winner) else return false
  loser = known.find(beats.loser) else return false
  winner != loser and @enter(winner, loser, chance)
}

pub fn GivenChances.enter_lines(edit self, teams: [Entrant], lines: [(Int, Beats, Chance)]) {
  for (line, beats, chance) in lines {
    Win { winner, loser } = on_line(line, () => find_opponents(teams, beats))
    if not @enter(winner, loser, chance) {
      fail Problem { line, message: "{beats.winner} and {beats.loser} already have a chance" }
    }
  }
}

// Any two teams meet if they both keep winning, so every pair needs a chance.
pub fn GivenChances.fill_from_strengths(edit self, teams: [read TeamLine]) {
  for a, team in teams {
    for b, opponent in teams {
      if a == b or ((@opponents[a] >> b) & 1) == 1 { continue }
      @chances[a][b] = chance_by_strength(team, opponent)
    }
  }
}

fn chance_by_strength(a: TeamLine, b: TeamLine) -> Chance {
  (some(own), some(other)) = (a.strength, b.strength) else {
    message = "{a.name} and {b.name} need a chance line, or a strength each"
    fail Problem { line: none, message }
  }

  // This is own / (own + other), in a form that's still right if that sum would overflow.
  1.0 / (1.0 + other / own)
}
