// Finds the teams that a `chance`, `result` or `undo` line names.
import ./bracket { Win }
import ./mistakes { mistake }
import ./names
import ./pairing { Team }
import ./playoff { Entrant }
import ./statements { Beats }

fn find_team(teams: [Entrant], name: Str) -> Team {
  if teams.find_where(team => team.name == name) is some(at) { return u8(at) }

  key = names.key(name)
  at = teams.find_where(team => names.key(team.name) == key)
    else fail mistake("there's no team called {name}")
  u8(at)
}

spec fn is_called(teams: [Entrant], team: Team, name: Str) -> Bool {
  team < teams.size and (teams[team].name == name or names.key(teams[team].name) == names.key(name))
}

pub spec fn is_named_by(beats: Beats, teams: [Entrant], win: Win) -> Bool {
  is_called(teams, win.winner, beats.winner) and is_called(teams, win.loser, beats.loser)
}

// The winner and the loser may be the same team.
pub fn find_teams(teams: [Entrant], beats: Beats) -> Win {
  claim if succeeds { is_named_by(beats, teams, result) }

  Win { winner: find_team(teams, beats.winner), loser: find_team(teams, beats.loser) }
}

// They have to be two different teams.
pub fn find_opponents(teams: [Entrant], beats: Beats) -> Win {
  claim if succeeds { is_named_by(beats, teams, result) }

  win = find_teams(teams, beats)
  if win.winner == win.loser { fail mistake("a team can't play itself") }
  win
}
