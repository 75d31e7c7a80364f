// Checks what a file's lines say about conferences and ranks.
import ./mistakes { Problem }
import ./names
import ./pairing { Team, max_teams }
import ./pool { Members }
import ./statements { RoundLine, TeamLine }

// For a file that declares no conference.
fn check_none(teams: [(Int, TeamLine)]) {
  for (line, team) in teams {
    if team.rank is not none {
      fail Problem { line, message: "a rank needs conference lines, and this file has none" }
    }

    if team.conference is some(name) { fail undeclared(line, name) }
  }
}

fn undeclared(line: Int, name: Str) -> Problem {
  Problem { line, message: "there's no conference called {name}" }
}

// The lines of each conference's teams, with the conferences in the order that they're declared.
// The list is empty if none is.
pub fn by_conference(
  declared: [(Int, Str)],
  teams: [(Int, TeamLine)],
) -> List<List<(Int, TeamLine)>> {
  if declared.is_empty() {
    check_none(teams)
    return []
  }

  var positions = Map<Text, Size>()
  for at, (line, name) in declared {
    if positions.get_or_insert(names.key(name), at) != at {
      fail Problem { line, message: "there's already a conference called {name}" }
    }
  }

  if declared is [(line, _)] {
    fail Problem { line, message: "a file with a conference needs at least 2 of them" }
  }

  var groups = List.filled(declared.size, List<(Int, TeamLine)>())
  for count, (line, team) in teams {
    if count == max_teams {
      fail Problem {
        line,
        message: "the conferences can't have more than {max_teams} teams in all",
      }
    }

    name = team.conference else fail Problem { line, message: "{team.name} needs a conference" }
    at = positions.get(names.key(name)) else fail undeclared(line, name)
    groups[at].push((line, team))
  }

  for at, (line, name) in declared {
    size = groups[at].size
    if size < 2 {
      fail Problem { line, message: "conference {name} needs at least 2 teams" }
    }

    if size != groups[0].size {
      message = "conference {name} has {size} teams, but {declared[0].1} has {groups[0].size}"
      fail Problem { line, message }
    }
  }

  groups
}

// `finals` are the rounds that the champions play.
pub fn check_ranks(teams: [(Int, TeamLine)], finals: [(Int, RoundLine)]) {
  if teams.all(((_, team)) => team.rank is none) {
    (line, _) =
      finals.first_where(((_, round)) => round.is_reseeded or round.site is none) else return
    message = "the teams need ranks, since this round of champions is reseeded or has no site"
    fail Problem { line, message }
  }

  for at, (line, team) in teams {
    rank = team.rank
      else fail Problem { line, message: "{team.name} needs a rank, since another team has one" }
    if teams[..at].any(((_, earlier)) => earlier.rank == rank) {
      fail Problem { line, message: "rank {rank} is already taken" }
    }
  }
}

// The teams from the best rank down. Without ranks they keep their order, so an earlier
// conference's team is shown as the host.
pub fn standings(teams: [read TeamLine]) -> Members {
  List.filled_by(teams.size, team => Team(team)).sorted_by(team => teams[team].rank else 0)
}
