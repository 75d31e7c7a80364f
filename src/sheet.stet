// Writes a forecast as CSV, for spreadsheets and other programs.
import csv
import ./forecast { Forecast }
import ./odds { Odds }

// A cell that doesn't apply to the kind of entry is empty.
data Entry {
  kind: Text,
  round: Text = "",
  team: Text = "",
  opponent: Text = "",
  city: Text = "",
  games: Text = "",
  winner: Text = "",
  odds: Odds,
}

const header = "kind,round,team,opponent,city,games,winner,verdict,chance\n"

fn Entry.add_to(self, edit out: Text) {
  csv.add_exact_row(
    edit out,
    [
      @kind,
      @round,
      @team,
      @opponent,
      @city,
      @games,
      @winner,
      @odds.verdict.name,
      @odds.chance.to_fixed(12),
    ],
    ',',
    :lf,
  )
}

pub fn text(found: Forecast) -> Text {
  var out: Text = header
  for each in found.rounds {
    round = each.round.name
    for game in each.matchups {
      Entry {
        kind: "matchup",
        round,
        team: game.host.name,
        opponent: game.visitor.name,
        city: game.city,
        winner: game.winner else "",
        odds: game.odds,
      }.add_to(edit out)
    }

    for bye in each.byes {
      Entry { kind: "bye", round, team: bye.team.name, odds: bye.odds }.add_to(edit out)
    }

    for host in each.cities {
      Entry { kind: "city", round, city: host.city, games: "{host.games}", odds: host.odds }.add_to(
        edit out
      )
    }
  }

  for champion in found.champions {
    Entry { kind: "champion", team: champion.team.name, odds: champion.odds }.add_to(edit out)
  }

  out
}
