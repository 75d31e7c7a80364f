// Writes a forecast for people to read.
import unicode
import ./forecast { Forecast, Hosting, Matchup, Seeded, TeamOdds }
import ./odds { Odds }

pub fn text(found: Forecast) -> Text {
  var sections = List<Text>()
  for each in found.rounds {
    name = each.round.name
    versus = if each.round.site is none { "at" } else { "vs" }
    sections.push(section("{name}: matchups", each.matchups.map(game => matchup_row(game, versus))))
    if not each.byes.is_empty() {
      sections.push(section("{name}: byes", each.byes.map(team_row)))
    }

    sections.push(section("{name}: host cities", each.cities.map(city_row)))
  }

  sections.push(section("Champion", found.champions.map(team_row)))
  sections.join("\n")
}

// Goes between one report and the next.
pub fn update_heading(winner: Str, loser: Str) -> Text { "\n=== {winner} beats {loser} ===\n\n" }

fn section(title: Str, rows: [List<Text>]) -> Text {
  "{title}\n{unicode.format_table(rows, [:left])}"
}

// Something that's only possible is never shown as 0% or 100%, which would read as a verdict.
fn label(found: Odds) -> Text {
  match found.verdict {
    :certain => "certain"
    :impossible => "impossible"
    :possible if found.chance < 0.001 => "<0.1%"
    :possible if found.chance > 0.999 => ">99.9%"
    :possible => "{(100.0 * found.chance).to_fixed(1)}%"
  }
}

fn first_cell(found: Odds) -> Text { label(found).pad_start("impossible".size) }

fn with_seed(team: Seeded) -> Text { "({team.seed}) {team.name}" }

fn matchup_row(game: Matchup, versus: Str) -> List<Text> {
  var row: List<Text> = [
    first_cell(game.odds),
    with_seed(game.visitor),
    "{versus} {with_seed(game.host)}",
    "in {game.city}",
  ]

  if game.winner is some(winner) { row.push("won by {winner}") }
  row
}

fn team_row(each: TeamOdds) -> List<Text> { [first_cell(each.odds), with_seed(each.team)] }

fn city_row(each: Hosting) -> List<Text> {
  games = if each.games > 1 { ", at least {each.games} games" } else { "" }
  [first_cell(each.odds), each.city + games]
}
