// Writes a forecast as CSV, for spreadsheets and other programs. A cell that doesn't apply to the
// kind of entry is empty.
import ./cities { CityMap }
import ./forecast { Entry, Section }
import ./output { Snippet }
import ./playoff { Playoff }

const header = "kind,round,team,opponent,city,games,winner,verdict,chance\n"

// A name as a cell, with the comma after it. A name has no line breaks.
fn cell(name: Str) -> Snippet {
  if name.has(',') or name.has('"') or name.starts_with("\u{feff}") {
    return Snippet("\"{name.replace("\"", "\"\"")}\",")
  }

  Snippet("{name},")
}

// The cells that a playoff's tables are made of.
pub type Sheet { rounds: List<Snippet>, teams: List<Snippet>, cities: List<Snippet> }

pub fn Sheet.new(under_way: Playoff, map: CityMap) -> Sheet {
  Sheet {
    rounds: under_way.bracket.rounds.map(round => cell(round.name)),
    teams: under_way.bracket.teams.map(team => cell(team.name)),
    cities: map.names.map(name => cell(name)),
  }
}

pub fn Sheet.add_section(
  self,
  edit out: List<u8>,
  under_way: Playoff,
  map: CityMap,
  section: Section,
  entries: [Entry],
) {
  if section.start == 0 { out.extend(header) }
  for entry in entries {
    match section.kind {
      :matchups => {
        out.extend("matchup,")
        @rounds[section.round].add_to(edit out)
        @teams[entry.subject].add_to(edit out)
        @teams[entry.detail].add_to(edit out)
        @cities[map.city_of(section.round, entry.subject)].add_to(edit out)
        if entry.winner(under_way) is some(winner) {
          out.push(',')
          @teams[winner].add_to(edit out)
        } else {
          out.extend(",,")
        }
      }
      :byes => {
        out.extend("bye,")
        @rounds[section.round].add_to(edit out)
        @teams[entry.subject].add_to(edit out)
        out.extend(",,,,")
      }
      :cities => {
        out.extend("city,")
        @rounds[section.round].add_to(edit out)
        out.extend(",,")
        @cities[entry.subject].add_to(edit out)
        out.extend(['0' + entry.detail, ',', ','])
      }
      :champions => {
        out.extend("champion,,")
        @teams[entry.subject].add_to(edit out)
        out.extend(",,,,")
      }
    }

    match entry.verdict {
      :certain => out.extend("certain,")
      :possible => out.extend("possible,")
      :impossible => out.extend("impossible,")
    }

    output.add_twelve_places(edit out, entry.chance)
    out.push('\n')
  }
}
