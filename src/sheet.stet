// Writes a forecast as CSV, for spreadsheets and other programs. A cell that doesn't apply to the
// kind of entry is empty.
import ./cities { CityMap }
import ./forecast { Entry, Section }
import ./output { Buffer, Snippet, longest, put }
import ./league { League }

const header = "kind,round,team,opponent,city,games,winner,verdict,chance\n"

// A name as a cell, with the comma after it. A name has no line breaks.
fn cell(name: Str) -> Snippet {
  if name.has(',') or name.has('"') or name.starts_with("\u{feff}") {
    return Snippet("\"{name.replace("\"", "\"\"")}\",")
  }

  Snippet("{name},")
}

// The cells that a playoff's tables are made of.
pub type Sheet {
  rounds: List<Snippet>,
  teams: List<Snippet>,
  cities: List<Snippet>,
  longest_line: Size,
}

pub fn Sheet.new(under_way: League, map: CityMap) -> Sheet {
  rounds = under_way.rounds.map(round => cell(round.name))
  teams = under_way.teams.map(team => cell(team.name))
  cities = map.names.map(name => cell(name))

  // A line has at most a round, three teams and a city, and no more than 40 other bytes.
  longest_line = longest(rounds) + 3 * longest(teams) + longest(cities) + 40
  Sheet { rounds, teams, cities, longest_line }
}

pub simd fn Sheet.add_section(
  self,
  edit buffer: Buffer,
  under_way: League,
  map: CityMap,
  section: Section,
  entries: [Entry],
) {
  if section.start == 0 { buffer.add(header) }
  match section.kind {
    :matchups => {
      round = @rounds[section.round]
      hosts = map.hosts(section.round)
      @add_lines(edit buffer, entries, (edit out, start, entry) => {
        var at = put(edit out, start, "matchup,")
        at = round.put(edit out, at)
        at = @teams[entry.subject].put(edit out, at)
        at = @teams[entry.detail].put(edit out, at)
        at = @cities[hosts[entry.subject]].put(edit out, at)
        winner = entry.winner(under_way) else return put(edit out, at, ",,")
        at = put(edit out, at, ",")
        @teams[winner].put(edit out, at)
      })
    }
    :byes => @add_lines(edit buffer, entries, (edit out, start, entry) => {
      var at = put(edit out, start, "bye,")
      at = @rounds[section.round].put(edit out, at)
      at = @teams[entry.subject].put(edit out, at)
      put(edit out, at, ",,,,")
    })
    :cities => @add_lines(edit buffer, entries, (edit out, start, entry) => {
      var at = put(edit out, start, "city,")
      at = @rounds[section.round].put(edit out, at)
      at = put(edit out, at, ",,")
      at = @cities[entry.subject].put(edit out, at)
      put(edit out, at, ['0' + entry.detail, ',', ','])
    })
    :champions => @add_lines(edit buffer, entries, (edit out, start, entry) => {
      var at = put(edit out, start, "champion,,")
      at = @teams[entry.subject].put(edit out, at)
      put(edit out, at, ",,,,")
    })
  }
}

// `put_cells` writes the cells that come before the verdict.
inline fn Sheet.add_lines(
  self,
  edit buffer: Buffer,
  entries: [Entry],
  put_cells: fn(edit [u8], Size, Entry) -> Size,
) {
  for entry in entries {
    buffer.add_line(@longest_line, (edit out, start) => {
      var at = put_cells(edit out, start, entry)
      at = match entry.verdict {
        :certain => put(edit out, at, "certain,")
        :possible => put(edit out, at, "possible,")
        :impossible => put(edit out, at, "impossible,")
      }

      output.put_chance(edit out, at, entry.chance)
    })
  }
}
