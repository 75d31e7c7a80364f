// Writes a forecast for people to read. Columns are lined up within a section, two spaces apart.
import unicode
import ./bracket { Win }
import ./cities { CityMap }
import ./forecast { Entry, Section }
import ./output { Buffer, Snippet, put }
import ./playoff { Playoff }

// `width` is in a terminal's columns.
data Cell { snippet: Snippet, width: Size }

// `label` ends with the space that's before the name.
fn Cell.new(label: Str, name: Str) -> Cell {
  text = "{label}{name}"
  Cell {
    snippet: Snippet(text),
    width: if text.is_ascii() { text.size } else { unicode.display_width(text) },
  }
}

inline fn Cell.put_in_column(self, edit out: [u8], at: Size, column: Size) -> Size {
  @snippet.put_padded(edit out, at, @snippet.size + (column - @width) + 2)
}

// The cells that a playoff's reports are made of, such as "(1) Ants", "(East 2) Bees" and "in
// Austin".
pub type Report { teams: List<Cell>, places: List<Cell>, longest_line: Size }

pub fn Report.new(under_way: Playoff, map: CityMap) -> Report {
  teams = team_cells(under_way)
  places = map.names.map(name => Cell("in ", name))

  // A matchup has at most three teams and a place, and fewer than 40 other bytes.
  longest_line = 3 * longest_padded(teams) + longest_padded(places) + 40
  Report { teams, places, longest_line }
}

fn team_cells(under_way: Playoff) -> List<Cell> {
  entrants = under_way.teams
  if under_way.conferences.is_empty() {
    return List.filled_by(entrants.size, at => Cell("({at + 1}) ", entrants[at].name))
  }

  var cells = List<Cell>()
  for at, conference in under_way.conferences {
    for seed, team in conference.members {
      cells.push(Cell("({under_way.conference_names[at]} {seed + 1}) ", entrants[team].name))
    }
  }

  cells
}

fn longest_padded(cells: [Cell]) -> Size {
  var widest: Size = 0, excess: Size = 0
  for cell in cells {
    widest = max(widest, cell.width)
    excess = max(excess, cell.snippet.size - cell.width)
  }

  widest + excess
}

// Goes between one report and the next.
pub fn add_update_heading(edit buffer: Buffer, under_way: Playoff, win: Win, is_undone: Bool) {
  buffer.add("\n=== ")
  if is_undone { buffer.add("Undone: ") }
  buffer.add(under_way.teams[win.winner].name)
  buffer.add(" beats ")
  buffer.add(under_way.teams[win.loser].name)
  buffer.add(" ===\n\n")
}

pub fn Report.add_section(
  self,
  edit buffer: Buffer,
  under_way: Playoff,
  map: CityMap,
  section: Section,
  entries: [Entry],
) {
  if section.start > 0 { buffer.add("\n") }
  match section.kind {
    :matchups | :byes | :cities => buffer.add(under_way.rounds[section.round].name)
    :conference_champions(at) => buffer.add(under_way.conference_names[at])
    :champions => {}
  }

  buffer.add(title_of(section.kind))
  match section.kind {
    :matchups => @add_matchups(edit buffer, under_way, map, section.round, entries)
    :cities => @add_cities(edit buffer, map, entries)
    :byes | :conference_champions(_) | :champions => @add_teams(edit buffer, entries)
  }
}

table title_of(kind: forecast.Kind) -> Str {
  :matchups                => ": matchups\n"
  :byes                    => ": byes\n"
  :cities                  => ": host cities\n"
  :conference_champions(_) => " champion\n"
  :champions               => "Champion\n"
}

// The first column, and the spaces after it.
const label_size = 12

// A tenth of a percent, as a rounded chance.
const tenth = 1_000_000_000

// Something that's only possible is never shown as 0% or 100%, which would read as a verdict.
inline fn put_label(edit out: [u8], at: Size, entry: Entry) -> Size {
  claim (out[at..][..label_size] == "   certain  ") == (entry.verdict == :certain)
  claim (out[at..][..label_size] == "impossible  ") == (entry.verdict == :impossible)

  edit label = out[at..][..label_size]
  match entry.verdict {
    :certain => label.copy_from("   certain  ")
    :impossible => label.copy_from("impossible  ")
    :possible if entry.chance < tenth => label.copy_from("     <0.1%  ")
    :possible if entry.chance > 999 * tenth => label.copy_from("    >99.9%  ")
    :possible => {
      label[..6].copy_from("      ")
      label.store_le32(5, percentages[(entry.chance + tenth / 2) / tenth])
      label[9..].copy_from("%  ")
    }
  }

  at + label_size
}

// Four bytes for each number of tenths of a percent, such as " 7.5".
const percentages: List<u32> =
  List.filled_by(1000, tenths => "{tenths / 10}.{tenths % 10}".pad_start(4).bytes.load_le32(0))

simd fn Report.add_matchups(
  self,
  edit buffer: Buffer,
  under_way: Playoff,
  map: CityMap,
  round: Size,
  entries: [Entry],
) {
  hosts = map.hosts(round)
  var visitor_column: Size = 0, host_column: Size = 0
  for entry in entries {
    visitor_column = max(visitor_column, @teams[entry.detail].width)
    host_column = max(host_column, @teams[entry.subject].width)
  }

  // Only a game that's certain can have a winner after its place, and those come first.
  var place_column: Size = 0
  if entries[0].verdict == :certain {
    for entry in entries {
      place_column = max(place_column, @places[hosts[entry.subject]].width)
    }
  }

  versus: [u8; 3] = if map.sites[round] is none { ['a', 't', ' '] } else { ['v', 's', ' '] }
  for entry in entries {
    buffer.add_line(@longest_line, (edit out, start) => {
      var at = put_label(edit out, start, entry)
      at = @teams[entry.detail].put_in_column(edit out, at, visitor_column)
      at = put(edit out, at, versus)
      at = @teams[entry.subject].put_in_column(edit out, at, host_column)
      place = @places[hosts[entry.subject]]
      if entry.winner(under_way) is some(winner) {
        at = place.put_in_column(edit out, at, place_column)
        at = put(edit out, at, "won by ")
        at = put(edit out, at, under_way.teams[winner].name)
      } else {
        at = place.snippet.put(edit out, at)
      }

      put(edit out, at, "\n")
    })
  }
}

fn Report.add_teams(self, edit buffer: Buffer, entries: [Entry]) {
  for entry in entries {
    buffer.add_line(@longest_line, (edit out, start) => {
      var at = put_label(edit out, start, entry)
      at = @teams[entry.subject].snippet.put(edit out, at)
      put(edit out, at, "\n")
    })
  }
}

// A city's certain entries stand together, with the most games last, and only that one gets a line.
fn Report.add_cities(self, edit buffer: Buffer, map: CityMap, entries: [Entry]) {
  for position, entry in entries {
    next = entries.get(position + 1)
    if next?.subject == entry.subject and next?.verdict == :certain { continue }

    buffer.add_line(@longest_line, (edit out, start) => {
      var at = put_label(edit out, start, entry)
      at = put(edit out, at, map.names[entry.subject])
      if entry.detail > 1 {
        at = put(edit out, at, ", at least ")
        at = put(edit out, at, ['0' + entry.detail])
        at = put(edit out, at, " games")
      }

      put(edit out, at, "\n")
    })
  }
}
