// Writes a forecast for people to read. Columns are lined up within a section, two spaces apart.
import unicode
import ./cities { CityMap }
import ./forecast { Entry, Section }
import ./output { Snippet }
import ./playoff { Playoff, Win }

// `width` is in a terminal's columns.
data Cell { snippet: Snippet, width: Size }

// `label` is ASCII, and ends with the space that's before the name.
fn Cell.new(label: Str, name: Str) -> Cell {
  text = "{label}{name}"
  Cell {
    snippet: Snippet(text),
    width: if name.is_ascii() { text.size } else { unicode.display_width(text) },
  }
}

inline fn Cell.add_padded(self, edit out: List<u8>, column: Size) {
  @snippet.add_to(edit out)
  output.add_spaces(edit out, column - @width + 2)
}

// The cells that a playoff's reports are made of, such as "(1) Ants" and "in Austin".
pub type Report { teams: List<Cell>, places: List<Cell> }

pub fn Report.new(under_way: Playoff, map: CityMap) -> Report {
  teams = under_way.bracket.teams
  Report {
    teams: List.filled_by(teams.size, at => Cell("({at + 1}) ", teams[at].name)),
    places: map.names.map(name => Cell("in ", name)),
  }
}

// Goes between one report and the next.
pub fn add_update_heading(edit out: List<u8>, under_way: Playoff, win: Win) {
  out.extend("\n=== ")
  out.extend(under_way.bracket.teams[win.winner].name)
  out.extend(" beats ")
  out.extend(under_way.bracket.teams[win.loser].name)
  out.extend(" ===\n\n")
}

pub fn Report.add_section(
  self,
  edit out: List<u8>,
  under_way: Playoff,
  map: CityMap,
  section: Section,
  entries: [Entry],
) {
  if section.start > 0 { out.push('\n') }
  if section.kind != :champions { out.extend(under_way.bracket.rounds[section.round].name) }
  out.extend(title_of(section.kind))
  match section.kind {
    :matchups => @add_matchups(edit out, under_way, map, section.round, entries)
    :cities => add_cities(edit out, map, entries)
    :byes | :champions => @add_teams(edit out, entries)
  }
}

table title_of(kind: forecast.Kind) -> Str {
  :matchups  => ": matchups\n"
  :byes      => ": byes\n"
  :cities    => ": host cities\n"
  :champions => "Champion\n"
}

// Adds the first column, and the spaces after it. Something that's only possible is never shown as
// 0% or 100%, which would read as a verdict.
inline fn add_label(edit out: List<u8>, entry: Entry) {
  match entry.verdict {
    :certain => out.extend("   certain  ")
    :impossible => out.extend("impossible  ")
    :possible if entry.chance < 0.001 => out.extend("     <0.1%  ")
    :possible if entry.chance > 0.999 => out.extend("    >99.9%  ")
    :possible => {
      out.extend("    ")
      out.put_le64(percentages[Int(output.round_scaled(100.0 * entry.chance, 10.0))])
    }
  }
}

// Eight bytes for each number of tenths of a percent, such as " 27.5%  ".
const percentages: List<u64> =
  List.filled_by(1000, tenths => "{tenths / 10}.{tenths % 10}%  ".pad_start(8).bytes.load_le64(0))

fn Report.add_matchups(
  self,
  edit out: List<u8>,
  under_way: Playoff,
  map: CityMap,
  round: Size,
  entries: [Entry],
) {
  var visitors: Size = 0, hosts: Size = 0, places: Size = 0
  for entry in entries {
    visitors = max(visitors, @teams[entry.detail].width)
    hosts = max(hosts, @teams[entry.subject].width)
    places = max(places, @places[map.city_of(round, entry.subject)].width)
  }

  versus: [u8; 3] = if map.sites[round] is none { ['a', 't', ' '] } else { ['v', 's', ' '] }
  for entry in entries {
    add_label(edit out, entry)
    @teams[entry.detail].add_padded(edit out, visitors)
    out.extend(versus)
    @teams[entry.subject].add_padded(edit out, hosts)
    place = @places[map.city_of(round, entry.subject)]
    if entry.winner(under_way) is some(winner) {
      place.add_padded(edit out, places)
      out.extend("won by ")
      out.extend(under_way.bracket.teams[winner].name)
    } else {
      place.snippet.add_to(edit out)
    }

    out.push('\n')
  }
}

fn Report.add_teams(self, edit out: List<u8>, entries: [Entry]) {
  for entry in entries {
    add_label(edit out, entry)
    @teams[entry.subject].snippet.add_to(edit out)
    out.push('\n')
  }
}

fn add_cities(edit out: List<u8>, map: CityMap, entries: [Entry]) {
  for entry in entries {
    add_label(edit out, entry)
    out.extend(map.names[entry.subject])
    if entry.detail > 1 {
      out.extend(", at least ")
      out.push('0' + entry.detail)
      out.extend(" games")
    }

    out.push('\n')
  }
}
