// Writes a forecast as CSV, for spreadsheets and other programs. A cell that doesn't apply to the
// kind of entry is empty.
import ./cities { CityMap }
import ./forecast { Entry, Kind, Section }
import ./output { Buffer, Snippet, longest, put, put_chance }
import ./playoff { Playoff }

const header = "kind,round,team,opponent,city,games,winner,verdict,chance"

// A name as a cell, with the comma or the line break after it. A name has no line breaks.
fn cell(name: Str, end: Str = ",") -> Snippet {
  if name.has(',') or name.has('"') or name.starts_with("\u{feff}") {
    return Snippet("\"{name.replace("\"", "\"\"")}\"{end}")
  }

  Snippet("{name}{end}")
}

// The cells that a playoff's tables are made of.
pub type Sheet {
  rounds: List<Snippet>,
  teams: List<Snippet>,
  cities: List<Snippet>,
  conferences: List<Snippet>,
  longest_line: Size,
}

pub fn Sheet.new(under_way: Playoff, map: CityMap) -> Sheet {
  rounds = under_way.rounds.map(round => cell(round.name))
  teams = under_way.teams.map(team => cell(team.name))
  cities = map.names.map(name => cell(name))
  conferences = under_way.conference_names.map(name => cell(name, end: "\n"))

  // A line has at most a round, three teams, a city and a conference, and up to 52 other bytes.
  longest_line = longest(rounds) + 3 * longest(teams) + longest(cities) + longest(conferences) + 52
  Sheet { rounds, teams, cities, conferences, longest_line }
}

pub fn Sheet.add_section(
  self,
  edit buffer: Buffer,
  under_way: Playoff,
  map: CityMap,
  section: Section,
  entries: [Entry],
) {
  if section.start == 0 {
    buffer.add(header)
    buffer.add(if @conferences.is_empty() { "\n" } else { ",conference\n" })
  }

  if @conferences.is_empty() {
    @add_entries(edit buffer, under_way, map, section, entries, (edit out, at, entry) => {
      put_chance(edit out, at, entry.chance, end: '\n')
    })
  } else {
    @add_entries(edit buffer, under_way, map, section, entries, (edit out, start, entry) => {
      at = put_chance(edit out, start, entry.chance, end: ',')
      conference = conference_of(entry, section.kind, under_way) else return put(edit out, at, "\n")
      @conferences[conference].put(edit out, at)
    })
  }
}

// There's none for a city, or for a matchup across conferences.
fn conference_of(entry: Entry, kind: Kind, under_way: Playoff) -> Size? {
  match kind {
    :matchups => under_way.shared_conference(entry.subject, entry.detail)
    :cities => none
    :byes | :conference_champions(_) | :champions => under_way.conference_of(entry.subject)
  }
}

// `put_end` writes the cells that come after the verdict, and the line break.
simd fn Sheet.add_entries(
  self,
  edit buffer: Buffer,
  under_way: Playoff,
  map: CityMap,
  section: Section,
  entries: [Entry],
  put_end: fn(edit [u8], Size, Entry) -> Size,
) {
  match section.kind {
    :matchups => {
      round = @rounds[section.round]
      hosts = map.hosts(section.round)
      @add_lines(edit buffer, entries, put_end, (edit out, start, entry) => {
        var at = put(edit out, start, "matchup,")
        at = round.put(edit out, at)
        at = @teams[entry.subject].put(edit out, at)
        at = @teams[entry.detail].put(edit out, at)
        at = @cities[hosts[entry.subject]].put(edit out, at)
        winner = entry.winner(under_way) else return put(edit out, at, ",,")
        at = put(edit out, at, ",")
        @teams[winner].put(edit out, at)
      })
    }
    :byes => @add_lines(edit buffer, entries, put_end, (edit out, start, entry) => {
      var at = put(edit out, start, "bye,")
      at = @rounds[section.round].put(edit out, at)
      at = @teams[entry.subject].put(edit out, at)
      put(edit out, at, ",,,,")
    })
    :cities => @add_lines(edit buffer, entries, put_end, (edit out, start, entry) => {
      var at = put(edit out, start, "city,")
      at = @rounds[section.round].put(edit out, at)
      at = put(edit out, at, ",,")
      at = @cities[entry.subject].put(edit out, at)
      put(edit out, at, ['0' + entry.detail, ',', ','])
    })
    :conference_champions(_) | :champions => @add_lines(
      edit buffer,
      entries,
      put_end,
      (edit out, start, entry) => {
        var at = if section.kind == :champions {
          start
        } else {
          put(edit out, start, "conference_")
        }

        at = put(edit out, at, "champion,,")
        at = @teams[entry.subject].put(edit out, at)
        put(edit out, at, ",,,,")
      },
    )
  }
}

// `put_start` writes the cells that come before the verdict.
inline fn Sheet.add_lines(
  self,
  edit buffer: Buffer,
  entries: [Entry],
  put_end: fn(edit [u8], Size, Entry) -> Size,
  put_start: fn(edit [u8], Size, Entry) -> Size,
) {
  for entry in entries {
    buffer.add_line(@longest_line, (edit out, start) => {
      var at = put_start(edit out, start, entry)
      at = match entry.verdict {
        :certain => put(edit out, at, "certain,")
        :possible => put(edit out, at, "possible,")
        :impossible => put(edit out, at, "impossible,")
      }

      put_end(edit out, at, entry)
    })
  }
}
