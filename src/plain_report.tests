// The plain version of both reports, which leaves the layout and the rounding to the libraries. It
// calls none of the program's code, and has to stay that way.
import csv
import unicode
import ./plain { Draw, Stage }

pub data Names {
  teams: List<Text>,
  cities: List<Text>,
  rounds: List<Text>,
  sites: List<Text?>,
  conferences: List<Text> = [],
}

type Verdict = impossible | possible | certain
data Odds { verdict: Verdict, chance: F64 }

// `cells` are for people to read, and `fields` are the first seven of the CSV. An entry with no
// cells is only in the CSV.
data Entry { odds: Odds, cells: List<Text>, fields: List<Text>, conference: Text = "" }
pub type Section { title: Text, entries: List<Entry> }

// An event is a pair of numbers, such as a host and a visitor.
type Tallies { draws: Int, by_event: Map<(Int, Int), (Int, F64)> }

fn tally(stage: Stage, events: fn(Draw) -> List<(Int, Int)>) -> Tallies {
  var by_event = Map<(Int, Int), (Int, F64)>()
  for draw, chance in stage {
    for event in events(draw) {
      (ways, total) = by_event.get(event) else (0, 0.0)
      by_event[event] = (ways + 1, total + chance)
    }
  }

  Tallies { draws: stage.size, by_event }
}

fn Tallies.odds(self, a: Int, b: Int) -> Odds {
  (ways, chance) = @by_event.get((a, b)) else return Odds { verdict: :impossible, chance: 0.0 }
  Odds { verdict: if ways == @draws { :certain } else { :possible }, chance }
}

pub fn sections(playoff: plain.Playoff, names: Names, lists_impossible: Bool) -> List<Section> {
  stages = playoff.stages()
  var found = List<Section>()
  for at, round in names.rounds {
    map = city_map(names, at)
    games = matchups(stages[at], playoff, names, at, map)
    found.push(Section { title: "{round}: matchups", entries: games })
    if playoff.rounds[at].byes > 0 {
      resting = teams(stages[at], draw => draw.byes, playoff, names, ["bye", round])
      found.push(Section { title: "{round}: byes", entries: resting })
    }

    found.push(Section { title: "{round}: host cities", entries: cities(stages[at], round, map) })
  }

  // A conference's champion is the team that it has in the first round with one from each.
  for conference in names.conferences {
    stage = stages.first_where(each => each.keys()[0].teams().size == playoff.conferences)
      else panic("each conference is played down to one team")
    all = teams(stage, draw => draw.teams(), playoff, names, ["conference_champion", ""])
    own = all.filter(entry => entry.conference == conference)
    found.push(Section { title: "{conference} champion", entries: own })
  }

  champions = teams(stages[names.rounds.size], draw => draw.byes, playoff, names, ["champion", ""])
  found.push(Section { title: "Champion", entries: champions })
  for edit section in found {
    section.entries.retain(entry => lists_impossible or entry.odds.verdict != :impossible)
    section.entries.sort_by(entry => (-Int(entry.odds.verdict), -twelve_places(entry.odds)))
  }

  found
}

// The digits of the chance in the CSV, as a whole number.
fn twelve_places(odds: Odds) -> Int {
  odds.chance.to_fixed(12).replace(".", "").to_int() else panic("it's all digits")
}

// Where each team would host in one round.
data CityMap { cities: List<Text>, venues: List<Int> }

fn city_map(names: Names, round: Int) -> CityMap {
  var map = CityMap { cities: [], venues: [] }
  for city in names.cities + names.sites.filter_map(site => site) { _ = map.venue_of(city) }
  for home in names.cities {
    venue = map.venue_of(names.sites[round] else home)
    map.venues.push(venue)
  }

  map
}

// Names match if this is the same for both, and a name is blank if it's empty.
pub fn name_key(name: Str) -> Text {
  var text = copy name
  for unseen in ["\u{ad}", "\u{200b}", "\u{2060}", "\u{feff}"] { text = text.replace(unseen, "") }
  unicode.name_key(unicode.words(text).join(" "))
}

fn CityMap.venue_of(edit self, city: Str) -> Int {
  key = name_key(city)
  if @cities.find_where(known => name_key(known) == key) is some(venue) { return venue }
  @cities.push(city)
  @cities.size - 1
}

fn conference_name(playoff: plain.Playoff, names: Names, team: Int) -> Text {
  if playoff.conference_of(team) is some(at) { names.conferences[at] } else { "" }
}

fn with_seed(playoff: plain.Playoff, names: Names, team: Int) -> Text {
  if playoff.conferences == 0 { return "({team + 1}) {names.teams[team]}" }
  seed = team % (names.teams.size / playoff.conferences) + 1
  "({conference_name(playoff, names, team)} {seed}) {names.teams[team]}"
}

fn matchups(
  stage: Stage,
  playoff: plain.Playoff,
  names: Names,
  at: Int,
  map: CityMap,
) -> List<Entry> {
  tallies = tally(stage, draw => draw.games)
  results = playoff.results
  versus = if names.sites[at] is none { "at" } else { "vs" }
  var entries = List<Entry>()
  for host, name in names.teams {
    for visitor in 0..names.teams.size {
      if not playoff.hosts(host, visitor) { continue }
      odds = tallies.odds(host, visitor)
      city = map.cities[map.venues[host]]
      var winner = ""
      if odds.verdict == :certain and results.has((host, visitor)) { winner = name }
      if odds.verdict == :certain and results.has((visitor, host)) { winner = names.teams[visitor] }

      var cells: List<Text> = [
        with_seed(playoff, names, visitor),
        "{versus} {with_seed(playoff, names, host)}",
        "in {city}",
      ]
      if not winner.is_empty() { cells.push("won by {winner}") }
      fields: List<Text> = [
        "matchup",
        names.rounds[at],
        name,
        names.teams[visitor],
        city,
        "",
        winner,
      ]
      is_inside = playoff.conference_of(host) == playoff.conference_of(visitor)
      conference = if is_inside { conference_name(playoff, names, host) } else { "" }
      entries.push(Entry { odds, cells, fields, conference })
    }
  }

  entries
}

// Each team's odds of being picked from a draw. `start` is the CSV's kind and round.
fn teams(
  stage: Stage,
  pick: fn(Draw) -> List<Int>,
  playoff: plain.Playoff,
  names: Names,
  start: List<Text>,
) -> List<Entry> {
  tallies = tally(stage, draw => pick(draw).map(team => (team, 0)))
  List.filled_by(names.teams.size, team => Entry {
    odds: tallies.odds(team, 0),
    cells: [with_seed(playoff, names, team)],
    fields: start + [names.teams[team], "", "", "", ""],
    conference: conference_name(playoff, names, team),
  })
}

fn cities(stage: Stage, round: Str, map: CityMap) -> List<Entry> {
  tallies = tally(stage, draw => {
    venues = draw.games.map(((host, _)) => map.venues[host])
    List.filled_by(venues.size, at => (venues[at], venues[..at + 1].count(v => v == venues[at])))
  })

  var entries = List<Entry>()
  for venue, city in map.cities {
    verdicts = List.filled_by(8, games => tallies.odds(venue, games + 1).verdict)
    fewest = verdicts.count(verdict => verdict == :certain)
    most = max(verdicts.count(verdict => verdict != :impossible), 1)
    for games in 1..=most {
      shown = if games > 1 { "{city}, at least {games} games" } else { city }
      entries.push(Entry {
        odds: tallies.odds(venue, games),
        cells: if games < fewest { [] } else { [shown] },
        fields: ["city", round, "", "", city, "{games}", ""],
      })
    }
  }

  entries
}

fn label(odds: Odds) -> Text {
  chance = F64(twelve_places(odds))
  match odds.verdict {
    :certain => "certain"
    :impossible => "impossible"
    :possible if chance < 0.001e12 => "<0.1%"
    :possible if chance > 0.999e12 => ">99.9%"
    :possible => "{((chance / 1e9).round() / 10.0).to_fixed(1)}%"
  }
}

pub fn as_text(found: [Section]) -> Text {
  tables = found.map(section => {
    shown = section.entries.filter(entry => not entry.cells.is_empty())
    rows = shown.map(entry => [label(entry.odds).pad_start(10)].list() + entry.cells)
    "{section.title}\n{unicode.format_table(rows, [:left])}"
  })

  tables.join("\n")
}

pub fn as_csv(found: [Section], has_conferences: Bool) -> Text {
  var out = "kind,round,team,opponent,city,games,winner,verdict,chance"
  out.add(if has_conferences { ",conference\n" } else { "\n" })
  for section in found {
    for entry in section.entries {
      var rest: List<Text> = [entry.odds.verdict.name, entry.odds.chance.to_fixed(12)]
      if has_conferences { rest.push(entry.conference) }
      csv.add_exact_row(edit out, entry.fields + rest, ',', :lf)
    }
  }

  out
}
