// Lists what a report has to say, with the likeliest first. Ties are in the order of seeds.
import ./cities { CityMap }
import ./odds { GameOdds, Odds, Verdict }
import ./outcomes { Stage }
import ./pairing { TeamCount, max_teams }
import ./playoff { Playoff }
import ./rules

pub type Kind = matchups | byes | cities | champions

// What the two numbers are depends on the entry's section:
// - In matchups they're the host and the visitor. The better seed is called the host even if the
//   round has a site of its own.
// - In cities they're a city, and the least number of the round's games that it has.
// - In byes and champions, the subject is a team.
pub data Entry { chance: F64, verdict: Verdict, subject: u8, detail: u8 }

// The champions are in the round after the last.
pub data Section { kind: Kind, round: Size, start: Size, end: Size }

pub type Forecast {
  lists_impossible: Bool,
  pub readonly sections: List<Section> = [],
  entries: List<Entry> = [],
}

const max_pairs = max_teams * (max_teams - 1) / 2

pub fn Forecast.new(under_way: Playoff, map: CityMap, lists_impossible: Bool) -> Forecast {
  var found = Forecast { lists_impossible }
  found.entries.reserve(under_way.stages.size * max_pairs)
  found.update(under_way, map, 0)
  found
}

pub fn Forecast.entries_of(self, section: Section) -> [Entry] {
  @entries[section.start..section.end]
}

// Lists this round and the later ones again.
pub fn Forecast.update(edit self, under_way: Playoff, map: CityMap, first_round: Size) {
  @sections.retain(section => section.round < first_round)
  @entries.truncate(@sections.last()?.end else 0)

  teams = under_way.bracket.teams.size
  title = under_way.bracket.rounds.size
  var draft = Draft { lists_impossible: @lists_impossible }
  for round in first_round..title {
    stage = under_way.stages[round]
    games = odds.of_games(stage, map.homes)
    draft.add_matchups(games, teams)
    @add_section(:matchups, round, edit draft)
    if stage.shape.byes > 0 {
      proof playoff.nobody_has_two_seats(under_way, round)
      draft.add_byes(stage, teams)
      @add_section(:byes, round, edit draft)
    }

    if map.sites[round] is some(site) {
      draft.add_site(stage, site, map)
    } else {
      draft.add_cities(games, map)
    }

    @add_section(:cities, round, edit draft)
  }

  proof playoff.nobody_has_two_seats(under_way, title)
  draft.add_byes(under_way.stages[title], teams)
  @add_section(:champions, title, edit draft)
}

const unused = Entry { chance: 0.0, verdict: :impossible, subject: 0, detail: 0 }
const draft_room = 128

// One section's entries, in the order of seeds.
type Draft {
  lists_impossible: Bool,
  entries: [Entry; draft_room] = [unused; draft_room],
  size: Size = 0,
}

// An entry that isn't wanted is overwritten by the next, which saves an unpredictable branch.
inline fn Draft.add(edit self, subject: Int, detail: Int, found: Odds) {
  Odds { verdict, chance } = found
  @entries[@size] = Entry { chance, verdict, subject: u8(subject), detail: u8(detail) }
  @size += Int((verdict != :impossible) | @lists_impossible)
}

simd fn Draft.add_matchups(edit self, games: GameOdds, teams: TeamCount) {
  if not @lists_impossible {
    return games.each_matchup((host, visitor) => @add(host, visitor, games.matchup(host, visitor)))
  }

  for host in 0..u8(teams) {
    for visitor in host + 1..u8(teams) { @add(host, visitor, games.matchup(host, visitor)) }
  }
}

fn Draft.add_byes(edit self, stage: Stage, teams: TeamCount) {
  proved require every draw in stage.draws() { rules.has_no_repeats(draw) }

  row = odds.of_byes(stage)
  for team in 0..teams { @add(team, 0, row[team]) }
}

// A city's entries start at the most games that it's certain of, or at one game, and go on for as
// long as more are possible.
fn Draft.add_cities(edit self, games: GameOdds, map: CityMap) {
  for city in 0..u8(map.home_count) {
    for count in max(games.fewest[city], 1)..=max(games.most[city], 1) {
      @add(city, count, games.hosting(city, count))
    }
  }
}

fn Draft.add_site(edit self, stage: Stage, site: cities.City, map: CityMap) {
  @add(site, stage.shape.games, odds.of_every_draw(stage))
  for city in 0..map.home_count {
    if site != city { @add(city, 1, odds.never_happens) }
  }
}

// A whole number below 2^50 that's greater for an entry that comes earlier, and differs for every
// position. Chances are rounded, so that a tie isn't broken by the order in which they were added.
inline fn precedence(entry: Entry, position: Size) -> F64 {
  F64((Int(entry.verdict) << 48) - position) + (entry.chance * 1e12).round() * F64(draft_room)
}

const group_size = 16

// Moves a draft's entries here. Each one's place is the number of entries that come before it.
// Counting those for a group of entries at once has no branches, so it's quicker than a sort.
simd fn Forecast.add_section(edit self, kind: Kind, round: Size, edit draft: Draft) {
  entries = draft.entries[..draft.size]
  var keys = [0.0; draft_room]
  for position, entry in entries { keys[position] = precedence(entry, position) }

  start = @entries.size
  @entries.grow_by(entries.size, unused)
  for first in 0..entries.size by group_size {
    var own = [0.0; group_size], places = [0; group_size]
    for k in 0..group_size { own[k] = keys[first + k] }
    for other in keys[..entries.size] {
      for k in 0..group_size { places[k] += Int(other > own[k]) }
    }

    for k, entry in entries[first..min(first + group_size, entries.size)] {
      @entries[start + places[k]] = entry
    }
  }

  @sections.push(Section { kind, round, start, end: @entries.size })
  draft.size = 0
}

// The winner, if this is a matchup that has been played.
pub inline fn Entry.winner(self, under_way: Playoff) -> pairing.Team? {
  if @verdict != :certain { return none }
  if under_way.results[@detail] == @subject { return @subject }
  if under_way.results[@subject] == @detail { @detail } else { none }
}
