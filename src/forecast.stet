// Lists what a report has to say, with the likeliest first. Ties are in the order of seeds.
part verdicts, proofs/forecast

import masks
import ./bracket { Win }
import ./cities { CityMap }
import ./odds { GameOdds, Odds, Verdict }
import ./outcomes { Stage }
import ./pairing { Shape, Team, max_teams }
import ./playoff { Playoff }
import ./pool
import ./proofs/across
import ./rounding { Rounded }
import ./rules { Draw, verdict_across }

pub type Kind = matchups | byes | cities | conference_champions(conference: Size) | champions

// What the two numbers are depends on the entry's section:
// - In matchups they're the host and the visitor. The better seed, or between champions the
//   better rank, is called the host even if the round has a site of its own.
// - In cities they're a city, and the least number of the round's games that it has.
// - In byes and champions, the subject is a team.
pub data Entry { chance: Rounded, verdict: Verdict, subject: u8, detail: u8 }

// The champions, and those of the conferences, are in the round after the last.
pub data Section { kind: Kind, round: Size, start: Size, end: Size }

// A bit for each host and visitor, in the order of seeds.
type PairSet = [u64; odds.pairs / 64]

fn every_pair(under_way: Playoff) -> PairSet {
  var found: PairSet = [0; odds.pairs / 64]
  for a in 0..u8(under_way.teams.size) {
    for b in 0..a {
      pair = if under_way.would_host(a, b) { a * max_teams + b } else { b * max_teams + a }
      found[pair / 64] |= u64(1) << (pair % 64)
    }
  }

  found
}

pub type Forecast {
  lists_impossible: Bool,
  // The matchups to list even if they're impossible.
  always_listed: PairSet = [0; odds.pairs / 64],
  pub readonly sections: List<Section> = [],
  entries: List<Entry> = [],
}
  claim every section in @sections { section.start <= section.end <= @entries.size }
  claim every a in 0..@sections.size, b in 0..a { @sections[b].end <= @sections[a].end }
  claim every section in @sections { is_likeliest_first(@entries, section.start, section.end) }

const max_pairs = max_teams * (max_teams - 1) / 2

pub fn Forecast.new(under_way: Playoff, map: CityMap, lists_impossible: Bool) -> Forecast {
  claim result.is_right(under_way, map)

  var forecast = Forecast { lists_impossible }
  if lists_impossible { forecast.always_listed = every_pair(under_way) }
  forecast.entries.reserve((under_way.rounds.size + 1) * max_pairs)
  forecast.update(under_way, map, 0)
  forecast
}

pub fn Forecast.entries_of(self, section: Section) -> [Entry] {
  claim findings_in(result) == @findings_of(section)

  @entries[section.start..section.end]
}

// Lists this round and the later ones again, and then the champions.
pub fn Forecast.update(edit self, under_way: Playoff, map: CityMap, first_round: Size) {
  proved require first_round <= under_way.rounds.size, @is_right_before(first_round, under_way, map)
  claim @is_right(under_way, map)

  @forget_from(first_round)
  var draft = Draft { lists_impossible: @lists_impossible }
  for round in first_round..under_way.rounds.size {
    // The rounds before this one are done.
    invariant draft.size == 0 and @is_right_before(round, under_way, map)

    if under_way.conferences.is_empty() {
      @add_round(under_way, map, round, under_way.only_stage_in(round), edit draft)
    } else {
      @add_round(under_way, map, round, under_way.stages_in(round), edit draft)
    }
  }

  title = under_way.rounds.size
  if under_way.conferences.is_empty() {
    @add_champions(under_way, map, under_way.only_stage_in(title), edit draft)
  } else {
    @add_conference_champions(under_way, map, edit draft)
    @add_champions(under_way, map, under_way.stages_in(title), edit draft)
  }
}

const everyone: List<Team> = List.filled_by(max_teams, team => Team(team))

// There's a stage for each bracket that plays the round.
fn Forecast.add_round(
  edit self,
  under_way: Playoff,
  map: CityMap,
  round: Size,
  stages: [Stage],
  edit draft: Draft,
) {
  proved require round < under_way.rounds.size, under_way.is_staged_by(round, stages)
  proved require draft.size == 0, @is_right_before(round, under_way, map)
  proved require every section in @sections { section.round < round }
  claim draft.size == 0 and @is_right_before(round + 1, under_way, map)
  claim every section in @sections { section.round <= round }

  teams = everyone[..under_way.teams.size]
  proof the_stages_have_only_teams(under_way, round, stages, teams)
  games = odds.of_games_across(stages, map.homes)
  draft.add_matchups(games, @always_listed)
  proof the_matchups_are_told(draft, games, stages, map.homes)
  spec drafted_matchups = draft.findings()
  @add_section(:matchups, round, edit draft)
  proof the_last_section_is_true(self, drafted_matchups, stages, under_way, map)
  if stages[0].shape.byes > 0 {
    draft.add_byes_or_champions(stages, teams)
    spec drafted_byes = draft.findings()
    @add_section(:byes, round, edit draft)
    proof the_last_section_is_true(self, drafted_byes, stages, under_way, map)
  }

  if map.sites[round] is some(site) {
    draft.add_site(stages, site, map)
  } else {
    draft.add_cities(games, map)
    proof the_cities_are_told(draft, games, stages, map)
  }

  spec drafted_cities = draft.findings()
  @add_section(:cities, round, edit draft)
  proof the_last_section_is_true(self, drafted_cities, stages, under_way, map)
}

fn Forecast.add_conference_champions(
  edit self,
  under_way: Playoff,
  map: CityMap,
  edit draft: Draft,
) {
  proved require draft.size == 0, @has_champions_of(0, under_way, map)
  claim draft.size == 0 and @has_champions_of(under_way.conferences.size, under_way, map)

  title = under_way.rounds.size
  for at, conference in under_way.conferences {
    invariant draft.size == 0 and @has_champions_of(at, under_way, map)

    stages = [conference.stage(conference.round_count())]
    proof pool.draws_have_only_members(conference, conference.round_count())
    draft.add_byes_or_champions(stages, conference.members)
    spec drafted = draft.findings()
    @add_section(:conference_champions(at), title, edit draft)
    proof the_last_section_is_true(self, drafted, stages, under_way, map)
  }
}

// This is the last section. The stages are those of the title.
fn Forecast.add_champions(
  edit self,
  under_way: Playoff,
  map: CityMap,
  stages: [Stage],
  edit draft: Draft,
) {
  proved require under_way.is_staged_by(under_way.rounds.size, stages)
  proved require draft.size == 0, @has_champions_of(under_way.conferences.size, under_way, map)
  claim @is_right(under_way, map)

  title = under_way.rounds.size
  teams = everyone[..under_way.teams.size]
  proof the_stages_have_only_teams(under_way, title, stages, teams)
  draft.add_byes_or_champions(stages, teams)
  spec drafted = draft.findings()
  @add_section(:champions, title, edit draft)
  proof the_last_section_is_true(self, drafted, stages, under_way, map)
}

inline fn Forecast.forget_from(edit self, round: Size) {
  claim @sections == (old @sections).filter(section => section.round < round)
  claim every section in @sections { @findings_of(section) == (old self).findings_of(section) }

  @sections.retain(section => section.round < round)
  @entries.truncate(@sections.last()?.end else 0)
}

const unused = Entry { chance: 0, verdict: :impossible, subject: 0, detail: 0 }
const draft_room = 128

// One section's entries, in the order of seeds.
type Draft {
  lists_impossible: Bool,
  entries: [Entry; draft_room] = [unused; draft_room],
  size: Size = 0,
}

// An entry that isn't wanted is overwritten by the next, which saves an unpredictable branch.
inline fn Draft.add(edit self, subject: Int, detail: Int, found: Odds) {
  claim @lists_impossible == old @lists_impossible
  claim @findings()
    == if found.verdict != :impossible or @lists_impossible {
      (old self).findings() + [Finding { verdict: found.verdict, subject, detail }]
    } else {
      (old self).findings()
    }

  (verdict, chance) = (found.verdict, rounding.to_twelve_places(found.chance))
  @entries[@size] = Entry { chance, verdict, subject: u8(subject), detail: u8(detail) }
  @size += Int((verdict != :impossible) | @lists_impossible)
}

simd fn Draft.add_matchups(edit self, games: GameOdds, always_listed: PairSet) {
  proved require @size == 0
  claim every found in @findings() { is_matchup_of(games, found) }
  claim every pair in 0..odds.pairs { @has_pair(games, pair) }

  for word in 0..odds.pairs / 64 {
    first = 64 * word
    var left = games.possible_pairs(first) | always_listed[word]
    while left != 0 {
      invariant every found in @findings() { is_matchup_of(games, found) }
      invariant every pair in first..first + 64 {
        has_bit(left, pair - first) or @has_pair(games, pair)
      }

      pair = u8(first + masks.first_set_bit(left))
      @add(pair / max_teams, pair % max_teams, games.of_pair(pair))
      left = masks.clear_first_set_bit(left)
    }
  }
}

// The title is treated as one more round, in which the champion has a bye, so this lists both.
fn Draft.add_byes_or_champions(edit self, stages: [Stage], teams: [Team]) {
  proved require @size == 0, odds.are_alike(stages)
  proved require every stage in stages, draw in stage.draws() {
    rules.has_no_repeats(draw) and every team in draw { teams.has(team) }
  }

  spec topic = topic_of(:byes, stages, [0; max_teams])
  claim topic.is_told_by(@findings())

  row = odds.of_byes_across(stages)
  for at, team in teams {
    invariant every done in teams[..at] {
      row[done].verdict == :impossible or topic.mentions(@findings(), done, 0)
    }

    @add(team, 0, row[team])
  }
}

// A city's entries start at one game, and go on for as long as more are possible. One that's only
// another round's site can have none.
fn Draft.add_cities(edit self, games: GameOdds, map: CityMap) {
  proved require @size == 0
  claim every found in @findings() { is_hosting_of(games, found) or is_idle_site(map, found) }
  claim every city in 0..map.home_count { @has_city(games, city, 256) }

  for city in 0..map.home_count {
    for count in 1..max(Int(games.most[city]), 1) + 1 {
      invariant @has_city(games, city, count)

      @add(city, count, games.hosting(u8(city), count))
    }
  }

  for city in map.home_count..map.names.size { @add(city, 1, odds.never_happens) }
}

fn Draft.add_site(edit self, stages: [Stage], site: cities.City, map: CityMap) {
  proved require @size == 0, odds.are_alike(stages)
  spec topic = topic_of(:cities, stages, [site; max_teams])
  claim topic.is_told_by(@findings())

  games = stages.size * stages[0].shape.games
  proof a_site_has_every_game(topic, site, games)
  certain = odds.of_every_draw(stages)
  for count in 1..games + 1 {
    invariant topic.agrees_with(@findings())
    invariant every fewer in 1..count { topic.mentions(@findings(), site, fewer) }

    @add(site, count, certain)
  }

  for city in 0..map.names.size {
    if site != city { @add(city, 1, odds.never_happens) }
  }
}

// A number that's greater for an entry that comes earlier, and differs for every position.
inline fn precedence(entry: Entry, position: Size) -> Int {
  proved require position < draft_room
  claim result % draft_room == draft_room - 1 - position and result >= 0
  claim result / draft_room == likelihood(entry)

  ((Int(entry.verdict) << 40) + entry.chance) * draft_room + (draft_room - 1 - position)
}

const group_size = 16

// Moves a draft's entries here. Each one's place is the number of entries that come before it.
// Counting those for a group of entries at once has no branches, so it's quicker than a sort.
simd fn Forecast.add_section(edit self, kind: Kind, round: Size, edit draft: Draft) {
  claim draft.size == 0
  claim @sections
    == old @sections + [Section { kind, round, start: old @entries.size, end: @entries.size }]
  claim every section in old @sections { @findings_of(section) == (old self).findings_of(section) }

  // Putting the entries in order loses none, and makes none up.
  claim are_the_same(@findings_of(@sections[@sections.size - 1]), (old draft).findings())

  entries = draft.entries[..draft.size]
  var keys = [0; draft_room]
  for position, entry in entries { keys[position] = precedence(entry, position) }

  spec used = keys[..entries.size]
  proof each_key_has_its_own_place(used)
  start = @entries.size
  @entries.grow_by(entries.size, unused)
  for group in 0..entries.size.ceil_div(group_size) {
    invariant every at in 0..start { identical(@entries[at], (old @entries)[at]) }
    invariant every at in 0..min(group * group_size, entries.size) {
      identical(@entries[start + place_of(used, at)], entries[at])
    }

    first = group * group_size
    places = count_greater(keys, entries.size, first)
    for k, entry in entries[first..min(first + group_size, entries.size)] {
      invariant every at in 0..first + k {
        identical(@entries[start + place_of(used, at)], entries[at])
      }

      prove places[k] == place_of(used, first + k)
      @entries[start + places[k]] = entry
    }
  }

  proof placing_keeps_the_findings(entries, used, @entries[start..])
  proof placing_puts_the_likeliest_first(entries, used, @entries, start)
  @sections.push(Section { kind, round, start, end: @entries.size })
  draft.size = 0
}

// For each of a group's keys, how many of the first `size` keys are greater.
inline fn count_greater(keys: [Int; draft_room], size: Size, first: Size) -> [Int; group_size] {
  proved require size <= draft_room, first + group_size <= draft_room
  claim every k in 0..group_size {
    result[k] == keys[..size].count(other => other > keys[first + k])
  }

  var own = [0; group_size], places = [0; group_size]
  for k in 0..group_size { own[k] = keys[first + k] }
  for done, other in keys[..size] {
    invariant every k in 0..group_size { places[k] == keys[..done].count(key => key > own[k]) }

    for k in 0..group_size { places[k] += Int(other > own[k]) }
  }

  places
}

// The winner, if this is a matchup that has been played.
pub inline fn Entry.winner(self, under_way: Playoff) -> Team? {
  if @verdict != :certain { return none }
  under_way.pool_of(@subject, @detail).winner_of(@subject, @detail)
}
