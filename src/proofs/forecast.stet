// Lemmas for what a forecast lists.
part of forecast

spec fn Draft.findings(self) -> List<Finding> { findings_in(@entries.first_items(@size)) }

spec fn topic_of(kind: Kind, stages: [Stage], homes: [u8; max_teams]) -> Topic {
  require stages.size > 0

  Topic { kind, shape: stages[0].shape, brackets: odds.draws_of(stages), homes }
}

spec fn is_matchup_of(games: GameOdds, found: Finding) -> Bool {
  0 <= found.subject < max_teams
    and 0 <= found.detail < max_teams
    and found.verdict == games.matchup(u8(found.subject), u8(found.detail)).verdict
}

// Whether a pair is listed, unless it's impossible.
spec fn Draft.has_pair(self, games: GameOdds, pair: Int) -> Bool {
  require 0 <= pair < odds.pairs

  verdict = games.verdict_on_pair(pair)
  verdict == :impossible
    or @findings().has(Finding { verdict, subject: pair / max_teams, detail: pair % max_teams })
}

proof fn the_matchups_are_told(
  draft: Draft,
  games: GameOdds,
  stages: [Stage],
  homes: [odds.Venue; max_teams],
) {
  require stages.size > 0, games.are_across(stages[0].shape, odds.draws_of(stages), homes)
  require every found in draft.findings() { is_matchup_of(games, found) }
  require every pair in 0..odds.pairs { draft.has_pair(games, pair) }

  spec topic = topic_of(:matchups, stages, [0; max_teams])
  claim topic.is_told_by(draft.findings())

  prove every a in 0..256, b in 0..256 {
    topic.verdict(a, b) == :impossible or topic.mentions(draft.findings(), a, b)
  } by {
    if a < max_teams and b < max_teams { prove draft.has_pair(games, a * max_teams + b) }
  }
}

spec fn is_hosting_of(games: GameOdds, found: Finding) -> Bool {
  0 <= found.subject < max_teams
    and 1 <= found.detail <= 8
    and found.verdict == games.hosting(u8(found.subject), found.detail).verdict
}

spec fn is_idle_site(map: CityMap, found: Finding) -> Bool {
  map.home_count <= found.subject < 256 and found.detail == 1 and found.verdict == :impossible
}

// Whether each number of games that a city may have is listed, up to `end`.
spec fn Draft.has_city(self, games: GameOdds, city: Int, end: Int) -> Bool {
  0 <= city < max_teams and every count in 1..9 {
    if count <= games.most[city] and count < end {
      @findings().has(Finding {
        verdict: games.hosting(u8(city), count).verdict,
        subject: city,
        detail: count,
      })
    }
  }
}

proof fn the_cities_are_told(draft: Draft, games: GameOdds, stages: [Stage], map: CityMap) {
  require stages.size > 0, games.are_across(stages[0].shape, odds.draws_of(stages), map.homes)
  require every found in draft.findings() {
    is_hosting_of(games, found) or is_idle_site(map, found)
  }

  require every city in 0..map.home_count { draft.has_city(games, city, 256) }

  spec topic = topic_of(:cities, stages, map.homes)
  claim topic.is_told_by(draft.findings())

  prove every city in map.home_count..256, count in 1..256 {
    topic.verdict(city, count) == :impossible
  } by {
    across.a_city_has_none_or_all(city, topic.homes, topic.shape, topic.brackets)
  }
}

proof fn a_site_has_every_game(topic: Topic, site: u8, games: Int) {
  require topic.kind == :cities, topic.homes == [site; max_teams]
  require games == topic.brackets.size * topic.shape.games
  require every draws in topic.brackets { draws.size > 0 }
  claim every city in 0..256, count in 1..256 {
    topic.verdict(city, count)
      == if city == site and count <= games { :certain } else { :impossible }
  }

  prove every city in 0..256, count in 1..256 {
    topic.verdict(city, count)
      == if city == site and count <= games { :certain } else { :impossible }
  } by {
    across.a_city_has_none_or_all(city, topic.homes, topic.shape, topic.brackets)
  }
}

proof fn the_stages_have_only_teams(
  under_way: Playoff,
  round: Int,
  stages: [Stage],
  teams: [Team],
) {
  require 0 <= round <= under_way.rounds.size, under_way.is_staged_by(round, stages)
  require teams.size == under_way.teams.size, every at, team in teams { team == at }
  claim every stage in stages, draw in stage.draws() {
    rules.has_no_repeats(draw) and every team in draw { teams.has(team) }
  }

  playoff.every_draw_has_only_teams(under_way, round)
  prove every at in 0..stages.size, draw in stages[at].draws(), team in draw {
    teams.has(team)
  } by {
    prove under_way.draws(round)[at].has(draw)
    prove team < teams.size and teams[team] == team
  }
}

// Whether all is right up to the title, and then for the first few conferences' champions.
spec fn Forecast.has_champions_of(self, count: Int, under_way: Playoff, map: CityMap) -> Bool {
  title = under_way.rounds.size
  @is_right_before(title, under_way, map)
    and (every section in @sections {
      section.round <= title
        and is_true(@findings_of(section), section.kind, section.round, under_way, map)
    })
    and every at in 0..under_way.conferences.size {
      at >= count or @has_section(:conference_champions(at), title)
    }
}

spec fn are_the_same(a: [Finding], b: [Finding]) -> Bool {
  (every found in a { b.has(found) }) and every found in b { a.has(found) }
}

spec fn place_of(keys: [Int], at: Int) -> Int {
  opaque

  own = keys.get(at) else return 0
  keys.count(other => other > own)
}

// Whether the keys' places fill a list of their size, with one in each.
spec fn fill_their_places(keys: [Int]) -> Bool {
  (every at in 0..keys.size { 0 <= place_of(keys, at) < keys.size })
    and (every a in 0..keys.size, b in 0..a { place_of(keys, a) != place_of(keys, b) })
    and every place in 0..keys.size {
      any at in 0..keys.size { place_of(keys, at) == place }
    }
}

proof fn each_key_has_its_own_place(keys: [Int]) {
  require every a in 0..keys.size, b in 0..a { keys[a] != keys[b] }
  claim fill_their_places(keys)

  pigeonhole_in_range(range_list(0, keys.size), at => place_of(keys, at), 0, keys.size)
}

proof fn placing_keeps_the_findings(entries: [Entry], keys: [Int], placed: [Entry]) {
  require keys.size == entries.size, placed.size == entries.size, fill_their_places(keys)
  require every at, entry in entries { identical(placed[place_of(keys, at)], entry) }
  claim are_the_same(findings_in(placed), findings_in(entries))
}

spec fn likelihood(entry: Entry) -> Int { (Int(entry.verdict) << 40) + entry.chance }

proof fn placing_puts_the_likeliest_first(entries: [Entry], keys: [Int], all: [Entry], start: Int) {
  require keys.size == entries.size,
    0 <= start,
    all.size == start + entries.size,
    fill_their_places(keys)
  require every at, entry in entries { identical(all[start + place_of(keys, at)], entry) }
  require every at, entry in entries {
    keys[at] >= 0 and keys[at] / draft_room == likelihood(entry)
  }

  claim is_likeliest_first(all, start, all.size)

  // Each place was given to some entry, and an earlier place means a greater key.
  prove every later in start..all.size, earlier in start..later {
    may_precede(all[earlier], all[later])
  } by {
    prove any a in 0..keys.size { place_of(keys, a) == earlier - start }
    prove any b in 0..keys.size { place_of(keys, b) == later - start }
  }
}

spec fn is_about_teams(kind: Kind) -> Bool { kind is :byes | :conference_champions(_) | :champions }

proof fn the_same_draws_have_the_same_verdicts(a: Topic, b: Topic, findings: [Finding]) {
  require a.shape == b.shape, rules.are_all_same(a.brackets, b.brackets), a.is_told_by(findings)
  require a.kind == b.kind or (a.kind == :byes and is_about_teams(b.kind))
  require a.kind != :cities or a.homes == b.homes
  claim b.is_told_by(findings)

  prove every subject: Int, detail: Int {
    a.verdict(subject, detail) == b.verdict(subject, detail)
  } by {
    across.the_same_draws_have_the_same_verdict(
      a.event(subject, detail),
      a.shape,
      a.brackets,
      b.brackets,
    )
  }
}

proof fn the_last_section_is_true(
  forecast: Forecast,
  drafted: [Finding],
  stages: [Stage],
  under_way: Playoff,
  map: CityMap,
) {
  require forecast.sections.size > 0

  spec section = forecast.sections[forecast.sections.size - 1]

  spec by_rules = topic_by_rules(section.kind, section.round, under_way, map)

  require stages.size > 0, stages[0].shape == by_rules.shape
  require rules.are_all_same(odds.draws_of(stages), by_rules.brackets)

  spec topic = topic_of(
    if is_about_teams(section.kind) { :byes } else { section.kind },
    stages,
    if section.kind == :cities { map.homes_in(section.round) } else { [0; max_teams] },
  )

  require topic.is_told_by(drafted)
  require are_the_same(forecast.findings_of(section), drafted)

  claim is_true(forecast.findings_of(section), section.kind, section.round, under_way, map)

  the_same_draws_have_the_same_verdicts(topic, by_rules, forecast.findings_of(section))
}

proof fn a_section_stays_true(
  findings: [Finding],
  kind: Kind,
  round: Int,
  before: Playoff,
  after: Playoff,
  map: CityMap,
) {
  require is_true(findings, kind, round, before, map), after.has_the_rules_of(before)
  require rules.are_all_same(before.draws(round), after.draws(round)), round < after.rounds.size

  claim is_true(findings, kind, round, after, map)

  the_same_draws_have_the_same_verdicts(
    topic_by_rules(kind, round, before, map),
    topic_by_rules(kind, round, after, map),
    findings,
  )
}

// A result leaves the sections of its own round and the earlier ones as right as they were.
pub proof fn earlier_rounds_stay_right(
  forecast: Forecast,
  before: Playoff,
  after: Playoff,
  map: CityMap,
  win: Win,
) {
  require forecast.is_right(before, map), after.has_moved_on(before, win)
  claim forecast.is_right_up_to(win, after, map)

  prove every round in 0..after.rounds.size, section in forecast.sections {
    if section.round <= round and after.is_sure_in(round, win) {
      is_true(forecast.findings_of(section), section.kind, section.round, after, map)
    }
  } by {
    a_section_stays_true(
      forecast.findings_of(section),
      section.kind,
      section.round,
      before,
      after,
      map,
    )
  }
}

// Whether a forecast is right as far as the round that has this game.
pub spec fn Forecast.is_right_up_to(self, win: Win, under_way: Playoff, map: CityMap) -> Bool {
  every round in 0..under_way.rounds.size {
    if under_way.is_sure_in(round, win) { @is_right_before(round + 1, under_way, map) }
  }
}
