// Lemmas for the lineups of champions, and for who's in a playoff's draws.
part of playoff

proof fn one_more_champion(
  before: [List<Team>],
  places: [Team],
  after: [List<Team>],
  earlier: [Pool],
  conference: Pool,
  standings: Members,
) {
  require are_all_lineups(before, earlier, standings)
  require every place: Team {
    places.has(place) == may_qualify(place, conference, standings)
  }

  require after == before.flat_map(lineup => places.map(place => lineup + [place]))
  claim are_all_lineups(after, earlier + [conference], standings)

  spec conferences = earlier + [conference]
  prove every lineup in before, place in places { after.has(lineup + [place]) }
  prove every lineup in before, place in places {
    is_lineup(lineup + [place], conferences, standings)
  }

  prove every lineup: List<Team> {
    if is_lineup(lineup, conferences, standings) { after.has(lineup) }
  } by {
    spec (start, last) = (lineup[..earlier.size], lineup[earlier.size])
    prove is_lineup(start, earlier, standings)
  }
}

proof fn fewer_champions_give_fewer_lineups(
  few: [Start],
  after: [Pool],
  many: [Start],
  before: [Pool],
  standings: Members,
) {
  require are_all_lineups(few, after, standings), are_all_lineups(many, before, standings)
  require after.size == before.size
  require every at in 0..after.size {
    rules.is_within(after[at].champions(), before[at].champions())
  }

  claim every start in few { many.has(start) }
}

pub proof fn every_draw_has_only_teams(under_way: Playoff, round: Int) {
  require 0 <= round <= under_way.rounds.size
  claim every draws in under_way.draws(round), draw in draws {
    rules.has_no_repeats(draw) and every team in draw { team < under_way.teams.size }
  }

  if round >= under_way.first_of_finals() {
    pool.draws_have_only_members(under_way.finals, round - under_way.first_of_finals())
  } else {
    prove every conference in under_way.conferences, draw in conference.draws(round) {
      rules.has_no_repeats(draw) and every team in draw { team < under_way.teams.size }
    } by {
      pool.draws_have_only_members(conference, round)
    }
  }
}

proof fn finalists_are_from_two_conferences(
  under_way: Playoff,
  round: Int,
  draw: Draw,
  a: Team,
  b: Team,
) {
  spec (conferences, finals) = (under_way.conferences, under_way.finals)

  require not conferences.is_empty(), 0 <= round <= finals.round_count()
  require finals.draws(round).has(draw), draw.has(a), draw.has(b), a != b

  claim any x in 0..conferences.size, y in 0..conferences.size {
    x != y and conferences[x].champions().has([a]) and conferences[y].champions().has([b])
  }

  pool.a_draw_has_a_start(finals, round, draw)
}
