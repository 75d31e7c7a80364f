// What the loops over a round's draws have found so far.
part of odds

spec fn games_at(venue: Int, venues: [Venue; max_teams], stage: Stage, position: Int) -> Int {
  games_in(venue, venues, stage.shape, stage.draws().get(position) else [], stage.shape.games)
}

// Whether these are each venue's fewest and most games in the first few draws.
spec fn are_extremes(
  fewest: Row,
  most: Row,
  venues: [Venue; max_teams],
  stage: Stage,
  count: Int,
) -> Bool {
  every venue in 0..lanes {
    (every n in 0..count {
      fewest[venue] <= games_at(venue, venues, stage, n) <= most[venue]
    })
      and if count == 0 {
        fewest[venue] == max_games and most[venue] == 0
      } else {
        (any n in 0..count { games_at(venue, venues, stage, n) == fewest[venue] })
          and any n in 0..count { games_at(venue, venues, stage, n) == most[venue] }
      }
  }
}

// How many of the first few draws give a team a bye.
spec fn byes_of(team: Int, stage: Stage, count: Int) -> Int {
  require 0 <= count <= stage.chances.size
  decreases count
  claim 0 <= result <= count
  claim (result == 0)
    == every n in 0..count { not rules.happens(:bye(team), stage.shape, stage.draws()[n]) }
  claim (result == count)
    == every n in 0..count { rules.happens(:bye(team), stage.shape, stage.draws()[n]) }

  if count == 0 { return 0 }
  byes_of(team, stage, count - 1)
    + Int(rules.happens(:bye(team), stage.shape, stage.draws()[count - 1]))
}

spec fn verdict_by_count(count: Int, draws: Int) -> Verdict {
  if count == 0 { :impossible } else if count == draws { :certain } else { :possible }
}

spec fn surer(a: Verdict, b: Verdict) -> Verdict {
  if Int(b) > Int(a) { b } else { a }
}

spec fn GameOdds.are_the_sum_of(self, first: GameOdds, second: GameOdds) -> Bool {
  (every pair in 0..pairs {
    @of_pair(u8(pair)).verdict
      == surer(first.of_pair(u8(pair)).verdict, second.of_pair(u8(pair)).verdict)
  })
    and every venue in 0..lanes {
      @fewest[venue] == first.fewest[venue] + second.fewest[venue]
        and @most[venue] == first.most[venue] + second.most[venue]
        and @most[venue] <= max_games
    }
}

// A stage's extremes are those of some of its draws, and all the others are between them.
proof fn extremes_are_drawn(games: GameOdds, stage: Stage, venues: [Venue; max_teams], venue: Int) {
  require are_extremes(games.fewest, games.most, venues, stage, stage.chances.size)
  require 0 <= venue < lanes

  spec shape = stage.shape
  claim any draw in stage.draws() {
    games_in(venue, venues, shape, draw, shape.games) == games.fewest[venue]
  }

  claim any draw in stage.draws() {
    games_in(venue, venues, shape, draw, shape.games) == games.most[venue]
  }

  claim every draw in stage.draws() {
    games.fewest[venue] <= games_in(venue, venues, shape, draw, shape.games) <= games.most[venue]
  }
}

proof fn one_bracket_is_added_up(games: GameOdds, stage: Stage, venues: [Venue; max_teams]) {
  require games.are_of(stage, venues)
  require are_extremes(games.fewest, games.most, venues, stage, stage.chances.size)
  claim games.are_across(stage.shape, [stage.draws()], venues)
}

proof fn one_more_bracket_is_added_up(
  before: GameOdds,
  own: GameOdds,
  after: GameOdds,
  earlier: [List<Draw>],
  stage: Stage,
  venues: [Venue; max_teams],
) {
  require before.are_across(stage.shape, earlier, venues), after.are_the_sum_of(before, own)
  require own.are_of(stage, venues)
  require are_extremes(own.fewest, own.most, venues, stage, stage.chances.size)

  spec brackets = earlier + [stage.draws()]
  claim after.are_across(stage.shape, brackets, venues)

  prove every a in 0..max_teams, b in 0..max_teams {
    after.matchup(u8(a), u8(b)).verdict == verdict_across(:matchup(a, b), stage.shape, brackets)
  }

  prove every venue in 0..lanes {
    after.spans(venue, rules.city_totals(venue, venues, stage.shape, brackets))
  } by {
    extremes_are_drawn(own, stage, venues, venue)
    across.one_more_bracket_adds_its_games(venue, venues, stage.shape, earlier, stage.draws())
  }
}
