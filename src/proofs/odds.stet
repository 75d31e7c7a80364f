// What the loops over a round's draws have found so far.
part of odds

spec fn games_at(venue: Int, venues: [Venue; max_teams], stage: Stage, position: Int) -> Int {
  games_in(venue, venues, stage.shape, stage.draws().get(position) else [], stage.shape.games)
}

// Whether these are each venue's fewest and most games in the first few draws.
spec fn are_extremes(
  fewest: Row,
  most: Row,
  venues: [Venue; max_teams],
  stage: Stage,
  count: Int,
) -> Bool {
  every venue in 0..lanes {
    (every n in 0..count {
      fewest[venue] <= games_at(venue, venues, stage, n) <= most[venue]
    })
      and if count == 0 {
        fewest[venue] == max_games and most[venue] == 0
      } else {
        (any n in 0..count { games_at(venue, venues, stage, n) == fewest[venue] })
          and any n in 0..count { games_at(venue, venues, stage, n) == most[venue] }
      }
  }
}

// How many of the first few draws give a team a bye.
spec fn byes_of(team: Int, stage: Stage, count: Int) -> Int {
  require 0 <= count <= stage.chances.size
  decreases count
  claim 0 <= result <= count
  claim (result == 0)
    == every n in 0..count { not rules.happens(:bye(team), stage.shape, stage.draws()[n]) }
  claim (result == count)
    == every n in 0..count { rules.happens(:bye(team), stage.shape, stage.draws()[n]) }

  if count == 0 { return 0 }
  byes_of(team, stage, count - 1)
    + Int(rules.happens(:bye(team), stage.shape, stage.draws()[count - 1]))
}

spec fn verdict_by_count(count: Int, draws: Int) -> Verdict {
  if count == 0 { :impossible } else if count == draws { :certain } else { :possible }
}
