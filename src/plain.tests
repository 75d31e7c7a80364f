// The plain version, which works as a person would with a pencil. It calls none of the program's
// code, and has to stay that way. Teams are numbered from 0, the best seed.

pub data Draw { byes: List<Int>, games: List<(Int, Int)> }

// The top teams sit out, and then the first that's left meets the last. The better seed hosts.
pub fn draw(lineup: [Int], byes: Int, is_reseeded: Bool) -> Draw {
  var waiting = copy lineup
  if is_reseeded { waiting.sort() }

  var drawn = Draw { byes: [], games: [] }
  for _ in 0..byes { drawn.byes.push(waiting.remove(0)) }
  while waiting.pop() is some(last) {
    first = waiting.remove(0)
    drawn.games.push((min(first, last), max(first, last)))
  }

  drawn
}

pub fn Draw.survivors(self, upsets: Int) -> List<Int> {
  var lineup = copy @byes
  for game, (host, visitor) in @games {
    lineup.push(if ((upsets >> game) & 1) == 1 { visitor } else { host })
  }

  lineup
}

pub fn Draw.teams(self) -> List<Int> {
  var teams = copy @byes
  for (host, visitor) in @games { teams.extend([host, visitor]) }
  teams
}

pub data Round { byes: Int, is_reseeded: Bool }

// `chances[a][b]` is the chance that a beats b, and a result is a winner and a loser. Teams are
// numbered by conference and then by seed, and each has a rank or none does.
pub data Playoff {
  rounds: List<Round>,
  chances: List<List<F64>>,
  results: List<(Int, Int)>,
  conferences: Int = 0,
  ranks: List<Int> = [],
}

pub fn Playoff.conference_of(self, team: Int) -> Int? {
  if @conferences == 0 { none } else { team * @conferences / @chances.size }
}

// Whether a is shown as the host of b.
pub fn Playoff.hosts(self, a: Int, b: Int) -> Bool {
  if @ranks.is_empty() or @conference_of(a) == @conference_of(b) { return a < b }
  @ranks[a] < @ranks[b]
}

// Conferences play apart until each has one team left, and then those play together.
pub fn Playoff.draw(self, lineup: [Int], round: Round) -> Draw {
  if @conferences == 0 { return draw(lineup, round.byes, round.is_reseeded) }

  if lineup.size > @conferences {
    apart = List.filled_by(@conferences, conference => {
      draw(lineup.filter(team => @conference_of(team) == conference), round.byes, round.is_reseeded)
    })

    return Draw { byes: apart.flat_map(own => own.byes), games: apart.flat_map(own => own.games) }
  }

  lines = if round.is_reseeded { lineup.sorted_by(team => @ranks[team]) } else { lineup.list() }
  together = draw(lines, round.byes, false)
  games = together.games.map(((a, b)) => if @hosts(a, b) { (a, b) } else { (b, a) })
  Draw { ..together, games }
}

// One way for the whole playoff to go. Its last draw has only the champion, with a bye.
pub data History { draws: List<Draw>, chance: F64 }

// Plays out every history by itself, with nothing merged.
pub fn Playoff.histories(self) -> List<History> {
  var histories = List<History>()
  everyone = List.filled_by(@chances.size, team => team)
  @play_on(History { draws: [], chance: 1.0 }, everyone, edit histories)
  histories
}

fn Playoff.play_on(self, so_far: History, lineup: [Int], edit histories: List<History>) {
  round = @rounds.get(so_far.draws.size) else {
    champion = draw(lineup, 1, false)
    histories.push(History { draws: so_far.draws + [champion], chance: so_far.chance })
    return
  }

  drawn = @draw(lineup, round)
  for upsets in 0..1 << drawn.games.size {
    survivors = drawn.survivors(upsets)
    var chance = so_far.chance, fits_results = true
    for (host, visitor) in drawn.games {
      (winner, loser) = if survivors.has(host) { (host, visitor) } else { (visitor, host) }
      if @results.has((loser, winner)) { fits_results = false }
      if not @results.has((winner, loser)) { chance *= @chances[winner][loser] }
    }

    if fits_results {
      @play_on(History { draws: so_far.draws + [drawn], chance }, survivors, edit histories)
    }
  }
}

// The verdict is "impossible", "possible" or "certain".
pub data Odds { verdict: Text, chance: F64 }

pub fn odds(histories: [History], round: Int, happens: fn(Draw) -> Bool) -> Odds {
  var ways = 0, chance = 0.0
  for history in histories {
    if happens(history.draws[round]) {
      ways += 1
      chance += history.chance
    }
  }

  if ways == 0 { return Odds { verdict: "impossible", chance } }
  Odds { verdict: if ways == histories.size { "certain" } else { "possible" }, chance }
}

// All the different draws of a round, each with its chance.
pub type Stage = Map<Draw, F64>

// Plays a round at a time, and merges the outcomes that reach the same draw. This multiplies and
// adds in the order that the program has to, since another order can change a printed digit.
pub fn Playoff.stages(self) -> List<Stage> {
  @stages_from([(List.filled_by(@chances.size, team => team), 1.0)])
}

// The same, from any of these lineups, each with its chance.
pub fn Playoff.stages_from(self, starts: [(List<Int>, F64)]) -> List<Stage> {
  rounds = @rounds + [Round { byes: 1, is_reseeded: false }]
  var lineups = copy starts
  var stages = List<Stage>()
  for round in rounds {
    var stage = Map<Draw, F64>()
    for (lineup, chance) in lineups { stage.get_or_insert(@draw(lineup, round), 0.0) += chance }

    lineups.clear()
    for drawn, chance in stage {
      for upsets in 0..1 << drawn.games.size {
        if @chance_after(drawn, upsets, chance) is some(onward) {
          lineups.push((drawn.survivors(upsets), onward))
        }
      }
    }

    stages.push(stage)
  }

  stages
}

// The results that a file couldn't have, since the others don't make their games certain.
pub fn Playoff.unsettled_results(self) -> List<(Int, Int)> {
  var settled = self
  loop {
    stages = settled.stages()
    sure = settled.results.filter(((a, b)) => {
      stages.any(
        stage => stage.all((drawn, _) => drawn.games.has((a, b)) or drawn.games.has((b, a)))
      )
    })

    if sure.size == settled.results.size { return @results.filter(game => not sure.has(game)) }
    settled.results = sure
  }
}

// Returns none if these upsets go against a result.
fn Playoff.chance_after(self, drawn: Draw, upsets: Int, so_far: F64) -> F64? {
  var chance = so_far
  for game, (host, visitor) in drawn.games {
    (winner, loser) = if ((upsets >> game) & 1) == 1 { (visitor, host) } else { (host, visitor) }
    if @results.has((loser, winner)) { return none }
    if not @results.has((winner, loser)) { chance *= @chances[winner][loser] }
  }

  chance
}
