// A whole playoff: its conferences, if it has any, and the finals between their champions.
//
// Teams are numbered by conference and then by seed. Each conference is a bracket of its own, and
// so are the finals, whose seeds are the ranks. With no conferences, every team starts in the
// finals.
part conference_rules, proofs/playoff

import ./bracket { Refusal, Setup, Win }
import ./odds
import ./outcomes { Rounds, Schedule, Stage, Start, WinChances }
import ./pairing { Shape, Team, max_teams }
import ./pool { Members, Pool }
import ./rules { Draw, verdict_across, verdict_on }

pub data Entrant { name: Text, city: Text }

// With no site, each game is in its host's city.
pub data Round { name: Text, site: Text? }

pub type Playoff {
  pub readonly teams: List<Entrant>,
  pub readonly rounds: List<Round>,
  pub readonly conference_names: List<Text> = [],
  pub readonly conferences: List<Pool> = [],
  pub readonly finals: Pool,
}
  // The conferences all play the same rounds, each with teams of its own, and the finals follow.
  claim @finals.round_count() <= @rounds.size
  claim every team in @finals.members { team < @teams.size }
  claim every conference in @conferences {
    conference.round_count() + @finals.round_count() == @rounds.size
      and conference.bracket.setup.schedule == @conferences[0].bracket.setup.schedule
      and every team in conference.members { team < @teams.size }
  }
  claim are_apart(@conferences)
  // The finals start with each lineup of champions that the conferences allow, and with no other.
  claim @conferences.is_empty()
    or are_all_lineups(@finals.bracket.setup.schedule.starts, @conferences, @finals.members)
  // Without conferences, they're the whole playoff.
  claim if @conferences.is_empty() {
    @finals.round_count() == @rounds.size
      and @finals.members == rules.everyone(@finals.members.size)
  }

spec fn are_apart(conferences: [Pool]) -> Bool {
  every a in 0..conferences.size, b in 0..a, team in conferences[a].members {
    not conferences[b].members.has(team)
  }
}

// Whether the team at this place in the standings can still win the conference.
spec fn may_qualify(place: Team, conference: Pool, standings: Members) -> Bool {
  place < standings.size and conference.champions().has([standings[place]])
}

// Whether each conference has its own line, with a team that can still win it.
spec fn is_lineup(lineup: [Team], conferences: [Pool], standings: Members) -> Bool {
  lineup.size == conferences.size
    and every line, place in lineup { may_qualify(place, conferences[line], standings) }
}

spec fn are_all_lineups(lineups: [List<Team>], conferences: [Pool], standings: Members) -> Bool {
  every lineup: List<Team> {
    lineups.has(lineup) == is_lineup(lineup, conferences, standings)
  }
}

pub fn Playoff.new(
  take teams: List<Entrant>,
  take rounds: List<Round>,
  take shapes: Rounds,
  chances: WinChances,
) -> Playoff {
  require rounds.size == shapes.size, teams.size == shapes[0].entrants()

  // Every team starts on the line of its seed, and plays the rounds that were given.
  claim result.conferences.is_empty() and result.finals.is_seeded_for(old shapes)
  claim result.finals.members.size == result.teams.size

  everyone = List.filled_by(teams.size, team => Team(team))
  finals = Pool(everyone, Setup { schedule: Schedule.by_seed(shapes), chances })
  Playoff { teams, rounds, finals }
}

pub data Conferences {
  names: List<Text>,
  inside: Rounds,      // The rounds that each conference plays.
  between: Rounds,     // Those that their champions play.
  standings: Members,  // Every team, from the best rank down.
} where between[0].entrants() == names.size, standings.size == names.size * inside[0].entrants()

pub fn Playoff.with_conferences(
  take teams: List<Entrant>,
  take rounds: List<Round>,
  plan: Conferences,
  chances: WinChances,
) -> Playoff {
  require teams.size == plan.standings.size, every team in plan.standings { team < teams.size }
  require rounds.size == plan.inside.size + plan.between.size

  // Each conference has the next teams in turn, and is set up as a file of its own would be.
  spec size = plan.inside[0].entrants()
  claim result.conferences.size == plan.names.size
  claim every at, conference in result.conferences {
    conference.is_seeded_for(plan.inside)
      and every seed, team in conference.members { team == at * size + seed }
  }

  // The champions play the other rounds, with their ranks for seeds.
  claim result.finals.members == plan.standings
  claim result.finals.bracket.setup.schedule.rounds == plan.between

  schedule = Schedule.by_seed(plan.inside)
  var conferences = List<Pool>()
  for at in 0..plan.names.size {
    invariant conferences.size == at and are_apart(conferences)
    invariant every conference in conferences {
      conference.bracket.setup.schedule == schedule
        and every team in conference.members { team < at * schedule.teams }
    }

    invariant every done, conference in conferences {
      every seed, team in conference.members { team == done * size + seed }
    }

    members: Members = List.filled_by(schedule.teams, seed => Team(at * schedule.teams + seed))
    setup = Setup { schedule, chances: pool.chances_among(members, chances) }
    conferences.push(Pool(members, setup))
  }

  (starts, start_chances) = lineups_of_champions(conferences, plan.standings)
  finals = Pool(plan.standings, Setup {
    schedule: Schedule { teams: teams.size, starts, rounds: plan.between },
    start_chances,
    chances: pool.chances_among(plan.standings, chances),
  })

  Playoff { teams, rounds, conference_names: plan.names, conferences, finals }
}

// Each way to take a possible champion from every conference in turn, and its chance. The champions
// are numbered by their places in the standings.
fn lineups_of_champions(conferences: [Pool], standings: Members) -> (List<Start>, List<F64>) {
  claim are_all_lineups(result.0, conferences, standings)

  var lineups: List<List<Team>> = [[]], chances: List<F64> = [1.0]
  for done, conference in conferences {
    invariant are_all_lineups(lineups, conferences[..done], standings)

    title = conference.stage(conference.round_count())
    places = title.seats[..title.chances.size].map(champion => {
      Team(standings.find(champion) else panic("every team is in the standings"))
    })

    prove title.shape.entrants() == 1
    prove every at, place in places { title.draws()[at] == [standings[place]] }
    prove every place: Team {
      places.has(place) == may_qualify(place, conference, standings)
    }

    spec shorter = lineups
    lineups = lineups.flat_map(lineup => places.map(place => lineup + [place]))
    proof one_more_champion(shorter, places, lineups, conferences[..done], conference, standings)
    chances = chances.flat_map(so_far => title.chances.map(chance => so_far * chance))
  }

  (lineups.map(lineup => Start(lineup)), chances)
}

// How many rounds are played inside the conferences.
pub inline fn Playoff.first_of_finals(self) -> Size { @rounds.size - @finals.round_count() }

// The shape that a round has in each bracket that plays it.
pub spec fn Playoff.shape(self, round: Int) -> Shape {
  opaque

  first = @first_of_finals()
  if round < first and @conferences.first() is some(any_one) { return any_one.shape(round) }
  @finals.shape(round - first)
}

// For each of those brackets, every draw that the rules and the results allow.
pub spec fn Playoff.draws(self, round: Int) -> List<List<Draw>> {
  opaque

  first = @first_of_finals()
  if round >= first { return [@finals.draws(round - first)] }
  @conferences.map(conference => conference.draws(round))
}

pub spec fn Playoff.is_staged_by(self, round: Int, stages: [Stage]) -> Bool {
  stages.size > 0
    and rules.are_all_same(odds.draws_of(stages), @draws(round))
    and every stage in stages { stage.shape == @shape(round) }
}

// A round's stage in each bracket that plays it. The title is the round after the last.
pub fn Playoff.stages_in(self, round: Size) -> List<Stage> {
  require round <= @rounds.size
  claim @is_staged_by(round, result)

  if round >= @first_of_finals() { return [@finals.stage(round - @first_of_finals())] }
  @conferences.map(conference => conference.stage(round))
}

// The same, with no copy, since a bracket of everyone by seed needs no renumbering.
pub inline fn Playoff.only_stage_in(self, round: Size) -> [Stage] {
  require @conferences.is_empty(), round <= @rounds.size
  claim @is_staged_by(round, result)

  proof pool.seeds_in_order_need_no_renumbering(@finals, round)
  @finals.bracket.stages[round..][..1]
}

// There's none if the playoff has no conferences.
pub inline fn Playoff.conference_of(self, team: Team) -> Size? {
  @conferences.find_where(each => each.seed_of(team) is not none)
}

// The conference that has both teams, if one has.
pub inline fn Playoff.shared_conference(self, a: Team, b: Team) -> Size? {
  @conferences.find_where(each => each.seed_of(a) is not none and each.seed_of(b) is not none)
}

// The bracket in which two teams would meet.
pub inline fn Playoff.pool_of(self, a: Team, b: Team) -> read Pool {
  if @shared_conference(a, b) is some(at) { @conferences[at] } else { @finals }
}

// Whether a is shown as the host, if it meets b.
pub fn Playoff.would_host(self, a: Team, b: Team) -> Bool {
  seeds = @pool_of(a, b).by_seeds(Win { winner: a, loser: b }) else return false
  seeds.winner < seeds.loser
}

pub inline fn Playoff.has(self, win: Win) -> Bool { @pool_of(win.winner, win.loser).has(win) }

pub spec fn Playoff.can_take(self, win: Win) -> Bool {
  @pool_of(win.winner, win.loser).can_take(win)
}

pub spec fn Playoff.refusal_of(self, win: Win) -> Refusal {
  @pool_of(win.winner, win.loser).refusal_of(win)
}

// Whether the game is in every draw of this round.
pub spec fn Playoff.is_sure_in(self, round: Int, win: Win) -> Bool {
  at = @shared_conference(win.winner, win.loser)
    else return @finals.is_sure_in(round - @first_of_finals(), win)
  @conferences[at].is_sure_in(round, win)
}

pub fn Playoff.round_of(self, win: Win) -> Size {
  claim succeeds == @can_take(win)
  claim if succeeds { result < @rounds.size and @is_sure_in(result, win) }

  if @shared_conference(win.winner, win.loser) is some(at) { return @conferences[at].round_of(win) }
  @first_of_finals() + @finals.round_of(win)
}

// The same, for a result that has been entered.
pub inline fn Playoff.round_of_result(self, win: Win) -> Size {
  @round_of(win) catch _ { panic("a game that has a result is certain") }
}

// Whether nothing has changed but the results, and so which champions may start in the finals.
// Every other bracket is just as it was, down to each seed's starting line.
pub spec fn Playoff.has_the_rules_of(self, before: Playoff) -> Bool {
  @teams == before.teams
    and @rounds == before.rounds
    and @conference_names == before.conference_names
    and @finals.has_the_rules_of(before.finals)
    and (not @conferences.is_empty() or @finals.has_the_setup_of(before.finals))
    and @conferences.size == before.conferences.size
    and every at, conference in @conferences { conference.has_the_setup_of(before.conferences[at]) }
}

// Whether only the rounds after this game's have changed.
pub spec fn Playoff.has_moved_on(self, before: Playoff, win: Win) -> Bool {
  @has_the_rules_of(before) and every round in 0..@rounds.size, earlier in 0..round + 1 {
    if @is_sure_in(round, win) { rules.are_all_same(before.draws(earlier), @draws(earlier)) }
  }
}

// Entering a result again does nothing.
pub fn Playoff.enter(edit self, win: Win) {
  // A result that's refused changes nothing. One that's taken is added, and no other comes or goes.
  claim if fails { identical(self, old self) }
  claim if succeeds {
    every other: Win { @has(other) == (other == win or (old self).has(other)) }
  }

  // It's taken just when its game is certain and has no other winner.
  claim succeeds == (old self).can_take(win)
  claim if fails refusal { refusal == @refusal_of(win) }
  claim if succeeds { @has_moved_on(old self, win) }

  // A conference is only ever changed by a result between two of its own teams.
  claim every at, conference in old @conferences {
    (old self).shared_conference(win.winner, win.loser) == at
      or identical(@conferences[at], conference)
  }

  at = @shared_conference(win.winner, win.loser) else return @finals.enter(win)
  spec before = @conferences
  @conferences[at].enter(win)
  (starts, start_chances) = lineups_of_champions(@conferences, @finals.members)
  proof fewer_champions_give_fewer_lineups(
    starts, @conferences, @finals.bracket.setup.schedule.starts, before, @finals.members,
  )
  @finals.narrow(starts, start_chances)
}

pub data Refused { win: Win, refusal: Refusal }

pub spec fn Playoff.refuses(self, refused: Refused) -> Bool {
  not @can_take(refused.win) and refused.refusal == @refusal_of(refused.win)
}

pub spec fn Playoff.has_only_added(self, before: Playoff, wins: [Win]) -> Bool {
  every win: Win {
    @has(win) == before.has(win) or (@has(win) and wins.has(win))
  }
}

// Enters results that may be in any order. If some never fit, the rest are still entered.
pub fn Playoff.enter_all(edit self, wins: [Win]) -> List<Refused> {
  // No result is dropped silently, and those that come back still can't be taken, for the reason
  // given.
  claim every win in wins {
    @has(win) or any each in result { each.win == win }
  }

  claim every each in result { wins.has(each.win) and @refuses(each) }

  // Nothing else is entered, no earlier result is lost, and the rules are as they were.
  claim @has_only_added(old self, wins)
  claim @has_the_rules_of(old self)

  var waiting = copy wins
  loop {
    invariant every win in wins { @has(win) or waiting.has(win) }
    invariant every win in waiting { wins.has(win) }

    var refused = List<Refused>()
    for done, win in waiting {
      invariant every each in wins { @has(each) or waiting.has(each) }
      invariant every at in 0..done {
        @has(waiting[at]) or any each in refused { each.win == waiting[at] }
      }

      invariant every each in refused { wins.has(each.win) }
      invariant refused.size < done or every each in refused { @refuses(each) }

      @enter(win) catch refusal { refused.push(Refused { win, refusal }) }
    }

    if refused.size == waiting.size { return refused }
    waiting = refused.map(each => each.win)
  }
}

// The results so far, with the earliest round first.
fn Playoff.results(self) -> List<Win> {
  claim every win: Win { result.has(win) == @has(win) }

  var wins = List<Win>()
  for winner in 0..max_teams {
    for loser in 0..max_teams {
      invariant every each: Win {
        wins.has(each)
          == (@has(each)
            and (each.winner < winner or (each.winner == winner and each.loser < loser)))
      }

      win = Win { winner: Team(winner), loser: Team(loser) }
      if @has(win) { wins.push(win) }
    }
  }

  wins.sorted_by(win => @round_of_result(win))
}

// The same playoff, before any result.
fn Playoff.restarted(self) -> Playoff {
  claim result.has_the_rules_of(self) and every win: Win { not result.has(win) }

  conferences = @conferences.map(each => Pool(each.members, each.bracket.setup))
  var setup = @finals.bracket.setup
  if not conferences.is_empty() {
    (starts, start_chances) = lineups_of_champions(conferences, @finals.members)
    setup = Setup { ..setup, schedule: Schedule { ..setup.schedule, starts }, start_chances }
  }

  Playoff { ..self, conferences, finals: Pool(@finals.members, setup) }
}

// `needed_by` has the results whose games would no longer be certain, with the latest round first.
pub type UndoRefusal = no_such_result | needed_by(List<Win>)

// Whether this result has gone, no other has come or gone, and the rules are as they were.
pub spec fn Playoff.has_taken_back(self, before: Playoff, win: Win) -> Bool {
  @has_the_rules_of(before)
    and before.has(win)
    and every other: Win { @has(other) == (other != win and before.has(other)) }
}

spec fn Playoff.is_stuck_without(self, whole: Playoff, win: Win, later: [Win]) -> Bool {
  @has_the_rules_of(whole)
    and (every other: Win {
      @has(other) == (whole.has(other) and other != win and not later.has(other))
    })
    and every each in later { not @can_take(each) }
}

// Takes back one result. The others are entered again from the start, as a file's would be, so that
// nothing is left of it, even in the last digit of a chance.
pub fn Playoff.undo(edit self, win: Win) {
  claim if fails { identical(self, old self) }
  claim if succeeds { @has_taken_back(old self, win) }
  claim (fails :no_such_result) == not (old self).has(win)

  // A result that was entered is only kept for the sake of others. The same playoff, with all the
  // results but this one and those, can't take any of them.
  claim if fails :needed_by(later) {
    not later.is_empty()
      and (every each in later { each != win and @has(each) })
      and any rest: Playoff { rest.is_stuck_without(self, win, later) }
  }

  if not @has(win) { fail UndoRefusal.no_such_result }

  var fresh = @restarted()
  others = @results().filter(other => other != win)
  refused = fresh.enter_all(others)
  if not refused.is_empty() {
    later = refused.map(each => each.win).reversed()
    prove every each in refused { later.has(each.win) }
    prove every other in later {
      any each in refused { each.win == other }
    }

    prove fresh.is_stuck_without(self, win, later)
    fail UndoRefusal.needed_by(later)
  }

  self = fresh
}
