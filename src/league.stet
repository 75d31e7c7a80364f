// A whole playoff: its conferences, if it has any, and the finals between their champions.
//
// Teams are numbered by conference and then by seed. Each conference is a bracket of its own, and
// so are the finals, whose seeds are the ranks. With no conferences, every team starts in the
// finals.
import ./outcomes { Rounds, Schedule, Stage, Start, WinChances }
import ./pairing { Team }
import ./playoff { Bracket, Entrant, Round, Win }
import ./pool { Members, Pool }

pub type League {
  pub readonly teams: List<Entrant>,
  pub readonly rounds: List<Round>,
  pub readonly conference_names: List<Text> = [],
  pub readonly conferences: List<Pool> = [],
  pub readonly finals: Pool,
}

pub fn League.new(
  take teams: List<Entrant>,
  take rounds: List<Round>,
  take shapes: Rounds,
  chances: WinChances,
) -> League {
  require rounds.size == shapes.size, teams.size == shapes[0].entrants()

  everyone = List.filled_by(teams.size, team => Team(team))
  finals = Pool(everyone, Bracket { teams, rounds, schedule: Schedule.by_seed(shapes), chances })
  League { teams, rounds, finals }
}

pub data Conferences {
  names: List<Text>,
  inside: Rounds,      // The rounds that each conference plays.
  between: Rounds,     // Those that their champions play.
  standings: Members,  // Every team, from the best rank down.
} where between[0].entrants() == names.size, standings.size == names.size * inside[0].entrants()

pub fn League.with_conferences(
  take teams: List<Entrant>,
  take rounds: List<Round>,
  plan: Conferences,
  chances: WinChances,
) -> League {
  require teams.size == plan.standings.size, every team in plan.standings { team < teams.size }
  require rounds.size == plan.inside.size + plan.between.size

  schedule = Schedule.by_seed(plan.inside)
  var conferences = List<Pool>()
  for at in 0..plan.names.size {
    members: Members = List.filled_by(schedule.teams, seed => Team(at * schedule.teams + seed))
    conferences.push(Pool(members, Bracket {
      teams: members.map(team => teams[team]),
      rounds: rounds[..plan.inside.size],
      schedule,
      chances: pool.chances_among(members, chances),
    }))
  }

  (starts, start_chances) = lineups_of_champions(conferences, plan.standings)
  finals = Pool(plan.standings, Bracket {
    teams: plan.standings.map(team => teams[team]),
    rounds: rounds[plan.inside.size..],
    schedule: Schedule { teams: teams.size, starts, rounds: plan.between },
    start_chances,
    chances: pool.chances_among(plan.standings, chances),
  })

  League { teams, rounds, conference_names: plan.names, conferences, finals }
}

// Each way to take a possible champion from every conference in turn, and its chance. The champions
// are numbered by their places in the standings.
fn lineups_of_champions(conferences: [Pool], standings: Members) -> (List<Start>, List<F64>) {
  var lineups: List<List<Team>> = [[]], chances: List<F64> = [1.0]
  for conference in conferences {
    title = conference.stage(conference.round_count())
    places = title.seats[..title.chances.size].map(champion => {
      Team(standings.find(champion) else panic("every team is in the standings"))
    })

    lineups = lineups.flat_map(lineup => places.map(place => lineup + [place]))
    chances = chances.flat_map(so_far => title.chances.map(chance => so_far * chance))
  }

  (lineups.map(lineup => Start(lineup)), chances)
}

// How many rounds are played inside the conferences.
pub inline fn League.first_of_finals(self) -> Size { @rounds.size - @finals.round_count() }

// A round's stage in each bracket that plays it. The title is the round after the last.
pub fn League.stages_in(self, round: Size) -> List<Stage> {
  require round <= @rounds.size

  if round >= @first_of_finals() { return [@finals.stage(round - @first_of_finals())] }
  @conferences.map(conference => conference.stage(round))
}

// The conference that has both teams, if one has.
pub inline fn League.conference_of(self, a: Team, b: Team) -> Size? {
  @conferences.find_where(each => each.seed_of(a) is not none and each.seed_of(b) is not none)
}

// The bracket in which two teams would meet.
pub inline fn League.pool_of(self, a: Team, b: Team) -> read Pool {
  if @conference_of(a, b) is some(at) { @conferences[at] } else { @finals }
}

pub inline fn League.has(self, win: Win) -> Bool { @pool_of(win.winner, win.loser).has(win) }

pub fn League.round_of(self, win: Win) -> Size {
  if @conference_of(win.winner, win.loser) is some(at) { return @conferences[at].round_of(win) }
  @first_of_finals() + @finals.round_of(win)
}

// Entering a result again does nothing.
pub fn League.enter(edit self, win: Win) {
  at = @conference_of(win.winner, win.loser) else return @finals.enter(win)
  @conferences[at].enter(win)
  (starts, start_chances) = lineups_of_champions(@conferences, @finals.members)
  @finals.narrow(starts, start_chances)
}
