// What a playoff's claims mean for its conferences. Nothing here runs.
part of playoff

// While the conferences are being played, no team can meet one from another conference. After that,
// two teams can only meet if each may have won a conference of its own.
//
// No other proof uses this. It states README.md's rule "Conferences".
pub proof fn conferences_meet_only_as_champions(under_way: Playoff, round: Int, a: Team, b: Team) {
  require not under_way.conferences.is_empty(), 0 <= round < under_way.rounds.size
  require verdict_across(:matchup(a, b), under_way.shape(round), under_way.draws(round))
    != :impossible

  spec conferences = under_way.conferences
  claim if round < under_way.first_of_finals() {
    any conference in conferences { conference.members.has(a) and conference.members.has(b) }
  } else {
    any x in 0..conferences.size, y in 0..conferences.size {
      x != y and conferences[x].champions().has([a]) and conferences[y].champions().has([b])
    }
  }

  spec shape = under_way.shape(round)
  if round < under_way.first_of_finals() {
    prove every conference in conferences, draw in conference.draws(round) {
      if rules.has_game(shape, draw, a, b) {
        conference.members.has(a) and conference.members.has(b)
      }
    } by {
      pool.draws_have_only_members(conference, round)
    }
  } else {
    spec own_round = round - under_way.first_of_finals()
    pool.draws_have_only_members(under_way.finals, own_round)
    prove every draw in under_way.finals.draws(own_round) {
      if rules.has_game(shape, draw, a, b) {
        any x in 0..conferences.size, y in 0..conferences.size {
          x != y and conferences[x].champions().has([a]) and conferences[y].champions().has([b])
        }
      }
    } by {
      finalists_are_from_two_conferences(under_way, own_round, draw, a, b)
    }
  }
}

// A conference's matchups and byes have the verdicts of its bracket by itself. Those go by its
// seeds, its rounds and its results, and by nothing else in the playoff.
//
// No other proof uses this. It states README.md's rule "A conference's own verdicts".
pub proof fn a_conference_has_its_own_verdicts(
  under_way: Playoff,
  at: Int,
  round: Int,
  a: Int,
  b: Int,
) {
  require 0 <= at < under_way.conferences.size, 0 <= round < under_way.first_of_finals()

  spec conference = under_way.conferences[at]
  spec (members, own) = (conference.members, conference.draws_by_seeds(round))

  require 0 <= a < members.size, 0 <= b < members.size

  spec (shape, brackets) = (under_way.shape(round), under_way.draws(round))
  claim shape == conference.shape(round)
  claim verdict_across(:matchup(members[a], members[b]), shape, brackets)
    == verdict_on(:matchup(a, b), shape, own)
  claim verdict_across(:bye(members[a]), shape, brackets) == verdict_on(:bye(a), shape, own)

  unfold under_way.draws(round)
  pool.renumbering_keeps_verdicts(conference, round, a, b)
  prove every other in 0..brackets.size {
    other == at
      or (verdict_on(:matchup(members[a], members[b]), shape, brackets[other]) == :impossible
        and verdict_on(:bye(members[a]), shape, brackets[other]) == :impossible)
  } by {
    pool.draws_have_only_members(under_way.conferences[other], round)
    prove other == at or not under_way.conferences[other].members.has(members[a])
  }
}
