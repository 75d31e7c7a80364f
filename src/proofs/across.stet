// What the rules mean for brackets that play side by side.
import ../pairing { Shape }
import ../rules { Draw, Event, are_all_same, city_totals, games_in, verdict_across, verdict_on }

pub proof fn one_more_bracket_adds_its_games(
  city: Int,
  homes: [u8; 16],
  shape: Shape,
  earlier: [List<Draw>],
  draws: List<Draw>,
) {
  spec before = city_totals(city, homes, shape, earlier)
  spec after = city_totals(city, homes, shape, earlier + [draws])
  claim every total in before, draw in draws {
    after.has(total + games_in(city, homes, shape, draw, shape.games))
  }

  claim every later in after {
    any total in before, draw in draws {
      later == total + games_in(city, homes, shape, draw, shape.games)
    }
  }

  prove (earlier + [draws])[..earlier.size] == earlier
}

// A city that's nobody's home has no games, and a round's site has them all.
pub proof fn a_city_has_none_or_all(
  city: Int,
  homes: [u8; 16],
  shape: Shape,
  brackets: [List<Draw>],
) {
  require every draws in brackets { draws.size > 0 }
  decreases brackets.size

  spec totals = city_totals(city, homes, shape, brackets)
  claim if every home in homes { home != city } {
    totals.has(0) and every total in totals { total == 0 }
  }

  claim if every home in homes { home == city } {
    totals.has(brackets.size * shape.games)
      and every total in totals { total == brackets.size * shape.games }
  }

  if brackets.last() is some(draws) {
    spec earlier = brackets[..brackets.size - 1]
    a_city_has_none_or_all(city, homes, shape, earlier)
    one_more_bracket_adds_its_games(city, homes, shape, earlier, draws)
    prove draws.has(draws[0])
  }
}

proof fn the_same_draws_have_the_same_totals(
  city: Int,
  homes: [u8; 16],
  shape: Shape,
  a: [List<Draw>],
  b: [List<Draw>],
) {
  require are_all_same(a, b)
  decreases a.size
  claim every total in city_totals(city, homes, shape, a) {
    city_totals(city, homes, shape, b).has(total)
  }

  if a.size > 0 {
    spec last = a.size - 1
    the_same_draws_have_the_same_totals(city, homes, shape, a[..last], b[..last])
    one_more_bracket_adds_its_games(city, homes, shape, a[..last], a[last])
    one_more_bracket_adds_its_games(city, homes, shape, b[..last], b[last])
    prove a[..last] + [a[last]] == a and b[..last] + [b[last]] == b
  }
}

pub proof fn the_same_draws_have_the_same_verdict(
  event: Event,
  shape: Shape,
  a: [List<Draw>],
  b: [List<Draw>],
) {
  require are_all_same(a, b)
  claim verdict_across(event, shape, a) == verdict_across(event, shape, b)

  if event is :hosting(city, _, homes) {
    the_same_draws_have_the_same_totals(city, homes, shape, a, b)
    the_same_draws_have_the_same_totals(city, homes, shape, b, a)
  }
}

// Where just one bracket plays a round, something is certain if it's in every draw, and impossible
// if it's in none.
//
// No other proof uses this. It states README.md's rule "Verdicts", for one bracket.
pub proof fn one_bracket_has_its_own_verdict(event: Event, shape: Shape, draws: List<Draw>) {
  claim verdict_across(event, shape, [draws]) == verdict_on(event, shape, draws)
}
