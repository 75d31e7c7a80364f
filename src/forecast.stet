// Puts names to the odds, and lists them with the likeliest first. Ties are in the order of seeds.
import unicode
import ./odds { Odds, Venue }
import ./outcomes { Stage }
import ./pairing { Team, max_teams }
import ./playoff { Entrant, Playoff, Round, Win }

pub data Seeded { seed: Int, name: Text }

// The better seed is called the host even if the round has a site of its own.
pub data Matchup { host: Seeded, visitor: Seeded, city: Text, winner: Text?, odds: Odds }
pub data TeamOdds { team: Seeded, odds: Odds }

// The odds that a city has at least this many of a round's games.
pub data Hosting { city: Text, games: Int, odds: Odds }

pub data RoundForecast {
  round: Round,
  matchups: List<Matchup>,
  byes: List<TeamOdds>,
  cities: List<Hosting>,
}

pub data Forecast { rounds: List<RoundForecast>, champions: List<TeamOdds> }

pub fn of(under_way: Playoff) -> Forecast {
  teams = under_way.bracket.teams
  var rounds = List<RoundForecast>()
  for at, round in under_way.bracket.rounds {
    stage = under_way.stages[at]
    map = CityMap(teams, round.site)
    rounds.push(RoundForecast {
      round,
      matchups: matchups(under_way, stage, map),
      byes: if stage.shape.byes > 0 { byes(teams, stage) } else { [] },
      cities: cities(stage, map),
    })
  }

  Forecast { rounds, champions: byes(teams, under_way.stages[rounds.size]) }
}

pub fn Forecast.drop_impossible(edit self) {
  for edit round in @rounds {
    round.matchups.retain(each => each.odds.verdict != :impossible)
    round.byes.retain(each => each.odds.verdict != :impossible)
    round.cities.retain(each => each.odds.verdict != :impossible)
  }

  @champions.retain(each => each.odds.verdict != :impossible)
}

// Where each team would host in one round.
data CityMap { cities: List<Text>, venues: [Venue; max_teams] }

fn CityMap.new(teams: [Entrant], site: Text?) -> CityMap {
  var map = CityMap { cities: [], venues: [0; max_teams] }
  for at, team in teams {
    home = map.venue_of(team.city)
    map.venues[at] = if site is some(city) { map.venue_of(city) } else { home }
  }

  map
}

// Adds the city if it's new. It keeps the spelling that it had first.
fn CityMap.venue_of(edit self, city: Str) -> Venue {
  key = unicode.name_key(city)
  if @cities.find_where(known => unicode.name_key(known) == key) is some(venue) { return venue }
  @cities.push(city)
  @cities.size - 1
}

// Chances are rounded, so that a tie isn't broken by the order in which they were added up.
fn likeliest_first(found: Odds) -> (Int, F64) {
  (-Int(found.verdict), -(found.chance * 1e12).round())
}

fn seeded(teams: [Entrant], team: Team) -> Seeded {
  Seeded { seed: Int(team) + 1, name: teams[team].name }
}

fn matchups(under_way: Playoff, stage: Stage, map: CityMap) -> List<Matchup> {
  teams = under_way.bracket.teams
  grid = odds.of_matchups(stage)
  var found = List<Matchup>()
  for host in 0..u8(teams.size) {
    for visitor in host + 1..u8(teams.size) {
      is_scheduled = grid[host][visitor].verdict == :certain
      found.push(Matchup {
        host: seeded(teams, host),
        visitor: seeded(teams, visitor),
        city: map.cities[map.venues[host]],
        winner: if is_scheduled { winner_of(under_way, host, visitor) } else { none },
        odds: grid[host][visitor],
      })
    }
  }

  found.sort_by(each => likeliest_first(each.odds))
  found
}

fn winner_of(under_way: Playoff, a: Team, b: Team) -> Text? {
  if under_way.has(Win { winner: a, loser: b }) { return under_way.bracket.teams[a].name }
  if under_way.has(Win { winner: b, loser: a }) { return under_way.bracket.teams[b].name }
  none
}

fn byes(teams: [Entrant], stage: Stage) -> List<TeamOdds> {
  row = odds.of_byes(stage)
  var found =
    List.filled_by(teams.size, at => TeamOdds { team: seeded(teams, u8(at)), odds: row[at] })
  found.sort_by(each => likeliest_first(each.odds))
  found
}

// A city's entries start at the most games that it's certain of, or at one game, and go on for as
// long as more are possible.
fn cities(stage: Stage, map: CityMap) -> List<Hosting> {
  grid = odds.of_venues(stage, map.venues)
  var found = List<Hosting>()
  for venue, city in map.cities {
    fewest = max(grid[venue].count(each => each.verdict == :certain), 1)
    most = max(grid[venue].count(each => each.verdict != :impossible), 1)
    for games in fewest..=most {
      found.push(Hosting { city, games, odds: grid[venue][games - 1] })
    }
  }

  found.sort_by(each => likeliest_first(each.odds))
  found
}
