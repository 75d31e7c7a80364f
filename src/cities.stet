// Works out which teams and rounds share a city.
import ./names as naming
import ./odds { Venue }
import ./pairing { max_teams }
import ./playoff { Playoff }

// A position among a map's names.
pub type City = u8

pub type CityMap {
  // The teams' cities in the order of their best seeds, and then any other sites.
  pub readonly names: List<Text>,
  pub readonly home_count: Size,
  pub readonly homes: [Venue; max_teams],
  pub readonly sites: List<City?>,  // One for each round.
}
  claim every home in @homes { home < @home_count }

pub fn CityMap.new(under_way: Playoff) -> CityMap {
  require not under_way.teams.is_empty()

  var known = Known {}, homes: [Venue; max_teams] = [0; max_teams]
  known.names.reserve_exact(under_way.teams.size + under_way.rounds.size)
  known.keys.reserve_exact(under_way.teams.size + under_way.rounds.size)
  for at, team in under_way.teams {
    invariant known.names.size == known.keys.size and (at == 0 or known.names.size > 0)

    homes[at] = known.city(team.city)
  }

  home_count = known.names.size
  var sites = List<City?>()
  for round in under_way.rounds {
    sites.push(if round.site is some(name) { known.city(name) } else { none })
  }

  CityMap { names: take known.names, home_count, homes, sites }
}

type Known { names: List<Text> = [], keys: List<Text> = [] }

// Finds a city, or adds it with this spelling.
fn Known.city(edit self, name: Str) -> City {
  key = naming.key(name)
  if @keys.find(key) is some(at) { return u8(at) }

  @names.push(name)
  @keys.push(key)
  u8(@keys.size - 1)
}

// Where each team would host in a round.
pub spec fn CityMap.homes_in(self, round: Int) -> [City; max_teams] {
  if @sites.get(round) is some(some(site)) { [site; max_teams] } else { @homes }
}

pub fn CityMap.hosts(self, round: Size) -> [City; max_teams] {
  claim result == @homes_in(round)

  if @sites[round] is some(site) { return [site; max_teams] }

  var found: [City; max_teams] = [0; max_teams]
  for team, home in @homes { found[team] = home }
  found
}
