// Works out which teams and rounds share a city.
import ./names as naming
import ./odds { Venue }
import ./pairing { max_teams }
import ./playoff { Bracket }

// A position among a map's names.
pub type City = u8

// A round's own site, and the teams' city that it's the same as, if any.
pub data Site { city: City, home: Int? }

pub data CityMap {
  names: List<Text>,  // The teams' cities in the order of their best seeds, and then the sites.
  home_count: Size,
  homes: [Venue; max_teams],
  sites: List<Site?>,  // One for each round.
}

pub fn CityMap.new(bracket: Bracket) -> CityMap {
  var names = List<Text>(), keys = List<Text>(), homes: [Venue; max_teams] = [0; max_teams]
  names.reserve_exact(bracket.teams.size + bracket.rounds.size)
  keys.reserve_exact(bracket.teams.size)
  for at, team in bracket.teams {
    key = naming.key(team.city)
    if keys.find(key) is some(home) {
      homes[at] = u8(home)
    } else {
      homes[at] = u8(names.size)
      names.push(team.city)
      keys.push(key)
    }
  }

  var sites = List<Site?>()
  for round in bracket.rounds {
    name = round.site else {
      sites.push(none)
      continue
    }

    // A site keeps its own spelling, unless it's the top seed's city.
    home = keys.find(naming.key(name))
    sites.push(Site { city: if home == 0 { 0 } else { u8(names.size) }, home })
    names.push(name)
  }

  CityMap { names, home_count: keys.size, homes, sites }
}

// Where each team would host in a round.
pub fn CityMap.hosts(self, round: Size) -> [City; max_teams] {
  if @sites[round] is some(site) { return [site.city; max_teams] }

  var found: [City; max_teams] = [0; max_teams]
  for team, home in @homes { found[team] = home }
  found
}
