import random
import ./bracket_file
import ./plain_report
import ./samples { AnyTeams }

const six_equals = """
  team 1 Ants city Austin strength 1
  team 2 Bees city Boston strength 1
  team 3 Cats city "New York" strength 1
  team 4 Dogs city "new york" strength 1
  team 5 Eels city Eugene strength 1
  team 6 Foxes city Fargo strength 1
  round First byes 2
  round Semis reseed
  round Final at Denver

  """

fn listed(file: Str, round: Size, kind: Kind, lists_impossible: Bool = false) -> List<Entry> {
  under_way = bracket_file.read(file)
  forecast = Forecast(under_way, CityMap(under_way), lists_impossible)
  section = forecast.sections.first_where(each => each.round == round and each.kind == kind)
  copy forecast.entries_of(section else panic("the report has this section"))
}

fn map_of(file: Str) -> CityMap { CityMap(bracket_file.read(file)) }

fn games(file: Str, round: Size) -> Text {
  listed(file, round, :matchups)
    .map(each => "{each.subject + 1}v{each.detail + 1} {F64(each.chance) / 1e12}")
    .join(", ")
}

fn hosts(file: Str, round: Size) -> Text {
  names = map_of(file).names
  listed(file, round, :cities)
    .map(each => "{names[each.subject]} {each.detail} {each.verdict.name}")
    .join(", ")
}

test "the likeliest matchups are first, and ties are in the order of seeds" {
  expect games(six_equals, 1) == "1v6 0.5, 2v3 0.5, 1v4 0.25, 1v5 0.25, 2v4 0.25, 2v5 0.25"
}

test "a result changes the later rounds, and is shown only with its own game" {
  file = six_equals + "result Foxes beats Cats"
  expect games(file, 1) == "1v6 1, 2v4 0.5, 2v5 0.5"
  under_way = bracket_file.read(file)
  for round in 0..3 {
    winners = listed(file, round, :matchups, true).filter_map(each => each.winner(under_way))
    expect winners.map(team => "{team + 1}").join("") == ["6", "", ""][round]
  }
}

test "teams share a city however it's capitalized, and a site has all of its round's games" {
  expect hosts(six_equals, 0) == "New York 1 certain, New York 2 certain"
  expect hosts(six_equals, 2) == "Denver 1 certain"
  map = map_of(six_equals)
  expect listed(six_equals, 2, :matchups)
    .all(each => map.names[map.hosts(2)[each.subject]] == "Denver")
}

test "a site keeps the first spelling of its city, whether that's a team's or a round's" {
  file = six_equals.replace("byes 2", "byes 2 at BOSTON").replace("reseed", "reseed at denver")
  expect hosts(file, 0) == "Boston 1 certain, Boston 2 certain"
  expect hosts(file, 1) == "denver 1 certain, denver 2 certain"
  expect hosts(file, 2) == "denver 1 certain"
}

test "a city that may have two games has a chance for each number" {
  file = """
    team 1 Ants city Austin strength 1
    team 2 Bees city Boston strength 1
    team 3 Cats city Boston strength 1
    team 4 Dogs city Dallas strength 1
    team 5 Eels city Eugene strength 1
    team 6 Foxes city Fargo strength 1
    team 7 Gnus city Gary strength 1
    team 8 Hens city Hilo strength 1
    round First
    round Semis reseed
    round Final
    """

  // Boston has a semifinal if either of its teams wins, and two if both do and the Ants lose.
  boston = listed(file, 1, :cities).filter(each => map_of(file).names[each.subject] == "Boston")
  expect boston.map(each => (Int(each.detail), F64(each.chance) / 1e12)) == [(1, 0.75), (2, 0.125)]
}

test "what's impossible is listed last, if it's wanted" {
  matchups = listed(six_equals, 0, :matchups, true)
  expect matchups.size == 15 and matchups[2].verdict == :impossible
  expect listed(six_equals, 0, :byes, true).size == 6
  expect listed(six_equals, 0, :cities, true).size == 7  // New York has two.
  expect listed(six_equals, 0, :byes).map(each => each.subject + 1) == [1, 2]
}

test "with what's impossible, each round has every pair, team and city" (
  teams: AnyTeams,
  seed: u64,
) {
  var rng = random.new(seed)
  sample = samples.any_playoff(teams, edit rng)
  names = samples.any_names(sample, edit rng)
  under_way = bracket_file.read(samples.file_text(sample, names, samples.word))
  map = CityMap(under_way)
  places = names.cities + names.sites.filter_map(site => site)
  forecast = Forecast(under_way, map, true)
  for section in forecast.sections {
    entries = forecast.entries_of(section)
    match section.kind {
      :matchups => {
        expect entries.all(each => each.subject < each.detail < teams)
        expect Set.of(entries.map(each => (each.subject, each.detail))).size == entries.size
        expect entries.size == teams * (teams - 1) / 2
      }
      :byes | :champions => expect entries.map(each => Int(each.subject)).sorted()
        == List.filled_by(teams, team => team)
      :conference_champions(_) => panic("the file has no conferences")
      :cities => expect Set.of(entries.map(each => plain_report.name_key(map.names[each.subject])))
        == Set.of(places.map(city => plain_report.name_key(city)))
    }
  }
}
