import ./bracket_file

const six_teams = """
  team 1 Ants city Austin strength 1
  team 2 Bees city Boston strength 1
  team 3 Cats city "New York" strength 1
  team 4 Dogs city "new york" strength 1
  team 5 Eels city Eugene strength 1
  team 6 Foxes city Fargo strength 1
  round First byes 2
  round Semis reseed
  round Final at Denver

  """

fn possible(file: Str) -> Forecast {
  var found = of(bracket_file.read(file))
  found.drop_impossible()
  found
}

fn games(round: RoundForecast) -> Text {
  round.matchups.map(each => "{each.host.seed}v{each.visitor.seed} {each.odds.chance}").join(", ")
}

fn hosts(round: RoundForecast) -> Text {
  round.cities.map(each => "{each.city} {each.games} {each.odds.verdict.name}").join(", ")
}

test "the likeliest matchups are first, and ties are in the order of seeds" {
  expect games(possible(six_teams).rounds[1])
    == "1v6 0.5, 2v3 0.5, 1v4 0.25, 1v5 0.25, 2v4 0.25, 2v5 0.25"
}

test "a result changes the later rounds, and is shown only with its own game" {
  file = six_teams + "result Foxes beats Cats"
  expect games(possible(file).rounds[1]) == "1v6 1, 2v4 0.5, 2v5 0.5"
  expect of(bracket_file.read(file)).rounds
      .map(round => round.matchups.filter_map(m => m.winner).join(""))
      .join("/")
    == "Foxes//"
}

test "teams share a city however it's capitalized, and a site has all of its round's games" {
  rounds = possible(six_teams).rounds
  expect hosts(rounds[0]) == "New York 2 certain"
  expect hosts(rounds[2]) == "Denver 1 certain"
  expect rounds[2].matchups.all(each => each.city == "Denver")
}

test "a city that may have two games has a chance for each number" {
  file = """
    team 1 Ants city Austin strength 1
    team 2 Bees city Boston strength 1
    team 3 Cats city Boston strength 1
    team 4 Dogs city Dallas strength 1
    team 5 Eels city Eugene strength 1
    team 6 Foxes city Fargo strength 1
    team 7 Gnus city Gary strength 1
    team 8 Hens city Hilo strength 1
    round First
    round Semis reseed
    round Final
    """

  // Boston has a semifinal if either of its teams wins, and two if both do and the Ants lose.
  boston = possible(file).rounds[1].cities.filter(each => each.city == "Boston")
  expect boston.map(each => (each.games, each.odds.chance)) == [(1, 0.75), (2, 0.125)]
}

test "what's impossible is listed last, until it's dropped" {
  first = of(bracket_file.read(six_teams)).rounds[0]
  expect first.matchups.size == 15 and first.matchups[2].odds.verdict == :impossible
  expect first.byes.size == 6 and first.cities.size == 5
  expect possible(six_teams).rounds[0].byes.map(each => each.team.name).join(" ") == "Ants Bees"
}
