// Makes playoffs for the tests, and turns them into the program's types.
import random
import unicode
import ./bracket { Refusal, Setup, Win }
import ./outcomes { Results, Rounds, Schedule, Stage, WinChances }
import ./pairing { Shape, Team }
import ./plain
import ./plain_report { Names }
import ./playoff { Conferences, Entrant, Playoff, Round }

pub type AnyTeams = Int where 2 <= it <= 16

// Few enough teams for the plain version to play out quickly.
pub type FewTeams = Int where 2 <= it <= 9

// Many chances are 0 or 1, which mustn't make anything certain or impossible. Many others are
// multiples of 5%, whose products often tie, or fall halfway between two printed numbers.
pub fn any_chances(teams: Int, edit rng: random.Rng) -> List<List<F64>> {
  is_coarse = rng.below(2) == 0
  var chances = List.filled(teams, List.filled(teams, 0.5))
  for a in 0..teams {
    for b in 0..a {
      chances[a][b] = match rng.below(4) {
        0 => F64(rng.below(2))
        1 => rng.float()
        else => if is_coarse { F64(rng.below(21)) / 20.0 } else { rng.float() }
      }

      chances[b][a] = 1.0 - chances[a][b]
    }
  }

  chances
}

// Has any byes and reseeding.
fn any_rounds(teams: Int, edit rng: random.Rng) -> List<plain.Round> {
  var rounds = List<plain.Round>(), left = teams
  while left > 1 {
    games = if rng.below(2) == 0 { left / 2 } else { 1 + rng.below(left / 2) }
    rounds.push(plain.Round { byes: left - 2 * games, is_reseeded: rng.below(2) == 0 })
    left -= games
  }

  rounds
}

// Has no results.
pub fn any_playoff(teams: Int, edit rng: random.Rng) -> plain.Playoff {
  rounds = any_rounds(teams, edit rng)
  plain.Playoff { rounds, chances: any_chances(teams, edit rng), results: [] }
}

// Has any number of conferences, of any size, and no results. One in three has no ranks, and so
// doesn't reseed the champions.
pub fn any_conferences(edit rng: random.Rng) -> plain.Playoff {
  size = 2 + rng.below(if rng.below(2) == 0 { 3 } else { 7 })
  conferences = 2 + rng.below(16 / size - 1)
  var ranks = List.filled_by(999, place => place + 1), between = any_rounds(conferences, edit rng)
  rng.shuffle(edit ranks)
  ranks.truncate(if rng.below(3) == 0 { 0 } else { conferences * size })
  if ranks.is_empty() {
    for edit round in between { round.is_reseeded = false }
  }

  rounds = any_rounds(size, edit rng) + between
  chances = any_chances(conferences * size, edit rng)
  plain.Playoff { rounds, chances, results: [], conferences, ranks }
}

// The results of every game, in an order that they could arrive in.
pub fn any_history(sample: plain.Playoff, edit rng: random.Rng) -> List<(Int, Int)> {
  var results = List<(Int, Int)>(), lineup = List.filled_by(sample.chances.size, team => team)
  for round in sample.rounds {
    draw = sample.draw(lineup, round)
    lineup = draw.survivors(rng.below(256))
    var played = draw.games.map(((a, b)) => if lineup.has(a) { (a, b) } else { (b, a) })
    rng.shuffle(edit played)
    results.append(played)
  }

  results
}

pub fn playoff_under_way(teams: Int, seed: u64) -> plain.Playoff {
  var rng = random.new(seed)
  var sample = any_playoff(teams, edit rng)
  sample.results = any_history(sample, edit rng)
  sample.results.truncate(rng.below(sample.results.size + 1))
  sample
}

// Each conference's results are cut off at a point of its own, and the finals have none.
pub fn conferences_under_way(edit rng: random.Rng) -> plain.Playoff {
  var sample = any_conferences(edit rng)
  size = sample.chances.size / sample.conferences
  history = any_history(sample, edit rng)
  for at in 0..sample.conferences {
    own = history.filter(((winner, loser)) => winner / size == at and loser / size == at)
    sample.results.extend(own.first_items(rng.below(size)))
  }

  sample
}

// The shapes of as many of the rounds as these teams need.
fn shapes_of(teams: Int, rounds: [plain.Round]) -> Rounds {
  var shapes = List<Shape>(), left = teams
  while left > 1 {
    round = rounds[shapes.size]
    games = (left - round.byes) / 2
    shapes.push(Shape { byes: round.byes, games, is_reseeded: round.is_reseeded })
    left -= games
  }

  shapes
}

pub fn schedule(sample: plain.Playoff) -> Schedule {
  Schedule.by_seed(shapes_of(sample.chances.size, sample.rounds))
}

pub fn chances(sample: plain.Playoff) -> WinChances {
  var grid: WinChances = [[0.5; 16]; 16]
  for a, row in sample.chances {
    for b, chance in row { grid[a][b] = chance }
  }

  grid
}

pub fn win_of(winner: Int, loser: Int) -> Win { Win { winner: u8(winner), loser: u8(loser) } }

pub fn results(sample: plain.Playoff) -> Results {
  var lost_to = outcomes.no_results
  for (winner, loser) in sample.results { lost_to[loser] = u8(winner) }
  lost_to
}

pub fn setup(sample: plain.Playoff) -> Setup {
  Setup { schedule: schedule(sample), chances: chances(sample) }
}

// The program's playoff, without the sample's results.
pub fn unplayed(sample: plain.Playoff) -> Playoff {
  teams = List.filled_by(sample.chances.size, at => Entrant { name: "T{at}", city: "C{at}" })
  rounds = List.filled_by(sample.rounds.size, at => Round { name: "R{at}", site: none })
  if sample.conferences == 0 {
    return Playoff(teams, rounds, schedule(sample).rounds, chances(sample))
  }

  inside = shapes_of(teams.size / sample.conferences, sample.rounds)
  everyone = List.filled_by(teams.size, team => Team(team))
  plan = Conferences {
    names: List.filled_by(sample.conferences, at => "K{at}"),
    inside,
    between: shapes_of(sample.conferences, sample.rounds[inside.size..]),
    standings: everyone.sorted_by(team => sample.ranks.get(team) else 0),
  }

  Playoff.with_conferences(teams, rounds, plan, chances(sample))
}

pub fn stages_of(sample: plain.Playoff) -> List<Stage> {
  outcomes.enumerate(schedule(sample), [1.0], chances(sample), results(sample))
}

pub fn draws_of(stage: Stage) -> List<List<Int>> {
  List.filled_by(stage.chances.size, position => stage.teams(position).map(team => Int(team)))
}

// The draws have to be in the plain version's order, and their chances the same in every bit.
pub fn expect_plain_stages(stages: [Stage], sample: plain.Playoff) {
  expected = sample.stages()
  expect stages.size == expected.size
  for round, stage in stages {
    expect draws_of(stage) == expected[round].map((draw, _) => draw.teams())
    expect stage.chances == expected[round].values()
  }
}

// What the plain version says to each result, by its winner and then its loser. This goes by merged
// draws, since a large playoff has too many histories.
pub fn plain_refusals(sample: plain.Playoff) -> List<List<Refusal?>> {
  teams = sample.chances.size
  var refusals = List.filled(teams, List<Refusal?>.filled(teams, :impossible))
  for stage in sample.stages() {
    var meetings = Map<(Int, Int), Int>()
    for draw, _ in stage {
      for game in draw.games { meetings.increment(game) }
    }

    for (a, b), draws in meetings {
      if refusals[a][b] is none { continue }
      refusal: Refusal? = if draws == stage.size { none } else { :unsettled }
      (refusals[a][b], refusals[b][a]) = (refusal, refusal)
    }
  }

  for (winner, loser) in sample.results { refusals[loser][winner] = :reversed }
  refusals
}

pub fn is_close(a: F64, b: F64) -> Bool { (a - b).abs() <= 1e-12 }

pub fn expect_each_to_add_up_to_one(stages: [Stage]) {
  for stage in stages { expect is_close(stage.chances.sum(), 1.0) }
}

// Names that are long, wide, joined, in need of quotes, or the same or nearly so as another.
const odd_names: List<Text> = [
  "Austin",
  "AUSTIN",
  "New York",
  "New  York",
  "new\u{a0}\u{200b} Yo\u{ad}rk\u{2060}",
  "NewYork",
  "New\u{200b}York",
  "Boston, MA",
  "O\"Neil",
  "Montréal",
  "MONTRE\u{301}AL",
  "東京",
  "\u{feff}Marked",
  "\u{fe0f}\u{200d}\u{1f3fd}",
  "\u{1f468}\u{200d}\u{1f469}\u{200d}",
  "\u{212a}ent",
  "kent",
  "Llanfairpwllgwyngyllgogerychwyrndrobwllllantysiliogogogoch and District United",
]

fn any_name(edit rng: random.Rng) -> Text {
  if rng.below(3) == 0 { return "x".repeat(1 + rng.below(40)) }
  odd_names[rng.below(odd_names.size)]
}

pub fn any_names(sample: plain.Playoff, edit rng: random.Rng) -> Names {
  var names = Names {
    teams: List.filled_by(sample.chances.size, team => "{any_name(edit rng)}{team}"),
    cities: List.filled_by(sample.chances.size, _ => any_name(edit rng)),
    rounds: List.filled_by(sample.rounds.size, round => "{any_name(edit rng)}{round}"),
    sites: sample.rounds.map(_ => if rng.below(3) == 0 { any_name(edit rng) } else { none }),
    conferences: List.filled_by(sample.conferences, at => "{any_name(edit rng)}{at}"),
  }

  // Without ranks, the champions' rounds need sites.
  if sample.conferences > 0 and sample.ranks.is_empty() {
    inside = shapes_of(sample.chances.size / sample.conferences, sample.rounds)
    for edit site in names.sites[inside.size..] { site = any_name(edit rng) }
  }

  names
}

const invisibles: List<Text> = ["\u{ad}", "\u{200b}", "\u{2060}", "\u{feff}"]
const spaces: List<Text> = [" ", " ", " ", "\u{a0}", "\u{2003}", "\u{202f}", "\u{3000}"]

// Up to two of the pieces, and usually none.
fn padding(pieces: [Text], edit rng: random.Rng) -> Text {
  count = if rng.below(4) == 0 { 1 + rng.below(2) } else { 0 }
  List.filled_by(count, _ => pieces[rng.below(pieces.size)]).join("")
}

// Another way to write the same name. One that holds a quote can't be quoted, so it gets no spaces.
pub fn respelled(name: Str, edit rng: random.Rng) -> Text {
  blanks = invisibles + spaces
  at_ends = if name.has('"') { invisibles } else { blanks }
  inside = if rng.below(2) == 0 { invisibles } else { [""] }
  letters = if rng.below(2) == 0 { unicode.nfd(name) } else { unicode.nfc(name) }
  var text = padding(at_ends, edit rng)
  for char in letters.chars {
    if char.is_space() {
      text.add(spaces[rng.below(spaces.size)] + padding(blanks, edit rng))
    } else {
      text.push_char(if rng.below(4) == 0 { unicode.upper_char(char) } else { char })
    }

    text.add(padding(inside, edit rng))
  }

  text + padding(at_ends, edit rng)
}

pub fn word(name: Str) -> Text {
  if name.char_list().any(char => char.is_space()) { "\"{name}\"" } else { name }
}

// Each result as a line has it after its first word, such as `Ants beats Bees`.
pub fn games_played(sample: plain.Playoff, names: Names, spell: fn(Str) -> Text) -> List<Text> {
  sample.results.map(((winner, loser)) => {
    "{spell(names.teams[winner])} beats {spell(names.teams[loser])}"
  })
}

pub fn result_lines(sample: plain.Playoff, names: Names, spell: fn(Str) -> Text) -> Text {
  games_played(sample, names, spell).map(game => "result {game}\n").join("")
}

// The bracket file, without the results. `spell` writes a name, each time that it's used.
pub fn file_text(sample: plain.Playoff, names: Names, spell: fn(Str) -> Text) -> Text {
  var file = ""
  for team, name in names.teams {
    seed = team % (names.teams.size / max(sample.conferences, 1)) + 1
    file.add("team {seed} {spell(name)} city {spell(names.cities[team])}")
    if sample.ranks.get(team) is some(rank) { file.add(" rank {rank}") }
    if sample.conference_of(team) is some(at) {
      file.add(" conference {spell(names.conferences[at])}")
    }

    file.add("\n")
    for other, chance in sample.chances[team][..team] {
      file.add("chance {spell(name)} beats {spell(names.teams[other])} {chance}\n")
    }
  }

  for at, round in sample.rounds {
    reseed = if round.is_reseeded { " reseed" } else { "" }
    site = if names.sites[at] is some(city) { " at {spell(city)}" } else { "" }
    file.add("round {spell(names.rounds[at])} byes {round.byes}{reseed}{site}\n")
  }

  for name in names.conferences { file.add("conference {spell(name)}\n") }
  file
}
