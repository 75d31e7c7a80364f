// Playoffs, reports and messages that the tests of several subjects use.

pub const three_teams = """
  team 1 Ants city Austin strength 3
  team 2 Bees city Boston strength 1
  team 3 Cats city "Cape May" strength 1
  round Semi byes 1
  round Final
  chance Bees beats Cats 60%

  """

pub const before_any_result = """
  Semi: matchups
     certain  (3) Cats  at (2) Bees  in Boston

  Semi: byes
     certain  (1) Ants

  Semi: host cities
     certain  Boston

  Final: matchups
       60.0%  (2) Bees  at (1) Ants  in Austin
       40.0%  (3) Cats  at (1) Ants  in Austin

  Final: host cities
     certain  Austin

  Champion
       75.0%  (1) Ants
       15.0%  (2) Bees
       10.0%  (3) Cats

  """

pub const after_an_upset = """
  Semi: matchups
     certain  (3) Cats  at (2) Bees  in Boston  won by Cats

  Semi: byes
     certain  (1) Ants

  Semi: host cities
     certain  Boston

  Final: matchups
     certain  (3) Cats  at (1) Ants  in Austin

  Final: host cities
     certain  Austin

  Champion
       75.0%  (1) Ants
       25.0%  (3) Cats

  """

pub const both_reports = before_any_result + "\n=== Cats beats Bees ===\n\n" + after_an_upset

pub const four_teams = """
  team 1 Comets city Chicago strength 3
  team 2 Herons city Houston strength 1
  team 3 Nomads city "New York" strength 1
  team 4 Pilots city Portland strength 1
  round Semifinals
  round Final reseed

  """

pub const with_red_sox = """
  team 1 Comets city Chicago strength 3
  team 2 Herons city Houston strength 1
  team 3 Nomads city Omaha strength 1
  team 4 "Red Sox" city Boston strength 1
  round Semifinals
  round Final

  """

// The playoff in README.md.
pub const six_teams = """
  team 1 Comets  city Chicago    strength 3
  team 2 Herons  city Houston    strength 2
  team 3 Nomads  city "New York" strength 2
  team 4 Yetis   city "New York" strength 1.5
  team 5 Otters  city Omaha      strength 1
  team 6 Pilots  city Portland   strength 1

  round "Wild Card" byes 2
  round Semifinals  reseed
  round Final       at "Las Vegas"

  chance Nomads beats Pilots 60%  # This overrides their strengths.

  """

pub const after_a_cr = "the comment has more text after a CR, so end the line with LF or CR LF"
