// The report for people to read, and --all.
import server/scenarios { CommandResult, run_command }
import ../main { with_tool }
import ./fixtures { after_an_upset, before_any_result, three_teams }

test "the report, before and after a result" with scenarios {
  with_tool(three_teams, () => {
    expect run_command("bracket") == CommandResult { stdout: before_any_result }
    expect run_command("-", input: three_teams + "result Cats beats Bees")
      == CommandResult { stdout: after_an_upset }
  })
}

test "--all also lists what's impossible" with scenarios {
  with_tool(three_teams, () => {
    expect run_command("bracket --all").stdout.contains("""
      Final: host cities
         certain  Austin
      impossible  Boston
      impossible  Cape May
      """)
  })
}

test "--all lists a round's site as impossible for the other rounds" with scenarios {
  input = three_teams.replace("round Final", "round Final at Denver")
  with_tool(() => {
    expect run_command("- --all", input).stdout.contains("""
      Semi: host cities
         certain  Boston
      impossible  Austin
      impossible  Cape May
      impossible  Denver
      """)
  })
}

test "a game with a chance of 100% isn't called certain" with scenarios {
  with_tool(() => {
    expect run_command("-", input: three_teams.replace("60%", "100%")).stdout.contains("""
      Final: matchups
          >99.9%  (2) Bees  at (1) Ants  in Austin
           <0.1%  (3) Cats  at (1) Ants  in Austin
      """)
  })
}

test "a chance of exactly 99.9% isn't shown as more, nor the rest as less than 0.1%"
    with scenarios {
  chance = each("99.9%", "0.999")
  with_tool(() => {
    expect run_command("-", input: three_teams.replace("60%", chance)).stdout.contains("""
      Final: matchups
           99.9%  (2) Bees  at (1) Ants  in Austin
            0.1%  (3) Cats  at (1) Ants  in Austin
      """)
  })
}

// The Cats and the Dogs both have 21.25%, by sums that round differently.
test "equal chances are shown as equal" with scenarios {
  input = """
    team 1 Ants city Austin strength 1
    team 2 Bees city Boston strength 1
    team 3 Cats city Camden strength 1
    team 4 Dogs city Dallas strength 1
    team 5 Eels city Eugene strength 1
    round First byes 3
    round Semis
    round Final
    chance Dogs beats Eels 85%
    chance Bees beats Eels 35%
    chance Ants beats Cats 65%
    """
  with_tool(() => {
    expect run_command("-", input).stdout.contains("21.3%  (3) Cats\n     21.3%  (4) Dogs\n")
  })
}

test "--all lists a game, a bye and a city as impossible, but not a team with no chance"
    with scenarios {
  file = """
    team 1 Comets city Chicago strength 3
    team 2 Herons city Houston strength 1
    team 3 Nomads city Omaha strength 1
    round Semifinal byes 1
    round Final at "Las Vegas"
    chance Herons beats Nomads 1

    """
  stdout = """
    Semifinal: matchups
       certain  (3) Nomads  at (2) Herons  in Houston
    impossible  (2) Herons  at (1) Comets  in Chicago
    impossible  (3) Nomads  at (1) Comets  in Chicago

    Semifinal: byes
       certain  (1) Comets
    impossible  (2) Herons
    impossible  (3) Nomads

    Semifinal: host cities
       certain  Houston
    impossible  Chicago
    impossible  Omaha
    impossible  Las Vegas

    Final: matchups
        >99.9%  (2) Herons  vs (1) Comets  in Las Vegas
         <0.1%  (3) Nomads  vs (1) Comets  in Las Vegas
    impossible  (3) Nomads  vs (2) Herons  in Las Vegas

    Final: host cities
       certain  Las Vegas
    impossible  Chicago
    impossible  Houston
    impossible  Omaha

    Champion
         75.0%  (1) Comets
         25.0%  (2) Herons
         <0.1%  (3) Nomads

    """
  with_tool(file, () => {
    expect run_command("bracket --all") == CommandResult { stdout }
  })
}

test "in a fixed bracket, an underdog takes over the top line and its bye" with scenarios {
  input = """
    team 1 Comets city Chicago strength 3
    team 2 Herons city Houston strength 1
    team 3 Nomads city Omaha strength 1
    team 4 Yetis city Denver strength 1
    team 5 Otters city Erie strength 1
    team 6 Pilots city Portland strength 1
    round First
    round Second byes 1
    round Final
    result Pilots beats Comets

    """
  stdout = """
    First: matchups
       certain  (6) Pilots  at (1) Comets  in Chicago  won by Pilots
       certain  (5) Otters  at (2) Herons  in Houston
       certain  (4) Yetis   at (3) Nomads  in Omaha

    First: host cities
       certain  Chicago
       certain  Houston
       certain  Omaha

    Second: matchups
         25.0%  (3) Nomads  at (2) Herons  in Houston
         25.0%  (4) Yetis   at (2) Herons  in Houston
         25.0%  (5) Otters  at (3) Nomads  in Omaha
         25.0%  (5) Otters  at (4) Yetis   in Denver

    Second: byes
       certain  (6) Pilots

    Second: host cities
         50.0%  Houston
         25.0%  Omaha
         25.0%  Denver

    Final: matchups
         25.0%  (6) Pilots  at (2) Herons  in Houston
         25.0%  (6) Pilots  at (3) Nomads  in Omaha
         25.0%  (6) Pilots  at (4) Yetis   in Denver
         25.0%  (6) Pilots  at (5) Otters  in Erie

    Final: host cities
         25.0%  Houston
         25.0%  Omaha
         25.0%  Denver
         25.0%  Erie

    Champion
         50.0%  (6) Pilots
         12.5%  (2) Herons
         12.5%  (3) Nomads
         12.5%  (4) Yetis
         12.5%  (5) Otters

    """
  with_tool(() => { expect run_command("-", input) == CommandResult { stdout } })
}

test "columns line up where names have wide characters" with scenarios {
  file = """
    team 1 巨人 city 東京 strength 3
    team 2 Herons city Houston strength 1
    team 3 Nomads city Montréal strength 1
    team 4 阪神 city Omaha strength 1
    round Semifinals
    round Final
    result 巨人 beats 阪神
    result Nomads beats Herons

    """
  stdout = """
    Semifinals: matchups
       certain  (4) 阪神    at (1) 巨人    in 東京     won by 巨人
       certain  (3) Nomads  at (2) Herons  in Houston  won by Nomads

    Semifinals: host cities
       certain  東京
       certain  Houston

    Final: matchups
       certain  (3) Nomads  at (1) 巨人  in 東京

    Final: host cities
       certain  東京

    Champion
         75.0%  (1) 巨人
         25.0%  (3) Nomads

    """
  with_tool(file, () => { expect run_command("bracket") == CommandResult { stdout } })
}
