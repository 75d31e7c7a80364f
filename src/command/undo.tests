// Results that are taken back under --follow.
import server/scenarios { CommandResult, becomes_true, run_command, start_command }
import ../main { with_tool }
import ./fixtures { before_any_result, both_reports, four_teams, three_teams }

test "--follow reports as soon as a result is taken back" with scenarios {
  undone = both_reports + "\n=== Undone: Cats beats Bees ===\n\n" + before_any_result
  with_tool(three_teams, () => {
    process = start_command("bracket --follow")
    process.type_text("result Cats beats Bees\nresult Cats beats Bees\nundo cats beats BEES\n")
    expect becomes_true(1s, () => process.stdout() == undone)
    process.close_input()
    expect process.wait_for_exit(1s) == 0
    expect scenarios.read_file("bracket") == three_teams
  })
}

test "a result that was the wrong way round is taken back and mended" with scenarios {
  input = """
    result Pilots beats Comets
    undo Pilots beats Comets
    result Comets beats Pilots

    """
  unplayed = """
    Semifinals: matchups
       certain  (4) Pilots  at (1) Comets  in Chicago
       certain  (3) Nomads  at (2) Herons  in Houston

    Semifinals: host cities
       certain  Chicago
       certain  Houston

    Final: matchups
         37.5%  (2) Herons  at (1) Comets  in Chicago
         37.5%  (3) Nomads  at (1) Comets  in Chicago
         12.5%  (4) Pilots  at (2) Herons  in Houston
         12.5%  (4) Pilots  at (3) Nomads  in New York

    Final: host cities
         75.0%  Chicago
         12.5%  Houston
         12.5%  New York

    Champion
         56.3%  (1) Comets
         15.6%  (2) Herons
         15.6%  (3) Nomads
         12.5%  (4) Pilots

    """
  wrong = """
    Semifinals: matchups
       certain  (4) Pilots  at (1) Comets  in Chicago  won by Pilots
       certain  (3) Nomads  at (2) Herons  in Houston

    Semifinals: host cities
       certain  Chicago
       certain  Houston

    Final: matchups
         50.0%  (4) Pilots  at (2) Herons  in Houston
         50.0%  (4) Pilots  at (3) Nomads  in New York

    Final: host cities
         50.0%  Houston
         50.0%  New York

    Champion
         50.0%  (4) Pilots
         25.0%  (2) Herons
         25.0%  (3) Nomads

    """
  right = """
    Semifinals: matchups
       certain  (4) Pilots  at (1) Comets  in Chicago  won by Comets
       certain  (3) Nomads  at (2) Herons  in Houston

    Semifinals: host cities
       certain  Chicago
       certain  Houston

    Final: matchups
         50.0%  (2) Herons  at (1) Comets  in Chicago
         50.0%  (3) Nomads  at (1) Comets  in Chicago

    Final: host cities
       certain  Chicago

    Champion
         75.0%  (1) Comets
         12.5%  (2) Herons
         12.5%  (3) Nomads

    """
  stdout = unplayed
    + "\n=== Pilots beats Comets ===\n\n{wrong}"
    + "\n=== Undone: Pilots beats Comets ===\n\n{unplayed}"
    + "\n=== Comets beats Pilots ===\n\n{right}"
  with_tool(four_teams, () => {
    expect run_command("bracket --follow", input) == CommandResult { stdout }
  })
}

test "one undo takes back a result that the file has twice, though it isn't the latest"
    with scenarios {
  file = """
    team 1 Comets city Chicago strength 3
    team 2 Herons city Houston strength 1
    team 3 Nomads city "New York" strength 1
    team 4 "Red Yetis" city "New York" strength 3
    team 5 Otters city Omaha strength 1
    team 6 Pilots city Portland strength 1
    round "Wild Card" byes 2
    round Semifinals reseed
    round Final at "Las Vegas"
    result "Red Yetis" beats Otters
    result Pilots beats Nomads
    result "Red Yetis" beats Otters

    """
  input = "undo \"red  YETIS\" beats otters  # called too early\n"
  stdout = """
    Wild Card: matchups
       certain  (6) Pilots  at (3) Nomads     in New York  won by Pilots
       certain  (5) Otters  at (4) Red Yetis  in New York  won by Red Yetis

    Wild Card: byes
       certain  (1) Comets
       certain  (2) Herons

    Wild Card: host cities
       certain  New York, at least 2 games

    Semifinals: matchups
       certain  (6) Pilots     at (1) Comets  in Chicago
       certain  (4) Red Yetis  at (2) Herons  in Houston

    Semifinals: host cities
       certain  Chicago
       certain  Houston

    Final: matchups
         56.3%  (4) Red Yetis  vs (1) Comets     in Las Vegas
         18.8%  (2) Herons     vs (1) Comets     in Las Vegas
         18.8%  (6) Pilots     vs (4) Red Yetis  in Las Vegas
          6.3%  (6) Pilots     vs (2) Herons     in Las Vegas

    Final: host cities
       certain  Las Vegas

    Champion
         42.2%  (1) Comets
         42.2%  (4) Red Yetis
          7.8%  (2) Herons
          7.8%  (6) Pilots

    === Undone: Red Yetis beats Otters ===

    Wild Card: matchups
       certain  (6) Pilots  at (3) Nomads     in New York  won by Pilots
       certain  (5) Otters  at (4) Red Yetis  in New York

    Wild Card: byes
       certain  (1) Comets
       certain  (2) Herons

    Wild Card: host cities
       certain  New York, at least 2 games

    Semifinals: matchups
       certain  (6) Pilots     at (1) Comets  in Chicago
         75.0%  (4) Red Yetis  at (2) Herons  in Houston
         25.0%  (5) Otters     at (2) Herons  in Houston

    Semifinals: host cities
       certain  Chicago
       certain  Houston

    Final: matchups
         42.2%  (4) Red Yetis  vs (1) Comets     in Las Vegas
         23.4%  (2) Herons     vs (1) Comets     in Las Vegas
         14.1%  (6) Pilots     vs (4) Red Yetis  in Las Vegas
          9.4%  (5) Otters     vs (1) Comets     in Las Vegas
          7.8%  (6) Pilots     vs (2) Herons     in Las Vegas
          3.1%  (6) Pilots     vs (5) Otters     in Las Vegas

    Final: host cities
       certain  Las Vegas

    Champion
         45.7%  (1) Comets
         31.6%  (4) Red Yetis
          9.8%  (2) Herons
          9.0%  (6) Pilots
          3.9%  (5) Otters

    """
  with_tool(file, () => {
    expect run_command("bracket --follow", input) == CommandResult { stdout }
  })
}

test "results are taken back from the final down, and then the final isn't certain" with scenarios {
  file = four_teams + """
    result Pilots beats Comets
    result Herons beats Nomads
    result Herons beats Pilots

    """
  input = """
    undo Herons beats Pilots
    undo Pilots beats Comets
    result Herons beats Pilots

    """
  stdout = """
    kind,round,team,opponent,city,games,winner,verdict,chance
    matchup,Semifinals,Comets,Pilots,Chicago,,Pilots,certain,1.000000000000
    matchup,Semifinals,Herons,Nomads,Houston,,Herons,certain,1.000000000000
    city,Semifinals,,,Chicago,1,,certain,1.000000000000
    city,Semifinals,,,Houston,1,,certain,1.000000000000
    matchup,Final,Herons,Pilots,Houston,,Herons,certain,1.000000000000
    city,Final,,,Houston,1,,certain,1.000000000000
    champion,,Herons,,,,,certain,1.000000000000

    kind,round,team,opponent,city,games,winner,verdict,chance
    matchup,Semifinals,Comets,Pilots,Chicago,,Pilots,certain,1.000000000000
    matchup,Semifinals,Herons,Nomads,Houston,,Herons,certain,1.000000000000
    city,Semifinals,,,Chicago,1,,certain,1.000000000000
    city,Semifinals,,,Houston,1,,certain,1.000000000000
    matchup,Final,Herons,Pilots,Houston,,,certain,1.000000000000
    city,Final,,,Houston,1,,certain,1.000000000000
    champion,,Herons,,,,,possible,0.500000000000
    champion,,Pilots,,,,,possible,0.500000000000

    kind,round,team,opponent,city,games,winner,verdict,chance
    matchup,Semifinals,Comets,Pilots,Chicago,,,certain,1.000000000000
    matchup,Semifinals,Herons,Nomads,Houston,,Herons,certain,1.000000000000
    city,Semifinals,,,Chicago,1,,certain,1.000000000000
    city,Semifinals,,,Houston,1,,certain,1.000000000000
    matchup,Final,Comets,Herons,Chicago,,,possible,0.750000000000
    matchup,Final,Herons,Pilots,Houston,,,possible,0.250000000000
    city,Final,,,Chicago,1,,possible,0.750000000000
    city,Final,,,Houston,1,,possible,0.250000000000
    champion,,Comets,,,,,possible,0.562500000000
    champion,,Herons,,,,,possible,0.312500000000
    champion,,Pilots,,,,,possible,0.125000000000

    """
  stderr = "odds: -:3: that game isn't certain yet, so an earlier result is missing\n"
  with_tool(file, () => {
    expect run_command("bracket --follow --csv", input)
      == CommandResult { exit_code: 1, stdout, stderr }
  })
}

test "a conference's result is taken back while another's runs ahead" with scenarios {
  file = """
    conference East
    conference West
    team 1 Comets city Chicago strength 3 conference East rank 1
    team 2 Nomads city "New York" strength 1 conference East rank 4
    team 3 Otters city Omaha strength 1 conference East rank 6
    team 1 Herons city Houston strength 1 conference West rank 2
    team 2 Yetis city "New York" strength 3 conference West rank 3
    team 3 Pilots city Portland strength 1 conference West rank 5
    round "Wild Card" byes 1
    round "Conference Finals" reseed
    round Final
    result Otters beats Nomads
    result Yetis beats Pilots
    result Yetis beats Herons

    """
  input = "undo Otters beats Nomads\n"
  stdout = """
    kind,round,team,opponent,city,games,winner,verdict,chance,conference
    matchup,Wild Card,Nomads,Otters,New York,,Otters,certain,1.000000000000,East
    matchup,Wild Card,Yetis,Pilots,New York,,Yetis,certain,1.000000000000,West
    bye,Wild Card,Comets,,,,,certain,1.000000000000,East
    bye,Wild Card,Herons,,,,,certain,1.000000000000,West
    city,Wild Card,,,New York,1,,certain,1.000000000000,
    city,Wild Card,,,New York,2,,certain,1.000000000000,
    matchup,Conference Finals,Comets,Otters,Chicago,,,certain,1.000000000000,East
    matchup,Conference Finals,Herons,Yetis,Houston,,Yetis,certain,1.000000000000,West
    city,Conference Finals,,,Chicago,1,,certain,1.000000000000,
    city,Conference Finals,,,Houston,1,,certain,1.000000000000,
    matchup,Final,Comets,Yetis,Chicago,,,possible,0.750000000000,
    matchup,Final,Yetis,Otters,New York,,,possible,0.250000000000,
    city,Final,,,Chicago,1,,possible,0.750000000000,
    city,Final,,,New York,1,,possible,0.250000000000,
    conference_champion,,Comets,,,,,possible,0.750000000000,East
    conference_champion,,Otters,,,,,possible,0.250000000000,East
    conference_champion,,Yetis,,,,,certain,1.000000000000,West
    champion,,Yetis,,,,,possible,0.562500000000,West
    champion,,Comets,,,,,possible,0.375000000000,East
    champion,,Otters,,,,,possible,0.062500000000,East

    kind,round,team,opponent,city,games,winner,verdict,chance,conference
    matchup,Wild Card,Nomads,Otters,New York,,,certain,1.000000000000,East
    matchup,Wild Card,Yetis,Pilots,New York,,Yetis,certain,1.000000000000,West
    bye,Wild Card,Comets,,,,,certain,1.000000000000,East
    bye,Wild Card,Herons,,,,,certain,1.000000000000,West
    city,Wild Card,,,New York,1,,certain,1.000000000000,
    city,Wild Card,,,New York,2,,certain,1.000000000000,
    matchup,Conference Finals,Herons,Yetis,Houston,,Yetis,certain,1.000000000000,West
    matchup,Conference Finals,Comets,Nomads,Chicago,,,possible,0.500000000000,East
    matchup,Conference Finals,Comets,Otters,Chicago,,,possible,0.500000000000,East
    city,Conference Finals,,,Chicago,1,,certain,1.000000000000,
    city,Conference Finals,,,Houston,1,,certain,1.000000000000,
    matchup,Final,Comets,Yetis,Chicago,,,possible,0.750000000000,
    matchup,Final,Yetis,Nomads,New York,,,possible,0.125000000000,
    matchup,Final,Yetis,Otters,New York,,,possible,0.125000000000,
    city,Final,,,Chicago,1,,possible,0.750000000000,
    city,Final,,,New York,1,,possible,0.250000000000,
    conference_champion,,Comets,,,,,possible,0.750000000000,East
    conference_champion,,Nomads,,,,,possible,0.125000000000,East
    conference_champion,,Otters,,,,,possible,0.125000000000,East
    conference_champion,,Yetis,,,,,certain,1.000000000000,West
    champion,,Yetis,,,,,possible,0.562500000000,West
    champion,,Comets,,,,,possible,0.375000000000,East
    champion,,Nomads,,,,,possible,0.031250000000,East
    champion,,Otters,,,,,possible,0.031250000000,East

    """
  with_tool(file, () => {
    expect run_command("bracket --follow --csv", input) == CommandResult { stdout }
  })
}

test "with --all, what an undo makes possible again is no longer listed as impossible"
    with scenarios {
  file = four_teams + "result Comets beats Pilots\nresult Nomads beats Herons\n"
  input = "undo Comets beats Pilots\n"
  stdout = """
    kind,round,team,opponent,city,games,winner,verdict,chance
    matchup,Semifinals,Comets,Pilots,Chicago,,Comets,certain,1.000000000000
    matchup,Semifinals,Herons,Nomads,Houston,,Nomads,certain,1.000000000000
    matchup,Semifinals,Comets,Herons,Chicago,,,impossible,0.000000000000
    matchup,Semifinals,Comets,Nomads,Chicago,,,impossible,0.000000000000
    matchup,Semifinals,Herons,Pilots,Houston,,,impossible,0.000000000000
    matchup,Semifinals,Nomads,Pilots,New York,,,impossible,0.000000000000
    city,Semifinals,,,Chicago,1,,certain,1.000000000000
    city,Semifinals,,,Houston,1,,certain,1.000000000000
    city,Semifinals,,,New York,1,,impossible,0.000000000000
    city,Semifinals,,,Portland,1,,impossible,0.000000000000
    matchup,Final,Comets,Nomads,Chicago,,,certain,1.000000000000
    matchup,Final,Comets,Herons,Chicago,,,impossible,0.000000000000
    matchup,Final,Comets,Pilots,Chicago,,,impossible,0.000000000000
    matchup,Final,Herons,Nomads,Houston,,,impossible,0.000000000000
    matchup,Final,Herons,Pilots,Houston,,,impossible,0.000000000000
    matchup,Final,Nomads,Pilots,New York,,,impossible,0.000000000000
    city,Final,,,Chicago,1,,certain,1.000000000000
    city,Final,,,Houston,1,,impossible,0.000000000000
    city,Final,,,New York,1,,impossible,0.000000000000
    city,Final,,,Portland,1,,impossible,0.000000000000
    champion,,Comets,,,,,possible,0.750000000000
    champion,,Nomads,,,,,possible,0.250000000000
    champion,,Herons,,,,,impossible,0.000000000000
    champion,,Pilots,,,,,impossible,0.000000000000

    kind,round,team,opponent,city,games,winner,verdict,chance
    matchup,Semifinals,Comets,Pilots,Chicago,,,certain,1.000000000000
    matchup,Semifinals,Herons,Nomads,Houston,,Nomads,certain,1.000000000000
    matchup,Semifinals,Comets,Herons,Chicago,,,impossible,0.000000000000
    matchup,Semifinals,Comets,Nomads,Chicago,,,impossible,0.000000000000
    matchup,Semifinals,Herons,Pilots,Houston,,,impossible,0.000000000000
    matchup,Semifinals,Nomads,Pilots,New York,,,impossible,0.000000000000
    city,Semifinals,,,Chicago,1,,certain,1.000000000000
    city,Semifinals,,,Houston,1,,certain,1.000000000000
    city,Semifinals,,,New York,1,,impossible,0.000000000000
    city,Semifinals,,,Portland,1,,impossible,0.000000000000
    matchup,Final,Comets,Nomads,Chicago,,,possible,0.750000000000
    matchup,Final,Nomads,Pilots,New York,,,possible,0.250000000000
    matchup,Final,Comets,Herons,Chicago,,,impossible,0.000000000000
    matchup,Final,Comets,Pilots,Chicago,,,impossible,0.000000000000
    matchup,Final,Herons,Nomads,Houston,,,impossible,0.000000000000
    matchup,Final,Herons,Pilots,Houston,,,impossible,0.000000000000
    city,Final,,,Chicago,1,,possible,0.750000000000
    city,Final,,,New York,1,,possible,0.250000000000
    city,Final,,,Houston,1,,impossible,0.000000000000
    city,Final,,,Portland,1,,impossible,0.000000000000
    champion,,Comets,,,,,possible,0.562500000000
    champion,,Nomads,,,,,possible,0.312500000000
    champion,,Pilots,,,,,possible,0.125000000000
    champion,,Herons,,,,,impossible,0.000000000000

    """
  with_tool(file, () => {
    expect run_command("bracket --follow --csv --all", input) == CommandResult { stdout }
  })
}
