// Undos that are refused, under --follow and in the file.
import server/scenarios { CommandResult, run_command }
import ../main { refusal, with_tool }
import ./fixtures { after_a_cr, both_reports, four_teams, three_teams, with_red_sox }

test "a bad undo or result is reported and skipped" with scenarios {
  (line, message) = each(
    ("undo Bees beats Cats", "no such result"),
    ("undo Ants beats Cats", "no such result"),
    ("undo Cats beats Cats", "no such result"),
    ("undo Cats beats Dogs", "there's no team called Dogs"),
    ("result Cats", "expected result TEAM beats TEAM, with quotes around a name that has spaces"),
    ("undo", "expected undo TEAM beats TEAM, with quotes around a name that has spaces"),
    ("undo Cats beats Bees # a\rb", after_a_cr),
  )
  with_tool(three_teams, () => {
    expect run_command("bracket --follow", "result Cats beats Bees\n{line}\nresult Cats beats Bees")
      == CommandResult { ..refusal(2, message), stdout: both_reports }
  })
}

test "an undo of the other winner, of an unplayed game or a second time is no such result"
    with scenarios {
  file = four_teams + "result Comets beats Pilots\n"
  input = """
    undo Pilots beats Comets
    undo Herons beats Nomads
    undo Comets beats Pilots
    undo Comets beats Pilots
    result Comets beats Pilots

    """
  played = """
    kind,round,team,opponent,city,games,winner,verdict,chance
    matchup,Semifinals,Comets,Pilots,Chicago,,Comets,certain,1.000000000000
    matchup,Semifinals,Herons,Nomads,Houston,,,certain,1.000000000000
    city,Semifinals,,,Chicago,1,,certain,1.000000000000
    city,Semifinals,,,Houston,1,,certain,1.000000000000
    matchup,Final,Comets,Herons,Chicago,,,possible,0.500000000000
    matchup,Final,Comets,Nomads,Chicago,,,possible,0.500000000000
    city,Final,,,Chicago,1,,certain,1.000000000000
    champion,,Comets,,,,,possible,0.750000000000
    champion,,Herons,,,,,possible,0.125000000000
    champion,,Nomads,,,,,possible,0.125000000000

    """
  unplayed = """
    kind,round,team,opponent,city,games,winner,verdict,chance
    matchup,Semifinals,Comets,Pilots,Chicago,,,certain,1.000000000000
    matchup,Semifinals,Herons,Nomads,Houston,,,certain,1.000000000000
    city,Semifinals,,,Chicago,1,,certain,1.000000000000
    city,Semifinals,,,Houston,1,,certain,1.000000000000
    matchup,Final,Comets,Herons,Chicago,,,possible,0.375000000000
    matchup,Final,Comets,Nomads,Chicago,,,possible,0.375000000000
    matchup,Final,Herons,Pilots,Houston,,,possible,0.125000000000
    matchup,Final,Nomads,Pilots,New York,,,possible,0.125000000000
    city,Final,,,Chicago,1,,possible,0.750000000000
    city,Final,,,Houston,1,,possible,0.125000000000
    city,Final,,,New York,1,,possible,0.125000000000
    champion,,Comets,,,,,possible,0.562500000000
    champion,,Herons,,,,,possible,0.156250000000
    champion,,Nomads,,,,,possible,0.156250000000
    champion,,Pilots,,,,,possible,0.125000000000

    """
  stdout = "{played}\n{unplayed}\n{played}"
  stderr = "odds: -:1: no such result\nodds: -:2: no such result\nodds: -:4: no such result\n"
  with_tool(file, () => {
    expect run_command("bracket --follow --csv", input)
      == CommandResult { exit_code: 1, stdout, stderr }
  })
}

test "an undo that later results depend on is refused, and says which to take back" with scenarios {
  file = """
    team 1 Ants city Austin strength 1
    team 2 Bees city Boston strength 1
    team 3 Cats city Camden strength 1
    team 4 Dogs city Dallas strength 1
    round First byes 2
    round Second byes 1
    round Final
    result Bees beats Ants
    result Dogs beats Cats
    result Bees beats Dogs
    """
  message = "later results depend on that one, so first undo Bees beats Ants, then Bees beats Dogs"
  with_tool(file, () => {
    expect run_command("bracket --follow", "undo Dogs beats Cats")
      == CommandResult { ..refusal(1, message), stdout: run_command("bracket").stdout }
  })
}

test "a refused undo lists a name with the quotes that it needs" with scenarios {
  file = with_red_sox + """
    result "Red Sox" beats Comets
    result Herons beats Nomads
    result Herons beats "Red Sox"

    """
  input = """
    undo "Red Sox" beats Comets
    undo Herons beats "Red Sox"
    undo "Red Sox" beats Comets

    """
  stdout = """
    kind,round,team,opponent,city,games,winner,verdict,chance
    matchup,Semifinals,Comets,Red Sox,Chicago,,Red Sox,certain,1.000000000000
    matchup,Semifinals,Herons,Nomads,Houston,,Herons,certain,1.000000000000
    city,Semifinals,,,Chicago,1,,certain,1.000000000000
    city,Semifinals,,,Houston,1,,certain,1.000000000000
    matchup,Final,Herons,Red Sox,Houston,,Herons,certain,1.000000000000
    city,Final,,,Houston,1,,certain,1.000000000000
    champion,,Herons,,,,,certain,1.000000000000

    kind,round,team,opponent,city,games,winner,verdict,chance
    matchup,Semifinals,Comets,Red Sox,Chicago,,Red Sox,certain,1.000000000000
    matchup,Semifinals,Herons,Nomads,Houston,,Herons,certain,1.000000000000
    city,Semifinals,,,Chicago,1,,certain,1.000000000000
    city,Semifinals,,,Houston,1,,certain,1.000000000000
    matchup,Final,Herons,Red Sox,Houston,,,certain,1.000000000000
    city,Final,,,Houston,1,,certain,1.000000000000
    champion,,Herons,,,,,possible,0.500000000000
    champion,,Red Sox,,,,,possible,0.500000000000

    kind,round,team,opponent,city,games,winner,verdict,chance
    matchup,Semifinals,Comets,Red Sox,Chicago,,,certain,1.000000000000
    matchup,Semifinals,Herons,Nomads,Houston,,Herons,certain,1.000000000000
    city,Semifinals,,,Chicago,1,,certain,1.000000000000
    city,Semifinals,,,Houston,1,,certain,1.000000000000
    matchup,Final,Comets,Herons,Chicago,,,possible,0.750000000000
    matchup,Final,Herons,Red Sox,Houston,,,possible,0.250000000000
    city,Final,,,Chicago,1,,possible,0.750000000000
    city,Final,,,Houston,1,,possible,0.250000000000
    champion,,Comets,,,,,possible,0.562500000000
    champion,,Herons,,,,,possible,0.312500000000
    champion,,Red Sox,,,,,possible,0.125000000000

    """
  message = "later results depend on that one, so first undo Herons beats \"Red Sox\""
  with_tool(file, () => {
    expect run_command("bracket --follow --csv", input)
      == CommandResult { ..refusal(1, message), stdout }
  })
}

test "an undo that names one team twice is refused, even once the playoff is over" with scenarios {
  file = """
    team 1 Comets city Chicago strength 3
    team 2 Herons city Houston strength 1
    round Final

    """
  input = """
    result Herons beats Comets
    result herons beats comets
    result Comets beats Herons
    undo Herons beats Herons

    """
  stdout = """
    Final: matchups
       certain  (2) Herons  at (1) Comets  in Chicago

    Final: host cities
       certain  Chicago

    Champion
         75.0%  (1) Comets
         25.0%  (2) Herons

    === Herons beats Comets ===

    Final: matchups
       certain  (2) Herons  at (1) Comets  in Chicago  won by Herons

    Final: host cities
       certain  Chicago

    Champion
       certain  (2) Herons

    """
  stderr = """
    odds: -:3: that game already has the opposite result
    odds: -:4: no such result

    """
  with_tool(file, () => {
    expect run_command("bracket --follow", input) == CommandResult { exit_code: 1, stdout, stderr }
  })
}

test "a refused undo lists the latest round first, with a reseeded round between" with scenarios {
  file = """
    team 1 Comets city Chicago strength 1
    team 2 Herons city Houston strength 1
    team 3 Nomads city Omaha strength 1
    team 4 Pilots city Portland strength 1
    round First byes 2
    round Second byes 1 reseed
    round Final
    result Pilots beats Nomads
    result Herons beats Pilots
    result Herons beats Comets

    """
  input = "undo Pilots beats Nomads\n"
  stdout = """
    kind,round,team,opponent,city,games,winner,verdict,chance
    matchup,First,Nomads,Pilots,Omaha,,Pilots,certain,1.000000000000
    bye,First,Comets,,,,,certain,1.000000000000
    bye,First,Herons,,,,,certain,1.000000000000
    city,First,,,Omaha,1,,certain,1.000000000000
    matchup,Second,Herons,Pilots,Houston,,Herons,certain,1.000000000000
    bye,Second,Comets,,,,,certain,1.000000000000
    city,Second,,,Houston,1,,certain,1.000000000000
    matchup,Final,Comets,Herons,Chicago,,Herons,certain,1.000000000000
    city,Final,,,Chicago,1,,certain,1.000000000000
    champion,,Herons,,,,,certain,1.000000000000

    """
  message =
    "later results depend on that one, so first undo Herons beats Comets, then Herons beats Pilots"
  with_tool(file, () => {
    expect run_command("bracket --follow --csv", input)
      == CommandResult { ..refusal(1, message), stdout }
  })
}

test "in the file, undo is an unknown word" with scenarios {
  line = each("undo Cats beats Bees", "undo")
  with_tool(() => {
    expect run_command("-", input: three_teams + "result Cats beats Bees\n{line}")
      == refusal(8, "expected conference, team, round, chance or result, not undo")
  })
}

test "a file can't take back its own result" with scenarios {
  file = four_teams + "result Comets beats Pilots\nundo Comets beats Pilots\n"
  stderr = "odds: bracket:8: expected conference, team, round, chance or result, not undo\n"
  with_tool(file, () => {
    expect run_command("bracket --follow") == CommandResult { exit_code: 1, stderr }
  })
}
