// The report for people to read, and --all.
import server/scenarios { CommandResult, run_command }
import ../main { with_tool }
import ./fixtures { after_an_upset, before_any_result, three_teams }

test "the report, before and after a result" with scenarios {
  with_tool(three_teams, () => {
    expect run_command("bracket") == CommandResult { stdout: before_any_result }
    expect run_command("-", input: three_teams + "result Cats beats Bees")
      == CommandResult { stdout: after_an_upset }
  })
}

test "--all also lists what's impossible" with scenarios {
  with_tool(three_teams, () => {
    expect run_command("bracket --all").stdout.contains("""
      Final: host cities
         certain  Austin
      impossible  Boston
      impossible  Cape May
      """)
  })
}

test "--all lists a round's site as impossible for the other rounds" with scenarios {
  input = three_teams.replace("round Final", "round Final at Denver")
  with_tool(() => {
    expect run_command("- --all", input).stdout.contains("""
      Semi: host cities
         certain  Boston
      impossible  Austin
      impossible  Cape May
      impossible  Denver
      """)
  })
}

test "a game with a chance of 100% isn't called certain" with scenarios {
  with_tool(() => {
    expect run_command("-", input: three_teams.replace("60%", "100%")).stdout.contains("""
      Final: matchups
          >99.9%  (2) Bees  at (1) Ants  in Austin
           <0.1%  (3) Cats  at (1) Ants  in Austin
      """)
  })
}

test "a chance of exactly 99.9% isn't shown as more, nor the rest as less than 0.1%"
    with scenarios {
  chance = each("99.9%", "0.999")
  with_tool(() => {
    expect run_command("-", input: three_teams.replace("60%", chance)).stdout.contains("""
      Final: matchups
           99.9%  (2) Bees  at (1) Ants  in Austin
            0.1%  (3) Cats  at (1) Ants  in Austin
      """)
  })
}

// The Cats and the Dogs both have 21.25%, by sums that round differently.
test "equal chances are shown as equal" with scenarios {
  input = """
    team 1 Ants city Austin strength 1
    team 2 Bees city Boston strength 1
    team 3 Cats city Camden strength 1
    team 4 Dogs city Dallas strength 1
    team 5 Eels city Eugene strength 1
    round First byes 3
    round Semis
    round Final
    chance Dogs beats Eels 85%
    chance Bees beats Eels 35%
    chance Ants beats Cats 65%
    """
  with_tool(() => {
    expect run_command("-", input).stdout.contains("21.3%  (3) Cats\n     21.3%  (4) Dogs\n")
  })
}
