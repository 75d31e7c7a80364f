// Lines that are refused because they wouldn't mean what they seem to.
import server/scenarios { CommandResult, run_command }
import ../main { refusal, with_tool }
import ./fixtures { after_a_cr, six_teams }

test "a round that has reseed in place of its name is refused" with scenarios {
  input = """
    team 1 A city Austin strength 1
    team 2 B city Boston strength 1
    team 3 C city Chicago strength 1
    team 4 D city Denver strength 1
    team 5 E city Erie strength 1
    team 6 F city Fresno strength 1
    round One byes 2
    round reseed
    round Final
    """
  with_tool(() => {
    expect run_command("-", input) == refusal(8, "the round needs a name first, before reseed")
  })
}

test "a round that has reseed in place of its site is refused" with scenarios {
  input = six_teams.replace("Semifinals  reseed", "Semifinals at reseed")
  with_tool(() => {
    expect run_command("-", input) == refusal(9, "the round needs a site after at, before reseed")
  })
}

test "a round whose name would be cut short at # and a digit is refused" with scenarios {
  input = six_teams.replace("Semifinals ", "Round #2")
  message = "a # and a digit would start a comment, so put quotes around a name that has them"
  with_tool(() => { expect run_command("-", input) == refusal(9, message) })
}

test "a city in curly quotes is refused" with scenarios {
  input = six_teams
    .replace("Nomads  city \"New York\"", "Nomads  city LA")
    .replace("\"New York\"", each("“LA”", "“New York”"))
  message = "a word can't begin with a curly quote, so use straight quotes"
  with_tool(() => { expect run_command("-", input) == refusal(4, message) })
}

const one_game = """
  team 1 A city Austin strength 1
  team 2 B city Boston strength 1
  round Final

  """

test "a result after a comment and a CR stops the run" with scenarios {
  with_tool(() => {
    expect run_command("-", input: one_game + "# played\rresult B beats A\n")
      == refusal(4, after_a_cr)
  })
}

test "--follow skips a line whose comment goes on after a CR, and takes other CRs as spaces"
    with scenarios {
  input = "result A beats B # first\rresult B beats A\nresult B\rbeats A # mended\r\n"
  stdout = """
    kind,round,team,opponent,city,games,winner,verdict,chance
    matchup,Final,A,B,Austin,,,certain,1.000000000000
    city,Final,,,Austin,1,,certain,1.000000000000
    champion,,A,,,,,possible,0.500000000000
    champion,,B,,,,,possible,0.500000000000

    kind,round,team,opponent,city,games,winner,verdict,chance
    matchup,Final,A,B,Austin,,B,certain,1.000000000000
    city,Final,,,Austin,1,,certain,1.000000000000
    champion,,B,,,,,certain,1.000000000000

    """
  with_tool(one_game, () => {
    expect run_command("bracket --csv --follow", input)
      == CommandResult { ..refusal(1, after_a_cr), stdout }
  })
}

test "a line whose comment goes on after a line break other than CR is refused" with scenarios {
  line = "# played{each("\u{2028}", "\u{2029}", "\u{85}", "\u{b}", "\u{c}")}result B beats A\n"
  message = "the comment has more text after a line break, so end the line with LF or CR LF"
  with_tool(one_game, () => {
    expect run_command("-", input: one_game + line) == refusal(4, message)
    expect run_command("bracket --follow", input: line)
      == CommandResult { ..refusal(1, message), stdout: run_command("bracket").stdout }
  })
}
