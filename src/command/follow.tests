// Results that arrive under --follow. Taking them back is in undo.tests and refused_undo.tests.
import server/scenarios { CommandResult, becomes_true, run_command, start_command }
import ../main { refusal, with_tool }
import ./fixtures { before_any_result, both_reports, three_teams }

test "--follow reports each result as it arrives" with scenarios {
  with_tool(three_teams, () => {
    process = start_command("bracket --follow")
    expect becomes_true(1s, () => process.stdout() == before_any_result)
    process.type_text("result cats beats bees\n")
    expect becomes_true(1s, () => process.stdout() == both_reports)
    process.type_text("result Cats beats Ants\n")
    expect becomes_true(1s, () => process.stdout().ends_with("Champion\n   certain  (3) Cats\n"))
    process.close_input()
    expect process.wait_for_exit(1s) == 0
  })
}

test "--follow doesn't hold a report back while a line is unfinished" with scenarios {
  with_tool(three_teams, () => {
    process = start_command("bracket --follow")
    process.type_text("result Cats beats Bees\n# a comment\nresult Cats be")
    expect becomes_true(1s, () => process.stdout() == both_reports)
    process.close_input()
    expect process.wait_for_exit(1s) == 1
  })
}

test "--follow goes on past bad lines and repeats, which change nothing" with scenarios {
  input = """
    result Ants beats Cats
    round Extra
    # a comment

    result Cats beats Bees
    result Cats beats Bees
    result Bees beats Cats
    """
  stderr = """
    odds: -:1: that game isn't certain yet, so an earlier result is missing
    odds: -:2: expected result or undo, not round
    odds: -:7: that game already has the opposite result

    """
  with_tool(three_teams, () => {
    expect run_command("bracket --follow", input)
      == CommandResult { exit_code: 1, stdout: both_reports, stderr }
    expect run_command("- --follow", three_teams).exit_code == 2
  })
}

test "--follow says which first words it takes" with scenarios {
  with_tool(three_teams, () => {
    expect run_command("bracket --follow", "Undo Cats beats Bees") == CommandResult {
      ..refusal(1, "expected result or undo, not Undo"),
      stdout: before_any_result,
    }
  })
}
