// These tests run the real main on a simulated machine. Those of its command line and exit codes
// are here, and command/ has a file for each other subject.
import server/scenarios { CommandResult, run_command, start_command }
import ./command/fixtures { three_teams }

// Runs a scene on a machine that has the command, and this text in a file called `bracket`.
pub fn with_tool(file: Str = "", scene: fn()) {
  scenarios.run(main, autostart: false, files: [("bracket", file)], scene)
}

// How a run ends if a line of standard input is refused.
pub fn refusal(line: Int, message: Str) -> CommandResult {
  CommandResult { exit_code: 1, stderr: "odds: -:{line}: {message}\n" }
}

test "each way to fail has its message and exit code" with scenarios {
  with_tool(three_teams, () => {
    expect run_command("-", input: three_teams + "result Ants beats Dogs")
      == CommandResult { exit_code: 1, stderr: "odds: -:7: there's no team called Dogs\n" }
    expect run_command("-")
      == CommandResult { exit_code: 1, stderr: "odds: -: a playoff needs at least 2 teams\n" }
    expect run_command("x")
      == CommandResult { exit_code: 2, stderr: "odds: \"x\": no such file or folder\n" }
    expect run_command("").exit_code == 2

    process = start_command("bracket")
    process.close_output()
    expect process.wait_for_exit(1m) == 3
  })
}

// After `--`, a command line is left to the full parser.
test "the shortcut for usual command lines reads them as the full parser does" with scenarios {
  flags = each("", "--all", "--csv --follow", "--follow --all --csv", "--csv --csv")
  file = each("bracket", "missing")
  with_tool(three_teams, () => {
    expected = run_command("{flags} -- {file}", "result Cats beats Bees")
    expect run_command("{flags} {file}", "result Cats beats Bees") == expected
    expect run_command("{file} {flags}", "result Cats beats Bees") == expected
  })
}

test "the shortcut for usual command lines leaves mistakes to the full parser" with scenarios {
  command = each("bracket bracket", "bracket --cvs", "--csv")
  with_tool(three_teams, () => {
    refused = run_command(command)
    expect refused.exit_code == 2 and refused.stdout.is_empty()
  })
}

test "--follow is refused if the bracket file is on standard input too" with scenarios {
  input = """
    team 1 Comets city Chicago strength 3
    team 2 Herons city Houston strength 1
    round Final

    """
  stderr = "odds: --follow reads standard input, so FILE can't be - (see --help)\n"
  with_tool(() => {
    expect run_command("- --follow", input) == CommandResult { exit_code: 2, stderr }
  })
}
