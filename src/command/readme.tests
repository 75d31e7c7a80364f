// The example in README.md has to run as it's shown.
import server/scenarios { run_command }
import ../main { with_tool }
import ./fixtures { six_teams }

const readme: Str = embed "../../README.md"
const example_file: Str = embed "../../examples/six.txt"

fn is_shown(text: Str) -> Bool {
  block = text.lines().map(line => if line.is_empty() { "" } else { "    {line}" })
  readme.contains("\n\n{block.join("\n")}\n\n")
}

test "README.md shows its example's file, its report, a result and an undo as they are"
    with scenarios {
  expect example_file == six_teams and is_shown(six_teams)
  with_tool(six_teams, () => {
    first = run_command("bracket").stdout
    expect is_shown(first)

    input = "result Pilots beats Nomads\n"
    both = run_command("bracket --follow", input).stdout
    second = both.strip_prefix("{first}\n") else panic("the first report is printed first")
    expect is_shown(second.cut_text("\nSemifinals: host cities").0)

    heading = "=== Undone: Pilots beats Nomads ==="
    expect is_shown(heading)
    expect run_command("bracket --follow", input + "undo Pilots beats Nomads\n").stdout
      == "{both}\n{heading}\n\n{first}"
  })
}
