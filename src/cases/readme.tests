// README.md's first examples run as they're shown.
import server/scenarios { run_command, write_file }
import /src/main { with_tool }

const readme: [u8] = embed "../../README.md"
const first: [u8] = embed "../../scenarios/first.txt"

// Whether README.md introduces these lines with a colon, and shows them as an indented block.
fn is_shown(text: Str) -> Bool {
  block = text.lines().map(line => if line.is_empty() { "\n" } else { "    {line}\n" }).join("")
  readme.contains(":\n\n{block}\n")
}

test "README.md shows its first scenario, and both reports of it" with scenarios {
  expect is_shown(first.utf8_lossy())
  with_tool(() => {
    write_file("first.txt", first)
    expect is_shown(run_command("run first.txt").stdout)
    expect is_shown(run_command("run first.txt --overdue").stdout)
  })
}
