// These tests run the real main on a simulated machine, and cover its options and exit codes. The
// files in cases/ use the same helpers, and each covers what it prints about one topic.
import server/scenarios { CommandResult, run_command, start_command }

const bookmobile: [u8] = embed "../scenarios/bookmobile.txt"
pub const bookmobile_report: [u8] = embed "../test/bookmobile.out"

// The machine has one file, `in`, which is the bookmobile scenario.
pub fn with_tool(scene: fn()) {
  scenarios.run(main, autostart: false, files: [("in", bookmobile.utf8_lossy())], scene)
}

// Both texts are given without their last newline.
pub fn expect_report(scenario: Str, report: Str, command: Str = "run -") {
  with_tool(() => {
    expect run_command(command, input: "{scenario}\n") == CommandResult { stdout: "{report}\n" }
  })
}

// A full report and a chase list both refuse it, and print nothing but the message.
pub fn expect_refusal(scenario: Str, line: Int, message: Str) {
  stderr = "loans: line {line}: {message}\n"
  with_tool(() => {
    for command in ["run -", "run - --overdue"] {
      expect run_command(command, input: "{scenario}\n") == CommandResult { exit_code: 1, stderr }
    }
  })
}

// The last ledger in the output, without the line about the network.
pub fn merged_ledger(output: Str) -> Text {
  (_, some(rest)) = output.cut_text("== all desks") else panic("the output has a merged ledger")
  rest.cut_text("Network:").0
}

test "the bookmobile scenario prints its loans" with scenarios {
  with_tool(() => {
    expect run_command("run in") == CommandResult { stdout: bookmobile_report.utf8_lossy() }
  })
}

test "a generated scenario can be run" with scenarios {
  with_tool(() => {
    generated = run_command("generate --seed 7 --days 30 --copies 10").stdout
    scans = generated.count(" copy")
    expect scans > 10
    expect merged_ledger(run_command("run -", input: generated).stdout)
      .contains(": {scans} scans ==")
  })
}

test "a scenario may be empty" with scenarios {
  with_tool(() => {
    expect merged_ledger(run_command("run -", input: "desks main").stdout).contains("No loans.")
  })
}

test "a missing file or a wrong option exits with 2, and --help gives the usage" with scenarios {
  with_tool(() => {
    expect run_command("run x")
      == CommandResult { exit_code: 2, stderr: "loans: \"x\": no such file or folder\n" }
    expect run_command("run in --loss 100").exit_code == 2
    expect run_command("generate --days 0").exit_code == 2
    expect run_command("--help").stdout.contains("usage")
  })
}

test "a chance of 100 is refused, with the range that's allowed" with scenarios {
  with_tool(() => {
    refused = run_command("run - --loss 100", input: "desks main\n")
    expect refused.exit_code == 2 and refused.stdout == ""
    expect refused.stderr.contains("must be from 0 to 99")
  })
}

test "the help for run shows --overdue" with scenarios {
  with_tool(() => {
    expect run_command("run --help").stdout.contains("\n  --overdue ")
  })
}

test "a reader that goes away ends the tool with 141" with scenarios {
  with_tool(() => {
    process = start_command("run in")
    process.close_output()
    expect process.wait_for_exit(1m) == 141
  })
}
