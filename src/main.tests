// These tests run the real main on a simulated machine.
import server/scenarios { CommandResult, run_command, start_command }

const bookmobile: [u8] = embed "../scenarios/bookmobile.txt"
const bookmobile_report: [u8] = embed "../test/bookmobile.out"
const tangles: [u8] = embed "../scenarios/tangles.txt"
const tangles_report: [u8] = embed "../test/tangles.out"

fn with_tool(scene: fn()) {
  scenarios.run(main, autostart: false, files: [("in", bookmobile.utf8_lossy())], scene)
}

// The last ledger in the output, without the line about the network.
fn merged_ledger(output: Str) -> Text {
  (_, some(rest)) = output.cut_text("== all desks") else panic("the output has a merged ledger")
  rest.cut_text("Network:").0
}

test "the bookmobile scenario prints its loans" with scenarios {
  with_tool(() => {
    expect run_command("run in") == CommandResult { stdout: bookmobile_report.utf8_lossy() }
  })
}

test "every kind of dispute is explained" with scenarios {
  with_tool(() => {
    expect run_command("run -", input: tangles.utf8_lossy())
      == CommandResult { stdout: tangles_report.utf8_lossy() }
  })
}

test "the faults don't change the merged ledger" with scenarios {
  with_tool(() => {
    for seed in 0..3 {
      output =
        run_command("run in --seed {seed} --loss 80 --repeats 80 --delay 3000 --crashes 80").stdout
      expect merged_ledger(output) == merged_ledger(bookmobile_report.utf8_lossy())
      expect not output.contains(" 0 lost") and not output.contains(" 0 repeated")
    }
  })
}

test "a generated scenario can be run" with scenarios {
  with_tool(() => {
    generated = run_command("generate --seed 7 --days 30 --copies 10").stdout
    scans = generated.count(" copy")
    expect scans > 10
    expect merged_ledger(run_command("run -", input: generated).stdout)
      .contains(": {scans} scans ==")
  })
}

test "a scenario may be empty" with scenarios {
  with_tool(() => {
    expect merged_ledger(run_command("run -", input: "desks main").stdout).contains("No loans.")
  })
}

test "each kind of mistake has its exit code" with scenarios {
  with_tool(() => {
    expect run_command("run -", input: "desks main\n2027-03-01T09:00 van report")
      == CommandResult { exit_code: 1, stderr: "loans: line 2: there's no desk with that name\n" }
    expect run_command("run x")
      == CommandResult { exit_code: 2, stderr: "loans: \"x\": no such file or folder\n" }
    expect run_command("run in --loss 100").exit_code == 2
    expect run_command("generate --days 0").exit_code == 2
    expect run_command("--help").stdout.contains("usage")
  })
}

test "a reader that goes away ends the tool with 141" with scenarios {
  with_tool(() => {
    process = start_command("run in")
    process.close_output()
    expect process.wait_for_exit(1m) == 141
  })
}
