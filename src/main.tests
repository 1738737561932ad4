// These tests run the real main on a simulated machine.
import server/scenarios { CommandResult, run_command, start_command }

const bookmobile: [u8] = embed "../scenarios/bookmobile.txt"
const bookmobile_report: [u8] = embed "../test/bookmobile.out"
const corrections: [u8] = embed "../scenarios/corrections.txt"
const corrections_report: [u8] = embed "../test/corrections.out"

// The machine has one file, `in`, which is the bookmobile scenario.
pub fn with_tool(scene: fn()) {
  scenarios.run(main, autostart: false, files: [("in", bookmobile.utf8_lossy())], scene)
}

// Both texts are given without their last newline.
pub fn expect_report(scenario: Str, report: Str, command: Str = "run -") {
  with_tool(() => {
    expect run_command(command, input: "{scenario}\n") == CommandResult { stdout: "{report}\n" }
  })
}

// A full report and a chase list both refuse it, and print nothing but the message.
pub fn expect_refusal(scenario: Str, line: Int, message: Str) {
  stderr = "loans: line {line}: {message}\n"
  with_tool(() => {
    for command in ["run -", "run - --overdue"] {
      expect run_command(command, input: "{scenario}\n") == CommandResult { exit_code: 1, stderr }
    }
  })
}

// The last ledger in the output, without the line about the network.
fn merged_ledger(output: Str) -> Text {
  (_, some(rest)) = output.cut_text("== all desks") else panic("the output has a merged ledger")
  rest.cut_text("Network:").0
}

test "the bookmobile scenario prints its loans" with scenarios {
  with_tool(() => {
    expect run_command("run in") == CommandResult { stdout: bookmobile_report.utf8_lossy() }
  })
}

test "the faults don't change the merged ledger" with scenarios {
  with_tool(() => {
    for seed in 0..3 {
      output =
        run_command("run in --seed {seed} --loss 80 --repeats 80 --delay 3000 --crashes 80").stdout
      expect merged_ledger(output) == merged_ledger(bookmobile_report.utf8_lossy())
      expect not output.contains(" 0 lost") and not output.contains(" 0 repeated")
    }
  })
}

test "a generated scenario can be run" with scenarios {
  with_tool(() => {
    generated = run_command("generate --seed 7 --days 30 --copies 10").stdout
    scans = generated.count(" copy")
    expect scans > 10
    expect merged_ledger(run_command("run -", input: generated).stdout)
      .contains(": {scans} scans ==")
  })
}

test "a scenario may be empty" with scenarios {
  with_tool(() => {
    expect merged_ledger(run_command("run -", input: "desks main").stdout).contains("No loans.")
  })
}

test "a missing file or a wrong option exits with 2, and --help gives the usage" with scenarios {
  with_tool(() => {
    expect run_command("run x")
      == CommandResult { exit_code: 2, stderr: "loans: \"x\": no such file or folder\n" }
    expect run_command("run in --loss 100").exit_code == 2
    expect run_command("generate --days 0").exit_code == 2
    expect run_command("--help").stdout.contains("usage")
  })
}

test "a reader that goes away ends the tool with 141" with scenarios {
  with_tool(() => {
    process = start_command("run in")
    process.close_output()
    expect process.wait_for_exit(1m) == 141
  })
}

test "the loss, the repeats and the seed each reach the network" with scenarios {
  with_tool(() => {
    lossy = run_command("run in --loss 50 --repeats 0").stdout
    expect lossy.contains(" 0 repeated") and not lossy.contains(" 0 lost")
    expect run_command("run in --loss 50 --repeats 0 --seed 2").stdout != lossy
  })
}

test "desks that correct and settle at the same time agree, whatever the faults" with scenarios {
  input = corrections.utf8_lossy()
  with_tool(() => {
    expect run_command("run -", input: input)
      == CommandResult { stdout: corrections_report.utf8_lossy() }
    for seed in 0..3 {
      faults = "--seed {seed} --loss 80 --repeats 80 --delay 3000 --crashes 80"
      expect merged_ledger(run_command("run - {faults}", input: input).stdout)
        == merged_ledger(corrections_report.utf8_lossy())
    }
  })
}

test "the help for run shows --overdue" with scenarios {
  with_tool(() => {
    expect run_command("run --help").stdout.contains("\n  --overdue ")
  })
}

test "each report has what its desk had then, through an outage and a crash" with scenarios {
  expect_report(
    """
      desks main east van
      2027-03-01T10:30 main checkout dune ann
      2027-03-02T08:30 van offline
      2027-03-02T10:30 van checkout emma bo
      2027-03-24T10:30 van return dune
      2027-03-25T09:30 main report
      2027-03-25T09:30 van report
      2027-03-26T08:30 van online
      2027-03-26T09:10 east report
      2027-03-26T09:20 east crash
      2027-03-26T09:30 east restart
      2027-03-26T09:40 east report
      2027-03-27T09:30 east report
      """,
    """
      == main at 2027-03-25T09:30: 1 scan ==

      ann  dune  due 2027-03-22  3 overdue days

      1 copy to chase.

      == van at 2027-03-25T09:30: 3 scans ==

      bo  emma  due 2027-03-23  2 overdue days

      1 copy to chase.

      == east at 2027-03-26T09:10: 3 scans ==

      bo  emma  due 2027-03-23  3 overdue days

      1 copy to chase.

      == east at 2027-03-26T09:40: 1 scan ==

      ann  dune  due 2027-03-22  4 overdue days

      1 copy to chase.

      == east at 2027-03-27T09:30: 3 scans ==

      bo  emma  due 2027-03-23  4 overdue days

      1 copy to chase.

      == all desks, merged, at 2027-03-27T09:30: 3 scans ==

      bo  emma  due 2027-03-23  4 overdue days

      1 copy to chase.
      """,
    command: "run - --overdue --loss 0 --repeats 0 --delay 0 --crashes 0",
  )
}
