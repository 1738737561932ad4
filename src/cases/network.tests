// What outages, crashes and the network's faults do to the command's reports.
import server/scenarios { CommandResult, run_command }
import /src/main { bookmobile_report, expect_report, merged_ledger, with_tool }

const corrections: [u8] = embed "../../scenarios/corrections.txt"
const corrections_report: [u8] = embed "../../test/corrections.out"

test "the loss, the repeats and the seed each reach the network" with scenarios {
  with_tool(() => {
    lossy = run_command("run in --loss 50 --repeats 0").stdout
    expect lossy.contains(" 0 repeated") and not lossy.contains(" 0 lost")
    expect run_command("run in --loss 50 --repeats 0 --seed 2").stdout != lossy
  })
}

test "the faults don't change the merged ledger" with scenarios {
  with_tool(() => {
    for seed in 0..3 {
      output =
        run_command("run in --seed {seed} --loss 80 --repeats 80 --delay 3000 --crashes 80").stdout
      expect merged_ledger(output) == merged_ledger(bookmobile_report.utf8_lossy())
      expect not output.contains(" 0 lost") and not output.contains(" 0 repeated")
    }
  })
}

test "desks that correct and settle at the same time agree, whatever the faults" with scenarios {
  input = corrections.utf8_lossy()
  with_tool(() => {
    expect run_command("run -", input: input)
      == CommandResult { stdout: corrections_report.utf8_lossy() }
    for seed in 0..3 {
      faults = "--seed {seed} --loss 80 --repeats 80 --delay 3000 --crashes 80"
      expect merged_ledger(run_command("run - {faults}", input: input).stdout)
        == merged_ledger(corrections_report.utf8_lossy())
    }
  })
}

test "each report has what its desk had then, through an outage and a crash" with scenarios {
  expect_report(
    """
      desks main east van
      2027-03-01T10:30 main checkout dune ann
      2027-03-02T08:30 van offline
      2027-03-02T10:30 van checkout emma bo
      2027-03-24T10:30 van return dune
      2027-03-25T09:30 main report
      2027-03-25T09:30 van report
      2027-03-26T08:30 van online
      2027-03-26T09:10 east report
      2027-03-26T09:20 east crash
      2027-03-26T09:30 east restart
      2027-03-26T09:40 east report
      2027-03-27T09:30 east report
      """,
    """
      == main at 2027-03-25T09:30: 1 scan ==

      ann  dune  due 2027-03-22  3 overdue days

      1 copy to chase.

      == van at 2027-03-25T09:30: 3 scans ==

      bo  emma  due 2027-03-23  2 overdue days

      1 copy to chase.

      == east at 2027-03-26T09:10: 3 scans ==

      bo  emma  due 2027-03-23  3 overdue days

      1 copy to chase.

      == east at 2027-03-26T09:40: 1 scan ==

      ann  dune  due 2027-03-22  4 overdue days

      1 copy to chase.

      == east at 2027-03-27T09:30: 3 scans ==

      bo  emma  due 2027-03-23  4 overdue days

      1 copy to chase.

      == all desks, merged, at 2027-03-27T09:30: 3 scans ==

      bo  emma  due 2027-03-23  4 overdue days

      1 copy to chase.
      """,
    command: "run - --overdue --loss 0 --repeats 0 --delay 0 --crashes 0",
  )
}
