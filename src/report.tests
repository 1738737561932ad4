import ./draws { DrawnScanAndRescans, DrawnStep, records_of, scans_with_rescans }
import ./printed { PrintedLoan, PrintedRow, cardholder_of, read_report }
import ./records { corrections_in, scans_in, settlements_in }
import ./samples { all_from, back, from, out, record_of, renew }

fn of_scans(viewer: Str, at: Minute, scans: [Scan]) -> Text {
  text_of(viewer, at, scans.map(record_of))
}

test "an open loan is counted up to the day of the report, from its first minute" {
  scans = [from("main", 1, out("ann", 1))]
  expect of_scans("main", 23 * 1440 - 1, scans).contains("\nann: 1 loan, 1 open, 0 overdue days\n")
  expect of_scans("main", 23 * 1440, scans).contains("\nann: 1 loan, 1 open, 1 overdue day\n")
}

test "each loan is printed once, under its cardholder's one line of totals" (
  drawn: List<DrawnScanAndRescans>,
) {
  scans = scans_with_rescans(drawn)
  expected = ledger.books_of(scans, 120).flat_map(book => book.entries).map(entry => PrintedLoan {
    cardholder: entry.loan.cardholder(),
    barcode: entry.loan.checkout.barcode,
    due: format_day(entry.due),
    is_open: entry.loan.ending is none,
    overdue_days: "{entry.overdue_days}",
  })

  shown = read_report(of_scans("main", 120 * 1440, scans))
  expect shown.rows.map(row => row.loan).sorted() == expected.sorted()
  expect shown.totals.map(line => copy cardholder_of(line))
    == Set.of(expected.map(loan => loan.cardholder)).keys().sorted()
}

test "a cardholder's loans are in order of their earliest times" {
  scans = [
    from("main", 1, out("ann", 2)),
    from("van", 1, Scan { ..out("ann", 1, 3), barcode: "emma" }),
  ]
  rows = read_report(of_scans("main", 9 * 1440, scans)).rows
  expect rows.map(row => row.loan.barcode) == ["emma", "dune"]
}

test "an inferred return is dated by the latest time of the next checkout" {
  scans = [from("main", 1, out("ann", 1)), from("van", 1, out("bo", 5, 7))]
  expect of_scans("main", 9 * 1440, scans).contains("return inferred by {format_day(7)}")
}

test "a loan refers to each dispute about its checkout or its return, once and in order" {
  scans = [
    from("main", 1, out("ann", 1, 3)),
    from("van", 1, back(2)),
    from("east", 1, renew("ann", 9)),
  ]
  expect of_scans("main", 9 * 1440, scans).contains("  see disputes 1, 2\n")
}

test "a return that waives overdue days isn't said to change nothing" {
  scans = all_from("main", [back(1), out("ann", 1), back(52)])
  text = of_scans("main", 60 * 1440, scans)
  expect text.contains("ended with main#1.\n  So it has 30 overdue days fewer")
  expect text.contains("so this return closes none.\n  But the copy did come back then")
  expect not text.contains("changes nothing")
}

test "a return that rules out a renewal isn't said to change nothing" {
  scans = [
    from("main", 1, out("ann", 1)),
    from("main", 2, renew("ann", 40)),
    from("van", 1, back(30, 50)),
  ]
  expect of_scans("main", 60 * 1440, scans).contains("0 open, 0 overdue days")

  text = of_scans("main", 60 * 1440, scans + [from("van", 2, back(35))])
  expect text.contains("0 open, 8 overdue days")
  expect not text.contains("changes nothing")
}

test "a return that keeps a checkout from being a rescan isn't said to change nothing" {
  scans = all_from("van", [out("ann", 5), back(1), out("ann", 5)])
  text = of_scans("main", 60 * 1440, scans)
  expect text.contains("ann: 2 loans")
  expect not text.contains("changes nothing")
}

test "each loan that a rescanned renewal counts for refers to that, and not to the other's doubt" {
  scans = [
    from("main", 1, out("ann", 1)),
    from("main", 2, back(5)),
    from("main", 3, out("ann", 9)),
    from("van", 1, renew("ann", 4, 10)),
    from("van", 2, renew("ann", 4, 10)),
  ]
  text = of_scans("main", 20 * 1440, scans)
  expect text.contains("Dispute 2, about dune\n  This renewal was scanned more than once")
  expect text.lines().filter_map(line => line.cut_text("see ").1)
    == ["disputes 1, 2", "disputes 2, 3"]
}

// A settlement of all the scans of one copy, but for a few. It's made among the drawn steps.
data DrawnSettlement { is_of_emma: Bool, skipped: List<u8>, at: EarlyMinute }
type EarlyMinute = Int where 0 <= it <= 3

fn settlement_of(drawn: DrawnSettlement, number: Size, scans: [Scan]) -> Record? {
  own = scans.filter(scan => (scan.barcode == "emma") == drawn.is_of_emma)
  named = own
    .filter(scan => not drawn.skipped.first_items(3).any(at => own[Int(at) % own.size] == scan))
    .map(scan => scan.id())
  if named.is_empty() { return none }
  Record { desk: "main", number, at: drawn.at, deed: :settlement(named) }
}

test "settling changes no loan, and leaves out just the settled disputes and their references" (
  drawn: List<DrawnScanAndRescans>,
  steps: List<DrawnStep>,
  settling: List<DrawnSettlement>,
) {
  unsettled = records_of(scans_with_rescans(drawn.first_items(10)), steps.first_items(6))
  scans = scans_in(unsettled)
  var all = copy unsettled
  for settlement in settling.first_items(3) {
    if settlement_of(settlement, all.size + 1, scans) is some(record) { all.push(record) }
  }

  before = read_report(text_of("main", 120 * 1440, unsettled))
  corrections = Corrections(scans, corrections_in(unsettled))
  shown = before.disputes.filter(dispute => {
    listed = scans.filter(scan => dispute.contains("\n    {scan.id().label()} "))
    not settlements_in(all).any(settlement => listed.all(scan => {
      is_undone = corrections.last_for(scan.id()) is some(last) and last.stamp > settlement.stamp
      settlement.named.has(scan.id()) and not is_undone
    }))
  })

  text = text_of("main", 120 * 1440, all)
  after = read_report(text)
  expect after.disputes == shown
  expect after.totals == before.totals
  expect after.rows == before.rows.map(row => PrintedRow {
    ..row,
    disputes: row.disputes.filter(dispute => shown.has(dispute)),
  })

  hidden = before.disputes.size - shown.size
  expect text.count(" not shown.") == min(hidden, 1)
  expect hidden == 0 or text.contains("\n\n{hidden} settled dispute")
}
