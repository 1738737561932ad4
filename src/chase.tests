import ./draws { DrawnScanAndRescans, DrawnStep, days_per_slot, records_of, scans_with_rescans }
import ./printed { read_report }
import ./report
import ./samples { from, out, record_of }

test "each day after the due date is overdue, unless another scan could have ended the loan" (
  drawn: List<DrawnScanAndRescans>,
  today: u8,
) {
  for book in ledger.books_of(scans_with_rescans(drawn.first_items(10)), today) {
    for entry in list(book.entries, today) {
      checkout = entry.loan.checkout
      could_have_ended = book.scans.any(scan => {
        scan != checkout and scan.is_handover() and scan.bounds.latest >= checkout.bounds.earliest
      })

      expect entry.overdue_days == if could_have_ended { 0 } else { today - entry.due }
    }
  }
}

test "a chase list has just the full report's open loans that are past their due dates" (
  drawn: List<DrawnScanAndRescans>,
  steps: List<DrawnStep>,
) {
  records = records_of(scans_with_rescans(drawn.first_items(10)), steps.first_items(6))

  // Each slot's due date, and the day after it.
  for slot in 0..=9 {
    for today in [slot * days_per_slot + 21, slot * days_per_slot + 22] {
      full = report.text_of("main", today * 1440, records)
      late = read_report(full).rows
        .map(row => row.loan)
        .filter(row => row.is_open and row.due < format_day(today))
        .sorted_by(row => (row.cardholder[..], row.due[..], row.barcode[..]))
      lines = text_of("main", today * 1440, records).lines().map(line => copy line)
      expect lines[..2] == [full.lines()[0], ""]
      if late.is_empty() {
        expect lines[2..] == ["Nothing to chase."]
        continue
      }

      expect lines[2..].map(line => line.words().list().join(" "))
        == late.map(row => {
          noun = if row.overdue_days == "1" { "day" } else { "days" }
          "{row.cardholder} {row.barcode} due {row.due} {row.overdue_days} overdue {noun}"
        }) + ["", if late.size == 1 { "1 copy to chase." } else { "{late.size} copies to chase." }]
    }
  }
}

test "a loan that's due after the calendar's end isn't chased" {
  last_day = 3_652_424
  scans = [from("main", 1, out("ann", last_day - 20))]
  expect text_of("main", last_day * 1440, scans.map(record_of)).ends_with("Nothing to chase.\n")
}

test "a chase list lines up wide names, and counts as the full report does" {
  scans = [
    from("main", 1, out("李明", 1)),
    from("main", 2, Scan { ..out("Zoë", 1), barcode: "émile" }),
  ]
  expect text_of("main", 1022 * 1440, scans.map(record_of)).lines()[2..4] == [
    "Zoë   émile  due 0000-01-23  1,000 overdue days",
    "李明  dune   due 0000-01-23  1,000 overdue days",
  ]
}
