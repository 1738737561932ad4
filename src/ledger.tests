import random
import ./draws { DrawnScan, DrawnScanAndRescans, scans_made_once, scans_of, scans_with_rescans }
import ./samples { back, out, renew, scattered }

// Each loan's due day, overdue days and number of renewals, on day 100.
fn summary(scans: [Scan]) -> List<(Int, Int, Int)> {
  entries = books_of(scattered(scans), 100).flat_map(book => book.entries)
  entries.map(entry => (entry.due, Int(entry.overdue_days), Int(entry.renewals.size)))
}

test "overdue days are recalculated as scans arrive" {
  expect summary([out("ann", 1)]) == [(22, 78, 0)]
  expect summary([out("ann", 1), out("bo", 90)]) == [(22, 0, 0), (111, 0, 0)]
  expect summary([out("ann", 1), out("bo", 90), back(40)]) == [(22, 18, 0), (111, 0, 0)]
  expect summary([out("ann", 1), out("bo", 90), back(40), renew("ann", 15)])
    == [(36, 4, 1), (111, 0, 0)]
}

test "a renewal after the return changes nothing" {
  expect summary([out("ann", 1), back(30), renew("ann", 31)]) == [(22, 8, 0)]
  expect summary([out("ann", 1, 3), back(2), renew("ann", 31)]) == [(24, 0, 0)]
}

test "a renewal extends only the loan that it falls in" {
  expect summary([out("ann", 1), back(30), out("ann", 40), renew("ann", 50)])
    == [(22, 8, 0), (71, 29, 1)]
}

test "one copy's scans don't touch another's loan" {
  other = Scan { ..back(5), barcode: "alice" }
  books = books_of(scattered([out("ann", 1), other, back(30), out("bo", 31)]), 100)
  expect books.map(book => (book.barcode, book.entries.size)) == [("alice", 0), ("dune", 2)]
  expect books[1].entries[0].overdue_days == 8
}

test "the ledger doesn't depend on how the scans arrived" (drawn: List<DrawnScan>, seed: u32) {
  var scans = scans_of(drawn), rng = random.new(seed)
  for edit scan in scans { scan.barcode = "copy{rng.below(2)}" }
  expected = books_of(scans, 120)
  rng.shuffle(edit scans)
  expect books_of(scans, 120) == expected
}

// Every copy's entries on day 120, without their scans' numbers.
fn unnumbered_entries(scans: [Scan]) -> List<Entry> {
  var entries = books_of(scans, 120).flat_map(book => book.entries)
  for edit entry in entries {
    entry.loan.checkout.number = 0
    if edit entry.loan.ending is some(ending) { ending.number = 0 }
    for edit renewal in entry.renewals { renewal.number = 0 }
  }

  entries
}

test "rescans change nobody's loans, due dates or overdue days" (drawn: List<DrawnScanAndRescans>) {
  expect unnumbered_entries(scans_with_rescans(drawn)) == unnumbered_entries(scans_made_once(drawn))
}
