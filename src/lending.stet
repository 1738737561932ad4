// What the lending rules say about the ledger, for its claims. Like timelines.stet, it's written
// from the rules alone, and shares no helper or constant with the code that it judges.
import ./history { Loan }
import ./ledger { Book, Entry }
import ./rescans { is_rescan, without_rescans }
import ./scans { Scan }
import ./timelines

// Whether there's just one book for each copy that was scanned, made from just that copy's scans.
pub spec fn is_ledger_of(books: [Book], scans: [Scan], today: Int) -> Bool {
  (every later, book in books {
    every earlier in 0..later { books[earlier].barcode < book.barcode }
  })
    and (every scan in scans {
      any book in books { book.barcode == scan.barcode }
    })
    and every book in books { is_book_of(book, of_copy(scans, book.barcode), today) }
}

pub spec fn of_copy(scans: [Scan], barcode: Str) -> [Scan] {
  scans.filter(scan => scan.barcode == barcode)
}

pub spec fn borrower_of(entry: Entry) -> Str {
  if entry.loan.checkout.action is :checkout(cardholder) { cardholder } else { "" }
}

// All but the rescans, among the scans of any copies.
pub spec fn that_count(scans: [Scan]) -> [Scan] {
  scans.filter(scan => not is_rescan(scan, of_copy(scans, scan.barcode)))
}

// `scans` are all of the book's copy, in any order.
pub spec fn is_book_of(book: Book, scans: [Scan], today: Int) -> Bool {
  opaque

  scans.size > 0
    and is_permutation(book.scans, without_rescans(scans))
    and is_permutation(
      book.rescans.map(rescan => rescan.scan),
      scans.filter(scan => is_rescan(scan, scans)),
    )
    and has_right_entries(book, today)
}

pub spec fn has_right_entries(book: Book, today: Int) -> Bool {
  opaque

  loans = book.entries.map(entry => entry.loan)
  history.is_order_of(book.handovers, book.scans)
    and history.are_loans_of(loans, book.handovers)
    and history.never_overlap(loans)
    and every entry in book.entries {
      history.ends_properly(entry.loan, book.scans)
        and is_right(entry, book.scans, today)
        and not is_overcharged(entry, today)
    }
}

// Whether the entry has its loan's renewals, due date and overdue days. `scans` are all of one
// copy, with no rescans.
pub spec fn is_right(entry: Entry, scans: [Scan], today: Int) -> Bool {
  opaque

  entry.renewals == scans.filter(scan => renews(scan, entry.loan, scans))
    and is_due_after_21_days(entry)
    and has_fewest_days(entry, scans, today)
}

// Whether this is a renewal by the loan's cardholder that could have come during the loan.
pub spec fn renews(scan: Scan, loan: Loan, scans: [Scan]) -> Bool {
  scan.action is :renewal(renewer)
    and loan.checkout.action is :checkout(borrower)
    and renewer == borrower
    and loan.checkout.bounds.earliest <= scan.bounds.latest
    and not is_too_late(scan, loan)
    and every other in scans { not surely_comes_between(other, loan.checkout, scan) }
}

// Whether the scan surely came after the ending that's shown for the loan.
pub spec fn is_too_late(scan: Scan, loan: Loan) -> Bool {
  loan.ending is some(ending) and ending.bounds.latest < scan.bounds.earliest
}

spec fn surely_comes_between(handover: Scan, first: Scan, last: Scan) -> Bool {
  handover.action is :checkout(_) | :checkin
    and first.bounds.latest < handover.bounds.earliest
    and handover.bounds.latest < last.bounds.earliest
}

// The 21 days count from the latest day on which the checkout or a renewal could have been made.
spec fn is_due_after_21_days(entry: Entry) -> Bool {
  starts = [entry.loan.checkout] + entry.renewals
  (every scan in starts { entry.due >= scan.bounds.latest / 1440 + 21 })
    and any scan in starts { entry.due == scan.bounds.latest / 1440 + 21 }
}

spec fn has_fewest_days(entry: Entry, scans: [Scan], today: Int) -> Bool {
  scans.find(entry.loan.checkout) is some(at)
    and timelines.is_never_too_many(scans, at, today, entry.overdue_days)
    and timelines.is_enough(scans, at, today, entry.overdue_days)
}

// The harm that a cardholder could see in their own row: a day that's charged before the due date,
// after the return or after today, or for a return that nobody scanned.
pub spec fn is_overcharged(entry: Entry, today: Int) -> Bool {
  last_charged = entry.due + entry.overdue_days
  entry.overdue_days > 0
    and (last_charged > today
      or entry.loan.ending is some(ending)
        and (ending.action is :checkout(_) or last_charged > ending.bounds.earliest / 1440))
}

// Whether a copy has the same loans after a renewal, and the same entry for each loan that had
// surely ended by then.
pub spec fn survives(before: Book, after: Book, renewal: Scan) -> Bool {
  after.barcode == before.barcode
    and after.entries.map(entry => entry.loan) == before.entries.map(entry => entry.loan)
    and every at, entry in before.entries {
      if is_too_late(renewal, entry.loan) { after.entries.get(at) == entry }
    }
}
