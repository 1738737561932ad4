// Every copy's loans with their due dates and overdue days. Nothing here is stored: a desk works it
// out afresh from its scans, so a scan that arrives late corrects whatever it bears on.
import ./calendar { Day }
import ./history { Loan }
import ./lending
import ./overdue
import ./rescans { Rescan, without_rescans }
import ./scans { Scan }

part proofs/ledger

pub data Entry { loan: Loan, renewals: List<Scan>, due: Int, overdue_days: Size }

// One copy. Its handovers and entries are in the order that they're taken to have happened.
pub data Book {
  barcode: Text,
  scans: List<Scan>,      // All but the rescans.
  rescans: List<Rescan>,  // By desk and number.
  handovers: List<Scan>,
  entries: List<Entry>,
}

// Returns the books in order of barcode.
pub fn books_of(scans: [Scan], today: Day) -> List<Book> {
  sorted = scans.sorted_by(scan => (scan.barcode[..], scan.desk[..], scan.number))
  sorted.chunks_by(scan => scan.barcode[..]).map(same => book_of(same[0].barcode, same, today))
}

fn book_of(barcode: Str, scans: [Scan], today: Day) -> Book {
  require rescans.is_in_desk_order(scans)

  // With rescans set aside, each checkout begins exactly one loan.
  claim is_permutation(
    result.entries.map(entry => entry.loan.checkout),
    without_rescans(scans).filter(scan => scan.is_checkout()),
  )
  claim result.entries.map(entry => entry.loan) == history.rebuild(without_rescans(scans)).loans
  claim every entry in result.entries { lending.is_right(entry, without_rescans(scans), today) }
  claim every entry in result.entries { not lending.is_overcharged(entry, today) }
  claim every entry in result.entries {
    entry == entry_of(entry.loan, without_rescans(scans), today)
  }

  (counted, repeated) = rescans.set_aside(scans)
  proof rescans.none_are_left(scans)
  proof rescans.none_is_twice(counted)
  rebuilt = history.rebuild(counted)
  entries = rebuilt.loans.map(loan => entry_of(loan, counted, today))
  prove entries.map(entry => entry.loan) == rebuilt.loans
  prove entries.map(entry => entry.loan.checkout) == rebuilt.loans.map(loan => loan.checkout)
  Book { barcode, scans: counted, rescans: repeated, handovers: rebuilt.handovers, entries }
}

fn entry_of(loan: Loan, scans: [Scan], today: Day) -> Entry {
  claim result.loan == loan and lending.is_right(result, scans, today)
  claim if history.ends_properly(loan, scans) { not lending.is_overcharged(result, today) }

  checkout_at = scans.find(loan.checkout) else panic("a loan begins with one of the copy's scans")
  renewals = renewals_of(loan, scans)
  Entry {
    loan,
    renewals,
    due: overdue.last_possible_due(loan.checkout, renewals),
    overdue_days: overdue.fewest_days(scans, checkout_at, today),
  }
}

fn renewals_of(loan: Loan, scans: [Scan]) -> List<Scan> {
  claim result == scans.filter(scan => lending.renews(scan, loan, scans))

  proof filter_twice(
    scans,
    scan => overdue.could_renew(scans, loan.checkout, scan),
    scan => not lending.is_too_late(scan, loan),
    scan => lending.renews(scan, loan, scans),
  )
  overdue.possible_renewals(scans, loan.checkout)
    .filter(renewal => not (loan.ending is some(ending) and ending.is_surely_before(renewal)))
}

// However many rescans there are, the loans, due dates and overdue days are as if there were none.
pub proof fn rescans_change_no_loan(barcode: Str, scans: [Scan], today: Day) {
  require rescans.is_in_desk_order(scans)
  claim book_of(barcode, scans, today).entries
    == book_of(barcode, without_rescans(scans), today).entries

  rescans.none_are_left(scans)
}

// A renewal changes no loan's beginning or ending, even if it comes between a checkout and a
// rescan.
pub proof fn renewal_reopens_nothing(
  barcode: Str,
  before: [Scan],
  after: [Scan],
  renewal: Scan,
  at: Size,
  today: Day,
) {
  require rescans.is_in_desk_order(before), rescans.is_in_desk_order(after)
  require renewal.action is :renewal(_)
  require at <= before.size and after == before[..at] + [renewal] + before[at..]
  claim book_of(barcode, after, today).entries.map(entry => entry.loan)
    == book_of(barcode, before, today).entries.map(entry => entry.loan)

  rescans.renewal_changes_none(before, after, renewal, at)
  place = before[..at].filter(scan => not rescans.is_rescan(scan, before)).size
  history.renewal_reopens_nothing(without_rescans(before), without_rescans(after), renewal, place)
}

// A renewal that was surely made after a loan ended changes nothing in that loan's entry.
pub proof fn late_renewal_changes_nothing(
  barcode: Str,
  before: [Scan],
  after: [Scan],
  renewal: Scan,
  at: Size,
  today: Day,
) {
  require rescans.is_in_desk_order(before), rescans.is_in_desk_order(after)
  require renewal.action is :renewal(_)
  require at <= before.size and after == before[..at] + [renewal] + before[at..]
  claim every index, entry in book_of(barcode, before, today).entries {
    if lending.is_too_late(renewal, entry.loan) {
      book_of(barcode, after, today).entries.get(index) == entry
    }
  }

  renewal_reopens_nothing(barcode, before, after, renewal, at, today)
  rescans.renewal_changes_none(before, after, renewal, at)
  rescans.none_are_left(before)
  rescans.none_is_twice(without_rescans(before))
  place = before[..at].filter(scan => not rescans.is_rescan(scan, before)).size
  was = book_of(barcode, before, today).entries
  now = book_of(barcode, after, today).entries
  prove every index, entry in was {
    if lending.is_too_late(renewal, entry.loan) { now.get(index) == entry }
  } by {
    prove now[index].loan == entry.loan
    entry_ignores_late_renewal(
      entry.loan,
      without_rescans(before),
      without_rescans(after),
      renewal,
      place,
      today,
    )
  }
}
