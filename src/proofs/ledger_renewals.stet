// Why a renewal reopens no loan, first in one entry, then in one copy's book and then in the
// ledger.
part of ledger

import /src/scans { are_distinct }

proof fn entry_ignores_late_renewal(
  loan: Loan,
  before: [Scan],
  after: [Scan],
  renewal: Scan,
  today: Day,
) {
  require lending.is_too_late(renewal, loan)
  require rescans.differ_by_renewals(before, after, renewal.bounds)
  require are_distinct(before), are_distinct(after)
  require history.ends_properly(loan, before),
    before.has(loan.checkout),
    loan.checkout.action is :checkout(_)
  claim entry_of(loan, after, today) == entry_of(loan, before, today)

  ending = loan.ending else return
  filter_same(
    after,
    scan => lending.renews(scan, loan, after),
    scan => lending.renews(scan, loan, before),
  )
  filters.agree_on_fewer(
    before,
    after,
    scan => not rescans.is_renewal_at(scan, renewal.bounds),
    scan => lending.renews(scan, loan, before),
  )
  prove renewals_of(loan, after) == renewals_of(loan, before)
  was = before.find(loan.checkout) else return
  now = after.find(loan.checkout) else return
  overdue.ignores_late_renewals(before, after, was, now, ending, today)
}

// A renewal changes no loan's beginning or ending, even if it comes between a checkout and a
// rescan.
proof fn book_keeps_loans(
  barcode: Str,
  before: [Scan],
  after: [Scan],
  renewal: Scan,
  at: Size,
  today: Day,
) {
  require rescans.is_in_desk_order(before), rescans.is_in_desk_order(after)
  require renewal.action is :renewal(_)
  require at <= before.size and after == before[..at] + [renewal] + before[at..]
  claim book_of(barcode, after, today).entries.map(entry => entry.loan)
    == book_of(barcode, before, today).entries.map(entry => entry.loan)

  rescans.renewal_changes_no_other(before, after, renewal, at)
  filters.agree_on_fewer(
    without_rescans(before),
    without_rescans(after),
    scan => not rescans.is_renewal_at(scan, renewal.bounds),
    scan => scan.is_handover(),
  )

  // So both have the same checkouts and returns, and nothing else decides the loans.
  history.renewals_reopen_nothing(without_rescans(before), without_rescans(after))
}

// A renewal that was surely made after a loan ended changes nothing in that loan's entry.
proof fn book_ignores_late_renewal(
  barcode: Str,
  before: [Scan],
  after: [Scan],
  renewal: Scan,
  at: Size,
  today: Day,
) {
  require rescans.is_in_desk_order(before), rescans.is_in_desk_order(after)
  require renewal.action is :renewal(_)
  require at <= before.size and after == before[..at] + [renewal] + before[at..]
  require book_of(barcode, before, today) returns _, book_of(barcode, after, today) returns _
  claim every index, entry in book_of(barcode, before, today).entries {
    if lending.is_too_late(renewal, entry.loan) {
      book_of(barcode, after, today).entries.get(index) == entry
    }
  }

  book_keeps_loans(barcode, before, after, renewal, at, today)
  rescans.renewal_changes_no_other(before, after, renewal, at)
  rescans.none_are_left(before)
  rescans.none_is_twice(without_rescans(before))
  rescans.none_are_left(after)
  rescans.none_is_twice(without_rescans(after))
  was = book_of(barcode, before, today).entries
  now = book_of(barcode, after, today).entries
  prove every index, entry in was {
    if lending.is_too_late(renewal, entry.loan) { now.get(index) == entry }
  } by {
    prove now[index].loan == entry.loan
    prove history.ends_properly(entry.loan, without_rescans(before))
    prove without_rescans(before).has(entry.loan.checkout)
      and entry.loan.checkout.action is :checkout(_)
    prove now[index] == entry_of(entry.loan, without_rescans(after), today)
    entry_ignores_late_renewal(
      entry.loan,
      without_rescans(before),
      without_rescans(after),
      renewal,
      today,
    )
  }
}

proof fn listed_book_survives(
  book: Book,
  other: Book,
  before: [Scan],
  after: [Scan],
  renewal: Scan,
  today: Day,
) {
  require renewal.action is :renewal(_), is_permutation(after, before + [renewal])
  require book.barcode == other.barcode, gives(before, book, today), gives(after, other, today)
  claim lending.survives(book, other, renewal)

  at = after.find(renewal) else return
  rescans.adds_just_one(before, after, at)
  book_keeps_loans(book.barcode, before, after, renewal, at, today)
  book_ignores_late_renewal(book.barcode, before, after, renewal, at, today)
}

proof fn book_survives(
  book: Book,
  other: Book,
  before: [Scan],
  after: [Scan],
  renewal: Scan,
  today: Day,
) {
  require renewal.action is :renewal(_), is_permutation(after, before + [renewal])
  require book.barcode == other.barcode,
    is_made_from(book, before, today),
    is_made_from(other, after, today)
  claim lending.survives(book, other, renewal)

  prove every first: List<Scan> {
    if is_permutation(first, before) and gives(first, book, today) {
      lending.survives(book, other, renewal)
    }
  } by {
    prove every second: List<Scan> {
      if is_permutation(second, after) and gives(second, other, today) {
        lending.survives(book, other, renewal)
      }
    } by {
      listed_book_survives(book, other, first, second, renewal, today)
    }
  }
}

proof fn has_book_with_renewal(
  book: Book,
  others: [Book],
  before: [Scan],
  after: [Scan],
  renewal: Scan,
  today: Day,
) {
  require renewal.action is :renewal(_), is_permutation(after, before + [renewal])
  require lending.is_book_of(book, lending.of_copy(before, book.barcode), today)
  require is_made_from(book, lending.of_copy(before, book.barcode), today)
  require are_books_of(others, after, today)
  claim any other in others { lending.survives(book, other, renewal) }

  other = others.first_where(other => other.barcode == book.barcode) else return
  was = lending.of_copy(before, book.barcode)
  now = lending.of_copy(after, book.barcode)
  if renewal.barcode == book.barcode {
    book_survives(book, other, was, now, renewal, today)
  } else {
    is_the_only_book(book, other, was, now, today)
  }
}
