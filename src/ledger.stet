// Every copy's loans with their due dates and overdue days. Nothing here is stored: a desk works it
// out afresh from its scans, so a scan that arrives late corrects whatever it bears on.
import ./calendar { Day }
import ./history { Loan }
import ./lending
import ./overdue
import ./proofs/groups
import ./rescans { Rescan, without_rescans }
import ./scans { Scan }

part proofs/ledger, proofs/ledger_renewals, proofs/ledger_rescans

pub data Entry { loan: Loan, renewals: List<Scan>, due: Int, overdue_days: Size }

// One copy. Its handovers and entries are in the order that they're taken to have happened.
pub data Book {
  barcode: Text,
  scans: List<Scan>,      // All but the rescans, by desk and number.
  rescans: List<Rescan>,  // By desk and number.
  handovers: List<Scan>,
  entries: List<Entry>,
}

// Returns the books in order of barcode.
pub fn books_of(scans: [Scan], today: Day) -> List<Book> {
  claim lending.is_ledger_of(result, scans, today)

  // This is for the proofs below that compare two ledgers.
  claim every book in result {
    is_made_from(book, lending.of_copy(scans, book.barcode), today)
  }

  sorted = sorted_by_copy(scans)
  copies = split_by_copy(sorted)
  books = copies.map(same => book_of(same[0].barcode, same, today))
  prove every at, book in books {
    own = lending.of_copy(scans, book.barcode)
    lending.is_book_of(book, own, today) and is_made_from(book, own, today)
  } by {
    book_ignores_order(book, copies[at], lending.of_copy(scans, book.barcode), today)
  }

  books
}

// The loans that are open in that ledger. It holds one copy's book at a time, which is quicker.
pub fn open_entries(take scans: List<Scan>, today: Day) -> List<Entry> {
  claim any books: List<Book> {
    lending.is_ledger_of(books, old scans, today) and result == open_in(books)
  }

  spec given = scans
  sorted = sorted_by_copy(scans)
  copies = split_by_copy(sorted)
  var open = List<Entry>()
  spec var books = List<Book>()
  for at, same in copies {
    invariant books.size == at and open == open_in(books)
    invariant every done, book in books {
      book.barcode == copies[done][0].barcode
        and lending.is_book_of(book, lending.of_copy(given, book.barcode), today)
    }

    book = book_of(same[0].barcode, same, today)
    proof book_ignores_order(book, same, lending.of_copy(given, book.barcode), today)
    open.append(book.entries.filter(entry => entry.loan.is_open()))
    spec books.push(book)
  }

  prove lending.is_ledger_of(books, given, today)
  open
}

pub spec fn open_in(books: [Book]) -> [Entry] {
  books.flat_map(book => book.entries).filter(entry => entry.loan.ending is none)
}

fn sorted_by_copy(take scans: List<Scan>) -> List<Scan> {
  claim is_permutation(result, old scans)
  claim result.sorted((a, b) => a.barcode < b.barcode)

  scans.sort_by(scan => (scan.barcode[..], scan.desk_order()))
  scans
}

fn split_by_copy(sorted: [Scan]) -> List<[Scan]> {
  proved require sorted.sorted((a, b) => a.barcode < b.barcode)
  claim every same in result {
    same.size > 0 and same == lending.of_copy(sorted, same[0].barcode)
  }

  claim every scan in sorted {
    any same in result { same[0].barcode == scan.barcode }
  }

  claim every later, same in result {
    every earlier in 0..later { result[earlier][0].barcode < same[0].barcode }
  }

  proof groups.runs_are_groups(sorted, scan => scan.barcode[..])
  sorted.chunks_by(scan => scan.barcode[..])
}

fn book_of(barcode: Str, scans: [Scan], today: Day) -> Book {
  require rescans.is_in_desk_order(scans)
  claim result.barcode == barcode
  claim if scans.size > 0 { lending.is_book_of(result, scans, today) }
  claim result.entries.map(entry => entry.loan) == history.rebuild(without_rescans(scans)).loans
  claim every entry in result.entries {
    entry == entry_of(entry.loan, without_rescans(scans), today)
  }

  (counted, repeated) = rescans.set_aside(scans)
  proof rescans.none_are_left(scans)
  proof rescans.none_is_twice(counted)
  rebuilt = history.rebuild(counted)
  entries = rebuilt.loans.map(loan => entry_of(loan, counted, today))
  prove entries.map(entry => entry.loan) == rebuilt.loans
  prove every loan in rebuilt.loans { history.ends_properly(loan, counted) }
  Book { barcode, scans: counted, rescans: repeated, handovers: rebuilt.handovers, entries }
}

fn entry_of(loan: Loan, scans: [Scan], today: Day) -> Entry {
  claim result.loan == loan and lending.is_right(result, scans, today)
  claim if history.ends_properly(loan, scans) { not lending.is_overcharged(result, today) }

  checkout_at = scans.find(loan.checkout) else panic("a loan begins with one of the copy's scans")
  renewals = renewals_of(loan, scans)
  Entry {
    loan,
    renewals,
    due: overdue.last_possible_due(loan.checkout, renewals),
    overdue_days: overdue.fewest_days(scans, checkout_at, today),
  }
}

fn renewals_of(loan: Loan, scans: [Scan]) -> List<Scan> {
  claim result == scans.filter(scan => lending.renews(scan, loan, scans))

  proof filter_twice(
    scans,
    scan => overdue.could_renew(scans, loan.checkout, scan),
    scan => not lending.is_too_late(scan, loan),
    scan => lending.renews(scan, loan, scans),
  )
  overdue.possible_renewals(scans, loan.checkout)
    .filter(renewal => not (loan.ending is some(ending) and ending.is_surely_before(renewal)))
}

// Desks that have the same scans have the same ledger, in whatever order the scans reached them.
pub proof fn arrival_order_is_ignored(a: [Scan], b: [Scan], today: Day) {
  require is_permutation(a, b)
  claim if books_of(a, today) returns first {
    if books_of(b, today) returns second { first == second }
  }

  if books_of(a, today) returns first {
    if books_of(b, today) returns second {
      has_same_books(first, second, a, b, today)
      has_same_books(second, first, b, a, today)
      same_members_sorted(first, second, (x, y) => x.barcode < y.barcode)
    }
  }
}

// However many rescans there are, the loans, due dates and overdue days are as if there were none.
pub proof fn rescans_change_no_loan(scans: [Scan], once: [Scan], today: Day) {
  require once == lending.that_count(scans)
  claim if books_of(scans, today) returns books {
    if books_of(once, today) returns others {
      every book in books {
        any other in others {
          other.barcode == book.barcode and other.entries == book.entries
        }
      }
    }
  }

  if books_of(scans, today) returns books {
    if books_of(once, today) returns others {
      prove every book in books {
        any other in others {
          other.barcode == book.barcode and other.entries == book.entries
        }
      } by {
        has_book_without_rescans(book, others, scans, today)
      }
    }
  }
}

// A renewal changes no loan's beginning or ending, whenever it's made and whenever it arrives. If
// it was surely made after a loan ended, it changes nothing in that loan's entry.
pub proof fn renewal_reopens_nothing(before: [Scan], after: [Scan], renewal: Scan, today: Day) {
  require renewal.action is :renewal(_), is_permutation(after, before + [renewal])
  claim if books_of(before, today) returns books {
    if books_of(after, today) returns others {
      every book in books {
        any other in others { lending.survives(book, other, renewal) }
      }
    }
  }

  if books_of(before, today) returns books {
    if books_of(after, today) returns others {
      prove every book in books {
        any other in others { lending.survives(book, other, renewal) }
      } by {
        has_book_with_renewal(book, others, before, after, renewal, today)
      }
    }
  }
}
