// A chase list: the loans that staff send reminders for, and how they're worded.
import unicode
import ./calendar { Day, Minute, day_of, format_day }
import ./correcting
import ./corrections
import ./ledger { Book, Entry }
import ./lending { borrower_of }
import ./records { Record, are_distinct }
import ./wording { heading, overdue_days }

part proofs/chase

pub fn text_of(viewer: Str, at: Minute, records: [Record]) -> Text {
  proved require are_distinct(records)

  heading(viewer, at, records) + table_of(loans_to_chase(records, at))
}

fn loans_to_chase(records: [Record], at: Minute) -> List<Entry> {
  proved require are_distinct(records)
  claim any books: List<Book> {
    lending.is_ledger_of(books, correcting.corrected_in(records), at / 1440)
      and is_list_of(result, books.flat_map(book => book.entries), at / 1440)
  }

  // Nobody is chased for a loan that has ended or isn't past due, or for a day that isn't late.
  claim every entry in result {
    entry.loan.ending is none
      and entry.due < at / 1440
      and entry.overdue_days <= at / 1440 - entry.due
  }

  spec corrected = correcting.corrected_in(records)
  open = ledger.open_entries(corrections.apply_all(records).0, day_of(at))
  chased = list(open, day_of(at))
  prove every books: List<Book> {
    if lending.is_ledger_of(books, corrected, day_of(at)) and open == ledger.open_in(books) {
      is_list_of(chased, books.flat_map(book => book.entries), day_of(at))
        and every entry in chased { not lending.is_overcharged(entry, day_of(at)) }
    }
  } by {
    none_is_overcharged(books, corrected, day_of(at))
  }

  chased
}

// Returns them by cardholder, then due date, then copy.
fn list(entries: [Entry], today: Day) -> List<Entry> {
  claim is_list_of(result, entries, today)

  entries
    .filter(entry => entry.loan.is_open() and entry.due < today)
    .sorted_by(entry => (entry.loan.cardholder(), entry.due, entry.loan.checkout.barcode[..]))
}

// Whether these are just the loans that are open and were due before today, each once and in order.
spec fn is_list_of(chased: [Entry], entries: [Entry], today: Int) -> Bool {
  is_permutation(chased, entries.filter(entry => entry.loan.ending is none and entry.due < today))
    and chased.sorted((a, b) => {
      (borrower_of(a), a.due, a.loan.checkout.barcode[..])
        < (borrower_of(b), b.due, b.loan.checkout.barcode[..])
    })
}

fn table_of(chased: [Entry]) -> Text {
  if chased.is_empty() { return "\nNothing to chase.\n" }

  rows = unicode.format_table(chased.map(entry => row_of(entry)), [])
  "\n{rows}\n{chased.size.with_noun("copy", "copies")} to chase.\n"
}

// The overdue days are the ledger's. They're fewer than the days since the due date if the loan
// could have ended sooner in another order.
fn row_of(entry: Entry) -> List<Text> {
  [
    entry.loan.cardholder(),
    entry.loan.checkout.barcode,
    "due {format_day(entry.due)}",
    overdue_days(entry.overdue_days),
  ]
}
