// Works out what a full report shows, from the records that a desk has.
import ./calendar { Day }
import ./correcting
import ./corrections { Corrections }
import ./disputes { Dispute }
import ./ledger { Book, Entry }
import ./lending
import ./records { Record, are_distinct, settlements_in }
import ./settlements { Settlements }

pub data Findings {
  entries: List<Entry>,
  disputes: List<Dispute>,  // Those that aren't settled, by copy.
  settled_count: Int,
  corrections: Corrections,
}

pub fn of(records: [Record], today: Day) -> Findings {
  proved require are_distinct(records)
  claim any books: List<Book> {
    lending.is_ledger_of(books, correcting.corrected_in(records), today)
      and result.entries == books.flat_map(book => book.entries)
  }

  (corrected, applied) = corrections.apply_all(records)
  books = ledger.books_of(corrected, today)
  settlements = Settlements(settlements_in(records))
  var disputed = books.flat_map(book => disputes.find(book, today))
  found_count = disputed.size
  disputed.retain(dispute => not settlements.is_settled(dispute.scans(), applied))
  Findings {
    entries: books.flat_map(book => book.entries),
    settled_count: found_count - disputed.size,
    disputes: disputed,
    corrections: applied,
  }
}
