// Why a chase list charges nobody too much.
part of chase

import /src/scans { Scan }

proof fn none_is_overcharged(books: [Book], scans: [Scan], today: Int) {
  require lending.is_ledger_of(books, scans, today)
  claim every entry in books.flat_map(book => book.entries) {
    not lending.is_overcharged(entry, today)
  }
}
