// Why each copy's book has the same entries when its rescans are left out.
part of ledger

proof fn has_book_without_rescans(book: Book, others: [Book], scans: [Scan], today: Day) {
  require lending.is_book_of(book, lending.of_copy(scans, book.barcode), today)
  require is_made_from(book, lending.of_copy(scans, book.barcode), today)
  require are_books_of(others, lending.that_count(scans), today)
  claim any other in others {
    other.barcode == book.barcode and other.entries == book.entries
  }

  own = lending.of_copy(scans, book.barcode)
  filter_twice(
    scans,
    scan => not rescans.is_rescan(scan, lending.of_copy(scans, scan.barcode)),
    scan => scan.barcode == book.barcode,
    scan => scan.barcode == book.barcode and not rescans.is_rescan(scan, own),
  )
  filter_twice(
    scans,
    scan => scan.barcode == book.barcode,
    scan => not rescans.is_rescan(scan, own),
    scan => scan.barcode == book.barcode and not rescans.is_rescan(scan, own),
  )
  first = own.min_by(scan => scan.number) else return
  prove without_rescans(own).has(first)
  other = others.first_where(other => other.barcode == book.barcode) else return
  has_same_entries(book, other, own, today)
}

proof fn has_same_entries(book: Book, other: Book, scans: [Scan], today: Day) {
  require book.barcode == other.barcode
  require is_made_from(book, scans, today), is_made_from(other, without_rescans(scans), today)
  claim other.entries == book.entries

  prove every first: List<Scan> {
    if is_permutation(first, scans) and gives(first, book, today) { other.entries == book.entries }
  } by {
    prove every second: List<Scan> {
      if is_permutation(second, without_rescans(scans)) and gives(second, other, today) {
        other.entries == book.entries
      }
    } by {
      rescans.order_is_ignored(first, scans)
      rescans.none_are_left(first)
      rescans.desk_order_is_unique(without_rescans(first), second)
    }
  }
}
