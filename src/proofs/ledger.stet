// Why each copy's book depends only on which scans of that copy there are.
part of ledger

import ./filters { filter_twice }

// Whether `book_of` gives this book for these scans, once they're sorted by desk and number.
spec fn is_made_from(book: Book, scans: [Scan], today: Day) -> Bool {
  opaque

  any listed: List<Scan> { is_permutation(listed, scans) and gives(listed, book, today) }
}

// Whether `book_of` returns this book for these scans, as they're listed.
spec fn gives(listed: [Scan], book: Book, today: Day) -> Bool {
  opaque

  rescans.is_in_desk_order(listed)
    and book_of(book.barcode, listed, today) returns _
    and book_of(book.barcode, listed, today) == book
}

proof fn book_ignores_order(book: Book, listed: [Scan], scans: [Scan], today: Day) {
  require is_permutation(listed, scans),
    gives(listed, book, today),
    lending.is_book_of(book, listed, today)
  claim lending.is_book_of(book, scans, today) and is_made_from(book, scans, today)

  rescans.order_is_ignored(listed, scans)
}

// What `books_of` claims.
spec fn are_books_of(books: [Book], scans: [Scan], today: Day) -> Bool {
  lending.is_ledger_of(books, scans, today) and every book in books {
    is_made_from(book, lending.of_copy(scans, book.barcode), today)
  }
}

proof fn has_same_books(books: [Book], others: [Book], a: [Scan], b: [Scan], today: Day) {
  require is_permutation(a, b), are_books_of(books, a, today), are_books_of(others, b, today)
  claim every book in books { others.has(book) }

  prove every book in books { others.has(book) } by {
    prove every other in others {
      if other.barcode == book.barcode { other == book }
    } by {
      is_the_only_book(
        book,
        other,
        lending.of_copy(a, book.barcode),
        lending.of_copy(b, book.barcode),
        today,
      )
    }
  }
}

proof fn is_the_only_book(book: Book, other: Book, a: [Scan], b: [Scan], today: Day) {
  require is_permutation(a, b), book.barcode == other.barcode
  require is_made_from(book, a, today), is_made_from(other, b, today)
  claim book == other

  prove every first: List<Scan> {
    if is_permutation(first, a) and gives(first, book, today) { book == other }
  } by {
    prove every second: List<Scan> {
      if is_permutation(second, b) and gives(second, other, today) { book == other }
    } by {
      rescans.desk_order_is_unique(first, second)
    }
  }
}
