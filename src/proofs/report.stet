// Why each cardholder's totals are still in the report once its parts are put together.
part of report

proof fn totals_ignore_order(text: [u8], entries: [Entry], sorted: [Entry]) {
  require is_permutation(sorted, entries), shows_totals(text, sorted)
  claim shows_totals(text, entries)

  prove every entry in entries {
    text.contains(totals_line(borrower_of(entry), loans_of(borrower_of(entry), entries)))
  } by {
    line_ignores_order(
      borrower_of(entry),
      loans_of(borrower_of(entry), sorted),
      loans_of(borrower_of(entry), entries),
    )
  }
}

proof fn line_ignores_order(cardholder: Str, a: [Entry], b: [Entry]) {
  require is_permutation(a, b)
  claim totals_line(cardholder, a) == totals_line(cardholder, b)
}

proof fn join_contains_each(sections: [Text]) {
  claim every section in sections { sections.join("\n").contains(section) }

  if sections.size <= 1 { return }

  earlier = sections[..sections.size - 1]
  text = sections.join("\n")
  join_contains_each(earlier)
  prove appears_at(text, sections[sections.size - 1], earlier.join("\n").size + 1)
}

proof fn still_shows_ledger(text: [u8], part: [u8], records: [Record], minute: Int) {
  require text.contains(part), shows_ledger(part, records, minute)
  claim shows_ledger(text, records, minute)
}

proof fn keep_their_numbers(records: [Record]) {
  require are_distinct(records)
  claim scans.are_distinct(records.filter_map(record => record.scan()))
  claim correcting.have_distinct_stamps(records.filter_map(record => record.correction()))
}

proof fn none_is_overcharged(books: [Book], scans: [Scan], today: Int) {
  require lending.is_ledger_of(books, scans, today)
  claim every entry in books.flat_map(book => book.entries) {
    not lending.is_overcharged(entry, today)
  }
}
