// Why each cardholder's totals are still in the report once its parts are put together.
part of report

proof fn contains_more(text: [u8], part: [u8], line: [u8]) {
  require text.contains(part), part.contains(line)
  claim text.contains(line)

  prove every outer in 0..=text.size {
    if appears_at(text, part, outer) { text.contains(line) }
  } by {
    prove every inner in 0..=part.size {
      if appears_at(part, line, inner) { text.contains(line) }
    } by {
      prove appears_at(text, line, outer + inner)
    }
  }
}

proof fn still_shows_totals(text: [u8], part: [u8], entries: [Entry]) {
  require text.contains(part), shows_totals(part, entries)
  claim shows_totals(text, entries)

  prove every entry in entries {
    text.contains(totals_line(borrower_of(entry), loans_of(borrower_of(entry), entries)))
  } by {
    contains_more(
      text,
      part,
      totals_line(borrower_of(entry), loans_of(borrower_of(entry), entries)),
    )
  }
}

proof fn totals_ignore_order(text: [u8], entries: [Entry], sorted: [Entry]) {
  require is_permutation(sorted, entries), shows_totals(text, sorted)
  claim shows_totals(text, entries)

  prove every entry in entries {
    text.contains(totals_line(borrower_of(entry), loans_of(borrower_of(entry), entries)))
  } by {
    prove sorted.has(entry)
    line_ignores_order(
      borrower_of(entry),
      loans_of(borrower_of(entry), sorted),
      loans_of(borrower_of(entry), entries),
    )
  }
}

proof fn line_ignores_order(cardholder: Str, a: [Entry], b: [Entry]) {
  require is_permutation(a, b)
  claim totals_line(cardholder, a) == totals_line(cardholder, b)
}

proof fn join_contains_each(sections: [Text]) {
  claim every section in sections { sections.join("\n").contains(section) }

  if sections.size <= 1 {
    prove every section in sections { appears_at(sections.join("\n"), section, 0) }
    return
  }

  earlier = sections[..sections.size - 1]
  text = sections.join("\n")
  join_contains_each(earlier)
  prove appears_at(text, earlier.join("\n"), 0)
  prove appears_at(text, sections[sections.size - 1], earlier.join("\n").size + 1)
  prove every section in earlier { text.contains(section) } by {
    contains_more(text, earlier.join("\n"), section)
  }
}

proof fn still_shows_ledger(text: [u8], part: [u8], scans: [Scan], minute: Int) {
  require text.contains(part), shows_ledger(part, scans, minute)
  claim shows_ledger(text, scans, minute)

  prove every books: List<Book> {
    if shows_totals(part, books.flat_map(book => book.entries)) {
      shows_totals(text, books.flat_map(book => book.entries))
    }
  } by {
    still_shows_totals(text, part, books.flat_map(book => book.entries))
  }
}
