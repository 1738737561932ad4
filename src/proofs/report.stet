// Why a report has each cardholder's totals.
part of report

proof fn totals_ignore_order(text: [u8], entries: [Entry], sorted: [Entry]) {
  require is_permutation(sorted, entries), shows_totals(text, sorted)
  claim shows_totals(text, entries)

  prove every entry in entries {
    text.contains(totals_line(borrower_of(entry), loans_of(borrower_of(entry), entries)))
  } by {
    line_ignores_order(
      borrower_of(entry),
      loans_of(borrower_of(entry), sorted),
      loans_of(borrower_of(entry), entries),
    )
  }
}

proof fn line_ignores_order(cardholder: Str, a: [Entry], b: [Entry]) {
  require is_permutation(a, b)
  claim totals_line(cardholder, a) == totals_line(cardholder, b)
}
