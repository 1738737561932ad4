import ./draws { DrawnScanAndRescans, scans_with_rescans }

test "each day after the due date is overdue, unless another scan could have ended the loan" (
  drawn: List<DrawnScanAndRescans>,
  today: u8,
) {
  for book in ledger.books_of(scans_with_rescans(drawn.first_items(10)), today) {
    for entry in list(book.entries, today) {
      checkout = entry.loan.checkout
      could_have_ended = book.scans.any(scan => {
        scan != checkout and scan.is_handover() and scan.bounds.latest >= checkout.bounds.earliest
      })

      expect entry.overdue_days == if could_have_ended { 0 } else { today - entry.due }
    }
  }
}
