// Chooses the loans that staff send reminders for.
import ./calendar { Day }
import ./ledger { Entry }
import ./lending { borrower_of }

// Returns them by cardholder, then due date, then copy.
pub fn list(entries: [Entry], today: Day) -> List<Entry> {
  claim is_list_of(result, entries, today)

  entries
    .filter(entry => entry.loan.is_open() and entry.due < today)
    .sorted_by(entry => (entry.loan.cardholder(), entry.due, entry.loan.checkout.barcode[..]))
}

// Whether these are just the loans that are open and were due before today, each once and in order.
pub spec fn is_list_of(chased: [Entry], entries: [Entry], today: Int) -> Bool {
  is_permutation(chased, entries.filter(entry => entry.loan.ending is none and entry.due < today))
    and chased.sorted((a, b) => {
      (borrower_of(a), a.due, a.loan.checkout.barcode[..])
        < (borrower_of(b), b.due, b.loan.checkout.barcode[..])
    })
}
