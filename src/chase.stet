// Chooses the loans that staff send reminders for.
import ./calendar { Day }
import ./ledger { Entry }

// Returns them by cardholder, then due date, then copy.
pub fn list(entries: [Entry], today: Day) -> List<Entry> {
  entries
    .filter(entry => entry.loan.is_open() and entry.due < today)
    .sorted_by(entry => (entry.loan.cardholder(), entry.due, entry.loan.checkout.barcode[..]))
}
