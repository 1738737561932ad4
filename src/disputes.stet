// Finds the places where a copy's scans don't tell one plain story.
import ./calendar { Day, day_of }
import ./history { Loan }
import ./ledger { Book, Entry }
import ./order
import ./overdue
import ./rescans { Rescan }
import ./scans { Scan }

pub type Dispute =
  | rescanned(List<Scan>)      // A scan and all its rescans, by number.
  | unclear_order(List<Scan>)  // Handovers whose bounds overlap, in the order that was chosen.
  | missing_return(checkout: Scan, next_checkout: Scan)
  | stray_return(Scan)  // No loan was open.
  | telling_return(Scan)  // No loan was open, but it bears on how one is counted.
  | doubtful_renewal(checkout: Scan, renewal: Scan)  // It counted, but may be outside the loan.
  | late_renewal(checkout: Scan, endings: List<Scan>, renewal: Scan)
  | stray_renewal(Scan)  // Its cardholder hadn't borrowed the copy.
  | waived_days(checkout: Scan, earlier_ending: Scan, days: Int)  // Another order is kinder.

// The scans that a dispute is about.
pub fn Dispute.scans(self) -> List<Scan> {
  match self {
    :rescanned(scans) | :unclear_order(scans) => scans
    :stray_return(scan) | :telling_return(scan) | :stray_renewal(scan) => [scan]
    :missing_return(first, second)
      | :doubtful_renewal(first, second)
      | :waived_days(first, second, _) => [first, second]
    :late_renewal(checkout, endings, renewal) => [checkout] + endings + [renewal]
  }
}

// Returns the disputes in order of their earliest scans. In a tie, a rescanned scan goes first.
pub fn find(book: Book, today: Day) -> List<Dispute> {
  waived = book.entries.filter_map(entry => waived_days(entry, book.scans, today))
  disputes = rescanned_scans(book.rescans)
    + unclear_orders(book.handovers)
    + unpaired_handovers(book.handovers, telling_scans(book, waived))
    + book.entries.flat_map(entry => doubtful_renewals(entry))
    + unused_renewals(book)
    + waived
  disputes.sorted_by(
    dispute => dispute.scans().map(scan => scan.bounds.earliest).min()
      else panic("a dispute has scans")
  )
}

fn rescanned_scans(rescans: [Rescan]) -> List<Dispute> {
  rescans
    .sorted_by(rescan => rescan.original.desk_order())
    .chunks_by(rescan => rescan.original.desk_order())
    .map(same => Dispute.rescanned([same[0].original] + same.map(rescan => rescan.scan)))
}

fn unclear_orders(handovers: [Scan]) -> List<Dispute> {
  var disputes = List<Dispute>(), start = 0
  while start < handovers.size {
    group = order.first_group(handovers[start..])
    if group.size > 1 { disputes.push(:unclear_order(copy group)) }
    start += group.size
  }

  disputes
}

fn unpaired_handovers(handovers: [Scan], telling: Set<Scan>) -> List<Dispute> {
  var disputes = List<Dispute>()
  for at, scan in handovers {
    is_on_loan = at > 0 and handovers[at - 1].is_checkout()
    if is_on_loan and scan.is_checkout() { disputes.push(:missing_return(handovers[at - 1], scan)) }
    if not is_on_loan and not scan.is_checkout() {
      disputes.push(if telling.has(scan) { :telling_return(scan) } else { :stray_return(scan) })
    }
  }

  disputes
}

// The scans that matter even if they close no loan: they waive days, limit how long a loan lasted,
// or keep a checkout or a return from being a rescan.
fn telling_scans(book: Book, waived: [Dispute]) -> Set<Scan> {
  var telling = Set.of(waived.flat_map(dispute => dispute.scans()))
  telling.extend(book.entries.filter_map(entry => sooner_limit(entry.loan, book.handovers)))

  by_desk = book.scans.filter(scan => scan.is_handover())
  for at in 2..by_desk.size {
    if rescans.reads_the_same(by_desk[at - 2], by_desk[at]) { telling.add(by_desk[at - 1]) }
  }

  telling
}

fn doubtful_renewals(entry: Entry) -> List<Dispute> {
  checkout = entry.loan.checkout
  entry.renewals
    .filter(renewal => {
      may_be_late = entry.loan.ending is some(ending) and not renewal.is_surely_before(ending)
      may_be_late or not checkout.is_surely_before(renewal)
    })
    .map(renewal => Dispute.doubtful_renewal(checkout, renewal))
}

fn unused_renewals(book: Book) -> List<Dispute> {
  var disputes = List<Dispute>()
  used = Set.of(book.entries.flat_map(entry => entry.renewals))
  for renewal in book.scans {
    if renewal.is_handover() or used.has(renewal) { continue }
    last_loan = book.entries.last_where(entry => {
      renewal.is_renewal_of(entry.loan.checkout)
        and not renewal.is_surely_before(entry.loan.checkout)
    })

    if last_loan is some(entry) {
      endings = endings_before(renewal, entry.loan, book.handovers)
      disputes.push(:late_renewal(entry.loan.checkout, endings, renewal))
    } else {
      disputes.push(:stray_renewal(renewal))
    }
  }

  disputes
}

// The loan's ending, and if that alone leaves room for the renewal, the scan that doesn't.
fn endings_before(renewal: Scan, loan: Loan, handovers: [Scan]) -> List<Scan> {
  ending = loan.ending else panic("an open loan takes any renewal since its checkout")
  if ending.is_surely_before(renewal) { return [ending] }

  [ending, sooner_limit(loan, handovers) else panic("only a sure ending makes a renewal late")]
}

// The scan by which the loan was surely over, if that's sooner than by the ending that's shown.
fn sooner_limit(loan: Loan, handovers: [Scan]) -> Scan? {
  limit = try overdue.surely_ended_by(handovers, loan.checkout)
  if (try loan.ending).bounds.latest <= limit { return none }

  handovers.first_where(
    scan => loan.checkout.is_surely_before(scan) and scan.bounds.latest == limit
  )
}

// Explains an entry whose overdue days are fewer than its own dates would make them. A missing
// return is a dispute already, and has no date.
fn waived_days(entry: Entry, scans: [Scan], today: Day) -> Dispute? {
  if entry.loan.ending is some(ending) and ending.is_checkout() { return none }

  checkout = entry.loan.checkout
  shown_end = min(today, entry.loan.ending.map(ending => day_of(ending.bounds.earliest)) else today)
  days = shown_end - entry.due - entry.overdue_days
  if days <= 0 { return none }

  :waived_days(checkout, kindest_ending(scans, checkout), days)
}

fn kindest_ending(scans: [Scan], checkout: Scan) -> Scan {
  checkout_at = scans.find(checkout) else panic("a loan begins with one of the copy's scans")
  if overdue.possible_next_checkout(scans, checkout_at) is some(at) { return scans[at] }

  returns = scans.filter(scan => scan.action is :checkin and not scan.is_surely_before(checkout))
  returns.min_by(scan => scan.bounds.earliest) else panic("only another ending waives days")
}
