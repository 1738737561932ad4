// One copy's loan history, rebuilt from all the scans of it that a desk has, apart from rescans.
//
// Only checkouts and returns are read here, which is why a renewal can't reopen a loan.
import ./order
import ./scans { Scan, are_distinct }

// A loan ends with a return, or with the next checkout if no return was scanned. It's open until
// then.
pub data Loan { checkout: Scan, ending: Scan? }

pub fn Loan.cardholder(self) -> Str {
  :checkout(cardholder) = @checkout.action else panic("a loan begins with a checkout")
  cardholder
}

pub fn Loan.is_open(self) -> Bool { @ending is none }

pub data History { handovers: List<Scan>, loans: List<Loan> }

pub fn rebuild(scans: [Scan]) -> History {
  // Each checkout begins exactly one loan.
  claim is_permutation(
    result.loans.map(loan => loan.checkout),
    scans.filter(scan => scan.is_checkout()),
  )

  // A copy is on loan to at most one cardholder.
  claim result.loans.count(loan => loan.ending is none) <= 1
  claim every loan in result.loans { ends_in_time(loan, scans) and ends_for_a_reason(loan, scans) }
  claim if are_distinct(scans) { never_overlap(result.loans) }

  // All the loans come from one order of the checkouts and returns.
  claim is_order_of(result.handovers, scans) and are_loans_of(result.loans, result.handovers)

  handovers = order.likeliest(scans.filter(scan => scan.is_handover()))
  History { handovers, loans: pair_up(handovers) }
}

pub spec fn ends_properly(loan: Loan, scans: [Scan]) -> Bool {
  ends_in_time(loan, scans) and ends_for_a_reason(loan, scans) and loan.ending != loan.checkout
}

// Any checkout or return that surely came after the loan began has closed it, if nothing did
// sooner.
pub spec fn ends_in_time(loan: Loan, scans: [Scan]) -> Bool {
  every scan in scans {
    if scan.action is :checkout(_) | :checkin
        and loan.checkout.bounds.latest < scan.bounds.earliest {
      loan.ending is some(ending) and ending.bounds.earliest <= scan.bounds.latest
    }
  }
}

// Only a recorded checkout or return ends a loan, and never one from before the loan began.
pub spec fn ends_for_a_reason(loan: Loan, scans: [Scan]) -> Bool {
  loan.ending is not some(ending)
    or (scans.has(ending)
      and ending.action is :checkout(_) | :checkin
      and loan.checkout.bounds.earliest <= ending.bounds.latest)
}

// No loan is closed by its own checkout, and each is over when the next begins.
pub spec fn never_overlap(loans: [Loan]) -> Bool {
  every at, loan in loans {
    loan.ending != loan.checkout and every earlier in 0..at { is_over_before(loans[earlier], loan) }
  }
}

// The first loan has an ending of its own, which could have come before the second began. Its
// checkout doesn't end the second.
spec fn is_over_before(first: Loan, second: Loan) -> Bool {
  first.ending is some(ending)
    and ending.bounds.earliest <= second.checkout.bounds.latest
    and second.ending != ending
    and second.ending != first.checkout
}

// Whether these are all the checkouts and returns, in an order that their bounds allow. It
// keeps each desk's own order too, outside a tangle, and has the fewest surprises.
pub spec fn is_order_of(handovers: [Scan], scans: [Scan]) -> Bool {
  unordered = scans.filter(scan => scan.action is :checkout(_) | :checkin)
  is_permutation(handovers, unordered)
    and order.respects_bounds(handovers)
    and (order.keeps_turns(handovers, unordered) or not are_distinct(unordered))
    and order.has_fewest_surprises(handovers)
}

// Whether each checkout begins a loan, which the very next checkout or return ends.
pub spec fn are_loans_of(loans: [Loan], handovers: [Scan]) -> Bool {
  loans.map(loan => loan.checkout) == handovers.filter(scan => scan.action is :checkout(_))
    and every loan in loans {
      any at, scan in handovers {
        loan.checkout == scan and loan.ending == handovers.get(at + 1)
      }
    }
}

fn pair_up(handovers: [Scan]) -> List<Loan> {
  claim are_loans_of(result, handovers)
  claim result.count(loan => loan.ending is none) <= 1
  claim if are_distinct(handovers) and order.respects_bounds(handovers) { never_overlap(result) }

  var loans = List<Loan>()
  for at, scan in handovers {
    invariant every loan in loans {
      any done in 0..at {
        loan.checkout == handovers[done] and loan.ending == handovers.get(done + 1)
      }
    }

    if scan.is_checkout() {
      loans.push(Loan { checkout: scan, ending: handovers.get(at + 1) })
    }
  }

  loans
}

// Whatever renewals there are among the scans, and whatever their bounds, every loan ends as it
// did.
pub proof fn renewals_reopen_nothing(before: [Scan], after: [Scan]) {
  require after.filter(scan => scan.is_handover()) == before.filter(scan => scan.is_handover())
  claim rebuild(after).loans == rebuild(before).loans
}
