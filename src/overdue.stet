// Overdue days: the fewest that the recorded time bounds allow.
//
// Each loan gets the timeline that suits it best, so two loans of a copy may be counted on
// timelines that can't both be true. With a single timeline, one of them could be charged for days
// that never were. In this module, `scans` are all of one copy, in any order.
import ./calendar { Day, Minute, day_of }
import ./scans { Scan }

pub const loan_days = 21

// The last day that isn't overdue, if this checkout or renewal came as late as it could have.
pub fn due_day(scan: Scan) -> Int { day_of(scan.bounds.latest) + loan_days }

// The renewals that could have come during the loan that began with this checkout.
pub fn possible_renewals(scans: [Scan], checkout: Scan) -> List<Scan> {
  surely_ended = surely_ended_by(scans, checkout)
  scans.filter(scan => {
    is_too_late = surely_ended is some(end) and end < scan.bounds.earliest
    scan.is_renewal_of(checkout) and not scan.is_surely_before(checkout) and not is_too_late
  })
}

// The latest time at which the loan could have ended, or none if it could still be open.
fn surely_ended_by(scans: [Scan], checkout: Scan) -> Minute? {
  var soonest: Minute? = none
  for scan in scans {
    if scan.is_handover() and checkout.is_surely_before(scan) {
      soonest = min(soonest else scan.bounds.latest, scan.bounds.latest)
    }
  }

  soonest
}

// The earliest day on which the loan could have ended, or today if that's earlier.
fn first_possible_end(scans: [Scan], checkout_at: Size, today: Day) -> Day {
  require checkout_at < scans.size

  var first = today
  for at, scan in scans {
    if at != checkout_at and scan.is_handover() and not scan.is_surely_before(scans[checkout_at]) {
      first = min(first, day_of(scan.bounds.earliest))
    }
  }

  first
}

// The latest day on which the loan could have been due.
fn last_possible_due(checkout: Scan, renewals: [Scan]) -> Int {
  var last = due_day(checkout)
  for renewal in renewals { last = max(last, due_day(renewal)) }
  last
}

// The overdue days of the loan that began with `scans[checkout_at]`.
pub fn fewest_days(scans: [Scan], checkout_at: Size, today: Day) -> Size {
  require checkout_at < scans.size

  checkout = scans[checkout_at]
  due = last_possible_due(checkout, possible_renewals(scans, checkout))
  max(first_possible_end(scans, checkout_at, today) - due, 0)
}
