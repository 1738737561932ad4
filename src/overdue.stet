// Overdue days: the fewest that the recorded time bounds allow.
//
// Each loan gets the timeline that suits it best, so two loans of a copy may be counted on
// timelines that can't both be true. With a single timeline, one of them could be charged for days
// that never were. In this module, `scans` are all of one copy, in any order, with no rescans.
import ./calendar { Day, Minute, day_of }
import ./scans { Scan }
import ./timelines

part proofs/overdue

const loan_days = 21

// The last day that isn't overdue, if this checkout or renewal came as late as it could have.
fn due_day(scan: Scan) -> Int { day_of(scan.bounds.latest) + loan_days }

// The renewals that could have come during the loan that began with this checkout.
pub fn possible_renewals(scans: [Scan], checkout: Scan) -> List<Scan> {
  claim result == scans.filter(scan => could_renew(scans, checkout, scan))

  surely_ended = surely_ended_by(scans, checkout)
  scans.filter(
    scan => scan.is_renewal_of(checkout) and could_be_during(scan, checkout, surely_ended)
  )
}

// Finds another checkout that could have come with no return scanned in between.
pub fn possible_next_checkout(scans: [Scan], checkout_at: Size) -> Size? {
  require checkout_at < scans.size
  claim if result is some(at) { could_lend_next(scans, checkout_at, at) }
  claim if result is none {
    every at in 0..scans.size { not could_lend_next(scans, checkout_at, at) }
  }

  checkout = scans[checkout_at]
  surely_ended = surely_ended_by(scans, checkout)
  for at, scan in scans {
    if at != checkout_at and scan.is_checkout() and could_be_during(scan, checkout, surely_ended) {
      return at
    }
  }

  none
}

fn could_be_during(scan: Scan, checkout: Scan, surely_ended: Minute?) -> Bool {
  is_too_late = surely_ended is some(end) and end < scan.bounds.earliest
  not scan.is_surely_before(checkout) and not is_too_late
}

pub spec fn could_renew(scans: [Scan], checkout: Scan, renewal: Scan) -> Bool {
  renewal.is_renewal_of(checkout) and could_find_open(scans, checkout, renewal)
}

// Whether the loan could have been open when `later` was scanned.
spec fn could_find_open(scans: [Scan], checkout: Scan, later: Scan) -> Bool {
  not later.is_surely_before(checkout) and every scan in scans {
    not (surely_closes(scan, checkout) and scan.is_surely_before(later))
  }
}

spec fn could_lend_next(scans: [Scan], checkout_at: Int, at: Int) -> Bool {
  at != checkout_at
    and scans.get(at) is some(scan)
    and scans.get(checkout_at) is some(checkout)
    and scan.is_checkout()
    and could_find_open(scans, checkout, scan)
}

spec fn surely_closes(scan: Scan, checkout: Scan) -> Bool {
  scan.is_handover() and checkout.is_surely_before(scan)
}

spec fn could_close(scans: [Scan], checkout_at: Int, at: Int) -> Bool {
  at != checkout_at
    and scans.get(at) is some(scan)
    and scans.get(checkout_at) is some(checkout)
    and scan.is_handover()
    and not scan.is_surely_before(checkout)
}

// The latest time at which the loan could have ended, or none if it could still be open.
pub fn surely_ended_by(scans: [Scan], checkout: Scan) -> Minute? {
  claim every scan in scans {
    if surely_closes(scan, checkout) { result is some(end) and end <= scan.bounds.latest }
  }

  claim if result is some(end) {
    any scan in scans { surely_closes(scan, checkout) and end == scan.bounds.latest }
  }

  var soonest: Minute? = none
  for scan in scans {
    if scan.is_handover() and checkout.is_surely_before(scan) {
      soonest = min(soonest else scan.bounds.latest, scan.bounds.latest)
    }
  }

  soonest
}

// The earliest day on which the loan could have ended, or today if that's earlier.
fn first_possible_end(scans: [Scan], checkout_at: Size, today: Day) -> Day {
  require checkout_at < scans.size
  claim result <= today
  claim every at, scan in scans {
    if could_close(scans, checkout_at, at) { result <= day_of(scan.bounds.earliest) }
  }

  claim result == today or any at, scan in scans {
    could_close(scans, checkout_at, at) and result == day_of(scan.bounds.earliest)
  }

  var first = today
  for at, scan in scans {
    if at != checkout_at and scan.is_handover() and not scan.is_surely_before(scans[checkout_at]) {
      first = min(first, day_of(scan.bounds.earliest))
    }
  }

  first
}

// The latest day on which the loan could have been due.
pub fn last_possible_due(checkout: Scan, renewals: [Scan]) -> Int {
  claim result >= due_day(checkout) and every renewal in renewals { result >= due_day(renewal) }
  claim result == due_day(checkout) or any renewal in renewals { result == due_day(renewal) }

  var last = due_day(checkout)
  for renewal in renewals { last = max(last, due_day(renewal)) }
  last
}

// The overdue days of the loan that began with `scans[checkout_at]`.
pub fn fewest_days(scans: [Scan], checkout_at: Size, today: Day) -> Size {
  require checkout_at < scans.size
  claim timelines.is_never_too_many(scans, checkout_at, today, result)
  claim timelines.is_enough(scans, checkout_at, today, result)

  // A return that nobody scanned could have come right after the checkout or the last renewal.
  if possible_next_checkout(scans, checkout_at) is some(next) {
    proof may_end_unscanned(scans, checkout_at, today, next)
    return 0
  }

  checkout = scans[checkout_at]
  due = last_possible_due(checkout, possible_renewals(scans, checkout))
  end = first_possible_end(scans, checkout_at, today)
  proof no_timeline_has_fewer(scans, checkout_at, today, due, end)
  proof some_timeline_has_no_more(scans, checkout_at, today, due, end)
  max(end - due, 0)
}
