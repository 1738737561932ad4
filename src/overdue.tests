import ./draws { DrawnScan, days_per_slot, scans_of }
import ./samples { back, out, renew }
import ./scans { Bounds }

// The overdue days of the first scan's loan, on day 100.
fn days(scans: [Scan]) -> Int { fewest_days(scans, 0, 100) }

test "a loan is overdue from the day after its 21st" {
  expect days([out("ann", 1), back(22)]) == 0
  expect days([out("ann", 1), back(23)]) == 1
  expect days([out("ann", 1)]) == 78
}

test "a day is overdue from its first minute" {
  last_minute = Scan { ..back(22), bounds: Bounds { earliest: 23 * 1440 - 1, latest: 23 * 1440 } }
  expect days([out("ann", 1), last_minute]) == 0
}

test "the checkout counts as late as it can, and the return as early" {
  expect days([out("ann", 1, 5), back(30, 40)]) == 4
}

test "a loan whose return may not have been scanned has no overdue days" {
  expect days([out("ann", 1), out("bo", 30, 35), back(60)]) == 0
  expect days([out("ann", 1), back(40), out("bo", 40, 45)]) == 0
  expect days([out("ann", 1), back(40), out("bo", 41, 45)]) == 18
}

test "a return that touches the checkout may have ended the loan at once" {
  expect days([out("ann", 5, 9), back(1, 5)]) == 0
  expect days([out("ann", 5, 9), back(1, 4)]) == 70
}

test "a renewal counts if it could have come during the loan" {
  expect days([out("ann", 1), renew("ann", 10, 15), back(40)]) == 4
  expect days([out("ann", 1), renew("ann", 45, 50), back(40, 45)]) == 0
  expect days([out("ann", 1), renew("ann", 46, 50), back(40, 45)]) == 18
  expect days([out("ann", 1), renew("bo", 15), back(40)]) == 18
}

test "scans dated after today add no days" {
  expect days([out("ann", 1), back(3_000_000)]) == 78
  expect days([out("ann", 3_000_000)]) == 0
}

type FewScans = List<DrawnScan> where it.size <= 4

test "overdue days are the fewest of any timeline" (first: DrawnScan, others: FewScans) {
  scans = scans_of([DrawnScan { ..first, action: :checkout(:ann) }] + others)
  expect fewest_days(scans, 0, 120) == fewest_of_every_timeline(scans, [], 120)
}

// A slow model, which tries every order of the scans and every slot for each. `past` holds the
// scans that have been given a day so far, in order.
fn fewest_of_every_timeline(scans: [Scan], past: [(Scan, Int)], today: Int) -> Int? {
  if scans.is_empty() { return days_of_first_loan(past, today) }

  var found = List<Int>()
  for scan in scans {
    rest = scans.filter(other => other != scan)
    for day in scan.bounds.earliest / 1440..=scan.bounds.latest / 1440 by days_per_slot {
      if past.any(((_, earlier)) => earlier > day) { continue }
      if fewest_of_every_timeline(rest, past + [(scan, day)], today) is some(n) { found.push(n) }
    }
  }

  found.min()
}

// Replays exact days, for Ann's loan from scan number 1.
fn days_of_first_loan(timeline: [(Scan, Int)], today: Int) -> Int {
  var due = 0, is_open = false
  for (scan, day) in timeline {
    if scan.number == 1 {
      is_open = true
      due = day + 21
    } else if is_open {
      match scan.action {
        :renewal(renewer) => if renewer == "ann" { due = day + 21 }
        :checkin => return max(day - due, 0)
        :checkout(_) => return 0  // It came back with no scan, perhaps on time.
      }
    }
  }

  max(today - due, 0)
}
