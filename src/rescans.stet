// Scanners often read a barcode twice. The second scan is a rescan, which changes no loan.
import ./scans { Action, Bounds, Scan, are_distinct }

part proofs/rescans

// `original` is the scan that counts.
pub data Rescan { scan: Scan, original: Scan }

// Splits one copy's scans into those that count and the rescans, and keeps their order.
pub fn set_aside(scans: [Scan]) -> (List<Scan>, List<Rescan>) {
  require is_in_desk_order(scans)
  claim result.0 == without_rescans(scans)
  claim result.1.map(rescan => rescan.scan) == scans.filter(scan => is_rescan(scan, scans))
  claim every rescan in result.1 { is_original(rescan.original, rescan.scan, scans) }

  var counted = List<Scan>(), rescans = List<Rescan>(), last_handover: Size? = none
  var first_renewals = Map<Reading, Size>()
  for at, scan in scans {
    // A rescan repeats its original, so the last handover that counted can stand for the latest.
    invariant stands_for_latest(scans, last_handover, at)
    invariant has_each_renewal(first_renewals, scans, at)
    invariant counted == scans[..at].filter(done => not is_rescan(done, scans))
    invariant rescans.map(rescan => rescan.scan)
      == scans[..at].filter(done => is_rescan(done, scans))
    invariant every rescan in rescans { is_original(rescan.original, rescan.scan, scans) }
    invariant last_handover is not some(last) or not is_rescan(scans[last], scans)
    invariant every _, first in first_renewals {
      not is_rescan(scans[first], scans) and not scans[first].is_handover()
    }

    proof last_handover_decides(scans, last_handover, at)
    proof first_renewals_decide(scans, first_renewals, at)
    candidate = if scan.is_handover() {
      last_handover
    } else {
      first_renewals.get(reading_of(scan))
    }

    if candidate is some(earlier) and reads_the_same(scan, scans[earlier]) {
      proof repeats_are_alike(scans, earlier, at)
      rescans.push(Rescan { scan, original: scans[earlier] })
    } else {
      counted.push(scan)
      if scan.is_handover() { last_handover = at } else { first_renewals[reading_of(scan)] = at }
    }
  }

  (counted, rescans)
}

// All that a rescan has in common with its original. It borrows from the scan, and has the bounds
// first, so that comparing two is cheap.
data Reading { bounds: Bounds, desk: Str, action: read Action }

fn reading_of(scan: Scan) -> Reading {
  Reading { bounds: scan.bounds, desk: scan.desk, action: scan.action }
}

pub fn reads_the_same(a: Scan, b: Scan) -> Bool { reading_of(a) == reading_of(b) }

// Whether the scans are sorted by desk and then by number, with none twice.
pub fn is_in_desk_order(scans: [Scan]) -> Bool {
  every at in 1..scans.size { is_listed_before(scans[at - 1], scans[at]) }
}

fn is_listed_before(a: Scan, b: Scan) -> Bool { a.desk_order() < b.desk_order() }

// Whether this repeats its desk's previous checkout or return of the copy, or any of its desk's
// earlier renewals, with the same cardholder and the same bounds. `scans` are all of one copy.
pub spec fn is_rescan(scan: Scan, scans: [Scan]) -> Bool {
  any earlier in scans { is_rescan_of(scan, earlier, scans) }
}

spec fn is_rescan_of(scan: Scan, earlier: Scan, scans: [Scan]) -> Bool {
  earlier.action == scan.action
    and earlier.bounds == scan.bounds
    and if scan.action is :renewal(_) {
      earlier.desk == scan.desk and earlier.number < scan.number
    } else {
      is_previous_handover(earlier, scan, scans)
    }
}

spec fn is_previous_handover(previous: Scan, scan: Scan, scans: [Scan]) -> Bool {
  is_earlier_handover(previous, scan) and every other in scans {
    if is_earlier_handover(other, scan) { other.number <= previous.number }
  }
}

spec fn is_earlier_handover(other: Scan, scan: Scan) -> Bool {
  other.action is :checkout(_) | :checkin and other.desk == scan.desk and other.number < scan.number
}

pub spec fn without_rescans(scans: [Scan]) -> [Scan] {
  scans.filter(scan => not is_rescan(scan, scans))
}

// Whether the two are among one scan and its rescans: they read the same, and if they're checkouts
// or returns, so does each one that their desk made in between. `scans` are all of one copy.
pub spec fn are_alike(a: Scan, b: Scan, scans: [Scan]) -> Bool {
  a.desk == b.desk
    and a.action == b.action
    and a.bounds == b.bounds
    and (a.action is :renewal(_) or every other in scans {
      if is_earlier_handover(other, a) != is_earlier_handover(other, b) {
        other.action == a.action and other.bounds == a.bounds
      }
    })
}

pub spec fn is_original(original: Scan, scan: Scan, scans: [Scan]) -> Bool {
  scans.has(original) and not is_rescan(original, scans) and are_alike(original, scan, scans)
}
