// Scanners often read a barcode twice. The second checkout is a rescan, which begins no loan and
// ends none.
import ./scans { Scan }

// Whether this is a checkout whose desk's previous checkout or return of the copy is a checkout to
// the same cardholder, with the same bounds. `scans` are all of one copy.
pub spec fn is_rescan(scan: Scan, scans: [Scan]) -> Bool {
  scan.action is :checkout(_) and any previous in scans {
    is_previous_handover(previous, scan, scans)
      and previous.action == scan.action
      and previous.bounds == scan.bounds
  }
}

spec fn is_previous_handover(previous: Scan, scan: Scan, scans: [Scan]) -> Bool {
  is_earlier_handover(previous, scan) and every other in scans {
    if is_earlier_handover(other, scan) { other.number <= previous.number }
  }
}

spec fn is_earlier_handover(other: Scan, scan: Scan) -> Bool {
  other.action is :checkout(_) | :checkin and other.desk == scan.desk and other.number < scan.number
}

pub spec fn without_rescans(scans: [Scan]) -> [Scan] {
  scans.filter(scan => not is_rescan(scan, scans))
}
