// What the rules say about corrections and settlements, for the claims of the code that applies
// them. Here `scans` are of any copies, as they were recorded, and every list may be in any order.
import ./calendar { Day }
import ./ledger
import ./lending { of_copy }
import ./records { Correction, Record, Settlement, Stamp }
import ./rescans { are_alike }
import ./scans { Scan, ScanId, are_distinct }

part proofs/correcting

// The scans among a desk's records, as the corrections among them leave them.
pub spec fn corrected_in(records: [Record]) -> [Scan] {
  corrected(
    records.filter_map(record => record.scan()),
    records.filter_map(record => record.correction()),
  )
}

pub spec fn corrected(scans: [Scan], corrections: [Correction]) -> [Scan] {
  scans.filter_map(scan => as_corrected(scan, scans, corrections))
}

pub spec fn as_corrected(scan: Scan, scans: [Scan], corrections: [Correction]) -> Scan? {
  opaque

  last = corrections.first_where(one => counts_for(one, id_of(scan), scans, corrections))
    else return scan
  match last.amendment {
    :void => none
    :retime(bounds) => Scan { ..scan, bounds }
    :restore => scan
  }
}

// Of the corrections that cover a scan, only the last counts.
pub spec fn counts_for(last: Correction, id: ScanId, scans: [Scan], all: [Correction]) -> Bool {
  covers(last, id, scans) and every other in all {
    not (covers(other, id, scans) and comes_after(other.stamp, last.stamp))
  }
}

// A retime or a restore covers a scan and all its rescans. Of those, a void covers just the one
// that it names, and the later ones that were made before it.
pub spec fn covers(correction: Correction, id: ScanId, scans: [Scan]) -> Bool {
  are_linked(correction.named, id, scans)
    and (correction.amendment is not :void
      or id == correction.named
      or id.number > correction.named.number
        and any scan in scans { id_of(scan) == id and is_made_before(scan, correction.stamp) })
}

pub spec fn is_made_before(scan: Scan, stamp: Stamp) -> Bool {
  scan.desk == stamp.desk and scan.number < stamp.number
    or scan.desk != stamp.desk and scan.at <= stamp.at
}

// Whether both are here, and are among one scan and its rescans.
pub spec fn are_linked(a: ScanId, b: ScanId, scans: [Scan]) -> Bool {
  opaque

  a.barcode == b.barcode and any first in scans {
    id_of(first) == a and any second in scans {
      id_of(second) == b and are_alike(first, second, of_copy(scans, a.barcode))
    }
  }
}

pub spec fn id_of(scan: Scan) -> ScanId {
  ScanId { barcode: scan.barcode, desk: scan.desk, number: scan.number }
}

pub spec fn comes_after(a: Stamp, b: Stamp) -> Bool {
  a.at > b.at or a.at == b.at and (a.desk > b.desk or a.desk == b.desk and a.number > b.number)
}

pub spec fn have_distinct_stamps(corrections: [Correction]) -> Bool {
  every a in corrections {
    every b in corrections { a == b or a.stamp != b.stamp }
  }
}

// Whether one settlement names every scan that's listed, and no correction that covers any of those
// comes after it.
pub spec fn is_settled(
  listed: [Scan],
  settlements: [Settlement],
  scans: [Scan],
  corrections: [Correction],
) -> Bool {
  any settlement in settlements {
    every scan in listed { stands(settlement, id_of(scan), scans, corrections) }
  }
}

pub spec fn stands(settlement: Settlement, id: ScanId, scans: [Scan], all: [Correction]) -> Bool {
  settlement.named.has(id) and every correction in all {
    not (covers(correction, id, scans) and comes_after(correction.stamp, settlement.stamp))
  }
}

// In whatever order the scans and the corrections reached a desk, it has the same ledger.
pub proof fn arrival_order_is_ignored(
  a: [Scan],
  b: [Scan],
  first: [Correction],
  second: [Correction],
  one: [Scan],
  other: [Scan],
  today: Day,
) {
  require is_permutation(a, b), is_permutation(first, second), have_distinct_stamps(first)
  require one == corrected(a, first), other == corrected(b, second)
  claim if ledger.books_of(one, today) returns books {
    if ledger.books_of(other, today) returns others { books == others }
  }

  prove every scan in a {
    as_corrected(scan, a, first) == as_corrected(scan, b, second)
  } by {
    scan_ignores_order(scan, a, b, first, second)
  }

  prove other == b.filter_map(scan => as_corrected(scan, a, first))

  filter_map_ignores_order(a, b, scan => as_corrected(scan, a, first))
  ledger.arrival_order_is_ignored(one, other, today)
}

// Once a scan is restored, it's as it was recorded. All the scans are then as if neither it nor its
// rescans had been corrected up to that restore. A later void may still cover another of those.
pub proof fn restoring_undoes_all(
  scan: Scan,
  restore: Correction,
  scans: [Scan],
  all: [Correction],
) {
  require are_distinct(scans), have_distinct_stamps(all)
  require all.has(restore), restore.amendment is :restore
  require counts_for(restore, id_of(scan), scans, all)
  claim as_corrected(scan, scans, all) == scan
  claim corrected(scans, all)
    == corrected(scans, all.filter(one => not is_undone_by(restore, one, scans)))

  others = all.filter(one => not is_undone_by(restore, one, scans))
  prove every other in scans {
    as_corrected(other, scans, all) == as_corrected(other, scans, others)
  } by {
    scan_is_restored(other, restore, scans, all)
  }
}

spec fn is_undone_by(restore: Correction, one: Correction, scans: [Scan]) -> Bool {
  are_linked(one.named, restore.named, scans) and not comes_after(one.stamp, restore.stamp)
}

// A scan is only cancelled by a void that names it, or by one that was made after it and names an
// earlier scan of that copy at its desk.
pub proof fn voids_cancel_no_other(scan: Scan, scans: [Scan], all: [Correction]) {
  require are_distinct(scans), scans.has(scan)
  claim if as_corrected(scan, scans, all) is none {
    any one in all {
      one.amendment is :void
        and one.named.barcode == scan.barcode
        and one.named.desk == scan.desk
        and (one.named.number == scan.number
          or one.named.number < scan.number and is_made_before(scan, one.stamp))
    }
  }
}
