// Why the correction that's found for each scan is the one that counts. Two scans have the same
// original just when they're among one scan and its rescans. A retime or a restore covers all of
// those, and a void covers just the ones that it reaches.
part of corrections

import /src/lending { of_copy }
import ./filters { filter_twice }

// `own` are all the scans of one copy.
spec fn is_original_in(id: ScanId, original: Scan, own: [Scan]) -> Bool {
  opaque

  claim if result {
    any scan in own { scan.barcode == id.barcode }
  }

  any scan in own {
    id_of(scan) == id and rescans.is_original(original, scan, own)
  }
}

spec fn has_original(id: ScanId, original: Scan, scans: [Scan]) -> Bool {
  is_original_in(id, original, of_copy(scans, id.barcode))
}

spec fn are_originals(originals: Map<ScanId, Scan>, scans: [Scan]) -> Bool {
  every id, original in originals { has_original(id, original, scans) }
}

spec fn have_one_original(a: ScanId, b: ScanId, originals: Map<ScanId, Scan>) -> Bool {
  originals.has(a) and originals.get(a) == originals.get(b)
}

proof fn originals_link(a: ScanId, b: ScanId, x: Scan, y: Scan, scans: [Scan]) {
  require are_distinct(scans), has_original(a, x, scans), has_original(b, y, scans)
  claim (x == y) == are_linked(a, b, scans)

  own = of_copy(scans, a.barcode)
  first = scans.first_where(scan => id_of(scan) == a) else return
  second = scans.first_where(scan => id_of(scan) == b) else return
  prove rescans.is_original(x, first, own)
  prove rescans.is_original(y, second, of_copy(scans, b.barcode))
  if a.barcode != b.barcode { return }
  rescans.share_an_original(first, second, x, y, own)
}

proof fn originals_tell_links(a: ScanId, b: ScanId, originals: Map<ScanId, Scan>, scans: [Scan]) {
  require are_distinct(scans), are_originals(originals, scans)
  require every scan in scans {
    if scan.barcode == a.barcode { originals.has(id_of(scan)) }
  }

  claim are_linked(a, b, scans) == have_one_original(a, b, originals)

  if originals.get(a) is some(x) and originals.get(b) is some(y) {
    originals_link(a, b, x, y, scans)
  }
}

proof fn order_keeps_original(original: Scan, scan: Scan, sorted: [Scan], own: [Scan]) {
  require is_permutation(sorted, own), sorted.has(scan), rescans.is_original(original, scan, sorted)
  claim is_original_in(id_of(scan), original, own)
}

spec fn is_reached(scan: Scan, correction: Correction, originals: Map<ScanId, Scan>) -> Bool {
  have_one_original(correction.named, id_of(scan), originals) and reaches(correction, scan)
}

// Whether the map has just the last correction that reaches each of those scans.
spec fn are_last(
  found: Map<ScanId, Correction>,
  scans: [Scan],
  all: [Correction],
  originals: Map<ScanId, Scan>,
) -> Bool {
  (every id, last in found {
    all.has(last) and any scan in scans { id_of(scan) == id and is_reached(scan, last, originals) }
  })
    and every scan in scans {
      every correction in all {
        if is_reached(scan, correction, originals) {
          found.get(id_of(scan)) is some(last) and not comes_after(correction.stamp, last.stamp)
        }
      }
    }
}

proof fn covers_what_it_reaches(
  correction: Correction,
  scan: Scan,
  scans: [Scan],
  originals: Map<ScanId, Scan>,
) {
  require are_distinct(scans), scans.has(scan), are_originals(originals, scans)
  require every other in scans {
    if other.barcode == correction.named.barcode { originals.has(id_of(other)) }
  }

  claim covers(correction, id_of(scan), scans) == is_reached(scan, correction, originals)

  originals_tell_links(correction.named, id_of(scan), originals, scans)
}

proof fn last_counts(
  id: ScanId,
  found: Map<ScanId, Correction>,
  scans: [Scan],
  corrections: [Correction],
  all: [Correction],
  originals: Map<ScanId, Scan>,
) {
  require are_distinct(scans), are_originals(originals, scans), is_permutation(all, corrections)
  require are_last(found, scans, all, originals)
  require every correction in corrections {
    every scan in scans {
      if scan.barcode == correction.named.barcode { originals.has(id_of(scan)) }
    }
  }

  claim is_last(found.get(id), id, scans, corrections)

  scan = scans.first_where(other => id_of(other) == id) else {
    prove every correction in corrections { not are_linked(correction.named, id, scans) }
    return
  }

  prove every correction in corrections {
    covers(correction, id, scans) == is_reached(scan, correction, originals)
  } by {
    covers_what_it_reaches(correction, scan, scans, originals)
  }
}

proof fn applies_each(found: Corrections, scans: [Scan], corrections: [Correction]) {
  require found.are_those_of(scans, corrections), have_distinct_stamps(corrections)
  claim every scan in scans {
    correcting.as_corrected(scan, scans, corrections)
      == amended(scan, found.last_for(id_of(scan))?.amendment else :restore)
  }
}
