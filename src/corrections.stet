// Applies staff's corrections to a desk's scans. The recorded scans stay as they are, so any
// correction can be undone, and it doesn't matter whether it arrives before its scan or after.
import ./correcting { are_linked, comes_after, counts_for, covers, have_distinct_stamps, id_of }
import ./records { Amendment, Correction }
import ./rescans
import ./scans { Scan, ScanId, are_distinct }

part proofs/corrections

pub type Corrections {
  pub readonly all: List<Correction>,  // In the order of their stamps.
  // A scan and its rescans have one original, which stands for them all. Only the copies that have
  // corrections are here.
  originals: Map<ScanId, Scan>,
  last_by_original: Map<Scan, Correction>,
}

// `scans` are as they were recorded. Both lists may be in any order.
pub fn Corrections.new(scans: [Scan], corrections: [Correction]) -> Corrections {
  proved require are_distinct(scans)
  claim result.are_those_of(scans, corrections)

  barcodes = Set.of(corrections.map(correction => correction.named.barcode))
  originals = originals_of(scans, barcodes)
  all = corrections.sorted_by(correction => correction.stamp)
  last_by_original = last_of_each(all, originals)
  prove every correction in corrections {
    every id: ScanId {
      covers(correction, id, scans) == have_one_original(correction.named, id, originals)
    }
  } by {
    originals_tell_links(correction.named, id, originals, scans)
  }

  Corrections { all, originals, last_by_original }
}

// Whether it gives the correction that counts for each scan, if any covers it.
pub spec fn Corrections.are_those_of(self, scans: [Scan], corrections: [Correction]) -> Bool {
  is_permutation(@all, corrections) and every id: ScanId {
    match @last_for(id) {
      some(last) => corrections.has(last) and counts_for(last, id, scans, corrections)
      none => every correction in corrections { not covers(correction, id, scans) }
    }
  }
}

// The original of each scan of those copies.
fn originals_of(scans: [Scan], barcodes: Set<Text>) -> Map<ScanId, Scan> {
  claim are_originals(result, scans)
  claim every scan in scans {
    if barcodes.has(scan.barcode) { result.has(id_of(scan)) }
  }

  copies = scans.filter(scan => barcodes.has(scan.barcode)).group_by(scan => scan.barcode)
  var originals = Map<ScanId, Scan>()
  for barcode, own in copies {
    invariant every scan in scans {
      if barcodes.has(scan.barcode) and not _rest.has(scan.barcode) { originals.has(id_of(scan)) }
    }

    proof filter_twice(
      scans,
      scan => barcodes.has(scan.barcode),
      scan => scan.barcode == barcode,
      scan => scan.barcode == barcode,
    )
    prove own == of_copy(scans, barcode)
    add_originals(edit originals, own)
  }

  originals
}

// `own` are all the scans of one copy.
fn add_originals(edit originals: Map<ScanId, Scan>, own: [Scan]) {
  claim every scan in own { originals.has(id_of(scan)) }
  claim every id, _ in old originals { originals.has(id) }
  claim every id, original in originals {
    (old originals).get(id) == original or is_original_in(id, original, own)
  }

  sorted = own.sorted_by(scan => (scan.desk[..], scan.number))
  (counted, repeated) = rescans.set_aside(sorted)
  prove every scan in counted { is_original_in(id_of(scan), scan, own) } by {
    order_keeps_original(scan, scan, sorted, own)
  }

  prove every rescan in repeated { is_original_in(id_of(rescan.scan), rescan.original, own) } by {
    order_keeps_original(rescan.original, rescan.scan, sorted, own)
  }

  prove every scan in own {
    counted.has(scan) or any rescan in repeated { rescan.scan == scan }
  }

  for scan in counted { originals[scan.id()] = scan }
  for at, rescan in repeated {
    invariant every scan in counted { originals.has(id_of(scan)) }
    invariant every done in repeated[..at] { originals.has(id_of(done.scan)) }

    originals[rescan.scan.id()] = rescan.original
  }
}

fn last_of_each(all: [Correction], originals: Map<ScanId, Scan>) -> Map<Scan, Correction> {
  proved require all.sorted((a, b) => comes_after(b.stamp, a.stamp))
  claim are_last(result, all, originals)

  var last_by_original = Map<Scan, Correction>()
  for at, correction in all {
    invariant are_last(last_by_original, all[..at], originals)

    if originals.get(correction.named) is some(original) { last_by_original[original] = correction }
  }

  last_by_original
}

// The last correction that covers a scan, which is the one that counts.
pub fn Corrections.last_for(self, id: ScanId) -> read Correction? {
  @last_by_original.get(try @originals.get(id))
}

// The scan that a correction names or its original, which reads the same. It's none if that scan
// isn't here yet.
pub fn Corrections.original_for(self, correction: Correction) -> read Scan? {
  @originals.get(correction.named)
}

pub fn Corrections.is_overruled(self, correction: Correction) -> Bool {
  @last_for(correction.named) is some(last) and last != correction
}

pub fn Corrections.apply(self, take scans: List<Scan>) -> List<Scan> {
  claim every corrections: List<Correction> {
    if @are_those_of(old scans, corrections) and have_distinct_stamps(corrections) {
      result == correcting.corrected(old scans, corrections)
    }
  } by {
    applies_each(self, old scans, corrections)
  }

  if @all.is_empty() { return scans }
  scans.filter_map(scan => amended(scan, @last_for(scan.id())?.amendment else :restore))
}

fn amended(scan: Scan, amendment: Amendment) -> Scan? {
  match amendment {
    :void => none
    :retime(bounds) => Scan { ..scan, bounds }
    :restore => scan
  }
}
