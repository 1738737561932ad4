// Applies staff's corrections to a desk's scans. The recorded scans stay as they are, so any
// correction can be undone, and it doesn't matter whether it arrives before its scan or after.
import ./correcting { are_linked, comes_after, counts_for, covers, have_distinct_stamps, id_of }
import ./records { Amendment, Correction, Record, Stamp, corrections_in, scans_in }
import ./rescans
import ./scans { Scan, ScanId, are_distinct }

part proofs/corrections

pub type Corrections {
  pub readonly all: List<Correction>,  // In the order of their stamps.
  // A scan and its rescans have one original, so this tells which scans a correction could cover.
  // `reaches` decides among those. Only the copies that have corrections are here.
  originals: Map<ScanId, Scan>,
  last_by_scan: Map<ScanId, Correction>,
  counting: Set<Stamp>,  // The corrections that count for any scan.
}

// Returns the scans among a desk's records, as corrected, and the corrections that were applied.
pub fn apply_all(held: [Record]) -> (List<Scan>, Corrections) {
  proved require records.are_distinct(held)
  claim result.0 == correcting.corrected_in(held)

  recorded = scans_in(held)
  corrections = Corrections(recorded, corrections_in(held))
  (corrections.apply(recorded), corrections)
}

// `scans` are as they were recorded. Both lists may be in any order.
pub fn Corrections.new(scans: [Scan], corrections: [Correction]) -> Corrections {
  proved require are_distinct(scans)
  claim result.are_those_of(scans, corrections)

  barcodes = Set.of(corrections.map(correction => correction.named.barcode))
  originals = originals_of(scans, barcodes)
  all = corrections.sorted_by(correction => correction.stamp)
  last_by_scan = last_of_each(scans, all, originals)
  prove every id: ScanId { is_last(last_by_scan.get(id), id, scans, corrections) } by {
    last_counts(id, last_by_scan, scans, corrections, all, originals)
  }

  counting = Set.of(last_by_scan.map((_, last) => last.stamp))
  Corrections { all, originals, last_by_scan, counting }
}

// Whether it gives the correction that counts for each scan, if any covers it.
pub spec fn Corrections.are_those_of(self, scans: [Scan], corrections: [Correction]) -> Bool {
  is_permutation(@all, corrections)
    and every id: ScanId { is_last(@last_for(id), id, scans, corrections) }
}

spec fn is_last(found: Correction?, id: ScanId, scans: [Scan], corrections: [Correction]) -> Bool {
  match found {
    some(last) => corrections.has(last) and counts_for(last, id, scans, corrections)
    none => every correction in corrections { not covers(correction, id, scans) }
  }
}

// The original of each scan of those copies.
fn originals_of(scans: [Scan], barcodes: Set<Text>) -> Map<ScanId, Scan> {
  claim are_originals(result, scans)
  claim every scan in scans {
    if barcodes.has(scan.barcode) { result.has(id_of(scan)) }
  }

  copies = scans.filter(scan => barcodes.has(scan.barcode)).group_by(scan => scan.barcode)
  var originals = Map<ScanId, Scan>()
  for barcode, own in copies {
    invariant every scan in scans {
      if barcodes.has(scan.barcode) and not _rest.has(scan.barcode) { originals.has(id_of(scan)) }
    }

    proof filter_twice(
      scans,
      scan => barcodes.has(scan.barcode),
      scan => scan.barcode == barcode,
      scan => scan.barcode == barcode,
    )
    prove own == of_copy(scans, barcode)
    add_originals(edit originals, own)
  }

  originals
}

// `own` are all the scans of one copy.
fn add_originals(edit originals: Map<ScanId, Scan>, own: [Scan]) {
  claim every scan in own { originals.has(id_of(scan)) }
  claim every id, _ in old originals { originals.has(id) }
  claim every id, original in originals {
    (old originals).get(id) == original or is_original_in(id, original, own)
  }

  sorted = own.sorted_by(scan => scan.desk_order())
  (counted, repeated) = rescans.set_aside(sorted)
  prove every scan in counted { is_original_in(id_of(scan), scan, own) } by {
    order_keeps_original(scan, scan, sorted, own)
  }

  prove every rescan in repeated { is_original_in(id_of(rescan.scan), rescan.original, own) } by {
    order_keeps_original(rescan.original, rescan.scan, sorted, own)
  }

  prove every scan in own {
    counted.has(scan) or any rescan in repeated { rescan.scan == scan }
  }

  for scan in counted { originals[scan.id()] = scan }
  for at, rescan in repeated {
    invariant every scan in counted { originals.has(id_of(scan)) }
    invariant every done in repeated[..at] { originals.has(id_of(done.scan)) }

    originals[rescan.scan.id()] = rescan.original
  }
}

fn last_of_each(
  scans: [Scan],
  all: [Correction],
  originals: Map<ScanId, Scan>,
) -> Map<ScanId, Correction> {
  proved require are_distinct(scans), all.sorted((a, b) => comes_after(b.stamp, a.stamp))
  claim are_last(result, scans, all, originals)

  var last_by_scan = Map<ScanId, Correction>()
  if all.is_empty() { return last_by_scan }

  by_original = all.group_by(correction => copy originals.get(correction.named))
  for at, scan in scans {
    invariant are_last(last_by_scan, scans[..at], all, originals)

    original = originals.get(scan.id()) else continue
    linked = by_original.get(original) else continue
    prove linked == all.filter(correction => originals.get(correction.named) == original)
    if last_to_reach(scan, linked) is some(last) { last_by_scan[scan.id()] = last }
  }

  last_by_scan
}

fn last_to_reach(scan: Scan, linked: [Correction]) -> Correction? {
  proved require linked.sorted((a, b) => comes_after(b.stamp, a.stamp))
  claim if result is some(last) { linked.has(last) and reaches(last, scan) }
  claim every correction in linked {
    if reaches(correction, scan) {
      result is some(last) and not comes_after(correction.stamp, last.stamp)
    }
  }

  linked.last_where(correction => reaches(correction, scan))
}

// Whether the correction covers this scan, given that it names one with the same original.
fn reaches(correction: Correction, scan: Scan) -> Bool {
  if correction.amendment is not :void { return true }
  if scan.number <= correction.named.number { return scan.number == correction.named.number }

  stamp = correction.stamp
  if stamp.desk == scan.desk { scan.number < stamp.number } else { scan.at <= stamp.at }
}

// The last correction that covers a scan, which is the one that counts.
pub fn Corrections.last_for(self, id: ScanId) -> read Correction? { @last_by_scan.get(id) }

// The scan that a correction names or its original, which reads the same. It's none if that scan
// isn't here yet.
pub fn Corrections.original_for(self, correction: Correction) -> read Scan? {
  @originals.get(correction.named)
}

pub fn Corrections.is_overruled(self, correction: Correction) -> Bool {
  @originals.has(correction.named) and not @counting.has(correction.stamp)
}

pub fn Corrections.apply(self, take scans: List<Scan>) -> List<Scan> {
  claim every corrections: List<Correction> {
    if @are_those_of(old scans, corrections) and have_distinct_stamps(corrections) {
      result == correcting.corrected(old scans, corrections)
    }
  } by {
    applies_each(self, old scans, corrections)
  }

  if @all.is_empty() { return scans }

  // A scan that no correction covers stays as it was recorded, which is just what a restore does.
  scans.filter_map(scan => amended(scan, @last_for(scan.id())?.amendment else :restore))
}

fn amended(scan: Scan, amendment: Amendment) -> Scan? {
  match amendment {
    :void => none
    :retime(bounds) => Scan { ..scan, bounds }
    :restore => scan
  }
}
