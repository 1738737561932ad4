// Applies staff's corrections to a desk's scans. The recorded scans stay as they are, so any
// correction can be undone, and it doesn't matter whether it arrives before its scan or after.
import ./records { Amendment, Correction }
import ./rescans
import ./scans { Scan, ScanId }

pub type Corrections {
  pub readonly all: List<Correction>,  // In the order of their stamps.
  // A scan and its rescans have one original, which stands for them all. Only the copies that have
  // corrections are here.
  originals: Map<ScanId, Scan>,
  last_by_original: Map<Scan, Correction>,
}

// `scans` are as they were recorded. Both lists may be in any order.
pub fn Corrections.new(scans: [Scan], corrections: [Correction]) -> Corrections {
  barcodes = Set.of(corrections.map(correction => correction.named.barcode))
  originals = originals_of(scans.filter(scan => barcodes.has(scan.barcode)))
  all = corrections.sorted_by(correction => correction.stamp)
  var last_by_original = Map<Scan, Correction>()
  for correction in all {
    if originals.get(correction.named) is some(original) { last_by_original[original] = correction }
  }

  Corrections { all, originals, last_by_original }
}

fn originals_of(scans: [Scan]) -> Map<ScanId, Scan> {
  var originals = Map<ScanId, Scan>()
  for _, same in scans.group_by(scan => scan.barcode) {
    (counted, repeated) = rescans.set_aside(same.sorted_by(scan => (scan.desk[..], scan.number)))
    for scan in counted { originals[scan.id()] = scan }
    for rescan in repeated { originals[rescan.scan.id()] = rescan.original }
  }

  originals
}

// The last correction that covers a scan, which is the one that counts.
pub fn Corrections.last_for(self, id: ScanId) -> read Correction? {
  @last_by_original.get(try @originals.get(id))
}

// The scan that a correction names or its original, which reads the same. It's none if that scan
// isn't here yet.
pub fn Corrections.original_for(self, correction: Correction) -> read Scan? {
  @originals.get(correction.named)
}

pub fn Corrections.is_overruled(self, correction: Correction) -> Bool {
  @last_for(correction.named) is some(last) and last != correction
}

pub fn Corrections.apply(self, take scans: List<Scan>) -> List<Scan> {
  if @all.is_empty() { return scans }
  scans.filter_map(scan => amended(scan, @last_for(scan.id())?.amendment else :restore))
}

fn amended(scan: Scan, amendment: Amendment) -> Scan? {
  match amendment {
    :void => none
    :retime(bounds) => Scan { ..scan, bounds }
    :restore => scan
  }
}
