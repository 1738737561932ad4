// Why choosing one scan at a time keeps each desk's own order, outside a tangle.
part of order

spec fn is_by_desk(scans: [Scan]) -> Bool {
  scans.sorted((a, b) => (a.desk, a.number) < (b.desk, b.number))
}

// `earlier` is listed before `scan`.
spec fn holds_back(earlier: Scan, scan: Scan) -> Bool {
  earlier.desk == scan.desk and earlier.bounds.earliest <= scan.bounds.latest
}

spec fn is_in_turn(waiting: [Scan], at: Int) -> Bool {
  waiting.get(at) is some(scan)
    and every earlier in 0..at { not holds_back(waiting[earlier], scan) }
}

// Whether neither the bounds nor its desk's order put another waiting scan before this one.
spec fn is_free(waiting: [Scan], at: Int) -> Bool {
  is_in_turn(waiting, at)
    and every other in waiting { waiting[at].bounds.earliest <= other.bounds.latest }
}
