// Why choosing one scan at a time keeps each desk's own order, outside a tangle.
part of order

spec fn is_by_desk(scans: [Scan]) -> Bool {
  scans.sorted((a, b) => (a.desk, a.number) < (b.desk, b.number))
}

spec fn is_in_turn(scan: Scan, waiting: [Scan]) -> Bool {
  every other in waiting { not has_earlier_turn(other, scan) }
}

// Whether neither the bounds nor its desk's order put another waiting scan before this one.
spec fn is_free(scan: Scan, waiting: [Scan]) -> Bool {
  is_in_turn(scan, waiting)
    and every other in waiting { scan.bounds.earliest <= other.bounds.latest }
}
