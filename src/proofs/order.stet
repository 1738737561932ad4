// Why choosing one scan at a time keeps each desk's own order, whenever some order does.
part of order

spec fn is_by_desk(scans: [Scan]) -> Bool {
  scans.sorted((a, b) => (a.desk, a.number) < (b.desk, b.number))
}

spec fn is_in_turn(scan: Scan, waiting: [Scan]) -> Bool {
  every other in waiting { not has_earlier_turn(other, scan) }
}

// Whether neither the bounds nor its desk's order put another waiting scan before this one.
spec fn is_free(scan: Scan, waiting: [Scan]) -> Bool {
  is_in_turn(scan, waiting)
    and every other in waiting { scan.bounds.earliest <= other.bounds.latest }
}

proof fn one_is_free(handovers: [Scan], waiting: [Scan]) {
  require waiting.size > 0, every scan in waiting { handovers.has(scan) }
  claim if can_keep_turns(handovers) {
    any scan in waiting { is_free(scan, waiting) }
  }

  prove every order: List<Scan> {
    if is_permutation(order, handovers) and respects_bounds(order) and keeps_turns(order) {
      any scan in waiting { is_free(scan, waiting) }
    }
  } by {
    first_is_free(order, waiting)
  }
}

proof fn first_is_free(order: [Scan], waiting: [Scan]) {
  require respects_bounds(order), keeps_turns(order)
  require waiting.size > 0, every scan in waiting { order.has(scan) }
  claim any scan in waiting { is_free(scan, waiting) }

  first = order.find_where(scan => waiting.has(scan)) else return
  prove is_free(order[first], waiting)
}
