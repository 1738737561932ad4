// Why ordering one group after another keeps the bounds, and gives each group of up to 8 the fewest
// surprises. It also has the terms for why each desk's own order is kept, outside a tangle.
part of order

spec fn is_by_desk(scans: [Scan]) -> Bool {
  scans.sorted((a, b) => (a.desk, a.number) < (b.desk, b.number))
}

// `earlier` is listed before `scan`.
spec fn holds_back(earlier: Scan, scan: Scan) -> Bool {
  earlier.desk == scan.desk and earlier.bounds.earliest <= scan.bounds.latest
}

spec fn is_in_turn(waiting: [Scan], at: Int) -> Bool {
  waiting.get(at) is some(scan)
    and every earlier in 0..at { not holds_back(waiting[earlier], scan) }
}

// Whether neither the bounds nor its desk's order put another waiting scan before this one.
spec fn is_free(waiting: [Scan], at: Int) -> Bool {
  is_in_turn(waiting, at)
    and every other in waiting { waiting[at].bounds.earliest <= other.bounds.latest }
}

spec fn is_group_order(order: [Scan], group: [Scan], is_on_loan: Bool) -> Bool {
  is_permutation(order, group)
    and respects_bounds(order)
    and (keeps_turns(order, group) or not are_distinct(group))
    and (order.size > 8 or is_least_surprising(order, is_on_loan))
}

// Whether `order` is all that `likeliest` claims, for some whole groups at the start of `by_time`.
spec fn is_ordered_up_to(order: [Scan], by_time: [Scan], handovers: [Scan]) -> Bool {
  is_gap(by_time, order.size)
    and is_permutation(order, by_time[..order.size])
    and respects_bounds(order)
    and (keeps_turns(order, handovers) or not are_distinct(handovers))
    and has_fewest_surprises(order)
}

spec fn is_by_time(scans: [Scan]) -> Bool {
  scans.sorted((a, b) => a.bounds.earliest < b.bounds.earliest)
}

spec fn all_precede(first: [Scan], second: [Scan]) -> Bool {
  every earlier in first {
    every later in second { earlier.bounds.latest < later.bounds.earliest }
  }
}

proof fn adds_a_group(order: [Scan], next: [Scan], by_time: [Scan], handovers: [Scan]) {
  require is_permutation(by_time, handovers), is_by_time(by_time)
  require is_ordered_up_to(order, by_time, handovers)
  require is_group(by_time[order.size..], 0, next.size)
  require is_group_order(next, by_time[order.size..][..next.size], ends_on_loan(order))
  claim is_ordered_up_to(order + next, by_time, handovers)

  rest = by_time[order.size..]
  group = rest[..next.size]
  prove every at in 1..next.size { not is_gap(next, at) } by {
    has_no_gap_in_any_order(group, next, at)
  }

  keeps_fewest_surprises(order, next)
  if are_distinct(handovers) { keeps_turns_across(order, next, group, handovers) }
}

proof fn keeps_turns_across(order: [Scan], next: [Scan], group: [Scan], handovers: [Scan]) {
  require keeps_turns(order, handovers), keeps_turns(next, group), all_precede(order, next)
  require every scan in group { handovers.has(scan) }
  claim keeps_turns(order + next, handovers)
}

// A gap in another order would be one in time, and so between two of the sorted scans.
proof fn has_no_gap_in_any_order(group: [Scan], order: [Scan], at: Int) {
  require is_by_time(group), is_permutation(order, group), 0 < at < order.size
  require every end in 1..group.size { not is_gap(group, end) }
  claim not is_gap(order, at)

  if not is_gap(order, at) { return }
  resumes = order[at..].min_by(scan => scan.bounds.earliest) else return
  time = resumes.bounds.earliest
  prove group.has(resumes) and group.has(order[0]) and order[0].bounds.latest < time
  end = group.find_where(scan => time <= scan.bounds.earliest) else return
  prove is_gap(group, end)
}

proof fn keeps_fewest_surprises(order: [Scan], next: [Scan]) {
  require has_fewest_surprises(order), all_precede(order, next)
  require every at in 1..next.size { not is_gap(next, at) }
  require next.size > 8 or is_least_surprising(next, ends_on_loan(order))
  claim has_fewest_surprises(order + next)

  both = order + next
  prove every end in 0..=both.size {
    every start in 0..end {
      if is_group(both, start, end) and end - start <= 8 {
        is_least_surprising(both[start..end], ends_on_loan(both[..start]))
      }
    }
  } by {
    if is_group(both, start, end) { is_old_group_or_next(order, next, start, end) }
  }
}

proof fn is_old_group_or_next(order: [Scan], next: [Scan], start: Int, end: Int) {
  require all_precede(order, next), start < end, is_group(order + next, start, end)
  require every at in 1..next.size { not is_gap(next, at) }
  claim if end <= order.size {
    is_group(order, start, end)
  } else {
    start == order.size and end == order.size + next.size
  }

  prove every at in 0..=next.size {
    if is_gap(order + next, order.size + at) { is_gap(next, at) }
  }
}
