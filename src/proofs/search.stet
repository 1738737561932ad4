// Why the plans give an order that no other beats.
part of search

spec fn includes(subset: Subset, at: Int) -> Bool { 0 <= at < max_scans and has(subset, at) }

proof fn removes_just_one(subset: Subset, at: Position) {
  require has(subset, at)
  claim without(subset, at) < subset
  claim every other in 0..8 {
    has(without(subset, at), other) == (has(subset, other) and other != at)
  }
}

spec fn members(group: [Scan], subset: Subset) -> [Scan] {
  claim every at, scan in group {
    if includes(subset, at) { result.has(scan) }
  }

  claim every scan in result {
    any at in 0..group.size { includes(subset, at) and group[at] == scan }
  }

  last = group.last() else return []
  members(group[..group.size - 1], subset)
    + if includes(subset, group.size - 1) { [last] } else { [] }
}

proof fn members_of_all(group: [Scan], whole: Subset) {
  require every at in 0..group.size { includes(whole, at) }
  claim members(group, whole) == group
}

proof fn loses_one_member(group: [Scan], subset: Subset, at: Position) {
  require has(subset, at)
  decreases group.size
  claim if at < group.size {
    is_permutation(members(group, subset), [group[at]] + members(group, without(subset, at)))
  } else {
    members(group, subset) == members(group, without(subset, at))
  }

  if group.size > 0 { loses_one_member(group[..group.size - 1], subset, at) }
}

// The surprises that the plans give for a subset.
spec fn planned(plans: [Plans], left: Subset, is_on_loan: Bool) -> Int? {
  if left == 0 { return 0 }
  (try (try plans.get(left)).given(is_on_loan)).surprises
}

spec fn can_go_next(group: [Scan], left: Subset, next: Int) -> Bool {
  includes(left, next) and next < group.size and every at, other in group {
    if at != next and includes(left, at) { not has_to_precede(other, group[next]) }
  }
}

spec fn planned_from(
  group: [Scan],
  plans: [Plans],
  left: Subset,
  next: Int,
  is_on_loan: Bool,
) -> Int? {
  if not can_go_next(group, left, next) { return none }
  scan = group[next]
  later = try planned(plans, without(left, next), scan.is_checkout())
  later + if scan.is_checkout() == is_on_loan { 1 } else { 0 }
}

spec fn is_best(
  plan: Plan?,
  group: [Scan],
  plans: [Plans],
  left: Subset,
  is_on_loan: Bool,
) -> Bool {
  (plan is not some(chosen)
      or planned_from(group, plans, left, chosen.next, is_on_loan) == chosen.surprises)
    and every next in 0..group.size {
      if planned_from(group, plans, left, next, is_on_loan) is some(count) {
        plan is some(chosen) and chosen.surprises <= count
      }
    }
}

spec fn are_best(plans: [Plans], group: [Scan]) -> Bool {
  plans.size <= 256 and every left, own in plans {
    is_best(own.on_shelf, group, plans[..left], u8(left), false)
      and is_best(own.on_loan, group, plans[..left], u8(left), true)
  }
}

proof fn is_best_of_all(plans: [Plans], group: [Scan], left: Subset, is_on_loan: Bool) {
  require are_best(plans, group), left < plans.size
  claim is_best(plans[left].given(is_on_loan), group, plans, left, is_on_loan)

  prove every next in 0..8 {
    planned_from(group, plans, left, next, is_on_loan)
      == planned_from(group, plans[..left], left, next, is_on_loan)
  }
}

proof fn no_order_beats(
  plans: [Plans],
  group: [Scan],
  left: Subset,
  is_on_loan: Bool,
  other: [Scan],
) {
  require group.size <= max_scans, are_best(plans, group), left < plans.size
  require every at in 0..8 {
    if has(left, at) { at < group.size }
  }

  require is_permutation(other, members(group, left)), keeps_bounds_and_turns(other)
  decreases other.size
  claim planned(plans, left, is_on_loan) is some(count) and count <= surprises(other, is_on_loan)

  if other.size == 0 { return }

  prove members(group, left).has(other[0])
  next = range_list(0, group.size).first_where(at => includes(left, at) and group[at] == other[0])
    else return
  removes_just_one(left, next)
  loses_one_member(group, left, next)
  prove is_permutation(other[1..], members(group, without(left, next)))
  prove every scan in other[1..] { not has_to_precede(scan, other[0]) }
  prove can_go_next(group, left, next)
  no_order_beats(plans, group, without(left, next), other[0].is_checkout(), other[1..])

  // The other order's first scan was one of those that the best plan was chosen from.
  is_best_of_all(plans, group, left, is_on_loan)
}
