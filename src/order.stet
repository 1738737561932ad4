// Puts a copy's checkouts and returns in one order. The time bounds decide where they can. Where
// they overlap, each desk's own order comes first, and then whatever has the fewest surprises.
import ./scans { Scan, are_distinct }
import ./search

part proofs/order

pub spec fn respects_bounds(order: [Scan]) -> Bool {
  every later in 0..order.size {
    every earlier in 0..later { order[earlier].bounds.earliest <= order[later].bounds.latest }
  }
}

// Whether any two scans of one desk are in the order of their numbers, unless their bounds forbid
// it or they're in a tangle.
pub spec fn keeps_turns(order: [Scan], handovers: [Scan]) -> Bool {
  every later in 0..order.size {
    every earlier in 0..later { may_go_before(order[earlier], order[later], handovers) }
  }
}

spec fn may_go_before(scan: Scan, other: Scan, handovers: [Scan]) -> Bool {
  not has_earlier_turn(other, scan) or any third in handovers {
    is_tangle(other, scan, third) or is_tangle(third, other, scan)
  }
}

spec fn has_earlier_turn(scan: Scan, other: Scan) -> Bool {
  scan.desk == other.desk
    and scan.number < other.number
    and scan.bounds.earliest <= other.bounds.latest
}

// A late slip can leave no order that keeps both a desk's turns and the bounds: #1 overlaps #2, and
// #2 overlaps #3, but #3 is surely before #1.
spec fn is_tangle(first: Scan, second: Scan, third: Scan) -> Bool {
  has_earlier_turn(first, second)
    and has_earlier_turn(second, third)
    and third.bounds.latest < first.bounds.earliest
}

// Whether each group of up to 8 has the fewest surprises, going on from what's shown before it.
pub spec fn has_fewest_surprises(order: [Scan]) -> Bool {
  opaque

  every end in 0..=order.size {
    every start in 0..end {
      if is_group(order, start, end) and end - start <= 8 {
        is_least_surprising(order[start..end], ends_on_loan(order[..start]))
      }
    }
  }
}

spec fn is_group(order: [Scan], start: Int, end: Int) -> Bool {
  is_gap(order, start)
    and is_gap(order, end)
    and every at in start + 1..end { not is_gap(order, at) }
}

// Whether all the scans before this position are surely before all the others.
spec fn is_gap(scans: [Scan], at: Int) -> Bool {
  0 <= at <= scans.size and every later in at..scans.size {
    every earlier in 0..at { scans[earlier].bounds.latest < scans[later].bounds.earliest }
  }
}

spec fn ends_on_loan(order: [Scan]) -> Bool { order.last()?.action is some(:checkout(_)) }

// A group with a tangle has no order to be compared with.
pub spec fn is_least_surprising(group: [Scan], is_on_loan: Bool) -> Bool {
  every other: List<Scan> {
    if is_permutation(other, group) and keeps_bounds_and_turns(other) {
      surprises(group, is_on_loan) <= surprises(other, is_on_loan)
    }
  }
}

pub spec fn keeps_bounds_and_turns(order: [Scan]) -> Bool {
  respects_bounds(order) and every later in 0..order.size {
    every earlier in 0..later { not has_earlier_turn(order[later], order[earlier]) }
  }
}

// Counts the checkouts of a copy that's on loan, and the returns of one that's on the shelf.
pub spec fn surprises(order: [Scan], is_on_loan: Bool) -> Int {
  first = order.first() else return 0
  is_lent = first.action is :checkout(_)
  surprises(order[1..], is_lent) + if is_lent == is_on_loan { 1 } else { 0 }
}

pub fn likeliest(handovers: [Scan]) -> List<Scan> {
  claim is_permutation(result, handovers)
  claim respects_bounds(result)
  claim if are_distinct(handovers) { keeps_turns(result, handovers) }
  claim has_fewest_surprises(result)

  by_time = handovers.sorted_by(scan => scan.bounds.earliest)
  var order = List<Scan>()
  while order.size < by_time.size {
    // The claims hold of the whole groups so far, which no later scan can overlap.
    invariant is_ordered_up_to(order, by_time, handovers)

    group = first_group(by_time[order.size..])
    next = order_of_group(group, order.last() is some(last) and last.is_checkout())
    proof adds_a_group(order, next, by_time, handovers)
    order.append(next)
  }

  order
}

// The shortest run at the start whose scans are all surely before all the rest. The handovers are
// in an order that their bounds allow.
pub fn first_group(handovers: [Scan]) -> [Scan] {
  claim result.is_prefix_of(handovers) and (result.size > 0 or handovers.size == 0)
  claim is_group(handovers, 0, result.size)

  var latest = 0
  for at, scan in handovers {
    invariant every done in 0..at { handovers[done].bounds.latest <= latest }
    invariant if at == 0 {
      latest == 0
    } else {
      any done in 0..at { handovers[done].bounds.latest == latest }
    }

    latest = max(latest, scan.bounds.latest)
    if handovers[at + 1..].all(later => latest < later.bounds.earliest) {
      return handovers[..at + 1]
    }
  }

  handovers
}

fn order_of_group(group: [Scan], is_on_loan: Bool) -> List<Scan> {
  claim is_group_order(result, group, is_on_loan)

  // Sorting first makes every desk break ties in the same way.
  by_desk = group.sorted_by(scan => scan.desk_order())
  if group.size <= search.max_scans and search.least_surprising(by_desk, is_on_loan) is some(best) {
    return best
  }

  one_at_a_time(by_desk, is_on_loan)
}

fn one_at_a_time(handovers: [Scan], was_on_loan: Bool) -> List<Scan> {
  proved require is_by_desk(handovers)
  claim is_permutation(result, handovers)
  claim respects_bounds(result)
  claim if are_distinct(handovers) { keeps_turns(result, handovers) }

  var waiting = copy handovers, order = List<Scan>()
  while not waiting.is_empty() {
    invariant is_permutation(order + waiting, handovers) and respects_bounds(order)
    invariant every placed in order {
      every scan in waiting { not scan.is_surely_before(placed) }
    }

    invariant is_by_desk(waiting)
    invariant if are_distinct(handovers) { are_distinct(waiting) }
    invariant if are_distinct(handovers) {
      keeps_turns(order, handovers) and every placed in order {
        every scan in waiting { may_go_before(placed, scan, handovers) }
      }
    }

    is_on_loan = if order.last() is some(last) { last.is_checkout() } else { was_on_loan }
    next = choose_next(waiting, is_on_loan)
    order.push(waiting.remove(next))
  }

  order
}

fn choose_next(waiting: [Scan], is_on_loan: Bool) -> Size {
  require not waiting.is_empty()
  proved require is_by_desk(waiting)
  claim result < waiting.size
  claim every scan in waiting { not scan.is_surely_before(waiting[result]) }
  claim if are_distinct(waiting) {
    every scan in waiting { may_go_before(waiting[result], scan, waiting) }
  }

  most_urgent = waiting.find_min_by(scan => scan.bounds.latest) else panic("a scan is waiting")
  var best = most_urgent, fewest = objections(waiting, most_urgent, is_on_loan)
  for at, scan in waiting {
    invariant fewest.0 == not is_in_turn(waiting, best)
    invariant if fewest.0 {
      every done in 0..at { not is_free(waiting, done) }
    }

    if waiting[most_urgent].is_surely_before(scan) { continue }
    found = objections(waiting, at, is_on_loan)
    if found < fewest {
      best = at
      fewest = found
    }
  }

  (is_out_of_turn, _, _) = fewest
  if is_out_of_turn { untangle(waiting, most_urgent, is_on_loan) } else { best }
}

// If all the scans that could go next are out of turn, the most urgent one's desk has a tangle.
// This chooses its second or its third scan, so that no other turn is broken.
fn untangle(waiting: [Scan], most_urgent: Size, is_on_loan: Bool) -> Size {
  require most_urgent < waiting.size
  proved require is_by_desk(waiting)
  proved require every scan in waiting { waiting[most_urgent].bounds.latest <= scan.bounds.latest }
  proved require every at in 0..waiting.size { not is_free(waiting, at) }
  claim never panics
  claim result < waiting.size and not waiting[most_urgent].is_surely_before(waiting[result])
  claim if are_distinct(waiting) {
    every scan in waiting { may_go_before(waiting[result], scan, waiting) }
  }

  urgent = waiting[most_urgent]
  second = waiting.find_where(
    scan => scan.desk == urgent.desk and not urgent.is_surely_before(scan)
  ) else panic("the most urgent scan could go next")
  first = earlier_turn(waiting, second) else panic("every scan that could go next is out of turn")
  third = waiting.find_where(scan => {
    scan.desk == urgent.desk
      and not urgent.is_surely_before(scan)
      and scan.is_surely_before(waiting[first])
  }) else panic("the most urgent scan is surely before one that can't go next")

  prefers_third = objections(waiting, third, is_on_loan) < objections(waiting, second, is_on_loan)
  if prefers_third { third } else { second }
}

// What's wrong with taking this scan next, with the weightiest reason first. Less is better.
fn objections(waiting: [Scan], at: Size, is_on_loan: Bool) -> (Bool, Bool, Int) {
  require at < waiting.size
  claim if is_by_desk(waiting) { result.0 == not is_in_turn(waiting, at) }

  scan = waiting[at]
  (earlier_turn(waiting, at) is not none, scan.is_surprise(is_on_loan), scan.bounds.latest)
}

// Finds an earlier scan of its desk that's still waiting, and could go first. A scan that was
// entered late, as from a paper slip, has bounds that overrule its number.
fn earlier_turn(waiting: [Scan], at: Size) -> Size? {
  require at < waiting.size
  claim if is_by_desk(waiting) {
    match result {
      some(earlier) => earlier < at and holds_back(waiting[earlier], waiting[at])
      none => is_in_turn(waiting, at)
    }
  }

  scan = waiting[at]
  for earlier in reverse 0..at {
    if waiting[earlier].desk != scan.desk { return none }
    if not scan.is_surely_before(waiting[earlier]) { return earlier }
  }

  none
}
