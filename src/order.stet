// Puts a copy's checkouts and returns in one order. The time bounds decide where they can. Where
// they overlap, each desk's own order comes first, and then whatever needs the least explaining.
import ./scans { Scan }

pub spec fn respects_bounds(order: [Scan]) -> Bool {
  every later in 0..order.size {
    every earlier in 0..later { order[earlier].bounds.earliest <= order[later].bounds.latest }
  }
}

pub fn likeliest(handovers: [Scan]) -> List<Scan> {
  claim is_permutation(result, handovers)
  claim respects_bounds(result)

  // Sorting first makes every desk break ties in the same way.
  var waiting = handovers.sorted_by(scan => (scan.desk[..], scan.number)), order = List<Scan>()
  while not waiting.is_empty() {
    invariant is_permutation(order + waiting, handovers) and respects_bounds(order)
    invariant every placed in order {
      every scan in waiting { not scan.is_surely_before(placed) }
    }

    next = choose_next(waiting, is_on_loan: order.last() is some(last) and last.is_checkout())
    order.push(waiting.remove(next))
  }

  order
}

// `waiting` is sorted by desk and number.
fn choose_next(waiting: [Scan], is_on_loan: Bool) -> Size {
  require not waiting.is_empty()
  claim result < waiting.size
  claim every scan in waiting { not scan.is_surely_before(waiting[result]) }

  most_urgent = waiting.find_min_by(scan => scan.bounds.latest) else panic("a scan is waiting")
  var best = most_urgent, fewest = objections(waiting, most_urgent, is_on_loan)
  for at, scan in waiting {
    if waiting[most_urgent].is_surely_before(scan) { continue }
    found = objections(waiting, at, is_on_loan)
    if found < fewest {
      best = at
      fewest = found
    }
  }

  best
}

// What's wrong with taking this scan next, with the weightiest reason first. Less is better.
fn objections(waiting: [Scan], at: Size, is_on_loan: Bool) -> (Bool, Bool, Int) {
  require at < waiting.size

  scan = waiting[at]
  needs_explaining = scan.is_checkout() == is_on_loan
  (is_out_of_turn(waiting, at), needs_explaining, scan.bounds.latest)
}

// Whether an earlier scan of its desk is still waiting, and could go first. A scan that was entered
// late, as from a paper slip, has bounds that overrule its number.
fn is_out_of_turn(waiting: [Scan], at: Size) -> Bool {
  require at < waiting.size

  scan = waiting[at]
  for earlier in reverse 0..at {
    if waiting[earlier].desk != scan.desk { return false }
    if not scan.is_surely_before(waiting[earlier]) { return true }
  }

  false
}
