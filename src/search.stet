// Finds the order of a small group of checkouts and returns that has the fewest surprises.
//
// How a history best goes on depends only on which scans are left, and on whether the copy is on
// loan. So 8 scans take 512 plans, where they can have 40,320 orders.
import ./order { is_least_surprising, keeps_bounds_and_turns, surprises }
import ./scans { Scan }

part proofs/search

pub const max_scans = 8

// Some of a group's scans, with a bit for each position.
type Subset = u8
type Position = Int where 0 <= it < max_scans

fn has(subset: Subset, at: Position) -> Bool { ((subset >> at) & 1) == 1 }

fn without(subset: Subset, at: Position) -> Subset { subset & ~(u8(1) << at) }

// The scan that goes next, and the surprises from there to the end of the group.
data Plan { next: Position, surprises: Int }

// The best plans for one subset. A subset with a tangle has none.
data Plans { on_shelf: Plan?, on_loan: Plan? }

fn Plans.given(self, is_on_loan: Bool) -> Plan? {
  if is_on_loan { @on_loan } else { @on_shelf }
}

// Returns none if no order keeps both the bounds and each desk's own order. The last ties go to the
// scan that's listed first.
pub fn least_surprising(group: [Scan], is_on_loan: Bool) -> List<Scan>? {
  require group.size <= max_scans
  claim if result is some(best) {
    is_permutation(best, group)
      and keeps_bounds_and_turns(best)
      and is_least_surprising(best, is_on_loan)
  }

  claim if result is none {
    every other: List<Scan> {
      not (is_permutation(other, group) and keeps_bounds_and_turns(other))
    }
  }

  whole = u8((1 << group.size) - 1)
  plans = plan_each_subset(group, whole)
  proof members_of_all(group, whole)
  prove every other: List<Scan> {
    if is_permutation(other, group) and keeps_bounds_and_turns(other) {
      planned(plans, whole, is_on_loan) is some(count) and count <= surprises(other, is_on_loan)
    }
  } by {
    no_order_beats(plans, group, whole, is_on_loan, other)
  }

  follow(group, plans, whole, is_on_loan)
}

fn follow(group: [Scan], plans: [Plans], left: Subset, is_on_loan: Bool) -> List<Scan>? {
  proved require are_best(plans, group) and left < plans.size
  claim (result is none) == (planned(plans, left, is_on_loan) is none)
  claim if result is some(found) {
    is_permutation(found, members(group, left))
      and keeps_bounds_and_turns(found)
      and planned(plans, left, is_on_loan) == surprises(found, is_on_loan)
  }

  if left == 0 { return [] }

  plan = try plans[left].given(is_on_loan)
  scan = group[plan.next]
  proof is_best_of_all(plans, group, left, is_on_loan)
  proof removes_just_one(left, plan.next)
  proof loses_one_member(group, left, plan.next)
  rest = try follow(group, plans, without(left, plan.next), scan.is_checkout())
  prove every other in rest { not has_to_precede(other, scan) }
  [scan] + rest
}

// Taking a scan out of a subset makes a smaller number, whose plans have been made by then.
fn plan_each_subset(group: [Scan], whole: Subset) -> List<Plans> {
  claim result.size == whole + 1 and are_best(result, group)

  var plans = List<Plans>()
  for left in 0..Int(whole) + 1 {
    on_shelf = best_plan(group, plans, u8(left), is_on_loan: false)
    on_loan = best_plan(group, plans, u8(left), is_on_loan: true)
    plans.push(Plans { on_shelf, on_loan })
  }

  plans
}

fn best_plan(group: [Scan], plans: [Plans], left: Subset, is_on_loan: Bool) -> Plan? {
  claim is_best(result, group, plans, left, is_on_loan)

  var best: Plan? = none
  for next in 0..group.size {
    invariant if best is some(chosen) {
      planned_from(group, plans, left, chosen.next, is_on_loan) == chosen.surprises
    }

    invariant every done in 0..next {
      if planned_from(group, plans, left, done, is_on_loan) is some(count) {
        best is some(chosen) and chosen.surprises <= count
      }
    }

    plan = plan_from(group, plans, left, next, is_on_loan) else continue
    if best is some(other) and rank(other, group, is_on_loan) <= rank(plan, group, is_on_loan) {
      continue
    }

    best = plan
  }

  best
}

// Less is better.
fn rank(plan: Plan, group: [Scan], is_on_loan: Bool) -> (Int, Bool, Int) {
  scan = group[plan.next]
  (plan.surprises, scan.is_surprise(is_on_loan), scan.bounds.latest)
}

// The best plan that begins with this scan, if it can go next.
fn plan_from(
  group: [Scan],
  plans: [Plans],
  left: Subset,
  next: Position,
  is_on_loan: Bool,
) -> Plan? {
  require next < group.size <= max_scans
  claim if result is some(plan) { plan.next == next }
  claim result?.surprises == planned_from(group, plans, left, next, is_on_loan)

  if not has(left, next) { return none }

  scan = group[next]
  rest = without(left, next)
  later = if rest == 0 { 0 } else { (try plans[rest].given(scan.is_checkout())).surprises }
  for at, other in group {
    if has(rest, at) and has_to_precede(other, scan) { return none }
  }

  Plan { next, surprises: later + if scan.is_surprise(is_on_loan) { 1 } else { 0 } }
}

// A scan that was entered late, as from a paper slip, has bounds that overrule its number.
fn has_to_precede(scan: Scan, other: Scan) -> Bool {
  scan.is_surely_before(other)
    or (scan.number < other.number and scan.desk == other.desk and not other.is_surely_before(scan))
}
