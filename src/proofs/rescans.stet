// Why one pass over the sorted scans finds just the rescans, and why none are left after it.
part of rescans

import ./filters { filter_twice }

// Whether `last` is a handover that all the later ones before `end` repeat, or there's no handover.
spec fn stands_for_latest(scans: [Scan], last: Size?, end: Int) -> Bool {
  end <= scans.size and match last {
    none => every at in 0..end { not scans[at].is_handover() }
    some(first) => first < end and scans[first].is_handover() and every at in first + 1..end {
      if scans[at].is_handover() { reads_the_same(scans[at], scans[first]) }
    }
  }
}

proof fn every_pair_is_in_order(scans: [Scan]) {
  require is_in_desk_order(scans)
  claim every b in 0..scans.size {
    every a in 0..b { is_listed_before(scans[a], scans[b]) }
  }
}

proof fn last_handover_decides(scans: [Scan], last: Size?, at: Int) {
  require is_in_desk_order(scans), 0 <= at < scans.size, stands_for_latest(scans, last, at)
  claim if scans[at].is_handover() {
    is_rescan(scans[at], scans) == (last is some(first) and reads_the_same(scans[at], scans[first]))
  }

  every_pair_is_in_order(scans)
  if scans[..at].find_last_where(scan => scan.is_handover()) is some(previous) {
    prove if scans[previous].desk == scans[at].desk {
      is_previous_handover(scans[previous], scans[at], scans)
    }

    prove every other in 0..scans.size {
      if is_previous_handover(scans[other], scans[at], scans) { other == previous }
    }
  }
}

// Whether the map has just the renewals before `end`, each with the position of one like it.
spec fn has_each_renewal(positions: Map<Reading, Size>, scans: [Scan], end: Int) -> Bool {
  end <= scans.size
    and (every reading, at in positions { at < end and reading_of(scans[at]) == reading })
    and every at in 0..end {
      scans[at].is_handover() or positions.has(reading_of(scans[at]))
    }
}

proof fn first_renewals_decide(scans: [Scan], positions: Map<Reading, Size>, at: Int) {
  require is_in_desk_order(scans), 0 <= at < scans.size, has_each_renewal(positions, scans, at)
  claim if not scans[at].is_handover() {
    is_rescan(scans[at], scans)
      == (positions.get(reading_of(scans[at])) is some(first)
        and reads_the_same(scans[at], scans[first]))
  }

  every_pair_is_in_order(scans)
}

pub proof fn none_are_left(scans: [Scan]) {
  require is_in_desk_order(scans)
  claim is_in_desk_order(without_rescans(scans))
  claim without_rescans(without_rescans(scans)) == without_rescans(scans)

  every_pair_is_in_order(scans)
  kept = without_rescans(scans)
  prove every scan in kept { not is_rescan(scan, kept) } by { stays_no_rescan(scans, scan) }
}

proof fn stays_no_rescan(scans: [Scan], scan: Scan) {
  require is_in_desk_order(scans)
  claim if is_rescan(scan, without_rescans(scans)) { is_rescan(scan, scans) }

  if not scan.is_handover() { return }
  kept = without_rescans(scans)
  previous = kept.first_where(
    other => is_previous_handover(other, scan, kept)
      and other.action == scan.action
      and other.bounds == scan.bounds
  ) else return
  latest = scans.filter(other => is_earlier_handover(other, scan)).max_by(other => other.number)
    else return
  repeats_the_last_kept(scans, scan, previous, latest)
}

// Between a scan and the last handover that's kept before it, there are only that one's rescans.
proof fn repeats_the_last_kept(scans: [Scan], scan: Scan, previous: Scan, between: Scan) {
  require is_in_desk_order(scans), scans.has(previous), scans.has(between)
  require is_previous_handover(previous, scan, without_rescans(scans))
  require is_earlier_handover(between, scan) and previous.number <= between.number
  decreases between.number
  claim between.action == previous.action and between.bounds == previous.bounds

  every_pair_is_in_order(scans)
  if between.number == previous.number { return }
  earlier = scans.first_where(
    other => is_previous_handover(other, between, scans)
      and other.action == between.action
      and other.bounds == between.bounds
  ) else return
  repeats_the_last_kept(scans, scan, previous, earlier)
}

// Whether the lists are the same, once any renewal with these bounds is left out of both.
pub spec fn differ_by_renewals(a: [Scan], b: [Scan], bounds: Bounds) -> Bool {
  a.filter(scan => not is_renewal_at(scan, bounds))
    == b.filter(scan => not is_renewal_at(scan, bounds))
}

pub spec fn is_renewal_at(scan: Scan, bounds: Bounds) -> Bool {
  scan.action is :renewal(_) and scan.bounds == bounds
}

// The new renewal may be a rescan, or may make one of a later renewal that's just like it.
pub proof fn renewal_changes_no_other(before: [Scan], after: [Scan], renewal: Scan, at: Size) {
  require renewal.action is :renewal(_)
  require at <= before.size and after == before[..at] + [renewal] + before[at..]
  claim differ_by_renewals(without_rescans(before), without_rescans(after), renewal.bounds)

  bounds = renewal.bounds
  prove every scan in after {
    is_renewal_at(scan, bounds) or is_rescan(scan, after) == is_rescan(scan, before)
  }

  filter_twice(
    before,
    scan => not is_rescan(scan, before),
    scan => not is_renewal_at(scan, bounds),
    scan => not is_rescan(scan, before) and not is_renewal_at(scan, bounds),
  )
  filter_twice(
    after,
    scan => not is_rescan(scan, after),
    scan => not is_renewal_at(scan, bounds),
    scan => not is_rescan(scan, before) and not is_renewal_at(scan, bounds),
  )
  prove before == before[..at] + before[at..]
}

pub proof fn none_is_twice(scans: [Scan]) {
  require is_in_desk_order(scans)
  claim are_distinct(scans)
}

pub proof fn order_is_ignored(a: [Scan], b: [Scan]) {
  require is_permutation(a, b)
  claim is_permutation(without_rescans(a), without_rescans(b))
  claim is_permutation(a.filter(scan => is_rescan(scan, a)), b.filter(scan => is_rescan(scan, b)))

  prove every scan in a { is_rescan(scan, a) == is_rescan(scan, b) }
}

pub proof fn desk_order_is_unique(a: [Scan], b: [Scan]) {
  require is_permutation(a, b), is_in_desk_order(a), is_in_desk_order(b)
  claim a == b

  permutation_sorted(a, b, (x, y) => is_listed_before(x, y))
}

pub proof fn adds_just_one(before: [Scan], after: [Scan], at: Size) {
  require is_in_desk_order(before), is_in_desk_order(after)
  require at < after.size, is_permutation(after, before + [after[at]])
  claim at <= before.size and after == before[..at] + [after[at]] + before[at..]

  rest = after[..at] + after[at + 1..]
  desk_order_is_unique(rest, before)
}

proof fn repeats_are_alike(scans: [Scan], first: Size, at: Int) {
  require is_in_desk_order(scans), first < at < scans.size, reads_the_same(scans[at], scans[first])
  require not scans[at].is_handover() or stands_for_latest(scans, first, at)
  claim are_alike(scans[first], scans[at], scans)

  every_pair_is_in_order(scans)
}

pub proof fn alike_passes_on(a: Scan, b: Scan, c: Scan, scans: [Scan]) {
  require are_alike(a, b, scans), are_alike(b, c, scans)
  claim are_alike(a, c, scans)
}

pub proof fn share_an_original(a: Scan, b: Scan, x: Scan, y: Scan, scans: [Scan]) {
  require are_distinct(scans), is_original(x, a, scans), is_original(y, b, scans)
  claim (x == y) == are_alike(a, b, scans)

  if not are_alike(a, b, scans) { return }
  later_is_a_rescan(x, y, scans)
  later_is_a_rescan(y, x, scans)
}

proof fn later_is_a_rescan(earlier: Scan, later: Scan, scans: [Scan]) {
  require scans.has(earlier), are_alike(earlier, later, scans)
  claim if earlier.number < later.number { is_rescan(later, scans) }

  if not later.is_handover() or earlier.number >= later.number { return }
  previous = scans.filter(other => is_earlier_handover(other, later)).max_by(other => other.number)
    else return
  prove is_rescan_of(later, previous, scans)
}
