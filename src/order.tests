import random
import ./draws { DrawnScan, scans_of }
import ./samples { back, from, out }

// Whether these scans come out in this order, given either way round.
fn is_kept(order: [Scan]) -> Bool {
  likeliest(order) == order and likeliest(order.reversed()) == order
}

test "bounds that don't overlap decide the order" {
  expect is_kept([])
  expect is_kept([from("van", 1, back(1, 2)), from("main", 1, out("ann", 3, 4))])
}

test "a return that overlaps a checkout closes it, if the copy was on the shelf" {
  expect is_kept([from("van", 1, out("ann", 2, 9)), from("main", 1, back(1, 3))])
}

test "a return that overlaps a checkout goes first, if the copy was on loan" {
  expect is_kept([
    from("main", 1, out("ann", 1)),
    from("van", 1, back(5, 9)),
    from("main", 2, out("bo", 6)),
  ])
}

test "a desk's overlapping scans stay in the order that it made them" {
  expect is_kept([from("van", 1, back(1, 5)), from("van", 2, out("ann", 1, 4))])
}

test "a slip that was entered late goes where its bounds say" {
  expect is_kept([
    from("van", 2, out("ann", 1, 3)),
    from("main", 1, back(2)),
    from("van", 1, out("bo", 9)),
  ])
}

test "of two overlapping checkouts, the one that may be later keeps the copy" {
  expect is_kept([from("van", 1, out("bo", 2, 3)), from("main", 1, out("ann", 1, 4))])
}

test "the order doesn't depend on how the scans arrived" (drawn: List<DrawnScan>, seed: u32) {
  handovers = scans_of(drawn).filter(scan => scan.is_handover())
  var shuffled = copy handovers, rng = random.new(seed)
  rng.shuffle(edit shuffled)
  expect likeliest(shuffled) == likeliest(handovers)
}

test "a slip that was entered late stays behind an earlier scan that it overlaps" {
  expect is_kept([
    from("van", 1, out("ann", 1, 9)),
    from("van", 3, out("bo", 2, 3)),
    from("van", 2, back(8, 9)),
  ])
}

test "the order is the one that the rules describe" (drawn: List<DrawnScan>) {
  handovers = scans_of(drawn).filter(scan => scan.action is not :renewal(_))
  expect likeliest(handovers) == order_by_the_rules(handovers)
}

// These come from four desks, and overlap so often that their groups are large.
data Crowded { is_checkout: Bool, desk: Quarter, first: Quarter, width: Quarter }
type Quarter = Int where 0 <= it <= 3
type Crowd = List<Crowded> where it.size <= 10

test "so is the order of a large group, after a checkout or a return" (
  crowd: Crowd,
  is_on_loan: Bool,
) {
  var handovers: List<Scan> = [from("main", 1, if is_on_loan { out("cy", 0) } else { back(0) })]
  for at, drawn in crowd {
    (first, last) = (1 + drawn.first, 1 + drawn.first + drawn.width)
    scan = if drawn.is_checkout { out("ann", first, last) } else { back(first, last) }
    handovers.push(from("desk{drawn.desk}", at + 1, scan))
  }

  expect likeliest(handovers) == order_by_the_rules(handovers)
}

test "a history that really happened, with every scan made, is shown with no surprise" (
  crowd: Crowd,
) {
  var handovers = List<Scan>()
  for at, drawn in crowd.first_items(8) {
    // The scan was really made on day 10 + at, and its bounds reach the next one's.
    (first, last) = (10 + at - 3 * drawn.first, 11 + at + 3 * drawn.width)
    scan = if at % 2 == 0 { out("ann", first, last) } else { back(first, last) }
    handovers.push(from("desk{drawn.desk}", at + 1, scan))
  }

  expect count_surprises(likeliest(handovers)) == 0
}

// A slow model, which tries every order of each small group.
fn order_by_the_rules(handovers: [Scan]) -> List<Scan> {
  var order = List<Scan>()
  while order.size < handovers.size {
    group = earliest_group(handovers.filter(scan => not order.has(scan)))
    if group.size > 8 or has_tangle(group) {
      order = by_preference_alone(order, group)
    } else {
      order = every_order(order, group)
          .min_by(found => (count_surprises(found), preferences(found)))
        else panic("a group with no tangle has an order")
    }
  }

  order
}

fn earliest_group(waiting: [Scan]) -> List<Scan> {
  var group: List<Scan> = [waiting.min_by(scan => scan.bounds.earliest) else panic("one waits")]
  loop {
    grown = waiting.filter(scan => group.any(member => overlap(scan, member)))
    if grown.size == group.size { return grown }
    group = grown
  }
}

fn overlap(a: Scan, b: Scan) -> Bool {
  a.bounds.earliest <= b.bounds.latest and b.bounds.earliest <= a.bounds.latest
}

fn has_tangle(group: [Scan]) -> Bool {
  group.any(third => {
    ahead_of(third, group).any(second => {
      ahead_of(second, group).any(first => third.bounds.latest < first.bounds.earliest)
    })
  })
}

// Every way to go on from `shown` that keeps the bounds and each desk's own order.
fn every_order(shown: [Scan], waiting: [Scan]) -> List<List<Scan>> {
  if waiting.is_empty() { return [copy shown] }

  allowed_next(waiting)
    .filter(scan => ahead_of(scan, waiting).is_empty())
    .flat_map(scan => every_order(shown + [scan], waiting.filter(other => other != scan)))
}

fn allowed_next(waiting: [Scan]) -> List<Scan> {
  waiting.filter(scan => waiting.all(other => scan.bounds.earliest <= other.bounds.latest))
}

fn count_surprises(order: [Scan]) -> Int { preferences(order).count(found => found.0) }

fn preferences(order: [Scan]) -> List<(Bool, Int, Text, Int)> {
  List.filled_by(order.size, at => preference_after(order[..at], order[at]))
}

fn preference_after(shown: [Scan], scan: Scan) -> (Bool, Int, Text, Int) {
  is_on_loan = shown.last()?.action is some(:checkout(_))
  is_expected = if is_on_loan { scan.action is :checkin } else { scan.action is :checkout(_) }
  (not is_expected, scan.bounds.latest, scan.desk, scan.number)
}

// This compares each waiting scan with all the others.
fn by_preference_alone(shown: [Scan], group: [Scan]) -> List<Scan> {
  var order = copy shown
  for _ in group {
    waiting = group.filter(scan => not order.has(scan))
    allowed = allowed_next(waiting)
    in_turn = allowed.filter(scan => ahead_of(scan, waiting).is_empty())
    choices = if in_turn.is_empty() { ways_out_of_a_tangle(allowed, waiting) } else { in_turn }
    next = choices.min_by(scan => preference_after(order, scan))
    order.push(next else panic("some scan can go next"))
  }

  order
}

fn ahead_of(scan: Scan, waiting: [Scan]) -> List<Scan> {
  waiting.filter(other => {
    other.desk == scan.desk
      and other.number < scan.number
      and other.bounds.earliest <= scan.bounds.latest
  })
}

fn ways_out_of_a_tangle(allowed: [Scan], waiting: [Scan]) -> List<Scan> {
  urgent = allowed.min_by(scan => (scan.bounds.latest, scan.desk[..])) else panic("one is allowed")
  own = allowed.filter(scan => scan.desk == urgent.desk).sorted_by(scan => scan.number)
  ahead = ahead_of(own[0], waiting)
  skipped = ahead.max_by(scan => scan.number) else panic("none is in turn")
  [own[0], own.filter(scan => scan.bounds.latest < skipped.bounds.earliest)[0]]
}

// No order keeps both these bounds and these numbers, since #3 is surely before #1.
fn tangled_van() -> List<Scan> {
  [from("van", 1, out("bo", 8, 9)), from("van", 2, back(1, 9)), from("van", 3, back(2))]
}

test "one desk's late slip doesn't reorder another desk's scans" {
  at_main = [from("main", 1, back(20)), from("main", 2, out("cy", 1, 20))]
  expect likeliest(tangled_van() + at_main).last_items(2) == at_main
}

test "two late slips stay in the order that they were entered" {
  order = likeliest(tangled_van() + [from("van", 4, out("cy", 2))])
  expect order.map(scan => scan.number).filter(number => number >= 3) == [3, 4]
}

test "a tangle is undone in whichever way needs no explaining" {
  expect is_kept([
    from("van", 2, out("ann", 1, 9)),
    from("van", 3, back(2)),
    from("van", 1, out("bo", 8, 9)),
  ])
  expect is_kept([
    from("van", 3, out("ann", 2)),
    from("van", 1, back(8, 9)),
    from("van", 2, out("bo", 1, 9)),
  ])
}
