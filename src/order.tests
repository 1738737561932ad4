import random
import ./samples { Sketch, back, from, out, scans_of }

// Whether these scans come out in this order, given either way round.
fn is_kept(order: [Scan]) -> Bool {
  likeliest(order) == order and likeliest(order.reversed()) == order
}

test "bounds that don't overlap decide the order" {
  expect is_kept([])
  expect is_kept([from("van", 1, back(1, 2)), from("main", 1, out("ann", 3, 4))])
}

test "a return that overlaps a checkout closes it, if the copy was on the shelf" {
  expect is_kept([from("van", 1, out("ann", 2, 9)), from("main", 1, back(1, 3))])
}

test "a return that overlaps a checkout goes first, if the copy was on loan" {
  expect is_kept([
    from("main", 1, out("ann", 1)),
    from("van", 1, back(5, 9)),
    from("main", 2, out("bo", 6)),
  ])
}

test "a desk's overlapping scans stay in the order that it made them" {
  expect is_kept([from("van", 1, back(1, 5)), from("van", 2, out("ann", 1, 4))])
}

test "a slip that was entered late goes where its bounds say" {
  expect is_kept([
    from("van", 2, out("ann", 1, 3)),
    from("main", 1, back(2)),
    from("van", 1, out("bo", 9)),
  ])
}

test "of two overlapping checkouts, the one that may be later keeps the copy" {
  expect is_kept([from("van", 1, out("bo", 2, 3)), from("main", 1, out("ann", 1, 4))])
}

test "the order doesn't depend on how the scans arrived" (sketches: List<Sketch>, seed: u32) {
  handovers = scans_of(sketches).filter(scan => scan.is_handover())
  var shuffled = copy handovers, rng = random.new(seed)
  rng.shuffle(edit shuffled)
  expect likeliest(shuffled) == likeliest(handovers)
}
