import ./records { Amendment, Stamp }
import ./samples { all_from, back, out }

// main#2 is a rescan of main#1.
fn three_scans() -> List<Scan> { all_from("main", [out("ann", 1), out("ann", 1), back(1)]) }

const settled_at = Stamp { at: 5, desk: "main", number: 7 }

// Each list is the numbers of some of the three scans.
fn is_settled(listed: [Int], settled: [List<Int>], corrections: [Correction] = []) -> Bool {
  scans = three_scans()
  settlements = settled.map(numbers => Settlement {
    stamp: settled_at,
    named: numbers.map(number => scans[number - 1].id()),
  })

  Settlements(settlements)
    .is_settled(listed.map(number => scans[number - 1]), Corrections(scans, corrections))
}

fn correct(number: Int, stamp: Stamp, amendment: Amendment = :restore) -> Correction {
  Correction { stamp, named: three_scans()[number - 1].id(), amendment }
}

test "one settlement has to name every scan that the dispute lists" {
  expect is_settled([1, 3], [[3, 2, 1, 3]]) and is_settled([1, 3], [[1], [1, 3], [3]])
  expect not is_settled([1, 3], []) and not is_settled([1, 3], [[1], [3]])
}

test "naming a scan doesn't name its rescans, or its original" {
  expect not is_settled([1, 2], [[each(1, 2)]]) and not is_settled([1], [[2]])
}

test "a correction undoes a settlement that it comes after, by time, desk name and number" {
  (at, desk, number, is_after) = each(
    (4, "van", 9, false),
    (5, "east", 9, false),
    (5, "main", 6, false),
    (5, "main", 8, true),
    (5, "van", 1, true),
    (6, "east", 1, true),
  )
  amendment = each(Amendment.restore, Amendment.retime(back(1).bounds))
  correction = correct(each(1, 2, 3), Stamp { at, desk, number }, amendment)
  expect is_settled([1, 3], [[1, 3]], [correction]) == not is_after
}

test "a void of a rescan leaves its original's dispute settled, but not its own" {
  void = correct(2, Stamp { ..settled_at, at: 6 }, :void)
  expect is_settled([1, 3], [[1, 2, 3]], [void]) and not is_settled([1, 2], [[1, 2, 3]], [void])
}

test "a correction of a scan that the dispute doesn't list leaves it settled" {
  expect is_settled([1, 2], [[1, 2, 3]], [correct(3, Stamp { ..settled_at, at: 6 }, :void)])
}
