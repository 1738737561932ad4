import random
import ./draws { DrawnScanAndRescans, DrawnStep, records_of, scans_with_rescans }
import ./ledger
import ./records { Stamp, corrections_in, scans_in }
import ./samples { all_from, back, out, renew }

fn corrected(scans: [Scan], corrections: [Correction]) -> List<Scan> {
  Corrections(scans, corrections).apply(scans)
}

fn correct(scan: Scan, amendment: Amendment, at: Int = 0) -> Correction {
  Correction { stamp: Stamp { at, desk: "east", number: at + 1 }, named: scan.id(), amendment }
}

test "a retime covers a scan and all its rescans, whichever it names" {
  scan = each(out("ann", 1), renew("ann", 1), back(1))
  scans = all_from("main", [scan, scan, renew("bo", 2), scan])
  bounds = back(5, 6).bounds
  expect corrected(scans, [correct(scans[each(0, 1, 3)], :retime(bounds))])
      .map(other => other.bounds)
    == [bounds, bounds, scans[2].bounds, bounds]
}

test "a void covers a scan and its later rescans" {
  scan = each(out("ann", 1), renew("ann", 1), back(1))
  scans = all_from("main", [scan, scan, renew("bo", 2), scan])
  (named, left) = each((0, "3"), (1, "1 3"), (3, "1 2 3"))
  expect corrected(scans, [correct(scans[named], :void)]).map(other => "{other.number}").join(" ")
    == left
}

test "a rescan is before a void by its number at the same desk, and by its time at another" {
  (desk, number, at, is_before) = each(
    ("main", 4, 5, true),
    ("main", 2, 5, false),
    ("east", 1, 5, true),
    ("van", 1, 5, true),
    ("east", 9, 4, false),
    ("van", 9, 4, false),
  )
  scans = [back(1), Scan { ..back(1), number: 3, at: 5 }]
  void = Correction { stamp: Stamp { at, desk, number }, named: scans[0].id(), amendment: :void }
  expect corrected(scans, [void]).is_empty() == is_before
}

test "a void isn't overruled while it counts for any scan" {
  scans = all_from("main", [back(1), back(1)])
  first = each(0, 1)
  voids = [correct(scans[first], :void), correct(scans[1 - first], :void, 1)]
  expect Corrections(scans, voids).is_overruled(voids[0]) == (first == 1)
}

test "what a correction covers goes by the scans as recorded, and not as corrected" {
  scans = all_from("main", [out("ann", 1), back(1), out("ann", 1)])
  voided = correct(scans[1], :void)
  expect ledger.books_of(corrected(scans, [voided]), 9)[0].rescans.size == 1
  expect corrected(scans, [voided, correct(scans[2], :void, 1)]) == [scans[0]]
}

test "a second retime replaces the first, and a restore undoes either" {
  scans = all_from("main", [back(1)])
  first = correct(scans[0], each(Amendment.void, Amendment.retime(back(2).bounds)))
  expect corrected(scans, [first, correct(scans[0], :retime(back(3).bounds), 1)]) == [back(3)]
  expect corrected(scans, [correct(scans[0], :restore, 1), first]) == scans
}

test "a correction of a scan that isn't here covers nothing, even if its original is" {
  scans = all_from("main", [back(1), back(1)])
  voids = [correct(scans[1], :void), correct(scans[1], :void, 1)]
  corrections = Corrections(scans[..1], voids)
  expect corrections.apply(scans[..1]) == scans[..1]
  expect corrections.original_for(voids[0]) is none and not corrections.is_overruled(voids[0])
}

// A slow model, from the words of README.md. It follows a rescan back, a scan at a time, to the one
// that it repeats.
fn first_made(scan: Scan, scans: [Scan]) -> Scan {
  earlier = scans.filter(
    other => other.barcode == scan.barcode
      and other.desk == scan.desk
      and other.number < scan.number
  )
  previous = if scan.action is :renewal(_) {
    earlier.filter(other => other.action == scan.action and other.bounds == scan.bounds)
  } else {
    earlier.filter(other => other.action is not :renewal(_))
  }

  last = previous.max_by(other => other.number) else return scan
  if last.action == scan.action and last.bounds == scan.bounds {
    first_made(last, scans)
  } else {
    scan
  }
}

fn is_covered(scan: Scan, correction: Correction, scans: [Scan]) -> Bool {
  named = scans.first_where(other => other.id() == correction.named) else return false
  if first_made(named, scans) != first_made(scan, scans) { return false }
  if correction.amendment is not :void or scan == named { return true }

  is_before = if correction.stamp.desk == scan.desk {
    scan.number < correction.stamp.number
  } else {
    scan.at <= correction.stamp.at
  }

  scan.number > named.number and is_before
}

fn expect_slow_model(scans: [Scan], corrections: [Correction]) {
  var expected = List<Scan>(), counting = Set<Correction>()
  for scan in scans {
    last = corrections
      .filter(correction => is_covered(scan, correction, scans))
      .max_by(
        correction => (correction.stamp.at, correction.stamp.desk[..], correction.stamp.number)
      )
    match last?.amendment {
      none | some(:restore) => expected.push(scan)
      some(:retime(bounds)) => expected.push(Scan { ..scan, bounds })
      some(:void) => {}
    }

    if last is some(correction) { counting.add(correction) }
  }

  actual = Corrections(scans, corrections)
  expect actual.apply(scans) == expected
  for correction in corrections {
    is_here = scans.any(scan => scan.id() == correction.named)
    expect actual.is_overruled(correction) == (is_here and not counting.has(correction))
  }
}

test "the corrected scans and the overruled corrections match a slow model" (
  drawn: List<DrawnScanAndRescans>,
  steps: List<DrawnStep>,
  missing: u8,
) {
  set_time_limit(120s)
  records = records_of(scans_with_rescans(drawn.first_items(12)), steps)
  made = scans_in(records)
  expect_slow_model(made[..max(made.size - Int(missing) % 4, 0)], corrections_in(records))
}

test "they match it when every scan has the same bounds, too" (steps: List<DrawnStep>) {
  records = records_of([], steps)
  expect_slow_model(scans_in(records), corrections_in(records))
}

test "the ledger doesn't depend on how the scans and corrections arrived" (
  drawn: List<DrawnScanAndRescans>,
  steps: List<DrawnStep>,
  seed: u32,
) {
  records = records_of(scans_with_rescans(drawn), steps)
  var scans = scans_in(records), corrections = corrections_in(records), rng = random.new(seed)
  expected = ledger.books_of(corrected(scans, corrections), 120)
  rng.shuffle(edit scans)
  rng.shuffle(edit corrections)
  expect ledger.books_of(corrected(scans, corrections), 120) == expected
}

test "restoring each scan that was named undoes every correction" (
  drawn: List<DrawnScanAndRescans>,
  steps: List<DrawnStep>,
) {
  records = records_of(scans_with_rescans(drawn), steps)
  (scans, corrections) = (scans_in(records), corrections_in(records))
  restores = corrections.map(correction => Correction {
    ..correction,
    stamp: Stamp { ..correction.stamp, at: steps.size + 1 },
    amendment: :restore,
  })

  expect corrected(scans, restores + corrections) == scans
}

// This goes by the order of the steps, and knows nothing of rescans or of which correction counts.
test "a scan only goes missing if it was made between a void and the scan that it names" (
  steps: List<DrawnStep>,
) {
  records = records_of([], steps)
  kept = corrected(scans_in(records), corrections_in(records)).map(scan => scan.id())
  for position, record in records {
    scan = record.scan() else continue
    if kept.has(scan.id()) { continue }

    // Another desk can't tell which of two steps in one minute came first.
    since = records[position..]
      + records[..position].filter(other => other.at == record.at and other.desk != record.desk)
    so_far = scans_in(records[..=position]).map(made => made.id())
    expect corrections_in(since).any(one => one.amendment is :void and so_far.has(one.named))
  }
}
