import random
import ./ledger
import ./records { Stamp, corrections_in, scans_in }
import ./samples {
  Fix, Reading, Turn, back, corrections_of, from, out, read_repeatedly, records_of_turns, renew,
}

fn corrected(scans: [Scan], corrections: [Correction]) -> List<Scan> {
  Corrections(scans, corrections).apply(scans)
}

fn at_main(scans: [Scan]) -> List<Scan> {
  List.filled_by(scans.size, at => from("main", at + 1, scans[at]))
}

fn correct(scan: Scan, amendment: Amendment, at: Int = 0) -> Correction {
  Correction { stamp: Stamp { at, desk: "east", number: at + 1 }, named: scan.id(), amendment }
}

test "a correction covers a scan and all its rescans, whichever it names" {
  scan = each(out("ann", 1), renew("ann", 1), back(1))
  scans = at_main([scan, scan, renew("bo", 2), scan])
  named = scans[each(0, 1, 3)]
  expect corrected(scans, [correct(named, :void)]) == [scans[2]]

  bounds = back(5, 6).bounds
  expect corrected(scans, [correct(named, :retime(bounds))]).map(other => other.bounds)
    == [bounds, bounds, scans[2].bounds, bounds]
}

test "what a correction covers goes by the scans as recorded, and not as corrected" {
  scans = at_main([out("ann", 1), back(1), out("ann", 1)])
  voided = correct(scans[1], :void)
  expect ledger.books_of(corrected(scans, [voided]), 9)[0].rescans.size == 1
  expect corrected(scans, [voided, correct(scans[2], :void, 1)]) == [scans[0]]
}

test "a second retime replaces the first, and a restore undoes either" {
  scans = at_main([back(1)])
  first = correct(scans[0], each(Amendment.void, Amendment.retime(back(2).bounds)))
  expect corrected(scans, [first, correct(scans[0], :retime(back(3).bounds), 1)]) == [back(3)]
  expect corrected(scans, [correct(scans[0], :restore, 1), first]) == scans
}

test "a correction of a scan that isn't here covers nothing, even if its original is" {
  scans = at_main([back(1), back(1)])
  voids = [correct(scans[1], :void), correct(scans[1], :void, 1)]
  corrections = Corrections(scans[..1], voids)
  expect corrections.apply(scans[..1]) == scans[..1]
  expect corrections.original_for(voids[0]) is none and not corrections.is_overruled(voids[0])
}

// A slow model, from the words of the ticket and the README. It follows a rescan back, a scan at a
// time, to the one that it repeats.
fn first_made(scan: Scan, scans: [Scan]) -> Scan {
  earlier = scans.filter(
    other => other.barcode == scan.barcode
      and other.desk == scan.desk
      and other.number < scan.number
  )
  previous = if scan.action is :renewal(_) {
    earlier.filter(other => other.action == scan.action and other.bounds == scan.bounds)
  } else {
    earlier.filter(other => other.action is not :renewal(_))
  }

  last = previous.max_by(other => other.number) else return scan
  if last.action == scan.action and last.bounds == scan.bounds {
    first_made(last, scans)
  } else {
    scan
  }
}

fn covering(scan: Scan, scans: [Scan], corrections: [Correction]) -> List<Correction> {
  corrections
    .filter(
      correction => scans.any(
        named => named.id() == correction.named
          and first_made(named, scans) == first_made(scan, scans)
      )
    )
    .sorted_by(
      correction => (correction.stamp.at, correction.stamp.desk[..], correction.stamp.number)
    )
}

test "the corrected scans and the overruled corrections match a slow model" (
  readings: List<Reading>,
  fixes: List<Fix>,
  missing: u8,
) {
  set_time_limit(120s)
  made = read_repeatedly(readings.first_items(12))
  corrections = corrections_of(fixes, made)
  scans = made[..max(made.size - Int(missing) % 4, 0)]
  var expected = List<Scan>(), overruled = Set<Correction>()
  for scan in scans {
    var found = covering(scan, scans, corrections)
    match found.pop()?.amendment {
      none | some(:restore) => expected.push(scan)
      some(:retime(bounds)) => expected.push(Scan { ..scan, bounds })
      some(:void) => {}
    }

    overruled.extend(found)
  }

  actual = Corrections(scans, corrections)
  expect actual.apply(scans) == expected
  expect Set.of(corrections.filter(correction => actual.is_overruled(correction))) == overruled
}

test "the ledger doesn't depend on how the scans and corrections arrived" (
  readings: List<Reading>,
  fixes: List<Fix>,
  seed: u32,
) {
  var scans = read_repeatedly(readings), rng = random.new(seed)
  var corrections = corrections_of(fixes, scans)
  expected = ledger.books_of(corrected(scans, corrections), 120)
  rng.shuffle(edit scans)
  rng.shuffle(edit corrections)
  expect ledger.books_of(corrected(scans, corrections), 120) == expected
}

test "restoring each scan that was named undoes every correction" (
  readings: List<Reading>,
  fixes: List<Fix>,
) {
  scans = read_repeatedly(readings)
  corrections = corrections_of(fixes, scans)
  restores = corrections.map(correction => Correction {
    ..correction,
    stamp: Stamp { ..correction.stamp, at: 1000 },
    amendment: :restore,
  })

  expect corrected(scans, restores + corrections) == scans
}

// This goes by the order of the steps, and knows nothing of rescans or of which correction counts.
test "a scan only goes missing if it was made between a void and the scan that it names" (
  turns: List<Turn>,
) {
  records = records_of_turns(turns)
  kept = corrected(scans_in(records), corrections_in(records)).map(scan => scan.id())
  for position, record in records {
    scan = record.scan() else continue
    if kept.has(scan.id()) { continue }

    // Another desk can't tell which of two steps in one minute came first.
    since = records[position..]
      + records[..position].filter(other => other.at == record.at and other.desk != record.desk)
    so_far = scans_in(records[..=position]).map(made => made.id())
    expect corrections_in(since).any(one => one.amendment is :void and so_far.has(one.named))
  }
}
