// The values that Stet draws for generated tests, and the scans and records that they stand for.
// They use two cardholders, two desks and a few times, so that they often collide.
import ./calendar { minutes_per_day }
import ./records { Amendment, Correction, Deed, Record, Stamp, scans_in }
import ./samples { back }
import ./scans { Action, Bounds, Scan }

// Bounds begin and end on one of a few days, which are called slots. Those are far enough apart
// that a loan is overdue after two of them.
pub const days_per_slot = 12

pub data DrawnBounds { first_slot: Slot, extra_slots: ExtraSlots }
pub type Slot = Int where 0 <= it <= 7
pub type ExtraSlots = Int where 0 <= it <= 2

fn bounds_of(drawn: DrawnBounds) -> Bounds {
  minutes_per_slot = days_per_slot * minutes_per_day
  earliest = drawn.first_slot * minutes_per_slot
  Bounds { earliest, latest: earliest + drawn.extra_slots * minutes_per_slot }
}

fn desk_name(is_at_van: Bool) -> Str {
  if is_at_van { "van" } else { "main" }
}

// A scan of Dune.
pub data DrawnScan { action: DrawnAction, bounds: DrawnBounds, is_at_van: Bool }
pub type DrawnAction = checkout(DrawnCardholder) | renewal(DrawnCardholder) | checkin
pub type DrawnCardholder = ann | bo

pub fn scans_of(drawn: [DrawnScan]) -> List<Scan> {
  List.filled_by(drawn.size, at => {
    action: Action = match drawn[at].action {
      :checkout(cardholder) => :checkout(cardholder.name)
      :renewal(cardholder) => :renewal(cardholder.name)
      :checkin => :checkin
    }

    desk = desk_name(drawn[at].is_at_van)
    bounds = bounds_of(drawn[at].bounds)
    Scan { desk, number: at + 1, at: 0, barcode: "dune", action, bounds }
  })
}

// A scan of Dune or Emma, and the rescans that its desk makes right after it.
pub data DrawnScanAndRescans {
  scan: DrawnScan,
  is_of_emma: Bool,
  handover_rescans: ZeroToThree,  // How often the desk repeats its last handover of Dune.
  // Which of its renewals it repeats, counting back from its last.
  rescanned_renewal: ZeroToThree?,
}

pub type ZeroToThree = Int where 0 <= it <= 3

pub fn scans_made_once(drawn: [DrawnScanAndRescans]) -> List<Scan> {
  var made = scans_of(drawn.map(one => one.scan))
  for at, one in drawn {
    if one.is_of_emma { made[at].barcode = "emma" }
  }

  made
}

// Each rescan takes a number, so the scans after it are numbered higher than in `scans_made_once`.
pub fn scans_with_rescans(drawn: [DrawnScanAndRescans]) -> List<Scan> {
  var made = List<Scan>()
  for at, scan in scans_made_once(drawn) {
    made.push(Scan { ..scan, number: made.size + 1 })
    renewals = made.filter(other => other.desk == scan.desk and not other.is_handover()).reversed()
    if drawn[at].rescanned_renewal is some(ago) and renewals.get(ago) is some(renewal) {
      made.push(Scan { ..renewal, number: made.size + 1 })
    }

    last = copy made.last_where(
      other => other.desk == scan.desk and other.barcode == "dune" and other.is_handover()
    ) else continue
    for _ in 0..drawn[at].handover_rescans { made.push(Scan { ..last, number: made.size + 1 }) }
  }

  made
}

// A correction of one of some scans. There are few times, so that their stamps often tie.
pub data Fix { choice: u8, amendment: DrawnAmendment, at: EarlyMinute, is_from_van: Bool }
pub type EarlyMinute = Int where 0 <= it <= 2
pub type DrawnAmendment = void | retime(DrawnBounds) | restore

fn amendment_of(amendment: DrawnAmendment) -> Amendment {
  match amendment {
    :void => :void
    :retime(bounds) => :retime(bounds_of(bounds))
    :restore => :restore
  }
}

// They're numbered after the scans.
pub fn corrections_of(fixes: [Fix], scans: [Scan]) -> List<Correction> {
  if scans.is_empty() { return [] }

  List.filled_by(fixes.size, at => {
    fix = fixes[at]
    desk = if fix.is_from_van { "van" } else { "main" }
    Correction {
      stamp: Stamp { at: fix.at, desk, number: scans.size + at + 1 },
      named: scans[Int(fix.choice) % scans.size].id(),
      amendment: amendment_of(fix.amendment),
    }
  })
}

// A step at one of two desks. All the scans are of Dune and have the same bounds, so many are
// rescans, and they're mixed in with the corrections.
pub data Turn { is_at_van: Bool, is_a_minute_later: Bool, task: Task }
pub type Task = lend | renew | take_back | correct(choice: u8, DrawnAmendment)

// Returns the records in the order that they were made.
pub fn records_of_turns(turns: [Turn]) -> List<Record> {
  var made = List<Record>(), at = 0
  bounds = back(0, 3).bounds
  for turn in turns {
    scans = scans_in(made)
    deed: Deed = match turn.task {
      :lend => :scan("dune", :checkout("ann"), bounds)
      :renew => :scan("dune", :renewal("ann"), bounds)
      :take_back => :scan("dune", :checkin, bounds)
      :correct(_, _) if scans.is_empty() => continue
      :correct(choice, amendment) =>
        :correction(scans[Int(choice) % scans.size].id(), amendment_of(amendment))
    }

    if turn.is_a_minute_later { at += 1 }
    desk = if turn.is_at_van { "van" } else { "main" }
    made.push(Record { desk, number: made.count(record => record.desk == desk) + 1, at, deed })
  }

  made
}
