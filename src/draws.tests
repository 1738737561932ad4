// The values that Stet draws for generated tests, and the scans and records that they stand for.
// They use two cardholders, two desks and a few times, so that they often collide.
import ./calendar { minutes_per_day }
import ./records { Amendment, Deed, Record, scans_in }
import ./samples { back, record_of }
import ./scans { Action, Bounds, Scan }

// Bounds begin and end on one of a few days, which are called slots. Those are far enough apart
// that a loan is overdue after two of them.
pub const days_per_slot = 12

pub data DrawnBounds { first_slot: Slot, extra_slots: ExtraSlots }
pub type Slot = Int where 0 <= it <= 7
pub type ExtraSlots = Int where 0 <= it <= 2

fn bounds_of(drawn: DrawnBounds) -> Bounds {
  minutes_per_slot = days_per_slot * minutes_per_day
  earliest = drawn.first_slot * minutes_per_slot
  Bounds { earliest, latest: earliest + drawn.extra_slots * minutes_per_slot }
}

fn desk_name(is_at_van: Bool) -> Str {
  if is_at_van { "van" } else { "main" }
}

// A scan of Dune.
pub data DrawnScan { action: DrawnAction, bounds: DrawnBounds, is_at_van: Bool }
pub type DrawnAction = checkout(DrawnCardholder) | renewal(DrawnCardholder) | checkin
pub type DrawnCardholder = ann | bo

pub fn scans_of(drawn: [DrawnScan]) -> List<Scan> {
  List.filled_by(drawn.size, at => {
    action: Action = match drawn[at].action {
      :checkout(cardholder) => :checkout(cardholder.name)
      :renewal(cardholder) => :renewal(cardholder.name)
      :checkin => :checkin
    }

    desk = desk_name(drawn[at].is_at_van)
    bounds = bounds_of(drawn[at].bounds)
    Scan { desk, number: at + 1, at: 0, barcode: "dune", action, bounds }
  })
}

// A scan of Dune or Emma, and the rescans that its desk makes right after it.
pub data DrawnScanAndRescans {
  scan: DrawnScan,
  is_of_emma: Bool,
  handover_rescans: ZeroToThree,  // How often the desk repeats its last handover of Dune.
  // Which of its renewals it repeats, counting back from its last.
  rescanned_renewal: ZeroToThree?,
}

pub type ZeroToThree = Int where 0 <= it <= 3

pub fn scans_made_once(drawn: [DrawnScanAndRescans]) -> List<Scan> {
  var made = scans_of(drawn.map(one => one.scan))
  for at, one in drawn {
    if one.is_of_emma { made[at].barcode = "emma" }
  }

  made
}

// Each rescan takes a number, so the scans after it are numbered higher than in `scans_made_once`.
pub fn scans_with_rescans(drawn: [DrawnScanAndRescans]) -> List<Scan> {
  var made = List<Scan>()
  for at, scan in scans_made_once(drawn) {
    made.push(Scan { ..scan, number: made.size + 1 })
    renewals = made.filter(other => other.desk == scan.desk and not other.is_handover()).reversed()
    if drawn[at].rescanned_renewal is some(ago) and renewals.get(ago) is some(renewal) {
      made.push(Scan { ..renewal, number: made.size + 1 })
    }

    last = copy made.last_where(
      other => other.desk == scan.desk and other.barcode == "dune" and other.is_handover()
    ) else continue
    for _ in 0..drawn[at].handover_rescans { made.push(Scan { ..last, number: made.size + 1 }) }
  }

  made
}

// A step that makes a record. Steps often share a minute, so that their stamps tie.
pub data DrawnStep { is_at_van: Bool, is_a_minute_later: Bool, deed: DrawnDeed }

// A correction names one of the scans that were made before it.
pub type DrawnDeed = scan(DrawnTripScan) | correction(which_scan: u8, DrawnAmendment)
pub type DrawnAmendment = void | retime(DrawnBounds) | restore

// These are all of Dune, and have the bounds of one trip. So many are rescans, even with a
// correction in between.
pub type DrawnTripScan = checkout | renewal | checkin

// Returns the records of those scans, and then those that the steps make, in the order that they
// were made.
pub fn records_of(scans: [Scan], steps: [DrawnStep]) -> List<Record> {
  var made = scans.map(record_of), at = 0
  for step in steps {
    deed = deed_of(step.deed, scans_in(made)) else continue
    if step.is_a_minute_later { at += 1 }
    desk = desk_name(step.is_at_van)
    last_number = made.last_where(record => record.desk == desk)?.number else 0
    made.push(Record { desk, number: last_number + 1, at, deed })
  }

  made
}

// Returns none for a correction with no scan to name.
fn deed_of(drawn: DrawnDeed, so_far: [Scan]) -> Deed? {
  trip = back(0, 3).bounds
  match drawn {
    :scan(:checkout) => :scan("dune", :checkout("ann"), trip)
    :scan(:renewal) => :scan("dune", :renewal("ann"), trip)
    :scan(:checkin) => :scan("dune", :checkin, trip)
    :correction(_, _) if so_far.is_empty() => none
    :correction(which_scan, amendment) =>
      :correction(so_far[Int(which_scan) % so_far.size].id(), amendment_of(amendment))
  }
}

fn amendment_of(amendment: DrawnAmendment) -> Amendment {
  match amendment {
    :void => :void
    :retime(bounds) => :retime(bounds_of(bounds))
    :restore => :restore
  }
}
