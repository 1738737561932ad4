// Short ways to write scans in tests. Their times are days, counted from an arbitrary start.
import ./calendar { minutes_per_day }
import ./records { Amendment, Correction, Deed, Record, Stamp, scans_in }
import ./scans { Action, Bounds, Scan }

pub fn out(cardholder: Str, first: Int, last: Int? = none) -> Scan {
  scan_of(:checkout(cardholder), first, last else first)
}

pub fn renew(cardholder: Str, first: Int, last: Int? = none) -> Scan {
  scan_of(:renewal(cardholder), first, last else first)
}

pub fn back(first: Int, last: Int? = none) -> Scan { scan_of(:checkin, first, last else first) }

fn scan_of(action: Action, first: Int, last: Int) -> Scan {
  bounds = Bounds { earliest: first * minutes_per_day, latest: last * minutes_per_day }
  Scan { desk: "main", number: 1, at: 0, barcode: "dune", action, bounds }
}

// Generated scans use two cardholders, two desks and a few times, so that they often collide.
pub type Holder = ann | bo
pub type Kind = checkout(Holder) | renewal(Holder) | checkin
pub type Slot = Int where 0 <= it <= 7
pub type Width = Int where 0 <= it <= 2
pub data Sketch { kind: Kind, slot: Slot, width: Width, is_from_van: Bool }

// Slots are far enough apart that a loan is overdue after two of them.
pub const days_per_slot = 12

pub fn scans_of(sketches: [Sketch]) -> List<Scan> {
  var made = List<Scan>()
  for at, sketch in sketches {
    action: Action = match sketch.kind {
      :checkout(holder) => :checkout(holder.name)
      :renewal(holder) => :renewal(holder.name)
      :checkin => :checkin
    }

    last_slot = sketch.slot + sketch.width
    scan = scan_of(action, sketch.slot * days_per_slot, last_slot * days_per_slot)
    made.push(Scan {
      ..scan,
      desk: if sketch.is_from_van { "van" } else { "main" },
      number: at + 1,
    })
  }

  made
}

// A scan of Dune or Emma. Its desk then scans its last handover of Dune again `repeats` times, and
// perhaps one of its last few renewals too.
pub data Reading { sketch: Sketch, is_of_emma: Bool, repeats: Repeats, renewals_ago: Repeats? }
pub type Repeats = Int where 0 <= it <= 3

pub fn read_once(readings: [Reading]) -> List<Scan> {
  var made = scans_of(readings.map(reading => reading.sketch))
  for at, reading in readings {
    if reading.is_of_emma { made[at].barcode = "emma" }
  }

  made
}

// Each repeat takes a number, so the scans after it are numbered higher than in `read_once`.
pub fn read_repeatedly(readings: [Reading]) -> List<Scan> {
  var made = List<Scan>()
  for at, scan in read_once(readings) {
    made.push(Scan { ..scan, number: made.size + 1 })
    renewals = made.filter(other => other.desk == scan.desk and not other.is_handover()).reversed()
    if readings[at].renewals_ago is some(ago) and renewals.get(ago) is some(renewal) {
      made.push(Scan { ..renewal, number: made.size + 1 })
    }

    last = copy made.last_where(
      other => other.desk == scan.desk and other.barcode == "dune" and other.is_handover()
    ) else continue
    for _ in 0..readings[at].repeats { made.push(Scan { ..last, number: made.size + 1 }) }
  }

  made
}

// Gives a scan its desk and its number there.
pub fn from(desk: Str, number: Size, scan: Scan) -> Scan { Scan { ..scan, desk, number } }

// Numbers the scans as if that desk made them in this order.
pub fn all_from(desk: Str, scans: [Scan]) -> List<Scan> {
  List.filled_by(scans.size, at => from(desk, at + 1, scans[at]))
}

// Numbers the scans as if each came from a desk of its own.
pub fn scattered(scans: [Scan]) -> List<Scan> {
  List.filled_by(scans.size, at => from("desk{at}", 1, scans[at]))
}

pub fn record_of(scan: Scan) -> Record {
  Record {
    desk: scan.desk,
    number: scan.number,
    at: scan.at,
    deed: :scan(scan.barcode, scan.action, scan.bounds),
  }
}

// A correction of one of some scans. There are few times, so that their stamps often tie.
pub data Fix { choice: u8, remedy: Remedy, at: Width, is_from_van: Bool }
pub type Remedy = void | retime(Slot, Width) | restore

fn amendment_of(remedy: Remedy) -> Amendment {
  match remedy {
    :void => :void
    :retime(slot, width) =>
      :retime(back(slot * days_per_slot, (slot + width) * days_per_slot).bounds)
    :restore => :restore
  }
}

// They're numbered after the scans.
pub fn corrections_of(fixes: [Fix], scans: [Scan]) -> List<Correction> {
  if scans.is_empty() { return [] }

  List.filled_by(fixes.size, at => {
    fix = fixes[at]
    desk = if fix.is_from_van { "van" } else { "main" }
    Correction {
      stamp: Stamp { at: fix.at, desk, number: scans.size + at + 1 },
      named: scans[Int(fix.choice) % scans.size].id(),
      amendment: amendment_of(fix.remedy),
    }
  })
}

// A step at one of two desks. All the scans are of Dune and have the same bounds, so many are
// rescans, and they're mixed in with the corrections.
pub data Turn { is_at_van: Bool, is_a_minute_later: Bool, task: Task }
pub type Task = lend | renew | take_back | correct(choice: u8, Remedy)

// Returns the records in the order that they were made.
pub fn records_of_turns(turns: [Turn]) -> List<Record> {
  var made = List<Record>(), at = 0
  bounds = back(0, 3).bounds
  for turn in turns {
    scans = scans_in(made)
    deed: Deed = match turn.task {
      :lend => :scan("dune", :checkout("ann"), bounds)
      :renew => :scan("dune", :renewal("ann"), bounds)
      :take_back => :scan("dune", :checkin, bounds)
      :correct(_, _) if scans.is_empty() => continue
      :correct(choice, remedy) =>
        :correction(scans[Int(choice) % scans.size].id(), amendment_of(remedy))
    }

    if turn.is_a_minute_later { at += 1 }
    desk = if turn.is_at_van { "van" } else { "main" }
    made.push(Record { desk, number: made.count(record => record.desk == desk) + 1, at, deed })
  }

  made
}
