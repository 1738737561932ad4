// Short ways to write scans in tests. Their times are days, counted from an arbitrary start.
import ./calendar { minutes_per_day }
import ./scans { Action, Bounds, Scan }

pub fn out(cardholder: Str, from: Int, to: Int? = none) -> Scan {
  scan_of(:checkout(cardholder), from, to else from)
}

pub fn renew(cardholder: Str, from: Int, to: Int? = none) -> Scan {
  scan_of(:renewal(cardholder), from, to else from)
}

pub fn back(from: Int, to: Int? = none) -> Scan { scan_of(:checkin, from, to else from) }

fn scan_of(action: Action, from: Int, to: Int) -> Scan {
  bounds = Bounds { earliest: from * minutes_per_day, latest: to * minutes_per_day }
  Scan { desk: "main", number: 1, barcode: "dune", action, bounds }
}

// Generated scans use two cardholders, two desks and a few times, so that they often collide.
pub type Holder = ann | bo
pub type Kind = checkout(Holder) | renewal(Holder) | checkin
pub type Slot = Int where 0 <= it <= 7
pub type Width = Int where 0 <= it <= 2
pub data Sketch { kind: Kind, slot: Slot, width: Width, is_from_van: Bool }

// Slots are far enough apart that a loan is overdue after two of them.
pub const days_per_slot = 12

pub fn scans_of(sketches: [Sketch]) -> List<Scan> {
  var made = List<Scan>()
  for at, sketch in sketches {
    action: Action = match sketch.kind {
      :checkout(holder) => :checkout(holder.name)
      :renewal(holder) => :renewal(holder.name)
      :checkin => :checkin
    }

    last_slot = sketch.slot + sketch.width
    scan = scan_of(action, sketch.slot * days_per_slot, last_slot * days_per_slot)
    made.push(Scan {
      ..scan,
      desk: if sketch.is_from_van { "van" } else { "main" },
      number: at + 1,
    })
  }

  made
}
