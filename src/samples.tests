// Short ways to write scans in tests. Their times are days, counted from an arbitrary start.
import ./calendar { minutes_per_day }
import ./scans { Action, Bounds, Scan }

pub fn out(cardholder: Str, from: Int, to: Int? = none) -> Scan {
  scan_of(:checkout(cardholder), from, to else from)
}

pub fn renew(cardholder: Str, from: Int, to: Int? = none) -> Scan {
  scan_of(:renewal(cardholder), from, to else from)
}

pub fn back(from: Int, to: Int? = none) -> Scan { scan_of(:checkin, from, to else from) }

fn scan_of(action: Action, from: Int, to: Int) -> Scan {
  bounds = Bounds { earliest: from * minutes_per_day, latest: to * minutes_per_day }
  Scan { desk: "main", number: 1, barcode: "dune", action, bounds }
}
