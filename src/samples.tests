// Short ways to write scans in tests. Their times are days, counted from an arbitrary start.
import ./calendar { minutes_per_day }
import ./records { Record }
import ./scans { Action, Bounds, Scan }

pub fn out(cardholder: Str, first: Int, last: Int? = none) -> Scan {
  scan_of(:checkout(cardholder), first, last else first)
}

pub fn renew(cardholder: Str, first: Int, last: Int? = none) -> Scan {
  scan_of(:renewal(cardholder), first, last else first)
}

pub fn back(first: Int, last: Int? = none) -> Scan { scan_of(:checkin, first, last else first) }

fn scan_of(action: Action, first: Int, last: Int) -> Scan {
  bounds = Bounds { earliest: first * minutes_per_day, latest: last * minutes_per_day }
  Scan { desk: "main", number: 1, at: 0, barcode: "dune", action, bounds }
}

// Gives a scan its desk and its number there.
pub fn from(desk: Str, number: Size, scan: Scan) -> Scan { Scan { ..scan, desk, number } }

// Numbers the scans as if that desk made them in this order.
pub fn all_from(desk: Str, scans: [Scan]) -> List<Scan> {
  List.filled_by(scans.size, at => from(desk, at + 1, scans[at]))
}

// Numbers the scans as if each came from a desk of its own.
pub fn scattered(scans: [Scan]) -> List<Scan> {
  List.filled_by(scans.size, at => from("desk{at}", 1, scans[at]))
}

pub fn record_of(scan: Scan) -> Record {
  Record {
    desk: scan.desk,
    number: scan.number,
    at: scan.at,
    deed: :scan(scan.barcode, scan.action, scan.bounds),
  }
}
