// What desks number, save and swap. A record never changes once it's made.
import ./calendar { Minute }
import ./scans { Action, Bounds, Scan, ScanId }

pub type Deed =
  | scan(barcode: Text, action: Action, bounds: Bounds)
  | correction(named: ScanId, amendment: Amendment)
  | settlement(Named)

// Some scans of one copy, in any order and perhaps with repeats.
pub type Named = List<ScanId> where it.size > 0 and every id in it { id.barcode == it[0].barcode }

pub data Record {
  desk: Text,
  number: Size,  // Each desk numbers its own records from 1.
  at: Minute,
  deed: Deed,
}

// When a record was made. Of two stamps, the later goes by time, then desk name, then number.
pub data Stamp { at: Minute, desk: Text, number: Size }

pub Stamp is Ordered

pub type Amendment = void | retime(Bounds) | restore

pub data Correction { stamp: Stamp, named: ScanId, amendment: Amendment }

pub data Settlement { stamp: Stamp, named: List<ScanId> }

// Whether no two have the same desk and number.
pub spec fn are_distinct(records: [Record]) -> Bool {
  records.all_distinct(record => (record.desk, record.number))
}

// The scans, as they were recorded.
pub fn scans_in(records: [Record]) -> List<Scan> { records.filter_map(record => record.scan()) }

pub fn Record.scan(self) -> Scan? {
  :scan(barcode, action, bounds) = @deed else return none
  Scan { desk: @desk, number: @number, at: @at, barcode, action, bounds }
}

pub fn corrections_in(records: [Record]) -> List<Correction> {
  records.filter_map(record => record.correction())
}

pub fn Record.correction(self) -> Correction? {
  :correction(named, amendment) = @deed else return none
  Correction { stamp: @stamp(), named, amendment }
}

pub fn settlements_in(records: [Record]) -> List<Settlement> {
  records.filter_map(record => record.settlement())
}

pub fn Record.settlement(self) -> Settlement? {
  :settlement(named) = @deed else return none
  Settlement { stamp: @stamp(), named }
}

fn Record.stamp(self) -> Stamp { Stamp { at: @at, desk: @desk, number: @number } }
