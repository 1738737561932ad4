// What desks number, save and swap. A record never changes once it's made.
import ./calendar { Minute }
import ./scans { Action, Bounds, Scan }

pub type Deed = | scan(barcode: Text, action: Action, bounds: Bounds)

pub data Record {
  desk: Text,
  number: Size,  // Each desk numbers its own records from 1.
  at: Minute,
  deed: Deed,
}

// Whether no two have the same desk and number.
pub spec fn are_distinct(records: [Record]) -> Bool {
  records.all_distinct(record => (record.desk, record.number))
}

// The scans, as they were recorded.
pub fn scans_in(records: [Record]) -> List<Scan> { records.filter_map(record => record.scan()) }

pub fn Record.scan(self) -> Scan? {
  :scan(barcode, action, bounds) = @deed
  Scan { desk: @desk, number: @number, barcode, action, bounds }
}
