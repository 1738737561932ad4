// What a desk records when it scans a copy. A scan never changes once it's recorded.
import ./calendar { Minute }

// The earliest and the latest time at which something could have happened, both included.
pub data Bounds { earliest: Minute, latest: Minute } where earliest <= latest

// A checkout and a renewal name a cardholder. A return doesn't, since anyone can bring a copy back.
pub type Action = checkout(Text) | renewal(Text) | checkin

pub data Scan {
  desk: Text,
  number: Size,   // Each desk numbers its records from 1, so the desk and number identify a scan.
  at: Minute,     // When it was recorded, which only matters to a void.
  barcode: Text,  // The copy that was scanned.
  action: Action,
  bounds: Bounds,
}

// How a correction or a settlement names a scan.
pub data ScanId { barcode: Text, desk: Text, number: Size }

pub fn Scan.id(self) -> ScanId { ScanId { barcode: @barcode, desk: @desk, number: @number } }

pub fn ScanId.label(self) -> Text { label_of(@desk, @number) }

// How people name a desk's record, as in van#3.
pub fn label_of(desk: Str, number: Size) -> Text { "{desk}#{number}" }

// The key that sorts scans by desk, and then by number.
pub fn Scan.desk_order(self) -> (Str, Size) { (@desk, @number) }

// A handover is a scan at which the copy changes hands, so it ends any loan that's open.
pub fn Scan.is_handover(self) -> Bool { @action is not :renewal(_) }

pub fn Scan.is_checkout(self) -> Bool { @action is :checkout(_) }

// Whether this handover is a checkout of a copy that's on loan, or a return of one that isn't.
pub fn Scan.is_surprise(self, is_on_loan: Bool) -> Bool { @is_checkout() == is_on_loan }

// Whether this is a renewal by the cardholder who made that checkout.
pub fn Scan.is_renewal_of(self, checkout: Scan) -> Bool {
  @action is :renewal(renewer) and checkout.action is :checkout(borrower) and renewer == borrower
}

// Two scans whose bounds share even one minute could have happened in either order.
pub fn Scan.is_surely_before(self, other: Scan) -> Bool { @bounds.latest < other.bounds.earliest }

// Whether no two have the same desk and number.
pub spec fn are_distinct(scans: [Scan]) -> Bool {
  scans.all_distinct(scan => (scan.desk, scan.number))
}
