// Steps for the claims about the ledger.
part of ledger

proof fn filter_twice(
  scans: [Scan],
  first: fn(Scan) -> Bool,
  second: fn(Scan) -> Bool,
  both: fn(Scan) -> Bool,
) {
  require every scan in scans { both(scan) == (first(scan) and second(scan)) }
  claim scans.filter(first).filter(second) == scans.filter(both)
}
