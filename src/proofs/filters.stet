// Facts about filtering scans, which several proofs use.
import /src/scans { Scan }

pub proof fn filter_twice(
  scans: [Scan],
  first: fn(Scan) -> Bool,
  second: fn(Scan) -> Bool,
  both: fn(Scan) -> Bool,
) {
  require every scan in scans { both(scan) == (first(scan) and second(scan)) }
  claim scans.filter(first).filter(second) == scans.filter(both)
}

// If two lists agree on the scans that are kept, they agree on any part of those.
pub proof fn agree_on_fewer(a: [Scan], b: [Scan], kept: fn(Scan) -> Bool, fewer: fn(Scan) -> Bool) {
  require a.filter(kept) == b.filter(kept)
  require every scan in a + b { kept(scan) or not fewer(scan) }
  claim a.filter(fewer) == b.filter(fewer)

  filter_twice(a, kept, fewer, fewer)
  filter_twice(b, kept, fewer, fewer)
}
