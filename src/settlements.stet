// Finds the disputes that staff have settled. Loans are worked out without this.
import ./correcting
import ./corrections { Corrections }
import ./records { Correction, Settlement }
import ./scans { Scan, ScanId }

pub type Settlements {
  pub readonly all: List<Settlement>,
  naming: Map<ScanId, Set<Size>>,  // The positions of the settlements that name each scan.
}
  claim is_index_of(@naming, @all)

spec fn is_index_of(naming: Map<ScanId, Set<Size>>, all: [Settlement]) -> Bool {
  every id: ScanId {
    every at: Size {
      is_indexed(naming, id, at) == (at < all.size and all[at].named.has(id))
    }
  }
}

spec fn is_indexed(naming: Map<ScanId, Set<Size>>, id: ScanId, at: Size) -> Bool {
  naming.get(id) is some(positions) and positions.has(at)
}

pub fn Settlements.new(take all: List<Settlement>) -> Settlements {
  claim result.all == old all

  var naming = Map<ScanId, Set<Size>>()
  for at, settlement in all {
    invariant is_index_of(naming, all[..at])

    for done, id in settlement.named {
      invariant every other: ScanId {
        every position: Size {
          is_indexed(naming, other, position)
            == (position < at and all[position].named.has(other)
              or position == at and settlement.named[..done].has(other))
        }
      }

      naming.get_or_insert(id, Set()).add(at)
    }
  }

  Settlements { all, naming }
}

// Whether the dispute that lists these scans is settled.
pub fn Settlements.is_settled(self, listed: [Scan], corrections: Corrections) -> Bool {
  claim every scans: List<Scan> {
    every made: List<Correction> {
      if corrections.are_those_of(scans, made) {
        result == correcting.is_settled(listed, @all, scans, made)
      }
    }
  }

  // One scan can be in thousands of disputes, each with a settlement of its own.
  rarest =
    listed.min_by(scan => @naming.get(scan.id())?.size else 0) else panic("a dispute has scans")
  candidates = @naming.get(rarest.id()) else return false
  candidates.any(at => listed.all(scan => @stands_for(at, scan.id(), corrections)))
}

// Whether that settlement names the scan, and no correction has covered it since.
fn Settlements.stands_for(self, at: Size, id: ScanId, corrections: Corrections) -> Bool {
  @naming.get(id) is some(positions)
    and positions.has(at)
    and not (corrections.last_for(id) is some(last) and last.stamp > @all[at].stamp)
}
