// Finds the disputes that staff have settled. Loans are worked out without this.
import ./corrections { Corrections }
import ./records { Settlement, Stamp }
import ./scans { Scan, ScanId }

pub type Settlements {
  all: List<Settlement>,
  naming: Map<ScanId, Set<Size>>,  // The positions of the settlements that name each scan.
}

pub fn Settlements.new(take all: List<Settlement>) -> Settlements {
  var naming = Map<ScanId, Set<Size>>()
  for at, settlement in all {
    for id in settlement.named { naming.get_or_insert(id, Set()).add(at) }
  }

  Settlements { all, naming }
}

// Whether the dispute that lists these scans is settled.
pub fn Settlements.settle(self, listed: [Scan], corrections: Corrections) -> Bool {
  // One scan can be in thousands of disputes, each with a settlement of its own.
  rarest =
    listed.min_by(scan => @naming.get(scan.id())?.size else 0) else panic("a dispute has scans")
  candidates = @naming.get(rarest.id()) else return false
  candidates.any(at => listed.all(scan => @stands_for(at, scan.id(), corrections)))
}

// Whether that settlement names the scan, and no correction has covered it since.
fn Settlements.stands_for(self, at: Size, id: ScanId, corrections: Corrections) -> Bool {
  @naming.get(id) is some(positions)
    and positions.has(at)
    and not (corrections.last_for(id) is some(last) and last.stamp > @all[at].stamp)
}
