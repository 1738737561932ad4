// What follows from a desk's logs being numbered in sequence.
part of desk

pub proof fn Desk.holds_its_own(self, number: Int) {
  require 1 <= number <= @scans_from(@name).size
  claim any scan: Scan {
    @holds(scan) and scan.desk == @name and scan.number == number
  }

  prove @holds(@scans_from(@name)[number - 1])
}

proof fn catches_up(before: Desk, after: Desk, peer: Desk, sent: [Scan]) {
  require keeps_all(before, after), takes_in(before, after, sent)
  require every origin: Text {
    held = peer.scans_from(origin)
    made_at(origin, sent) == held[min(before.scans_from(origin).size, held.size)..]
  }

  claim every origin: Text {
    origin == before.name or after.scans_from(origin).size >= peer.scans_from(origin).size
  } by {
    run = made_at(origin, sent)
    prove if run.size > 0 { run[run.size - 1].number == peer.scans_from(origin).size }
  }
}
