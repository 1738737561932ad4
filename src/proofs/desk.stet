// What follows from a desk's logs being numbered in sequence.
part of desk

pub proof fn Desk.holds_its_own(self, number: Int) {
  require 1 <= number <= @records_from(@name).size
  claim any record: Record {
    @holds(record) and record.desk == @name and record.number == number
  }

  prove @holds(@records_from(@name)[number - 1])
}

proof fn catches_up(before: Desk, after: Desk, peer: Desk, sent: [Record]) {
  require keeps_all(before, after), takes_in(before, after, sent)
  require every origin: Text {
    held = peer.records_from(origin)
    made_at(origin, sent) == held[min(before.records_from(origin).size, held.size)..]
  }

  claim every origin: Text {
    origin == before.name or after.records_from(origin).size >= peer.records_from(origin).size
  } by {
    run = made_at(origin, sent)
    prove if run.size > 0 { run[run.size - 1].number == peer.records_from(origin).size }
  }
}
