// The rules that every desk follows to keep records and swap them.
//
// A desk keeps a log for each desk, its own included, which holds that desk's records from number 1
// with no gaps. So a count for each log says exactly what it has. It sends its counts to the others
// now and then, and they reply with whatever comes after. Nobody remembers who was sent what, so a
// lost message, a repeat or a crash needs no recovery: the next request asks again.
import ./calendar { Minute }
import ./records { Deed, Record, are_distinct }

part proofs/desk

// Logs and replies share their records. On a slow network, hundreds of replies can be carrying the
// same record at once. A desk's requests to all the others share their counts too.
pub type Message = request(counts: Frozen<Map<Text, Size>>) | reply(List<Frozen<Record>>)

pub spec fn values_of(records: [Frozen<Record>]) -> [Record] { records.map(record => record.value) }

// The first `saved` records are on disk, and the rest only in memory.
data RecordLog { records: List<Frozen<Record>> = [], saved: Size = 0 }

pub type Desk { pub readonly name: Text, logs: Map<Text, RecordLog> }
  // No record is held twice, and none is skipped.
  claim every origin, log in @logs {
    log.saved <= log.records.size
      and every at, record in log.records { record.desk == origin and record.number == at + 1 }
  }
  // Its own records are always on disk. Otherwise a crash could make it use a number again, for a
  // record that the others would take for a repeat.
  claim if @logs.get(@name) is some(own) { own.saved == own.records.size }

pub fn Desk.new(name: Str) -> Desk {
  claim result.name == name and every origin: Text { result.records_from(origin).size == 0 }

  Desk { name, logs: Map() }
}

pub spec fn Desk.records_from(self, origin: Text) -> [Record] {
  if @logs.get(origin) is some(log) { values_of(log.records) } else { [] }
}

spec fn Desk.saved_from(self, origin: Text) -> [Record] {
  if @logs.get(origin) is some(log) { values_of(log.records[..log.saved]) } else { [] }
}

pub spec fn Desk.holds(self, record: Record) -> Bool { @records_from(record.desk).has(record) }

pub fn Desk.record(edit self, at: Minute, deed: Deed) {
  claim @records_from(@name).size == (old self).records_from(@name).size + 1
  claim @records_from(@name).last() is some(record) and record.at == at and record.deed == deed
  claim keeps_all(old self, self)
  claim every origin: Text {
    if origin != @name { @records_from(origin) == (old self).records_from(origin) }
  }

  claim every record: Record {
    if @holds(record) {
      (old self).holds(record)
        or (record == @records_from(@name).last()
          and record.desk == @name
          and record.number == @records_from(@name).size)
    }
  }

  edit own = @logs.get_or_insert(@name, RecordLog {})
  own.records.push(Frozen.of(Record { desk: @name, number: own.records.size + 1, at, deed }))
  own.saved = own.records.size
}

pub spec fn keeps_all(before: Desk, after: Desk) -> Bool {
  every origin: Text {
    before.records_from(origin).is_prefix_of(after.records_from(origin))
      and before.saved_from(origin).is_prefix_of(after.saved_from(origin))
  }
}

pub fn Desk.counts(self) -> Map<Text, Size> {
  claim every origin: Text { (result.get(origin) else 0) == @records_from(origin).size }
  claim every _, count in result { count > 0 }

  var counts = Map<Text, Size>()
  for origin, log in @logs {
    // An empty log is left out, so that desks with the same records have equal counts.
    if not log.records.is_empty() { counts[origin] = log.records.size }
  }

  counts
}

// What came of a message.
pub type Receipt =
  | answer(Message)  // This has to be sent back.
  | news             // It brought records that the desk lacked. They aren't saved yet.
  | nothing

// Takes in a message from another desk.
pub fn Desk.receive(edit self, message: Message) -> Receipt {
  claim keeps_all(old self, self)
  claim if message is :request(counts) {
    identical(self, old self) and @is_answer(result, counts.value)
  }

  claim if result is :answer(:reply(records)) {
    every record in values_of(records) { @holds(record) }
  }

  claim if message is :reply(records) {
    result is not :answer(_)
      and adds_only(old self, self, values_of(records))
      and takes_in(old self, self, values_of(records))
  }

  match message {
    :request(counts) => {
      missing = @records_after(counts.value)
      if missing.is_empty() { :nothing } else { :answer(:reply(missing)) }
    }
    :reply(records) => if @accept_all(records) { :news } else { :nothing }
  }
}

// Whether it replies with just what the asker lacks, or is silent because that's nothing.
spec fn Desk.is_answer(self, receipt: Receipt, counts: Map<Text, Size>) -> Bool {
  match receipt {
    :nothing => @are_missing([], counts)
    :answer(:reply(records)) => records.size > 0 and @are_missing(values_of(records), counts)
    :answer(:request(_)) | :news => false
  }
}

// Whether these are just its records beyond those counts, with each desk's in order.
spec fn Desk.are_missing(self, records: [Record], counts: Map<Text, Size>) -> Bool {
  every origin: Text {
    held = @records_from(origin)
    made_at(origin, records) == held[min(counts.get(origin) else 0, held.size)..]
  }
}

pub spec fn made_at(origin: Text, records: [Record]) -> [Record] {
  records.filter(record => record.desk == origin)
}

// Whether every new record is one of those that it was sent, and none is in its own name.
pub spec fn adds_only(before: Desk, after: Desk, sent: [Record]) -> Bool {
  after.records_from(before.name) == before.records_from(before.name) and every record: Record {
    if after.holds(record) { before.holds(record) or sent.has(record) }
  }
}

// Whether it has caught up with each other desk whose records were sent in sequence, with no gap
// before them.
spec fn takes_in(before: Desk, after: Desk, sent: [Record]) -> Bool {
  every origin: Text {
    run = made_at(origin, sent)
    if origin != before.name and follows_on(run, before.records_from(origin).size) {
      every record in run { record.number <= after.records_from(origin).size }
    }
  }
}

spec fn follows_on(run: [Record], count: Int) -> Bool {
  every at, record in run {
    record.number == run[0].number + at and run[0].number <= count + 1
  }
}

// This includes other desks' records, so two desks that are never online together still agree.
fn Desk.records_after(self, counts: Map<Text, Size>) -> List<Frozen<Record>> {
  claim @are_missing(values_of(result), counts)
  claim are_distinct(values_of(result)) and every record in values_of(result) { @holds(record) }

  var missing = List<Frozen<Record>>(), at = 0
  for origin, log in @logs {
    invariant every done: Text {
      held = @records_from(done)
      made_at(done, values_of(missing))
        == if _rest.has(done) { [] } else { held[min(counts.get(done) else 0, held.size)..] }
    }

    invariant are_distinct(values_of(missing))
      and every record in values_of(missing) { @holds(record) and not _rest.has(record.desk) }

    known = count_for(origin, counts, likely_at: at)
    at += 1
    if known < log.records.size { missing.extend(log.records[known..]) }
  }

  missing
}

// Desks mostly hear of each other in the same order, and it's much quicker to compare one name than
// to look it up. This runs for every log on every request.
fn count_for(origin: Text, counts: Map<Text, Size>, likely_at: Size) -> Size {
  claim result == (counts.get(origin) else 0)

  if likely_at < counts.size and counts.key_at(likely_at) == origin {
    return counts.value_at(likely_at)
  }

  counts.get(origin) else 0
}

// Returns whether it kept any of them.
fn Desk.accept_all(edit self, records: [Frozen<Record>]) -> Bool {
  claim keeps_all(old self, self)
    and adds_only(old self, self, values_of(records))
    and takes_in(old self, self, values_of(records))

  var has_news = false
  for at, record in records {
    invariant keeps_all(old self, self) and adds_only(old self, self, values_of(records))
    invariant takes_in(old self, self, values_of(records)[..at])

    if @accept(record) { has_news = true }
  }

  has_news
}

// Returns whether it kept the record. It ignores a repeat, and also a record that would leave a
// gap, as when a reply was asked for before a crash.
fn Desk.accept(edit self, record: Frozen<Record>) -> Bool {
  claim keeps_all(old self, self)
  claim every origin: Text {
    held = (old self).records_from(origin)
    is_next = origin == record.desk and origin != @name and record.number == held.size + 1
    @records_from(origin) == if is_next { held + [record.value] } else { held }
  }

  if record.desk == @name { return false }
  edit log = @logs.get_or_insert(record.desk, RecordLog {})
  if record.number != log.records.size + 1 { return false }

  log.records.push(record)
  true
}

// Writes the records that it has received to disk. That can wait, since their own desks have them.
pub fn Desk.save(edit self) {
  claim keeps_all(old self, self)
  claim every origin: Text {
    @records_from(origin) == (old self).records_from(origin)
      and @saved_from(origin) == @records_from(origin)
  }

  for _, edit log in @logs { log.saved = log.records.size }
}

// Loses all that isn't on disk.
pub fn Desk.crash(edit self) {
  claim @records_from(@name) == (old self).records_from(@name)
  claim every origin: Text {
    @records_from(origin) == (old self).saved_from(origin)
      and @saved_from(origin) == @records_from(origin)
  }

  claim every record: Record {
    if @holds(record) { (old self).holds(record) }
  }

  for _, edit log in @logs { log.records.truncate(log.saved) }
}

pub fn Desk.records(self) -> List<Record> {
  claim every origin: Text { made_at(origin, result) == @records_from(origin) }
  claim are_distinct(result) and every record: Record { result.has(record) == @holds(record) }

  @records_after(Map()).map(record => record.value)
}

// One request and its reply leave the asker with at least as many of every other desk's records as
// the peer has, and each new one is the peer's.
pub fn one_swap_catches_up(take asker: Desk, take peer: Desk) -> ProofOnly<Bool> {
  claim result

  spec before = asker
  if peer.receive(:request(Frozen.of(asker.counts()))) is :answer(reply) {
    _ = asker.receive(reply)
    proof catches_up(
      before,
      asker,
      peer,
      if reply is :reply(records) { values_of(records) } else { [] },
    )
  }

  proof_only(
    (every origin: Text {
      origin == asker.name or asker.records_from(origin).size >= peer.records_from(origin).size
    })
      and every record: Record {
        if asker.holds(record) { before.holds(record) or peer.holds(record) }
      }
  )
}
