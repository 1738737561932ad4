// The rules that every desk follows to record scans and swap them.
//
// A desk keeps a log for each desk, its own included, which holds that desk's scans from number 1
// with no gaps. So a count for each log says exactly what it has. It sends its counts to the others
// now and then, and they reply with whatever comes after. Nobody remembers who was sent what, so a
// lost message, a repeat or a crash needs no recovery: the next request asks again.
import ./scans { Action, Bounds, Scan, are_distinct }

part proofs/desk

// Logs and replies share their scans. On a slow network, hundreds of replies can be carrying the
// same scan at once.
pub type Message = request(counts: Map<Text, Size>) | reply(List<Frozen<Scan>>)

pub spec fn values_of(scans: [Frozen<Scan>]) -> [Scan] { scans.map(scan => scan.value) }

// The first `saved` scans are on disk, and the rest only in memory.
data ScanLog { scans: List<Frozen<Scan>> = [], saved: Size = 0 }

pub type Desk { pub readonly name: Text, logs: Map<Text, ScanLog> }
  // No scan is held twice, and none is skipped.
  claim every origin, log in @logs {
    log.saved <= log.scans.size
      and every at, scan in log.scans { scan.desk == origin and scan.number == at + 1 }
  }
  // Its own scans are always on disk. Otherwise a crash could make it use a number again, for a
  // scan that the others would take for a repeat.
  claim if @logs.get(@name) is some(own) { own.saved == own.scans.size }

pub fn Desk.new(name: Str) -> Desk {
  claim result.name == name and every origin: Text { result.scans_from(origin).size == 0 }

  Desk { name, logs: Map() }
}

pub spec fn Desk.scans_from(self, origin: Text) -> [Scan] {
  if @logs.get(origin) is some(log) { values_of(log.scans) } else { [] }
}

spec fn Desk.saved_from(self, origin: Text) -> [Scan] {
  if @logs.get(origin) is some(log) { values_of(log.scans[..log.saved]) } else { [] }
}

pub spec fn Desk.holds(self, scan: Scan) -> Bool { @scans_from(scan.desk).has(scan) }

pub fn Desk.record(edit self, barcode: Str, action: Action, bounds: Bounds) {
  claim @scans_from(@name).size == (old self).scans_from(@name).size + 1
  claim @scans_from(@name).last() is some(scan)
    and scan.barcode == barcode
    and scan.action == action
    and scan.bounds == bounds
  claim keeps_all(old self, self)
  claim every origin: Text {
    if origin != @name { @scans_from(origin) == (old self).scans_from(origin) }
  }

  claim every scan: Scan {
    if @holds(scan) {
      (old self).holds(scan)
        or (scan == @scans_from(@name).last()
          and scan.desk == @name
          and scan.number == @scans_from(@name).size)
    }
  }

  edit own = @logs.get_or_insert(@name, ScanLog {})
  own.scans.push(Frozen.of(Scan {
    desk: @name,
    number: own.scans.size + 1,
    barcode,
    action,
    bounds,
  }))

  own.saved = own.scans.size
}

pub spec fn keeps_all(before: Desk, after: Desk) -> Bool {
  every origin: Text {
    before.scans_from(origin).is_prefix_of(after.scans_from(origin))
      and before.saved_from(origin).is_prefix_of(after.saved_from(origin))
  }
}

pub fn Desk.counts(self) -> Map<Text, Size> {
  claim every origin: Text { (result.get(origin) else 0) == @scans_from(origin).size }
  claim every _, count in result { count > 0 }

  var counts = Map<Text, Size>()
  for origin, log in @logs {
    // An empty log is left out, so that desks with the same scans have equal counts.
    if not log.scans.is_empty() { counts[origin] = log.scans.size }
  }

  counts
}

// Takes in a message from another desk, and returns the message to send back, if there's one.
pub fn Desk.receive(edit self, message: Message) -> Message? {
  claim keeps_all(old self, self)
  claim if message is :request(counts) { identical(self, old self) and @is_answer(result, counts) }
  claim if result is some(:reply(scans)) {
    every scan in values_of(scans) { @holds(scan) }
  }

  claim if message is :reply(scans) {
    result is none
      and adds_only(old self, self, values_of(scans))
      and takes_in(old self, self, values_of(scans))
  }

  match message {
    :request(counts) => {
      missing = @scans_after(counts)
      if missing.is_empty() { none } else { :reply(missing) }
    }
    :reply(scans) => {
      @accept_all(scans)
      none
    }
  }
}

// Whether it replies with just what the asker lacks, or is silent because that's nothing.
spec fn Desk.is_answer(self, answer: Message?, counts: Map<Text, Size>) -> Bool {
  match answer {
    none => @are_missing([], counts)
    some(:reply(scans)) => scans.size > 0 and @are_missing(values_of(scans), counts)
    some(:request(_)) => false
  }
}

// Whether these are just its scans beyond those counts, with each desk's in order.
spec fn Desk.are_missing(self, scans: [Scan], counts: Map<Text, Size>) -> Bool {
  every origin: Text {
    held = @scans_from(origin)
    made_at(origin, scans) == held[min(counts.get(origin) else 0, held.size)..]
  }
}

pub spec fn made_at(origin: Text, scans: [Scan]) -> [Scan] {
  scans.filter(scan => scan.desk == origin)
}

// Whether every new scan is one of those that it was sent, and none is in its own name.
pub spec fn adds_only(before: Desk, after: Desk, sent: [Scan]) -> Bool {
  after.scans_from(before.name) == before.scans_from(before.name) and every scan: Scan {
    if after.holds(scan) { before.holds(scan) or sent.has(scan) }
  }
}

// Whether it has caught up with each other desk whose scans were sent in sequence, with no gap
// before them.
spec fn takes_in(before: Desk, after: Desk, sent: [Scan]) -> Bool {
  every origin: Text {
    run = made_at(origin, sent)
    if origin != before.name and follows_on(run, before.scans_from(origin).size) {
      every scan in run { scan.number <= after.scans_from(origin).size }
    }
  }
}

spec fn follows_on(run: [Scan], count: Int) -> Bool {
  every at, scan in run {
    scan.number == run[0].number + at and run[0].number <= count + 1
  }
}

// This includes other desks' scans, so two desks that are never online together still agree.
fn Desk.scans_after(self, counts: Map<Text, Size>) -> List<Frozen<Scan>> {
  claim @are_missing(values_of(result), counts)
  claim are_distinct(values_of(result)) and every scan in values_of(result) { @holds(scan) }

  var missing = List<Frozen<Scan>>()
  for origin, log in @logs {
    invariant every done: Text {
      held = @scans_from(done)
      made_at(done, values_of(missing))
        == if _rest.has(done) { [] } else { held[min(counts.get(done) else 0, held.size)..] }
    }

    invariant are_distinct(values_of(missing))
      and every scan in values_of(missing) { @holds(scan) and not _rest.has(scan.desk) }

    known = counts.get(origin) else 0
    if known < log.scans.size { missing.extend(log.scans[known..]) }
  }

  missing
}

fn Desk.accept_all(edit self, scans: [Frozen<Scan>]) {
  claim keeps_all(old self, self)
    and adds_only(old self, self, values_of(scans))
    and takes_in(old self, self, values_of(scans))

  for at, scan in scans {
    invariant keeps_all(old self, self) and adds_only(old self, self, values_of(scans))
    invariant takes_in(old self, self, values_of(scans)[..at])

    @accept(scan)
  }
}

// Ignores a repeat. It also ignores a scan that would leave a gap, as when a reply was asked for
// before a crash.
fn Desk.accept(edit self, scan: Frozen<Scan>) {
  claim keeps_all(old self, self)
  claim every origin: Text {
    held = (old self).scans_from(origin)
    is_next = origin == scan.desk and origin != @name and scan.number == held.size + 1
    @scans_from(origin) == if is_next { held + [scan.value] } else { held }
  }

  if scan.desk == @name { return }
  edit log = @logs.get_or_insert(scan.desk, ScanLog {})
  if scan.number == log.scans.size + 1 { log.scans.push(scan) }
}

// Writes the scans that it has received to disk. That can wait, since their own desks have them.
pub fn Desk.save(edit self) {
  claim keeps_all(old self, self)
  claim every origin: Text {
    @scans_from(origin) == (old self).scans_from(origin)
      and @saved_from(origin) == @scans_from(origin)
  }

  for _, edit log in @logs { log.saved = log.scans.size }
}

// Loses all that isn't on disk.
pub fn Desk.crash(edit self) {
  claim @scans_from(@name) == (old self).scans_from(@name)
  claim every origin: Text {
    @scans_from(origin) == (old self).saved_from(origin)
      and @saved_from(origin) == @scans_from(origin)
  }

  claim every scan: Scan {
    if @holds(scan) { (old self).holds(scan) }
  }

  for _, edit log in @logs { log.scans.truncate(log.saved) }
}

pub fn Desk.scans(self) -> List<Scan> {
  claim every origin: Text { made_at(origin, result) == @scans_from(origin) }
  claim are_distinct(result) and every scan: Scan { result.has(scan) == @holds(scan) }

  @scans_after(Map()).map(scan => scan.value)
}

// One request and its reply leave the asker with at least as many of every other desk's scans as
// the peer has, and each new one is the peer's.
pub fn one_swap_catches_up(take asker: Desk, take peer: Desk) -> ProofOnly<Bool> {
  claim result

  spec before = asker
  if peer.receive(:request(asker.counts())) is some(reply) {
    _ = asker.receive(reply)
    proof catches_up(
      before,
      asker,
      peer,
      if reply is :reply(scans) { values_of(scans) } else { [] },
    )
  }

  proof_only(
    (every origin: Text {
      origin == asker.name or asker.scans_from(origin).size >= peer.scans_from(origin).size
    })
      and every scan: Scan {
        if asker.holds(scan) { before.holds(scan) or peer.holds(scan) }
      }
  )
}
