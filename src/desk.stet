// The rules that every desk follows to record scans and swap them.
//
// A desk keeps a log for each desk, its own included, which holds that desk's scans from number 1
// with no gaps. So a count for each log says exactly what it has. It sends its counts to the others
// now and then, and they reply with whatever comes after. Nobody remembers who was sent what, so a
// lost message, a repeat or a crash needs no recovery: the next request asks again.
import ./scans { Action, Bounds, Scan }

pub type Message = request(counts: Map<Text, Size>) | reply(List<Scan>)

// The first `saved` scans are on disk, and the rest only in memory.
data ScanLog { scans: List<Scan> = [], saved: Size = 0 }

pub type Desk { pub readonly name: Text, logs: Map<Text, ScanLog> }
  // No scan is held twice, and none is skipped.
  claim every origin, log in @logs {
    log.saved <= log.scans.size
      and every at, scan in log.scans { scan.desk == origin and scan.number == at + 1 }
  }
  // Its own scans are always on disk. Otherwise a crash could make it use a number again, for a
  // scan that the others would take for a repeat.
  claim if @logs.get(@name) is some(own) { own.saved == own.scans.size }

pub fn Desk.new(name: Str) -> Desk { Desk { name, logs: Map() } }

pub spec fn Desk.scans_from(self, origin: Text) -> [Scan] {
  if @logs.get(origin) is some(log) { log.scans } else { [] }
}

pub fn Desk.record(edit self, barcode: Str, action: Action, bounds: Bounds) {
  claim @scans_from(@name).size == (old self).scans_from(@name).size + 1
  claim @scans_from(@name).last() is some(scan)
    and scan.barcode == barcode
    and scan.action == action
    and scan.bounds == bounds
  claim keeps_all(old self, self)

  edit own = @logs.get_or_insert(@name, ScanLog {})
  own.scans.push(Scan { desk: @name, number: own.scans.size + 1, barcode, action, bounds })
  own.saved = own.scans.size
}

spec fn keeps_all(before: Desk, after: Desk) -> Bool {
  every origin: Text {
    before.scans_from(origin).is_prefix_of(after.scans_from(origin))
  }
}

pub fn Desk.counts(self) -> Map<Text, Size> {
  var counts = Map<Text, Size>()
  for origin, log in @logs {
    // An empty log is left out, so that desks with the same scans have equal counts.
    if not log.scans.is_empty() { counts[origin] = log.scans.size }
  }

  counts
}

// Takes in a message from another desk, and returns the message to send back, if there's one.
pub fn Desk.receive(edit self, message: Message) -> Message? {
  claim keeps_all(old self, self)

  match message {
    :request(counts) => {
      missing = @scans_after(counts)
      if missing.is_empty() { none } else { :reply(missing) }
    }
    :reply(scans) => {
      for scan in scans { @accept(scan) }
      none
    }
  }
}

// This includes other desks' scans, so two desks that are never online together still agree.
fn Desk.scans_after(self, counts: Map<Text, Size>) -> List<Scan> {
  var missing = List<Scan>()
  for origin, log in @logs {
    known = counts.get(origin) else 0
    if known < log.scans.size { missing.extend(log.scans[known..]) }
  }

  missing
}

// Ignores a repeat. It also ignores a scan that would leave a gap, as when a reply was asked for
// before a crash.
fn Desk.accept(edit self, scan: Scan) {
  claim keeps_all(old self, self)

  if scan.desk == @name { return }
  edit log = @logs.get_or_insert(scan.desk, ScanLog {})
  if scan.number == log.scans.size + 1 { log.scans.push(scan) }
}

// Writes the scans that it has received to disk. That can wait, since their own desks have them.
pub fn Desk.save(edit self) {
  claim keeps_all(old self, self)

  for _, edit log in @logs { log.saved = log.scans.size }
}

// Loses all that isn't on disk.
pub fn Desk.crash(edit self) {
  claim @scans_from(@name) == (old self).scans_from(@name)

  for _, edit log in @logs { log.scans.truncate(log.saved) }
}

pub fn Desk.scans(self) -> List<Scan> { @scans_after(Map()) }
