// A scenario is what happens at the desks, in order. It can't hold a step that makes no sense.
import ./calendar { Minute, minutes_per_day }
import ./records { Deed, Record }
import ./scans { Bounds, ScanId }

pub type Event = record(Deed) | change(Change) | report

// An offline desk still scans. A desk that has crashed does nothing until it restarts.
pub type Change = offline | online | crash | restart

// `desk` is a position in the scenario's list of desks.
pub data Step { at: Minute, desk: Size, event: Event }

pub type Scenario {
  pub readonly desks: List<Text>,
  pub readonly steps: List<Step> = [],
  pub readonly end: Minute = 0,
  crashed: Set<Size> = Set(),
  // For each desk, the positions of the steps that made its records.
  recorded_in: List<List<Size>>,
}
  claim @desks.size > 0 and @desks.all_distinct(name => name)
  // A mistyped year in one bound can't put off a due date, or reach back to another year's loans.
  claim every step in @steps {
    if step.event is :record(:scan(_, _, bounds) | :correction(_, :retime(bounds))) {
      bounds.latest - bounds.earliest < 365 * 1440 and bounds.latest < step.at + 365 * 1440
    }
  }

pub table Problem  | message: Str {
  no_desks         | "at least one desk is needed"
  comment_as_desk  | "a desk's name can't begin with #"
  repeated_desk    | "two desks have the same name"
  unknown_desk     | "there's no desk with that name"
  time_goes_back   | "its time is before the previous line's"
  scan_from_future | "a scan can't be recorded before its earliest time"
  bounds_too_wide  | "the bounds must be less than 365 days apart"
  desk_is_down     | "that desk has crashed, and hasn't restarted"
  desk_is_up       | "that desk hasn't crashed"
  no_such_scan     | "there's no such scan of that copy"
}

pub fn Scenario.new(take desks: List<Text>) -> Scenario {
  if desks.is_empty() { fail Problem.no_desks }
  if desks.any(name => name.starts_with("#")) { fail Problem.comment_as_desk }
  if Set.of(desks).size < desks.size { fail Problem.repeated_desk }
  Scenario { recorded_in: List.filled(desks.size, []), desks }
}

pub fn Scenario.wait_until(edit self, at: Minute) {
  if at < @end { fail Problem.time_goes_back }
  @end = at
}

pub fn Scenario.add(edit self, at: Minute, desk_name: Str, take event: Event) {
  desk = @desks.find_where(name => name == desk_name) else fail Problem.unknown_desk
  if problem_with(event, at, is_down: @crashed.has(desk)) is some(problem) { fail problem }
  if event is :record(deed) and not @has_scans_named_in(deed) { fail Problem.no_such_scan }
  @wait_until(at)
  if event is :record(_) { @recorded_in[desk].push(@steps.size) }
  if event is :change(:crash) { @crashed.add(desk) }
  if event is :change(:restart) { @crashed.retain(other => other != desk) }
  @steps.push(Step { at, desk, event })
}

fn Scenario.has_scans_named_in(self, deed: Deed) -> Bool {
  match deed {
    :scan(_, _, _) => true
    :correction(named, _) => @has_scan(named)
    :settlement(named) => named.all(id => @has_scan(id))
  }
}

fn Scenario.has_scan(self, id: ScanId) -> Bool {
  @desks.find(id.desk) is some(desk)
    and @recorded_in[desk].get(id.number - 1) is some(at)
    and @steps[at].event is :record(:scan(barcode, _, _))
    and barcode == id.barcode
}

fn problem_with(event: Event, at: Minute, is_down: Bool) -> Problem? {
  if event is :record(:scan(_, _, bounds) | :correction(_, :retime(bounds))) {
    if at < bounds.earliest { return :scan_from_future }
    if is_too_wide(bounds) { return :bounds_too_wide }
  }

  match event {
    :change(:offline | :online) => none
    :change(:restart) => if is_down { none } else { :desk_is_up }
    :record(_) | :change(:crash) | :report => if is_down { :desk_is_down } else { none }
  }
}

// Bounds that are a year apart are taken for a mistyped year.
fn is_too_wide(bounds: Bounds) -> Bool { bounds.latest - bounds.earliest >= 365 * minutes_per_day }

// The steps in which the desk at that position makes a record.
pub spec fn recording_steps(steps: [Step], desk: Int) -> [Step] {
  steps.filter(step => step.desk == desk and step.event is :record(_))
}

// Whether this is what its desk recorded in the scenario, under that number.
pub spec fn Scenario.has_record(self, record: Record) -> Bool {
  opaque

  any desk, name in @desks {
    name == record.desk
      and recording_steps(@steps, desk).get(record.number - 1) is some(step)
      and step.event is :record(deed)
      and record.at == step.at
      and record.deed == deed
  }
}
