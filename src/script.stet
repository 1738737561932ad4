// Reads and writes a scenario as text. README.md describes the format.
import unicode
import ./calendar { Minute, format_minute }
import ./records { Deed }
import ./scans { Action, Bounds, ScanId }
import ./scenario { Change, Event, Scenario }

pub data Error { line: Int, message: Text }

table Mistake     | message: Str {
  no_desks_line   | "expected the desks first, as in: desks main east van"
  unprintable     | "it has a control character"
  invisible       | "it has an invisible character"
  odd_line_break  | "lines have to end with LF or CR LF"
  bad_time        | "expected a time such as 2027-03-01T09:30"
  bad_event       | "expected TIME wait, or TIME DESK and then checkout COPY CARD, renew COPY CARD, return COPY, void COPY SCAN, retime COPY SCAN between EARLIEST and LATEST, restore COPY SCAN, settle COPY SCAN..., offline, online, crash, restart or report"
  bad_staff_step  | "expected TIME DESK and then void COPY SCAN, retime COPY SCAN between EARLIEST and LATEST, restore COPY SCAN or settle COPY SCAN..."
  bad_bounds      | "a scan can only be followed by: between EARLIEST and LATEST"
  reversed_bounds | "the earliest time is after the latest"
}

pub fn parse(text: Str) -> Scenario {
  var so_far: Scenario? = none

  // `lines` drops a byte order mark at the start.
  for index, line in text.lines() {
    read_line(edit so_far, line) catch e {
      message = match e {
        Mistake(mistake) => mistake.message
        scenario.Problem(problem) => problem.message
      }

      fail Error { line: index + 1, message }
    }
  }

  so_far else fail Error { line: 1, message: Mistake.no_desks_line.message }
}

fn read_line(edit so_far: Scenario?, line: Str) {
  if line.trim().starts_with("#") {
    // An editor may show what follows such a break as a step, so not even a comment can have one.
    if line.trim().chars.any(is_line_break) { fail Mistake.odd_line_break }
    return
  }

  if line.chars.any(is_line_break) { fail Mistake.odd_line_break }
  words = line.words().list()
  if words.any(word => word.chars.any(c => c.is_unsafe_to_print())) { fail Mistake.unprintable }
  if words.any(word => word.chars.any(is_invisible)) { fail Mistake.invisible }
  if words.is_empty() { return }
  if edit so_far is some(steps) { return read_step(edit steps, words) }

  if words.first() != "desks" { fail Mistake.no_desks_line }
  so_far = Scenario.new(words[1..].map(name => copy name))
}

fn is_line_break(c: Char) -> Bool { c is '\n'..='\r' | '\u{85}' | '\u{2028}' | '\u{2029}' }

// One of these in a name would make another name that looks the same.
fn is_invisible(c: Char) -> Bool { c.is_space() or unicode.is_default_ignorable(c) }

fn read_step(edit steps: Scenario, words: [Str]) {
  at = read_time(words[0])
  match words[1..] {
    ["wait"] => steps.wait_until(at)
    [desk, _, ..] => steps.add(at, desk, read_event(words[2..], at))
    else => fail Mistake.bad_event
  }
}

fn read_event(words: [Str], at: Minute) -> Event {
  if words is ["report"] { return :report }
  if words is [word] and Change.from_name(word) is some(change) { return :change(change) }
  :record(read_deed(words, at))
}

fn read_deed(words: [Str], at: Minute) -> Deed {
  match words {
    ["checkout", barcode, card, ..] => :scan(barcode, :checkout(card), read_bounds(words[3..], at))
    ["renew", barcode, card, ..] => :scan(barcode, :renewal(card), read_bounds(words[3..], at))
    ["return", barcode, ..] => :scan(barcode, :checkin, read_bounds(words[2..], at))
    ["void", barcode, label] => :correction(read_id(barcode, label), :void)
    ["retime", barcode, label, "between", _, "and", _] =>
      :correction(read_id(barcode, label), :retime(read_bounds(words[3..], at)))
    ["restore", barcode, label] => :correction(read_id(barcode, label), :restore)
    ["settle", barcode, _, ..] => :settlement(words[2..].map(label => read_id(barcode, label)))
    ["void" | "retime" | "restore" | "settle", ..] => fail Mistake.bad_staff_step
    else => fail Mistake.bad_event
  }
}

// Reads a label such as van#3. The desk's name may have a # of its own.
fn read_id(barcode: Str, label: Str) -> ScanId {
  (desk, some(digits)) = label.cut_last('#') else fail scenario.Problem.no_such_scan
  number = digits.to_int() else fail scenario.Problem.no_such_scan
  if digits != "{number}" { fail scenario.Problem.no_such_scan }
  ScanId { barcode, desk, number: Size.of(number) else fail scenario.Problem.no_such_scan }
}

// A scan with no bounds happened exactly at its line's time.
fn read_bounds(words: [Str], at: Minute) -> Bounds {
  if words.is_empty() { return Bounds { earliest: at, latest: at } }

  ["between", first, "and", last] = words else fail Mistake.bad_bounds
  earliest = read_time(first)
  latest = read_time(last)
  if earliest > latest { fail Mistake.reversed_bounds }
  Bounds { earliest, latest }
}

fn read_time(word: Str) -> Minute { calendar.parse_minute(word) else fail Mistake.bad_time }

pub fn format(steps: Scenario) -> Text {
  var text = "desks {steps.desks.join(" ")}\n"
  for step in steps.steps {
    text.add(
      "{format_minute(step.at)} {steps.desks[step.desk]} {format_event(step.event, step.at)}\n"
    )
  }

  text + "{format_minute(steps.end)} wait\n"
}

fn format_event(event: Event, at: Minute) -> Text {
  match event {
    :record(deed) => format_deed(deed, at)
    :change(change) => change.name
    :report => "report"
  }
}

fn format_deed(deed: Deed, at: Minute) -> Text {
  match deed {
    :scan(barcode, :checkout(card), bounds) =>
      "checkout {barcode} {card}{format_bounds(bounds, at)}"
    :scan(barcode, :renewal(card), bounds) => "renew {barcode} {card}{format_bounds(bounds, at)}"
    :scan(barcode, :checkin, bounds) => "return {barcode}{format_bounds(bounds, at)}"
    :correction(named, :void) => "void {named.barcode} {named.label()}"
    :correction(named, :retime(bounds)) =>
      "retime {named.barcode} {named.label()} {between(bounds)}"
    :correction(named, :restore) => "restore {named.barcode} {named.label()}"
    :settlement(named) => "settle {named[0].barcode} {named.map(id => id.label()).join(" ")}"
  }
}

fn format_bounds(bounds: Bounds, at: Minute) -> Text {
  if bounds.earliest == at and bounds.latest == at { return "" }
  " {between(bounds)}"
}

fn between(bounds: Bounds) -> Text {
  "between {format_minute(bounds.earliest)} and {format_minute(bounds.latest)}"
}
