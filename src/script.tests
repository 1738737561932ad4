import ./scenario { Step }

const sample = """
  # A comment
  desks main van

  0000-01-01T00:01 van offline
  0000-01-01T00:02 van checkout dune ann between 0000-01-01T00:00 and 0000-01-01T00:09
  0000-01-01T00:03 main   renew dune ann
  0000-01-01T00:04 main return dune
  0000-01-01T00:05 main report
  0000-01-01T01:00 wait
  """

test "every kind of line is read" {
  parsed = parse(each(copy sample, "\u{feff}" + sample.replace("\n", "\r\n")))
  expect parsed.desks == ["main", "van"] and parsed.end == 60
  expect parsed.steps == [
    Step { at: 1, desk: 1, event: :change(:offline) },
    Step {
      at: 2,
      desk: 1,
      event: :record(:scan("dune", :checkout("ann"), Bounds { earliest: 0, latest: 9 })),
    },
    Step {
      at: 3,
      desk: 0,
      event: :record(:scan("dune", :renewal("ann"), Bounds { earliest: 3, latest: 3 })),
    },
    Step {
      at: 4,
      desk: 0,
      event: :record(:scan("dune", :checkin, Bounds { earliest: 4, latest: 4 })),
    },
    Step { at: 5, desk: 0, event: :report },
  ]
}

test "a scenario reads back as it was written" {
  expect parse(format(parse(sample))) == parse(sample)
}

test "the desks come first" {
  text = each("", "# nothing", "2027-03-01T09:00 wait")
  expect parse(text) fails Error {
    line: 1,
    message: "expected the desks first, as in: desks main east van",
  }
}

// The first three words of the message about a line.
fn complaint(line: Str) -> Text {
  _ = parse("desks main\n\n{line}") catch e {
    expect e.line == 3
    return e.message.words().list()[..3].join(" ")
  }

  "accepted"
}

test complaint {
  "2027-03-01 main report"                  => "expected a time"
  "2027-03-01T09:00"                        => "expected TIME wait,"
  "2027-03-01T09:00 main dance"             => "expected TIME wait,"
  "2027-03-01T09:00 main checkout dune"     => "expected TIME wait,"
  "2027-03-01T09:00 van report"             => "there's no desk"
  "2027-03-01T09:00 main return du\u{1b}ne" => "it has a"
  "2027-03-01T09:00 main return dune ann"   => "a scan can"
  "2027-03-01T09:00 main renew dune between 2027-03-01T08:00 and 2027-03-01T09:00" => "a scan can"
  "2027-03-01T09:00 main return dune between 2027-03-01T08:00 and noon" => "expected a time"
  "2027-03-01T09:00 main return dune between 2027-03-01T08:00 and 2027-03-01T07:59" => "the earliest time"
  "2027-03-01T09:00 main renew dune Zoë"    => "accepted"
}

test "steps aren't taken for desks when lines end with CR alone" {
  expect parse("desks main\r2027-03-01T10:00 van checkout dune ann\r") fails Error { line: 1, .. }
}

test "a step isn't taken for part of a comment that ends with CR alone" {
  expect parse("desks main\n# Ann's back\r2027-03-01T10:00 main return dune\n") fails Error {
    line: 2,
    ..,
  }
}

test "any other line break is refused, wherever it is" {
  lines = sample.lines().filter(line => not line.is_empty())
  at = each(1..lines.size)
  line_break = each("\r", "\u{b}", "\u{c}", "\u{85}", "\u{2028}", "\u{2029}")
  text = lines[..at].join("\n") + line_break + lines[at..].join("\n")
  expect parse(text) fails Error { line: at, message: "lines have to end with LF or CR LF" }
}

table Unseen | message: Str {
  line_break | "lines have to end with LF or CR LF"
  direction  | "it has a control character"
  other      | "it has an invisible character"
}

// Unicode's White_Space and Default_Ignorable_Code_Point, apart from the space, the tab and LF.
const unseen: List<(Int, Int, Unseen)> = [
  (0xb, 0xd, :line_break),
  (0x85, 0x85, :line_break),
  (0x2028, 0x2029, :line_break),
  (0x61c, 0x61c, :direction),
  (0x200e, 0x200f, :direction),
  (0x202a, 0x202e, :direction),
  (0x2066, 0x2069, :direction),
  (0xa0, 0xa0, :other),
  (0xad, 0xad, :other),
  (0x34f, 0x34f, :other),
  (0x115f, 0x1160, :other),
  (0x1680, 0x1680, :other),
  (0x17b4, 0x17b5, :other),
  (0x180b, 0x180f, :other),
  (0x2000, 0x200d, :other),
  (0x202f, 0x202f, :other),
  (0x205f, 0x2065, :other),
  (0x206a, 0x206f, :other),
  (0x3000, 0x3000, :other),
  (0x3164, 0x3164, :other),
  (0xfe00, 0xfe0f, :other),
  (0xfeff, 0xfeff, :other),
  (0xffa0, 0xffa0, :other),
  (0xfff0, 0xfff8, :other),
  (0x1bca0, 0x1bca3, :other),
  (0x1d173, 0x1d17a, :other),
  (0xe0000, 0xe0fff, :other),
]

fn char_at(code: Int) -> Char { Char.of(u32(code)) else panic("that's a character") }

test "every character that can't be seen is refused outside a comment, wherever it is" {
  (line, before, after) = each(
    (1, "\u{feff}", "desks main"),
    (1, "desks ma", "in"),
    (2, "desks main\n", ""),
    (2, "desks main\n \t", " \n2027-03-01T09:00 wait"),
    (2, "desks main\n", "2027-03-01T09:00 wait"),
    (2, "desks main\n2027-03-01T09:00 main", "report"),
    (2, "desks main\n2027-03-01T09:00 main checkout du", "ne ann"),
    (2, "desks main\n2027-03-01T09:00 main renew dune ann", "\r\n"),
    (2, "desks main\n2027-03-01T09:00 main return dune ", ""),
  )
  for (first, last, kind) in unseen {
    for code in first..=last {
      expect parse("{before}{char_at(code)}{after}") fails Error { line, message: kind.message }
    }
  }
}

test "a comment may have any of them but a line break, and may end with a form feed or a CR" {
  for (first, last, kind) in unseen {
    for code in first..=last {
      if kind is :line_break and code != 0xc and code != 0xd { continue }
      rest = if kind is :line_break { "" } else { "b" }
      expect parse("desks main\n # a{char_at(code)}{rest}") == parse("desks main")
    }
  }
}

test "any other character may be in a name, which is kept exactly" (c: Char) {
  if c is ' ' | '\t' | '\n' or c.is_unsafe_to_print() { return }
  if unseen.any(((first, last, _)) => first <= Int(c) <= last) { return }
  expect parse("desks a{c} e\u{301}e \u{e9}e").desks == ["a{c}", "e\u{301}e", "\u{e9}e"]
}

test "a line that has a message of its own keeps it, beside an invisible character" {
  expect complaint("2027-03-01T09:00 main return \u{a0}du\u{1b}ne") == "it has a"
  expect complaint("2027-03-01T09:00 main return \u{a0}du\rne") == "lines have to"
}

// main#1 and main#3 are scans of dune, main#2 is a correction, and a#1#1 is a scan of emma.
const corrected = """
  desks main a#1 van
  2027-03-01T09:00 main checkout dune ann
  2027-03-01T09:00 main report
  2027-03-01T09:00 main void dune main#1
  2027-03-01T09:00 main renew dune ann
  2027-03-01T09:00 a#1 return emma
  2027-03-01T09:00 van crash
  """

// The message about one more step, on the next day.
fn verdict(step: Str) -> Text {
  _ = parse("{corrected}\n2027-03-02T09:00 {step}") catch e {
    expect e.line == 8
    return e.message
  }

  "accepted"
}

// Each step that names a scan.
fn naming(scan: Str) -> List<Text> {
  [
    "void {scan}",
    "retime {scan} between 2027-03-02T09:00 and 2027-03-02T09:00",
    "restore {scan}",
    "settle {scan}",
  ]
}

test "any desk may name any scan, and the step reads back as it was written" {
  for step in naming(each("dune main#1", "dune main#3", "emma a#1#1")) {
    parsed = parse("{corrected}\n2027-03-02T09:00 a#1 {step}")
    expect format(parsed).contains(" a#1 {step}\n") and parse(format(parsed)) == parsed
  }
}

test "a step can only name an earlier scan of its copy, as a dispute would write it" {
  labels = "main#0 main#2 main#4 main#5 a#1#1 a#1 van#1 east#1 Main#1 main main# #1 "
    + "main#01 main#+1 main#-1 main#99999999999999999999"
  for step in naming("dune {each(labels.words().list())}") {
    expect verdict("main {step}") == "there's no such scan of that copy"
  }
}

test "a crashed desk can't name a scan" {
  for step in naming("dune main#1") {
    expect verdict("van {step}") == "that desk has crashed, and hasn't restarted"
  }
}

test "new bounds are checked as a scan's are, against the correction's time" {
  (bounds, message) = each(
    ("2027-03-02T09:00 and 2028-03-01T08:59", "accepted"),
    ("2027-03-02T09:00 and 2028-03-01T09:00", "the bounds must be less than 365 days apart"),
    ("2027-03-02T09:00 and 2030-01-01T00:00", "the bounds must be less than 365 days apart"),
    ("2027-03-02T09:01 and 2030-01-01T00:00", "a scan can't be recorded before its earliest time"),
    ("2027-03-01T09:01 and 2027-03-01T09:00", "the earliest time is after the latest"),
    ("2027-03-01T09:00 and noon", "expected a time such as 2027-03-01T09:30"),
  )
  expect verdict("main retime dune main#1 between {bounds}") == message
}

test "a step that names a scan needs just its own words" {
  step = each(
    "void",
    "settle dune",
    "void dune",
    "void dune main#1 main#3",
    "restore dune main#1 now",
    "retime dune main#1",
    "retime dune main#1 between 2027-03-01T09:00",
  )
  expect verdict("main {step}").starts_with("expected TIME DESK and then void COPY SCAN")
}

test "a settlement may repeat its scans in any order, and each has to be there" {
  expect verdict("main settle dune main#3 main#1 main#3") == "accepted"
  labels = each("main#2 main#1", "main#1 a#1#1 main#3", "main#1 main#4")
  expect verdict("main settle dune {labels}") == "there's no such scan of that copy"
}

test "a comment at the end of a line is never read as part of that line" {
  steps = naming("dune van#1") + ["return dune", "online", "crash"]
  lines = sample.lines()
      .filter(line => not line.is_empty() and not line.starts_with("#"))
      .map(line => copy line)
    + steps.map(step => "2027-03-02T09:00 main {step}")
  comment = each("#", "# the two desks", "#1", "#note", "# main # van")
  at = each(0..lines.size)
  before = lines[..=at].join("\n")
  expect parse(before) succeeds
  expect parse("{before} {comment}") fails Error { line: at + 1, .. }
}
