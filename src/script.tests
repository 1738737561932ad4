import ./scenario { Step }

const sample = """
  # A comment
  desks main van

  0000-01-01T00:01 van offline
  0000-01-01T00:02 van checkout dune ann between 0000-01-01T00:00 and 0000-01-01T00:09
  0000-01-01T00:03 main   renew dune ann
  0000-01-01T00:04 main return dune
  0000-01-01T00:05 main report
  0000-01-01T01:00 wait
  """

test "every kind of line is read" {
  parsed = parse(each(copy sample, "\u{feff}" + sample.replace("\n", "\r\n")))
  expect parsed.desks == ["main", "van"] and parsed.end == 60
  expect parsed.steps == [
    Step { at: 1, desk: 1, event: :change(:offline) },
    Step {
      at: 2,
      desk: 1,
      event: :scan("dune", :checkout("ann"), Bounds { earliest: 0, latest: 9 }),
    },
    Step {
      at: 3,
      desk: 0,
      event: :scan("dune", :renewal("ann"), Bounds { earliest: 3, latest: 3 }),
    },
    Step { at: 4, desk: 0, event: :scan("dune", :checkin, Bounds { earliest: 4, latest: 4 }) },
    Step { at: 5, desk: 0, event: :report },
  ]
}

test "a scenario reads back as it was written" {
  expect parse(format(parse(sample))) == parse(sample)
}

test "the desks come first" {
  text = each("", "# nothing", "2027-03-01T09:00 wait")
  expect parse(text) fails Error {
    line: 1,
    message: "expected the desks first, as in: desks main east van",
  }
}

// The first three words of the message about a line.
fn complaint(line: Str) -> Text {
  _ = parse("desks main\n\n{line}") catch e {
    expect e.line == 3
    return e.message.words().list()[..3].join(" ")
  }

  "accepted"
}

test complaint {
  "2027-03-01 main report"                  => "expected a time"
  "2027-03-01T09:00"                        => "expected TIME wait,"
  "2027-03-01T09:00 main dance"             => "expected TIME wait,"
  "2027-03-01T09:00 main checkout dune"     => "expected TIME wait,"
  "2027-03-01T09:00 van report"             => "there's no desk"
  "2027-03-01T09:00 main return du\u{1b}ne" => "it has a"
  "2027-03-01T09:00 main return dune ann"   => "a scan can"
  "2027-03-01T09:00 main renew dune between 2027-03-01T08:00 and 2027-03-01T09:00" => "a scan can"
  "2027-03-01T09:00 main return dune between 2027-03-01T08:00 and noon" => "expected a time"
  "2027-03-01T09:00 main return dune between 2027-03-01T08:00 and 2027-03-01T07:59" => "the earliest time"
  "2027-03-01T09:00 main renew dune Zoë"    => "accepted"
}

test "steps aren't taken for desks when lines end with CR alone" {
  expect parse("desks main\r2027-03-01T10:00 van checkout dune ann\r") fails Error { line: 1, .. }
}

test "a step isn't taken for part of a comment that ends with CR alone" {
  expect parse("desks main\n# Ann's back\r2027-03-01T10:00 main return dune\n") fails Error {
    line: 2,
    ..,
  }
}

test "any other line break is refused, wherever it is" {
  lines = sample.lines().filter(line => not line.is_empty())
  at = each(1..lines.size)
  line_break = each("\r", "\u{b}", "\u{c}", "\u{85}", "\u{2028}", "\u{2029}")
  text = lines[..at].join("\n") + line_break + lines[at..].join("\n")
  expect parse(text) fails Error { line: at, message: "lines have to end with LF or CR LF" }
}
