// The scenarios that the command refuses, and the odd ones that it accepts.
import server/scenarios
import /src/main { expect_refusal, expect_report }

test "a comment after the desks is refused" with scenarios {
  expect_refusal(
    """
      desks main van # the two desks
      2027-03-01T10:00 main checkout dune ann
      """,
    line: 1,
    message: "a desk's name can't begin with #",
  )
}

test "a step at an unknown desk is refused" with scenarios {
  expect_refusal(
    """
      desks main
      2027-03-01T09:00 van report
      """,
    line: 2,
    message: "there's no desk with that name",
  )
}

test "the message for an unknown step lists every step" with scenarios {
  expect_refusal(
    """
      desks main
      2027-03-01T10:00 main checkout dune ann
      2027-03-02T10:00 main cancel dune main#1
      """,
    line: 3,
    message: "expected TIME wait, or TIME DESK and then checkout COPY CARD, renew COPY CARD, "
      + "return COPY, void COPY SCAN, retime COPY SCAN between EARLIEST and LATEST, "
      + "restore COPY SCAN, settle COPY SCAN..., offline, online, crash, restart or report",
  )
}

test "a return with a no-break space after the copy's name is refused" with scenarios {
  expect_refusal(
    """
      desks main
      2027-03-01T10:00 main checkout dune ann
      2027-03-10T09:00 main return dune\u{a0}
      2027-05-01T18:00 wait
      """,
    line: 3,
    message: "it has an invisible character",
  )
}

test "a byte order mark, a tab, accents and a comment's invisible characters are accepted"
    with scenarios {
  expect_report(
    """
      \u{feff}desks main
      # Pasted\u{a0}from an e\u{200b}mail.
      2027-03-01T10:00\tmain checkout café zoë
      2027-03-10T09:00 main return café
      """,
    """
      == all desks, merged, at 2027-03-10T09:00: 2 scans ==

      zoë: 1 loan, 0 open, 0 overdue days
        café  out 2027-03-01  due 2027-03-22  returned 2027-03-10  0 overdue days

      Network: 0 messages sent, 0 lost, 0 repeated, 0 cut off by outages. 0 crashes.
      """,
  )
}

test "a scan with a mistyped year is refused" with scenarios {
  expect_refusal(
    """
      desks main
      2027-03-02T10:00 main checkout dune ann between 2027-03-01T08:00 and 2072-03-04T18:00
      2027-06-01T09:00 wait
      """,
    line: 2,
    message: "the bounds must be less than 365 days apart",
  )
}

test "a retime whose bounds are just 365 days apart is refused" with scenarios {
  expect_refusal(
    """
      desks main
      2027-03-01T10:00 main checkout dune ann
      2027-07-01T10:00 main return dune
      2027-07-01T10:05 main retime dune main#2 between 2026-07-01T10:00 and 2027-07-01T10:00
      """,
    line: 4,
    message: "the bounds must be less than 365 days apart",
  )
}

test "bounds that are a minute short of 365 days are accepted" with scenarios {
  expect_report(
    """
      desks main
      # A lost copy turns up on the shelf. These bounds are a minute short of 365 days.
      2027-03-01T10:00 main checkout dune ann
      2028-03-01T09:59 main return dune between 2027-03-02T10:00 and 2028-03-01T09:59
      """,
    """
      == all desks, merged, at 2028-03-01T09:59: 2 scans ==

      ann: 1 loan, 0 open, 0 overdue days
        dune  out 2027-03-01  due 2027-03-22  returned 2027-03-02..2028-03-01  0 overdue days

      Network: 0 messages sent, 0 lost, 0 repeated, 0 cut off by outages. 0 crashes.
      """,
  )
}

fn expect_no_such_scan(scenario: Str, line: Int) {
  expect_refusal(scenario, line, "there's no such scan of that copy")
}

test "a correction can't be corrected" with scenarios {
  expect_no_such_scan(
    """
      desks main
      2027-03-01T10:00 main checkout dune ann
      2027-03-02T09:00 main void dune main#1
      2027-03-03T09:00 main void dune main#2
      """,
    line: 4,
  )
}

test "a settlement can't name another copy's scan" with scenarios {
  expect_no_such_scan(
    """
      desks main
      2027-03-01T10:00 main checkout dune ann
      2027-03-01T10:05 main checkout emma bo
      2027-03-02T09:00 main settle dune main#1 main#2
      """,
    line: 4,
  )
}

test "a mistake on a later line keeps an earlier report from being printed" with scenarios {
  expect_refusal(
    """
      desks main van
      # A mistake on a later line means that not even the earlier report is printed.
      2027-03-01T10:00 main checkout dune ann
      2027-03-01T18:00 main report
      2027-03-02T09:00 van crash
      2027-03-02T10:00 van return dune
      """,
    line: 6,
    message: "that desk has crashed, and hasn't restarted",
  )
}
