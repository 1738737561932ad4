// What the command prints after a void, a retime or a restore.
import server/scenarios { run_command }
import /src/main { expect_report, with_tool }

test "a void covers the scan that it names and its later rescans" with scenarios {
  expect_report(
    """
      desks main
      # Staff void the extra scan of dune, the first scan of emma, and the second of kim's three.
      2027-03-01T10:00 main checkout dune ann
      2027-03-01T10:00 main checkout dune ann
      2027-03-01T10:01 main checkout emma bo
      2027-03-01T10:01 main checkout emma bo
      2027-03-01T10:02 main checkout kim cy
      2027-03-01T10:02 main checkout kim cy
      2027-03-01T10:02 main checkout kim cy
      2027-03-01T10:05 main void dune main#2
      2027-03-01T10:06 main void emma main#3
      2027-03-01T10:07 main void kim main#6
      2027-06-01T09:00 wait
      """,
    """
      == all desks, merged, at 2027-06-01T09:00: 10 scans ==

      ann: 1 loan, 1 open, 71 overdue days
        dune  out 2027-03-01  due 2027-03-22  on loan  71 overdue days

      cy: 1 loan, 1 open, 71 overdue days
        kim  out 2027-03-01  due 2027-03-22  on loan  71 overdue days

      Corrections:
        main#8 at 2027-03-01T10:05 voids main#2 (dune, checkout to ann, 2027-03-01T10:00)
        main#9 at 2027-03-01T10:06 voids main#3 (emma, checkout to bo, 2027-03-01T10:01)
        main#10 at 2027-03-01T10:07 voids main#6 (kim, checkout to cy, 2027-03-01T10:02)

      Network: 0 messages sent, 0 lost, 0 repeated, 0 cut off by outages. 0 crashes.
      """,
  )
}

test "a void leaves the scans that are made after it" with scenarios {
  expect_report(
    """
      desks main van
      # Dune and emma are lent after their voids. Main's void of kim covers a rescan in the same minute.
      2027-03-01T10:00 van checkout dune ann between 2027-03-01T08:00 and 2027-03-04T18:00
      2027-03-01T10:05 van void dune van#1
      2027-03-01T11:00 van checkout emma bo
      2027-03-01T11:00 van void emma van#3
      2027-03-01T11:00 van checkout emma bo
      2027-03-01T12:00 van checkout kim cy
      2027-03-01T12:00 main void kim van#6
      2027-03-01T12:00 van checkout kim cy
      2027-03-03T10:00 van checkout dune ann between 2027-03-01T08:00 and 2027-03-04T18:00
      2027-04-01T09:00 wait
      """,
    """
      == all desks, merged, at 2027-04-01T09:00: 9 scans ==

      ann: 1 loan, 1 open, 7 overdue days
        dune  out 2027-03-01..2027-03-04  due 2027-03-25  on loan  7 overdue days

      bo: 1 loan, 1 open, 10 overdue days
        emma  out 2027-03-01  due 2027-03-22  on loan  10 overdue days

      Corrections:
        van#2 at 2027-03-01T10:05 voids van#1 (dune, checkout to ann, 2027-03-01T08:00..2027-03-04T18:00)
        van#4 at 2027-03-01T11:00 voids van#3 (emma, checkout to bo, 2027-03-01T11:00)
        main#1 at 2027-03-01T12:00 voids van#6 (kim, checkout to cy, 2027-03-01T12:00)

      Network: 13 messages sent, 3 lost, 1 repeated, 0 cut off by outages. 0 crashes.
      """,
  )
}

test "voiding a rescan leaves its original, and voiding a return reopens its loan" with scenarios {
  expect_report(
    """
      desks main van
      # The van scans the wrong card twice, and then the right one. Main takes back a copy that Cy still has.
      2027-03-01T10:00 van checkout dune ann
      2027-03-01T10:00 van checkout dune ann
      2027-03-01T10:00 van checkout dune bo
      2027-03-02T11:00 main checkout emma cy
      2027-03-09T15:00 main return emma
      2027-03-10T12:00 van renew emma cy
      2027-04-02T09:00 main void dune van#2
      2027-04-02T09:05 main void emma main#2
      """,
    """
      == all desks, merged, at 2027-04-02T09:05: 8 scans ==

      ann: 1 loan, 0 open, 0 overdue days
        dune  out 2027-03-01  due 2027-03-22  return inferred by 2027-03-01  0 overdue days  see disputes 1, 2, 3

      bo: 1 loan, 1 open, 0 overdue days
        dune  out 2027-03-01  due 2027-03-22  on loan  0 overdue days  see disputes 1, 2, 3

      cy: 1 loan, 1 open, 2 overdue days
        emma  out 2027-03-02  due 2027-03-31 (1 renewal)  on loan  2 overdue days

      Dispute 1, about dune
        These scans' times overlap, so their order is uncertain. They're shown in the order below,
        but each loan's overdue days use whichever order suits its cardholder best.
          van#1  checkout to ann  2027-03-01T10:00
          van#3  checkout to bo   2027-03-01T10:00

      Dispute 2, about dune
        The copy was lent again with no return scanned, so that closed ann's loan.
        It could have come back on time, so no days are overdue.
          van#1  checkout to ann  2027-03-01T10:00
          van#3  checkout to bo   2027-03-01T10:00

      Dispute 3, about dune
        In another order, bo's loan could have come back unscanned before van#1.
        So it has 11 overdue days fewer than its dates suggest.
          van#3  checkout to bo   2027-03-01T10:00
          van#1  checkout to ann  2027-03-01T10:00

      Corrections:
        main#3 at 2027-04-02T09:00 voids van#2 (dune, checkout to ann, 2027-03-01T10:00)
        main#4 at 2027-04-02T09:05 voids main#2 (emma, return, 2027-03-09T15:00)

      Network: 23 messages sent, 5 lost, 1 repeated, 0 cut off by outages. 0 crashes.
      """,
  )
}

test "voiding a return that's said to change nothing can change who has the copy" with scenarios {
  scenario = """
    desks main van
    2027-03-04T18:00 main return dune between 2027-03-01T08:00 and 2027-03-04T18:00
    2027-03-08T18:00 van return dune between 2027-03-05T08:00 and 2027-03-08T18:00
    2027-03-09T18:00 van checkout dune ann between 2027-03-03T08:00 and 2027-03-09T18:00
    """
  with_tool(() => {
    before = run_command("run -", input: scenario).stdout
    expect before.count("this return changes nothing") == 2 and before.contains("1 loan, 1 open")
    after = run_command("run -", input: "{scenario}\n2027-03-10T09:00 main void dune van#1").stdout
    expect after.contains("1 loan, 0 open")
  })
}

test "a retime or a restore covers a scan and all its rescans" with scenarios {
  expect_report(
    """
      desks main
      # A retime or a restore still covers a scan and all its rescans.
      2027-03-01T10:00 main checkout dune ann
      2027-03-01T10:01 main checkout emma bo
      2027-03-01T10:01 main checkout emma bo
      2027-03-30T09:00 main return dune
      2027-03-30T09:00 main return dune
      2027-03-30T09:05 main retime dune main#5 between 2027-03-24T17:00 and 2027-03-30T09:00
      2027-03-30T09:06 main void dune main#5
      2027-03-30T09:10 main void emma main#2
      2027-03-30T09:11 main restore emma main#3
      """,
    """
      == all desks, merged, at 2027-03-30T09:11: 9 scans ==

      ann: 1 loan, 0 open, 2 overdue days
        dune  out 2027-03-01  due 2027-03-22  returned 2027-03-24..2027-03-30  2 overdue days

      bo: 1 loan, 1 open, 8 overdue days
        emma  out 2027-03-01  due 2027-03-22  on loan  8 overdue days  see dispute 1

      Dispute 1, about emma
        This checkout was scanned more than once, so it counts as one loan.
          main#2  checkout to bo  2027-03-01T10:01
          main#3  checkout to bo  2027-03-01T10:01

      Corrections:
        main#6 at 2027-03-30T09:05 retimes main#5 (dune, return, 2027-03-30T09:00) to 2027-03-24T17:00..2027-03-30T09:00
        main#7 at 2027-03-30T09:06 voids main#5 (dune, return, 2027-03-30T09:00)
        main#8 at 2027-03-30T09:10 voids main#2 (emma, checkout to bo, 2027-03-01T10:01), overruled
        main#9 at 2027-03-30T09:11 restores main#3 (emma, checkout to bo, 2027-03-01T10:01)

      Network: 0 messages sent, 0 lost, 0 repeated, 0 cut off by outages. 0 crashes.
      """,
  )
}

test "overdue days and disputes follow a scan's new bounds" with scenarios {
  expect_report(
    """
      desks main
      # Dune lay in the book drop over a closure. Emma came back and was lent again within a minute.
      2027-03-01T10:00 main checkout dune ann
      2027-03-01T10:05 main checkout emma bo
      2027-03-25T09:00 main return dune
      2027-03-25T09:00 main return dune
      2027-04-01T14:00 main return emma
      2027-04-01T14:00 main checkout emma cy
      2027-04-01T18:00 main report
      2027-04-02T09:00 main retime dune main#3 between 2027-03-20T17:00 and 2027-03-25T09:00
      2027-04-02T09:10 main retime emma main#6 between 2027-04-01T14:01 and 2027-04-01T14:01
      2027-04-30T18:00 wait
      """,
    """
      == main at 2027-04-01T18:00: 6 scans ==

      ann: 1 loan, 0 open, 3 overdue days
        dune  out 2027-03-01  due 2027-03-22  returned 2027-03-25  3 overdue days  see dispute 1

      bo: 1 loan, 0 open, 0 overdue days
        emma  out 2027-03-01  due 2027-03-22  returned 2027-04-01  0 overdue days  see disputes 2, 3

      cy: 1 loan, 1 open, 0 overdue days
        emma  out 2027-04-01  due 2027-04-22  on loan  0 overdue days  see disputes 2, 3

      Dispute 1, about dune
        This return was scanned more than once, so it counts as one return.
          main#3  return  2027-03-25T09:00
          main#4  return  2027-03-25T09:00

      Dispute 2, about emma
        In another order, bo's loan could have come back unscanned before main#6.
        So it has 10 overdue days fewer than its dates suggest.
          main#2  checkout to bo  2027-03-01T10:05
          main#6  checkout to cy  2027-04-01T14:00

      Dispute 3, about emma
        These scans' times overlap, so their order is uncertain. They're shown in the order below,
        but each loan's overdue days use whichever order suits its cardholder best.
          main#5  return          2027-04-01T14:00
          main#6  checkout to cy  2027-04-01T14:00

      == all desks, merged, at 2027-04-30T18:00: 8 scans ==

      ann: 1 loan, 0 open, 0 overdue days
        dune  out 2027-03-01  due 2027-03-22  returned 2027-03-20..2027-03-25  0 overdue days  see dispute 1

      bo: 1 loan, 0 open, 10 overdue days
        emma  out 2027-03-01  due 2027-03-22  returned 2027-04-01  10 overdue days

      cy: 1 loan, 1 open, 8 overdue days
        emma  out 2027-04-01  due 2027-04-22  on loan  8 overdue days

      Dispute 1, about dune
        This return was scanned more than once, so it counts as one return.
          main#3  return  2027-03-20T17:00..2027-03-25T09:00
          main#4  return  2027-03-20T17:00..2027-03-25T09:00

      Corrections:
        main#7 at 2027-04-02T09:00 retimes main#3 (dune, return, 2027-03-25T09:00) to 2027-03-20T17:00..2027-03-25T09:00
        main#8 at 2027-04-02T09:10 retimes main#6 (emma, checkout to cy, 2027-04-01T14:00) to 2027-04-01T14:01

      Network: 0 messages sent, 0 lost, 0 repeated, 0 cut off by outages. 0 crashes.
      """,
  )
}

test "only the last correction counts, by time, desk name and number" with scenarios {
  expect_report(
    """
      desks main east
      # Only the last correction counts: by time, then by desk name, then by number.
      2027-03-01T10:00 main checkout dune ann
      2027-03-01T10:05 main checkout emma bo
      2027-03-01T10:10 main checkout ivanhoe cy
      2027-03-20T12:00 east renew dune ann
      2027-03-30T12:00 east return emma
      2027-04-01T09:00 main void dune east#1
      2027-04-02T09:00 east restore dune east#1
      2027-04-03T09:00 main retime emma east#2 between 2027-03-24T09:00 and 2027-03-26T18:00
      2027-04-03T09:00 east void emma east#2
      2027-04-04T09:00 main restore ivanhoe main#3
      2027-04-04T09:00 main void ivanhoe main#3
      """,
    """
      == all desks, merged, at 2027-04-04T09:00: 11 scans ==

      ann: 1 loan, 1 open, 0 overdue days
        dune  out 2027-03-01  due 2027-04-10 (1 renewal)  on loan  0 overdue days

      bo: 1 loan, 0 open, 2 overdue days
        emma  out 2027-03-01  due 2027-03-22  returned 2027-03-24..2027-03-26  2 overdue days

      Corrections:
        main#4 at 2027-04-01T09:00 voids east#1 (dune, renewal by ann, 2027-03-20T12:00), overruled
        east#3 at 2027-04-02T09:00 restores east#1 (dune, renewal by ann, 2027-03-20T12:00)
        east#4 at 2027-04-03T09:00 voids east#2 (emma, return, 2027-03-30T12:00), overruled
        main#5 at 2027-04-03T09:00 retimes east#2 (emma, return, 2027-03-30T12:00) to 2027-03-24T09:00..2027-03-26T18:00
        main#6 at 2027-04-04T09:00 restores main#3 (ivanhoe, checkout to cy, 2027-03-01T10:10), overruled
        main#7 at 2027-04-04T09:00 voids main#3 (ivanhoe, checkout to cy, 2027-03-01T10:10)

      Network: 34 messages sent, 5 lost, 2 repeated, 0 cut off by outages. 0 crashes.
      """,
  )
}

test "a desk may correct a scan that it doesn't have yet" with scenarios {
  expect_report(
    """
      desks main van
      # Main corrects a checkout that's still on the van.
      2027-03-01T08:00 van offline
      2027-03-01T10:00 van checkout dune ann
      2027-03-02T09:00 main retime dune van#1 between 2027-03-01T08:00 and 2027-03-01T18:00
      2027-03-02T09:30 main void dune van#1
      2027-03-02T18:00 main report
      2027-03-02T18:00 van report
      2027-03-05T08:00 van online
      """,
    """
      == main at 2027-03-02T18:00: 2 scans ==

      No loans.

      Corrections:
        main#1 at 2027-03-02T09:00 retimes van#1 (dune, not here yet) to 2027-03-01T08:00..2027-03-01T18:00
        main#2 at 2027-03-02T09:30 voids van#1 (dune, not here yet)

      == van at 2027-03-02T18:00: 1 scan ==

      ann: 1 loan, 1 open, 0 overdue days
        dune  out 2027-03-01  due 2027-03-22  on loan  0 overdue days

      == all desks, merged, at 2027-03-05T08:00: 3 scans ==

      No loans.

      Corrections:
        main#1 at 2027-03-02T09:00 retimes van#1 (dune, checkout to ann, 2027-03-01T10:00) to 2027-03-01T08:00..2027-03-01T18:00, overruled
        main#2 at 2027-03-02T09:30 voids van#1 (dune, checkout to ann, 2027-03-01T10:00)

      Network: 10 messages sent, 2 lost, 1 repeated, 0 cut off by outages. 0 crashes.
      """,
  )
}
