// What the command prints when a checkout, a renewal or a return is scanned more than once.
import server/scenarios
import /src/main { expect_report }

test "a checkout that's scanned twice is one loan, with all its overdue days" with scenarios {
  expect_report(
    """
      desks main
      2027-03-01T10:00 main checkout dune ann
      2027-03-01T10:00 main checkout dune ann
      2027-04-21T10:00 main return dune
      """,
    """
      == all desks, merged, at 2027-04-21T10:00: 3 scans ==

      ann: 1 loan, 0 open, 30 overdue days
        dune  out 2027-03-01  due 2027-03-22  returned 2027-04-21  30 overdue days  see dispute 1

      Dispute 1, about dune
        This checkout was scanned more than once, so it counts as one loan.
          main#1  checkout to ann  2027-03-01T10:00
          main#2  checkout to ann  2027-03-01T10:00

      Network: 0 messages sent, 0 lost, 0 repeated, 0 cut off by outages. 0 crashes.
      """,
  )
}

test "renewals and other copies may come between a checkout and its rescans" with scenarios {
  expect_report(
    """
      desks main
      2027-03-01T10:00 main checkout dune ann
      2027-03-01T10:00 main checkout emma ann
      2027-03-01T10:00 main checkout dune ann
      2027-03-15T12:00 main renew dune ann
      2027-03-16T09:00 main checkout dune ann between 2027-03-01T10:00 and 2027-03-01T10:00
      2027-04-10T18:00 wait
      """,
    """
      == all desks, merged, at 2027-04-10T18:00: 5 scans ==

      ann: 2 loans, 2 open, 24 overdue days
        dune  out 2027-03-01  due 2027-04-05 (1 renewal)  on loan  5 overdue days   see dispute 1
        emma  out 2027-03-01  due 2027-03-22              on loan  19 overdue days

      Dispute 1, about dune
        This checkout was scanned more than once, so it counts as one loan.
          main#1  checkout to ann  2027-03-01T10:00
          main#3  checkout to ann  2027-03-01T10:00
          main#5  checkout to ann  2027-03-01T10:00

      Network: 0 messages sent, 0 lost, 0 repeated, 0 cut off by outages. 0 crashes.
      """,
  )
}

test "a checkout after the same desk's return isn't a rescan" with scenarios {
  expect_report(
    """
      desks van
      2027-03-01T10:00 van checkout dune ann between 2027-03-01T08:00 and 2027-03-04T18:00
      2027-03-02T10:00 van return dune between 2027-03-01T08:00 and 2027-03-04T18:00
      2027-03-03T10:00 van checkout dune ann between 2027-03-01T08:00 and 2027-03-04T18:00
      2027-03-10T18:00 wait
      """,
    """
      == all desks, merged, at 2027-03-10T18:00: 3 scans ==

      ann: 2 loans, 1 open, 0 overdue days
        dune  out 2027-03-01..2027-03-04  due 2027-03-25  returned 2027-03-01..2027-03-04  0 overdue days  see dispute 1
        dune  out 2027-03-01..2027-03-04  due 2027-03-25  on loan                          0 overdue days  see dispute 1

      Dispute 1, about dune
        These scans' times overlap, so their order is uncertain. They're shown in the order below,
        but each loan's overdue days use whichever order suits its cardholder best.
          van#1  checkout to ann  2027-03-01T08:00..2027-03-04T18:00
          van#2  return           2027-03-01T08:00..2027-03-04T18:00
          van#3  checkout to ann  2027-03-01T08:00..2027-03-04T18:00

      Network: 0 messages sent, 0 lost, 0 repeated, 0 cut off by outages. 0 crashes.
      """,
  )
}

test "a checkout with other times isn't a rescan" with scenarios {
  expect_report(
    """
      desks main
      2027-03-01T10:00 main checkout dune ann
      2027-03-01T10:01 main checkout dune ann
      2027-04-21T10:00 main return dune
      """,
    """
      == all desks, merged, at 2027-04-21T10:00: 3 scans ==

      ann: 2 loans, 0 open, 30 overdue days
        dune  out 2027-03-01  due 2027-03-22  return inferred by 2027-03-01  0 overdue days   see dispute 1
        dune  out 2027-03-01  due 2027-03-22  returned 2027-04-21            30 overdue days  see dispute 1

      Dispute 1, about dune
        The copy was lent again with no return scanned, so that closed ann's loan.
        It could have come back on time, so no days are overdue.
          main#1  checkout to ann  2027-03-01T10:00
          main#2  checkout to ann  2027-03-01T10:01

      Network: 0 messages sent, 0 lost, 0 repeated, 0 cut off by outages. 0 crashes.
      """,
  )
}

test "a return that's scanned twice leaves the next reader's loan open" with scenarios {
  expect_report(
    """
      desks main van
      2027-03-01T10:00 main checkout dune ann
      2027-03-10T09:00 van return dune between 2027-03-10T08:00 and 2027-03-10T18:00
      2027-03-10T09:00 van return dune between 2027-03-10T08:00 and 2027-03-10T18:00
      2027-03-10T15:05 main checkout dune bo
      2027-03-25T10:00 main renew dune bo
      2027-04-01T18:00 wait
      """,
    """
      == all desks, merged, at 2027-04-01T18:00: 5 scans ==

      ann: 1 loan, 0 open, 0 overdue days
        dune  out 2027-03-01  due 2027-03-22  returned 2027-03-10  0 overdue days  see disputes 1, 2

      bo: 1 loan, 1 open, 0 overdue days
        dune  out 2027-03-10  due 2027-04-15 (1 renewal)  on loan  0 overdue days  see dispute 2

      Dispute 1, about dune
        This return was scanned more than once, so it counts as one return.
          van#1  return  2027-03-10T08:00..2027-03-10T18:00
          van#2  return  2027-03-10T08:00..2027-03-10T18:00

      Dispute 2, about dune
        These scans' times overlap, so their order is uncertain. They're shown in the order below,
        but each loan's overdue days use whichever order suits its cardholder best.
          van#1   return          2027-03-10T08:00..2027-03-10T18:00
          main#2  checkout to bo  2027-03-10T15:05

      Network: 19 messages sent, 5 lost, 1 repeated, 0 cut off by outages. 0 crashes.
      """,
  )
}

test "a renewal and a return each count once, however often they're scanned" with scenarios {
  expect_report(
    """
      desks main
      2027-03-01T10:00 main checkout dune ann
      2027-03-10T10:00 main renew dune ann
      2027-03-10T10:00 main renew dune ann
      2027-03-10T10:01 main renew dune ann
      2027-03-11T09:00 main renew dune ann between 2027-03-10T10:00 and 2027-03-10T10:00
      2027-04-10T09:00 main return dune
      2027-04-10T09:00 main return dune
      2027-04-10T09:00 main return dune
      """,
    """
      == all desks, merged, at 2027-04-10T09:00: 8 scans ==

      ann: 1 loan, 0 open, 10 overdue days
        dune  out 2027-03-01  due 2027-03-31 (2 renewals)  returned 2027-04-10  10 overdue days  see disputes 1, 2

      Dispute 1, about dune
        This renewal was scanned more than once, so it counts as one renewal.
          main#2  renewal by ann  2027-03-10T10:00
          main#3  renewal by ann  2027-03-10T10:00
          main#5  renewal by ann  2027-03-10T10:00

      Dispute 2, about dune
        This return was scanned more than once, so it counts as one return.
          main#6  return  2027-04-10T09:00
          main#7  return  2027-04-10T09:00
          main#8  return  2027-04-10T09:00

      Network: 0 messages sent, 0 lost, 0 repeated, 0 cut off by outages. 0 crashes.
      """,
  )
}

test "a rescan is in no other dispute" with scenarios {
  expect_report(
    """
      desks main van
      2027-02-01T10:00 main checkout dune bo
      2027-03-01T08:00 van offline
      2027-03-02T10:00 van checkout dune ann between 2027-03-02T08:00 and 2027-03-02T18:00
      2027-03-02T10:01 van checkout dune ann between 2027-03-02T08:00 and 2027-03-02T18:00
      2027-04-02T11:00 main return dune
      """,
    """
      == all desks, merged, at 2027-04-02T11:00: 4 scans ==

      ann: 1 loan, 0 open, 10 overdue days
        dune  out 2027-03-02  due 2027-03-23  returned 2027-04-02  10 overdue days  see disputes 1, 2

      bo: 1 loan, 0 open, 0 overdue days
        dune  out 2027-02-01  due 2027-02-22  return inferred by 2027-03-02  0 overdue days  see dispute 1

      Dispute 1, about dune
        The copy was lent again with no return scanned, so that closed bo's loan.
        It could have come back on time, so no days are overdue.
          main#1  checkout to bo   2027-02-01T10:00
          van#1   checkout to ann  2027-03-02T08:00..2027-03-02T18:00

      Dispute 2, about dune
        This checkout was scanned more than once, so it counts as one loan.
          van#1  checkout to ann  2027-03-02T08:00..2027-03-02T18:00
          van#2  checkout to ann  2027-03-02T08:00..2027-03-02T18:00

      Network: 13 messages sent, 3 lost, 1 repeated, 0 cut off by outages. 0 crashes.
      """,
  )
}

test "a rescanned checkout goes before other disputes that begin at the same time" with scenarios {
  expect_report(
    """
      desks main van
      2027-03-01T08:00 van offline
      2027-03-02T10:00 van checkout dune ann between 2027-03-01T08:00 and 2027-03-04T18:00
      2027-03-02T10:00 van checkout dune ann between 2027-03-01T08:00 and 2027-03-04T18:00
      2027-03-03T11:00 main return dune
      2027-05-01T18:00 wait
      """,
    """
      == all desks, merged, at 2027-05-01T18:00: 3 scans ==

      ann: 1 loan, 0 open, 0 overdue days
        dune  out 2027-03-01..2027-03-04  due 2027-03-25  returned 2027-03-03  0 overdue days  see disputes 1, 2

      Dispute 1, about dune
        This checkout was scanned more than once, so it counts as one loan.
          van#1  checkout to ann  2027-03-01T08:00..2027-03-04T18:00
          van#2  checkout to ann  2027-03-01T08:00..2027-03-04T18:00

      Dispute 2, about dune
        These scans' times overlap, so their order is uncertain. They're shown in the order below,
        but each loan's overdue days use whichever order suits its cardholder best.
          van#1   checkout to ann  2027-03-01T08:00..2027-03-04T18:00
          main#1  return           2027-03-03T11:00

      Network: 10 messages sent, 2 lost, 1 repeated, 0 cut off by outages. 0 crashes.
      """,
  )
}

test "a stray return and a late renewal are each disputed once, apart from their rescans"
    with scenarios {
  expect_report(
    """
      desks main
      2027-03-01T10:00 main checkout dune ann
      2027-03-08T09:00 main return dune
      2027-03-08T09:01 main return dune
      2027-03-08T09:01 main return dune
      2027-03-09T11:00 main renew dune ann
      2027-03-09T11:00 main renew dune ann
      """,
    """
      == all desks, merged, at 2027-03-09T11:00: 6 scans ==

      ann: 1 loan, 0 open, 0 overdue days
        dune  out 2027-03-01  due 2027-03-22  returned 2027-03-08  0 overdue days  see dispute 1

      Dispute 1, about dune
        This renewal came after ann's loan had ended.
        The loan stays closed, and its due date is unchanged.
          main#1  checkout to ann  2027-03-01T10:00
          main#2  return           2027-03-08T09:00
          main#5  renewal by ann   2027-03-09T11:00

      Dispute 2, about dune
        This return was scanned more than once, so it counts as one return.
          main#3  return  2027-03-08T09:01
          main#4  return  2027-03-08T09:01

      Dispute 3, about dune
        No loan was open, so this return changes nothing.
        Its checkout may not have arrived yet, or the copy was scanned twice.
          main#3  return  2027-03-08T09:01

      Dispute 4, about dune
        This renewal was scanned more than once, so it counts as one renewal.
          main#5  renewal by ann  2027-03-09T11:00
          main#6  renewal by ann  2027-03-09T11:00

      Network: 0 messages sent, 0 lost, 0 repeated, 0 cut off by outages. 0 crashes.
      """,
  )
}
