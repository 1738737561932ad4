// The order that the command shows for checkouts and returns whose times overlap.
import server/scenarios
import /src/main { expect_report }

test "a return, a checkout and a return that fit together close both loans" with scenarios {
  expect_report(
    """
      desks main van
      2027-02-20T10:00 main checkout dune cy
      2027-03-01T10:00 van return dune between 2027-03-01T08:00 and 2027-03-04T18:00
      2027-03-01T11:00 van checkout dune ann between 2027-03-01T08:00 and 2027-03-04T18:00
      2027-03-03T11:00 main return dune
      2027-03-10T18:00 wait
      """,
    """
      == all desks, merged, at 2027-03-10T18:00: 4 scans ==

      ann: 1 loan, 0 open, 0 overdue days
        dune  out 2027-03-01..2027-03-04  due 2027-03-25  returned 2027-03-03  0 overdue days  see dispute 1

      cy: 1 loan, 0 open, 0 overdue days
        dune  out 2027-02-20  due 2027-03-13  returned 2027-03-01..2027-03-04  0 overdue days  see dispute 1

      Dispute 1, about dune
        These scans' times overlap, so their order is uncertain. They're shown in the order below,
        but each loan's overdue days use whichever order suits its cardholder best.
          van#1   return           2027-03-01T08:00..2027-03-04T18:00
          van#2   checkout to ann  2027-03-01T08:00..2027-03-04T18:00
          main#2  return           2027-03-03T11:00

      Network: 14 messages sent, 3 lost, 1 repeated, 0 cut off by outages. 0 crashes.
      """,
  )
}

test "a loan that fits before another desk's checkout leaves that one open" with scenarios {
  expect_report(
    """
      desks main van
      2027-03-01T10:00 van checkout dune ann between 2027-03-01T08:00 and 2027-03-04T18:00
      2027-03-02T10:00 van return dune between 2027-03-01T08:00 and 2027-03-04T18:00
      2027-03-03T11:00 main checkout dune bo
      2027-03-20T10:00 main renew dune bo
      2027-05-01T18:00 wait
      """,
    """
      == all desks, merged, at 2027-05-01T18:00: 4 scans ==

      ann: 1 loan, 0 open, 0 overdue days
        dune  out 2027-03-01..2027-03-04  due 2027-03-25  returned 2027-03-01..2027-03-04  0 overdue days  see disputes 1, 2

      bo: 1 loan, 1 open, 0 overdue days
        dune  out 2027-03-03  due 2027-04-10 (1 renewal)  on loan  0 overdue days  see disputes 1, 2

      Dispute 1, about dune
        These scans' times overlap, so their order is uncertain. They're shown in the order below,
        but each loan's overdue days use whichever order suits its cardholder best.
          van#1   checkout to ann  2027-03-01T08:00..2027-03-04T18:00
          van#2   return           2027-03-01T08:00..2027-03-04T18:00
          main#1  checkout to bo   2027-03-03T11:00

      Dispute 2, about dune
        In another order, bo's loan could have come back unscanned before van#1.
        So it has 21 overdue days fewer than its dates suggest.
          main#1  checkout to bo   2027-03-03T11:00
          van#1   checkout to ann  2027-03-01T08:00..2027-03-04T18:00

      Network: 19 messages sent, 5 lost, 1 repeated, 0 cut off by outages. 0 crashes.
      """,
  )
}

test "a group of 8 scans has the fewest surprises, and one of 9 is ordered a scan at a time"
    with scenarios {
  expect_report(
    """
      desks main van
      2027-02-20T10:00 main checkout dune cy
      2027-03-02T10:00 van return dune between 2027-03-01T08:00 and 2027-03-04T18:00
      2027-03-02T10:00 van checkout dune ann between 2027-03-01T08:00 and 2027-03-04T18:00
      2027-03-02T10:00 van return dune between 2027-03-01T08:00 and 2027-03-04T18:00
      2027-03-02T10:00 van checkout dune di between 2027-03-01T08:00 and 2027-03-04T18:00
      2027-03-02T10:00 van return dune between 2027-03-01T08:00 and 2027-03-04T18:00
      2027-03-02T10:00 van checkout dune ed between 2027-03-01T08:00 and 2027-03-04T18:00
      2027-03-02T10:00 van return dune between 2027-03-01T08:00 and 2027-03-04T18:00
      2027-03-02T10:00 van checkout emma flo between 2027-03-01T08:00 and 2027-03-04T18:00
      2027-03-02T10:00 van return emma between 2027-03-01T08:00 and 2027-03-04T18:00
      2027-03-02T10:00 van checkout emma gus between 2027-03-01T08:00 and 2027-03-04T18:00
      2027-03-02T10:00 van return emma between 2027-03-01T08:00 and 2027-03-04T18:00
      2027-03-02T10:00 van checkout emma hal between 2027-03-01T08:00 and 2027-03-04T18:00
      2027-03-02T10:00 van return emma between 2027-03-01T08:00 and 2027-03-04T18:00
      2027-03-02T10:00 van checkout emma ida between 2027-03-01T08:00 and 2027-03-04T18:00
      2027-03-02T10:00 van return emma between 2027-03-01T08:00 and 2027-03-04T18:00
      2027-03-03T11:00 main checkout dune bo
      2027-03-03T11:05 main checkout emma jo
      2027-03-10T18:00 wait
      """,
    """
      == all desks, merged, at 2027-03-10T18:00: 18 scans ==

      ann: 1 loan, 0 open, 0 overdue days
        dune  out 2027-03-01..2027-03-04  due 2027-03-25  returned 2027-03-01..2027-03-04  0 overdue days  see dispute 1

      bo: 1 loan, 1 open, 0 overdue days
        dune  out 2027-03-03  due 2027-03-24  on loan  0 overdue days  see dispute 1

      cy: 1 loan, 0 open, 0 overdue days
        dune  out 2027-02-20  due 2027-03-13  returned 2027-03-01..2027-03-04  0 overdue days  see dispute 1

      di: 1 loan, 0 open, 0 overdue days
        dune  out 2027-03-01..2027-03-04  due 2027-03-25  returned 2027-03-01..2027-03-04  0 overdue days  see dispute 1

      ed: 1 loan, 0 open, 0 overdue days
        dune  out 2027-03-01..2027-03-04  due 2027-03-25  returned 2027-03-01..2027-03-04  0 overdue days  see dispute 1

      flo: 1 loan, 0 open, 0 overdue days
        emma  out 2027-03-01..2027-03-04  due 2027-03-25  returned 2027-03-01..2027-03-04  0 overdue days  see disputes 2, 3

      gus: 1 loan, 0 open, 0 overdue days
        emma  out 2027-03-01..2027-03-04  due 2027-03-25  returned 2027-03-01..2027-03-04  0 overdue days  see dispute 2

      hal: 1 loan, 0 open, 0 overdue days
        emma  out 2027-03-01..2027-03-04  due 2027-03-25  returned 2027-03-01..2027-03-04  0 overdue days  see dispute 2

      ida: 1 loan, 0 open, 0 overdue days
        emma  out 2027-03-01..2027-03-04  due 2027-03-25  returned 2027-03-01..2027-03-04  0 overdue days  see dispute 2

      jo: 1 loan, 0 open, 0 overdue days
        emma  out 2027-03-03  due 2027-03-24  return inferred by 2027-03-04  0 overdue days  see disputes 2, 3

      Dispute 1, about dune
        These scans' times overlap, so their order is uncertain. They're shown in the order below,
        but each loan's overdue days use whichever order suits its cardholder best.
          van#1   return           2027-03-01T08:00..2027-03-04T18:00
          van#2   checkout to ann  2027-03-01T08:00..2027-03-04T18:00
          van#3   return           2027-03-01T08:00..2027-03-04T18:00
          van#4   checkout to di   2027-03-01T08:00..2027-03-04T18:00
          van#5   return           2027-03-01T08:00..2027-03-04T18:00
          van#6   checkout to ed   2027-03-01T08:00..2027-03-04T18:00
          van#7   return           2027-03-01T08:00..2027-03-04T18:00
          main#2  checkout to bo   2027-03-03T11:00

      Dispute 2, about emma
        These scans' times overlap, so their order is uncertain. They're shown in the order below,
        but each loan's overdue days use whichever order suits its cardholder best.
          main#3  checkout to jo   2027-03-03T11:05
          van#8   checkout to flo  2027-03-01T08:00..2027-03-04T18:00
          van#9   return           2027-03-01T08:00..2027-03-04T18:00
          van#10  checkout to gus  2027-03-01T08:00..2027-03-04T18:00
          van#11  return           2027-03-01T08:00..2027-03-04T18:00
          van#12  checkout to hal  2027-03-01T08:00..2027-03-04T18:00
          van#13  return           2027-03-01T08:00..2027-03-04T18:00
          van#14  checkout to ida  2027-03-01T08:00..2027-03-04T18:00
          van#15  return           2027-03-01T08:00..2027-03-04T18:00

      Dispute 3, about emma
        The copy was lent again with no return scanned, so that closed jo's loan.
        It could have come back on time, so no days are overdue.
          main#3  checkout to jo   2027-03-03T11:05
          van#8   checkout to flo  2027-03-01T08:00..2027-03-04T18:00

      Network: 14 messages sent, 3 lost, 1 repeated, 0 cut off by outages. 0 crashes.
      """,
  )
}

test "a tangle is shown in an order that the bounds allow" with scenarios {
  expect_report(
    """
      desks van
      # A tangle: van#1 overlaps van#2, and van#2 overlaps van#3, but van#3 is surely before van#1.
      2027-03-09T10:00 van checkout dune bo between 2027-03-08T08:00 and 2027-03-09T18:00
      2027-03-09T11:00 van checkout dune ann between 2027-03-01T08:00 and 2027-03-09T18:00
      2027-03-09T12:00 van return dune between 2027-03-02T10:00 and 2027-03-02T10:00
      """,
    """
      == all desks, merged, at 2027-03-09T12:00: 3 scans ==

      ann: 1 loan, 0 open, 0 overdue days
        dune  out 2027-03-01..2027-03-09  due 2027-03-30  returned 2027-03-02  0 overdue days  see dispute 1

      bo: 1 loan, 1 open, 0 overdue days
        dune  out 2027-03-08..2027-03-09  due 2027-03-30  on loan  0 overdue days  see dispute 1

      Dispute 1, about dune
        These scans' times overlap, so their order is uncertain. They're shown in the order below,
        but each loan's overdue days use whichever order suits its cardholder best.
          van#2  checkout to ann  2027-03-01T08:00..2027-03-09T18:00
          van#3  return           2027-03-02T10:00
          van#1  checkout to bo   2027-03-08T08:00..2027-03-09T18:00

      Network: 0 messages sent, 0 lost, 0 repeated, 0 cut off by outages. 0 crashes.
      """,
  )
}
