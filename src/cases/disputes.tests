// How the command explains disputes, and leaves out those that staff have settled.
import server/scenarios { CommandResult, run_command, write_file }
import /src/main { expect_report, with_tool }

const tangles: [u8] = embed "../../scenarios/tangles.txt"
const tangles_report: [u8] = embed "../../test/tangles.out"

test "every kind of dispute is explained" with scenarios {
  with_tool(() => {
    expect run_command("run -", input: tangles.utf8_lossy())
      == CommandResult { stdout: tangles_report.utf8_lossy() }
  })
}

test "a renewal that may be just outside its loan counts, and a stranger's doesn't" with scenarios {
  expect_report(
    """
      desks main
      # Bo renews a copy that he never borrowed. Ann's slip could be from before her return or after it.
      2027-03-01T10:00 main checkout dune ann
      2027-03-05T10:00 main renew dune bo
      2027-04-01T15:00 main return dune
      2027-04-02T09:00 main renew dune ann between 2027-04-01T08:00 and 2027-04-01T18:00
      """,
    """
      == all desks, merged, at 2027-04-02T09:00: 4 scans ==

      ann: 1 loan, 0 open, 0 overdue days
        dune  out 2027-03-01  due 2027-04-22 (1 renewal)  returned 2027-04-01  0 overdue days  see dispute 1

      Dispute 1, about dune
        This renewal may have come just outside ann's loan.
        It could have come during the loan, so it counts.
          main#1  checkout to ann  2027-03-01T10:00
          main#4  renewal by ann   2027-04-01T08:00..2027-04-01T18:00

      Dispute 2, about dune
        No checkout to bo comes before this renewal, so it changes nothing.
        The checkout may not have arrived yet.
          main#2  renewal by bo  2027-03-05T10:00

      Network: 0 messages sent, 0 lost, 0 repeated, 0 cut off by outages. 0 crashes.
      """,
  )
}

test "a return that closes no loan can still waive a loan's days" with scenarios {
  expect_report(
    """
      desks main
      # The first return closes no loan, but it could have come just after Ann's checkout.
      2027-03-01T10:00 main return dune
      2027-03-01T10:00 main checkout dune ann
      2027-04-21T10:00 main return dune
      """,
    """
      == all desks, merged, at 2027-04-21T10:00: 3 scans ==

      ann: 1 loan, 0 open, 0 overdue days
        dune  out 2027-03-01  due 2027-03-22  returned 2027-04-21  0 overdue days  see disputes 1, 3

      Dispute 1, about dune
        These scans' times overlap, so their order is uncertain. They're shown in the order below,
        but each loan's overdue days use whichever order suits its cardholder best.
          main#1  return           2027-03-01T10:00
          main#2  checkout to ann  2027-03-01T10:00

      Dispute 2, about dune
        No loan was open in the order that's shown, so this return closes none.
        But the copy did come back then, which bears on how its loans are counted.
          main#1  return  2027-03-01T10:00

      Dispute 3, about dune
        In another order, ann's loan could have ended with main#1.
        So it has 30 overdue days fewer than its dates suggest.
          main#2  checkout to ann  2027-03-01T10:00
          main#1  return           2027-03-01T10:00

      Network: 0 messages sent, 0 lost, 0 repeated, 0 cut off by outages. 0 crashes.
      """,
  )
}

test "a late renewal is listed with the checkout that rules it out" with scenarios {
  expect_report(
    """
      desks main
      # The return's bounds leave room for Ann's renewal, but Bo's checkout doesn't.
      2027-03-01T10:00 main checkout dune ann
      2027-03-02T10:00 main return dune between 2027-03-02T08:00 and 2027-03-30T18:00
      2027-03-10T10:00 main checkout dune bo
      2027-03-20T10:00 main renew dune ann
      """,
    """
      == all desks, merged, at 2027-03-20T10:00: 4 scans ==

      ann: 1 loan, 0 open, 0 overdue days
        dune  out 2027-03-01  due 2027-03-22  returned 2027-03-02..2027-03-30  0 overdue days  see disputes 1, 2

      bo: 1 loan, 1 open, 0 overdue days
        dune  out 2027-03-10  due 2027-03-31  on loan  0 overdue days  see disputes 1, 2

      Dispute 1, about dune
        This renewal came after ann's loan had ended.
        The loan stays closed, and its due date is unchanged.
          main#1  checkout to ann  2027-03-01T10:00
          main#2  return           2027-03-02T08:00..2027-03-30T18:00
          main#3  checkout to bo   2027-03-10T10:00
          main#4  renewal by ann   2027-03-20T10:00

      Dispute 2, about dune
        These scans' times overlap, so their order is uncertain. They're shown in the order below,
        but each loan's overdue days use whichever order suits its cardholder best.
          main#2  return          2027-03-02T08:00..2027-03-30T18:00
          main#3  checkout to bo  2027-03-10T10:00

      Network: 0 messages sent, 0 lost, 0 repeated, 0 cut off by outages. 0 crashes.
      """,
  )
}

test "a dispute is left out if one settlement names all its scans" with scenarios {
  expect_report(
    """
      desks main
      # One settlement covers both of dune's disputes. Neither of emma's names all of its dispute.
      2027-03-01T10:00 main checkout dune ann
      2027-03-01T10:05 main checkout emma ann
      2027-03-10T10:00 main checkout dune bo
      2027-03-11T10:00 main checkout emma cy
      2027-03-12T10:00 main renew dune di
      2027-04-05T09:00 main settle dune main#5 main#1 main#3 main#1
      2027-04-05T09:05 main settle emma main#2
      2027-04-05T09:10 main settle emma main#4
      """,
    """
      == all desks, merged, at 2027-04-05T09:10: 8 scans ==

      ann: 2 loans, 0 open, 0 overdue days
        dune  out 2027-03-01  due 2027-03-22  return inferred by 2027-03-10  0 overdue days
        emma  out 2027-03-01  due 2027-03-22  return inferred by 2027-03-11  0 overdue days  see dispute 1

      bo: 1 loan, 1 open, 5 overdue days
        dune  out 2027-03-10  due 2027-03-31  on loan  5 overdue days

      cy: 1 loan, 1 open, 4 overdue days
        emma  out 2027-03-11  due 2027-04-01  on loan  4 overdue days  see dispute 1

      Dispute 1, about emma
        The copy was lent again with no return scanned, so that closed ann's loan.
        It could have come back on time, so no days are overdue.
          main#2  checkout to ann  2027-03-01T10:05
          main#4  checkout to cy   2027-03-11T10:00

      2 settled disputes not shown.

      Network: 0 messages sent, 0 lost, 0 repeated, 0 cut off by outages. 0 crashes.
      """,
  )
}

test "a late scan or a later correction brings a settled dispute back" with scenarios {
  expect_report(
    """
      desks main van
      # Three disputes are settled. A late scan joins dune's, and a correction brings back emma's.
      2027-03-01T08:00 van offline
      2027-03-01T10:00 main checkout dune ann between 2027-03-01T09:00 and 2027-03-01T18:00
      2027-03-01T12:00 van checkout dune bo between 2027-03-01T08:00 and 2027-03-02T18:00
      2027-03-01T16:00 main return dune
      2027-03-02T10:00 main return emma
      2027-03-02T10:05 main return ivanhoe
      2027-03-03T09:00 main settle dune main#1 main#2
      2027-03-03T09:00 main settle emma main#3
      2027-03-03T09:00 main retime ivanhoe main#4 between 2027-03-01T18:00 and 2027-03-02T10:05
      2027-03-03T09:00 main settle ivanhoe main#4
      2027-03-03T18:00 main report
      2027-03-04T09:00 main retime emma main#3 between 2027-03-01T18:00 and 2027-03-02T10:00
      2027-03-05T08:00 van online
      """,
    """
      == main at 2027-03-03T18:00: 8 scans ==

      ann: 1 loan, 0 open, 0 overdue days
        dune  out 2027-03-01  due 2027-03-22  returned 2027-03-01  0 overdue days

      3 settled disputes not shown.

      Corrections:
        main#7 at 2027-03-03T09:00 retimes main#4 (ivanhoe, return, 2027-03-02T10:05) to 2027-03-01T18:00..2027-03-02T10:05

      == all desks, merged, at 2027-03-05T08:00: 10 scans ==

      ann: 1 loan, 0 open, 0 overdue days
        dune  out 2027-03-01  due 2027-03-22  returned 2027-03-01  0 overdue days  see dispute 1

      bo: 1 loan, 1 open, 0 overdue days
        dune  out 2027-03-01..2027-03-02  due 2027-03-23  on loan  0 overdue days  see dispute 1

      Dispute 1, about dune
        These scans' times overlap, so their order is uncertain. They're shown in the order below,
        but each loan's overdue days use whichever order suits its cardholder best.
          main#1  checkout to ann  2027-03-01T09:00..2027-03-01T18:00
          main#2  return           2027-03-01T16:00
          van#1   checkout to bo   2027-03-01T08:00..2027-03-02T18:00

      Dispute 2, about emma
        No loan was open, so this return changes nothing.
        Its checkout may not have arrived yet, or the copy was scanned twice.
          main#3  return  2027-03-01T18:00..2027-03-02T10:00

      1 settled dispute not shown.

      Corrections:
        main#7 at 2027-03-03T09:00 retimes main#4 (ivanhoe, return, 2027-03-02T10:05) to 2027-03-01T18:00..2027-03-02T10:05
        main#9 at 2027-03-04T09:00 retimes main#3 (emma, return, 2027-03-02T10:00) to 2027-03-01T18:00..2027-03-02T10:00

      Network: 10 messages sent, 2 lost, 1 repeated, 0 cut off by outages. 0 crashes.
      """,
  )
}

test "voiding a rescan leaves its original's dispute settled" with scenarios {
  // This comes from a file whose lines end with CR LF, and the desk has a # in its name.
  scenario = """
    desks van#2
    # Voiding the rescan leaves the dispute about the missing return settled.
    2027-03-01T10:00 van#2 checkout dune ann
    2027-03-01T10:00 van#2 checkout dune ann
    2027-03-10T10:00 van#2 checkout dune bo
    2027-03-11T09:00 van#2 settle dune van#2#1 van#2#2 van#2#3
    2027-03-11T09:05 van#2 report
    2027-03-12T09:00 van#2 void dune van#2#2
    """
  report = """
    == van#2 at 2027-03-11T09:05: 4 scans ==

    ann: 1 loan, 0 open, 0 overdue days
      dune  out 2027-03-01  due 2027-03-22  return inferred by 2027-03-10  0 overdue days

    bo: 1 loan, 1 open, 0 overdue days
      dune  out 2027-03-10  due 2027-03-31  on loan  0 overdue days

    2 settled disputes not shown.

    == all desks, merged, at 2027-03-12T09:00: 5 scans ==

    ann: 1 loan, 0 open, 0 overdue days
      dune  out 2027-03-01  due 2027-03-22  return inferred by 2027-03-10  0 overdue days

    bo: 1 loan, 1 open, 0 overdue days
      dune  out 2027-03-10  due 2027-03-31  on loan  0 overdue days

    1 settled dispute not shown.

    Corrections:
      van#2#5 at 2027-03-12T09:00 voids van#2#2 (dune, checkout to ann, 2027-03-01T10:00)

    Network: 0 messages sent, 0 lost, 0 repeated, 0 cut off by outages. 0 crashes.
    """
  with_tool(() => {
    write_file("week.txt", "{scenario}\n".replace("\n", "\r\n"))
    expect run_command("run week.txt") == CommandResult { stdout: "{report}\n" }
  })
}
