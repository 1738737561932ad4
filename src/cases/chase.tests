// The chase lists that `run --overdue` prints.
import server/scenarios
import /src/main { expect_report }

test "only the copies that are still out after their due date are chased" with scenarios {
  expect_report(
    """
      desks main van
      2027-03-01T10:00 main checkout dune ann
      2027-03-01T11:00 van checkout emma cy
      2027-03-02T10:00 main checkout kim di
      2027-03-14T10:00 van checkout ivanhoe bertha
      2027-03-20T10:00 main return kim
      2027-03-30T10:00 main return emma
      2027-04-01T10:00 main checkout emma ann
      2027-04-05T09:00 wait
      """,
    """
      == all desks, merged, at 2027-04-05T09:00: 7 scans ==

      ann     dune     due 2027-03-22  14 overdue days
      bertha  ivanhoe  due 2027-04-04  1 overdue day

      2 copies to chase.
      """,
    command: "run - --overdue",
  )
}

test "a copy is chased from the first minute after its due date" with scenarios {
  expect_report(
    """
      desks main
      2027-03-01T09:00 main report
      2027-03-01T10:00 main checkout dune ann
      2027-03-22T23:59 main report
      2027-03-23T00:00 wait
      """,
    """
      == main at 2027-03-01T09:00: 0 scans ==

      Nothing to chase.

      == main at 2027-03-22T23:59: 1 scan ==

      Nothing to chase.

      == all desks, merged, at 2027-03-23T00:00: 1 scan ==

      ann  dune  due 2027-03-22  1 overdue day

      1 copy to chase.
      """,
    command: "run - --overdue",
  )
}

test "a chase list goes by cardholder, then due date, then copy" with scenarios {
  expect_report(
    """
      desks main van
      2027-03-01T09:00 main checkout aeneid bo
      2027-03-01T10:00 van checkout beowulf ann
      2027-03-02T10:00 main checkout walden ann
      2027-03-02T11:00 main checkout emma ann
      2027-03-03T10:00 van checkout dune Zed
      2027-03-05T10:00 van renew beowulf ann
      2027-04-01T09:00 wait
      """,
    """
      == all desks, merged, at 2027-04-01T09:00: 6 scans ==

      Zed  dune     due 2027-03-24  8 overdue days
      ann  emma     due 2027-03-23  9 overdue days
      ann  walden   due 2027-03-23  9 overdue days
      ann  beowulf  due 2027-03-26  6 overdue days
      bo   aeneid   due 2027-03-22  10 overdue days

      5 copies to chase.
      """,
    command: "run --overdue --seed 7 --loss 50 -",
  )
}

test "a chase list follows renewals, uncertain times and inferred returns" with scenarios {
  expect_report(
    """
      desks main van
      2027-03-01T10:00 main checkout dune ann
      2027-03-01T10:05 main checkout emma ann
      2027-03-01T10:10 main checkout kim cy
      2027-03-02T10:00 van checkout ivanhoe di between 2027-03-01T08:00 and 2027-03-04T18:00
      2027-03-10T10:00 main checkout kim bo
      2027-03-12T10:00 van renew dune ann
      2027-03-20T10:00 main renew emma ann
      2027-04-05T09:00 wait
      """,
    """
      == all desks, merged, at 2027-04-05T09:00: 7 scans ==

      ann  dune     due 2027-04-02  3 overdue days
      bo   kim      due 2027-03-31  5 overdue days
      di   ivanhoe  due 2027-03-25  11 overdue days

      3 copies to chase.
      """,
    command: "run - --overdue",
  )
}

test "a chase list doesn't charge the days that another order waives" with scenarios {
  expect_report(
    """
      desks main van
      # Bo's loan could have come before Ann's, and Cy's could have ended with the return.
      2027-03-01T10:00 main checkout dune ann
      2027-03-01T10:00 van checkout dune bo
      2027-03-01T11:00 main return emma
      2027-03-01T11:00 main checkout emma cy
      2027-03-01T12:00 main checkout kim di
      2027-04-05T09:00 wait
      """,
    """
      == all desks, merged, at 2027-04-05T09:00: 5 scans ==

      bo  dune  due 2027-03-22  0 overdue days
      cy  emma  due 2027-03-22  0 overdue days
      di  kim   due 2027-03-22  14 overdue days

      3 copies to chase.
      """,
    command: "run - --overdue",
  )
}

test "a desk's chase list uses only what that desk has" with scenarios {
  expect_report(
    """
      desks main van
      2027-03-01T08:00 van offline
      2027-03-01T10:00 main checkout dune ann
      2027-03-02T10:00 van checkout emma bo
      2027-03-15T10:00 van return dune
      2027-03-25T18:00 main report
      2027-03-25T18:00 van report
      2027-03-26T08:00 van online
      """,
    """
      == main at 2027-03-25T18:00: 1 scan ==

      ann  dune  due 2027-03-22  3 overdue days

      1 copy to chase.

      == van at 2027-03-25T18:00: 2 scans ==

      bo  emma  due 2027-03-23  2 overdue days

      1 copy to chase.

      == all desks, merged, at 2027-03-26T08:00: 3 scans ==

      bo  emma  due 2027-03-23  3 overdue days

      1 copy to chase.
      """,
    command: "run - --overdue",
  )
}

test "corrections apply to a chase list, and settlements don't change it" with scenarios {
  expect_report(
    """
      desks main
      2027-03-01T10:00 main checkout dune ann
      2027-03-01T11:00 main checkout emma bo
      2027-03-05T10:00 main return emma
      2027-03-20T10:00 main checkout kim cy
      2027-03-21T10:00 main checkout ivanhoe di
      2027-03-21T10:00 main checkout ivanhoe di
      2027-04-12T09:00 main void dune main#1
      2027-04-12T09:05 main void emma main#3
      2027-04-12T09:10 main retime kim main#4 between 2027-03-09T10:00 and 2027-03-10T10:00
      2027-04-12T09:15 main settle ivanhoe main#5 main#6
      """,
    """
      == all desks, merged, at 2027-04-12T09:15: 10 scans ==

      bo  emma     due 2027-03-22  21 overdue days
      cy  kim      due 2027-03-31  12 overdue days
      di  ivanhoe  due 2027-04-11  1 overdue day

      3 copies to chase.
      """,
    command: "run - --overdue",
  )
}

test "a chase list lines up wide names, and puts commas in large numbers" with scenarios {
  expect_report(
    """
      desks main
      2027-03-01T10:00 main checkout dune 李明
      2027-03-02T10:00 main checkout émile Zoë
      2029-12-16T09:00 wait
      """,
    """
      == all desks, merged, at 2029-12-16T09:00: 2 scans ==

      Zoë   émile  due 2027-03-23  999 overdue days
      李明  dune   due 2027-03-22  1,000 overdue days

      2 copies to chase.
      """,
    command: "run - --overdue",
  )
}
