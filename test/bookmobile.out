== main at 2027-03-03T18:00: 3 scans ==

bo: 1 loan, 1 open, 0 overdue days
  emma  out 2027-03-03  due 2027-03-24  on loan  0 overdue days

cy: 1 loan, 1 open, 0 overdue days
  ulysses  out 2027-03-03  due 2027-03-24  on loan  0 overdue days

== all desks, merged, at 2027-05-28T18:00: 9 scans ==

ann: 2 loans, 0 open, 0 overdue days
  dune  out 2027-03-01..2027-03-04  due 2027-03-25  returned 2027-03-03            0 overdue days
  emma  out 2027-03-30              due 2027-04-20  return inferred by 2027-05-03  0 overdue days

bo: 1 loan, 0 open, 2 overdue days
  emma  out 2027-03-03  due 2027-03-24  returned 2027-03-26..2027-03-29  2 overdue days

cy: 2 loans, 1 open, 4 overdue days
  ulysses  out 2027-03-03  due 2027-03-31 (1 renewal)  returned 2027-03-12  0 overdue days
  emma     out 2027-05-03  due 2027-05-24              on loan              4 overdue days

Network: 54 messages sent, 8 lost, 5 repeated, 7 cut off by outages. 1 crash.
