== main at 2027-03-03T18:00: 3 scans ==

bo: 1 loan, 1 open, 0 overdue days
  emma  out 2027-03-03  due 2027-03-24  on loan  0 overdue days

cy: 1 loan, 1 open, 0 overdue days
  ulysses  out 2027-03-03  due 2027-03-24  on loan  0 overdue days

Dispute 1, about dune
  No loan was open, so this return changes nothing.
  Its checkout may not have arrived yet, or the copy was scanned twice.
    main#1  return  2027-03-03T11:00

== all desks, merged, at 2027-05-28T18:00: 9 scans ==

ann: 2 loans, 0 open, 0 overdue days
  dune  out 2027-03-01..2027-03-04  due 2027-03-25  returned 2027-03-03            0 overdue days  see dispute 1
  emma  out 2027-03-30              due 2027-04-20  return inferred by 2027-05-03  0 overdue days  see dispute 2

bo: 1 loan, 0 open, 2 overdue days
  emma  out 2027-03-03  due 2027-03-24  returned 2027-03-26..2027-03-29  2 overdue days

cy: 2 loans, 1 open, 4 overdue days
  ulysses  out 2027-03-03  due 2027-03-31 (1 renewal)  returned 2027-03-12  0 overdue days
  emma     out 2027-05-03  due 2027-05-24              on loan              4 overdue days  see dispute 2

Dispute 1, about dune
  These scans' times overlap, so their order is uncertain. They're shown in the order below,
  but each loan's overdue days use whichever order suits its cardholder best.
    van#1   checkout to ann  2027-03-01T08:00..2027-03-04T18:00
    main#1  return           2027-03-03T11:00

Dispute 2, about emma
  The copy was lent again with no return scanned, so that closed ann's loan.
  It could have come back on time, so no days are overdue.
    east#3  checkout to ann  2027-03-30T14:00
    main#4  checkout to cy   2027-05-03T10:00

Network: 54 messages sent, 8 lost, 5 repeated, 7 cut off by outages. 1 crash.
