== all desks, merged, at 2027-05-01T18:00: 10 scans ==

ann: 1 loan, 0 open, 0 overdue days
  dune  out 2027-03-01  due 2027-03-22  returned 2027-04-04..2027-04-07  0 overdue days  see disputes 1, 2, 3

bo: 1 loan, 1 open, 0 overdue days
  dune  out 2027-04-06  due 2027-04-27  on loan  0 overdue days  see disputes 1, 2, 3

cy: 1 loan, 0 open, 0 overdue days
  emma  out 2027-03-01  due 2027-04-23 (1 renewal)  returned 2027-04-01  0 overdue days  see dispute 4

di: 1 loan, 0 open, 0 overdue days
  ivanhoe  out 2027-03-01  due 2027-03-22  returned 2027-03-08  0 overdue days  see dispute 5

Dispute 1, about dune
  In another order, ann's loan could have come back unscanned before main#6.
  So it has 13 overdue days fewer than its dates suggest.
    main#1  checkout to ann  2027-03-01T10:00
    main#6  checkout to bo   2027-04-06T10:00

Dispute 2, about dune
  These scans' times overlap, so their order is uncertain. They're shown in the order below,
  but each loan's overdue days use whichever order suits its cardholder best.
    van#4   return          2027-04-04T08:00..2027-04-07T18:00
    main#6  checkout to bo  2027-04-06T10:00

Dispute 3, about dune
  In another order, bo's loan could have ended with van#4.
  So it has 4 overdue days fewer than its dates suggest.
    main#6  checkout to bo  2027-04-06T10:00
    van#4   return          2027-04-04T08:00..2027-04-07T18:00

Dispute 4, about emma
  This renewal may have come just outside cy's loan.
  It could have come during the loan, so it counts.
    main#2  checkout to cy  2027-03-01T10:05
    van#3   renewal by cy   2027-03-31T08:00..2027-04-02T18:00

Dispute 5, about ivanhoe
  This renewal came after di's loan had ended.
  The loan stays closed, and its due date is unchanged.
    main#3  checkout to di  2027-03-01T10:10
    main#4  return          2027-03-08T09:00
    van#1   renewal by di   2027-03-09T11:00

Dispute 6, about ivanhoe
  No checkout to bo comes before this renewal, so it changes nothing.
  The checkout may not have arrived yet.
    van#2  renewal by bo  2027-03-09T11:05

Network: 10 messages sent, 2 lost, 1 repeated, 0 cut off by outages. 0 crashes.
