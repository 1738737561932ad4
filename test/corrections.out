== main at 2027-03-26T18:00: 8 scans ==

ann: 1 loan, 1 open, 0 overdue days
  ivanhoe  out 2027-03-10  due 2027-03-31  on loan  0 overdue days

cy: 1 loan, 0 open, 0 overdue days
  emma  out 2027-03-01  due 2027-03-22  returned 2027-03-20..2027-03-25  0 overdue days

di: 1 loan, 0 open, 0 overdue days
  ivanhoe  out 2027-03-01  due 2027-03-22  return inferred by 2027-03-10  0 overdue days

1 settled dispute not shown.

Corrections:
  main#3 at 2027-03-02T09:00 voids van#1 (dune, not here yet)
  east#3 at 2027-03-26T09:00 voids east#2 (emma, return, 2027-03-25T09:00), overruled
  main#5 at 2027-03-26T09:00 retimes east#2 (emma, return, 2027-03-25T09:00) to 2027-03-20T17:00..2027-03-25T09:00

== all desks, merged, at 2027-03-29T08:00: 13 scans ==

ann: 1 loan, 1 open, 0 overdue days
  ivanhoe  out 2027-03-10  due 2027-03-31  on loan  0 overdue days

bo: 1 loan, 1 open, 0 overdue days
  dune  out 2027-03-01  due 2027-04-16 (1 renewal)  on loan  0 overdue days

cy: 1 loan, 0 open, 0 overdue days
  emma  out 2027-03-01  due 2027-03-22  returned 2027-03-20..2027-03-25  0 overdue days

di: 1 loan, 0 open, 0 overdue days
  ivanhoe  out 2027-03-01  due 2027-03-22  return inferred by 2027-03-10  0 overdue days

1 settled dispute not shown.

Corrections:
  main#3 at 2027-03-02T09:00 voids van#1 (dune, checkout to ann, 2027-03-01T10:00)
  east#3 at 2027-03-26T09:00 voids east#2 (emma, return, 2027-03-25T09:00), overruled
  main#5 at 2027-03-26T09:00 retimes east#2 (emma, return, 2027-03-25T09:00) to 2027-03-20T17:00..2027-03-25T09:00
  van#4 at 2027-03-26T10:05 voids van#3 (dune, renewal by bo, 2027-03-26T10:00), overruled
  van#5 at 2027-03-26T10:10 restores van#3 (dune, renewal by bo, 2027-03-26T10:00)

Network: 57 messages sent, 8 lost, 5 repeated, 20 cut off by outages. 0 crashes.
