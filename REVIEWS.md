# Reviews

## 2027-01-07, at bb80bc6

I found one bug, in time and memory. I saw no panic, no lost scan, and no answer that the written
rules forbid.

### What I tried

- 6,000 random scenarios with ties, rescans, late slips, corrections, outages and crashes. Overdue
  days matched a separate model that tries every order (8,603 loans). Chase lists matched the full
  reports, corrected scans gave the same loans as scans entered that way, and settling changed none.
- Voiding 16,692 scans that were said to change nothing, one at a time. No overdue days changed.
- Bad times and scan numbers, the years 0 and 9999, wide names, `#` in names, CR LF, and a file
  that's empty, cut short, doubled or linked. Also a full disk, and a report piped back in.
- A year of 112,000 steps, with each fault at its limit, and one copy with 20,000 scans (5 s).
  `--loss 99 --crashes 99` takes that year 4 minutes, and 90 for both takes 3 s. I don't count that
  as a bug, since it asks for a network that almost never works.

### Bug: a year of daily chase lists takes 9 GB and over a minute

Three desks lend 150 copies a day, and all come back on time. Each desk asks for a report every
evening, as staff who send reminders would. This makes the scenario, which is 4 MB:

    python3 - > tmp/daily.txt <<'END'
    from datetime import date, timedelta
    desks = ["main", "east", "van"]
    print("desks", *desks)
    for n in range(365):
        day = date(2027, 1, 1) + timedelta(n)
        for i in range(150 if n >= 14 else 0):
            print(f"{day}T09:00 {desks[i % 3]} return c{(n - 14) % 130}_{i}")
        for i in range(150):
            print(f"{day}T10:00 {desks[i % 3]} checkout c{n % 130}_{i} r{(n * 150 + i) % 5000}")
        for desk in desks:
            print(f"{day}T19:00 {desk} report")
    END
    tmp/main run tmp/daily.txt --overdue

- **The right answer** is `Nothing to chase.` 1,096 times, which is 71 KB, in seconds and in memory
  that an office computer has. README.md gives a year of this size about a second and 140 MB, says
  "Its chase list takes no more", and names no cost for reports.
- **The program** printed that text, but took **83 s and 9.2 GB**. Without the `report` lines, it
  takes 0.3 s and 132 MB.
- It grows with the number of reports. On the year from `generate --days 365 --branches 8 --copies
  20000 --cardholders 5000`, with `--overdue`, a report each week took 7 s and 0.6 GB, one each day
  43 s and 3.4 GB, and three each day 151 s and 9.9 GB. Nine each day would need about 30 GB, which
  I didn't run.

### For the owner to decide

README.md or NOTES.md allows each of these, but each could hurt a reader or lose a book. I saw them
all.

1. **A copy that's returned and lent again in the same minute is never overdue.** After `main return
   dune` and `main checkout dune bo`, both at 2027-03-10T10:00, Bo's row on 06-01 says `due
   2027-03-31  0 overdue days`. The ticket's count is 62, and the desk knows which scan came first.
   That's an everyday case of NOTES.md's open question. If rows with 0 days were left out, nobody
   would ever chase Bo. Should a desk's own order limit overdue days?
2. **Voiding the second of two identical scans removes the loan.** Scan `main checkout dune ann`
   twice in a minute, and `void dune main#2`. The report says `No loans.`, and lists only main#2 as
   voided. Should it name every scan that a correction covers?
3. **A real checkout after a voided one vanishes, if it has the same bounds.** A van gives all its
   scans the trip's bounds. It lends dune to Ann and voids that, and two days later really lends it
   to her. There's no loan and no dispute. Should a correction cover scans that are made after it?
4. **A real second return with the same bounds is dropped.** On such a trip, the van takes dune back
   from Ann, main lends it to Bo, and the van takes it back again. Bo is chased, with 0 days.
5. **In a group of more than 8, a reader who returned the copy can be chased.** Below, every loan
   was returned, in the order of the lines. The chase list has `bo  dune  due 2027-04-04  0 overdue
   days`. One scan with wide bounds is enough to make such a group.

       desks main van
       2027-03-01T10:00 main checkout dune ann
       2027-03-02T10:00 main return dune
       2027-03-03T10:00 main checkout dune cy
       2027-03-04T10:00 van return dune between 2027-03-04T10:00 and 2027-03-11T10:00
       2027-03-05T10:00 van checkout dune bo between 2027-03-01T10:00 and 2027-03-14T10:00
       2027-03-06T10:00 main return dune
       2027-03-07T10:00 main checkout dune di
       2027-03-08T10:00 main return dune
       2027-03-09T10:00 main checkout dune ed
       2027-03-10T10:00 main return dune
       2027-06-01T09:00 wait

6. **A reader who renews a copy can be shown as having returned it.** Main scans a return of a copy
   that's on the shelf on 03-02, the van lends it to Ann between 03-01 and 03-04, and she renews on
   03-20. The renewal is refused as late, and she's never chased. Should renewals bear on the order?
7. **A mistyped latest time hides a loan from the chase list.** A checkout `between
   2027-03-01T08:00 and 2072-03-04T18:00` is due in 2072, with no dispute. Should such wide bounds
   be refused or disputed?
8. **Voiding a return that "changes nothing" can close a loan.** The van records a return on 03-04,
   and then a checkout between 03-01T10:00 and 03-05. Main records a return at 03-01T10:00. The loan
   is open, and both returns are said to change nothing. Void the van's, and the loan is returned.
9. **An accent that's encoded in two ways makes two copies.** Lend `café` with U+00E9, and return
   it on time with U+0301. The reader is chased for 71 days, and the chase list gives no hint.

## 2027-01-07, at d92f5b8

A second review, of what the first didn't try. I found one more bug, in time. I saw no panic, no
lost scan, and no answer that the written rules forbid. The code hasn't changed since the first
review, so its bug is still open.

### What I tried

- 5,000 random scenarios with outages, crashes, corrections and settlements (21,419 reports), beside
  a separate model of what each desk has on a network with no loss or delay. The headings' counts,
  the overruled corrections, the settled disputes, the renumbering and the chase lists all agreed.
  A bad network never changed the merged report.
- In those reports, disputes about rescans, renewals and waived days were true of their scans. Each
  of 2,991 loans with waived days referred to a dispute that gave the right number.
- A generated year's chase list, beside what really happened. It had all 8,728 copies that were out
  past their due date, and one that wasn't (case 12).
- 8,000 garbled times, options at and past their limits, odd file names, a folder, closed input and
  output, UTF-16, and names in digits, Arabic and Hindi. All were handled or refused cleanly.
- Libraries of 9 to 256 desks. Besides the bug below, `--delay 65535` takes a generated year of 21
  desks 169 s and 4.8 GB. I don't count that, since it asks for messages that take 45 days.

### Bug: a library with many branches takes minutes for ten scans a day

Ninety desks, as in a large city, make ten scans a day between them. The scenario is 127 KB:

    python3 - > tmp/many.txt <<'END'
    from datetime import date, timedelta
    desks = 90
    print("desks", *(f"b{i}" for i in range(desks)))
    for n in range(365):
        day = date(2027, 1, 1) + timedelta(n)
        for h in range(9, 19):
            scan = f"return c{h}" if n % 2 else f"checkout c{h} r{h}"
            print(f"{day}T{h:02}:30 b{(n + h) % desks} {scan}")
    END
    tmp/main run tmp/many.txt --overdue

- **The right answer** is a heading with 3,650 scans and `Nothing to chase.`, in seconds. README.md
  does say that swapping grows with the cube of the number of desks. But it says that "90 days of
  256 desks take half a minute", and by that figure a year of 90 desks would take about 5 s.
- **The program** took **over 9 minutes**. With `desks = 9` it takes 0.6 s, and with 40 it takes
  48 s, or 52 s with every fault at 0.
- README.md's figure fits `generate --branches 255` (38 s), which has just 51 scans in its 90 days.
  With `--copies 2000 --cardholders 500` as well, those 90 days have 12,384 scans, and **I stopped
  the run after 25 minutes**, with nothing printed. Two other runs shared the four cores for much
  of that time.

### For the owner to decide

README.md or NOTES.md allows each of these too, and I saw them all. The numbers go on from above.

10. **A return that's backdated from the book drop can close the next reader's loan.** Below, Ann's
    return is found the next morning, and staff backdate it. It's shown as Bo's return, so Bo has
    the book and is never chased. Ann's return is "inferred". If another desk records the same
    return, it closes Ann's loan, and Bo is chased. Should a desk's own order bind a retimed scan?

        desks main
        2027-03-01T10:00 main checkout dune ann
        2027-03-10T14:00 main checkout dune bo
        2027-03-11T09:00 main return dune
        2027-03-11T09:05 main retime dune main#3 between 2027-03-10T09:00 and 2027-03-10T18:00
        2027-06-01T09:00 wait

11. **A restore can lose to the void that it undoes.** After `van void dune van#1` and then `main
    restore dune van#1` in the same minute, the restore is overruled, since `main` sorts before
    `van`. The loan is gone, and the chase list gives no hint. Should such a tie be a dispute?
12. **A reader who returned the copy can be chased, even in a group of 2.** Ann brings dune back
    unscanned, the van lends it to Bo between 03-09 and 03-12, and Bo returns it to main on 03-11.
    The return is taken for Ann's, and Bo is chased, with 0 days. Of the generated year's 22 rows
    with 0 days, 21 were really out and one was like this. That bears on NOTES.md's open question.
13. **A desk's chase list doesn't say that it's out of date.** The van goes offline on 03-02, and
    takes Ann's copy back on 03-05. On 04-01, main's list chases her for 10 days. Should a report
    name the desks that it hasn't heard from?
14. **One mistyped earliest time forgives other readers' days.** Ann returns dune 40 days late, with
    exact times. Bo's later return is entered as `between 2026-06-30T18:00 and 2027-07-01T10:00`,
    with 2026 for 2027, and Ann's 40 days become 0. A dispute does say so. This is case 7's question.
