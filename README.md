# loans

This program works out who has each of a library's books, when its desks can't always reach each
other. Branch desks and a bookmobile record checkouts, renewals and returns while they're offline,
and swap them over a simulated network with outages, repeats and crashes. Each desk merges those
scans into one loan history for each copy, and gives cardholders the benefit of uncertain timing.

You describe what happened at the desks in a *scenario*. The program plays it, prints every
cardholder's loans, and explains each disputed sequence. Its main rules
[are proved](#whats-proved), and the rest [are only tested](#whats-only-tested).

## A first run

Here is [scenarios/first.txt](scenarios/first.txt):

    desks main van
    # Ann borrows Dune from the bookmobile, which is offline and unsure of the time.
    2027-03-01T08:00 van offline
    2027-03-02T10:00 van checkout dune ann between 2027-03-01T08:00 and 2027-03-04T18:00
    # She returns it at a branch before that checkout has been uploaded.
    2027-03-03T11:00 main return dune
    # Bo borrows Emma, and keeps it too long.
    2027-03-03T12:00 main checkout emma bo
    2027-03-05T08:00 van online
    2027-04-01T09:00 wait

Build the program, and run it on that file:

    stet build -o tmp/loans
    tmp/loans run scenarios/first.txt

It prints this report:

    == all desks, merged, at 2027-04-01T09:00: 3 scans ==

    ann: 1 loan, 0 open, 0 overdue days
      dune  out 2027-03-01..2027-03-04  due 2027-03-25  returned 2027-03-03  0 overdue days  see dispute 1

    bo: 1 loan, 1 open, 8 overdue days
      emma  out 2027-03-03  due 2027-03-24  on loan  8 overdue days

    Dispute 1, about dune
      These scans' times overlap, so their order is uncertain. They're shown in the order below,
      but each loan's overdue days use whichever order suits its cardholder best.
        van#1   checkout to ann  2027-03-01T08:00..2027-03-04T18:00
        main#1  return           2027-03-03T11:00

    Network: 10 messages sent, 2 lost, 1 repeated, 0 cut off by outages. 0 crashes.

Each cardholder has a line of totals, and a row for each loan. A loan is due 21 days after its
checkout or its last renewal, so Bo's is overdue. Where a time is uncertain, a loan has the fewest
overdue days that the times allow.

A *dispute* explains scans that don't tell one plain story, such as Ann's return, which could have
come before her checkout. There, `van#1` means the van's first scan. The last line says what
happened on the simulated network.

## Listing the copies to chase

Add `--overdue` to list just the loans that are still on loan and were due before the report's day:

    tmp/loans run scenarios/first.txt --overdue

Each report then keeps its heading, and the `Network:` line is left out:

    == all desks, merged, at 2027-04-01T09:00: 3 scans ==

    bo  emma  due 2027-03-24  8 overdue days

    1 copy to chase.

- Rows go by cardholder, then due date, then copy. With no rows, it says `Nothing to chase.`
- Corrections apply, and a desk's list uses only what that desk has.
- The overdue days are the full report's: one for each day after the due date, up to and including
  the report's day. **But a row has 0 if the loan could have ended in another order,** so that
  reader may have brought the copy back. The full report has a dispute that says why, unless it's
  settled.

## Writing a scenario

The first line names the desks. Each of the others is a step, which begins with its time. Steps go
in time order. Blank lines are skipped, and so are those that begin with `#`. A comment needs a line
of its own, and a desk's name can't begin with `#`.

| After the time | What it does |
|-|-|
| `DESK checkout COPY CARD`, `DESK renew COPY CARD`, `DESK return COPY` | Records a scan. Add `between EARLIEST and LATEST` if its time is uncertain. Those bounds must be less than 365 days apart. |
| `DESK void COPY SCAN`, `DESK retime COPY SCAN between EARLIEST and LATEST`, `DESK restore COPY SCAN` | Records a correction of a scan. |
| `DESK settle COPY SCAN...` | Records a settlement of the disputes among those scans. |
| `DESK offline`, `DESK online` | Starts or ends an outage. An offline desk still scans. |
| `DESK crash`, `DESK restart` | Stops the desk, which loses what it hasn't saved, or starts it again. |
| `DESK report` | Prints the loans as that desk has them at that time. |
| `wait` | Lets time pass. |

Every hour, each desk asks the others for the scans that it lacks. A desk's own report uses only
what it has by then, so its overdue days can rise or fall as more arrives. After the last step, all
desks come back and swap until they agree, and the merged loans are printed as of that step's time.

## Options and exit codes

You can choose how bad the network is, or have the program make up a scenario:

    tmp/loans run scenarios/bookmobile.txt
    tmp/loans run scenarios/tangles.txt --seed 7 --loss 50 --repeats 50 --delay 600 --crashes 30
    tmp/loans generate --days 120 --copies 20 | tmp/loans run -

`run --help` and `generate --help` list the options. The program exits with 1 for a mistake in a
scenario, 2 for a wrong option or a file that can't be read, 3 if output was lost, and 141 if its
reader closed the pipe.

## Correcting scans and settling disputes

Name a scan by its copy, and as a dispute does. Any desk may name any desk's scan, even one that it
doesn't have yet, but an earlier line has to have recorded it as a checkout, renewal or return of
that copy. Each of these steps takes its desk's next number, and is saved, swapped and counted in
headings as a scan is. [scenarios/corrections.txt](scenarios/corrections.txt) uses them all.

    desks main van
    2027-03-01T10:00 van checkout dune ann
    2027-03-01T11:00 main checkout emma cy
    2027-03-10T10:00 main checkout emma di
    2027-04-05T09:00 main return emma
    # Cancel a checkout to the wrong card, and then think better of it.
    2027-04-06T09:00 main void dune van#1
    2027-04-06T09:05 main restore dune van#1
    # Backdate a return from the book drop.
    2027-04-06T09:10 main retime emma main#3 between 2027-03-30T17:00 and 2027-04-05T09:00
    # Cy's return was never scanned. Clear that dispute by naming the scans that it lists.
    2027-04-06T09:15 van settle emma main#1 main#2

- `void` leaves a scan out of loans and disputes, `retime` replaces its bounds, and `restore` puts
  it back as recorded. New bounds may lie outside the old ones, but can't begin after the line's
  time, and must be less than 365 days apart.
- A `retime` or a `restore` covers a scan and all its [rescans](#scans-that-are-made-twice) as they
  were recorded, whichever it names. That includes a rescan that's made after the correction.
- Of those, a `void` covers just the one that it names, and the later ones that were made before the
  void. At the void's own desk, that means a lower number, and at another desk, the same time or an
  earlier one. **So to cancel a checkout that was scanned twice, void the first scan.** Voiding the
  second leaves the loan.
- Of the corrections that cover a scan, only the last counts: by time, then desk name, then number.
  A report lists them all after its disputes, and marks those that count for no scan as overruled.
- All the other rules then apply to the corrected scans. So voiding a return can reopen a loan.
- **Voiding a return that's said to change nothing can change who's shown with the copy,** since
  such a return can still decide the order that's shown.
- A dispute is settled if one settlement names every scan that it lists, and no correction that
  covers any of those comes after that settlement. A report leaves settled disputes out, and says
  how many there are. Settling changes no loan, and a dispute comes back if another scan joins it.

## Fine points

[NOTES.md](NOTES.md) has the rules that must always hold, and the finer ones that aren't here.

### Scans whose times overlap

A *group* is the checkouts and returns that one "times overlap" dispute lists. A *surprise* is a
checkout of a copy that's on loan, or a return of one that's on the shelf, going on from the history
that's shown before the group. Of a group's orders that keep the bounds and each desk's own order,
one with the fewest surprises is shown. Renewals play no part, and overdue days don't depend on it.

A *tangle* is three scans of one desk that no order can keep in turn, as after a late slip: #1
overlaps #2, and #2 overlaps #3, but #3 is surely before #1. The search for the fewest surprises is
limited to groups of up to 8 scans with no tangle. Any other group is ordered a scan at a time, so
it may show the wrong reader with the copy although another order fits.

Only the bounds limit overdue days, and a desk's own order doesn't. If a desk takes a copy back and
lends it again, and the two scans' bounds overlap, the loans are shown in the desk's order, but
neither has overdue days.

### Scans that are made twice

A *rescan* has the same earliest and the same latest time as an earlier scan of that copy at that
desk. It changes no loan, and is listed in a dispute.

- A checkout is a rescan if the desk's previous checkout or return of the copy is such a checkout,
  to the same cardholder. Renewals, and scans of other copies, may come between them.
- A return is a rescan if the desk's previous checkout or return of the copy is such a return.
- A renewal is a rescan if the desk has any such renewal before it, by the same cardholder.

So a real second return at one desk, with the same bounds and no checkout there in between, is taken
for a rescan.

Checkouts at different desks, or with different times, stay separate loans, even a minute apart.
With no return in between, one closes the other. If their bounds overlap, neither is ever overdue.

### Characters in a scenario

Lines end with LF or CR LF. Outside a comment, a line is refused if it has an invisible character:
any Unicode space but a plain space or a tab, or any character that Unicode calls default ignorable,
such as a zero-width space or a soft hyphen. The file may begin with a byte order mark. Names are
otherwise compared exactly, so accents that are encoded in two ways make two names.

## What's proved

In short, a copy is never on loan to two cardholders, a loan's overdue days are the fewest that the
bounds allow, and a late renewal never reopens a loan. The lists below say just what's proved.

The proofs cover the runs that finish. [src/lending.stet](src/lending.stet),
[src/timelines.stet](src/timelines.stet) and [src/correcting.stet](src/correcting.stet) spell out
the rules that the code is held to. A *ledger* is all the loans that are worked out from some scans.

Two gaps apply throughout:

- Reading a scenario is only tested, and so is all the printed text but the lines of totals.
- Where these rules allow several orders of a copy's scans, which one is shown is only tested. That
  choice can decide who has the copy, when it's due and who's chased, but never the overdue days.

These hold for any ledger:

- Each copy has one history, made from its own scans. Only rescans are set aside.
- Each checkout that isn't a rescan begins exactly one loan. At most one loan of a copy is open.
- A copy's checkouts and returns are put in one order that the bounds allow, and each loan ends at
  the next scan in that order. So a loan is closed if a checkout or a return surely came after it
  began. No scan closes two loans, and no loan is closed by its own checkout.
- Where two scans of a desk overlap, that order is the desk's own, unless the two are in a tangle.
- In a group of up to 8 with no tangle, no order that keeps the bounds and each desk's own order has
  fewer surprises than that one.
- A renewal counts for a loan just when it's by that cardholder, could have come during the loan,
  and isn't surely after the ending that's shown.
- A loan is due 21 days after the last day on which its checkout, or a renewal that counts, could
  have been made.
- A loan's overdue days are exactly the fewest that the bounds allow, even in an order that goes
  against a desk's own. An unscanned return counts as on time, so a loan that a checkout could have
  closed has none.
- No day is charged on or before the due date, after the return or after the day of the report.
- Adding a renewal, whatever its times, changes no loan's beginning or ending. If it surely came
  after a loan's ending, that loan's due date, renewals and overdue days stay as they were too.
- The loans, due dates and overdue days are the same as if the rescans were left out.
- The same scans give the same ledger in any order of arrival.

These hold for any scans, corrections and settlements that a desk has:

- Each scan is voided, retimed or left as recorded by the last correction that covers it, and is
  unchanged if none does.
- A scan is only cancelled by a void that names it, or by one that names an earlier scan of that
  copy at its desk and was made after it, in the sense above.
- The same scans and corrections give the same ledger in any order of arrival.
- If the last correction that covers a scan restores it, it's as it was recorded. The corrected
  scans are then just what they'd be if neither it nor its rescans had been corrected up to then.
- A dispute is judged settled just when one settlement names every scan that it lists, and no
  correction that covers any of those comes after it.

This holds for a full report's text:

- The text that's made for each report has every borrower's line of totals. That line counts their
  loans, open loans and overdue days by the rules above, on the report's day and for the scans as
  corrected. Those rules take no account of settlements.

These hold for the loans that are chosen for a chase list:

- A loan is chosen just when it's open and was due before the report's day, by the rules above and
  for the scans as corrected. Each is there once, by cardholder, then due date, then copy.
- None has more overdue days than have passed since its due date.

These hold for any desk, where "scans" includes corrections and settlements:

- It holds each desk's scans in sequence, with no repeat and no gap.
- It answers a request with just the scans that the asker lacks, and takes in nothing that it wasn't
  sent. If a request and its reply both arrive, the asker catches up with the desk that replied.
- Recording, receiving and saving never remove or change a scan that it has. Saving covers all that
  it has, and a crash loses just what wasn't saved, which is never a scan of its own.

These hold for any scenario, under any outages, losses, repeats, delays and crashes, and again
include corrections and settlements:

- No scan or retime has bounds that are 365 days or more apart. That narrower ones are accepted is
  only tested.
- A desk's report and the merged ledger use only scans that the scenario records, unaltered and
  none twice.
- The merged ledger uses all of them. This rests on the first check below.

## What's checked on every run

The program stops if either of these fails, though it may have printed earlier reports by then.

- The desks end up with the same scans.
- No two scans of a copy have the same desk and number.

## What's only tested

These have tests, but no proofs:

- A run finishes, with every scan at every desk, under generated outages, losses, repeats, delays
  and crashes. Tests also cover when desks swap and save, and which scans a desk has at a given
  time.
- The network delivers, loses, repeats and delays as often as it's asked to.
- A rescan raises the numbers of its desk's later scans, and that makes no difference to the loans.
- The order that's shown is compared with a slow model, since the bounds, the desks' own orders and
  the fewest surprises can leave a choice, as in a group of more than 8.
- The right disputes are found. Each rescan is listed with its own scan, and a late renewal's scans
  are enough to refuse it. Leaving out a scan that's said to change nothing changes no overdue days,
  though it can change the order that's shown.
- The rest of the report's text is right: the headings, each loan's row, and the list of corrections
  and which are overruled. Each line of totals is printed once, under the right heading, and every
  report is printed, in turn.
- Settled disputes are left out, and the others are renumbered. Settling changes nothing in a loan's
  row but the disputes that it refers to.
- A chase list's text is right, and agrees with the full report where the rules leave a choice of
  order. A row has every day since its due date, or 0 if the loan could have ended.
- Scenarios and options are read correctly, and a step that names no such scan is refused. What a
  desk has is sorted into scans, corrections and settlements, and each report gets its desk and
  time. Generated scenarios are compared with what really happened in them.

## Time and memory

A year of 9 desks, 20,000 copies and 110,000 steps takes about a second and 140 MB, or 470 MB with
the longest delay. Its chase list takes no more. 10,000 corrections and settlements add less than a
second. As many steps as that year's take about 4 seconds if they're all in groups of 8. The work
for one copy grows with the square of that copy's scans and corrections.

Each report is worked out afresh from all that its desk has, so it costs time for every scan so far.
For 100,000 scans, that's about a tenth of a second for a chase list, and a fifth for a full report.
It's printed at once, so more reports take hardly more memory. If three desks lend 150 copies a day
for a year, and each has a chase list every evening, that takes about 45 seconds and 80 MB. Full
reports take two minutes and 170 MB, and print 2.6 GB. [slow/reports.sh](slow/reports.sh) measures
memory.

In each hour that brings news, every desk asks every other for each desk's scans. So swapping grows
with those hours, and with the cube of the number of desks. With ten scans a day, each in an hour of
its own, a year of 90 desks takes about 20 seconds, and 90 days of 256 desks take about 45. With 138
scans a day, those 90 days take about 7 minutes.

## Finding your way in the code

- `script` reads a `scenario`, and `simulation` plays it on each `desk` over the `network`.
- `corrections` applies staff's corrections to a desk's `records`. Then `ledger` works out the
  loans, using `rescans`, `order`, `history` and `overdue`.
- `findings` adds the `disputes` that aren't settled. `report` words a full report, `chase` makes a
  chase list, and `playback` writes them as the scenario is played.
- Each module's tests are beside it in src/. The command's are in src/cases/, with a file for each
  topic, and the scripts in test/ run the built program.

To check a change, run `stet prove --thorough` and `stet test --thorough --scripts`.
