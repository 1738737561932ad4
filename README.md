# loans

Simulates library branch desks and a bookmobile that record checkouts, renewals and returns while
offline, and swap them over a network with outages, repeats and crashes. Each desk merges the scans
into one loan history for each copy, and gives cardholders the benefit of uncertain timing. The
command prints every cardholder's loans, and explains each disputed sequence.

    stet build -o tmp/loans
    tmp/loans run scenarios/bookmobile.txt
    tmp/loans run scenarios/tangles.txt --seed 7 --loss 50 --repeats 50 --delay 600 --crashes 30
    tmp/loans generate --days 120 --copies 20 | tmp/loans run -

`run --help` and `generate --help` list the options. It exits with 1 for a mistake in a scenario, 2
for a wrong option or a file that can't be read, and 3 if output was lost. [NOTES.md](NOTES.md) has
the lending rules, and any open questions about them.

## Scenarios

The first line names the desks. Each of the others is a step, in time order.

    desks main van
    # Ann returns a book at a branch before its checkout has been uploaded.
    2027-03-01T08:00 van offline
    2027-03-02T10:00 van checkout dune ann between 2027-03-01T08:00 and 2027-03-04T18:00
    2027-03-03T11:00 main return dune
    2027-03-03T18:00 main report
    2027-03-05T08:00 van online

| After the time | What it does |
|-|-|
| `DESK checkout COPY CARD`, `DESK renew COPY CARD`, `DESK return COPY` | Records a scan. Add `between EARLIEST and LATEST` if its time is uncertain. |
| `DESK offline`, `DESK online` | Starts or ends an outage. An offline desk still scans. |
| `DESK crash`, `DESK restart` | Stops the desk, which loses what it hasn't saved, or starts it again. |
| `DESK report` | Prints the loans as that desk has them at that time. |
| `wait` | Lets time pass. |

Every hour, each desk asks the others for the scans that it lacks. After the last step, all desks
come back and swap until they agree, and the merged loans are printed as of that step's time. In a
dispute, `van#1` is the van's first scan.

## Checkouts that are scanned twice

A checkout is a *rescan* if that desk's previous checkout or return of that copy is a checkout to
the same cardholder, with the same earliest and the same latest time. Renewals, and scans of other
copies, may come between them. A rescan begins no loan and ends none, and is listed in a dispute.

Checkouts at different desks, or with different times, stay separate loans, even a minute apart.
With no return in between, one closes the other. If their bounds overlap, neither is ever overdue.

## What's proved

For any scans of one copy, sorted by desk and number with none twice (which is checked on every
run):

- Just the rescans are set aside, and the loans, due dates and overdue days are the same as if they
  were left out.

With rescans set aside:

- Each checkout begins exactly one loan, and at most one loan is open.
- A loan is closed if a checkout or a return surely came after it began. Only a recorded checkout or
  return closes a loan, and never one that surely came before it.
- A loan's overdue days are exactly the fewest over all the times and orders that the bounds allow.
  [src/timelines.stet](src/timelines.stet) defines those.
- Adding a renewal, whatever its times, changes no loan's beginning or ending.

For any desk:

- It holds each desk's scans in sequence, with no repeat and no gap.
- Recording, receiving and saving never remove or change a scan that it has, and a simulated crash
  never loses one that it recorded itself.

## What's only tested

- That every scan reaches every desk, under generated outages, losses, repeats, delays and crashes.
  That the desks end up with the same scans is also checked on every run.
- That the same scans give the same loans in any order of arrival, and that scans are sorted to the
  right copies.
- That it makes no difference to the loans that a rescan raises the numbers of its desk's later
  scans.
- Which order is shown when bounds overlap, the due dates and renewals that are shown, and the
  disputes.
- Reading scenarios and printing reports. Generated scenarios are compared with what really happened
  in them.

A year of 9 desks, 20,000 copies and 110,000 steps takes about a second and 400 MB. The work for one
copy grows with the square of that copy's scans.
