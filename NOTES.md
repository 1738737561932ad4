# Notes

These are the rules that must always hold, and then the others that neither SPEC.md nor README.md
gives. README.md says what a rescan, a group, a surprise and a tangle are.

## Rules that must always hold
1. A copy is on loan to at most one cardholder.
2. Each checkout that isn't a rescan begins exactly one loan. It closes the earlier loan, even if
   nobody scanned a return.
3. A loan's overdue days are the fewest that the time bounds allow, whichever order is shown.
   However many times a scan is rescanned, everyone has the same loans, due dates and overdue days
   as if it had been scanned once.
4. A renewal that arrives late never reopens a returned loan.
5. If a group of up to 8 has an order with no surprise that keeps the bounds and each desk's own
   order, the history that's shown has no surprise there.
6. A scan, correction or settlement that a desk recorded is never lost or counted twice, whatever
   the outages, repeats and crashes.
7. Loans, due dates and overdue days are those of the scans as corrected, in whatever order the
   scans and corrections reached a desk. So the rules about loans apply to the corrected scans.
8. No correction destroys a scan: once it's restored, the loans are as if it had never been
   corrected.
9. A void never cancels a scan that was made after it, or before the scan that it names. A scan
   that another desk made in the void's own minute counts as made before it.
10. Settling changes no loan, and never hides a dispute that lists a scan which the settlement
    didn't name.
11. Nobody is chased for a loan that the full report shows as ended, or that isn't yet past its due
    date there.

## Other rules

### Times and loans
- Times are to the minute, in one time zone. Bounds include both ends, so scans that share a minute
  could have come in either order.
- A loan may be renewed any number of times. It's overdue by whole calendar days, from the day after
  its last due date, so renewing an overdue loan forgives the days so far.
- Each loan gets the timing that suits it best, even if two loans' best timings can't both be true.
  In the same way, one renewal can count for several of its cardholder's loans.

### The order that's shown
- Among a group's orders with the fewest surprises, the one that's shown is chosen a scan at a time.
  It prefers a scan that's no surprise, then the one whose latest time is sooner, and then goes by
  desk name and scan number. A group of more than 8, or with a tangle, keeps each desk's own order
  and then goes by those preferences alone.
- A slip that was entered late goes before its desk's scans that are surely after it. In a tangle,
  the bounds win, and only the scans in that contradiction go out of turn.

### Reports and disputes
- A report lists cardholders by name, and their loans by the checkouts' earliest times. An inferred
  return is dated by the latest time of the checkout that closed the loan.
- A late renewal's dispute lists the loan's checkout and ending. If that ending's bounds leave room
  for the renewal, it also lists the scan by which the loan was surely over.
- A return or a renewal that fits no loan is kept and listed as a dispute, and takes effect if its
  checkout arrives. Such a return can still waive days, limit how long a loan lasted or keep a
  checkout or a later return from being a rescan. Its dispute then says that it bears on the loans.
- A rescan keeps its number, reaches every desk and counts in a report's heading.
- A scan and all its rescans are one dispute, listed by scan number. A loan refers to it if that
  scan begins the loan, is the return that closes it, or is a renewal that counts for it. It goes
  before its copy's other kinds of dispute that begin at the same time, and two such go by desk name
  and scan number. A rescan is in no other dispute.

### Desks, corrections and settlements
- A desk saves what it records at once, and what it receives on the next hour.
- A correction that names a scan which the desk lacks is never shown as overruled.
- A scan's time, for a void, is its line's time. Its bounds play no part.
- A restore of a scan that was never corrected is accepted. Like any correction, it brings back the
  settled disputes that list the scan.
- A settlement needn't match a dispute. It also settles any that turn up later and list only scans
  that it names. Naming a scan doesn't name its rescans.

### Reading a scenario
- Names of desks, copies and cardholders are single words, and case matters. A desk's name may have
  a `#` after its first character.
- A scan's name has to be written just as a dispute prints it, so `van#03` is no such scan.
- A scenario may record a scan after its latest time, as from a paper slip, but not before its
  earliest. One that's too early gets the message for that, however wide its bounds.
- The limit on bounds is 365 days of 24 hours, even across a leap day.
- The message for an unknown step lists every step. A `void`, `retime`, `restore` or `settle` with
  the wrong words after it has a message of its own, which lists just those four.
- A comment after the desks gets the message about `#`, even if it repeats a desk's name.
- A line that looks blank is refused too, if it has an invisible character. Line breaks, control
  characters and marks of direction have their own messages, which come first. So a form feed or a
  lone CR is refused as a line break, unless it's at either end of a comment.
