# Notes

## Open questions for the owner
1. **When did a return that nobody scanned happen?** No scan bounds it, except the loan's own and the
   next checkout, so it's taken to have been on time. A loan that a later checkout closes, or could
   have closed, has no overdue days. The other reading would count up to that checkout, and charge
   for days that the copy may have spent on the shelf.
2. **Should a desk's own scanning order count against a cardholder?** SPEC.md says that overdue days
   are the fewest that the *time bounds* allow, so only the bounds count. If a desk takes a copy back
   and lends it again, and the two scans' bounds overlap (even as the same minute), the return might
   be the new borrower's. The loans are shown in the desk's order, but neither has overdue days.
3. **How long is a loan?** SPEC.md doesn't say. It's 21 days, with any number of renewals.
4. **Does renewing an overdue loan forgive the days so far?** It does here: a renewal makes the loan
   due 21 days later, and overdue days are counted from the last due date.

## Rules that must always hold
1. A copy is on loan to at most one cardholder.
2. A later checkout closes the earlier loan, even if nobody scanned a return.
3. My overdue days are the fewest that the recorded time bounds allow.
4. A renewal that arrives late never reopens a loan that I returned.
5. A scan that a desk recorded is never lost or counted twice, whatever the outages, repeats and
   crashes.
6. Desks that have the same scans show the same loans, in whatever order the scans reached them.
