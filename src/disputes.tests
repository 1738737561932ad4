import ./draws { DrawnScan, DrawnScanAndRescans, scans_of, scans_with_rescans }
import ./samples { all_from, back, from, out, renew, scattered }

// The disputes among one copy's scans, on day 100.
fn disputes_of(scans: [Scan]) -> List<Dispute> { find(ledger.books_of(scans, 100)[0], 100) }

test "a plain history has no disputes, however wide its bounds" {
  expect disputes_of(scattered([out("ann", 1, 5), renew("ann", 6, 9), back(40, 50), out("bo", 51)]))
    == []
}

test "a checkout during a loan is a missing return" {
  scans = scattered([out("ann", 1), out("bo", 9)])
  expect disputes_of(scans) == [:missing_return(scans[0], scans[1])]
}

test "a return with no open loan is stray" {
  scans = scattered([back(1), out("ann", 2), back(3), back(4)])
  expect disputes_of(scans) == [:stray_return(scans[0]), :stray_return(scans[3])]
}

test "handovers that overlap through a third are one dispute" {
  scans = scattered([out("ann", 1), back(2, 3), out("bo", 3, 6), back(6, 7), out("cy", 8)])
  expect disputes_of(scans) == [:unclear_order(copy scans[1..4])]
}

test "a renewal that touches either end of its loan is doubtful" {
  scans = scattered([out("ann", 2), renew("ann", each(2, 9)), back(9)])
  expect disputes_of(scans) == [:doubtful_renewal(scans[0], scans[1])]
}

test "a renewal after the loan ended is late" {
  scans = scattered([out("ann", 1), back(5), renew("ann", 6)])
  expect disputes_of(scans) == [:late_renewal(scans[0], [scans[1]], scans[2])]
}

test "a renewal by someone else, or before the checkout, is stray" {
  scans = scattered([out("ann", 2), each(renew("bo", 3), renew("ann", 1))])
  expect disputes_of(scans) == [:stray_renewal(scans[1])]
}

test "days are waived if a return that's shown earlier could have ended the loan" {
  scans = [
    from("main", 1, out("ann", 1)),
    from("van", 1, back(5, 9)),
    from("main", 2, out("bo", 6)),
  ]
  expect disputes_of(scans)
    == [:unclear_order(copy scans[1..]), :waived_days(scans[2], scans[1], 73)]
}

test "days are waived if the next checkout could have come before the return" {
  scans = scattered([out("ann", 1), back(40), out("bo", 39, 90)])
  expect disputes_of(scans)
    == [:waived_days(scans[0], scans[2], 18), :unclear_order(copy scans[1..])]
}

test "each checkout has its own dispute for its rescans" {
  scans = [
    from("main", 1, out("ann", 1)),
    from("main", 2, out("ann", 1)),
    from("main", 3, back(5)),
    from("main", 9, out("ann", 9)),
    from("main", 10, out("ann", 9)),
    from("main", 11, out("ann", 9)),
  ]
  expect disputes_of(scans.reversed()) == [:rescanned(copy scans[..2]), :rescanned(copy scans[3..])]
}

test "a rescan is in one dispute, after the scan that counts" (drawn: List<DrawnScanAndRescans>) {
  scans = scans_with_rescans(drawn)
  for book in ledger.books_of(scans, 120) {
    disputes = find(book, 120)
    for scan in scans {
      if scan.barcode != book.barcode { continue }
      if book.entries.any(entry => entry.loan.checkout == scan) { continue }
      if not scan.is_checkout() and book.scans.has(scan) { continue }

      found = disputes.filter(dispute => dispute.scans().has(scan))
      [:rescanned(listed)] = found else panic("a rescan is in just its own dispute")
      expect book.scans.has(listed[0])
      expect scan.is_checkout() == book.entries.any(entry => entry.loan.checkout == listed[0])
      expect listed.all(other => Scan { ..other, number: scan.number } == scan)
      expect listed.map(other => other.number).is_sorted()
      expect disputes.count(other => other is :rescanned(all) and all.has(listed[0])) == 1
    }
  }
}

test "every scan is in a loan or a dispute, and every loan's days are explained" (
  drawn: List<DrawnScan>,
) {
  for book in ledger.books_of(scans_of(drawn), 120) {
    disputes = find(book, 120)
    for scan in book.scans + book.rescans.map(rescan => rescan.scan) {
      is_in_loan = book.entries.any(entry => {
        entry.loan.checkout == scan or entry.loan.ending == scan or entry.renewals.has(scan)
      })

      expect is_in_loan or disputes.any(dispute => dispute.scans().has(scan))
    }

    for entry in book.entries {
      end = match entry.loan.ending {
        some(scan) if scan.is_checkout() => entry.due  // An inferred return counts as on time.
        some(scan) => scan.bounds.earliest / 1440
        none => 120
      }

      waived = disputes.sum(dispute => {
        if dispute is :waived_days(checkout, _, days) and checkout == entry.loan.checkout {
          days
        } else {
          0
        }
      })

      expect entry.overdue_days + waived == max(end - entry.due, 0)
    }
  }
}

test "handovers that overlap are in one dispute, and no others are" (drawn: List<DrawnScan>) {
  for book in ledger.books_of(scans_of(drawn), 120) {
    runs = find(book, 120).filter(dispute => dispute is :unclear_order(_)).map(run => run.scans())
    for scan in book.handovers {
      overlapping = book.handovers.filter(
        other => other.bounds.earliest <= scan.bounds.latest
          and scan.bounds.earliest <= other.bounds.latest
      )
      own = runs.filter(run => run.has(scan))
      expect own.size == if overlapping.size > 1 { 1 } else { 0 }
      expect own.all(run => overlapping.all(other => run.has(other)))
    }
  }
}

test "one wide scan joins the handovers that it overlaps, whether it's shown first or last" {
  for scans in [
    [out("ann", 1, 9), back(2), out("bo", 5)],
    [out("ann", 2), back(5), out("bo", 1, 9)],
  ] {
    numbered = all_from("van", scans)
    expect disputes_of(numbered).filter(dispute => dispute is :unclear_order(_))
      == [:unclear_order(numbered)]
  }
}

test "a late renewal is about its cardholder's last loan before it" {
  scans =
    scattered([out("ann", 1), back(5), out("ann", 6), back(9), renew("ann", 10), out("ann", 11)])
  expect disputes_of(scans) == [:late_renewal(scans[2], [scans[3]], scans[4])]
}

test "a renewal after the return is late, even if it overlaps the checkout" {
  scans = scattered([out("ann", 1, 9), back(2), renew("ann", 5)])
  expect disputes_of(scans)
    == [:unclear_order(copy scans[..2]), :late_renewal(scans[0], [scans[1]], scans[2])]
}

test "waived days name the return that could have ended the loan soonest" {
  scans = scattered([back(0), out("ann", 1), back(45), back(40, 60)])
  expect disputes_of(scans).filter(dispute => dispute is :waived_days(_, _, _))
    == [:waived_days(scans[1], scans[3], 5)]
}

test "a return that's dated after the report waives no days" {
  expect disputes_of(scattered([out("ann", 1), back(200)])) == []
}

test "two desks' rescans are two disputes, in order of desk" {
  east = all_from("east", [out("bo", 1), out("bo", 1)])
  van = all_from("van", [out("ann", 1), out("ann", 1)])
  expect disputes_of(copy van[..] + east).first_items(2) == [:rescanned(east), :rescanned(van)]
}

test "a late renewal that overlaps the return is listed with the checkout that rules it out" {
  scans = scattered([out("ann", 1), back(2, 30), out("bo", 10), renew("ann", 20)])
  expect disputes_of(scans)[0].scans() == scans
}

test "the scans that a late renewal lists are enough to refuse it" (drawn: List<DrawnScan>) {
  for book in ledger.books_of(scans_of(drawn), 120) {
    for dispute in find(book, 120) {
      :late_renewal(checkout, _, renewal) = dispute else continue
      expect dispute.scans().any(scan => {
        scan != checkout
          and scan.is_handover()
          and scan.bounds.latest < renewal.bounds.earliest
          and checkout.bounds.earliest <= scan.bounds.latest
      })
    }
  }
}

test "a scan that's said to change nothing could be left out" (drawn: List<DrawnScan>) {
  // Few generated loans are overdue, so the scans are also tried around one that is.
  overdue_loan = all_from("east", [out("ann", 1), back(30, 50)])
  scans = scans_of(drawn)
  for book in ledger.books_of(scans, 120) + ledger.books_of(scans + overdue_loan, 120) {
    for dispute in find(book, 120) {
      if dispute is :stray_return(idle) | :stray_renewal(idle) | :late_renewal(_, _, idle) {
        expect_same_entries_without(idle, book)
      }
    }
  }
}

fn expect_same_entries_without(idle: Scan, book: Book) {
  rest = book.scans.filter(scan => scan != idle)
  others = ledger.books_of(rest, 120).flat_map(other => other.entries)
  for entry in book.entries {
    other = others.first_where(found => found.loan.checkout == entry.loan.checkout)
    expect other?.overdue_days == entry.overdue_days

    // A return holds a place in its desk's order, so without it, a tie may go the other way.
    if other?.loan == entry.loan { expect other == entry }
  }
}

test "a return that two desks scan changes nothing the second time" {
  scans = scattered([out("ann", 1), back(30, 50), back(30, 50)])
  expect disputes_of(scans) == [:unclear_order(copy scans[1..]), :stray_return(scans[2])]
}

test "rescans that are mixed together are listed with their own scans, in order of those" {
  made = [out("ann", 1), renew("ann", 1, 2), renew("ann", 1, 2), out("ann", 1), renew("ann", 1, 2)]
  scans = all_from("main", made)
  expect disputes_of(scans) == [
    :rescanned([scans[0], scans[3]]),
    :rescanned([scans[1], scans[2], scans[4]]),
    :doubtful_renewal(scans[0], scans[1]),
  ]
}

test "a stray return that keeps a later return from being a rescan bears on the loans" {
  scans = all_from("van", [back(5), back(1), back(5)])
  expect disputes_of(scans).filter(dispute => dispute is :telling_return(_))
    == [:telling_return(scans[1])]
}
