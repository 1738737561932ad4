import ./samples { all_from, back, from, out, renew }

// The number of each rescan and of its original, if one desk made these scans in this order.
fn rescans_among(scans: [Scan]) -> List<(Int, Int)> {
  (_, rescans) = set_aside(all_from("main", scans))
  rescans.map(rescan => (Int(rescan.scan.number), Int(rescan.original.number)))
}

test "every rescan belongs to the first checkout, whatever renewals come between" {
  checkout = out("ann", 1, 3)
  expect rescans_among([]) == []
  expect rescans_among([checkout, checkout, renew("bo", 2), checkout]) == [(2, 1), (4, 1)]
}

test "a checkout with another cardholder or another bound isn't a rescan" {
  other = each(out("bo", 1, 3), out("ann", 2, 3), out("ann", 1, 2))
  expect rescans_among([out("ann", 1, 3), other]) == []
}

test "a checkout or a return in between leaves no rescan, whatever its times" {
  between = each(back(1), back(50), out("bo", 1), out("ann", 50))
  expect rescans_among([out("ann", 1), between, out("ann", 1)]) == []
}

test "a return is a rescan only of its desk's previous checkout or return" {
  expect rescans_among([back(1, 3), back(1, 3), renew("bo", 2), back(1, 3)]) == [(2, 1), (4, 1)]
  expect rescans_among([back(1, 3), each(back(1, 2), back(2, 3), out("ann", 1, 3)), back(1, 3)])
    == []
}

test "a renewal is a rescan of any earlier one, whatever comes between" {
  between = each(back(1), out("ann", 1), renew("bo", 1, 3), renew("ann", 1, 2), renew("ann", 2, 3))
  expect rescans_among([renew("ann", 1, 3), between, renew("ann", 1, 3)]) == [(3, 1)]
}

test "the same scan at another desk isn't a rescan" {
  scan = each(out("ann", 1), renew("ann", 1), back(1))
  scans = [from("main", 1, scan), from("van", 2, scan)]
  expect set_aside(scans).0 == scans
}
