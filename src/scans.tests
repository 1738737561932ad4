import ./samples { back, out, renew }

test "only bounds that don't touch put scans in order" {
  expect out("ann", 1, 2).is_surely_before(back(3, 4))
  expect not out("ann", 1, 3).is_surely_before(back(3, 4))
  expect not back(3, 4).is_surely_before(out("ann", 1, 3))
}

test "a renewal belongs to the cardholder who made it" {
  expect renew("ann", 2).is_renewal_of(out("ann", 1))
  expect not renew("bo", 2).is_renewal_of(out("ann", 1))
  expect not out("ann", 2).is_renewal_of(out("ann", 1))
}

test "checkouts and returns are handovers, and renewals aren't" {
  expect out("ann", 1).is_handover() and back(1).is_handover() and not renew("ann", 1).is_handover()
  expect out("ann", 1).is_checkout() and not back(1).is_checkout()
}
