import ./samples { back, from, out, renew }

test "a return closes a checkout that was uploaded after it" {
  checkout = from("van", 1, out("ann", 1, 3))
  returned = from("main", 1, back(2))
  expect rebuild([returned]).loans == []
  expect rebuild([returned, checkout]).loans == [Loan { checkout, ending: returned }]
}

test "a later checkout closes the earlier loan" {
  first = from("main", 1, out("ann", 1))
  second = from("van", 1, out("bo", 9))
  loans = rebuild([second, first]).loans
  expect loans
    == [Loan { checkout: first, ending: second }, Loan { checkout: second, ending: none }]
  expect loans.map(loan => (copy loan.cardholder(), loan.is_open()))
    == [("ann", false), ("bo", true)]
}

test "a return that turns up replaces the inferred one" {
  returned = from("east", 1, back(5))
  loans = rebuild([from("main", 1, out("ann", 1)), from("van", 1, out("bo", 9)), returned]).loans
  expect loans.map(loan => loan.ending) == [returned, none]
}

test "of two checkouts in the same minute, one stays open" {
  loans = rebuild([from("main", 1, out("ann", 1)), from("van", 1, out("bo", 1))]).loans
  expect loans.map(loan => loan.is_open()) == [false, true]
}

test "a renewal leaves a returned loan closed, whenever it was made" {
  checkout = from("main", 1, out("ann", 1))
  returned = from("main", 2, back(5))
  renewal = from("van", 1, renew("ann", each(0, 3, 5, 9)))
  expect rebuild([checkout, returned, renewal]).loans == [Loan { checkout, ending: returned }]
}

test "a return that overlaps two checkouts closes only one of their loans" {
  first = from("main", 1, out("ann", 1, 3))
  second = from("van", 1, out("bo", 1, 4))
  returned = from("east", 1, back(2))
  expect rebuild([first, second, returned]).loans
    == [Loan { checkout: first, ending: returned }, Loan { checkout: second, ending: none }]
}
