// Says what was decided about each disputed sequence, and why.
import ./disputes { Dispute }
import ./scans { Scan }

pub fn of(dispute: Dispute) -> Text {
  match dispute {
    :rescanned(scans) => match scans[0].action {
      :checkout(_) => "This checkout was scanned more than once, so it counts as one loan."
      :renewal(_) => "This renewal was scanned more than once, so it counts as one renewal."
      :checkin => "This return was scanned more than once, so it counts as one return."
    }
    :unclear_order(_) =>
      "These scans' times overlap, so their order is uncertain. They're shown in the order below,\n"
        + "but each loan's overdue days use whichever order suits its cardholder best."
    :missing_return(checkout, _) => "The copy was lent again with no return scanned, so that closed {cardholder(checkout)}'s loan.\n"
      + "It could have come back on time, so no days are overdue."
    :stray_return(_) => "No loan was open, so this return changes nothing.\n"
      + "Its checkout may not have arrived yet, or the copy was scanned twice."
    :telling_return(_) =>
      "No loan was open in the order that's shown, so this return closes none.\n"
        + "But the copy did come back then, which bears on how its loans are counted."
    :doubtful_renewal(checkout, _) =>
      "This renewal may have come just outside {cardholder(checkout)}'s loan.\n"
        + "It could have come during the loan, so it counts."
    :late_renewal(checkout, _, _) =>
      "This renewal came after {cardholder(checkout)}'s loan had ended.\n"
        + "The loan stays closed, and its due date is unchanged."
    :stray_renewal(renewal) =>
      "No checkout to {cardholder(renewal)} comes before this renewal, so it changes nothing.\n"
        + "The checkout may not have arrived yet."
    :waived_days(checkout, ending, days) => {
      how = if ending.is_checkout() { "come back unscanned before" } else { "ended with" }
      "In another order, {cardholder(checkout)}'s loan could have {how} {ending.id().label()}.\n"
        + "So it has {days.with_noun("overdue day", "overdue days")} fewer than its dates suggest."
    }
  }
}

pub fn action(scan: Scan) -> Text {
  match scan.action {
    :checkout(borrower) => "checkout to {borrower}"
    :renewal(renewer) => "renewal by {renewer}"
    :checkin => "return"
  }
}

fn cardholder(scan: Scan) -> Str {
  match scan.action {
    :checkout(name) | :renewal(name) => name
    :checkin => panic("a return names no cardholder")
  }
}
