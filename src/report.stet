// Words a desk's ledger for people.
import unicode
import ./calendar { Minute, day_of, format_day }
import ./history { Loan }
import ./ledger { Entry }
import ./scans { Scan }
import ./simulation { Outcome }

// Each desk's report that the scenario asked for, and then the ledger that they all agree on.
pub fn of_run(outcome: Outcome, end: Minute) -> Text {
  var sections =
    outcome.snapshots.map(snapshot => of_scans(snapshot.desk, snapshot.at, snapshot.scans))
  sections.push(of_scans("all desks, merged,", end, outcome.merged))
  sections.push(traffic_line(outcome))
  sections.join("\n")
}

fn traffic_line(outcome: Outcome) -> Text {
  traffic = outcome.traffic
  "Network: {traffic.sent.with_noun("message", "messages")} sent, {traffic.lost} lost, "
    + "{traffic.repeated} repeated, {outcome.cut_off} cut off by outages. "
    + "{outcome.crashes.with_noun("crash", "crashes")}.\n"
}

fn of_scans(viewer: Str, at: Minute, scans: [Scan]) -> Text {
  entries = ledger.books_of(scans, day_of(at)).flat_map(book => book.entries)
  heading =
    "== {viewer} at {calendar.format_minute(at)}: {scans.size.with_noun("scan", "scans")} ==\n"
  heading + cardholders(entries)
}

fn cardholders(entries: [Entry]) -> Text {
  if entries.is_empty() { return "\nNo loans.\n" }

  var text = ""
  sorted =
    entries.sorted_by(entry => (entry.loan.cardholder(), entry.loan.checkout.bounds.earliest))
  for own in sorted.chunks_by(entry => entry.loan.cardholder()) {
    loans = own.size.with_noun("loan", "loans")
    open = own.count(entry => entry.loan.is_open())
    overdue = overdue_days(own.sum(entry => Int(entry.overdue_days)))
    text.add("\n{own[0].loan.cardholder()}: {loans}, {open} open, {overdue}\n")
    text.add(indented_table(own.map(entry => loan_row(entry))))
  }

  text
}

fn loan_row(entry: Entry) -> List<Text> {
  renewed = if entry.renewals.is_empty() {
    ""
  } else {
    " ({entry.renewals.size.with_noun("renewal", "renewals")})"
  }

  [
    entry.loan.checkout.barcode,
    "out {days_of(entry.loan.checkout)}",
    "due {format_day(entry.due)}{renewed}",
    status(entry.loan),
    overdue_days(entry.overdue_days),
  ]
}

fn status(loan: Loan) -> Text {
  ending = loan.ending else return "on loan"
  if ending.is_checkout() {
    return "return inferred by {format_day(day_of(ending.bounds.latest))}"
  }

  "returned {days_of(ending)}"
}

fn overdue_days(days: Int) -> Text { days.with_noun("overdue day", "overdue days") }

fn days_of(scan: Scan) -> Text {
  span(format_day(day_of(scan.bounds.earliest)), format_day(day_of(scan.bounds.latest)))
}

fn span(first: Str, last: Str) -> Text {
  if first == last { first } else { "{first}..{last}" }
}

fn indented_table(rows: [List<Text>]) -> Text {
  unicode.format_table(rows, []).lines().map(line => "  {line}\n").join("")
}
