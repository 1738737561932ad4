// Words a desk's ledger for people.
import unicode
import ./calendar { Minute, day_of, format_day, format_minute }
import ./disputes { Dispute }
import ./explanation
import ./history { Loan }
import ./ledger { Entry }
import ./network { Tally }
import ./scans { Scan }
import ./simulation { Outcome }

// Each desk's report that the scenario asked for, and then the ledger that they all agree on.
pub fn of_run(outcome: Outcome, end: Minute) -> Text {
  var sections =
    outcome.snapshots.map(snapshot => of_scans(snapshot.desk, snapshot.at, snapshot.scans))
  sections.push(of_scans("all desks, merged,", end, outcome.merged))
  sections.push(traffic_line(outcome))
  sections.join("\n")
}

fn traffic_line(outcome: Outcome) -> Text {
  Tally { sent, lost, repeated } = outcome.traffic
  "Network: {sent.with_noun("message", "messages")} sent, {lost.with_commas()} lost, "
    + "{repeated.with_commas()} repeated, {outcome.cut_off.with_commas()} cut off by outages. "
    + "{outcome.crashes.with_noun("crash", "crashes")}.\n"
}

fn of_scans(viewer: Str, at: Minute, scans: [Scan]) -> Text {
  books = ledger.books_of(scans, day_of(at))
  disputed = books.flat_map(book => disputes.find(book, day_of(at)))
  "== {viewer} at {format_minute(at)}: {scans.size.with_noun("scan", "scans")} ==\n"
    + cardholders(books.flat_map(book => book.entries), mentions_in(disputed))
    + explanations(disputed)
}

// The numbers of the disputes that each scan is in.
type Mentions = Map<Scan, List<Int>>

fn mentions_in(disputed: [Dispute]) -> Mentions {
  var mentions = Map<Scan, List<Int>>()
  for at, dispute in disputed {
    for scan in dispute.scans() { mentions.get_or_insert(scan, []).push(at + 1) }
  }

  mentions
}

fn explanations(disputed: [Dispute]) -> Text {
  var text = ""
  for at, dispute in disputed {
    scans = dispute.scans()
    text.add("\nDispute {at + 1}, about {scans[0].barcode}\n")
    text.add(indented(explanation.of(dispute)))
    text.add(indented(indented_table(scans.map(scan => scan_row(scan)))))
  }

  text
}

fn scan_row(scan: Scan) -> List<Text> {
  times = span(format_minute(scan.bounds.earliest), format_minute(scan.bounds.latest))
  [explanation.label(scan), explanation.action(scan), times]
}

fn cardholders(entries: [Entry], mentions: Mentions) -> Text {
  if entries.is_empty() { return "\nNo loans.\n" }

  var text = ""
  sorted =
    entries.sorted_by(entry => (entry.loan.cardholder(), entry.loan.checkout.bounds.earliest))
  for own in sorted.chunks_by(entry => entry.loan.cardholder()) {
    loans = own.size.with_noun("loan", "loans")
    open = own.count(entry => entry.loan.is_open())
    overdue = overdue_days(own.sum(entry => Int(entry.overdue_days)))
    text.add("\n{own[0].loan.cardholder()}: {loans}, {open} open, {overdue}\n")
    text.add(indented_table(own.map(entry => loan_row(entry, mentions))))
  }

  text
}

fn loan_row(entry: Entry, mentions: Mentions) -> List<Text> {
  renewed = if entry.renewals.is_empty() {
    ""
  } else {
    " ({entry.renewals.size.with_noun("renewal", "renewals")})"
  }

  [
    entry.loan.checkout.barcode,
    "out {days_of(entry.loan.checkout)}",
    "due {format_day(entry.due)}{renewed}",
    status(entry.loan),
    overdue_days(entry.overdue_days),
    references(entry.loan, mentions),
  ]
}

fn references(loan: Loan, mentions: Mentions) -> Text {
  var numbers = List<Int>()
  if mentions.get(loan.checkout) is some(found) { numbers.extend(found) }

  // A checkout that ends the loan is left out, since its other disputes are about the next loan.
  if loan.ending is some(ending)
      and not ending.is_checkout()
      and mentions.get(ending) is some(found) {
    numbers.extend(found)
  }

  numbers.sort()
  numbers.dedup()
  if numbers.is_empty() { return "" }
  "see {if numbers.size == 1 { "dispute" } else { "disputes" }} {numbers.map(n => "{n}").join(", ")}"
}

fn status(loan: Loan) -> Text {
  ending = loan.ending else return "on loan"
  if ending.is_checkout() {
    return "return inferred by {format_day(day_of(ending.bounds.latest))}"
  }

  "returned {days_of(ending)}"
}

fn overdue_days(days: Int) -> Text { days.with_noun("overdue day", "overdue days") }

fn days_of(scan: Scan) -> Text {
  span(format_day(day_of(scan.bounds.earliest)), format_day(day_of(scan.bounds.latest)))
}

fn span(first: Str, last: Str) -> Text {
  if first == last { first } else { "{first}..{last}" }
}

fn indented_table(rows: [List<Text>]) -> Text { indented(unicode.format_table(rows, [])) }

fn indented(text: Str) -> Text { text.lines().map(line => "  {line.trim_end()}\n").join("") }
