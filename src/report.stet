// Words a full report: each cardholder's loans, then the disputes, and then the corrections.
import unicode
import ./calendar { Minute, day_of, format_day, format_minute }
import ./correcting
import ./corrections { Corrections }
import ./disputes { Dispute }
import ./explanation
import ./findings
import ./history { Loan }
import ./ledger { Book, Entry }
import ./lending { borrower_of }
import ./proofs/groups
import ./records { Correction, Record, are_distinct }
import ./scans { Bounds, Scan, label_of }
import ./wording { heading, overdue_days }

part proofs/report

pub fn text_of(viewer: Str, at: Minute, records: [Record]) -> Text {
  proved require are_distinct(records)
  claim shows_ledger(result, records, at)

  found = findings.of(records, day_of(at))
  heading(viewer, at, records)
    + cardholders(found.entries, mentions_in(found.disputes))
    + explanations(found.disputes)
    + settled_line(found.settled_count)
    + listing(found.corrections)
}

// Whether the text has each cardholder's totals, as the lending rules make them on that minute's
// day, from the scans as corrected.
pub spec fn shows_ledger(text: [u8], records: [Record], minute: Int) -> Bool {
  opaque

  any books: List<Book> {
    lending.is_ledger_of(books, correcting.corrected_in(records), minute / 1440)
      and shows_totals(text, books.flat_map(book => book.entries))
  }
}

spec fn shows_totals(text: [u8], entries: [Entry]) -> Bool {
  every entry in entries {
    text.contains(totals_line(borrower_of(entry), loans_of(borrower_of(entry), entries)))
  }
}

spec fn totals_line(cardholder: Str, own: [Entry]) -> [u8] {
  opaque

  "\n"
    + cardholder
    + ": "
    + counted(own.size, "loan")
    + ", "
    + signed_decimal(own.count(entry => entry.loan.ending is none))
    + " open, "
    + counted(own.sum(entry => entry.overdue_days), "overdue day")
    + "\n"
}

spec fn counted(count: Int, noun: Str) -> [u8] {
  decimal_with_commas(count) + " " + if count == 1 { noun } else { noun + "s" }
}

spec fn loans_of(cardholder: Str, entries: [Entry]) -> [Entry] {
  entries.filter(entry => borrower_of(entry) == cardholder)
}

fn cardholders(entries: [Entry], mentions: Mentions) -> Text {
  claim shows_totals(result, entries)

  if entries.is_empty() { return "\nNo loans.\n" }

  sorted = sorted_by_cardholder(entries)
  accounts = split_by_cardholder(sorted)
  var text = ""
  for at, own in accounts {
    invariant every done in accounts[..at] {
      text.contains(totals_line(borrower_of(done[0]), done))
    }

    text.add(totals(own))
    text.add(indented_table(own.map(entry => loan_row(entry, mentions))))
  }

  proof totals_ignore_order(text, entries, sorted)
  text
}

fn sorted_by_cardholder(entries: [Entry]) -> List<Entry> {
  claim is_permutation(result, entries)
  claim result.sorted((a, b) => borrower_of(a) < borrower_of(b))

  entries.sorted_by(entry => (entry.loan.cardholder(), entry.loan.checkout.bounds.earliest))
}

fn split_by_cardholder(sorted: [Entry]) -> List<[Entry]> {
  proved require sorted.sorted((a, b) => borrower_of(a) < borrower_of(b))
  claim every own in result {
    own.size > 0 and own == loans_of(borrower_of(own[0]), sorted)
  }

  claim every entry in sorted {
    any own in result { borrower_of(own[0]) == borrower_of(entry) }
  }

  proof groups.runs_are_groups(sorted, entry => borrower_of(entry))
  sorted.chunks_by(entry => entry.loan.cardholder())
}

fn totals(own: [Entry]) -> Text {
  require not own.is_empty()
  claim result == totals_line(borrower_of(own[0]), own)

  loans = own.size.with_noun("loan", "loans")
  open = own.count(entry => entry.loan.is_open())
  overdue = overdue_days(own.sum(entry => Int(entry.overdue_days)))
  "\n{own[0].loan.cardholder()}: {loans}, {open} open, {overdue}\n"
}

fn loan_row(entry: Entry, mentions: Mentions) -> List<Text> {
  renewed = if entry.renewals.is_empty() {
    ""
  } else {
    " ({entry.renewals.size.with_noun("renewal", "renewals")})"
  }

  [
    entry.loan.checkout.barcode,
    "out {days_of(entry.loan.checkout)}",
    "due {format_day(entry.due)}{renewed}",
    status(entry.loan),
    overdue_days(entry.overdue_days),
    references(entry, mentions),
  ]
}

// The numbers of the disputes that each scan is in. A renewal has only the one about its rescans,
// since its others may be about another loan.
type Mentions = Map<Scan, List<Int>>

fn mentions_in(disputed: [Dispute]) -> Mentions {
  var mentions = Map<Scan, List<Int>>()
  for at, dispute in disputed {
    for scan in dispute.scans() {
      if scan.is_handover() or dispute is :rescanned(_) {
        mentions.get_or_insert(scan, []).push(at + 1)
      }
    }
  }

  mentions
}

fn references(entry: Entry, mentions: Mentions) -> Text {
  var numbers = List<Int>()
  if mentions.get(entry.loan.checkout) is some(found) { numbers.extend(found) }
  for renewal in entry.renewals {
    if mentions.get(renewal) is some(found) { numbers.extend(found) }
  }

  // A checkout that ends the loan is left out, since its other disputes are about the next loan.
  if entry.loan.ending is some(ending)
      and not ending.is_checkout()
      and mentions.get(ending) is some(found) {
    numbers.extend(found)
  }

  numbers.sort()
  numbers.dedup()
  if numbers.is_empty() { return "" }
  "see {if numbers.size == 1 { "dispute" } else { "disputes" }} {numbers.map(n => "{n}").join(", ")}"
}

fn status(loan: Loan) -> Text {
  ending = loan.ending else return "on loan"
  if ending.is_checkout() {
    return "return inferred by {format_day(day_of(ending.bounds.latest))}"
  }

  "returned {days_of(ending)}"
}

fn explanations(disputed: [Dispute]) -> Text {
  var text = ""
  for at, dispute in disputed {
    scans = dispute.scans()
    text.add("\nDispute {at + 1}, about {scans[0].barcode}\n")
    text.add(indented(explanation.of(dispute)))
    text.add(indented(indented_table(scans.map(scan => scan_row(scan)))))
  }

  text
}

fn scan_row(scan: Scan) -> List<Text> {
  [scan.id().label(), explanation.action(scan), times_of(scan.bounds)]
}

fn settled_line(count: Int) -> Text {
  if count == 0 { return "" }
  "\n{count.with_noun("settled dispute", "settled disputes")} not shown.\n"
}

fn listing(corrections: Corrections) -> Text {
  if corrections.all.is_empty() { return "" }
  lines = corrections.all.map(correction => "  {correction_line(correction, corrections)}\n")
  "\nCorrections:\n{lines.join("")}"
}

fn correction_line(correction: Correction, corrections: Corrections) -> Text {
  recorded = if corrections.original_for(correction) is some(scan) {
    "{explanation.action(scan)}, {times_of(scan.bounds)}"
  } else {
    "not here yet"
  }

  named = "{correction.named.label()} ({correction.named.barcode}, {recorded})"
  change = match correction.amendment {
    :void => "voids {named}"
    :retime(bounds) => "retimes {named} to {times_of(bounds)}"
    :restore => "restores {named}"
  }

  stamp = correction.stamp
  overruled = if corrections.is_overruled(correction) { ", overruled" } else { "" }
  "{label_of(stamp.desk, stamp.number)} at {format_minute(stamp.at)} {change}{overruled}"
}

fn days_of(scan: Scan) -> Text {
  span(format_day(day_of(scan.bounds.earliest)), format_day(day_of(scan.bounds.latest)))
}

fn times_of(bounds: Bounds) -> Text {
  span(format_minute(bounds.earliest), format_minute(bounds.latest))
}

fn span(first: Str, last: Str) -> Text {
  if first == last { first } else { "{first}..{last}" }
}

fn indented_table(rows: [List<Text>]) -> Text { indented(unicode.format_table(rows, [])) }

fn indented(text: Str) -> Text { text.lines().map(line => "  {line.trim_end()}\n").join("") }
