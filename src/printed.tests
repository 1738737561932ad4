// Reads a full report back from its text, for the tests of what's printed.

// A dispute is kept without its number, so that it's the same in a report that leaves others out.
pub data PrintedReport { totals: List<Text>, rows: List<PrintedRow>, disputes: List<Text> }

pub data PrintedRow {
  text: Text,  // All but its references to disputes.
  loan: PrintedLoan,
  disputes: List<Text>,  // Those that it refers to.
}

// The cardholder is the one whose line of totals it's printed under.
pub data PrintedLoan {
  cardholder: Text,
  barcode: Text,
  due: Text,
  is_open: Bool,
  overdue_days: Text,
}

pub PrintedLoan is Ordered

pub fn read_report(text: Str) -> PrintedReport {
  var report = PrintedReport { totals: [], rows: [], disputes: disputes_in(text) }
  for line in text.cut_text("\nDispute 1,").0.cut_text("\nCorrections:").0.lines()[1..] {
    if line.is_blank() or line == "No loans." or line.ends_with(" not shown.") { continue }
    if line.starts_with(" ") {
      totals = report.totals.last() else panic("a row comes under a name")
      report.rows.push(read_row(line, cardholder_of(totals), report.disputes))
    } else {
      report.totals.push(line)
    }
  }

  report
}

pub fn cardholder_of(totals: Str) -> Str { totals.cut_text(": ").0 }

fn disputes_in(text: Str) -> List<Text> {
  parts = text.trim_end().split_text("\n\n").filter(part => part.starts_with("Dispute "))
  for at, part in parts { expect part.starts_with("Dispute {at + 1}, about ") }
  parts.map(part => copy (part.cut(',').1 else panic("it's about a copy")))
}

fn read_row(line: Str, cardholder: Str, disputes: [Text]) -> PrintedRow {
  (text, references) = line.cut_text("see dispute")
  numbers = (references else "").words().filter_map(word => word.trim_suffix(",").to_int())
  words = text.words().list()
  loan = PrintedLoan {
    cardholder,
    barcode: words[0],
    due: words[(words.find("due") else panic("a row has a due date")) + 1],
    is_open: text.contains("on loan"),
    overdue_days: words[(words.find("overdue") else panic("a row has overdue days")) - 1],
  }

  PrintedRow { text: text.trim_end(), loan, disputes: numbers.map(number => disputes[number - 1]) }
}
