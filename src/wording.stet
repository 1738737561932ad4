// The words that a full report and a chase list have in common.
import ./calendar { Minute, format_minute }
import ./records { Record }

// It counts corrections and settlements as scans.
pub fn heading(viewer: Str, at: Minute, records: [Record]) -> Text {
  "== {viewer} at {format_minute(at)}: {records.size.with_noun("scan", "scans")} ==\n"
}

pub fn overdue_days(days: Int) -> Text { days.with_noun("overdue day", "overdue days") }
