// What "the time bounds allow" means, for the claims about overdue days. It's written from the
// rules alone, and shares no helper or constant with the code that it judges.
import ./scans { Scan }

// One way that a copy's scans could really have happened. Each scan has an exact minute, and a turn
// that orders it among the scans of that minute.
pub spec data Timeline { minutes: List<Int>, turns: List<Int> }

pub spec fn is_allowed(scans: [Scan], timeline: Timeline) -> Bool {
  timeline.minutes.size == scans.size
    and timeline.turns.size == scans.size
    and every at, scan in scans {
      scan.bounds.earliest <= timeline.minutes[at] <= scan.bounds.latest
    }
    and every a in 0..scans.size {
      every b in 0..a { timeline.turns[a] != timeline.turns[b] }
    }
}

pub spec fn minute_of(timeline: Timeline, at: Int) -> Int { timeline.minutes.get(at) else 0 }

pub spec fn comes_before(timeline: Timeline, a: Int, b: Int) -> Bool {
  (minute_of(timeline, a), timeline.turns.get(a) else 0)
    < (minute_of(timeline, b), timeline.turns.get(b) else 0)
}

// Whether the scan at `end` is a checkout or a return that follows the checkout at `loan`.
pub spec fn closes(scans: [Scan], timeline: Timeline, loan: Int, end: Int) -> Bool {
  scans.get(end) is some(scan)
    and scan.action is :checkout(_) | :checkin
    and comes_before(timeline, loan, end)
}

// Whether the scan at `start` gives the loan 21 days: it's the checkout itself, or its cardholder's
// renewal while the loan is open.
pub spec fn starts_period(scans: [Scan], timeline: Timeline, loan: Int, start: Int) -> Bool {
  start == loan
    or (scans.get(loan)?.action is some(:checkout(borrower))
      and scans.get(start)?.action is some(:renewal(renewer))
      and renewer == borrower
      and comes_before(timeline, loan, start)
      and every end in 0..scans.size {
        not (closes(scans, timeline, loan, end) and comes_before(timeline, end, start))
      })
}

// Whether the loan was still open on that day.
pub spec fn lasts_until(
  scans: [Scan],
  timeline: Timeline,
  loan: Int,
  today: Int,
  day: Int,
) -> Bool {
  day <= today and every end in 0..scans.size {
    if closes(scans, timeline, loan, end) { day <= minute_of(timeline, end) / 1440 }
  }
}

// Whether the next thing to close the loan is a checkout. The copy then came back with no scan,
// which could have been at any time before that.
pub spec fn ends_unscanned(scans: [Scan], timeline: Timeline, loan: Int) -> Bool {
  any end, scan in scans {
    scan.action is :checkout(_) and closes_first(scans, timeline, loan, end)
  }
}

pub spec fn closes_first(scans: [Scan], timeline: Timeline, loan: Int, end: Int) -> Bool {
  closes(scans, timeline, loan, end) and every other in 0..scans.size {
    not (closes(scans, timeline, loan, other) and comes_before(timeline, other, end))
  }
}

// Whether the loan surely lasted at least that many days past every due date that it was given.
pub spec fn is_overdue_by(
  scans: [Scan],
  timeline: Timeline,
  loan: Int,
  today: Int,
  days: Int,
) -> Bool {
  not ends_unscanned(scans, timeline, loan) and every start in 0..scans.size {
    if starts_period(scans, timeline, loan, start) {
      lasts_until(scans, timeline, loan, today, minute_of(timeline, start) / 1440 + 21 + days)
    }
  }
}

// No timeline gives the loan fewer overdue days than these.
pub spec fn is_never_too_many(scans: [Scan], loan: Int, today: Int, days: Int) -> Bool {
  every timeline: Timeline {
    if is_allowed(scans, timeline) and days > 0 {
      is_overdue_by(scans, timeline, loan, today, days)
    }
  }
}

// Some timeline gives the loan no more overdue days than these.
pub spec fn is_enough(scans: [Scan], loan: Int, today: Int, days: Int) -> Bool {
  any timeline: Timeline {
    is_allowed(scans, timeline) and not is_overdue_by(scans, timeline, loan, today, days + 1)
  }
}
