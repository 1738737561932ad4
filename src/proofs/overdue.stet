// Why `fewest_days` is exactly the least over all timelines.
part of overdue

import /src/scans { are_distinct }
import /src/timelines { Timeline, closes, is_allowed, is_overdue_by, minute_of, starts_period }

// Whether the scan at `start` gives the loan 21 days in some timeline.
spec fn could_start(scans: [Scan], loan: Int, start: Int) -> Bool {
  scans.get(loan) is some(checkout)
    and scans.get(start) is some(scan)
    and (start == loan or could_renew(scans, checkout, scan))
}

proof fn no_timeline_has_fewer(scans: [Scan], loan: Int, today: Int, due: Int, end: Int) {
  require 0 <= loan < scans.size and end <= today
  require every at in 0..scans.size { not could_lend_next(scans, loan, at) }
  require every at, scan in scans {
    if could_start(scans, loan, at) { due_day(scan) <= due }
  }

  require every at, scan in scans {
    if could_close(scans, loan, at) { end <= day_of(scan.bounds.earliest) }
  }

  claim timelines.is_never_too_many(scans, loan, today, max(end - due, 0))
}

// The kindest timeline puts every scan as near as it can to one minute. In that minute the checkout
// goes first, and then the scan at `start`.
spec fn gathered_at(scans: [Scan], minute: Int, loan: Int, start: Int) -> Timeline {
  claim is_allowed(scans, result)

  Timeline {
    minutes: scans.map(
      scan => max(min(minute, Int(scan.bounds.latest)), Int(scan.bounds.earliest))
    ),
    turns: range_list(0, scans.size)
      .map(at => if at == loan { -2 } else if at == start { -1 } else { at }),
  }
}

proof fn some_timeline_has_no_more(scans: [Scan], loan: Int, today: Int, due: Int, end: Int) {
  require 0 <= loan < scans.size
  require any at, scan in scans { could_start(scans, loan, at) and due == due_day(scan) }
  require end == today or any at, scan in scans {
    could_close(scans, loan, at) and end == day_of(scan.bounds.earliest)
  }

  claim timelines.is_enough(scans, loan, today, max(end - due, 0))

  days = max(end - due, 0)
  start = range_list(0, scans.size)
      .first_where(at => could_start(scans, loan, at) and due == due_day(scans[at]))
    else return
  latest = scans[start].bounds.latest
  if range_list(0, scans.size).first_where(
    at => could_close(scans, loan, at) and not scans[loan].is_surely_before(scans[at])
  ) is some(at) {
    may_end_at_once(scans, loan, today, at, days)
  } else if range_list(0, scans.size)
        .first_where(at => could_close(scans, loan, at) and scans[at].bounds.latest < latest)
      is some(at) {
    may_end_as_it_renews(scans, loan, today, start, at, days)
  } else {
    period_starts(scans, latest, loan, start)
  }
}

proof fn may_end_unscanned(scans: [Scan], loan: Int, today: Int, next: Int) {
  require could_lend_next(scans, loan, next)
  claim timelines.is_enough(scans, loan, today, 0)

  if range_list(0, scans.size).first_where(
    at => could_close(scans, loan, at) and not scans[loan].is_surely_before(scans[at])
  ) is some(at) {
    may_end_at_once(scans, loan, today, at, 0)
  } else {
    timeline = gathered_at(scans, scans[next].bounds.earliest, loan, next)
    prove could_close(scans, loan, next) and closes(scans, timeline, loan, next)
  }
}

// A handover that overlaps the checkout can come in the same minute, just after it.
proof fn may_end_at_once(scans: [Scan], loan: Int, today: Int, end: Int, days: Int) {
  require could_close(scans, loan, end)
    and not scans[loan].is_surely_before(scans[end])
    and days >= 0
  claim timelines.is_enough(scans, loan, today, days)

  timeline =
    gathered_at(scans, max(scans[loan].bounds.earliest, scans[end].bounds.earliest), loan, loan)
  prove starts_period(scans, timeline, loan, loan) and closes(scans, timeline, loan, end)
  prove minute_of(timeline, loan) == minute_of(timeline, end)
  prove not is_overdue_by(scans, timeline, loan, today, days + 1)
}

// If a handover has to come before the renewal's latest time, the first such can come just after
// it.
proof fn may_end_as_it_renews(
  scans: [Scan],
  loan: Int,
  today: Int,
  start: Int,
  end: Int,
  days: Int,
) {
  require could_start(scans, loan, start) and could_close(scans, loan, end) and days >= 0
  require every at, scan in scans {
    if could_close(scans, loan, at) { surely_closes(scan, scans[loan]) }
  }

  require scans[end].bounds.latest < scans[start].bounds.latest
  decreases scans[end].bounds.latest
  claim timelines.is_enough(scans, loan, today, days)

  minute = scans[end].bounds.latest
  if range_list(0, scans.size)
        .first_where(at => could_close(scans, loan, at) and scans[at].bounds.latest < minute)
      is some(sooner) {
    may_end_as_it_renews(scans, loan, today, start, sooner, days)
  } else {
    timeline = gathered_at(scans, minute, loan, start)
    prove scans[start].bounds.earliest <= minute
    period_starts(scans, minute, loan, start)
    prove closes(scans, timeline, loan, end) and minute_of(timeline, end) == minute
    prove not is_overdue_by(scans, timeline, loan, today, days + 1)
  }
}

proof fn period_starts(scans: [Scan], minute: Int, loan: Int, start: Int) {
  require could_start(scans, loan, start)
  require scans[start].bounds.earliest <= minute <= scans[start].bounds.latest
  require scans[loan].bounds.earliest <= minute
  require every at, scan in scans {
    if could_close(scans, loan, at) { minute <= scan.bounds.latest }
  }

  claim starts_period(scans, gathered_at(scans, minute, loan, start), loan, start)
  claim minute_of(gathered_at(scans, minute, loan, start), start) == minute
}

// Whether `others` has all of these scans, apart from renewals that are surely after `ending`.
pub spec fn lacks_only_late(others: [Scan], scans: [Scan], ending: Scan) -> Bool {
  every scan in scans {
    others.has(scan) or (not scan.is_handover() and ending.is_surely_before(scan))
  }
}

// `was` and `now` are the checkout's positions before and after the late renewals change.
pub proof fn ignores_late_renewals(
  before: [Scan],
  after: [Scan],
  was: Size,
  now: Size,
  ending: Scan,
  today: Day,
) {
  require are_distinct(before), are_distinct(after)
  require lacks_only_late(before, after, ending), lacks_only_late(after, before, ending)
  require was < before.size and now < after.size and before[was] == after[now]
  require before.has(ending), ending.is_handover(), ending != before[was]
  require not ending.is_surely_before(before[was])
  claim fewest_days(after, now, today) == fewest_days(before, was, today)

  checkout = before[was]
  has_every_closer(before, after, was, now, ending)
  has_every_closer(after, before, now, was, ending)
  if checkout.is_surely_before(ending) {
    prove every scan in possible_renewals(after, checkout) {
      possible_renewals(before, checkout).has(scan)
    }

    prove every scan in possible_renewals(before, checkout) {
      possible_renewals(after, checkout).has(scan)
    }

    prove last_possible_due(checkout, possible_renewals(after, checkout))
      == last_possible_due(checkout, possible_renewals(before, checkout))
  }
}

proof fn has_every_closer(scans: [Scan], others: [Scan], was: Size, now: Size, ending: Scan) {
  require are_distinct(scans)
  require lacks_only_late(scans, others, ending), lacks_only_late(others, scans, ending)
  require was < scans.size and now < others.size and scans[was] == others[now]
  claim every scan in scans {
    could_find_open(scans, scans[was], scan) == could_find_open(others, scans[was], scan)
  }

  claim every at, scan in scans {
    if could_close(scans, was, at) {
      any index, other in others { other == scan and could_close(others, now, index) }
    }
  }

  claim every at in 0..scans.size {
    if could_lend_next(scans, was, at) {
      any index in 0..others.size { could_lend_next(others, now, index) }
    }
  }
}
