// Why `fewest_days` is exactly the least over all timelines.
part of overdue

import /src/timelines { Timeline, closes, is_allowed, is_overdue_by, minute_of, starts_period }

// Whether the scan at `start` gives the loan 21 days in some timeline.
spec fn could_start(scans: [Scan], loan: Int, start: Int) -> Bool {
  scans.get(loan) is some(checkout)
    and scans.get(start) is some(scan)
    and (start == loan or could_renew(scans, checkout, scan))
}

proof fn no_timeline_has_fewer(scans: [Scan], loan: Int, today: Int, due: Int, end: Int) {
  require 0 <= loan < scans.size and end <= today
  require every at in 0..scans.size { not could_lend_next(scans, loan, at) }
  require every at, scan in scans {
    if could_start(scans, loan, at) { due_day(scan) <= due }
  }

  require every at, scan in scans {
    if could_close(scans, loan, at) { end <= day_of(scan.bounds.earliest) }
  }

  claim timelines.is_never_too_many(scans, loan, today, max(end - due, 0))
}

// The kindest timeline puts every scan as near as it can to one minute. In that minute the checkout
// goes first, and then the scan at `start`.
spec fn gathered_at(scans: [Scan], minute: Int, loan: Int, start: Int) -> Timeline {
  claim is_allowed(scans, result)

  Timeline {
    minutes: scans.map(
      scan => max(min(minute, Int(scan.bounds.latest)), Int(scan.bounds.earliest))
    ),
    turns: range_list(0, scans.size)
      .map(at => if at == loan { -2 } else if at == start { -1 } else { at }),
  }
}

proof fn some_timeline_has_no_more(scans: [Scan], loan: Int, today: Int, due: Int, end: Int) {
  require 0 <= loan < scans.size
  require any at, scan in scans { could_start(scans, loan, at) and due == due_day(scan) }
  require end == today or any at, scan in scans {
    could_close(scans, loan, at) and end == day_of(scan.bounds.earliest)
  }

  claim timelines.is_enough(scans, loan, today, max(end - due, 0))

  days = max(end - due, 0)
  start = range_list(0, scans.size)
      .first_where(at => could_start(scans, loan, at) and due == due_day(scans[at]))
    else return
  latest = scans[start].bounds.latest
  if range_list(0, scans.size).first_where(
    at => could_close(scans, loan, at) and not scans[loan].is_surely_before(scans[at])
  ) is some(at) {
    may_end_at_once(scans, loan, today, at, days)
  } else if range_list(0, scans.size)
        .first_where(at => could_close(scans, loan, at) and scans[at].bounds.latest < latest)
      is some(at) {
    may_end_as_it_renews(scans, loan, today, start, at, days)
  } else {
    period_starts(scans, latest, loan, start)
  }
}

proof fn may_end_unscanned(scans: [Scan], loan: Int, today: Int, next: Int) {
  require could_lend_next(scans, loan, next)
  claim timelines.is_enough(scans, loan, today, 0)

  if range_list(0, scans.size).first_where(
    at => could_close(scans, loan, at) and not scans[loan].is_surely_before(scans[at])
  ) is some(at) {
    may_end_at_once(scans, loan, today, at, 0)
  } else {
    timeline = gathered_at(scans, scans[next].bounds.earliest, loan, next)
    prove could_close(scans, loan, next) and closes(scans, timeline, loan, next)
  }
}

// A handover that overlaps the checkout can come in the same minute, just after it.
proof fn may_end_at_once(scans: [Scan], loan: Int, today: Int, end: Int, days: Int) {
  require could_close(scans, loan, end)
    and not scans[loan].is_surely_before(scans[end])
    and days >= 0
  claim timelines.is_enough(scans, loan, today, days)

  timeline =
    gathered_at(scans, max(scans[loan].bounds.earliest, scans[end].bounds.earliest), loan, loan)
  prove starts_period(scans, timeline, loan, loan) and closes(scans, timeline, loan, end)
  prove minute_of(timeline, loan) == minute_of(timeline, end)
  prove not is_overdue_by(scans, timeline, loan, today, days + 1)
}

// If a handover has to come before the renewal's latest time, the first such can come just after
// it.
proof fn may_end_as_it_renews(
  scans: [Scan],
  loan: Int,
  today: Int,
  start: Int,
  end: Int,
  days: Int,
) {
  require could_start(scans, loan, start) and could_close(scans, loan, end) and days >= 0
  require every at, scan in scans {
    if could_close(scans, loan, at) { surely_closes(scan, scans[loan]) }
  }

  require scans[end].bounds.latest < scans[start].bounds.latest
  decreases scans[end].bounds.latest
  claim timelines.is_enough(scans, loan, today, days)

  minute = scans[end].bounds.latest
  if range_list(0, scans.size)
        .first_where(at => could_close(scans, loan, at) and scans[at].bounds.latest < minute)
      is some(sooner) {
    may_end_as_it_renews(scans, loan, today, start, sooner, days)
  } else {
    timeline = gathered_at(scans, minute, loan, start)
    prove scans[start].bounds.earliest <= minute
    period_starts(scans, minute, loan, start)
    prove closes(scans, timeline, loan, end) and minute_of(timeline, end) == minute
    prove not is_overdue_by(scans, timeline, loan, today, days + 1)
  }
}

proof fn period_starts(scans: [Scan], minute: Int, loan: Int, start: Int) {
  require could_start(scans, loan, start)
  require scans[start].bounds.earliest <= minute <= scans[start].bounds.latest
  require scans[loan].bounds.earliest <= minute
  require every at, scan in scans {
    if could_close(scans, loan, at) { minute <= scan.bounds.latest }
  }

  claim starts_period(scans, gathered_at(scans, minute, loan, start), loan, start)
  claim minute_of(gathered_at(scans, minute, loan, start), start) == minute
}

// `was` and `now` are the checkout's positions before and after the renewal is added.
pub proof fn ignores_late_renewal(
  before: [Scan],
  after: [Scan],
  renewal: Scan,
  at: Size,
  was: Size,
  now: Size,
  ending: Scan,
  today: Day,
) {
  require renewal.action is :renewal(_)
  require at <= before.size and after == before[..at] + [renewal] + before[at..]
  require was < before.size and now == if was < at { was } else { was + 1 }
  require before.has(ending), ending.is_handover(), ending != before[was]
  require not ending.is_surely_before(before[was]), ending.is_surely_before(renewal)
  claim fewest_days(after, now, today) == fewest_days(before, was, today)

  checkout = before[was]
  prove after[now] == checkout
  prove every index, scan in before {
    after[if index < at { index } else { index + 1 }] == scan
  }

  prove every scan in after {
    could_find_open(after, checkout, scan) == could_find_open(before, checkout, scan)
  }

  prove every index in 0..before.size {
    could_close(before, was, index)
        == could_close(after, now, if index < at { index } else { index + 1 })
      and could_lend_next(before, was, index)
        == could_lend_next(after, now, if index < at { index } else { index + 1 })
  }

  prove every index in 0..after.size {
    could_close(after, now, index)
        == (index != at and could_close(before, was, if index < at { index } else { index - 1 }))
      and could_lend_next(after, now, index)
        == (index != at
          and could_lend_next(before, was, if index < at { index } else { index - 1 }))
  }

  prove first_possible_end(after, now, today) == first_possible_end(before, was, today)
  prove (possible_next_checkout(after, now) is none)
    == (possible_next_checkout(before, was) is none)
  if checkout.is_surely_before(ending) {
    filter_same(
      after,
      scan => could_renew(after, checkout, scan),
      scan => could_renew(before, checkout, scan),
    )
    prove possible_renewals(after, checkout) == possible_renewals(before, checkout)
  } else {
    prove first_possible_end(before, was, today) <= day_of(ending.bounds.earliest)
  }
}
