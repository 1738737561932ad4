import ./generator
import ./ledger
import ./records { scans_in }
import ./scans { Bounds }
import ./scenario { Event }

const hour = 60
const desk_names: List<Text> = ["main", "east", "van"]

fn scan_of(barcode: Str) -> Event {
  :record(:scan(barcode, :checkin, Bounds { earliest: 0, latest: 0 }))
}

// Returns what each report was given, and how the run ended.
fn play(
  steps: [(Minute, Str, Event)],
  conditions: Conditions = Conditions {},
) -> (List<Snapshot>, Outcome) {
  var script = Scenario.new(desk_names)
  for (at, desk_name, event) in steps { script.add(at, desk_name, event) }
  var snapshots = List<Snapshot>()
  outcome = run(script, conditions, snapshot => snapshots.push(snapshot))
  (snapshots, outcome)
}

fn barcodes(records: [Record]) -> Text {
  scans_in(records).map(scan => scan.barcode).sorted().join(" ")
}

fn reported(snapshots: [Snapshot]) -> List<Text> {
  snapshots.map(snapshot => barcodes(snapshot.records))
}

test "scans spread on the hour, but not to or from an offline desk" {
  (snapshots, _) = play([
    (0, "van", :change(:offline)),
    (1, "van", scan_of("a")),
    (1, "east", scan_of("b")),
    (hour - 1, "main", :report),
    (hour, "main", :report),
    (hour, "van", :report),
    (hour, "van", :change(:online)),
    (2 * hour, "main", :report),
  ])
  expect reported(snapshots) == ["", "b", "a", "a b"]
}

test "a crash loses what arrived since the last hour, and it's fetched again" {
  (snapshots, outcome) = play([
    (1, "van", scan_of("a")),
    (hour + 1, "main", scan_of("own")),
    (hour + 1, "main", :change(:crash)),
    (5 * hour, "main", :change(:restart)),
    (5 * hour, "main", :report),
    (6 * hour, "main", :report),
    (7 * hour, "main", :change(:crash)),
    (7 * hour, "main", :change(:restart)),
    (7 * hour, "main", :report),
  ])
  expect reported(snapshots) == ["own", "a own", "a own"] and outcome.crashes == 2
}

test "a desk that's still offline and down at the end has its scans merged" {
  (_, outcome) =
    play([(0, "van", :change(:offline)), (1, "van", scan_of("a")), (2, "van", :change(:crash))])
  expect barcodes(outcome.merged) == "a"
}

test "an outage of thousands of years takes no time" {
  (snapshots, outcome) = play([
    (0, "van", :change(:offline)),
    (1, "van", scan_of("a")),
    (5_000_000_000, "main", :report),
  ])
  expect reported(snapshots) == [""] and barcodes(outcome.merged) == "a"
}

test "the desks agree in the end, under the worst conditions" {
  worst = Conditions { faults: Faults { loss: 99, repeats: 99, max_delay: 65_535 }, crashes: 99 }
  set_time_limit(120s)
  (_, outcome) = play([(0, "van", scan_of("a")), (0, "main", scan_of("b"))], worst)
  expect barcodes(outcome.merged) == "a b"
}

type Place = Int where 0 <= it <= 2
type Rate = Int where 0 <= it <= 70
type Activity = scan | toggle_link | toggle_power
data Move { place: Place, activity: Activity, pause: u8 }
data Weather { seed: Int, loss: Rate, repeats: Rate, max_delay: u8, crashes: Rate }

fn Weather.conditions(self) -> Conditions {
  faults = Faults { loss: @loss, repeats: @repeats, max_delay: @max_delay }
  Conditions { seed: @seed, faults, crashes: @crashes }
}

test "every scan is merged exactly once, whatever fails" (moves: List<Move>, weather: Weather) {
  var steps = List<(Minute, Str, Event)>(), recorded = List<Text>(), now = 0
  var is_online = [true; 3], is_running = [true; 3]
  for at, move in moves {
    now += move.pause
    name = desk_names[move.place][..]
    match move.activity {
      :scan => if is_running[move.place] {
        steps.push((now, name, scan_of("copy{at}")))
        recorded.push("copy{at}")
      }
      :toggle_link => {
        steps.push((now, name, :change(if is_online[move.place] { :offline } else { :online })))
        is_online[move.place] = not is_online[move.place]
      }
      :toggle_power => {
        steps.push((now, name, :change(if is_running[move.place] { :crash } else { :restart })))
        is_running[move.place] = not is_running[move.place]
      }
    }
  }

  (_, outcome) = play(steps, weather.conditions())
  expect barcodes(outcome.merged) == recorded.sorted().join(" ")
}

// A loan as it really went, by a plain replay of a generated scenario's lines at their own times.
data TrueLoan {
  barcode: Text,
  cardholder: Text,
  due: Int,
  is_open: Bool = true,
  overdue_days: Int = 0,
}

fn true_loans(script: Scenario) -> List<TrueLoan> {
  var loans = List<TrueLoan>(), last_handovers = Map<(Int, Text), Event>()
  for step in script.steps {
    :record(:scan(barcode, action, _)) = step.event else continue
    if action is :checkout(_) and last_handovers.get((step.desk, barcode)) == step.event {
      continue
    }

    if action is not :renewal(_) { last_handovers[(step.desk, barcode)] = step.event }

    day = step.at / 1440
    for edit loan in loans {
      if loan.barcode != barcode or not loan.is_open { continue }
      if action is :renewal(_) { loan.due = day + 21 } else { loan.is_open = false }
      if action is :checkin { loan.overdue_days = max(day - loan.due, 0) }
    }

    if action is :checkout(cardholder) {
      loans.push(TrueLoan { barcode, cardholder, due: day + 21 })
    }
  }

  for edit loan in loans {
    if loan.is_open { loan.overdue_days = max(script.end / 1440 - loan.due, 0) }
  }

  loans.sorted_by(loan => loan.barcode[..])
}

// A generated scenario, in which each scan is made from one to three times.
fn scenario_with_rescans(seed: Int) -> Scenario {
  plain = generator.scenario_for(generator.Library { seed, days: 150, copies: 3 })
  var script = Scenario.new(plain.desks), rng = random.new(seed)
  for step in plain.steps {
    rescans = if step.event is :record(_) { rng.below(3) } else { 0 }
    for _ in 0..=rescans { script.add(step.at, plain.desks[step.desk], step.event) }
  }

  script.wait_until(plain.end)
  script
}

fn merged_entries(script: Scenario, weather: Weather) -> List<ledger.Entry> {
  merged = run(script, weather.conditions(), _ => {}).merged
  ledger.books_of(scans_in(merged), script.end / 1440).flat_map(book => book.entries)
}

test "nobody is charged for more days than they were really overdue" (weather: Weather) {
  script = scenario_with_rescans(weather.seed)
  entries = merged_entries(script, weather)
  truth = true_loans(script)
  expect entries.size == truth.size
  for loan in truth {
    charged = entries.filter(
      entry => entry.loan.cardholder() == loan.cardholder
        and entry.loan.checkout.barcode == loan.barcode
    )
    owed =
      truth.filter(other => other.cardholder == loan.cardholder and other.barcode == loan.barcode)
    expect charged.size == owed.size
    expect charged.sum(entry => Int(entry.overdue_days)) <= owed.sum(other => other.overdue_days)
  }
}

test "with exact clocks, the ledger is what really happened" (weather: Weather) {
  unsure = scenario_with_rescans(weather.seed)
  var script = Scenario.new(unsure.desks)
  for step in unsure.steps {
    exact = Bounds { earliest: step.at, latest: step.at }
    event = if step.event is :record(:scan(barcode, action, _)) {
      Event.record(:scan(barcode, action, exact))
    } else {
      step.event
    }

    script.add(step.at, unsure.desks[step.desk], event)
  }

  shown = merged_entries(script, weather).map(entry => TrueLoan {
    barcode: entry.loan.checkout.barcode,
    cardholder: entry.loan.cardholder(),
    due: entry.due,
    is_open: entry.loan.is_open(),
    overdue_days: entry.overdue_days,
  })

  expect shown == true_loans(script)
}

test "each report has its own desk and time" {
  (snapshots, _) = play([(1, "van", :report), (5000, "main", :report)])
  expect snapshots.map(snapshot => (snapshot.desk, Int(snapshot.at)))
    == [("van", 1), ("main", 5000)]
}

test "a desk saves on the hour even if it's offline" {
  (snapshots, _) = play([
    (1, "van", scan_of("a")),
    (hour + 1, "main", :change(:offline)),
    (2 * hour, "main", :change(:crash)),
    (2 * hour, "main", :change(:restart)),
    (2 * hour, "main", :report),
  ])
  expect reported(snapshots) == ["a"]
}

test "a desk that's down answers nobody" {
  (snapshots, outcome) = play([
    (1, "van", scan_of("a")),
    (2, "van", :change(:crash)),
    (3, "east", scan_of("b")),
    (hour, "main", :report),
  ])
  expect reported(snapshots) == ["b"] and outcome.cut_off > 0
}

test "a random crash loses the scans that just arrived" {
  (snapshots, outcome) =
    play([(1, "van", scan_of("a")), (hour, "main", :report)], Conditions { crashes: 99 })
  expect reported(snapshots) == [""] and barcodes(outcome.merged) == "a"
}
