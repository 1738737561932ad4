import ./scans { Bounds }
import ./scenario { Event }

const hour = 60
const desk_names: List<Text> = ["main", "east", "van"]

fn scan_of(barcode: Str) -> Event { :scan(barcode, :checkin, Bounds { earliest: 0, latest: 0 }) }

fn play(steps: [(Minute, Str, Event)], conditions: Conditions = Conditions {}) -> Outcome {
  var script = Scenario.new(desk_names)
  for (at, desk_name, event) in steps { script.add(at, desk_name, event) }
  run(script, conditions)
}

fn barcodes(scans: [Scan]) -> Text { scans.map(scan => scan.barcode).sorted().join(" ") }

fn reported(outcome: Outcome) -> List<Text> {
  outcome.snapshots.map(snapshot => barcodes(snapshot.scans))
}

test "scans spread on the hour, but not to or from an offline desk" {
  outcome = play([
    (0, "van", :change(:offline)),
    (1, "van", scan_of("a")),
    (1, "east", scan_of("b")),
    (hour - 1, "main", :report),
    (hour, "main", :report),
    (hour, "van", :report),
    (hour, "van", :change(:online)),
    (2 * hour, "main", :report),
  ])
  expect reported(outcome) == ["", "b", "a", "a b"]
}

test "a crash loses what arrived since the last hour, and it's fetched again" {
  outcome = play([
    (1, "van", scan_of("a")),
    (hour + 1, "main", scan_of("own")),
    (hour + 1, "main", :change(:crash)),
    (5 * hour, "main", :change(:restart)),
    (5 * hour, "main", :report),
    (6 * hour, "main", :report),
    (7 * hour, "main", :change(:crash)),
    (7 * hour, "main", :change(:restart)),
    (7 * hour, "main", :report),
  ])
  expect reported(outcome) == ["own", "a own", "a own"] and outcome.crashes == 2
}

test "a desk that's still offline and down at the end has its scans merged" {
  outcome =
    play([(0, "van", :change(:offline)), (1, "van", scan_of("a")), (2, "van", :change(:crash))])
  expect barcodes(outcome.merged) == "a"
}

test "an outage of thousands of years takes no time" {
  outcome = play([
    (0, "van", :change(:offline)),
    (1, "van", scan_of("a")),
    (5_000_000_000, "main", :report),
  ])
  expect reported(outcome) == [""] and barcodes(outcome.merged) == "a"
}

test "the desks agree in the end, under the worst conditions" {
  worst = Conditions { faults: Faults { loss: 99, repeats: 99, max_delay: 65_535 }, crashes: 99 }
  set_time_limit(120s)
  expect barcodes(play([(0, "van", scan_of("a")), (0, "main", scan_of("b"))], worst).merged)
    == "a b"
}

type Place = Int where 0 <= it <= 2
type Rate = Int where 0 <= it <= 70
type Deed = scan | toggle_link | toggle_power
data Move { place: Place, deed: Deed, pause: u8 }
data Weather { seed: Int, loss: Rate, repeats: Rate, max_delay: u8, crashes: Rate }

test "every scan is merged exactly once, whatever fails" (moves: List<Move>, weather: Weather) {
  var steps = List<(Minute, Str, Event)>(), recorded = List<Text>(), now = 0
  var is_online = [true; 3], is_running = [true; 3]
  for at, move in moves {
    now += move.pause
    name = desk_names[move.place][..]
    match move.deed {
      :scan => if is_running[move.place] {
        steps.push((now, name, scan_of("copy{at}")))
        recorded.push("copy{at}")
      }
      :toggle_link => {
        steps.push((now, name, :change(if is_online[move.place] { :offline } else { :online })))
        is_online[move.place] = not is_online[move.place]
      }
      :toggle_power => {
        steps.push((now, name, :change(if is_running[move.place] { :crash } else { :restart })))
        is_running[move.place] = not is_running[move.place]
      }
    }
  }

  faults = Faults { loss: weather.loss, repeats: weather.repeats, max_delay: weather.max_delay }
  outcome = play(steps, Conditions { seed: weather.seed, faults, crashes: weather.crashes })
  expect barcodes(outcome.merged) == recorded.sorted().join(" ")
}
