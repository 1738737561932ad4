// Makes up a library's scenario, with outages, crashes, unsure clocks and returns that go
// unscanned. Each scan's bounds include its line's time, which is when it really happened.
import cli
import random
import ./calendar { Minute, minutes_per_day, minutes_per_hour }
import ./scans { Action, Bounds }
import ./scenario { Event, Scenario }

pub type Days = u16 where it >= 1, "must be at least 1"
pub type Count = u32 where it >= 1, "must be at least 1"

pub data Library {
  seed: Int = 1,           // the same seed gives the same scenario
  days: Days = 90,         // how long it lasts
  branches: u8 = 2,        // how many desks there are besides the bookmobile
  copies: Count = 8,       // how many copies there are to borrow
  cardholders: Count = 5,  // how many people borrow them
}

pub Library is cli.Cli

const start = calendar.parse_minute("2027-03-01T00:00") else panic("that's a time")
const opening = 9 * minutes_per_hour
const closing = 18 * minutes_per_hour
const days_between_visits = 14  // On average, for each copy.

data Site { name: Text, is_van: Bool, is_online: Bool = true, is_running: Bool = true }

type Town {
  library: Library,
  rng: random.Rng,
  sites: List<Site>,
  borrowers: Map<Int, Text> = Map(),  // Who really has each copy.
  scenario: Scenario,
}

pub fn scenario_for(library: Library) -> Scenario {
  var sites = List.filled_by(library.branches, at => Site { name: "branch{at + 1}", is_van: false })
  sites.push(Site { name: "van", is_van: true })
  empty = Scenario.new(sites.map(site => site.name)) catch _ { panic("the desks' names differ") }
  var town = Town { library, rng: random.new(library.seed), sites, scenario: empty }
  for day in 0..Int(library.days) {
    town.pass_day(start + day * minutes_per_day) catch e { panic("a made-up step is valid: {e}") }
  }

  town.scenario
}

fn Town.pass_day(edit self, midnight: Minute) {
  @open_desks(midnight + opening)

  var visits = List<(Minute, Int)>()
  for item in 1..=Int(@library.copies) {
    if @rng.below(days_between_visits) == 0 {
      visits.push((midnight + opening + @rng.below(closing - opening), item))
    }
  }

  for (at, item) in visits.sorted() { @visit(at, item) }
  @scenario.wait_until(midnight + closing)
}

// The bookmobile is offline for days at a time, and a branch seldom and briefly.
fn Town.open_desks(edit self, at: Minute) {
  for edit site in @sites {
    if not site.is_running { @scenario.add(at, site.name, :change(:restart)) }
    site.is_running = true

    was_online = site.is_online
    site.is_online = @rng.chance(if site.is_van { 0.2 } else { 0.97 })
    if site.is_online != was_online {
      @scenario.add(at, site.name, :change(if site.is_online { :online } else { :offline }))
    }
  }
}

fn Town.visit(edit self, at: Minute, item: Int) {
  place = @rng.below(@sites.size)
  if not @sites[place].is_running { return }

  action = @next_action(item) else return
  bounds = bounds_around(at, @sites[place], action, edit @rng)
  @scenario.add(at, @sites[place].name, Event.record(:scan("copy{item}", action, bounds)))
  if @rng.chance(0.03) {
    @sites[place].is_running = false
    @scenario.add(at, @sites[place].name, :change(:crash))
  }
}

// Returns none if the copy comes back and nobody scans it.
fn Town.next_action(edit self, item: Int) -> Action? {
  if @borrowers.get(item) is some(borrower) {
    if @rng.chance(0.25) { return :renewal(borrower) }
    _ = @borrowers.swap_remove(item)
    return if @rng.chance(0.1) { none } else { :checkin }
  }

  borrower = "reader{@rng.below(@library.cardholders) + 1}"
  @borrowers[item] = borrower
  :checkout(borrower)
}

// An offline desk's clock is unsure in both directions. A return may have waited in the book drop.
fn bounds_around(at: Minute, site: Site, action: Action, edit rng: random.Rng) -> Bounds {
  doubt = 3 * minutes_per_day
  if not site.is_online {
    return Bounds { earliest: at - rng.below(doubt), latest: at + rng.below(doubt) }
  }

  if action is :checkin and rng.chance(0.3) {
    return Bounds { earliest: at - rng.below(doubt), latest: at }
  }

  Bounds { earliest: at, latest: at }
}
