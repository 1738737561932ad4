import ./scans { Bounds }

fn scan_between(earliest: Minute, latest: Minute) -> Event {
  :record(:scan("dune", :checkin, Bounds { earliest, latest }))
}

test "desks need different names" {
  expect Scenario.new([]) fails :no_desks
  expect Scenario.new(["van", "main", "van"]) fails :repeated_desk
}

test "a desk's name may have a #, but not at its start" {
  expect Scenario.new(["a#1", "van#"]) succeeds
  expect Scenario.new(["main", each("#", "#1"), "main"]) fails :comment_as_desk
}

test "steps name a desk, and go forward in time" {
  var scenario = Scenario.new(["main", "van"])
  scenario.add(5, "van", :report)
  scenario.add(5, "main", scan_between(1, 2))
  expect scenario.add(5, "east", :report) fails :unknown_desk
  expect scenario.add(4, "van", :report) fails :time_goes_back
  expect scenario.add(5, "van", scan_between(6, 7)) fails :scan_from_future
  expect scenario.steps.map(step => step.desk) == [1, 0] and scenario.end == 5
}

test "a crashed desk does nothing until it restarts" {
  event = each(scan_between(0, 0), Event.report, Event.change(:crash))
  var scenario = Scenario.new(["van"])
  expect scenario.add(1, "van", :change(:restart)) fails :desk_is_up
  scenario.add(1, "van", :change(:crash))
  expect scenario.add(1, "van", event) fails :desk_is_down
  scenario.add(1, "van", :change(:restart))
  expect scenario.add(1, "van", event) succeeds
}
