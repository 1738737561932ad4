// Why the desks hold just the scans that the scenario records.
part of simulation

spec fn Node.own_count(self) -> Int { @desk.scans_from(@desk.name).size }

spec fn holds_only_recorded(desk: Desk, scenario: Scenario) -> Bool {
  every scan: Scan {
    if desk.holds(scan) { scenario.records(scan) }
  }
}

spec fn carries_only_recorded(network: Network, scenario: Scenario) -> Bool {
  every packet: Packet {
    if network.carries(packet) { has_only_recorded(packet.message, scenario) }
  }
}

spec fn has_only_recorded(message: Message, scenario: Scenario) -> Bool {
  message is not :reply(scans) or every scan in desk.values_of(scans) { scenario.records(scan) }
}

spec fn World.has_played(self, steps: [Step]) -> Bool {
  every at, node in @nodes { node.own_count() == scanning_steps(steps, at).size }
}

proof fn is_next_scan(steps: [Step], at: Int) {
  require 0 <= at < steps.size
  claim if steps[at].event is :scan(_, _, _) {
    scanning_steps(steps, steps[at].desk).get(scanning_steps(steps[..at], steps[at].desk).size)
      == steps[at]
  }
}

proof fn has_the_recorded_scans(merged: [Scan], world: World) {
  require world.nodes.size > 0, world.has_played(world.scenario.steps), are_distinct(merged)
  require every node in world.nodes {
    every scan: Scan { merged.has(scan) == node.desk.holds(scan) }
  }

  claim are_recorded(merged, world.scenario) and has_every_scan(merged, world.scenario)

  prove every at, name in world.scenario.desks {
    every number in 1..=scanning_steps(world.scenario.steps, at).size {
      any scan in merged { scan.desk == name and scan.number == number }
    }
  } by {
    world.nodes[at].desk.holds_its_own(number)
  }
}
