// Why the desks hold just what the scenario records.
part of simulation

spec fn Node.own_count(self) -> Int { @desk.records_from(@desk.name).size }

spec fn holds_only_recorded(desk: Desk, scenario: Scenario) -> Bool {
  every record: Record {
    if desk.holds(record) { scenario.has_record(record) }
  }
}

spec fn carries_only_recorded(network: Network, scenario: Scenario) -> Bool {
  every packet: Packet {
    if network.carries(packet) { has_only_recorded(packet.message, scenario) }
  }
}

spec fn has_only_recorded(message: Message, scenario: Scenario) -> Bool {
  message is not :reply(records)
    or every record in desk.values_of(records) { scenario.has_record(record) }
}

spec fn World.has_played(self, steps: [Step]) -> Bool {
  every at, node in @nodes { node.own_count() == recording_steps(steps, at).size }
}

proof fn is_next_record(steps: [Step], at: Int) {
  require 0 <= at < steps.size
  claim if steps[at].event is :record(_) {
    recording_steps(steps, steps[at].desk).get(recording_steps(steps[..at], steps[at].desk).size)
      == steps[at]
  }
}

proof fn has_all_recorded(merged: [Record], world: World) {
  require world.nodes.size > 0, world.has_played(world.scenario.steps), are_distinct(merged)
  require every node in world.nodes {
    every record: Record { merged.has(record) == node.desk.holds(record) }
  }

  claim are_recorded(merged, world.scenario) and has_every_record(merged, world.scenario)

  prove every at, name in world.scenario.desks {
    every number in 1..=recording_steps(world.scenario.steps, at).size {
      any record in merged { record.desk == name and record.number == number }
    }
  } by {
    world.nodes[at].desk.holds_its_own(number)
  }
}
