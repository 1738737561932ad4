// Plays a scenario on simulated desks. On every hour, each desk saves what it has received and asks
// all the others for what it lacks.
import random
import ./calendar { Minute, minutes_per_hour }
import ./desk { Desk, Message }
import ./network { Faults, Network, Packet, Percent, Tally }
import ./scans { Scan }
import ./scenario { Scenario, Step }

pub data Conditions {
  seed: Int = 1,
  faults: Faults = Faults {},
  crashes: Percent = 0,  // How often a desk crashes and restarts just after it receives new scans.
}

// The scans that a desk had when it was asked for a report.
pub data Snapshot { desk: Text, at: Minute, scans: List<Scan> }

pub data Outcome {
  snapshots: List<Snapshot>,
  merged: List<Scan>,  // What every desk has in the end.
  traffic: Tally,
  cut_off: Int,  // Messages that came to a desk while it was offline or down.
  crashes: Int,
}

// After the last step, every desk restarts and comes online, and they swap until they agree.
pub fn run(scenario: Scenario, conditions: Conditions) -> Outcome {
  var world = World {
    nodes: scenario.desks.map(name => Node { desk: Desk.new(name) }),
    network: Network.new(conditions.faults, random.stream(conditions.seed, 0)),
    crash_rate: conditions.crashes,
    rng: random.stream(conditions.seed, 1),
  }

  for step in scenario.steps {
    world.run_until(step.at)
    world.perform(step)
  }

  world.run_until(scenario.end)
  world.settle()
  Outcome {
    snapshots: world.snapshots,
    merged: agreed_scans(world.nodes),
    traffic: world.network.tally,
    cut_off: world.cut_off,
    crashes: world.crashes,
  }
}

fn agreed_scans(nodes: [Node]) -> List<Scan> {
  held = nodes.map(node => node.desk.scans().sorted_by(scan => (scan.desk[..], scan.number)))
  if held.any(scans => scans != held[0]) { panic("desks with the same counts have the same scans") }
  held[0]
}

data Node { desk: Desk, is_online: Bool = true, is_running: Bool = true }

fn Node.is_reachable(self) -> Bool { @is_online and @is_running }

type World {
  nodes: List<Node>,
  network: Network,
  crash_rate: Percent,
  rng: random.Rng,
  now: Int = 0,
  // Rounds pause while they could change nothing, so that a quiet year takes no time to simulate.
  next_round: Int? = none,
  snapshots: List<Snapshot> = [],
  cut_off: Int = 0,
  crashes: Int = 0,
}

fn World.perform(edit self, step: Step) {
  edit node = @nodes[step.desk]
  match step.event {
    :scan(barcode, action, bounds) => node.desk.record(barcode, action, bounds)
    :report =>
      @snapshots.push(Snapshot { desk: node.desk.name, at: step.at, scans: node.desk.scans() })
    :change(:offline) => node.is_online = false
    :change(:online) => node.is_online = true
    :change(:restart) => node.is_running = true
    :change(:crash) => {
      node.desk.crash()
      node.is_running = false
      @crashes += 1
    }
  }

  @resume_rounds()
}

fn World.run_until(edit self, deadline: Int) {
  loop {
    stop = min(@next_round else deadline, deadline)
    if @network.next_by(stop) is some((at, packet)) {
      @now = at
      @deliver(packet)
      continue
    }

    @now = stop
    if @next_round != stop { return }
    @run_round()
  }
}

fn World.settle(edit self) {
  for edit node in @nodes {
    node.is_online = true
    node.is_running = true
  }

  @resume_rounds()
  while @next_round is some(at) { @run_until(at) }
}

fn World.resume_rounds(edit self) {
  if @next_round is none { @next_round = (@now + 1).round_up(minutes_per_hour) }
}

fn World.run_round(edit self) {
  @next_round = none
  for edit node in @nodes {
    if node.is_running { node.desk.save() }
  }

  counts = @nodes.filter_map(node => if node.is_reachable() { node.desk.counts() } else { none })
  if counts.all(some_counts => some_counts == counts[0]) { return }

  for from, node in @nodes {
    if not node.is_reachable() { continue }
    message = Message.request(node.desk.counts())
    for to in 0..@nodes.size {
      if to != from { @network.send(Packet { from, to, message }, @now) }
    }
  }

  @resume_rounds()
}

fn World.deliver(edit self, packet: Packet) {
  edit node = @nodes[packet.to]
  if not node.is_reachable() {
    @cut_off += 1
    return
  }

  counts_before = node.desk.counts()
  if node.desk.receive(packet.message) is some(message) {
    @network.send(Packet { from: packet.to, to: packet.from, message }, @now)
  }

  if node.desk.counts() == counts_before { return }
  if @rng.below(100) < @crash_rate {
    node.desk.crash()
    @crashes += 1
  }

  @resume_rounds()
}
