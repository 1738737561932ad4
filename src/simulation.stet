// Plays a scenario on simulated desks. On every hour, each desk saves what it has received and asks
// all the others for what it lacks.
import random
import ./calendar { Minute, minutes_per_hour }
import ./desk { Desk, Message }
import ./network { Faults, Network, Packet, Percent, Tally }
import ./records { Record, are_distinct }
import ./scenario { Scenario, Step, recording_steps }

part proofs/simulation

pub data Conditions {
  seed: Int = 1,
  faults: Faults = Faults {},
  // How often a desk crashes and restarts just after it receives new records.
  crashes: Percent = 0,
}

// The records that a desk had when it was asked for a report.
pub type Snapshot {
  pub readonly desk: Text,
  pub readonly at: Minute,
  pub readonly records: List<Record>,
}
  claim are_distinct(@records)

pub data Outcome {
  merged: List<Record>,  // What every desk has in the end.
  traffic: Tally,
  cut_off: Int,  // Messages that came to a desk while it was offline or down.
  crashes: Int,
}

// Calls `on_report` at each report, and keeps none, since each has all of a desk's records. After
// the last step, every desk restarts and comes online, and they swap until they agree.
pub fn run<E>(
  scenario: Scenario,
  conditions: Conditions,
  on_report: fn(Snapshot) fails E,
) -> Outcome {
  // No record is made up, altered, counted twice or lost, whatever the conditions.
  claim if succeeds {
    are_recorded(result.merged, scenario) and has_every_record(result.merged, scenario)
  }

  claim before hand_over(snapshot, _) { are_recorded(snapshot.records, scenario) }

  var world = World {
    scenario: proof_only(scenario),
    nodes: scenario.desks.map(name => Node { desk: Desk.new(name) }),
    network: Network.new(conditions.faults, random.stream(conditions.seed, 0)),
    crash_rate: conditions.crashes,
    rng: random.stream(conditions.seed, 1),
  }

  for at, step in scenario.steps {
    invariant identical(world.scenario, scenario) and world.has_played(scenario.steps[..at])

    world.run_until(step.at)
    proof is_next_record(scenario.steps, at)
    if world.perform(step) is some(snapshot) { hand_over(snapshot, on_report) }
  }

  world.run_until(scenario.end)
  world.swap_until_agreed()
  merged = agreed_records(world.nodes)
  proof has_all_recorded(merged, world)
  Outcome { merged, traffic: world.network.tally, cut_off: world.cut_off, crashes: world.crashes }
}

// A claim can't name a callback's calls, so they all go through this.
fn hand_over<E>(snapshot: Snapshot, on_report: fn(Snapshot) fails E) { on_report(snapshot) }

spec fn are_recorded(records: [Record], scenario: Scenario) -> Bool {
  are_distinct(records) and every record in records { scenario.has_record(record) }
}

spec fn has_every_record(records: [Record], scenario: Scenario) -> Bool {
  every desk, name in scenario.desks {
    every number in 1..=recording_steps(scenario.steps, desk).size {
      any record in records { record.desk == name and record.number == number }
    }
  }
}

fn agreed_records(nodes: [Node]) -> List<Record> {
  claim nodes.size > 0 and are_distinct(result)
  claim every node in nodes {
    every record: Record { result.has(record) == node.desk.holds(record) }
  }

  agreed = sorted_records(nodes[0].desk)
  if nodes[1..].any(node => sorted_records(node.desk) != agreed) {
    panic("desks with the same counts have the same records")
  }

  agreed
}

fn sorted_records(desk: Desk) -> List<Record> {
  claim are_distinct(result) and every record: Record { result.has(record) == desk.holds(record) }

  desk.records().sorted_by(record => (record.desk[..], record.number))
}

data Node { desk: Desk, is_online: Bool = true, is_running: Bool = true }

fn Node.is_reachable(self) -> Bool { @is_online and @is_running }

type World {
  scenario: ProofOnly<Scenario>,
  nodes: List<Node>,
  network: Network,
  crash_rate: Percent,
  rng: random.Rng,
  now: Int = 0,
  // Rounds pause while they could change nothing, so that a quiet year takes no time to simulate.
  next_round: Int? = none,
  cut_off: Int = 0,
  crashes: Int = 0,
}
  // Wherever a record is, a step of the scenario made it.
  claim every node in @nodes { holds_only_recorded(node.desk, @scenario) }
  claim carries_only_recorded(@network, @scenario)
  claim @nodes.size == @scenario.desks.size
    and every at, node in @nodes { node.desk.name == @scenario.desks[at] }
  claim every method { identical(@scenario, old @scenario) }
  // Only a step of the scenario changes how many records a desk has of its own.
  claim every method except [perform] {
    every at, node in @nodes { node.own_count() == (old @nodes)[at].own_count() }
  }

// Returns what the desk has, if the step is a report.
fn World.perform(edit self, step: Step) -> Snapshot? {
  proved require if step.event is :record(_) and @nodes.get(step.desk) is some(node) {
    recording_steps(@scenario.steps, step.desk).get(node.own_count()) == step
  }

  claim if result is some(snapshot) { are_recorded(snapshot.records, @scenario) }
  claim every at, node in @nodes {
    node.own_count()
      == (old @nodes)[at].own_count()
        + if at == step.desk and step.event is :record(_) { 1 } else { 0 }
  }

  var snapshot: Snapshot? = none
  edit node = @nodes[step.desk]
  match step.event {
    :record(deed) => node.desk.record(step.at, deed)
    :report => snapshot = Snapshot {
      desk: node.desk.name,
      at: step.at,
      records: node.desk.records(),
    }
    :change(:offline) => node.is_online = false
    :change(:online) => node.is_online = true
    :change(:restart) => node.is_running = true
    :change(:crash) => {
      node.desk.crash()
      node.is_running = false
      @crashes += 1
    }
  }

  @resume_rounds()
  snapshot
}

fn World.run_until(edit self, deadline: Int) {
  loop {
    stop = min(@next_round else deadline, deadline)
    if @network.next_by(stop) is some((at, packet)) {
      @now = at
      @deliver(packet)
      continue
    }

    @now = stop
    if @next_round != stop { return }
    @run_round()
  }
}

// Brings every desk back, and runs rounds until they all have the same records.
fn World.swap_until_agreed(edit self) {
  for edit node in @nodes {
    node.is_online = true
    node.is_running = true
  }

  @resume_rounds()
  while @next_round is some(at) { @run_until(at) }
}

fn World.resume_rounds(edit self) {
  if @next_round is none { @next_round = (@now + 1).round_up(minutes_per_hour) }
}

fn World.run_round(edit self) {
  @next_round = none
  for edit node in @nodes {
    if node.is_running { node.desk.save() }
  }

  var askers = List<(Size, Map<Text, Size>)>()
  for from, node in @nodes {
    if node.is_reachable() { askers.push((from, node.desk.counts())) }
  }

  if askers.all(((_, counts)) => counts == askers[0].1) { return }

  for (from, counts) in take askers {
    message = Message.request(Frozen.of(counts))
    for to in 0..@nodes.size {
      if to != from { @network.send(Packet { from, to, message }, @now) }
    }
  }

  @resume_rounds()
}

fn World.deliver(edit self, packet: Packet) {
  proved require has_only_recorded(packet.message, @scenario)

  edit node = @nodes[packet.to]
  if not node.is_reachable() {
    @cut_off += 1
    return
  }

  match node.desk.receive(packet.message) {
    :nothing => {}
    :answer(message) => @network.send(Packet { from: packet.to, to: packet.from, message }, @now)
    // Only news leaves a desk with records to lose in a crash, and to save or pass on in a round.
    :news => {
      if @rng.below(100) < @crash_rate {
        node.desk.crash()
        @crashes += 1
      }

      @resume_rounds()
    }
  }
}
