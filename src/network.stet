// A simulated network that loses, repeats, delays and reorders messages. A seed repeats a run.
import random
import ./desk { Message }

// At 100, nothing would ever get through. That's an outage, which a scenario can end.
pub type Percent = Int where 0 <= it <= 99, "must be from 0 to 99"

pub data Faults { loss: Percent = 0, repeats: Percent = 0, max_delay: u16 = 0 }

// `from` and `to` are positions in the list of desks. All times here are in minutes.
pub data Packet { from: Size, to: Size, message: Message }

data InFlight { arrives: Int, packet: Packet }

pub data Tally { sent: Int = 0, lost: Int = 0, repeated: Int = 0 }

pub type Network {
  faults: Faults,
  rng: random.Rng,
  in_flight: Heap<InFlight>,
  pub readonly tally: Tally,
}

pub fn Network.new(faults: Faults, take rng: random.Rng) -> Network {
  claim every packet: Packet { not result.carries(packet) }

  Network { faults, rng, in_flight: Heap(), tally: Tally {} }
}

pub spec fn Network.carries(self, packet: Packet) -> Bool {
  any item in @in_flight.items() { identical(item.packet, packet) }
}

pub fn Network.send(edit self, take packet: Packet, now: Int) {
  // It may lose or repeat a packet, but never alters one or makes one up.
  claim every other: Packet {
    if @carries(other) { (old self).carries(other) or identical(other, old packet) }
  }

  @tally.sent += 1
  if @rng.below(100) < @faults.loss {
    @tally.lost += 1
    return
  }

  if @rng.below(100) < @faults.repeats {
    @tally.repeated += 1
    @carry(packet, now)
  }

  @carry(packet, now)
}

fn Network.carry(edit self, take packet: Packet, now: Int) {
  arrives = now + @rng.below(Int(@faults.max_delay) + 1)
  @in_flight.push(InFlight { arrives, packet }, arrives_sooner)
}

fn arrives_sooner(a: InFlight, b: InFlight) -> Bool { a.arrives < b.arrives }

// Removes the next packet to arrive, if it does by the deadline, and returns it with its time.
pub fn Network.next_by(edit self, deadline: Int) -> (Int, Packet)? {
  claim if result is some((_, arrived)) { (old self).carries(arrived) }
  claim every other: Packet {
    if @carries(other) { (old self).carries(other) }
  }

  if (try @in_flight.peek()).arrives > deadline { return none }
  InFlight { arrives, packet } = try @in_flight.pop(arrives_sooner)
  (arrives, packet)
}
