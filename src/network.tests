// Sends 1,000 packets at minute 100, and returns each arrival's time and the packet's position.
fn arrivals(edit network: Network) -> List<(Int, Int)> {
  for from in 0..1000 {
    network.send(Packet { from, to: 0, message: :reply([]) }, 100)
  }

  expect network.next_by(99) is none

  var arrived = List<(Int, Int)>()
  while network.next_by(1000) is some((at, packet)) { arrived.push((at, packet.from)) }
  arrived
}

test "a network without faults delivers everything once, at once" {
  var network = Network.new(Faults {}, random.new(1))
  expect arrivals(edit network).sorted() == List.filled_by(1000, from => (100, Int(from)))
}

test "a faulty network loses, repeats and delays about as often as it's asked to" {
  var network = Network.new(Faults { loss: 20, repeats: 50, max_delay: 30 }, random.new(1))
  times = arrivals(edit network).map(arrival => arrival.0)
  Tally { sent, lost, repeated } = network.tally
  expect sent == 1000 and 150 < lost < 250 and 340 < repeated < 460
  expect times.size == sent - lost + repeated
  expect times.is_sorted() and times.first() == 100 and times.last() == 130
}
