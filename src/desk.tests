import ./records { scans_in }
import ./scans { Bounds }

fn Desk.scan(edit self, barcode: Str) {
  @record(0, :scan(barcode, :checkin, Bounds { earliest: 0, latest: 0 }))
}

fn Desk.barcodes(self) -> List<Text> { scans_in(@records()).map(scan => scan.barcode).sorted() }

fn Desk.request(self) -> Message { :request(Frozen.of(@counts())) }

fn desk_with(name: Str, barcodes: [Str]) -> Desk {
  var desk = Desk.new(name)
  for barcode in barcodes { desk.scan(barcode) }
  desk
}

fn reply_to(asker: Desk, edit peer: Desk) -> Message {
  :answer(reply) = peer.receive(asker.request()) else panic("the peer has news")
  reply
}

test "a desk is sent just what it lacks, and a repeat adds nothing" {
  var van = desk_with("van", ["a"]), main = Desk.new("main")
  reply = reply_to(main, edit van)
  expect main.receive(reply) is :news
  expect main.receive(reply) is :nothing
  expect main.barcodes() == ["a"]
  expect van.receive(main.request()) is :nothing

  van.scan("b")
  expect reply_to(main, edit van) == :reply([Frozen.of(van.records()[1])])
}

test "a desk passes on other desks' scans" {
  var van = desk_with("van", ["a"]), main = desk_with("main", ["b"]), east = Desk.new("east")
  _ = main.receive(reply_to(main, edit van))
  _ = east.receive(reply_to(east, edit main))
  expect east.barcodes() == ["a", "b"]
}

test "a crash loses only received scans that weren't saved" {
  var van = desk_with("van", ["a"]), main = desk_with("main", ["own"])
  _ = main.receive(reply_to(main, edit van))
  main.save()
  van.scan("b")
  _ = main.receive(reply_to(main, edit van))
  main.crash()
  expect main.barcodes() == ["a", "own"]
}

test "a reply that was asked for before a crash leaves no gap" {
  var van = desk_with("van", ["a"]), main = Desk.new("main")
  _ = main.receive(reply_to(main, edit van))
  van.scan("b")
  stale = reply_to(main, edit van)
  main.crash()
  expect main.receive(stale) is :nothing
  expect main.counts().is_empty()

  _ = main.receive(reply_to(main, edit van))
  expect main.barcodes() == ["a", "b"]
}

type Place = Int where 0 <= it <= 2

// A message that has been sent can be delivered at any later time, any number of times, to any
// desk.
type Move = scan(Place) | ask(Place, Place) | deliver(u8, Place) | save(Place) | crash(Place)

test "whatever happens, one clean swap leaves every desk with every scan once" (moves: List<Move>) {
  var desks = [Desk.new("main"), Desk.new("east"), Desk.new("van")]
  var sent = List<Message>(), recorded = List<Text>()
  for at, move in moves {
    match move {
      :scan(place) => {
        desks[place].scan("copy{at}")
        recorded.push("copy{at}")
      }
      :ask(asker, peer) => {
        request = desks[asker].request()
        if desks[peer].receive(request) is :answer(reply) { sent.push(reply) }
      }
      :deliver(choice, place) => if not sent.is_empty() {
        held = desks[place].records().size
        receipt = desks[place].receive(sent[Int(choice) % sent.size])
        expect receipt == if desks[place].records().size > held { :news } else { :nothing }
      }
      :save(place) => desks[place].save()
      :crash(place) => desks[place].crash()
    }
  }

  for asker in 0..3 {
    for peer in 0..3 {
      request = desks[asker].request()
      if desks[peer].receive(request) is :answer(reply) { _ = desks[asker].receive(reply) }
    }

    expect desks[asker].barcodes() == recorded.sorted()
  }
}
