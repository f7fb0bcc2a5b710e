import ./errands { Booking }
import ./samples { slot }

const north = 1
const south = 2

const sitting = Booking { title: "sitting", choices: [slot("hall", 9, 10)] }
const yoga = Booking { title: "yoga", choices: [slot("hall", 9, 10)] }
const talk = Booking { title: "talk", choices: [slot("hall", 10, 11)], after: "sitting" }
const tea = Booking { title: "tea", choices: [slot("hall", 10, 11)], after: "yoga" }

fn two_desks() -> Network { Network.new(["north", "south"], 1) }

fn Network.wait(edit self, ticks: Int) {
  for _ in 0..ticks { @tick() }
}

// The number of confirmed and tentative requests at a node.
fn Network.counts(self, at: Size) -> (Int, Int) {
  node = @machines[at].node() else panic("the node is down")
  (node.log.confirmed.size, node.log.tentative.size)
}

test "a desk that never meets the office gets its confirmation through another" {
  var network = two_desks()
  network.serve(south, :book(yoga))
  for (a, b) in [(north, south), (north, office), (north, south)] {
    expect network.counts(south) == (0, 1)
    network.link(a, b)
    network.wait(6)
    network.cut(b, a)
  }

  expect network.counts(south) == (1, 0)
}

test "nothing crosses a link that's cut or loses everything" (is_cut: Bool) {
  var network = two_desks()
  network.serve(south, :book(yoga))
  network.link(north, south)
  network.wait(2)
  if is_cut { network.cut(north, south) } else { network.faults.loss = 100 }
  network.wait(20)
  expect network.counts(north) == (0, 0)
}

test "requests get through bad links in the end, without healing" (seed: u8) {
  var network = two_desks()
  network.rng = random.new(seed)
  for at in [north, south] {
    network.serve(at, :book(Booking { ..sitting, title: "sitting {at}" }))
    network.link(at - 1, at)
  }

  network.faults = Faults { loss: 50, duplicate: 30, delay: 4, crash: 20 }
  network.wait(400)
  expect network.is_settled() and network.counts(south) == (2, 0)
}

test "a teacher is told why a booking is refused" {
  var network = two_desks()
  network.serve(south, :book(sitting))
  network.crash(south, 5)
  _ = network.take_events()
  network.serve(south, :book(yoga))
  network.serve(north, :book(talk))
  network.serve(north, :book(tea))
  expect network.take_events().map(event => event.what) == [
    :refused(:book(yoga), :desk_is_down),
    :refused(:book(talk), :unknown_to_follow),
    :refused(:book(tea), :unknown_to_follow),
  ]
}

test "a teacher is told why a cancellation is refused" {
  var network = two_desks()
  network.serve(south, :book(sitting))
  network.crash(south, 5)
  network.serve(south, :book(yoga))
  _ = network.take_events()
  network.serve(south, :cancel("sitting"))
  network.serve(north, :cancel("sitting"))
  network.serve(north, :cancel("yoga"))
  expect network.take_events().map(event => event.what) == [
    :refused(:cancel("sitting"), :desk_is_down),
    :refused(:cancel("sitting"), :unknown_to_cancel),
    :refused(:cancel("yoga"), :unknown_to_cancel),
  ]
}

test "a cancellation that meets a crash is either refused or kept" (seed: u8) {
  var network = Network.new(["north", "south"], seed)
  network.serve(south, :book(sitting))
  network.faults.crash = 100
  network.serve(south, :cancel("sitting"))
  is_refused = network.take_events()
    .any(event => event.what == :refused(:cancel("sitting"), :crashed_before_saving))
  network.heal()
  expect network.counts(north) == (if is_refused { 1 } else { 2 }, 0)
}

test "a teacher is told why a retry is refused" {
  var network = two_desks()
  network.serve(south, :book(sitting))
  network.serve(south, :book(talk))
  network.crash(office, 5)
  _ = network.take_events()
  network.serve(office, :retry(sitting))
  network.serve(south, :retry(sitting))
  network.serve(north, :retry(talk))
  network.serve(north, :retry(sitting))
  expect network.take_events().map(event => event.what) == [
    :refused(:retry(sitting), :desk_is_down),
    :refused(:retry(sitting), :already_here),
    :refused(:retry(talk), :unknown_to_follow),
    :refused(:retry(sitting), :accepted_elsewhere),
  ]

  expect network.counts(north) == (0, 0) and network.counts(south) == (0, 2)
}

test "a booking that meets a crash, and is retried at another desk, is kept just once" {
  var network = Network.new(["north", "south"], each(0..16))
  network.faults.crash = 100
  network.serve(south, :book(sitting))
  was_refused = network.take_events()
    .any(event => event.what == :refused(:book(sitting), :crashed_before_saving))

  network.faults.crash = 0
  network.serve(north, :retry(sitting))
  [answer] = network.take_events() else panic("a retry gets one answer")
  if was_refused {
    expect answer.what is :notice(:accepted(_))
  } else {
    expect answer.what == :refused(:retry(sitting), :accepted_elsewhere)
  }

  network.heal()
  expect network.counts(office) == (1, 0)
}
