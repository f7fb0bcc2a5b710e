import ./samples { slot }

const north = 1
const south = 2

fn two_desks() -> Network { Network.new(["north", "south"], 1) }

fn Network.wait(edit self, ticks: Int) {
  for _ in 0..ticks { @tick() }
}

// The number of confirmed and tentative requests at a node.
fn Network.counts(self, at: Size) -> (Int, Int) {
  node = @machines[at].node() else panic("the node is down")
  (node.log.confirmed.size, node.log.tentative.size)
}

test "a desk that never meets the office gets its confirmation through another" {
  var network = two_desks()
  network.book(south, "yoga", [slot("hall", 9, 10)], none)
  for (a, b) in [(north, south), (north, office), (north, south)] {
    expect network.counts(south) == (0, 1)
    network.link(a, b)
    network.wait(6)
    network.cut(b, a)
  }

  expect network.counts(south) == (1, 0)
}

test "nothing crosses a link that's cut or loses everything" (is_cut: Bool) {
  var network = two_desks()
  network.book(south, "yoga", [slot("hall", 9, 10)], none)
  network.link(north, south)
  network.wait(2)
  if is_cut { network.cut(north, south) } else { network.faults.loss = 100 }
  network.wait(20)
  expect network.counts(north) == (0, 0)
}

test "requests get through bad links in the end, without healing" (seed: u8) {
  var network = two_desks()
  network.rng = random.new(seed)
  for at in [north, south] {
    network.book(at, "sitting {at}", [slot("hall", 9, 10)], none)
    network.link(at - 1, at)
  }

  network.faults = Faults { loss: 50, duplicate: 30, delay: 4, crash: 20 }
  network.wait(400)
  expect network.is_settled() and network.counts(south) == (2, 0)
}

test "a teacher is told why a booking is refused" {
  var network = two_desks()
  network.book(south, "sitting", [slot("hall", 9, 10)], none)
  network.crash(south, 5)
  _ = network.take_events()
  network.book(south, "yoga", [slot("hall", 9, 10)], none)
  network.book(north, "talk", [slot("hall", 10, 11)], "sitting")
  network.book(north, "tea", [slot("hall", 10, 11)], "yoga")
  expect network.take_events().map(event => event.what) == [
    :refused("yoga", :desk_is_down),
    :refused("talk", :unknown_booking),
    :refused("tea", :unknown_booking),
  ]
}

test "a teacher is told why a cancellation is refused" {
  var network = two_desks()
  network.book(south, "sitting", [slot("hall", 9, 10)], none)
  network.crash(south, 5)
  network.book(south, "yoga", [slot("hall", 9, 10)], none)
  _ = network.take_events()
  network.cancel(south, "sitting")
  network.cancel(north, "sitting")
  network.cancel(north, "yoga")
  expect network.take_events().map(event => event.what) == [
    :refused_to_cancel("sitting", :desk_is_down),
    :refused_to_cancel("sitting", :unknown_booking),
    :refused_to_cancel("yoga", :unknown_booking),
  ]
}

test "a cancellation that meets a crash is either refused or kept" (seed: u8) {
  var network = Network.new(["north", "south"], seed)
  network.book(south, "sitting", [slot("hall", 9, 10)], none)
  network.faults.crash = 100
  network.cancel(south, "sitting")
  is_refused = network.take_events()
    .any(event => event.what == :refused_to_cancel("sitting", :crashed_before_saving))
  network.heal()
  expect network.counts(north) == (if is_refused { 1 } else { 2 }, 0)
}

test "a teacher is told why a retry is refused" {
  var network = two_desks()
  (nine, ten) = ([slot("hall", 9, 10)], [slot("hall", 10, 11)])
  network.book(south, "sitting", nine, none)
  network.book(south, "talk", ten, "sitting")
  network.crash(office, 5)
  _ = network.take_events()
  network.retry(office, "sitting", nine, none)
  network.retry(south, "sitting", nine, none)
  network.retry(north, "talk", ten, "sitting")
  network.retry(north, "sitting", nine, none)
  expect network.take_events().map(event => event.what) == [
    :refused_retry("sitting", :desk_is_down),
    :refused_retry("sitting", :already_here),
    :refused_retry("talk", :unknown_booking),
    :refused_retry("sitting", :accepted_elsewhere),
  ]

  expect network.counts(north) == (0, 0) and network.counts(south) == (0, 2)
}

test "a booking that meets a crash, and is retried at another desk, is kept just once" {
  var network = Network.new(["north", "south"], each(0..16))
  nine = [slot("hall", 9, 10)]
  network.faults.crash = 100
  network.book(south, "sitting", nine, none)
  was_refused =
    network.take_events().any(event => event.what == :refused("sitting", :crashed_before_saving))

  network.faults.crash = 0
  network.retry(north, "sitting", nine, none)
  [answer] = network.take_events() else panic("a retry gets one answer")
  if was_refused {
    expect answer.what is :notice(:accepted(_))
  } else {
    expect answer.what == :refused_retry("sitting", :accepted_elsewhere)
  }

  network.heal()
  expect network.counts(office) == (1, 0)
}
