import ./samples { cancellation, id, request, slot }

fn made(stamp: Int, desk: Str) -> Request { request(id(stamp, desk), [slot("hall", 9, 10)]) }

fn log_of(role: Role, tentative: [Request]) -> Log {
  var log = Log.new(role)
  for next in tentative { log.learn(News { tentative: [next] }) }
  log
}

fn Log.hear_from(edit self, other: Log) { @learn(other.news_for(@summary())) }

test "desks sort by stamp and then by desk, and the office keeps the order of arrival" {
  arrivals = [made(2, "north"), made(1, "south"), made(1, "north"), made(1, "south")]
  expect log_of(:desk, arrivals).tentative == [made(1, "north"), made(1, "south"), made(2, "north")]
  expect log_of(:office, arrivals).confirmed
    == [made(2, "north"), made(1, "south"), made(1, "north")]
}

test "the office confirms requests that arrive together in the common order, and each once" {
  var office = log_of(:office, [made(3, "north")])
  office.learn(News {
    tentative: [made(2, "north"), made(1, "south"), made(3, "north"), made(1, "north")],
  })

  expect office.confirmed
    == [made(3, "north"), made(1, "north"), made(1, "south"), made(2, "north")]
}

test "a confirmed request goes ahead of an older tentative one" {
  var desk = log_of(:desk, [made(1, "north"), made(2, "north")])
  desk.hear_from(log_of(:office, [made(2, "north")]))
  expect desk.confirmed == [made(2, "north")] and desk.tentative == [made(1, "north")]
  expect desk.next_id("east") == id(3, "east")
}

test "a cancellation is ordered, passed on and confirmed like any other request" {
  sitting = made(1, "south")
  var desk = log_of(:desk, [made(2, "south"), sitting]), office = Log.new(:office)
  dropped = cancellation(desk.next_id("north"), sitting)
  desk.learn(News { tentative: [dropped] })
  expect desk.next_id("east") == id(4, "east")

  office.hear_from(desk)
  desk.hear_from(office)
  expect desk.confirmed == [sitting, made(2, "south"), dropped] and desk.tentative == []
}

test "only what the other node lacks is sent" {
  var desk = log_of(:desk, [made(1, "north"), made(2, "north"), made(3, "north")])
  desk.hear_from(log_of(:office, [made(1, "north")]))
  expect desk.news_for(log_of(:desk, [made(2, "north")]).summary())
    == News { confirmed: [made(1, "north")], tentative: [made(3, "north")] }
  expect desk.news_for(desk.summary()) == News { from: 1 }
}

test "confirmations that repeat are skipped, and those that leave a gap aren't used" {
  (a, b, c) = (made(1, "north"), made(2, "north"), made(3, "north"))
  var desk = Log.new(:desk)
  desk.learn(News { from: 1, confirmed: [b] })
  expect desk.confirmed == []
  desk.learn(News { confirmed: [a, b] })
  desk.learn(News { confirmed: [a], tentative: [b] })
  desk.learn(News { from: 1, confirmed: [b, c] })
  expect desk.confirmed == [a, b, c] and desk.tentative == []
}

type Stamp = Int where 1 <= it <= 4

test "desks that hear the same requests agree, in whatever order they came" (stamps: List<Stamp>) {
  arrivals = stamps.map(stamp => made(stamp, "north"))
  expect log_of(:desk, arrivals).tentative == log_of(:desk, arrivals.reversed()).tentative
}
