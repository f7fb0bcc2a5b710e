import ./samples { id, request, slot }

fn wants_hall(desk: Str) -> News {
  News { tentative: [request(id(1, desk), [slot("hall", 9, 10)])] }
}

test "a crash keeps the bookings, and the restart repeats no notice" {
  var machine = Machine.new("south", :desk)
  machine.save(wants_hall("south"))
  expect machine.take_notices() is [:accepted(_)]

  machine.crash(2)
  expect machine.node() is none
  expect not machine.count_down()
  expect machine.count_down()
  expect machine.restart() == []
  expect machine.node()?.schedule.entries.size == 1
}

test "a teacher who is displaced just before a crash is told after it" {
  var machine = Machine.new("south", :desk)
  machine.save(wants_hall("south"))
  _ = machine.take_notices()
  machine.save(wants_hall("north"))
  machine.crash(1)
  expect machine.restart() is [:changed(_, _)]
}

test "a request that's saved just before a crash stands, and is announced once, after it" {
  var machine = Machine.new("south", :desk)
  machine.save(wants_hall("south"))
  machine.crash(1)
  expect machine.take_notices() == []
  expect machine.restart() is [:accepted(_)]
  expect machine.node()?.log.tentative == wants_hall("south").tentative

  machine.crash(1)
  expect machine.restart() == []
}

type Fate = no_crash | crash_before_telling | crash_after_telling

test "a machine that keeps crashing shows and says what one that never crashes does" (
  fates: List<Fate>,
) {
  var steady = Machine.new("south", :desk), shaky = Machine.new("south", :desk)
  for number, fate in fates {
    // Each request goes ahead of all the others, and takes the hall.
    news = News { tentative: [request(id(fates.size - number, "south"), [slot("hall", 9, 10)])] }
    steady.save(news)
    shaky.save(news)
    var told = List<Notice>()
    if fate is not :crash_before_telling { told = shaky.take_notices() }
    if fate is not :no_crash {
      shaky.crash(1)
      told.append(shaky.restart())
    }

    expect told == steady.take_notices()
    expect shaky.node()?.schedule.entries == steady.node()?.schedule.entries
  }
}
