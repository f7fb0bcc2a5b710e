import ./samples { id, request, slot }

fn wants_hall(desk: Str) -> News {
  News { tentative: [request(id(1, desk), [slot("hall", 9, 10)])] }
}

test "a crash keeps the bookings, and the restart repeats no notice" {
  var machine = Machine.new("south", :desk)
  machine.save(wants_hall("south"))
  expect machine.catch_up() is [:accepted(_)]

  machine.crash(2)
  expect machine.node() is none
  expect not machine.count_down()
  expect machine.count_down()
  expect machine.restart() == []
  expect machine.node()?.schedule.bookings.size == 1
}

test "a teacher who is displaced just before a crash is told after it" {
  var machine = Machine.new("south", :desk)
  machine.save(wants_hall("south"))
  _ = machine.catch_up()
  machine.save(wants_hall("north"))
  machine.crash(1)
  expect machine.restart() is [:moved(_, _)]
}
