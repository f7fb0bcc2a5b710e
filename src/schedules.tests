import ./model
import ./samples { SmallWish, id, request, slot }

fn slots_of(order: [Request]) -> List<Slot?> {
  var schedule = Schedule {}
  for next in order { schedule.add(next) }
  schedule.entries.map(entry => entry.slot())
}

test "a request falls back in order, and is unplaced when nothing is left" {
  choices = [slot("hall", 9, 10), slot("hut", 9, 10)]
  expect slots_of([request(id(1), choices), request(id(2), choices), request(id(3), choices)])
    == [slot("hall", 9, 10), slot("hut", 9, 10), none]
}

test "bookings may touch, but not overlap by a minute" {
  sitting = request(id(1), [slot("hall", 9, 10)])
  next = slot("hall", 10, 11)
  early = Slot { ..next, start: next.start - 1m }
  expect slots_of([sitting, request(id(2), [early, next])])[1] == next
}

test "a talk follows its sitting, wherever that lands" {
  sitting = request(id(2), [slot("hall", 9, 10), slot("hall", 14, 15)])
  talk = request(id(3), [slot("hut", 10, 11), slot("hut", 15, 16)], after: id(2))
  expect slots_of([sitting, talk])[1] == slot("hut", 10, 11)
  expect slots_of([request(id(1), [slot("hall", 9, 10)]), sitting, talk])[2] == slot("hut", 15, 16)
  expect slots_of([request(id(1), [slot("hall", 0, 24)]), sitting, talk])[2] is none
  expect slots_of([talk, sitting])[0] is none
}

test "matches the model, with roll-backs" (steps: List<(SmallWish, u8?)>) {
  var schedule = Schedule {}, order = List<Request>()
  for stamp, (small, keep) in steps {
    if keep is some(count) and count <= order.size {
      _ = schedule.roll_back(count)
      order.truncate(count)
    }

    next = Request { id: id(stamp), action: :book(small.wish("any", order), none) }
    schedule.add(next)
    order.push(next)
    expect schedule.entries.map(entry => entry.slot()) == model.slots_for(order)
  }
}
