import random
import ./entries { Standing }
import ./model
import ./samples { SmallWish, any_wish, cancellation, id, request, slot }

fn slots_of(order: [Request]) -> List<Slot?> {
  var schedule = Schedule {}
  for next in order { schedule.add(next) }
  schedule.entries.map(entry => entry.slot())
}

fn standings_of(order: [Request]) -> List<Standing> {
  var schedule = Schedule {}
  for next in order { schedule.add(next) }
  schedule.entries.map(entry => entry.standing())
}

test "a request falls back in order, and is unplaced when nothing is left" {
  choices = [slot("hall", 9, 10), slot("hut", 9, 10)]
  expect slots_of([request(id(1), choices), request(id(2), choices), request(id(3), choices)])
    == [slot("hall", 9, 10), slot("hut", 9, 10), none]
}

test "bookings may touch, but not overlap by a minute" {
  sitting = request(id(1), [slot("hall", 9, 10)])
  next = slot("hall", 10, 11)
  early = Slot { ..next, start: next.start - 1m }
  expect slots_of([sitting, request(id(2), [early, next])])[1] == next
}

test "a talk follows its sitting, wherever that lands" {
  sitting = request(id(2), [slot("hall", 9, 10), slot("hall", 14, 15)])
  talk = request(id(3), [slot("hut", 10, 11), slot("hut", 15, 16)], after: id(2))
  expect slots_of([sitting, talk])[1] == slot("hut", 10, 11)
  expect slots_of([request(id(1), [slot("hall", 9, 10)]), sitting, talk])[2] == slot("hut", 15, 16)
  expect slots_of([request(id(1), [slot("hall", 0, 24)]), sitting, talk])[2] is none
  expect slots_of([talk, sitting])[0] is none
}

test "a cancellation frees the room, and a second one changes nothing" {
  sitting = request(id(1), [slot("hall", 9, 10)])
  yoga = request(id(3), [slot("hall", 9, 10)])
  expect standings_of([sitting, cancellation(id(2), sitting), yoga, cancellation(id(4), sitting)])
    == [:canceled, :done, :placed(slot("hall", 9, 10)), :done]
}

test "the first follower that has a place blocks a cancellation, which isn't tried again" {
  sitting = request(id(1), [slot("hall", 9, 10)])
  too_early = request(id(2), [slot("hut", 9, 10)], after: id(1))
  talk = request(id(3), [slot("hall", 10, 11)], after: id(1))
  walk = request(id(4), [slot("hall", 11, 12)], after: id(1))
  cancellations = [sitting, talk, sitting, walk].map(booking => cancellation(id(5), booking))
  standings = standings_of([sitting, too_early, talk, walk] + cancellations)
  expect standings[0] == :placed(slot("hall", 9, 10))
  expect standings[4..] == [:blocked("north3"), :done, :blocked("north4"), :done]
}

test "a freed room goes to those who wait, in order, and a booking that has a place keeps it" {
  (nine, ten) = (slot("hall", 9, 10), slot("hut", 10, 11))
  retreat = request(id(1), [slot("hall", 9, 12)])
  order = [
    retreat,
    request(id(2), [nine, slot("hut", 9, 10)]),
    request(id(3), [nine]),
    request(id(4), [ten], after: id(3)),
    request(id(5), [nine]),
    cancellation(id(6), retreat),
    request(id(7), [nine]),
  ]

  expect standings_of(order) == [
    :canceled,
    :placed(slot("hut", 9, 10)),
    :placed(nine),
    :placed(ten),
    :unplaced,
    :done,
    :unplaced,
  ]
}

// `cancel` picks one of the bookings so far, and `keep` takes back all but that many steps.
type Change = book(SmallWish) | cancel(u8) | keep(u8)

fn check_against_model(changes: [Change]) {
  var schedule = Schedule {}, order = List<Request>()
  for stamp, change in changes {
    bookings = order.filter(each => not each.is_cancellation())
    match change {
      :book(small) => {
        wish = small.wish("{stamp}", bookings)
        order.push(Request { id: id(stamp), action: Frozen.of(:book(wish, none)) })
      }
      :cancel(pick) => if bookings.size > 0 {
        order.push(cancellation(id(stamp), bookings[Int(pick) % bookings.size]))
      }
      :keep(count) => order.truncate(count)
    }

    _ = schedule.rerun(0, order)
    expect schedule.entries.map(entry => (entry.standing(), some(entry.decided_at())))
      == model.run(order).map(row => (row.standing, row.needs.max()))
  }
}

test "matches the model, with roll-backs" (changes: List<Change>) { check_against_model(changes) }

test "matches the model on crowded days, when many are waiting" (seed: u16) {
  var rng = random.new(seed), changes = List<Change>()
  for _ in 0..50 {
    changes.push(match rng.below(20) {
      0..=11 => :book(any_wish(edit rng))
      12..=18 => :cancel(u8(rng.below(256)))
      else => :keep(u8(rng.between(15, 40)))
    })
  }

  check_against_model(changes)
}
