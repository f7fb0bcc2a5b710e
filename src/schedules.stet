// Runs requests in a given order, giving each the first of its choices that fits.
import ./entries { Entry, Grant, Turn }
import ./placing { is_first_fit }
import ./requests { Request, RequestId, Slot, Wish }

pub type Schedule { pub readonly entries: List<Entry> = [] }
  claim every at, entry in @entries { entry.position == at }
  // Each request has its first choice that fits after the bookings before it, or none if none does.
  claim every at, entry in @entries {
    match entry.request.action {
      :book(wish, _) => is_first_fit(@entries[..at], Turn { step: at, row: at }, wish, entry.slot())
      :cancel(_, _) => entry.slot() is none
    }
  }
  // No room is ever held by two bookings at once.
  claim every later in 0..@entries.size {
    every earlier in 0..later {
      every now: Moment { not share_a_room(@entries[earlier], @entries[later], now) }
    }
  }
  // A booking that depends on another has a place only if that one does, and is over by then.
  claim every entry in @entries {
    if entry.slot() is some(slot) and entry.request.prerequisite() is some(id) {
      any other in @entries { ends_by(other, id, slot.start) }
    }
  }

pub spec fn share_a_room(a: Entry, b: Entry, now: Moment) -> Bool {
  a.slot() is some(x)
    and b.slot() is some(y)
    and x.room == y.room
    and x.start <= now < x.end
    and y.start <= now < y.end
}

pub spec fn ends_by(entry: Entry, id: RequestId, start: Moment) -> Bool {
  entry.request.id == id and entry.slot() is some(slot) and slot.end <= start
}

pub fn Schedule.new() -> Schedule { Schedule {} }

// The turn that a booking would have if it came next.
pub fn Schedule.next_turn(self) -> Turn { Turn { step: @entries.size, row: @entries.size } }

// Returns the slot that this wish would get if it came next.
pub fn Schedule.first_fit(self, wish: Wish) -> Slot? {
  claim is_first_fit(@entries, @next_turn(), wish, result)

  placing.first_fit(@entries, @next_turn(), wish)
}

fn Schedule.add(edit self, take request: Request) {
  claim @entries.size == (old @entries).size + 1
  claim (old @entries).is_prefix_of(@entries)
  claim @entries[@entries.size - 1].request == old request

  step = @entries.size
  var grant: Grant? = none
  if request.action is :book(wish, _) and @first_fit(wish) is some(slot) {
    grant = Grant { slot, step }
  }

  @entries.push(Entry { request, position: step, grant })
}

// Takes back every booking but the first `count`, and returns those that it took back.
fn Schedule.roll_back(edit self, count: Size) -> List<Entry> {
  require count <= @entries.size
  claim @entries == (old @entries)[..count]
  claim result == (old @entries)[count..]

  @entries.split_off(count)
}

// Makes `order` the requests from position `from` on. It only reruns them from the first one that
// differs, and returns the bookings that it took back to do that.
pub fn Schedule.rerun(edit self, from: Size, order: [Request]) -> List<Entry> {
  require from <= @entries.size
  claim @entries.size == from + order.size
  claim every at in 0..from { @entries[at] == (old @entries)[at] }
  claim every at in from..@entries.size { @entries[at].request == order[at - from] }

  var kept = 0
  while kept < order.size and @entries.get(from + kept)?.request == order[kept] { kept += 1 }

  undone = @roll_back(from + kept)
  for request in order[kept..] { @add(request) }
  undone
}
