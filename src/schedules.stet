// Runs requests in a given order, giving each the first of its choices that fits.
import ./requests { Request, RequestId, Slot, Wish }

// A request and the slot that it got, which is none if it's unplaced or is a cancellation.
pub data Entry { request: Request, slot: Slot? }

// How many choices come before this slot. Being unplaced comes after them all.
pub fn rank_of(wish: Wish, slot: Slot?) -> Size {
  held = slot else return wish.choices.size
  wish.choices.find(held) else panic("a booking's slot is one of its choices")
}

// Whether the teacher listed `a` ahead of `b`. Any choice is ahead of being unplaced.
spec fn prefers(wish: Wish, a: Slot?, b: Slot?) -> Bool {
  any rank, choice in wish.choices {
    a == choice and every earlier in 0..=rank { b != wish.choices[earlier] }
  }
}

pub fn Entry.is_worse_than(self, other: Slot?) -> Bool {
  claim result == (@request.action is :book(wish, _) and prefers(wish, other, @slot))

  @request.action is :book(wish, _) and rank_of(wish, @slot) > rank_of(wish, other)
}

pub fn Entry.is_displaced(self) -> Bool {
  claim result == (@request.action is :book(wish, offer) and prefers(wish, offer, @slot))

  @request.action is :book(_, first_offer) and @is_worse_than(first_offer)
}

pub type Schedule { pub readonly entries: List<Entry> = [] }
  // Each request has its first choice that fits after the bookings before it, or none if none does.
  claim every at, entry in @entries {
    match entry.request.action {
      :book(wish, _) => is_first_fit(@entries[..at], wish, entry.slot)
      :cancel(_, _) => entry.slot is none
    }
  }
  // No room is ever held by two bookings at once.
  claim every later in 0..@entries.size {
    every earlier in 0..later {
      every now: Moment { not share_a_room(@entries[earlier], @entries[later], now) }
    }
  }
  // A booking that depends on another has a place only if that one does, and is over by then.
  claim every entry in @entries {
    if entry.slot is some(slot) and entry.request.prerequisite() is some(id) {
      any other in @entries { is_over_by(other, id, slot.start) }
    }
  }

pub spec fn share_a_room(a: Entry, b: Entry, now: Moment) -> Bool {
  a.slot is some(x)
    and b.slot is some(y)
    and x.room == y.room
    and x.start <= now < x.end
    and y.start <= now < y.end
}

pub spec fn is_over_by(entry: Entry, id: RequestId, start: Moment) -> Bool {
  entry.request.id == id and entry.slot is some(slot) and slot.end <= start
}

pub spec fn leaves_free(entry: Entry, slot: Slot) -> Bool {
  held = entry.slot else return true
  held.room != slot.room or held.end <= slot.start or slot.end <= held.start
}

pub spec fn fits(earlier: [Entry], wish: Wish, slot: Slot) -> Bool {
  (every entry in earlier { leaves_free(entry, slot) })
    and if wish.after is some(id) {
      any entry in earlier { is_over_by(entry, id, slot.start) }
    }
}

pub spec fn is_first_fit(earlier: [Entry], wish: Wish, given: Slot?) -> Bool {
  slot = given else return every choice in wish.choices { not fits(earlier, wish, choice) }
  fits(earlier, wish, slot) and any rank, choice in wish.choices {
    choice == slot and every better in 0..rank { not fits(earlier, wish, wish.choices[better]) }
  }
}

// Why a choice doesn't fit.
pub type Obstacle =
  | taken(by: Size)       // The booking at this position has the room.
  | not_after(RequestId)  // That booking is unplaced, or isn't over in time.

pub fn obstacle(earlier: [Entry], wish: Wish, slot: Slot) -> Obstacle? {
  claim (result is none) == fits(earlier, wish, slot)

  // The reason that it gives is true.
  claim match result {
    none => true
    some(:taken(by)) => by < earlier.size and not leaves_free(earlier[by], slot)
    some(:not_after(id)) => wish.after == id
      and every other in earlier { not is_over_by(other, id, slot.start) }
  }

  // Both searches go backward, since what they're looking for is usually recent.
  if wish.after is some(id) and earlier.find_last_where(other => other.precedes(id, slot)) is none {
    return :not_after(id)
  }

  :taken(try earlier.find_last_where(other => other.slot is some(held) and held.overlaps(slot)))
}

fn Entry.precedes(self, id: RequestId, slot: Slot) -> Bool {
  @request.id == id and @slot is some(held) and held.end <= slot.start
}

pub fn Schedule.new() -> Schedule { Schedule {} }

// Returns the slot that this wish would get if it came next.
pub fn Schedule.first_fit(self, wish: Wish) -> Slot? {
  claim is_first_fit(@entries, wish, result)

  for choice in wish.choices {
    if obstacle(@entries, wish, choice) is none { return choice }
  }

  none
}

fn Schedule.add(edit self, take request: Request) {
  claim @entries.size == (old @entries).size + 1
  claim (old @entries).is_prefix_of(@entries)
  claim @entries[@entries.size - 1].request == old request

  slot = if request.action is :book(wish, _) { @first_fit(wish) } else { none }
  @entries.push(Entry { request, slot })
}

// Takes back every booking but the first `count`, and returns those that it took back.
fn Schedule.roll_back(edit self, count: Size) -> List<Entry> {
  require count <= @entries.size
  claim @entries == (old @entries)[..count]
  claim result == (old @entries)[count..]

  @entries.split_off(count)
}

// Makes `order` the requests from position `from` on. It only reruns them from the first one that
// differs, and returns the bookings that it took back to do that.
pub fn Schedule.rerun(edit self, from: Size, order: [Request]) -> List<Entry> {
  require from <= @entries.size
  claim @entries.size == from + order.size
  claim every at in 0..from { @entries[at] == (old @entries)[at] }
  claim every at in from..@entries.size { @entries[at].request == order[at - from] }

  var kept = 0
  while kept < order.size and @entries.get(from + kept)?.request == order[kept] { kept += 1 }

  undone = @roll_back(from + kept)
  for request in order[kept..] { @add(request) }
  undone
}
