// What it is for a slot to fit a wish, and the search for one that does. Each takes the entries
// that are earlier than a turn's step, and looks at them as they stood at that turn.
import ./entries { Entry, Turn }
import ./requests { RequestId, Slot, Wish }

// A step cancels first, and then gives out slots a row at a time.
pub spec fn slot_at(entry: Entry, turn: Turn) -> Slot? {
  grant = entry.grant else return none
  if entry.canceled_at is some(step) and step <= turn.step { return none }
  if grant.step > turn.step or (grant.step == turn.step and entry.position >= turn.row) {
    return none
  }

  grant.slot
}

pub spec fn is_over_by(entry: Entry, turn: Turn, id: RequestId, start: Moment) -> Bool {
  entry.request.id == id
    and entry.position < turn.row
    and slot_at(entry, turn) is some(slot)
    and slot.end <= start
}

pub spec fn leaves_free(entry: Entry, turn: Turn, slot: Slot) -> Bool {
  held = slot_at(entry, turn) else return true
  held.room != slot.room or held.end <= slot.start or slot.end <= held.start
}

pub spec fn fits(earlier: [Entry], turn: Turn, wish: Wish, slot: Slot) -> Bool {
  (every entry in earlier { leaves_free(entry, turn, slot) })
    and if wish.after is some(id) {
      any entry in earlier { is_over_by(entry, turn, id, slot.start) }
    }
}

pub spec fn is_first_fit(earlier: [Entry], turn: Turn, wish: Wish, given: Slot?) -> Bool {
  slot = given else return every choice in wish.choices { not fits(earlier, turn, wish, choice) }
  fits(earlier, turn, wish, slot) and any rank, choice in wish.choices {
    choice == slot
      and every better in 0..rank { not fits(earlier, turn, wish, wish.choices[better]) }
  }
}

pub fn first_fit(earlier: [Entry], turn: Turn, wish: Wish) -> Slot? {
  claim is_first_fit(earlier, turn, wish, result)

  for choice in wish.choices {
    if unmet(earlier, turn, wish, choice) is none and last_holder(earlier, turn, choice) is none {
      return choice
    }
  }

  none
}

// Why a choice doesn't fit.
pub type Obstacle =
  | taken(by: Size)       // Of the bookings that have the room, the one here was placed last.
  | not_after(RequestId)  // That booking has no place, or isn't over in time.

// `last_cancellation` is the latest step that may have placed a booking other than its own.
pub fn obstacle(
  earlier: [Entry],
  turn: Turn,
  wish: Wish,
  slot: Slot,
  last_cancellation: Size,
) -> Obstacle? {
  proved require every at, entry in earlier {
    if entry.grant is some(grant) { at <= grant.step <= max(at, last_cancellation) }
  }

  claim (result is none) == fits(earlier, turn, wish, slot)

  // The reason that it gives is true.
  claim match result {
    none => true
    some(:taken(by)) => by < earlier.size
      and not leaves_free(earlier[by], turn, slot)
      and every at, other in earlier {
        leaves_free(other, turn, slot) or (other.placed_at(), at) <= (earlier[by].placed_at(), by)
      }
    some(:not_after(id)) => wish.after == id
      and every other in earlier { not is_over_by(other, turn, id, slot.start) }
  }

  if unmet(earlier, turn, wish, slot) is some(id) { return :not_after(id) }
  last = try last_holder(earlier, turn, slot)
  if last >= last_cancellation { return :taken(last) }

  var by = last
  for at in reverse 0..last {
    if takes(earlier[at], turn, slot) and earlier[at].placed_at() > earlier[by].placed_at() {
      by = at
    }
  }

  :taken(by)
}

// The booking that the wish follows, unless that's over by the start of the slot. This search and
// the next go backward, since what they're looking for is usually recent.
fn unmet(earlier: [Entry], turn: Turn, wish: Wish, slot: Slot) -> RequestId? {
  id = try wish.after
  if earlier.find_last_where(other => precedes(other, turn, id, slot)) is none { id } else { none }
}

// The last position whose booking has any of the slot.
fn last_holder(earlier: [Entry], turn: Turn, slot: Slot) -> Size? {
  earlier.find_last_where(other => takes(other, turn, slot))
}

fn precedes(entry: Entry, turn: Turn, id: RequestId, slot: Slot) -> Bool {
  entry.request.id == id
    and entry.position < turn.row
    and entry.grant is some(grant)
    and grant.slot.end <= slot.start
    and entry.holds_at(turn)
}

fn takes(entry: Entry, turn: Turn, slot: Slot) -> Bool {
  // Most entries end before the slot starts, which is the first thing that this way round tests.
  entry.grant is some(grant) and slot.overlaps(grant.slot) and entry.holds_at(turn)
}
