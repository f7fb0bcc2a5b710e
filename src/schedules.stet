// Runs requests in a given order. A booking gets the first of its choices that fits, and a
// cancellation gives its booking's room to those who are waiting.
import ./entries { Entry, Grant, Standing, Turn }
import ./histories
import ./placing { fits, is_first_fit }
import ./requests { Request, RequestId, Slot, Wish }
import ./steps { agree_up_to, are_dated, given_at, is_run, is_target, is_tried, is_waiting }

pub type Schedule { pub readonly entries: List<Entry> = [] }
  claim are_dated(@entries)
  // Each booking got its first choice that fitted, and each cancellation did just what it should.
  claim every entry in @entries { is_run(@entries, entry) }
  // Nobody is left unplaced while one of their choices fits.
  claim every entry in @entries { not is_overlooked(@entries, entry) }
  // No room is ever held by two bookings at once.
  claim every later in 0..@entries.size {
    every earlier in 0..later {
      every now: Moment { not share_a_room(@entries[earlier], @entries[later], now) }
    }
  }
  // A booking that depends on another has a place only if that one does, and is over by then.
  claim every entry in @entries {
    if entry.slot() is some(slot) and entry.request.prerequisite() is some(id) {
      any other in @entries { ends_by(other, id, slot.start) }
    }
  }

pub spec fn is_overlooked(entries: [Entry], entry: Entry) -> Bool {
  :book(wish, _) = entry.request.action else return false
  entry.standing() is :unplaced and any choice in wish.choices {
    (every other in entries { not (other.slot() is some(held) and held.overlaps(choice)) })
      and if wish.after is some(id) {
        any other in entries {
          other.position < entry.position and ends_by(other, id, choice.start)
        }
      }
  }
}

pub spec fn share_a_room(a: Entry, b: Entry, now: Moment) -> Bool {
  a.slot() is some(x)
    and b.slot() is some(y)
    and x.room == y.room
    and x.start <= now < x.end
    and y.start <= now < y.end
}

pub spec fn ends_by(entry: Entry, id: RequestId, start: Moment) -> Bool {
  entry.request.id == id and entry.slot() is some(slot) and slot.end <= start
}

pub fn Schedule.new() -> Schedule { Schedule {} }

// The turn that a booking would have if it came next.
pub fn Schedule.next_turn(self) -> Turn { Turn { step: @entries.size, row: @entries.size } }

// Returns the slot that this wish would get if it came next.
pub fn Schedule.first_fit(self, wish: Wish) -> Slot? {
  claim is_first_fit(@entries, @next_turn(), wish, result)

  placing.first_fit(@entries, @next_turn(), wish)
}

// The latest step that canceled a booking, and so tried every unplaced one again, or else 0.
pub fn Schedule.last_cancellation(self) -> Size {
  claim histories.is_last_cancellation(@entries, result)

  var last: Size = 0
  for entry in @entries {
    if entry.canceled_at is some(step) { last = max(last, step) }
  }

  last
}

// Whether the booking at `at` follows the one at `ahead`, directly or through a chain.
pub spec fn is_behind(entries: [Entry], at: Int, ahead: Int) -> Bool {
  decreases max(at - ahead, 0)

  0 <= ahead < at < entries.size and any next in ahead + 1..=at {
    entries[next].request.follows(entries[ahead].request.id)
      and (next == at or is_behind(entries, at, next))
  }
}

// A booking is hopeless once a confirmed step has canceled it, or a booking that it follows,
// directly or through a chain. This is the position of the nearest booking that the one at `at`
// follows in that way, and that the first `count` steps canceled.
pub fn Schedule.hopeless_cause(self, at: Size, count: Size) -> Size? {
  claim if result is some(cause) {
    is_behind(@entries, at, cause) and steps.was_canceled(@entries[cause], count)
  }

  var reached = at
  loop {
    invariant reached == at or is_behind(@entries, at, reached)

    id = try @entries[reached].request.followed()
    reached = try @entries[..reached].find_last_where(entry => entry.request.id == id)
    if @entries[reached].canceled_at is some(step) and step < count { return reached }
  }
}

// The bookings that are hopeless with `count` steps confirmed, and weren't with `before`. This
// takes one pass, where asking for each one's `hopeless_cause` could take many.
pub fn Schedule.newly_hopeless(self, before: Size, count: Size) -> Set<RequestId> {
  var found = Set<RequestId>()
  if count == before { return found }
  for at in @reach_of(before)..@entries.size {
    entry = @entries[at]
    is_newly_hopeless = match entry.canceled_at {
      some(step) if step < count => step >= before and @hopeless_cause(at, before) is none
      else => not found.is_empty() and entry.request.followed() is some(id) and found.has(id)
    }

    if is_newly_hopeless { found.add(entry.request.id) }
  }

  found
}

fn Schedule.add(edit self, take request: Request) {
  claim @entries.size == (old @entries).size + 1
  claim agree_up_to(old @entries, @entries, (old @entries).size)
  claim @entries[@entries.size - 1].request == old request

  step = @entries.size
  var grant: Grant? = none, blocked_by: Text? = none
  match request.action {
    :book(wish, _) => if @first_fit(wish) is some(slot) { grant = Grant { slot, step } }
    :cancel(id, _) => {
      blocked_by = @blocker_of(id)
      if blocked_by is none { cancel(edit @entries, id) }
    }
  }

  spec earlier = @entries
  @entries.push(Entry { request, position: step, grant, blocked_by })
  prove @entries[..step] == earlier
  proof histories.steps_stay_run(old @entries, @entries, step)
  prove is_run(@entries, @entries[step])
  proof histories.does_no_harm(@entries)
}

// The title of the first booking that follows this one and has a place.
fn Schedule.blocker_of(self, id: RequestId) -> Text? {
  follower =
    try @entries.first_where(other => other.request.follows(id) and other.slot() is not none)
  Text(follower.request.title())
}

// Cancels the booking, in the step that comes after these entries.
fn cancel(edit entries: List<Entry>, id: RequestId) {
  proved require steps.is_history(entries)
  claim entries.size == (old entries).size
  claim every at, entry in entries { is_changed_only_at((old entries)[at], entry, entries.size) }
  claim every entry in entries {
    (entry.canceled_at == entries.size)
      == (is_target(entries, entry, id) and not steps.was_canceled(entry, entries.size))
  }

  claim every entry in entries {
    if steps.cancels_one(entries, entries.size) and is_waiting(entry, entries.size) {
      is_tried(entries, entry, entries.size)
    } else {
      given_at(entry, entries.size) is none
    }
  }

  step = entries.size
  target = entries.find_last_where(entry => entry.request.books(id)) else return
  if entries[target].canceled_at is not none { return }
  freed = entries[target].slot()
  entries[target].canceled_at = step
  proof histories.only_the_freed_slot_is_new(old entries, entries, step, target)
  if freed is some(slot) { try_again(edit entries, slot) }
}

spec fn is_changed_only_at(was: Entry, entry: Entry, step: Size) -> Bool {
  entry.request == was.request
    and entry.position == was.position
    and entry.blocked_by == was.blocked_by
    and (entry.grant == was.grant or (was.grant is none and given_at(entry, step) is not none))
    and (entry.canceled_at == was.canceled_at
      or (was.canceled_at is none and entry.canceled_at == step))
}

// Gives each unplaced booking, in order, its first choice that now fits. None fitted before, so
// there's only a need to search for one that wants the freed slot, or follows one that's just been
// placed.
fn try_again(edit entries: List<Entry>, freed: Slot) {
  proved require histories.awaits_new_tries(entries, entries.size, freed)
  claim entries.size == (old entries).size
  claim every at, entry in entries {
    is_changed_only_at((old entries)[at], entry, entries.size)
      and entry.canceled_at == (old entries)[at].canceled_at
  }

  claim every entry in entries { histories.has_had_new_try(entries, entry, entries.size) }

  step = entries.size
  var just_placed = List<RequestId>()
  for row in 0..step {
    invariant every at in 0..step {
      entries[at] == (old entries)[at]
        or (at < row
          and histories.is_placed_at((old entries)[at], entries[at], step)
          and just_placed.has(entries[at].request.id))
    }

    invariant every at in 0..row { histories.has_had_new_try(entries, entries[at], step) }

    entry = entries[row]
    if entry.grant is not none or entry.canceled_at is not none { continue }
    :book(wish, _) = entry.request.action else continue
    has_a_chance = wish.choices.any(choice => choice.overlaps(freed))
      or (wish.after is some(id) and just_placed.has(id))

    // This is why skipping the search is the same as trying and finding nothing.
    proof if not has_a_chance {
      histories.has_no_chance(old entries, entries, step, freed, row, wish)
    }

    if has_a_chance and placing.first_fit(entries, Turn { step, row }, wish) is some(slot) {
      just_placed.push(entry.request.id)
      spec before = entries
      entries[row].grant = Grant { slot, step }
      proof histories.tries_stand(before, entries, step, row)
    }
  }
}

// The first position whose entry may have been changed by step `step` or a later one. Only a
// cancellation changes an entry that's before its own.
pub fn Schedule.reach_of(self, step: Size) -> Size {
  require step <= @entries.size

  if @entries[step..].any(entry => entry.request.is_cancellation()) { 0 } else { step }
}

// Takes back every step but the first `count`. Returns each entry that this removed or changed, as
// it was before.
fn Schedule.roll_back(edit self, count: Size) -> List<Entry> {
  require count <= @entries.size
  claim @entries.size == count and agree_up_to(old @entries, @entries, count)
  claim (old @entries)[count..].is_prefix_of(result)

  first = @reach_of(count)
  var undone = @entries.split_off(count)
  proof if first > 0 { histories.bookings_change_no_other(old @entries, count) }
  for at in first..count {
    invariant every row in 0..count {
      @entries[row] == if row < at { (old @entries)[row].as_of(count) } else { (old @entries)[row] }
    }

    proof histories.grant_was_first_fit(old @entries, at)
    if @entries[at].decided_at() >= count {
      undone.push(@entries[at])
      @entries[at] = @entries[at].as_of(count)
    }
  }

  prove are_dated(@entries) and agree_up_to(old @entries, @entries, count)
  proof histories.steps_stay_run(old @entries, @entries, count)
  proof histories.does_no_harm(@entries)
  undone
}

// A rerun left the first `kept` steps alone. `undone` has the old standing of each entry that it
// took back, or that the steps which it took back had changed.
pub type Rerun { kept: Size, undone: Map<RequestId, Standing> }

pub type EntryChange = added | changed(from: Standing) | unchanged

// What the rerun did to one of the entries that it left in the schedule.
pub fn Rerun.change_to(self, entry: Entry) -> EntryChange {
  if @undone.get(entry.request.id) is some(from) {
    return if from == entry.standing() { :unchanged } else { :changed(from) }
  }

  // Nothing about this entry was taken back, so it stood just as the kept steps leave it.
  if entry.position >= @kept { return :added }
  if entry.decided_at() < @kept { :unchanged } else { :changed(entry.as_of(@kept).standing()) }
}

// Makes `order` the requests from position `from` on. It only reruns them from the first one that
// differs.
pub fn Schedule.rerun(edit self, from: Size, order: [Request]) -> Rerun {
  require from <= @entries.size
  claim @entries.size == from + order.size
  claim agree_up_to(old @entries, @entries, from)
  claim every at in from..@entries.size { @entries[at].request == order[at - from] }

  var same = 0
  while same < order.size and @entries.get(from + same)?.request == order[same] { same += 1 }

  undone = Map.of(@roll_back(from + same), entry => (entry.request.id, entry.standing()))
  for request in order[same..] { @add(request) }
  Rerun { kept: from + same, undone }
}
