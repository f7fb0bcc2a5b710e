// What follows from each step having done what steps.stet says. Nothing here is run.
import ./entries { Entry, Turn }
import ./placing { fits, is_first_fit, is_over_by, slot_at }
import ./requests { RequestId, Slot, Wish }
import ./schedules { ends_by, is_overlooked, share_a_room }
import ./steps {
  agree_up_to, are_dated, blocks, cancels_one, given_at, is_history, is_run, is_target, is_tried,
  is_waiting, names_blocker, was_canceled, was_given_a_slot,
}

// Whether a booking that's tried at this turn would find the same in both.
pub spec fn look_alike(a: [Entry], b: [Entry], turn: Turn) -> Bool {
  a.size == b.size and every at in 0..a.size {
    a[at].request == b[at].request
      and a[at].position == b[at].position
      and slot_at(a[at], turn) == slot_at(b[at], turn)
  }
}

pub proof fn alike_fit_alike(a: [Entry], b: [Entry], turn: Turn, wish: Wish, given: Slot?) {
  require look_alike(a, b, turn), is_first_fit(a, turn, wish, given)
  claim is_first_fit(b, turn, wish, given)
}

// Whether the two stood the same just before that step.
spec fn start_alike(a: [Entry], b: [Entry], step: Int) -> Bool {
  a.size == step and b.size == step and every at in 0..step {
    a[at].request == b[at].request
      and a[at].position == at
      and b[at].position == at
      and was_canceled(a[at], step) == was_canceled(b[at], step)
      and was_given_a_slot(a[at], step) == was_given_a_slot(b[at], step)
      and if was_given_a_slot(a[at], step) { a[at].grant == b[at].grant }
  }
}

proof fn rule_alike(a: [Entry], b: [Entry], step: Size, id: RequestId, named: Text?) {
  require start_alike(a, b, step), names_blocker(a, id, named)
  claim names_blocker(b, id, named)
  claim every at in 0..step { is_target(a, a[at], id) == is_target(b, b[at], id) }
}

// Running more steps, or taking later ones back, doesn't change whether a step was run properly.
pub proof fn steps_stay_run(a: [Entry], b: [Entry], count: Size) {
  require is_history(a), agree_up_to(a, b, count)
  claim every at in 0..count { is_run(b, b[at]) }

  prove every at in 0..count { is_run(b, b[at]) } by { step_stays_run(a, b, count, at) }
}

proof fn step_stays_run(a: [Entry], b: [Entry], count: Size, step: Size) {
  require are_dated(a), agree_up_to(a, b, count), step < count, is_run(a, a[step])
  claim is_run(b, b[step])

  prove every at in 0..=step {
    given_at(a[at], step) == given_at(b[at], step)
      and (a[at].canceled_at == step) == (b[at].canceled_at == step)
      and is_waiting(a[at], step) == is_waiting(b[at], step)
  }

  prove every row in 0..=step {
    if is_tried(a[..step], a[row], step) { is_tried(b[..step], b[row], step) }
  } by {
    if a[row].request.action is :book(wish, _) {
      alike_fit_alike(a[..step], b[..step], Turn { step, row }, wish, given_at(a[row], step))
    }
  }

  if a[step].request.action is :cancel(id, _) {
    rule_alike(a[..step], b[..step], step, id, a[step].blocked_by)
  }
}

// A slot was given at a try, so it was the first that fitted then.
pub proof fn grant_was_first_fit(entries: [Entry], at: Size) {
  require is_history(entries), at < entries.size
  claim if entries[at].grant is some(grant) {
    is_tried(entries[..grant.step], entries[at], grant.step)
      and not was_canceled(entries[at], grant.step + 1)
      and (grant.step == at or cancels_one(entries, grant.step))
  }

  if entries[at].grant is some(grant) { prove is_run(entries, entries[grant.step]) }
}

// A booking is canceled only by a cancellation of that very booking, which nothing blocked.
pub proof fn canceled_on_request(entries: [Entry], at: Size) {
  require is_history(entries), at < entries.size
  claim if entries[at].canceled_at is some(step) {
    entries[step].request.action is :cancel(id, _)
      and entries[at].request.books(id)
      and entries[step].blocked_by is none
      and every other in entries[..step] { not blocks(other, id, step) }
  }
}

// When a cancellation says that it's done, its booking is canceled and holds no room.
pub proof fn done_is_canceled(entries: [Entry], step: Size, id: RequestId) {
  require is_history(entries), step < entries.size, entries[step].standing() is :done
  require entries[step].request.action is :cancel(named, _) and named == id
  require any entry in entries[..step] {
    entry.request.id == id and entry.request.action is :book(_, _)
  }

  claim any entry in entries {
    entry.request.id == id and entry.standing() is :canceled and entry.slot() is none
  }
}

// Whether `last` is the latest step that canceled a booking, or 0 if none has.
pub spec fn is_last_cancellation(entries: [Entry], last: Size) -> Bool {
  (last == 0 or cancels_one(entries, last)) and every entry in entries {
    if entry.canceled_at is some(step) { step <= last }
  }
}

pub proof fn none_is_placed_since(entries: [Entry], last_cancellation: Size) {
  require is_history(entries), is_last_cancellation(entries, last_cancellation)
  claim every at, entry in entries {
    if entry.grant is some(grant) { at <= grant.step <= max(at, last_cancellation) }
  }

  prove every at, entry in entries {
    if entry.grant is some(grant) { at <= grant.step <= max(at, last_cancellation) }
  } by {
    grant_was_first_fit(entries, entry.position)
  }
}

// A booking that isn't canceled has what it was given at its last try.
pub proof fn last_try_stands(entries: [Entry], at: Size, last_cancellation: Size) {
  require is_history(entries), is_last_cancellation(entries, last_cancellation), at < entries.size
  require entries[at].canceled_at is none

  spec turn = entries[at].last_try(last_cancellation)
  claim at <= turn.step < entries.size
  claim if entries[at].request.action is :book(wish, _) {
    is_first_fit(entries[..turn.step], turn, wish, entries[at].slot())
  }

  prove is_run(entries, entries[turn.step])
}

spec fn last_cancellation_of(entries: [Entry]) -> Size {
  claim is_last_cancellation(entries, result)

  last = entries.last() else return 0
  max(last_cancellation_of(entries[..entries.size - 1]), last.canceled_at else 0)
}

// Whether every booking with a place that follows another has that one placed, and over in time.
pub spec fn follows_in_time(entries: [Entry], entry: Entry) -> Bool {
  if entry.slot() is some(slot) and entry.request.prerequisite() is some(id) {
    any other in entries { ends_by(other, id, slot.start) }
  }
}

pub proof fn does_no_harm(entries: [Entry]) {
  require is_history(entries)
  claim every entry in entries { not is_overlooked(entries, entry) }
  claim every entry in entries { follows_in_time(entries, entry) }
  claim every later in 0..entries.size {
    every earlier in 0..later {
      every now: Moment { not share_a_room(entries[earlier], entries[later], now) }
    }
  }

  prove every entry in entries { not is_overlooked(entries, entry) } by {
    is_not_overlooked(entries, entry.position)
  }

  prove every entry in entries { follows_in_time(entries, entry) } by {
    keeps_its_prerequisite(entries, entry.position)
  }

  prove every later in 0..entries.size {
    every earlier in 0..later {
      every now: Moment { not share_a_room(entries[earlier], entries[later], now) }
    }
  } by {
    has_its_room_alone(entries, entries[later].position)
  }
}

proof fn is_not_overlooked(entries: [Entry], at: Size) {
  require is_history(entries), at < entries.size
  claim not is_overlooked(entries, entries[at])

  if entries[at].request.action is :book(wish, _) and entries[at].standing() is :unplaced {
    last_cancellation = last_cancellation_of(entries)
    last_try_stands(entries, at, last_cancellation)
    none_is_placed_since(entries, last_cancellation)
    turn = entries[at].last_try(last_cancellation)

    // Since that try, no room has been freed and no earlier booking has been placed.
    prove every other in entries {
      if slot_at(other, turn) is not none or other.position < at {
        other.slot() == slot_at(other, turn)
      }
    }
  }
}

proof fn keeps_its_prerequisite(entries: [Entry], at: Size) {
  require is_history(entries), at < entries.size
  claim follows_in_time(entries, entries[at])

  grant_was_first_fit(entries, at)
  if entries[at].canceled_at is none
      and entries[at].grant is some(grant)
      and entries[at].request.prerequisite() is some(id) {
    turn = Turn { step: grant.step, row: at }

    // It would have blocked any later cancellation.
    prove every other in entries {
      if is_over_by(other, turn, id, grant.slot.start) { ends_by(other, id, grant.slot.start) }
    } by {
      canceled_on_request(entries, other.position)
    }
  }
}

proof fn has_its_room_alone(entries: [Entry], at: Size) {
  require is_history(entries), at < entries.size
  claim every earlier in 0..at {
    every now: Moment { not share_a_room(entries[earlier], entries[at], now) }
  }

  // Whichever was placed later found the room free.
  grant_was_first_fit(entries, at)
  prove every earlier in 0..at {
    every now: Moment { not share_a_room(entries[earlier], entries[at], now) }
  } by {
    grant_was_first_fit(entries, earlier)
  }
}

// What a request does depends only on the requests up to it, and not on how they arrived.
pub proof fn same_order_same_steps(a: [Entry], b: [Entry], count: Size) {
  require is_history(a), is_history(b), count <= min(a.size, b.size)
  require every at in 0..count { a[at].request == b[at].request }
  claim agree_up_to(a, b, count)
  decreases count

  if count > 0 {
    same_order_same_steps(a, b, count - 1)
    next_step_agrees(a, b, count - 1)
  }
}

proof fn next_step_agrees(a: [Entry], b: [Entry], step: Size) {
  require are_dated(a), are_dated(b), step < min(a.size, b.size), agree_up_to(a, b, step)
  require a[step].request == b[step].request, is_run(a, a[step]), is_run(b, b[step])
  claim agree_up_to(a, b, step + 1)

  if a[step].request.action is :cancel(id, _) {
    rule_alike(a[..step], b[..step], step, id, a[step].blocked_by)
  }

  prove a[step].blocked_by == b[step].blocked_by

  same_tries_same_slots(a, b, step, step + 1)
}

proof fn same_tries_same_slots(a: [Entry], b: [Entry], step: Size, rows: Int) {
  require step < min(a.size, b.size), 0 <= rows <= step + 1, start_alike(a[..step], b[..step], step)
  require a[step].request == b[step].request, a[step].position == step, b[step].position == step
  require every at in 0..step { (a[at].canceled_at == step) == (b[at].canceled_at == step) }
  require every at in 0..=step {
    (is_tried(a[..step], a[at], step) and is_tried(b[..step], b[at], step))
      or (given_at(a[at], step) is none and given_at(b[at], step) is none)
  }

  claim every at in 0..rows { given_at(a[at], step) == given_at(b[at], step) }
  decreases rows

  if rows > 0 {
    row = rows - 1
    same_tries_same_slots(a, b, step, row)
    if a[row].request.action is :book(wish, _) and is_tried(a[..step], a[row], step) {
      alike_fit_alike(a[..step], b[..step], Turn { step, row }, wish, given_at(a[row], step))
    }
  }
}

pub proof fn bookings_change_no_other(entries: [Entry], count: Size) {
  require is_history(entries), count <= entries.size
  require every at in count..entries.size { not entries[at].request.is_cancellation() }
  claim every at in 0..count { entries[at].as_of(count) == entries[at] }

  prove every at in 0..count { entries[at].as_of(count) == entries[at] } by {
    canceled_on_request(entries, at)
    if entries[at].grant is some(grant) { prove is_run(entries, entries[grant.step]) }
  }
}

// Whether the next step has canceled a booking and has yet to place any, and only a choice that
// wants the freed slot can fit.
pub spec fn awaits_new_tries(entries: [Entry], step: Size, freed: Slot?) -> Bool {
  entries.size == step and every at, entry in entries {
    entry.position == at
      and (if entry.grant is some(grant) { grant.step < step })
      and (if entry.canceled_at is some(canceled) { canceled <= step })
      and if is_waiting(entry, step) and entry.request.action is :book(wish, _) {
        every choice in wish.choices {
          if fits(entries, Turn { step, row: entry.position }, wish, choice) {
            freed is some(slot) and choice.overlaps(slot)
          }
        }
      }
  }
}

pub proof fn only_the_freed_slot_is_new(
  before: [Entry],
  entries: [Entry],
  step: Size,
  target: Size,
) {
  require is_history(before), before.size == step, entries.size == step, target < step
  require before[target].canceled_at is none
  require entries[target] == Entry { ..before[target], canceled_at: step }
  require every at in 0..step { at == target or entries[at] == before[at] }
  claim awaits_new_tries(entries, step, before[target].slot())

  does_no_harm(before)
  prove every at in 0..step {
    every row: Size {
      slot_at(entries[at], Turn { step, row })
        == if at == target { none } else { before[at].slot() }
    }
  }
}

pub spec fn is_placed_at(was: Entry, entry: Entry, step: Size) -> Bool {
  was.grant is none
    and entry == Entry { ..was, grant: entry.grant }
    and given_at(entry, step) is not none
}

// Whether the step tried the booking again if it was waiting, and otherwise gave it nothing.
pub spec fn has_had_new_try(entries: [Entry], entry: Entry, step: Size) -> Bool {
  if is_waiting(entry, step) {
    is_tried(entries, entry, step)
  } else {
    given_at(entry, step) is none
  }
}

// Placing others only takes rooms away, unless one is the booking that this one follows.
pub proof fn has_no_chance(
  before: [Entry],
  entries: [Entry],
  step: Size,
  freed: Slot,
  row: Size,
  wish: Wish,
) {
  require awaits_new_tries(before, step, freed), entries.size == step, row < step
  require is_waiting(before[row], step),
    before[row].request.action is :book(asked, _) and asked == wish
  require every at in 0..step {
    entries[at] == before[at]
      or (is_placed_at(before[at], entries[at], step) and wish.after != entries[at].request.id)
  }

  require every choice in wish.choices { not choice.overlaps(freed) }

  spec turn = Turn { step, row }
  claim is_first_fit(entries, turn, wish, none)
}

// Placing a booking changes nothing that it, or those ahead of it, found at their turns.
pub proof fn tries_stand(before: [Entry], entries: [Entry], step: Size, row: Size) {
  require before.size == step, entries.size == step, row < step
  require every at in 0..step {
    before[at].position == at and (at == row or entries[at] == before[at])
  }

  require is_placed_at(before[row], entries[row], step), is_waiting(entries[row], step)
  require every at in 0..=row { has_had_new_try(before, entries[at], step) }
  claim every at in 0..=row { has_had_new_try(entries, entries[at], step) }
}
