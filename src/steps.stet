// What each step of running an order has to do. `Schedule` claims this of its entries. Nothing here
// is run.
import ./entries { Entry, Turn }
import ./placing { is_first_fit }
import ./requests { RequestId, Slot }

pub spec fn is_history(entries: [Entry]) -> Bool {
  are_dated(entries) and every entry in entries { is_run(entries, entry) }
}

// Whether the first `count` steps did the same in both.
pub spec fn agree_up_to(a: [Entry], b: [Entry], count: Size) -> Bool {
  count <= min(a.size, b.size) and every at in 0..count { a[at].as_of(count) == b[at].as_of(count) }
}

// Whether the entries are numbered in order, and only their own and later steps have touched them.
pub spec fn are_dated(entries: [Entry]) -> Bool {
  every at, entry in entries {
    entry.position == at
      and (if entry.grant is some(grant) { at <= grant.step < entries.size })
      and if entry.canceled_at is some(step) { at < step < entries.size }
  }
}

// Whether the step that runs `entry` did all that it should, and nothing else.
pub spec fn is_run(entries: [Entry], entry: Entry) -> Bool {
  step = entry.position
  if step >= entries.size { return false }
  earlier = entries[..step]
  match entry.request.action {
    :book(_, _) => entry.blocked_by is none
      and is_tried(earlier, entry, step)
      and every other in earlier { other.canceled_at != step and given_at(other, step) is none }
    :cancel(id, _) => given_at(entry, step) is none
      and names_blocker(earlier, id, entry.blocked_by)
      and (every other in earlier {
        (other.canceled_at == step)
          == (entry.blocked_by is none
            and is_target(earlier, other, id)
            and not was_canceled(other, step))
      })
      and every other in earlier {
        if cancels_one(earlier, step) and is_waiting(other, step) {
          is_tried(earlier, other, step)
        } else {
          given_at(other, step) is none
        }
      }
  }
}

pub spec fn cancels_one(entries: [Entry], step: Int) -> Bool {
  any entry in entries { entry.canceled_at == step }
}

// Whether it's a booking that the step found unplaced, and didn't cancel.
pub spec fn is_waiting(entry: Entry, step: Int) -> Bool {
  entry.request.action is :book(_, _)
    and not was_given_a_slot(entry, step)
    and not was_canceled(entry, step + 1)
}

pub spec fn given_at(entry: Entry, step: Int) -> Slot? {
  if entry.grant is some(grant) and grant.step == step { grant.slot } else { none }
}

// These two say how a booking stood just before the step.
pub spec fn was_canceled(entry: Entry, step: Int) -> Bool {
  entry.canceled_at is some(at) and at < step
}

pub spec fn was_given_a_slot(entry: Entry, step: Int) -> Bool {
  entry.grant is some(grant) and grant.step < step
}

// Whether the step gave the booking its first choice that fitted at its turn, or none if none did.
pub spec fn is_tried(earlier: [Entry], entry: Entry, step: Size) -> Bool {
  entry.request.action is :book(wish, _)
    and is_first_fit(earlier, Turn { step, row: entry.position }, wish, given_at(entry, step))
}

// Whether this is the booking with that id. A schedule doesn't know that there's only one.
pub spec fn is_target(earlier: [Entry], entry: Entry, id: RequestId) -> Bool {
  entry.request.books(id) and every other in earlier {
    if other.position > entry.position { not other.request.books(id) }
  }
}

// Whether the booking follows that one, and had a place just before the step.
pub spec fn blocks(entry: Entry, id: RequestId, step: Int) -> Bool {
  entry.request.follows(id) and was_given_a_slot(entry, step) and not was_canceled(entry, step)
}

// Whether `named` is the title of the first booking that blocks canceling `id`, if any does.
pub spec fn names_blocker(earlier: [Entry], id: RequestId, named: Text?) -> Bool {
  title = named else return every entry in earlier { not blocks(entry, id, earlier.size) }
  any at, entry in earlier {
    blocks(entry, id, earlier.size)
      and entry.request.title() == title
      and every ahead in 0..at { not blocks(earlier[ahead], id, earlier.size) }
  }
}
