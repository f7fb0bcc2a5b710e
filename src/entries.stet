// A request in a schedule, and all that has come of it. Running an order takes one step for each
// request. An entry remembers at which step each thing happened to it, so it can say how it stood
// at any earlier one.
import ./requests { Request, Slot, Wish }

// The point in a step at which the booking at position `row` is tried.
pub data Turn { step: Size, row: Size }

pub data Grant { slot: Slot, step: Size }

// A booking is given a slot at most once, and canceled at most once.
pub data Entry {
  request: Request,
  position: Size,        // This is also the step that runs the request.
  grant: Grant? = none,  // The slot that a booking was given, even if it's since been canceled.
  canceled_at: Size? = none,
  blocked_by: Text? = none,  // The title of the booking that blocked a cancellation.
}

// The first three are a booking's place, and the others are a cancellation's outcome.
pub type Standing = unplaced | placed(Slot) | canceled | done | blocked(by: Text)

pub fn Entry.standing(self) -> Standing {
  if @request.is_cancellation() {
    return if @blocked_by is some(title) { :blocked(title) } else { :done }
  }

  if @canceled_at is not none { return :canceled }
  if @slot() is some(slot) { :placed(slot) } else { :unplaced }
}

// The slot that it holds now.
pub fn Entry.slot(self) -> Slot? {
  if @canceled_at is none { @grant?.slot } else { none }
}

// The step that gave it a slot, or else its own step.
pub fn Entry.placed_at(self) -> Size { @grant?.step else @position }

// The step that gave it its standing.
pub fn Entry.decided_at(self) -> Size { @canceled_at else @placed_at() }

// When a booking that isn't canceled was last tried. `last_cancellation` is its schedule's.
pub fn Entry.last_try(self, last_cancellation: Size) -> Turn {
  Turn { step: @grant?.step else max(@position, last_cancellation), row: @position }
}

// The entry as it was when `count` steps had been run.
pub fn Entry.as_of(self, count: Size) -> Entry {
  var then = copy self
  if @grant is some(grant) and grant.step >= count { then.grant = none }
  if @canceled_at is some(step) and step >= count { then.canceled_at = none }
  then
}

// Whether it had been canceled by the end of that step.
pub fn Entry.is_canceled_by(self, step: Size) -> Bool { @canceled_at is some(at) and at <= step }

// Whether it had its slot at that turn.
pub fn Entry.holds_at(self, turn: Turn) -> Bool {
  @grant is some(grant)
    and (grant.step, @position) < (turn.step, turn.row)
    and not @is_canceled_by(turn.step)
}

// How many choices come before this slot. Being unplaced comes after them all.
pub fn rank_of(wish: Wish, slot: Slot?) -> Size {
  held = slot else return wish.choices.size
  wish.choices.find(held) else panic("a booking's slot is one of its choices")
}

// Whether the teacher listed `a` ahead of `b`. Any choice is ahead of being unplaced.
spec fn prefers(wish: Wish, a: Slot?, b: Slot?) -> Bool {
  any rank, choice in wish.choices {
    a == choice and every earlier in 0..=rank { b != wish.choices[earlier] }
  }
}

pub fn Entry.is_worse_than(self, other: Slot?) -> Bool {
  claim result == (@request.action is :book(wish, _) and prefers(wish, other, @slot()))

  @request.action is :book(wish, _) and rank_of(wish, @slot()) > rank_of(wish, other)
}

pub fn Entry.is_displaced(self) -> Bool {
  claim result
    == (@canceled_at is none
      and @request.action is :book(wish, first_offer)
      and prefers(wish, first_offer, @slot()))

  @canceled_at is none and @request.action is :book(_, first_offer) and @is_worse_than(first_offer)
}
