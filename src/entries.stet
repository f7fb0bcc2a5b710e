// A request in a schedule, and all that has come of it. Running an order takes one step for each
// request. An entry remembers at which step each thing happened to it, so it can say how it stood
// at any earlier one.
import ./requests { Request, Slot, Wish }

// The point in a step at which the booking at position `row` is tried.
pub data Turn { step: Size, row: Size }

pub data Grant { slot: Slot, step: Size }

pub data Entry {
  request: Request,
  position: Size,  // This is also the step that runs the request.
  grant: Grant? = none,
}

// The slot that it holds now.
pub fn Entry.slot(self) -> Slot? { @grant?.slot }

// Whether it had its slot at that turn.
pub fn Entry.holds_at(self, turn: Turn) -> Bool {
  @grant is some(grant) and (grant.step, @position) < (turn.step, turn.row)
}

// How many choices come before this slot. Being unplaced comes after them all.
pub fn rank_of(wish: Wish, slot: Slot?) -> Size {
  held = slot else return wish.choices.size
  wish.choices.find(held) else panic("a booking's slot is one of its choices")
}

// Whether the teacher listed `a` ahead of `b`. Any choice is ahead of being unplaced.
spec fn prefers(wish: Wish, a: Slot?, b: Slot?) -> Bool {
  any rank, choice in wish.choices {
    a == choice and every earlier in 0..=rank { b != wish.choices[earlier] }
  }
}

pub fn Entry.is_worse_than(self, other: Slot?) -> Bool {
  claim result == (@request.action is :book(wish, _) and prefers(wish, other, @slot()))

  @request.action is :book(wish, _) and rank_of(wish, @slot()) > rank_of(wish, other)
}

pub fn Entry.is_displaced(self) -> Bool {
  claim result == (@request.action is :book(wish, offer) and prefers(wish, offer, @slot()))

  @request.action is :book(_, first_offer) and @is_worse_than(first_offer)
}
