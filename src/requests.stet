// What a teacher asks for. A request never changes once a desk has accepted it.

// A room from `start` up to, but not including, `end`.
pub data Slot { room: Text, start: Moment, end: Moment } where start < end

pub fn Slot.overlaps(self, other: Slot) -> Bool {
  @start < other.end and other.start < @end and @room == other.room
}

// `stamp` is a logical clock: it's above the stamp of every request that the desk had heard of.
// Ids are unique, and their order is the common order of tentative requests.
pub data RequestId { stamp: Int, desk: Text }

pub RequestId is Ordered

// The acceptable slots, best first.
pub type Choices = List<Slot> where it.size > 0

pub data Wish {
  title: Text,
  choices: Choices,
  after: RequestId? = none,  // The booking that has to be over before this one starts.
}

pub data Request {
  id: RequestId,
  wish: Wish,
  first_offer: Slot? = none,  // What the teacher was told when the desk accepted it.
} where if first_offer is some(slot) { wish.choices.has(slot) }
