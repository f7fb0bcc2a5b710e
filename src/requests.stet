// What a teacher asks for. A request never changes once a desk has accepted it.

// A room from `start` up to, but not including, `end`.
pub data Slot { room: Text, start: Moment, end: Moment } where start < end

pub fn Slot.overlaps(self, other: Slot) -> Bool {
  @start < other.end and other.start < @end and @room == other.room
}

// `stamp` is a logical clock: it's above the stamp of every request that the desk had heard of.
// Ids are unique, and their order is the common order of tentative requests.
pub data RequestId { stamp: Int, desk: Frozen<Text> }

pub RequestId is Ordered

// The acceptable slots, best first.
pub type Choices = List<Slot> where it.size > 0

pub data Wish {
  title: Text,
  choices: Choices,
  after: RequestId? = none,  // The booking that has to be over before this one starts.
}

pub type Action =
  | book(Wish, first_offer: Slot?)  // The offer is what the teacher was told when it was accepted.
  | cancel(booking: RequestId, title: Text)

// A cancellation is a request too, so it's saved, passed on, ordered and confirmed like any other.
// Its copies share their action and their desk's name, so that a restart copies a node quickly.
pub data Request { id: RequestId, action: Frozen<Action> }
  where if action is :book(wish, some(offer)) { wish.choices.has(offer) }

pub fn Request.is_cancellation(self) -> Bool { @action is :cancel(_, _) }

pub fn Request.books(self, id: RequestId) -> Bool { @id == id and @action is :book(_, _) }

pub fn Request.follows(self, id: RequestId) -> Bool {
  @action is :book(wish, _) and wish.after == id
}

pub fn Request.followed(self) -> read RequestId? {
  :book(wish, _) = @action else return none
  wish.after
}

// The title of the booking that it makes or cancels.
pub fn Request.title(self) -> Str {
  match @action {
    :book(wish, _) => wish.title
    :cancel(_, title) => title
  }
}

// The booking that this request follows or cancels, which has to be run before it.
pub spec fn Request.prerequisite(self) -> RequestId? {
  match @action {
    :book(wish, _) => wish.after
    :cancel(booking, _) => booking
  }
}
