// Small values for tests. There are few rooms and hours, so that generated requests often clash.
import random
import ./requests { Request, RequestId, Slot, Wish }

pub type Room = hall | hut
pub type Hour = Int where 0 <= it <= 5
pub type Length = Int where 1 <= it <= 3
pub data SmallSlot { room: Room, hour: Hour, length: Length }

// `after` picks one of the requests that came before, if there are any.
pub data SmallWish { first: SmallSlot, second: SmallSlot?, third: SmallSlot?, after: u8? }

pub fn slot(room: Str, from: Int, to: Int) -> Slot {
  Slot { room, start: Moment.epoch() + 1h * from, end: Moment.epoch() + 1h * to }
}

pub fn SmallWish.wish(self, title: Str, known: [Request]) -> Wish {
  var choices = List<Slot>()
  for choice in [some(@first), @second, @third] {
    small = choice else continue
    choices.push(slot(small.room.name, small.hour, small.hour + small.length))
  }

  var after: RequestId? = none
  if @after is some(pick) and known.size > 0 { after = known[Int(pick) % known.size].id }
  Wish { title, choices, after }
}

fn any_slot(edit rng: random.Rng) -> SmallSlot {
  SmallSlot {
    room: if rng.chance(0.5) { :hall } else { :hut },
    hour: rng.below(6),
    length: if rng.chance(0.8) { 1 } else { 2 },
  }
}

pub fn any_wish(edit rng: random.Rng) -> SmallWish {
  SmallWish {
    first: any_slot(edit rng),
    second: any_slot(edit rng),
    third: any_slot(edit rng),
    after: if rng.chance(0.3) { u8(rng.below(256)) } else { none },
  }
}

pub fn id(stamp: Int, desk: Str = "north") -> RequestId {
  RequestId { stamp, desk: Frozen.of(Text(desk)) }
}

pub fn request(id_: RequestId, choices: [Slot], after: RequestId? = none) -> Request {
  wish = Wish { title: "{id_.desk.value}{id_.stamp}", choices: copy choices, after }
  Request { id: id_, action: Frozen.of(:book(wish, none)) }
}

pub fn cancellation(id_: RequestId, of: Request) -> Request {
  Request { id: id_, action: Frozen.of(:cancel(of.id, of.title())) }
}

pub fn wish_of(booking: Request) -> Wish {
  :book(wish, _) = booking.action else panic("a cancellation has no wish")
  wish
}

pub fn first_offer(booking: Request) -> Slot? {
  :book(_, offer) = booking.action else panic("a cancellation has no offer")
  offer
}
