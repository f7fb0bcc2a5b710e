// What a teacher comes to a desk for, and the request that the desk makes of it or why it can't.
import ./nodes { Node }
import ./requests { Choices, Request, RequestId, Wish }

// What a `book` line says. `after` is the title of the booking that this one has to follow.
pub data Booking { title: Text, choices: Choices, after: Text? = none }

// A retry is taken just as a first try would be. Only a refusal's wording tells them apart.
pub type Errand = book(Booking) | retry(Booking) | cancel(title: Text)

// If several of these are true, the teacher is given the first.
pub type Refusal =
  | desk_is_down
  | already_here
  | unknown_to_follow
  | unknown_to_cancel
  | accepted_elsewhere
  | crashed_before_saving

// `ids_by_title` has every booking that any desk has accepted. It fails with a Refusal.
pub fn Errand.draft(self, node: Node, ids_by_title: Map<Text, RequestId>) -> Request {
  match self {
    :book(booking) | :retry(booking) => booking.draft(node, ids_by_title)
    :cancel(title) => {
      id = ids_by_title.get(title) else fail Refusal.unknown_to_cancel
      node.draft_cancellation(id, title) catch _ { fail Refusal.unknown_to_cancel }
    }
  }
}

fn Booking.draft(self, node: Node, ids_by_title: Map<Text, RequestId>) -> Request {
  if ids_by_title.get(@title) is some(id) and node.has_heard_of(id) { fail Refusal.already_here }

  var wish = Wish { title: @title, choices: @choices }
  if @after is some(other) {
    wish.after = ids_by_title.get(other) else fail Refusal.unknown_to_follow
  }

  request = node.draft(wish) catch _ { fail Refusal.unknown_to_follow }

  // The desk would take it, and the teacher would end up with two bookings. Only the teacher knows
  // that they weren't turned away.
  if ids_by_title.has(@title) { fail Refusal.accepted_elsewhere }
  request
}

// Whether `now` has one request more than `before`, and that's the one that the teacher came for.
pub spec fn adds_request(before: [Request], now: [Request], errand: Errand) -> Bool {
  if now.size != before.size + 1 { return false }
  action = now[before.size].action
  match errand {
    :book(booking) | :retry(booking) => action is :book(wish, _)
      and wish.title == booking.title
      and wish.choices == booking.choices
      and match booking.after {
        none => wish.after is none
        some(other) => wish.after is some(id) and is_title_of(other, id, before)
      }
    :cancel(title) =>
      action is :cancel(id, named) and named == title and is_title_of(title, id, before)
  }
}

pub spec fn is_title_of(title: Str, id: RequestId, requests: [Request]) -> Bool {
  any request in requests {
    request.id == id and request.action is :book(wish, _) and wish.title == title
  }
}
