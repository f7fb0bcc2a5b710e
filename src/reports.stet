// Puts events and schedules into words.
import ./agreement
import ./entries { Entry, Standing, Turn, rank_of }
import ./errands { Errand, Refusal }
import ./histories
import ./networks { Event, Network }
import ./nodes { Node }
import ./notices { Notice }
import ./placing { Obstacle }
import ./requests { Request }
import ./slot_text

pub fn event_line(event: Event) -> Text {
  what = match event.what {
    :notice(notice) => notice_text(notice)
    :refused(errand, refusal) => "{errand_text(errand)} is refused: {refusal_text(refusal)}"
    :crashed => "crashes"
    :restarted => "restarts"
  }

  "tick {event.tick}  {event.node}: {what}\n"
}

fn errand_text(errand: Errand) -> Text {
  match errand {
    :book(booking) => booking.title
    :retry(booking) => "retry {booking.title}"
    :cancel(title) => "cancel {title}"
  }
}

table refusal_text(refusal: Refusal) -> Str {
  :desk_is_down          => "the desk is down"
  :already_here          => "the desk already has it"
  :unknown_to_follow     => "the desk hasn't heard of the booking that it follows"
  :unknown_to_cancel     => "the desk hasn't heard of it"
  :accepted_elsewhere    => "another desk has already accepted it"
  :crashed_before_saving => "the desk crashed before saving it"
}

fn notice_text(notice: Notice) -> Text {
  match notice {
    :accepted(entry) => "{subject(entry.request)} is accepted: {standing_text(entry.standing())}"
    :confirmed(entry) => "{subject(entry.request)} is confirmed: {standing_text(entry.standing())}"
    :changed(entry, from) => "{subject(entry.request)} {change_text(entry, from)}"
    :hopeless(entry, canceled) =>
      "{entry.request.title()} can never be placed: {canceled.request.title()} is canceled"
  }
}

fn subject(request: Request) -> Text {
  if request.is_cancellation() { "cancel {request.title()}" } else { request.title() }
}

fn change_text(entry: Entry, from: Standing) -> Text {
  (now, was) = (standing_text(entry.standing()), standing_text(from))
  if entry.standing() is :canceled { return "is canceled (was {was})" }
  verb = match from {
    :canceled => return "is restored: {now}"
    :done | :blocked(_) => "changes"
    :placed(slot) if entry.is_worse_than(slot) => "is displaced"
    :placed(_) | :unplaced => "moves up"
  }

  "{verb}: {now} (was {was})"
}

fn standing_text(standing: Standing) -> Text {
  match standing {
    :unplaced => "unplaced"
    :placed(slot) => slot_text.format(slot)
    :canceled => "canceled"
    :done => "done"
    :blocked(by) => "blocked by {by}"
  }
}

// Shows the schedules of these nodes. Those that are the same are shown once, under all their
// names.
pub fn schedules_at(network: Network, nodes: [Size]) -> Text {
  var names_by_view = Map<Text, List<Text>>()
  for at in nodes {
    machine = network.machines[at]
    proof if machine.node() is some(node) { agreement.prerequisites_come_first(network, at, node) }
    view = if machine.node() is some(node) { schedule_text(node) } else { "  down\n" }
    names_by_view.get_or_insert(view, []).push_unique(machine.name)
  }

  var text = "\n"
  for view, names in names_by_view {
    text += "At tick {network.now}, {names.join(", ")}:\n{view}\n"
  }

  text
}

// Has a row for each booking, in the order that they're run. Under it is each better choice, with
// what was in its way at the booking's last try.
fn schedule_text(node: Node) -> Text {
  proved require node.lists_prerequisites_first()
  claim never panics

  entries = node.schedule.entries
  width =
    entries.map(entry => entry.request.title().char_count()).max() else return "  no bookings\n"

  last_cancellation = node.schedule.last_cancellation()
  proof histories.none_is_placed_since(entries, last_cancellation)
  var text = ""
  for entry in entries {
    :book(wish, _) = entry.request.action else continue
    proof if entry.canceled_at is none {
      histories.last_try_stands(entries, entry.position, last_cancellation)
    }

    status = if node.is_confirmed(entry) { "confirmed" } else { "tentative" }
    mark = if entry.is_displaced() { "  (displaced)" } else { "" }
    text += "  {status}  {wish.title.pad_end(width)}  {standing_text(entry.standing())}{mark}\n"
    if entry.canceled_at is not none { continue }

    turn = entry.last_try(last_cancellation)
    earlier = entries[..turn.step]
    for choice in wish.choices[..rank_of(wish, entry.slot())] {
      obstacle = placing.obstacle(earlier, turn, wish, choice, last_cancellation)
        else panic("a better choice would have been given")
      reason = obstacle_text(obstacle, earlier, turn)
      text += "{" ".repeat(width + 17)}not {slot_text.format(choice)}: {reason}\n"
    }
  }

  text
}

fn obstacle_text(obstacle: Obstacle, earlier: [Entry], turn: Turn) -> Text {
  proved require match obstacle {
    :taken(by) => by < earlier.size
    :not_after(id) => any other in earlier { other.request.id == id }
  }

  claim never panics

  match obstacle {
    :taken(by) => "taken by {earlier[by].request.title()}"
    :not_after(id) => {
      other = earlier.last_where(each => each.request.id == id)
        else panic("a request comes after the one that it depends on")
      state = if other.is_canceled_by(turn.step) {
        "is canceled"
      } else if other.holds_at(turn) {
        "isn't over"
      } else {
        "is unplaced"
      }

      "{other.request.title()} {state}"
    }
  }
}

pub fn traffic_line(network: Network) -> Text {
  traffic = network.traffic
  sent = traffic.sent.with_noun("message", "messages")
  "{network.now.with_noun("tick", "ticks")}, {sent}, {traffic.duplicated.with_commas()} duplicated, "
    + "{traffic.lost.with_commas()} lost\n"
}
