// Puts events and schedules into words.
import ./agreement
import ./entries { Entry, Standing, Turn, rank_of }
import ./networks { Event, Network, Refusal }
import ./nodes { Node, Notice }
import ./placing
import ./requests { Request, Slot, Wish }
import ./slot_text

pub fn event_line(event: Event) -> Text {
  what = match event.what {
    :notice(notice) => notice_text(notice)
    :refused(title, refusal) => "{title} is refused: {refusal_text(refusal)}"
    :refused_to_cancel(title, :unknown_booking) =>
      "cancel {title} is refused: the desk hasn't heard of it"
    :refused_to_cancel(title, refusal) => "cancel {title} is refused: {refusal_text(refusal)}"
    :crashed => "crashes"
    :restarted => "restarts"
  }

  "tick {event.tick}  {event.node}: {what}\n"
}

table refusal_text(refusal: Refusal) -> Str {
  :desk_is_down          => "the desk is down"
  :crashed_before_saving => "the desk crashed before saving it"
  :unknown_booking       => "the desk hasn't heard of the booking that it follows"
}

fn notice_text(notice: Notice) -> Text {
  match notice {
    :accepted(entry) => "{subject(entry.request)} is accepted: {standing_text(entry.standing())}"
    :confirmed(entry) => "{subject(entry.request)} is confirmed: {standing_text(entry.standing())}"
    :changed(entry, from) => "{subject(entry.request)} {change_text(entry, from)}"
  }
}

fn subject(request: Request) -> Text {
  if request.is_cancellation() { "cancel {request.title()}" } else { request.title() }
}

fn change_text(entry: Entry, from: Standing) -> Text {
  (now, was) = (standing_text(entry.standing()), standing_text(from))
  if entry.standing() is :canceled { return "is canceled (was {was})" }
  verb = match from {
    :canceled => return "is restored: {now}"
    :done | :blocked(_) => "changes"
    :placed(slot) if entry.is_worse_than(slot) => "is displaced"
    :placed(_) | :unplaced => "moves up"
  }

  "{verb}: {now} (was {was})"
}

fn standing_text(standing: Standing) -> Text {
  match standing {
    :unplaced => "unplaced"
    :placed(slot) => slot_text.format(slot)
    :canceled => "canceled"
    :done => "done"
    :blocked(by) => "blocked by {by}"
  }
}

// Shows the schedules of these nodes. Those that are the same are shown once, under all their
// names.
pub fn schedules_at(network: Network, nodes: [Size]) -> Text {
  var names_by_view = Map<Text, List<Text>>()
  for at in nodes {
    machine = network.machines[at]
    proof if machine.node() is some(node) { agreement.prerequisites_come_first(network, at, node) }
    view = if machine.node() is some(node) { schedule_text(node) } else { "  down\n" }
    names_by_view.get_or_insert(view, []).push_unique(machine.name)
  }

  var text = "\n"
  for view, names in names_by_view {
    text += "At tick {network.now}, {names.join(", ")}:\n{view}\n"
  }

  text
}

// Has a row for each booking, in the order that they're run. Under it is each better choice, with
// what's in its way.
fn schedule_text(node: Node) -> Text {
  proved require node.lists_prerequisites_first()
  claim never panics

  entries = node.schedule.entries
  width =
    entries.map(entry => entry.request.title().char_count()).max() else return "  no bookings\n"

  var text = ""
  for at, entry in entries {
    :book(wish, _) = entry.request.action else continue
    turn = Turn { step: at, row: at }
    prove placing.is_first_fit(entries[..at], turn, wish, entry.slot())
    status = if at < node.log.confirmed.size { "confirmed" } else { "tentative" }
    mark = if entry.is_displaced() { "  (displaced)" } else { "" }
    text += "  {status}  {wish.title.pad_end(width)}  {standing_text(entry.standing())}{mark}\n"
    for choice in wish.choices[..rank_of(wish, entry.slot())] {
      reason = reason_against(entries[..at], turn, wish, choice)
      text += "{" ".repeat(width + 17)}not {slot_text.format(choice)}: {reason}\n"
    }
  }

  text
}

fn reason_against(earlier: [Entry], turn: Turn, wish: Wish, choice: Slot) -> Text {
  proved require not placing.fits(earlier, turn, wish, choice)
  proved require if wish.after is some(id) {
    any other in earlier { other.request.id == id }
  }

  claim never panics

  obstacle = placing.obstacle(earlier, turn, wish, choice)
  match obstacle else panic("a better choice would have been given") {
    :taken(by) => "taken by {earlier[by].request.title()}"
    :not_after(id) => {
      other = earlier.last_where(each => each.request.id == id)
        else panic("a request comes after the one that it depends on")
      state = if other.slot() is none { "is unplaced" } else { "isn't over" }
      "{other.request.title()} {state}"
    }
  }
}

pub fn traffic_line(network: Network) -> Text {
  traffic = network.traffic
  sent = traffic.sent.with_noun("message", "messages")
  "{network.now.with_noun("tick", "ticks")}, {sent}, {traffic.duplicated.with_commas()} duplicated, "
    + "{traffic.lost.with_commas()} lost\n"
}
