// What a desk tells its teachers. Each notice is about what one piece of news did to a row, so a
// repeat of the news gives none, and a restart that learns it again works out the same ones.
import ./entries { Entry, Standing }
import ./nodes { Node }
import ./requests { RequestId }
import ./schedules { EntryChange, Rerun }
import ./steps

// Only the desk where a request was made gives notices about it.
pub type Notice =
  | accepted(Entry)
  | changed(Entry, from: Standing)
  | confirmed(Entry)
  | hopeless(Entry, canceled: Entry)  // It can never be placed, since that booking is canceled.

// The row that it's about.
fn Notice.entry(self) -> read Entry {
  match self {
    :accepted(entry) | :changed(entry, _) | :confirmed(entry) | :hopeless(entry, _) => entry
  }
}

// Whether the notice says what the node's schedule does.
pub spec fn Notice.is_true_of(self, node: Node) -> Bool {
  match self {
    :accepted(entry) | :changed(entry, _) => node.schedule.entries.has(entry)
    :confirmed(entry) => node.schedule.entries.has(entry) and node.is_confirmed(entry)
    :hopeless(entry, canceled) => node.schedule.entries.has(entry)
      and entry.standing() is :unplaced
      and node.schedule.entries.has(canceled)
      and steps.was_canceled(canceled, node.log.confirmed.size)
      and schedules.is_behind(node.schedule.entries, entry.position, canceled.position)
  }
}

// The notices for a piece of news that the node has just learned, with this rerun. Before it, the
// first `settled` requests were confirmed.
pub fn due(node: Node, settled: Size, rerun: Rerun) -> List<Notice> {
  claim every notice in result { notice.is_true_of(node) }

  (name, entries, confirmed) = (node.name[..], node.schedule.entries[..], node.log.confirmed.size)
  newly_hopeless = node.schedule.newly_hopeless(settled, confirmed)
  var found = List<Notice>()
  for entry in entries[node.schedule.reach_of(settled)..] {
    if entry.request.id.desk.value != name { continue }

    // A request is added to the schedule just once, and each change is from what was last told.
    change = rerun.change_to(entry)
    if change is :added { found.push(:accepted(entry)) }
    if change is :changed(from) { found.push(:changed(entry, from)) }
    if is_newly_confirmed(node, entry, change, settled) { found.push(:confirmed(entry)) }
    if may_be_newly_hopeless(entry, change, newly_hopeless)
        and node.schedule.hopeless_cause(entry.position, confirmed) is some(cause) {
      found.push(:hopeless(entry, entries[cause]))
    }
  }

  // Those about cancellations come first, and the sort is stable.
  found.sort_by(notice => not notice.entry().request.is_cancellation())
  found
}

// A teacher is told when their row turns confirmed, or changes and is still confirmed. If one of
// the `settled` steps decided it, and it hasn't changed, they've been told already.
fn is_newly_confirmed(node: Node, entry: Entry, change: EntryChange, settled: Size) -> Bool {
  node.is_confirmed(entry) and (entry.decided_at() >= settled or change is :changed(_))
}

// A teacher whose booking is unplaced is told when it turns hopeless, or when it's accepted if it's
// hopeless from the start. So this says when to look for a `hopeless_cause`. They're told just
// once, since a confirmed cancellation is never taken back. Nor is anyone missed, since nothing
// that's hopeless is ever placed or restored: if it's unplaced later, it was unplaced then.
fn may_be_newly_hopeless(
  entry: Entry,
  change: EntryChange,
  newly_hopeless: Set<RequestId>,
) -> Bool {
  (change is :added or newly_hopeless.has(entry.request.id)) and entry.standing() is :unplaced
}
