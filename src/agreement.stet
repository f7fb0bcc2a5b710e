// The rules in NOTES.md that compare one node with another, or with itself at another time. They
// follow from the claims on `Network`, so they hold after any faults. They're in the order of their
// numbers, each with its own helpers after it. Nothing here is run.
import ./entries { Entry }
import ./histories { same_order_same_steps }
import ./logs { Log, Summary, has_id, has_no_repeats, has_prerequisites_first }
import ./machines { Machine }
import ./networks { Network }
import ./nodes { Node }
import ./notices { Notice }
import ./priority { Priority, each_order_keeps }
import ./requests { Request, RequestId }
import ./schedules { is_behind }
import ./soundness { are_among, official }
import ./steps { agree_up_to }

pub proof fn time_adds_up(first: Network, second: Network, third: Network) {
  require second.comes_after(first), third.comes_after(second)
  claim third.comes_after(first)
}

// Rule 3. A talk is run after its sitting, so it's never unplaced just because news is missing.
pub proof fn prerequisites_come_first(network: Network, at: Size, node: Node) {
  require network.runs(at, node)
  claim node.lists_prerequisites_first()

  prerequisites_are_saved_first(network, at)
}

// Rule 3. That's so of what each machine has saved, even while it's down.
pub proof fn prerequisites_are_saved_first(network: Network, at: Size) {
  require at < network.machines.size

  spec order = network.machines[at].saved.confirmed + network.machines[at].saved.tentative
  claim has_prerequisites_first(order)

  prove every pair in network.priorities { pair.is_kept_in(order) } by {
    each_order_keeps(pair, network.machines, at)
  }

  prove are_among(order, network.accepted)
}

// Rule 4. A place that a node has confirmed never moves there, and is lost only to a cancellation
// of that very booking. A booking that it has confirmed as canceled stays so, and a cancellation
// keeps its confirmed outcome. Only a cancellation changes a booking that's confirmed as unplaced.
pub proof fn confirmed_stays(then: Network, now: Network, at: Size, was: Node, node: Node) {
  require now.comes_after(then), then.runs(at, was), now.runs(at, node)
  claim every entry in was.schedule.entries {
    if was.is_confirmed(entry) { has_kept(node, entry) }
  }

  confirmed_holds_elsewhere(then, at, was, now, at, node)
}

// Rule 4. The same goes for any other node, once it has confirmed as many requests.
pub proof fn confirmed_holds_elsewhere(
  then: Network,
  here: Size,
  was: Node,
  now: Network,
  there: Size,
  node: Node,
) {
  require now.comes_after(then), then.runs(here, was), now.runs(there, node)
  require was.log.confirmed.size <= node.log.confirmed.size
  claim every entry in was.schedule.entries {
    if was.is_confirmed(entry) { has_kept(node, entry) }
  }

  confirmed_steps_agree(was, node)
  prove every entry in was.schedule.entries {
    if was.is_confirmed(entry) { has_kept(node, entry) }
  } by {
    confirmed_entry_stays(was, node, entry.position)
  }
}

proof fn confirmed_entry_stays(was: Node, node: Node, at: Size) {
  spec count = was.log.confirmed.size

  require count <= node.log.confirmed.size,
    agree_up_to(was.schedule.entries, node.schedule.entries, count)
  require at < was.schedule.entries.size

  spec entry = was.schedule.entries[at]
  claim if was.is_confirmed(entry) { has_kept(node, entry) }

  if was.is_confirmed(entry) {
    histories.grant_was_first_fit(node.schedule.entries, at)
    histories.canceled_on_request(node.schedule.entries, at)
  }
}

pub spec fn has_kept(node: Node, was: Entry) -> Bool {
  entry = node.schedule.entries.get(was.position) else return false
  entry.request == was.request and match was.standing() {
    :unplaced if entry.standing() is not :unplaced => {
      node.schedule.entries.get(entry.decided_at()) is some(cause)
        and cause.request.is_cancellation()
    }
    :placed(_) if entry.standing() is :canceled => any other in node.schedule.entries {
      other.request.action is :cancel(id, _) and id == was.request.id and other.standing() is :done
    }
    else => entry.standing() == was.standing() and node.is_confirmed(entry)
  }
}

// Rule 4. If any two nodes ever confirm a place for a request, they give it the same room and time.
pub proof fn never_confirmed_elsewhere(
  then: Network,
  here: Size,
  a: Node,
  now: Network,
  there: Size,
  b: Node,
) {
  require now.comes_after(then), then.runs(here, a), now.runs(there, b)
  claim every first in a.schedule.entries {
    every second in b.schedule.entries {
      if first.request.id == second.request.id
          and a.is_confirmed(first)
          and b.is_confirmed(second) {
        first.slot() is none or second.slot() is none or first.slot() == second.slot()
      }
    }
  }

  prove a.log.confirmed.is_prefix_of(official(now.machines))
  prove b.log.confirmed.is_prefix_of(official(now.machines))

  if a.log.confirmed.size <= b.log.confirmed.size {
    confirmed_steps_agree(a, b)
  } else {
    confirmed_steps_agree(b, a)
  }
}

// Rule 5. The desk that accepted a request shows it whenever it's up, just as it was accepted.
pub proof fn accepted_is_shown(network: Network, at: Size, node: Node, request: Request) {
  require network.runs(at, node), network.accepted.has(request), request.id.desk.value == node.name
  claim node.shows(request)

  known_is_shown(network, at, node, request)
}

// Rule 5. So does any other node, once it has shown it.
pub proof fn shown_stays(then: Network, now: Network, at: Size, was: Node, node: Node) {
  require now.comes_after(then), then.runs(at, was), now.runs(at, node)
  claim every entry in was.schedule.entries { node.shows(entry.request) }

  each_is_booked_once(then, at, was)
  rows_are_the_log(was)
  prove every entry in was.schedule.entries { node.shows(entry.request) } by {
    known_is_shown(now, at, node, entry.request)
  }
}

// Rule 5. A node shows only requests that were accepted, and none of them twice.
pub proof fn each_is_booked_once(network: Network, at: Size, node: Node) {
  require network.runs(at, node)
  claim every entry in node.schedule.entries { network.accepted.has(entry.request) }
  claim node.schedule.entries.all_distinct(entry => entry.request.id)

  rows_are_the_log(node)
  prove has_no_repeats(node.log.confirmed)
}

// Rule 5. However often a booking is retried, and wherever, its title stands for one request. So no
// node has two rows for it, and what rule 4 says of a request is true of the teacher's booking.
pub proof fn one_request_per_title(
  then: Network,
  here: Size,
  a: Node,
  now: Network,
  there: Size,
  b: Node,
) {
  require now.comes_after(then), then.runs(here, a), now.runs(there, b)
  claim every first in a.schedule.entries {
    every second in b.schedule.entries {
      if first.request.action is :book(one, _) and second.request.action is :book(other, _) {
        one.title != other.title or first.request == second.request
      }
    }
  }

  each_is_booked_once(then, here, a)
  each_is_booked_once(now, there, b)
}

proof fn known_is_shown(network: Network, at: Size, node: Node, request: Request) {
  require network.runs(at, node), network.accepted.has(request), node.log.knows(request.id)
  claim node.shows(request)

  prove node.log.holds(request)
}

proof fn rows_are_the_log(node: Node) {
  spec confirmed = node.log.confirmed.size
  claim every at, entry in node.schedule.entries {
    entry.request
      == if at < confirmed { node.log.confirmed[at] } else { node.log.tentative[at - confirmed] }
  }
}

// Rule 6. Two desks that have heard of the same requests, and of the same confirmations, show the
// same schedule. It doesn't matter who told them, in what order or how often.
pub proof fn same_news_same_schedule(network: Network, here: Size, a: Node, there: Size, b: Node) {
  require network.runs(here, a),
    network.runs(there, b),
    here != networks.office,
    there != networks.office
  require have_heard_the_same(network.machines[here], network.machines[there])
  claim a.schedule.entries == b.schedule.entries and a.log.confirmed.size == b.log.confirmed.size

  has_all_that_it_heard(network, here, a, there, b)
  has_all_that_it_heard(network, there, b, here, a)

  // Both are the first few of the office's order, and there are as many of each.
  prove a.log.confirmed == b.log.confirmed
  same_members_sorted(a.log.tentative, b.log.tentative, (x, y) => x.id < y.id)
  same_log_same_schedule(a, b)
}

pub spec fn have_heard_the_same(a: Machine, b: Machine) -> Bool {
  every request: Request {
    a.has_heard_of(request) == b.has_heard_of(request)
      and a.has_heard_confirmed(request) == b.has_heard_confirmed(request)
  }
}

proof fn has_all_that_it_heard(network: Network, here: Size, a: Node, there: Size, b: Node) {
  require network.runs(here, a),
    network.runs(there, b),
    here != networks.office,
    there != networks.office
  require have_heard_the_same(network.machines[here], network.machines[there])
  claim a.log.confirmed.size <= b.log.confirmed.size
  claim every request in a.log.tentative { b.log.holds(request) }

  prove every request in a.log.confirmed { network.machines[here].has_heard_confirmed(request) }
  prove every request in a.log.confirmed { b.log.confirmed.has(request) }
  prove if a.log.confirmed.size > b.log.confirmed.size {
    b.log.confirmed.has(a.log.confirmed[b.log.confirmed.size])
  }

  prove every request in a.log.tentative { network.machines[here].has_heard_of(request) }
  prove every request in a.log.tentative { b.log.knows(request.id) }
}

// Rule 6. One answer brings a node up to date: it then knows of every request that the sender did.
// That's so even if it has heard other news since it gave its summary.
pub fn one_answer_is_enough(
  take log: Log,
  sender: Log,
  summary: Summary,
  office: Log,
) -> ProofOnly<Bool> {
  proved require log.covers(summary)
  proved require log.confirmed.is_prefix_of(office.confirmed)
  proved require sender.confirmed.is_prefix_of(office.confirmed)
  proved require if log.role is :office { log.confirmed == office.confirmed }
  claim result

  log.learn(sender.news_for(summary))
  proof_only(
    sender.confirmed.is_prefix_of(log.confirmed)
      and every request in sender.tentative { log.knows(request.id) },
  )
}

// Rule 8. No node ever runs a request ahead of one that its desk had heard of, or without it.
pub proof fn priority_is_kept(
  then: Network,
  now: Network,
  at: Size,
  node: Node,
  priority: Priority,
) {
  require now.comes_after(then), then.priorities.has(priority), now.runs(at, node)
  claim every row, entry in node.schedule.entries {
    if entry.request.id == priority.second {
      any other in node.schedule.entries[..row] { other.request.id == priority.first }
    }
  }

  each_order_keeps(priority, now.machines, at)
}

// Rule 9. If node `a` tells a teacher that their booking can never be placed, no node `b` confirms
// a place for it, whether that's earlier or later. `now` is any time after both.
pub proof fn hopeless_is_never_placed(
  told_at: Network,
  here: Size,
  a: Node,
  notice: Notice,
  seen_at: Network,
  there: Size,
  b: Node,
  now: Network,
) {
  require now.comes_after(told_at), told_at.runs(here, a), notice.is_true_of(a)
  require now.comes_after(seen_at), seen_at.runs(there, b)
  claim if notice is :hopeless(told, _) {
    every entry in b.schedule.entries {
      if entry.request.id == told.request.id and b.is_confirmed(entry) { entry.slot() is none }
    }
  }

  each_is_booked_once(told_at, here, a)
  each_is_booked_once(seen_at, there, b)
  prove a.log.confirmed.is_prefix_of(official(now.machines))
  prove b.log.confirmed.is_prefix_of(official(now.machines))

  if notice is :hopeless(told, canceled) {
    if b.log.confirmed.size <= a.log.confirmed.size {
      // `a` would have that place too.
      confirmed_steps_agree(b, a)
    } else {
      // `b` has the cancellation too.
      confirmed_steps_agree(a, b)
      prove not has_a_place(b, canceled.request.id)
      none_is_placed_behind(a, b, told.position, canceled.position)
    }
  }
}

spec fn has_a_place(node: Node, id: RequestId) -> Bool {
  any entry in node.schedule.entries { entry.request.id == id and entry.slot() is not none }
}

// `at` and `ahead` are positions at node `a`.
proof fn none_is_placed_behind(a: Node, b: Node, at: Size, ahead: Size) {
  spec entries = a.schedule.entries

  require is_behind(entries, at, ahead), not has_a_place(b, entries[ahead].request.id)
  require every first in entries {
    every second in b.schedule.entries {
      first.request.id != second.request.id or first.request == second.request
    }
  }

  claim not has_a_place(b, entries[at].request.id)

  decreases at - ahead

  prove every next in ahead + 1..=at {
    if entries[next].request.follows(entries[ahead].request.id)
        and (next == at or is_behind(entries, at, next)) {
      not has_a_place(b, entries[at].request.id)
    }
  } by {
    // By rule 3, the next in the chain has no place either.
    prove not has_a_place(b, entries[next].request.id)
    if next != at { none_is_placed_behind(a, b, at, next) }
  }
}

// Rule 10. A crash and a restart change nothing that a node shows. It has every booking that it
// had, whether confirmed or tentative, in the same place and with the same standing.
pub fn survives_crash(take machine: Machine, ticks: Size) -> ProofOnly<Bool> {
  claim result

  before = copy machine.node() else return proof_only(true)
  machine.crash(ticks)
  _ = machine.restart()
  after = machine.node() else return proof_only(false)
  proof same_log_same_schedule(before, after)
  proof_only(identical(before.log, after.log) and before.schedule.entries == after.schedule.entries)
}

// The rest are helpers that several of the rules share.

// If `b` has confirmed all that `a` has, each of those requests did just the same at both.
pub proof fn confirmed_steps_agree(a: Node, b: Node) {
  require a.log.confirmed.is_prefix_of(b.log.confirmed)
  claim agree_up_to(a.schedule.entries, b.schedule.entries, a.log.confirmed.size)

  same_order_same_steps(a.schedule.entries, b.schedule.entries, a.log.confirmed.size)
}

pub proof fn same_log_same_schedule(a: Node, b: Node) {
  require a.log.confirmed == b.log.confirmed and a.log.tentative == b.log.tentative
  claim a.schedule.entries == b.schedule.entries

  same_order_same_steps(a.schedule.entries, b.schedule.entries, a.schedule.entries.size)
}
