// What always holds of the machines of a network and the messages between them, and why a save
// keeps it so. `Network` claims these, and agreement.stet draws the rules in NOTES.md from them.
// They're about what each machine has saved, so they cover those that are down. Nothing here is
// run.
import ./logs {
  Log, News, Summary, has_id, has_no_repeats, has_prerequisites_first, is_in_common_order,
}
import ./machines { Machine }
import ./requests { Request, RequestId }

// The order that the office has made permanent so far.
pub spec fn official(machines: [Machine]) -> [Request] {
  if machines.size > 0 { machines[0].saved.confirmed } else { [] }
}

// The first machine is the only office, and each has confirmed the first few of its order.
pub spec fn are_in_step(machines: [Machine]) -> Bool {
  machines.size > 0 and every at, machine in machines {
    (machine.saved.role is :office) == (at == 0)
      and machine.saved.confirmed.is_prefix_of(official(machines))
  }
}

// Whether these are the same machines later on, and none has taken back anything that it had saved.
pub spec fn have_grown(before: [Machine], after: [Machine]) -> Bool {
  after.size == before.size and every at in 0..before.size {
    after[at].name == before[at].name and after[at].saved.extends(before[at].saved)
  }
}

pub spec fn have_saved_nothing(before: [Machine], after: [Machine]) -> Bool {
  after.size == before.size
    and every at in 0..before.size { identical(after[at].saved, before[at].saved) }
}

// Whether each of these very requests is among the others, and not just one with its id.
pub spec fn are_among(requests: [Request], others: [Request]) -> Bool {
  every request in requests { others.has(request) }
}

pub spec fn hold_only(machines: [Machine], accepted: [Request]) -> Bool {
  every machine in machines {
    are_among(machine.saved.confirmed, accepted) and are_among(machine.saved.tentative, accepted)
  }
}

// Whether each accepted request is saved at the desk that accepted it.
pub spec fn keep_their_own(machines: [Machine], accepted: [Request]) -> Bool {
  every request in accepted {
    any machine in machines {
      machine.name == request.id.desk.value and machine.saved.knows(request.id)
    }
  }
}

// Whether this is a request that the machine has just drafted.
pub spec fn is_new_at(machine: Machine, request: Request) -> Bool {
  request.id.desk.value == machine.name
    and not machine.saved.knows(request.id)
    and sorts_after_prerequisite(request)
    and every id: RequestId {
      if machine.saved.knows(id) { id < request.id }
    }
}

pub spec fn sorts_after_prerequisite(request: Request) -> Bool {
  if request.prerequisite() is some(id) { id < request.id }
}

// Whether no machine has a request without the one that it follows or cancels. The office's order
// covers the confirmed ones.
pub spec fn have_prerequisites(machines: [Machine]) -> Bool {
  has_prerequisites_first(official(machines))
    and every machine in machines { knows_prerequisites(machine.saved) }
}

pub spec fn knows_prerequisites(log: Log) -> Bool {
  every request in log.tentative {
    if request.prerequisite() is some(id) { log.knows(id) }
  }
}

// Whether the news joins on to what the log has. It leaves no gap in the office's order, and any
// request that it needs and doesn't bring is already there.
pub spec fn leaves_no_gap(news: News, log: Log) -> Bool {
  news.from <= log.confirmed.size and every request in news.tentative {
    if request.prerequisite() is some(id) {
      log.knows(id) or has_id(news.confirmed, id) or has_id(news.tentative, id)
    }
  }
}

pub spec fn are_settled(machines: [Machine]) -> Bool {
  every machine in machines {
    machine.node() is not none
      and machine.saved.tentative.is_empty()
      and machine.saved.confirmed.size == official(machines).size
  }
}

// Once no desk has anything left to pass on, the office has confirmed every accepted request.
pub proof fn settled_is_complete(machines: [Machine], accepted: [Request]) {
  require are_settled(machines), are_in_step(machines), has_no_repeats(accepted)
  require hold_only(machines, accepted), keep_their_own(machines, accepted)
  claim every machine in machines { are_among(accepted, machine.saved.confirmed) }

  prove are_among(accepted, official(machines))
}

// An answer has whatever its requests follow or cancel, unless the summary shows that the asker has
// that.
pub proof fn answer_leaves_no_gap(
  news: News,
  sender: Log,
  asker: Log,
  summary: Summary,
  order: [Request],
) {
  require sender.confirmed.is_prefix_of(order), asker.confirmed.is_prefix_of(order)
  require knows_prerequisites(sender), asker.covers(summary)
  require news.answers(summary, sender)
  claim leaves_no_gap(news, asker)

  // All that the sender knows of is in the answer, or else the asker has it.
  prove every id: RequestId {
    if sender.knows(id) {
      asker.knows(id) or has_id(news.confirmed, id) or has_id(news.tentative, id)
    }
  }
}

// `after` is the machines once the one at `at` has saved the news.
pub proof fn saving_keeps_prerequisites(before: [Machine], at: Int, news: News, after: [Machine]) {
  require 0 <= at < before.size and after.size == before.size
  require every other in 0..before.size { other == at or identical(after[other], before[other]) }
  require after[at].name == before[at].name, after[at].saved.results_from(before[at].saved, news)
  require are_in_step(before), have_prerequisites(before)
  require news.agrees_with(official(before)), leaves_no_gap(news, before[at].saved)
  require every request in news.tentative { sorts_after_prerequisite(request) }
  claim have_grown(before, after), have_prerequisites(after)

  learning_keeps_prerequisites(before[at].saved, news, after[at].saved, official(before))
}

// The office confirms what arrives together in the order of its ids, which puts a sitting before
// its talk. `order` is the office's, before the news.
proof fn learning_keeps_prerequisites(before: Log, news: News, after: Log, order: [Request]) {
  require after.results_from(before, news), leaves_no_gap(news, before), knows_prerequisites(before)
  require before.confirmed.is_prefix_of(order),
    news.agrees_with(order),
    has_prerequisites_first(order)
  require if before.role is :office { before.confirmed == order }
  require every request in news.tentative { sorts_after_prerequisite(request) }
  claim knows_prerequisites(after)
  claim if before.role is :office { has_prerequisites_first(after.confirmed) }
}
