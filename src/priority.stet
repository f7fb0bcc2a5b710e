// Why a request never goes ahead of one that its desk had heard of. That's rule 8 in NOTES.md. Part
// of rule 3 is a case of it, since a desk has always heard of the booking that a request follows or
// cancels. `Network` claims this of its machines and messages. Nothing here is run.
import ./logs { Log, News, Summary, has_id }
import ./machines { Machine }
import ./requests { Request, RequestId }
import ./soundness { are_in_step, have_grown, official }

// The desk that accepted `second` had already heard of `first`.
pub data Priority { first: RequestId, second: RequestId }

// All that this log knows of has priority over the request `second`, which its desk is accepting.
pub spec fn priorities_over(second: RequestId, log: Log) -> [Priority] {
  claim every priority in result { log.knows(priority.first) and priority.second == second }
  claim every first: RequestId {
    if log.knows(first) { result.has(Priority { first, second }) }
  }

  (log.confirmed + log.tentative).map(known => Priority { first: known.id, second })
}

// Whether the booking that each request follows or cancels has priority over that request.
pub spec fn cover_prerequisites(priorities: [Priority], requests: [Request]) -> Bool {
  every request in requests {
    if request.prerequisite() is some(first) {
      priorities.has(Priority { first, second: request.id })
    }
  }
}

// Whether the second request comes after the first, if it's in this order at all.
pub spec fn Priority.is_kept_in(self, order: [Request]) -> Bool {
  every at, request in order {
    if request.id == @second { has_id(order[..at], @first) }
  }
}

// Whether the common order and the office's both keep it, and no machine has the second request
// without the first.
pub spec fn Priority.is_kept_by(self, machines: [Machine]) -> Bool {
  @first < @second
    and @is_kept_in(official(machines))
    and every machine in machines { @is_known_to(machine.saved) }
}

pub spec fn Priority.is_known_to(self, log: Log) -> Bool {
  if has_id(log.tentative, @second) { log.knows(@first) }
}

// Whether news of the second request brings the first too, unless the log already has that.
pub spec fn Priority.travels_with(self, news: News, log: Log) -> Bool {
  if has_id(news.tentative, @second) {
    log.knows(@first) or has_id(news.confirmed, @first) or has_id(news.tentative, @first)
  }
}

// `order` is the office's.
pub proof fn answer_keeps(
  priorities: [Priority],
  news: News,
  sender: Log,
  asker: Log,
  summary: Summary,
  order: [Request],
) {
  require sender.confirmed.is_prefix_of(order), asker.confirmed.is_prefix_of(order)
  require asker.covers(summary), news.answers(summary, sender)
  require every priority in priorities { priority.is_known_to(sender) }
  claim every priority in priorities { priority.travels_with(news, asker) }

  // All that the sender knows of is in the answer, or else the asker has it.
  prove every id: RequestId {
    if sender.knows(id) {
      asker.knows(id) or has_id(news.confirmed, id) or has_id(news.tentative, id)
    }
  }
}

// `after` is the machines once the one at `at` has saved the news.
pub proof fn saving_keeps(
  priorities: [Priority],
  before: [Machine],
  at: Int,
  news: News,
  after: [Machine],
) {
  require 0 <= at < before.size and after.size == before.size
  require every other in 0..before.size { other == at or identical(after[other], before[other]) }
  require after[at].name == before[at].name, after[at].saved.results_from(before[at].saved, news)
  require are_in_step(before)
  require news.agrees_with(official(before)), news.from <= before[at].saved.confirmed.size
  require every priority in priorities {
    priority.is_kept_by(before) and priority.travels_with(news, before[at].saved)
  }

  claim have_grown(before, after)
  claim every priority in priorities { priority.is_kept_by(after) }

  prove every priority in priorities { priority.is_kept_by(after) } by {
    learning_keeps(priority, before[at].saved, news, after[at].saved, official(before))
  }
}

// The office confirms what arrives together in the common order. `order` is the office's, before
// the news.
proof fn learning_keeps(priority: Priority, before: Log, news: News, after: Log, order: [Request]) {
  require after.results_from(before, news), news.from <= before.confirmed.size
  require before.confirmed.is_prefix_of(order), news.agrees_with(order)
  require if before.role is :office { before.confirmed == order }
  require priority.first < priority.second, priority.is_kept_in(order)
  require priority.is_known_to(before), priority.travels_with(news, before)
  claim priority.is_known_to(after)
  claim if before.role is :office { priority.is_kept_in(after.confirmed) }
}

// A node runs its confirmed requests and then its tentative ones, and that order keeps it too.
pub proof fn each_order_keeps(priority: Priority, machines: [Machine], at: Size) {
  require are_in_step(machines), priority.is_kept_by(machines), at < machines.size

  spec log = machines[at].saved
  claim priority.is_kept_in(log.confirmed + log.tentative)
}
