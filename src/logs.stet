// The requests that a node knows of, in the order that it runs them, and how two nodes compare and
// pass them on. The confirmed requests come first, in the office's order. The tentative ones
// follow, in the order of their ids.
import ./requests { Request, RequestId }

pub type Role = office | desk

// What a node already has, so that a neighbor can send it just the rest.
pub data Summary { confirmed: Size, tentative: Set<RequestId> }

// `confirmed` is a stretch of the office's order, which starts at position `from`.
pub data News { from: Size = 0, confirmed: List<Request> = [], tentative: List<Request> = [] }

pub fn News.is_empty(self) -> Bool { @confirmed.is_empty() and @tentative.is_empty() }

pub type Log {
  pub readonly role: Role,
  pub readonly confirmed: List<Request> = [],
  pub readonly tentative: List<Request> = [],
  confirmed_ids: Set<RequestId> = Set(),
}
  claim every id in @confirmed_ids { has_id(@confirmed, id) }
  claim every request in @confirmed { @confirmed_ids.has(request.id) }
  // Tentative requests are in the common order. None is there twice, or is also confirmed.
  claim is_in_common_order(@tentative)
  claim every request in @tentative { not has_id(@confirmed, request.id) }
  // The office leaves nothing tentative, and confirms nothing twice.
  claim if @role is :office { @tentative.is_empty() and has_no_repeats(@confirmed) }
  // A confirmed request keeps its place in the order, and no request is forgotten.
  claim every method {
    (old @confirmed).is_prefix_of(@confirmed) and @role == old @role
  }
  claim every method {
    every request in old @tentative { @knows(request.id) }
  }

pub spec fn has_id(list: [Request], id: RequestId) -> Bool {
  any request in list { request.id == id }
}

pub spec fn has_no_repeats(list: [Request]) -> Bool {
  every later in 0..list.size {
    every earlier in 0..later { list[earlier].id != list[later].id }
  }
}

// Whether each request that follows or cancels another comes later in the list than that one.
pub spec fn has_prerequisites_first(list: [Request]) -> Bool {
  every at, request in list {
    if request.prerequisite() is some(id) { has_id(list[..at], id) }
  }
}

pub spec fn is_in_common_order(list: [Request]) -> Bool {
  every later in 0..list.size {
    every earlier in 0..later { list[earlier].id < list[later].id }
  }
}

pub spec fn Log.knows(self, id: RequestId) -> Bool {
  has_id(@confirmed, id) or has_id(@tentative, id)
}

// Whether the log has this very request, with its title, its choices and all.
pub spec fn Log.holds(self, request: Request) -> Bool {
  @confirmed.has(request) or @tentative.has(request)
}

pub spec fn News.contradicts(self, request: Request) -> Bool {
  any other in @confirmed + @tentative { other.id == request.id and other != request }
}

// Whether the log has kept all that `earlier` had, with the confirmed requests in their places.
pub spec fn Log.extends(self, earlier: Log) -> Bool {
  @role == earlier.role and earlier.confirmed.is_prefix_of(@confirmed) and every id: RequestId {
    if earlier.knows(id) { @knows(id) }
  }
}

// Whether the log has all that the summary says, as it does ever after it gave that summary.
pub spec fn Log.covers(self, summary: Summary) -> Bool {
  summary.confirmed <= @confirmed.size and every id in summary.tentative { @knows(id) }
}

// Whether this news says only what the office's order says.
pub spec fn News.agrees_with(self, official: [Request]) -> Bool {
  every at, request in @confirmed {
    @from + at < official.size and official[@from + at] == request
  }
}

// Whether this news starts within that order or at its end, and matches it where they overlap.
pub spec fn News.continues(self, order: [Request]) -> Bool {
  @from <= order.size and every at, request in @confirmed {
    if @from + at < order.size { order[@from + at] == request }
  }
}

// Whether this news has each of the sender's confirmations that the summary doesn't count, at its
// right position, and each tentative request that the summary doesn't list, and nothing else.
pub spec fn News.answers(self, summary: Summary, sender: Log) -> Bool {
  @from == min(summary.confirmed, sender.confirmed.size)
    and @from + @confirmed.size == sender.confirmed.size
    and @agrees_with(sender.confirmed)
    and (every request in sender.tentative {
      summary.tentative.has(request.id) or @tentative.has(request)
    })
    and every request in @tentative {
      sender.tentative.has(request) and not summary.tentative.has(request.id)
    }
}

pub fn Log.new(role: Role) -> Log {
  claim result.role == role and result.confirmed.is_empty() and result.tentative.is_empty()

  Log { role }
}

// The id for a request that's made here now.
pub fn Log.next_id(self, desk: Str) -> RequestId {
  // It comes after every request that's known here, including any that it depends on.
  claim every request in @confirmed { request.id < result }
  claim every request in @tentative { request.id < result }
  claim result.desk.value == desk

  var latest = 0
  for request in @confirmed { latest = max(latest, request.id.stamp) }
  for request in @tentative { latest = max(latest, request.id.stamp) }
  RequestId { stamp: latest + 1, desk: Frozen.of(Text(desk)) }
}

pub fn Log.summary(self) -> Summary {
  claim result.confirmed == @confirmed.size
  claim every id: RequestId { result.tentative.has(id) == has_id(@tentative, id) }

  Summary { confirmed: @confirmed.size, tentative: Set.of(@tentative.map(request => request.id)) }
}

// Everything known here that the node with this summary lacks. It goes in one message, so that a
// request never arrives ahead of the one that it depends on.
pub fn Log.news_for(self, other: Summary) -> News {
  claim result.answers(other, self)

  from = min(other.confirmed, @confirmed.size)
  News {
    from,
    confirmed: copy @confirmed[from..],
    tentative: @tentative.filter(request => not other.tentative.has(request.id)),
  }
}

// Takes in news, which may be late or a repeat.
pub fn Log.learn(edit self, news: News) {
  claim every request in news.tentative { @knows(request.id) }

  // A tentative request stays just as it was, unless the news has a different one with its id.
  claim every request in old @tentative { @holds(request) or news.contradicts(request) }

  // No request comes from nowhere.
  claim every request in @tentative { (old @tentative).has(request) or news.tentative.has(request) }

  // The office confirms only requests that the news brings, and puts them in the common order.
  claim if @role is :office {
    is_in_common_order(@confirmed[(old @confirmed).size..])
      and every at in (old @confirmed).size..@confirmed.size { news.tentative.has(@confirmed[at]) }
  }

  // Confirmations are all taken in, unless they'd leave a gap.
  claim if @role is :desk and news.from <= (old @confirmed).size {
    @confirmed.size >= news.from + news.confirmed.size
  }

  // A desk confirms only what the news says is confirmed, and at the position that it says.
  claim if @role is :desk {
    every at in (old @confirmed).size..@confirmed.size {
      0 <= at - news.from < news.confirmed.size and @confirmed[at] == news.confirmed[at - news.from]
    }
  }

  if @role is :desk and news.from <= @confirmed.size < news.from + news.confirmed.size {
    confirm(edit @confirmed, edit @confirmed_ids, news.confirmed[@confirmed.size - news.from..])
  }

  @tentative = in_common_order(@tentative + news.tentative, @confirmed_ids)
  if @role is :office {
    confirm(edit @confirmed, edit @confirmed_ids, @tentative)
    @tentative.clear()
  }
}

fn confirm(edit confirmed: List<Request>, edit ids: Set<RequestId>, more: [Request]) {
  claim confirmed == old confirmed + more
  claim every id: RequestId { ids.has(id) == ((old ids).has(id) or has_id(more, id)) }

  confirmed.extend(more)
  for request in more { ids.add(request.id) }
}

// Sorts the requests by id, leaving out repeats and those that are confirmed.
fn in_common_order(take waiting: List<Request>, confirmed_ids: Set<RequestId>) -> List<Request> {
  claim every request in old waiting { confirmed_ids.has(request.id) or has_id(result, request.id) }
  claim every request in result {
    (old waiting).has(request) and not confirmed_ids.has(request.id)
  }

  claim is_in_common_order(result)

  waiting.retain(request => not confirmed_ids.has(request.id))
  waiting.sort_by(request => request.id)
  waiting.dedup_by(request => request.id)
  waiting
}

// Only claims use this and what follows. The results are optional because, to a proof, code that
// grows a list may not return.
pub fn Log.having_learned(self, news: News) -> Log? {
  var next = copy self
  next.learn(news)
  next
}

// Whether this log is what `before` becomes when it learns the news.
pub spec fn Log.results_from(self, before: Log, news: News) -> Bool {
  before.having_learned(news) is some(log) and identical(log, self)
}

// Whether this log is what a node gets by learning everything in the journal, in order.
pub spec fn Log.is_replay_of(self, journal: [News]) -> Bool {
  replayed(@role, journal) is some(log) and identical(log, self)
}

fn empty_log(role: Role) -> Log? { Log.new(role) }

pub spec fn replayed(role: Role, journal: [News]) -> Log? {
  last = journal.last() else return empty_log(role)
  before = replayed(role, journal[..journal.size - 1]) else return none
  before.having_learned(last)
}
