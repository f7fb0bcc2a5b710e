// The rules that each desk, and the office, follows. A node does no input or output. Whoever runs
// it has to add each piece of news that it learns to the node's journal, and never sends or
// shows anything that isn't in the journal.
import ./entries { Entry }
import ./histories
import ./logs { Log, News, Role }
import ./notices { Notice }
import ./placing
import ./requests { Request, RequestId, Wish }
import ./schedules { Schedule }
import ./steps { agree_up_to }

pub type Node { pub readonly name: Text, pub readonly log: Log, pub readonly schedule: Schedule }
  // The schedule is never stale: it has each request of the log, in the log's order.
  claim @schedule.entries.size == @log.confirmed.size + @log.tentative.size
  claim every at, request in @log.confirmed { @schedule.entries[at].request == request }
  claim every at, request in @log.tentative {
    @schedule.entries[@log.confirmed.size + at].request == request
  }
  // What a confirmed request did is never taken back.
  claim every method {
    old @log.confirmed.size <= @log.confirmed.size
      and agree_up_to(old @schedule.entries, @schedule.entries, old @log.confirmed.size)
  }

pub spec fn Node.shows(self, request: Request) -> Bool {
  any entry in @schedule.entries { entry.request == request }
}

// Whether each request that follows or cancels another is run, and listed, after that one.
pub spec fn Node.lists_prerequisites_first(self) -> Bool {
  every at, entry in @schedule.entries {
    if entry.request.prerequisite() is some(id) {
      any other in @schedule.entries[..at] { other.request.id == id }
    }
  }
}

// Whether the entry's request is confirmed, and so is any cancellation that canceled it or gave it
// its place.
pub fn Node.is_confirmed(self, entry: Entry) -> Bool {
  spec count = @log.confirmed.size
  claim if @schedule.entries.has(entry) {
    result
      == (entry.position < count
        and (if entry.grant is some(grant) { grant.step < count })
        and if entry.canceled_at is some(step) { step < count })
  }

  proof if @schedule.entries.has(entry) {
    histories.grant_was_first_fit(@schedule.entries, entry.position)
  }

  entry.decided_at() < @log.confirmed.size
}

pub data UnknownBooking {}

pub fn Node.new(name: Str, role: Role) -> Node {
  claim result.name == name
  claim result.log.role == role and result.log.is_replay_of([])

  Node { name, log: Log.new(role), schedule: Schedule.new() }
}

// Learns the journal's records from position `from` on, with just one rerun and no notices.
pub fn Node.catch_up(edit self, journal: [News], from: Size) {
  proved require from <= journal.size and @log.is_replay_of(journal[..from])
  claim @name == old @name and @log.role == old @log.role
  claim @log.is_replay_of(journal)

  settled = @log.confirmed.size
  for at in from..journal.size { @log.learn(journal[at]) }

  _ = @schedule.rerun(settled, @log.confirmed[settled..] + @log.tentative)
}

// Turns a wish into a request, which is accepted once it's been saved and learned like other news.
pub fn Node.draft(self, wish: Wish) -> Request {
  claim fails == (wish.after is some(id) and not @log.knows(id))
  claim if succeeds { result.id.desk.value == @name and not @log.knows(result.id) }
  claim if succeeds {
    result.action is :book(asked, first_offer)
      and asked == wish
      and placing.is_first_fit(@schedule.entries, @schedule.next_turn(), wish, first_offer)
  }

  claim if succeeds and wish.after is some(id) { id < result.id }
  claim if succeeds {
    every id: RequestId {
      if @log.knows(id) { id < result.id }
    }
  }

  if wish.after is some(id) and not @has_heard_of(id) { fail UnknownBooking {} }
  Request { id: @log.next_id(@name), action: Frozen.of(:book(wish, @schedule.first_fit(wish))) }
}

// The same, for canceling the booking with this id and title.
pub fn Node.draft_cancellation(self, id: RequestId, title: Str) -> Request {
  claim fails == not @log.knows(id)
  claim if succeeds { result.id.desk.value == @name and not @log.knows(result.id) }
  claim if succeeds { result.action.value == :cancel(id, title) and id < result.id }
  claim if succeeds {
    every other: RequestId {
      if @log.knows(other) { other < result.id }
    }
  }

  if not @has_heard_of(id) { fail UnknownBooking {} }
  Request { id: @log.next_id(@name), action: Frozen.of(:cancel(id, title)) }
}

pub fn Node.has_heard_of(self, id: RequestId) -> Bool {
  claim result == @log.knows(id)

  @schedule.entries.find_last_where(entry => entry.request.id == id) is not none
}

// Takes in news, and reruns the requests that weren't yet confirmed.
pub fn Node.learn(edit self, news: News) -> List<Notice> {
  claim @log.results_from(old @log, news)
  claim @name == old @name and @log.role == old @log.role

  // No request is dropped, whether it was already here or has just arrived.
  claim every request in old @log.tentative { @log.knows(request.id) }
  claim every request in news.tentative { @log.knows(request.id) }

  claim every notice in result { notice.is_true_of(self) }

  settled = @log.confirmed.size
  @log.learn(news)
  rerun = @schedule.rerun(settled, @log.confirmed[settled..] + @log.tentative)
  notices.due(self, settled, rerun)
}
