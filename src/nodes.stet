// The rules that each desk, and the office, follows. A node does no input or output. Whoever runs
// it has to add each piece of news that it learns to the node's journal, and never sends or
// shows anything that isn't in the journal.
import ./entries { Entry, Standing }
import ./histories
import ./logs { Log, News, Role }
import ./placing
import ./requests { Request, RequestId, Wish }
import ./schedules { Rerun, Schedule }
import ./steps { agree_up_to }

pub type Node { pub readonly name: Text, pub readonly log: Log, pub readonly schedule: Schedule }
  // The schedule is never stale: it has each request of the log, in the log's order.
  claim @schedule.entries.size == @log.confirmed.size + @log.tentative.size
  claim every at, request in @log.confirmed { @schedule.entries[at].request == request }
  claim every at, request in @log.tentative {
    @schedule.entries[@log.confirmed.size + at].request == request
  }
  // What a confirmed request did is never taken back.
  claim every method {
    old @log.confirmed.size <= @log.confirmed.size
      and agree_up_to(old @schedule.entries, @schedule.entries, old @log.confirmed.size)
  }

pub spec fn Node.shows(self, request: Request) -> Bool {
  any entry in @schedule.entries { entry.request == request }
}

// Whether each request that follows or cancels another is run, and listed, after that one.
pub spec fn Node.lists_prerequisites_first(self) -> Bool {
  every at, entry in @schedule.entries {
    if entry.request.prerequisite() is some(id) {
      any other in @schedule.entries[..at] { other.request.id == id }
    }
  }
}

// Whether the entry's request is confirmed, and so is any cancellation that canceled it or gave it
// its place.
pub fn Node.is_confirmed(self, entry: Entry) -> Bool {
  spec count = @log.confirmed.size
  claim if @schedule.entries.has(entry) {
    result
      == (entry.position < count
        and (if entry.grant is some(grant) { grant.step < count })
        and if entry.canceled_at is some(step) { step < count })
  }

  proof if @schedule.entries.has(entry) {
    histories.grant_was_first_fit(@schedule.entries, entry.position)
  }

  entry.decided_at() < @log.confirmed.size
}

// What a desk has to tell a teacher who booked or canceled there.
pub type Notice =
  | accepted(Entry)
  | changed(Entry, from: Standing)
  | confirmed(Entry)
  | hopeless(Entry, canceled: Entry)  // It can never be placed, since that booking is canceled.

// Whether the notice says what the node's schedule does.
pub spec fn Notice.is_true_of(self, node: Node) -> Bool {
  match self {
    :accepted(entry) | :changed(entry, _) => node.schedule.entries.has(entry)
    :confirmed(entry) => node.schedule.entries.has(entry) and node.is_confirmed(entry)
    :hopeless(entry, canceled) => node.schedule.entries.has(entry)
      and entry.standing() is :unplaced
      and node.schedule.entries.has(canceled)
      and steps.was_canceled(canceled, node.log.confirmed.size)
      and schedules.is_behind(node.schedule.entries, entry.position, canceled.position)
  }
}

pub data UnknownBooking {}

pub fn Node.new(name: Str, role: Role) -> Node {
  claim result.name == name
  claim result.log.role == role and result.log.is_replay_of([])

  Node { name, log: Log.new(role), schedule: Schedule.new() }
}

// Learns the journal's records from position `from` on, with just one rerun and no notices.
pub fn Node.catch_up(edit self, journal: [News], from: Size) {
  proved require from <= journal.size and @log.is_replay_of(journal[..from])
  claim @name == old @name and @log.role == old @log.role
  claim @log.is_replay_of(journal)

  settled = @log.confirmed.size
  for at in from..journal.size { @log.learn(journal[at]) }

  _ = @schedule.rerun(settled, @log.confirmed[settled..] + @log.tentative)
}

// Turns a wish into a request, which is accepted once it's been saved and learned like other news.
pub fn Node.draft(self, wish: Wish) -> Request {
  claim fails == (wish.after is some(id) and not @log.knows(id))
  claim if succeeds { result.id.desk.value == @name and not @log.knows(result.id) }
  claim if succeeds {
    result.action is :book(asked, first_offer)
      and asked == wish
      and placing.is_first_fit(@schedule.entries, @schedule.next_turn(), wish, first_offer)
  }

  claim if succeeds and wish.after is some(id) { id < result.id }
  claim if succeeds {
    every id: RequestId {
      if @log.knows(id) { id < result.id }
    }
  }

  if wish.after is some(id) and not @has_heard_of(id) { fail UnknownBooking {} }
  Request { id: @log.next_id(@name), action: Frozen.of(:book(wish, @schedule.first_fit(wish))) }
}

// The same, for canceling the booking with this id and title.
pub fn Node.draft_cancellation(self, id: RequestId, title: Str) -> Request {
  claim fails == not @log.knows(id)
  claim if succeeds { result.id.desk.value == @name and not @log.knows(result.id) }
  claim if succeeds { result.action.value == :cancel(id, title) and id < result.id }
  claim if succeeds {
    every other: RequestId {
      if @log.knows(other) { other < result.id }
    }
  }

  if not @has_heard_of(id) { fail UnknownBooking {} }
  Request { id: @log.next_id(@name), action: Frozen.of(:cancel(id, title)) }
}

pub fn Node.has_heard_of(self, id: RequestId) -> Bool {
  claim result == @log.knows(id)

  @schedule.entries.find_last_where(entry => entry.request.id == id) is not none
}

// Takes in news, and reruns the requests that weren't yet confirmed.
pub fn Node.learn(edit self, news: News) -> List<Notice> {
  claim @log.results_from(old @log, news)
  claim @name == old @name and @log.role == old @log.role

  // No request is dropped, whether it was already here or has just arrived.
  claim every request in old @log.tentative { @log.knows(request.id) }
  claim every request in news.tentative { @log.knows(request.id) }

  claim every notice in result { notice.is_true_of(self) }

  settled = @log.confirmed.size
  @log.learn(news)
  rerun = @schedule.rerun(settled, @log.confirmed[settled..] + @log.tentative)
  @notices(settled, rerun)
}

// Before the news, the first `settled` requests were confirmed. The notices about cancellations
// come ahead of those about bookings.
fn Node.notices(self, settled: Size, rerun: Rerun) -> List<Notice> {
  claim every notice in result { notice.is_true_of(self) }

  undone = Map.of(rerun.undone, entry => (entry.request.id, (entry.standing(), entry.decided_at())))
  stranded = @schedule.newly_stranded(settled, @log.confirmed.size)
  var of_cancellations = List<Notice>(), of_bookings = List<Notice>()
  for at in @schedule.reach_of(settled)..@schedule.entries.size {
    entry = @schedule.entries[at]
    if entry.request.id.desk.value != @name { continue }
    edit notices = if entry.request.is_cancellation() { of_cancellations } else { of_bookings }

    // Whether the teacher has already been told that this standing is confirmed.
    var is_told = entry.decided_at() < settled, is_new = false
    if undone.get(entry.request.id) is some((from, decided_at)) {
      is_told = decided_at < settled and from == entry.standing()
      if from != entry.standing() { notices.push(:changed(entry, from)) }
    } else if at >= rerun.kept {
      is_new = true
      notices.push(:accepted(entry))
    } else if entry.decided_at() >= rerun.kept {
      notices.push(:changed(entry, entry.as_of(rerun.kept).standing()))
    }

    if @is_confirmed(entry) and not is_told { notices.push(:confirmed(entry)) }

    // Nothing behind a confirmed cancellation is ever placed or restored. So a booking that was
    // already behind one was unplaced then too, and its teacher has been told.
    if (is_new or stranded.has(entry.request.id))
        and entry.standing() is :unplaced
        and @schedule.dead_end(at, @log.confirmed.size) is some(end) {
      notices.push(:hopeless(entry, @schedule.entries[end]))
    }
  }

  of_cancellations + of_bookings
}
