// The rules that each desk, and the office, follows. A node does no input or output. Whoever runs
// it has to add each piece of news that it learns to the node's journal, and never sends or
// shows anything that isn't in the journal.
import ./entries { Entry }
import ./logs { Log, News, Role }
import ./placing
import ./requests { Request, RequestId, Slot, Wish }
import ./schedules { Schedule, agree_up_to }

pub type Node { pub readonly name: Text, pub readonly log: Log, pub readonly schedule: Schedule }
  // The schedule is never stale: it has each request of the log, in the log's order.
  claim @schedule.entries.size == @log.confirmed.size + @log.tentative.size
  claim every at, request in @log.confirmed { @schedule.entries[at].request == request }
  claim every at, request in @log.tentative {
    @schedule.entries[@log.confirmed.size + at].request == request
  }
  // What a confirmed request did is never taken back.
  claim every method {
    old @log.confirmed.size <= @log.confirmed.size
      and agree_up_to(old @schedule.entries, @schedule.entries, old @log.confirmed.size)
  }

pub spec fn Node.shows(self, request: Request) -> Bool {
  any entry in @schedule.entries { entry.request == request }
}

// Whether each request that follows or cancels another is run, and listed, after that one.
pub spec fn Node.lists_prerequisites_first(self) -> Bool {
  every at, entry in @schedule.entries {
    if entry.request.prerequisite() is some(id) {
      any other in @schedule.entries[..at] { other.request.id == id }
    }
  }
}

// The rows of the schedule that are shown as confirmed.
pub spec fn Node.confirmed_entries(self) -> [Entry] { @schedule.entries[..@log.confirmed.size] }

// What a desk has to tell a teacher who booked there.
pub type Notice = accepted(Entry) | moved(Entry, from: Slot?) | confirmed(Entry)

// Whether the notice says what the node's schedule does.
spec fn Notice.is_true_of(self, node: Node) -> Bool {
  match self {
    :accepted(entry) | :moved(entry, _) => node.schedule.entries.has(entry)
    :confirmed(entry) => node.confirmed_entries().has(entry)
  }
}

pub data UnknownBooking {}

// Starts a node from what it had saved. A new node's journal is empty.
pub fn Node.recover(name: Str, role: Role, journal: [News]) -> Node {
  claim result.name == name
  claim result.log.role == role and result.log.is_replay_of(journal)

  var log = Log.new(role), schedule = Schedule.new()
  for news in journal { log.learn(news) }

  _ = schedule.rerun(0, log.confirmed + log.tentative)
  Node { name, log, schedule }
}

// Turns a wish into a request, which is accepted once it's been saved and learned like other news.
pub fn Node.draft(self, wish: Wish) -> Request {
  claim fails == (wish.after is some(id) and not @log.knows(id))
  claim if succeeds { result.id.desk == @name and not @log.knows(result.id) }
  claim if succeeds {
    result.action is :book(asked, first_offer)
      and asked == wish
      and placing.is_first_fit(@schedule.entries, @schedule.next_turn(), wish, first_offer)
  }

  claim if succeeds and wish.after is some(id) { id < result.id }

  if wish.after is some(id) and not @schedule.entries.any(entry => entry.request.id == id) {
    fail UnknownBooking {}
  }

  Request { id: @log.next_id(@name), action: :book(wish, @schedule.first_fit(wish)) }
}

// Takes in news, and reruns the requests that weren't yet confirmed.
pub fn Node.learn(edit self, news: News) -> List<Notice> {
  claim @log.follows(old @log, news)
  claim @name == old @name and @log.role == old @log.role

  // No request is dropped, whether it was already here or has just arrived.
  claim every request in old @log.tentative { @log.knows(request.id) }
  claim every request in news.tentative { @log.knows(request.id) }

  claim every notice in result { notice.is_true_of(self) }

  settled = @log.confirmed.size
  @log.learn(news)
  rerun = @schedule.rerun(settled, @log.confirmed[settled..] + @log.tentative)
  @notices(settled, rerun.kept, rerun.undone)
}

// Before the news, the first `settled` bookings were confirmed. It left the first `kept` alone, and
// took back the rest, which are `undone`.
fn Node.notices(self, settled: Size, kept: Size, undone: [Entry]) -> List<Notice> {
  claim every notice in result { notice.is_true_of(self) }

  earlier_slots = Map.of(undone, entry => (entry.request.id, entry.slot()))
  var notices = List<Notice>()
  for at in settled..@schedule.entries.size {
    entry = @schedule.entries[at]
    if entry.request.id.desk != @name { continue }
    match earlier_slots.get(entry.request.id) {
      some(from) => if from != entry.slot() { notices.push(:moved(entry, from)) }
      none => if at >= kept { notices.push(:accepted(entry)) }
    }

    if at < @log.confirmed.size { notices.push(:confirmed(entry)) }
  }

  notices
}
