// A simulated computer that runs one node. A crash loses the node, and leaves only the disk.
import ./logs { Log, News, Role }
import ./nodes { Node }
import ./notices { Notice }
import ./requests { Request }

type Power = on(Node, unannounced: List<Notice>) | off(ticks_left: Size)

// A record is added to the journal whole, or not at all, and the same goes for a new checkpoint.
data Disk {
  journal: List<News> = [],
  announced: Size = 0,  // Teachers have had the notices from this many records.
  checkpoint: Node,  // A restart begins from this, so that it needn't place every request again.
  checkpointed: Size = 0,  // The checkpoint has learned this many records.
}

pub type Machine {
  pub readonly name: Text,
  pub readonly saved: ProofOnly<Log>,  // What the journal amounts to, even while the power is off.
  role: Role,
  disk: Disk,
  power: Power,
}
  claim @disk.checkpointed <= @disk.announced <= @disk.journal.size
  // The checkpoint has nothing that isn't in the journal.
  claim @disk.checkpoint.name == @name and @disk.checkpoint.log.role == @role
  claim @disk.checkpoint.log.is_replay_of(@disk.journal[..@disk.checkpointed])
  // What a running node knows is just what a restart would rebuild from the disk.
  claim @saved.role == @role and @saved.is_replay_of(@disk.journal)
  claim if @power is :on(node, _) { node.name == @name and identical(node.log, @saved) }
  // Which requests a desk has, and which are confirmed, doesn't depend on how the news arrived.
  claim if @role is :desk { is_made_of(@saved, @disk.journal) }
  claim every method { @name == old @name }
  // Only a save changes what's saved. A crash doesn't, and nor does a restart.
  claim every method except [save] { identical(@saved, old @saved) }

spec fn is_made_of(log: Log, journal: [News]) -> Bool {
  (every request in log.confirmed {
    any news in journal { news.confirmed.has(request) }
  })
    and (every request in log.tentative {
      any news in journal { news.tentative.has(request) }
    })
    and every news in journal { has_taken_in(log, news) }
}

spec fn has_taken_in(log: Log, news: News) -> Bool {
  (every request in news.confirmed { log.confirmed.has(request) })
    and every request in news.tentative { log.knows(request.id) }
}

pub spec fn Machine.has_heard_of(self, request: Request) -> Bool {
  any news in @disk.journal { news.confirmed.has(request) or news.tentative.has(request) }
}

pub spec fn Machine.has_heard_confirmed(self, request: Request) -> Bool {
  any news in @disk.journal { news.confirmed.has(request) }
}

pub fn Machine.new(name: Str, role: Role) -> Machine {
  claim result.name == name and result.saved.role == role
  claim result.saved.confirmed.is_empty() and result.saved.tentative.is_empty()

  node = Node.new(name, role)
  Machine {
    name,
    saved: proof_only(node.log),
    role,
    disk: Disk { checkpoint: node },
    power: :on(node, []),
  }
}

// Returns none while the machine is down.
pub fn Machine.node(self) -> read Node? {
  :on(node, _) = @power else return none
  node
}

// Saves the news, and has the node learn it, as one step. Teachers only hear of it at the next
// `take_notices`, so a crash can come between the two.
pub fn Machine.save(edit self, take news: News) {
  require @power is :on(_, _)
  proved require news.continues(@saved.confirmed)
  claim @saved.results_from(old @saved, news)

  :on(node, unannounced) = edit @power else never
  unannounced.append(node.learn(news))
  proof if @role is :desk { stays_made_of(@saved, @disk.journal, news, node.log) }
  @disk.journal.push(news)
  @saved = proof_only(node.log)
}

proof fn stays_made_of(before: Log, journal: [News], news: News, after: Log) {
  require before.role is :desk, is_made_of(before, journal)
  require news.continues(before.confirmed), after.results_from(before, news)
  claim is_made_of(after, journal + [news])
}

// Returns the notices that teachers haven't had yet. While the machine is down, they have to wait.
pub fn Machine.take_notices(edit self) -> List<Notice> {
  :on(_, unannounced) = edit @power else return []
  @disk.announced = @disk.journal.size
  replace(edit unannounced, [])
}

pub fn Machine.crash(edit self, ticks: Size) { @power = :off(ticks) }

// Lets a tick pass, and returns true if the machine is now due to restart.
pub fn Machine.count_down(edit self) -> Bool {
  :off(ticks_left) = @power else return false
  if ticks_left <= 1 { return true }
  @power = :off(ticks_left - 1)
  false
}

// Brings the checkpoint up to date, and starts the node from it. Returns the notices that the crash
// kept from going out.
pub fn Machine.restart(edit self) -> List<Notice> {
  claim @node() is not none

  @disk.checkpoint.catch_up(@disk.journal[..@disk.announced], @disk.checkpointed)
  @disk.checkpointed = @disk.announced

  var node = copy @disk.checkpoint, unannounced = List<Notice>()
  for at in @disk.announced..@disk.journal.size {
    invariant node.log.role == @role and node.log.is_replay_of(@disk.journal[..at])

    unannounced.append(node.learn(@disk.journal[at]))
  }

  @power = :on(node, unannounced)
  @take_notices()
}
