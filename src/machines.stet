// A simulated computer that runs one node. A crash loses the node, and leaves only the disk.
import ./logs { News, Role }
import ./nodes { Node, Notice }

type Power = on(Node) | off(ticks_left: Size)

// A record is added to the journal whole, or not at all.
data Disk {
  journal: List<News> = [],
  announced: Size = 0,  // Teachers have had the notices from this many records.
}

pub type Machine { pub readonly name: Text, role: Role, disk: Disk = Disk {}, power: Power }
  claim @disk.announced <= @disk.journal.size
  // What a running node knows is just what a restart would rebuild from the disk.
  claim if @power is :on(node) {
    node.log.role == @role and node.log.is_replay_of(@disk.journal[..@disk.announced])
  }

pub fn Machine.new(name: Str, role: Role) -> Machine {
  Machine { name, role, power: :on(Node.recover(name, role, [])) }
}

// Returns none while the machine is down.
pub fn Machine.node(self) -> read Node? {
  :on(node) = @power else return none
  node
}

// The node only acts on the news at the next `catch_up`, so a crash can come between the two.
pub fn Machine.save(edit self, take news: News) {
  require @power is :on(_)

  @disk.journal.push(news)
}

// Has the node learn whatever is saved and not yet announced.
pub fn Machine.catch_up(edit self) -> List<Notice> {
  var notices = List<Notice>()
  if edit @power is :on(node) {
    for at in @disk.announced..@disk.journal.size {
      invariant node.log.role == @role and node.log.is_replay_of(@disk.journal[..at])

      notices.append(node.learn(@disk.journal[at]))
    }

    @disk.announced = @disk.journal.size
  }

  notices
}

pub fn Machine.crash(edit self, ticks: Size) { @power = :off(ticks) }

// Lets a tick pass, and returns true if the machine is now due to restart.
pub fn Machine.count_down(edit self) -> Bool {
  :off(ticks_left) = @power else return false
  if ticks_left <= 1 { return true }
  @power = :off(ticks_left - 1)
  false
}

// Returns the notices that the crash kept from going out.
pub fn Machine.restart(edit self) -> List<Notice> {
  @power = :on(Node.recover(@name, @role, @disk.journal[..@disk.announced]))
  @catch_up()
}
