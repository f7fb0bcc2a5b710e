// Simulates the office, the desks and the faulty links between them. Time passes in ticks. In each,
// every node sends its summary to each neighbor, who answers with whatever that node lacks. Nothing
// is acknowledged: if either message is lost, the next tick asks again.
import random
import ./errands { Errand, Refusal, adds_request, is_title_of }
import ./logs { News, Summary, has_id, has_no_repeats }
import ./machines { Machine }
import ./nodes { Node, Notice }
import ./priority { Priority, cover_prerequisites, priorities_over }
import ./requests { Request, RequestId }
import ./soundness {
  are_among, are_in_step, have_grown, hold_only, is_new_at, keep_their_own, official,
  have_saved_nothing,
}

// Nodes are numbered by their position in `Network.machines`.
pub const office = 0
pub const office_name = "office"

// A machine that crashes by chance is down for up to this many ticks.
const longest_outage = 5

pub type Percent = Int where 0 <= it <= 100

pub data Faults {
  loss: Percent = 0,       // The chance that a message is lost.
  duplicate: Percent = 0,  // The chance that one is sent twice.
  delay: Size = 0,         // A message takes up to this many extra ticks, so others may pass it.
  crash: Percent = 0,      // The chance that a machine crashes just before or after a save.
}

// Whether a machine crashes as it saves something.
type Luck = no_crash | crash_before | crash_after

type Message = ask(Summary) | tell(News)
data Packet { from: Size, to: Size, message: Message, ticks_left: Size }

pub type Happening = notice(Notice) | refused(Errand, Refusal) | crashed | restarted

pub data Event { tick: Int, node: Text, what: Happening }

pub data Traffic { sent: Int = 0, lost: Int = 0, duplicated: Int = 0 }

pub type Network {
  pub readonly machines: List<Machine>,
  pub readonly now: Int = 0,
  pub readonly traffic: Traffic = Traffic {},
  // All that `serve` has accepted.
  pub readonly accepted: ProofOnly<List<Request>> = proof_only([]),
  // For each of those, all that its desk had heard of.
  pub readonly priorities: ProofOnly<List<Priority>> = proof_only([]),
  pub faults: Faults = Faults {},
  rng: random.Rng,
  links: Set<(Size, Size)> = Set(),  // Each link is here in both directions.
  in_flight: List<Packet> = [],
  // Every booking that any desk has accepted. This list is all that keeps a title from being
  // accepted twice, and a real disconnected desk wouldn't have it. It's also how a teacher names
  // the booking to follow or cancel.
  ids_by_title: Map<Text, RequestId> = Map(),
  events: List<Event> = [],
}
  claim @machines.all_distinct(machine => machine.name)
  // Every node has confirmed the first few requests of the office's order.
  claim are_in_step(@machines)
  // No two requests share an id, no node has one that nobody made, and none is lost.
  claim has_no_repeats(@accepted)
  claim hold_only(@machines, @accepted)
  claim keep_their_own(@machines, @accepted)
  claim every title, id in @ids_by_title { is_title_of(title, id, @accepted) }
  // No title is booked twice, however often it's retried.
  claim every request in @accepted {
    request.is_cancellation() or @ids_by_title.get(request.title()) == request.id
  }
  // A request never reaches a node, or is run, ahead of one that its desk had heard of. Those
  // include the booking that it follows or cancels.
  claim every pair in @priorities {
    pair.is_kept_by(@machines) and has_id(@accepted, pair.second)
  }
  claim cover_prerequisites(@priorities, @accepted)
  claim every packet in @in_flight { packet.is_sound(@machines, @accepted, @priorities) }
  // No node ever takes back a confirmation or forgets a request.
  claim every method { have_grown(old @machines, @machines) }
  // Requests only come from `serve`, and stay accepted.
  claim every method {
    (old @accepted).is_prefix_of(@accepted) and (old @priorities).is_prefix_of(@priorities)
  }
  claim every method except [serve, accept] {
    @accepted == old @accepted and @priorities == old @priorities
  }

// However late a message arrives, it says nothing that isn't so.
spec fn Packet.is_sound(
  self,
  machines: [Machine],
  accepted: [Request],
  priorities: [Priority],
) -> Bool {
  match @message {
    :ask(summary) => @from < machines.size and machines[@from].saved.covers(summary)
    :tell(news) => can_take_in(machines, @to, news, accepted, priorities)
  }
}

// Whether the news is true, and joins on to what the machine at `at` has saved. It leaves no gap in
// the office's order, and brings no request ahead of one that has priority.
spec fn can_take_in(
  machines: [Machine],
  at: Size,
  news: News,
  accepted: [Request],
  priorities: [Priority],
) -> Bool {
  at < machines.size
    and news.agrees_with(official(machines))
    and are_among(news.tentative, accepted)
    and news.from <= machines[at].saved.confirmed.size
    and every pair in priorities { pair.travels_with(news, machines[at].saved) }
}

proof fn packets_stay_sound(
  packets: [Packet],
  before: [Machine],
  after: [Machine],
  accepted: [Request],
  priorities: [Priority],
) {
  require have_grown(before, after)
  require every packet in packets { packet.is_sound(before, accepted, priorities) }
  claim every packet in packets { packet.is_sound(after, accepted, priorities) }
}

// A request that's just been accepted is too new to be in any packet. `added` has the priorities
// over it.
proof fn accepting_leaves_packets_sound(
  packets: [Packet],
  machines: [Machine],
  accepted: [Request],
  priorities: [Priority],
  request: Request,
  added: [Priority],
) {
  require not has_id(accepted, request.id), every pair in added { pair.second == request.id }
  require every packet in packets { packet.is_sound(machines, accepted, priorities) }
  claim every packet in packets {
    packet.is_sound(machines, accepted + [request], priorities + added)
  }
}

// Whether this is the node that's now running on that machine.
pub spec fn Network.runs(self, at: Size, node: Node) -> Bool {
  at < @machines.size and @machines[at].node() is some(running) and identical(running, node)
}

// Whether this is the same network as `earlier`, at a later time or the same one. Every method
// claims that, and so it's true after any number of them (`time_adds_up`).
pub spec fn Network.comes_after(self, earlier: Network) -> Bool {
  have_grown(earlier.machines, @machines)
    and earlier.accepted.is_prefix_of(@accepted)
    and earlier.priorities.is_prefix_of(@priorities)
}

// A request's id has the name of the node that made it, so no two nodes may share a name.
pub spec fn are_desk_names(names: [Text]) -> Bool {
  not names.has(office_name) and names.all_distinct(name => name)
}

// Every link starts out down.
pub fn Network.new(desks: [Text], seed: Int) -> Network {
  proved require are_desk_names(desks)
  claim result.accepted.is_empty()

  machines = [Machine.new(office_name, :office)] + desks.map(name => Machine.new(name, :desk))
  Network { machines, rng: random.new(seed) }
}

// Returns what has happened since the last call.
pub fn Network.take_events(edit self) -> List<Event> { replace(edit @events, []) }

pub fn Network.link(edit self, a: Size, b: Size) { @links.extend([(a, b), (b, a)]) }

pub fn Network.cut(edit self, a: Size, b: Size) {
  @links.retain(link => link != (a, b) and link != (b, a))
}

pub fn Network.crash(edit self, at: Size, ticks: Size) {
  @machines[at].crash(ticks)
  @record(at, :crashed)
}

// A teacher comes to a desk.
pub fn Network.serve(edit self, at: Size, errand: Errand) {
  // Either the teacher is refused, and no node saves anything, or this one request is accepted, as
  // this desk's own. Even if it's a retry, it goes behind all that the desk has heard of.
  claim if @accepted == old @accepted {
    @events.last()?.what is some(:refused(refused, _))
      and refused == errand
      and have_saved_nothing(old @machines, @machines)
  } else {
    adds_request(old @accepted, @accepted, errand)
      and @accepted.last()?.id.desk.value == @machines[at].name
      and @puts_newest_behind((old @machines)[at])
  }

  // Nobody is refused without a reason, and having been refused before isn't one.
  claim if (old self).must_accept(at, errand) { @accepted != old @accepted }

  node = @machines[at].node() else return @record(at, :refused(errand, :desk_is_down))
  request = errand.draft(node, @ids_by_title) catch refusal {
    return @record(at, :refused(errand, refusal))
  }

  if not @accept(at, request) { @record(at, :refused(errand, :crashed_before_saving)) }
}

// A desk accepts a request by saving it. Returns true if it did, even if it then crashed.
fn Network.accept(edit self, at: Size, request: Request) -> Bool {
  proved require at < @machines.size and is_new_at(@machines[at], request)
  proved require request.is_cancellation() or not @ids_by_title.has(request.title())
  claim if result {
    @accepted == old @accepted + [request] and @puts_newest_behind((old @machines)[at])
  } else {
    @accepted == old @accepted and have_saved_nothing(old @machines, @machines)
  }

  claim if old @faults.crash == 0 { result }

  luck = @draw_luck()
  is_saved = luck is not :crash_before
  if is_saved {
    spec news = News { tentative: [request] }
    spec before = @machines
    spec added = priorities_over(request.id, before[at].saved)
    prove not has_id(@accepted, request.id)
    prove every pair in @priorities + added { pair.is_kept_by(before) }
    prove every pair in @priorities + added { pair.travels_with(news, before[at].saved) }
    @machines[at].save(News { tentative: [request] })
    proof priority.saving_keeps(@priorities + added, before, at, news, @machines)
    proof packets_stay_sound(@in_flight, before, @machines, @accepted, @priorities)
    proof accepting_leaves_packets_sound(
      @in_flight, @machines, @accepted, @priorities, request, added,
    )
    @priorities = proof_only(@priorities + added)
    @accepted = proof_only(@accepted + [request])
    if not request.is_cancellation() { @ids_by_title[request.title()] = request.id }
  }

  @crash_or_announce(at, luck)
  is_saved
}

// Whether the desk is up and won't crash, it has heard of any booking to follow or cancel, and no
// desk has accepted the title that's to be booked.
spec fn Network.must_accept(self, at: Size, errand: Errand) -> Bool {
  node = @machines.get(at)?.node() else return false
  @faults.crash == 0 and match errand {
    :book(booking) | :retry(booking) => {
      (if booking.after is some(other) { @is_known_at(node, other) })
        and every request in @accepted {
          request.is_cancellation() or request.title() != booking.title
        }
    }
    :cancel(title) => @is_known_at(node, title)
  }
}

spec fn Network.is_known_at(self, node: Node, title: Str) -> Bool {
  @ids_by_title.get(title) is some(id) and node.log.knows(id)
}

// Whether each request that the machine has heard of has priority over the last to be accepted.
spec fn Network.puts_newest_behind(self, machine: Machine) -> Bool {
  newest = @accepted.last() else return false
  every first: RequestId {
    if machine.saved.knows(first) { @priorities.has(Priority { first, second: newest.id }) }
  }
}

// A node saves a neighbor's answer, unless it crashes first.
fn Network.take_in(edit self, at: Size, take news: News) {
  proved require can_take_in(@machines, at, news, @accepted, @priorities)
  claim if old @faults.crash == 0 {
    @machines[at].saved.results_from((old @machines)[at].saved, old news)
  }

  luck = @draw_luck()
  if luck is not :crash_before {
    spec before = @machines
    spec heard = news
    @machines[at].save(news)
    proof priority.saving_keeps(@priorities, before, at, heard, @machines)
    proof packets_stay_sound(@in_flight, before, @machines, @accepted, @priorities)
  }

  @crash_or_announce(at, luck)
}

fn Network.draw_luck(edit self) -> Luck {
  if not @happens(@faults.crash) { return :no_crash }
  if @happens(50) { :crash_after } else { :crash_before }
}

// Ends a save. If the machine crashes, its teachers don't get their notices until it restarts.
fn Network.crash_or_announce(edit self, at: Size, luck: Luck) {
  if luck is :no_crash {
    @announce(at, @machines[at].take_notices())
  } else {
    @crash(at, @rng.between(1, longest_outage))
  }
}

pub fn Network.tick(edit self) {
  @now += 1
  for at in 0..@machines.size {
    if @machines[at].count_down() { @restart(at) }
  }

  packets = replace(edit @in_flight, [])
  for packet in packets {
    invariant every waiting in packets { waiting.is_sound(@machines, @accepted, @priorities) }

    if packet.ticks_left == 0 {
      spec before = @machines
      @deliver(packet)
      proof packets_stay_sound(packets, before, @machines, @accepted, @priorities)
    } else {
      @in_flight.push(Packet { ..packet, ticks_left: packet.ticks_left - 1 })
    }
  }

  for (from, to) in @links.keys() {
    if @machines[from].node() is some(node) { @send(from, to, :ask(node.log.summary())) }
  }
}

// Ends the faults, restarts every machine, links each desk to the office, and waits until every
// node has confirmed every request.
pub fn Network.heal(edit self) {
  // That the wait ends is only tested.
  claim every machine in @machines {
    machine.node() is some(node)
      and node.log.tentative.is_empty()
      and are_among(@accepted, node.log.confirmed)
  }

  @faults = Faults {}
  for at in 0..@machines.size {
    if @machines[at].node() is none { @restart(at) }
    if at != office { @link(office, at) }
  }

  while not @is_settled() { @tick() }

  proof soundness.settled_is_complete(@machines, @accepted)
}

fn Network.is_settled(self) -> Bool {
  claim if result { soundness.are_settled(@machines) }

  home = @machines[office].node() else return false
  @machines.all(machine => {
    node = machine.node() else return false
    node.log.tentative.is_empty() and node.log.confirmed.size == home.log.confirmed.size
  })
}

fn Network.send(edit self, from: Size, to: Size, message: Message) {
  proved require Packet { from, to, message, ticks_left: 0 }.is_sound(
    @machines, @accepted, @priorities,
  )
  claim @in_flight.last() is some(sent)
    and sent.from == from
    and sent.to == to
    and identical(sent.message, message)

  copies = if @happens(@faults.duplicate) { 2 } else { 1 }
  @traffic.sent += 1
  @traffic.duplicated += copies - 1
  for _ in 0..copies {
    @in_flight.push(Packet { from, to, message, ticks_left: @rng.between(0, @faults.delay) })
  }
}

fn Network.deliver(edit self, packet: Packet) {
  proved require packet.is_sound(@machines, @accepted, @priorities)

  // Unless there's a fault, a node answers in full, and takes in the whole of an answer.
  claim if (old self).must_deliver(packet) {
    match packet.message {
      :ask(summary) => @has_answered(packet, summary)
      :tell(news) => @machines[packet.to].saved.results_from((old @machines)[packet.to].saved, news)
    }
  }

  gets_through = @links.has((packet.from, packet.to)) and not @happens(@faults.loss)
  if gets_through and @machines[packet.to].node() is some(node) {
    match packet.message {
      :ask(summary) => {
        news = node.log.news_for(summary)
        proof priority.answer_keeps(
          @priorities,
          news,
          node.log,
          @machines[packet.from].saved,
          summary,
          official(@machines),
        )
        if not news.is_empty() { @send(packet.to, packet.from, :tell(news)) }
      }
      :tell(news) => @take_in(packet.to, news)
    }
  } else {
    @traffic.lost += 1
  }
}

spec fn Network.must_deliver(self, packet: Packet) -> Bool {
  @links.has((packet.from, packet.to))
    and @faults.loss == 0
    and @faults.crash == 0
    and @machines.get(packet.to)?.node() is not none
}

// Whether the asker already had all that its neighbor has, or else the rest has just been sent.
spec fn Network.has_answered(self, question: Packet, summary: Summary) -> Bool {
  log = @machines[question.to].saved
  lacks_nothing = log.confirmed.size <= summary.confirmed
    and every request in log.tentative { summary.tentative.has(request.id) }
  lacks_nothing
    or (@in_flight.last() is some(answer)
      and answer.from == question.to
      and answer.to == question.from
      and answer.message is :tell(news)
      and news.answers(summary, log))
}

fn Network.restart(edit self, at: Size) {
  @record(at, :restarted)
  @announce(at, @machines[at].restart())
}

fn Network.announce(edit self, at: Size, take notices: List<Notice>) {
  for notice in take notices { @record(at, :notice(notice)) }
}

fn Network.record(edit self, at: Size, take what: Happening) {
  @events.push(Event { tick: @now, node: @machines[at].name, what })
}

fn Network.happens(edit self, chance: Percent) -> Bool { @rng.below(100) < chance }
