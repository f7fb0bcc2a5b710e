// Simulates the office, the desks and the faulty links between them. This file has what always
// holds of a network, its crashes, and the passing of time in ticks. serving.stet has what happens
// when a teacher comes to a desk, and gossip.stet how news crosses the links.
part gossip, serving

import random
import ./errands { Errand, Refusal, adds_request, is_title_of }
import ./logs { News, Summary, has_id, has_no_repeats }
import ./machines { Machine }
import ./nodes { Node }
import ./notices { Notice }
import ./packets {
  Message, Packet, accepting_leaves_packets_sound, can_take_in, packets_stay_sound,
}
import ./priority { Priority, cover_prerequisites, priorities_over }
import ./requests { Request, RequestId }
import ./soundness {
  are_among, are_in_step, have_grown, hold_only, is_new_at, keep_their_own, official,
  have_saved_nothing,
}

// Nodes are numbered by their position in `Network.machines`.
pub const office = 0
pub const office_name = "office"

// A machine that crashes by chance is down for up to this many ticks.
const longest_outage = 5

pub type Percent = Int where 0 <= it <= 100

pub data Faults {
  loss: Percent = 0,       // The chance that a message is lost.
  duplicate: Percent = 0,  // The chance that one is sent twice.
  delay: Size = 0,         // A message takes up to this many extra ticks, so others may pass it.
  crash: Percent = 0,      // The chance that a machine crashes just before or after a save.
}

pub type Happening = notice(Notice) | refused(Errand, Refusal) | crashed | restarted

pub data Event { tick: Int, node: Text, what: Happening }

pub data Traffic { sent: Int = 0, lost: Int = 0, duplicated: Int = 0 }

pub type Network {
  pub readonly machines: List<Machine>,
  pub readonly now: Int = 0,
  pub readonly traffic: Traffic = Traffic {},
  // All that `serve` has accepted.
  pub readonly accepted: ProofOnly<List<Request>> = proof_only([]),
  // For each of those, all that its desk had heard of.
  pub readonly priorities: ProofOnly<List<Priority>> = proof_only([]),
  pub faults: Faults = Faults {},
  rng: random.Rng,
  links: Set<(Size, Size)> = Set(),  // Each link is here in both directions.
  in_flight: List<Packet> = [],
  // Every booking that any desk has accepted. This list is all that keeps a title from being
  // accepted twice, and a real disconnected desk wouldn't have it. It's also how a teacher names
  // the booking to follow or cancel.
  ids_by_title: Map<Text, RequestId> = Map(),
  events: List<Event> = [],
}
  claim @machines.all_distinct(machine => machine.name)
  // Every node has confirmed the first few requests of the office's order.
  claim are_in_step(@machines)
  // No two requests share an id, no node has one that nobody made, and none is lost.
  claim has_no_repeats(@accepted)
  claim hold_only(@machines, @accepted)
  claim keep_their_own(@machines, @accepted)
  claim every title, id in @ids_by_title { is_title_of(title, id, @accepted) }
  // No title is booked twice, however often it's retried.
  claim every request in @accepted {
    request.is_cancellation() or @ids_by_title.get(request.title()) == request.id
  }
  // A request never reaches a node, or is run, ahead of one that its desk had heard of. Those
  // include the booking that it follows or cancels.
  claim every pair in @priorities {
    pair.is_kept_by(@machines) and has_id(@accepted, pair.second)
  }
  claim cover_prerequisites(@priorities, @accepted)
  claim every packet in @in_flight { packet.is_sound(@machines, @accepted, @priorities) }
  // No node ever takes back a confirmation or forgets a request.
  claim every method { have_grown(old @machines, @machines) }
  // Requests only come from `serve`, and stay accepted.
  claim every method {
    (old @accepted).is_prefix_of(@accepted) and (old @priorities).is_prefix_of(@priorities)
  }
  claim every method except [serve, accept] {
    @accepted == old @accepted and @priorities == old @priorities
  }

// Whether this is the node that's now running on that machine.
pub spec fn Network.runs(self, at: Size, node: Node) -> Bool {
  at < @machines.size and @machines[at].node() is some(running) and identical(running, node)
}

// Whether this is the same network as `earlier`, at a later time or the same one. Every method
// claims that, and so it's true after any number of them (`time_adds_up`).
pub spec fn Network.comes_after(self, earlier: Network) -> Bool {
  have_grown(earlier.machines, @machines)
    and earlier.accepted.is_prefix_of(@accepted)
    and earlier.priorities.is_prefix_of(@priorities)
}

// A request's id has the name of the node that made it, so no two nodes may share a name.
pub spec fn are_desk_names(names: [Text]) -> Bool {
  not names.has(office_name) and names.all_distinct(name => name)
}

// Every link starts out down.
pub fn Network.new(desks: [Text], seed: Int) -> Network {
  proved require are_desk_names(desks)
  claim result.accepted.is_empty()

  machines = [Machine.new(office_name, :office)] + desks.map(name => Machine.new(name, :desk))
  Network { machines, rng: random.new(seed) }
}

// Returns what has happened since the last call.
pub fn Network.take_events(edit self) -> List<Event> { replace(edit @events, []) }

pub fn Network.tick(edit self) {
  @now += 1
  for at in 0..@machines.size {
    if @machines[at].count_down() { @restart(at) }
  }

  @deliver_what_is_due()
  @ask_neighbors()
}

// Ends the faults, restarts every machine, links each desk to the office, and waits until every
// node has confirmed every request.
pub fn Network.heal(edit self) {
  // That the wait ends is only tested.
  claim every machine in @machines {
    machine.node() is some(node)
      and node.log.tentative.is_empty()
      and are_among(@accepted, node.log.confirmed)
  }

  @faults = Faults {}
  for at in 0..@machines.size {
    if @machines[at].node() is none { @restart(at) }
    if at != office { @link(office, at) }
  }

  while not @is_settled() { @tick() }

  proof soundness.settled_is_complete(@machines, @accepted)
}

fn Network.is_settled(self) -> Bool {
  claim if result { soundness.are_settled(@machines) }

  home = @machines[office].node() else return false
  @machines.all(machine => {
    node = machine.node() else return false
    node.log.tentative.is_empty() and node.log.confirmed.size == home.log.confirmed.size
  })
}

pub fn Network.crash(edit self, at: Size, ticks: Size) {
  @machines[at].crash(ticks)
  @record(at, :crashed)
}

fn Network.restart(edit self, at: Size) {
  @record(at, :restarted)
  @announce(at, @machines[at].restart())
}

// Whether a machine crashes as it saves something.
type Luck = no_crash | crash_before | crash_after

fn Network.draw_luck(edit self) -> Luck {
  if not @happens(@faults.crash) { return :no_crash }
  if @happens(50) { :crash_after } else { :crash_before }
}

// Ends a save. If the machine crashes, its teachers don't get their notices until it restarts.
fn Network.crash_or_announce(edit self, at: Size, luck: Luck) {
  if luck is :no_crash {
    @announce(at, @machines[at].take_notices())
  } else {
    @crash(at, @rng.between(1, longest_outage))
  }
}

fn Network.announce(edit self, at: Size, take notices: List<Notice>) {
  for notice in take notices { @record(at, :notice(notice)) }
}

fn Network.record(edit self, at: Size, take what: Happening) {
  @events.push(Event { tick: @now, node: @machines[at].name, what })
}

fn Network.happens(edit self, chance: Percent) -> Bool { @rng.below(100) < chance }
