// Runs whole networks through faults, and checks the rules in NOTES.md after every step. It looks
// only at what a teacher could see: each desk's schedule, the notices, and the words for both.
import random
import ./entries { Entry, Standing }
import ./errands { Booking, Errand, Refusal }
import ./model { Row }
import ./networks { Faults, Network }
import ./nodes { Node }
import ./notices { Notice }
import ./reports
import ./requests { Request, RequestId, Slot, Wish }
import ./samples { SmallWish, any_wish, first_offer, wish_of }
import ./slot_text

type Place = Int where 0 <= it <= 3
type Ticks = Int where 1 <= it <= 6
type Chance = Int where 0 <= it <= 100

type Step =
  | book(Place, SmallWish)
  | follow(Place, SmallWish, pick: u8)  // It follows any earlier booking, even a refused one.
  | retry(Place, pick: u8)
  | cancel(Place, pick: u8)
  | link(Place, Place)
  | cut(Place, Place)
  | crash(Place, Ticks)
  | faults(loss: Chance, duplicate: Chance, delay: Ticks, crash: Chance)
  | wait(Ticks)

// A teacher who has come to a desk. `wish` is what the desk has to make of a booking.
data Visit { node: Text, errand: Errand, wish: Wish? }

type Witness {
  network: Network,
  unanswered: List<Visit> = [],  // Those that have been neither refused nor accepted.
  refusal: Refusal? = none,  // The last errand's, if it was refused.
  asked: List<Booking> = [],  // Every booking that's been asked for, even if it was refused.
  retried: Map<Text, Set<RequestId>> = Map(),  // For each retry that was taken, what its desk had.
  accepted: List<Request> = [],
  told: Map<RequestId, Standing> = Map(),  // What each teacher last heard.
  told_confirmed: Set<RequestId> = Set(),  // Those who have heard that that's confirmed.
  told_hopeless: Set<RequestId> = Set(),   // Those who have heard that they can never be placed.
  confirmed: List<Request> = [],           // All that any node has ever confirmed.
  confirmed_places: Map<RequestId, Slot> = Map(),
  shown: Map<Text, View> = Map(),  // What each node showed last time.
  tally: Tally = Tally {},
}

// How often each thing has happened, so that a test can tell that its runs reached it.
data Tally {
  // The notices of changes and of hopeless bookings, by their words.
  verbs: Map<Text, Int> = Map(),
  accepted_retries: Int = 0,
  refused_retries: Map<Refusal, Int> = Map(),
}

// `lasting` has the rows that the node has ever shown as confirmed, with a place or as canceled.
data View {
  confirmed: Size = 0,
  ids: Set<RequestId> = Set(),
  lasting: Map<RequestId, Standing> = Map(),
}

fn Witness.new(seed: Int) -> Witness {
  Witness { network: Network.new(["north", "south", "east"], seed) }
}

fn Witness.perform(edit self, step: Step) {
  match step {
    :book(at, small) => {
      bookings = @accepted.filter(request => not request.is_cancellation())
      wish = small.wish("request {@asked.size + 1}", bookings)
      after =
        bookings.first_where(other => other.id == wish.after).map(other => Text(other.title()))
      @book(at, Booking { title: wish.title, choices: wish.choices, after })
    }
    :follow(at, small, pick) => if @asked.size > 0 {
      wish = small.wish("request {@asked.size + 1}", [])
      @book(at, Booking { title: wish.title, choices: wish.choices, after: @picked(pick).title })
    }
    :retry(at, pick) => if @asked.size > 0 { @retry(at, @picked(pick)) }
    :cancel(at, pick) => if @asked.size > 0 {
      title = @picked(pick).title
      @visit(at, :cancel(title), none)
    }
    :link(a, b) => if a != b { @network.link(a, b) }
    :cut(a, b) => @network.cut(a, b)
    :crash(at, ticks) => @network.crash(at, ticks)
    :faults(loss, duplicate, delay, crash) => {
      @network.faults = Faults { loss, duplicate, delay: delay - 1, crash }
    }
    :wait(ticks) => for _ in 0..ticks {
      @network.tick()
      @check()
    }
  }

  @check()
  for at, machine in @network.machines {
    if machine.node() is some(node) { check_words(node, reports.schedules_at(@network, [at])) }
  }
}

fn Witness.picked(self, pick: u8) -> Booking { @asked[Int(pick) % @asked.size] }

// The request that a desk has to make of this booking, if it accepts it.
fn Witness.wish_for(self, booking: Booking) -> Wish {
  followed = @accepted.first_where(other => booking.after == Text(other.title()))
  Wish { title: booking.title, choices: booking.choices, after: followed?.id }
}

fn Witness.book(edit self, at: Place, booking: Booking) {
  @asked.push(booking)
  @visit(at, :book(booking), @wish_for(booking))
}

fn Witness.retry(edit self, at: Place, booking: Booking) {
  before = @schedules()
  @visit(at, :retry(booking), @wish_for(booking))
  if @refusal is some(refusal) {
    @tally.refused_retries.increment(refusal)
    for node, entries in @schedules() { expect entries == before[node] }
  } else {
    @retried[booking.title] = Set.of(before[at].map(entry => entry.request.id))
    @tally.accepted_retries += 1
  }
}

// The schedule of each node that's up.
fn Witness.schedules(self) -> Map<Int, List<Entry>> {
  var found = Map<Int, List<Entry>>()
  for at, machine in @network.machines {
    if machine.node() is some(node) { found[at] = node.schedule.entries }
  }

  found
}

// Why this desk has to refuse the errand, if it has to.
fn Witness.excuse(self, at: Place, errand: Errand) -> Refusal? {
  node = @network.machines[at].node() else return :desk_is_down
  booking = match errand {
    :book(asked) | :retry(asked) => asked
    :cancel(title) => return if has_row(node, title) { none } else { :unknown_to_cancel }
  }

  if has_row(node, booking.title) { return :already_here }
  if booking.after is some(other) and not has_row(node, other) { return :unknown_to_follow }

  // A teacher who is still waiting for an answer wasn't turned away.
  is_accepted = @accepted.any(request => request.title() == booking.title)
    or @unanswered.any(visit => title_of(visit.errand) == booking.title)
  if is_accepted { :accepted_elsewhere } else { none }
}

fn has_row(node: Node, title: Str) -> Bool {
  node.schedule.entries.any(entry => entry.request.title() == title)
}

fn title_of(errand: Errand) -> Str {
  match errand {
    :book(booking) | :retry(booking) => booking.title
    :cancel(title) => title
  }
}

fn Witness.visit(edit self, at: Place, errand: Errand, wish: Wish?) {
  excuse = @excuse(at, errand)
  @network.serve(at, errand)
  @unanswered.push(Visit { node: @network.machines[at].name, errand, wish })
  @refusal = none
  @read_notices()
  match @refusal {
    none => expect excuse is none
    some(:crashed_before_saving) => expect excuse is none and @network.faults.crash > 0
    some(refusal) => expect excuse == refusal
  }
}

// Each visit is answered once, and by its own desk.
fn Witness.answer(edit self, node: Str, title: Str, wish: Wish?) {
  at = @unanswered.find_where(visit => {
    visit.node == node and title_of(visit.errand) == title and visit.wish == wish
  })

  _ = @unanswered.remove(at else panic("nobody is waiting for this answer"))
}

fn Witness.read_notices(edit self) {
  for event in @network.take_events() {
    match event.what {
      :notice(notice) => @read_notice(event.node, notice, reports.event_line(event))
      :refused(errand, refusal) => {
        visit = @unanswered.pop() else panic("nobody is waiting for this answer")
        expect visit.node == event.node and visit.errand == errand
        @refusal = refusal
      }
      :crashed | :restarted => {}
    }
  }
}

// Each notice has to follow from the last one about that request.
fn Witness.read_notice(edit self, node: Str, notice: Notice, line: Str) {
  entry = match notice {
    :accepted(about) | :changed(about, _) | :confirmed(about) | :hopeless(about, _) => about
  }

  (request, standing) = (entry.request, entry.standing())
  subject: Text = if request.is_cancellation() {
    "cancel {request.title()}"
  } else {
    request.title()
  }

  expect request.id.desk.value == node
  match notice {
    :accepted(_) => {
      expect not @told.has(request.id)
      expect line.ends_with(": {subject} is accepted: {words(standing)}\n")
      wish = if request.is_cancellation() { none } else { some(wish_of(request)) }
      @answer(node, request.title(), wish)
      if wish is not none { expect entry.slot() == first_offer(request) }
      @accepted.push(request)
    }
    :changed(_, from) => {
      expect @told[request.id] == from and from != standing
      verb = verb_for(entry, from)
      expect line.ends_with(match verb {
        "is canceled" => ": {subject} is canceled (was {words(from)})\n"
        "is restored" => ": {subject} is restored: {words(standing)}\n"
        else => ": {subject} {verb}: {words(standing)} (was {words(from)})\n"
      })

      // What's confirmed can only change from waiting to anything, or from a place to canceled.
      if @told_confirmed.has(request.id) {
        expect from is :unplaced or (from is :placed(_) and standing is :canceled)
      }

      _ = @told_confirmed.swap_remove(request.id)
      @tally.verbs.increment(verb)
    }
    :confirmed(_) => {
      expect @told[request.id] == standing and not @told_confirmed.has(request.id)
      expect line.ends_with(": {subject} is confirmed: {words(standing)}\n")
      @told_confirmed.add(request.id)
    }
    :hopeless(_, canceled) => {
      expect @told[request.id] is :unplaced and standing is :unplaced
      expect not @told_hopeless.has(request.id)
      expect line.ends_with(
        ": {subject} can never be placed: {canceled.request.title()} is canceled\n"
      )
      @told_hopeless.add(request.id)
      @tally.verbs.increment("can never be placed")
    }
  }

  @told[request.id] = standing
}

// Checks each rule at every node that's up.
fn Witness.check(edit self) {
  @read_notices()
  for at in 0..@network.machines.size {
    node = copy @network.machines[at].node() else continue
    order = node.schedule.entries.map(entry => entry.request)
    count = node.log.confirmed.size
    rows = model.run(order)

    check_against_model(node, rows)
    check_for_harm(rows)
    @check_confirmed_order(order[..count])
    @check_what_lasts(node.name, rows, count)
    @check_nothing_is_lost(node.name, order, count)
    check_nothing_is_repeated(order)
    @check_all_was_asked_for(order)
    check_common_order(order[count..])
    @check_retries_wait_their_turn(order)
    @check_teachers_know(node.name, rows, count)
  }

  @check_hopeless_is_never_placed()
}

// Rules 1 to 3: the places are the model's, and a request comes after the one it depends on.
fn check_against_model(node: Node, rows: [Row]) {
  expect node.schedule.entries.map(entry => (entry.standing(), node.is_confirmed(entry)))
    == rows.map(row => (row.standing, row.is_confirmed(node.log.confirmed.size)))
}

fn clash(a: Slot, b: Slot) -> Bool {
  a.room == b.room and max(a.start, b.start) < min(a.end, b.end)
}

// Rules 1 to 3 again: this looks at where everyone has ended up, without asking how they got there.
fn check_for_harm(rows: [Row]) {
  var held = Map<RequestId, Slot>()
  for row in rows {
    :placed(slot) = row.standing else continue
    expect not held.any((_, other) => clash(slot, other))
    held[row.request.id] = slot
  }

  for row in rows {
    :book(wish, _) = row.request.action else continue
    in_time = wish.choices.filter(choice => {
      id = wish.after else return true
      held.get(id) is some(sitting) and sitting.end <= choice.start
    })

    if row.standing is :placed(slot) { expect in_time.has(slot) }
    if row.standing is :unplaced {
      expect in_time.all(choice => held.any((_, other) => clash(choice, other)))
    }
  }
}

// Rule 4: every node confirms the same things, for all time.
fn Witness.check_confirmed_order(edit self, confirmed: [Request]) {
  if confirmed.size > @confirmed.size { @confirmed.extend(confirmed[@confirmed.size..]) }
  expect confirmed == @confirmed[..confirmed.size]
}

// Rule 4: a confirmed place is lost only by canceling that booking, and that's for good once it's
// confirmed.
fn Witness.check_what_lasts(edit self, node: Str, rows: [Row], count: Size) {
  edit view = @shown.get_or_insert(node, View {})
  for row in rows {
    id = row.request.id
    if view.lasting.get(id) is some(was) and was != row.standing {
      expect was is :placed(_) and row.standing is :canceled
      expect rows.any(other => other.request.action.value == :cancel(id, row.request.title()))
    }

    if not row.is_confirmed(count) or row.standing is :unplaced { continue }
    view.lasting[id] = row.standing
    if row.standing is :placed(slot) { expect @confirmed_places.get_or_insert(id, slot) == slot }
  }
}

// Rules 5 and 10: no request or confirmation is forgotten, even in a crash.
fn Witness.check_nothing_is_lost(edit self, node: Str, order: [Request], count: Size) {
  ids = Set.of(order.map(request => request.id))
  edit view = @shown.get_or_insert(node, View {})
  expect count >= view.confirmed and ids.has_all(view.ids)
  view.confirmed = count
  view.ids = ids
}

// Rule 5: no request is there twice, and no title has two rows.
fn check_nothing_is_repeated(order: [Request]) {
  expect Set.of(order.map(request => request.id)).size == order.size
  titles = order.filter(request => not request.is_cancellation()).map(row => Text(row.title()))
  expect Set.of(titles).size == titles.size
}

// Rules 5 and 7: each request is just what a teacher asked for, and wasn't refused.
fn Witness.check_all_was_asked_for(self, order: [Request]) {
  expect order.all(request => @accepted.has(request))
}

// Rule 6: tentative requests are in the common order.
fn check_common_order(tentative: [Request]) {
  expect tentative.map(request => (request.id.stamp, request.id.desk.value)).is_sorted()
}

// Rule 8: a retry comes after all that its desk had heard of.
fn Witness.check_retries_wait_their_turn(self, order: [Request]) {
  for position, request in order {
    heard = @retried.get(request.title()) else continue
    expect order[..position].count(other => heard.has(other.id)) == heard.size
  }
}

// A teacher who came to this node has been told what its schedule now says.
fn Witness.check_teachers_know(self, node: Str, rows: [Row], count: Size) {
  for row in rows {
    id = row.request.id
    if id.desk.value != node { continue }
    expect @told[id] == row.standing and @told_confirmed.has(id) == row.is_confirmed(count)

    // Rule 9: they've been told if their wait can't end. That stays so, unless they cancel.
    if row.standing is not :canceled {
      expect @told_hopeless.has(id) == (row.hopeless_cause(rows, count) is not none)
    }
  }
}

// Rule 9: no desk has ever confirmed a place for anyone who was told to give up.
fn Witness.check_hopeless_is_never_placed(self) {
  expect not @told_hopeless.any(id => @confirmed_places.has(id))
}

fn words(standing: Standing) -> Text {
  match standing {
    :placed(slot) => slot_text.format(slot)
    :unplaced => "unplaced"
    :canceled => "canceled"
    :done => "done"
    :blocked(title) => "blocked by {title}"
  }
}

fn likes_better(entry: Entry, other: Slot?) -> Bool {
  for choice in wish_of(entry.request).choices {
    if entry.slot() == choice { return false }
    if other == choice { return true }
  }

  false
}

fn verb_for(entry: Entry, from: Standing) -> Str {
  if entry.request.is_cancellation() { return "changes" }
  if entry.standing() is :canceled { return "is canceled" }
  if from is :canceled { return "is restored" }
  if from is :placed(slot) and likes_better(entry, slot) { "is displaced" } else { "moves up" }
}

// Each booking's row has its standing and place, and then the model's reason for each better
// choice.
fn check_words(node: Node, printed: Str) {
  entries = node.schedule.entries
  var expected = List<Text>()
  for at, row in model.run(entries.map(entry => entry.request)) {
    if row.request.is_cancellation() { continue }
    status = if row.is_confirmed(node.log.confirmed.size) { "confirmed" } else { "tentative" }
    is_displaced =
      row.standing is not :canceled and likes_better(entries[at], first_offer(row.request))
    mark = if is_displaced { " (displaced)" } else { "" }
    expected.push("{status} {row.request.title()} {words(row.standing)}{mark}")
    for (choice, reason) in row.missed { expected.push("not {slot_text.format(choice)}: {reason}") }
  }

  if entries.is_empty() { expected.push("no bookings") }
  expect printed.trim().lines()[1..].map(line => line.words().list().join(" ")) == expected
}

// Rule 6: if any two nodes met now on a good link, three ticks would give each all that the other
// has.
fn Witness.try_meetings(self) {
  for a in 0..@network.machines.size {
    for b in 0..a {
      var network = copy @network
      network.faults = Faults {}
      network.link(a, b)
      for _ in 0..3 { network.tick() }

      for (from, to) in [(a, b), (b, a)] {
        teller = @network.machines[from].node() else continue
        if @network.machines[to].node() is none { continue }
        hearer = network.machines[to].node() else panic("nothing crashes without faults")
        expect hearer.log.confirmed.size >= teller.log.confirmed.size
        heard = hearer.log.confirmed + hearer.log.tentative
        expect teller.schedule.entries.all(entry => heard.has(entry.request))
      }
    }
  }
}

// Rules 5 and 6: in the end, every node has confirmed just the requests that were accepted.
fn Witness.finish(edit self) {
  @try_meetings()

  // It takes a tick to ask, and two each way for news to reach the office and come back.
  healed_at = @network.now
  @network.heal()
  expect @network.now - healed_at <= 5
  @check()
  expect @unanswered.is_empty()
  expect @confirmed.size == @accepted.size and @told_confirmed.size == @accepted.size
  for machine in @network.machines {
    node = machine.node() else panic("healing restarts every machine")
    expect node.log.confirmed.size == @accepted.size
    expect @accepted.all(request => node.log.confirmed.has(request))
  }
}

test "the rules hold through any steps" (steps: List<Step>, seed: u8) {
  var witness = Witness.new(seed)
  for step in steps { witness.perform(step) }
  witness.finish()
}

fn any_step(edit rng: random.Rng) -> Step {
  at = rng.below(4)
  match rng.below(20) {
    0..=5 => :book(at, any_wish(edit rng))
    6..=9 => :link(at, rng.below(4))
    10..=12 => :cut(at, rng.below(4))
    13 => :crash(at, rng.between(1, 6))
    else => :wait(rng.between(1, 4))
  }
}

// Generated lists are mostly short, so these runs make sure that faults meet real reshuffling.
fn busy_runs(canceling: F64, retrying: F64 = 0.0) -> Tally {
  var tally = Tally {}
  for seed in 0..100 {
    var witness = Witness { ..Witness.new(seed), tally }

    // Cancellations and retries each draw from their own stream, so they only add steps to a run. A
    // seed has the same other steps at any rate of either, so a run that fails can be compared with
    // one that has none.
    var rng = random.stream(seed, 1)
    var cancel_rng = random.stream(seed, 2), retry_rng = random.stream(seed, 3)
    witness.perform(:faults(25, 25, 4, 15))
    for _ in 0..100 {
      witness.perform(any_step(edit rng))
      if cancel_rng.chance(canceling) {
        witness.perform(:cancel(cancel_rng.below(4), u8(cancel_rng.below(256))))
      }

      if retry_rng.chance(retrying) {
        (at, pick) = (retry_rng.below(4), u8(retry_rng.below(256)))
        witness.perform(
          if retry_rng.chance(0.9) {
            :retry(at, pick)
          } else {
            :follow(at, any_wish(edit retry_rng), pick)
          }
        )
      }
    }

    witness.finish()
    tally = witness.tally
  }

  tally
}

test "the rules hold through long, busy runs" {
  set_time_limit(120s)
  verbs = busy_runs(canceling: 0.0).verbs
  expect verbs["is displaced"] + verbs["moves up"] > 200
}

test "the rules hold through long, busy runs with cancellations" {
  set_time_limit(120s)
  verbs = busy_runs(canceling: 0.3).verbs
  expect verbs["is canceled"] > 200 and verbs["moves up"] > 100
  expect verbs["is restored"] > 0 and verbs["changes"] > 0
  expect verbs["can never be placed"] > 50
}

test "the rules hold through long, busy runs with retries" {
  set_time_limit(120s)
  tally = busy_runs(canceling: 0.1, retrying: 0.6)
  expect tally.accepted_retries > 200
  for refusal in Refusal.all {
    // A retry can get any refusal but a cancellation's.
    if refusal is not :unknown_to_cancel { expect tally.refused_retries[refusal] > 20 }
  }
}
