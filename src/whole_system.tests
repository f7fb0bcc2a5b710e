// Runs whole networks through faults, and checks the rules in NOTES.md after every step. It looks
// only at what a teacher could see: each desk's schedule, the notices, and the words for both.
import random
import ./entries { Entry }
import ./model
import ./networks { Faults, Network, Refusal }
import ./nodes { Node }
import ./reports
import ./requests { Request, Slot, Wish }
import ./samples { SmallWish, any_wish, first_offer, wish_of }
import ./slot_text

type Place = Int where 0 <= it <= 3
type Ticks = Int where 1 <= it <= 6
type Chance = Int where 0 <= it <= 100

type Step =
  | book(Place, SmallWish)
  | link(Place, Place)
  | cut(Place, Place)
  | crash(Place, Ticks)
  | faults(loss: Chance, duplicate: Chance, delay: Ticks, crash: Chance)
  | wait(Ticks)

type Witness {
  network: Network,
  asked: Map<Text, Wish> = Map(),
  refused: Map<Text, Refusal> = Map(),
  accepted: List<Request> = [],
  told: Map<Text, Slot?> = Map(),  // What each teacher last heard.
  told_confirmed: Set<Text> = Set(),
  confirmed: List<(Text, Slot?)> = [],         // All that any node has ever shown as confirmed.
  shown: Map<Text, (Int, Set<Text>)> = Map(),  // Each node's confirmed count and titles, last time.
  moves: Int = 0,
}

fn Witness.new(seed: Int) -> Witness {
  Witness { network: Network.new(["north", "south", "east"], seed) }
}

fn Witness.perform(edit self, step: Step) {
  match step {
    :book(at, small) => {
      wish = small.wish("request {@asked.size + 1}", @accepted)
      @asked[wish.title] = wish
      after =
        @accepted.first_where(other => other.id == wish.after).map(other => Text(other.title()))
      excuse = @excuse(at, wish)
      @network.book(at, wish.title, wish.choices, after)
      @read_notices()
      match @refused.get(wish.title) {
        none => expect excuse is none
        some(:crashed_before_saving) => expect excuse is none and @network.faults.crash > 0
        some(refusal) => expect excuse == refusal
      }
    }
    :link(a, b) => if a != b { @network.link(a, b) }
    :cut(a, b) => @network.cut(a, b)
    :crash(at, ticks) => @network.crash(at, ticks)
    :faults(loss, duplicate, delay, crash) => {
      @network.faults = Faults { loss, duplicate, delay: delay - 1, crash }
    }
    :wait(ticks) => for _ in 0..ticks {
      @network.tick()
      @check()
    }
  }

  @check()
  for at, machine in @network.machines {
    if machine.node() is some(node) { check_words(node, reports.schedules_at(@network, [at])) }
  }
}

// Why this desk has to refuse the wish, if it has to.
fn Witness.excuse(self, at: Place, wish: Wish) -> Refusal? {
  node = @network.machines[at].node() else return :desk_is_down
  id = try wish.after
  if node.schedule.entries.any(entry => entry.request.id == id) { return none }
  :unknown_booking
}

// Each notice has to follow from the last one about that booking.
fn Witness.read_notices(edit self) {
  for event in @network.take_events() {
    if event.what is :refused(title, refusal) { @refused[title] = refusal }
    :notice(notice) = event.what else continue
    line = reports.event_line(event)
    match notice {
      :accepted(entry) => {
        expect not @told.has(entry.request.title())
        expect entry.slot() == first_offer(entry.request)
        expect line.ends_with(" {entry.request.title()} is accepted: {place(entry.slot())}\n")
        @accepted.push(entry.request)
        @told[entry.request.title()] = entry.slot()
      }
      :changed(entry, was) => {
        from = if was is :placed(slot) { some(slot) } else { none }
        title = entry.request.title()
        expect @told[title] == from and from != entry.slot() and not @told_confirmed.has(title)
        verb = if likes_better(entry, from) { "is displaced" } else { "moves up" }
        expect line.ends_with(" {title} {verb}: {place(entry.slot())} (was {place(from)})\n")
        @told[title] = entry.slot()
        @moves += 1
      }
      :confirmed(entry) => {
        title = entry.request.title()
        expect @told[title] == entry.slot() and not @told_confirmed.has(title)
        expect line.ends_with(" {title} is confirmed: {place(entry.slot())}\n")
        @told_confirmed.add(title)
      }
    }
  }
}

fn Witness.check(edit self) {
  @read_notices()
  for machine in @network.machines {
    node = machine.node() else continue
    order = node.schedule.entries.map(entry => entry.request)
    rows = node.schedule.entries.map(entry => (Text(entry.request.title()), entry.slot()))

    // Rules 1 to 3: the places are the model's, and a request comes after the one it depends on.
    expect node.schedule.entries.map(entry => entry.standing())
      == model.run(order).map(row => row.standing)
    for at, request in order {
      if wish_of(request).after is some(id) { expect order[..at].any(other => other.id == id) }
    }

    // Rule 4: every node confirms the same things, for all time.
    count = node.log.confirmed.size
    if count > @confirmed.size { @confirmed.extend(rows[@confirmed.size..count]) }
    expect rows[..count] == @confirmed[..count]

    // Rule 5: nothing is there twice, and nothing is forgotten, even in a crash.
    titles = Set.of(rows.map(row => row.0))
    expect titles.size == rows.size
    if @shown.get(node.name) is some((count_before, titles_before)) {
      expect count >= count_before and titles.has_all(titles_before)
    }

    @shown[node.name] = (count, titles)

    // Rule 5: each row is just what a teacher asked for, and wasn't refused.
    expect order.all(request => @asked.get(request.title()) == wish_of(request))
    expect not titles.any(title => @refused.has(title))

    // Rule 6: tentative requests are in the common order.
    expect order[count..].map(request => (request.id.stamp, request.id.desk)).is_sorted()

    // A teacher who booked here has been told what the schedule now says.
    for at, (title, slot) in rows {
      if order[at].id.desk != node.name { continue }
      expect @told[title] == slot and @told_confirmed.has(title) == (at < count)
    }
  }
}

fn place(slot: Slot?) -> Text { slot.map(held => slot_text.format(held)) else "unplaced" }

// The choices that the teacher would rather have had.
fn missed(entry: Entry) -> List<Slot> {
  var better = List<Slot>()
  for choice in wish_of(entry.request).choices {
    if entry.slot() == choice { break }
    better.push(choice)
  }

  better
}

fn likes_better(entry: Entry, other: Slot?) -> Bool {
  other is some(slot) and missed(entry).has(slot)
}

// What could truly be said against a choice.
fn true_reasons(earlier: [Entry], wish: Wish, choice: Slot) -> List<Text> {
  var reasons = List<Text>()
  for other in earlier {
    title = other.request.title()
    is_followed = wish.after == other.request.id
    if other.slot() is some(held) {
      if is_followed and choice.start < held.end { reasons.push("{title} isn't over") }
      if held.room == choice.room and max(held.start, choice.start) < min(held.end, choice.end) {
        reasons.push("taken by {title}")
      }
    } else if is_followed {
      reasons.push("{title} is unplaced")
    }
  }

  reasons
}

// Each row has the booking's standing and place, and then a true reason for each better choice.
fn check_words(node: Node, printed: Str) {
  entries = node.schedule.entries
  lines = printed.trim().lines()[1..].map(line => line.words().list().join(" "))
  if entries.is_empty() {
    expect lines == ["no bookings"]
    return
  }

  var next = 0
  for at, entry in entries {
    (id, wish) = (entry.request.id, wish_of(entry.request))
    is_confirmed = node.log.confirmed.any(request => request.id == id)
    status = if is_confirmed { "confirmed" } else { "tentative" }
    mark = if likes_better(entry, first_offer(entry.request)) { " (displaced)" } else { "" }
    expect lines[next] == "{status} {wish.title} {place(entry.slot())}{mark}"
    next += 1
    for choice in missed(entry) {
      reasons = true_reasons(entries[..at], wish, choice)
      expect reasons.any(reason => lines[next] == "not {place(choice)}: {reason}")
      next += 1
    }
  }

  expect next == lines.size
}

// Rule 6: if any two nodes met now on a good link, three ticks would give each all that the other
// has.
fn Witness.try_meetings(self) {
  for a in 0..@network.machines.size {
    for b in 0..a {
      var network = copy @network
      network.faults = Faults {}
      network.link(a, b)
      for _ in 0..3 { network.tick() }

      for (from, to) in [(a, b), (b, a)] {
        teller = @network.machines[from].node() else continue
        if @network.machines[to].node() is none { continue }
        hearer = network.machines[to].node() else panic("nothing crashes without faults")
        expect hearer.log.confirmed.size >= teller.log.confirmed.size
        heard = hearer.log.confirmed + hearer.log.tentative
        expect teller.schedule.entries.all(entry => heard.has(entry.request))
      }
    }
  }
}

// Rules 5 and 6: in the end, every node has confirmed just the requests that were accepted.
fn Witness.finish(edit self) {
  @try_meetings()

  // It takes a tick to ask, and two each way for news to reach the office and come back.
  healed_at = @network.now
  @network.heal()
  expect @network.now - healed_at <= 5
  @check()
  expect @accepted.size + @refused.size == @asked.size
  expect @confirmed.size == @accepted.size and @told_confirmed.size == @accepted.size
  for machine in @network.machines {
    node = machine.node() else panic("healing restarts every machine")
    expect node.log.confirmed.size == @accepted.size
    expect @accepted.all(request => node.log.confirmed.has(request))
  }
}

test "the rules hold through any steps" (steps: List<Step>, seed: u8) {
  var witness = Witness.new(seed)
  for step in steps { witness.perform(step) }
  witness.finish()
}

fn any_step(edit rng: random.Rng) -> Step {
  at = rng.below(4)
  match rng.below(20) {
    0..=5 => :book(at, any_wish(edit rng))
    6..=9 => :link(at, rng.below(4))
    10..=12 => :cut(at, rng.below(4))
    13 => :crash(at, rng.between(1, 6))
    else => :wait(rng.between(1, 4))
  }
}

// Generated lists are mostly short, so these runs make sure that faults meet real reshuffling.
test "the rules hold through long, busy runs" {
  set_time_limit(120s)
  var moves = 0
  for seed in 0..100 {
    var witness = Witness.new(seed), rng = random.stream(seed, 1)
    witness.perform(:faults(25, 25, 4, 15))
    for _ in 0..100 { witness.perform(any_step(edit rng)) }
    witness.finish()
    moves += witness.moves
  }

  expect moves > 200
}
