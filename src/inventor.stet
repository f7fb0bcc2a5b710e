// Makes up a script for a busy center, whose buildings only meet now and then.
import random
import time
import ./networks { Faults, Percent }
import ./requests { Slot }
import ./slot_text

const halls: List<Text> = ["main-hall", "small-hall"]
const interview_rooms: List<Text> = ["east-room", "west-room"]
const first_day = time.Date { year: 2027, month: 3, day: 1 }

// This is enough to make clashes common, and to leave a few requests unplaced.
const requests_per_day = 16

// With more than this, the dates would pass the year 9999.
pub type RequestCount = Int where 0 <= it <= 40_000_000

// Playing even a short script takes gigabytes with this many, since each desk has its own schedule.
pub type DeskCount = Int where 1 <= it <= 100_000

type Inventor {
  rng: random.Rng,
  nodes: List<Text>,  // The office, and then the desks.
  canceling: Percent,
  cancel_rng: random.Rng,  // It's apart from `rng`, so that canceling only adds lines to a script.
  due_to_cancel: List<Text> = [],  // The `cancel` lines that are still to come.
  unprinted: Text = "",
}

// Passes the script to `print`, a piece at a time. It cancels about `canceling` percent of the
// requests.
pub fn invent<E>(
  desks: DeskCount,
  count: RequestCount,
  canceling: Percent,
  faults: Faults,
  seed: Int,
  print: fn(Str) fails E,
) {
  var inventor = Inventor {
    rng: random.new(seed),
    nodes: [networks.office_name] + List.filled_by(desks, at => "desk-{at + 1}"),
    canceling,
    cancel_rng: random.stream(seed, 1),
  }

  inventor.say("rooms {(halls + interview_rooms).join(" ")}")
  inventor.say("desks {inventor.nodes[1..].join(" ")}")
  inventor.say(
    "faults loss {faults.loss} duplicate {faults.duplicate} delay {faults.delay} crash {faults.crash}"
  )

  var made = 0
  while made < count {
    made += inventor.visit(made + 1, count - made)
    if inventor.rng.chance(0.5) { inventor.meeting() }
    inventor.cancel_some(is_last: made == count)
    print(replace(edit inventor.unprinted, ""))
  }

  inventor.say("show\nheal\nshow")
  print(inventor.unprinted)
}

fn Inventor.say(edit self, line: Str) { @unprinted += "{line}\n" }

// A teacher books an interview, a sitting, or a sitting and a talk. Returns how many requests that
// made, which is at most `room_for`.
fn Inventor.visit(edit self, number: Int, room_for: Int) -> Int {
  desk = @nodes[1 + @rng.below(@nodes.size - 1)]
  day = first_day.start_of_day() + 24h * ((number - 1) / requests_per_day)

  // Everyone wants the morning, and will settle for any time of day.
  var starts: List<Moment> = [day + 30m * @rng.between(17, 20)]
  for _ in 0..@rng.between(1, 2) { starts.push(day + 1h * @rng.between(7, 19)) }

  if @rng.chance(0.4) {
    @book(desk, "interview-{number}", none, interview_rooms, starts, 30m)
    return 1
  }

  @book(desk, "sitting-{number}", none, halls, starts, 1h)
  if room_for < 2 or @rng.chance(0.6) { return 1 }
  @book(desk, "talk-{number + 1}", "sitting-{number}", halls, starts.map(at => at + 1h), 1h)
  2
}

fn Inventor.book(
  edit self,
  desk: Str,
  title: Str,
  after: Text?,
  rooms: [Text],
  starts: [Moment],
  length: Duration,
) {
  var choices = List<Text>()
  for start in starts {
    room = rooms[@rng.below(rooms.size)]
    choices.push_unique(slot_text.format(Slot { room, start, end: start + length }))
  }

  follows = if after is some(other) { " after {other}" } else { "" }
  @say("book {desk} {title}{follows}: {choices.join(", ")}")
  if @cancel_rng.below(100) < @canceling {
    // Most teachers go back to their own desk. Another may not have heard of the booking.
    at = if @cancel_rng.chance(0.8) { desk } else { @nodes[@cancel_rng.below(@nodes.size)] }
    @due_to_cancel.push("cancel {at} {title}")
  }
}

// Each cancellation comes about twenty visits after its booking, or else after the last visit.
fn Inventor.cancel_some(edit self, is_last: Bool) {
  for line in replace(edit @due_to_cancel, []) {
    if is_last or @cancel_rng.chance(0.05) { @say(line) } else { @due_to_cancel.push(line) }
  }
}

// Two nodes are in touch for a little while.
fn Inventor.meeting(edit self) {
  pair = @rng.sample(@nodes, 2).join(" ")
  @say("link {pair}\nwait {@rng.between(3, 10)}\ncut {pair}")
}
