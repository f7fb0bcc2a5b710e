// Makes up a script for a busy center, whose buildings only meet now and then.
import random
import time
import ./networks { Faults }
import ./requests { Slot }
import ./slot_text

const halls: List<Text> = ["main-hall", "small-hall"]
const interview_rooms: List<Text> = ["east-room", "west-room"]
const first_day = time.Date { year: 2027, month: 3, day: 1 }

// This is enough to make clashes common, and to leave a few requests unplaced.
const requests_per_day = 16

// With more than this, the dates would pass the year 9999.
pub type RequestCount = Int where 0 <= it <= 40_000_000

// Playing even a short script takes gigabytes with this many, since each desk has its own schedule.
pub type DeskCount = Int where 1 <= it <= 100_000

type Inventor {
  rng: random.Rng,
  nodes: List<Text>,  // The office, and then the desks.
  unprinted: Text = "",
}

// Passes the script to `print`, a piece at a time.
pub fn invent<E>(
  desks: DeskCount,
  count: RequestCount,
  faults: Faults,
  seed: Int,
  print: fn(Str) fails E,
) {
  var inventor = Inventor {
    rng: random.new(seed),
    nodes: [networks.office_name] + List.filled_by(desks, at => "desk-{at + 1}"),
  }

  inventor.say("rooms {(halls + interview_rooms).join(" ")}")
  inventor.say("desks {inventor.nodes[1..].join(" ")}")
  inventor.say(
    "faults loss {faults.loss} duplicate {faults.duplicate} delay {faults.delay} crash {faults.crash}"
  )

  var made = 0
  while made < count {
    made += inventor.visit(made + 1, count - made)
    if inventor.rng.chance(0.5) { inventor.meeting() }
    print(replace(edit inventor.unprinted, ""))
  }

  inventor.say("show\nheal\nshow")
  print(inventor.unprinted)
}

fn Inventor.say(edit self, line: Str) { @unprinted += "{line}\n" }

// A teacher books an interview, a sitting, or a sitting and a talk. Returns how many requests that
// made, which is at most `room_for`.
fn Inventor.visit(edit self, number: Int, room_for: Int) -> Int {
  desk = @nodes[1 + @rng.below(@nodes.size - 1)]
  day = first_day.start_of_day() + 24h * ((number - 1) / requests_per_day)

  // Everyone wants the morning, and will settle for any time of day.
  var starts: List<Moment> = [day + 30m * @rng.between(17, 20)]
  for _ in 0..@rng.between(1, 2) { starts.push(day + 1h * @rng.between(7, 19)) }

  if @rng.chance(0.4) {
    @book("{desk} interview-{number}", interview_rooms, starts, 30m)
    return 1
  }

  @book("{desk} sitting-{number}", halls, starts, 1h)
  if room_for < 2 or @rng.chance(0.6) { return 1 }
  @book("{desk} talk-{number + 1} after sitting-{number}", halls, starts.map(at => at + 1h), 1h)
  2
}

fn Inventor.book(edit self, head: Str, rooms: [Text], starts: [Moment], length: Duration) {
  var choices = List<Text>()
  for start in starts {
    room = rooms[@rng.below(rooms.size)]
    choices.push_unique(slot_text.format(Slot { room, start, end: start + length }))
  }

  @say("book {head}: {choices.join(", ")}")
}

// Two nodes are in touch for a little while.
fn Inventor.meeting(edit self) {
  pair = @rng.sample(@nodes, 2).join(" ")
  @say("link {pair}\nwait {@rng.between(3, 10)}\ncut {pair}")
}
