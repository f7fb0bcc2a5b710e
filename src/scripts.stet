// Reads a script, which says what teachers ask for and what happens to the network. README.md has
// the format. The whole script is checked before any of it is played.
import unicode
import ./errands { Booking }
import ./networks { Faults, Percent }
import ./requests { Slot }
import ./slot_text

// Nodes are numbered as they are in a Network: the office, and then the desks.
pub type Step =
  | book(at: Size, Booking)
  | retry(at: Size, booking: Size)  // `booking` is the position of a `book` step.
  | cancel(at: Size, title: Text)
  | link(Size, Size)
  | cut(Size, Size)
  | crash(at: Size, ticks: Size)
  | faults(Faults)
  | wait(ticks: Size)
  | heal
  | show(nodes: List<Size>)

pub type Script { pub readonly desks: List<Text>, pub readonly steps: List<Step> }
  claim networks.are_desk_names(@desks)
  claim retries_name_bookings(@steps)

spec fn retries_name_bookings(steps: [Step]) -> Bool {
  every at, step in steps {
    if step is :retry(_, booking) { booking < at and steps[booking] is :book(_, _) }
  }
}

spec fn books(steps: [Step], position: Int, title: Str) -> Bool {
  steps.get(position) is some(:book(_, booking)) and booking.title == title
}

pub data BadLine { number: Int, message: Text }

data Mistake { message: Text }

table Command | usage: Str {
  rooms       | "rooms NAME..."
  desks       | "desks NAME..."
  book        | "book NODE TITLE [after TITLE]: CHOICE, CHOICE..."
  retry       | "retry NODE TITLE"
  cancel      | "cancel NODE TITLE"
  link        | "link NODE NODE"
  cut         | "cut NODE NODE"
  crash       | "crash NODE TICKS"
  faults      | "faults [loss PERCENT] [duplicate PERCENT] [delay TICKS] [crash PERCENT]"
  wait        | "wait TICKS"
  heal        | "heal"
  show        | "show [NODE...]"
}

fn Command.misuse(self) -> Mistake { Mistake { message: "expected `{@usage}`" } }

type Reader {
  nodes: List<Text> = [networks.office_name],
  rooms: Set<Text> = Set(),
  bookings: Map<Text, Size> = Map(),  // The position of the step that books each title.
  steps: List<Step> = [],
  has_healed: Bool = false,
}
  claim @nodes.first() == networks.office_name and @nodes.all_distinct(name => name)
  claim retries_name_bookings(@steps)
  // Each title leads to the one step that books it.
  claim every title, position in @bookings { books(@steps, position, title) }
  claim every position, step in @steps {
    if step is :book(_, booking) { @bookings.get(booking.title) == position }
  }

pub fn parse(text: Str) -> Script {
  var reader = Reader {}
  for index, line in text.lines() {
    reader.read_line(as_it_looks(command_on(line))) catch e {
      fail BadLine { number: index + 1, message: e.message }
    }
  }

  Script { desks: copy reader.nodes[1..], steps: take reader.steps }
}

// The line without its comment.
fn command_on(line: Str) -> Str {
  // An editor shows what follows one of these as another line.
  if line.trim().chars.any(c => c is '\r' | '\u{85}' | '\u{2028}' | '\u{2029}') {
    fail Mistake { message: "a line has to end with LF or CR LF" }
  }

  line.cut('#').0
}

// Gives one spelling to text that only a computer could tell apart, or else one room could go by
// two names. What's invisible is dropped, even a direction mark. Anything else that's unsafe to
// print is left in, to be refused.
fn as_it_looks(text: Str) -> Text {
  var visible = ""
  for c in text.chars {
    if unicode.is_default_ignorable(c) { continue }
    visible.push_char(if c.is_space() and not c.is_unsafe_to_print() { ' ' } else { c })
  }

  unicode.nfc(visible)
}

fn Reader.read_line(edit self, line: Str) {
  if line.is_blank() { return }
  (head, tail) = line.cut(':')
  words = head.words().list()
  verb = words.first() else ":"
  command = Command.from_name(verb) else fail Mistake { message: "`{verb}` isn't a command" }
  if (tail is not none) != (command is :book) { fail command.misuse() }

  rest = words[1..]
  match (command, rest) {
    (:rooms, [_, ..]) => for name in rest {
      check_new_name(name, @rooms.has(name))
      @rooms.add(name)
    }
    // The network has all of its desks from the start, so `heal` would have linked this one too.
    (:desks, _) if @has_healed => fail Mistake {
      message: "desks have to be declared before `heal`",
    }
    (:desks, [_, ..]) => for name in rest {
      check_new_name(name, @nodes.has(name))
      @nodes.push(name)
    }
    else => @steps.push(@step(command, rest, tail else ""))
  }

  if command is :book { @bookings[rest[1]] = @steps.size - 1 }
  if command is :heal { @has_healed = true }
}

// `choices` is what comes after the colon, which only `book` has.
fn Reader.step(self, command: Command, words: [Str], choices: Str) -> Step {
  // A retry asks the node that its line names, for the booking with the title that its line gives.
  claim if succeeds and command is :retry {
    words.size == 2
      and result is :retry(at, booking)
      and @nodes.get(at) == words[0]
      and books(@steps, booking, words[1])
  }

  match (command, words) {
    (:book, [at, title]) => @booking(at, title, choices, none)
    (:book, [at, title, "after", other]) => @booking(at, title, choices, other)
    (:retry, [at, title]) => {
      booking = @find_booking(title)
      :retry(@node(at), booking)
    }
    (:cancel, [at, title]) => {
      _ = @find_booking(title)
      :cancel(@node(at), title)
    }
    (:link | :cut, [a, b]) if a == b => fail Mistake { message: "a link needs two different nodes" }
    (:link, [a, b]) => :link(@node(a), @node(b))
    (:cut, [a, b]) => :cut(@node(a), @node(b))
    (:crash, [at, length]) => :crash(@node(at), ticks(length, least: 1))
    (:faults, _) => :faults(faults(words))
    (:wait, [length]) => :wait(ticks(length))
    (:heal, []) => :heal
    (:show, []) => :show(List.filled_by(@nodes.size, at => Size(at)))
    (:show, _) => :show(words.map(name => @node(name)))
    else => fail command.misuse()
  }
}

fn Reader.booking(self, at: Str, title: Str, choices: Str, after: Text?) -> Step {
  check_new_name(title, @bookings.has(title))
  if after is some(other) { _ = @find_booking(other) }
  node = @node(at)
  :book(node, Booking { title, choices: choices.split(',').map(choice => @slot(choice)), after })
}

fn Reader.find_booking(self, title: Str) -> Size {
  @bookings.get(title) else fail Mistake { message: "no earlier line books `{title}`" }
}

// Rooms have to be declared, or a misspelled hall could be booked beside the real one.
fn Reader.slot(self, text: Str) -> Slot {
  slot = slot_text.parse(text) catch problem { fail Mistake { message: problem.message } }
  if not @rooms.has(slot.room) {
    fail Mistake { message: "there's no room called `{slot.room}`" }
  }

  slot
}

fn Reader.node(self, name: Str) -> Size {
  @nodes.find(name) else fail Mistake { message: "there's no desk called `{name}`" }
}

fn check_new_name(name: Str, is_taken: Bool) {
  if name.chars.any(c => c == ',' or c.is_unsafe_to_print()) {
    fail Mistake { message: "a name can't have a comma or a control character" }
  }

  if is_taken {
    fail Mistake { message: "the name `{name}` is already in use" }
  }
}

fn faults(words: [Str]) -> Faults {
  var found = Faults {}
  for pair in words.chunks(2) {
    match pair {
      ["loss", chance] => found.loss = percent(chance)
      ["duplicate", chance] => found.duplicate = percent(chance)
      ["delay", length] => found.delay = ticks(length)
      ["crash", chance] => found.crash = percent(chance)
      else => fail Command.faults.misuse()
    }
  }

  found
}

fn percent(word: Str) -> Percent {
  if word.parse_digits(10) is some(number) and number <= 100 { return number }
  fail Mistake { message: "`{word}` isn't a percentage from 0 to 100" }
}

fn ticks(word: Str, least: Int = 0) -> Size {
  if word.parse_digits(10) is some(number) and Size.of(number) is some(count) and count >= least {
    return count
  }

  fail Mistake { message: "`{word}` isn't a number of ticks, from {least} up" }
}
