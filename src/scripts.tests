const nine = "hall 2027-03-01 09:00 to 10:00"
const ten = "hall 2027-03-01 10:00 to 11:00"

const every_command = """
  # Comments and blank lines are skipped.

  rooms hall hut
  desks north south
  book north sitting: hall 2027-03-01 09:00 to 10:00  # So is this.
  book office talk after sitting: hall 2027-03-01 10:00 to 11:00,hall 2027-03-01 09:00 to 10:00
  cancel south sitting
  retry south talk
  link north south
  cut south office
  crash south 3
  faults delay 2 loss 100 duplicate 5 crash 1
  faults
  wait 4
  heal
  show south office
  """

test "every command is read" {
  (first, second) = (slot_text.parse(nine), slot_text.parse(ten))
  script = parse(every_command)
  expect script.desks == ["north", "south"]
  expect script.steps == [
    :book(1, Booking { title: "sitting", choices: [first] }),
    :book(0, Booking { title: "talk", choices: [second, first], after: "sitting" }),
    :cancel(2, "sitting"),
    :retry(2, 1),
    :link(1, 2),
    :cut(2, 0),
    :crash(2, 3),
    :faults(Faults { loss: 100, duplicate: 5, delay: 2, crash: 1 }),
    :faults(Faults {}),
    :wait(4),
    :heal,
    :show([2, 0]),
  ]
}

fn complaint(line: Str) -> Text {
  _ = parse("rooms hall\ndesks north\nbook north sitting: {nine}\n{line}") catch e {
    expect e.number == 4
    return e.message
  }

  "accepted"
}

test "each mistake is reported with its line" {
  expect complaint("dance") == "`dance` isn't a command"
  expect complaint(": x") == "`:` isn't a command"
  expect complaint("rooms") == "expected `rooms NAME...`"
  expect complaint("wait 3: x") == "expected `wait TICKS`"
  expect complaint("book north talk").starts_with("expected `book ")
  expect complaint("faults loss").starts_with("expected `faults ")
  expect complaint("desks office") == "the name `office` is already in use"
  expect complaint("desks south south") == "the name `south` is already in use"
  expect complaint("rooms a, b") == "a name can't have a comma or a control character"
  expect complaint("rooms \u{1b}[1mhall") == "a name can't have a comma or a control character"
  expect complaint("book north sitting: {ten}") == "the name `sitting` is already in use"
  expect complaint("book north talk after talk: {ten}") == "no earlier line books `talk`"
  expect complaint("cancel north talk") == "no earlier line books `talk`"
  expect complaint("cancel west sitting") == "there's no desk called `west`"
  expect complaint("cancel sitting") == "expected `cancel NODE TITLE`"
  expect complaint("cancel north sitting: {ten}") == "expected `cancel NODE TITLE`"
  expect complaint("retry north talk") == "no earlier line books `talk`"
  expect complaint("retry west sitting") == "there's no desk called `west`"
  expect complaint("retry sitting") == "expected `retry NODE TITLE`"
  expect complaint("retry north sitting: {ten}") == "expected `retry NODE TITLE`"
  expect complaint("book north talk:").starts_with("a choice should look like")
  expect complaint("book north talk: H{ten[1..]}") == "there's no room called `Hall`"
  expect complaint("link north west") == "there's no desk called `west`"
  expect complaint("link north north") == "a link needs two different nodes"
  expect complaint("faults loss 101") == "`101` isn't a percentage from 0 to 100"
  expect complaint("crash north 0") == "`0` isn't a number of ticks, from 1 up"
  expect complaint("wait -1") == "`-1` isn't a number of ticks, from 0 up"
}

test "a canceled booking's title can't be used again" {
  expect parse(
    "rooms hall\nbook office tea: {nine}\ncancel office tea\nbook office tea: {ten}"
  ) fails BadLine { number: 4, .. }
}

test "a retried booking's title can't be used again" {
  expect parse(
    "rooms hall\nbook office tea: {nine}\nretry office tea\nbook office tea: {ten}"
  ) fails BadLine { number: 4, .. }
}

test "a damaged script is read or refused, and never panics" (position: u16, new_byte: u8?) {
  var input = copy every_command.bytes
  index = Int(position) % input.size
  if new_byte is some(byte) { input[index] = byte } else { input.truncate(index) }
  text = input.utf8_lossy()
  _ = parse(text) catch e { expect 1 <= e.number <= text.lines().size }
}

test "lines that end with a bare CR aren't taken for one long line" {
  expect parse("rooms hall\rdesks north\rshow\r") fails BadLine { number: 1, .. }
  expect parse("# Monday\rshow\r") fails BadLine { number: 1, .. }
}

test "whatever ends a line in an editor, the next line is read or the script is refused" {
  // These are Unicode's line breaks, but for the two that only turn or scroll a page.
  ending = each("\n", "\r\n", "\r", "\r\r\n", "\n\r", "\u{85}", "\u{2028}", "\u{2029}")
  first = each("# Monday", "rooms hall", "desks north", "wait 1  # a while")
  script = parse("{first}{ending}heal") catch _ {
    expect not ending.has('\n')
    return
  }

  expect script.steps.last() == :heal
}

test "an accent that's typed another way doesn't make a second room" {
  expect complaint("rooms caf\u{e9} cafe\u{301}") == "the name `caf\u{e9}` is already in use"
}

const every_name = """
  rooms café
  desks gîte
  book gîte thé: café 2027-03-01 09:00 to 10:00
  book office dîner after thé: café 2027-03-01 09:00 to 11:00
  cancel gîte thé
  retry gîte dîner
  link gîte office
  show gîte
  """

test "a script that looks the same is read the same" {
  (plain, disguised) = each(
    ("é", "e\u{301}"),
    ("î", "i\u{302}"),
    ("é", "e\u{200b}\u{301}"),
    ("é", "é\u{200b}"),
    ("t", "\u{ad}t"),
    ("c", "\u{feff}c"),
    ("î", "î\u{fe0f}"),
    (" ", "\u{a0}"),
    (" ", " \u{202f}"),
  )

  var lines = every_name.lines().map(line => Text(line))
  at = each(0..lines.size)
  lines[at] = lines[at].replace(plain, disguised)
  (script, expected) = (parse(lines.join("\n")), parse(every_name))
  expect script.desks == expected.desks and script.steps == expected.steps
}

fn chars_where(is_wanted: fn(Char) -> Bool) -> List<Char> {
  var found = List<Char>()
  for code in 0..0x110000 {
    if Char.of(u32(code)) is some(c) and is_wanted(c) { found.push(c) }
  }

  found
}

test "no invisible character changes how a script is read, wherever it is" {
  expected = parse(every_command)
  for invisible in chars_where(c => unicode.is_default_ignorable(c)) {
    var disguised = "{invisible}"
    for c in every_command.chars { disguised.add("{c}{invisible}") }
    script = parse(disguised)
    expect script.desks == expected.desks and script.steps == expected.steps
  }
}

test "no name has a character that's unsafe to print" {
  for unsafe in chars_where(c => c.is_unsafe_to_print()) {
    script = parse("desks no{unsafe}rth") catch _ { continue }

    // It was dropped, or it ended the word.
    expect script.desks
      == if unicode.is_default_ignorable(unsafe) { ["north"] } else { ["no", "rth"] }
    expect unicode.is_default_ignorable(unsafe) or unsafe.is_space()
  }
}
