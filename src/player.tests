import ./scripts { BadLine }
import ./transcripts { transcript }

test "a desk isn't shown before it's declared" {
  expect transcript("desks north\nshow\ndesks south").contains("At tick 0, office, north:\n")
}

test "a desk can't be declared after `heal`, which has to link every desk" {
  expect transcript("desks north\nheal\ndesks south\nwait 5") fails BadLine { number: 3, .. }
}

type Line = desks | book | link | cut | crash | faults | wait | heal | show

// Each line is about the desk that was declared last.
fn script_of(lines: [Line]) -> Text {
  var script = "rooms hall\ndesks first\n", desk: Text = "first"
  for number, line in lines {
    if line is :desks { desk = "desk-{number}" }
    script.add(match line {
      :desks => "desks {desk}\n"
      :book => "book {desk} sitting-{number}: hall 2027-03-01 09:00 to 10:00\n"
      :link => "link {desk} office\n"
      :cut => "cut {desk} office\n"
      :crash => "crash {desk} 2\n"
      :faults => "faults loss 30 duplicate 30 delay 2 crash 30\n"
      :wait => "wait 3\n"
      :heal => "heal\n"
      :show => "show\n"
    })
  }

  script
}

test "declaring a desk changes nothing that came before it" (lines: List<Line>) {
  without = transcript(script_of(lines)) catch _ {
    expect lines.has(:heal) and lines.has(:desks)
    return
  }

  longer = transcript(script_of(lines + [Line.desks])) catch _ {
    expect lines.has(:heal)
    return
  }

  expect longer == without
}

test "crashing a node that's already down replaces its outage" {
  expect transcript("crash office 10\ncrash office 1\nwait 10")
    .contains("tick 1  office: restarts\n")
  expect transcript("crash office 1\ncrash office 10\nwait 10")
    .contains("tick 10  office: restarts\n")
}

test "a last line with no line ending is played" {
  script = """
    rooms hall
    book office sitting-1: hall 2027-03-01 09:00 to 10:00
    book office sitting-12: hall 2027-03-02 09:00 to 10:00
    cancel office sitting-12
    """
  expect transcript(script) == """
    tick 0  office: sitting-1 is accepted: hall 2027-03-01 09:00 to 10:00
    tick 0  office: sitting-1 is confirmed: hall 2027-03-01 09:00 to 10:00
    tick 0  office: sitting-12 is accepted: hall 2027-03-02 09:00 to 10:00
    tick 0  office: sitting-12 is confirmed: hall 2027-03-02 09:00 to 10:00
    tick 0  office: cancel sitting-12 is accepted: done
    tick 0  office: cancel sitting-12 is confirmed: done
    tick 0  office: sitting-12 is canceled (was hall 2027-03-02 09:00 to 10:00)
    tick 0  office: sitting-12 is confirmed: canceled
    0 ticks, 0 messages, 0 duplicated, 0 lost

    """
}

test "pasted direction marks are dropped, and never printed" {
  script = """
    rooms hall\u{200e}
    book office \u{5d9}\u{5d5}\u{5d2}\u{5d4}\u{200f}: hall \u{200e}2027-03-01 09:00 to 10:00
    book office \u{2067}talk\u{2069} after \u{202b}\u{5d9}\u{5d5}\u{5d2}\u{5d4}\u{202c}: \u{61c}hall 2027-03-01 10:00 to 11:00
    cancel office ta\u{202e}lk
    """
  expect transcript(script) == """
    tick 0  office: \u{5d9}\u{5d5}\u{5d2}\u{5d4} is accepted: hall 2027-03-01 09:00 to 10:00
    tick 0  office: \u{5d9}\u{5d5}\u{5d2}\u{5d4} is confirmed: hall 2027-03-01 09:00 to 10:00
    tick 0  office: talk is accepted: hall 2027-03-01 10:00 to 11:00
    tick 0  office: talk is confirmed: hall 2027-03-01 10:00 to 11:00
    tick 0  office: cancel talk is accepted: done
    tick 0  office: cancel talk is confirmed: done
    tick 0  office: talk is canceled (was hall 2027-03-01 10:00 to 11:00)
    tick 0  office: talk is confirmed: canceled
    0 ticks, 0 messages, 0 duplicated, 0 lost

    """
}

test "a node that's down is shown as down, and loses the messages that come due" {
  script = """
    rooms hall
    desks lodge
    book office sitting: hall 2027-03-01 09:00 to 10:00
    link office lodge
    crash lodge 10
    wait 2
    show
    crash lodge 1
    wait 3
    show lodge office
    """
  expect transcript(script) == """
    tick 0  office: sitting is accepted: hall 2027-03-01 09:00 to 10:00
    tick 0  office: sitting is confirmed: hall 2027-03-01 09:00 to 10:00
    tick 0  lodge: crashes

    At tick 2, office:
      confirmed  sitting  hall 2027-03-01 09:00 to 10:00

    At tick 2, lodge:
      down

    tick 2  lodge: crashes
    tick 3  lodge: restarts

    At tick 5, lodge, office:
      confirmed  sitting  hall 2027-03-01 09:00 to 10:00

    5 ticks, 10 messages, 0 duplicated, 1 lost

    """
}

test "if a `faults` line gives the same fault twice, the last one counts" {
  script = """
    rooms hall
    desks lodge
    faults loss 0 loss 100
    book lodge sitting: hall 2027-03-01 09:00 to 10:00
    link lodge office
    wait 4
    show
    """
  expect transcript(script) == """
    tick 0  lodge: sitting is accepted: hall 2027-03-01 09:00 to 10:00

    At tick 4, office:
      no bookings

    At tick 4, lodge:
      tentative  sitting  hall 2027-03-01 09:00 to 10:00

    4 ticks, 8 messages, 0 duplicated, 6 lost

    """
}

test "capitals make another room, and the way that an accent is typed doesn't" {
  script = """
    rooms caf\u{e9} Caf\u{e9}
    book office tea: caf\u{e9} 2027-03-01 15:00 to 16:00
    book office th\u{e9}: cafe\u{301} 2027-03-01 15:00 to 16:00, Caf\u{e9} 2027-03-01 15:00 to 16:00
    show
    """
  expect transcript(script) == """
    tick 0  office: tea is accepted: caf\u{e9} 2027-03-01 15:00 to 16:00
    tick 0  office: tea is confirmed: caf\u{e9} 2027-03-01 15:00 to 16:00
    tick 0  office: th\u{e9} is accepted: Caf\u{e9} 2027-03-01 15:00 to 16:00
    tick 0  office: th\u{e9} is confirmed: Caf\u{e9} 2027-03-01 15:00 to 16:00

    At tick 0, office:
      confirmed  tea  caf\u{e9} 2027-03-01 15:00 to 16:00
      confirmed  th\u{e9}  Caf\u{e9} 2027-03-01 15:00 to 16:00
                        not caf\u{e9} 2027-03-01 15:00 to 16:00: taken by tea

    0 ticks, 0 messages, 0 duplicated, 0 lost

    """
}
