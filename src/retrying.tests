// Whole transcripts of scripts that retry.
import ./transcripts { transcript }

test "a teacher comes back once the desk is up" {
  script = """
    rooms hall annex
    desks lodge garden
    crash lodge 2
    book lodge sitting: hall 2027-03-01 09:00 to 10:00
    retry lodge sitting
    wait 2
    retry lodge sitting
    heal
    show
    """
  expect transcript(script) == """
    tick 0  lodge: crashes
    tick 0  lodge: sitting is refused: the desk is down
    tick 0  lodge: retry sitting is refused: the desk is down
    tick 2  lodge: restarts
    tick 2  lodge: sitting is accepted: hall 2027-03-01 09:00 to 10:00
    tick 6  lodge: sitting is confirmed: hall 2027-03-01 09:00 to 10:00

    At tick 6, office, lodge, garden:
      confirmed  sitting  hall 2027-03-01 09:00 to 10:00

    6 ticks, 22 messages, 0 duplicated, 0 lost

    """
}

test "a teacher walks to another desk, and comes after what it already has" {
  script = """
    rooms hall annex
    desks lodge garden
    crash lodge 9
    book lodge sitting: hall 2027-03-01 09:00 to 10:00, annex 2027-03-01 09:00 to 10:00
    book garden yoga: hall 2027-03-01 09:30 to 10:30
    retry garden sitting
    show garden
    heal
    show
    """
  expect transcript(script) == """
    tick 0  lodge: crashes
    tick 0  lodge: sitting is refused: the desk is down
    tick 0  garden: yoga is accepted: hall 2027-03-01 09:30 to 10:30
    tick 0  garden: sitting is accepted: annex 2027-03-01 09:00 to 10:00

    At tick 0, garden:
      tentative  yoga     hall 2027-03-01 09:30 to 10:30
      tentative  sitting  annex 2027-03-01 09:00 to 10:00
                            not hall 2027-03-01 09:00 to 10:00: taken by yoga

    tick 0  lodge: restarts
    tick 4  garden: yoga is confirmed: hall 2027-03-01 09:30 to 10:30
    tick 4  garden: sitting is confirmed: annex 2027-03-01 09:00 to 10:00

    At tick 4, office, lodge, garden:
      confirmed  yoga     hall 2027-03-01 09:30 to 10:30
      confirmed  sitting  annex 2027-03-01 09:00 to 10:00
                            not hall 2027-03-01 09:00 to 10:00: taken by yoga

    4 ticks, 22 messages, 0 duplicated, 0 lost

    """
}

test "a talk is taken once the desk has heard of its sitting" {
  script = """
    rooms hall annex
    desks lodge garden
    book lodge sitting: hall 2027-03-01 09:00 to 10:00
    book garden talk after sitting: annex 2027-03-01 09:30 to 10:30, hall 2027-03-01 10:00 to 11:00
    retry garden talk
    link lodge garden
    wait 3
    retry garden talk
    heal
    show
    """
  expect transcript(script) == """
    tick 0  lodge: sitting is accepted: hall 2027-03-01 09:00 to 10:00
    tick 0  garden: talk is refused: the desk hasn't heard of the booking that it follows
    tick 0  garden: retry talk is refused: the desk hasn't heard of the booking that it follows
    tick 3  garden: talk is accepted: hall 2027-03-01 10:00 to 11:00
    tick 7  lodge: sitting is confirmed: hall 2027-03-01 09:00 to 10:00
    tick 7  garden: talk is confirmed: hall 2027-03-01 10:00 to 11:00

    At tick 7, office, lodge, garden:
      confirmed  sitting  hall 2027-03-01 09:00 to 10:00
      confirmed  talk     hall 2027-03-01 10:00 to 11:00
                            not annex 2027-03-01 09:30 to 10:30: sitting isn't over

    7 ticks, 44 messages, 0 duplicated, 0 lost

    """
}

test "a retry brings back no talk and no cancellation that was refused meanwhile" {
  script = """
    rooms hall annex
    desks lodge garden
    crash lodge 1
    book lodge sitting: hall 2027-03-01 09:00 to 10:00
    book office talk after sitting: hall 2027-03-01 10:00 to 11:00
    cancel office sitting
    retry office sitting
    show office
    retry office talk
    cancel office sitting
    show office
    """
  expect transcript(script) == """
    tick 0  lodge: crashes
    tick 0  lodge: sitting is refused: the desk is down
    tick 0  office: talk is refused: the desk hasn't heard of the booking that it follows
    tick 0  office: cancel sitting is refused: the desk hasn't heard of it
    tick 0  office: sitting is accepted: hall 2027-03-01 09:00 to 10:00
    tick 0  office: sitting is confirmed: hall 2027-03-01 09:00 to 10:00

    At tick 0, office:
      confirmed  sitting  hall 2027-03-01 09:00 to 10:00

    tick 0  office: talk is accepted: hall 2027-03-01 10:00 to 11:00
    tick 0  office: talk is confirmed: hall 2027-03-01 10:00 to 11:00
    tick 0  office: cancel sitting is accepted: blocked by talk
    tick 0  office: cancel sitting is confirmed: blocked by talk

    At tick 0, office:
      confirmed  sitting  hall 2027-03-01 09:00 to 10:00
      confirmed  talk     hall 2027-03-01 10:00 to 11:00

    0 ticks, 0 messages, 0 duplicated, 0 lost

    """
}

test "a desk refuses a booking that it has, whether placed, unplaced or canceled" {
  script = """
    rooms hall annex
    desks lodge garden
    book lodge sitting: hall 2027-03-01 09:00 to 10:00
    book lodge yoga: hall 2027-03-01 09:00 to 10:00
    retry lodge sitting
    retry lodge yoga
    cancel lodge sitting
    heal
    retry garden sitting
    crash lodge 1
    retry lodge yoga
    show garden
    """
  expect transcript(script) == """
    tick 0  lodge: sitting is accepted: hall 2027-03-01 09:00 to 10:00
    tick 0  lodge: yoga is accepted: unplaced
    tick 0  lodge: retry sitting is refused: the desk already has it
    tick 0  lodge: retry yoga is refused: the desk already has it
    tick 0  lodge: cancel sitting is accepted: done
    tick 0  lodge: sitting is canceled (was hall 2027-03-01 09:00 to 10:00)
    tick 0  lodge: yoga moves up: hall 2027-03-01 09:00 to 10:00 (was unplaced)
    tick 4  lodge: cancel sitting is confirmed: done
    tick 4  lodge: sitting is confirmed: canceled
    tick 4  lodge: yoga is confirmed: hall 2027-03-01 09:00 to 10:00
    tick 4  garden: retry sitting is refused: the desk already has it
    tick 4  lodge: crashes
    tick 4  lodge: retry yoga is refused: the desk is down

    At tick 4, garden:
      confirmed  sitting  canceled
      confirmed  yoga     hall 2027-03-01 09:00 to 10:00

    4 ticks, 22 messages, 0 duplicated, 0 lost

    """
}

test "the desk that takes a retry makes its first offer, and announces what becomes of it" {
  script = """
    rooms hall annex
    desks lodge garden
    crash lodge 1
    book lodge sitting: hall 2027-03-01 09:00 to 10:00, annex 2027-03-01 09:00 to 10:00
    book office yoga: hall 2027-03-01 09:00 to 10:00
    retry garden sitting
    heal
    show
    """
  expect transcript(script) == """
    tick 0  lodge: crashes
    tick 0  lodge: sitting is refused: the desk is down
    tick 0  office: yoga is accepted: hall 2027-03-01 09:00 to 10:00
    tick 0  office: yoga is confirmed: hall 2027-03-01 09:00 to 10:00
    tick 0  garden: sitting is accepted: hall 2027-03-01 09:00 to 10:00
    tick 0  lodge: restarts
    tick 3  garden: sitting is displaced: annex 2027-03-01 09:00 to 10:00 (was hall 2027-03-01 09:00 to 10:00)
    tick 4  garden: sitting is confirmed: annex 2027-03-01 09:00 to 10:00

    At tick 4, office, lodge, garden:
      confirmed  yoga     hall 2027-03-01 09:00 to 10:00
      confirmed  sitting  annex 2027-03-01 09:00 to 10:00  (displaced)
                            not hall 2027-03-01 09:00 to 10:00: taken by yoga

    4 ticks, 24 messages, 0 duplicated, 0 lost

    """
}

test "a desk that hasn't heard of an accepted booking doesn't book it again, or bring it back" {
  script = """
    rooms hall
    desks lodge
    book office sitting: hall 2027-03-01 09:00 to 10:00
    retry lodge sitting
    cancel office sitting
    retry lodge sitting
    show lodge
    """
  expect transcript(script) == """
    tick 0  office: sitting is accepted: hall 2027-03-01 09:00 to 10:00
    tick 0  office: sitting is confirmed: hall 2027-03-01 09:00 to 10:00
    tick 0  lodge: retry sitting is refused: another desk has already accepted it
    tick 0  office: cancel sitting is accepted: done
    tick 0  office: cancel sitting is confirmed: done
    tick 0  office: sitting is canceled (was hall 2027-03-01 09:00 to 10:00)
    tick 0  office: sitting is confirmed: canceled
    tick 0  lodge: retry sitting is refused: another desk has already accepted it

    At tick 0, lodge:
      no bookings

    0 ticks, 0 messages, 0 duplicated, 0 lost

    """
}

test "a retry that meets a crash is refused until one is saved, and then the desk has it" {
  start = "rooms hall\ncrash office 1\nbook office tea: hall 2027-03-01 09:00 to 10:00\n"
  text = transcript(start + "faults crash 100\n" + "wait 5\nretry office tea\n".repeat(10))
  answers = text.lines().filter(line => line.contains(" tea ")).map(line => line.cut(':').1 else "")
  crashes =
    answers.count(answer => answer == " retry tea is refused: the desk crashed before saving it")
  expect crashes > 0
  expect answers[1 + crashes..]
    == [
      " tea is accepted: hall 2027-03-01 09:00 to 10:00",
      " tea is confirmed: hall 2027-03-01 09:00 to 10:00",
    ] + List.filled(9 - crashes, " retry tea is refused: the desk already has it")
}

test "a retry is refused even while the desk that accepted the booking is down" {
  script = """
    rooms hall
    desks lodge garden
    book lodge sitting: hall 2027-03-01 09:00 to 10:00
    crash lodge 1000
    retry garden sitting
    heal
    show
    """
  expect transcript(script) == """
    tick 0  lodge: sitting is accepted: hall 2027-03-01 09:00 to 10:00
    tick 0  lodge: crashes
    tick 0  garden: retry sitting is refused: another desk has already accepted it
    tick 0  lodge: restarts
    tick 4  lodge: sitting is confirmed: hall 2027-03-01 09:00 to 10:00

    At tick 4, office, lodge, garden:
      confirmed  sitting  hall 2027-03-01 09:00 to 10:00

    4 ticks, 22 messages, 0 duplicated, 0 lost

    """
}
