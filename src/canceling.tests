// Whole transcripts of scripts that cancel.
import ./transcripts { transcript }

test "a freed room goes to those who wait, in order, and `taken by` names the last to be placed" {
  script = """
    rooms hall annex
    book office retreat: hall 2027-03-01 09:00 to 12:00
    book office chanting: hall 2027-03-01 09:00 to 10:00, annex 2027-03-01 09:00 to 10:00
    book office sitting: hall 2027-03-01 09:00 to 10:00
    book office talk after sitting: annex 2027-03-01 10:00 to 11:00
    book office yoga: hall 2027-03-01 09:30 to 10:30, hall 2027-03-01 11:00 to 12:00
    book office tea: hall 2027-03-01 09:30 to 11:30
    cancel office retreat
    show
    """
  expect transcript(script) == """
    tick 0  office: retreat is accepted: hall 2027-03-01 09:00 to 12:00
    tick 0  office: retreat is confirmed: hall 2027-03-01 09:00 to 12:00
    tick 0  office: chanting is accepted: annex 2027-03-01 09:00 to 10:00
    tick 0  office: chanting is confirmed: annex 2027-03-01 09:00 to 10:00
    tick 0  office: sitting is accepted: unplaced
    tick 0  office: sitting is confirmed: unplaced
    tick 0  office: talk is accepted: unplaced
    tick 0  office: talk is confirmed: unplaced
    tick 0  office: yoga is accepted: unplaced
    tick 0  office: yoga is confirmed: unplaced
    tick 0  office: tea is accepted: unplaced
    tick 0  office: tea is confirmed: unplaced
    tick 0  office: cancel retreat is accepted: done
    tick 0  office: cancel retreat is confirmed: done
    tick 0  office: retreat is canceled (was hall 2027-03-01 09:00 to 12:00)
    tick 0  office: retreat is confirmed: canceled
    tick 0  office: sitting moves up: hall 2027-03-01 09:00 to 10:00 (was unplaced)
    tick 0  office: sitting is confirmed: hall 2027-03-01 09:00 to 10:00
    tick 0  office: talk moves up: annex 2027-03-01 10:00 to 11:00 (was unplaced)
    tick 0  office: talk is confirmed: annex 2027-03-01 10:00 to 11:00
    tick 0  office: yoga moves up: hall 2027-03-01 11:00 to 12:00 (was unplaced)
    tick 0  office: yoga is confirmed: hall 2027-03-01 11:00 to 12:00

    At tick 0, office:
      confirmed  retreat   canceled
      confirmed  chanting  annex 2027-03-01 09:00 to 10:00
                             not hall 2027-03-01 09:00 to 10:00: taken by retreat
      confirmed  sitting   hall 2027-03-01 09:00 to 10:00
      confirmed  talk      annex 2027-03-01 10:00 to 11:00
      confirmed  yoga      hall 2027-03-01 11:00 to 12:00
                             not hall 2027-03-01 09:30 to 10:30: taken by sitting
      confirmed  tea       unplaced
                             not hall 2027-03-01 09:30 to 11:30: taken by yoga

    0 ticks, 0 messages, 0 duplicated, 0 lost

    """
}

test "followers block a cancellation until they're canceled, and a second one changes nothing" {
  script = """
    rooms hall annex
    book office sitting: hall 2027-03-01 09:00 to 10:00
    book office talk after sitting: annex 2027-03-01 10:00 to 11:00
    book office walk after sitting: annex 2027-03-01 11:00 to 12:00
    book office tea after sitting: annex 2027-03-01 08:00 to 09:00
    cancel office sitting
    cancel office talk
    cancel office walk
    show
    cancel office sitting
    cancel office sitting
    book office questions after sitting: hall 2027-03-01 10:00 to 11:00
    show
    """
  expect transcript(script) == """
    tick 0  office: sitting is accepted: hall 2027-03-01 09:00 to 10:00
    tick 0  office: sitting is confirmed: hall 2027-03-01 09:00 to 10:00
    tick 0  office: talk is accepted: annex 2027-03-01 10:00 to 11:00
    tick 0  office: talk is confirmed: annex 2027-03-01 10:00 to 11:00
    tick 0  office: walk is accepted: annex 2027-03-01 11:00 to 12:00
    tick 0  office: walk is confirmed: annex 2027-03-01 11:00 to 12:00
    tick 0  office: tea is accepted: unplaced
    tick 0  office: tea is confirmed: unplaced
    tick 0  office: cancel sitting is accepted: blocked by talk
    tick 0  office: cancel sitting is confirmed: blocked by talk
    tick 0  office: cancel talk is accepted: done
    tick 0  office: cancel talk is confirmed: done
    tick 0  office: talk is canceled (was annex 2027-03-01 10:00 to 11:00)
    tick 0  office: talk is confirmed: canceled
    tick 0  office: cancel walk is accepted: done
    tick 0  office: cancel walk is confirmed: done
    tick 0  office: walk is canceled (was annex 2027-03-01 11:00 to 12:00)
    tick 0  office: walk is confirmed: canceled

    At tick 0, office:
      confirmed  sitting  hall 2027-03-01 09:00 to 10:00
      confirmed  talk     canceled
      confirmed  walk     canceled
      confirmed  tea      unplaced
                            not annex 2027-03-01 08:00 to 09:00: sitting isn't over

    tick 0  office: cancel sitting is accepted: done
    tick 0  office: cancel sitting is confirmed: done
    tick 0  office: sitting is canceled (was hall 2027-03-01 09:00 to 10:00)
    tick 0  office: sitting is confirmed: canceled
    tick 0  office: tea can never be placed: sitting is canceled
    tick 0  office: cancel sitting is accepted: done
    tick 0  office: cancel sitting is confirmed: done
    tick 0  office: questions is accepted: unplaced
    tick 0  office: questions is confirmed: unplaced
    tick 0  office: questions can never be placed: sitting is canceled

    At tick 0, office:
      confirmed  sitting    canceled
      confirmed  talk       canceled
      confirmed  walk       canceled
      confirmed  tea        unplaced
                              not annex 2027-03-01 08:00 to 09:00: sitting is canceled
      confirmed  questions  unplaced
                              not hall 2027-03-01 10:00 to 11:00: sitting is canceled

    0 ticks, 0 messages, 0 duplicated, 0 lost

    """
}

test "late news blocks a tentative cancellation, and the booking is restored" {
  script = """
    rooms hall annex
    desks lodge
    book lodge sitting: hall 2027-03-01 09:00 to 10:00
    book lodge yoga: hall 2027-03-01 09:00 to 10:00
    heal
    cut lodge office
    cancel lodge sitting
    show lodge
    book office talk after sitting: annex 2027-03-01 10:00 to 11:00
    heal
    show
    """
  expect transcript(script) == """
    tick 0  lodge: sitting is accepted: hall 2027-03-01 09:00 to 10:00
    tick 0  lodge: yoga is accepted: unplaced
    tick 4  lodge: sitting is confirmed: hall 2027-03-01 09:00 to 10:00
    tick 4  lodge: yoga is confirmed: unplaced
    tick 4  lodge: cancel sitting is accepted: done
    tick 4  lodge: sitting is canceled (was hall 2027-03-01 09:00 to 10:00)
    tick 4  lodge: yoga moves up: hall 2027-03-01 09:00 to 10:00 (was unplaced)

    At tick 4, lodge:
      tentative  sitting  canceled
      tentative  yoga     hall 2027-03-01 09:00 to 10:00

    tick 4  office: talk is accepted: annex 2027-03-01 10:00 to 11:00
    tick 4  office: talk is confirmed: annex 2027-03-01 10:00 to 11:00
    tick 6  lodge: cancel sitting changes: blocked by talk (was done)
    tick 6  lodge: sitting is restored: hall 2027-03-01 09:00 to 10:00
    tick 6  lodge: sitting is confirmed: hall 2027-03-01 09:00 to 10:00
    tick 6  lodge: yoga is displaced: unplaced (was hall 2027-03-01 09:00 to 10:00)
    tick 6  lodge: yoga is confirmed: unplaced
    tick 7  lodge: cancel sitting is confirmed: blocked by talk

    At tick 7, office, lodge:
      confirmed  sitting  hall 2027-03-01 09:00 to 10:00
      confirmed  yoga     unplaced
                            not hall 2027-03-01 09:00 to 10:00: taken by sitting
      confirmed  talk     annex 2027-03-01 10:00 to 11:00

    7 ticks, 23 messages, 0 duplicated, 0 lost

    """
}

test "late news unblocks a tentative cancellation" {
  script = """
    rooms hall annex
    desks lodge
    book office sitting: hall 2027-03-01 09:00 to 10:00
    heal
    cut lodge office
    book lodge talk after sitting: annex 2027-03-01 10:00 to 11:00
    cancel lodge sitting
    book office chanting: annex 2027-03-01 10:00 to 11:00
    heal
    show
    """
  expect transcript(script) == """
    tick 0  office: sitting is accepted: hall 2027-03-01 09:00 to 10:00
    tick 0  office: sitting is confirmed: hall 2027-03-01 09:00 to 10:00
    tick 3  lodge: talk is accepted: annex 2027-03-01 10:00 to 11:00
    tick 3  lodge: cancel sitting is accepted: blocked by talk
    tick 3  office: chanting is accepted: annex 2027-03-01 10:00 to 11:00
    tick 3  office: chanting is confirmed: annex 2027-03-01 10:00 to 11:00
    tick 5  office: sitting is canceled (was hall 2027-03-01 09:00 to 10:00)
    tick 5  office: sitting is confirmed: canceled
    tick 5  lodge: cancel sitting changes: done (was blocked by talk)
    tick 5  lodge: talk is displaced: unplaced (was annex 2027-03-01 10:00 to 11:00)
    tick 6  lodge: cancel sitting is confirmed: done
    tick 6  lodge: talk is confirmed: unplaced
    tick 6  lodge: talk can never be placed: sitting is canceled

    At tick 6, office, lodge:
      confirmed  sitting   canceled
      confirmed  chanting  annex 2027-03-01 10:00 to 11:00
      confirmed  talk      unplaced  (displaced)
                             not annex 2027-03-01 10:00 to 11:00: sitting is canceled

    6 ticks, 19 messages, 0 duplicated, 0 lost

    """
}

test "a cancellation is refused by a desk that's down or hasn't heard, and survives a crash" {
  script = """
    rooms hall
    desks garden lodge
    book lodge sitting: hall 2027-03-01 09:00 to 10:00
    cancel garden sitting
    crash lodge 1
    cancel lodge sitting
    wait 1
    cancel lodge sitting
    book lodge yoga: hall 2027-03-01 09:00 to 10:00
    crash lodge 1
    wait 1
    show lodge
    heal
    show
    """
  expect transcript(script) == """
    tick 0  lodge: sitting is accepted: hall 2027-03-01 09:00 to 10:00
    tick 0  garden: cancel sitting is refused: the desk hasn't heard of it
    tick 0  lodge: crashes
    tick 0  lodge: cancel sitting is refused: the desk is down
    tick 1  lodge: restarts
    tick 1  lodge: cancel sitting is accepted: done
    tick 1  lodge: sitting is canceled (was hall 2027-03-01 09:00 to 10:00)
    tick 1  lodge: yoga is accepted: hall 2027-03-01 09:00 to 10:00
    tick 1  lodge: crashes
    tick 2  lodge: restarts

    At tick 2, lodge:
      tentative  sitting  canceled
      tentative  yoga     hall 2027-03-01 09:00 to 10:00

    tick 6  lodge: cancel sitting is confirmed: done
    tick 6  lodge: sitting is confirmed: canceled
    tick 6  lodge: yoga is confirmed: hall 2027-03-01 09:00 to 10:00

    At tick 6, office, garden, lodge:
      confirmed  sitting  canceled
      confirmed  yoga     hall 2027-03-01 09:00 to 10:00

    6 ticks, 22 messages, 0 duplicated, 0 lost

    """
}

test "several desks cancel at once, and end up agreeing" {
  script = """
    rooms hall
    desks garden lodge
    book office sitting: hall 2027-03-01 09:00 to 10:00
    book office yoga: hall 2027-03-01 09:00 to 10:00
    book office chanting: hall 2027-03-01 09:00 to 10:00
    heal
    cut garden office
    cut lodge office
    cancel lodge sitting
    cancel garden yoga
    cancel garden sitting
    show
    link garden lodge
    wait 3
    show lodge
    heal
    show
    """
  expect transcript(script) == """
    tick 0  office: sitting is accepted: hall 2027-03-01 09:00 to 10:00
    tick 0  office: sitting is confirmed: hall 2027-03-01 09:00 to 10:00
    tick 0  office: yoga is accepted: unplaced
    tick 0  office: yoga is confirmed: unplaced
    tick 0  office: chanting is accepted: unplaced
    tick 0  office: chanting is confirmed: unplaced
    tick 3  lodge: cancel sitting is accepted: done
    tick 3  garden: cancel yoga is accepted: done
    tick 3  garden: cancel sitting is accepted: done

    At tick 3, office:
      confirmed  sitting   hall 2027-03-01 09:00 to 10:00
      confirmed  yoga      unplaced
                             not hall 2027-03-01 09:00 to 10:00: taken by sitting
      confirmed  chanting  unplaced
                             not hall 2027-03-01 09:00 to 10:00: taken by sitting

    At tick 3, garden:
      tentative  sitting   canceled
      tentative  yoga      canceled
      tentative  chanting  hall 2027-03-01 09:00 to 10:00

    At tick 3, lodge:
      tentative  sitting   canceled
      tentative  yoga      hall 2027-03-01 09:00 to 10:00
      confirmed  chanting  unplaced
                             not hall 2027-03-01 09:00 to 10:00: taken by yoga


    At tick 6, lodge:
      tentative  sitting   canceled
      tentative  yoga      canceled
      tentative  chanting  hall 2027-03-01 09:00 to 10:00

    tick 9  office: sitting is canceled (was hall 2027-03-01 09:00 to 10:00)
    tick 9  office: sitting is confirmed: canceled
    tick 9  office: yoga is canceled (was unplaced)
    tick 9  office: yoga is confirmed: canceled
    tick 9  office: chanting moves up: hall 2027-03-01 09:00 to 10:00 (was unplaced)
    tick 9  office: chanting is confirmed: hall 2027-03-01 09:00 to 10:00
    tick 10  garden: cancel yoga is confirmed: done
    tick 10  garden: cancel sitting is confirmed: done
    tick 10  lodge: cancel sitting is confirmed: done

    At tick 10, office, garden, lodge:
      confirmed  sitting   canceled
      confirmed  yoga      canceled
      confirmed  chanting  hall 2027-03-01 09:00 to 10:00

    10 ticks, 60 messages, 0 duplicated, 6 lost

    """
}

test "a request that reached the office first gets the freed room" {
  script = """
    rooms hall
    desks lodge
    book office sitting: hall 2027-03-01 09:00 to 10:00
    heal
    cut lodge office
    cancel lodge sitting
    book lodge chanting: hall 2027-03-01 09:00 to 10:00
    book office yoga: hall 2027-03-01 09:30 to 10:30
    show
    heal
    show
    """
  expect transcript(script) == """
    tick 0  office: sitting is accepted: hall 2027-03-01 09:00 to 10:00
    tick 0  office: sitting is confirmed: hall 2027-03-01 09:00 to 10:00
    tick 3  lodge: cancel sitting is accepted: done
    tick 3  lodge: chanting is accepted: hall 2027-03-01 09:00 to 10:00
    tick 3  office: yoga is accepted: unplaced
    tick 3  office: yoga is confirmed: unplaced

    At tick 3, office:
      confirmed  sitting  hall 2027-03-01 09:00 to 10:00
      confirmed  yoga     unplaced
                            not hall 2027-03-01 09:30 to 10:30: taken by sitting

    At tick 3, lodge:
      tentative  sitting   canceled
      tentative  chanting  hall 2027-03-01 09:00 to 10:00

    tick 5  office: sitting is canceled (was hall 2027-03-01 09:00 to 10:00)
    tick 5  office: sitting is confirmed: canceled
    tick 5  office: yoga moves up: hall 2027-03-01 09:30 to 10:30 (was unplaced)
    tick 5  office: yoga is confirmed: hall 2027-03-01 09:30 to 10:30
    tick 5  lodge: chanting is displaced: unplaced (was hall 2027-03-01 09:00 to 10:00)
    tick 6  lodge: cancel sitting is confirmed: done
    tick 6  lodge: chanting is confirmed: unplaced

    At tick 6, office, lodge:
      confirmed  sitting   canceled
      confirmed  yoga      hall 2027-03-01 09:30 to 10:30
      confirmed  chanting  unplaced  (displaced)
                             not hall 2027-03-01 09:00 to 10:00: taken by yoga

    6 ticks, 19 messages, 0 duplicated, 0 lost

    """
}
