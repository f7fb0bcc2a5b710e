// Whole transcripts of scripts that leave a booking unplaced behind one that's canceled.
import ./transcripts { transcript }

test "a teacher is told once that their wait can't end" {
  script = """
    rooms hall annex
    desks lodge
    book office sitting: hall 2027-03-01 09:00 to 10:00
    book office yoga: annex 2027-03-01 10:00 to 11:00
    heal
    book lodge talk after sitting: annex 2027-03-01 10:00 to 11:00
    heal
    cancel office sitting
    heal
    cancel office yoga
    heal
    show
    """
  expect transcript(script) == """
    tick 0  office: sitting is accepted: hall 2027-03-01 09:00 to 10:00
    tick 0  office: sitting is confirmed: hall 2027-03-01 09:00 to 10:00
    tick 0  office: yoga is accepted: annex 2027-03-01 10:00 to 11:00
    tick 0  office: yoga is confirmed: annex 2027-03-01 10:00 to 11:00
    tick 3  lodge: talk is accepted: unplaced
    tick 6  lodge: talk is confirmed: unplaced
    tick 6  office: cancel sitting is accepted: done
    tick 6  office: cancel sitting is confirmed: done
    tick 6  office: sitting is canceled (was hall 2027-03-01 09:00 to 10:00)
    tick 6  office: sitting is confirmed: canceled
    tick 8  lodge: talk can never be placed: sitting is canceled
    tick 8  office: cancel yoga is accepted: done
    tick 8  office: cancel yoga is confirmed: done
    tick 8  office: yoga is canceled (was annex 2027-03-01 10:00 to 11:00)
    tick 8  office: yoga is confirmed: canceled

    At tick 10, office, lodge:
      confirmed  sitting  canceled
      confirmed  yoga     canceled
      confirmed  talk     unplaced
                            not annex 2027-03-01 10:00 to 11:00: sitting is canceled

    10 ticks, 30 messages, 0 duplicated, 0 lost

    """
}

test "a tentative cancellation isn't enough, and a confirmed one reaches down a chain" {
  script = """
    rooms hall annex
    desks lodge
    book lodge sitting: hall 2027-03-01 09:00 to 10:00
    book lodge yoga: annex 2027-03-01 10:00 to 11:00
    book lodge talk after sitting: annex 2027-03-01 10:00 to 11:00
    book lodge questions after talk: hall 2027-03-01 11:00 to 12:00
    heal
    cut lodge office
    cancel lodge sitting
    wait 5
    show lodge
    heal
    cancel lodge talk
    cancel lodge sitting
    heal
    show
    """
  expect transcript(script) == """
    tick 0  lodge: sitting is accepted: hall 2027-03-01 09:00 to 10:00
    tick 0  lodge: yoga is accepted: annex 2027-03-01 10:00 to 11:00
    tick 0  lodge: talk is accepted: unplaced
    tick 0  lodge: questions is accepted: unplaced
    tick 4  lodge: sitting is confirmed: hall 2027-03-01 09:00 to 10:00
    tick 4  lodge: yoga is confirmed: annex 2027-03-01 10:00 to 11:00
    tick 4  lodge: talk is confirmed: unplaced
    tick 4  lodge: questions is confirmed: unplaced
    tick 4  lodge: cancel sitting is accepted: done
    tick 4  lodge: sitting is canceled (was hall 2027-03-01 09:00 to 10:00)

    At tick 9, lodge:
      tentative  sitting    canceled
      confirmed  yoga       annex 2027-03-01 10:00 to 11:00
      confirmed  talk       unplaced
                              not annex 2027-03-01 10:00 to 11:00: sitting is canceled
      confirmed  questions  unplaced
                              not hall 2027-03-01 11:00 to 12:00: talk is unplaced

    tick 13  lodge: cancel sitting is confirmed: done
    tick 13  lodge: sitting is confirmed: canceled
    tick 13  lodge: talk can never be placed: sitting is canceled
    tick 13  lodge: questions can never be placed: sitting is canceled
    tick 13  lodge: cancel talk is accepted: done
    tick 13  lodge: talk is canceled (was unplaced)
    tick 13  lodge: cancel sitting is accepted: done
    tick 16  lodge: cancel talk is confirmed: done
    tick 16  lodge: cancel sitting is confirmed: done
    tick 16  lodge: talk is confirmed: canceled

    At tick 16, office, lodge:
      confirmed  sitting    canceled
      confirmed  yoga       annex 2027-03-01 10:00 to 11:00
      confirmed  talk       canceled
      confirmed  questions  unplaced
                              not hall 2027-03-01 11:00 to 12:00: talk is canceled

    16 ticks, 34 messages, 0 duplicated, 3 lost

    """
}

test "a booking can be hopeless when it's accepted, and is told of the nearest cancellation" {
  script = """
    rooms hall
    book office sitting: hall 2027-03-01 09:00 to 10:00
    book office talk after sitting: hall 2027-03-01 10:00 to 11:00
    cancel office talk
    cancel office sitting
    book office questions after talk: hall 2027-03-01 11:00 to 12:00
    book office tea after questions: hall 2027-03-01 12:00 to 13:00
    show
    """
  expect transcript(script) == """
    tick 0  office: sitting is accepted: hall 2027-03-01 09:00 to 10:00
    tick 0  office: sitting is confirmed: hall 2027-03-01 09:00 to 10:00
    tick 0  office: talk is accepted: hall 2027-03-01 10:00 to 11:00
    tick 0  office: talk is confirmed: hall 2027-03-01 10:00 to 11:00
    tick 0  office: cancel talk is accepted: done
    tick 0  office: cancel talk is confirmed: done
    tick 0  office: talk is canceled (was hall 2027-03-01 10:00 to 11:00)
    tick 0  office: talk is confirmed: canceled
    tick 0  office: cancel sitting is accepted: done
    tick 0  office: cancel sitting is confirmed: done
    tick 0  office: sitting is canceled (was hall 2027-03-01 09:00 to 10:00)
    tick 0  office: sitting is confirmed: canceled
    tick 0  office: questions is accepted: unplaced
    tick 0  office: questions is confirmed: unplaced
    tick 0  office: questions can never be placed: talk is canceled
    tick 0  office: tea is accepted: unplaced
    tick 0  office: tea is confirmed: unplaced
    tick 0  office: tea can never be placed: talk is canceled

    At tick 0, office:
      confirmed  sitting    canceled
      confirmed  talk       canceled
      confirmed  questions  unplaced
                              not hall 2027-03-01 11:00 to 12:00: talk is canceled
      confirmed  tea        unplaced
                              not hall 2027-03-01 12:00 to 13:00: questions is unplaced

    0 ticks, 0 messages, 0 duplicated, 0 lost

    """
}

test "the line comes straight after the booking's other notices, and a restart doesn't repeat it" {
  script = """
    rooms hall annex
    desks lodge
    book office sitting: hall 2027-03-01 09:00 to 10:00
    heal
    cut lodge office
    book lodge talk after sitting: hall 2027-03-01 10:00 to 11:00
    book lodge yoga: hall 2027-03-01 10:00 to 11:00, annex 2027-03-01 10:00 to 11:00
    cancel office sitting
    crash lodge 2
    heal
    crash lodge 1
    wait 5
    show
    """
  expect transcript(script) == """
    tick 0  office: sitting is accepted: hall 2027-03-01 09:00 to 10:00
    tick 0  office: sitting is confirmed: hall 2027-03-01 09:00 to 10:00
    tick 3  lodge: talk is accepted: hall 2027-03-01 10:00 to 11:00
    tick 3  lodge: yoga is accepted: annex 2027-03-01 10:00 to 11:00
    tick 3  office: cancel sitting is accepted: done
    tick 3  office: cancel sitting is confirmed: done
    tick 3  office: sitting is canceled (was hall 2027-03-01 09:00 to 10:00)
    tick 3  office: sitting is confirmed: canceled
    tick 3  lodge: crashes
    tick 3  lodge: restarts
    tick 5  lodge: talk is displaced: unplaced (was hall 2027-03-01 10:00 to 11:00)
    tick 5  lodge: talk can never be placed: sitting is canceled
    tick 5  lodge: yoga moves up: hall 2027-03-01 10:00 to 11:00 (was annex 2027-03-01 10:00 to 11:00)
    tick 6  lodge: talk is confirmed: unplaced
    tick 6  lodge: yoga is confirmed: hall 2027-03-01 10:00 to 11:00
    tick 6  lodge: crashes
    tick 7  lodge: restarts

    At tick 11, office, lodge:
      confirmed  sitting  canceled
      confirmed  talk     unplaced  (displaced)
                            not hall 2027-03-01 10:00 to 11:00: sitting is canceled
      confirmed  yoga     hall 2027-03-01 10:00 to 11:00

    11 ticks, 29 messages, 0 duplicated, 0 lost

    """
}

test "a cancellation that ends up blocked makes nobody hopeless" {
  script = """
    rooms hall annex
    desks lodge
    book office sitting: hall 2027-03-01 09:00 to 10:00
    book office yoga: annex 2027-03-01 10:00 to 11:00
    heal
    book lodge talk after sitting: annex 2027-03-01 10:00 to 11:00
    heal
    cut lodge office
    cancel lodge sitting
    cancel office yoga
    heal
    show
    """
  expect transcript(script) == """
    tick 0  office: sitting is accepted: hall 2027-03-01 09:00 to 10:00
    tick 0  office: sitting is confirmed: hall 2027-03-01 09:00 to 10:00
    tick 0  office: yoga is accepted: annex 2027-03-01 10:00 to 11:00
    tick 0  office: yoga is confirmed: annex 2027-03-01 10:00 to 11:00
    tick 3  lodge: talk is accepted: unplaced
    tick 6  lodge: talk is confirmed: unplaced
    tick 6  lodge: cancel sitting is accepted: done
    tick 6  office: cancel yoga is accepted: done
    tick 6  office: cancel yoga is confirmed: done
    tick 6  office: yoga is canceled (was annex 2027-03-01 10:00 to 11:00)
    tick 6  office: yoga is confirmed: canceled
    tick 8  lodge: cancel sitting changes: blocked by talk (was done)
    tick 8  lodge: talk moves up: annex 2027-03-01 10:00 to 11:00 (was unplaced)
    tick 8  lodge: talk is confirmed: annex 2027-03-01 10:00 to 11:00
    tick 9  lodge: cancel sitting is confirmed: blocked by talk

    At tick 9, office, lodge:
      confirmed  sitting  hall 2027-03-01 09:00 to 10:00
      confirmed  yoga     canceled
      confirmed  talk     annex 2027-03-01 10:00 to 11:00

    9 ticks, 29 messages, 0 duplicated, 0 lost

    """
}

test "a retry can be hopeless when it's accepted, and a restart doesn't say so again" {
  script = """
    rooms hall
    desks lodge
    book office sitting: hall 2027-03-01 09:00 to 10:00
    book lodge talk after sitting: hall 2027-03-01 10:00 to 11:00
    cancel office sitting
    heal
    retry lodge talk
    crash lodge 1
    heal
    show
    """
  expect transcript(script) == """
    tick 0  office: sitting is accepted: hall 2027-03-01 09:00 to 10:00
    tick 0  office: sitting is confirmed: hall 2027-03-01 09:00 to 10:00
    tick 0  lodge: talk is refused: the desk hasn't heard of the booking that it follows
    tick 0  office: cancel sitting is accepted: done
    tick 0  office: cancel sitting is confirmed: done
    tick 0  office: sitting is canceled (was hall 2027-03-01 09:00 to 10:00)
    tick 0  office: sitting is confirmed: canceled
    tick 3  lodge: talk is accepted: unplaced
    tick 3  lodge: talk can never be placed: sitting is canceled
    tick 3  lodge: crashes
    tick 3  lodge: restarts
    tick 6  lodge: talk is confirmed: unplaced

    At tick 6, office, lodge:
      confirmed  sitting  canceled
      confirmed  talk     unplaced
                            not hall 2027-03-01 10:00 to 11:00: sitting is canceled

    6 ticks, 18 messages, 0 duplicated, 0 lost

    """
}
