// Whole transcripts of scripts that only book.
import ./transcripts { transcript }

test "a confirmation reaches a desk through another desk" {
  script = """
    rooms hall annex
    desks lodge garden
    book lodge sitting: hall 2027-03-01 09:00 to 10:00, annex 2027-03-01 09:00 to 10:00
    book garden yoga: hall 2027-03-01 09:00 to 10:00
    link lodge garden
    wait 3
    cut lodge garden
    link garden office
    wait 4
    cut garden office
    show
    link lodge garden
    wait 3
    show
    """
  expect transcript(script) == """
    tick 0  lodge: sitting is accepted: hall 2027-03-01 09:00 to 10:00
    tick 0  garden: yoga is accepted: hall 2027-03-01 09:00 to 10:00
    tick 3  lodge: sitting is displaced: annex 2027-03-01 09:00 to 10:00 (was hall 2027-03-01 09:00 to 10:00)
    tick 7  garden: yoga is confirmed: hall 2027-03-01 09:00 to 10:00

    At tick 7, office, garden:
      confirmed  yoga     hall 2027-03-01 09:00 to 10:00
      confirmed  sitting  annex 2027-03-01 09:00 to 10:00  (displaced)
                            not hall 2027-03-01 09:00 to 10:00: taken by yoga

    At tick 7, lodge:
      tentative  yoga     hall 2027-03-01 09:00 to 10:00
      tentative  sitting  annex 2027-03-01 09:00 to 10:00  (displaced)
                            not hall 2027-03-01 09:00 to 10:00: taken by yoga

    tick 10  lodge: sitting is confirmed: annex 2027-03-01 09:00 to 10:00

    At tick 10, office, lodge, garden:
      confirmed  yoga     hall 2027-03-01 09:00 to 10:00
      confirmed  sitting  annex 2027-03-01 09:00 to 10:00  (displaced)
                            not hall 2027-03-01 09:00 to 10:00: taken by yoga

    10 ticks, 31 messages, 0 duplicated, 7 lost

    """
}

test "a booking that moves up and back again is no worse off than its first offer" {
  script = """
    rooms hall annex
    desks lodge garden
    book garden yoga: hall 2027-03-01 09:00 to 11:00
    link garden lodge
    wait 3
    cut garden lodge
    book lodge sitting: hall 2027-03-01 10:00 to 11:00, annex 2027-03-01 10:00 to 11:00
    book office chanting: hall 2027-03-01 09:00 to 10:00
    link office lodge
    wait 2
    cut office lodge
    wait 1
    link garden office
    wait 4
    link garden lodge
    wait 3
    cut garden lodge
    show lodge
    book office tea: hall 2027-03-01 10:30 to 11:30
    heal
    show
    """
  expect transcript(script) == """
    tick 0  garden: yoga is accepted: hall 2027-03-01 09:00 to 11:00
    tick 3  lodge: sitting is accepted: annex 2027-03-01 10:00 to 11:00
    tick 3  office: chanting is accepted: hall 2027-03-01 09:00 to 10:00
    tick 3  office: chanting is confirmed: hall 2027-03-01 09:00 to 10:00
    tick 9  garden: yoga is displaced: unplaced (was hall 2027-03-01 09:00 to 11:00)
    tick 10  garden: yoga is confirmed: unplaced
    tick 13  lodge: sitting moves up: hall 2027-03-01 10:00 to 11:00 (was annex 2027-03-01 10:00 to 11:00)

    At tick 13, lodge:
      confirmed  chanting  hall 2027-03-01 09:00 to 10:00
      confirmed  yoga      unplaced  (displaced)
                             not hall 2027-03-01 09:00 to 11:00: taken by chanting
      tentative  sitting   hall 2027-03-01 10:00 to 11:00

    tick 13  office: tea is accepted: hall 2027-03-01 10:30 to 11:30
    tick 13  office: tea is confirmed: hall 2027-03-01 10:30 to 11:30
    tick 16  lodge: sitting is displaced: annex 2027-03-01 10:00 to 11:00 (was hall 2027-03-01 10:00 to 11:00)
    tick 16  lodge: sitting is confirmed: annex 2027-03-01 10:00 to 11:00

    At tick 16, office, lodge, garden:
      confirmed  chanting  hall 2027-03-01 09:00 to 10:00
      confirmed  yoga      unplaced  (displaced)
                             not hall 2027-03-01 09:00 to 11:00: taken by chanting
      confirmed  tea       hall 2027-03-01 10:30 to 11:30
      confirmed  sitting   annex 2027-03-01 10:00 to 11:00
                             not hall 2027-03-01 10:00 to 11:00: taken by tea

    16 ticks, 62 messages, 0 duplicated, 11 lost

    """
}
