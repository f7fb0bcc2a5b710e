tick 0  lodge: sitting is accepted: hall 2027-03-01 09:00 to 10:00
tick 0  lodge: talk is accepted: annex 2027-03-01 10:00 to 11:00
tick 0  garden: yoga is accepted: hall 2027-03-01 09:30 to 10:30
tick 3  lodge: sitting is displaced: hall 2027-03-01 14:00 to 15:00 (was hall 2027-03-01 09:00 to 10:00)
tick 3  lodge: talk is displaced: annex 2027-03-01 15:00 to 16:00 (was annex 2027-03-01 10:00 to 11:00)

At tick 3, office:
  no bookings

At tick 3, garden, lodge:
  tentative  yoga     hall 2027-03-01 09:30 to 10:30
  tentative  sitting  hall 2027-03-01 14:00 to 15:00  (displaced)
                        not hall 2027-03-01 09:00 to 10:00: taken by yoga
  tentative  talk     annex 2027-03-01 15:00 to 16:00  (displaced)
                        not annex 2027-03-01 10:00 to 11:00: sitting isn't over

tick 3  office: chanting is accepted: hall 2027-03-01 10:00 to 11:00
tick 3  office: chanting is confirmed: hall 2027-03-01 10:00 to 11:00
tick 3  lodge: crashes
tick 7  lodge: restarts
tick 9  garden: yoga is displaced: unplaced (was hall 2027-03-01 09:30 to 10:30)
tick 10  garden: yoga is confirmed: unplaced
tick 14  lodge: sitting moves up: hall 2027-03-01 09:00 to 10:00 (was hall 2027-03-01 14:00 to 15:00)
tick 14  lodge: sitting is confirmed: hall 2027-03-01 09:00 to 10:00
tick 14  lodge: talk moves up: annex 2027-03-01 10:00 to 11:00 (was annex 2027-03-01 15:00 to 16:00)
tick 14  lodge: talk is confirmed: annex 2027-03-01 10:00 to 11:00

At tick 14, office, garden, lodge:
  confirmed  chanting  hall 2027-03-01 10:00 to 11:00
  confirmed  yoga      unplaced  (displaced)
                         not hall 2027-03-01 09:30 to 10:30: taken by chanting
  confirmed  sitting   hall 2027-03-01 09:00 to 10:00
  confirmed  talk      annex 2027-03-01 10:00 to 11:00

14 ticks, 48 messages, 0 duplicated, 8 lost
