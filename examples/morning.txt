# Two buildings promise the same hall, and the office has the last word.
rooms hall annex
desks garden lodge

book lodge sitting: hall 2027-03-01 09:00 to 10:00, hall 2027-03-01 14:00 to 15:00
book lodge talk after sitting: annex 2027-03-01 10:00 to 11:00, annex 2027-03-01 15:00 to 16:00
book garden yoga: hall 2027-03-01 09:30 to 10:30

# The desks meet. Yoga comes first in their order, so the sitting moves, and takes the talk along.
link garden lodge
wait 3
cut garden lodge
show

# The office knows nothing of that, and confirms a booking of its own.
book office chanting: hall 2027-03-01 10:00 to 11:00
crash lodge 4
link garden office
faults loss 30 duplicate 20 delay 2
wait 8
heal
show
