# Notes

## Open questions
SPEC.md leaves these open. Each says what the program does today.

- **What does it mean to depend on a booking?** An alternative fits only if the other booking has
  a place, and ends by the time that the alternative starts. Any room and any gap will do. If the
  other booking is unplaced, so is this one.
- **May a request depend on one that its desk hasn't heard of?** No, the desk refuses it. Otherwise
  the office could confirm the talk as unplaced, for good, just before it heard of the sitting.
- **Which order does the office make permanent?** The order in which requests reach it, and the
  desks' common order among those that arrive together. It doesn't wait for a silent building, so a
  request that was made first can lose its room to one that reached the office first.
- **What counts as displaced?** A booking whose place is now further down its list than the one
  that its desk first offered, or that was offered a place and now has none. A notice
  compares with the last place instead, so it can say "is displaced" of a booking that's still no
  worse off than its first offer.
- **What if a node is crashed while it's already down?** The new outage replaces the old, so
  `crash lodge 10` and then `crash lodge 1` bring it back after one tick. The alternative is to keep
  whichever ends later.
- **How large does a simulation have to be?** `invent` stops at 100,000 desks. With random crashes,
  `play` slows sharply past a few thousand requests (README.md has the times). An index of each
  room's bookings would save at most 60% at 8,000. To do much better, a node would have to save its
  schedule as well as its journal.

## Rules that must always hold
1. No desk ever shows two bookings in one room at the same time.
2. I get the first of my alternatives that fits at my place in the order. If none fits, I'm told
   that my request is unplaced.
3. My talk is never scheduled without its sitting, or before that sitting ends.
4. Once any desk shows my booking as confirmed, it never moves, and no desk confirms it elsewhere,
   whatever arrives late and whatever crashes.
5. A request that a desk has accepted is never lost, and never booked twice.
6. Desks that have heard the same news show the same schedule, and once the links work, every
   request is confirmed everywhere.

## Other rules
- A booking may start at the very minute that another ends.
- Tentative requests are ordered by a logical clock, and ties by the desk's name. So a request comes
  after all that its desk had heard of, and the time of day when it was made doesn't count.
- The office takes bookings too, and confirms them at once.
- A request that's confirmed as unplaced stays unplaced. Nothing can be canceled or edited.
- A desk refuses a request while it's down, or if it crashes before saving it. If it crashes just
  after saving, the request stands, and the teacher hears when the desk restarts.
- Only the desk where a request was made announces what becomes of it.
- Names are the same if they differ only in how an accent was typed, or in invisible characters, which
  are dropped. Any kind of space ends a word. Capitals count, so `Hall` isn't `hall`.
- If a `faults` line gives the same fault twice, the last one counts.
- A script that has a mistake isn't played at all.
- A message is lost if its link or its receiver is down when it's due.
- Times are whole minutes on the center's wall clock, with no time zone or daylight saving.
