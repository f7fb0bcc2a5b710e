# Notes

## Open questions
None.

## Rules that must always hold
1. No desk ever shows two bookings in one room at the same time.
2. I get the first of my alternatives that fits at my place in the order. If none fits, I'm told
   that my request is unplaced. I'm never left unplaced while one of them fits, and a room that's
   freed goes to those who are waiting for it in their order, ahead of any later request.
3. My talk never has a place without its sitting, or before that sitting ends.
4. Once any desk shows my place as confirmed, it never moves, no desk confirms me elsewhere, and I
   lose it only if that very booking is canceled. A booking that's confirmed as canceled never comes
   back. That's so whatever arrives late and whatever crashes.
5. A request or a cancellation that a desk has accepted is never lost, and never counted twice,
   however often it's retried, and wherever. A retry of a booking that another desk has accepted is
   refused, even at a desk that hasn't heard of it.
6. Desks that have heard the same news show the same schedule, and once the links work, every
   request and cancellation is confirmed everywhere.
7. A retried request has the very choices, in the same order, and the same booking to follow, that its
   `book` line gave.
8. Having been refused earns no priority: a retry never goes ahead of a request that its desk had
   already heard of.
9. If I'm told that my booking can never be placed, no desk ever confirms a place for it. If I'm left
   unplaced behind a booking that's confirmed as canceled, I'm told so exactly once, whatever crashes.
10. Only what a node had saved survives a crash, and a restart changes nothing in its schedule.

## Other rules
- A booking may start at the very minute that another ends.
- An alternative of a booking that follows another fits only if that one has a place, and ends by the
  time that the alternative starts. Any room and any gap will do.
- A desk refuses to follow or to cancel a booking that it hasn't heard of, and no desk ever hears of
  one that was refused, unless a retry of it is accepted.
- A retry that's accepted is a new request of the desk that took it, with its place in the order and
  its first offer from that moment. A talk or a cancellation that was refused meanwhile stays refused.
- A refused retry changes no schedule, and gives the first of these reasons that's true: the desk is
  down, it already has a row for the title, it hasn't heard of the booking to follow, another desk has
  accepted it, or it crashed before saving.
- Tentative requests and cancellations are ordered by a logical clock, and ties by the desk's name. So
  each comes after all that its desk had heard of, and the time of day when it was made doesn't count.
- The office makes permanent the order in which they reach it, and the desks' common order among those
  that arrive together. It doesn't wait for a silent building, so a request that was made first can
  lose its room to one that reached the office first.
- The office takes bookings and cancellations too, and confirms them at once.
- A cancellation acts once, at its place in the order. It's blocked, and changes nothing, if a booking
  that follows its booking has a place then, and it names the first such row. Otherwise it's done,
  whether its booking was placed, unplaced or already canceled.
- Straight after a booking is canceled, every earlier request that's unplaced is tried again, in
  order, even if it was confirmed as unplaced. A booking that has a place keeps it, even if a better
  choice has come free. Canceling a booking again tries nobody.
- Late news can change a tentative cancellation's outcome, and all that came of it.
- A row is confirmed once its request is, and so is any cancellation that canceled it or gave it its
  place. So a tentative cancellation can turn a confirmed row tentative.
- A row's `not` lines give the reasons at its last try, and `taken by` names the holder that was
  placed last. A canceled row has no such lines, and no mark.
- A booking is displaced if its place is now further down its list than the one that its desk first
  offered, or if it was offered a place and is now unplaced. A notice compares with the last place
  instead, so it can say "is displaced" of a booking that's still no worse off than its first offer.
- Nothing can be edited, and a canceled booking's title can't be used again.
- A desk refuses a request or a cancellation while it's down, or if it crashes before saving it. If it
  crashes just after saving, that stands, and the teacher hears when the desk restarts. Such a booking
  wasn't turned away, so a retry of it is refused, even before the teacher has heard.
- Only the desk where a request or a cancellation was made announces what becomes of it. For one piece
  of news, the cancellations' notices come first, in order, and then the bookings'.
- "is confirmed" is announced whenever a row turns confirmed, or changes its place and is still
  confirmed.
- A desk says `talk can never be placed: sitting is canceled` as soon as it has the talk as unplaced,
  and has a booking that the talk follows, directly or through a chain, confirmed as canceled. That may
  be when the talk is accepted. It names the nearest such booking, and comes straight after any other
  notices about the talk for the same news. A talk that's itself canceled, even tentatively, gets none.
- Crashing a node that's already down replaces its outage, so `crash lodge 10` and then
  `crash lodge 1` bring it back after one tick.
- Names are the same if they differ only in how an accent was typed, or in invisible characters, which
  are dropped from the whole line. Those include the direction marks, but no other control character.
  Any kind of space ends a word. Capitals count, so `Hall` isn't `hall`.
- If a `faults` line gives the same fault twice, the last one counts.
- A script that has a mistake isn't played at all.
- A message is lost if its link or its receiver is down when it's due.
- Times are whole minutes on the center's wall clock, with no time zone or daylight saving.
