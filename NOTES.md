# Notes

## Rules that must always hold
1. No desk ever shows two bookings in one room at the same time.
2. I get the first of my alternatives that fits at my place in the order. If none fits, I'm told
   that my request is unplaced. I'm never left unplaced while one of them fits, and a room that's
   freed goes to those who are waiting for it in their order, ahead of any later request.
3. My talk never has a place without its sitting, or before that sitting ends. Any room and any gap
   will do.
4. Once any desk shows my place as confirmed, it never moves, no desk confirms me elsewhere, and I
   lose it only if that very booking is canceled. A booking that's confirmed as canceled never comes
   back. That's so whatever arrives late and whatever crashes.
5. A desk accepts my request or cancellation by saving it. If it crashes just after that, I hear when
   it restarts. What's accepted is never lost, and never counted twice: a retry of it is refused at
   every desk, even one that hasn't heard of it, and even before I've heard.
6. Desks that have heard the same news show the same schedule, and once the links work, every
   request and cancellation is confirmed everywhere.
7. A retried request has the very choices, in the same order, and the same booking to follow, that its
   `book` line gave.
8. Having been refused earns no priority: a retry never goes ahead of a request that its desk had
   already heard of.
9. If I'm told that my booking can never be placed, no desk ever confirms a place for it. If I'm left
   unplaced behind a booking that's confirmed as canceled, I'm told so exactly once, whatever crashes.
10. Only what a node had saved survives a crash, and a restart changes nothing in its schedule.

## Other rules
- A booking may start at the very minute that another ends.
- A refusal gives the first of these reasons that's true: the desk is down, it already has a row for
  the title to book, it hasn't heard of the booking to follow or cancel, another desk has accepted the
  title, or it crashed before saving.
- A talk or a cancellation that was refused stays refused, even if the booking that it named is
  accepted later.
- Tentative requests and cancellations are ordered by a logical clock, and ties by the desk's name. The
  time of day when one was made doesn't count.
- The office doesn't wait for a silent building, so a request that was made first can lose its room to
  one that reached the office first. It takes bookings and cancellations too, and confirms them at once.
- A cancellation acts once, at its place in the order. Late news can change a tentative one's outcome,
  and all that came of it.
- A row's `not` lines give the reasons at its last try, and `taken by` names the holder that was
  placed last. A canceled row has no such lines, and no mark.
- A notice compares a booking with its last place, and not with its first offer. So it can say "is
  displaced" of a booking whose row has no such mark.
- Only the desk where a request or a cancellation was made announces what becomes of it. For one piece
  of news, the cancellations' notices come first, in order, and then the bookings'.
- "is confirmed" is announced whenever a row turns confirmed, or changes its place and is still
  confirmed.
- "can never be placed" comes straight after any other notices about that booking for the same news,
  which may be when it's accepted. A booking that's itself canceled, even tentatively, gets none.
- Crashing a node that's already down replaces its outage, so `crash lodge 10` and then
  `crash lodge 1` bring it back after one tick.
- Names are the same if they differ only in how an accent was typed, but capitals count, so `Hall`
  isn't `hall`. Any kind of space ends a word.
- If a `faults` line gives the same fault twice, the last one counts.
- A script that has a mistake isn't played at all.
- A message is lost if its link or its receiver is down when it's due.
- Times are whole minutes on the center's wall clock, with no time zone or daylight saving.
