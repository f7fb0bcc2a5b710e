# Reviews

## 2027-01-07, after `retry` (149fd15)
No bug was found. There are three things for the owner to decide, below.

### What was tried
- 20,000 random scripts of bookings, retries, cancellations, links, cuts and crashes, with crowded
  rooms, repeated choices and chains of talks. Every notice and schedule matched a model that was
  written apart from the program's own, to the rules in NOTES.md.
- 10,000 such scripts under random loss, repeats, delays and crashes (up to 100%), with a `show` after
  every line. No room was held twice, no confirmed place moved, no request was lost or accepted twice,
  and each desk's notices agreed with its schedule.
- 200 invented scripts without `retry`, which print just what they did before that ticket.
- Odd text: titles such as `after`, `retry` and `cancel`, other alphabets, emoji, a byte-order mark,
  tabs, CR LF, control characters, the years 0000 and 9999, and malformed `retry` lines.
- A script through a link or a pipe, a folder in its place, `play` piped into itself, and a full or
  closed output.
- Large input: 16,000 requests, 100,000 desks, 500 choices each, a chain of 2,000 talks, an office
  that's cut off throughout, long queues for one slot, and the longest delays and outages.

### For the owner to decide
1. **Only the simulator keeps a retry from booking a teacher twice** (NOTES.md's open question).

       rooms hall
       desks lodge garden
       book lodge sitting: hall 2027-03-01 09:00 to 10:00
       crash lodge 1000
       retry garden sitting

   No message has been sent, yet garden says `retry sitting is refused: another desk has already
   accepted it`. A real disconnected desk couldn't know that, so one that follows the nodes' rules would
   take the retry. The refusal can cost a teacher the room, too. If garden next books `yoga` for that
   hour and reaches the office first, `sitting` ends up unplaced, though it asked first at both desks.
   A teacher whose desk crashed just after saving gets the same refusal, having been told nothing by
   the first desk. Should a desk take such a retry, with the two copies merged later?

2. **A long queue for one slot, with random crashes, takes minutes.** README.md gives the times for a
   queue and for crashes, but not for both.

       awk 'BEGIN { n = 1000; print "rooms hall\ndesks lodge"
         for (i = 0; i < n; i++) print "book office t" i ": hall 2027-03-01 09:00 to 10:00"
         print "heal\nfaults crash 5"
         for (i = 0; i < 3 * n; i++) print "cancel office t" int(i / 3) "\nwait 5" }' | tmp/main play

   This took 101 s, and 1.6 s with `crash 0`. With 2,000 it was stopped after four minutes, a third of
   the way through. It isn't counted as a bug, since a queue of 200 takes 0.3 s, and a center is
   unlikely to have a longer one. Other slow runs:
   - 2,000 who queue and cancel at one desk, with no faults, took 14 s. README.md says about four, but
     this machine also took 24 s where it says 15.
   - 8,000 invented requests with no crashes took 42 s with the office's links left out. README.md
     says about a second with them.
   - 16,000 invented requests at the default rates took 142 s, in line with README.md.

3. **A direction mark in a name is refused, though NOTES.md says that invisible characters are
   dropped.** `book lodge yoga`, with U+200E or U+200F in the title, stops the script with `a name can't
   have a comma or a control character`. Such marks come with pasted Hebrew or Arabic, and the user can't
   see what to remove. Refusing them looks deliberate, and gives no wrong schedule. Should they be
   dropped, or should NOTES.md name the exception?
