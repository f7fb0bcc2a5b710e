# Reviews

## 2027-01-07, after `retry` (149fd15)
No bug was found. There are three things for the owner to decide, below.

### What was tried
- 20,000 random scripts of bookings, retries, cancellations, links, cuts and crashes, with crowded
  rooms, repeated choices and chains of talks. Every notice and schedule matched a model that was
  written apart from the program's own, to the rules in NOTES.md.
- 10,000 such scripts under random loss, repeats, delays and crashes (up to 100%), with a `show` after
  every line. No room was held twice, no confirmed place moved, no request was lost or accepted twice,
  and each desk's notices agreed with its schedule.
- 200 invented scripts without `retry`, which print just what they did before that ticket.
- Odd text: titles such as `after`, `retry` and `cancel`, other alphabets, emoji, a byte-order mark,
  tabs, CR LF, control characters, the years 0000 and 9999, and malformed `retry` lines.
- A script through a link or a pipe, a folder in its place, `play` piped into itself, and a full or
  closed output.
- Large input: 16,000 requests, 100,000 desks, 500 choices each, a chain of 2,000 talks, an office
  that's cut off throughout, long queues for one slot, and the longest delays and outages.

### For the owner to decide
1. **Only the simulator keeps a retry from booking a teacher twice** (NOTES.md's open question).

       rooms hall
       desks lodge garden
       book lodge sitting: hall 2027-03-01 09:00 to 10:00
       crash lodge 1000
       retry garden sitting

   No message has been sent, yet garden says `retry sitting is refused: another desk has already
   accepted it`. A real disconnected desk couldn't know that, so one that follows the nodes' rules would
   take the retry. The refusal can cost a teacher the room, too. If garden next books `yoga` for that
   hour and reaches the office first, `sitting` ends up unplaced, though it asked first at both desks.
   A teacher whose desk crashed just after saving gets the same refusal, having been told nothing by
   the first desk. Should a desk take such a retry, with the two copies merged later?

2. **A long queue for one slot, with random crashes, takes minutes.** README.md gives the times for a
   queue and for crashes, but not for both.

       awk 'BEGIN { n = 1000; print "rooms hall\ndesks lodge"
         for (i = 0; i < n; i++) print "book office t" i ": hall 2027-03-01 09:00 to 10:00"
         print "heal\nfaults crash 5"
         for (i = 0; i < 3 * n; i++) print "cancel office t" int(i / 3) "\nwait 5" }' | tmp/main play

   This took 101 s, and 1.6 s with `crash 0`. With 2,000 it was stopped after four minutes, a third of
   the way through. It isn't counted as a bug, since a queue of 200 takes 0.3 s, and a center is
   unlikely to have a longer one. Other slow runs:
   - 2,000 who queue and cancel at one desk, with no faults, took 14 s. README.md says about four, but
     this machine also took 24 s where it says 15.
   - 8,000 invented requests with no crashes took 42 s with the office's links left out. README.md
     says about a second with them.
   - 16,000 invented requests at the default rates took 142 s, in line with README.md.

3. **A direction mark in a name is refused, though NOTES.md says that invisible characters are
   dropped.** `book lodge yoga`, with U+200E or U+200F in the title, stops the script with `a name can't
   have a comma or a control character`. Such marks come with pasted Hebrew or Arabic, and the user can't
   see what to remove. Refusing them looks deliberate, and gives no wrong schedule. Should they be
   dropped, or should NOTES.md name the exception?

## 2027-01-07, a second look (a6438e7)
No bug was found. There are three more things for the owner to decide, and those above are still open.

### What was tried
- Exact output under random faults, where the review above checked only the rules. A separately written
  model drew the same random numbers, and reran each schedule from scratch. 40,000 scripts matched it
  byte for byte: the notices after a crash, `(was ...)`, refusals, `not` lines, marks and message counts.
  They had desks declared late, overlaps of one minute, and bookings across midnight, a leap day and
  1970. No `heal` took more than five ticks.
- `invent`, with 300 sets of options. It made as many requests as were asked for, and `--cancel N`
  canceled about N percent and changed no other line. The limits of the options, and wrong ones.
- 600 scripts without `cancel` or `retry`, which print just what they did before canceling was added
  (4dc9326). Two large ones played within about a tenth of their old times.
- 20,000 scripts that were damaged or cut short. Each was played, or refused in one line with nothing
  played. None panicked or printed a raw control character. Also malformed dates and times, and a script
  that was replaced while it was playing.
- 2,000 requests with up to 100 desks, up to 100% loss, repeats or crashes, delays of 10,000 ticks, 30
  desks all linked at once, a wait of 43,200 ticks, or all canceled while offline. None took over 13 s or
  900 MB. With crashes and the office cut off, 4,000 took 17 s.

### For the owner to decide
1. **A script that's cut short in its last line can cancel the wrong booking, with no warning.**

       rooms hall
       book office sitting-1: hall 2027-03-01 09:00 to 10:00
       book office sitting-12: hall 2027-03-02 09:00 to 10:00
       cancel office sitting-12

   Through `head -c -2`, this prints `sitting-1 is confirmed: canceled`, and exits with 0. README.md says
   that each line ends with LF or CR LF, but a last line with neither is played. It isn't counted as a
   bug, since many editors save a file that way, and `play` stores nothing. Should such a line be refused,
   or get a warning?

2. **A teacher who's waiting for a room isn't told when the wait becomes hopeless.**

       rooms hall annex
       desks lodge
       book office sitting: hall 2027-03-01 09:00 to 10:00
       book office yoga: annex 2027-03-01 10:00 to 11:00
       heal
       book lodge talk after sitting: annex 2027-03-01 10:00 to 11:00
       heal
       cancel office sitting
       cancel office yoga
       heal

   The last that lodge says is `talk is confirmed: unplaced`, before either cancellation. The annex is
   now free, but the talk can never be placed, since its sitting is canceled for good. Only `show` says
   so. That follows the ticket, which announces only a change of place. Should the teacher be told, so
   that they can book again?

3. **Links that stay up make a run with random crashes about twenty times slower.**

       tmp/main invent --requests 4000 --desks 10 | grep -v '^cut' | tmp/main play

   This took 91 s. It took 5 s with the `cut` lines left in, and 2.5 s with `--crash 0`. With 2,000 it
   took 22 s, against 0.9 s. It isn't counted as a bug, since README.md warns that restarts are slow, and
   SPEC.md's buildings are rarely online. But `heal` leaves links up too, so a script that turns crashes
   back on after it could meet this. Is that fast enough?
