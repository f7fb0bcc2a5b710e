# Room bookings with fallbacks

Teachers at a meditation center book rooms at desks that are rarely online. Each booking ranks the
rooms and times that would do, and may have to follow another, as a talk follows a sitting. A desk
answers at once, but its answer is only *tentative*. Whenever two desks are in touch, they swap what
they've heard and work out their schedules again, which can move a booking down its list. The office
has the last word: it *confirms* bookings in the order that they reach it.

This program has the rules that the desks and the office follow, and plays them on a simulated network
with faulty links and crashes. You give it a script of what happens, and it prints what each teacher
is told. It doesn't store bookings or use a real network.

## Try it
In this script, two desks promise the same hall before either has heard from the other. Run it from
the project's folder.

```sh
stet build
tmp/main play <<'END'
rooms hall annex
desks garden lodge
book garden yoga: hall 2027-03-01 09:00 to 10:00
book lodge sitting: hall 2027-03-01 09:00 to 10:00, annex 2027-03-01 09:00 to 10:00
link garden lodge
wait 3
show lodge
heal
show
END
```

This is all that `play` prints:

```
tick 0  garden: yoga is accepted: hall 2027-03-01 09:00 to 10:00
tick 0  lodge: sitting is accepted: hall 2027-03-01 09:00 to 10:00
tick 3  lodge: sitting is displaced: annex 2027-03-01 09:00 to 10:00 (was hall 2027-03-01 09:00 to 10:00)

At tick 3, lodge:
  tentative  yoga     hall 2027-03-01 09:00 to 10:00
  tentative  sitting  annex 2027-03-01 09:00 to 10:00  (displaced)
                        not hall 2027-03-01 09:00 to 10:00: taken by yoga

tick 7  garden: yoga is confirmed: hall 2027-03-01 09:00 to 10:00
tick 7  lodge: sitting is confirmed: annex 2027-03-01 09:00 to 10:00

At tick 7, office, garden, lodge:
  confirmed  yoga     hall 2027-03-01 09:00 to 10:00
  confirmed  sitting  annex 2027-03-01 09:00 to 10:00  (displaced)
                        not hall 2027-03-01 09:00 to 10:00: taken by yoga

7 ticks, 44 messages, 0 duplicated, 0 lost
```

Time passes in *ticks*. Once the desks are linked, the lodge learns of the yoga and moves the sitting
to its second choice. Then `heal` links both desks to the office, which confirms both bookings.

A line that starts with `tick` is a *notice* to a teacher, a refusal, a crash or a restart. Each `show` prints
schedules, which have a row for each booking, in the order that they were given their turns.
- A booking is *unplaced* if none of its choices fits. The `not` lines under a row say what was in the
  way of each better choice.
- A booking is marked *displaced* if it isn't canceled, and is worse off than at its desk's first offer.
- A canceled booking keeps its row, with `canceled` as its place. A cancellation has no row.
- A row is confirmed once its booking is, and so is any cancellation that canceled it or gave it its
  place. So a tentative cancellation can turn a confirmed row tentative.

If a talk is unplaced and its sitting is confirmed as canceled, the desk says `talk can never be
placed: sitting is canceled`, so that the teacher can book again.

`play` also takes a file. examples/morning.txt adds a crash and bad links, and prints
examples/morning.out. The same script and `--seed` always give the same output.

`invent` makes up a script with up to 100,000 desks, and `invent --help` lists its options. With
`--cancel N`, it adds `cancel` lines for about N percent of the bookings, mostly at the desk that took
the booking, and leaves the other lines as they'd be without it.

```sh
tmp/main invent --seed 2 --desks 4 --loss 40 --cancel 10 | tmp/main play --seed 5
```

The exit code is 1 for a mistake in the script, 2 for a wrong option or an unreadable file, and 3 if
the output can't be written. A closed pipe ends the program quietly, with 141.

## Scripts
A script has one command on each line, and `#` starts a comment. A *node* is a desk or the office.
There's always a node called `office`, and links start out down.

| Command | What it does |
|-|-|
| `rooms NAME...`, `desks NAME...` | Declares them, before they're used. `heal` uses every desk, so none can be declared after it. |
| `book NODE TITLE: CHOICE, CHOICE...` | Makes a request, best choice first. A choice is `hall 2027-03-01 09:00 to 10:00`, or `hut 2027-03-01 18:00 to 2027-03-03 08:00`. |
| `book NODE TITLE after TITLE: CHOICE...` | The same, but it can't start until that other booking is over. |
| `retry NODE TITLE` | Asks again for the booking that an earlier `book` line describes. If it was refused, NODE takes it as it would take that line now, and becomes its desk. It's refused if any desk has already accepted the booking. |
| `cancel NODE TITLE` | Cancels a booking that an earlier line made, and then tries the unplaced ones again, in order, even those that were confirmed as unplaced. It's `done`, or else `blocked by` a booking that follows that one and has a place. |
| `link NODE NODE`, `cut NODE NODE` | Brings a link up or down. |
| `faults loss 20 duplicate 10 delay 3 crash 5` | Sets the percentage of messages that are lost or sent twice, the most extra ticks that one takes, and the percentage of saves at which a node crashes. Any that's left out is 0. |
| `crash NODE TICKS` | Takes a node down for that long. Only what it had saved survives. |
| `wait TICKS` | Lets time pass. News takes three ticks to cross a good link that has just come up. |
| `heal` | Ends the faults, restarts any node that's down, links each desk to the office, and waits until everything is confirmed everywhere. |
| `show [NODE...]` | Prints those nodes' schedules, or those of all that have been declared. |

Names and titles are single words. A booking can't be edited, and no two share a title, even if one is
canceled. Invisible characters are dropped, including the direction marks that come with pasted Hebrew
or Arabic, but a name with any other control character is a mistake.

**A script can be cut short without anyone noticing.** A line ends with LF or CR LF, but the last is
played even if it has neither. So `cancel office sitting-12`, without its last character, cancels
`sitting-1` if there's such a booking.

## What's proved
Stet's prover has checked these rules for any number of desks, whatever messages are lost, repeated or
delayed, and whatever crashes. The numbers are those in NOTES.md. A *request* is a booking or a
cancellation, and a node makes its schedule by giving each request that it has heard of a turn.

1. No schedule ever has two bookings in one room at the same moment.
2. Each booking gets its first choice that fits at its turn, and none is left unplaced while one of
   its choices fits. A freed room goes to the unplaced bookings, in order, ahead of any later request.
   A booking that already has a place isn't moved by that.
3. A talk has a place only if its sitting has one that ends by the time the talk starts. No node has a
   request without the booking that it follows or cancels, or gives it the earlier turn.
4. A place that a node has confirmed stays confirmed there, unless that very booking is canceled, even
   tentatively. A confirmed cancellation keeps its outcome, and the booking that it canceled never
   comes back. The same goes for any other node once it has heard of all that this one had confirmed.
   No node ever confirms another place for the booking.
5. An accepted request is just what the teacher asked for, and is never lost or changed. Its desk has
   it whenever that desk is up, and so does any node that has had it once. No node has a request twice,
   or has one that wasn't accepted. No title is accepted twice, but see the first limit below.
6. Two desks that have heard of the same requests and confirmations have the same schedule. When `heal`
   ends, every node is up and has confirmed every accepted request.
7. An accepted retry has just the title, choices and booking to follow that were read from its `book`
   line, and belongs to the desk that took it.
8. No request, even a retry, gets its turn ahead of one that its desk had already heard of.
9. If a desk says that a booking can never be placed, no node confirms a place for it, earlier or
   later. The booking that it names really is confirmed as canceled, and this one follows it, directly
   or through a chain.
10. A node knows only what it has saved on its disk, and a crash and a restart change nothing in its
    schedule.

Some smaller things are proved too.
- **Refusals.** A refusal changes nothing that any node has saved. With random crashes off, a desk
  that's up accepts any booking that follows no other, unless some desk has accepted that title.
- **Cancellations.** One is blocked just when a booking that follows has a place. It then names the
  first such booking, and changes nothing. Otherwise its booking is canceled and holds no room, and
  canceling it again changes nothing.
- **Notices and rows.** A notice's new place or outcome is the one in the schedule, and it says
  "confirmed" only if that's so. A first offer is the first choice that fitted at the desk. Whether a
  row counts as confirmed or displaced is decided as described above, and putting a schedule into
  words can't crash the program.
- **Messages.** With loss and random crashes off, a node that's asked for news answers with all that
  the asker lacks. A node that gets such an answer then knows of all that the sender did. If several
  requests reach the office in one message, it confirms them in the order that the desks use.

### The limits of the proofs
- **Only the simulator keeps a retry from booking a teacher twice.** It has one list of the titles
  that any desk has accepted, and refuses a retry by that list. A real disconnected desk would have no
  such list, and could book the teacher twice, or bring back a canceled booking. A real center would
  need teachers who ask again only when they know that they were turned away. Hearing nothing isn't
  enough: a teacher whose desk crashed just after saving hasn't been told either way.
- The proofs start where a command is handed to a node, and stop at the nodes' schedules and notices,
  before those are printed. Only rule 7 reaches back further, to finding a retry's `book` line.
- They suppose that no message is corrupted, no save is left half written, no disk is lost and no node
  lies. The simulation has none of those faults.
- They don't rule out that the program runs out of memory, or stops with an internal error anywhere but
  in putting a schedule into words.

## What's only tested
- Each line of a script is read rightly, and its command is handed to the node that it names.
- News gets through. It crosses a good link in three ticks and a bad one in the end, and `heal` ends
  within five.
- Teachers get each notice, once and in order, even across a crash. Its `(was ...)` is right, and the
  first offer that's saved is the place that the teacher was told.
- A teacher whose booking can never be placed is told so, just once, as soon as their desk knows. The
  notice names the nearest canceled booking.
- A refusal is given only for what wasn't accepted, and gives the true reason. A desk accepts a request
  to follow or cancel a booking that it has heard of.
- The `not` lines give the right reasons, the printed words are right, and `invent` does as it says.

src/whole_system.tests checks the rules and the notices after every tick under random faults, and
compares each schedule with a plain model. The scripts in test/ check the printed text of large runs,
and that random crashes make a run at most ten times as slow. Two things are checked as the program
runs: that a choice ends after it starts, and that a booking's first offer is one of its choices.

To check all of this yourself, run `stet prove --thorough` and `stet test --thorough --scripts`.

## How long it takes
A node searches its whole schedule to place a request, so each doubling of a large run takes about five
times as long. Crashes add to that, since each restart copies a schedule from the node's disk and
brings it up to date. These times vary severalfold with the machine and its load.

| Script | With no crashes | With 5%, as `invent` has by default |
|-|-|-|
| 8,000 invented requests | 1 s | 2 s |
| 4,000 at 10 desks, with the `cut` lines removed | 1.5 s | 5 s |
| 12,000 of those | 23 s | 60 s |
| 1,000 who want one slot, and each try three times to cancel | 2 s | 3.5 s |

At the default rates, 2,000 invented requests take under a second, even with `--cancel 100`. A long
queue for one slot is slow: 2,000 who all want it, and then cancel in turn, take about three seconds.

## The code
| Files in src/ | What they hold |
|-|-|
| requests, entries, placing, schedules | What a request is, and how an order of them becomes a schedule. |
| logs, nodes, notices | How a node orders requests, passes them on and tells its teachers. |
| errands, machines, networks, serving, gossip, packets | The simulation of teachers' visits, crashes and links. |
| steps, histories | What each request's turn has to do, and the proof of rules 1 to 3 from that. |
| soundness, priority, agreement | What always holds of a network, and the proof of rules 3 to 6 and 8 to 10 from that. |
| main, scripts, slot_text, player, reports, inventor | The command. |

NOTES.md has the rules that must always hold, and the finer ones that this page leaves out.
