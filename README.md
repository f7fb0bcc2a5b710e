# Room bookings with fallbacks

Teachers at a meditation center book rooms at desks that are rarely online. Each request ranks the
rooms and times that would do, and may follow another booking. A desk answers at once, passes
requests on when it meets a neighbor, and reruns them in a common order. The office makes that order
permanent as requests reach it. A booking can be canceled at any desk, and its room goes to whoever
is waiting. A teacher who was turned away can ask again at any desk. This program has the rules for
those nodes, and plays them on a simulated network with faulty links and crashes.

    stet build                                    # writes tmp/main
    tmp/main play examples/morning.txt            # prints examples/morning.out
    tmp/main invent --seed 2 --desks 4 --loss 40 --cancel 10 | tmp/main play --seed 5

`play` prints what each teacher is told, and the schedules wherever the script says `show`:

    At tick 3, garden, lodge:
      tentative  yoga     hall 2027-03-01 09:30 to 10:30
      tentative  sitting  hall 2027-03-01 14:00 to 15:00  (displaced)
                            not hall 2027-03-01 09:00 to 10:00: taken by yoga

Rows are in the order that they're run. One is *displaced* if it's now worse off than when its desk
accepted it. A canceled booking keeps its row, with `canceled` as its place, and a cancellation has no
row. The same script and seed always give the same output.

A teacher who's left unplaced behind a booking that's confirmed as canceled is told so, once, and can
then book again:

    tick 8  lodge: talk can never be placed: sitting is canceled

`invent` prints a random script with up to 100,000 desks, and `invent --help` lists its options.
`--cancel N` adds `cancel` lines for about N percent of the requests, mostly at the desk that took the
booking, and leaves the other lines as they'd be without it.

The exit code is 1 for a mistake in the script, 2 for a wrong option or an unreadable file, and 3 if
the output can't be written. A closed pipe ends it quietly, with 141.

## Scripts
A script has one command on each line, and `#` starts a comment. Names and titles are single words,
and no two bookings share a title. Invisible characters are dropped, including the direction marks that
come with pasted Hebrew or Arabic. There's always a node called `office`, and links start out down.

A line ends with LF or CR LF, but the last is played even if it has neither. So a script that was cut
short can't always be told from a whole one: `cancel office sitting-12`, without its last character,
cancels `sitting-1` if there's such a booking.

| Command | What it does |
|-|-|
| `rooms NAME...`, `desks NAME...` | Declares them, before they're used. `heal` uses every desk, so none can be declared after it. |
| `book NODE TITLE: CHOICE, CHOICE...` | Makes a request, best choice first. A choice is `hall 2027-03-01 09:00 to 10:00`, or `hut 2027-03-01 18:00 to 2027-03-03 08:00`. |
| `book NODE TITLE after TITLE: CHOICE...` | The same, but it can't start until that other booking is over. |
| `retry NODE TITLE` | Asks again for the booking that an earlier `book` line describes. If it was refused, NODE takes it as it would take that line now, and becomes its desk. It can be refused for the same reasons, or because NODE already has it, or because another desk has accepted it. |
| `cancel NODE TITLE` | Cancels a booking that an earlier line made, and then tries the unplaced ones again, in order. It's `done`, or else `blocked by` a booking that follows that one and has a place. |
| `link NODE NODE`, `cut NODE NODE` | Brings a link up or down. |
| `faults loss 20 duplicate 10 delay 3 crash 5` | Sets the percentage of messages that are lost or sent twice, the most extra ticks that one takes, and the percentage of saves at which a node crashes. Any that's left out is 0. |
| `crash NODE TICKS` | Takes a node down for that long. Only what it had saved survives. |
| `wait TICKS` | Lets time pass. News takes three ticks to cross a good link that has just come up. |
| `heal` | Ends the faults, restarts any node that's down, links each desk to the office, and waits until everything is confirmed everywhere. |
| `show [NODE...]` | Prints those nodes' schedules, or those of all that have been declared. |

## What's proved
These hold on the network that `play` runs, with any number of desks, whatever is lost, repeated,
delayed or cut off, and whatever crashes. The numbers are those of the rules in NOTES.md. Here a
*node* is a desk or the office, and a *request* is a booking or a cancellation.

1. No schedule ever has two bookings in one room at the same moment.
2. Each booking gets its first choice that fits at its place in the node's order. Straight after a
   booking is canceled, the unplaced ones are tried again, in order, and ahead of any later request. A
   booking that has a place isn't moved by that. None is left unplaced while one of its choices fits.
3. If one booking follows another, as a talk follows a sitting, the talk has a place only if the
   sitting has one that ends by the time the talk starts. No request reaches a node, or is run, ahead
   of the booking that it follows or cancels.
4. A place that a node has confirmed stays confirmed there, in the same room and at the same time,
   unless that very booking is canceled, even tentatively. A booking that's confirmed as canceled stays
   so, and a confirmed cancellation keeps its outcome. The same holds at any other node that has heard
   all the confirmations that this one had. No node ever confirms another place for the booking.
5. An accepted request is never lost or changed. It has just what the teacher asked for: the title, the
   choices and the booking to follow, or else the booking to cancel. Its desk has it whenever that desk
   is up, and so does any node that has had it once. No node runs a request twice, or runs one that
   wasn't accepted.

   No title is accepted twice, however often it's retried. **But that rests on the simulator, and not
   on the nodes' rules.** It keeps one list of the titles that any desk has accepted, and refuses a
   retry by that list. A real disconnected desk would have no such list, and could book the teacher
   twice, or bring back a canceled booking. In its place, a real center would need teachers who ask
   again only when they know that they were turned away. Hearing nothing isn't enough: a teacher whose
   desk crashed just after saving hasn't been told either way.
6. Two desks that have heard of the same requests and confirmations have the same schedule. Requests
   that reach the office in one message are confirmed in the common order. A node that takes in a
   neighbor's answer then knows of all that the neighbor had. When `heal` ends, every node is up, and
   has confirmed every accepted request.
7. A retry that's accepted has the title, the choices, in order, and the booking to follow that were
   read from its `book` line. The desk that took it becomes its desk.
8. No node ever runs a retry ahead of a request that its desk had heard of, or without that request.
9. If a node gives notice that a booking can never be placed, no node confirms a place for it, earlier
   or later. The booking that the notice names is confirmed as canceled, and this one follows it,
   directly or through a chain. That the notice is given at all, and just once, is only tested.
10. A running node has just the requests and confirmations that its saved journal gives, in that order.
    A crash and a restart change nothing in its schedule.

It's also proved that:
- A cancellation is blocked just when a booking that follows has a place, and then it names the first
  such booking and changes nothing. Otherwise its booking is canceled and holds no room. Canceling that
  again changes nothing.
- A row counts as confirmed just when its request is, and so is any cancellation that canceled it or
  gave it its place.
- A desk that's up, with random crashes off, accepts any booking or retry that follows no other,
  unless some desk has already accepted its title.
- A retry that isn't accepted changes nothing that any node has saved.
- The new place or outcome in a notice is the one in the node's schedule, and a notice says
  "confirmed" only if that's so.
- With loss and random crashes off, a message that comes due at a node that's up, over a link that's
  up, is dealt with in full. A question is answered with all that the asker lacks, and an answer is
  taken in whole.
- A booking's first offer is its first choice that fits at its desk when it's made. Unless it's
  canceled, it counts as displaced just when the teacher ranked that offer ahead of what it has now.
- Putting a node's schedule into words never panics.

All of these have the same limits:
- They start where a command is handed to a node, and stop at the schedules and notices that the nodes
  hold, before those are printed. Only rule 7 reaches back further, to finding a retry's `book` line.
- They suppose that no message is corrupted, no saved record is torn, no disk is lost and no node lies.
  The simulation has none of those faults.
- They don't rule out running out of memory, or a panic anywhere but in putting a schedule into words.

## What's only tested
- That each line of a script is read rightly, and that its command, even a `retry`, is handed to the
  node that it names.
- That messages are sent and come due, so that news gets through: it crosses a good link in three
  ticks, `heal` ends within five, and requests also cross bad links.
- That teachers get each notice, once and in order, even across a crash, and that its `(was ...)` is
  right. That the first offer that's saved is the place that the teacher was told.
- That a teacher whose booking can never be placed is told as soon as their desk knows, and of the
  nearest canceled booking.
- That a refusal is given only for what wasn't accepted, and gives the true reason. That a desk accepts
  a request to follow or cancel a booking that it has heard of.
- That the `not` lines give the reasons at a booking's last try.
- The words that are printed, and `invent`.

src/whole_system.tests checks the rules and the notices after every tick under random faults, and
compares each schedule with a plain model, and with the words that are printed for it.
test/large.sh, test/canceling.sh and test/retrying.sh check the printed text of large runs, and
test/crashing.sh that random crashes make a run at most ten times as slow.

Two things are checked at run time: a slot ends after it starts, and a request's first offer is one
of its choices.

A node searches its whole schedule to place a request, so each doubling of a large run takes about five
times as long. A restart copies a checkpoint from the node's disk, and runs only what was saved since.

| Script | With no crashes | With 5%, as `invent` has by default |
|-|-|-|
| 8,000 invented requests | 1 s | 2 s |
| 4,000 at 10 desks, with the `cut` lines removed | 1.5 s | 5 s |
| 12,000 of those | 23 s | 60 s |
| 1,000 who want one slot, and each try three times to cancel | 2 s | 3.5 s |

At the default rates, 2,000 invented requests take under a second, even with `--cancel 100`. A long
queue for one slot is slow: 2,000 who all want it, and then cancel in turn, take about three seconds.

## The code
The nodes' rules are in src/requests.stet, entries.stet, placing.stet, schedules.stet (running an
order), logs.stet (order and gossip) and nodes.stet. There, a cancellation is a kind of request.
machines.stet and networks.stet are the simulation. steps.stet says what running each request has to
do, and histories.stet proves rules 1 to 3 from that. soundness.stet defines what always holds of a
network, priority.stet adds what rule 8 needs, and agreement.stet proves rules 3 to 6 and 8 to 10 from
those. The rest is the command. NOTES.md has the rules.
