# Room bookings with fallbacks

Teachers at a meditation center book rooms at desks that are rarely online. Each request ranks the
rooms and times that would do, and may follow another booking. A desk answers at once, passes
requests on when it meets a neighbor, and reruns them in a common order. The office makes that order
permanent as requests reach it. This program has the rules for those nodes, and plays them on a
simulated network with faulty links and crashes.

    stet build                                    # writes tmp/main
    tmp/main play examples/morning.txt            # prints examples/morning.out
    tmp/main invent --seed 2 --desks 4 --loss 40 | tmp/main play --seed 5

`play` prints what each teacher is told, and the schedules wherever the script says `show`:

    At tick 3, garden, lodge:
      tentative  yoga     hall 2027-03-01 09:30 to 10:30
      tentative  sitting  hall 2027-03-01 14:00 to 15:00  (displaced)
                            not hall 2027-03-01 09:00 to 10:00: taken by yoga

Rows are in the order that they're run. One is *displaced* if it's now worse off than when its desk
accepted it. The same script and seed always give the same output. `invent` prints a random script,
and `invent --help` lists its options. The exit code is 1 for a mistake in the script, 2 for a wrong
option or an unreadable file, and 3 if the output can't be written.

## Scripts
A script has one command on each line, and `#` starts a comment. Names and titles are single words,
and no two bookings share a title. There's always a node called `office`, and links start out down.

| Command | What it does |
|-|-|
| `rooms NAME...`, `desks NAME...` | Declares them, before they're used. |
| `book NODE TITLE: CHOICE, CHOICE...` | Makes a request, best choice first. A choice is `hall 2027-03-01 09:00 to 10:00`, or `hut 2027-03-01 18:00 to 2027-03-03 08:00`. |
| `book NODE TITLE after TITLE: CHOICE...` | The same, but it can't start until that other booking is over. |
| `link NODE NODE`, `cut NODE NODE` | Brings a link up or down. |
| `faults loss 20 duplicate 10 delay 3 crash 5` | Sets the percentage of messages that are lost or sent twice, the most extra ticks that one takes, and the percentage of saves at which a node crashes. Any that's left out is 0. |
| `crash NODE TICKS` | Takes a node down for that long. Only what it had saved survives. |
| `wait TICKS` | Lets time pass. News takes three ticks to cross a good link that has just come up. |
| `heal` | Ends the faults, restarts every node, links each desk to the office, and waits until everything is confirmed everywhere. |
| `show [NODE...]` | Prints those nodes' schedules, or all of them. |

## What's proved
- No schedule ever has two bookings in one room at the same moment.
- Each request has its first choice that fits after those before it in the node's order, and is
  unplaced only if none fits. A booking that follows another has a place only if that one has, and
  is over in time.
- No news moves a confirmed booking or takes back its confirmation, and nor does a crash and restart.
- Taking in news never drops a request that a node had, or a tentative one that the news brings. The
  office confirms none twice, and a desk never lists a tentative one twice.
- A desk whose confirmed requests are the first few of the office's stays that way when it hears
  from another such node, and shows each of them just where the office does.

The proofs suppose that memory doesn't run out.

## What's only tested
- That those steps add up across a whole network: nodes never disagree about a confirmed booking,
  and once the links work, each accepted request is confirmed everywhere, once. src/whole_system.tests
  checks this after every tick under random faults, and compares each schedule with a plain model.
- That a request never reaches a node ahead of the one that it follows.
- The notices to teachers, the *displaced* mark, reading scripts and printing schedules.

The simulation doesn't corrupt messages, tear a saved record or lose a disk, and no node lies.

A node searches its whole schedule to place a request, and places them all again when it restarts.
So 8,000 invented requests play in about 2 seconds with no crashes, and 30 at the default rate.

## The code
The nodes' rules are in src/requests.stet, schedules.stet (placing), logs.stet (order and gossip) and
nodes.stet, with proofs about pairs of nodes in agreement.stet. machines.stet and networks.stet are
the simulation, and the rest is the command. NOTES.md has the open questions and the rules.
