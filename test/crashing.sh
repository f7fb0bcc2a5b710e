#!/bin/sh
# Random crashes make a run at most about ten times as slow, and restarts change nothing that it
# prints.
set -eu

now_ms() { echo $(($(date +%s%N) / 1000000)); }

# Plays `script` without its crashes, and then with them, into `out`. The limit is rounded up to a
# whole second.
keeps_pace() {
  sed '/^faults/s/crash [0-9]*/crash 0/' script > calm
  start=$(now_ms)
  "$PROGRAM" play calm > out
  limit=$((($(now_ms) - start) / 100 + 1))
  timeout $limit "$PROGRAM" play script > out || {
    echo "$1: with crashes, it didn't finish in $limit s"
    exit 1
  }

  grep -q ': restarts$' out
}

# $1 teachers ask node $2 for one slot, and then each tries three times to cancel.
queue() {
  awk -v n="$1" -v node="$2" 'BEGIN {
    print "rooms hall\ndesks lodge"
    for (i = 0; i < n; i++) print "book " node " t" i ": hall 2027-03-01 09:00 to 10:00"
    print "heal\nfaults crash 5"
    for (i = 0; i < 3 * n; i++) print "cancel " node " t" int(i / 3) "\nwait 5"
  }'
}

# Links that come and go, links that stay up, and an office that's cut off until the end.
for left_out in '^$' '^cut' '^link.*office'; do
  for options in '--crash 5' '--crash 5 --cancel 30' '--crash 30 --cancel 30'; do
    "$PROGRAM" invent --requests 2000 --desks 5 $options | grep -v "$left_out" > script
    keeps_pace "$options, without $left_out"
  done
done

queue 500 lodge > script
keeps_pace "a queue at a desk"

# The checksums guard against a restart that's quick but wrong: one that loses, repeats or reorders a
# notice, or changes a schedule, anywhere in a long run. Any other change to the wording, or to the
# random numbers that are drawn, breaks them too. Change them only if the output is meant to change,
# after comparing it with the last version's.
"$PROGRAM" invent --requests 4000 --desks 10 | grep -v '^cut' > script
keeps_pace "buildings that stay online"
[ "$(cksum < out)" = "1638608422 1745306" ]

queue 1000 office > script
keeps_pace "a queue at the office"
[ "$(cksum < out)" = "4224018250 676468" ]
