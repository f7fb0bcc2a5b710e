#!/bin/sh
# Plays four months of a busy center where every teacher asks again, turned away or not, and checks
# the last schedule from its printed text alone.
set -eu
. "$(dirname "$0")/schedules.sh"

# Each booking is retried at once at the next desk, and later at the office, once all is confirmed.
"$PROGRAM" invent --requests 2000 --cancel 10 | awk '
  { print }
  $1 == "book" {
    title = $3
    sub(/:$/, "", title)
    titles[n++] = title
    print "retry desk-" (substr($2, 6) % 3 + 1), title
  }
  END {
    for (i = 0; i < n; i++) print "retry office", titles[i]
    print "heal\nshow"
  }' > script

# This takes about a second, so the limit leaves room for a slow, busy machine.
timeout 20 "$PROGRAM" play script > out
[ "$(grep -cE ': [^ ]* is refused: ' out)" -gt 100 ]
grep -qF 'is refused: another desk has already accepted it' out

# Every node shows the same schedule.
read_last_schedule 'office, desk-1, desk-2, desk-3'

# Each title was accepted just once, and has just one row.
awk '$1 == "book" { print $3 }' script | tr -d : | sort > titles
sed -n 's/^tick [0-9]*  [^ ]* \([^ ]*\) is accepted: .*/\1/p' out | sort | diff - titles
awk '{ print $2 }' rows | sort | diff - titles
