#!/bin/sh
# Plays four months of a busy center through the built program, and checks the last schedule from
# its printed text alone.
set -eu

requests=2000
"$PROGRAM" invent --requests $requests --desks 4 --seed 7 > script
"$PROGRAM" play script --seed 7 > out
"$PROGRAM" play script --seed 7 | cmp - out

# Every node shows the same schedule, and each request was either confirmed or refused.
awk '/^At tick/ { n = 0 } { line[n++] = $0 } END { for (i = 0; i < n; i++) print line[i] }' out > last
head -n 1 last | grep -qF 'office, desk-1, desk-2, desk-3, desk-4:'
grep '^  confirmed ' last > rows
[ $(($(wc -l < rows) + $(grep -c ' is refused: ' out))) = $requests ]
grep -q '(displaced)' rows

# No two bookings overlap. The fields are status, title, room, date, start, "to" and end.
awk '$3 != "unplaced" { print $3, $4, $5, $7 }' rows | LC_ALL=C sort | awk '
  $1 == room && $2 == day && $3 < end { print "overlap: " $0; exit 1 }
  { room = $1; day = $2; end = $4 }'

# Each booking is where its teacher was told that it was confirmed.
sed -n 's/^tick [0-9]*  [^ ]* \([^ ]*\) is confirmed: /\1 /p' out | sort > told
sed 's/^  confirmed  //; s/  (displaced)$//; s/  */ /g' rows | sort | diff - told
