#!/bin/sh
# Plays four months of a busy center that cancels, and checks the last schedule from its printed text
# alone.
set -eu

# With nothing canceled, these are what the program printed before it could cancel.
"$PROGRAM" invent --requests 2000 --cancel 0 > script
[ "$(cksum < script)" = "3524159303 274024" ]
[ "$("$PROGRAM" play script | cksum)" = "2350120071 1291421" ]

# This takes under a second, so the limit leaves room for a slow, busy machine.
"$PROGRAM" invent --requests 2000 --cancel 10 > script
timeout 20 "$PROGRAM" play script > out

# Every node shows the same schedule, and each cancellation was either confirmed or refused.
awk '/^At tick/ { n = 0 } { line[n++] = $0 } END { for (i = 0; i < n; i++) print line[i] }' out > last
head -n 1 last | grep -qF 'office, desk-1, desk-2, desk-3:'
[ "$(grep -c '^  tentative ' last)" = 0 ]
grep '^  confirmed ' last > rows
[ "$(grep -cE ': cancel [^ ]* is (confirmed|refused): ' out)" = "$(grep -c '^cancel ' script)" ]

# The canceled rows are just those whose cancellation was confirmed as done.
sed -n 's/.*: cancel \([^ ]*\) is confirmed: done$/\1/p' out | sort > canceled
[ $(($(wc -l < canceled))) -gt 100 ]
awk '$3 == "canceled" { print $2 }' rows | sort | diff - canceled

# No two bookings overlap. The fields are status, title, room, date, start, "to" and end.
awk '$6 == "to" { print $3, $4, $5, $7 }' rows | LC_ALL=C sort | awk '
  $1 == room && $2 == day && $3 < end { print "overlap: " $0; exit 1 }
  { room = $1; day = $2; end = $4 }'

# Each booking is where its teacher was last told that it was confirmed.
sed -n 's/^tick [0-9]*  [^ ]* \([^ ]*\) is confirmed: /\1 /p' out |
  awk '{ last[$1] = $0 } END { for (title in last) print last[title] }' | sort > told
sed 's/^  confirmed  //; s/  (displaced)$//; s/  */ /g' rows | sort | diff - told
