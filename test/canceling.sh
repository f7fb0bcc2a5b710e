#!/bin/sh
# Plays four months of a busy center that cancels, and checks the last schedule from its printed text
# alone.
set -eu
. "$(dirname "$0")/schedules.sh"

# A seed gives the same script and the same transcript from one version to the next, so that a user
# can repeat a run. The first checksum breaks if `invent` words a line differently or draws other
# random numbers, even for `--cancel 0`. The second also breaks if `play` does. Change them only if
# the output is meant to change, after comparing it with the last version's.
"$PROGRAM" invent --requests 2000 --cancel 0 > script
[ "$(cksum < script)" = "3524159303 274024" ]
[ "$("$PROGRAM" play script | cksum)" = "2350120071 1291421" ]

# This takes under a second, so the limit leaves room for a slow, busy machine.
"$PROGRAM" invent --requests 2000 --cancel 10 > script
timeout 20 "$PROGRAM" play script > out

# Every node shows the same schedule, and each cancellation was either confirmed or refused.
read_last_schedule 'office, desk-1, desk-2, desk-3'
[ "$(grep -cE ': cancel [^ ]* is (confirmed|refused): ' out)" = "$(grep -c '^cancel ' script)" ]

# The canceled rows are just those whose cancellation was confirmed as done.
sed -n 's/.*: cancel \([^ ]*\) is confirmed: done$/\1/p' out | sort > canceled
[ $(($(wc -l < canceled))) -gt 100 ]
awk '$3 == "canceled" { print $2 }' rows | sort | diff - canceled

check_no_overlaps

# Each booking is where its teacher was last told that it was confirmed.
places_told | awk '{ last[$1] = $0 } END { for (title in last) print last[title] }' | sort > told
places_shown | diff - told
