#!/bin/sh
# Plays four months of a busy center through the built program, and checks the last schedule from
# its printed text alone.
set -eu
. "$(dirname "$0")/schedules.sh"

requests=2000
"$PROGRAM" invent --requests $requests --desks 4 --seed 7 > script
"$PROGRAM" play script --seed 7 > out
"$PROGRAM" play script --seed 7 | cmp - out

# Every node shows the same schedule, and each request was either confirmed or refused.
read_last_schedule 'office, desk-1, desk-2, desk-3, desk-4'
[ $(($(wc -l < rows) + $(grep -c ' is refused: ' out))) = $requests ]
grep -q '(displaced)' rows
check_no_overlaps

# Each teacher was told just once that their booking was confirmed, and that's where it is.
places_told | sort > told
places_shown | diff - told
