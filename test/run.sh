#!/bin/sh
# Tests the built program, $PROGRAM. It runs in an empty folder.
set -eu

cat > script <<'END'
rooms hall
desks north south
book north sitting: hall 2027-03-01 09:00 to 10:00
book south yoga: hall 2027-03-01 09:30 to 10:30, hall 2027-03-01 10:00 to 11:00
heal
END
"$PROGRAM" play script > out
grep -qF 'south: yoga is displaced: hall 2027-03-01 10:00 to 11:00' out
grep -qF 'south: yoga is confirmed: hall 2027-03-01 10:00 to 11:00' out

code=0
printf '\377' | "$PROGRAM" play 2> err || code=$?
[ "$code" = 1 ]
grep -qF "isn't UTF-8" err

code=0
"$PROGRAM" invent --desks 9223372036854775807 > out 2> err || code=$?
[ "$code" = 2 ]
grep -qF -- '--desks' err
