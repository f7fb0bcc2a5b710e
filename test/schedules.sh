# Helpers for the scripts that check a run from its printed text alone. This isn't a test itself.

# Writes the rows of the last schedule in `out` to `rows`. The nodes that $1 lists have to share that
# schedule, and it has to be confirmed throughout.
read_last_schedule() {
  awk '/^At tick/ { n = 0 } { line[n++] = $0 } END { for (i = 0; i < n; i++) print line[i] }' out > last
  head -n 1 last | grep -qF "$1:"
  [ "$(grep -c '^  tentative ' last)" = 0 ]
  grep '^  confirmed ' last > rows
}

# No two of `rows` overlap. The fields are status, title, room, date, start, "to" and end.
check_no_overlaps() {
  awk '$3 != "unplaced" && $3 != "canceled" { print $3, $4, $5, $7 }' rows | LC_ALL=C sort | awk '
    $1 == room && $2 == day && $3 < end { print "overlap: " $0; exit 1 }
    { room = $1; day = $2; end = $4 }'
}

# These two print a title and a place on each line: for each "is confirmed" in `out`, in order, and
# for each of `rows`, sorted.
places_told() { sed -n 's/^tick [0-9]*  [^ ]* \([^ ]*\) is confirmed: /\1 /p' out; }
places_shown() { sed 's/^  confirmed  //; s/  (displaced)$//; s/  */ /g' rows | sort; }
