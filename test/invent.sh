#!/bin/sh
# `invent` refuses a size, or else starts on it at once and keeps up its pace. One that held the
# whole script in memory would print nothing in the time.
set -eu

lines=20000
for desks in 1 100000 1000000 9223372036854775807; do
  for requests in 40000000 9223372036854775807; do
    echo "$desks desks, $requests requests"
    {
      code=0
      timeout 10 "$PROGRAM" invent --desks $desks --requests $requests 2> err || code=$?
      echo $code > code
    } | head -n $lines > out

    if [ $desks -le 100000 ] && [ $requests -le 40000000 ]; then
      [ $(($(wc -l < out))) = $lines ]
    else
      [ "$(cat code)" = 2 ]
    fi
  done
done
