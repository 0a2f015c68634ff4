#!/bin/sh
# Merges four years of monthly visits to a unit that keeps 999 daily files. Nearly all of those say
# the same, so only their places can join them, one after another. It should take a few seconds.
set -eu

for visit in $(seq 0 47); do mkdir -p "visits/u/v$visit"; done
awk 'BEGIN {
  for (visit = 0; visit < 48; visit++) {
    for (age = 0; age < 999; age++) {
      day = 30 * visit + 998 - age
      file = "visits/u/v" visit "/errors.log" (age > 0 ? "." age : "")
      print "no errors" > file
      if (day % 800 == 0) for (line = 0; line < 4; line++) print "fault", day, line > file
      close(file)
    }
  }
}'

timeout 40 "$PROGRAM" merge visits history --keep > out
grep -q 'errors.log has 2,409 pieces, .* and 0 gaps' out

timeout 40 "$PROGRAM" read history u errors.log > text
[ "$(grep -c '^no errors$' text)" = 2409 ]
[ "$(grep -c '^--- VISIT: ' text)" = 48 ]
