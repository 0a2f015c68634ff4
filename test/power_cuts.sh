#!/bin/sh
# Reads years of visits to a unit that loses, each time, the last line that the visit saw. It
# rotates once between visits, and keeps 3 files of 1 MB. Pass a number of visits to try more.
set -eu
visits=${1:-40}

# Prints the lines of generation $1, from $2 and up to $3.
lines() { seq -f "1970-01-01 00:00:00 panel=$1 battery=%g load=on mode=2" "$2" "$3"; }

{ lines -1 1 20000; lines 0 1 20000; } > expected
for visit in $(seq 1 "$visits"); do
  folder=visits/u/v$visit
  mkdir -p "$folder"
  for age in 1 2; do lines $((visit - age)) 1 20000 > "$folder/power.log.$age"; done
  { lines "$visit" 1 15000; echo "lost $visit"; } | tee "$folder/power.log" >> expected
  echo "--- VISIT: v$visit ---" >> expected
  if [ "$visit" != "$visits" ]; then
    echo '--- GAP: another copy lacks the last 1 line ---' >> expected
    lines "$visit" 15001 20000 >> expected
  fi
done

"$PROGRAM" merge visits history > out
timeout 60 "$PROGRAM" read history u power.log > text
cmp text expected
