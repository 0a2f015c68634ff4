#!/bin/sh
# Merges years of visits to one unit, in two batches, and kills the program on the way. The unit
# keeps 6 files of 1 MB, and rotates twice between visits. Pass a number of visits to try more.
set -eu
visits=${1:-60}

mkdir unit
awk -v count=$((2 * visits + 4)) 'BEGIN {
  for (generation = 0; generation < count; generation++) {
    file = sprintf("unit/%05d", generation)
    print "1970-01-01 00:00:00 log opened" > file
    for (line = 0; line < 20000; line++) {
      if (line % 10 > 6) print "1970-01-01 00:00:00 battery low, load switched off" > file
      else printf "1970-01-01 00:00:00 panel=%d battery=%d load=on mode=2\n", generation, line > file
    }
    close(file)
  }
}'

# Makes the folder of visit $1 as $2.
make_visit() {
  mkdir -p "$2"
  for age in 1 2 3 4 5; do
    cp "unit/$(printf %05d $((2 * $1 + 5 - age)))" "$2/power.log.$age"
  done
  head -c $(($1 * $1 % 1000 * 97 + 1)) "unit/$(printf %05d $((2 * $1 + 5)))" > "$2/power.log"
}

# The later half reaches the office first.
for visit in $(seq $((visits / 2)) $((visits - 1))); do make_visit "$visit" "visits/u/v$visit"; done
"$PROGRAM" merge visits history > out
for visit in $(seq 0 $((visits / 2 - 1))); do make_visit "$visit" "visits/u/v$visit"; done
for seconds in 0.3 0.8 1.2 1.6; do
  timeout -s KILL "$seconds" "$PROGRAM" merge visits history > out || [ $? = 137 ]
done
"$PROGRAM" merge visits history > out

[ -z "$(ls -A visits/u)" ]
[ "$(ls -A history)" = u ]
make_visit $((visits - 1)) last
cp last/power.log "unit/$(printf %05d $((2 * visits + 3)))"
[ "$(cat history/u/logs/power.log/* | cksum)" = "$(cat unit/* | cksum)" ]

# The last visit came in the middle of a line, which awk ends, as read does.
"$PROGRAM" read history u power.log > text
[ "$(grep -v '^--- VISIT: ' text | cksum)" = "$(awk 1 unit/* | cksum)" ]

for visit in 0 7 $((visits / 2)); do
  make_visit "$visit" "expected$visit"
  "$PROGRAM" restore history u "v$visit" "restored$visit"
  diff -r "expected$visit" "restored$visit"
done

# The last visit takes with it the two generations that no other saw, and the end of a third.
"$PROGRAM" restore history u "v$((visits - 1))" moved --move > out
diff -r last moved
rm "unit/$(printf %05d $((2 * visits + 3)))" "unit/$(printf %05d $((2 * visits + 2)))"
make_visit $((visits - 2)) previous
cp previous/power.log "unit/$(printf %05d $((2 * visits + 1)))"
[ "$(cat history/u/logs/power.log/* | cksum)" = "$(cat unit/* | cksum)" ]
