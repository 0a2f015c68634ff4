#!/bin/sh
# Merges visits around the limit of 4,000,000,000 bytes. The large files are sparse, and take no room.
set -eu

for unit in a b c; do
  mkdir -p "visits/$unit/v1"
  seq 1 4 > "visits/$unit/v1/p.log"
done
truncate -s 292G visits/b/v1/lastlog

# No file of v2 is over the limit, but together they're one byte over.
mkdir -p visits/b/v2/deep visits/b/v3 visits/b/v4
seq 1 4 > visits/b/v2/p.log
truncate -s 1999999993 visits/b/v2/core
truncate -s 2000000000 visits/b/v2/deep/core

# v3 is just within it, and is only refused for having no log. slow/largest.sh merges such a visit.
truncate -s 4000000000 visits/b/v3/core
seq 1 9 > visits/b/v4/p.log

code=0
"$PROGRAM" merge visits history > out 2> err || code=$?
[ "$code" = 1 ] || { echo "expected exit code 1, but got $code: $(head -n 1 err)"; exit 1; }

diff - err <<'END'
loghistory: b/v1 wasn't merged: "visits/b/v1/lastlog": the largest file of a visit that's too large, at over 4,000,000,000 bytes
loghistory: b/v2 wasn't merged: "visits/b/v2/deep/core": the largest file of a visit that's too large, at over 4,000,000,000 bytes
loghistory: b/v3 wasn't merged: it has no log in it
END

diff - out <<'END'
a/v1: merged, removed
a: p.log has 1 piece, 8 bytes and 0 gaps
b/v4: merged, removed
b: p.log has 1 piece, 18 bytes and 0 gaps
c/v1: merged, removed
c: p.log has 1 piece, 8 bytes and 0 gaps
END

[ "$(cd visits && ls -d */*/* | xargs)" = 'b/v1/lastlog b/v1/p.log b/v2/core b/v2/deep b/v2/p.log b/v3/core' ]
