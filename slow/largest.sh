#!/bin/sh
# Merges and restores a visit of exactly 4,000,000,000 bytes. It needs 12 GB of memory and 8 GB of
# disk, so the gate doesn't run it. Run it in an empty folder, with PROGRAM set to the built tool.
set -eu

mkdir -p visits/u/v1
seq 1 4 > visits/u/v1/p.log
truncate -s 3999999992 visits/u/v1/lastlog
cp -r visits/u/v1 original

"$PROGRAM" merge visits history > out
grep -qx 'u/v1: merged, removed' out
"$PROGRAM" restore history u v1 restored
diff -r original restored
