#!/bin/sh
# Tests the output and exit codes of the built program, $PROGRAM. It runs in an empty folder.
set -eu

# Runs a command, saves what it prints in the files out and err, and checks its exit code.
expect_exit() {
  expected_code=$1
  shift
  code=0
  "$@" > out 2> err || code=$?
  if [ "$code" != "$expected_code" ]; then
    echo "$*: expected exit code $expected_code, but got $code: $(cat err)"
    exit 1
  fi
}

expect_text() {
  grep -qF -- "$2" "$1" || { echo "expected '$2' in $1, but got: $(cat "$1")"; exit 1; }
}

mkdir -p visits/u/v1 visits/u/v2
seq 1 10 > visits/u/v1/p.log
seq 1 20 > visits/u/v2/p.log.1
seq 21 30 > visits/u/v2/p.log
expect_exit 0 "$PROGRAM" merge visits history
seq 1 30 > expected
cat history/u/logs/p.log/* | cmp - expected
[ -z "$(ls -A visits/u)" ]
(cd history/u && sha256sum --quiet -c index.sha256)

expect_exit 2 "$PROGRAM" merge missing history
expect_text err 'no such file or folder'

expect_exit 0 "$PROGRAM" --help
expect_text out usage

# Odd names, binary bytes, empty things, hard links and gzip's own files all come back exactly.
odd=visits/odd/v1
mkdir -p "$odd/empty folder" "$odd/sub"
seq 1 10 | gzip > "$odd/p.log.1.gz"
seq 11 20 > "$odd/p.log"
ln "$odd/p.log" "$odd/sub/same file"
: > "$odd/.hidden"
printf 'a\r\n\000\377' > "$odd/$(printf 'not\377utf8\n\033[2J.log')"
printf 'long' > "$odd/$(printf '%0255d' 0)"
cp -r "$odd" original
expect_exit 0 "$PROGRAM" merge visits history
[ ! -e "$odd" ]
if grep -q "$(printf '\033')" out; then echo "an escape reached the terminal"; exit 1; fi
expect_exit 0 "$PROGRAM" restore history odd v1 restored
diff -r original restored
seq 1 20 > expected
cat history/odd/logs/p.log/* | cmp - expected

# A log is read byte for byte, by its own name or the one that status shows.
printf 'a\r\n--- VISIT: v1 ---\n\000\377\n' > expected
shown=$("$PROGRAM" status history | sed -n 's/^odd: \(not.*\) has .*/\1/p')
for name in "$(printf 'not\377utf8\n\033[2J.log')" "$shown"; do
  expect_exit 0 "$PROGRAM" read history odd "$name"
  cmp out expected
done
expect_exit 101 sh -c '"$PROGRAM" read history odd p.log > /dev/full'

# Times play no part. The lines' run backward, and so do those of the files and the folders.
days_ago() { for day in $(seq "$1" "$2"); do date -u -d "2020-01-01 $day days ago" +%FT%TZ; done; }
mkdir -p visits/late/v1 visits/late/v2 visits/late/v3
days_ago 1 10 > visits/late/v1/p.log.1
days_ago 11 15 > visits/late/v1/p.log
days_ago 11 20 > visits/late/v2/p.log.1
days_ago 21 30 > visits/late/v2/p.log
days_ago 90 99 > visits/late/v3/p.log
year=2100
for path in v1/p.log.1 v1/p.log v1 v2/p.log.1 v2/p.log v2 v3/p.log v3; do
  touch -d "$year-01-01" "visits/late/$path"
  year=$((year - 20))
done
expect_exit 0 "$PROGRAM" merge visits history
{ days_ago 1 30; cat history/late/logs/p.log/000004.gap; days_ago 90 99; } > expected
cat history/late/logs/p.log/* | cmp - expected

# Files that the unit really repeated are all kept, though a later merge links them to one.
mkdir -p visits/same/v1
for name in p.log.2 p.log.1 p.log; do seq 1 9 > "visits/same/v1/$name"; done
expect_exit 0 "$PROGRAM" merge visits history
mkdir visits/same/v2
seq 1 9 > visits/same/v2/p.log
expect_exit 0 "$PROGRAM" merge visits history
{ seq 1 9; seq 1 9; seq 1 9; cat history/same/logs/p.log/000004.gap; seq 1 9; } > expected
cat history/same/logs/p.log/* | cmp - expected

# A piece that hasn't changed is linked into the new tree, and not written again.
inode=$(stat -c %i history/u/logs/p.log/000001.log)
mkdir visits/u/v3
seq 21 40 > visits/u/v3/p.log

# A visit that's still being copied is left for the next run.
exec 3>> visits/u/v3/p.log
expect_exit 1 "$PROGRAM" merge visits history
expect_text err 'still being written'
seq 41 50 >&3
exec 3>&-
expect_exit 0 "$PROGRAM" merge visits history
seq 1 50 > expected
cat history/u/logs/p.log/* | cmp - expected
[ "$(stat -c %i history/u/logs/p.log/000001.log)" = "$inode" ]

# Links aren't followed, a pipe isn't waited for, and a visit that has either is kept.
mkdir -p outside visits/u/v4
echo secret > outside/s.log
seq 21 60 > visits/u/v4/p.log
ln -s ../../../outside visits/u/v4/link
ln -s ../../outside visits/u/v5
mkfifo visits/u/v4/pipe.log
expect_exit 1 "$PROGRAM" merge visits history
expect_text out 'u/v4: merged, kept'
expect_text err 'neither a file nor a folder'
[ -f visits/u/v4/p.log ]
[ -f outside/s.log ]
[ ! -e history/u/logs/s.log ]
rm visits/u/v4/link visits/u/v4/pipe.log
expect_exit 0 "$PROGRAM" merge visits history
expect_text out 'u/v4: already merged, removed'

# No history is put inside a unit's, however it's named.
ln -s history/u/logs shortcut
find history visits | sort > before
for inside in history/u history/u/new/. "$PWD/history/u/new/deeper" shortcut/new; do
  expect_exit 2 "$PROGRAM" merge visits "$inside"
  expect_text err 'part of a history'
done
(cd history/u/logs && expect_exit 2 "$PROGRAM" merge ../../../visits new && rm out err)
find history visits | sort | cmp - before

# A backup that holds the history's lock keeps a merge waiting.
expect_exit 124 flock history timeout 1 "$PROGRAM" merge visits history

# A read waits for a merge's lock, but not for another reader's.
expect_exit 124 flock history timeout 1 "$PROGRAM" read history u p.log
expect_exit 0 flock --shared history timeout 20 "$PROGRAM" read history u p.log

# A move waits even for a reader's lock, and makes nothing meanwhile.
expect_exit 124 flock --shared history timeout 1 "$PROGRAM" restore history u v1 waited --move
[ ! -e waited ]

# The visit with odd names is refiled exactly, and its old unit goes with it.
mkdir visits/right
expect_exit 0 "$PROGRAM" restore history odd v1 visits/right/v1 --move
[ "$(cat out)" = 'odd/v1: moved out' ]
diff -r original visits/right/v1
[ "$(ls -A history | xargs)" = 'late same u' ]
expect_exit 0 "$PROGRAM" merge visits history
expect_text out 'right/v1: merged, removed'

# Moving one visit keeps the pieces that the unit really repeated, though they're linked to one.
expect_exit 0 "$PROGRAM" restore history same v2 moved --move
{ seq 1 9; seq 1 9; seq 1 9; } > expected
cat history/same/logs/p.log/* | cmp - expected

# A read that's stuck on its output, as in a pager, holds no lock.
mkdir -p visits/long/v1
seq 1 200000 > visits/long/v1/p.log
expect_exit 0 "$PROGRAM" merge visits history
"$PROGRAM" read history long p.log | { read -r first; flock --nonblock history true; }
