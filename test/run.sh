#!/bin/sh
# Tests the output and exit codes of the built program, $PROGRAM. It runs in an empty folder.
set -eu

# Runs a command, saves what it prints in the files out and err, and checks its exit code.
expect_exit() {
  expected_code=$1
  shift
  code=0
  "$@" > out 2> err || code=$?
  if [ "$code" != "$expected_code" ]; then
    echo "$*: expected exit code $expected_code, but got $code: $(cat err)"
    exit 1
  fi
}

expect_text() {
  grep -qF -- "$2" "$1" || { echo "expected '$2' in $1, but got: $(cat "$1")"; exit 1; }
}

mkdir -p visits/u/v1 visits/u/v2
seq 1 10 > visits/u/v1/p.log
seq 1 20 > visits/u/v2/p.log.1
seq 21 30 > visits/u/v2/p.log
expect_exit 0 "$PROGRAM" merge visits history
seq 1 30 > expected
cat history/u/logs/p.log/* | cmp - expected
[ -z "$(ls -A visits/u)" ]
(cd history/u && sha256sum --quiet -c index.sha256)

expect_exit 2 "$PROGRAM" merge missing history
expect_text err 'no such file or folder'

expect_exit 0 "$PROGRAM" --help
expect_text out usage
