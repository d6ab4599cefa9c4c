#!/bin/sh
# Tests the output and exit codes of the built program, $PROGRAM. It runs in an empty folder.
set -eu

# Runs a command, saves what it prints in the files out and err, and checks its exit code.
expect_exit() {
  expected_code=$1
  shift
  code=0
  "$@" > out 2> err || code=$?
  if [ "$code" != "$expected_code" ]; then
    echo "$*: expected exit code $expected_code, but got $code: $(cat err)"
    exit 1
  fi
}

expect_text() {
  grep -qF -- "$2" "$1" || { echo "expected '$2' in $1, but got: $(cat "$1")"; exit 1; }
}

printf 'CKS1\002\000\001\000\377\377' > white.scan
expect_exit 0 "$PROGRAM" scan white.scan

printf 'CKS1\002\000\001\000\377' > short.scan
expect_exit 2 "$PROGRAM" scan short.scan
expect_text out 'its header calls for 10 bytes, but the file has 9'

# A link doesn't get round the check that a scan isn't replaced, and one that leads nowhere is free.
cp white.scan kept.scan
ln -s white.scan link
expect_exit 2 "$PROGRAM" scan kept.scan --save link
cmp white.scan kept.scan
ln -s new.stats dangling
expect_exit 0 "$PROGRAM" scan white.scan --save dangling
expect_exit 0 "$PROGRAM" review new.stats

expect_exit 0 "$PROGRAM" --help
expect_text out usage
