#!/bin/sh
# Tests the output and exit codes of the built program.
set -eu
. "$(dirname "$0")/helpers.sh"

expect_text() {
  grep -qF -- "$2" "$1" || { echo "expected '$2' in $1, but got: $(cat "$1")"; exit 1; }
}

printf 'CKS1\002\000\001\000\377\377' > white.scan
expect_exit 0 scan white.scan

printf 'CKS1\002\000\001\000\377' > short.scan
expect_exit 2 scan short.scan
expect_text out 'its header calls for 10 bytes, but the file has 9'

# A link doesn't get round the check that a scan isn't replaced, and one that leads nowhere is free.
cp white.scan kept.scan
ln -s white.scan link
expect_exit 2 scan kept.scan --save link
cmp white.scan kept.scan
ln -s new.stats dangling
expect_exit 0 scan white.scan --save dangling
expect_exit 0 review new.stats

expect_exit 0 --help
expect_text out usage
