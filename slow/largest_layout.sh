#!/bin/sh
# Judges the most fields that a layout holds, in the largest image. It's too slow for the gate, so
# run it in an empty folder, with the built program's path in PROGRAM.
set -eu
. "$(dirname "$0")/../test/helpers.sh"

printf 'CKS1\377\377\377\377' > huge.scan
truncate -s $((8 + 65535 * 65535)) huge.scan
for number in $(seq 0 31); do
  echo "f$number 0 $((3 * number)) 100 $((3 * number + 3)) 1"
done > strips.layout

# The file is all black, so its fields are only judged if nothing counts as dark.
expect_exit 1 scan huge.scan --dark 0 --backdrop 0 --layout strips.layout --save huge.stats
[ "$(grep -c ' is blank ' out)" = 32 ]
tail -n 3 out > last
diff - last <<'END'
  f31 is blank (503,808 tiles)
    rows 3809-3931: columns 0-4095
0 usable, 1 unusable, 0 rejected
END

"$PROGRAM" review huge.stats | diff out -
