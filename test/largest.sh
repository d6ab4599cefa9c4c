#!/bin/sh
# Scans and reviews the largest image that the format holds. The file is sparse, so it's all black.
set -eu
. "$(dirname "$0")/helpers.sh"

printf 'CKS1\377\377\377\377' > huge.scan
truncate -s $((8 + 65535 * 65535)) huge.scan

cat > expected <<'END'
thresholds: dark 110, backdrop 60, flat 10, skew 2
huge.scan: unusable
  too dark (16,777,216 tiles)
    rows 0-4095: columns 0-4095
0 usable, 1 unusable, 0 rejected
END

expect_exit 1 scan huge.scan --save huge.stats
diff expected out

expect_exit 1 review huge.stats
diff expected out
