#!/bin/sh
# Scans and reviews the largest image that the format holds. The file is sparse, so it's all black.
set -eu

printf 'CKS1\377\377\377\377' > huge.scan
truncate -s $((8 + 65535 * 65535)) huge.scan

cat > expected <<'END'
thresholds: dark 110, backdrop 60, flat 10, skew 2
huge.scan: unusable
  too dark (16,777,216 tiles)
    rows 0-4095: columns 0-4095
0 usable, 1 unusable, 0 rejected
END

code=0
"$PROGRAM" scan huge.scan --save huge.stats > scanned || code=$?
[ "$code" = 1 ]
diff expected scanned

code=0
"$PROGRAM" review huge.stats > reviewed || code=$?
[ "$code" = 1 ]
diff expected reviewed
