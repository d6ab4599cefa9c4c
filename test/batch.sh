#!/bin/sh
# Scans and reviews a batch of 10,000 files on real cores, whose order the proofs take on trust.
set -eu
. "$(dirname "$0")/helpers.sh"

echo 'thresholds: dark 110, backdrop 60, flat 10, skew 2' > expected
for number in $(seq 10000); do
  case $number in
    *3) printf 'CKS1\001\000\001\000\000' > "$number.scan"
        printf '%s.scan: unusable\n  too dark (1 tile)\n' "$number" ;;
    *77) printf 'CKS1\001\000\001\000' > "$number.scan"
        echo "$number.scan: rejected: its header calls for 9 bytes, but the file has 8" ;;
    *) printf 'CKS1\001\000\001\000\377' > "$number.scan"
        echo "$number.scan: usable" ;;
  esac
done >> expected
echo '8900 usable, 1000 unusable, 100 rejected' >> expected
seq -f '%g.scan' 10000 | grep -E '(3|77)\.scan' > expected_list

expect_exit 2 scan $(seq -f '%g.scan' 10000) --brief --save batch.stats
diff expected out

expect_exit 2 review batch.stats --brief
diff expected out

# The list leaves the report as it was.
for command in "scan $(seq -f '%g.scan' 10000)" 'review batch.stats'; do
  echo yesterday.scan > list
  expect_exit 2 $command --brief --rescan list
  diff expected out
  diff expected_list list
done
