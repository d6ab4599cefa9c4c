#!/bin/sh
# Scans and reviews a batch of 10,000 files on real cores, whose order the proofs take on trust.
set -eu

echo 'thresholds: dark 110, backdrop 60, flat 10, skew 2' > expected
for number in $(seq 10000); do
  case $number in
    *3) printf 'CKS1\001\000\001\000\000' > "$number.scan"
        printf '%s.scan: unusable\n  too dark (1 tile)\n' "$number" ;;
    *77) printf 'CKS1\001\000\001\000' > "$number.scan"
        echo "$number.scan: rejected: its header calls for 9 bytes, but the file has 8" ;;
    *) printf 'CKS1\001\000\001\000\377' > "$number.scan"
        echo "$number.scan: usable" ;;
  esac
done >> expected
echo '8900 usable, 1000 unusable, 100 rejected' >> expected
seq -f '%g.scan' 10000 | grep -E '(3|77)\.scan' > expected_list

code=0
"$PROGRAM" scan $(seq -f '%g.scan' 10000) --brief --save batch.stats > scanned || code=$?
[ "$code" = 2 ]
diff expected scanned

code=0
"$PROGRAM" review batch.stats --brief > reviewed || code=$?
[ "$code" = 2 ]
diff expected reviewed

# The list leaves the report as it was.
for command in "scan $(seq -f '%g.scan' 10000)" 'review batch.stats'; do
  echo yesterday.scan > list
  code=0
  "$PROGRAM" $command --brief --rescan list > listed || code=$?
  [ "$code" = 2 ]
  diff expected listed
  diff expected_list list
done
