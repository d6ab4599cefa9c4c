#!/bin/sh
# Draws full-size checks at many angles, and expects just the flaws that each was given. This runs
# the optimized vector code, which the other tests don't.
set -eu

# Takes the findings to expect, with a semicolon after each, and then the sample's options.
expect_findings() {
  expected=$1
  shift
  rm -f check.scan
  "$PROGRAM" sample check.scan "$@"
  code=0
  "$PROGRAM" scan check.scan --save check.stats > scanned || code=$?
  found=$(sed -n 's/^  \([a-z].*\) (.*/\1;/p' scanned | tr -d '\n')
  if [ -z "$expected" ]; then expected_code=0; else expected_code=1; fi
  if [ "$found" != "$expected" ] || [ "$code" != "$expected_code" ]; then
    echo "$*: expected '$expected', but got '$found' and exit code $code"
    exit 1
  fi

  "$PROGRAM" review check.stats | diff scanned -
}

for dpi in 200 300; do
  for turn in 0 0.3 -0.7 1 -1.5 1.9 -1.9; do
    expect_findings '' --dpi $dpi --turn=$turn
    expect_findings 'too dark;' --dpi $dpi --turn=$turn --paper 100
    expect_findings 'streaked across;' --dpi $dpi --turn=$turn --streak 495
    for corner in 'top left' 'top right' 'bottom left' 'bottom right'; do
      expect_findings "torn at the $corner;" --dpi $dpi --turn=$turn --tear "$(echo "$corner" | tr ' ' -)"
    done
  done

  for turn in 2.1 3 5 10 20; do
    expect_findings 'skewed counterclockwise;' --dpi $dpi --turn=$turn
    expect_findings 'skewed clockwise;' --dpi $dpi --turn=-$turn
  done
done

# Takes the way that the check is turned, and then the sample's options. Tears each corner by
# itself, and along with those before it.
expect_tears() {
  skewed="skewed $1;"
  shift
  findings=$skewed
  tears=''
  for corner in 'top left' 'top right' 'bottom left' 'bottom right'; do
    tear="--tear $(echo "$corner" | tr ' ' -)"
    findings="${findings}torn at the $corner;"
    tears="$tears $tear"
    expect_findings "${skewed}torn at the $corner;" "$@" $tear
    expect_findings "$findings" "$@" $tears
  done
}

for turn in 2.2 4 11 20; do
  expect_tears counterclockwise --turn=$turn
  expect_tears clockwise --turn=-$turn
done

expect_tears clockwise --turn=-20 --dpi 300

# Allowing more skew doesn't turn the backdrop at the corners into tears.
rm check.scan
"$PROGRAM" sample check.scan --turn 5
"$PROGRAM" scan check.scan --skew 6
