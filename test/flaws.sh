#!/bin/sh
# Draws full-size checks at many angles, and expects just the flaws that each was given. This runs
# the optimized vector code, which the other tests don't.
set -eu
. "$(dirname "$0")/helpers.sh"

for dpi in 200 300; do
  for turn in 0 0.3 -0.7 1 -1.5 1.9 -1.9; do
    draw_check --dpi $dpi --turn=$turn
    expect_findings ''
    draw_check --dpi $dpi --turn=$turn --paper 100
    expect_findings 'too dark;'
    draw_check --dpi $dpi --turn=$turn --streak 495
    expect_findings 'streaked across;'
    for corner in 'top left' 'top right' 'bottom left' 'bottom right'; do
      draw_check --dpi $dpi --turn=$turn --tear "$(echo "$corner" | tr ' ' -)"
      expect_findings "torn at the $corner;"
    done
  done

  for turn in 2.1 3 5 10 20; do
    draw_check --dpi $dpi --turn=$turn
    expect_findings 'skewed counterclockwise;'
    draw_check --dpi $dpi --turn=-$turn
    expect_findings 'skewed clockwise;'
  done
done

# Takes the way that the check is turned, and then the sample's options. Tears each corner by
# itself, and along with those before it.
expect_tears() {
  skewed="skewed $1;"
  shift
  findings=$skewed
  tears=''
  for corner in 'top left' 'top right' 'bottom left' 'bottom right'; do
    tear="--tear $(echo "$corner" | tr ' ' -)"
    findings="${findings}torn at the $corner;"
    tears="$tears $tear"
    draw_check "$@" $tear
    expect_findings "${skewed}torn at the $corner;"
    draw_check "$@" $tears
    expect_findings "$findings"
  done
}

for turn in 2.2 4 11 20; do
  expect_tears counterclockwise --turn=$turn
  expect_tears clockwise --turn=-$turn
done

expect_tears clockwise --turn=-20 --dpi 300

# Allowing more skew doesn't turn the backdrop at the corners into tears.
draw_check --turn 5
expect_findings '' --skew 6
