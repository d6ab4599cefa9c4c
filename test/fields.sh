#!/bin/sh
# Draws full-size checks at many angles, and judges their fields by README.md's layout.
set -eu
. "$(dirname "$0")/helpers.sh"

cat > personal.layout <<'END'
# NAME LEFT TOP RIGHT BOTTOM LEAST
amount 78 33 96 45 10
signature 55 71 96 82 5
code-line 9 86 72 95 20
END

# The sample has only a printed line in the first of these, and nothing in the second.
printf 'memo 12 74 42 84 5\nmargin 40 2 60 8 1\n' > unwritten.layout

for dpi in 200 300; do
  for turn in 0 0.3 -0.7 1 -2 3 -5 8 -11 14 -17 20 -20; do
    draw_check --dpi $dpi --turn=$turn
    expect_findings '' --layout personal.layout --skew 30
    expect_findings 'memo is blank;margin is blank;' --layout unwritten.layout --skew 30
  done

  for turn in 180 -179.5 178 -172 165 -160; do
    draw_check --dpi $dpi --turn=$turn
    expect_findings 'upside down;' --layout personal.layout --skew 30
  done
done
