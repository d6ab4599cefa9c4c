#!/bin/sh
# Draws full-size checks at many angles, and judges their fields by README.md's layout.
set -eu

cat > personal.layout <<'END'
# NAME LEFT TOP RIGHT BOTTOM LEAST
amount 78 33 96 45 10
signature 55 71 96 82 5
code-line 9 86 72 95 20
END

# The sample has only a printed line in the first of these, and nothing in the second.
printf 'memo 12 74 42 84 5\nmargin 40 2 60 8 1\n' > unwritten.layout

# Takes the layout, the findings to expect, with a semicolon after each, and the exit code.
expect_findings() {
  code=0
  "$PROGRAM" scan check.scan --layout "$1" --skew 30 --save check.stats > scanned || code=$?
  found=$(sed -n 's/^  \([a-z].*\) (.*/\1;/p' scanned | tr -d '\n')
  if [ "$found" != "$2" ] || [ "$code" != "$3" ]; then
    echo "$1 at $turn degrees and $dpi dpi: expected '$2', but got '$found' and exit code $code"
    exit 1
  fi

  "$PROGRAM" review check.stats | diff scanned -
}

for dpi in 200 300; do
  for turn in 0 0.3 -0.7 1 -2 3 -5 8 -11 14 -17 20 -20; do
    rm -f check.scan
    "$PROGRAM" sample check.scan --dpi $dpi --turn=$turn
    expect_findings personal.layout '' 0
    expect_findings unwritten.layout 'memo is blank;margin is blank;' 1
  done

  for turn in 180 -179.5 178 -172 165 -160; do
    rm -f check.scan
    "$PROGRAM" sample check.scan --dpi $dpi --turn=$turn
    expect_findings personal.layout 'upside down;' 1
  done
done
