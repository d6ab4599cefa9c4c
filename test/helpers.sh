# What the scripts share. Each runs in an empty folder, with the built program's path in PROGRAM.

# Takes the exit code to expect, and then the program's arguments. Saves what it prints in the files
# out and err.
expect_exit() {
  expected_code=$1
  shift
  code=0
  "$PROGRAM" "$@" > out 2> err || code=$?
  if [ "$code" != "$expected_code" ]; then
    echo "${drawn:+after sample $drawn, }$*: expected exit code $expected_code, but got $code"
    head -n 20 out err
    exit 1
  fi
}

# Draws check.scan, with the sample's options.
draw_check() {
  drawn=$*
  rm -f check.scan
  "$PROGRAM" sample check.scan "$@"
}

# Takes the findings to expect in check.scan, with a semicolon after each, and then the scan's
# options. A review has to print the same report.
expect_findings() {
  expected=$1
  shift
  expect_exit "$([ -z "$expected" ] && echo 0 || echo 1)" scan check.scan --save check.stats "$@"
  found=$(sed -n 's/^  \([a-z].*\) (.*/\1;/p' out | tr -d '\n')
  if [ "$found" != "$expected" ]; then
    echo "after sample $drawn, scan $*: expected '$expected', but got '$found'"
    exit 1
  fi

  "$PROGRAM" review check.stats | diff out -
}
