#!/bin/sh
# Runs the built program, $PROGRAM, on the diner in examples/.
set -eu
examples=$(dirname "$0")/../examples

# Runs the program, saves what it prints in the file out, and checks its exit code.
expect_exit() {
  expected=$1
  shift
  code=0
  "$PROGRAM" "$@" --menu "$examples/menu.json" --kitchen "$examples/kitchen.json" > out 2>&1 || code=$?
  [ "$code" = "$expected" ] || { echo "$*: expected $expected, but got $code: $(cat out)"; exit 1; }
}

expect_line() {
  grep -qxF -- "$1" out || { echo "expected the line '$1', but got: $(cat out)"; exit 1; }
}

expect_exit 0 order 'chicken sandwich' 'no cheese'
expect_line '  milk: WRONGLY REMOVED by the old routine'
expect_line '    from chicken sandwich > garlic sauce (premade) > butter'

expect_exit 1 compare
expect_line '37 orders compared'

expect_exit 2 order pie
expect_line 'allergens: there'\''s no dish called "pie"'
