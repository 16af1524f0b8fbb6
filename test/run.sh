#!/bin/sh
# Runs the built program, $PROGRAM, on an ordinary scenario and on large ones.
set -eu

expect_text() {
  grep -qF -- "$1" out || { echo "expected '$1', but got: $(cat out)"; exit 1; }
}

expect_saved_at_least() {
  percent=$(sed -n 's/.* saved (\([0-9]*\)\..*/\1/p' out)
  [ "${percent:-0}" -ge "$1" ] || { echo "expected $1% saved, but got: $(tail -n 1 out)"; exit 1; }
}

"$PROGRAM" --storm 27h..31h --outage 3:20h..25h > out
expect_text 'assumed rise: office 3 unreachable'
expect_text 'confirmed: fell below the target'
expect_text 'with 3 crossings confirmed'
expect_saved_at_least 90

# Ten million changes.
"$PROGRAM" --offices 50 --duration 365d --rate 1200 --target 5000000 > out
expect_text 'confirmed: reached the target'
expect_saved_at_least 99

# A thousand offices.
"$PROGRAM" --offices 1000 --rate 20000 --target 500000 > out
expect_text 'confirmed: reached the target'
expect_saved_at_least 80

# A thousand offices are called every ten minutes, and two of them never come back.
"$PROGRAM" --offices 1000 --rate 20000 --target 500000 --roll-call 10m \
  --outage 2:1h..100h --outage 5:1h..100h > out
expect_text 'confirmed: reached the target without offices 2, 5'
expect_text 'Still unreachable when the run ended: offices 2, 5.'

# Ten thousand of the largest groups, each of which crosses the target.
groups=$(seq 0 4999 | awk '{ print "--group 1:" 2 * $1 "m:1000000 --group 1:" 2 * $1 + 1 "m:-1000000" }')
"$PROGRAM" --duration 7d --target 500000 --loss 0 $groups > out
expect_text 'with 10,000 crossings confirmed'
