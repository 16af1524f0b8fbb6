#!/bin/bash
# Checks that a message costs about as much to simulate in a large run as in a small one. It compares
# processor times, so it shouldn't matter how fast or how busy the machine is.
set -eu

# Runs the program, and prints the nanoseconds that it took for each message.
cost_of() {
  local TIMEFORMAT=%3U seconds messages
  seconds=$({ time "$PROGRAM" "$@" > out; } 2>&1) || { echo "the run failed: $seconds" >&2; exit 1; }
  messages=$(sed -n 's/^Sent \([0-9,]*\) .*/\1/p' out | tr -d ,)
  echo $((10#${seconds//[.,]/} * 1000000 / messages))
}

usual=$(cost_of --duration 7d --cancellations 60 --rate 6000 --target 20 --latency 100ms)
status=0

expect_quick() {
  local name=$1 cost
  shift
  cost=$(cost_of "$@")
  echo "$name: $cost ns a message, against $usual"
  [ "$cost" -le $((usual * 4)) ] || { echo "  that's too slow"; status=1; }
}

expect_checksum() {
  [ "$(cksum < out)" = "$1" ] || { echo "  the output has changed: $(tail -n 1 out)"; status=1; }
}

expect_quick 'a total that hovers' \
  --offices 1000 --cancellations 60 --rate 20000 --target 2000 --latency 100ms
expect_checksum '1521558491 316543'

expect_quick 'a rise that stays assumed' \
  --offices 1000 --duration 7d --latency 100ms --target 150000 --group 1:30m:100000 --outage 1:1h..7d
expect_checksum '2930650034 43120'

# A thousand offices, in each other state that can keep them reporting.
many='--offices 1000 --latency 100ms'
hover="$many --duration 2h --cancellations 60 --rate 20000 --target 1000"
rise="$many --duration 12h --target 101000 --group 1:0s:100000 --outage 1:10m..9d"
idle="$many --target 900 --rate 0"
half=$(seq 501 1000 | awk '{ print "--outage " $1 ":" $1 "s..9d" }')
for seed in 1 2; do
  expect_quick 'hovering, with roll calls' --seed $seed $hover --roll-call 1m
  expect_quick 'hovering, with heavy loss' --seed $seed $hover --loss 20 --duplicates 50
  expect_quick 'an assumed rise, with half cut off' --seed $seed $rise $half
  expect_quick 'an assumed fall' --seed $seed $idle --duration 7d --outage 1:30m..9d \
    --group 1:0s:500 --group 2:0s:500 --group 2:1h:-500
done

# With this seed, office 1 is cut off just as a check begins.
expect_quick 'a check that stays open' --seed 2 $idle --duration 12h --loss 0 \
  --group 1:0s:900 --outage 1:0.45s..9d

exit $status
