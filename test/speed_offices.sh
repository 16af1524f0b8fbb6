#!/bin/bash
# Times a thousand offices, in each state that can keep them reporting.
. "$(dirname "$0")/timing"

many='--offices 1000 --latency 100ms'
hover="$many --duration 2h --cancellations 60 --rate 20000 --target 1000"
rise="$many --duration 12h --target 101000 --group 1:0s:100000 --outage 1:10m..9d"
idle="$many --target 900 --rate 0"
half=$(seq 501 1000 | awk '{ print "--outage " $1 ":" $1 "s..9d" }')
for seed in 1 2; do
  expect_quick 'hovering, with roll calls' --seed $seed $hover --roll-call 1m
  expect_quick 'hovering, with heavy loss' --seed $seed $hover --loss 20 --duplicates 50
  expect_quick 'an assumed rise, with half cut off' --seed $seed $rise $half
  expect_quick 'an assumed fall' --seed $seed $idle --duration 7d --outage 1:30m..9d \
    --group 1:0s:500 --group 2:0s:500 --group 2:1h:-500
done

# With this seed, office 1 is cut off just as a check begins.
expect_quick 'a check that stays open' --seed 2 $idle --duration 12h --loss 0 \
  --group 1:0s:900 --outage 1:0.45s..9d

exit $status
