#!/bin/bash
# Times the owner's long runs, and checks that they print what they always have.
. "$(dirname "$0")/timing"

expect_quick 'a total that hovers' \
  --offices 1000 --cancellations 60 --rate 20000 --target 2000 --latency 100ms
expect_checksum '1521558491 316543'

expect_quick 'a rise that stays assumed' \
  --offices 1000 --duration 7d --latency 100ms --target 150000 --group 1:30m:100000 --outage 1:1h..7d
expect_checksum '2930650034 43120'

nightly=$(for office in $(seq 50); do
  for day in $(seq 0 364); do echo "--outage $office:${day}d2h..${day}d3h"; done
done)
expect_quick 'an outage every night' \
  --offices 50 --duration 365d --target 2000000 --roll-call 10m $nightly
expect_checksum '1908126005 3715321'

exit $status
