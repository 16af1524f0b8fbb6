# Helpers that check that a message costs about as much to simulate in a large run as in a small one.
# They compare processor times, so it shouldn't matter how fast or how busy the machine is.
set -eu

# Runs the program, and prints the nanoseconds that it took for each message.
cost_of() {
  local TIMEFORMAT=%3U seconds messages
  seconds=$({ time "$PROGRAM" "$@" > out; } 2>&1) || { echo "the run failed: $seconds" >&2; exit 1; }
  messages=$(sed -n 's/^Sent \([0-9,]*\) .*/\1/p' out | tr -d ,)
  echo $((10#${seconds//[.,]/} * 1000000 / messages))
}

usual=$(cost_of --duration 7d --cancellations 60 --rate 6000 --target 20 --latency 100ms)
status=0

expect_quick() {
  local name=$1 cost
  shift
  cost=$(cost_of "$@")
  echo "$name: $cost ns a message, against $usual"
  [ "$cost" -le $((usual * 4)) ] || { echo "  that's too slow"; status=1; }
}

expect_checksum() {
  [ "$(cksum < out)" = "$1" ] || { echo "  the output has changed: $(tail -n 1 out)"; status=1; }
}
