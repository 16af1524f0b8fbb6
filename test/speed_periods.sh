#!/bin/bash
# Times runs with long lists of outages or storms, which overlap, repeat and come in no order.
. "$(dirname "$0")/timing"

# Prints 20,000 periods within 60 days, each after the option and one of that many offices, if any.
draw() {
  awk -v option="$1" -v offices="$2" -v longest="$3" 'BEGIN {
    srand(offices + longest)
    for (n = 0; n < 20000; n++) {
      from = int(rand() * 60 * 24 * 60)
      office = offices ? int(1 + rand() * offices) ":" : ""
      print option, office from "m.." from + 1 + int(rand() * longest) "m"
    }
  }'
}

called='--duration 60d --rate 100 --roll-call 1m'
expect_quick 'outages at one office' $called $(draw --outage 1 5)
expect_quick 'outages at every office' $called $(draw --outage 8 5)
expect_quick 'long outages that overlap' $called $(draw --outage 2 600)
expect_quick 'storms' $called $(draw --storm 0 5)

exit $status
