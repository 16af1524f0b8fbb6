// The owner's examples of roll calls.
import server/scenarios
import ../command { expect_output }

with scenarios

test "the trace shows a roll call and its answer" {
  arguments = "--offices 1 --rate 0 --duration 2m --latency 1ms --loss 0 --duplicates 0"
    + " --trace --roll-call 1m"
  expect_output(arguments, """
    Target:   10,000 net bookings
    Demand:   1 office for 2m, 0 changes an hour, 15% cancellations
    Network:  up to 1ms a message, 0% lost, 0% repeated
    Calls:    every 1m
    Seed:     1

    0:00:00.000 to office 1: #1 allowed up to 7,500
    0:01:00.000 to office 1: roll call
    0:01:00.000 from office 1: here

    No crossing was detected.

    office  bookings  cancellations  messages
         1         0              0         3

    The total ended at 0, with 0 crossings confirmed.
    Sent 3 messages, against 0 to report every change: none saved, and 3 extra.
    """)
}

test "each roll call costs two messages an office, and none is due as the bookings end" {
  arguments = "--offices 3 --duration 4h --target 100000 --loss 0 --duplicates 0 --roll-call 1h"
  expect_output(arguments, """
    Target:   100,000 net bookings
    Demand:   3 offices for 4h, 600 changes an hour, 15% cancellations
    Network:  up to 2s a message, 0% lost, 0% repeated
    Calls:    every 1h
    Seed:     1

    No crossing was detected.

    office  bookings  cancellations  messages
         1       422             61         7
         2       919            185         7
         3       215             35         7

    The total ended at 1,275, with 0 crossings confirmed.
    Sent 21 messages, against 1,837 to report every change: 1,816 saved (98.8%).
    """)
}

test "a roll call finds the offices that are cut off" {
  arguments = "--offices 3 --duration 3h --target 100000 --latency 1ms --loss 0"
    + " --duplicates 0 --outage 2:30m..90m --outage 3:50m..10h --roll-call 1h"
  expect_output(arguments, """
    Target:   100,000 net bookings
    Demand:   3 offices for 3h, 600 changes an hour, 15% cancellations
    Network:  up to 1ms a message, 0% lost, 0% repeated
    Calls:    every 1h
    Outage:   office 2, 0:30:00 to 1:30:00
    Outage:   office 3, 0:50:00 to 10:00:00
    Seed:     1

       time  true total  delay  saved so far  alert
    1:00:07         319      -           416  lost contact: office 2
    1:00:07         319      -           416  lost contact: office 3
    1:30:26         468      -           512  back in contact: office 2

    office  bookings  cancellations  messages
         1       257             40         5
         2       689            137        66
         3       193             28       342

    The total ended at 934, with 0 crossings confirmed.
    Still unreachable when the run ended: office 3.
    Sent 413 messages, against 1,344 to report every change: 931 saved (69.2%).
    """)
}

test "offices that are lost together are named lowest first, and can be done without" {
  arguments = "--offices 6 --duration 12h --target 2000 --roll-call 2h --outage 5:1h..20h"
    + " --outage 3:1h..20h"
  expect_output(arguments, """
    Target:   2,000 net bookings
    Demand:   6 offices for 12h, 600 changes an hour, 15% cancellations
    Network:  up to 2s a message, 5% lost, 2% repeated
    Calls:    every 2h
    Outage:   office 5, 1:00:00 to 20:00:00
    Outage:   office 3, 1:00:00 to 20:00:00
    Seed:     1

       time  true total    delay  saved so far  alert
    2:00:35         680        -           958  lost contact: office 3
    2:00:35         680        -           958  lost contact: office 5
    5:10:57       1,913        -         2,420  assumed rise: offices 3, 5 unreachable
    6:30:42       2,478  1h6m27s         2,999  confirmed: reached the target without offices 3, 5

    office  bookings  cancellations  messages
         1     2,666            449        78
         2     1,633            311        73
         3       421             87       319
         4       908            155        79
         5       451             78       446
         6       309             55        60

    The total ended at 5,253, with 1 crossing confirmed.
    Still unreachable when the run ended: offices 3, 5.
    Sent 1,055 messages, against 7,523 to report every change: 6,468 saved (85.9%).
    """)
}
