// The owner's examples of groups.
import server/scenarios
import ../command { expect_output }

with scenarios

test "groups within their allowances send nothing, and are listed in the order given" {
  arguments = "--offices 2 --rate 0 --duration 1h --target 101 --latency 1ms --loss 0"
    + " --duplicates 0 --trace --group 2:30m:-5 --group 1:90.5s:37 --group 2:20m:20"
  expect_output(arguments, """
    Target:   101 net bookings
    Demand:   2 offices for 1h, 0 changes an hour, 15% cancellations
    Network:  up to 1ms a message, 0% lost, 0% repeated
    Group:    office 2, 5 cancelled at 0:30:00
    Group:    office 1, 37 booked at 0:01:30.5
    Group:    office 2, 20 booked at 0:20:00
    Seed:     1

    0:00:00.000 to office 1: #1 allowed up to 37
    0:00:00.000 to office 2: #1 allowed up to 37

    No crossing was detected.

    office  bookings  cancellations  messages
         1        37              0         1
         2        20              5         1

    The total ended at 52, with 0 crossings confirmed.
    Sent 2 messages, against 3 to report every change: 1 saved (33.3%).
    """)
}

test "a group that reaches the target is a crossing, and so is one that leaves it" {
  arguments = "--offices 1 --rate 0 --duration 1h --target 100 --latency 1ms --loss 0"
    + " --duplicates 0 --trace --group 1:10m:100 --group 1:20m:-1"
  expect_output(arguments, """
    Target:   100 net bookings
    Demand:   1 office for 1h, 0 changes an hour, 15% cancellations
    Network:  up to 1ms a message, 0% lost, 0% repeated
    Group:    office 1, 100 booked at 0:10:00
    Group:    office 1, 1 cancelled at 0:20:00
    Seed:     1

    0:00:00.000 to office 1: #1 allowed up to 75
    0:10:00.000 from office 1: at 100, nothing kept after #1
    0:10:00.000 to office 1: #2 recall
    0:10:00.001 from office 1: at 100, nothing kept after #2
    0:10:00.001 to office 1: #3 recall
    0:10:00.001 from office 1: at 100, nothing kept after #3
    0:10:00.002 to office 1: #4 allowed down to 100
    0:20:00.000 from office 1: at 99, nothing kept after #4
    0:20:00.000 to office 1: #5 recall
    0:20:00.000 from office 1: at 99, nothing kept after #5
    0:20:00.001 to office 1: #6 recall
    0:20:00.001 from office 1: at 99, nothing kept after #6
    0:20:00.002 to office 1: #7 allowed up to 99

       time  true total  delay  saved so far  alert
    0:10:00         100    3ms            -5  confirmed: reached the target
    0:20:00          99    3ms           -10  confirmed: fell below the target

    office  bookings  cancellations  messages
         1       100              1        13

    The total ended at 99, with 2 crossings confirmed.
    Sent 13 messages, against 2 to report every change: none saved, and 11 extra.
    """)
}

test "a second group at the same instant finds no allowance, and sends nothing" {
  arguments = "--offices 2 --rate 0 --duration 1h --target 200 --latency 1ms --loss 0"
    + " --duplicates 0 --trace --group 1:10m:150 --group 1:10m:-120"
  expect_output(arguments, """
    Target:   200 net bookings
    Demand:   2 offices for 1h, 0 changes an hour, 15% cancellations
    Network:  up to 1ms a message, 0% lost, 0% repeated
    Group:    office 1, 150 booked at 0:10:00
    Group:    office 1, 120 cancelled at 0:10:00
    Seed:     1

    0:00:00.000 to office 1: #1 allowed up to 75
    0:00:00.000 to office 2: #1 allowed up to 75
    0:10:00.000 from office 1: at 150, nothing kept after #1
    0:10:00.000 to office 1: #2 recall
    0:10:00.000 to office 2: #2 recall
    0:10:00.000 from office 1: at 30, nothing kept after #2
    0:10:00.000 from office 2: at 0, nothing kept after #2
    0:10:00.000 to office 1: #3 allowed up to 93
    0:10:00.000 to office 2: #3 allowed up to 63

    No crossing was detected.

    office  bookings  cancellations  messages
         1       150            120         5
         2         0              0         4

    The total ended at 30, with 0 crossings confirmed.
    Sent 9 messages, against 2 to report every change: none saved, and 7 extra.
    """)
}

test "a large group brings the rise forward" {
  arguments = "--group 3:12h:6000"
  expect_output(arguments, """
    Target:   10,000 net bookings
    Demand:   8 offices for 48h, 600 changes an hour, 15% cancellations
    Network:  up to 2s a message, 5% lost, 2% repeated
    Group:    office 3, 6,000 booked at 12:00:00
    Seed:     1

        time  true total  delay  saved so far  alert
    12:00:08      11,231   8.6s         7,539  confirmed: reached the target

    office  bookings  cancellations  messages
         1     9,108          1,582        16
         2     4,447            834        11
         3     8,947            525        10
         4     2,336            430         9
         5     1,790            331         9
         6     1,554            281        11
         7     1,346            241         9
         8     1,126            213        10

    The total ended at 26,217, with 1 crossing confirmed.
    Sent 85 messages, against 29,092 to report every change: 29,007 saved (99.7%).
    """)
}

test "a cancelled group takes the total back, and it crosses again" {
  arguments = "--group 1:26h:-2500"
  expect_output(arguments, """
    Target:   10,000 net bookings
    Demand:   8 offices for 48h, 600 changes an hour, 15% cancellations
    Network:  up to 2s a message, 5% lost, 2% repeated
    Group:    office 1, 2,500 cancelled at 26:00:00
    Seed:     1

        time  true total  delay  saved so far  alert
    23:23:08      10,003  27.2s        13,995  confirmed: reached the target
    26:00:10       8,368  10.9s        15,237  confirmed: fell below the target
    30:10:26      10,004  11.3s        17,330  confirmed: reached the target

    office  bookings  cancellations  messages
         1     9,108          4,082       128
         2     4,447            834       120
         3     2,947            525        90
         4     2,336            430        87
         5     1,790            331        94
         6     1,554            281        71
         7     1,346            241        84
         8     1,126            213        95

    The total ended at 17,717, with 3 crossings confirmed.
    That leaves out 1 crossing undone without being confirmed (the longest lasted 2.5s).
    Sent 769 messages, against 29,092 to report every change: 28,323 saved (97.3%).
    """)
}

test "a group at an office that's cut off is timed from when it was booked" {
  arguments = "--offices 3 --duration 4h --target 2000 --loss 0 --roll-call 1h --outage 2:1h..3h"
    + " --group 2:130m:1500"
  expect_output(arguments, """
    Target:   2,000 net bookings
    Demand:   3 offices for 4h, 600 changes an hour, 15% cancellations
    Network:  up to 2s a message, 0% lost, 2% repeated
    Calls:    every 1h
    Outage:   office 2, 1:00:00 to 3:00:00
    Group:    office 2, 1,500 booked at 2:10:00
    Seed:     1

       time  true total   delay  saved so far  alert
    1:00:35         321       -           421  lost contact: office 2
    3:00:36       2,439       -         1,261  back in contact: office 2
    3:00:42       2,440  50m43s         1,250  confirmed: reached the target

    office  bookings  cancellations  messages
         1       422             61        12
         2     2,419            185        80
         3       215             35        12

    The total ended at 2,775, with 1 crossing confirmed.
    Sent 104 messages, against 1,838 to report every change: 1,734 saved (94.3%).
    """)
}

test "a group comes before a roll call at its instant, and a grant doesn't replace the call" {
  arguments = "--offices 1 --rate 0 --duration 15m --target 200 --latency 1ms --loss 0"
    + " --duplicates 0 --trace --roll-call 10m --group 1:10m:160"
  expect_output(arguments, """
    Target:   200 net bookings
    Demand:   1 office for 15m, 0 changes an hour, 15% cancellations
    Network:  up to 1ms a message, 0% lost, 0% repeated
    Calls:    every 10m
    Group:    office 1, 160 booked at 0:10:00
    Seed:     1

    0:00:00.000 to office 1: #1 allowed up to 150
    0:10:00.000 from office 1: at 160, nothing kept after #1
    0:10:00.000 to office 1: roll call
    0:10:00.000 from office 1: here
    0:10:00.000 to office 1: #2 allowed up to 190

    No crossing was detected.

    office  bookings  cancellations  messages
         1       160              0         5

    The total ended at 160, with 0 crossings confirmed.
    Sent 5 messages, against 1 to report every change: none saved, and 4 extra.
    """)
}
