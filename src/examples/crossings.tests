// The owner's examples of crossings, with no office cut off.
import server/scenarios
import ../command { expect_output }

with scenarios

test "a run with no outage has no contact lines" {
  arguments = "--offices 3 --duration 6h --storm 3h..4h --target 600"
  expect_output(arguments, """
    Target:   600 net bookings
    Demand:   3 offices for 6h, 600 changes an hour, 15% cancellations
    Network:  up to 2s a message, 5% lost, 2% repeated
    Storm:    3:00:00 to 4:00:00
    Seed:     1

       time  true total  delay  saved so far  alert
    1:54:55         600   8.5s           765  confirmed: reached the target
    3:58:31         598   4.8s         1,631  confirmed: fell below the target
    4:01:49         601  11.1s         1,629  confirmed: reached the target

    office  bookings  cancellations  messages
         1       727            276        82
         2     1,220            462        94
         3       237             59        55

    The total ended at 1,387, with 3 crossings confirmed.
    Sent 231 messages, against 2,981 to report every change: 2,750 saved (92.2%).
    """)
}

test "a total that hovers at the target can cost more than it saves" {
  arguments =
    "--offices 20 --duration 10m --cancellations 60 --rate 6000 --target 30 --latency 100ms"
  expect_output(arguments, """
    Target:   30 net bookings
    Demand:   20 offices for 10m, 6,000 changes an hour, 60% cancellations
    Network:  up to 100ms a message, 5% lost, 2% repeated
    Seed:     1

       time  true total  delay  saved so far  alert
    0:02:33          35   7.7s          -880  confirmed: reached the target
    0:04:06          28   3.7s        -1,541  confirmed: fell below the target
    0:04:10          31   1.7s        -1,643  confirmed: reached the target
    0:05:18          26   4.1s        -3,080  confirmed: fell below the target
    0:05:42          29   5.3s        -3,482  confirmed: reached the target
    0:05:47          28   2.7s        -3,656  confirmed: fell below the target
    0:06:37          30   2.4s        -4,440  confirmed: reached the target
    0:06:50          27     2s        -4,745  confirmed: fell below the target
    0:09:06          28      -        -5,777  lost contact: office 8
    0:09:06          28      -        -5,822  back in contact: office 8

    office  bookings  cancellations  messages
         1        19             19       363
         2        99             98       426
         3        37             33       382
         4        13             12       357
         5        44             44       394
         6         9              4       355
         7        25             23       384
         8        21             17       374
         9         1              0       344
        10        25             24       362
        11         6              5       349
        12         9              7       349
        13        15             13       361
        14         4              4       368
        15        16             16       361
        16         9              7       361
        17         1              1       346
        18        12             10       350
        19         2              2       338
        20         4              3       335

    The total ended at 29, with 8 crossings confirmed.
    That leaves out 21 crossings undone without being confirmed (the longest lasted 2.5s).
    Sent 7,259 messages, against 713 to report every change: none saved, and 6,546 extra.
    """)
}

test "a rise that no message could report is owned up to at the end" {
  arguments = "--offices 2 --duration 1h --target 100 --loss 100"
  expect_output(arguments, """
    Target:   100 net bookings
    Demand:   2 offices for 1h, 600 changes an hour, 15% cancellations
    Network:  up to 2s a message, 100% lost, 2% repeated
    Seed:     1

    No crossing was detected.

    office  bookings  cancellations  messages
         1        64              9        50
         2       292             49        50

    The total ended at 298, with 0 crossings confirmed.
    The rise at 0:19:44 was still unconfirmed when the run ended.
    Sent 100 messages, against 414 to report every change: 314 saved (75.8%).
    """)
}
