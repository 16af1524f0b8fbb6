// The owner's examples of falls that stay assumed for hours.
import server/scenarios
import ../command { expect_output }

with scenarios

test "a fall that's assumed for less than two hours hushes nobody" {
  arguments = "--storm 27h..48h --outage 8:26h..31h"
  expect_output(arguments, """
    Target:   10,000 net bookings
    Demand:   8 offices for 48h, 600 changes an hour, 15% cancellations
    Network:  up to 2s a message, 5% lost, 2% repeated
    Storm:    27:00:00 to 48:00:00
    Outage:   office 8, 26:00:00 to 31:00:00
    Seed:     1

        time  true total    delay  saved so far  alert
    23:23:08      10,003    27.2s        13,995  confirmed: reached the target
    28:41:59      10,562        -        16,696  lost contact: office 8
    29:49:24      10,053        -        17,217  assumed fall: office 8 unreachable
    31:02:41       9,503        -        17,765  back in contact: office 8
    31:03:06       9,500  1h6m36s        17,727  confirmed: fell below the target

    office  bookings  cancellations  messages
         1     5,603          5,087       113
         2     2,987          2,294       129
         3     1,832          1,640       123
         4     1,533          1,233       103
         5     1,205            916       132
         6       899            899        97
         7       879            708       109
         8       711            628       131

    The total ended at 2,244, with 2 crossings confirmed.
    Sent 937 messages, against 29,054 to report every change: 28,117 saved (96.7%).
    """)
}

test "hushes keep most of the savings while a small office is cut off for days" {
  arguments = "--offices 30 --duration 7d --storm 27h..7d --outage 30:26h..7d"
  expect_output(arguments, """
    Target:   10,000 net bookings
    Demand:   30 offices for 168h, 600 changes an hour, 15% cancellations
    Network:  up to 2s a message, 5% lost, 2% repeated
    Storm:    27:00:00 to 168:00:00
    Outage:   office 30, 26:00:00 to 168:00:00
    Seed:     1

         time  true total    delay  saved so far  alert
     23:27:03      10,001    27.8s        12,727  confirmed: reached the target
     27:58:15      10,909        -        14,772  lost contact: office 30
     30:10:03       9,991    36.4s        15,075  assumed fall: office 30 unreachable
    168:00:18           7        -        33,970  back in contact: office 30
    168:00:26           7  137h51m        33,907  confirmed: fell below the target

    office  bookings  cancellations  messages
         1     6,503          6,503       456
         2     3,525          3,525       471
         3     2,184          2,184       471
         4     1,645          1,645       437
         5     1,328          1,328       468
         6     1,013          1,013       441
         7       976            976       452
         8       770            770       462
         9       700            700       437
        10       695            695       439
        11       622            622       446
        12       562            561       429
        13       559            557       440
        14       439            439       434
        15       452            452       437
        16       418            417       431
        17       412            412       413
        18       363            363       430
        19       343            343       430
        20       335            335       438
        21       320            320       456
        22       285            285       417
        23       302            302       431
        24       286            285       422
        25       249            248       424
        26       253            252       441
        27       228            228       409
        28       266            266       441
        29       233            233       422
        30       199            199     6,327

    The total ended at 7, with 2 crossings confirmed.
    That leaves out 1 crossing undone without being confirmed (the longest lasted 5.1s).
    Sent 19,052 messages, against 52,923 to report every change: 33,871 saved (64.0%).
    """)
}

test "a hushed office reports hourly, and is recalled before the fall is withdrawn" {
  arguments = "--offices 2 --rate 0 --duration 5h --target 100 --latency 20s --loss 0"
    + " --duplicates 0 --trace --group 1:0s:100 --group 2:0s:40 --outage 2:20m..10h"
    + " --group 1:30m:-80 --group 1:4h:90"
  expect_output(arguments, """
    Target:   100 net bookings
    Demand:   2 offices for 5h, 0 changes an hour, 15% cancellations
    Network:  up to 20s a message, 0% lost, 0% repeated
    Outage:   office 2, 0:20:00 to 10:00:00
    Group:    office 1, 100 booked at 0:00:00
    Group:    office 2, 40 booked at 0:00:00
    Group:    office 1, 80 cancelled at 0:30:00
    Group:    office 1, 90 booked at 4:00:00
    Seed:     1

    0:00:00.000 to office 1: #1 allowed up to 37
    0:00:00.000 to office 2: #1 allowed up to 37
    0:00:16.878 from office 2: at 40, nothing kept after #1
    0:00:18.156 from office 1: at 100, nothing kept after #1
    0:00:21.789 to office 2: #2 allowed up to 55
    0:00:24.081 to office 1: #2 recall
    0:00:24.081 to office 2: #3 recall
    0:00:30.904 from office 1: at 100, nothing kept after #2
    0:00:32.319 from office 2: at 40, nothing kept after #3
    0:00:37.561 to office 1: #3 recall
    0:00:37.561 to office 2: #4 recall
    0:00:46.934 from office 1: at 100, nothing kept after #3
    0:00:56.373 from office 2: at 40, nothing kept after #4
    0:01:08.795 to office 1: #4 allowed down to 85
    0:01:08.795 to office 2: #5 allowed down to 25
    0:30:00.000 from office 1: at 20, nothing kept after #4
    0:30:11.411 to office 1: #5 recall
    0:30:11.411 to office 2: #6 recall (lost)
    0:30:15.571 from office 1: at 20, nothing kept after #5
    0:30:52.411 to office 2: #6 recall (lost)
    0:32:14.411 to office 2: #6 recall (lost)
    0:32:59.571 from office 1: at 20, nothing kept after #5
    0:34:58.411 to office 2: #6 recall (lost)
    0:38:27.571 from office 1: at 20, nothing kept after #5
    0:40:26.411 to office 2: #6 recall (lost)
    0:49:23.571 from office 1: at 20, nothing kept after #5
    0:51:22.411 to office 2: #6 recall (lost)
    1:11:15.571 from office 1: at 20, nothing kept after #5
    1:13:14.411 to office 2: #6 recall (lost)
    1:33:07.571 from office 1: at 20, nothing kept after #5
    1:35:06.411 to office 2: #6 recall (lost)
    1:54:59.571 from office 1: at 20, nothing kept after #5
    1:56:58.411 to office 2: #6 recall (lost)
    2:16:51.571 from office 1: at 20, nothing kept after #5
    2:18:50.411 to office 2: #6 recall (lost)
    2:38:43.571 from office 1: at 20, nothing kept after #5
    2:38:59.438 to office 1: #5 stay quiet for 1h
    2:40:42.411 to office 2: #6 recall (lost)
    3:02:34.411 to office 2: #6 recall (lost)
    3:24:26.411 to office 2: #6 recall (lost)
    3:39:15.829 from office 1: at 20, nothing kept after #5
    3:39:18.044 to office 1: #5 stay quiet for 1h
    3:46:18.411 to office 2: #6 recall (lost)
    4:08:10.411 to office 2: #6 recall (lost)
    4:30:02.411 to office 2: #6 recall (lost)
    4:39:25.656 from office 1: at 110, nothing kept after #5
    4:39:41.660 to office 1: #6 recall
    4:39:48.354 from office 1: at 110, nothing kept after #6
    4:39:50.982 to office 1: #7 allowed down to 97
    4:51:54.411 to office 2: #6 recall (lost)
    5:13:46.411 to office 2: #6 recall (lost)
    5:35:38.411 to office 2: #6 recall (lost)
    5:57:30.411 to office 2: #6 recall (lost)

       time  true total  delay  saved so far  alert
    0:01:08         140   1m9s           -11  confirmed: reached the target
    0:34:58          60      -           -19  lost contact: office 2
    0:34:58          60  4m59s           -19  assumed fall: office 2 unreachable
    4:39:50         150      -           -44  assumed fall withdrawn

    office  bookings  cancellations  messages
         1       190             80        25
         2        40              0        28

    The total ended at 150, with 1 crossing confirmed.
    That leaves out 1 crossing undone without being confirmed (the longest lasted 3h30m).
    Still unreachable when the run ended: office 2.
    Sent 53 messages, against 4 to report every change: none saved, and 49 extra.
    """)
}

test "a long fall is withdrawn, and the next is confirmed when the office is back" {
  arguments = "--offices 4 --duration 24h --rate 60 --target 2000 --loss 20 --roll-call 1h"
    + " --group 1:0s:2500 --outage 4:1h..20h --group 1:2h:-2000 --group 1:7h:2000"
    + " --group 1:10h:-2200 --group 2:1205m:3000"
  expect_output(arguments, """
    Target:   2,000 net bookings
    Demand:   4 offices for 24h, 60 changes an hour, 15% cancellations
    Network:  up to 2s a message, 20% lost, 2% repeated
    Calls:    every 1h
    Outage:   office 4, 1:00:00 to 20:00:00
    Group:    office 1, 2,500 booked at 0:00:00
    Group:    office 1, 2,000 cancelled at 2:00:00
    Group:    office 1, 2,000 booked at 7:00:00
    Group:    office 1, 2,200 cancelled at 10:00:00
    Group:    office 2, 3,000 booked at 20:05:00
    Seed:     1

        time  true total   delay  saved so far  alert
     0:00:28       2,500   28.9s           -29  confirmed: reached the target
     1:00:35       2,530       -            -5  lost contact: office 4
     2:00:22         565   22.7s             2  assumed fall: office 4 unreachable
     7:02:49       2,759       -           -51  assumed fall withdrawn
    10:00:19         727   19.5s            59  assumed fall: office 4 unreachable
    20:00:12       1,195       -           232  back in contact: office 4
    20:00:20       1,195  10h21s           222  confirmed: fell below the target
    20:05:13       4,198     14s           198  confirmed: reached the target
    23:00:35       4,277       -           287  lost contact: office 2
    23:10:36       4,278       -           281  back in contact: office 2

    office  bookings  cancellations  messages
         1     5,095          4,293       230
         2     3,287             59       216
         3       182             43       212
         4       156             22       462

    The total ended at 4,303, with 3 crossings confirmed.
    That leaves out 1 crossing undone without being confirmed (the longest lasted 5h).
    Sent 1,120 messages, against 1,442 to report every change: 322 saved (22.3%).
    """)
}

test "a long fall is confirmed on a very slow and lossy network" {
  arguments = "--offices 3 --duration 24h --rate 0 --target 100 --latency 1m --loss 30"
    + " --group 1:0s:200 --outage 3:3h..18h --group 1:4h:-190"
  expect_output(arguments, """
    Target:   100 net bookings
    Demand:   3 offices for 24h, 0 changes an hour, 15% cancellations
    Network:  up to 1m a message, 30% lost, 2% repeated
    Outage:   office 3, 3:00:00 to 18:00:00
    Group:    office 1, 200 booked at 0:00:00
    Group:    office 1, 190 cancelled at 4:00:00
    Seed:     1

        time  true total      delay  saved so far  alert
     0:18:50         200     18m51s           -26  confirmed: reached the target
     4:14:42          10          -           -39  lost contact: office 3
     4:14:42          10     14m43s           -39  assumed fall: office 3 unreachable
    19:11:54          10          -           -89  back in contact: office 3
    19:26:01          10          -          -102  lost contact: office 3
    19:26:48          10          -          -106  back in contact: office 3
    19:26:48          10  15h26m49s          -106  confirmed: fell below the target

    office  bookings  cancellations  messages
         1       200            190        40
         2         0              0        35
         3         0              0        44

    The total ended at 10, with 2 crossings confirmed.
    Sent 119 messages, against 2 to report every change: none saved, and 117 extra.
    """)
}
