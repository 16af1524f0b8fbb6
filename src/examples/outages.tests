// The owner's examples of offices that are cut off.
import server/scenarios
import ../command { expect_output }

with scenarios

test "an office is lost before a rise is assumed, and back before it's confirmed" {
  arguments = "--offices 3 --duration 4h --target 600 --latency 1ms --loss 0 --duplicates 0"
    + " --outage 2:1h..3h"
  expect_output(arguments, """
    Target:   600 net bookings
    Demand:   3 offices for 4h, 600 changes an hour, 15% cancellations
    Network:  up to 1ms a message, 0% lost, 0% repeated
    Outage:   office 2, 1:00:00 to 3:00:00
    Seed:     1

       time  true total    delay  saved so far  alert
    2:37:26         823        -           999  lost contact: office 2
    2:47:18         872   52m32s         1,011  assumed rise: office 2 unreachable
    3:00:17         935        -         1,012  back in contact: office 2
    3:00:17         935  1h5m31s         1,006  confirmed: reached the target

    office  bookings  cancellations  messages
         1       422             61        56
         2       919            185       240
         3       215             35        46

    The total ended at 1,275, with 1 crossing confirmed.
    Sent 342 messages, against 1,837 to report every change: 1,495 saved (81.3%).
    """)
}

test "a fall is confirmed only when the missing office is back" {
  arguments = "--offices 3 --duration 6h --storm 3h..5h --target 600 --latency 1ms --loss 0"
    + " --duplicates 0 --outage 3:150m..5h"
  expect_output(arguments, """
    Target:   600 net bookings
    Demand:   3 offices for 6h, 600 changes an hour, 15% cancellations
    Network:  up to 1ms a message, 0% lost, 0% repeated
    Storm:    3:00:00 to 5:00:00
    Outage:   office 3, 2:30:00 to 5:00:00
    Seed:     1

       time  true total    delay  saved so far  alert
    1:54:46         600      4ms           768  confirmed: reached the target
    3:45:11         685        -         1,624  lost contact: office 3
    3:53:31         629        -         1,652  assumed fall: office 3 unreachable
    3:53:59         631        -         1,650  assumed fall withdrawn
    3:54:16         629        -         1,640  assumed fall: office 3 unreachable
    3:54:20         629        -         1,640  assumed fall withdrawn
    3:54:20         629        -         1,632  assumed fall: office 3 unreachable
    5:00:24         283        -         1,771  back in contact: office 3
    5:00:24         283  1h1m58s         1,759  confirmed: fell below the target
    5:44:39         600      4ms         2,128  confirmed: reached the target

    office  bookings  cancellations  messages
         1       555            348       210
         2     1,016            666       216
         3       221             75       185

    The total ended at 703, with 3 crossings confirmed.
    Sent 611 messages, against 2,881 to report every change: 2,270 saved (78.7%).
    """)
}

test "an office that never comes back is named in the table, and at the end" {
  arguments = "--target 15000 --loss 0 --outage 1:1h..100h"
  expect_output(arguments, """
    Target:   15,000 net bookings
    Demand:   8 offices for 48h, 600 changes an hour, 15% cancellations
    Network:  up to 2s a message, 0% lost, 2% repeated
    Outage:   office 1, 1:00:00 to 100:00:00
    Seed:     1

        time  true total  delay  saved so far  alert
    40:10:10      17,219      -        24,165  lost contact: office 1

    office  bookings  cancellations  messages
         1     9,108          1,582     1,082
         2     4,447            834         7
         3     2,947            525        14
         4     2,336            430         9
         5     1,790            331         9
         6     1,554            281         5
         7     1,346            241         5
         8     1,126            213        11

    The total ended at 20,217, with 0 crossings confirmed.
    That leaves out 2 crossings undone without being confirmed (the longest lasted 15.4s).
    The rise at 35:26:17 was still unconfirmed when the run ended.
    Still unreachable when the run ended: office 1.
    Sent 1,142 messages, against 29,091 to report every change: 27,949 saved (96.0%).
    """)
}

test "ordinary bookings at an office that's cut off can make a rise ten hours late" {
  arguments = "--outage 1:1h..48h"
  expect_output(arguments, """
    Target:   10,000 net bookings
    Demand:   8 offices for 48h, 600 changes an hour, 15% cancellations
    Network:  up to 2s a message, 5% lost, 2% repeated
    Outage:   office 1, 1:00:00 to 48:00:00
    Seed:     1

        time  true total      delay  saved so far  alert
    27:28:30      11,378          -        15,980  lost contact: office 1
    33:41:38      14,145  10h18m58s        19,469  assumed rise: office 1 unreachable
    38:00:11      16,227  14h37m30s        21,548  confirmed: reached the target without office 1
    48:02:33      20,217          -        26,750  back in contact: office 1

    office  bookings  cancellations  messages
         1     9,108          1,582     1,372
         2     4,447            834       142
         3     2,947            525       143
         4     2,336            430       157
         5     1,790            331       123
         6     1,554            281       140
         7     1,346            241       144
         8     1,126            213       121

    The total ended at 20,217, with 1 crossing confirmed.
    Sent 2,342 messages, against 29,091 to report every change: 26,749 saved (91.9%).
    """)
}

test "outages may overlap, touch, repeat and come in any order" {
  arguments = "--offices 3 --duration 6h --target 1500 --loss 0 --roll-call 10m"
    + " --outage 2:4h..5h --outage 2:1h..3h --outage 3:2h..150m --outage 2:90m..2h"
    + " --outage 3:150m..200m --outage 2:4h..5h"
  expect_output(arguments, """
    Target:   1,500 net bookings
    Demand:   3 offices for 6h, 600 changes an hour, 15% cancellations
    Network:  up to 2s a message, 0% lost, 2% repeated
    Calls:    every 10m
    Outage:   office 2, 4:00:00 to 5:00:00
    Outage:   office 2, 1:00:00 to 3:00:00
    Outage:   office 3, 2:00:00 to 2:30:00
    Outage:   office 2, 1:30:00 to 2:00:00
    Outage:   office 3, 2:30:00 to 3:20:00
    Outage:   office 2, 4:00:00 to 5:00:00
    Seed:     1

       time  true total   delay  saved so far  alert
    1:00:35         321       -           391  lost contact: office 2
    2:00:35         638       -           786  lost contact: office 3
    3:01:19         941       -         1,176  back in contact: office 2
    3:22:36       1,048       -         1,335  back in contact: office 3
    4:00:35       1,279       -         1,609  lost contact: office 2
    4:48:03       1,569  10m46s         1,947  assumed rise: office 2 unreachable
    4:48:23       1,569       -         1,949  assumed rise withdrawn
    4:48:45       1,574  11m28s         1,944  assumed rise: office 2 unreachable
    5:01:19       1,667       -         2,043  back in contact: office 2
    5:01:22       1,669   24m4s         2,039  confirmed: reached the target

    office  bookings  cancellations  messages
         1       865            138       124
         2     1,408            274       170
         3       254             42       115

    The total ended at 2,073, with 1 crossing confirmed.
    That leaves out 1 crossing undone without being confirmed (the longest lasted 1.6s).
    Sent 409 messages, against 2,981 to report every change: 2,572 saved (86.2%).
    """)
}
