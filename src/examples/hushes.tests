// The owner's examples of falls that stay assumed for hours.
import server/scenarios
import ../command { expect_output }

with scenarios

test "a fall that's assumed for less than two hours makes nobody quiet" {
  arguments = "--storm 27h..48h --outage 8:26h..31h"
  expect_output(arguments, """
    Target:   10,000 net bookings
    Demand:   8 offices for 48h, 600 changes an hour, 15% cancellations
    Network:  up to 2s a message, 5% lost, 2% repeated
    Storm:    27:00:00 to 48:00:00
    Outage:   office 8, 26:00:00 to 31:00:00
    Seed:     1

        time  true total    delay  saved so far  alert
    23:23:08      10,003    27.2s        13,995  confirmed: reached the target
    28:41:59      10,562        -        16,696  lost contact: office 8
    29:49:24      10,053        -        17,217  assumed fall: office 8 unreachable
    31:02:41       9,503        -        17,765  back in contact: office 8
    31:03:06       9,500  1h6m36s        17,727  confirmed: fell below the target

    office  bookings  cancellations  messages
         1     5,603          5,087       113
         2     2,987          2,294       129
         3     1,832          1,640       123
         4     1,533          1,233       103
         5     1,205            916       132
         6       899            899        97
         7       879            708       109
         8       711            628       131

    The total ended at 2,244, with 2 crossings confirmed.
    Sent 937 messages, against 29,054 to report every change: 28,117 saved (96.7%).
    """)
}
