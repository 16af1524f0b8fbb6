Target:   600 net bookings
Demand:   3 offices for 6h, 600 changes an hour, 15% cancellations
Network:  up to 2s a message, 5% lost, 2% repeated
Storm:    3:00:00 to 4:00:00
Outage:   office 3, 1:00:00 to 2:50:00
Seed:     1

   time  true total   delay  saved so far  alert
1:34:08         483       -           652  lost contact: office 3
1:47:06         564       -           724  assumed rise: office 3 unreachable
2:50:49         894       -         1,143  back in contact: office 3
2:50:56         895  56m10s         1,137  confirmed: reached the target
3:58:32         597    5.9s         1,622  confirmed: fell below the target
4:01:49         601   11.5s         1,608  confirmed: reached the target

office  bookings  cancellations  messages
     1       727            276        88
     2     1,220            462        94
     3       237             59        71

The total ended at 1,387, with 3 crossings confirmed.
Sent 253 messages, against 2,981 to report every change: 2,728 saved (91.5%).
