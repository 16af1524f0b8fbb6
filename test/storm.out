Target:   600 net bookings
Demand:   3 offices for 6h, 600 changes an hour, 15% cancellations
Network:  up to 2s a message, 5% lost, 2% repeated
Storm:    3:00:00 to 4:00:00
Outage:   office 3, 1:00:00 to 2:50:00
Seed:     1

   time  true total   delay  saved so far  alert
1:34:08         483       -           652  lost contact: office 3
1:47:06         564       -           724  assumed rise: office 3 unreachable
2:24:12         744  29m26s           946  confirmed: reached the target without office 3
2:50:51         894       -         1,151  back in contact: office 3
3:58:37         595   11.1s         1,655  confirmed: fell below the target
4:01:44         601    6.4s         1,641  confirmed: reached the target

office  bookings  cancellations  messages
     1       727            276        67
     2     1,220            462        85
     3       237             59        66

The total ended at 1,387, with 3 crossings confirmed.
Sent 218 messages, against 2,981 to report every change: 2,763 saved (92.6%).
