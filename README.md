# quietwatch

Regional offices detect when worldwide net bookings cross a target, without reporting every change.
A coordinator divides the distance to the target into allowances, and an office stays silent until
its own runs out. This command simulates them, on made-up bookings and a faulty network, and prints
each detected crossing, its delay and the messages saved.

## Running it
Build it with `stet release -o out/quietwatch`. It needs no options. This run adds a storm of
cancellations, and cuts office 3 off for nearly two hours:

```
$ out/quietwatch --offices 3 --target 600 --duration 6h --storm 3h..4h --outage 3:1h..170m
Target:   600 net bookings
Demand:   3 offices for 6h, 600 changes an hour, 15% cancellations
Network:  up to 2s a message, 5% lost, 2% repeated
Storm:    3:00:00 to 4:00:00
Outage:   office 3, 1:00:00 to 2:50:00
Seed:     1

   time  true total   delay  saved so far  alert
1:34:08         483       -           652  lost contact: office 3
1:47:06         564       -           724  assumed rise: office 3 unreachable
2:24:12         744  29m26s           946  confirmed: reached the target without office 3
2:50:51         894       -         1,151  back in contact: office 3
3:58:37         595   11.1s         1,655  confirmed: fell below the target
4:01:44         601    6.4s         1,641  confirmed: reached the target

office  bookings  cancellations  messages
     1       727            276        67
     2     1,220            462        85
     3       237             59        66

The total ended at 1,387, with 3 crossings confirmed.
Sent 218 messages, against 2,981 to report every change: 2,763 saved (92.6%).
```

- A **confirmed** crossing really happened. A rise is confirmed **without** unreachable offices if
  the others reach the target by themselves. The missing then count as 0 until they answer.
- An **assumed** crossing depends on an office that's unreachable, and counts as having used any
  allowance that it holds. It stands until it's confirmed or **withdrawn**.
- Contact is **lost** when an office leaves a recall or a roll call unanswered for 7 timeouts, and
  is **back** when it answers. Recalls are rare far from the target, so to hear of an outage sooner,
  add `--roll-call 1h`. Each roll call costs two messages an office.
- The **delay** counts from the true crossing, and is `-` if the alert doesn't match one.
- Messages are **saved** against reporting each change once, over a perfect network. All of the
  watch's messages count, in both directions, including retries and those that were lost.

Nothing is guessed beyond the allowance of an office that's cut off, so even ordinary bookings can
make an alert hours late: with `--outage 1:1h..48h`, the rise is announced over ten hours late. A
roll call reports the outage sooner, but not the crossing. Counts that swing by more than the
total's margin may also delay a crossing, or hide it.

To see how the watch takes a jump, add `--group OFFICE:TIME:SEATS`, as often as you like. This books
400 seats at office 3 in one step at 20:00:00, and cancels 400 at 30:00:00:

```
$ out/quietwatch --group 3:20h:400 --group 3:30h:-400
```

A group is one change, and the offices' table counts its seats. The made-up bookings and
cancellations stay as they were. No office may go below 0, so a run is refused if a group cancels
more than its office has, or leaves too few for the made-up cancellations that follow.

`--help` lists the options. `--trace` prints every message, which is best on a small run:

```
$ out/quietwatch --offices 2 --target 12 --duration 5m --trace
```

The watch saves most when the target is far off, and can cost more than it saves while the total
hovers at it, or with very many offices. Ten million changes take about two seconds to simulate, or
twice that if a group cancels, since the run is first searched for a count below 0. Ten million
messages take about five more. Beyond a few thousand offices each costs more, since every grant is
shared out by all their paces. These were timed on a release build:

| Run | Messages | Time |
|-|-:|-:|
| 1,000 offices | 52,000 | 0.1 s |
| 4,000 offices | 215,000 | 0.3 s |
| 65,535 offices | 3.5 million | 12 s |
| 1,000 offices, with a roll call every minute | 6 million | 2 s |
| 1,000 offices, with a rise that's assumed for five days, at 100ms latency | 11 million | 6 s |
| 1,000 offices, with a total that hovers at the target, at 100ms latency | 26 million | 13 s |
| 50 offices for a year, with a roll call every 10m and 18,250 outages | 6 million | 3.5 s |

## How it works
1. Three quarters of the distance is shared out by each office's recent pace, net of cancellations.
   The rest is a reserve.
2. An office whose allowance runs out gives it up and reports its count. It gets more from the reserve.
3. When the reserve is low, the coordinator recalls every allowance and divides what's left. An
   office that doesn't answer keeps its allowance, and counts as having used it.
4. When the counts reach the target, it asks everyone for their lowest count since they last answered.
   If those reach the target too, the crossing is confirmed. No count is below 0, so an unreachable
   office isn't waited for if the others are enough.
5. Then the same rules watch for a fall, with floors in place of ceilings. A fall is confirmed only
   when every office answers.
6. So once one fall has stood as assumed for two hours, the offices in reach are **hushed**, which the
   trace shows as "stay quiet for 1h". Each then reports about once an hour. If their counts recover
   and stay so, the fall is still withdrawn: with no loss, within an hour and 50 timeouts. A recall
   ends the quiet, and is repeated until it's answered.

A timeout is twice `--latency`, plus a second.

The nodes' rules are in src/office.stet, src/coordinator.stet and src/check.stet, and their orders
and reports in src/protocol.stet. src/cluster.stet joins them, and src/simulation.stet drives that.
The coordinator keeps running totals in src/digest.stet, so that a report doesn't cost a look at
every office.

## What's proved, and what's tested
These are proved for any number of offices and any bookings, however messages are lost, repeated,
delayed or reordered. They assume that nodes keep their memory, that messages aren't corrupted, and
that no office cancels more than it has booked. That last one is checked on every change.
- While every office is within an allowance, old or new, the true total is on the side of the target
  that was last confirmed, which at first is below. No crossing stands as assumed at such a time.
- The coordinator counts any allowance that an office holds as fully used, until that office confirms
  giving it up. An office that a rise was confirmed without counts as 0 instead, until it answers.
  Each grant leaves room for every office, reachable or not.
- An office that holds an allowance sends nothing but its answers to roll calls. It gives one up only
  when it runs out, or a newer order replaces it. A change of any size, such as a group, sends one
  report at once if it overruns the allowance, and otherwise nothing.
- When a crossing is confirmed, the true total was on that side of the target when its check began,
  whatever the missing offices did. A fall is confirmed only by a check that every office answered.
- The coordinator's estimate of the total counts each office as having used its allowance, or as 0
  after a rise without it. An office that holds nothing counts at its newest answer, even if an older
  one arrives later.
- Whenever the coordinator is woken or gets a report, and no office still has time to answer a
  recall, a rise or a fall stands as assumed exactly if that estimate has crossed. An assumption
  begins or ends only with an alert.
- Whenever the coordinator is woken, or hears from an office that's lost, each office's latest
  contact line says that it's lost exactly if it has left a recall or a roll call unanswered for 7
  timeouts. The coordinator asks to be woken in time to say so. The contact lines of one event come
  lowest office first.
- An assumed alert names every office that's lost, and no other.
- A roll call goes to each office that owes no answer, and each copy that arrives gets one answer.
  Any message answers it, until a recall takes its place and its deadline. Calls and their answers
  change no allowance or count themselves.
- While the true total isn't on the side that was last confirmed, some office has a report scheduled.
- A recall stays scheduled until it's answered. Once every office has answered, a check begins if
  their counts have crossed, and otherwise each is granted an allowance, which may be empty. But if
  that or a confirmed fall ends the quiet, a recall comes first.
- If some offices are unreachable and there's nothing left to recall, a check for a rise begins when
  the estimate has crossed and the others reach the target by themselves.
- A check whose answers prove a crossing confirms it, once no office still has time to answer a
  recall.
- No office is hushed until one fall has stood as assumed for two hours. From then on, whenever the
  coordinator is woken and no office still has time to answer a recall, it hushes each that has
  answered and isn't hushed yet. A hush changes no allowance, and puts off the office's next report
  for at least an hour, unless a newer order reaches it.
- An office stays hushed only while a fall stands as assumed, or while the recall that will end its
  hush is being repeated.
- A node that's woken sends each report, order or roll call that's due, and an office answers each
  new recall that reaches it. A report gives the office's true count.
- The total is the offices' table's bookings less its cancellations. Each change that's recorded
  counts once, and all its seats go in its office's row. That every change is recorded, and that
  those numbers are the ones printed, is only tested.

The proofs stop at the nodes, the cluster that joins them and that table's sums. They say what a node
does when it's woken or gets a message, and not that it is woken, or that the steps ever add up to an
alert. So no alert doesn't mean no crossing. An office that's cut off can overrun its allowance
unseen, as with a large group, and a crossing that's undone before it's back may get no alert at all.

These are only tested, by examples and by random runs:
- A crossing that lasts is announced once messages get through and the counts hold still, and the
  nodes then fall silent. While counts swing by more than the total's margin, it may not be: see
  NOTES.md.
- On a network that loses nothing, a rise is confirmed within 50 timeouts once the offices that
  aren't cut off have the target between them, each at its lowest.
- During a long assumed fall, an office in reach reports about once an hour at most, apart from
  answering and repeating what was lost. If the counts recover, the fall is withdrawn within an hour
  and 50 timeouts, with no loss.
- A report or a recall is repeated on time, and an office's answer to a check doesn't overstate how
  far its count swung.
- A check stays open while newer ones begin, so that a very lossy network still confirms a rise.
- The simulation wakes the nodes and calls the roll on time, passes on every alert in order, and
  applies every outage. src/referee.tests checks that, and when calls are repeated, from each run's
  messages.
- The delays, the undone crossings and the messages saved. src/audit.tests works them out again from
  each run's bookings and messages, and src/summary.tests reads them back from what's printed.
- Groups happen in order, even at an office that's cut off, and leave the made-up changes as they
  were. A run with valid options is refused exactly if they'd take an office below 0.
- Busy offices get more allowance, and messages are saved.
- A message costs about as much to simulate with a thousand offices, or thousands of outages or
  storms, as in a small run. The scripts in test/ time that.
- The made-up bookings and faults, the wording of the output, and that the options take effect.

Overflow and indexes are checked at run time where the compiler can't rule them out, and so are the
few assumptions that the code states with `panic`. That the program never panics isn't proved.
