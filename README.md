# quietwatch

An airline's analysts want to know when worldwide net bookings cross a target, without every office
reporting every change. Net bookings are bookings less cancellations. A coordinator divides the
distance to the target into allowances, and each office stays silent until it has used up its own.

This command simulates those offices, on made-up bookings and a faulty network. It prints each
crossing that they detect, how late they detect it, and how many messages they save.

## Running it
Build it with `stet release -o out/quietwatch`. It needs no options, and `--help` lists them all.
This run adds a storm, which is a spell of heavy cancellations, and an outage that cuts office 3 off
for nearly two hours:

```
$ out/quietwatch --offices 3 --target 600 --duration 6h --storm 3h..4h --outage 3:1h..170m
Target:   600 net bookings
Demand:   3 offices for 6h, 600 changes an hour, 15% cancellations
Network:  up to 2s a message, 5% lost, 2% repeated
Storm:    3:00:00 to 4:00:00
Outage:   office 3, 1:00:00 to 2:50:00
Seed:     1

   time  true total   delay  saved so far  alert
1:34:08         483       -           652  lost contact: office 3
1:47:06         564       -           724  assumed rise: office 3 unreachable
2:24:12         744  29m26s           946  confirmed: reached the target without office 3
2:50:51         894       -         1,151  back in contact: office 3
3:58:37         595   11.1s         1,655  confirmed: fell below the target
4:01:44         601    6.4s         1,641  confirmed: reached the target

office  bookings  cancellations  messages
     1       727            276        67
     2     1,220            462        85
     3       237             59        66

The total ended at 1,387, with 3 crossings confirmed.
Sent 218 messages, against 2,981 to report every change: 2,763 saved (92.6%).
```

The watch loses contact with office 3, and at first can only assume that the total has risen to the
target. It confirms that once the other two have enough between them. The storm then takes the total
back below the target, and it rises again afterwards.

The **delay** counts from the true crossing, and is `-` if the alert doesn't match one. Messages are
**saved** against reporting each change once, over a perfect network. All of the watch's messages
count, in both directions, including those that were repeated or lost.

To see every message, add `--trace`, which is best on a small run:

```
$ out/quietwatch --offices 2 --target 12 --duration 5m --trace
```

To see how the watch takes a jump, add a **group**, which books or cancels many seats in one step.
This books 400 seats at office 3 at 20:00:00, and cancels 400 at 30:00:00:

```
$ out/quietwatch --group 3:20h:400 --group 3:30h:-400
```

You can add as many groups as you like. Each is one change, and the offices' table counts its seats.
The made-up bookings and cancellations stay as they were. No office may go below 0, so a run is
refused if a group cancels more than its office has, or leaves too few for the made-up cancellations
that follow.

## How it works
An office's **count** is its net bookings, and a **report** is a message that gives its count. A
**timeout** is how long a message waits for its answer before it's first repeated. It is twice
`--latency`, plus a second.

1. The coordinator **grants** three quarters of the distance as allowances, by each office's recent
   pace, net of cancellations. It keeps the rest in reserve. An office whose allowance runs out gives
   it up and reports, and is granted more from the reserve.
2. When the reserve is low, the coordinator sends a **recall**, which asks each office to give up
   its allowance and report. A recall is repeated until it's answered. The coordinator then divides
   the distance that's left.
3. Recalls are rare far from the target, so an outage can go unnoticed for hours. To hear of it
   sooner, add `--roll-call 1h`. A **roll call** only asks whether each office is there, and costs
   two messages an office.
4. An office that leaves a recall or a roll call unanswered for 7 timeouts is **unreachable**. A
   contact line in the output says that it's **lost**, and another that it's **back** when it
   answers.
5. The coordinator's **estimate** of the total counts each office as having used any allowance that
   it still holds. If the estimate has crossed, and that depends on an unreachable office, the
   crossing is **assumed**. It stands until it's confirmed, or until newer counts have it
   **withdrawn**.
6. Counts from different moments can add up to a total that never was. So when they reach the
   target, the coordinator makes a **check**: it asks each office for its lowest count since it last
   answered. If those reach the target too, the rise is **confirmed**. No count is below 0, so a
   rise is confirmed **without** the unreachable offices if the others are enough. The missing then
   count as 0 until they answer, so if the others fall short, that's an assumed fall.
7. After a rise, the same rules watch for a fall, with allowances that limit cancellations. A fall
   is confirmed only when every office answers. The rise after that is a new crossing.
8. Offices with no allowance keep reporting, so a fall that stays assumed is costly. Once one has
   stood for two hours, the coordinator sends the offices in reach a **hush**, which the trace shows
   as "stay quiet for 1h". Each then reports about once an hour, until a recall ends the hush.

## Limits
- Nothing is guessed beyond the allowance of an office that's cut off, so even ordinary bookings can
  make an alert hours late. With `--outage 1:1h..48h`, the rise is announced over ten hours late. A
  roll call reports the outage sooner, but not the crossing. A crossing that's undone before the
  office is back may get no alert at all.
- The offices share no clock, so a check supposes that all their dips came at the same moment. While
  the dips add up to more than the total's margin over the target, a crossing isn't confirmed, even
  if it lasts.
- The watch saves most when the target is far off. It can cost more messages than it saves while the
  total hovers at the target, or with very many offices.
- With a latency from about 30 s to a minute, hushes can cost more messages than they save. An
  office's reports are then half an hour or more apart anyway, and each is answered by another hush.

## What's proved
The proofs hold for any number of offices and any bookings, however messages are lost, repeated,
delayed or reordered. They assume that the offices and the coordinator keep their memory, that
messages aren't corrupted, and that no office cancels more than it has booked. That last assumption
is checked on every change. An office or the coordinator is **woken** when a timer of its own runs
out, as for a message that's due to be repeated.

### The brief's three rules
1. **While every office is within its allowance, the true total is below the target.** After a
   confirmed rise it's at or above the target instead, until a fall is confirmed. No crossing stands
   as assumed at such a time.
2. **Allowance is reassigned only after its holder confirms giving it up.** Each grant leaves room
   for every office, reachable or not, to use all that it may be holding.
3. **An unreachable office is always assumed to have used everything it was allowed.** Once a rise
   is confirmed without it, the worst case is a fall, so it counts as 0 until it answers. An office
   that holds nothing counts at its newest answer, even if an older one arrives later.

### An alert means what it says
The coordinator acts whenever it's woken, gets a report, or hears from an office that's lost.
- When a crossing is confirmed, the true total was on that side of the target when its check began,
  whatever the missing offices did. A fall is confirmed only by a check that every office answered.
- Whenever the coordinator acts, and no office still has time to answer a recall, a crossing stands
  as assumed exactly if the estimate has crossed. An assumption begins or ends only with an alert,
  and the alert that begins it names every office that's unreachable, and no other.
- Whenever the coordinator acts, the offices that it has announced as lost are exactly those that
  are unreachable. It asks to be woken in time to announce each one.

### Offices speak only when they should
- An office that holds an allowance sends nothing but its answers to roll calls. It gives the
  allowance up only when that runs out, or a newer grant or recall arrives. A change of any size
  sends one report at once if it overruns the allowance, and otherwise nothing. A report gives the
  office's true count.
- A roll call goes to each office that owes no answer, and each copy that arrives gets one answer.
  Calls and their answers change no allowance or count themselves.
- No office is hushed until one fall has stood as assumed for two hours. A hush changes no allowance,
  and puts off the next report for at least an hour, unless a newer grant or recall arrives. It
  lasts only while a fall stands as assumed, or while the recall that ends it is being repeated.

### The watch takes its next step
- While the true total isn't on the side that was last confirmed, some office has a report scheduled.
  A recall stays scheduled until it's answered, and an office answers each new one that reaches it.
  An office or a coordinator that's woken sends whatever is due.
- Once every office has answered a recall, a check begins if their counts have crossed, and otherwise
  each is granted an allowance, which may be empty. But if that grant or a confirmed fall would end a
  hush, a recall comes first.
- When the coordinator acts, and no office still has time to answer a recall, a check whose answers
  show a crossing confirms it. If there's nothing left to recall, and the estimate has crossed, a
  rise is checked without the unreachable offices once the others reach the target.
- If it's woken at such a time, two hours or more into an assumed fall, it hushes each office that
  has answered.

### The totals add up
The true total is the bookings in the offices' table less its cancellations. Each change that's
recorded counts once, and all its seats go in its office's row.

## What's only tested
The proofs say what an office or the coordinator does when it's woken or gets a message. They don't
say that it is woken, or that its steps ever add up to an alert. So no alert doesn't mean no
crossing. The following are tested, by examples and by random runs.

**Alerts come in time.** A crossing that lasts is announced once messages get through and the counts
hold still, and the offices then fall silent. On a network that loses nothing, a rise is confirmed
within 50 timeouts once the offices in reach have the target between them, each at its lowest. On
such a network, if the counts of hushed offices recover and stay so, the fall is withdrawn within an
hour and 50 timeouts. A very lossy network still confirms a rise. An office's answer to a check
doesn't overstate how far its count swung.

**Messages are saved.** Busy offices get more allowance. During a long assumed fall, an office in
reach reports about once an hour at most, apart from answering and repeating what was lost.

**The simulation plays the run that you asked for.** The options take effect, and so does every
outage. Wakes, roll calls and repeated messages come on time, and every alert is passed on in order.
Groups happen in order, even at an office that's cut off, and leave the made-up changes as they were.
A run with valid options is refused exactly if its groups would take an office below 0. The made-up
bookings and faults are only tested too.

**The printed numbers are right.** Every change is recorded. The delays, the messages saved and the
crossings that were undone are worked out again from each run's bookings and messages, and read back
from what's printed. The wording is compared with the owner's examples.

Overflow and indexes are checked at run time where the compiler can't rule them out, and so are the
few assumptions that the code states with `panic`. That the program never panics isn't proved.

## Speed
Ten million changes take about two seconds to simulate, or twice that if a group cancels, since the
run is first searched for a count below 0. Ten million messages take about five more. The scripts in
test/ check that a message costs about as much with a thousand offices, or thousands of outages or
storms, as in a small run. Beyond a few thousand offices each costs more, since every grant is shared
out by all their paces. These were timed on a release build:

| Run | Messages | Time |
|-|-:|-:|
| 1,000 offices | 52,000 | 0.1 s |
| 4,000 offices | 215,000 | 0.3 s |
| 65,535 offices | 3.5 million | 12 s |
| 1,000 offices, with a roll call every minute | 6 million | 2 s |
| 1,000 offices, with a rise that's assumed for five days, at 100ms latency | 11 million | 6 s |
| 1,000 offices, with a total that hovers at the target, at 100ms latency | 26 million | 13 s |
| 50 offices for a year, with a roll call every 10m and 18,250 outages | 6 million | 3.5 s |

## Where things are
| To read about | Open, in src/ |
|-|-|
| The messages | protocol.stet |
| An office's rules | office.stet |
| The coordinator's rules | coordinator.stet, and then check.stet |
| The terms in the coordinator's claims | coordinator/vocabulary.stet |
| What the coordinator knows of each office, and its running totals | account.stet and ledger.stet |
| The offices and the coordinator together, with the brief's rules | cluster.stet |
| How a run is played | simulation.stet and timeline.stet |
| The independent checks on a run | referee.tests and audit.tests |
| The owner's examples | examples/ and refusals.tests |

NOTES.md has the rules that must always hold, and the finer ones that this page leaves out. Before
you commit, run `stet prove --thorough` and `stet test --thorough --scripts`.
