# Reviews

## 2027-01-07, at 9907db3
I found no wrong answer and no panic, and one case that's too slow.

### What I tried
- The 16 given cases, and README.md's first example, which all match.
- 40,000 random runs with groups, outages, roll calls and up to 60% loss. The groups were often tied,
  or landed on the target or one short of it. A separate script checked the table against the trace,
  the order of the alerts, the offices that they name, and that a lasting crossing is confirmed. At
  `--rate 0` it also worked out each true total and delay, and the count of undone crossings.
- 1,500 more with storms, and groups given out of order. The made-up changes stayed as they were,
  and without the groups each trace was the same as that of the build before `--group`.
- About 30 odd or extreme values of `--group`, the longest `--duration` and `--latency`, the largest
  `--rate` and `--target`, 100% loss or duplicates, and 1,000 offices with outages and up to 99% loss.

### Bugs
1. **With 1,000 offices, a crossing that stays assumed for days takes minutes to simulate.**
   - Input: `--offices 1000 --duration 7d --latency 100ms --target 150000 --group 1:30m:100000
     --outage 1:1h..7d`
   - Right answer: the same output in seconds. NOTES.md supports a thousand offices, and README.md
     says that they "take under a second, or about two with a roll call every minute". Without the
     outage this run takes 0.6 s. With `--roll-call 1m` in its place, it sends 22 million messages
     in 7 s.
   - What it did: it took 2 min 6 s, for 11 million messages, or 30 s at the default latency. It
     needs no group: `--offices 1000 --outage 2:1h..48h --storm 27h..48h` takes 5 s.

### Known gaps, for the owner to decide
1. **A group at an office that's cut off can cross the target with no alert at all.** NOTES.md says
   that nothing is guessed beyond an allowance, and with groups that can hide a large crossing.
   `--group 3:10h:10000 --outage 3:11h..47h --group 3:12h:-10000` confirms the rise at 10:00:15. The
   total then falls to about half the target, and is below it for 11h22m, but the table has no other
   line. Only the closing count of undone crossings shows it. `--roll-call 1h` adds "lost contact",
   but no assumed fall. Should there be a stronger warning?
2. **A cancelling group that the ticket allows can get the whole run refused** (NOTES.md's open
   question). That includes a group that fits when it happens. `--group 1:24h:-2000` runs, but with
   `--storm 26h..48h` it exits with 2, since office 1 would be at -1 nearly 13 hours later. The
   message is clear, but an analyst can't tell beforehand what will be accepted.
3. **While the counts swing by more than the total's margin, a crossing can go unannounced for
   minutes.** `--rate 600000 --cancellations 50 --duration 6h --target 3000 --latency 30s` misses one
   that lasts 6m13s, and confirms another after 12m32s. The closing lines do count those it missed.

## 2027-01-07, a second review, at e8ead83
I found no wrong answer and no panic, and two more cases that are too slow. I left groups mostly
alone, and looked at made-up bookings, outages and roll calls. I didn't check README.md's proved
section again.

### What I tried
- 8,000 random runs with storms, roll calls, and up to 70% loss and 100% duplicates. Their outages
  overlapped, came and went every few timeouts, began at 0s, or cut off every office at once. A
  scratch build printed each run's made-up changes. From those, a separate script checked the count
  in each report, the count of undone crossings, and each alert's true total, delay, "saved so far"
  and named offices. Alerts were checked to the second that's printed.
- In those that lost nothing: that no office is lost without an outage, that "lost" and "back" come
  on time, that a lasting rise or fall is confirmed in about 50 timeouts, and that no assumption
  outlasts its outage by long. Given a wrong target or tighter deadlines, the script did complain.
- A total that hovers at the target, for a year or with 1,000 offices. Also a storm every day for a
  year, thousands of outages, 100 offices with 20% to 80% loss, and an outage that begins just as a
  crossing is being checked.
- About 25 odd or wrong values of the options other than `--group`.

### Bugs
Both are of speed only, and were timed on a release build.
1. **With 1,000 offices, a total that hovers at the target takes minutes to simulate.** This is like
   the first review's bug, but needs no outage, so try both on any fix.
   - Input: `--offices 1000 --cancellations 60 --rate 20000 --target 2000 --latency 100ms`
   - Right answer: the same output in seconds. README.md says that 1,000 offices "take under a
     second". With `--target 20000` this run takes 0.3 s.
   - What it did: it took 1 min 53 s, for 26 million messages, or 49 s at the default latency.
2. **A long list of outages takes minutes to simulate.** Here each office is down for an hour every
   night for a year, which is 18,250 outages.
   - Input: `--offices 50 --duration 365d --target 2000000 --roll-call 10m $(for o in $(seq 50); do
     for d in $(seq 0 364); do echo --outage $o:${d}d2h..${d}d3h; done; done)`
   - Right answer: the same output in seconds. Without the outages it takes 2.8 s, and they add only
     4% to its messages. No limit is given on outages, and README.md doesn't say that they cost time.
   - What it did: it took 1 min 45 s.

### Known gaps, for the owner to decide
1. **One small office that's cut off holds up a fall, and can cost all the savings.** With
   `--offices 30 --duration 7d --storm 27h..7d --outage 30:26h..7d`, the fall is assumed after 36.4s.
   It's confirmed only after 137h50m59s, when the total is 7 against a target of 10,000. The other
   offices report all that time, so the run sends 99,130 messages. It sends 3,134 without the outage,
   and reporting every change would take 52,923. Should they go quiet while a fall is assumed?
2. **The first review's first gap needs no group.** With just `--outage 1:1h..48h`, the rise is first
   announced 10h18m58s late, at a true total of 14,145. `--roll-call 1h` says that contact is lost,
   but the rise comes only 3 s sooner. With `--offices 1 --outage 1:1h..50h`, or with `--loss 100`,
   the total ends at twice the target and the table is just "No crossing was detected.", with no
   contact line. A closing line does say that the rise was unconfirmed.
