# Reviews

## 2027-01-07, at 9907db3
I found no wrong answer and no panic, and one case that's too slow.

### What I tried
- The 16 given cases, and README.md's first example, which all match.
- 40,000 random runs with groups, outages, roll calls and up to 60% loss. The groups were often tied,
  or landed on the target or one short of it. A separate script checked the table against the trace,
  the order of the alerts, the offices that they name, and that a lasting crossing is confirmed. At
  `--rate 0` it also worked out each true total and delay, and the count of undone crossings.
- 1,500 more with storms, and groups given out of order. The made-up changes stayed as they were,
  and without the groups each trace was the same as that of the build before `--group`.
- About 30 odd or extreme values of `--group`, the longest `--duration` and `--latency`, the largest
  `--rate` and `--target`, 100% loss or duplicates, and 1,000 offices with outages and up to 99% loss.

### Bugs
1. **With 1,000 offices, a crossing that stays assumed for days takes minutes to simulate.**
   - Input: `--offices 1000 --duration 7d --latency 100ms --target 150000 --group 1:30m:100000
     --outage 1:1h..7d`
   - Right answer: the same output in seconds. NOTES.md supports a thousand offices, and README.md
     says that they "take under a second, or about two with a roll call every minute". Without the
     outage this run takes 0.6 s. With `--roll-call 1m` in its place, it sends 22 million messages
     in 7 s.
   - What it did: it took 2 min 6 s, for 11 million messages, or 30 s at the default latency. It
     needs no group: `--offices 1000 --outage 2:1h..48h --storm 27h..48h` takes 5 s.

### Known gaps, for the owner to decide
1. **A group at an office that's cut off can cross the target with no alert at all.** NOTES.md says
   that nothing is guessed beyond an allowance, and with groups that can hide a large crossing.
   `--group 3:10h:10000 --outage 3:11h..47h --group 3:12h:-10000` confirms the rise at 10:00:15. The
   total then falls to about half the target, and is below it for 11h22m, but the table has no other
   line. Only the closing count of undone crossings shows it. `--roll-call 1h` adds "lost contact",
   but no assumed fall. Should there be a stronger warning?
2. **A cancelling group that the ticket allows can get the whole run refused** (NOTES.md's open
   question). That includes a group that fits when it happens. `--group 1:24h:-2000` runs, but with
   `--storm 26h..48h` it exits with 2, since office 1 would be at -1 nearly 13 hours later. The
   message is clear, but an analyst can't tell beforehand what will be accepted.
3. **While the counts swing by more than the total's margin, a crossing can go unannounced for
   minutes.** `--rate 600000 --cancellations 50 --duration 6h --target 3000 --latency 30s` misses one
   that lasts 6m13s, and confirms another after 12m32s. The closing lines do count those it missed.
