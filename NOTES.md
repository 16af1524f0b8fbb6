# Notes

## Open questions about the spec
- **What happens after a crossing?** The spec doesn't say, but it asks for each crossing, and
  cancellations can undo one. So the watch turns round: offices get allowances for net
  cancellations, and a fall below the target is reported too. The rise after that is a new crossing.
- **Is it a crossing if it depends on an unreachable office?** Counting that office at its full
  allowance can reach the target when the true total hasn't. The analysts are told at once, but the
  alert says "assumed". It's confirmed or withdrawn later.
- **What if an unreachable office books more than it was allowed?** An allowance limits silence, not
  sales, so it can. The coordinator assumes just the allowance, as the spec says, and so that
  crossing may be seen only when the office is back. With `--outage 1:1h..47h`, the first alert is
  over ten hours late. The alternative is to guess from the office's pace, and risk more false
  alerts.
- **May the offices share a clock?** They don't, so a check has to suppose that every office's dip
  came at the same moment. While the dips add up to more than the total's margin over the target, a
  lasting crossing gets no alert, even on a perfect network. It shows when offices are very busy:
  `--offices 100 --rate 400000 --cancellations 60 --target 110 --latency 10s --loss 0 --duplicates 0`
  is 42 minutes late. With a shared clock a check could be exact, but a confirmation would then be
  only as good as the clocks. Another way is a third kind of alert, "probable".
- **How many offices should it handle?** The spec says "several". The run time grows with the square
  of their number, and at the default target 1,000 offices send more messages than they save.

## Rules that must always hold
1. While every office is within its allowance, the true total is below the target. After a confirmed
   rise it's the other way round: the total is still at or above the target.
2. Allowance is reassigned only after its holder confirms giving it up.
3. An unreachable office is always assumed to have used everything it was allowed.
4. An office says nothing while it's within its allowance, unless the coordinator asks.
5. A crossing that's announced as confirmed really happened.
6. A crossing that lasts is announced, once messages get through and the offices' dips during a
   check add up to no more than its margin.
7. When a rise or a fall depends on unreachable offices, it's announced as assumed as soon as no other
   office's answer is awaited, and the alert names them all.

## Other rules
- A total that equals the target has reached it.
- A crossing is confirmed only if it lasts until a check, and every office answers that check. The
  last lines of the output count those that were undone first, even if they were announced as
  assumed, and name one that's still unconfirmed.
- If the total crosses several times before a check, the delay counts from the last of them.
- "Saved so far" leaves out the orders that go out with that alert.
- The heading gives times exactly. Lengths of time in the results are rounded up: to a millisecond
  if they're under a second, to a tenth of a second if they're under a minute, and otherwise to a
  second.
- A timeout is twice `--latency`, plus a second. The wait between retries doubles, up to 32 timeouts.
  It starts at one timeout, or at four for an office that has answered a recall.
- An office is unreachable when a recall has gone unanswered for three tries, which is 7 timeouts.
  There are no heartbeats, so an outage goes unnoticed until then.
- An unreachable office that had already given up its allowance counts at its newest answer.
- An assumed alert names the offices that are unreachable when it's raised. It isn't raised again if
  others become unreachable while it stands.
- Nothing is granted while a crossing is assumed. The offices that can be reached report at each
  retry, so a long outage at the target costs messages.
- The run goes on for at most an hour after the bookings end. What is due just then is left out.
- Office k is 1/k the size of office 1. Each has its own time zone, and is busiest at its noon.
- A change is one booking or one cancellation. An office only cancels bookings that it made, so a
  cancellation is left out of the stream when it has none.
- A seed gives the same bookings whatever the network's options are.
- A message takes from a tenth of `--latency` to all of it. An outage drops it if it's sent or due
  during the outage.
- `--offices` is a 16-bit number, and `--target` and `--rate` are 32-bit. A wrong option exits with 2.
