# Notes

## Open questions about the spec
None.

## Rules that must always hold
1. While every office is within its allowance, old or new, the true total is on the side of the
   target that was last confirmed. At first that's below.
2. Allowance is reassigned only after its holder confirms giving it up.
3. An unreachable office is always assumed to have used everything it was allowed. Once a rise is
   confirmed without it, the worst case is a fall, so it counts as 0 until it answers. It keeps any
   allowance that it held.
4. An office says nothing while it's within its allowance, unless the coordinator asks.
5. A crossing that's announced as confirmed really happened, whatever the missing offices did.
6. A crossing that lasts is announced, once messages get through and the offices' dips during a
   check add up to no more than its margin.
7. When a rise or a fall depends on unreachable offices, it's announced as assumed as soon as no other
   office's answer is awaited, and the alert names them all.
8. An office is unreachable exactly when its latest contact line says that it's lost.
9. An office's net bookings are never below 0.
10. The total that a run ends at is the table's bookings less its cancellations.
11. A group sends one report at once if it overruns its office's allowance, and nothing if it stays
    within it.
12. Without `--group`, a run prints what it did before there was that option.
13. A run in which no fall stands as assumed for two hours has no hush, and prints what it did before
    there were any.
14. Going quiet never gives an office more allowance, and a fall is confirmed only when every office
    answers.
15. The quiet ends when the assumption does: an office that may still be hushed is then recalled
    until it answers.

## Other rules
- A total that equals the target has reached it.
- After a confirmed rise the watch turns round, and reports a fall. The rise after that is a new
  crossing.
- A crossing is confirmed only if it lasts until a check. The last lines of the output count those
  that were undone first, even if they were announced as assumed, and name one that's still
  unconfirmed.
- A check confirms a rise when every office has answered it or is unreachable, and the lowest counts
  of those that answered reach the target by themselves. On a network that loses nothing, that's
  within 50 timeouts of their reaching it, unless their dips prevent it. If they then fall short,
  that's an assumed fall. A fall is confirmed only when every office answers.
- No check begins without an office until the others' counts alone reach the target. If the rise
  isn't assumed by then, it's announced as assumed as that check begins.
- An office that comes back during a check that began without it counts as 0 in that check. The alert
  names only the offices that are still missing, which may be none.
- A check stays open until all that it asked have answered, something is granted, hushed offices'
  counts seem to have recovered, or a crossing is confirmed, even if a newer check begins. An office
  that answered it and was lost afterwards isn't named after "without".
- The offices share no clock, so a check supposes that all their dips came at the same moment. While
  the dips add up to more than the total's margin, a lasting crossing isn't confirmed.
- Nothing is guessed beyond an allowance. If an unreachable office books more than it was allowed,
  that crossing may be seen only when the office is back.
- A thousand offices are enough. More are accepted, but tens of thousands are slow.
- Outages and storms may overlap, touch, repeat and come in any order. The heading lists them as
  given.
- If the total crosses several times before a check, the delay counts from the last of them.
- "Saved so far" leaves out the orders that go out with that alert.
- The heading gives times exactly. Lengths of time in the results are rounded up: to a millisecond
  if they're under a second, to a tenth of a second if they're under a minute, and otherwise to a
  second.
- A timeout is twice `--latency`, plus a second. The wait between retries doubles, up to 32 timeouts.
  It starts at one timeout, or at four for an office that has answered a recall.
- An office is unreachable once a recall or a roll call has gone unanswered for 7 timeouts, until it
  answers. Without `--roll-call`, an outage goes unnoticed until a recall.
- Each office has its own contact line. Those that one event brings come lowest office first, and
  before its other alerts. The line before "Sent" names the offices that are missing at the end.
- "No crossing was detected." appears only when the table would be empty.
- `--roll-call TIME`, of at least 1m, calls the roll at each multiple of TIME, strictly before the
  bookings end. It skips an office that owes an answer. An office answers each copy of a call.
- A call is repeated as a recall is, until any message comes from that office. A recall takes its
  place, and is sent at once, but its 7 timeouts count from the call. Only an answer to the recall
  then ends the wait.
- Calls and their answers change no allowance or count, and nothing waits for them. They meet the
  same faults as other messages, and count in every figure for messages.
- An unreachable office that had already given up its allowance counts at its newest answer, unless
  a rise is confirmed without it.
- An assumed alert names the offices that are unreachable when it's raised. It isn't raised again if
  others become unreachable while it stands.
- Nothing is granted while a crossing is assumed. The offices that can be reached report at each
  retry, so an outage costs messages until the others reach the target by themselves, or a fall has
  stood as assumed for two hours. A fall that's withdrawn and assumed again starts a new two hours.
- The first hushes go out when the coordinator next wakes or gets a report after those two hours, and
  no answer is awaited. They go to each office that has answered its latest order.
- Each report from a hushed office gets another hush, and is repeated every 32 timeouts until one
  arrives. If 32 timeouts are an hour or more, it gets one only if it last reported within the hour.
- A hush isn't answered, so it never makes an office lost. It meets the same faults as other
  messages, and counts in every figure for messages.
- When the hushed offices' counts seem to have recovered, they're recalled, and their answers decide.
  If those still bear the fall out, it stands, and they're hushed again at once. They're also
  recalled, before anything is granted, if a late answer confirms the fall.
- The run goes on for at most an hour after the bookings end. What is due just then is left out.
- Office k is 1/k the size of office 1. Each has its own time zone, and is busiest at its noon.
- A change is one booking, one cancellation or one group. The offices' table counts seats.
- A made-up cancellation is left out of the stream when its office has no made-up booking left.
- A seed gives the same made-up bookings and cancellations whatever the groups and the network's
  options are.
- `--group OFFICE:TIME:SEATS` moves that office's net bookings in one step, even while it's cut off.
  SEATS is from 1 to 1,000,000, in plain digits, with a minus sign to cancel. TIME is from 0s until
  just before the bookings end. The heading lists the groups in the order given.
- A run whose groups would take an office below 0, at once or through later made-up cancellations,
  is refused before it prints anything. It exits with 2, and says which office would first go below
  0, and when.
- Groups happen in order of time. Those at one instant come in the order given, and before anything
  else at that instant: a made-up change, a message's arrival or a roll call. A crossing that one of
  them makes and the next undoes is counted as undone, and lasted 0s.
- An office that holds no allowance, as at 0s or just after a report, sends nothing for a group. Its
  next report has the new count.
- A message takes from a tenth of `--latency` to all of it. An outage drops it if it's sent or due
  during the outage.
- `--offices` is a 16-bit number, and `--target` and `--rate` are 32-bit. A wrong option exits with 2.
