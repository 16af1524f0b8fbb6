# Notes

## Open questions about the spec
None.

## Rules that must always hold
1. While every office is within its allowance, old or new, the true total is on the side of the
   target that was last confirmed. At first that's below.
2. Allowance is reassigned only after its holder confirms giving it up. A hush never gives an office
   more.
3. An unreachable office is always assumed to have used everything it was allowed. Once a rise is
   confirmed without it, the worst case is a fall, so it counts as 0 until it answers. It keeps any
   allowance that it held.
4. An office says nothing while it's within its allowance, unless the coordinator asks. A change that
   overruns the allowance, even a large group, sends one report at once.
5. A crossing that's announced as confirmed really happened, whatever the missing offices did. A fall
   is confirmed only when every office answers.
6. A crossing that lasts is announced, once messages get through and the offices' dips during a
   check add up to no more than its margin.
7. When a rise or a fall depends on unreachable offices, it's announced as assumed as soon as no
   other office's answer is awaited, and the alert names them all.
8. An office is unreachable exactly when its latest contact line says that it's lost.
9. An office's net bookings are never below 0.
10. The total that a run ends at is the table's bookings less its cancellations.
11. No office is hushed until one fall has stood as assumed for two hours. The hush ends when the
    assumption does: an office that may still be hushed is then recalled until it answers.

## Other rules
These are the ones that neither SPEC.md nor README.md gives.

### Crossings and checks
- A total that equals the target has reached it.
- A crossing is confirmed only if it lasts until a check.
- No check begins without an office until the others' counts alone reach the target. If the rise
  isn't assumed by then, it's announced as assumed as that check begins.
- An office that comes back during a check that began without it counts as 0 in that check. After
  "without", the alert names only the offices that are still missing, and none that answered the
  check and was lost afterwards.
- A check stays open until all that it asked have answered, something is granted, hushed offices'
  counts seem to have recovered, or a crossing is confirmed, even if a newer check begins.
- Nothing is granted while a crossing is assumed, so the offices in reach report at each retry. The
  alert isn't raised again if more offices become unreachable while it stands.

### Retries and roll calls
- The wait between retries doubles, up to 32 timeouts. It starts at one timeout, or at four for an
  office that has answered a recall.
- `--roll-call TIME`, of at least 1m, calls the roll at each multiple of TIME, strictly before the
  bookings end. Nothing waits for the answers.
- A call is repeated as a recall is, until any message comes from that office. A recall takes its
  place, and is sent at once, but its 7 timeouts count from the call. Only an answer to the recall
  then ends the wait.

### Hushes
- The first hushes go out when the coordinator next wakes or gets a report after the two hours, and
  no answer is awaited. A fall that's withdrawn and assumed again starts a new two hours.
- Each report from a hushed office gets another hush, and is repeated every 32 timeouts until one
  arrives. If 32 timeouts are an hour or more, it gets one only if it last reported within the hour.
- A hush isn't answered, so it never makes an office lost.
- When the hushed offices' counts seem to have recovered, they're recalled, and their answers decide.
  If those still bear the fall out, it stands, and they're hushed again at once. They're also
  recalled, before anything is granted, if a late answer confirms the fall.

### Bookings and groups
- Office k is 1/k the size of office 1. Each has its own time zone, and is busiest at its noon.
- A made-up change is one booking or one cancellation. A cancellation is left out when its office has
  no made-up booking left.
- A seed gives the same made-up changes whatever the network's options are.
- In `--group OFFICE:TIME:SEATS`, SEATS is from 1 to 1,000,000, in plain digits, with a minus sign to
  cancel. TIME is from 0s until just before the bookings end.
- Groups happen in order of time. Those at one instant come in the order given, and before anything
  else at that instant: a made-up change, a message's arrival or a roll call. A crossing that one of
  them makes and the next undoes is counted as undone, and lasted 0s.
- An office that holds no allowance, as at 0s or just after a report, sends nothing for a group. Its
  next report has the new count.

### The network and the run
- A message takes from a tenth of `--latency` to all of it. An outage drops it if it's sent or due
  during the outage. Every kind of message meets the same faults.
- Outages and storms may overlap, touch, repeat and come in any order.
- The run goes on for at most an hour after the bookings end. What is due just then is left out.
- `--offices` is a 16-bit number, though only a thousand offices have to be quick. `--target` and
  `--rate` are 32-bit. A wrong option exits with 2.
- A run whose groups would take an office below 0 is refused before it prints anything. It exits with
  2, and says which office would first go below 0, and when.

### The output
- The heading lists storms, outages and groups in the order given, and gives times exactly. Lengths
  of time in the results are rounded up: to a millisecond if they're under a second, to a tenth of a
  second if they're under a minute, and otherwise to a second.
- If the total crosses several times before a check, the delay counts from the last of them.
- "Saved so far" leaves out the messages that go out with that alert.
- Each office has its own contact line. Those that one event brings come lowest office first, and
  before its other alerts.
- "No crossing was detected." appears only when the table of alerts would be empty.
- The last lines count the crossings that were undone without being confirmed, even if they were
  announced as assumed, and name one that's still unconfirmed. The line before "Sent" names the
  offices that are missing at the end.
