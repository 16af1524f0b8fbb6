// When a node repeats a message that hasn't been answered.

// How long a node waits for an answer the first time. It should be more than a round trip. If it
// isn't, messages are wasted, but no rule is broken.
pub type Timeout = Duration where it > 0s

// The wait doubles until it's this long, so that a long outage costs few messages.
pub fn longest_wait(timeout: Timeout) -> Duration { timeout * 32 }

// Times here, as everywhere in the program, count from the start of the run.
pub data Retry { due: Duration, wait: Duration }

pub fn Retry.after(now: Duration, wait: Duration) -> Retry { Retry { due: now + wait, wait } }

// The retry that follows this one, which is being sent now. A message that was to go at once
// waits one timeout next.
pub fn Retry.next(self, now: Duration, timeout: Timeout) -> Retry {
  if @wait == 0s { return Retry.after(now, timeout) }
  Retry.after(now, min(@wait * 2, longest_wait(timeout)))
}

// The same retry, but no sooner than `earliest`. Those that follow it have the longest wait.
pub fn Retry.put_off(self, earliest: Duration, timeout: Timeout) -> Retry {
  Retry { due: max(@due, earliest), wait: longest_wait(timeout) }
}

test "the wait doubles, up to a limit" {
  var retry = Retry.after(0s, 1s), times = List<Int>()
  for _ in 0..8 {
    times.push(retry.due.seconds())
    retry = retry.next(retry.due, 1s)
  }

  expect times == [1, 3, 7, 15, 31, 63, 95, 127]
}
