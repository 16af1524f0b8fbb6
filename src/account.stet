// What the coordinator knows about one office.
import ./protocol { Allowance, Hush, Message, OfficeId, Order, Report, Side, Span, hush_time }
import ./retry { Retry, Timeout, longest_wait }
import ./shares { Pace }

// An office is unreachable once a recall or a roll call has gone unanswered for this many timeouts,
// which is three tries.
const patience = 7

pub type Standing =
  | granted(Allowance)                           // It may hold this allowance.
  | recalled(held: Allowance?, since: Duration)  // It may still hold this, until it answers.
  | released(Span)                               // It has confirmed that it holds nothing.

// A roll call that hasn't been answered.
pub data Call { since: Duration, next_send: Retry }

pub data Account {
  standing: Standing = :released(Span.at(0)),
  serial: Int = 0,           // The latest order for the office.
  next_send: Retry? = none,  // When that order is to be sent, or sent again.
  count: Int = 0,            // The net bookings in the office's newest answer.
  changes: Int = 0,          // How many changes had gone into that count.
  reported_at: Duration = 0s,
  pace: Pace = Pace {},
  call: Call? = none,
  is_lost: Bool = false,      // Its latest contact line says that it's unreachable.
  is_left_out: Bool = false,  // A rise was confirmed without it, and it hasn't answered since.
  is_hushed: Bool = false,    // It has been told to report hourly, and not recalled since.
}

// The allowance that the office may be holding, for all that the coordinator knows.
pub fn Account.held(self) -> Allowance? {
  match @standing {
    :granted(allowance) => allowance
    :recalled(held, _) => held
    :released(_) => none
  }
}

// An office counts as having used its whole allowance, until it confirms that it has given it up.
// But a ceiling says nothing about a fall, so one that was left out of a rise counts as 0.
pub fn Account.assumed_count(self) -> Int {
  claim if @is_left_out {
    result == 0
  } else if @held() is some(allowance) {
    result == allowance.bound
  } else {
    result == @count
  }

  if @is_left_out { return 0 }
  @held()?.bound else @count
}

// The most that a recall could bring back, if the office hasn't had more cancellations than
// bookings.
pub fn Account.recallable(self) -> Int {
  if @standing is :granted(allowance) {
    allowance.side.toward_target(allowance.bound - @count)
  } else {
    0
  }
}

pub fn Account.is_released(self) -> Bool { @standing is :released(_) }

pub fn Account.released_count(self) -> Int {
  if @is_released() { @count } else { 0 }
}

// When the office was asked for the answer that it owes, if it owes one.
pub fn Account.asked_at(self) -> Duration? {
  if @standing is :recalled(_, since) { since } else { @call?.since }
}

pub fn Account.is_unreachable(self, now: Duration, timeout: Timeout) -> Bool {
  @asked_at() is some(since) and is_out_of_time(since, now, timeout)
}

pub fn is_out_of_time(asked_at: Duration, now: Duration, timeout: Timeout) -> Bool {
  now - asked_at >= timeout * patience
}

// When there's next something to send to the office, or to say about it.
pub fn Account.next_wake(self, timeout: Timeout) -> Duration? {
  due = if @call is some(call) {
    min(call.next_send.due, @next_send?.due else call.next_send.due)
  } else {
    try @next_send?.due
  }

  // A recall that took a call's place may run out of time between two tries.
  if not @is_lost and @asked_at() is some(since) {
    min(due, since + timeout * patience)
  } else {
    due
  }
}

// These two go by the office's latest contact line.
pub fn Account.is_awaited(self) -> Bool { @standing is :recalled(_, _) and not @is_lost }

pub fn Account.has_returned(self) -> Bool { @is_lost and @asked_at() is none }

pub fn Account.receive(edit self, now: Duration, report: Report, timeout: Timeout) {
  @call = none  // Any message answers a roll call.
  if report.serial == @serial {
    // An office may answer an order several times, and a later answer may have overtaken this one.
    if @is_released() and report.changes < @changes { return }

    @standing = :released(report.span)
    @is_left_out = false
    @next_send = if @needs_another_hush(now, timeout) { Retry.after(now, 0s) } else { none }
    @pace = @pace.after(report.count - @count, now - @reported_at)
    @count = report.count
    @changes = report.changes
    @reported_at = now
  } else if @standing is :granted(_) {
    // The office hadn't seen its grant, which may be lost. A recall is only repeated by the clock,
    // since it's answered, and the two could echo each other.
    @next_send = Retry.after(now, 0s)
  }
}

// A hushed office that reports now will repeat that report until it's hushed again. On a very slow
// network its longest wait is as good as a hush, but one that last reported too recently hasn't
// reached that wait, since it missed its hush.
fn Account.needs_another_hush(self, now: Duration, timeout: Timeout) -> Bool {
  is_slow_enough = longest_wait(timeout) >= hush_time and now - @reported_at >= hush_time
  @is_hushed and not is_slow_enough
}

// Allows the office to move `extra` toward the target from the count that it last reported.
pub fn Account.grant(edit self, now: Duration, side: Side, extra: Int) {
  // A grant isn't repeated until the office asks, which a hushed one wouldn't do for an hour.
  proved require @is_released() and not @is_hushed

  @standing = :granted(Allowance { side, bound: @count + side.toward_target(extra) })
  @serial += 1
  @next_send = Retry.after(now, 0s)
}

pub fn Account.recall(edit self, now: Duration) {
  if @standing is :recalled(_, _) { return }
  @standing = :recalled(@held(), @call?.since else now)
  @call = none
  @is_hushed = false
  @serial += 1
  @next_send = Retry.after(now, 0s)
}

pub fn Account.hush(edit self, now: Duration) {
  if @is_hushed or not @is_released() { return }
  @is_hushed = true
  @next_send = Retry.after(now, 0s)
}

// Returns the latest order or hush, if it's time to send it. A grant or a hush needs no answer,
// since an office that misses one reports again.
pub fn Account.take_due(edit self, office: OfficeId, now: Duration, timeout: Timeout) -> Message? {
  retry = try @next_send
  if now < retry.due { return none }
  if @standing is :granted(allowance) {
    @next_send = none
    return :order(Order { office, serial: @serial, instruction: :grant(allowance) })
  }

  if @is_hushed {
    @next_send = none
    return :hush(Hush { office, serial: @serial })
  }

  @next_send = retry.next(now, timeout)
  :order(Order { office, serial: @serial, instruction: :recall })
}

pub fn Account.call_roll(edit self, now: Duration) {
  if @asked_at() is none { @call = Call { since: now, next_send: Retry.after(now, 0s) } }
}

// Returns whether it's time to send the roll call, or to send it again.
pub fn Account.take_due_call(edit self, now: Duration, timeout: Timeout) -> Bool {
  call = @call else return false
  if now < call.next_send.due { return false }
  @call = Call { since: call.since, next_send: call.next_send.next(now, timeout) }
  true
}
