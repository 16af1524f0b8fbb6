// The rules that an office follows. It counts its own net bookings, and stays silent while its
// allowance covers them. When the allowance runs out or is recalled, the office gives it up, and
// keeps reporting until it's granted another. It never refuses a booking.
//
// A hush puts its next report off for an hour. That report is repeated as usual until it's hushed
// again, so losing a hush costs messages, and nothing worse.
import ./protocol { Allowance, Hush, OfficeId, Order, Report, Span, hush_time }
import ./retry { Retry, Timeout }

// An answer to a recall is repeated only after this many timeouts, since the coordinator may be
// waiting for other offices before it grants anything.
const recall_timeouts = 4

pub type Office {
  pub readonly id: OfficeId,
  timeout: Timeout,
  pub readonly count: Int = 0,
  pub readonly changes: Int = 0,  // How many changes have gone into the count.
  pub readonly allowance: Allowance? = none,
  pub readonly serial: Int = 0,  // The latest order that it has obeyed.
  pub readonly since_order: Span = Span.at(0),
  pub readonly before_order: Span = Span.at(0),
  retry: Retry,  // Only matters while there's no allowance.
  pub readonly is_hushed: ProofOnly<Bool> = proof_only(false),  // Since its latest order.
}
  // An office never keeps an allowance that it has overrun.
  claim if @allowance is some(held) { held.covers(@count) }
  claim @since_order.has(@count)
  claim @count >= 0

// A new office has no allowance. It expects one, and asks if that doesn't come.
pub fn Office.new(id: OfficeId, timeout: Timeout) -> Office {
  Office { id, timeout, retry: Retry.after(0s, timeout) }
}

// A report gives the office's own count, as it is when the report is sent.
pub spec fn Office.is_truthful(self, sent: Report?) -> Bool {
  if sent is some(report) {
    report.office == @id
      and report.serial == @serial
      and report.count == @count
      and report.changes == @changes
  }
}

// When `wake` next has something to do.
pub fn Office.next_wake(self) -> Duration? {
  if @allowance is none { @retry.due } else { none }
}

// Counts bookings, or cancellations if `change` is negative. An office only cancels bookings that
// it has made, and a rise that's confirmed without it depends on that.
pub fn Office.book(edit self, now: Duration, change: Int) -> Report? {
  require change >= -@count
  claim @count == old @count + change and @changes == old @changes + 1

  // It speaks exactly when this change takes it outside its allowance.
  claim (result is not none) == (old @allowance is some(held) and not held.covers(@count))
  claim @allowance == if result is none { old @allowance } else { none }
  claim @is_truthful(result)

  count = @count + change
  has_run_out = @allowance is some(held) and not held.covers(count)
  @count = count
  @changes += 1
  @since_order = @since_order.including(count)
  if not has_run_out { return none }

  @allowance = none
  @retry = Retry.after(now, @timeout)
  @report()
}

pub fn Office.receive(edit self, now: Duration, order: Order) -> Report? {
  claim @count == old @count and @changes == old @changes

  spec is_new = order.serial > old @serial

  // It keeps its allowance until a newer order comes, and takes any new one that covers its count.
  claim @allowance
    == if not is_new {
      old @allowance
    } else if order.instruction is :grant(granted) and granted.covers(@count) {
      granted
    } else {
      none
    }

  // An office that's left with an allowance says nothing.
  claim if @allowance is not none { result is none }

  // One that's left without answers a new order, and the latest recall each time that it comes.
  claim if @allowance is none {
    (result is not none)
      == (is_new or (order.serial == old @serial and order.instruction is :recall))
  }

  claim @is_truthful(result)

  // A new order ends any hush, and an old one changes nothing.
  claim if is_new { not @is_hushed } else { identical(self, old self) }

  if order.serial <= @serial {
    // If the latest recall is repeated, the answer to it may have been lost.
    is_asked_again = order.serial == @serial and order.instruction is :recall and @allowance is none
    return if is_asked_again { @report() } else { none }
  }

  @serial = order.serial
  @is_hushed = proof_only(false)
  @before_order = @since_order
  @since_order = Span.at(@count)
  match order.instruction {
    :grant(allowance) if allowance.covers(@count) => {
      @allowance = allowance
      return none
    }
    :grant(_) => @retry = Retry.after(now, @timeout)  // It ran out while it was on its way.
    :recall => @retry = Retry.after(now, @timeout * recall_timeouts)
  }

  @allowance = none
  @report()
}

pub fn Office.receive_hush(edit self, now: Duration, hush: Hush) {
  claim @count == old @count and @changes == old @changes and @allowance == old @allowance

  // It makes no report for an hour, unless a newer order has overtaken the hush.
  claim if hush.serial == old @serial {
    @is_hushed and (@next_wake() else (now + 1h)) >= now + 1h
  } else {
    identical(self, old self)
  }

  if hush.serial != @serial { return }
  @retry = @retry.put_off(now + hush_time, @timeout)
  @is_hushed = proof_only(true)
}

// Reports again if the office has waited too long for an allowance.
pub fn Office.wake(edit self, now: Duration) -> Report? {
  claim @count == old @count and @changes == old @changes and @allowance == old @allowance
  claim if @allowance is not none { result is none }
  claim (result is not none) == ((old self).next_wake() is some(due) and due <= now)
  claim @is_truthful(result)

  if @allowance is not none or now < @retry.due { return none }
  @retry = @retry.next(now, @timeout)
  @report()
}

fn Office.report(self) -> Report {
  Report { office: @id, serial: @serial, count: @count, changes: @changes, span: @before_order }
}
