// What the coordinator's accounts add up to. It's kept up to date as they change, so that handling
// one report doesn't take a look at every office.
import ./account { Account, is_out_of_time }
import ./alarms { Alarms, sooner }
import ./protocol { OfficeId }
import ./retry { Timeout }

pub data Totals {
  assumed_count: Int = 0,
  released_count: Int = 0,
  recallable: Int = 0,

  // The rest are numbers of offices.
  released: Int = 0,
  granted: Int = 0,
  hushed: Int = 0,
  awaited: Int = 0,   // Recalled, and not lost.
  returned: Int = 0,  // Lost by their latest contact line, but owing no answer.
}

// Adds the account, or takes it away if `sign` is -1.
fn Totals.add(edit self, account: Account, sign: Int) {
  @assumed_count += sign * account.assumed_count()
  @released_count += sign * account.released_count()
  @recallable += sign * account.recallable()
  if account.is_released() { @released += sign }
  if account.standing is :granted(_) { @granted += sign }
  if account.is_hushed { @hushed += sign }
  if account.is_awaited() { @awaited += sign }
  if account.has_returned() { @returned += sign }
}

// Bounds on when the offices that owe an answer were asked for it. They only widen until the digest
// is made afresh, so they may still cover an office that has answered.
pub data Debts { earliest_in_contact: Duration? = none, latest_lost: Duration? = none }

fn Debts.add(edit self, account: Account) {
  since = account.asked_at() else return
  if account.is_lost {
    @latest_lost = max(since, @latest_lost else since)
  } else {
    @earliest_in_contact = sooner(since, @earliest_in_contact)
  }
}

pub data Digest { timeout: Timeout, totals: Totals, debts: Debts, alarms: Alarms }

pub fn Digest.of(accounts: [Account], timeout: Timeout) -> Digest {
  require accounts.size >= 1

  var totals = Totals {}, debts = Debts {}
  for account in accounts {
    totals.add(account, 1)
    debts.add(account)
  }

  alarms = Alarms.of(accounts.map(account => account.next_wake(timeout)))
  Digest { timeout, totals, debts, alarms }
}

// Takes in a change to one office's account.
pub fn Digest.update(edit self, office: OfficeId, before: Account, after: Account) {
  @totals.add(before, -1)
  @totals.add(after, 1)
  @debts.add(after)
  @alarms.set(office, after.next_wake(@timeout))
}

// If this is false, no office has been lost or is back since its latest contact line.
pub fn Digest.may_have_contact_news(self, now: Duration) -> Bool {
  @totals.returned > 0
    or (@debts.earliest_in_contact is some(since) and is_out_of_time(since, now, @timeout))
    or (@debts.latest_lost is some(since) and not is_out_of_time(since, now, @timeout))
}
