// The coordinator's accounts, and what they add up to, so that handling one report doesn't take a
// look at every office. The two can only be changed together: by `put` for one office, or by
// `edit_each` for all of them.
import ./account { Account, is_out_of_time }
import ./alarms { Alarms, sooner }
import ./protocol { OfficeId }
import ./retry { Timeout }

pub type Ledger {
  pub readonly timeout: Timeout,
  pub readonly accounts: List<Account>,
  pub readonly totals: Totals,
  pub readonly alarms: Alarms,  // Each account's next wake.
  debts: Debts,
}
  claim @accounts.size >= 1
  claim @is_in_step()

spec fn Ledger.is_in_step(self) -> Bool {
  opaque
  @totals.describes(@accounts)
    and @alarms.offices() == @accounts.size
    and every office, account in @accounts {
      @debts.covers(account) and @alarms.alarm(office) == account.next_wake(@timeout)
    }
}

pub fn Ledger.of(take accounts: List<Account>, timeout: Timeout) -> Ledger {
  require accounts.size >= 1
  claim identical(result.accounts, old accounts) and result.timeout == timeout

  var totals = Totals {}, debts = Debts {}
  for done, account in accounts {
    invariant totals.describes(accounts[..done])

    totals.add(account, 1)
    debts.add(account)
  }

  alarms = Alarms.of(accounts.map(account => account.next_wake(timeout)))
  Ledger { timeout, accounts, totals, alarms, debts }
}

// Replaces one office's account, without a look at the others.
pub fn Ledger.put(edit self, office: OfficeId, account: Account) {
  require office < @accounts.size
  claim identical(@accounts, (old @accounts).with_item_at(office, account))
  claim @timeout == old @timeout

  @totals.add(@accounts[office], -1)
  @totals.add(account, 1)
  @debts.add(account)
  @alarms.set(office, account.next_wake(@timeout))
  @accounts[office] = account
}

// Edits every account, lowest office first, and adds them up afresh.
pub fn Ledger.edit_each(edit self, change: fn(OfficeId, edit Account)) {
  for office in 0..@accounts.size { change(office, edit @accounts[office]) }
  self = Ledger.of(replace(edit @accounts, []), @timeout)
}

// If this is false, no office has been lost or is back since its latest contact line.
pub fn Ledger.may_have_contact_news(self, now: Duration) -> Bool {
  @totals.returned > 0
    or (@debts.earliest_in_contact is some(since) and is_out_of_time(since, now, @timeout))
    or (@debts.latest_lost is some(since) and not is_out_of_time(since, now, @timeout))
}

pub data Totals {
  assumed_count: Int = 0,
  released_count: Int = 0,
  recallable: Int = 0,

  // The rest are numbers of offices.
  released: Int = 0,
  granted: Int = 0,
  hushed: Int = 0,
  awaited: Int = 0,   // Recalled, and not lost.
  returned: Int = 0,  // Lost by their latest contact line, but owing no answer.
}

spec fn Totals.describes(self, accounts: [Account]) -> Bool {
  @assumed_count == accounts.sum(account => account.assumed_count())
    and @released_count == accounts.sum(account => account.released_count())
    and @recallable == accounts.sum(account => account.recallable())
    and @released == accounts.count(account => account.is_released())
    and @granted == accounts.count(account => account.standing is :granted(_))
    and @hushed == accounts.count(account => account.is_hushed)
    and @awaited == accounts.count(account => account.is_awaited())
    and @returned == accounts.count(account => account.has_returned())
}

// Adds the account, or takes it away if `sign` is -1.
fn Totals.add(edit self, account: Account, sign: Int) {
  @assumed_count += sign * account.assumed_count()
  @released_count += sign * account.released_count()
  @recallable += sign * account.recallable()
  if account.is_released() { @released += sign }
  if account.standing is :granted(_) { @granted += sign }
  if account.is_hushed { @hushed += sign }
  if account.is_awaited() { @awaited += sign }
  if account.has_returned() { @returned += sign }
}

// Bounds on when the offices that owe an answer were asked for it. They only widen until the next
// `edit_each`, so they may still cover an office that has answered.
data Debts { earliest_in_contact: Duration? = none, latest_lost: Duration? = none }

fn Debts.add(edit self, account: Account) {
  since = account.asked_at() else return
  if account.is_lost {
    @latest_lost = max(since, @latest_lost else since)
  } else {
    @earliest_in_contact = sooner(since, @earliest_in_contact)
  }
}

spec fn Debts.covers(self, account: Account) -> Bool {
  if account.asked_at() is some(since) {
    if account.is_lost {
      @latest_lost is some(latest) and since <= latest
    } else {
      @earliest_in_contact is some(earliest) and earliest <= since
    }
  }
}
