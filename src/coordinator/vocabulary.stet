// The terms that the coordinator's claims use. They're written apart from the code that they judge,
// and must stay so, or one slip would change both.
part of coordinator

// ---- Totals ----

pub spec fn assumed_sum(accounts: [Account]) -> Int {
  accounts.sum(account => account.assumed_count())
}

// The counts of the offices that have answered their latest order.
spec fn released_sum(accounts: [Account]) -> Int {
  accounts.sum(account => if account.is_released() { account.count } else { 0 })
}

pub spec fn are_all_released(accounts: [Account]) -> Bool {
  every account in accounts { account.is_released() }
}

spec fn toward(side: Side, change: Int) -> Int {
  if side == :below { change } else { -change }
}

// ---- Orders and roll calls ----

// What may happen to an account when no report has come: it's left as it was, or the office gets a
// new order, which changes what it may hold only if it had confirmed that it held nothing.
// Either way, its count stays as it was reported. Only a recall ends a hush.
spec fn may_follow(account: Account, before: Account) -> Bool {
  is_same = account.serial == before.serial and account.standing == before.standing
  is_new_order = account.serial == before.serial + 1 and not account.is_released()
  account.count == before.count
    and account.changes == before.changes
    and (is_same or (is_new_order and (before.is_released() or account.held() == before.held())))
    and if before.is_hushed { account.is_hushed or account.standing is :recalled(_, _) }
}

// Each new order or hush is to be sent at once, and the others when they were going to be.
spec fn are_new_orders_due(accounts: [Account], before: [Account], now: Duration) -> Bool {
  accounts.size == before.size and every office, account in accounts {
    if account.serial == before[office].serial and account.is_hushed == before[office].is_hushed {
      account.next_send == before[office].next_send
    } else {
      account.next_send?.due == now
    }
  }
}

// The message has its office's latest number. It's the grant or hush on the books, or else a
// recall.
pub spec fn is_latest(message: Message, accounts: [Account]) -> Bool {
  account = accounts.get(message.office()) else return false
  match message {
    :order(order) => order.serial == account.serial and match order.instruction {
      :grant(allowance) => account.standing == :granted(allowance)
      :recall => account.standing is not :granted(_) and not account.is_hushed
    }
    :hush(hush) => hush.serial == account.serial and account.is_hushed
    :report(_) | :roll_call(_) | :here(_) => false
  }
}

pub spec fn is_only_rescheduled(accounts: [Account], before: [Account]) -> Bool {
  accounts.size == before.size and every office, account in accounts {
    account.serial == before[office].serial
      and account.standing == before[office].standing
      and account.count == before[office].count
      and account.changes == before[office].changes
      and account.is_left_out == before[office].is_left_out
      and account.is_hushed == before[office].is_hushed
  }
}

// No allowance or count has changed, nor anything else but the roll calls.
pub spec fn is_only_about_calls(after: Coordinator, before: Coordinator) -> Bool {
  after.target == before.target
    and after.timeout == before.timeout
    and after.side == before.side
    and after.checks == before.checks
    and after.checks_begun == before.checks_begun
    and after.assumed_at == before.assumed_at
    and after.ledger.accounts.size == before.ledger.accounts.size
    and every office, account in after.ledger.accounts {
      identical(account, Account { ..before.ledger.accounts[office], call: account.call })
    }
}

// ---- Recalls, and who is lost ----

// A recall or a roll call has gone unanswered for 7 timeouts. This repeats the rule in NOTES.md,
// and doesn't use the code's version of it, so that a slip there can't change the claims too.
spec fn is_overdue(account: Account, now: Duration, timeout: Timeout) -> Bool {
  if account.standing is :recalled(_, since) {
    now - since >= timeout * 7
  } else {
    account.call is some(call) and now - call.since >= timeout * 7
  }
}

// Some office still has time to answer a recall.
spec fn is_waiting(accounts: [Account], now: Duration, timeout: Timeout) -> Bool {
  any account in accounts {
    account.standing is :recalled(_, _) and not is_overdue(account, now, timeout)
  }
}

// The wait for an answer counts from the recall, or from the roll call whose place it took, and is
// never started again. Any other call is left as it was.
spec fn is_wait_kept(account: Account, before: Account, now: Duration) -> Bool {
  if before.standing is :recalled(_, _) {
    account.standing == before.standing and account.serial == before.serial and account.call is none
  } else if account.standing is :recalled(_, since) {
    account.call is none and since == (before.call?.since else now)
  } else {
    account.call == before.call
  }
}

spec fn Coordinator.has_kept_waits(self, before: Coordinator, now: Duration) -> Bool {
  @ledger.accounts.size == before.ledger.accounts.size
    and every office, account in @ledger.accounts {
      is_wait_kept(account, before.ledger.accounts[office], now)
    }
}

// An office is unreachable exactly when its latest contact line says that it's lost.
pub spec fn Coordinator.has_told_who_is_lost(self, now: Duration) -> Bool {
  every account in @ledger.accounts { account.is_lost == is_overdue(account, now, @timeout) }
}

// There's a contact line for each office that has been lost or is back, lowest first, and no other.
pub spec fn is_contact_announced(lines: [Alert], before: [Account], accounts: [Account]) -> Bool {
  accounts.size == before.size
    and (every at in 1..lines.size { subject(lines[at - 1]) < subject(lines[at]) })
    and (every line in lines { 0 <= subject(line) < accounts.size })
    and every office, account in accounts {
      lines.has(:lost(office)) == (account.is_lost and not before[office].is_lost)
        and lines.has(:back(office)) == (before[office].is_lost and not account.is_lost)
    }
}

spec fn subject(line: Alert) -> Int {
  if line is :lost(office) | :back(office) { office } else { -1 }
}

// The list has each office whose answer is overdue, once and in order, and no other.
spec fn lists_overdue(
  offices: [OfficeId],
  accounts: [Account],
  now: Duration,
  timeout: Timeout,
) -> Bool {
  is_roster(offices, accounts.size) and every office, account in accounts {
    offices.has(office) == is_overdue(account, now, timeout)
  }
}

spec fn is_roster(offices: [OfficeId], size: Int) -> Bool {
  (every at in 1..offices.size { offices[at - 1] < offices[at] })
    and every office in offices { office < size }
}

// ---- Checks ----

// An office that a check asked holds nothing, and is recalled until it answers.
spec fn fits(check: Check, accounts: [Account]) -> Bool {
  check.answers.size == accounts.size and every office, account in accounts {
    match check.answers[office] {
      :not_asked => account.standing is not :granted(_)
      :awaited => account.standing is :recalled(none, _) and not account.is_left_out
      :given(_) => account.held() is none and not account.is_left_out
    }
  }
}

// The check began now. It has asked each office that had answered its last order, and no other.
pub spec fn is_new(check: Check, now: Duration, accounts: [Account], before: [Account]) -> Bool {
  check.began == now
    and check.answers.size == accounts.size == before.size
    and every office, account in accounts {
      if before[office].is_released() {
        check.answers[office] == :awaited and account.serial == before[office].serial + 1
      } else {
        check.answers[office] == :not_asked
      }
    }
}

// A check begins when every office has answered and their counts have crossed, or when the rest are
// unreachable and those that answered reach the target by themselves. It begins at no other time.
spec fn Coordinator.has_checked_when_due(self, before: [Account], begun_before: Int) -> Bool {
  is_enough = @side == :below
    and released_sum(before) >= @target
    and every account in before { account.standing is not :granted(_) }
  is_due =
    (are_all_released(before) or is_enough) and not is_on_side(assumed_sum(before), @target, @side)
  @checks_begun == begun_before + if is_due { 1 } else { 0 }
}

// The same, but none begins while an answer is awaited. And a fall that's confirmed while offices
// are hushed is followed by a recall, and not by a check.
spec fn Coordinator.has_checked_unless_held_up(
  self,
  before: Coordinator,
  confirmation: Alert?,
  now: Duration,
) -> Bool {
  if not is_waiting(before.ledger.accounts, now, @timeout)
      and not (is_any_hushed(before.ledger.accounts) and confirmation is not none) {
    @has_checked_when_due(before.ledger.accounts, before.checks_begun)
  } else {
    @checks_begun == before.checks_begun
  }
}

// A check that has just begun is on the list, and the others are as they were.
spec fn Coordinator.has_kept_checks(self, before: Coordinator, now: Duration) -> Bool {
  (@checks_begun == before.checks_begun or @checks.last()?.number == before.checks_begun)
    and every check in @checks {
      before.checks.has(check)
        or (check.number == before.checks_begun
          and is_new(check, now, @ledger.accounts, before.ledger.accounts))
    }
}

// A crossing is confirmed exactly when a check bears it out, and any answer that's still owed is an
// unreachable office's. The alert names those that the check did without.
spec fn is_confirmed_when_borne_out(
  confirmation: Alert?,
  before: Coordinator,
  now: Duration,
) -> Bool {
  is_due = not is_waiting(before.ledger.accounts, now, before.timeout)
    and any check in before.checks { check.is_proof(before.side, before.target) }
  (confirmation is not none) == is_due
    and if confirmation is some(:confirmed(_, as_of, without)) {
      any check in before.checks {
        check.began == as_of
          and check.is_proof(before.side, before.target)
          and lists_missing(without, check, before.ledger.accounts)
      }
    }
}

// The side changes when a crossing is confirmed, and at no other time.
spec fn Coordinator.has_changed_side_only_by(self, confirmation: Alert?, before: Side) -> Bool {
  if confirmation is some(alert) {
    alert is :confirmed(side, _, _) and @side == side and side != before
  } else {
    @side == before
  }
}

// An office comes to count as 0 when a rise is confirmed without it, and at no other time.
spec fn Coordinator.has_left_out_only_by(self, confirmation: Alert?, before: Coordinator) -> Bool {
  @ledger.accounts.size == before.ledger.accounts.size
    and every office, account in @ledger.accounts {
      account.is_left_out
        == if confirmation is some(:confirmed(_, _, without)) {
          without.has(office)
        } else {
          before.ledger.accounts[office].is_left_out
        }
    }
}

// The list has each office that has answered neither this check nor their latest order.
spec fn lists_missing(offices: [OfficeId], check: Check, accounts: [Account]) -> Bool {
  check.answers.size == accounts.size
    and is_roster(offices, accounts.size)
    and every office, account in accounts {
      offices.has(office) == (check.answers[office] is not :given(_) and not account.is_released())
    }
}

// ---- Grants ----

// However long an office has been silent, it keeps what it was allowed.
spec fn Coordinator.has_kept_allowances(self, before: Coordinator) -> Bool {
  @ledger.accounts.size == before.ledger.accounts.size
    and every office, account in @ledger.accounts {
      may_follow(account, before.ledger.accounts[office])
    }
}

// A grant leaves room for every office, reachable or not, to use all that it may be holding.
spec fn Coordinator.has_left_room(self, before: Coordinator) -> Bool {
  @ledger.accounts.size == before.ledger.accounts.size
    and every office, account in @ledger.accounts {
      if account.held() != before.ledger.accounts[office].held() {
        is_on_side(assumed_sum(@ledger.accounts), @target, @side)
      }
    }
}

// If every office has answered, and their counts haven't crossed, they all get an allowance. If
// some were hushed, they're all recalled first.
spec fn Coordinator.has_granted_when_due(self, before: Coordinator) -> Bool {
  if are_all_released(before.ledger.accounts)
      and is_on_side(assumed_sum(before.ledger.accounts), @target, @side) {
    if is_any_hushed(before.ledger.accounts) {
      every account in @ledger.accounts { account.standing is :recalled(_, _) }
    } else {
      every account in @ledger.accounts { account.standing is :granted(_) }
    }
  }
}

spec fn is_granted_if_released(account: Account, before: Account, side: Side) -> Bool {
  may_follow(account, before)
    and account.call == before.call
    and account.is_lost == before.is_lost
    and account.is_left_out == before.is_left_out
    and not account.is_hushed
    and if before.is_released() {
      account.standing is :granted(allowance) and allowance.side == side
    } else {
      account.standing == before.standing
    }
}

// ---- Assumptions ----

// Unless it's waiting for an answer, a crossing stands as assumed exactly when the total has
// crossed with the unreachable at their allowances. That's so on either side of the target. If it
// hasn't crossed, no office that has given up its allowance is left without a new one.
pub spec fn Coordinator.has_acted(self, now: Duration) -> Bool {
  has_crossed = not is_on_side(assumed_sum(@ledger.accounts), @target, @side)
  if not is_waiting(@ledger.accounts, now, @timeout) {
    @is_assuming() == has_crossed
      and (has_crossed or every account in @ledger.accounts { not account.is_released() })
  }
}

// A crossing is assumed only if the total has crossed, with the unreachable at their allowances.
// The alert names all of those, and there's at least one. It's withdrawn only if the total hasn't.
pub spec fn Coordinator.has_grounds_for(self, alert: Alert?, now: Duration) -> Bool {
  match alert {
    some(:assumed(side, offices)) => side != @side
      and is_on_side(assumed_sum(@ledger.accounts), @target, side)
      and offices.size >= 1
      and lists_overdue(offices, @ledger.accounts, now, @timeout)
    some(:withdrawn(side)) =>
      side != @side and is_on_side(assumed_sum(@ledger.accounts), @target, @side)
    some(_) => false
    none => true
  }
}

// An alert assumes a crossing only if none is assumed, and withdraws one only if one is. Nothing
// but an alert starts or ends an assumption, and a confirmation ends it.
pub spec fn is_assumption_announced(news: News, was_assuming: Bool, is_assuming: Bool) -> Bool {
  is_standing = was_assuming and news.confirmation is none
  match news.assumption {
    some(:assumed(_, _)) => not is_standing and is_assuming
    some(:withdrawn(_)) => is_standing and not is_assuming
    some(_) => false
    none => is_assuming == is_standing
  }
}

// An assumption dates from the alert that began it.
spec fn Coordinator.has_dated_assumption(
  self,
  alert: Alert?,
  before: Duration?,
  now: Duration,
) -> Bool {
  if alert is some(:assumed(_, _)) {
    @assumed_at == now
  } else {
    @assumed_at is none or @assumed_at == before
  }
}

// ---- Hushes ----

pub spec fn is_any_hushed(accounts: [Account]) -> Bool {
  any account in accounts { account.is_hushed }
}

// Offices are hushed only while a fall stands as assumed.
pub spec fn Coordinator.hushes_only_for_a_fall(self) -> Bool {
  if is_any_hushed(@ledger.accounts) { @is_assuming() and @side == :above }
}

// An office is hushed only once one fall has stood as assumed for two hours. From then on, each
// that has answered is, unless some office still has time to answer a recall.
pub spec fn Coordinator.has_hushed_when_due(self, before: [Account], now: Duration) -> Bool {
  is_due = @side == :above and @assumed_at is some(since) and now - since >= 2h
  @ledger.accounts.size == before.size and every office, account in @ledger.accounts {
    if is_due and not is_waiting(@ledger.accounts, now, @timeout) {
      account.is_hushed == account.is_released()
    } else {
      not account.is_hushed or before[office].is_hushed
    }
  }
}
