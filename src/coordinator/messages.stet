// How the coordinator takes messages in, and hands out those that are due. Nothing is decided here.
part of coordinator

pub fn Coordinator.receive(edit self, now: Duration, report: Report) {
  require report.office < @ledger.accounts.size
  claim @target == old @target
    and @side == old @side
    and @ledger.accounts.size == (old @ledger.accounts).size
  claim @checks_begun == old @checks_begun and @assumed_at == old @assumed_at

  // A report releases an office's allowance only if it's that office's answer to its latest order.
  // Of several answers to that order, the one with the newest count stands.
  claim every office, account in @ledger.accounts {
    before = (old @ledger.accounts)[office]
    is_answer = office == report.office and report.serial == before.serial
    is_news = is_answer and (not before.is_released() or report.changes >= before.changes)
    account.serial == before.serial
      and account.is_lost == before.is_lost
      and account.is_hushed == before.is_hushed
      and account.is_left_out == (before.is_left_out and not is_news)
      and account.standing == (if is_news { :released(report.span) } else { before.standing })
      and account.count == (if is_news { report.count } else { before.count })
      and account.changes == if is_news { report.changes } else { before.changes }
  }

  // Any report answers its office's roll call.
  claim every office, account in @ledger.accounts {
    account.call == if office == report.office { none } else { (old @ledger.accounts)[office].call }
  }

  // An answer to the latest order goes to the check that's waiting for it, however late it is.
  claim @checks.size == (old @checks).size and every at, check in @checks {
    before = (old @checks)[at]
    check.number == before.number
      and check.began == before.began
      and every office, answer in before.answers {
        is_answer = office == report.office and report.serial == @ledger.accounts[office].serial
        check.answers[office]
          == if is_answer and answer is :awaited { :given(report.span) } else { answer }
      }
  }

  if report.serial == @ledger.accounts[report.office].serial {
    for edit check in @checks { check.receive(report.office, report.span) }
  }

  var account = copy @ledger.accounts[report.office]
  account.receive(now, report, @timeout)
  @ledger.put(report.office, account)
}

// Takes in an office's answer to a roll call. It doesn't answer a recall.
pub fn Coordinator.receive_here(edit self, office: OfficeId) {
  require office < @ledger.accounts.size
  claim is_only_about_calls(self, old self)
  claim every id, account in @ledger.accounts {
    account.call == if id == office { none } else { (old @ledger.accounts)[id].call }
  }

  @ledger.put(office, Account { ..@ledger.accounts[office], call: none })
}

// Calls each office that doesn't already owe an answer.
pub fn Coordinator.call_roll(edit self, now: Duration) {
  claim is_only_about_calls(self, old self)
  claim every office, account in @ledger.accounts {
    before = (old @ledger.accounts)[office]
    if before.standing is :recalled(_, _) or before.call is not none {
      account.call == before.call
    } else {
      account.call is some(call) and call.since == now and call.next_send.due == now
    }
  }

  @ledger.edit_each((_, edit account) => account.call_roll(now))
}

// Returns the orders and hushes that are due to be sent, lowest office first.
pub fn Coordinator.take_orders(edit self, now: Duration) -> List<Message> {
  claim @target == old @target
    and @side == old @side
    and is_only_rescheduled(@ledger.accounts, old @ledger.accounts)
  claim @checks == old @checks and @checks_begun == old @checks_begun
  claim @assumed_at == old @assumed_at
  claim assumed_sum(@ledger.accounts) == assumed_sum(old @ledger.accounts)
  claim is_contact_announced([], old @ledger.accounts, @ledger.accounts)
  claim every office, account in @ledger.accounts {
    account.call == (old @ledger.accounts)[office].call
  }

  claim every order in result { is_latest(order, @ledger.accounts) }
  claim every office, before in old @ledger.accounts {
    if before.next_send is some(retry) and retry.due <= now {
      any order in result { order.office() == office }
    }
  }

  due = @ledger.alarms.due(now)
  var orders = List<Message>()
  for done, office in due {
    invariant every id, before in old @ledger.accounts {
      if before.next_send is some(retry) and retry.due <= now {
        (any order in orders { order.office() == id })
          or (@ledger.accounts[id].next_send == before.next_send and due[done..].has(id))
      }
    }

    var account = copy @ledger.accounts[office]
    if account.take_due(office, now, @timeout) is some(order) {
      @ledger.put(office, account)
      orders.push(order)
    }
  }

  orders
}

// Returns the offices whose roll call is due to be sent.
pub fn Coordinator.take_calls(edit self, now: Duration) -> List<OfficeId> {
  claim is_only_about_calls(self, old self)
  claim assumed_sum(@ledger.accounts) == assumed_sum(old @ledger.accounts)
  claim every office in result { office < @ledger.accounts.size }
  claim every office, before in old @ledger.accounts {
    @ledger.accounts[office].call?.since == before.call?.since
      and result.has(office) == (before.call is some(call) and call.next_send.due <= now)
  }

  due = @ledger.alarms.due(now)
  var offices = List<OfficeId>()
  for done, office in due {
    invariant every id, before in old @ledger.accounts {
      is_due = before.call is some(call) and call.next_send.due <= now
      @ledger.accounts[id].call?.since == before.call?.since
        and if offices.has(id) {
          is_due
        } else {
          @ledger.accounts[id].call == before.call and (not is_due or due[done..].has(id))
        }
    }

    var account = copy @ledger.accounts[office]
    if account.take_due_call(now, @timeout) {
      @ledger.put(office, account)
      offices.push(office)
    }
  }

  offices
}

pub fn Coordinator.next_wake(self) -> Duration? {
  claim every account in @ledger.accounts {
    if account.next_send is some(retry) { result is some(at) and at <= retry.due }
  }

  claim every account in @ledger.accounts {
    if account.call is some(call) { result is some(at) and at <= call.next_send.due }
  }

  // It wakes in time to say that an office is lost.
  claim every account in @ledger.accounts {
    if not account.is_lost and account.asked_at() is some(since) {
      result is some(at) and at <= since + @timeout * 7
    }
  }

  @ledger.alarms.soonest()
}
