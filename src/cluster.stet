// The offices, the coordinator and the messages between them, seen from outside. Nodes learn of
// each other only by messages. The caller plays the network: it may deliver any message that's in
// flight, at any time and any number of times, or forget it.
import ./account { Account }
import ./check { Answer, Check }
import ./coordinator {
  Alert, Coordinator, News, Target, is_assumption_announced, is_contact_announced, is_latest,
  is_only_about_calls,
}
import ./office { Office }
import ./protocol { Hush, Message, OfficeId, Order, Report, Side, is_on_side }
import ./retry { Timeout }

part proofs/cluster

// Messages are numbered from 0, in the order they're sent.
pub type MessageId = Int

// Every office's true net bookings at one instant. It exists only in proofs.
pub spec data Snapshot { at: Duration, counts: List<Int> }

pub type Cluster {
  pub readonly coordinator: Coordinator,
  pub readonly offices: List<Office>,
  pub readonly in_flight: Map<MessageId, Message> = Map(),
  pub readonly sent: Int = 0,
  pub readonly snapshots: ProofOnly<List<Snapshot>> = proof_only([]),
}
  claim @offices.size == @coordinator.ledger.accounts.size

  // Whatever allowance an office holds, the coordinator is counting it as used in full. So none is
  // ever reassigned while it's held, however long its holder has been unreachable. A ceiling from
  // before a confirmed rise counts as 0, and only floors are granted until it's given up.
  claim every id, office in @offices {
    if office.allowance is some(held) {
      counted = @coordinator.ledger.accounts[id].assumed_count()
      if held.side == @coordinator.side {
        counted == held.bound
      } else {
        counted == 0 and @coordinator.side == :above
      }
    }
  }

  // A hush never outlives the assumption. An office is hushed only while a fall stands as
  // assumed, or while the coordinator is repeating a recall that will end its hush.
  claim every id, office in @offices {
    if office.is_hushed {
      account = @coordinator.ledger.accounts[id]
      (@coordinator.is_assuming() and @coordinator.side == :above)
        or (account.standing is :recalled(_, _) and account.serial > office.serial)
    }
  }

  // These make all that so, whichever message arrives next.
  claim @coordinator.hushes_only_for_a_fall()
  claim every id, office in @offices {
    office.id == id and agree(office, @coordinator.ledger.accounts[id])
  }
  claim every _, message in @in_flight {
    is_harmless(message, @offices, @coordinator.ledger.accounts)
  }

  // Each check has a snapshot of the moment when it began, which its answers' spans will include.
  claim @snapshots.size == @coordinator.checks_begun
  claim every check in @coordinator.checks {
    is_faithful(check, @snapshots[check.number], @offices, @coordinator.ledger.accounts)
  }

  // A snapshot is never changed, and any new one is of the true counts.
  claim every method {
    @snapshots == old @snapshots
      or (@snapshots.size == (old @snapshots).size + 1
        and @snapshots[..(old @snapshots).size] == old @snapshots
        and @snapshots[(old @snapshots).size].counts == @offices.map(office => office.count))
  }

  claim every method { @coordinator.target == old @coordinator.target }
  claim every method { @coordinator.timeout == old @coordinator.timeout }

  // A message is in flight only if it was counted, so one can't be sent without a change to `sent`.
  claim every id, _ in @in_flight { 0 <= id < @sent }
  claim @sent >= 0

// The coordinator changed sides exactly if the alert says so.
pub spec fn is_announced(alert: Alert?, was: Side, side: Side) -> Bool {
  if alert is some(:confirmed(to, _, _)) { to == side and side != was } else { side == was }
}

// If the alert confirms a crossing, the true total was on that side at the time that it gives.
pub spec fn is_borne_out(alert: Alert?, snapshots: [Snapshot], target: Int) -> Bool {
  if alert is some(:confirmed(side, as_of, _)) {
    any snapshot in snapshots {
      snapshot.at == as_of and is_on_side(snapshot.counts.sum(), target, side)
    }
  } else {
    true
  }
}

// Every office's net bookings are as they were.
pub spec fn has_same_counts(offices: [Office], before: [Office]) -> Bool {
  offices.size == before.size and every id, office in offices { office.count == before[id].count }
}

// Message number `id` is a report from this office, and gives its count as it is now.
pub spec fn Cluster.has_reported(self, office: OfficeId, id: MessageId) -> Bool {
  @in_flight.get(id) is some(:report(report)) and @offices[office].is_truthful(report)
}

// The office's latest order or hush is in flight, with a number of at least `first`.
pub spec fn Cluster.has_ordered(self, office: OfficeId, first: MessageId) -> Bool {
  any id in first..@sent {
    @in_flight.get(id) is some(message)
      and message.office() == office
      and is_latest(message, @coordinator.ledger.accounts)
  }
}

pub fn Cluster.new(offices: Size, target: Target, timeout: Timeout) -> Cluster {
  require offices >= 1
  claim result.coordinator.target == target and result.coordinator.side == :below
  claim result.coordinator.timeout == timeout and not result.coordinator.is_assuming()
  claim result.offices.size == offices and every office in result.offices { office.count == 0 }

  Cluster {
    coordinator: Coordinator.new(offices, target, timeout),
    offices: List.filled_by(offices, id => Office.new(id, timeout)),
  }
}

// Worldwide net bookings, which no node knows.
pub fn Cluster.true_total(self) -> Int { @offices.sum(office => office.count) }

// Whether every office is within an allowance.
pub fn Cluster.is_within_allowances(self) -> Bool {
  claim result
    == every office in @offices { office.allowance is some(held) and held.covers(office.count) }

  // While they are, the true total is below the target, or not below it after a confirmed rise.
  claim if result {
    is_on_side(@offices.sum(office => office.count), @coordinator.target, @coordinator.side)
  }

  // No crossing stands as assumed then, either.
  claim if result { not @coordinator.is_assuming() }

  // Otherwise, some office has a report scheduled. So the watch never falls silent on the wrong
  // side.
  claim result or any office in @offices { office.next_wake() is not none }

  @offices.all(office => office.allowance is not none)
}

pub fn Cluster.book(edit self, now: Duration, office: OfficeId, change: Int) {
  require office < @offices.size and change >= -@offices[office].count
  claim identical(@coordinator, old @coordinator)
  claim every id, after in @offices {
    after.count == (old @offices)[id].count + if id == office { change } else { 0 }
  }

  // A change sends one message if it overruns the office's allowance, and otherwise none.
  spec held = (old @offices)[office].allowance
  claim @sent
    == old @sent
      + if held is some(allowance) and not allowance.covers(@offices[office].count) { 1 } else { 0 }
  claim @sent == old @sent or @has_reported(office, old @sent)

  if @offices[office].book(now, change) is some(report) { @send(:report(report)) }
}

pub fn Cluster.wake_office(edit self, now: Duration, office: OfficeId) {
  require office < @offices.size
  claim identical(@coordinator, old @coordinator) and has_same_counts(@offices, old @offices)
  claim if @offices[office].allowance is not none { @sent == old @sent }

  // A report that's due is sent.
  claim if (old @offices)[office].next_wake() is some(due) and due <= now {
    @has_reported(office, old @sent)
  }

  if @offices[office].wake(now) is some(report) { @send(:report(report)) }
}

// The calls go out when the coordinator is next woken.
pub fn Cluster.call_roll(edit self, now: Duration) {
  claim is_only_about_calls(@coordinator, old @coordinator) and @offices == old @offices
  claim every account in @coordinator.ledger.accounts { account.asked_at() is not none }

  @coordinator.call_roll(now)
}

pub fn Cluster.wake_coordinator(edit self, now: Duration) -> News {
  claim is_announced(result.confirmation, old @coordinator.side, @coordinator.side)
  claim is_assumption_announced(
    result,
    (old @coordinator).is_assuming(),
    @coordinator.is_assuming(),
  )
  claim is_contact_announced(
    result.contacts,
    old @coordinator.ledger.accounts,
    @coordinator.ledger.accounts,
  )
  claim @coordinator.has_grounds_for(result.assumption, now)
  claim is_borne_out(result.confirmation, old @snapshots, @coordinator.target)
  claim @snapshots == old @snapshots or @snapshots.last()?.at == now
  claim @coordinator.has_acted(now) and @coordinator.has_told_who_is_lost(now)
  claim @coordinator.has_hushed_when_due((old @coordinator).ledger.accounts, now)
  claim @offices == old @offices
  claim every office, account in @coordinator.ledger.accounts {
    account.count == (old @coordinator).ledger.accounts[office].count
  }

  // Each new order or hush is sent, and so is each old one that's due to be repeated.
  claim every office, account in @coordinator.ledger.accounts {
    before = (old @coordinator).ledger.accounts[office]
    is_due = before.next_send is some(retry) and retry.due <= now
    is_new = account.serial != before.serial or account.is_hushed != before.is_hushed
    if is_new or is_due { @has_ordered(office, old @sent) }
  }

  // Waking it never starts a roll call.
  claim every office, account in @coordinator.ledger.accounts {
    account.call is none
      or account.call?.since == (old @coordinator).ledger.accounts[office].call?.since
  }

  // Each roll call that's due is sent, unless a recall has taken its place.
  claim every office, account in @coordinator.ledger.accounts {
    before = (old @coordinator).ledger.accounts[office]
    if account.call is not none and before.call is some(call) and call.next_send.due <= now {
      any id in old @sent..@sent { @in_flight.get(id) == :roll_call(office) }
    }
  }

  proof checks_are_sound(self)
  news = @coordinator.decide(now)
  prove every _, message in @in_flight {
    is_harmless(message, @offices, @coordinator.ledger.accounts)
  }

  @snapshots = proof_only(
    if @coordinator.checks_begun > @snapshots.size {
      @snapshots + [Snapshot { at: now, counts: @offices.map(office => office.count) }]
    } else {
      @snapshots
    }
  )
  orders = @coordinator.take_orders(now)
  prove every _, message in @in_flight {
    is_harmless(message, @offices, @coordinator.ledger.accounts)
  }

  calls = @coordinator.take_calls(now)
  prove every _, message in @in_flight {
    is_harmless(message, @offices, @coordinator.ledger.accounts)
  }

  prove every order in orders { is_latest(order, @coordinator.ledger.accounts) }
  for at, order in orders {
    invariant @sent == old @sent + at
    invariant every done in 0..at { @in_flight.get(old @sent + done) == orders[done] }

    @send(order)
  }

  spec first_call = @sent
  for at, office in calls {
    invariant @sent == first_call + at
    invariant every done in 0..orders.size { @in_flight.get(old @sent + done) == orders[done] }

    invariant every done in 0..at { @in_flight.get(first_call + done) == :roll_call(calls[done]) }

    @send(:roll_call(office))
  }

  news
}

// Hands over a copy of the message, which stays in flight.
pub fn Cluster.deliver(edit self, now: Duration, id: MessageId) -> News {
  require @in_flight.has(id)
  claim is_announced(result.confirmation, old @coordinator.side, @coordinator.side)
  claim is_assumption_announced(
    result,
    (old @coordinator).is_assuming(),
    @coordinator.is_assuming(),
  )
  claim is_contact_announced(
    result.contacts,
    old @coordinator.ledger.accounts,
    @coordinator.ledger.accounts,
  )
  claim @coordinator.has_grounds_for(result.assumption, now)
  claim is_borne_out(result.confirmation, old @snapshots, @coordinator.target)
  claim @snapshots == old @snapshots or @snapshots.last()?.at == now
  claim if (old @in_flight)[id] is :report(_) {
    @coordinator.has_acted(now) and @coordinator.has_told_who_is_lost(now)
  }

  // An answer to a roll call brings a lost office back, unless a recall is overdue too. From any
  // other office it changes nothing but the call.
  claim if (old @in_flight)[id] is :here(office) {
    if (old @coordinator).ledger.accounts[office].is_lost {
      @coordinator.has_acted(now) and @coordinator.has_told_who_is_lost(now)
    } else {
      is_only_about_calls(@coordinator, old @coordinator) and @sent == old @sent
    }
  }

  claim has_same_counts(@offices, old @offices)

  // A new recall always takes the office's allowance.
  claim if (old @in_flight)[id] is :order(order) and order.instruction is :recall {
    order.serial <= (old @offices)[order.office].serial or @offices[order.office].allowance is none
  }

  // An office that an order leaves with an allowance sends nothing.
  claim if (old @in_flight)[id] is :order(order) and @offices[order.office].allowance is not none {
    @sent == old @sent
  }

  // One that's left without answers a new order, and the latest recall each time that it comes.
  claim if (old @in_flight)[id] is :order(order) and @offices[order.office].allowance is none {
    obeyed = (old @offices)[order.office].serial
    if order.serial > obeyed or (order.serial == obeyed and order.instruction is :recall) {
      @offices[order.office].serial == order.serial and @has_reported(order.office, old @sent)
    }
  }

  // A hush gets no answer, and changes no allowance.
  claim if (old @in_flight)[id] is :hush(hush) {
    @sent == old @sent and @offices[hush.office].allowance == (old @offices)[hush.office].allowance
  }

  // The coordinator takes in the first answer to its latest order, and any with a newer count.
  claim if (old @in_flight)[id] is :report(report) {
    before = (old @coordinator).ledger.accounts[report.office]
    is_news = report.serial == before.serial
      and (not before.is_released() or report.changes >= before.changes)
    @coordinator.ledger.accounts[report.office].count
      == if is_news { report.count } else { before.count }
  }

  // An office answers each copy of a roll call with one message, and nothing else changes.
  claim if (old @in_flight)[id] is :roll_call(office) {
    @sent == old @sent + 1
      and @in_flight.get(old @sent) == :here(office)
      and @offices == old @offices
      and identical(@coordinator, old @coordinator)
  }

  // Any message from an office answers its roll call.
  claim if (old @in_flight)[id] is :report(_) | :here(_) {
    @coordinator.ledger.accounts[(old @in_flight)[id].office()].call is none
  }

  match @in_flight[id] {
    :order(order) => {
      if @offices[order.office].receive(now, order) is some(report) { @send(:report(report)) }
      News {}
    }
    :hush(hush) => {
      @offices[hush.office].receive_hush(now, hush)
      News {}
    }
    :report(report) => {
      @coordinator.receive(now, report)
      @wake_coordinator(now)
    }
    :roll_call(office) => {
      @send(:here(office))
      News {}
    }
    :here(office) => {
      @coordinator.receive_here(office)

      // The answer changes no count, so there's something to decide only if its office was lost.
      if @coordinator.ledger.accounts[office].is_lost { @wake_coordinator(now) } else { News {} }
    }
  }
}

pub fn Cluster.forget(edit self, id: MessageId) {
  claim identical(@coordinator, old @coordinator)
    and @offices == old @offices
    and @sent == old @sent

  _ = @in_flight.swap_remove(id)
}

fn Cluster.send(edit self, message: Message) {
  proved require is_harmless(message, @offices, @coordinator.ledger.accounts)

  @in_flight[@sent] = message
  @sent += 1
}
