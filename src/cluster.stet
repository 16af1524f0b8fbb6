// The offices, the coordinator and the messages between them, seen from outside. Nodes learn of
// each other only by messages. The caller plays the network: it may deliver any message that's in
// flight, at any time and any number of times, or forget it.
import ./account { Account }
import ./coordinator { Alert, Coordinator, Target }
import ./office { Office }
import ./protocol { OfficeId, Order, Report, is_on_side }
import ./retry { Timeout }

part proofs/cluster

pub type Message = order(Order) | report(Report)

// The office that the message is to or from.
pub fn Message.office(self) -> OfficeId {
  match self {
    :order(order) => order.office
    :report(report) => report.office
  }
}

// Messages are numbered from 0, in the order they're sent.
pub type MessageId = Int

pub type Cluster {
  pub readonly coordinator: Coordinator,
  pub readonly offices: List<Office>,
  pub readonly in_flight: Map<MessageId, Message> = Map(),
  pub readonly sent: Int = 0,
}
  claim @offices.size == @coordinator.accounts.size

  // Whatever allowance an office holds, the coordinator is counting it as used in full. So none is
  // ever reassigned while it's held, however long its holder has been unreachable.
  claim every id, office in @offices {
    if office.allowance is some(held) { @coordinator.accounts[id].assumed_count() == held.bound }
  }

  // These make that so, whichever message arrives next.
  claim every id, office in @offices {
    office.id == id and agree(office, @coordinator.accounts[id])
  }
  claim every _, message in @in_flight { is_harmless(message, @offices, @coordinator.accounts) }

pub fn Cluster.new(offices: Size, target: Target, timeout: Timeout) -> Cluster {
  require offices >= 1
  claim result.coordinator.target == target and result.coordinator.side == :below

  Cluster {
    coordinator: Coordinator.new(offices, target, timeout),
    offices: List.filled_by(offices, id => Office.new(id, timeout)),
  }
}

// Worldwide net bookings, which no node knows.
pub fn Cluster.true_total(self) -> Int { @offices.sum(office => office.count) }

// Whether every office is within an allowance.
pub fn Cluster.is_quiet(self) -> Bool {
  claim result
    == every office in @offices { office.allowance is some(held) and held.covers(office.count) }

  // While they are, the true total is below the target, or not below it after a confirmed rise.
  claim if result {
    is_on_side(@offices.sum(office => office.count), @coordinator.target, @coordinator.side)
  } by {
    quiet_total(self)
  }

  @offices.all(office => office.allowance is not none)
}

pub fn Cluster.book(edit self, now: Duration, office: OfficeId, change: Int) {
  require office < @offices.size

  if @offices[office].book(now, change) is some(report) { @send(:report(report)) }
}

pub fn Cluster.wake_office(edit self, now: Duration, office: OfficeId) {
  require office < @offices.size

  if @offices[office].wake(now) is some(report) { @send(:report(report)) }
}

pub fn Cluster.wake_coordinator(edit self, now: Duration) -> Alert? {
  alert = @coordinator.decide(now)
  for order in @coordinator.take_orders(now) { @send(:order(order)) }
  alert
}

// Hands over a copy of the message, which stays in flight.
pub fn Cluster.deliver(edit self, now: Duration, id: MessageId) -> Alert? {
  require @in_flight.has(id)

  match @in_flight[id] {
    :order(order) => {
      if @offices[order.office].receive(now, order) is some(report) { @send(:report(report)) }
      none
    }
    :report(report) => {
      @coordinator.receive(now, report)
      @wake_coordinator(now)
    }
  }
}

pub fn Cluster.forget(edit self, id: MessageId) { _ = @in_flight.swap_remove(id) }

fn Cluster.send(edit self, message: Message) {
  proved require is_harmless(message, @offices, @coordinator.accounts)

  @in_flight[@sent] = message
  @sent += 1
}
