// The offices, the coordinator and the messages between them, seen from outside. Nodes learn of
// each other only by messages. The caller plays the network: it may deliver any message that's in
// flight, at any time and any number of times, or forget it.
import ./coordinator { Alert, Coordinator, Target }
import ./office { Office }
import ./protocol { OfficeId, Order, Report }
import ./retry { Timeout }

pub type Message = order(Order) | report(Report)

// The office that the message is to or from.
pub fn Message.office(self) -> OfficeId {
  match self {
    :order(order) => order.office
    :report(report) => report.office
  }
}

// Messages are numbered from 0, in the order they're sent.
pub type MessageId = Int

pub type Cluster {
  pub readonly coordinator: Coordinator,
  pub readonly offices: List<Office>,
  pub readonly in_flight: Map<MessageId, Message> = Map(),
  pub readonly sent: Int = 0,
}

pub fn Cluster.new(offices: Size, target: Target, timeout: Timeout) -> Cluster {
  Cluster {
    coordinator: Coordinator.new(offices, target, timeout),
    offices: List.filled_by(offices, id => Office.new(id, timeout)),
  }
}

// Worldwide net bookings, which no node knows.
pub fn Cluster.true_total(self) -> Int { @offices.sum(office => office.count) }

// Whether every office is within an allowance.
pub fn Cluster.is_quiet(self) -> Bool { @offices.all(office => office.allowance is not none) }

pub fn Cluster.book(edit self, now: Duration, office: OfficeId, change: Int) {
  require office < @offices.size

  if @offices[office].book(now, change) is some(report) { @send(:report(report)) }
}

pub fn Cluster.wake_office(edit self, now: Duration, office: OfficeId) {
  require office < @offices.size

  if @offices[office].wake(now) is some(report) { @send(:report(report)) }
}

pub fn Cluster.wake_coordinator(edit self, now: Duration) -> Alert? {
  alert = @coordinator.decide(now)
  for order in @coordinator.take_orders(now) { @send(:order(order)) }
  alert
}

// Hands over a copy of the message, which stays in flight.
pub fn Cluster.deliver(edit self, now: Duration, id: MessageId) -> Alert? {
  require @in_flight.has(id)

  match @in_flight[id] {
    :order(order) => {
      if @offices[order.office].receive(now, order) is some(report) { @send(:report(report)) }
      none
    }
    :report(report) => {
      @coordinator.receive(now, report)
      @wake_coordinator(now)
    }
  }
}

pub fn Cluster.forget(edit self, id: MessageId) { _ = @in_flight.swap_remove(id) }

fn Cluster.send(edit self, message: Message) {
  @in_flight[@sent] = message
  @sent += 1
}
