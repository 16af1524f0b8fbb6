// The rules that the coordinator follows. It divides the distance to the target into allowances,
// and keeps some in reserve. An office that runs out gets more from the reserve. When that's low,
// the coordinator recalls every allowance, and divides the distance that's left.
//
// Its driver calls `decide` and then `take_orders`: at the start, after each `receive`, and at
// `next_wake`.
import ./account { Account }
import ./protocol { Order, Report, Side }
import ./retry { Timeout }
import ./shares

// Allowances are recalled when they could add up to more than this many times the reserve.
const recall_ratio = 16

pub type Target = Int where it >= 1

pub type Coordinator {
  pub readonly target: Target,
  timeout: Timeout,
  pub readonly accounts: List<Account>,
  pub readonly side: Side = :below,
}

pub fn Coordinator.new(offices: Size, target: Target, timeout: Timeout) -> Coordinator {
  Coordinator { target, timeout, accounts: List.filled(offices, Account {}) }
}

// The worldwide total, if every office has used all that it may be holding.
pub fn Coordinator.assumed_total(self) -> Int { @accounts.sum(account => account.assumed_count()) }

// How far `total` can move toward the target without crossing it. It's negative if it has crossed.
fn room(total: Int, target: Target, side: Side) -> Int {
  match side {
    :below => target - 1 - total
    :above => total - target
  }
}

pub fn Coordinator.receive(edit self, now: Duration, report: Report) {
  require report.office < @accounts.size

  @accounts[report.office].receive(now, report)
}

pub fn Coordinator.decide(edit self, now: Duration) {
  if @accounts.any(account => account.is_awaited(now, @timeout)) { return }

  reserve = room(@assumed_total(), @target, @side)
  if reserve >= 0 and reserve * recall_ratio >= @accounts.sum(account => account.recallable()) {
    grant_released(edit @accounts, now, @side, reserve)
  } else {
    for edit account in @accounts { account.recall(now) }
  }
}

// Gives each office that has no allowance its share of the reserve.
fn grant_released(edit accounts: [Account], now: Duration, side: Side, reserve: Int) {
  extras = shares.divide(reserve, accounts.map(account => account.pace), side)
  for office in 0..accounts.size {
    if accounts[office].is_released() { accounts[office].grant(now, side, extras[office]) }
  }
}

// Returns the orders that are due to be sent.
pub fn Coordinator.take_orders(edit self, now: Duration) -> List<Order> {
  var orders = List<Order>()
  for office in 0..@accounts.size {
    if @accounts[office].take_due(now, @timeout) is some(instruction) {
      orders.push(Order { office, serial: @accounts[office].serial, instruction })
    }
  }

  orders
}

pub fn Coordinator.next_wake(self) -> Duration? {
  @accounts.filter_map(account => account.next_send?.due).min()
}
