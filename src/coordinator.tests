import ./protocol { Span }

// Decides, and describes the orders that follow, as in "0:<=37 1:recall".
fn Coordinator.orders_at(edit self, now: Duration) -> Text {
  @decide(now)
  @take_orders(now)
    .map(order => match order.instruction {
      :grant(allowance) if allowance.side == :below => "{order.office}:<={allowance.bound}"
      :grant(allowance) => "{order.office}:>={allowance.bound}"
      :recall => "{order.office}:recall"
    })
    .join(" ")
}

// The office reports, having obeyed its latest order.
fn Coordinator.hear(edit self, now: Duration, office: Size, count: Int) {
  @receive(now, Report { office, serial: @accounts[office].serial, count, span: Span.at(count) })
}

// Two offices, which may each book 37 of the 99 that stay below the target.
fn started() -> Coordinator {
  var coordinator = Coordinator.new(2, 100, 1s)
  expect coordinator.orders_at(0s) == "0:<=37 1:<=37"
  coordinator
}

// Office 0 has overrun the reserve, and has answered the recall. Office 1 hasn't yet.
fn recalling() -> Coordinator {
  var coordinator = started()
  coordinator.hear(100s, 0, 70)
  expect coordinator.orders_at(100s) == "0:recall 1:recall"
  coordinator.hear(100s, 0, 70)
  expect coordinator.orders_at(100s) == ""
  coordinator
}

test "the coordinator is silent until it hears something" {
  var coordinator = started()
  expect coordinator.next_wake() is none
  expect coordinator.orders_at(1h) == ""
}

test "an office that runs out gets more from the reserve, and the others aren't disturbed" {
  var coordinator = started()
  coordinator.hear(100s, 0, 38)
  expect coordinator.orders_at(100s) == "0:<=54"
}

test "after a recall, the busy office gets most of the distance that's left" {
  var coordinator = recalling()
  coordinator.hear(100s, 1, 1)
  expect coordinator.orders_at(100s) == "0:<=89 1:<=2"
}

test "cancellations add to the distance that's divided" {
  var coordinator = recalling()
  coordinator.hear(100s, 1, -51)
  expect coordinator.orders_at(100s) == "0:<=124 1:<=-46"
}

test "a report from before a grant doesn't release it, and the grant is sent again" {
  var coordinator = started()
  coordinator.receive(1s, Report { office: 1, serial: 0, count: 2, span: Span.at(0) })
  expect coordinator.assumed_total() == 74
  expect coordinator.orders_at(1s) == "1:<=37"
}

test "a recall is repeated until it's answered" {
  var coordinator = recalling()
  for due in [101s, 103s] {
    expect coordinator.next_wake() == due
    expect coordinator.orders_at(due) == "1:recall"
  }
}

test "an unreachable office keeps its whole allowance, and the others share the rest" {
  var coordinator = started()
  coordinator.hear(100s, 0, 61)
  expect coordinator.orders_at(100s) == "0:recall 1:recall"
  coordinator.hear(100s, 0, 50)
  expect coordinator.orders_at(106s) == "1:recall"
  expect coordinator.orders_at(107s) == "0:<=58"
  expect coordinator.assumed_total() == 58 + 37

  // What it hadn't used comes back only when it answers.
  coordinator.hear(1h, 1, 3)
  expect coordinator.assumed_total() == 58 + 3
}
