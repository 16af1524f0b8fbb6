import ./protocol { Span }

// Decides, expects no alert, and describes the orders that follow, as in "0:<=37 1:recall".
fn Coordinator.orders_at(edit self, now: Duration) -> Text {
  expect @alerts_at(now) == []
  @describe_orders(now)
}

fn Coordinator.alerts_at(edit self, now: Duration) -> List<Alert> { @decide(now).in_order() }

fn Coordinator.describe_orders(edit self, now: Duration) -> Text {
  @take_orders(now).map(message => "{message.office()}:{describe_order(message)}").join(" ")
}

fn describe_order(message: Message) -> Text {
  if message is :hush(_) { return "hush" }
  :order(order) = message else panic("it's neither an order nor a hush")
  match order.instruction {
    :grant(allowance) => "{if allowance.side == :below { "<=" } else { ">=" }}{allowance.bound}"
    :recall => "recall"
  }
}

// The office answers its latest order with this count. Its span is just that, or goes from `low`.
fn Coordinator.hear(edit self, now: Duration, office: Size, count: Int, low: Int? = none) {
  serial = @ledger.accounts[office].serial
  changes = @ledger.accounts[office].changes + 1
  span = if low is some(dip) { Span { low: dip, high: max(count, dip) } } else { Span.at(count) }
  @receive(now, Report { office, serial, count, changes, span })
}

// Two offices, which may each book 37 of the 99 that stay below the target.
fn started() -> Coordinator {
  var coordinator = Coordinator.new(2, 100, 1s)
  expect coordinator.orders_at(0s) == "0:<=37 1:<=37"
  coordinator
}

// Office 0 has overrun the reserve, and has answered the recall. Office 1 hasn't yet.
fn recalling() -> Coordinator {
  var coordinator = started()
  coordinator.hear(100s, 0, 70)
  expect coordinator.orders_at(100s) == "0:recall 1:recall"
  coordinator.hear(100s, 0, 70)
  expect coordinator.orders_at(100s) == ""
  coordinator
}

test "the coordinator is silent until it hears something" {
  var coordinator = started()
  expect coordinator.next_wake() is none
  expect coordinator.orders_at(1h) == ""
}

test "an empty reserve causes no recall while nobody needs more" {
  var coordinator = Coordinator.new(1, 2, 1s)
  expect coordinator.orders_at(0s) == "0:<=1"
  expect coordinator.orders_at(1s) == ""
}

test "an office that runs out gets more from the reserve, and the others aren't disturbed" {
  var coordinator = started()
  coordinator.hear(100s, 0, 38)
  expect coordinator.orders_at(100s) == "0:<=54"
}

test "after a recall, the busy office gets most of the distance that's left" {
  var coordinator = recalling()
  coordinator.hear(100s, 1, 1)
  expect coordinator.orders_at(100s) == "0:<=89 1:<=2"
}

test "an office that was busy loses its share to one that's busy now" {
  var coordinator = Coordinator.new(2, 10_000, 1s)
  _ = coordinator.orders_at(0s)
  for hour, counts in [(4000, 0), (4000, 1000), (4000, 2000), (4000, 3000)] {
    coordinator.hear((hour + 1) * 1h, 0, counts.0)
    coordinator.hear((hour + 1) * 1h, 1, counts.1)
  }

  expect coordinator.alerts_at(4h) == []
  extras = coordinator.ledger.accounts.map(account => account.assumed_count() - account.count)
  expect extras[1] > 2 * extras[0]
}

test "cancellations add to the distance that's divided" {
  var coordinator = recalling()
  coordinator.hear(100s, 1, -51)
  expect coordinator.orders_at(100s) == "0:<=124 1:<=-46"
}

test "a report from before a grant doesn't release it, and the grant is sent again" {
  var coordinator = started()
  coordinator.receive(1s, Report { office: 1, serial: 0, count: 2, changes: 2, span: Span.at(0) })
  expect coordinator.assumed_total() == 74
  expect coordinator.orders_at(1s) == "1:<=37"
}

test "a recall is repeated until it's answered" {
  var coordinator = recalling()
  for due in [101s, 103s] {
    expect coordinator.next_wake() == due
    expect coordinator.orders_at(due) == "1:recall"
  }
}

test "an unreachable office keeps its whole allowance, and the others share the rest" {
  var coordinator = started()
  coordinator.hear(100s, 0, 61)
  expect coordinator.orders_at(100s) == "0:recall 1:recall"
  coordinator.hear(100s, 0, 50)
  expect coordinator.orders_at(106s) == "1:recall"
  expect coordinator.alerts_at(107s) == [:lost(1)]
  expect coordinator.describe_orders(107s) == "0:<=58"
  expect coordinator.assumed_total() == 58 + 37

  // What it hadn't used comes back only when it answers.
  coordinator.hear(1h, 1, 3)
  expect coordinator.assumed_total() == 58 + 3
}

// The counts add up to the target, and a check began at 101s.
fn checking() -> Coordinator {
  var coordinator = recalling()
  coordinator.hear(101s, 1, 30)
  expect coordinator.orders_at(101s) == "0:recall 1:recall"
  coordinator
}

test "a crossing is confirmed by a second round, and then offices get floors" {
  var coordinator = checking()
  coordinator.hear(102s, 0, 80)
  expect coordinator.alerts_at(102s) == []
  coordinator.hear(102s, 1, 30)
  expect coordinator.alerts_at(102s) == [:confirmed(:above, 101s, [])]
  expect coordinator.describe_orders(102s) == "0:>=76 1:>=26"
}

test "counts that reach the target aren't a crossing if one dipped in between" {
  var coordinator = checking()
  coordinator.hear(102s, 0, 70)
  dipped = Span { low: 29, high: 30 }
  serial = coordinator.ledger.accounts[1].serial
  coordinator.receive(102s, Report { office: 1, serial, count: 30, changes: 32, span: dipped })
  expect coordinator.orders_at(102s) == "0:recall 1:recall"
  expect coordinator.side == :below
}

test "a fall is confirmed in the same way" {
  var coordinator = checking()
  for office, count in [70, 30] { coordinator.hear(102s, office, count) }
  expect coordinator.alerts_at(102s) == [:confirmed(:above, 101s, [])]
  expect coordinator.describe_orders(102s) == "0:>=70 1:>=30"

  coordinator.hear(200s, 1, 29)
  for now in [200s, 201s] {
    expect coordinator.orders_at(now) == "0:recall 1:recall"
    for office, count in [70, 29] { coordinator.hear(now + 1s, office, count) }
  }

  expect coordinator.alerts_at(202s) == [:confirmed(:below, 201s, [])]
}

// Office 0 has 70, and office 1 is unreachable with an allowance of 37.
fn assuming() -> Coordinator {
  var coordinator = recalling()
  expect coordinator.alerts_at(106.9s) == []
  expect coordinator.alerts_at(107s) == [:lost(1), :assumed(:above, [1])]
  expect coordinator.describe_orders(107s) == "1:recall"
  expect coordinator.alerts_at(108s) == []
  coordinator
}

test "an assumed crossing is withdrawn if the office had used less" {
  var coordinator = assuming()
  coordinator.hear(1h, 1, 29)
  expect coordinator.alerts_at(1h) == [:back(1), :withdrawn(:above)]
  expect coordinator.describe_orders(1h) == "0:<=70 1:<=29"
}

test "an assumed crossing is withdrawn if the others have cancellations" {
  var coordinator = assuming()
  coordinator.hear(108s, 0, 62)
  expect coordinator.alerts_at(108s) == [:withdrawn(:above)]
}

test "an assumed crossing is checked when the office is back" {
  var coordinator = assuming()
  coordinator.hear(1h, 1, 30)
  expect coordinator.alerts_at(1h) == [:back(1)]
  expect coordinator.describe_orders(1h) == "0:recall 1:recall"
  for office, count in [70, 30] { coordinator.hear(1h, office, count) }
  expect coordinator.alerts_at(1h) == [:confirmed(:above, 1h, [])]
  expect not coordinator.is_assuming()
}

test "an assumed alert names every office that's unreachable, and none that answered" {
  var coordinator = Coordinator.new(4, 100, 1s)
  expect coordinator.orders_at(0s) == "0:<=18 1:<=18 2:<=18 3:<=18"
  coordinator.hear(100s, 1, 46)
  expect coordinator.orders_at(100s) == "0:recall 1:recall 2:recall 3:recall"
  coordinator.hear(100s, 1, 46)
  expect coordinator.alerts_at(107s) == [:lost(0), :lost(2), :lost(3), :assumed(:above, [0, 2, 3])]
}

// A rise was confirmed at 120. Now office 0 has fallen to 66, and office 1 is unreachable with a
// floor of 33.
fn assuming_a_fall() -> Coordinator {
  var coordinator = checking()
  for office, count in [80, 40] { coordinator.hear(102s, office, count) }
  expect coordinator.alerts_at(102s) == [:confirmed(:above, 101s, [])]
  expect coordinator.describe_orders(102s) == "0:>=73 1:>=33"

  coordinator.hear(200s, 0, 66)
  expect coordinator.orders_at(200s) == "0:recall 1:recall"
  coordinator.hear(200s, 0, 66)
  expect coordinator.alerts_at(206.9s) == []
  expect coordinator.alerts_at(207s) == [:lost(1), :assumed(:below, [1])]
  expect coordinator.describe_orders(207s) == "1:recall"
  expect coordinator.alerts_at(208s) == []
  coordinator
}

test "an assumed fall is withdrawn if the office had cancelled less" {
  var coordinator = assuming_a_fall()
  coordinator.hear(1h, 1, 34)
  expect coordinator.alerts_at(1h) == [:back(1), :withdrawn(:below)]
  expect coordinator.describe_orders(1h) == "0:>=66 1:>=34"
}

test "an assumed fall is checked when the office is back" {
  var coordinator = assuming_a_fall()
  coordinator.hear(1h, 1, 33)
  expect coordinator.alerts_at(1h) == [:back(1)]
  expect coordinator.describe_orders(1h) == "0:recall 1:recall"
  for office, count in [66, 33] { coordinator.hear(1h, office, count) }
  expect coordinator.alerts_at(1h) == [:confirmed(:below, 1h, [])]
}

// The fall has stood as assumed for two hours, and office 0 is hushed.
fn hushing() -> Coordinator {
  var coordinator = assuming_a_fall()
  expect coordinator.orders_at(2h + 207s - 1us) == "1:recall"
  expect coordinator.orders_at(2h + 207s) == "0:hush"
  coordinator
}

test "a hushed office is hushed again each time that it reports, and at no other time" {
  var coordinator = hushing()
  expect coordinator.orders_at(3h) == "1:recall"
  coordinator.hear(3h, 0, 60)
  expect coordinator.orders_at(3h) == "0:hush"
}

test "nobody is hushed during an assumed rise" {
  var coordinator = assuming()
  expect coordinator.orders_at(100h) == "1:recall"
}

test "a hushed office is recalled before a fall is withdrawn, and its fresh count decides" {
  var coordinator = hushing()
  coordinator.hear(3h, 0, 67)
  expect coordinator.orders_at(3h) == "0:recall 1:recall"
  expect coordinator.orders_at(3h + 1s) == "0:recall"

  count = each(66, 67)
  coordinator.hear(3h + 2s, 0, count)
  expect coordinator.alerts_at(3h + 2s) == if count == 67 { [:withdrawn(:below)] } else { [] }
  expect coordinator.describe_orders(3h + 2s) == if count == 67 { "0:>=67" } else { "0:hush" }
}

test "a fall that's assumed again has two hours of its own" {
  var coordinator = assuming_a_fall()
  coordinator.hear(1h, 0, 67)
  expect coordinator.alerts_at(1h) == [:withdrawn(:below)]
  coordinator.hear(2h, 0, 66)
  expect coordinator.alerts_at(2h) == [:assumed(:below, [1])]
  expect coordinator.orders_at(4h - 1us) == "1:recall" and coordinator.orders_at(4h) == "0:hush"
}

test "an office that's back is checked at once, along with the hushed" {
  var coordinator = hushing()
  coordinator.hear(3h, 1, 33)
  expect coordinator.alerts_at(3h) == [:back(1)]
  expect coordinator.describe_orders(3h) == "0:recall 1:recall"
  for office, count in [66, 33] { coordinator.hear(3h, office, count) }
  expect coordinator.alerts_at(3h) == [:confirmed(:below, 3h, [])]
}

test "when a late answer confirms a fall, the hushed are recalled before anything is granted" {
  var coordinator = hushing()
  coordinator.hear(3h, 1, 33)
  expect coordinator.alerts_at(3h) == [:back(1)]
  coordinator.hear(3h, 0, 66)
  expect coordinator.alerts_at(4h) == [:lost(1)]
  expect coordinator.describe_orders(4h) == "0:hush 1:recall"

  coordinator.hear(5h, 1, 33)
  expect coordinator.alerts_at(5h) == [:back(1), :confirmed(:below, 3h, [])]
  expect coordinator.describe_orders(5h) == "0:recall 1:recall"
}

test "once the hushed are recalled, a late answer to an older check doesn't confirm the fall" {
  var coordinator = hushing()
  coordinator.hear(3h, 1, 33)
  expect coordinator.alerts_at(3h) == [:back(1)]
  coordinator.hear(3h, 0, 66)
  expect coordinator.alerts_at(4h) == [:lost(1)]

  // Office 0 recovers, and is lost before it can answer the recall.
  coordinator.hear(5h, 0, 67)
  expect coordinator.orders_at(5h) == "0:recall 1:recall"
  coordinator.hear(5h + 1s, 1, 33)
  expect coordinator.alerts_at(5h + 7s) == [:lost(0), :back(1), :withdrawn(:below)]
}

test "an office stays lost until it answers the recall, whatever else it says" {
  var coordinator = assuming()
  coordinator.receive(1h, Report { office: 1, serial: 1, count: 38, changes: 38, span: Span.at(0) })
  expect coordinator.alerts_at(1h) == []
}

// Office 1 is unreachable with a ceiling of 37. Office 0 has 100, and a check began at 200s.
fn checking_without_one() -> Coordinator {
  var coordinator = assuming()
  coordinator.hear(150s, 0, 99)
  expect coordinator.orders_at(150s) == "1:recall"
  coordinator.hear(200s, 0, 100)
  expect coordinator.orders_at(200s) == "0:recall 1:recall"
  coordinator
}

fn risen_without_one() -> Coordinator {
  var coordinator = checking_without_one()
  coordinator.hear(201s, 0, 108, low: 100)
  expect coordinator.alerts_at(201s) == [:confirmed(:above, 200s, [1])]
  expect coordinator.describe_orders(201s) == "0:>=105"
  coordinator
}

test "an office that a rise was confirmed without keeps its ceiling, and counts as 0" {
  coordinator = risen_without_one()
  expect coordinator.ledger.accounts[1].held()?.bound == 37 and coordinator.assumed_total() == 105
}

test "it gets a floor when it's back" {
  var coordinator = risen_without_one()
  coordinator.hear(1h, 1, 50)
  expect coordinator.alerts_at(1h) == [:back(1)]
  expect coordinator.ledger.accounts[1].held()?.side == :above
}

test "if the others fall short, the fall is only assumed until it's back" {
  var coordinator = risen_without_one()
  coordinator.hear(300s, 0, 10)
  expect coordinator.alerts_at(300s) == [:assumed(:below, [1])]
  expect coordinator.describe_orders(300s) == "1:recall"

  coordinator.hear(1h, 1, 50)
  expect coordinator.alerts_at(1h) == [:back(1)]
  for office, count in [10, 50] { coordinator.hear(1h, office, count) }
  expect coordinator.alerts_at(1h) == [:confirmed(:below, 1h, [])]
}

test "one answer can confirm a rise, and give grounds to assume a fall" {
  var coordinator = checking_without_one()
  coordinator.hear(201s, 0, 99, low: 100)
  expect coordinator.alerts_at(201s) == [:confirmed(:above, 200s, [1]), :assumed(:below, [1])]
}

test "a dip below the target keeps a rise from being confirmed without the missing" {
  var coordinator = checking_without_one()
  coordinator.hear(201s, 0, 100, low: 99)
  expect coordinator.orders_at(201s) == "0:recall"
}

test "an office that comes back during a check that didn't ask it adds nothing to that check" {
  low = each(99, 100)
  var coordinator = checking_without_one()
  coordinator.hear(201s, 1, 30)
  expect coordinator.alerts_at(201s) == [:back(1)]
  coordinator.hear(202s, 0, 100, low)
  expect coordinator.decide(202s).confirmation
    == if low == 100 { :confirmed(:above, 200s, []) } else { none }
  expect coordinator.ledger.accounts[1].assumed_count() > 0
}

test "an office that's lost during a check is done without, if the others are enough" {
  var coordinator = checking()
  coordinator.hear(102s, 0, 100)
  expect coordinator.alerts_at(107.9s) == []
  expect coordinator.alerts_at(108s) == [:lost(1), :confirmed(:above, 101s, [1])]
  expect coordinator.assumed_total() == 100
}

test "a late answer completes its check, though a newer one has begun" {
  var coordinator = checking()
  coordinator.hear(102s, 0, 100, low: 70)
  expect coordinator.alerts_at(108s) == [:lost(1), :assumed(:above, [1])]
  expect coordinator.describe_orders(108s) == "0:recall 1:recall"

  // Office 0 is lost in turn. It answered the first check, so that one doesn't do without it.
  coordinator.hear(109s, 1, 30)
  expect coordinator.alerts_at(115s) == [:lost(0), :back(1), :confirmed(:above, 101s, [])]
}

// The roll was called at 50s, and only office 0 has answered.
fn calling() -> Coordinator {
  var coordinator = started()
  coordinator.call_roll(50s)
  expect coordinator.orders_at(50s) == "" and coordinator.take_calls(50s) == [0, 1]
  coordinator.receive_here(0)
  coordinator
}

test "a roll call is repeated as a recall is, and its office is lost after 7 timeouts" {
  var coordinator = calling()
  for due in [51s, 53s, 57s, 65s, 81s, 113s, 145s] {
    expect coordinator.next_wake() == due
    expect coordinator.alerts_at(due) == if due == 57s { [:lost(1)] } else { [] }
    expect coordinator.take_calls(due) == [1]
  }

  expect coordinator.assumed_total() == 74
}

test "the roll skips an office that owes an answer" {
  var called = calling(), recalled = recalling()
  called.call_roll(50.5s)
  recalled.call_roll(100.5s)
  expect called.take_calls(50.5s) == [0] and recalled.take_calls(100.5s) == [0]
}

test "even a stale report answers a roll call" {
  var coordinator = calling()
  expect coordinator.alerts_at(57s) == [:lost(1)]
  coordinator.receive(60s, Report { office: 1, serial: 0, count: 2, changes: 2, span: Span.at(0) })
  expect coordinator.alerts_at(60s) == [:back(1)] and coordinator.take_calls(60s) == []
}

test "a grant neither waits for a roll call nor replaces it" {
  var coordinator = calling()
  coordinator.hear(50.5s, 0, 38)
  expect coordinator.orders_at(50.5s) == "0:<=54" and coordinator.take_calls(51s) == [1]
}

test "a recall takes a call's place and its deadline, and only its own answer ends the wait" {
  var coordinator = calling()
  coordinator.hear(55.5s, 0, 70)
  expect coordinator.orders_at(55.5s) == "0:recall 1:recall" and coordinator.take_calls(55.5s) == []
  coordinator.hear(56s, 0, 70)
  coordinator.receive_here(1)
  expect coordinator.orders_at(56.5s) == "1:recall"
  expect coordinator.next_wake() == 57s
  expect coordinator.alerts_at(57s) == [:lost(1), :assumed(:above, [1])]

  coordinator.receive_here(1)
  expect coordinator.alerts_at(58s) == []
}

test "an office that a roll call has lost isn't waited for again" {
  var coordinator = calling()
  expect coordinator.alerts_at(57s) == [:lost(1)]
  coordinator.hear(100s, 0, 70)
  expect coordinator.orders_at(100s) == "0:recall 1:recall"
  coordinator.hear(100s, 0, 70)
  expect coordinator.alerts_at(100s) == [:assumed(:above, [1])]
}
