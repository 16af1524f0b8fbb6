fn ceiling(serial: Int, bound: Int) -> Order {
  Order { office: 0, serial, instruction: :grant(Allowance { side: :below, bound }) }
}

fn recall(serial: Int) -> Order { Order { office: 0, serial, instruction: :recall } }

fn office_allowed(bound: Int) -> Office {
  var office = Office.new(0, 1s)
  expect office.receive(0s, ceiling(1, bound)) is none
  office
}

test "an office is silent until its net bookings pass its allowance" {
  var office = office_allowed(3)
  expect office.book(1s, 3) is none
  expect office.book(2s, -2) is none
  expect office.book(3s, 2) is none
  expect office.wake(1h) is none
  expect office.book(1h, 1) is some(Report { serial: 1, count: 4, .. })
  expect office.allowance is none
}

test "above the target, it's cancellations that use up an allowance" {
  var office = office_allowed(9)
  _ = office.book(0s, 5)
  floor = Order { office: 0, serial: 2, instruction: :grant(Allowance { side: :above, bound: 4 }) }
  expect office.receive(1s, floor) is none
  expect office.book(2s, 100) is none
  expect office.book(3s, -101) is none
  expect office.book(4s, -1) is some(Report { count: 3, .. })
}

test "an office repeats its report, with its latest count, until it gets an allowance" {
  var office = office_allowed(0)
  expect office.book(10s, 1) is not none
  expect office.book(10s, 1) is none
  expect office.wake(10.5s) is none
  expect office.wake(11s) is some(Report { count: 2, .. })
  expect office.next_wake() == 13s
  expect office.receive(12s, ceiling(2, 5)) is none
  expect office.next_wake() is none
}

test "an allowance that ran out on its way is given up at once" {
  var office = Office.new(0, 1s)
  _ = office.book(0s, 7)
  expect office.receive(1s, ceiling(1, 6)) is some(Report { serial: 1, count: 7, .. })
}

test "a late or repeated grant doesn't bring back an allowance that was given up" {
  var office = office_allowed(5)
  expect office.receive(1s, recall(3)) is not none
  expect office.receive(2s, ceiling(each(1, 2), 5)) is none
  expect office.allowance is none
}

test "a late recall doesn't take a newer allowance" {
  var office = office_allowed(5)
  _ = office.receive(1s, ceiling(3, 9))
  expect office.receive(2s, recall(2)) is none
  expect office.allowance?.bound == 9
}

test "a recall is answered with the span since the order before, each time it's asked" {
  var office = Office.new(0, 1s)
  _ = office.book(0s, 2)
  expect office.receive(0s, ceiling(1, 10)) is none
  for change in [6, -7, 1] { _ = office.book(1s, change) }
  span = Span { low: 1, high: 8 }
  expect office.receive(2s, recall(2))
    == Report { office: 0, serial: 2, count: 2, changes: 4, span }
  _ = office.book(3s, 20)
  expect office.receive(4s, recall(2))
    == Report { office: 0, serial: 2, count: 22, changes: 5, span }
  expect office.receive(5s, recall(3))?.span == Span { low: 2, high: 22 }
}

// The times of the office's next reports, in seconds, if it hears nothing more.
fn Office.retry_times(edit self) -> List<Int> {
  List.filled_by(7, _ => {
    due = @next_wake() else panic("an office with no allowance has a report scheduled")
    expect @wake(due) is not none
    due.seconds()
  })
}

test "the wait between an office's reports doubles, up to 32 timeouts" {
  var ran_out = office_allowed(0), overtaken = office_allowed(9), recalled = office_allowed(9)
  _ = ran_out.book(100s, 1)
  expect ran_out.retry_times() == [101, 103, 107, 115, 131, 163, 195]

  _ = overtaken.receive(100s, ceiling(2, -1))
  expect overtaken.retry_times() == [101, 103, 107, 115, 131, 163, 195]

  _ = recalled.receive(100s, recall(2))
  expect recalled.retry_times() == [104, 112, 128, 160, 192, 224, 256]
}

fn hush(serial: Int) -> Hush { Hush { office: 0, serial } }

test "a hush puts the next report off for an hour, and a new order ends that" {
  var office = office_allowed(9)
  _ = office.receive(100s, recall(2))
  office.receive_hush(101s, hush(2))
  expect office.retry_times()[..3] == [3701, 3733, 3765]

  office.receive_hush(2h, hush(2))
  expect office.receive(2h, recall(3)) is not none
  expect office.next_wake() == 2h + 4s
}

test "a hush that a new order has overtaken is ignored" {
  var office = office_allowed(9)
  _ = office.receive(100s, recall(3))
  office.receive_hush(101s, hush(2))
  expect office.next_wake() == 104s
}
