// What the coordinator and the offices say to each other. Any message may be lost, repeated,
// delayed or overtaken.

// An office's position in the list of offices.
pub type OfficeId = Size

// Which side of the target a total is on. A total that equals the target is above it.
pub type Side = below | above

pub fn side_of(total: Int, target: Int) -> Side {
  claim (result == :below) == (total < target)

  if total < target { :below } else { :above }
}

pub spec fn is_on_side(total: Int, target: Int, side: Side) -> Bool {
  (side == :below) == (total < target)
}

pub table Side.opposite(self) -> Side {
  :below => :above
  :above => :below
}

// Turns a change in net bookings into progress toward the target, or such progress back into a
// change. From above the target, it's cancellations that bring a crossing closer.
pub fn Side.toward_target(self, change: Int) -> Int {
  if self == :below { change } else { -change }
}

// How far an office's net bookings may move toward the target before it has to speak up. The bound
// is a ceiling while the total is below the target, and a floor while it's above.
pub data Allowance { side: Side, bound: Int }

pub fn Allowance.covers(self, count: Int) -> Bool {
  // Other claims use this function. The bound is covered, and so is all that's farther from the
  // target.
  claim result == (count == @bound or (count < @bound) == (@side == :below))

  match @side {
    :below => count <= @bound
    :above => count >= @bound
  }
}

// The lowest and the highest net bookings that an office had during some period.
pub data Span { low: Int, high: Int }

pub fn Span.at(count: Int) -> Span { Span { low: count, high: count } }

pub spec fn Span.has(self, count: Int) -> Bool { @low <= count <= @high }

// The end of the span that's farthest from a crossing, for a total on this side of the target.
pub fn Span.farthest(self, side: Side) -> Int {
  if side == :below { @low } else { @high }
}

pub fn Span.including(self, count: Int) -> Span {
  Span { low: min(@low, count), high: max(@high, count) }
}

pub type Instruction = grant(Allowance) | recall

// From the coordinator. Each new order to an office has the next serial number, and replaces all
// the earlier ones.
pub data Order { office: OfficeId, serial: Int, instruction: Instruction }

// From the coordinator, to an office that has answered order number `serial`. The office makes no
// report for `hush_time`, unless a newer order comes.
pub data Hush { office: OfficeId, serial: Int }

pub const hush_time = 1h

// From an office. Only an office with no allowance speaks, so each report also confirms that it has
// given up all that it was granted, up to and including order number `serial`.
pub data Report {
  office: OfficeId,
  serial: Int,
  count: Int,    // Its net bookings when it sent the report.
  changes: Int,  // How many changes had gone into that count. The newer of two counts has more.
  span: Span,    // Its net bookings from the order that it obeyed before that one, until that one.
}

pub type Message =
  | order(Order)
  | hush(Hush)
  | report(Report)
  | roll_call(OfficeId)
  | here(OfficeId)  // The answer to a roll call.

// The office that the message is to or from.
pub fn Message.office(self) -> OfficeId {
  match self {
    :order(order) => order.office
    :hush(hush) => hush.office
    :report(report) => report.office
    :roll_call(office) | :here(office) => office
  }
}

expect side_of(9, 10) == :below and side_of(10, 10) == :above
expect Span.at(3).including(5).including(4).including(-1) == Span { low: -1, high: 5 }

test "an allowance covers its bound, and nothing nearer the target" {
  ceiling = Allowance { side: :below, bound: 5 }
  expect ceiling.covers(-9) and ceiling.covers(5) and not ceiling.covers(6)
  floor = Allowance { side: :above, bound: 5 }
  expect floor.covers(99) and floor.covers(5) and not floor.covers(4)
}
