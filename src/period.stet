// A stretch of a run, written as FROM..TO, as in 90m..2h.
import time

pub data Period { from: Duration, to: Duration } where 0s <= from < to

pub fn Period.has(self, now: Duration) -> Bool { @from <= now < @to }

pub Period is Shown {
  fn text(self) -> Text { "{time.format_duration(@from)}..{time.format_duration(@to)}" }
}

pub Period is FromText {
  misfit = "must be a start and a later end, such as 90m..2h"

  fn read(text: Str) -> Period? {
    (start, end) = text.cut_text("..")
    from = try time.parse_duration(start)
    to = try time.parse_duration(try end)
    if 0s <= from < to { Period { from, to } } else { none }
  }
}

expect Period.read("90m..2h") == Period { from: 90m, to: 2h }
expect Period.read(each("", "2h", "2h..", "2h..2h", "3h..2h", "-1h..2h", "1..2")) is none

test "a period includes its start, but not its end" {
  period = Period { from: 1h, to: 2h }
  expect period.has(1h) and not period.has(2h) and not period.has(59m)
}
