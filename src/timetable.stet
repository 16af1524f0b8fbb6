// Any number of periods, arranged so that it's quick to say whether a time is in one of them. They
// may overlap, touch, repeat and come in any order.
import ./period { Period }

pub type Timetable { starts: List<Duration>, ends: List<Duration> }

pub fn Timetable.of(periods: [Period]) -> Timetable {
  Timetable {
    starts: periods.map(period => period.from).sorted(),
    ends: periods.map(period => period.to).sorted(),
  }
}

// Some period is under way if more have started than have ended.
pub fn Timetable.has(self, now: Duration) -> Bool {
  @starts.partition_point(at => at <= now) > @ends.partition_point(at => at <= now)
}

test "a time is in the timetable exactly if it's in one of the periods" (pairs: List<(u8, u8)>) {
  periods = pairs.first_items(8).map(((start, length)) => {
    from = Int(start) % 16 * 1h
    Period { from, to: from + (1 + Int(length) % 4) * 1h }
  })

  timetable = Timetable.of(periods)
  for hour in 0..=20 {
    for now in [hour * 1h - 1us, hour * 1h] {
      expect timetable.has(now) == periods.any(period => period.has(now))
    }
  }
}
