const one_day = Demand { offices: 4, duration: 24h, per_hour: 1000, cancellations: 20 }

fn changes(demand: Demand, seed: Int = 1) -> List<Change> {
  Stream.new(demand, random.new(seed)).list()
}

test "a seed always gives the same stream" {
  expect changes(one_day) == changes(one_day)
  expect changes(one_day) != changes(one_day, seed: 2)
}

test "a stream has about the rate and the cancellations that were asked for" {
  day = changes(one_day)
  expect 23_500 < day.size < 24_500
  expect 4_500 < day.count(change => change.net == -1) < 5_100
}

test "the first office is the largest, but not at its midnight" {
  day = changes(one_day)
  night = day.filter(change => change.at < 2h)
  expect day.count(change => change.office == 0) > 3 * day.count(change => change.office == 3)
  expect night.count(change => change.office == 0) < night.count(change => change.office == 1)
}

test "over a whole day, office k has 1/k of the first office's trade" {
  day = changes(Demand { ..one_day, offices: 8, per_hour: 5000 })
  first = day.count(change => change.office == 0)
  for rank in 2..=8 {
    expect 95 <= day.count(change => change.office == rank - 1) * rank * 100 / first <= 105
  }
}

test "net bookings fall during a storm" {
  storm = Period { from: 12h, to: 14h }
  day = changes(Demand { ..one_day, storms: [storm] })
  expect day.filter(change => storm.has(change.at)).sum(change => change.net) < -1000
}

test "every storm takes effect, in any order, and only while it lasts" {
  storms = [
    Period { from: 18h, to: 19h },
    Period { from: 6h, to: 7h },
    Period { from: 12h, to: 13h },
  ]
  day = changes(Demand { ..one_day, storms })
  for hour in 0..24 {
    within = day.filter(change => change.at / 1h == hour)
    percent = within.count(change => change.net == -1) * 100 / within.size
    expect if hour is 6 | 12 | 18 { 80 <= percent <= 90 } else { 15 <= percent <= 25 }
  }
}

test "changes come in order, and no office cancels more than it has booked" (
  offices: OfficeCount,
  per_hour: u8,
  cancellations: Percent,
  seed: u8,
) {
  var counts = Map<Int, Int>(), now = 0s
  for change in changes(Demand { offices, duration: 1h, per_hour, cancellations }, seed) {
    expect now <= change.at < 1h and change.office < offices
    now = change.at
    counts.get_or_insert(change.office, 0) += change.net
    expect counts[change.office] >= 0
  }
}
