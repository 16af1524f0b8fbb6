const lunch = Outage { office: 2, period: Period { from: 12h, to: 13h } }

expect Outage.read("3:12h..13h") == lunch
expect Outage.read("{lunch}") == lunch
expect Outage.read(each("", "3", "3:", "0:1h..2h", "-1:1h..2h", "x:1h..2h", "3:2h..1h")) is none

test "messages are lost and repeated about as often as was asked" {
  network = Network.new(3, Faults { latency: 1s, loss: 30, duplicates: 10 })
  var rng = random.new(1), copies = List<Int>()
  for _ in 0..10_000 {
    times = network.arrivals(edit rng, 1h, 0)
    expect times.is_sorted() and times.all(at => 1h + 100ms <= at <= 1h + 1s)
    copies.push(times.size)
  }

  expect 2_850 < copies.count(n => n == 0) < 3_150
  expect 600 < copies.count(n => n == 2) < 800
}

test "an outage stops that office's messages, even those that are on their way" {
  network = Network.new(3, Faults { latency: 1s, outages: [lunch] })
  var rng = random.new(1)
  for now in [12h - 50ms, 12h, 13h - 50ms] {
    expect network.arrivals(edit rng, now, 2).size == 0
    expect network.arrivals(edit rng, now, 1).size == 1
  }

  for now in [12h - 2s, 13h] { expect network.arrivals(edit rng, now, 2).size == 1 }
}

test "every outage takes effect, for one office or for several" {
  dinner = Period { from: 18h, to: 19h }
  outages = [Outage { office: 2, period: dinner }, lunch, Outage { office: 0, period: dinner }]
  network = Network.new(3, Faults { latency: 1s, outages })
  var rng = random.new(1)
  office = each(0..3)
  hour = each(0..24)
  is_cut_off = (office, hour) is (2, 12) | (2, 18) | (0, 18)
  expect network.arrivals(edit rng, hour * 1h + 30m, office).is_empty() == is_cut_off
}
