// A made-up network between the coordinator and the offices, which decides each message's fate.
import random
import ./bookings { Percent }
import ./period { Period }
import ./protocol { OfficeId }
import ./retry { Timeout }
import ./timetable { Timetable }

// A time when nothing gets to or from an office. It's written as OFFICE:FROM..TO, as in 3:90m..2h,
// where the first office is 1.
pub data Outage { office: OfficeId, period: Period }

pub Outage is Shown {
  fn text(self) -> Text { "{@office + 1}:{@period}" }
}

pub Outage is FromText {
  misfit = "must be an office, a start and a later end, such as 3:90m..2h"

  fn read(text: Str) -> Outage? {
    (number, period) = text.cut(':')
    office = try OfficeId.of(try number.parse_digits(10) - 1)
    Outage { office, period: try Period.read(try period) }
  }
}

pub type Latency = Duration where it >= 1ms, "must be at least 1ms"

pub data Faults {
  latency: Latency,  // The longest that a message takes. The quickest take a tenth of it.
  loss: Percent = 0,
  duplicates: Percent = 0,
  outages: List<Outage> = [],
}

// A timeout that's longer than any round trip.
pub fn Faults.timeout(self) -> Timeout { @latency * 2 + 1s }

pub type Network {
  faults: Faults,
  outages: List<Timetable>,  // For each office.
}

pub fn Network.new(offices: Size, faults: Faults) -> Network {
  var periods = List.filled(offices, List<Period>())
  for outage in faults.outages { periods[outage.office].push(outage.period) }
  Network { faults, outages: periods.map(own => Timetable.of(own)) }
}

// The times at which copies of a message that's sent now will arrive, earliest first.
pub fn Network.arrivals(
  self,
  edit rng: random.Rng,
  now: Duration,
  office: OfficeId,
) -> List<Duration> {
  outages = @outages[office]
  if outages.has(now) or rng.below(100) < @faults.loss { return [] }

  copies = if rng.below(100) < @faults.duplicates { 2 } else { 1 }
  var times = List<Duration>()
  for _ in 0..copies {
    arrival = now + rng.between(@faults.latency.micros() / 10, @faults.latency.micros()) * 1us
    if not outages.has(arrival) { times.push(arrival) }
  }

  times.sort()
  times
}
