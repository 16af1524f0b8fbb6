// A made-up stream of bookings and cancellations. The first office is the largest, the second is
// half its size, the third is a third of it, and so on. Each has its own time zone, and is nine
// times as busy at noon as at midnight, so the busiest office changes through the day.
import math { tau }
import random
import ./period { Period }
import ./protocol { OfficeId }
import ./timetable { Timetable }

pub type OfficeCount = u16 where it >= 1, "must be at least 1"
pub type Percent = Int where 0 <= it <= 100, "must be from 0 to 100"

// The share of changes that are cancellations during a storm.
const storm_cancellations = 85

// How far an office's trade swings above and below its average in a day.
const daily_swing = 0.8

// Each office's time zone is this part of a day from the last one's, which spreads any number of
// them round the world.
const zone_step = 0.382

pub data Demand {
  offices: OfficeCount,
  duration: Duration,
  per_hour: u32,  // Bookings and cancellations worldwide, on average.
  cancellations: Percent,
  storms: List<Period> = [],
}

// `net` seats are booked in one step, or cancelled if it's negative. A made-up change is one seat.
pub data Change { at: Duration, office: OfficeId, net: Int }

pub type Stream {
  demand: Demand,
  storms: Timetable,
  rng: random.Rng,
  size_totals: List<F64>,  // The running total of the offices' sizes.
  counts: List<Int>,
  hours: F64 = 0.0,
}

pub fn Stream.new(demand: Demand, take rng: random.Rng) -> Stream {
  var size_totals = List<F64>(), total = 0.0
  for rank in 1..=Int(demand.offices) {
    total += 1.0 / F64(rank)
    size_totals.push(total)
  }

  storms = Timetable.of(demand.storms)
  Stream { demand, storms, rng, size_totals, counts: List.filled(demand.offices, 0) }
}

// Customers turn up at random at the noon rate, and are thinned out by their office's time of day.
pub Stream is Iterator {
  fn next(edit self) -> Change? {
    if @demand.per_hour == 0 { return none }

    loop {
      @hours -= (1.0 - @rng.float()).ln() / (F64(@demand.per_hour) * (1.0 + daily_swing))
      at = try Duration.from_float_seconds(@hours * 3600.0)
      if at >= @demand.duration { return none }

      office = @pick_office()
      if not @rng.chance(share_of_noon_rate(office, @hours)) { continue }

      // An office can only cancel a booking that it has made.
      net = if @rng.below(100) < @cancellations_at(at) { -1 } else { 1 }
      if @counts[office] + net < 0 { continue }

      @counts[office] += net
      return Change { at, office, net }
    }
  }
}

fn Stream.pick_office(edit self) -> OfficeId {
  last = @size_totals.size - 1
  point = @rng.float() * @size_totals[last]
  @size_totals[..last].partition_point(total => total <= point)
}

fn share_of_noon_rate(office: OfficeId, hours: F64) -> F64 {
  local_days = hours / 24.0 + zone_step * F64(office)
  (1.0 - daily_swing * (tau * local_days).cos()) / (1.0 + daily_swing)
}

fn Stream.cancellations_at(self, now: Duration) -> Percent {
  if @storms.has(now) { storm_cancellations } else { @demand.cancellations }
}
