// Scenarios for the random runs in other tests.
import random
import ./bookings { Demand }
import ./network { Faults, Outage }
import ./period { Period }
import ./simulation { Scenario }

// Half an hour with a small target, and storms that take the total back over it. Storms and
// outages may overlap, and some outlast the run.
pub fn random_scenario(seed: Int) -> Scenario {
  var rng = random.new(seed)
  offices = u16(rng.between(1, 5))
  storms = List.filled_by(rng.below(4), _ => random_period(edit rng))
  outages = List.filled_by(rng.below(5), _ => {
    Outage { office: rng.below(offices), period: random_period(edit rng) }
  })

  Scenario {
    target: rng.between(1, 60),
    demand: Demand {
      offices,
      duration: 30m,
      per_hour: u32(rng.between(100, 1500)),
      cancellations: rng.between(10, 50),
      storms,
    },
    faults: Faults {
      latency: pick(edit rng, [1, 300, 2_000, 9_000]) * 1ms,
      loss: pick(edit rng, [0, 0, 0, 5, 5, 30, 70, 100]),
      duplicates: pick(edit rng, [0, 10, 100]),
      outages,
    },
    seed,
    roll_call: if rng.chance(0.5) { none } else { pick(edit rng, [60, 75, 300, 900]) * 1s },
  }
}

fn random_period(edit rng: random.Rng) -> Period {
  longest = if rng.chance(0.2) { 3h } else { 8m }
  from = rng.below(1800) * 1s
  Period { from, to: from + rng.between(1, longest.seconds()) * 1s }
}

fn pick(edit rng: random.Rng, choices: [Int]) -> Int { choices[rng.below(choices.size)] }
