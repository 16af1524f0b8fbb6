// Scenarios for the random runs in other tests.
import random
import ./audit
import ./bookings { Change, Demand }
import ./group { Group }
import ./network { Faults, Outage }
import ./period { Period }
import ./simulation { Scenario }

// Half an hour with a small target, and storms that take the total back over it. Storms and
// outages may overlap, and some outlast the run.
pub fn random_scenario(seed: Int) -> Scenario {
  var rng = random.new(seed)
  offices = u16(rng.between(1, 5))
  storms = List.filled_by(rng.below(4), _ => random_period(edit rng))
  outages = List.filled_by(rng.below(5), _ => {
    Outage { office: rng.below(offices), period: random_period(edit rng) }
  })

  Scenario {
    target: rng.between(1, 60),
    demand: Demand {
      offices,
      duration: 30m,
      per_hour: u32(rng.between(100, 1500)),
      cancellations: rng.between(10, 50),
      storms,
    },
    faults: Faults {
      latency: pick(edit rng, [1, 300, 2_000, 9_000]) * 1ms,
      loss: pick(edit rng, [0, 0, 0, 5, 5, 30, 70, 100]),
      duplicates: pick(edit rng, [0, 10, 100]),
      outages,
    },
    seed,
    roll_call: if rng.chance(0.5) { none } else { pick(edit rng, [60, 75, 300, 900]) * 1s },
  }
}

// The same, with groups in no order. They may cancel more than an office has.
pub fn with_any_groups(seed: Int) -> Scenario {
  var scenario = random_scenario(seed), rng = random.stream(seed, 2)
  for _ in 0..rng.between(1, 8) {
    size = rng.between(1, pick(edit rng, [3, 30, 30, 100, 1_000_000]))
    group = Change {
      office: rng.below(scenario.demand.offices),
      at: random_instant(edit rng, scenario),
      net: if rng.chance(0.5) { size } else { -size },
    }

    scenario.groups.push(group)

    // Some are undone, at once or later.
    if rng.chance(0.3) {
      at = max(group.at, random_instant(edit rng, scenario))
      scenario.groups.push(Change { ..group, at, net: -group.net })
    }
  }

  scenario
}

// The same, without the groups that would take an office below 0, which the command refuses.
pub fn with_groups(seed: Int) -> Scenario {
  sample = with_any_groups(seed)
  var scenario = Scenario { ..sample, groups: [] }
  for group in sample.groups {
    scenario.groups.push(group)
    if audit.first_below_zero(scenario) is not none { _ = scenario.groups.pop() }
  }

  scenario
}

// Eight hours in which the total rises, and falls while the first office is cut off. The others'
// counts may recover and fall again, and they may be cut off too.
pub fn long_fall(seed: Int) -> Scenario {
  var rng = random.new(seed), groups = List<Group>()
  offices = rng.between(2, 4)
  for office in 0..offices { groups.push(Change { office, at: 0s, net: 500 }) }

  // Each swing is a cancellation, and then a booking that may or may not make up for it.
  for office in 1..offices {
    var at = rng.between(20 * 60, 40 * 60) * 1s
    for _ in 0..2 {
      groups.push(Change { office, at, net: -200 })
      at += rng.between(100 * 60, 210 * 60) * 1s
      groups.push(Change { office, at, net: pick(edit rng, [20, 150, 200, 400]) })
      at += rng.between(1, 20 * 60) * 1s
    }
  }

  back_at = rng.between(2 * 3600, 10 * 3600) * 1s
  var outages: List<Outage> = [Outage { office: 0, period: Period { from: 15m, to: back_at } }]
  for _ in 0..rng.below(4) {
    from = if rng.chance(0.5) { back_at + rng.between(-60, 60) * 1s } else { rng.below(480) * 1m }
    to = from + rng.between(1, pick(edit rng, [300, 3 * 3600])) * 1s
    outages.push(Outage { office: rng.below(offices), period: Period { from, to } })
  }

  Scenario {
    target: offices * 500 - 100,
    demand: Demand {
      offices: u16(offices),
      duration: 8h,
      per_hour: u32(pick(edit rng, [0, 10, 30])),
      cancellations: 50,
    },
    faults: Faults {
      latency: pick(edit rng, [2, 2, 9, 50, 60]) * 1s,
      loss: pick(edit rng, [0, 0, 5, 30, 60]),
      duplicates: pick(edit rng, [0, 10, 100]),
      outages,
    },
    seed,
    roll_call: if rng.chance(0.7) { none } else { 20m },
    groups,
  }
}

// It's often at an end of the bookings, or tied with a roll call, a made-up change or a group.
fn random_instant(edit rng: random.Rng, scenario: Scenario) -> Duration {
  match rng.below(8) {
    0 => if rng.chance(0.5) { 0s } else { 30m - 1us }
    1 => rng.below(6) * 5m
    2 => rng.choice(audit.changes_of(scenario))?.at else 0s
    3 => scenario.groups.last()?.at else 0s
    else => rng.below(1_800_000) * 1ms
  }
}

fn random_period(edit rng: random.Rng) -> Period {
  longest = if rng.chance(0.2) { 3h } else { 8m }
  from = rng.below(1800) * 1s
  Period { from, to: from + rng.between(1, longest.seconds()) * 1s }
}

fn pick(edit rng: random.Rng, choices: [Int]) -> Int { choices[rng.below(choices.size)] }
