import ./audit { Step }
import ./bookings { Percent }
import ./coordinator { Alert }
import ./network { Outage }
import ./period { Period }
import ./protocol { Side }
import ./referee
import ./samples { long_fall, random_scenario, with_any_groups, with_groups }

const calm = Scenario {
  target: 3000,
  demand: Demand { offices: 5, duration: 12h, per_hour: 600, cancellations: 15 },
  faults: Faults { latency: 2s },
  seed: 1,
}

fn play(scenario: Scenario) -> Scorecard {
  run(scenario, _ => {})
}

fn confirmed_sides(card: Scorecard) -> List<Side> {
  card.entries.filter_map(entry => if entry.alert is :confirmed(side, _, _) { side } else { none })
}

// The true total at a time, worked out again from the stream.
fn total_at(scenario: Scenario, at: Duration) -> Int {
  changes = Stream.new(scenario.demand, random.stream(scenario.seed, 0)).list()
  changes.filter(change => change.at <= at).sum(change => change.net)
}

fn with_outage(scenario: Scenario, office: OfficeId, from: Duration, to: Duration) -> Scenario {
  outages = scenario.faults.outages + [Outage { office, period: Period { from, to } }]
  Scenario { ..scenario, faults: Faults { ..scenario.faults, outages } }
}

test "on a good network, a crossing is seen in seconds, and most messages are saved" {
  card = play(Scenario { ..calm, seed: each(1..=5) })
  expect confirmed_sides(card).last() == :above
  expect card.entries.all(entry => entry.delay is some(delay) and 0s < delay < 20s)
  expect card.messages() * 10 < card.changes
}

test "far from the target, the first grants are the only messages" {
  expect play(Scenario { ..calm, target: 1_000_000 }).messages() == 5
}

test "a storm of cancellations takes the total back, and it crosses again" {
  demand = Demand { ..calm.demand, duration: 20h, storms: [Period { from: 10h, to: 13h }] }
  card = play(Scenario { ..calm, demand })
  expect confirmed_sides(card) == [:above, :below, :above]
}

test "an outage gives an assumed crossing, which is confirmed when the office is back" {
  card = play(with_outage(calm, 0, 2h, 11h))
  expect card.entries[..2].map(entry => entry.alert) == [:lost(0), :assumed(:above, [0])]
  last = card.entries[card.entries.size - 1]
  expect last.alert is :confirmed(:above, _, []) and 11h < last.at < 11h + 3m
}

test "a rise is confirmed without an office that stays cut off, at little cost" {
  demand = Demand { ..calm.demand, offices: 8, duration: 48h }
  faults = Faults { latency: 2s, loss: 5, duplicates: 2 }
  card = play(with_outage(Scenario { ..calm, target: 10_000, demand, faults }, 7, 1h, 47h))
  entry = card.entries.first_where(each => each.alert is :confirmed(_, _, _))
    else panic("nothing was confirmed")
  expect entry.alert is :confirmed(:above, _, [7]) and 25h + 54s < entry.at <= 25h + 10m
  expect card.messages() < 2500 and card.entries.last()?.alert == :back(7)
}

test "a roll call finds an outage that would go unnoticed for many hours" {
  card = play(Scenario { ..with_outage(calm, 0, 1h, 100h), roll_call: 1h })
  expect card.entries[0].alert == :lost(0) and card.entries[0].at == 1h + 35s
}

// If each check replaced the one before, this would take over four hours.
test "a rise is confirmed even though some of many offices are always unreachable" {
  demand = Demand { ..calm.demand, offices: 100, duration: 30h }
  faults = Faults { latency: 2s, loss: 70, duplicates: 2 }
  card = play(Scenario { target: 10_000, demand, faults, seed: 3 })
  entry = card.entries.first_where(each => each.alert is :confirmed(_, _, _))
  expect entry?.delay is some(delay) and delay < 2h
}

test "a run ends even if an office never comes back" {
  card = play(with_outage(calm, 0, 2h, 1000h))
  expect confirmed_sides(card).is_empty() and card.standing_crossing()?.side == :above
}

// Arithmetic on times stops here, after about 36,000 years.
const end_of_time = (1 << 60) * 1us

// Plays a run in which one office has no bookings and hears nothing. Its reports are more than two
// latencies apart, so no more than one message fits in each latency, beside the first grant.
fn expect_deaf_run_ends(duration: Duration, latency: Duration) {
  demand = Demand { offices: 1, duration, per_hour: 0, cancellations: 0 }
  var sent = 0
  _ = run(Scenario { ..calm, demand, faults: Faults { latency, loss: 100 } }, _ => {
    sent += 1
    expect sent <= 1 + (duration + 1h) / latency
  })
}

test "a run that lasts as long as the clock does still ends" {
  expect_deaf_run_ends(end_of_time, 100 * 365 * 24h)
}

type RunLength = Duration where it > 0s
type Latencies = Int where 1 <= it <= 1000

test "a run of any length ends" (duration: RunLength, latencies: Latencies) {
  expect_deaf_run_ends(duration, max(duration / latencies, 1ms))
}

test "every message that's sent is counted, and the faults don't change the bookings" {
  var sent = 0, lost = 0
  card = run(Scenario { ..calm, faults: Faults { latency: 2s, loss: 30 } }, sending => {
    sent += 1
    if sending.copies == 0 { lost += 1 }
  })

  expect card.messages() == sent and lost > 0
  expect card.true_total == total_at(calm, 12h) and card.changes == play(calm).changes
}

// With no bookings, only the network's luck can tell two runs apart.
fn sendings_without_bookings(seed: Int) -> List<Sending> {
  demand = Demand { ..calm.demand, per_hour: 0 }
  var sendings = List<Sending>()
  scenario = Scenario { ..calm, demand, faults: Faults { latency: 2s, loss: 50 }, seed }
  _ = run(scenario, sending => sendings.push(sending))
  sendings
}

test "the seed decides both the bookings and the network's luck" {
  expect play(calm).changes != play(Scenario { ..calm, seed: 2 }).changes
  expect sendings_without_bookings(1) == sendings_without_bookings(1)
  expect sendings_without_bookings(1) != sendings_without_bookings(2)
}

type FewOffices = u16 where 1 <= it <= 6
type SmallTarget = Int where 1 <= it <= 60

// At much higher losses, the hour of overtime may be too short for a check to finish.
type SurvivableLoss = Int where 0 <= it <= 30
type LatencyMs = Int where 1 <= it <= 3000

test "with any faults, each confirmed crossing is real, and the last word is right" (
  offices: FewOffices,
  target: SmallTarget,
  cancellations: Percent,
  latency: LatencyMs,
  loss: SurvivableLoss,
  duplicates: Percent,
  outage_start: u8,
  seed: u16,
) {
  demand = Demand { offices, duration: 10m, per_hour: 1200, cancellations: cancellations * 6 / 10 }
  faults = Faults { latency: Int(latency) * 1ms, loss, duplicates }
  from = Int(outage_start) * 2s
  scenario = with_outage(Scenario { target, demand, faults, seed }, 0, from, from + 2m)

  var is_above = false
  for entry in play(scenario).entries {
    :confirmed(side, as_of, _) = entry.alert else continue
    is_above = not is_above
    expect (side == :above) == is_above and (total_at(scenario, as_of) >= target) == is_above
  }

  expect is_above == (total_at(scenario, 10m) >= target)
}

// Plays the scenario an event at a time, for an hour longer than its bookings.
fn record(scenario: Scenario) -> List<Step> {
  var simulation = Simulation.new(scenario), steps = List<Step>()
  while simulation.agenda.pop(is_earlier) is some(next) {
    if next.at >= scenario.demand.duration + 1h { break }

    alerts = simulation.scorecard.entries.size
    var sendings = List<Sending>()
    simulation.step(next.at, next.event, sending => sendings.push(sending))
    steps.push(Step {
      at: next.at,
      change: if next.event is :change(change) { change } else { none },
      arrival: if next.event is :arrival(id, _) { id } else { none },
      is_roll_call: next.event is :roll_call,
      alerts: simulation.scorecard.entries[alerts..].map(entry => entry.alert),
      sendings,
    })
  }

  steps
}

// Runs the scenario as the command does, and checks that run against a record of its events.
fn audited(scenario: Scenario) -> Scorecard {
  var sendings = List<Sending>()
  card = run(scenario, sending => sendings.push(sending))
  steps = record(scenario)
  expect steps.map(step => step.at).is_sorted()
  expect steps.flat_map(step => step.sendings) == sendings
  expect steps.filter_map(step => step.change) == audit.changes_of(scenario)

  audit.check_score(scenario, steps, card)
  referee.check_nodes(scenario, steps)
  referee.check_rises_are_prompt(scenario, steps)
  referee.check_network(scenario, steps)
  card
}

test "a random run's alerts and results follow from its bookings and messages" (seed: Int) {
  _ = audited(random_scenario(seed))
}

test "with groups, a run's alerts and results follow from its bookings and messages" (seed: Int) {
  _ = audited(with_groups(seed))
}

test "a long fall's alerts and results follow from its bookings and messages" (seed: Int) {
  set_time_limit(120s)
  _ = audited(long_fall(seed))
}

test "the long falls that are audited end in every way" {
  set_time_limit(120s)

  var endings = List<Alert?>()
  for seed in 0..40 {
    entries = play(long_fall(seed)).entries.filter(entry => entry.alert is not :lost(_) | :back(_))
    for index, entry in entries {
      next = entries.get(index + 1)
      if entry.alert is :assumed(:below, _) and (next?.at else 9h) - entry.at > 3h {
        endings.push(next?.alert)
      }
    }
  }

  expect endings.has(none) and endings.has(:withdrawn(:below))
  expect endings.any(alert => alert is some(:confirmed(:below, _, _)))
}

test "the audited runs have every kind of result, on both sides of the target" {
  set_time_limit(120s)

  // Few samples have two outages that outlast the run, but number 719 does.
  seeds = List.filled_by(400, seed => Int(seed)) + [719]
  cards = seeds.map(seed => audited(random_scenario(seed)))
  entries = cards.flat_map(card => card.entries)
  for side in Side.all {
    assumed = entries.filter(entry => entry.alert is :assumed(to, _) and to == side)
    expect assumed.any(entry => entry.delay is none)
    expect assumed.any(entry => entry.delay is not none)
    expect assumed.any(entry => entry.alert is :assumed(_, offices) and offices.size > 1)
    expect entries.any(entry => entry.alert == :withdrawn(side))
    expect entries.any(entry => entry.alert is :confirmed(to, _, _) and to == side)
    expect cards.any(card => card.standing_crossing()?.side == side)
  }

  expect cards.any(card => card.undone().size > 1)
  expect entries.any(entry => entry.alert is :back(_))
  expect entries.any(entry => entry.alert is :confirmed(_, _, without) and without.size > 1)
  expect cards.any(card => card.unreachable().size > 1)
}

test "the audited runs have groups that cross each way, are cut off, or tie with a made-up change" {
  set_time_limit(120s)

  var crossed = List<Side>(), cut_off = 0, ties = 0
  for seed in 0..100 {
    scenario = with_groups(seed)
    entries = audited(scenario).entries
    made_up = audit.changes_of(Scenario { ..scenario, groups: [] })
    for group in scenario.groups {
      for entry in entries {
        if entry.alert is :confirmed(side, _, _) and entry.delay == entry.at - group.at {
          crossed.push(side)
        }
      }

      ties += made_up.count(change => change.at == group.at)
      cut_off += scenario.faults.outages.count(
        outage => outage.office == group.office and outage.period.has(group.at)
      )
    }
  }

  expect crossed.has(:above) and crossed.has(:below) and cut_off > 0 and ties > 0
}

fn expect_last_word_is_right(sample: Scenario) {
  outages = sample.faults.outages.filter(outage => outage.period.to <= 1h)
  card = audited(Scenario { ..sample, faults: Faults { ..sample.faults, loss: 0, outages } })
  expect (confirmed_sides(card).last() == :above) == (card.true_total >= sample.target)
  last_word = card.entries.last_where(entry => entry.alert is not :lost(_) | :back(_))
  expect last_word?.alert is not some(:assumed(_, _))
  expect card.unreachable().is_empty()
}

test "after any outages, the last word is right, and no crossing is left assumed" (seed: Int) {
  expect_last_word_is_right(random_scenario(seed))
}

test "the last word is right after any groups too" (seed: Int) {
  expect_last_word_is_right(with_groups(seed))
}

test "once every office is back from a long fall, the last word is right, despite losses" (
  seed: Int,
) {
  set_time_limit(120s)

  sample = long_fall(seed)
  outages = sample.faults.outages.map(outage => {
    to = min(outage.period.to, 8h)
    Outage { ..outage, period: Period { from: min(outage.period.from, to - 1s), to } }
  })

  faults = Faults { ..sample.faults, latency: 2s, loss: min(sample.faults.loss, 15), outages }
  card = play(Scenario { ..sample, faults })
  expect (confirmed_sides(card).last() == :above) == (card.true_total >= sample.target)
}

// Two offices with no made-up changes, each of which is allowed up to 75.
fn only_groups(groups: List<Group>) -> Scenario {
  demand = Demand { offices: 2, duration: 1h, per_hour: 0, cancellations: 0 }
  Scenario { ..calm, target: 200, demand, groups }
}

fn sendings_at(scenario: Scenario, at: Duration) -> List<Sending> {
  record(scenario).flat_map(step => step.sendings).filter(sending => sending.at == at)
}

test "a group is reported once, at once, if it overruns the allowance, and otherwise not at all" {
  seats = each(1, 75, 76, 1_000_000)
  scenario = only_groups([Change { office: 1, at: 10m, net: seats }])
  if seats <= 75 {
    expect play(scenario).messages() == 2
  } else {
    expect sendings_at(scenario, 10m) is [Sending { message: :report(report), .. }]
      and report.count == seats
  }
}

test "a group at an office that's cut off counts at once, and is confirmed when the office is back" {
  scenario = with_outage(only_groups([Change { office: 1, at: 10m, net: 400 }]), 1, 5m, 30m)
  expect sendings_at(scenario, 10m).map(sending => sending.copies) == [0]
  expect audited(scenario).entries is [entry] and entry.at > 30m and entry.delay == entry.at - 10m
}

test "a group at 0s comes before any allowance, and is reported when one arrives" {
  card = audited(only_groups([Change { office: 0, at: 0s, net: 200 }]))
  expect card.entries is [entry] and entry.delay == entry.at and entry.at < 20s
}

test "groups at one instant come in the order given, so a crossing may last no time at all" {
  group = Change { office: 0, at: 10m, net: 200 }
  card = audited(only_groups([group, Change { ..group, net: -1 }]))
  expect card.entries.is_empty() and card.undone() == [0s]
}

test "a group comes before a roll call at its instant" {
  scenario = only_groups([Change { office: 0, at: 20m, net: 80 }])
  expect sendings_at(Scenario { ..scenario, roll_call: 10m }, 20m).map(sending => sending.message)
    is [:report(_), :roll_call(0), :roll_call(1)]
}

test "an earlier group doesn't move a made-up change past a roll call that it ties with" {
  sparse = Scenario { ..calm, demand: Demand { ..calm.demand, duration: 3h, per_hour: 2 } }
  tie = audit.changes_of(sparse)[0].at
  plain = Scenario { ..sparse, roll_call: tie }
  for scenario in [plain, with_group(plain, 0, 1s, 1)] {
    expect record(scenario).filter(step => step.at == tie).map(step => step.is_roll_call)
      == [false, true]
  }
}

test "a shortfall is found exactly when an office would go below 0" (seed: Int) {
  for scenario in [with_any_groups(seed), with_groups(seed)] {
    expect scenario.find_shortfall() == audit.first_below_zero(scenario)
      .map(((change, count)) => { Shortfall { at: change.at, office: change.office, count } })
  }
}

test "a group may cancel all that its own office has by then, and no more" {
  booking = Change { office: 0, at: 10m, net: 50 }
  undo = Change { ..booking, net: -50 }
  expect only_groups([booking, undo]).find_shortfall() is none
  expect only_groups([Change { ..undo, at: 20m }, booking]).find_shortfall() is none
  expect only_groups([undo, booking]).find_shortfall()
    == Shortfall { at: 10m, office: 0, count: -50 }
  expect only_groups([booking, Change { ..undo, net: -51 }]).find_shortfall()
    == Shortfall { at: 10m, office: 0, count: -1 }
  expect only_groups([booking, Change { ..undo, office: 1 }]).find_shortfall()
    == Shortfall { at: 10m, office: 1, count: -50 }
}

test "a group can't cancel a made-up booking of its own instant" {
  first = audit.changes_of(calm)[0]
  group = Change { office: first.office, at: first.at, net: -1 }
  expect Scenario { ..calm, groups: [group] }.find_shortfall()
    == Shortfall { at: first.at, office: first.office, count: -1 }
}

test "a group has to leave enough for the made-up cancellations that follow it" {
  storm = Period { from: 6h, to: 12h }
  stormy = Scenario { ..calm, demand: Demand { ..calm.demand, storms: [storm] } }
  groups: List<Group> = [Change { office: 0, at: 5h, net: -1 }]
  expect Scenario { ..calm, groups }.find_shortfall() is none
  expect Scenario { ..stormy, groups }.find_shortfall()
      is some(Shortfall { at, office: 0, count: -1 })
    and storm.has(at)
}

test "a small office that's cut off for days during a fall doesn't cost all the savings" {
  storms = [Period { from: 27h, to: 168h }]
  demand = Demand { ..calm.demand, offices: 30, duration: 168h, storms }
  faults = Faults { latency: 2s, loss: 5, duplicates: 2 }
  card = play(with_outage(Scenario { ..calm, target: 10_000, demand, faults }, 29, 26h, 168h))
  expect card.entries is [_, _, assumed, back, fell]
    and assumed.alert == :assumed(:below, [29])
    and assumed.at.seconds() == (30h + 10m + 3s).seconds()
    and back.alert == :back(29)
    and fell.alert is :confirmed(:below, _, [])
    and fell.at <= 168h + 5m
  expect card.messages() < 25_000
}

fn with_group(scenario: Scenario, office: OfficeId, at: Duration, seats: Int) -> Scenario {
  Scenario { ..scenario, groups: scenario.groups + [Change { office, at, net: seats }] }
}

// Three offices rise to 1,500 against a target of 1,400. Then office 1 cancels 200, while office 0
// is cut off until `back_at`. The network is so slow that 32 timeouts are over an hour.
fn slow_fall(back_at: Duration) -> Scenario {
  demand = Demand { offices: 3, duration: 9h, per_hour: 0, cancellations: 0 }
  var scenario = Scenario { ..calm, target: 1400, demand, faults: Faults { latency: 1m } }
  for office in 0..3 { scenario = with_group(scenario, office, 0s, 500) }
  with_outage(with_group(scenario, 1, 30m, -200), 0, 15m, back_at)
}

fn time_of(scenario: Scenario, alert: Alert) -> Duration {
  play(scenario).entries.first_where(entry => entry.alert == alert)?.at
    else panic("that alert is never raised")
}

// The messages to and from an office, from that time on.
fn exchange_with(scenario: Scenario, office: OfficeId, from: Duration) -> List<Sending> {
  record(scenario)
    .flat_map(step => step.sendings)
    .filter(sending => sending.message.office() == office and sending.at >= from)
}

test "the alarm for a roll call that has been answered still rings, and can send the first hushes" {
  // The answers are in just before the fall is two hours old, and the retry would be due just
  // after.
  fall = slow_fall(back_at: 100h)
  called_at = time_of(fall, :assumed(:below, [0])) + 2h - 120.5s
  expect exchange_with(Scenario { ..fall, roll_call: called_at }, 1, called_at)
      is [_, answer, hush, ..]
    and answer.message is :here(_)
    and hush.message is :hush(_)
    and hush.at == called_at + 121s
}

test "on a very slow network, a hush that's lost is still made up for" {
  // Office 2 is cut off too, and answers its recall hours into the fall. So its retries are still
  // close together when it's hushed, and a short outage loses that hush.
  late = with_outage(slow_fall(back_at: 100h), 2, 15m, 4h)
  hushed_at = time_of(late, :back(2))
  scenario = with_outage(late, 2, hushed_at + 1us, hushed_at + 2m)
  _ = audited(scenario)

  [lost, soon, made_up, hourly, ..] = exchange_with(scenario, 2, hushed_at) else panic("too few")
  expect lost.message is :hush(_) and lost.copies == 0
  expect soon.message is :report(_) and soon.at < hushed_at + 10m
  expect made_up.message is :hush(_) and made_up.copies == 1
  expect hourly.message is :report(_) and hourly.at >= soon.at + 1h
}

test "a check from before the hush ended doesn't confirm a fall while a recall is unanswered" {
  // Office 0 is back just long enough for a check to begin. The others answer it, and are hushed.
  var scenario = slow_fall(back_at: 4h)
  scenario = with_outage(scenario, 0, time_of(scenario, :back(0)) + 1us, 8h)

  // Office 1's count recovers, so the hushed are recalled. It cancels again before it answers, so
  // the fall stands. Office 2 is cut off by then, and never answers.
  scenario = with_group(with_outage(scenario, 2, 6h, 100h), 1, 6h, 200)
  [recovered, recall, ..] = exchange_with(scenario, 1, 6h) else panic("too few")
  expect recovered.message is :report(report) and report.count == 500
  expect recall.message is :order(order) and order.instruction is :recall
  scenario = with_group(scenario, 1, recall.at, -200)

  // After 8h, office 0 gives the last answer that the old check lacked. Nothing is confirmed.
  alerts = audited(scenario).entries.map(entry => entry.alert)
  expect alerts[1..] == [:lost(0), :assumed(:below, [0]), :back(0), :lost(0), :lost(2), :back(0)]
}
