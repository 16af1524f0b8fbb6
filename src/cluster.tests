// These tests put the nodes at the mercy of a network that has no sense of time or order. The
// target is small, and the total is kept near it, so that crossings and rounds overlap all the
// time.
import random
import ./protocol { Side }

type OfficeCount = Int where 1 <= it <= 4
type SmallTarget = Int where 1 <= it <= 30

// A cluster, and a record of what really happened to it.
type Trial {
  cluster: Cluster,
  target: Int,
  now: Duration = 0s,
  total: Int = 0,
  counts: Map<Duration, List<Int>> = Map(),  // Each office's true count after each step.
  announced: Side = :below,
  is_assumed: Bool = false,
  confirmations: Int = 0,
  partial_confirmations: Int = 0,
  lost: Set<OfficeId> = Set(),  // The offices whose latest contact line says so.
  answers: List<Newest>,  // Of each office's answers that have arrived, the one that it sent last.
}

type Newest { id: MessageId = -1, count: Int = 0 }

fn Trial.new(offices: Size, target: Target) -> Trial {
  answers = List.filled(offices, Newest {})
  Trial { cluster: Cluster.new(offices, target, 1s), target, answers }
}

fn Trial.true_side(self) -> Side {
  if @total < @target { :below } else { :above }
}

fn Trial.note_alert(edit self, alert: Alert) {
  match alert {
    :confirmed(side, as_of, without) => {
      expect side != @announced and without.all(office => @lost.has(office))
      others = @counts[as_of].sum() - without.sum(office => @counts[as_of][office])
      expect (others >= @target) == (side == :above)
      if not without.is_empty() {
        expect side == :above
        @partial_confirmations += 1
      }

      @announced = side
      @is_assumed = false
      @confirmations += 1
    }
    :assumed(side, unreachable) => {
      expect side != @announced and not @is_assumed and not unreachable.is_empty()
      expect unreachable == @lost.keys().sorted()
      @is_assumed = true
    }
    :withdrawn(side) => {
      expect side != @announced and @is_assumed
      @is_assumed = false
    }
    :lost(office) => {
      expect not @lost.has(office)
      @lost.add(office)
    }
    :back(office) => {
      expect @lost.has(office)
      _ = @lost.swap_remove(office)
    }
  }
}

// Checks the rules after a step, and moves the clock on.
fn Trial.observe(edit self, news: News) {
  @counts[@now] = @cluster.offices.map(office => office.count)
  for alert in news.in_order() { @note_alert(alert) }

  expect @cluster.true_total() == @total
  if @cluster.is_within_allowances() { expect @true_side() == @announced and not @is_assumed }
  for id, office in @cluster.offices {
    account = @cluster.coordinator.ledger.accounts[id]
    expect account.count == @answers[id].count
    if office.allowance is some(held) {
      expect account.assumed_count() == if held.side == @announced { held.bound } else { 0 }
    }
  }

  @now += 1ms
}

// An office cancels no more bookings than it has.
fn Trial.book(edit self, office: Size, wanted: Int) {
  change = max(wanted, -@cluster.offices[office].count)
  @cluster.book(@now, office, change)
  @total += change
  @observe(News {})
}

fn Trial.deliver(edit self, id: MessageId) {
  if @cluster.in_flight[id] is :report(report) {
    is_answer = report.serial == @cluster.coordinator.ledger.accounts[report.office].serial
    if is_answer and id > @answers[report.office].id {
      @answers[report.office] = Newest { id, count: report.count }
    }
  }

  @observe(@cluster.deliver(@now, id))
}

fn Trial.take_random_step(edit self, edit rng: random.Rng) {
  office = rng.below(@cluster.offices.size)
  message = rng.choice(@cluster.in_flight.keys())
  match (rng.below(41), message) {
    (0..=4, _) => {
      drift = if @total < @target { 1 } else { -1 }
      @book(office, rng.between(-3, 3) + drift)
    }
    (5, _) => @now += if rng.chance(0.2) { 2h } else { rng.below(9) * 1s }
    (40, _) => if rng.chance(0.3) { @cluster.call_roll(@now) }
    (6..=7, _) => @cluster.wake_office(@now, office)
    (8..=10, _) | (_, none) => @observe(@cluster.wake_coordinator(@now))
    (11..=13, some(id)) => @cluster.forget(id)
    (14..=18, some(id)) => @deliver(id)
    (_, some(id)) => {
      @deliver(id)
      @cluster.forget(id)
    }
  }
}

// Delivers everything, and wakes the nodes, until there's nothing left to say.
fn Trial.settle(edit self) {
  for _ in 0..30 {
    for id in @cluster.in_flight.keys() {
      @deliver(id)
      @cluster.forget(id)
    }

    @now += 2s
    for office in 0..@cluster.offices.size { @cluster.wake_office(@now, office) }
    @observe(@cluster.wake_coordinator(@now))
  }

  expect @cluster.is_within_allowances() and @cluster.in_flight.is_empty()
  expect @cluster.coordinator.next_wake() is none and @lost.is_empty()
}

test "whatever the network does, the rules hold, and the watch ends up right" (
  offices: OfficeCount,
  target: SmallTarget,
  seed: u32,
) {
  var trial = Trial.new(offices, target), rng = random.new(seed)
  for _ in 0..600 { trial.take_random_step(edit rng) }
  trial.settle()
  expect trial.announced == trial.true_side()
}

test "a long random run sees many crossings" {
  var trial = Trial.new(3, 10), rng = random.new(1)
  for _ in 0..50_000 { trial.take_random_step(edit rng) }
  expect trial.confirmations >= 20 and trial.partial_confirmations >= 5
}

test "each crossing is announced, if the network settles in between" (
  offices: OfficeCount,
  target: SmallTarget,
  changes: List<(u8, i8)>,
) {
  var trial = Trial.new(offices, target)
  for (office, change) in changes.first_items(12) {
    trial.book(Int(office) % offices, change)
    trial.settle()
    expect trial.announced == trial.true_side()
  }
}

test "the booking that reaches the target is a crossing, and the one before it isn't" {
  var trial = Trial.new(each(1, 2, 5), each(1, 2, 20))
  for booking in 0..trial.target {
    expect trial.confirmations == 0
    trial.book(booking % trial.cluster.offices.size, 1)
    trial.settle()
  }

  expect trial.confirmations == 1
}

test "a report that was overtaken doesn't withdraw an assumed crossing" {
  var trial = Trial.new(2, 100)
  trial.settle()

  // Office 0 runs out, and both are recalled. Office 1 is cut off, with an allowance of 37.
  trial.book(0, 62)
  trial.deliver(trial.cluster.sent - 1)
  trial.deliver(trial.cluster.sent - 2)
  says_62 = trial.cluster.sent - 1

  trial.book(0, 1)
  trial.now += 7s
  trial.cluster.wake_office(trial.now, 0)
  says_63 = trial.cluster.sent - 1

  expect trial.cluster.deliver(trial.now, says_63).in_order() == [:lost(1), :assumed(:above, [1])]
  expect trial.cluster.deliver(trial.now, says_62) == News {}
}

// The offices share no clock. Each dips by one in turn, so the total never falls below the target,
// but a check can't tell that the two dips didn't coincide.
test "while counts swing, a lasting crossing is confirmed only if its margin covers every dip" {
  margin = each(1, 2)
  var trial = Trial.new(2, 20)
  trial.settle()
  trial.book(0, 10)
  trial.book(1, 10 + margin)
  for _ in 0..50 {
    for office in 0..2 {
      for change in [-1, 1] { trial.book(office, change) }
    }

    for id in trial.cluster.in_flight.keys() {
      trial.deliver(id)
      trial.cluster.forget(id)
    }
  }

  expect (trial.announced == :above) == (margin == 2)
  trial.settle()
  expect trial.announced == :above
}
