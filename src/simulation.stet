// Runs a cluster on a stream of bookings and a faulty network, in simulated time.
import random
import ./bookings { Change, Demand, Stream }
import ./cluster { Cluster, MessageId }
import ./coordinator { News, Target }
import ./group { Group }
import ./network { Faults, Network }
import ./protocol { Message, OfficeId }
import ./scorecard { Scorecard }
import ./timeline { Timeline }

// How long the nodes get to finish after the bookings end.
const overtime = 1h

pub type CallInterval = Duration where it >= 1m, "must be at least 1m"

pub data Scenario {
  target: Target,
  demand: Demand,
  faults: Faults,
  seed: Int,
  roll_call: CallInterval? = none,
  groups: List<Group> = [],
}

// The bookings have a generator of their own, so that other faults can be tried on the same ones.
fn Scenario.timeline(self) -> Timeline {
  Timeline.new(@groups, Stream.new(@demand, random.stream(@seed, 0)))
}

// An office's net bookings would be `count`, which is below 0, at this time.
pub data Shortfall { at: Duration, office: OfficeId, count: Int }

// The first time that the groups would leave an office below 0. That may be long after a group,
// since the made-up cancellations take no account of it.
pub fn Scenario.find_shortfall(self) -> Shortfall? {
  if @groups.all(group => group.net > 0) { return none }

  var counts = List.filled(@demand.offices, 0)
  for change in @timeline() {
    counts[change.office] += change.net
    count = counts[change.office]
    if count < 0 {
      return Shortfall { at: change.at, office: change.office, count }
    }
  }

  none
}

// A message, and how many copies of it will arrive.
pub data Sending { at: Duration, message: Message, copies: Int }

type Event =
  | change(Change)
  | arrival(id: MessageId, is_last_copy: Bool)
  | wake_office(OfficeId)
  | wake_coordinator
  | roll_call

// Events that are due at the same time take turns, which are given out from 0 as they're scheduled.
type Appointment { at: Duration, turn: Int, event: Event }

// A group comes before anything else at its instant.
const group_turn = -1

fn is_earlier(a: Appointment, b: Appointment) -> Bool { (a.at, a.turn) < (b.at, b.turn) }

type Simulation {
  cluster: Cluster,
  timeline: Timeline,
  network: Network,
  roll_call: CallInterval?,
  bookings_end: Duration,
  luck: random.Rng,
  scorecard: Scorecard,
  agenda: Heap<Appointment> = Heap.of(List<Appointment>(), is_earlier),
  turns_given: Int = 0,
  held_turn: Int? = none,  // The next made-up change's, while groups come before it.
  office_alarms: List<Duration?>,
  coordinator_alarm: Duration? = 0s,
}

// Plays the scenario, and shows each message to `on_send`. It must have no shortfall, since an
// office panics rather than go below 0.
pub fn run(scenario: Scenario, on_send: fn(Sending)) -> Scorecard {
  var simulation = Simulation.new(scenario)
  while simulation.agenda.pop(is_earlier) is some(next) {
    // The end itself is left out. It may be the clock's last instant, where later times pile up.
    if next.at >= scenario.demand.duration + overtime { break }

    simulation.step(next.at, next.event, on_send)
  }

  simulation.scorecard
}

fn Simulation.new(scenario: Scenario) -> Simulation {
  offices = scenario.demand.offices
  var simulation = Simulation {
    cluster: Cluster.new(offices, scenario.target, scenario.faults.timeout()),
    timeline: scenario.timeline(),
    network: Network.new(offices, scenario.faults),
    roll_call: scenario.roll_call,
    bookings_end: scenario.demand.duration,
    luck: random.stream(scenario.seed, 1),
    scorecard: Scorecard.new(offices, scenario.target),
    office_alarms: List.filled(offices, none),
  }

  simulation.schedule(0s, :wake_coordinator)
  for office in 0..Int(offices) { simulation.set_office_alarm(office) }
  simulation.schedule_next_change()
  simulation.schedule_next_roll_call(0s)
  simulation
}

fn Simulation.step(edit self, now: Duration, event: Event, on_send: fn(Sending)) {
  first_new = @cluster.sent
  @handle(now, event)
  for id in first_new..@cluster.sent { on_send(@route(now, id)) }
}

// Each node that an event wakes or reaches has its alarm set here, before any message is routed.
// The helpers that are marked `inline` run for nearly every event, and it shows in long runs.
fn Simulation.handle(edit self, now: Duration, event: Event) {
  match event {
    :change(change) => {
      @cluster.book(now, change.office, change.net)
      @scorecard.note_change(change)
      @schedule_next_change()
      @set_office_alarm(change.office)
    }
    :arrival(id, is_last_copy) => {
      message = @cluster.in_flight[id]
      news = @cluster.deliver(now, id)
      if is_last_copy { @cluster.forget(id) }
      match message {
        :order(_) | :hush(_) | :roll_call(_) => @set_office_alarm(message.office())
        :report(_) => @set_coordinator_alarm()

        // An answer that changes nobody's contact leaves the alarm to ring for the retry that's no
        // longer needed. That shows in the output, since any wake may send the first hushes.
        :here(_) => if not news.contacts.is_empty() { @set_coordinator_alarm() }
      }

      @announce(now, news)
    }
    :wake_office(office) => {
      @cluster.wake_office(now, office)
      @set_office_alarm(office)
    }
    :wake_coordinator => {
      // An alarm that has been replaced doesn't ring.
      if @coordinator_alarm == now { @wake_coordinator(now) }
    }
    :roll_call => {
      @cluster.call_roll(now)
      @schedule_next_roll_call(now)
      @wake_coordinator(now)
    }
  }
}

fn Simulation.wake_coordinator(edit self, now: Duration) {
  news = @cluster.wake_coordinator(now)
  @set_coordinator_alarm()
  @announce(now, news)
}

inline fn Simulation.announce(edit self, now: Duration, news: News) {
  for alert in news.in_order() { @scorecard.note_alert(now, alert) }
}

// Hands a new message to the network.
fn Simulation.route(edit self, now: Duration, id: MessageId) -> Sending {
  message = @cluster.in_flight[id]
  office = message.office()
  @scorecard.note_message(office)
  arrivals = @network.arrivals(edit @luck, now, office)
  for index, at in arrivals { @schedule(at, :arrival(id, index == arrivals.size - 1)) }
  if arrivals.is_empty() { @cluster.forget(id) }
  Sending { at: now, message, copies: arrivals.size }
}

// The alarm that this replaces still rings, and the office ignores it.
inline fn Simulation.set_office_alarm(edit self, office: OfficeId) {
  wanted = @cluster.offices[office].next_wake()
  if wanted != @office_alarms[office] and wanted is some(at) { @schedule(at, :wake_office(office)) }
  @office_alarms[office] = wanted
}

fn Simulation.set_coordinator_alarm(edit self) {
  wanted = @cluster.coordinator.next_wake()
  if wanted != @coordinator_alarm and wanted is some(at) { @schedule(at, :wake_coordinator) }
  @coordinator_alarm = wanted
}

// The agenda has one change at a time, so the timeline alone orders them. A made-up change keeps
// its turn while groups come first, so that they don't move it past anything that it ties with.
inline fn Simulation.schedule_next_change(edit self) {
  var turn = @held_turn.take() else @give_turn()
  if @timeline.is_group_next() { @held_turn = replace(edit turn, group_turn) }
  change = @timeline.next() else return
  @agenda.push(Appointment { at: change.at, turn, event: :change(change) }, is_earlier)
}

fn Simulation.schedule_next_roll_call(edit self, now: Duration) {
  if @roll_call is some(interval) and now + interval < @bookings_end {
    @schedule(now + interval, :roll_call)
  }
}

fn Simulation.schedule(edit self, at: Duration, event: Event) {
  turn = @give_turn()
  @agenda.push(Appointment { at, turn, event }, is_earlier)
}

fn Simulation.give_turn(edit self) -> Int {
  @turns_given += 1
  @turns_given - 1
}
