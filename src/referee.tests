// Follows a run's messages, and says from them alone when a crossing should stand as assumed, when
// a node should have tried again, and what the network may do. The nodes' claims only hold if they
// are woken on time and their alerts are passed on, and this checks that the simulation does so.
import ./audit { Step }
import ./bookings { Change }
import ./cluster { MessageId }
import ./coordinator { Alert }
import ./protocol { Allowance, Message, OfficeId, Order, Report, Side }
import ./simulation { Scenario, Sending }

// What the coordinator should know about an office, from what it has sent, heard and announced.
type Known {
  serial: Int = 0,                // The latest order that was sent.
  ordered_at: Duration = 0s,      // When an order was last sent, or sent again.
  bound: Int? = none,             // Of a grant that hasn't been confirmed as given up.
  recall_sent: Duration = 0s,     // When the latest recall was first sent.
  recalled_at: Duration? = none,  // Of an unanswered recall, or of the call that it replaced.
  called_at: Duration? = none,    // Of a roll call that hasn't been answered or replaced.
  next_call: Duration = 0s,       // When that is to be sent, or sent again.
  answer: MessageId = -1,         // Of the answers that have arrived, the one that was sent last.
  reported: Int = 0,              // The count in that answer.
  is_lost: Bool = false,          // By its latest contact line.
  is_left_out: Bool = false,      // Of a confirmed rise, with no answer since.
}

// What's true at the office, from its bookings and the messages that have reached it.
type Actual {
  count: Int = 0,  // Its net bookings.
  allowance: Allowance? = none,
  obeyed: Int = 0,          // The latest order that arrived.
  is_hushed: Bool = false,  // A hush has arrived since that order.
  spoke_at: Duration = 0s,  // When it last reported.
}

// What it takes to judge a long assumed fall: whether the office had cause to report within the
// hour, and whether the fall should have been withdrawn.
type HushRecord {
  was_asked: Bool = false,    // Its last report was the answer to an order.
  was_dropped: Bool = false,  // That report was lost, or some message to it since then.
  low: Int = 0,               // The least that it has counted for since the counts recovered.
}

type Link { known: Known = Known {}, actual: Actual = Actual {}, hush: HushRecord = HushRecord {} }

type Referee {
  target: Int,
  timeout: Duration,
  links: List<Link>,
  sent: List<Message> = [],
  announced: Side = :below,
  is_assumed: Bool = false,
  assumed_at: Duration = 0s,
  recovered_at: Duration? = none,  // Since when the counts have told against an assumed fall.
}

pub fn check_nodes(scenario: Scenario, steps: [Step]) {
  var referee = Referee {
    target: scenario.target,
    timeout: scenario.faults.latency * 2 + 1s,
    links: List.filled(scenario.demand.offices, Link {}),
  }

  var roll_calls = List<Duration>()
  if scenario.roll_call is some(interval) {
    while interval * (roll_calls.size + 1) < scenario.demand.duration {
      roll_calls.push(interval * (roll_calls.size + 1))
    }
  }

  expect steps.filter(step => step.is_roll_call).map(step => step.at) == roll_calls

  for index, step in steps {
    referee.follow(step)

    // Things stay as they are until just before the next step.
    until = steps.get(index + 1)?.at else (scenario.demand.duration + 1h)
    if until > step.at { referee.check_nothing_is_late(until - 1us) }
  }
}

fn Referee.follow(edit self, step: Step) {
  if step.change is some(change) { @note_change(change, step.sendings) }
  if step.arrival is some(id) { @note_arrival(id) }
  for edit link in @links {
    if step.is_roll_call { link.known.note_roll_call(step.at) }
    if link.actual.has_overrun() { link.actual.allowance = none }
  }

  // Each copy of a roll call gets one answer, and nothing else does.
  messages = step.sendings.map(sending => sending.message)
  if step.arrival is some(id) and @sent[id] is :roll_call(office) {
    expect messages == [:here(office)]
  } else {
    expect not messages.any(message => message is :here(_))
  }

  expect step.alerts.map(alert => @place_of(alert)).is_sorted()
  for alert in step.alerts { @note_alert(step.at, alert) }
  for sending in step.sendings {
    @check_hush_is_kept(step, sending.message)
    @links[sending.message.office()].hush.note_sending(step, sending)
    @note_sending(step.at, sending.message)
  }

  @note_recovery(step.at)
}

fn Referee.is_long_fall(self, now: Duration) -> Bool {
  @is_assumed and @announced == :above and now - @assumed_at >= 2h
}

// Once a fall has stood as assumed for two hours, an office reports once an hour at most, apart
// from answering and repeating what was lost. It may take one more retry to learn of that.
fn Referee.check_hush_is_kept(self, step: Step, message: Message) {
  if message is not :report(_) or not @is_long_fall(step.at - @timeout * 40) { return }

  // The coordinator may wait 7 timeouts for other answers, and an answer is repeated meanwhile.
  link = @links[message.office()]
  is_repeat = link.hush.was_dropped or link.known.recalled_at is not none or link.hush.was_asked
  if step.arrival is none and not is_repeat { expect step.at - link.actual.spoke_at >= 1h }
}

fn HushRecord.note_sending(edit self, step: Step, sending: Sending) {
  if sending.message is :report(_) {
    @was_asked = step.arrival is not none
    @was_dropped = false
  }

  if sending.copies == 0 { @was_dropped = true }
}

// The counts have recovered for as long as they reach the target with each office at its lowest.
// One that can't get through counts for no more than the coordinator has it at.
fn Referee.note_recovery(edit self, now: Duration) {
  for edit link in @links {
    is_unheard = link.known.is_lost or link.hush.was_dropped
    worth = if is_unheard {
      min(link.actual.count, link.known.estimate())
    } else {
      link.actual.count
    }

    link.hush.low = if @recovered_at is none { worth } else { min(link.hush.low, worth) }
  }

  has_recovered =
    @is_assumed and @announced == :above and @links.sum(link => link.hush.low) >= @target
  @recovered_at = if has_recovered { @recovered_at else now } else { none }
}

// Contact lines come lowest office first, and before any other alert.
fn Referee.place_of(self, alert: Alert) -> Int {
  if alert is :lost(office) | :back(office) { office } else { @links.size }
}

fn Actual.has_overrun(self) -> Bool {
  held = @allowance else return false
  if held.side == :below { @count > held.bound } else { @count < held.bound }
}

// A change of any size sends one report if it overruns an allowance, and otherwise nothing.
fn Referee.note_change(edit self, change: Change, sendings: [Sending]) {
  edit link = @links[change.office]
  link.actual.count += change.net
  if link.actual.has_overrun() {
    expect sendings is [Sending { message: :report(report), .. }] and report.office == change.office
  } else {
    expect sendings.is_empty()
  }
}

fn Referee.note_arrival(edit self, id: MessageId) {
  message = @sent[id]
  edit link = @links[message.office()]
  match message {
    :order(order) => link.actual.receive(order)
    :hush(hush) => if hush.serial == link.actual.obeyed { link.actual.is_hushed = true }
    :roll_call(_) => {}
    :report(report) => link.known.receive(id, report)
    :here(_) => link.known.called_at = none
  }
}

fn Actual.receive(edit self, order: Order) {
  if order.serial > @obeyed {
    @obeyed = order.serial
    @is_hushed = false
    @allowance = if order.instruction is :grant(granted) { granted } else { none }
  }
}

fn Known.receive(edit self, id: MessageId, report: Report) {
  @called_at = none
  if report.serial == @serial and id > @answer {
    @bound = none
    @recalled_at = none
    @is_left_out = false
    @answer = id
    @reported = report.count
  }
}

fn Referee.note_sending(edit self, now: Duration, message: Message) {
  @sent.push(message)
  is_long_fall = @is_long_fall(now)
  edit link = @links[message.office()]
  match message {
    :order(order) => link.known.note_order(now, order)
    :hush(hush) => { expect is_long_fall and hush.serial == link.known.serial }
    :report(report) => {
      expect link.actual.allowance is none and report.count == link.actual.count
      link.actual.spoke_at = now
    }
    :roll_call(_) => {
      edit known = link.known
      expect known.called_at is not none and now == known.next_call
      known.next_call += min(now - (known.called_at else now) + @timeout, @timeout * 32)
    }
    :here(_) => {}
  }
}

fn Known.note_roll_call(edit self, now: Duration) {
  if @recalled_at is none and @called_at is none {
    @called_at = now
    @next_call = now
  }
}

fn Known.note_order(edit self, now: Duration, order: Order) {
  @ordered_at = now
  if order.serial == @serial { return }

  @serial = order.serial
  match order.instruction {
    :grant(allowance) => {
      expect @bound is none and @recalled_at is none
      @bound = allowance.bound
    }
    :recall => {
      @recall_sent = now
      @recalled_at = @called_at.take() else now
    }
  }
}

fn Referee.note_alert(edit self, now: Duration, alert: Alert) {
  match alert {
    :confirmed(side, as_of, without) => {
      expect side != @announced and as_of < now and not @is_waiting(now)
      if side == :below {
        expect without.is_empty() and @links.all(link => link.known.recalled_at is none)
      }

      for office, link in @links {
        // An office that has owed an answer since the check began can't have answered it.
        if link.known.recalled_at is not none and link.known.recall_sent <= as_of {
          expect without.has(office)
        }

        expect if without.has(office) { link.known.is_lost } else { link.known.bound is none }
      }

      for office in without { @links[office].known.is_left_out = true }
      @announced = side
      @is_assumed = false
    }
    :assumed(side, offices) => {
      expect side != @announced and not @is_assumed and @has_crossed() and not @is_waiting(now)
      expect offices == @unreachable(now)
      @is_assumed = true
      @assumed_at = now
    }
    :withdrawn(side) => {
      expect side != @announced and @is_assumed and not @has_crossed()
      @is_assumed = false
    }
    :lost(office) => {
      expect not @links[office].known.is_lost and @unreachable(now).has(office)
      @links[office].known.is_lost = true
    }
    :back(office) => {
      expect @links[office].known.is_lost and not @unreachable(now).has(office)
      @links[office].known.is_lost = false
    }
  }
}

fn Referee.check_nothing_is_late(self, now: Duration) {
  if not @is_waiting(now) { expect @is_assumed == @has_crossed() }
  if @recovered_at is some(at) { expect now - at < 1h + @timeout * 50 }
  unreachable = @unreachable(now)
  for office, link in @links {
    Link { known, actual, .. } = link
    expect known.is_lost == unreachable.has(office)
    if known.called_at is not none { expect now < known.next_call }
    if known.recalled_at is not none { expect now - known.ordered_at < @timeout * 32 }

    // A hush ends with the assumption, and an office that doesn't know yet is being recalled.
    is_excused = actual.is_hushed and (@is_long_fall(now) or known.recalled_at is not none)
    longest_silence = if is_excused { 1h + @timeout * 33 } else { @timeout * 32 }
    if actual.allowance is none { expect now - actual.spoke_at < longest_silence }
  }
}

// An office has used all that it hasn't given up, or is at 0 if a rise was confirmed without it.
fn Known.estimate(self) -> Int {
  if @is_left_out { 0 } else { @bound else @reported }
}

fn Referee.has_crossed(self) -> Bool {
  (@links.sum(link => link.known.estimate()) >= @target) == (@announced == :below)
}

fn Referee.unreachable(self, now: Duration) -> List<OfficeId> {
  List.filled_by(@links.size, office => OfficeId(office)).filter(office => {
    asked_at = @links[office].known.recalled_at else @links[office].known.called_at
    asked_at is some(at) and now >= at + @timeout * 7
  })
}

fn Referee.is_waiting(self, now: Duration) -> Bool {
  @links.any(link => link.known.recalled_at is some(at) and now < at + @timeout * 7)
}

// On a network that loses nothing, no rise stays unconfirmed for 50 timeouts while the offices that
// aren't cut off have the target between them, even with each at its lowest.
pub fn check_rises_are_prompt(scenario: Scenario, steps: [Step]) {
  if scenario.faults.loss > 0 { return }

  var counts = List.filled(scenario.demand.offices, 0), announced = Side.below
  for index, step in steps {
    if step.change is some(change) { counts[change.office] += change.net }
    for alert in step.alerts {
      if alert is :confirmed(side, _, _) { announced = side }
    }

    if announced == :below and counts.sum() >= scenario.target {
      check_rise_is_prompt(scenario, step.at, counts, steps[index + 1..])
    }
  }
}

fn check_rise_is_prompt(scenario: Scenario, from: Duration, start: [Int], later: [Step]) {
  deadline = from + (scenario.faults.latency * 2 + 1s) * 50
  if deadline >= scenario.demand.duration + 1h { return }

  var counts = copy start, lows = copy start
  for outage in scenario.faults.outages {
    if outage.period.from <= deadline and from < outage.period.to { lows[outage.office] = 0 }
  }

  for step in later {
    if step.at > deadline or lows.sum() < scenario.target { break }
    if step.alerts.any(alert => alert is :confirmed(_, _, _)) { return }
    change = step.change else continue
    counts[change.office] += change.net
    lows[change.office] = min(lows[change.office], counts[change.office])
  }

  expect lows.sum() < scenario.target
}

pub fn check_network(scenario: Scenario, steps: [Step]) {
  sendings = steps.flat_map(step => step.sendings)
  var arrivals = List.filled(sendings.size, List<Duration>())
  for step in steps {
    if step.arrival is some(id) { arrivals[id].push(step.at) }
  }

  for id, sending in sendings { check_fate(scenario, sending, arrivals[id]) }
}

fn check_fate(scenario: Scenario, sending: Sending, arrivals: [Duration]) {
  faults = scenario.faults
  earliest = sending.at + faults.latency / 10
  latest = sending.at + faults.latency
  outages = faults.outages
    .filter(outage => outage.office == sending.message.office())
    .map(outage => outage.period)

  if latest < scenario.demand.duration + 1h { expect arrivals.size == sending.copies }
  for at in arrivals {
    expect earliest <= at <= latest
    expect not outages.any(outage => outage.from <= sending.at < outage.to)
    expect not outages.any(outage => outage.from <= at < outage.to)
  }

  // Away from the outages, only chance loses or repeats a message.
  if outages.all(outage => latest < outage.from or outage.to <= sending.at) {
    expect match sending.copies {
      0 => faults.loss > 0
      1 => faults.loss < 100 and faults.duplicates < 100
      2 => faults.loss < 100 and faults.duplicates > 0
      else => false
    }
  }
}
