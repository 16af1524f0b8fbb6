// Words a run for the analysts.
import time
import unicode
import ./bookings { Demand }
import ./coordinator { Alert }
import ./group { Group }
import ./network { Faults }
import ./period { Period }
import ./protocol { Instruction, OfficeId, Side, hush_time }
import ./scorecard { Entry, Scorecard }
import ./simulation { Scenario, Sending, Shortfall }

pub fn describe_scenario(scenario: Scenario) -> Text {
  var text = "Target:   {scenario.target.with_noun("net booking")}\n"
  text += "Demand:   {describe_demand(scenario.demand)}\n"
  text += "Network:  {describe_faults(scenario.faults)}\n"
  if scenario.roll_call is some(interval) { text += "Calls:    every {exact_length(interval)}\n" }
  for storm in scenario.demand.storms { text += "Storm:    {describe_period(storm)}\n" }
  for outage in scenario.faults.outages {
    text += "Outage:   {name_offices([outage.office])}, {describe_period(outage.period)}\n"
  }

  for group in scenario.groups { text += "Group:    {describe_group(group)}\n" }
  text + "Seed:     {scenario.seed}\n"
}

fn describe_demand(demand: Demand) -> Text {
  offices = Int(demand.offices).with_noun("office")
  rate = "{Int(demand.per_hour).with_noun("change")} an hour"
  "{offices} for {exact_length(demand.duration)}, {rate}, {demand.cancellations}% cancellations"
}

fn describe_faults(faults: Faults) -> Text {
  latency = exact_length(faults.latency)
  "up to {latency} a message, {faults.loss}% lost, {faults.duplicates}% repeated"
}

fn describe_period(period: Period) -> Text {
  "{exact_clock(period.from)} to {exact_clock(period.to)}"
}

fn describe_group(group: Group) -> Text {
  seats = "{group.net.abs().with_commas()} {if group.net > 0 { "booked" } else { "cancelled" }}"
  "{name_offices([group.office])}, {seats} at {exact_clock(group.at)}"
}

pub fn describe_shortfall(shortfall: Shortfall) -> Text {
  office = name_offices([shortfall.office])
  outcome = "{shortfall.count.with_commas()} at {exact_clock(shortfall.at)}"
  "--group cancels too many: {office}'s net bookings would be {outcome}"
}

pub fn describe_results(card: Scorecard) -> Text {
  [alert_table(card), office_table(card), conclusion(card)].join("\n")
}

fn alert_table(card: Scorecard) -> Text {
  if card.entries.is_empty() { return "No crossing was detected.\n" }

  var rows: List<List<Text>> = [["time", "true total", "delay", "saved so far", "alert"]]
  for entry in card.entries { rows.push(alert_row(entry)) }
  unicode.format_table(rows, [:right, :right, :right, :right, :left])
}

fn alert_row(entry: Entry) -> List<Text> {
  [
    clock(entry.at),
    entry.true_total.with_commas(),
    entry.delay.map(delay => length(delay)) else "-",
    (entry.changes - entry.messages).with_commas(),
    describe_alert(entry.alert),
  ]
}

fn describe_alert(alert: Alert) -> Text {
  match alert {
    :confirmed(:above, _, []) => "confirmed: reached the target"
    :confirmed(:above, _, missing) =>
      "confirmed: reached the target without {name_offices(missing)}"
    :confirmed(:below, _, _) => "confirmed: fell below the target"
    :assumed(side, offices) => "assumed {movement(side)}: {name_offices(offices)} unreachable"
    :withdrawn(side) => "assumed {movement(side)} withdrawn"
    :lost(office) => "lost contact: {name_offices([office])}"
    :back(office) => "back in contact: {name_offices([office])}"
  }
}

table movement(to: Side) -> Str {
  :above => "rise"
  :below => "fall"
}

fn name_offices(offices: [OfficeId]) -> Text {
  numbers = offices.map(office => "{office + 1}").join(", ")
  if offices.size == 1 { "office {numbers}" } else { "offices {numbers}" }
}

fn office_table(card: Scorecard) -> Text {
  var rows: List<List<Text>> = [["office", "bookings", "cancellations", "messages"]]
  for office, tally in card.tallies {
    numbers = [office + 1, tally.bookings, tally.cancellations, tally.messages]
    rows.push(numbers.map(number => number.with_commas()))
  }

  unicode.format_table(rows, [:right, :right, :right, :right])
}

fn conclusion(card: Scorecard) -> Text {
  confirmed = card.entries.count(entry => entry.alert is :confirmed(_, _, _))
  var text = "The total ended at {card.true_total.with_commas()}, "
  text += "with {confirmed.with_noun("crossing")} confirmed.\n"

  undone = card.undone()
  if undone.max() is some(longest) {
    text += "That leaves out {undone.size.with_noun("crossing")} undone without being confirmed "
    text += "(the longest lasted {length(longest)}).\n"
  }

  if card.standing_crossing() is some(crossing) {
    text += "The {movement(crossing.side)} at {clock(crossing.at)} was still unconfirmed "
    text += "when the run ended.\n"
  }

  unreachable = card.unreachable()
  if not unreachable.is_empty() {
    text += "Still unreachable when the run ended: {name_offices(unreachable)}.\n"
  }

  text + describe_savings(card.messages(), card.changes)
}

fn describe_savings(messages: Int, changes: Int) -> Text {
  saved = changes - messages
  verdict = if saved < 0 {
    "none saved, and {(-saved).with_commas()} extra"
  } else if saved == 0 {
    "none saved"
  } else {
    // This rounds down, so that it never says 100% of a run that sent something.
    tenths = saved * 1000 / changes
    "{saved.with_commas()} saved ({tenths / 10}.{tenths % 10}%)"
  }

  sent = messages.with_noun("message")
  "Sent {sent}, against {changes.with_commas()} to report every change: {verdict}.\n"
}

// One line of the trace.
pub fn describe_sending(sending: Sending) -> Text {
  office = name_offices([sending.message.office()])
  content = match sending.message {
    :order(order) => "to {office}: #{order.serial} {describe_instruction(order.instruction)}"
    :hush(hush) => "to {office}: #{hush.serial} stay quiet for {exact_length(hush_time)}"
    :report(report) =>
      "from {office}: at {report.count.with_commas()}, nothing kept after #{report.serial}"
    :roll_call(_) => "to {office}: roll call"
    :here(_) => "from {office}: here"
  }

  fate = match sending.copies {
    0 => " (lost)"
    1 => ""
    else => " (arrives twice)"
  }

  "{clock(sending.at)}.{(sending.at.ms() % 1000).zero_pad(3)} {content}{fate}"
}

fn describe_instruction(instruction: Instruction) -> Text {
  match instruction {
    :grant(allowance) => {
      direction = if allowance.side == :below { "up" } else { "down" }
      "allowed {direction} to {allowance.bound.with_commas()}"
    }
    :recall => "recall"
  }
}

// A time in the run, as hours, minutes and seconds.
fn clock(at: Duration) -> Text {
  seconds = at.seconds()
  "{seconds / 3600}:{(seconds / 60 % 60).zero_pad(2)}:{(seconds % 60).zero_pad(2)}"
}

// The same, with any fraction of a second.
fn exact_clock(at: Duration) -> Text {
  digits = (at.micros() % 1_000_000).zero_pad(6)
  fraction = digits.trim_end_chars("0")
  if fraction.is_empty() { clock(at) } else { "{clock(at)}.{fraction}" }
}

// A length of time that was measured, rounded up.
fn length(duration: Duration) -> Text {
  unit = if duration < 1s { 1ms } else if duration < 1m { 100ms } else { 1s }
  exact_length(duration.round_up(unit))
}

fn exact_length(duration: Duration) -> Text {
  time.format_duration(duration).replace("m0s", "m").replace("h0m", "h")
}

expect clock(0s) == "0:00:00" and clock(100h + 2m + 3.9s) == "100:02:03"
expect [length(1500us), length(7.21s), length(1h + 61s)] == ["2ms", "7.3s", "1h1m1s"]
expect [length(48h), length(90m), length(1h + 5s)] == ["48h", "1h30m", "1h5s"]
expect name_offices([0]) == "office 1" and name_offices([1, 4]) == "offices 2, 5"
expect describe_savings(1, 30_000).ends_with(": 29,999 saved (99.9%).\n")
expect describe_savings(8, 8).ends_with(": none saved.\n")
expect describe_savings(8, 0).ends_with(": none saved, and 8 extra.\n")
