import ./bookings { Change }
import ./network { Latency, Outage }
import ./protocol { Hush, Report, Span }
import ./samples { random_scenario, with_groups }
import ./scorecard { crossing_at }
import ./simulation

test describe_alert {
  :confirmed(:above, 1h, [])     => "confirmed: reached the target"
  :confirmed(:below, 1h, [])     => "confirmed: fell below the target"
  :confirmed(:above, 1h, [7])    => "confirmed: reached the target without office 8"
  :confirmed(:above, 1h, [1, 4]) => "confirmed: reached the target without offices 2, 5"
  :assumed(:above, [2])          => "assumed rise: office 3 unreachable"
  :assumed(:below, [0, 1, 4])    => "assumed fall: offices 1, 2, 5 unreachable"
  :withdrawn(:above)             => "assumed rise withdrawn"
  :withdrawn(:below)             => "assumed fall withdrawn"
  :lost(2)                       => "lost contact: office 3"
  :back(2)                       => "back in contact: office 3"
}

test "the line on undone crossings gives their number, and the longest" {
  expect conclusion(crossing_at([10s, 13s, 20s, 29s, 30s, 35s])).lines()[1]
    == "That leaves out 3 crossings undone without being confirmed (the longest lasted 9s)."
}

test "an unconfirmed crossing is called a rise or a fall" {
  var card = crossing_at([10s])
  expect conclusion(card).lines()[1]
    == "The rise at 0:00:10 was still unconfirmed when the run ended."

  card.note_alert(15s, :confirmed(:above, 12s, []))
  card.note_change(Change { at: 70s, office: 0, net: -1 })
  expect conclusion(card).lines()[1]
    == "The fall at 0:01:10 was still unconfirmed when the run ended."
}

test "the line before the last names the offices that are still unreachable, lowest first" {
  var card = Scorecard.new(5, 1)
  for alert in [Alert.lost(4), :lost(0), :lost(1), :back(0)] { card.note_alert(1s, alert) }
  expect conclusion(card).lines()[1] == "Still unreachable when the run ended: offices 2, 5."
  expect not describe_results(card).contains("No crossing was detected.")
}

test "the heading lists every storm, outage and group" {
  early = Period { from: 1h, to: 90m }
  late = Period { from: 25h, to: 26h }
  outages = [Outage { office: 2, period: late }, Outage { office: 0, period: early }]
  scenario = Scenario {
    target: 1500,
    demand: Demand {
      offices: 4,
      duration: 30h,
      per_hour: 70,
      cancellations: 9,
      storms: [early, late],
    },
    faults: Faults { latency: 250ms, loss: 6, duplicates: 7, outages },
    seed: 42,
    roll_call: 90.5s,
    groups: [
      Change { office: 2, at: 20h, net: 1200 },
      Change { office: 0, at: 1s + 1us, net: -1_000_000 },
    ],
  }

  expect describe_scenario(scenario).lines() == [
    "Target:   1,500 net bookings",
    "Demand:   4 offices for 30h, 70 changes an hour, 9% cancellations",
    "Network:  up to 250ms a message, 6% lost, 7% repeated",
    "Calls:    every 1m30.5s",
    "Storm:    1:00:00 to 1:30:00",
    "Storm:    25:00:00 to 26:00:00",
    "Outage:   office 3, 25:00:00 to 26:00:00",
    "Outage:   office 1, 1:00:00 to 1:30:00",
    "Group:    office 3, 1,200 booked at 20:00:00",
    "Group:    office 1, 1,000,000 cancelled at 0:00:01.000001",
    "Seed:     42",
  ]
}

test "a line of the trace gives the time, the office, the message and its fate" {
  report = Report { office: 2, serial: 7, count: 1234, changes: 1500, span: Span.at(5) }
  expect describe_sending(Sending { at: 1h + 2.045s, message: :report(report), copies: 0 })
    == "1:00:02.045 from office 3: at 1,234, nothing kept after #7 (lost)"
}

test "the trace shows a hush" {
  hush = Hush { office: 2, serial: 7 }
  expect describe_sending(Sending { at: 3h, message: :hush(hush), copies: 1 })
    == "3:00:00.000 to office 3: #7 stay quiet for 1h"
}

// The rest of this file reads the printed results back, as an analyst would.

fn read_number(text: Str) -> Int {
  text.replace(",", "").to_int() else panic("{text} isn't a number")
}

fn read_clock(text: Str) -> Int {
  [hours, minutes, seconds] = text.split(':').list() else panic("{text} isn't a time")
  read_number(hours) * 3600 + read_number(minutes) * 60 + read_number(seconds)
}

// A length is rounded up, by less than a second and less than a tenth of itself or a millisecond.
fn is_printed_as(real: Duration, text: Str) -> Bool {
  printed = time.parse_duration(text) else return false
  real <= printed < real + (real / 10).clamp(1ms, 1s)
}

fn text_between(text: Str, before: Str, after: Str) -> Str? {
  rest = try text.cut_text(before).1
  rest.cut_text(after).0
}

// Reads a period such as "1:00:00 to 1:30:00.5".
fn read_period(text: Str) -> Period? {
  [h1, m1, s1, h2, m2, s2] = text.replace(" to ", ":").split(':').list() else return none
  Period.read("{h1}h{m1}m{s1}s..{h2}h{m2}m{s2}s")
}

type RunLength = Duration where it > 0s

test "every time in the heading reads back as it was given" (
  duration: RunLength,
  latency: Latency,
  storm: Period,
  period: Period,
) {
  heading = describe_scenario(Scenario {
    target: 1,
    demand: Demand { offices: 1, duration, per_hour: 0, cancellations: 0, storms: [storm] },
    faults: Faults { latency, outages: [Outage { office: 0, period }] },
    seed: 1,
  })

  expect time.parse_duration(text_between(heading, " for ", ",") else "") == duration
  expect time.parse_duration(text_between(heading, "up to ", " ") else "") == latency
  expect read_period(text_between(heading, "Storm:    ", "\n") else "") == storm
  expect read_period(text_between(heading, "office 1, ", "\n") else "") == period
}

fn check_alert_row(row: Str, entry: Entry) {
  [at, total, delay, saved, ..] = row.words().list() else panic("a column is missing")
  expect read_clock(at) == entry.at.seconds() and read_number(total) == entry.true_total
  expect if entry.delay is some(real) { is_printed_as(real, delay) } else { delay == "-" }
  expect read_number(saved) == entry.changes - entry.messages
  expect row.ends_with("  {describe_alert(entry.alert)}")
}

// Between its first line and its last, the ending says just what audit.tests establishes: which
// crossings were undone without being confirmed, which still stands, and who is missing. It doesn't
// know why.
fn check_unconfirmed(ending: [Str], card: Scorecard) {
  var expected = List<Text>()
  if card.undone().max() is some(longest) {
    lasted = text_between(ending[1], "lasted ", ")") else panic("there's no length")
    expect is_printed_as(longest, lasted)
    undone = "{card.undone().size.with_noun("crossing")} undone without being confirmed"
    expected.push("That leaves out {undone} (the longest lasted {lasted}).")
  }

  if card.standing_crossing() is some(crossing) {
    at = text_between(ending[expected.size + 1], " at ", " ") else panic("there's no time")
    expect read_clock(at) == crossing.at.seconds()
    way = if crossing.side == :above { "rise" } else { "fall" }
    expected.push("The {way} at {at} was still unconfirmed when the run ended.")
  }

  if not card.unreachable().is_empty() {
    expected.push("Still unreachable when the run ended: {name_offices(card.unreachable())}.")
  }

  expect ending[1..ending.size - 1].join("\n") == expected.join("\n")
}

fn check_savings(ending: Str, messages: Int, changes: Int) {
  expect text_between(ending, "Sent ", " message").map(read_number) == messages
  expect text_between(ending, "against ", " to").map(read_number) == changes
  expect text_between(ending, "saved, and ", " extra").map(read_number)
    == if messages > changes { messages - changes } else { none }
  if messages < changes {
    expect text_between(ending, "change: ", " saved").map(read_number) == changes - messages
    tenths = text_between(ending, "saved (", "%").map(text => read_number(text.replace(".", "")))
      else panic("there's no percentage")
    expect tenths * changes <= (changes - messages) * 1000 < (tenths + 1) * changes
  }
}

fn check_printed_numbers(scenario: Scenario) {
  card = simulation.run(scenario, _ => {})
  printed = describe_results(card)
  [alerts, offices, ending] = printed.split_text("\n\n").list() else panic("a part is missing")

  expect alerts.lines().size == card.entries.size + 1
  for index, entry in card.entries { check_alert_row(alerts.lines()[index + 1], entry) }

  expect offices.lines().size == card.tallies.size + 1
  for office, tally in card.tallies {
    expect offices.lines()[office + 1].words().map(read_number)
      == [office + 1, tally.bookings, tally.cancellations, tally.messages]
  }

  total = text_between(ending, "ended at ", ", with").map(read_number)
  rows = offices.lines()[1..].map(row => row.words().map(read_number))
  expect total == card.true_total and total == rows.sum(row => row[1] - row[2])
  expect text_between(ending, "with ", " crossing").map(read_number) == alerts.count("confirmed: ")

  check_unconfirmed(ending.lines(), card)
  check_savings(ending, card.messages(), card.changes)
}

// simulation.tests checks the cards of these same scenarios against their bookings and messages.
test "a random run's printed numbers are those on its card" (seed: Int) {
  check_printed_numbers(random_scenario(seed))
  check_printed_numbers(with_groups(seed))
}
