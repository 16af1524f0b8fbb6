// These tests run the real main on a simulated machine. The owner's examples are in examples/, and
// the command lines that are refused are in refusals.tests.
import server/scenarios { CommandResult, run_command }
import ./audit
import ./command { expect_refused, with_tool }
import ./samples { random_scenario, with_any_groups, with_groups }

const storm_output: [u8] = embed "../test/storm.out"

test "a run prints its scenario, its alerts, each office's part and the messages saved"
    with scenarios {
  with_tool(() => {
    run = run_command("--offices 3 --target 600 --duration 6h --storm 3h..4h --outage 3:1h..170m")
    expect run == CommandResult { stdout: storm_output.utf8_lossy() }
  })
}

test "a run says when nothing was detected, and whether something should have been" with scenarios {
  with_tool(() => {
    idle = run_command("--rate 0").stdout
    expect idle.contains("No crossing was detected.") and not idle.contains("unconfirmed")
    deaf = run_command("--target 100 --duration 1h --loss 100").stdout
    expect deaf.contains("No crossing was detected.") and deaf.contains("was still unconfirmed")
  })
}

test "crossings that were too brief to confirm are owned up to" with scenarios {
  with_tool(() => {
    run = run_command("--target 20 --duration 2h --cancellations 60")
    expect run.stdout.contains("undone without being confirmed")
  })
}

test "a crossing that lasted for hours, and was announced as assumed, isn't called missed or brief"
    with scenarios {
  with_tool(() => {
    run = run_command("--offices 3 --target 600 --duration 8h --storm 3h..8h --outage 2:1h..7h")
    expect run.stdout.contains("52m35s         1,146  assumed rise: office 2 unreachable")
    expect run.stdout.contains(
      "1 crossing undone without being confirmed (the longest lasted 2h3m40s)"
    )
  })
}

test "a trace has a line for each message, and leaves the results as they were" with scenarios {
  with_tool(() => {
    scenario = "--offices 2 --target 12 --duration 5m --loss 15 --duplicates 10"
    plain = run_command(scenario).stdout
    traced = run_command("{scenario} --trace").stdout
    [heading, trace, ..] = traced.split_text("\n\n").list() else panic("there's no trace")
    expect traced.replace("{trace}\n\n", "") == plain and heading.starts_with("Target:")
    expect plain.contains("Sent {trace.lines().size} messages")
    expect trace.lines()[..3] == [
      "0:00:00.000 to office 1: #1 allowed up to 4",
      "0:00:00.000 to office 2: #1 allowed up to 4 (lost)",
      "0:00:05.000 from office 2: at 0, nothing kept after #0",
    ]
    expect trace.contains("to office 2: #3 recall (arrives twice)")
    expect trace.ends_with("to office 2: #13 allowed down to 11")
  })
}

test "the heading gives the times that were asked for" with scenarios {
  with_tool(() => {
    run = run_command("--duration 90.5s --latency 1250ms --storm 0.1s..0.9s --outage 1:1.2s..1.75s")
    expect run.stdout.lines()[1..5] == [
      "Demand:   8 offices for 1m30.5s, 600 changes an hour, 15% cancellations",
      "Network:  up to 1.25s a message, 5% lost, 2% repeated",
      "Storm:    0:00:00.1 to 0:00:00.9",
      "Outage:   office 1, 0:00:01.2 to 0:00:01.75",
    ]
  })
}

fn arguments_for(scenario: Scenario) -> Text {
  demand = scenario.demand
  faults = scenario.faults
  var text = "--target {scenario.target} --seed {scenario.seed} --offices {demand.offices}"
  text += " --duration {demand.duration} --rate {demand.per_hour}"
  text += " --cancellations {demand.cancellations} --latency {faults.latency}"
  text += " --loss {faults.loss} --duplicates {faults.duplicates}"
  if scenario.roll_call is some(interval) { text += " --roll-call {interval}" }
  for storm in demand.storms { text += " --storm {storm.from}..{storm.to}" }
  for outage in faults.outages {
    text += " --outage {outage.office + 1}:{outage.period.from}..{outage.period.to}"
  }

  for group in scenario.groups { text += " --group {group.office + 1}:{group.at}:{group.net}" }

  text
}

fn expect_played(arguments: Str, scenario: Scenario) {
  results = summary.describe_results(simulation.run(scenario, _ => {}))
  stdout = "{summary.describe_scenario(scenario)}\n{results}"
  with_tool(() => { expect run_command(arguments) == CommandResult { stdout } })
}

test "the command plays the scenario that its options describe" (seed: Int) with scenarios {
  scenario = random_scenario(seed)
  expect_played(arguments_for(scenario), scenario)
}

test "the command plays any groups, unless they'd take an office below 0" (seed: Int)
    with scenarios {
  scenario = if seed % 2 == 0 { with_groups(seed) } else { with_any_groups(seed) }
  if audit.first_below_zero(scenario) is some((change, count)) {
    shortfall = simulation.Shortfall { at: change.at, office: change.office, count }
    expect_refused(arguments_for(scenario), summary.describe_shortfall(shortfall))
  } else {
    expect_played(arguments_for(scenario), scenario)
  }
}

const standard = Scenario {
  target: 10_000,
  demand: Demand { offices: 8, duration: 48h, per_hour: 600, cancellations: 15 },
  faults: Faults { latency: 2s, loss: 5, duplicates: 2 },
  seed: 1,
}

test "the command needs no options" with scenarios { expect_played("", standard) }

test "the seed, every storm and every outage reach the run" with scenarios {
  early = Period { from: 1h, to: 2h }
  late = Period { from: 20h, to: 30h }
  outages = [Outage { office: 0, period: early }, Outage { office: 7, period: late }]
  expect_played(
    "--seed 7 --storm 1h..2h --storm 20h..30h --outage 1:1h..2h --outage 8:20h..30h",
    Scenario {
      ..standard,
      demand: Demand { ..standard.demand, storms: [early, late] },
      faults: Faults { ..standard.faults, outages },
      seed: 7,
    },
  )
}
