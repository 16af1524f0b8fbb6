// These tests run the real main on a simulated machine.
import server/scenarios { CommandResult, run_command }
import ./audit
import ./samples { random_scenario, with_any_groups, with_groups }

fn with_tool(scene: fn()) { scenarios.run(main, autostart: false, scene) }

const storm_output: [u8] = embed "../test/storm.out"

test "a run prints its scenario, its alerts, each office's part and the messages saved"
    with scenarios {
  with_tool(() => {
    run = run_command("--offices 3 --target 600 --duration 6h --storm 3h..4h --outage 3:1h..170m")
    expect run == CommandResult { stdout: storm_output.utf8_lossy() }
  })
}

test "a run says when nothing was detected, and whether something should have been" with scenarios {
  with_tool(() => {
    idle = run_command("--rate 0").stdout
    expect idle.contains("No crossing was detected.") and not idle.contains("unconfirmed")
    deaf = run_command("--target 100 --duration 1h --loss 100").stdout
    expect deaf.contains("No crossing was detected.") and deaf.contains("was still unconfirmed")
  })
}

test "crossings that were too brief to confirm are owned up to" with scenarios {
  with_tool(() => {
    run = run_command("--target 20 --duration 2h --cancellations 60")
    expect run.stdout.contains("undone without being confirmed")
  })
}

test "a crossing that lasted for hours, and was announced as assumed, isn't called missed or brief"
    with scenarios {
  with_tool(() => {
    run = run_command("--offices 3 --target 600 --duration 8h --storm 3h..8h --outage 2:1h..7h")
    expect run.stdout.contains("52m35s         1,146  assumed rise: office 2 unreachable")
    expect run.stdout.contains(
      "1 crossing undone without being confirmed (the longest lasted 2h3m40s)"
    )
  })
}

test "a trace has a line for each message, and leaves the results as they were" with scenarios {
  with_tool(() => {
    scenario = "--offices 2 --target 12 --duration 5m --loss 15 --duplicates 10"
    plain = run_command(scenario).stdout
    traced = run_command("{scenario} --trace").stdout
    [heading, trace, ..] = traced.split_text("\n\n").list() else panic("there's no trace")
    expect traced.replace("{trace}\n\n", "") == plain and heading.starts_with("Target:")
    expect plain.contains("Sent {trace.lines().size} messages")
    expect trace.lines()[..3] == [
      "0:00:00.000 to office 1: #1 allowed up to 4",
      "0:00:00.000 to office 2: #1 allowed up to 4 (lost)",
      "0:00:05.000 from office 2: at 0, nothing kept after #0",
    ]
    expect trace.contains("to office 2: #3 recall (arrives twice)")
    expect trace.ends_with("to office 2: #13 allowed down to 11")
  })
}

test "the heading gives the times that were asked for" with scenarios {
  with_tool(() => {
    run = run_command("--duration 90.5s --latency 1250ms --storm 0.1s..0.9s --outage 1:1.2s..1.75s")
    expect run.stdout.lines()[1..5] == [
      "Demand:   8 offices for 1m30.5s, 600 changes an hour, 15% cancellations",
      "Network:  up to 1.25s a message, 5% lost, 2% repeated",
      "Storm:    0:00:00.1 to 0:00:00.9",
      "Outage:   office 1, 0:00:01.2 to 0:00:01.75",
    ]
  })
}

fn arguments_for(scenario: Scenario) -> Text {
  demand = scenario.demand
  faults = scenario.faults
  var text = "--target {scenario.target} --seed {scenario.seed} --offices {demand.offices}"
  text += " --duration {demand.duration} --rate {demand.per_hour}"
  text += " --cancellations {demand.cancellations} --latency {faults.latency}"
  text += " --loss {faults.loss} --duplicates {faults.duplicates}"
  if scenario.roll_call is some(interval) { text += " --roll-call {interval}" }
  for storm in demand.storms { text += " --storm {storm.from}..{storm.to}" }
  for outage in faults.outages {
    text += " --outage {outage.office + 1}:{outage.period.from}..{outage.period.to}"
  }

  for group in scenario.groups {
    text += " --group {group.office + 1}:{group.at}:{group.seats}"
  }

  text
}

fn expect_played(arguments: Str, scenario: Scenario) {
  results = summary.describe_results(simulation.run(scenario, _ => {}))
  stdout = "{summary.describe_scenario(scenario)}\n{results}"
  with_tool(() => { expect run_command(arguments) == CommandResult { stdout } })
}

test "the command plays the scenario that its options describe" (seed: Int) with scenarios {
  scenario = random_scenario(seed)
  expect_played(arguments_for(scenario), scenario)
}

test "the command plays any groups, unless they'd take an office below 0" (seed: Int)
    with scenarios {
  scenario = if seed % 2 == 0 { with_groups(seed) } else { with_any_groups(seed) }
  if audit.first_below_zero(scenario) is none {
    expect_played(arguments_for(scenario), scenario)
  } else {
    with_tool(() => {
      run = run_command(arguments_for(scenario))
      expect run.exit_code == 2 and run.stdout == "" and run.stderr.contains("--group cancels")
    })
  }
}

const standard = Scenario {
  target: 10_000,
  demand: Demand { offices: 8, duration: 48h, per_hour: 600, cancellations: 15 },
  faults: Faults { latency: 2s, loss: 5, duplicates: 2 },
  seed: 1,
}

test "the command needs no options" with scenarios { expect_played("", standard) }

test "the seed, every storm and every outage reach the run" with scenarios {
  early = Period { from: 1h, to: 2h }
  late = Period { from: 20h, to: 30h }
  outages = [Outage { office: 0, period: early }, Outage { office: 7, period: late }]
  expect_played(
    "--seed 7 --storm 1h..2h --storm 20h..30h --outage 1:1h..2h --outage 8:20h..30h",
    Scenario {
      ..standard,
      demand: Demand { ..standard.demand, storms: [early, late] },
      faults: Faults { ..standard.faults, outages },
      seed: 7,
    },
  )
}

table Mistake | arguments: Str      | message: Str {
  no_offices  | "--offices 0"       | "--offices: must be at least 1"
  no_target   | "--target 0"        | "--target: must be at least 1"
  no_time     | "--duration 0s"     | "--duration: must be more than 0s"
  no_latency  | "--latency 0s"      | "--latency: must be at least 1ms"
  too_lossy   | "--loss 101"        | "--loss: must be from 0 to 100"
  stranger    | "--outage 9:1h..2h" | "--outage names an office above --offices"
  hasty       | "--roll-call 59s"   | "--roll-call: must be at least 1m"
  backward    | "--storm 2h..1h"    | "--storm must be a start and a later end, such as 90m..2h"
}

test "a wrong option is refused with exit code 2" with scenarios {
  mistake = each(Mistake.all)
  with_tool(() => {
    expect run_command(mistake.arguments)
      == CommandResult { exit_code: 2, stderr: "quietwatch: {mistake.message} (see --help)\n" }
  })
}

test "each outage has to name an office that exists" with scenarios {
  with_tool(() => {
    expect run_command("--outage 1:1h..2h --outage 9:1h..2h") == CommandResult {
      exit_code: 2,
      stderr: "quietwatch: {Mistake.stranger.message} (see --help)\n",
    }
  })
}

fn expect_refused(arguments: Str, message: Str) {
  with_tool(() => {
    expect run_command(arguments)
      == CommandResult { exit_code: 2, stderr: "quietwatch: {message} (see --help)\n" }
  })
}

test "each group has to name an office that exists" with scenarios {
  expect_refused("--group 8:1h:5 --group 9:1h:5", "--group names an office above --offices")
}

test "each group has to come before the bookings end" with scenarios {
  arguments = each("--group 3:48h:400", "--group 1:1h:5 --group 1:2h:5 --duration 2h")
  expect_refused(arguments, "--group must come before --duration ends")
}

test "a group that's badly written is refused" with scenarios {
  expect_refused(
    "--group {each("3:20h:0", "3:20h:1000001", "3:-1s:5", "0:1h:5", "3:20h")}",
    "--group must be an office, a time and 1 to 1,000,000 seats, such as 3:20h:400 or 3:30h:-400",
  )
}

test "a group that cancels more than its office has is refused before anything is printed"
    with scenarios {
  expect_refused(
    "--rate 0 --trace --group 3:1h:300 --group 3:2h:-1500",
    "--group cancels too many: office 3's net bookings would be -1,200 at 2:00:00",
  )
}

test "a number that's too large for its option is refused" with scenarios {
  arguments = each("--offices 65536", "--target 4294967296", "--rate 4294967296")
  with_tool(() => {
    expect run_command(arguments) is CommandResult { exit_code: 2, stdout: "", .. }
  })
}

// The rest of this file has the owner's examples.

fn expect_output(arguments: Str, output: Str) {
  with_tool(() => {
    expect run_command(arguments) == CommandResult { stdout: "{output}\n" }
  })
}

test "a run with no outage has no contact lines" with scenarios {
  arguments = "--offices 3 --duration 6h --storm 3h..4h --target 600"
  expect_output(arguments, """
    Target:   600 net bookings
    Demand:   3 offices for 6h, 600 changes an hour, 15% cancellations
    Network:  up to 2s a message, 5% lost, 2% repeated
    Storm:    3:00:00 to 4:00:00
    Seed:     1

       time  true total  delay  saved so far  alert
    1:54:55         600   8.5s           765  confirmed: reached the target
    3:58:31         598   4.8s         1,631  confirmed: fell below the target
    4:01:49         601  11.1s         1,629  confirmed: reached the target

    office  bookings  cancellations  messages
         1       727            276        82
         2     1,220            462        94
         3       237             59        55

    The total ended at 1,387, with 3 crossings confirmed.
    Sent 231 messages, against 2,981 to report every change: 2,750 saved (92.2%).
    """)
}

test "an office that never comes back is named in the table, and at the end" with scenarios {
  arguments = "--target 15000 --loss 0 --outage 1:1h..100h"
  expect_output(arguments, """
    Target:   15,000 net bookings
    Demand:   8 offices for 48h, 600 changes an hour, 15% cancellations
    Network:  up to 2s a message, 0% lost, 2% repeated
    Outage:   office 1, 1:00:00 to 100:00:00
    Seed:     1

        time  true total  delay  saved so far  alert
    40:10:10      17,219      -        24,165  lost contact: office 1

    office  bookings  cancellations  messages
         1     9,108          1,582     1,082
         2     4,447            834         7
         3     2,947            525        14
         4     2,336            430         9
         5     1,790            331         9
         6     1,554            281         5
         7     1,346            241         5
         8     1,126            213        11

    The total ended at 20,217, with 0 crossings confirmed.
    That leaves out 2 crossings undone without being confirmed (the longest lasted 15.4s).
    The rise at 35:26:17 was still unconfirmed when the run ended.
    Still unreachable when the run ended: office 1.
    Sent 1,142 messages, against 29,091 to report every change: 27,949 saved (96.0%).
    """)
}

test "an office is lost before a rise is assumed, and back before it's confirmed" with scenarios {
  arguments = "--offices 3 --duration 4h --target 600 --latency 1ms --loss 0 --duplicates 0"
    + " --outage 2:1h..3h"
  expect_output(arguments, """
    Target:   600 net bookings
    Demand:   3 offices for 4h, 600 changes an hour, 15% cancellations
    Network:  up to 1ms a message, 0% lost, 0% repeated
    Outage:   office 2, 1:00:00 to 3:00:00
    Seed:     1

       time  true total    delay  saved so far  alert
    2:37:26         823        -           999  lost contact: office 2
    2:47:18         872   52m32s         1,011  assumed rise: office 2 unreachable
    3:00:17         935        -         1,012  back in contact: office 2
    3:00:17         935  1h5m31s         1,006  confirmed: reached the target

    office  bookings  cancellations  messages
         1       422             61        56
         2       919            185       240
         3       215             35        46

    The total ended at 1,275, with 1 crossing confirmed.
    Sent 342 messages, against 1,837 to report every change: 1,495 saved (81.3%).
    """)
}

test "a fall is confirmed only when the missing office is back" with scenarios {
  arguments = "--offices 3 --duration 6h --storm 3h..5h --target 600 --latency 1ms --loss 0"
    + " --duplicates 0 --outage 3:150m..5h"
  expect_output(arguments, """
    Target:   600 net bookings
    Demand:   3 offices for 6h, 600 changes an hour, 15% cancellations
    Network:  up to 1ms a message, 0% lost, 0% repeated
    Storm:    3:00:00 to 5:00:00
    Outage:   office 3, 2:30:00 to 5:00:00
    Seed:     1

       time  true total    delay  saved so far  alert
    1:54:46         600      4ms           768  confirmed: reached the target
    3:45:11         685        -         1,624  lost contact: office 3
    3:53:31         629        -         1,652  assumed fall: office 3 unreachable
    3:53:59         631        -         1,650  assumed fall withdrawn
    3:54:16         629        -         1,640  assumed fall: office 3 unreachable
    3:54:20         629        -         1,640  assumed fall withdrawn
    3:54:20         629        -         1,632  assumed fall: office 3 unreachable
    5:00:24         283        -         1,771  back in contact: office 3
    5:00:24         283  1h1m58s         1,759  confirmed: fell below the target
    5:44:39         600      4ms         2,128  confirmed: reached the target

    office  bookings  cancellations  messages
         1       555            348       210
         2     1,016            666       216
         3       221             75       185

    The total ended at 703, with 3 crossings confirmed.
    Sent 611 messages, against 2,881 to report every change: 2,270 saved (78.7%).
    """)
}

test "each roll call costs two messages an office, and none is due as the bookings end"
    with scenarios {
  arguments =
    "--offices 3 --duration 4h --target 100000 --loss 0 --duplicates 0" + " --roll-call 1h"
  expect_output(arguments, """
    Target:   100,000 net bookings
    Demand:   3 offices for 4h, 600 changes an hour, 15% cancellations
    Network:  up to 2s a message, 0% lost, 0% repeated
    Calls:    every 1h
    Seed:     1

    No crossing was detected.

    office  bookings  cancellations  messages
         1       422             61         7
         2       919            185         7
         3       215             35         7

    The total ended at 1,275, with 0 crossings confirmed.
    Sent 21 messages, against 1,837 to report every change: 1,816 saved (98.8%).
    """)
}

test "a roll call finds the offices that are cut off" with scenarios {
  arguments = "--offices 3 --duration 3h --target 100000 --latency 1ms --loss 0"
    + " --duplicates 0 --outage 2:30m..90m --outage 3:50m..10h --roll-call 1h"
  expect_output(arguments, """
    Target:   100,000 net bookings
    Demand:   3 offices for 3h, 600 changes an hour, 15% cancellations
    Network:  up to 1ms a message, 0% lost, 0% repeated
    Calls:    every 1h
    Outage:   office 2, 0:30:00 to 1:30:00
    Outage:   office 3, 0:50:00 to 10:00:00
    Seed:     1

       time  true total  delay  saved so far  alert
    1:00:07         319      -           416  lost contact: office 2
    1:00:07         319      -           416  lost contact: office 3
    1:30:26         468      -           512  back in contact: office 2

    office  bookings  cancellations  messages
         1       257             40         5
         2       689            137        66
         3       193             28       342

    The total ended at 934, with 0 crossings confirmed.
    Still unreachable when the run ended: office 3.
    Sent 413 messages, against 1,344 to report every change: 931 saved (69.2%).
    """)
}

test "the trace shows a roll call and its answer" with scenarios {
  arguments = "--offices 1 --rate 0 --duration 2m --latency 1ms --loss 0 --duplicates 0"
    + " --trace --roll-call 1m"
  expect_output(arguments, """
    Target:   10,000 net bookings
    Demand:   1 office for 2m, 0 changes an hour, 15% cancellations
    Network:  up to 1ms a message, 0% lost, 0% repeated
    Calls:    every 1m
    Seed:     1

    0:00:00.000 to office 1: #1 allowed up to 7,500
    0:01:00.000 to office 1: roll call
    0:01:00.000 from office 1: here

    No crossing was detected.

    office  bookings  cancellations  messages
         1         0              0         3

    The total ended at 0, with 0 crossings confirmed.
    Sent 3 messages, against 0 to report every change: none saved, and 3 extra.
    """)
}

test "groups within their allowances send nothing, and are listed in the order given"
    with scenarios {
  arguments = "--offices 2 --rate 0 --duration 1h --target 101 --latency 1ms --loss 0"
    + " --duplicates 0 --trace --group 2:30m:-5 --group 1:90.5s:37 --group 2:20m:20"
  expect_output(arguments, """
    Target:   101 net bookings
    Demand:   2 offices for 1h, 0 changes an hour, 15% cancellations
    Network:  up to 1ms a message, 0% lost, 0% repeated
    Group:    office 2, 5 cancelled at 0:30:00
    Group:    office 1, 37 booked at 0:01:30.5
    Group:    office 2, 20 booked at 0:20:00
    Seed:     1

    0:00:00.000 to office 1: #1 allowed up to 37
    0:00:00.000 to office 2: #1 allowed up to 37

    No crossing was detected.

    office  bookings  cancellations  messages
         1        37              0         1
         2        20              5         1

    The total ended at 52, with 0 crossings confirmed.
    Sent 2 messages, against 3 to report every change: 1 saved (33.3%).
    """)
}

test "a group that reaches the target is a crossing, and so is one that leaves it" with scenarios {
  arguments = "--offices 1 --rate 0 --duration 1h --target 100 --latency 1ms --loss 0"
    + " --duplicates 0 --trace --group 1:10m:100 --group 1:20m:-1"
  expect_output(arguments, """
    Target:   100 net bookings
    Demand:   1 office for 1h, 0 changes an hour, 15% cancellations
    Network:  up to 1ms a message, 0% lost, 0% repeated
    Group:    office 1, 100 booked at 0:10:00
    Group:    office 1, 1 cancelled at 0:20:00
    Seed:     1

    0:00:00.000 to office 1: #1 allowed up to 75
    0:10:00.000 from office 1: at 100, nothing kept after #1
    0:10:00.000 to office 1: #2 recall
    0:10:00.001 from office 1: at 100, nothing kept after #2
    0:10:00.001 to office 1: #3 recall
    0:10:00.001 from office 1: at 100, nothing kept after #3
    0:10:00.002 to office 1: #4 allowed down to 100
    0:20:00.000 from office 1: at 99, nothing kept after #4
    0:20:00.000 to office 1: #5 recall
    0:20:00.000 from office 1: at 99, nothing kept after #5
    0:20:00.001 to office 1: #6 recall
    0:20:00.001 from office 1: at 99, nothing kept after #6
    0:20:00.002 to office 1: #7 allowed up to 99

       time  true total  delay  saved so far  alert
    0:10:00         100    3ms            -5  confirmed: reached the target
    0:20:00          99    3ms           -10  confirmed: fell below the target

    office  bookings  cancellations  messages
         1       100              1        13

    The total ended at 99, with 2 crossings confirmed.
    Sent 13 messages, against 2 to report every change: none saved, and 11 extra.
    """)
}

test "a second group at the same instant finds no allowance, and sends nothing" with scenarios {
  arguments = "--offices 2 --rate 0 --duration 1h --target 200 --latency 1ms --loss 0"
    + " --duplicates 0 --trace --group 1:10m:150 --group 1:10m:-120"
  expect_output(arguments, """
    Target:   200 net bookings
    Demand:   2 offices for 1h, 0 changes an hour, 15% cancellations
    Network:  up to 1ms a message, 0% lost, 0% repeated
    Group:    office 1, 150 booked at 0:10:00
    Group:    office 1, 120 cancelled at 0:10:00
    Seed:     1

    0:00:00.000 to office 1: #1 allowed up to 75
    0:00:00.000 to office 2: #1 allowed up to 75
    0:10:00.000 from office 1: at 150, nothing kept after #1
    0:10:00.000 to office 1: #2 recall
    0:10:00.000 to office 2: #2 recall
    0:10:00.000 from office 1: at 30, nothing kept after #2
    0:10:00.000 from office 2: at 0, nothing kept after #2
    0:10:00.000 to office 1: #3 allowed up to 93
    0:10:00.000 to office 2: #3 allowed up to 63

    No crossing was detected.

    office  bookings  cancellations  messages
         1       150            120         5
         2         0              0         4

    The total ended at 30, with 0 crossings confirmed.
    Sent 9 messages, against 2 to report every change: none saved, and 7 extra.
    """)
}

test "a large group brings the rise forward" with scenarios {
  arguments = "--group 3:12h:6000"
  expect_output(arguments, """
    Target:   10,000 net bookings
    Demand:   8 offices for 48h, 600 changes an hour, 15% cancellations
    Network:  up to 2s a message, 5% lost, 2% repeated
    Group:    office 3, 6,000 booked at 12:00:00
    Seed:     1

        time  true total  delay  saved so far  alert
    12:00:08      11,231   8.6s         7,539  confirmed: reached the target

    office  bookings  cancellations  messages
         1     9,108          1,582        16
         2     4,447            834        11
         3     8,947            525        10
         4     2,336            430         9
         5     1,790            331         9
         6     1,554            281        11
         7     1,346            241         9
         8     1,126            213        10

    The total ended at 26,217, with 1 crossing confirmed.
    Sent 85 messages, against 29,092 to report every change: 29,007 saved (99.7%).
    """)
}

test "a cancelled group takes the total back, and it crosses again" with scenarios {
  arguments = "--group 1:26h:-2500"
  expect_output(arguments, """
    Target:   10,000 net bookings
    Demand:   8 offices for 48h, 600 changes an hour, 15% cancellations
    Network:  up to 2s a message, 5% lost, 2% repeated
    Group:    office 1, 2,500 cancelled at 26:00:00
    Seed:     1

        time  true total  delay  saved so far  alert
    23:23:08      10,003  27.2s        13,995  confirmed: reached the target
    26:00:10       8,368  10.9s        15,237  confirmed: fell below the target
    30:10:26      10,004  11.3s        17,330  confirmed: reached the target

    office  bookings  cancellations  messages
         1     9,108          4,082       128
         2     4,447            834       120
         3     2,947            525        90
         4     2,336            430        87
         5     1,790            331        94
         6     1,554            281        71
         7     1,346            241        84
         8     1,126            213        95

    The total ended at 17,717, with 3 crossings confirmed.
    That leaves out 1 crossing undone without being confirmed (the longest lasted 2.5s).
    Sent 769 messages, against 29,092 to report every change: 28,323 saved (97.3%).
    """)
}

test "a group at an office that's cut off is timed from when it was booked" with scenarios {
  arguments = "--offices 3 --duration 4h --target 2000 --loss 0 --roll-call 1h --outage 2:1h..3h"
    + " --group 2:130m:1500"
  expect_output(arguments, """
    Target:   2,000 net bookings
    Demand:   3 offices for 4h, 600 changes an hour, 15% cancellations
    Network:  up to 2s a message, 0% lost, 2% repeated
    Calls:    every 1h
    Outage:   office 2, 1:00:00 to 3:00:00
    Group:    office 2, 1,500 booked at 2:10:00
    Seed:     1

       time  true total   delay  saved so far  alert
    1:00:35         321       -           421  lost contact: office 2
    3:00:36       2,439       -         1,261  back in contact: office 2
    3:00:42       2,440  50m43s         1,250  confirmed: reached the target

    office  bookings  cancellations  messages
         1       422             61        12
         2     2,419            185        80
         3       215             35        12

    The total ended at 2,775, with 1 crossing confirmed.
    Sent 104 messages, against 1,838 to report every change: 1,734 saved (94.3%).
    """)
}

test "a fall that's assumed for less than two hours makes nobody quiet" with scenarios {
  arguments = "--storm 27h..48h --outage 8:26h..31h"
  expect_output(arguments, """
    Target:   10,000 net bookings
    Demand:   8 offices for 48h, 600 changes an hour, 15% cancellations
    Network:  up to 2s a message, 5% lost, 2% repeated
    Storm:    27:00:00 to 48:00:00
    Outage:   office 8, 26:00:00 to 31:00:00
    Seed:     1

        time  true total    delay  saved so far  alert
    23:23:08      10,003    27.2s        13,995  confirmed: reached the target
    28:41:59      10,562        -        16,696  lost contact: office 8
    29:49:24      10,053        -        17,217  assumed fall: office 8 unreachable
    31:02:41       9,503        -        17,765  back in contact: office 8
    31:03:06       9,500  1h6m36s        17,727  confirmed: fell below the target

    office  bookings  cancellations  messages
         1     5,603          5,087       113
         2     2,987          2,294       129
         3     1,832          1,640       123
         4     1,533          1,233       103
         5     1,205            916       132
         6       899            899        97
         7       879            708       109
         8       711            628       131

    The total ended at 2,244, with 2 crossings confirmed.
    Sent 937 messages, against 29,054 to report every change: 28,117 saved (96.7%).
    """)
}

test "ordinary bookings at an office that's cut off can make a rise ten hours late" with scenarios {
  arguments = "--outage 1:1h..48h"
  expect_output(arguments, """
    Target:   10,000 net bookings
    Demand:   8 offices for 48h, 600 changes an hour, 15% cancellations
    Network:  up to 2s a message, 5% lost, 2% repeated
    Outage:   office 1, 1:00:00 to 48:00:00
    Seed:     1

        time  true total      delay  saved so far  alert
    27:28:30      11,378          -        15,980  lost contact: office 1
    33:41:38      14,145  10h18m58s        19,469  assumed rise: office 1 unreachable
    38:00:11      16,227  14h37m30s        21,548  confirmed: reached the target without office 1
    48:02:33      20,217          -        26,750  back in contact: office 1

    office  bookings  cancellations  messages
         1     9,108          1,582     1,372
         2     4,447            834       142
         3     2,947            525       143
         4     2,336            430       157
         5     1,790            331       123
         6     1,554            281       140
         7     1,346            241       144
         8     1,126            213       121

    The total ended at 20,217, with 1 crossing confirmed.
    Sent 2,342 messages, against 29,091 to report every change: 26,749 saved (91.9%).
    """)
}

test "outages may overlap, touch, repeat and come in any order" with scenarios {
  arguments = "--offices 3 --duration 6h --target 1500 --loss 0 --roll-call 10m"
    + " --outage 2:4h..5h --outage 2:1h..3h --outage 3:2h..150m --outage 2:90m..2h"
    + " --outage 3:150m..200m --outage 2:4h..5h"
  expect_output(arguments, """
    Target:   1,500 net bookings
    Demand:   3 offices for 6h, 600 changes an hour, 15% cancellations
    Network:  up to 2s a message, 0% lost, 2% repeated
    Calls:    every 10m
    Outage:   office 2, 4:00:00 to 5:00:00
    Outage:   office 2, 1:00:00 to 3:00:00
    Outage:   office 3, 2:00:00 to 2:30:00
    Outage:   office 2, 1:30:00 to 2:00:00
    Outage:   office 3, 2:30:00 to 3:20:00
    Outage:   office 2, 4:00:00 to 5:00:00
    Seed:     1

       time  true total   delay  saved so far  alert
    1:00:35         321       -           391  lost contact: office 2
    2:00:35         638       -           786  lost contact: office 3
    3:01:19         941       -         1,176  back in contact: office 2
    3:22:36       1,048       -         1,335  back in contact: office 3
    4:00:35       1,279       -         1,609  lost contact: office 2
    4:48:03       1,569  10m46s         1,947  assumed rise: office 2 unreachable
    4:48:23       1,569       -         1,949  assumed rise withdrawn
    4:48:45       1,574  11m28s         1,944  assumed rise: office 2 unreachable
    5:01:19       1,667       -         2,043  back in contact: office 2
    5:01:22       1,669   24m4s         2,039  confirmed: reached the target

    office  bookings  cancellations  messages
         1       865            138       124
         2     1,408            274       170
         3       254             42       115

    The total ended at 2,073, with 1 crossing confirmed.
    That leaves out 1 crossing undone without being confirmed (the longest lasted 1.6s).
    Sent 409 messages, against 2,981 to report every change: 2,572 saved (86.2%).
    """)
}

test "a total that hovers at the target can cost more than it saves" with scenarios {
  arguments =
    "--offices 20 --duration 10m --cancellations 60 --rate 6000 --target 30" + " --latency 100ms"
  expect_output(arguments, """
    Target:   30 net bookings
    Demand:   20 offices for 10m, 6,000 changes an hour, 60% cancellations
    Network:  up to 100ms a message, 5% lost, 2% repeated
    Seed:     1

       time  true total  delay  saved so far  alert
    0:02:33          35   7.7s          -880  confirmed: reached the target
    0:04:06          28   3.7s        -1,541  confirmed: fell below the target
    0:04:10          31   1.7s        -1,643  confirmed: reached the target
    0:05:18          26   4.1s        -3,080  confirmed: fell below the target
    0:05:42          29   5.3s        -3,482  confirmed: reached the target
    0:05:47          28   2.7s        -3,656  confirmed: fell below the target
    0:06:37          30   2.4s        -4,440  confirmed: reached the target
    0:06:50          27     2s        -4,745  confirmed: fell below the target
    0:09:06          28      -        -5,777  lost contact: office 8
    0:09:06          28      -        -5,822  back in contact: office 8

    office  bookings  cancellations  messages
         1        19             19       363
         2        99             98       426
         3        37             33       382
         4        13             12       357
         5        44             44       394
         6         9              4       355
         7        25             23       384
         8        21             17       374
         9         1              0       344
        10        25             24       362
        11         6              5       349
        12         9              7       349
        13        15             13       361
        14         4              4       368
        15        16             16       361
        16         9              7       361
        17         1              1       346
        18        12             10       350
        19         2              2       338
        20         4              3       335

    The total ended at 29, with 8 crossings confirmed.
    That leaves out 21 crossings undone without being confirmed (the longest lasted 2.5s).
    Sent 7,259 messages, against 713 to report every change: none saved, and 6,546 extra.
    """)
}

test "a run is refused if a group takes an office below 0, at once or later" with scenarios {
  arguments = each(
    "--offices 2 --rate 0 --duration 1h --group 1:10m:5 --group 1:20m:-6",
    "--group 1:24h:-2000 --storm 26h..48h",
  )
  with_tool(() => {
    run = run_command(arguments)
    expect run.exit_code == 2 and run.stdout == "" and run.stderr.contains("--group")
  })
}
