// These tests run the real main on a simulated machine.
import server/scenarios { CommandResult, run_command }

fn with_tool(scene: fn()) { scenarios.run(main, autostart: false, scene) }

const storm_output: [u8] = embed "../test/storm.out"

test "a run prints its scenario, its alerts, each office's part and the messages saved"
    with scenarios {
  with_tool(() => {
    run = run_command("--offices 3 --target 600 --duration 6h --storm 3h..4h --outage 3:1h..170m")
    expect run == CommandResult { stdout: storm_output.utf8_lossy() }
  })
}

test "a run says when nothing was detected, and whether something should have been" with scenarios {
  with_tool(() => {
    idle = run_command("--rate 0").stdout
    expect idle.contains("No crossing was detected.") and not idle.contains("unconfirmed")
    deaf = run_command("--target 100 --duration 1h --loss 100").stdout
    expect deaf.contains("No crossing was detected.") and deaf.contains("was still unconfirmed")
  })
}

test "crossings that were too brief to confirm are owned up to" with scenarios {
  with_tool(() => {
    run = run_command("--target 20 --duration 2h --cancellations 60")
    expect run.stdout.contains("that didn't last until a check")
  })
}

test "a trace has a line for each message, and leaves the results as they were" with scenarios {
  with_tool(() => {
    scenario = "--offices 2 --target 12 --duration 5m --loss 15 --duplicates 10"
    plain = run_command(scenario).stdout
    traced = run_command("{scenario} --trace").stdout
    [heading, trace, ..] = traced.split_text("\n\n").list() else panic("there's no trace")
    expect traced.replace("{trace}\n\n", "") == plain and heading.starts_with("Target:")
    expect plain.contains("Sent {trace.lines().size} messages")
    expect trace.lines()[..3] == [
      "0:00:00.000 to office 1: #1 allowed up to 4",
      "0:00:00.000 to office 2: #1 allowed up to 4 (lost)",
      "0:00:05.000 from office 2: at 0, nothing kept after #0",
    ]
    expect trace.contains("to office 2: #3 recall (arrives twice)")
    expect trace.ends_with("to office 2: #13 allowed down to 11")
  })
}

table Mistake | arguments: Str      | message: Str {
  no_offices  | "--offices 0"       | "--offices: must be at least 1"
  no_target   | "--target 0"        | "--target: must be at least 1"
  no_time     | "--duration 0s"     | "--duration: must be more than 0s"
  no_latency  | "--latency 0s"      | "--latency: must be at least 1ms"
  too_lossy   | "--loss 101"        | "--loss: must be from 0 to 100"
  stranger    | "--outage 9:1h..2h" | "--outage names an office above --offices"
  backward    | "--storm 2h..1h"    | "--storm must be a start and a later end, such as 90m..2h"
}

test "a wrong option is refused with exit code 2" with scenarios {
  mistake = each(Mistake.all)
  with_tool(() => {
    expect run_command(mistake.arguments)
      == CommandResult { exit_code: 2, stderr: "quietwatch: {mistake.message} (see --help)\n" }
  })
}
