// Helpers that run the real main on a simulated machine.
import server/scenarios { CommandResult, run_command }
import ./main

pub fn with_tool(scene: fn()) { scenarios.run(main.main, autostart: false, scene) }

pub fn expect_output(arguments: Str, output: Str) {
  with_tool(() => {
    expect run_command(arguments) == CommandResult { stdout: "{output}\n" }
  })
}

// A refusal prints nothing but its message, and exits with 2.
pub fn expect_refused(arguments: Str, message: Str) {
  with_tool(() => {
    expect run_command(arguments)
      == CommandResult { exit_code: 2, stderr: "quietwatch: {message} (see --help)\n" }
  })
}
