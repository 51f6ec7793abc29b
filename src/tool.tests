// Helpers for tests that run the real main, and the real C code, on a simulated machine.

import server/scenarios { CommandResult, run_command }
import ./main

// These ask for `samples.small_job()`.
pub const small_job_arguments = "cover tab 3 --sets 2 --cuts 3"

pub fn with_tool(scene: fn()) { scenarios.run(main.main, autostart: false, scene) }

// The command succeeds, and prints just this.
pub fn expect_report(command: Str, stdout: Str) {
  with_tool(() => { expect run_command(command) == CommandResult { stdout } })
}

pub fn expect_line(command: Str, line: Str, exit_code: Int = 0) {
  with_tool(() => {
    outcome = run_command(command)
    expect outcome.exit_code == exit_code and outcome.stdout.lines().has(line)
  })
}
