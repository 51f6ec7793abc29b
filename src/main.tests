// The exit codes of a command that's accepted. Refusals are tested in command_line.tests.

import server/scenarios { run_command, start_command }
import ./printer { Cause, Controller, Event, Incident, Place, Printer, Tick, Tracking }
import ./tool { expect_line, small_job_arguments, with_tool }

// This lets another module's test run `compare` without a simulated machine.
pub fn report_of(job: Job, options: CompareOptions) -> Text { compare(job, options).text }

// Output that's lost

test "a reader that goes away ends the tool with 141" with scenarios {
  with_tool(() => {
    process = start_command("compare 1")
    process.close_output()
    expect process.wait_for_exit(1m) == 141
  })
}

test "output that can't be written ends the tool with 3" with scenarios {
  Stdout.flush.answer_next(:failed(:full))
  with_tool(() => {
    outcome = run_command(each("compare 1", "sweep 1", "--help", "compare -h", "help sweep"))
    expect outcome.exit_code == 3 and outcome.stderr.contains("the output is incomplete")
  })
}

// A wrong stack from the new recovery

// The real controller, except that it reports one tab too many after a certain stop. Only the new
// recovery plans from the tracking, so only it is misled.
shared type MiscountsTabs { after: (Cause, Tick), latest: (Cause, Tick)? = none }

MiscountsTabs is Controller {
  forward open, old_plan, restart, meters

  fn run(edit self, edit printer: Printer, incidents: [Incident]) -> Event {
    event = printer.run(incidents)
    if event is :stopped(cause) { @latest = (cause, printer.meters().ticks) }
    event
  }

  fn tracking(self, printer: Printer) -> Tracking {
    var tracking = printer.tracking()
    if @latest == @after { tracking.tabs_pulled += 1 }
    tracking
  }
}

test "a comparison exits with 1 if the new recovery's stack is wrong" with scenarios {
  (place, tick, line) = each(
    (Place.aligner, 5, "stack                         right  WRONG"),
    (Place.feeder, 2, "stack                         WRONG  WRONG"),
  )
  with Controller = MiscountsTabs { after: (:jam(place), tick) } {
    expect_line("compare {small_job_arguments} --jam {place.name}@{tick}", line, exit_code: 1)
  }
}

test "a sweep exits with 1 if just one of the new recovery's stacks is wrong" with scenarios {
  cause: Cause = each(:jam(:feeder), :jam(:exit), :jam(:collator), :double, :reload)
  option = if cause is :jam(_) { "" } else { " --trays" }
  tick = if cause is :reload { 7 } else { 8 }  // A divider has to be left to feed.
  with Controller = MiscountsTabs { after: (cause, tick) } {
    with_tool(() => {
      outcome = run_command("sweep {small_job_arguments}{option}")
      expect outcome.exit_code == 1

      rows = outcome.stdout.lines()[3..].map(line => line.words().list())
      new_wrong = rows.filter(row => row[3] != "0").map(row => "{row[0]} {row[3]}")
      expect new_wrong == ["{cause} 1", "all 1"]
    })
  }
}
