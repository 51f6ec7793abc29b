// Runs the command that command_line.stet describes, and prints its report.
//
// Exits with 1 if the new recovery delivers a wrong stack, 2 for a bad command line, and 3 if
// output was lost. What the old recovery gets wrong is only reported.
import cli
import io
import ./command_line { CompareOptions, Options, SweepOptions }
import ./comparison
import ./inspection { fills_order }
import ./job { Job }
import ./report
import ./sweep
import ./trial

data Outcome { text: Text, is_new_right: Bool }

fn compare(job: Job, options: CompareOptions) -> Outcome {
  claim last trial.run(_, _, method) returned outcome
    and method is :new
    and result.is_new_right == fills_order(outcome.stack.delivered, job)

  // The report compares the old recovery with the new one, on this job and the same incidents.
  claim before report.comparison_text(shown_job, shown) {
    shown_job == job and any trial.random_jams(for_job, count, seed) returned drawn {
      for_job == job
        and count == options.random
        and seed == options.seed
        and trial.run(job, options.along_with(drawn), :old) returned shown.with_old.trial
        and trial.run(job, options.along_with(drawn), :new) returned shown.with_new.trial
    }
  }

  results = comparison.run(job, options.chosen_incidents(), options.random, options.seed)
  Outcome {
    text: report.comparison_text(job, results),
    is_new_right: results.with_new.trial.stack.is_right(job),
  }
}

fn try_every_incident(job: Job, options: SweepOptions) -> Outcome {
  claim result.is_new_right == sweep.new_recovery_never_failed(job)

  results = sweep.run(job, includes_trays: options.trays)
  Outcome {
    text: report.sweep_table(job, results),
    is_new_right: results.total.with_new.wrong_stacks == 0,
  }
}

fn run(options: Options) -> Outcome {
  // Each command is run on the sets and the tabs that were asked for.
  claim before compare(job, _) { options.asks_for(job) }
  claim before try_every_incident(job, _) { options.asks_for(job) }

  match options.command {
    :compare(parts, its_options) => compare(options.job(parts), its_options)
    :sweep(parts, its_options) => try_every_incident(options.job(parts), its_options)
  }
}

spec fn is_exit_code_for(outcome: Outcome, code: Int) -> Bool {
  code == if io.with_stdout failed _ { 3 } else if outcome.is_new_right { 0 } else { 1 }
}

// This is public so that any module's tests can run the command, through tool.tests.
pub fn main() -> u8 {
  claim every compare returned outcome { is_exit_code_for(outcome, result) }
  claim every try_every_incident returned outcome { is_exit_code_for(outcome, result) }

  // A good command line always gets its job run, unless the job is refused.
  claim not cli.parse returned _
    or Job.new failed _
    or compare returned _
    or try_every_incident returned _

  // The command only ends here, and never succeeds unless its output was written.
  claim never uses Exit.quit
  claim if result == 0 { io.with_stdout returned _ }

  arguments = Env.args()
  options = cli.parse<Options>("unjam", arguments.map(word => word[..])) catch e {
    if e.reason is not :help { return cli.report(e) }
    return finish(e.help.map(line => "{line}\n").join(""), 0)
  }

  outcome = run(options) catch job.TooManyPages(_) {
    return cli.report(
      cli.invalid("unjam", "the booklet has more pages than the controller can number")
    )
  }

  finish(outcome.text, if outcome.is_new_right { 0 } else { 1 })
}

// Prints the text, and returns the exit code, or 3 in its place if the text was lost.
fn finish(text: Str, exit_code: u8) -> u8 {
  io.with_stdout(add => add(text)) catch e {
    return io.report(3, "unjam: the output is incomplete: {e}")
  }

  exit_code
}
