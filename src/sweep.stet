// Tries every single jam that a job can have. The two runs are the same until the jam, so each
// recovery gets exactly the same problem.

import ./inspection { fills_order }
import ./job { Job }
import ./printer { Cause, Incident }
import ./trial { Trial }

// The waste is what the jams add to that of a clean run, which purges its spare tabs.
pub data Score { wrong_stacks: Int = 0, extra_waste: Int = 0 }
pub data Tally { jams: Int = 0, with_old: Score = Score {}, with_new: Score = Score {} }
pub data Sweep { by_cause: List<(Cause, Tally)> = [], total: Tally = Tally {} }

// Whether the new recovery has filled the order in each trial so far that had a stop.
pub spec fn new_recovery_never_failed(job: Job) -> Bool {
  every trial.run(_, incidents, method) returned outcome {
    if method is :new and incidents.size > 0 and outcome.stops.size > 0 {
      fills_order(outcome.stack.delivered, job)
    }
  }
}

pub fn run(job: Job) -> Sweep {
  claim (result.total.with_new.wrong_stacks == 0) == new_recovery_never_failed(job)

  // The old recovery gets the incident that the new one has just had.
  claim before trial.run(for_job, incidents, method) {
    for_job == job
      and (method is :new
        or (last trial.run(_, tried, tried_by) returned _
          and tried == incidents
          and tried_by is :new))
  }

  clean_waste = trial.run(job, [], :new).wasted_sheets()
  var sweep = Sweep {}
  for cause in printer.causes {
    if cause is not :jam(_) { continue }
    var tally = Tally {}, incident = Incident { cause, tick: 0 }
    loop {
      invariant sweep.total.with_new.wrong_stacks >= 0
      invariant (sweep.total.with_new.wrong_stacks == 0) == new_recovery_never_failed(job)

      with_new = trial.run(job, [incident], :new)
      stop = with_new.stops.first() else break
      one = Tally {
        jams: 1,
        with_old: score(job, trial.run(job, [incident], :old), clean_waste),
        with_new: score(job, with_new, clean_waste),
      }

      tally.add(one)
      sweep.total.add(one)
      incident.tick = stop.incident.tick + 1
    }

    sweep.by_cause.push((cause, tally))
  }

  sweep
}

fn score(job: Job, outcome: Trial, clean_waste: Int) -> Score {
  proved require outcome.stack.leaves == job.leaves
  claim result.wrong_stacks == if fills_order(outcome.stack.delivered, job) { 0 } else { 1 }

  Score {
    wrong_stacks: if outcome.stack.is_right(job) { 0 } else { 1 },
    extra_waste: outcome.wasted_sheets() - clean_waste,
  }
}

fn Score.add(edit self, other: Score) {
  @wrong_stacks += other.wrong_stacks
  @extra_waste += other.extra_waste
}

fn Tally.add(edit self, other: Tally) {
  @jams += other.jams
  @with_old.add(other.with_old)
  @with_new.add(other.with_new)
}
