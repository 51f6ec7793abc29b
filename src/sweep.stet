// Tries every single incident that a job can have. The two runs are the same until then, so each
// recovery gets exactly the same problem.

import ./inspection { fills_order }
import ./job { Job }
import ./printer { Cause, Incident }
import ./trial { Trial }

// The waste is what the incidents add to that of a clean run, which purges its spare tabs.
pub data Score { wrong_stacks: Int = 0, extra_waste: Int = 0 }
pub data Tally { runs: Int = 0, with_old: Score = Score {}, with_new: Score = Score {} }
pub data Sweep { by_cause: List<(Cause, Tally)> = [], total: Tally = Tally {} }

// Whether the new recovery has filled the order in each trial so far that had a stop.
pub spec fn new_recovery_never_failed(job: Job) -> Bool {
  every trial.run(_, incidents, method) returned outcome {
    if method is :new and incidents.size > 0 and outcome.stops.size > 0 {
      fills_order(outcome.stack.delivered, job)
    }
  }
}

// Without the trays, it only tries jams.
pub fn run(job: Job, includes_trays: Bool = false) -> Sweep {
  claim (result.total.with_new.wrong_stacks == 0) == new_recovery_never_failed(job)

  // The old recovery gets the incident that the new one has just had.
  claim before trial.run(for_job, incidents, method) {
    for_job == job
      and (method is :new
        or (last trial.run(_, tried, tried_by) returned _
          and tried == incidents
          and tried_by is :new))
  }

  clean_waste = trial.run(job, [], :new).wasted_sheets()
  var sweep = Sweep {}
  tray_causes: List<Cause> = if includes_trays { [:double, :reload] } else { [] }
  for cause in printer.jam_causes + tray_causes {
    invariant sweep.total.with_new.wrong_stacks >= 0

    tally = try_at_every_chance(job, cause, clean_waste)
    sweep.by_cause.push((cause, tally))
    sweep.total.add(tally)
  }

  sweep
}

// An incident waits for its first chance, so each run finds the next tick at which this can happen.
fn try_at_every_chance(job: Job, cause: Cause, clean_waste: Int) -> Tally {
  claim result.with_new.wrong_stacks >= 0
  claim (result.with_new.wrong_stacks == 0) == new_recovery_never_failed(job)

  var tally = Tally {}, incident = Incident { cause, tick: 0 }
  loop {
    invariant tally.with_new.wrong_stacks >= 0
    invariant (tally.with_new.wrong_stacks == 0) == new_recovery_never_failed(job)

    with_new = trial.run(job, [incident], :new)
    stop = with_new.stops.first() else return tally
    tally.add(Tally {
      runs: 1,
      with_old: score(job, trial.run(job, [incident], :old), clean_waste),
      with_new: score(job, with_new, clean_waste),
    })

    incident.tick = stop.happened_at() + 1
  }
}

fn score(job: Job, outcome: Trial, clean_waste: Int) -> Score {
  proved require outcome.stack.is_judged_by(job)
  claim result.wrong_stacks == if fills_order(outcome.stack.delivered, job) { 0 } else { 1 }

  Score {
    wrong_stacks: if outcome.stack.is_right(job) { 0 } else { 1 },
    extra_waste: outcome.wasted_sheets() - clean_waste,
  }
}

fn Score.add(edit self, other: Score) {
  @wrong_stacks += other.wrong_stacks
  @extra_waste += other.extra_waste
}

fn Tally.add(edit self, other: Tally) {
  @runs += other.runs
  @with_old.add(other.with_old)
  @with_new.add(other.with_new)
}
