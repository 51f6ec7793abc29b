// Tries every single incident that a job can have. The two runs are the same until then, so each
// recovery gets exactly the same problem.

import ./inspection { fills_order }
import ./job { Job }
import ./printer { Cause, Incident }
import ./trial { Trial }

// The waste is what the incidents add to that of a clean run, which purges its spare tabs.
pub data Score { wrong_stacks: Int = 0, extra_waste: Int = 0 }
pub data Tally { runs: Int = 0, with_old: Score = Score {}, with_new: Score = Score {} }
pub data Sweep { by_cause: List<(Cause, Tally)> = [], total: Tally = Tally {} }

// Whether the new recovery has filled the order in each trial so far that had a stop.
pub spec fn new_recovery_never_failed(job: Job) -> Bool {
  every trial.run(_, incidents, method) returned outcome {
    if method is :new and incidents.size > 0 and outcome.stops.size > 0 {
      fills_order(outcome.stack.delivered, job)
    }
  }
}

// Without the trays, it only tries jams.
pub fn run(job: Job, includes_trays: Bool = false) -> Sweep {
  claim (result.total.with_new.wrong_stacks == 0) == new_recovery_never_failed(job)

  // The old recovery gets the incident that the new one has just had.
  claim before trial.run(for_job, incidents, method) {
    for_job == job
      and (method is :new
        or (last trial.run(_, tried, tried_by) returned _
          and tried == incidents
          and tried_by is :new))
  }

  clean_waste = trial.run(job, [], :new).wasted_sheets()
  var sweep = Sweep {}
  tray_causes: List<Cause> = if includes_trays { [:double, :reload] } else { [] }
  for cause in printer.jam_causes + tray_causes {
    first_tick = if cause is :double { 1 } else { 0 }  // Nothing is pulled at tick 0.
    var tally = Tally {}, incident = Incident { cause, tick: first_tick }
    loop {
      invariant sweep.total.with_new.wrong_stacks >= 0
      invariant (sweep.total.with_new.wrong_stacks == 0) == new_recovery_never_failed(job)

      with_new = trial.run(job, [incident], :new)
      stop = with_new.stops.first() else break
      one = Tally {
        runs: 1,
        with_old: score(job, trial.run(job, [incident], :old), clean_waste),
        with_new: score(job, with_new, clean_waste),
      }

      tally.add(one)
      sweep.total.add(one)

      // A double feed is found some ticks after its pull, and a clean run pulls at every tick.
      incident.tick = 1 + if cause is :double { incident.tick } else { stop.stopped_at }
    }

    sweep.by_cause.push((cause, tally))
  }

  sweep
}

fn score(job: Job, outcome: Trial, clean_waste: Int) -> Score {
  proved require outcome.stack.is_judged_by(job)
  claim result.wrong_stacks == if fills_order(outcome.stack.delivered, job) { 0 } else { 1 }

  Score {
    wrong_stacks: if outcome.stack.is_right(job) { 0 } else { 1 },
    extra_waste: outcome.wasted_sheets() - clean_waste,
  }
}

fn Score.add(edit self, other: Score) {
  @wrong_stacks += other.wrong_stacks
  @extra_waste += other.extra_waste
}

fn Tally.add(edit self, other: Tally) {
  @runs += other.runs
  @with_old.add(other.with_old)
  @with_new.add(other.with_new)
}
