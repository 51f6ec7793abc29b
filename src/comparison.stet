// Prints a job once with each recovery, with the same incidents. The two runs drift apart after
// their first stop, so a later incident may meet different paper in each.

import ./job { Job }
import ./printer { Incident }
import ./trial { Trial }

// What one recovery's section of the report tells.
pub data Section { trial: Trial, is_untried: Bool }
pub data Comparison { with_old: Section, with_new: Section }

pub fn run(job: Job, chosen: [Incident], random_count: Size, seed: Int) -> Comparison {
  incidents = chosen + trial.random_jams(job, random_count, seed)
  with_old = trial.run(job, incidents, :old)
  with_new = trial.run(job, incidents, :new)
  Comparison {
    with_old: Section { is_untried: is_untried(job, random_count, with_old), trial: with_old },
    with_new: Section { is_untried: is_untried(job, random_count, with_new), trial: with_new },
  }
}

// Random jams on several sets seem to show whether a recovery reprints delivered sets. They don't
// unless it made a plan after a delivery.
fn is_untried(job: Job, random_count: Size, outcome: Trial) -> Bool {
  random_count > 0
    and job.sets_to_print() > 1
    and not outcome.stops.any(stop => stop.plan is not none and stop.booklets_delivered > 0)
}
