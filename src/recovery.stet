// The new recovery. It remembers nothing between stops, and only learns of one from the tracking.
// It keeps the unbroken run of sheets that follows the last whole set, and reprints from there.

import ./job { Job }
import ./printer { Plan, Tracked, Tracking }

// The serial of the first sheet that's in neither the stack nor the stapler.
spec fn first_owed(job: Job, tracking: Tracking) -> Int {
  tracking.sets_delivered * job.leaves.size + if tracking.is_stapling { job.leaves.size } else { 0 }
}

// The sheets that a plan leaves on their way to a booklet, in the order that they'll arrive.
spec fn kept_by(plan: Plan, tracking: Tracking) -> [Tracked] {
  in_flight = tracking.in_flight.first_items(plan.kept_in_flight)
  if plan.discards_partial_set { in_flight } else { tracking.partial_set + in_flight }
}

spec fn can_serve_as(job: Job, sheet: Tracked, serial: Int) -> Bool {
  sheet.serial == serial
    and not sheet.paper.is_creased
    and job.leaves.size > 0
    and sheet.paper.stock == job.leaves[serial.floor_mod(job.leaves.size)].stock
}

// Whether the dividers from leaf `from` on all get their own positions, if they take tabs in turn
// from a tray that has given `tabs_gone`. If the set has no more, the next needs a fresh bank.
spec fn tabs_line_up(job: Job, from: Int, tabs_gone: Int) -> Bool {
  0 <= from <= job.leaves.size
    and (job.leaves[from..].any(leaf => leaf.stock is :tab(_)) or tabs_gone % job.cuts == 0)
    and every at in from..job.leaves.size {
      if job.leaves[at].stock is :tab(cut) {
        cut
          == (tabs_gone + job.leaves[from..at].count(leaf => leaf.stock is :tab(_))) % job.cuts + 1
      }
    }
}

pub fn plan(job: Job, tracking: Tracking) -> Plan {
  require job.leaves.size > 0

  // What's kept and what's reprinted carry on from the last whole set, with no gap and no repeat.
  claim every at, sheet in kept_by(result, tracking) {
    can_serve_as(job, sheet, first_owed(job, tracking) + at)
  }

  claim result.resume_at == first_owed(job, tracking) + kept_by(result, tracking).size
  claim result.kept_in_flight <= tracking.in_flight.size

  // Each divider that's still to be fed lands on its own tab position.
  claim tabs_line_up(
    job,
    result.resume_at % job.leaves.size,
    tracking.tabs_pulled + result.tabs_to_skip,
  )

  // No sheet of a delivered set is fed again.
  claim result.resume_at / job.leaves.size >= tracking.sets_delivered

  // Nothing is thrown away without need.
  claim if result.discards_partial_set {
    any at, sheet in tracking.partial_set {
      not can_serve_as(job, sheet, first_owed(job, tracking) + at)
    }
  }

  claim if tracking.in_flight.get(result.kept_in_flight) is some(first_purged) {
    not can_serve_as(job, first_purged, result.resume_at)
  }

  claim result.tabs_to_skip < job.cuts

  whole_sets = tracking.sets_delivered + if tracking.is_stapling { 1 } else { 0 }
  set_start = whole_sets * job.leaves.size

  // The collator can only eject its whole pile, so one bad sheet costs the partial set.
  collated = tracking.partial_set.size
  discards_partial_set = usable_run(job, tracking.partial_set, set_start) < collated
  next_to_arrive = if discards_partial_set { set_start } else { set_start + collated }

  kept_in_flight = usable_run(job, tracking.in_flight, next_to_arrive)
  resume_at = next_to_arrive + kept_in_flight

  Plan {
    discards_partial_set,
    kept_in_flight,
    resume_at,
    tabs_to_skip: tabs_to_skip(job, resume_at % job.leaves.size, tracking.tabs_pulled),
  }
}

// Counts the leading sheets that are undamaged, on the right stock and numbered on from `first`.
fn usable_run(job: Job, sheets: [Tracked], first: Int) -> Size {
  require job.leaves.size > 0, first >= 0
  claim result <= sheets.size
  claim every at in 0..result { can_serve_as(job, sheets[at], first + at) }
  claim if result < sheets.size { not can_serve_as(job, sheets[result], first + result) }

  for at, sheet in sheets {
    serial = first + at
    stock = job.leaf_of(serial).stock
    if sheet.serial != serial or sheet.paper.is_creased or sheet.paper.stock != stock { return at }
  }

  sheets.size
}

// The tray can't be wound back, so this goes forward to the position that the next divider needs.
fn tabs_to_skip(job: Job, from: Size, tabs_pulled: Size) -> Size {
  require from <= job.leaves.size
  claim result < job.cuts
  claim tabs_line_up(job, from, tabs_pulled + result)

  tabs_due = if job.leaves[from..].any(leaf => leaf.is_divider()) {
    job.leaves[..from].count(leaf => leaf.is_divider())
  } else {
    0
  }

  skip = (tabs_due - tabs_pulled).floor_mod(job.cuts)

  prove every at in from..job.leaves.size {
    if job.leaves[at].stock is :tab(cut) {
      cut
        == (tabs_pulled + skip + job.leaves[from..at].count(leaf => leaf.stock is :tab(_)))
            % job.cuts
          + 1
    }
  } by {
    spec between = job.leaves[from..at].count(leaf => leaf.is_divider())
    skipping_catches_up(tabs_due, tabs_pulled, between, job.cuts)
  }

  skip
}

proof fn skipping_catches_up(wanted: Int, pulled: Int, later: Int, cuts: Int) {
  require wanted >= 0, pulled >= 0, later >= 0, cuts > 0
  claim (pulled + (wanted - pulled).floor_mod(cuts) + later) % cuts == (wanted + later) % cuts
}
