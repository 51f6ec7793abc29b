// These tests run whole jobs through the real C paper path.

import ./samples { EarlyTick, Order, layouts, small_job }

fn expect_rules_kept(job: Job, jams: [Jam]) {
  trial = run(job, jams, :new)
  expect trial.stack.is_right(job)
  expect trial.stops.all(stop => stop.plan.resume_at >= stop.sets_delivered * job.leaves.size)
  expect trial.stops.size + trial.missed.size == jams.size
  expect trial.meters.pulled.tabs % job.cuts == 0  // The next job starts on a fresh bank.
  expect_stock_adds_up(job, trial)
}

fn expect_stock_adds_up(job: Job, trial: Trial) {
  pulled = trial.meters.pulled
  good = trial.stack.booklets.count(booklet => booklet.verdict is :good)
  expect pulled.plain + pulled.covers + pulled.tabs
    == good * job.leaves.size + trial.wasted_sheets()
}

test "the new recovery gets over every pair of jams in some small jobs" {
  set_time_limit(120s)
  job = Job(each(layouts), sets: 2, cuts: 3)
  first_place = each(Place.all)
  for first_tick in 0..=run(job, [], :new).meters.ticks {
    first = Jam { place: first_place, tick: first_tick }
    for tick in first_tick..=run(job, [first], :new).meters.ticks {
      for place in Place.all { expect_rules_kept(job, [first, Jam { place, tick }]) }
    }
  }
}

test "the new recovery gets over any jams, and both account for all their stock" (
  order: Order,
  hits: List<(Place, EarlyTick)>,
) {
  job = order.job()
  jams = hits.map(((place, tick)) => Jam { place, tick })
  expect_rules_kept(job, jams)
  expect_stock_adds_up(job, run(job, jams, :old))
}

test "after one jam, the new recovery wastes no more than the old one does to make a right stack" {
  job = Job(each(layouts), sets: 3, cuts: each(1, 3, 5))
  for tick in 0..=run(job, [], :new).meters.ticks {
    for place in Place.all {
      before = run(job, [Jam { place, tick }], :old)
      after = run(job, [Jam { place, tick }], :new)
      expect_stock_adds_up(job, before)
      if before.stack.is_right(job) { expect after.wasted_sheets() <= before.wasted_sheets() }
    }
  }
}

test "jams may come in any order, twice over, or too late" {
  late = Jam { place: :feeder, tick: Int.max_value() }
  twice = Jam { place: :front, tick: 0 }
  trial = run(small_job(), [late, Jam { place: :feeder, tick: 9 }, twice, twice], :new)
  expect trial.stops.map(stop => (stop.jam.place, stop.jam.tick))
    == [(:front, 3), (:front, 4), (:feeder, 9)]
  expect trial.missed == [late]
}

test "a sheet is half printed only if it has a back to come" {
  // At tick 4 the cover is in the inverter, and the divider has just had its one side printed.
  stop = run(small_job(), [Jam { place: :feeder, tick: 4 }], :new).stops[0]
  expect stop.in_flight == 3 and stop.half_printed == 1
}

test "a set that never gets its last sheet counts as waste" {
  trial = run(small_job(), [Jam { place: :bridge, tick: 16 }], :old)
  expect trial.stack.booklets.size == 1
  expect trial.meters.wasted == printer.SheetCounts { plain: 2, covers: 1, tabs: 5 }
}
