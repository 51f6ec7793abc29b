// These tests run whole jobs through the real C paper path.

import ./path_model { PathModel, count_stock }
import ./printer { Place }
import ./samples {
  EarlyTick, Few, Order, SetRange, ShortOrder, double_at, incidents_by_kind, incidents_of, jam_at,
  layouts, long_job, reload_at, small_job, waste_by_trays,
}

fn expect_rules_kept(job: Job, incidents: [Incident]) {
  trial = run(job, incidents, :new)
  expect trial.stack.is_right(job)
  for stop in trial.stops {
    expect stop.plan is some(plan) and plan.resume_at >= stop.booklets_delivered * job.leaves.size
    expect stop.goes_back_over is none
  }

  // Each incident is reported once, except for a double feed that a jam found.
  reported = trial.stops.map(stop => stop.cause) + trial.missed.map(one => one.cause)
  expect reported.count(cause => cause != :double) == incidents.count(one => one.cause != :double)
  jams = trial.stops.count(stop => stop.cause is :jam(_))
  expect 0 <= incidents.size - reported.size <= jams

  expect trial.meters.pulled.tabs % job.cuts == 0  // The next job starts on a fresh bank.
  expect_stock_adds_up(job, trial)

  // Of each kind of stock, what isn't in the ordered sets is waste.
  per_set = count_stock(job.leaves.map(leaf => leaf.stock))
  Meters { pulled, wasted, .. } = trial.meters
  expect wasted.plain == pulled.plain - job.sets_to_print() * per_set.plain
  expect wasted.covers == pulled.covers - job.sets_to_print() * per_set.covers
  expect wasted.tabs == pulled.tabs - job.sets_to_print() * per_set.tabs
}

fn expect_stock_adds_up(job: Job, trial: Trial) {
  expect trial.wasted_sheets() == waste_by_trays(job, trial)
}

test "the new recovery gets over every pair of incidents in some small jobs" {
  set_time_limit(120s)
  job = Job(each(layouts), sets: 2, cuts: 3)
  first_cause = each(printer.causes)
  for first_tick in 0..=run(job, [], :new).meters.ticks {
    first = Incident { cause: first_cause, tick: first_tick }
    for tick in first_tick..=run(job, [first], :new).meters.ticks {
      for cause in printer.causes { expect_rules_kept(job, [first, Incident { cause, tick }]) }
    }
  }
}

test "the new recovery gets over any incidents, and both account for all their stock" (
  order: Order,
  jams: List<(Place, EarlyTick)>,
  doubles: List<EarlyTick>,
  reloads: List<EarlyTick>,
) {
  job = order.job()
  incidents = incidents_by_kind(jams, doubles, reloads)
  expect_rules_kept(job, incidents)
  expect_stock_adds_up(job, run(job, incidents, :old))
}

// The order of incidents within a tick.
fn turn_of(cause: Cause) -> Int {
  match cause {
    :double => -1
    :jam(place) => Int(place)
    :reload => Place.all.size
  }
}

fn use_up(edit waiting: List<Incident>, cause: Cause) {
  waiting.remove(waiting.find_where(next => next.cause == cause) else panic("it was asked for"))
}

// Gives the model the same incidents and the trial's plans, and expects it to see what the trial
// reports.
fn expect_model_agrees(job: Job, incidents: [Incident], method: Recovery) {
  trial = run(job, incidents, method)
  var model = PathModel(job)
  var waiting = incidents.sorted_by(incident => (turn_of(incident.cause), incident.tick))
  var stops = copy trial.stops, delivered = List<Paper>()
  loop {
    match model.run(waiting) {
      :delivered(papers) => delivered.extend(papers)
      :doubled => use_up(edit waiting, :double)
      :stopped(cause) => {
        if cause is not :double { use_up(edit waiting, cause) }
        stop = stops.remove(0)
        found = model.tracking()
        expect stop.cause == cause and stop.stopped_at == model.meters().ticks
        expect stop.booklets_delivered == found.sets_delivered
        expect stop.caught.collated == found.partial_set.size
        expect stop.caught.in_flight == found.in_flight.size

        ahead = match cause {
          :double => model.in_flight_past(:exit)
          :jam(place) => model.in_flight_past(place)
          :reload => found.in_flight
        }

        if stop.plan is some(plan) { model.restart(plan) }
        if method is :new {
          expect_good_sheets_kept(cause, ahead, found, model.tracking())
        }
      }
      :finished => break
    }
  }

  expect stops.is_empty() and trial.missed == waiting.sorted_by(jam => jam.tick)
  expect trial.meters == model.meters()

  Meters { pulled, wasted, .. } = trial.meters
  in_stack = count_stock(delivered.map(paper => paper.stock))
  expect wasted.plain == pulled.plain - in_stack.plain
  expect wasted.covers == pulled.covers - in_stack.covers
  expect wasted.tabs == pulled.tabs - in_stack.tabs
}

// This goes by where the jam was, which the new recovery is never told.
fn expect_good_sheets_kept(cause: Cause, ahead: [Tracked], before: Tracking, after: Tracking) {
  expect after.in_flight.first_items(ahead.size) == ahead
  if cause is not :jam(:collator | :stapler) { expect after.partial_set == before.partial_set }
}

test "the model sees the same stops and waste of each stock, and no good sheet thrown away" (
  order: ShortOrder,
  jams: List<(Place, EarlyTick)>,
  doubles: List<EarlyTick>,
  reloads: List<EarlyTick>,
) {
  incidents = incidents_by_kind(jams, doubles, reloads)
  for method in Recovery.all { expect_model_agrees(order.job(), incidents, method) }
}

test "the model sees the same stops and waste all through a long booklet" {
  job = long_job()
  ticks = run(job, [], :new).meters.ticks
  var rng = random.new(each(1..=5)), incidents = List<Incident>()
  for cause in printer.causes {
    count = if cause is :jam(_) { 2 } else { 20 }
    for _ in 0..count {
      incidents.push(Incident { cause, tick: rng.below(2 * ticks) })
    }
  }

  expect_rules_kept(job, incidents)
  for method in Recovery.all { expect_model_agrees(job, incidents, method) }
}

test "the model agrees about every single incident in some small jobs" {
  job = Job(each(layouts), sets: 3, cuts: 3)
  method = each(Recovery.all)
  for tick in 0..=run(job, [], :new).meters.ticks {
    for cause in printer.causes { expect_model_agrees(job, [Incident { cause, tick }], method) }
  }
}

test "a jam that only takes a spare tab costs nothing more" {
  // The first set's two spare tabs are fed at ticks 6 and 7, just before the second set's divider.
  place = each(Place.all[..7])
  trial = run(small_job(), [jam_at(place, each(6, 7) + Int(place))], :new)
  expect trial.stops.size == 1 and trial.meters == run(small_job(), [], :new).meters
}

test "after one jam, the new recovery wastes no more than the old one does to make a right stack" {
  job = Job(each(layouts), sets: 3, cuts: each(1, 3, 5))
  for tick in 0..=run(job, [], :new).meters.ticks {
    for place in Place.all {
      before = run(job, [jam_at(place, tick)], :old)
      after = run(job, [jam_at(place, tick)], :new)
      expect_stock_adds_up(job, before)
      if before.stack.is_right(job) { expect after.wasted_sheets() <= before.wasted_sheets() }
    }
  }
}

fn stops_of(trial: Trial) -> List<(Cause, Tick)> {
  trial.stops.map(stop => (stop.cause, stop.stopped_at))
}

test "jams may come in any order, twice over, or too late" {
  late = jam_at(:feeder, Int.max_value())
  twice = jam_at(:front, 0)
  trial = run(small_job(), [late, jam_at(:feeder, 9), twice, twice], :new)
  expect stops_of(trial) == [(:jam(:front), 3), (:jam(:front), 4), (:jam(:feeder), 9)]
  expect trial.missed == [late]
}

test "jams that meet no paper are listed by their ticks" {
  late = [jam_at(:exit, 100), jam_at(:feeder, 200)]
  expect run(small_job(), late.reversed(), :new).missed == late
}

test "random jams reach every place, and every tick of a clean run" {
  jams = random_jams(small_job(), 500, seed: 1)
  expect Set.of(jams.map(jam => jam.cause)) == Set.of(Place.all.map(place => Cause.jam(place)))
  expect Set.of(jams.map(jam => Int(jam.tick))) == Set.of(List.filled_by(20, at => at + 1))
}

test "a sheet is half printed only if it has a back to come" {
  // At tick 4 the cover is in the inverter, and the divider has just had its one side printed.
  stop = run(small_job(), [jam_at(:feeder, 4)], :new).stops[0]
  expect stop.caught.in_flight == 3 and stop.caught.half_printed == 1
}

test "a set that never gets its last sheet counts as waste" {
  trial = run(small_job(), [jam_at(:bridge, 16)], :old)
  expect trial.stack.booklets.size == 1
  expect trial.meters.wasted == printer.SheetCounts { plain: 2, covers: 1, tabs: 5 }
}

test "a reload gets a plan even if it throws nothing away, until the job is over" {
  // The tray is at the start of a bank at ticks 0 and 19, and the job is over at 20.
  trial = run(small_job(), [reload_at(20), reload_at(19), reload_at(0), reload_at(0)], :new)
  expect stops_of(trial) == [(:reload, 0), (:reload, 0), (:reload, 19)]
  expect trial.stops.all(stop => stop.plan?.tabs_to_skip == 0)
  expect trial.missed == [reload_at(20)]
  expect trial.meters == run(small_job(), [], :new).meters
}

test "each pull uses up one double feed, the earliest, and both sheets are wasted" {
  // The only sheet is pulled at tick 1, and again after each stop, at ticks 7 and 13.
  job = Job([:cover], sets: 1, cuts: 5)
  trial = run(job, [double_at(14), double_at(1), double_at(0)], each(Recovery.all))
  expect stops_of(trial) == [(:double, 6), (:double, 12)]
  expect trial.missed == [double_at(14)]
  expect trial.meters.wasted == printer.SheetCounts { covers: 4 } and trial.stack.is_right(job)
}

test "a stop knows when its incident happened, however long that waited or went unnoticed" {
  (incident, happened_at, stopped_at) = each(
    (double_at(0), 1, 6),
    (double_at(4), 4, 9),
    (jam_at(:front, 0), 3, 3),
    (reload_at(0), 0, 0),
  )
  stop = run(small_job(), [incident], :new).stops[0]
  expect stop.happened_at() == happened_at and stop.stopped_at == stopped_at
}

test "a divider behind a pair of spare tabs is kept only if a reload came between them" {
  // The last spare tab is pulled at tick 7, and the second set's divider at 8.
  (reload_tick, resume_at) = each((0, 5), (7, 8), (8, 5))
  stop = run(small_job(), [double_at(7), reload_at(reload_tick)], :new).stops.last()
  expect stop?.cause == :double and stop?.stopped_at == 12 and stop?.plan?.resume_at == resume_at
}

// A jam can find the second pair before the first is found, and a reload can come between them.
test "the new recovery gets over two pairs of tabs in the path, with a reload and a jam" {
  job = Job([:divider, :divider], sets: 4, cuts: each(2, 3))
  doubles: List<Incident> = [double_at(3), double_at(each(4..=7))]
  for reload_tick in 3..=9 {
    for jam_tick in 3..=8 {
      for place in Place.all[..7] {
        incidents = doubles + [reload_at(reload_tick), jam_at(place, jam_tick)]
        expect_rules_kept(job, incidents)
        expect_model_agrees(job, incidents, :new)
      }
    }
  }
}

// This compares two real runs, so it doesn't rely on the model's idea of what's known.
test "until a pair is found, every stop and plan is as it would be without it" (
  order: Order,
  pulled_at: Few,
  others: List<(Cause, Few)>,
) {
  // A sheet is pulled at each of the first seven ticks.
  job = Order { ..order, sets: SetRange { ..order.sets, count: 7 } }.job()

  // Nothing else happens before the pair is pulled, and no other double feed competes for its pull.
  later = others.map(((cause, delay)) => Incident {
    cause,
    tick: pulled_at + if cause is :double { delay } else { delay - 1 },
  })

  for method in Recovery.all {
    without_pair = run(job, later, method).stops
    for at, stop in run(job, [double_at(pulled_at)] + later, method).stops {
      hit: Place? = match stop.cause {
        :double => :exit
        :jam(place) => place
        :reload => none
      }

      if hit is some(place) and stop.stopped_at == pulled_at + Int(place) { break }
      expect stop == without_pair[at]
    }
  }
}

test "a clean run delivers the rest of the order, with the waste of a whole order that long" (
  order: Order,
) {
  rest = List.filled_by(order.sets.count, at => inspection.Booklet {
    set: order.sets.first + at,
    is_repeat: false,
    fault: none,
  })

  for method in Recovery.all {
    trial = run(order.job(), [], method)
    whole = run(order.whole_job(), [], method)
    expect trial.stack.booklets == rest
    expect trial.meters == whole.meters and trial.wasted_sheets() == whole.wasted_sheets()
  }
}

test "a run from a later set has the random jams, stops and waste of a whole order that long" (
  order: Order,
  hits: List<(Cause, EarlyTick)>,
) {
  job = order.job()
  whole_job = order.whole_job()
  expect random_jams(job, 20, seed: 1) == random_jams(whole_job, 20, seed: 1)

  incidents = incidents_of(hits)
  for method in Recovery.all {
    trial = run(job, incidents, method)
    whole = run(whole_job, incidents, method)
    renumbered = whole.stops.map(stop => Stop {
      ..stop,
      goes_back_over: stop.goes_back_over.map(set => set + job.first_set - 1),
    })

    expect trial.stops == renumbered and trial.missed == whole.missed
    expect trial.meters == whole.meters and trial.wasted_sheets() == whole.wasted_sheets()
    expect trial.stack.booklets.all(booklet => job.first_set <= booklet.set <= job.sets)
  }
}
