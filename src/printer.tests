// These tests call the real C code.

import random
import ./inspection { Stack }
import ./path_model { PathModel }
import ./samples { ShortOrder, good_set, image, jam_at, layouts, long_job, small_job }

test "with no jam, every set comes out and only the spare tabs are wasted" {
  first_set = each(1, 2, 41, 2_147_483_646)
  var printer = load(small_job(first_set))
  expect printer.run([]) == :delivered(good_set(first_set))
  expect printer.run([]) == :delivered(good_set(first_set + 1))
  expect printer.run([]) == :finished
  expect printer.meters() == Meters {
    ticks: 20,
    pulled: SheetCounts { plain: 4, covers: 2, tabs: 6 },
    wasted: SheetCounts { tabs: 4 },
  }
}

test "booklets that arrive faster than the stapler works stay apart" {
  var printer = load(Job([:body(1)], sets: 5, cuts: 5))
  for set in 1..=5 {
    expect printer.run([])
      == :delivered([Paper { stock: :plain, front: image(set, 1), back: none }])
  }

  expect printer.run([]) == :finished
}

fn Printer.jam(edit self, place: Place, tick: Tick) {
  expect @run([jam_at(place, tick)]) == :stopped(:jam(place))
}

test "a jam takes one sheet, and strands others that are blank or printed on one side" {
  var printer = load(Job([:body(20)], sets: 1, cuts: 5))
  printer.jam(:front, tick: 5)
  expect printer.tracking().in_flight == [
    Tracked { serial: 0, paper: Paper { stock: :plain, front: image(1, 1), back: image(1, 2) } },
    Tracked { serial: 1, paper: Paper { stock: :plain, front: image(1, 3), back: none } },
    Tracked { serial: 3, paper: Paper { stock: :plain, front: none, back: none } },
    Tracked { serial: 4, paper: Paper { stock: :plain, front: none, back: none } },
  ]
  expect printer.meters().wasted == SheetCounts { plain: 1 }
}

test "a jam in the collator waits for paper, and creases it" {
  var printer = load(small_job())
  printer.jam(:collator, tick: 0)
  expect printer.meters().ticks == 8
  expect printer.tracking().partial_set.map(sheet => sheet.paper.is_creased) == [true]
}

test "a jam in the stapler takes the whole set" {
  var printer = load(small_job())
  printer.jam(:stapler, tick: 0)
  expect not printer.tracking().is_stapling and printer.tracking().sets_delivered == 0
  expect printer.meters().wasted == SheetCounts { plain: 2, covers: 1, tabs: 1 }
}

test "a reprinted divider lands on whichever tab the skipping leaves on top" {
  (tabs_to_skip, cut) = each((0, 2), (1, 3), (2, 1))
  var printer = load(small_job())
  printer.jam(:aligner, tick: 3)
  printer.restart(Plan {
    discards_partial_set: false,
    kept_in_flight: 1,
    resume_at: 1,
    tabs_to_skip,
  })

  var expected = good_set(1)
  expected[1].stock = :tab(cut)
  expect printer.run([]) == :delivered(expected)
}

// Returns all that's delivered when the small job jams once, and the old recovery restarts it.
fn old_stack(place: Place, tick: Tick) -> List<List<Paper>> {
  var printer = load(small_job()), stack = List<List<Paper>>()
  var jams: List<Incident> = [jam_at(place, tick)]
  loop {
    match printer.run(jams) {
      :delivered(papers) => stack.push(papers)
      :doubled => panic("no double feed was asked for")
      :stopped(_) => {
        jams.clear()
        plan = printer.old_plan(place)
        printer.restart(plan)
      }
      :finished => {
        expect jams.is_empty()
        return stack
      }
    }
  }
}

test "the old recovery gets over any one jam inside the engine" {
  place: Place = each(:aligner, :front, :inverter, :back, :exit)
  expect old_stack(place, each(0..=13)) == [good_set(1), good_set(2)]
}

test "the old recovery loses a sheet that jams on the bridge" {
  var short = good_set(1)
  short.remove(2)
  expect old_stack(:bridge, 9) == [short, good_set(2)]
}

test "the old recovery is a tab out for the rest of the job once one jams in the feeder" {
  expect old_stack(:feeder, 2).map(papers => papers[1].stock) == [:tab(2), :tab(2)]
}

test "the old recovery prints a delivered set again after a jam in the finisher" {
  expect old_stack(:stapler, 17) == [good_set(1), good_set(1), good_set(2)]
}

test "the old recovery doesn't print the stapler's set again after a jam in the collator" {
  // At tick 12 the first set is being stapled, and the second set's cover is in the collator.
  expect old_stack(:collator, 12) == [good_set(1), good_set(2)]
}

// The C controller and the model, which are given the same calls and have to agree after each.
type Twins { job: Job, printer: Printer, model: PathModel, stack: Stack }

fn Twins.new(job: Job) -> Twins {
  Twins { job, printer: load(job), model: PathModel(job), stack: Stack(job) }
}

fn Twins.expect_same_reports(self) {
  expect @printer.tracking() == @model.tracking()
  expect @printer.meters() == @model.meters()
}

// Returns true at a stop or a double feed, and false at the end of the job.
fn Twins.run_to_incident(edit self, incidents: [Incident]) -> Bool {
  loop {
    event = @printer.run(incidents)
    expect event == @model.run(incidents)
    @expect_same_reports()
    :delivered(papers) = event else return event is not :finished
    @stack.add(@job, papers)
  }
}

fn Twins.restart(edit self, plan: Plan) {
  @printer.restart(plan)
  @model.restart(plan)
  @expect_same_reports()
}

test "after any one jam, the controller keeps just the sheets that it's told to" {
  job = Job(each(layouts), sets: 2, cuts: 3)
  place = each(Place.all)
  discards_partial_set = each(false, true)
  for tick in 0..=30 {  // Each of these jobs is over by then.
    for kept_in_flight in 0..=7 {
      var twins = Twins(job)
      if not twins.run_to_incident([jam_at(place, tick)]) { return }
      before = twins.printer.tracking()
      if kept_in_flight > before.in_flight.size { break }

      twins.restart(Plan { discards_partial_set, kept_in_flight, resume_at: tick, tabs_to_skip: 1 })
      expect twins.printer.tracking() == Tracking {
        ..before,
        partial_set: if discards_partial_set { [] } else { before.partial_set },
        in_flight: before.in_flight[..kept_in_flight],
      }

      expect not twins.run_to_incident([])
    }
  }
}

type UpToNine = Int where 0 <= it <= 9

// An incident some ticks after the one before, and a plan that needn't make sense.
data Mishap {
  cause: Cause,
  delay: UpToNine,
  discards_partial_set: Bool,
  kept_in_flight: UpToNine,
  sheets_back: UpToNine,
  tabs_to_skip: UpToNine,
}

fn expect_twins_agree(job: Job, mishaps: [Mishap]) {
  var twins = Twins(job)
  for mishap in mishaps {
    // It's too late to double this tick's pull.
    soonest = twins.model.meters().ticks + if mishap.cause is :double { 1 } else { 0 }
    tick = soonest + mishap.delay
    if not twins.run_to_incident([Incident { cause: mishap.cause, tick }]) { return }

    latest = twins.model.tracking().in_flight.last()?.serial else 0
    twins.restart(Plan {
      discards_partial_set: mishap.discards_partial_set,
      kept_in_flight: mishap.kept_in_flight,
      resume_at: max(latest + 1 - mishap.sheets_back, 0),
      tabs_to_skip: mishap.tabs_to_skip,
    })
  }

  for _ in 0..twins.model.hidden_sheets() { expect twins.run_to_incident([]) }
  expect not twins.run_to_incident([])
}

test "the controller reports and does what the model does, whatever the incidents and plans" (
  order: ShortOrder,
  mishaps: List<Mishap>,
) {
  expect_twins_agree(order.job(), mishaps)
}

test "the controller and the model agree all through a long booklet" {
  var rng = random.new(each(1..=5))
  mishaps = List.filled_by(100, _ => Mishap {
    cause: causes[rng.below(causes.size)],
    delay: rng.below(10),
    discards_partial_set: rng.below(10) == 0,
    kept_in_flight: rng.below(10),
    sheets_back: rng.below(3),
    tabs_to_skip: rng.below(4),
  })

  expect_twins_agree(long_job(), mishaps)
}

// Looks ahead on a copy of the model.
fn Twins.would_hit_blind_spot(self, jam: Incident) -> Bool {
  var model = copy @model
  loop {
    match model.run([jam]) {
      :delivered(_) | :doubled => {}
      :stopped(cause) => return cause is :jam(place) and model.is_blind_spot(place)
      :finished => return false
    }
  }
}

// The jam is left out if it would hit a blind spot.
fn Twins.jam_old_recovery(edit self, place: Place, tick: Tick) {
  jam = jam_at(place, tick)
  if not @would_hit_blind_spot(jam) and @run_to_incident([jam]) {
    plan = @printer.old_plan(place)
    @restart(plan)
  }
}

fn Twins.expect_right_stack(edit self) {
  expect not @run_to_incident([])
  expect @stack.is_right(@job)
}

test "the old recovery gets over every single jam that's outside its blind spots" {
  job = Job(each(layouts), sets: 4, cuts: 3)
  place = each(Place.all)
  for tick in 0..=40 {  // Each of these jobs is over by then.
    var twins = Twins(job)
    twins.jam_old_recovery(place, tick)
    twins.expect_right_stack()
  }
}

fn expect_old_recovery_gets_over(job: Job, hits: [(Place, UpToNine)]) {
  var twins = Twins(job)
  for (place, delay) in hits {
    twins.jam_old_recovery(place, twins.model.meters().ticks + delay)
  }

  twins.expect_right_stack()
}

test "the old recovery gets over any jams that are outside its blind spots" (
  order: ShortOrder,
  hits: List<(Place, UpToNine)>,
) {
  expect_old_recovery_gets_over(order.job(), hits)
}

test "the old recovery gets over jams outside its blind spots in a long booklet" {
  var rng = random.new(each(1..=5)), hits = List<(Place, UpToNine)>()
  for _ in 0..40 {
    hits.push((Place.all[rng.below(Place.all.size)], rng.below(10)))
  }

  expect_old_recovery_gets_over(long_job(), hits)
}
