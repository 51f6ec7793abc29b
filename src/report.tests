import ./printer { Cause, Incident, Meters, Paper, Plan, SheetCounts }
import ./samples {
  EarlyTick, Few, SetNumber, SetRange, good_set, incidents_of, layouts, small_job, stack_of,
}
import ./trial { Recovery }

table Damage | shown_as: Str {
  unharmed   | "good"
  creased    | "FAULTY, page 4 is creased"
  cut_short  | "FAULTY, it ends before page 6"
  too_long   | "FAULTY, it goes on after its last page"
  blank_back | "FAULTY, a blank side is where page 5 should be"
  no_cover   | "FAULTY, page 1 is on plain paper, not cover stock"
}

fn damaged_set(set: Count, damage: Damage) -> List<Paper> {
  var papers = good_set(set)
  match damage {
    :unharmed => {}
    :creased => papers[2].is_creased = true
    :cut_short => papers.truncate(3)
    :too_long => papers.push(papers[3])
    :blank_back => papers[2].back = none
    :no_cover => papers[0].stock = :plain
  }

  papers
}

// Reads the lines as a user would, and gives each booklet its own set and verdict.
fn read_back(lines: Str) -> List<(Int, Text)> {
  var booklets = List<(Int, Text)>()
  for line in lines.lines() {
    (label, some(verdict)) = line.cut_text(": ") else panic("a line has no verdict")
    (_, some(sets)) = label.cut_last(' ') else panic("a line has no set")
    ends = sets.split('-').filter_map(number => number.to_int())
    for set in ends[0]..=ends[ends.size - 1] { booklets.push((set, verdict)) }
  }

  booklets
}

test "each booklet is shown with its own verdict, however the lines are shared" (
  booklets: List<(SetNumber, Damage)>,
) {
  var expected = List<(Int, Text)>()
  for at, (set, damage) in booklets {
    verdict: Text = if not booklets[..at].has((set, :unharmed)) {
      damage.shown_as
    } else if damage is :unharmed {
      "REPEAT, already delivered"
    } else {
      "REPEAT, already delivered, and {damage.shown_as}"
    }

    expected.push((set, verdict))
  }

  stack = stack_of(booklets.map(((set, damage)) => damaged_set(set, damage)))
  expect read_back(stack_lines(stack)) == expected
}

test "a range of sets hides neither a bad booklet nor a missing one" {
  stack = stack_of([good_set(1), good_set(2), damaged_set(3, :creased), good_set(4), good_set(6)])
  expect stack_lines(stack).lines()
    == ["  sets 1-2: good", "  set 3: FAULTY, page 4 is creased", "  set 4: good", "  set 6: good"]
}

fn trial_with(booklets: [List<Paper>], wasted: SheetCounts) -> Trial {
  meters = Meters { ticks: 0, pulled: SheetCounts {}, wasted }
  Trial { stops: [], missed: [], stack: stack_of(booklets), meters }
}

test "each figure is in its own row and column" {
  short = damaged_set(1, :cut_short)
  with_old = trial_with([short, short, short, good_set(1), good_set(1), good_set(1)], SheetCounts {
    plain: 100,
    covers: 200,
    tabs: 400,
  })

  with_new = trial_with([good_set(1), good_set(2)], SheetCounts { plain: 10, covers: 20, tabs: 40 })
  expect totals(small_job(), with_old, with_new) == """
                                    old    new
    stack                         WRONG  right
      good sets                     1/2    2/2
      faulty                          3      0
      repeated                        2      0
    wasted sheets                   717     70
      plain                         100     10
      covers                        200     20
      tabs                          400     40
      in faulty or repeated sets     17      0

    """
}

test "every damaged booklet counts as faulty, and no booklet is wasted twice" (
  booklets: List<(SetNumber, Damage)>,
) {
  delivered = booklets.map(((set, damage)) => damaged_set(set, damage))
  shown = Map.of_pairs(figures(small_job(), trial_with(delivered, SheetCounts {})))
  expect shown.get("  faulty") == "{booklets.count(((_, damage)) => damage is not :unharmed)}"

  var good_sets = Set<Int>(), repeats = 0
  for (set, damage) in booklets {
    if good_sets.has(set) { repeats += 1 } else if damage is :unharmed { good_sets.add(set) }
  }

  expect shown.get("  repeated") == "{repeats}"
  sheets = delivered.sum(papers => papers.size)
  expect shown.get("wasted sheets") == "{sheets - good_sets.size * small_job().leaves.size}"
}

test "a plan is told by its steps that do something" {
  (discards_partial_set, collated, kept_in_flight, resume_at, tabs_to_skip, line) = each(
    (true, 3, 0, 4, 2, "discard a partial set of 3, purge 2, skip 2 tabs, resume at set 2 page 1"),
    (true, 0, 1, 1, 1, "keep 1, purge 1, skip 1 tab, resume at set 1 page 3"),
    (false, 1, 2, 7, 0, "keep 2, resume at set 2 page 6"),
    (false, 2, 2, 8, 0, "keep 2, nothing left to print"),
  )
  plan = Plan { discards_partial_set, kept_in_flight, resume_at, tabs_to_skip }
  expect plan_line(small_job(), Caught { collated, in_flight: 2, half_printed: 0 }, plan) == line
}

// The booklets are thin, so that sets are delivered between the incidents.
fn for_each_trial(sets: SetRange, incidents: [Incident], check: fn(Job, Trial)) {
  for parts in layouts {
    job = sets.job(parts, cuts: 3)
    for method in Recovery.all { check(job, trial.run(job, incidents, method)) }
  }
}

// Reads the set that a stop's lines say to resume at, if they name one.
fn resumed_set(lines: Str) -> Int? {
  (_, rest) = lines.cut_text("resume at set ")
  (try rest).cut(' ').0.to_int()
}

test "every plan that goes back over a safely delivered set is marked, and no other is" (
  sets: SetRange,
  hits: List<(Cause, EarlyTick)>,
) {
  for_each_trial(sets, incidents_of(hits), (job, outcome) => {
    for stop in outcome.stops {
      text = stop_lines(job, stop)
      printed_again = outcome.stack.booklets[..stop.booklets_delivered].filter(booklet => {
        booklet.is_good() and resumed_set(text) is some(set) and set <= booklet.set
      })

      lowest = printed_again.map(booklet => booklet.set).min()
      mark = lowest.map(set => "    GOES BACK over set {set}, already delivered")
      expect text.lines().size <= 3 and text.lines().get(2) == mark
    }
  })
}

// The listing has the stack's booklets, and then each other set of the run, in the fewest lines.
fn expect_every_set_named(job: Job, outcome: Trial) {
  just_the_stack = Trial { ..outcome, stops: [], missed: [] }
  text = story(job, Section { trial: just_the_stack, is_untried: false })
  var expected = outcome.stack.booklets.map(booklet => (Int(booklet.set), verdict_text(booklet)))
  var gaps = 0
  for set in job.first_set..=job.sets {
    if outcome.stack.booklets.any(booklet => booklet.set == set) { continue }
    if not expected.has((set - 1, "MISSING")) { gaps += 1 }
    expected.push((set, "MISSING"))
  }

  expect read_back(text) == expected and text.count("MISSING") == gaps
}

test "every set of the run is named, by a booklet or as missing, whatever is in the stack" (
  first_set: SetNumber,
  sets_to_print: Few,
  booklets: List<(Few, Damage)>,
) {
  job = Job([:cover, :divider, :body(3)], first_set + sets_to_print - 1, 3, first_set)
  var outcome = trial_with([], SheetCounts {})
  outcome.stack = stack_of(booklets.map(((set, damage)) => damaged_set(set, damage)), first_set)
  expect_every_set_named(job, outcome)
}

test "every set of the run is named, by a booklet or as missing, whatever the incidents" (
  sets: SetRange,
  hits: List<(Cause, EarlyTick)>,
) {
  for_each_trial(sets, incidents_of(hits), (job, outcome) => expect_every_set_named(job, outcome))
}

test "the first line's counts have their commas, from any first set" {
  (first_set, line) = each(
    (1, "1,000 sets of 2,000 pages on 1,000 sheets\n"),
    (2, "1,000 sets of 2,000 pages on 1,000 sheets, starting at set 2\n"),
  )
  expect job_line(Job([:body(2000)], sets: 1000, cuts: 5, first_set: first_set)) == line
}
