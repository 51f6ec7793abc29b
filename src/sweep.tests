import server/scenarios
import ./printer { Meters, Place }
import ./samples { double_at, layouts, reload_at, small_job, waste_by_trays }
import ./tool { expect_report }

// Which runs are made, and how they're added up

test "each sheet is jammed once at each station, spare tabs included" {
  sweep = run(small_job())
  for (cause, tally) in sweep.by_cause {
    if cause is not :jam(:collator | :stapler) { expect tally.runs == 2 * (4 + 2) }
  }

  expect sweep.total.runs == sweep.by_cause.sum(((_, tally)) => tally.runs)
  expect sweep.total.with_new.wrong_stacks == 0
}

test "the old recovery goes wrong for each tab in the feeder, and each booklet sheet on the bridge" {
  wrong = run(small_job()).by_cause.map(((_, tally)) => tally.with_old.wrong_stacks)
  expect wrong[..7] == [6, 0, 0, 0, 0, 0, 8]
}

// In README.md's example, the second set's first eight sheets and three spare tabs take eleven
// ticks to reach the finisher. The first set is still being stapled for two of them.
test "the old recovery goes wrong in the finisher while the last delivered set is forgotten" {
  job = Job([:cover, :divider, :body(6), :divider, :body(3), :cover], sets: 3, cuts: 5)
  wrong = run(job).by_cause.map(((_, tally)) => tally.with_old.wrong_stacks)
  expect wrong[7..] == [11 - 2, 3]
}

fn score_by_trays(job: Job, outcome: Trial) -> Score {
  spare_tabs = job.sets * (job.dividers.round_up(job.cuts) - job.dividers)
  Score {
    wrong_stacks: if outcome.stack.is_right(job) { 0 } else { 1 },
    extra_waste: waste_by_trays(job, outcome) - spare_tabs,
  }
}

fn tally_by_trays(job: Job, incident: Incident) -> Tally {
  Tally {
    runs: 1,
    with_old: score_by_trays(job, trial.run(job, [incident], :old)),
    with_new: score_by_trays(job, trial.run(job, [incident], :new)),
  }
}

test "each row adds up the jams at every tick when that place has paper" {
  job = Job(each(layouts), sets: 3, cuts: 3)
  sweep = run(job)
  expect sweep.by_cause.map(((cause, _)) => cause) == Place.all.map(place => Cause.jam(place))

  for (cause, tally) in sweep.by_cause {
    var expected = Tally {}
    for tick in 0..=trial.run(job, [], :new).meters.ticks {
      jam = Incident { cause, tick }
      stop = trial.run(job, [jam], :old).stops.first() else continue
      if stop.cause == cause and stop.stopped_at == tick { expected.add(tally_by_trays(job, jam)) }
    }

    expect tally == expected
  }
}

test "the trays add a double feed for each sheet that's pulled, and a reload for each tick" {
  job = Job(each(layouts), sets: 3, cuts: each(1, 3))
  Meters { ticks, pulled, .. } = trial.run(job, [], :new).meters
  var doubles = Tally {}, reloads = Tally {}
  for tick in 1..=pulled.plain + pulled.covers + pulled.tabs {
    doubles.add(tally_by_trays(job, double_at(tick)))
  }

  for tick in 0..ticks { reloads.add(tally_by_trays(job, reload_at(tick))) }

  var expected = run(job)
  expected.by_cause.extend([(:double, doubles), (:reload, reloads)])
  expected.total.add(doubles)
  expected.total.add(reloads)
  expect run(job, includes_trays: true) == expected
}

test "a sweep from a later set is that of a whole order that long" {
  job = small_job(first_set: each(2, 41, 2_147_483_646))
  expect run(job, includes_trays: true) == run(small_job(), includes_trays: true)
}

// The table that the command prints

// If the first of two sheets jams, the second is lost too, unless it hasn't been fed. If the second
// jams, only the old recovery flushes the first.
test "a sweep adds up every single jam" with scenarios {
  command = "sweep 4 --sets 1"
  stdout = """
    1 set of 4 pages on 2 sheets

    place     jams  old wrong  new wrong  old waste  new waste
    feeder       2          0          0          3          2
    aligner      2          0          0          4          3
    front        2          0          0          4          3
    inverter     2          0          0          4          3
    back         2          0          0          4          3
    exit         2          0          0          3          3
    bridge       2          2          0          5          3
    collator     1          0          0          2          2
    stapler      3          0          0          6          6
    all         18          2          0         35         28

    """
  expect_report(command, stdout)
}

// This is README.md's example, which has spare tabs, and the default sets and cuts.
test "a sweep leaves out the waste that a clean run has too" with scenarios {
  command = "sweep cover tab 6 tab 3 cover"
  stdout = """
    3 sets of 15 pages on 9 sheets, with 2 dividers on 5-cut tabs

    place     jams  old wrong  new wrong  old waste  new waste
    feeder      36         14          0        498         51
    aligner     36          0          0        274         91
    front       36          0          0        269        124
    inverter    36          0          0        262        154
    back        36          0          0        254        176
    exit        36          0          0        245        199
    bridge      36         27          0        497        222
    collator    30          9          0        483        375
    stapler      9          3          0        196        160
    all        291         53          0       2978       1552

    """
  expect_report(command, stdout)
}

test "a sweep of the trays has two more rows, which count in the total" with scenarios {
  command = "sweep cover tab 6 tab 3 cover --trays"
  stdout = """
    3 sets of 15 pages on 9 sheets, with 2 dividers on 5-cut tabs

    place     jams  old wrong  new wrong  old waste  new waste
    feeder      36         14          0        498         51
    aligner     36          0          0        274         91
    front       36          0          0        269        124
    inverter    36          0          0        262        154
    back        36          0          0        254        176
    exit        36          0          0        245        199
    bridge      36         27          0        497        222
    collator    30          9          0        483        375
    stapler      9          3          0        196        160
    double      36         12          0        470        281
    reload      43         26          0        504         60
    all        370         91          0       3952       1893

    """
  expect_report(command, stdout)
}
