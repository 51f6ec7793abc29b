import ./samples { small_job }

test "each sheet is jammed once at each station, spare tabs included" {
  sweep = run(small_job())
  for (place, tally) in sweep.by_place {
    if place is not :collator | :stapler { expect tally.jams == 2 * (4 + 2) }
  }

  expect sweep.total.jams == sweep.by_place.sum(((_, tally)) => tally.jams)
  expect sweep.total.with_new.wrong_stacks == 0
}

test "the old recovery goes wrong for each tab in the feeder, and each booklet sheet on the bridge" {
  wrong = run(small_job()).by_place.map(((_, tally)) => tally.with_old.wrong_stacks)
  expect wrong[..7] == [6, 0, 0, 0, 0, 0, 8]
}

// In README.md's example, the second set's first eight sheets and three spare tabs take eleven
// ticks to reach the finisher. The first set is still being stapled for two of them.
test "the old recovery goes wrong in the finisher while the last delivered set is forgotten" {
  job = Job([:cover, :divider, :body(6), :divider, :body(3), :cover], sets: 3, cuts: 5)
  wrong = run(job).by_place.map(((_, tally)) => tally.with_old.wrong_stacks)
  expect wrong[7..] == [11 - 2, 3]
}
