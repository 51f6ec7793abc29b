// What `compare` reports for double feeds and reloads.

import server/scenarios
import ./tool { expect_report }

// The first divider is pulled at tick 2, and a spare tab at tick 11.
const tabbed_job_arguments = "cover tab 6 tab 3 cover --sets 2"

// What stops the printer, and what each recovery learns from it

test "only the new recovery notices a reload" with scenarios {
  command = "compare {tabbed_job_arguments} --reload 3"
  stdout = """
    2 sets of 15 pages on 9 sheets, with 2 dividers on 5-cut tabs

    Old recovery (C)
      reload@3: not noticed
      set 1: FAULTY, page 10 is on tab 1, not tab 2
      set 2: FAULTY, page 3 is on tab 5, not tab 1

    New recovery
      reload@3: 3 sheets in flight, 1 half printed
        keep 3, skip 1 tab, resume at set 1 page 6
      sets 1-2: good

                                    old    new
    stack                         WRONG  right
      good sets                     0/2    2/2
      faulty                          2      0
      repeated                        0      0
    wasted sheets                    28     11
      plain                           0      0
      covers                          0      0
      tabs                           10     11
      in faulty or repeated sets     18      0

    """
  expect_report(command, stdout)
}

test "the sensor finds a double feed, and only the new recovery counts its second tab"
    with scenarios {
  command = "compare {tabbed_job_arguments} --double 2"
  stdout = """
    2 sets of 15 pages on 9 sheets, with 2 dividers on 5-cut tabs

    Old recovery (C)
      double feed@7: 6 sheets in flight, 2 half printed
        keep 1, purge 5, skip 3 tabs, resume at set 1 page 3
      sets 1-2: FAULTY, page 3 is on tab 2, not tab 1

    New recovery
      double feed@7: 6 sheets in flight, 2 half printed
        keep 1, purge 5, skip 2 tabs, resume at set 1 page 3
      sets 1-2: good

                                    old    new
    stack                         WRONG  right
      good sets                     0/2    2/2
      faulty                          2      0
      repeated                        0      0
    wasted sheets                    34     15
      plain                           4      4
      covers                          0      0
      tabs                           12     11
      in faulty or repeated sets     18      0

    """
  expect_report(command, stdout)
}

test "the sensor stops the printer for a pair of spare tabs too" with scenarios {
  command = "compare {tabbed_job_arguments} --double 11"
  stdout = """
    2 sets of 15 pages on 9 sheets, with 2 dividers on 5-cut tabs

    Old recovery (C)
      double feed@16: 4 sheets in flight, 0 half printed
        keep 1, purge 3, skip 4 tabs, resume at set 2 page 3
      set 1: good
      set 2: FAULTY, page 3 is on tab 2, not tab 1

    New recovery
      double feed@16: 4 sheets in flight, 0 half printed
        keep 1, purge 3, skip 3 tabs, resume at set 2 page 3
      sets 1-2: good

                                    old    new
    stack                         WRONG  right
      good sets                     1/2    2/2
      faulty                          1      0
      repeated                        0      0
    wasted sheets                    23     13
      plain                           2      2
      covers                          0      0
      tabs                           12     11
      in faulty or repeated sets      9      0

    """
  expect_report(command, stdout)
}

test "a double feed's stop is shown at the sensor's tick, and a missed one at its own"
    with scenarios {
  command = "compare cover --sets 1 --cuts 5 --double 14 --double 1 --double 0 --reload 0"
  stdout = """
    1 set of 2 pages on 1 sheet

    Old recovery (C)
      reload@0: not noticed
      double feed@6: 0 sheets in flight, 0 half printed
        resume at set 1 page 1
      double feed@12: 0 sheets in flight, 0 half printed
        resume at set 1 page 1
      double@14 met no paper
      set 1: good

    New recovery
      reload@0: 0 sheets in flight, 0 half printed
        resume at set 1 page 1
      double feed@6: 0 sheets in flight, 0 half printed
        resume at set 1 page 1
      double feed@12: 0 sheets in flight, 0 half printed
        resume at set 1 page 1
      double@14 met no paper
      set 1: good

                                    old    new
    stack                         right  right
      good sets                     1/1    1/1
      faulty                          0      0
      repeated                        0      0
    wasted sheets                     4      4
      plain                           0      0
      covers                          4      4
      tabs                            0      0
      in faulty or repeated sets      0      0

    """
  expect_report(command, stdout)
}

// Jams and reloads while a pair is in the path

test "a plan that's made before a pair is found doesn't allow for it" with scenarios {
  command = "compare {tabbed_job_arguments} --double 2 --jam feeder@4"
  stdout = """
    2 sets of 15 pages on 9 sheets, with 2 dividers on 5-cut tabs

    Old recovery (C)
      jam feeder@4: 3 sheets in flight, 1 half printed
        purge 3, skip 4 tabs, resume at set 1 page 1
      double feed@7: 1 sheet in flight, 1 half printed
        purge 1, skip 2 tabs, resume at set 1 page 1
      sets 1-2: FAULTY, page 3 is on tab 2, not tab 1

    New recovery
      jam feeder@4: 3 sheets in flight, 1 half printed
        keep 3, resume at set 1 page 6
      double feed@7: 5 sheets in flight, 1 half printed
        keep 1, purge 4, skip 2 tabs, resume at set 1 page 3
      sets 1-2: good

                                    old    new
    stack                         WRONG  right
      good sets                     0/2    2/2
      faulty                          2      0
      repeated                        0      0
    wasted sheets                    34     15
      plain                           2      4
      covers                          2      0
      tabs                           12     11
      in faulty or repeated sets     18      0

    """
  expect_report(command, stdout)
}

test "a jam that destroys a pair finds both sheets, and there is no second stop" with scenarios {
  command = "compare {tabbed_job_arguments} --double 2 --jam front@4"
  stdout = """
    2 sets of 15 pages on 9 sheets, with 2 dividers on 5-cut tabs

    Old recovery (C)
      jam front@4: 3 sheets in flight, 1 half printed
        purge 3, skip 4 tabs, resume at set 1 page 1
      sets 1-2: FAULTY, page 3 is on tab 2, not tab 1

    New recovery
      jam front@4: 3 sheets in flight, 1 half printed
        keep 1, purge 2, skip 3 tabs, resume at set 1 page 3
      sets 1-2: good

                                    old    new
    stack                         WRONG  right
      good sets                     0/2    2/2
      faulty                          2      0
      repeated                        0      0
    wasted sheets                    33     13
      plain                           2      2
      covers                          1      0
      tabs                           12     11
      in faulty or repeated sets     18      0

    """
  expect_report(command, stdout)
}

test "finding a pair doesn't move on the tabs of a later load" with scenarios {
  command = "compare {tabbed_job_arguments} --double 2 --reload 3"
  stdout = """
    2 sets of 15 pages on 9 sheets, with 2 dividers on 5-cut tabs

    Old recovery (C)
      reload@3: not noticed
      double feed@7: 6 sheets in flight, 2 half printed
        keep 1, purge 5, skip 3 tabs, resume at set 1 page 3
      sets 1-2: FAULTY, page 3 is on tab 5, not tab 1

    New recovery
      reload@3: 3 sheets in flight, 1 half printed
        keep 3, skip 1 tab, resume at set 1 page 6
      double feed@7: 5 sheets in flight, 2 half printed
        keep 1, purge 4, skip 3 tabs, resume at set 1 page 3
      sets 1-2: good

                                    old    new
    stack                         WRONG  right
      good sets                     0/2    2/2
      faulty                          2      0
      repeated                        0      0
    wasted sheets                    37     19
      plain                           4      3
      covers                          0      0
      tabs                           15     16
      in faulty or repeated sets     18      0

    """
  expect_report(command, stdout)
}

test "within a tick, the sensor comes first, then jams, then reloads" with scenarios {
  command = "compare {tabbed_job_arguments} --reload 7 --jam bridge@7 --double 2"
    + " --reload 99 --jam exit@99 --double 99"
  stdout = """
    2 sets of 15 pages on 9 sheets, with 2 dividers on 5-cut tabs

    Old recovery (C)
      double feed@7: 6 sheets in flight, 2 half printed
        keep 1, purge 5, skip 3 tabs, resume at set 1 page 3
      jam bridge@7: 0 sheets in flight, 0 half printed
        skip 3 tabs, resume at set 1 page 3
      reload@7: not noticed
      double@99 met no paper
      exit@99 met no paper
      reload@99 met no paper
      set 1: FAULTY, page 3 is where page 1 should be
      set 2: FAULTY, page 3 is on tab 4, not tab 1

    New recovery
      double feed@7: 6 sheets in flight, 2 half printed
        keep 1, purge 5, skip 2 tabs, resume at set 1 page 3
      jam bridge@7: 0 sheets in flight, 0 half printed
        skip 2 tabs, resume at set 1 page 1
      reload@7: 0 sheets in flight, 0 half printed
        resume at set 1 page 1
      double@99 met no paper
      exit@99 met no paper
      reload@99 met no paper
      sets 1-2: good

                                    old    new
    stack                         WRONG  right
      good sets                     0/2    2/2
      faulty                          2      0
      repeated                        0      0
    wasted sheets                    36     16
      plain                           4      4
      covers                          1      1
      tabs                           14     11
      in faulty or repeated sets     17      0

    """
  expect_report(command, stdout)
}
