// What `compare` reports for the jams that `--jam` chooses.

import server/scenarios { run_command }
import ./tool { expect_line, expect_report, small_job_arguments, with_tool }

// Stops, plans and waste

test "a comparison shows each decision, both stacks and the waste" with scenarios {
  command = "compare {small_job_arguments} --jam aligner@5"
  stdout = """
    2 sets of 6 pages on 4 sheets, with 1 divider on 3-cut tabs

    Old recovery (C)
      jam aligner@5: 4 sheets in flight, 1 half printed
        purge 4, skip 2 tabs, resume at set 1 page 1
      sets 1-2: good

    New recovery
      jam aligner@5: 4 sheets in flight, 1 half printed
        keep 3, purge 1, skip 2 tabs, resume at set 1 page 6
      sets 1-2: good

                                    old    new
    stack                         right  right
      good sets                     2/2    2/2
      faulty                          0      0
      repeated                        0      0
    wasted sheets                    11      6
      plain                           2      1
      covers                          2      1
      tabs                            7      4
      in faulty or repeated sets      0      0

    """
  expect_report(command, stdout)
}

test "a discarded set, and a jam that came too late, are shown for both" with scenarios {
  with_tool(() => {
    text = run_command("compare {small_job_arguments} --jam collator@9 --jam exit@500").stdout
    expect text.count(
      "    discard a partial set of 2, purge 5, skip 2 tabs, resume at set 1 page 1\n"
    ) == 2
    expect text.count("  exit@500 met no paper\n") == 2
  })
}

// Booklets that are FAULTY, a REPEAT or MISSING

test "what the old recovery gets wrong is reported, and doesn't fail the command" with scenarios {
  (jam, line) = each(
    ("bridge@9", "  set 1: FAULTY, page 6 is where page 4 should be"),
    ("bridge@10", "  set 1: FAULTY, page 1 of set 2 is where page 6 should be"),
    ("bridge@16", "  good sets                     1/2    2/2"),
    ("feeder@2", "  sets 1-2: FAULTY, page 3 is on tab 2, not tab 1"),
    ("stapler@17", "  set 1: REPEAT, already delivered"),
    ("stapler@17", "stack                         WRONG  right"),
  )
  expect_line("compare {small_job_arguments} --jam {jam}", line)
}

test "a miscounted tab spoils every set, when a set's dividers run into a second bank"
    with scenarios {
  command = "compare tab 2 tab 2 tab 2 --sets 2 --cuts 2 --jam feeder@5"
  stdout = """
    2 sets of 9 pages on 6 sheets, with 3 dividers on 2-cut tabs

    Old recovery (C)
      jam feeder@5: 4 sheets in flight, 1 half printed
        purge 4, resume at set 1 page 1
      sets 1-2: FAULTY, page 1 is on tab 2, not tab 1

    New recovery
      jam feeder@5: 4 sheets in flight, 1 half printed
        keep 4, skip 1 tab, resume at set 1 page 7
      sets 1-2: good

                                    old    new
    stack                         WRONG  right
      good sets                     0/2    2/2
      faulty                          2      0
      repeated                        0      0
    wasted sheets                    19      4
      plain                           2      0
      covers                          0      0
      tabs                            5      4
      in faulty or repeated sets     12      0

    """
  expect_report(command, stdout)
}

test "a lost set is named after the stack" with scenarios {
  with_tool(() => {
    expect run_command("compare 2 --jam bridge@8").stdout
      .contains("\n  set 1: good\n  set 3: good\n  set 2: MISSING\n\nNew recovery\n")
  })
}

test "a last set that never gets its last sheet is missing, and its sheets are waste"
    with scenarios {
  command = "compare cover tab 3 --sets 2 --cuts 3 --jam bridge@16"
  stdout = """
    2 sets of 6 pages on 4 sheets, with 1 divider on 3-cut tabs

    Old recovery (C)
      jam bridge@16: 0 sheets in flight, 0 half printed
        nothing left to print
      set 1: good
      set 2: MISSING

    New recovery
      jam bridge@16: 0 sheets in flight, 0 half printed
        resume at set 2 page 6
      sets 1-2: good

                                    old    new
    stack                         WRONG  right
      good sets                     1/2    2/2
      faulty                          0      0
      repeated                        0      0
    wasted sheets                     8      5
      plain                           2      1
      covers                          1      0
      tabs                            5      4
      in faulty or repeated sets      0      0

    """
  expect_report(command, stdout)
}

test "a set that's stapled to a repeat is lost, and the repeat is faulty too, but wasted once"
    with scenarios {
  command = "compare 20 --jam collator@21 --jam bridge@37"
  stdout = """
    3 sets of 20 pages on 10 sheets

    Old recovery (C)
      jam collator@21: 7 sheets in flight, 2 half printed
        discard a partial set of 4, purge 7, resume at set 1 page 1
        GOES BACK over set 1, already delivered
      jam bridge@37: 6 sheets in flight, 2 half printed
        purge 6, resume at set 2 page 1
      set 1: good
      set 1: REPEAT, already delivered, and FAULTY, page 1 of set 2 is where page 19 should be
      set 3: good
      set 2: MISSING

    New recovery
      jam collator@21: 7 sheets in flight, 2 half printed
        discard a partial set of 4, purge 7, resume at set 2 page 1
      jam bridge@37: 6 sheets in flight, 2 half printed
        purge 6, resume at set 2 page 19
      sets 1-3: good

                                    old    new
    stack                         WRONG  right
      good sets                     2/3    3/3
      faulty                          1      0
      repeated                        1      0
    wasted sheets                    37     18
      plain                          18     18
      covers                          0      0
      tabs                            0      0
      in faulty or repeated sets     19      0

    """
  expect_report(command, stdout)
}

// A plan that GOES BACK

test "a plan that goes back over a delivered set is marked, even if the copy never arrives"
    with scenarios {
  command = "compare 2 --jam stapler@9 --jam bridge@16"
  stdout = """
    3 sets of 2 pages on 1 sheet

    Old recovery (C)
      jam stapler@9: 1 sheet in flight, 0 half printed
        purge 1, resume at set 1 page 1
        GOES BACK over set 1, already delivered
      jam bridge@16: 2 sheets in flight, 0 half printed
        purge 2, resume at set 2 page 1
      sets 1-3: good

    New recovery
      jam stapler@9: 1 sheet in flight, 0 half printed
        purge 1, resume at set 2 page 1
      jam bridge@16: 1 sheet in flight, 0 half printed
        purge 1, resume at set 2 page 1
      sets 1-3: good

                                    old    new
    stack                         right  right
      good sets                     3/3    3/3
      faulty                          0      0
      repeated                        0      0
    wasted sheets                     5      4
      plain                           5      4
      covers                          0      0
      tabs                            0      0
      in faulty or repeated sets      0      0

    """
  expect_report(command, stdout)
}

test "a plan that resumes before a delivered set is marked with that set" with scenarios {
  command = "compare 2 --sets 4 --jam bridge@7 --jam bridge@14 --jam stapler@25"
  stdout = """
    4 sets of 2 pages on 1 sheet

    Old recovery (C)
      jam bridge@7: 3 sheets in flight, 1 half printed
        purge 3, resume at set 2 page 1
      jam bridge@14: 2 sheets in flight, 0 half printed
        purge 2, resume at set 3 page 1
      jam stapler@25: 0 sheets in flight, 0 half printed
        resume at set 1 page 1
        GOES BACK over set 3, already delivered
      set 3: good
      sets 1-2: good
      set 3: REPEAT, already delivered
      set 4: good

    New recovery
      jam bridge@7: 3 sheets in flight, 1 half printed
        purge 3, resume at set 1 page 1
      jam bridge@14: 3 sheets in flight, 1 half printed
        purge 3, resume at set 1 page 1
      jam stapler@25: 0 sheets in flight, 0 half printed
        resume at set 4 page 1
      sets 1-4: good

                                    old    new
    stack                         WRONG  right
      good sets                     4/4    4/4
      faulty                          0      0
      repeated                        1      0
    wasted sheets                     9      9
      plain                           8      9
      covers                          0      0
      tabs                            0      0
      in faulty or repeated sets      1      0

    """
  expect_report(command, stdout)
}
