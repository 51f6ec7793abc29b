// What `--first-set` does to both commands.

import server/scenarios { run_command }
import ./tool { expect_line, expect_report, small_job_arguments, with_tool }

// The option and its limits

test "each command's help lists --first-set" with scenarios {
  with_tool(() => {
    expect run_command("{each("compare", "sweep")} --help").stdout.contains("\n  --first-set N ")
  })
}

test "a first set that isn't in the order is refused" with scenarios {
  command = each("compare", "sweep")
  first_set = each("4", "0", "-1", "2147483647", "2147483648", "two", "")
  with_tool(() => {
    outcome = run_command("{command} cover 4 --first-set {first_set}")
    expect outcome.exit_code == 2 and outcome.stdout == ""
    expect outcome.stderr.lines()[0].contains("--first-set")
  })
}

test "a run can start at the order's last set" with scenarios {
  command = "compare cover 4 --first-set 3"
  stdout = """
    3 sets of 6 pages on 3 sheets, starting at set 3

    Old recovery (C)
      set 3: good

    New recovery
      set 3: good

                                    old    new
    stack                         right  right
      good sets                     1/1    1/1
      faulty                          0      0
      repeated                        0      0
    wasted sheets                     0      0
      plain                           0      0
      covers                          0      0
      tabs                            0      0
      in faulty or repeated sets      0      0

    """
  expect_report(command, stdout)
}

test "a run can end the largest order" with scenarios {
  command = "compare tab 3 --sets 2147483647 --cuts 2 --first-set 2147483646"
  stdout = """
    2,147,483,647 sets of 4 pages on 3 sheets, with 1 divider on 2-cut tabs, starting at set 2147483646

    Old recovery (C)
      sets 2147483646-2147483647: good

    New recovery
      sets 2147483646-2147483647: good

                                    old    new
    stack                         right  right
      good sets                     2/2    2/2
      faulty                          0      0
      repeated                        0      0
    wasted sheets                     2      2
      plain                           0      0
      covers                          0      0
      tabs                            2      2
      in faulty or repeated sets      0      0

    """
  expect_report(command, stdout)
}

// The run goes as a whole order of that many sets does

test "an order is carried on from a given set, and only that run's sets and waste count"
    with scenarios {
  command = "compare cover tab 6 tab 3 cover --sets 60 --first-set 41"
  stdout = """
    60 sets of 15 pages on 9 sheets, with 2 dividers on 5-cut tabs, starting at set 41

    Old recovery (C)
      sets 41-60: good

    New recovery
      sets 41-60: good

                                    old    new
    stack                         right  right
      good sets                   20/20  20/20
      faulty                          0      0
      repeated                        0      0
    wasted sheets                    60     60
      plain                           0      0
      covers                          0      0
      tabs                           60     60
      in faulty or repeated sets      0      0

    """
  expect_report(command, stdout)
}

test "ticks count from the start of the run, and not of the order" with scenarios {
  command = "compare tab 2 --sets 10 --cuts 3 --first-set 9 --jam feeder@9 --double 9 --reload 40"
  stdout = """
    10 sets of 3 pages on 2 sheets, with 1 divider on 3-cut tabs, starting at set 9

    Old recovery (C)
      double@9 met no paper
      feeder@9 met no paper
      reload@40 met no paper
      sets 9-10: good

    New recovery
      double@9 met no paper
      feeder@9 met no paper
      reload@40 met no paper
      sets 9-10: good

                                    old    new
    stack                         right  right
      good sets                     2/2    2/2
      faulty                          0      0
      repeated                        0      0
    wasted sheets                     4      4
      plain                           0      0
      covers                          0      0
      tabs                            4      4
      in faulty or repeated sets      0      0

    """
  expect_report(command, stdout)
}

test "the old recovery remembers every second set, counting from the start of this run"
    with scenarios {
  command = "compare 20 --sets 5 --first-set 4 --jam collator@21"
  stdout = """
    5 sets of 20 pages on 10 sheets, starting at set 4

    Old recovery (C)
      jam collator@21: 6 sheets in flight, 2 half printed
        discard a partial set of 4, purge 6, resume at set 4 page 1
        GOES BACK over set 4, already delivered
      set 4: good
      set 4: REPEAT, already delivered
      set 5: good

    New recovery
      jam collator@21: 6 sheets in flight, 2 half printed
        discard a partial set of 4, purge 6, resume at set 5 page 1
      sets 4-5: good

                                    old    new
    stack                         WRONG  right
      good sets                     2/2    2/2
      faulty                          0      0
      repeated                        1      0
    wasted sheets                    20     10
      plain                          10     10
      covers                          0      0
      tabs                            0      0
      in faulty or repeated sets     10      0

    """
  expect_report(command, stdout)
}

test "a sweep from a later set says so, and only tries that run" with scenarios {
  with_tool(() => {
    outcome = run_command("sweep cover tab 3 --cuts 3 --sets 41 --first-set 40")
    lines = outcome.stdout.lines()
    expect outcome.exit_code == 0
    expect lines[0]
      == "41 sets of 6 pages on 4 sheets, with 1 divider on 3-cut tabs, starting at set 40"
    expect lines[1..] == run_command("sweep {small_job_arguments}").stdout.lines()[1..]
  })
}

test "a sweep of the trays from a later set only tries that run too" with scenarios {
  command = "sweep cover 3 --sets 6 --first-set 4 --trays"
  stdout = """
    6 sets of 5 pages on 3 sheets, starting at set 4

    place     jams  old wrong  new wrong  old waste  new waste
    feeder       9          0          0         39          9
    aligner      9          0          0         43         17
    front        9          0          0         45         24
    inverter     9          0          0         45         30
    back         9          0          0         43         35
    exit         9          0          0         39         39
    bridge       9          9          0         66         42
    collator     6          0          0         35         35
    stapler      9          3          0         63         54
    double       9          0          0         48         48
    reload      19          0          0          0          0
    all        106         12          0        466        333

    """
  expect_report(command, stdout)
}

// The sets' numbers in the report

test "plans and faults give each set its own number" with scenarios {
  (option, line) = each(
    ("--jam aligner@5", "    purge 4, skip 2 tabs, resume at set 40 page 1"),
    ("--jam aligner@5", "    keep 3, purge 1, skip 2 tabs, resume at set 40 page 6"),
    ("--jam bridge@10", "  set 40: FAULTY, page 1 of set 41 is where page 6 should be"),
    ("--jam stapler@17", "    resume at set 41 page 1"),
    ("--jam stapler@17", "  set 40: REPEAT, already delivered"),
    ("--reload 19", "    nothing left to print"),
  )
  expect_line("compare cover tab 3 --cuts 3 --sets 41 --first-set 40 {option}", line)
}

test "the order's size has its commas beside a first set, and the sets' own numbers have none"
    with scenarios {
  command = "compare 2 --sets 1000 --first-set 997 --jam bridge@7 --jam bridge@15 --jam bridge@22"
  stdout = """
    1,000 sets of 2 pages on 1 sheet, starting at set 997

    Old recovery (C)
      jam bridge@7: 3 sheets in flight, 1 half printed
        purge 3, resume at set 998 page 1
      jam bridge@15: 1 sheet in flight, 0 half printed
        purge 1, resume at set 1000 page 1
      jam bridge@22: 0 sheets in flight, 0 half printed
        nothing left to print
      set 998: good
      set 997: MISSING
      sets 999-1000: MISSING

    New recovery
      jam bridge@7: 3 sheets in flight, 1 half printed
        purge 3, resume at set 997 page 1
      jam bridge@15: 2 sheets in flight, 0 half printed
        purge 2, resume at set 998 page 1
      jam bridge@22: 2 sheets in flight, 0 half printed
        purge 2, resume at set 998 page 1
      sets 997-1000: good

                                    old    new
    stack                         WRONG  right
      good sets                     1/4    4/4
      faulty                          0      0
      repeated                        0      0
    wasted sheets                     7     10
      plain                           7     10
      covers                          0      0
      tabs                            0      0
      in faulty or repeated sets      0      0

    """
  expect_report(command, stdout)
}

test "a sweep from a later set gives the order's size its commas too" with scenarios {
  with_tool(() => {
    text = run_command("sweep 1 --sets 1000 --first-set 1000").stdout
    expect text.starts_with("1,000 sets of 1 page on 1 sheet, starting at set 1000\n")
  })
}

test "a comparison from set 1 doesn't say where it starts" with scenarios {
  command = "compare cover tab 6 tab 3 cover --sets 4 --first-set 1 --jam aligner@7"
  stdout = """
    4 sets of 15 pages on 9 sheets, with 2 dividers on 5-cut tabs

    Old recovery (C)
      jam aligner@7: 6 sheets in flight, 2 half printed
        keep 1, purge 5, skip 3 tabs, resume at set 1 page 3
      sets 1-4: good

    New recovery
      jam aligner@7: 6 sheets in flight, 2 half printed
        keep 5, purge 1, skip 4 tabs, resume at set 1 page 10
      sets 1-4: good

                                    old    new
    stack                         right  right
      good sets                     4/4    4/4
      faulty                          0      0
      repeated                        0      0
    wasted sheets                    21     18
      plain                           4      1
      covers                          0      0
      tabs                           17     17
      in faulty or repeated sets      0      0

    """
  expect_report(command, stdout)
}

test "a sweep from set 1 doesn't say where it starts" with scenarios {
  command = "sweep cover tab 2 --sets 2 --cuts 2 --first-set 1"
  stdout = """
    2 sets of 5 pages on 3 sheets, with 1 divider on 2-cut tabs

    place     jams  old wrong  new wrong  old waste  new waste
    feeder       8          4          0         58          8
    aligner      8          0          0         40         13
    front        8          0          0         40         17
    inverter     8          0          0         39         21
    back         8          0          0         35         24
    exit         8          0          0         30         27
    bridge       8          6          0         44         28
    collator     5          1          0         32         28
    stapler      6          3          0         48         36
    all         67         14          0        366        202

    """
  expect_report(command, stdout)
}
