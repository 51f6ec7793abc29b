# unjam

When a booklet printer jams, several sheets are on their way through it, and some are printed on only
one side. To restart, its controller has to decide what to print again, whether to discard the
half-made booklet, and how many precut tabs to skip. The code that decides this is called a recovery.

unjam shows whether a new recovery does that better than an old one. It runs a print job on a
simulated printer, whose controller is written in C, and makes things go wrong. It does so once with
the controller's own recovery and once with the new one, which is written in Stet. Then it checks the
finished booklets, and compares the paper that each recovery wasted.

## How the printer works

    feeder - aligner - front - inverter - back - exit - bridge -+- collator - stapler - stack
                                                                +- purge tray

The feeder pulls a sheet from a tray, and the sheet is printed on its front, turned over and printed
on its back. The collator gathers a booklet's sheets, and the stapler delivers it to the stack.

- A **set** is one numbered copy of the booklet. A **partial set** is what the collator holds so far.
- A **tick** is the printer's step of time. At each tick the feeder pulls one sheet, and each sheet
  from the feeder to the bridge moves on by one place. Those sheets are **in flight**.
- A **divider** is a sheet with a tab that sticks out. Tabs are cut in advance, and come in **banks**.
  A bank has one sheet for each tab position, in order. The tray only gives its top sheet, so to print
  a divider again, the printer has to skip on to that position in the next bank.
- To **purge** a sheet is to send it to the purge tray, as waste. That's how a tab is skipped.
- An **incident** is a jam, a double feed (two sheets pulled as one) or a reload of the tab tray.
- A **plan** is what a recovery decides when an incident has stopped the printer.

## Comparing the recoveries

Build the program with `stet build -o tmp/unjam`, which needs a C compiler. If you move the program,
keep the folder unjam.foreign beside it.

`compare` prints a job once with each recovery. List the booklet's parts in order, each as `cover`,
`tab` or a number of body pages. This example prints four sets, and jams the printer twice.

    $ tmp/unjam compare cover tab 6 tab 3 cover --sets 4 --jam aligner@7 --jam collator@30
    4 sets of 15 pages on 9 sheets, with 2 dividers on 5-cut tabs

    Old recovery (C)
      jam aligner@7: 6 sheets in flight, 2 half printed
        keep 1, purge 5, skip 3 tabs, resume at set 1 page 3
      jam collator@30: 7 sheets in flight, 1 half printed
        discard a partial set of 2, purge 7, skip 3 tabs, resume at set 1 page 1
        GOES BACK over set 1, already delivered
      set 1: good
      set 1: REPEAT, already delivered
      sets 2-4: good

    New recovery
      jam aligner@7: 6 sheets in flight, 2 half printed
        keep 5, purge 1, skip 4 tabs, resume at set 1 page 10
      jam collator@30: 5 sheets in flight, 2 half printed
        discard a partial set of 5, purge 5, skip 1 tab, resume at set 2 page 1
      sets 1-4: good

                                    old    new
    stack                         WRONG  right
      good sets                     4/4    4/4
      faulty                          0      0
      repeated                        1      0
    wasted sheets                    45     31
      plain                           9      6
      covers                          2      3
      tabs                           25     22
      in faulty or repeated sets      9      0

Each recovery's section lists its stops, with the plan under each, and then its stack from the bottom
up. Here the old recovery printed set 1 twice, so its stack is wrong. The new one delivered each set
once.

### Options

Both `compare` and `sweep` take the options that describe the job.

- `--sets N` is the number of sets in the order, which is 3 by default.
- `--cuts N` is the number of tab positions in a bank, which is 5 by default.
- `--first-set N` carries on an order that was stopped, so `--sets 60 --first-set 41` prints sets 41
  to 60. N goes from 1, the default, to `--sets`. The run begins at tick 0, with an empty path and a
  fresh bank of tabs, and the earlier sets cost no time or memory.

These options choose the incidents for `compare`. You can mix them, and repeat the first three. Each
stop takes computing time in proportion to a booklet's sheets.

- `--jam PLACE@TICK` jams the first paper that's at that place at or after that tick. It can be any
  place from the feeder to the stapler.
- `--double TICK` makes the first sheet that's pulled at or after that tick drag the next one along.
  The pair moves as one sheet, and nobody knows until the exit's sensor stops the printer five ticks
  later, or a jam destroys it first. Both sheets are wasted. Only then does the new recovery learn that
  the tabs behind a pair of tabs are one position further on.
- `--reload TICK` throws away the rest of the tab tray's part-used bank, as waste, unless the job is
  over. The new recovery is told, and makes a plan.
- `--random N` adds N jams at random. The same `--seed`, which is 1 by default, gives the same jams.

### Reading the report

The report puts what needs your attention in capitals.

- `WRONG` means that the stack isn't just one good copy of each set, in order.
- `FAULTY` is a booklet that isn't a whole, sound copy of its set. Only its first fault is shown.
- `REPEAT` is a further copy of a set that was delivered in good condition. If it's faulty too, it says
  so and counts in both rows, but its sheets are wasted only once.
- `GOES BACK` marks a plan that resumes in or before a set with a good copy in the stack by that stop,
  and names the lowest such set. The totals only judge the stack, which can still be `right` if a
  later jam destroys the second copy.
- `MISSING` is a set of this run that no booklet counts as, not even a faulty one. These follow the
  stack's lines, lowest first.
- `UNTRIED` ends a recovery's section if `--random` is above 0, the run is for more than one set, and
  that recovery made no plan after its first booklet reached the stack. Its stack then says nothing
  about whether it reprints delivered sets.

A report without `UNTRIED` doesn't mean that the jams reached the last sets. Random jams are drawn over
the ticks of a clean run, in which nothing goes wrong. But each one holds the job back, so many jams
bunch up in the early sets. See which sets the plans resume at, and use fewer jams or more sets.

The two runs of `compare` drift apart after their first stop, so a later incident may hit different
sheets in each, or miss one run altogether. The new recovery can then be the one that wastes more. In
`compare cover tab 6 tab 3 cover --random 2 --seed 61`, the old recovery wastes 34 sheets and the new
one 38. Only `sweep` always compares waste fairly.

## Trying every jam

`sweep` tries every single jam that the job can have, one to a run, so both recoveries always get the
same problem. It counts the wrong stacks, and the sheets wasted beyond a clean run's. It's meant for a
few sets, since its time grows with the square of the job's sheets, including the unused tabs.

    $ tmp/unjam sweep cover tab 6 tab 3 cover
    3 sets of 15 pages on 9 sheets, with 2 dividers on 5-cut tabs

    place     jams  old wrong  new wrong  old waste  new waste
    feeder      36         14          0        498         51
    aligner     36          0          0        274         91
    front       36          0          0        269        124
    inverter    36          0          0        262        154
    back        36          0          0        254        176
    exit        36          0          0        245        199
    bridge      36         27          0        497        222
    collator    30          9          0        483        375
    stapler      9          3          0        196        160
    all        291         53          0       2978       1552

`sweep --trays` adds two rows, which count in `all`. Row `double` has a run for each sheet that a
clean run pulls, and row `reload` has one for each tick from 0 until a clean run is over.

The old recovery was written for this comparison, so it measures no real controller. It has three
blind spots for jams, which legacy/resume.c marks. It loses a sheet that jams on the bridge, miscounts
a tab that jams in the feeder, and remembers only every second delivered set. It also takes the
sensor's stop for a jam at the exit, never counts a pair's second sheet, and doesn't notice a reload.

## Exit codes

The old recovery's faults are reported, and don't fail the command.

| Code | Meaning |
|-|-|
| 0 | The new recovery's stack is right, in every run. |
| 1 | The new recovery delivered a wrong stack. |
| 2 | The command line is bad, or unjam.foreign is missing. |
| 3 | Output was lost, whether the stack is right or wrong. |
| 101 | The program or its C code crashed. |
| 102 | The program was refused memory. |
| 141 | The reader closed the pipe. |

## What's proved

`stet prove --thorough` proves these rules for every input. The proofs are about calls that return, so
they don't rule out a crash, or a run that never ends.

**The booklet is laid out as asked** (src/job.stet). A job has just the sheets that its parts ask for,
in order, on the right kind of paper and with the right sides printed, and each part starts a new
sheet. Its pages are numbered once each, and its dividers take the tab positions in turn. It's refused
exactly when a booklet has more than 2,147,483,647 pages.

**The new recovery's plans are sound** (src/recovery.stet). It plans from the controller's tracking,
which says where the sheets are and how many sets and tabs have gone. Going by that tracking, every
plan keeps these rules.

- The sheets that it keeps, followed by those that it reprints, carry on from the last whole set in
  order, with no gap and no repeat. None that it keeps is creased or on the wrong paper.
- After the tabs that it skips, each divider left in the set gets its own tab position. If none is
  left, the tray is at the start of a bank for the next set.
- It never resumes in a set that was delivered.
- It discards a partial set only for a bad or misplaced sheet, purges only from the first sheet that
  can't come next, and never skips a whole bank of tabs.

**The controller gets each plan** (src/trial.stet). Whenever it stops, it's given the chosen recovery's
plan, unchanged. The one exception is that the old recovery makes no plan for a reload. The new plan
depends only on the job and the tracking. When the sensor finds a double feed, the old recovery is told
that it's a jam at the exit. A plan is marked as going back exactly when it resumes in or before a set
that has a good copy among the booklets delivered by then, and the mark names the lowest such set.

**The stack is judged truly** (src/inspection.stet). Every booklet that the controller delivers is
inspected. It's a repeat exactly when its set comes before `--first-set`, or already has a good copy.
Repeat or not, it's faulty exactly when its sheets don't match the job's, or one is creased. It's good
exactly when it's neither. A stack is right exactly when its paper is one whole copy of each set from
`--first-set` to the last, in order, and nothing else. Each booklet then has each page once and in
order. The missing sets are just those of the run that no booklet counts as, each once and lowest first.

**Both recoveries are given the same work** (src/main.stet, src/sweep.stet, src/trial.stet). `compare`
hands both runs the same job and the same list of incidents, and so does `sweep` whenever it runs both.
The controller is asked for just the job's sets, from its first to its last.

**The exit code follows the new recovery's stack** (src/main.stet, src/sweep.stet). A command line
that's accepted has its job run, unless the booklet has too many pages. The command then exits with 3
if writing the report fails. Otherwise it exits with 0 if the new recovery's stack is right, and with 1
if it isn't. For `sweep`, it has to be right in every run in which the printer stopped.

## What's only tested

Nothing is proved about the C code. So it isn't proved that the tracking is true, that the controller
follows a plan, or that the finished stack is right. Instead, the stack is checked on every run, and
`stet test --thorough --scripts` tests these rules.

- The controller's deliveries, tracking and counts of paper match those of a plain model of the paper
  path (src/path_model.tests), after every event and restart. That's tried on every single jam in five
  small jobs, with any number of sheets kept. It's also tried with generated plans and incidents, on
  generated booklets of up to 32 parts and on one of 72. In the model, neither sheet of a pair gets
  past the exit.
- The new recovery's stack is right after every two incidents in those small jobs, with two double
  feeds in the path beside a reload and a jam, on generated jobs and incidents, and on large runs.
- Until a double feed is found, both recoveries' stops and plans are just as they'd be without it.
  That's tried on generated jobs and incidents.
- Every sheet that leaves a tray is in a good set or in the waste, under both recoveries, and the new
  one keeps the good sheets ahead of a stop. That's tried on single incidents and on generated ones.
- With only jams, the old recovery's stack is right unless one hits its three blind spots. That's
  tried on the single jams and on generated ones.
- With nothing going wrong, both recoveries deliver the sets from the first set to the last, in order.
  With or without incidents, their stops and waste are those of a whole order of that many sets, and
  neither delivers an earlier set. That's tried on generated jobs, first sets and incidents.
- The command line's parts and incidents all reach the runs, and `--random N` adds N jams. Each run
  makes its incidents happen when they should, and prints each set with its own number.
- `sweep` tries every case with both recoveries, and adds them up in its table.
- The report shows each booklet with its own verdict and first fault, each plan with its own mark, each
  missing set, and each figure, including the waste, in its own row.
- A section ends with `UNTRIED` just when it should. That's tried on generated comparisons, against
  the order of the controller's deliveries and stops.
- Help is printed, a bad command line is refused, and a closed pipe ends the command with 141.

## Changing the program

NOTES.md has the rules that must always hold, and the finer ones that this page leaves out.

In src/, main.stet reads the options that command_line.stet declares, and calls comparison.stet or
sweep.stet. Both make their runs with trial.stet, which drives the C code in legacy/ through
printer.stet. Then report.stet puts the results into words.

Each module's tests are beside it. The reports for chosen jams, for double feeds and reloads, and for
`--first-set` are tested in jams.tests, trays.tests and first_set.tests. The tests share the helpers in
samples.tests and tool.tests, and test/run.sh tries the built program on large jobs.
