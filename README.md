# unjam

Jams a simulated booklet printer, and compares two ways of restarting it. An older C controller
steps the sheets along the paper path and has its own recovery. The new recovery reads that
controller's sheet tracking, and decides what to reprint, whether to discard the partial set and how
many precut tabs to skip. Both get the same jams, double feeds and reloads, and then their stacks and
waste are compared.

    feeder - aligner - front - inverter - back - exit - bridge -+- collator - stapler - stack
                                                                +- purge tray

## Running it

Build it with `stet build -o tmp/unjam`, which needs a C compiler. Keep the folder unjam.foreign
beside the program.

List the booklet's parts in order. Each is `cover`, `tab` or a number of body pages. `--sets` is the
number of booklets (3 by default), and `--cuts` the tab positions in a bank of tab stock (5).

`compare` prints the job once with each recovery. Sheets move one station at each tick, and
`--jam PLACE@TICK` jams the first paper that's at that place at or after that tick.
`--random N --seed S` adds N jams at random. Each jam takes time in proportion to a booklet's sheets.

    $ tmp/unjam compare cover tab 6 tab 3 cover --sets 4 --jam aligner@7 --jam collator@30
    4 sets of 15 pages on 9 sheets, with 2 dividers on 5-cut tabs

    Old recovery (C)
      jam aligner@7: 6 sheets in flight, 2 half printed
        keep 1, purge 5, skip 3 tabs, resume at set 1 page 3
      jam collator@30: 7 sheets in flight, 1 half printed
        discard a partial set of 2, purge 7, skip 3 tabs, resume at set 1 page 1
        GOES BACK over set 1, already delivered
      set 1: good
      set 1: REPEAT, already delivered
      sets 2-4: good

    New recovery
      jam aligner@7: 6 sheets in flight, 2 half printed
        keep 5, purge 1, skip 4 tabs, resume at set 1 page 10
      jam collator@30: 5 sheets in flight, 2 half printed
        discard a partial set of 5, purge 5, skip 1 tab, resume at set 2 page 1
      sets 1-4: good

                                    old    new
    stack                         WRONG  right
      good sets                     4/4    4/4
      faulty                          0      0
      repeated                        1      0
    wasted sheets                    45     31
      plain                           9      6
      covers                          2      3
      tabs                           25     22
      in faulty or repeated sets      9      0

The report calls out these in capitals:

- `FAULTY` is a booklet that isn't a whole, sound copy of its set, and is followed by its first fault.
- `REPEAT` is a further copy of a set that was delivered in good condition. If it's faulty too, it says
  so and counts in both rows, but its sheets are wasted only once.
- `GOES BACK` marks a plan that resumes in or before a set with a good copy in the stack by that stop,
  and names the lowest such set. The totals only judge the stack, which can still be `right` if a
  later jam destroys the copy.
- `MISSING` is a set of this run that no booklet counts as, not even a faulty one. These follow the
  stack's lines, lowest first.
- `UNTRIED` ends a recovery's section if `--random` is above 0, the run is for more than one set, and
  that recovery made no plan after its first booklet reached the stack. Its stack then says nothing
  about whether it reprints delivered sets. Random jams are drawn over the ticks of a clean run, and
  each one holds the job back, so many jams bunch up in the early sets. Use fewer jams or more sets.

Two more options put the trays out of step. They can be repeated, and mixed with jams.

- `--double TICK` makes the first sheet that's pulled at or after that tick drag the next one along.
  The pair moves as one sheet, and nobody knows until the exit's sensor stops the printer, or a jam
  destroys it first. Both sheets are wasted. Only then does the new recovery learn that the tabs
  behind a pair of tabs are one position further on.
- `--reload TICK` throws away the rest of the tab tray's part-used bank, as waste, unless the job is
  over. The new recovery is told, and makes a plan.

Each of their stops takes as much time as a jam.

    $ tmp/unjam compare cover tab 6 tab 3 cover --sets 2 --double 2 --reload 3
    2 sets of 15 pages on 9 sheets, with 2 dividers on 5-cut tabs

    Old recovery (C)
      reload@3: not noticed
      double feed@7: 6 sheets in flight, 2 half printed
        keep 1, purge 5, skip 3 tabs, resume at set 1 page 3
      sets 1-2: FAULTY, page 3 is on tab 5, not tab 1

    New recovery
      reload@3: 3 sheets in flight, 1 half printed
        keep 3, skip 1 tab, resume at set 1 page 6
      double feed@7: 5 sheets in flight, 2 half printed
        keep 1, purge 4, skip 3 tabs, resume at set 1 page 3
      sets 1-2: good
    ...

The two runs of `compare` drift apart after their first stop, so a later incident may hit different
sheets in each, or miss one run altogether. The new recovery can then be the one that wastes more. In
`compare cover tab 6 tab 3 cover --random 2 --seed 61`, the old recovery wastes 34 sheets and the new
one 38. Only `sweep` always compares waste fairly.

`sweep` tries every single jam that the job can have, one to a run. It counts the wrong stacks, and
the sheets wasted beyond a clean run's. Its time grows with the square of the job's sheets, which
include its spare tabs, so it's meant for a few sets.

    $ tmp/unjam sweep cover tab 6 tab 3 cover
    3 sets of 15 pages on 9 sheets, with 2 dividers on 5-cut tabs

    place     jams  old wrong  new wrong  old waste  new waste
    feeder      36         14          0        498         51
    aligner     36          0          0        274         91
    front       36          0          0        269        124
    inverter    36          0          0        262        154
    back        36          0          0        254        176
    exit        36          0          0        245        199
    bridge      36         27          0        497        222
    collator    30          9          0        483        375
    stapler      9          3          0        196        160
    all        291         53          0       2978       1552

`sweep --trays` adds two rows, which count in `all`. Row `double` has a run for each sheet that a
clean run pulls, and row `reload` has one for each tick from 0 until a clean run is over.

`--first-set N` carries on an order that was stopped, with either command. N goes from 1, the default,
to `--sets`, which is still the size of the whole order. The run is for sets N to the last, and each
has its own number. It begins at tick 0, with an empty path and a fresh bank of tabs. The good sets,
the waste, the random jams and the sweep are this run's alone, and the earlier sets cost no time or
memory.

    $ tmp/unjam compare cover tab 6 tab 3 cover --sets 60 --first-set 41 --jam aligner@7
    60 sets of 15 pages on 9 sheets, with 2 dividers on 5-cut tabs, starting at set 41

    Old recovery (C)
      jam aligner@7: 6 sheets in flight, 2 half printed
        keep 1, purge 5, skip 3 tabs, resume at set 41 page 3
      sets 41-60: good

    New recovery
      jam aligner@7: 6 sheets in flight, 2 half printed
        keep 5, purge 1, skip 4 tabs, resume at set 41 page 10
      sets 41-60: good
    ...

The old recovery was written for this comparison, so it measures no real controller. It has three
blind spots for jams, which legacy/resume.c marks. It loses a sheet that jams on the bridge, miscounts
a tab that jams in the feeder, and remembers only every second delivered set. It also takes the
sensor's stop for a jam at the exit, never counts a pair's second sheet, and doesn't notice a reload.

The old recovery's faults are reported, and don't fail the command. It exits with 1 if the new
recovery's stack is wrong, 2 for a bad command line, and 3 if output was lost. It also exits with 2
if unjam.foreign is missing, with 101 if it or the C code crashes, and with 102 if it's refused
memory.

## What's proved

The proofs are about calls that return. They don't rule out a panic, or a run that never ends.

**The layout** (src/job.stet). A job has just the sheets that its parts ask for, in order, on their
stock and with their sides, and each part starts a new sheet. Its pages are numbered once each, and
its dividers take the tab positions in turn. It's refused exactly when a booklet has more than
2,147,483,647 pages.

**The plan** (src/recovery.stet). The new recovery plans from the C controller's tracking, which says
where the sheets are and how many sets and tabs have gone. That the tracking is true, and that the
controller follows the plan, is only tested. Going by the tracking, every plan keeps these rules:

- The sheets that it keeps, followed by those that it reprints, carry on from the last whole set in
  order, with no gap and no repeat. None that it keeps is creased or on the wrong stock.
- After the tabs that it skips, each divider left in the set gets its own tab position. If none is
  left, the tray is at the start of a bank for the next set.
- It never resumes in a set that was delivered.
- It discards a partial set only for a bad or misplaced sheet, purges only from the first sheet that
  can't come next, and never skips a whole bank of tabs.

**The restart** (src/trial.stet). Whenever the controller stops, it's given the chosen recovery's plan,
unchanged. The one exception is that the old recovery makes no plan for a reload. The new plan depends
only on the job and the tracking. When the sensor finds a double feed, the old recovery is told that
it's a jam at the exit. A plan is marked exactly when it resumes in or before a set that has a good
copy among the booklets delivered by then, and the mark names the lowest such set.

**The inspection** (src/inspection.stet). Every booklet that the controller delivers is inspected.
It's a repeat exactly when its set comes before `--first-set`, or already has a good copy. Repeat or
not, it's faulty exactly when its sheets don't match the job's, or one is creased. If it's neither,
it's good. A stack is right exactly when its paper is one whole copy of each set from `--first-set` to
the last, in order, and nothing else. Each booklet then has each page once and in order.
The missing sets are just those of the run that no booklet counts as, each once and lowest first.

**The comparison** (src/main.stet, src/sweep.stet). Both recoveries have to face the same job, with
all the jams, double feeds and reloads that were asked for. Part of that is proved. `compare` hands
both runs the same job and the same list of those incidents, and so does `sweep` whenever it runs
both. The controller is asked for just the job's sets, from its first to its last. The rest is only
tested:

- The command line's parts and incidents all reach that job and that list, and `--random N` adds N jams.
- Each run makes the listed incidents happen, and prints each set with its own number.
- `sweep` tries every case, with both recoveries.

**The exit code** (src/main.stet, src/sweep.stet). A command line that's accepted has its job run,
unless the booklet has too many pages. The command then exits with 3 if writing the report fails.
Otherwise it exits with 0 if the new recovery's stack is right, and with 1 if it isn't. For `sweep`,
it has to be right in every run in which the printer stopped. The report's words and figures, including
the waste, are only tested. So is a closed pipe, which ends the command with 141.

## What's only tested

Nothing is proved about the C code, so neither is it proved that the finished stack is right. That's
checked on every run, by the inspection. These are tested:

- The controller's deliveries, tracking and meters match those of a plain model of the paper path
  (src/path_model.tests), after every event and restart. That's tried on every single jam in five
  small jobs, with any number of sheets kept, and on generated jobs, plans and incidents, which are
  jams, double feeds and reloads. In the model, neither sheet of a pair gets past the exit.
- The new recovery's stack is right after every two incidents in those jobs, with two double feeds in
  the path beside a reload and a jam, on generated jobs and incidents, and on large runs.
- Until a double feed is found, both recoveries' stops and plans are just as they'd be without it.
  That's tried on generated jobs and incidents.
- Every sheet that leaves a tray is in a good set or in the waste, under both recoveries, and the new
  one keeps the good sheets ahead of a stop. That's tried on single incidents and on generated ones.
- With only jams, the old recovery's stack is right unless one hits its three blind spots. That's
  tried on the single jams and on generated ones.
- With nothing going wrong, both recoveries deliver the sets from the first set to the last, in order.
  With or without incidents, their stops and waste are those of a whole order of that many sets, and
  neither delivers an earlier set. That's tried on generated jobs, first sets and incidents.
- The report shows each booklet with its own verdict, each plan with its own mark, each missing set,
  and each figure in its own row.
- A section ends with `UNTRIED` just when it should. That's tried on generated comparisons, against
  the order of the controller's deliveries and stops.

The generated comparisons with the model draw at most 32 parts, so each is also run on a booklet of 72.

Reading the command line, when incidents happen, which fault is named, the sweep's table and the old
recovery's decisions are only tested too.
