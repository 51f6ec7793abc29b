# unjam

Jams a simulated booklet printer, and compares two ways of restarting it. An older C controller
steps the sheets along the paper path and has its own recovery. The new recovery reads that
controller's sheet tracking, and decides what to reprint, whether to discard the partial set and how
many precut tabs to skip. Both get the same jams, and then their stacks and waste are compared.

    feeder - aligner - front - inverter - back - exit - bridge -+- collator - stapler - stack
                                                                +- purge tray

## Running it

Build it with `stet build -o tmp/unjam`, which needs a C compiler. Keep the folder unjam.foreign
beside the program.

List the booklet's parts in order. Each is `cover`, `tab` or a number of body pages. `--sets` is the
number of booklets (3 by default), and `--cuts` the tab positions in a bank of tab stock (5).

`compare` prints the job once with each recovery. Sheets move one station at each tick, and
`--jam PLACE@TICK` jams the first paper that's at that place at or after that tick.
`--random N --seed S` adds N jams at random.

    $ tmp/unjam compare cover tab 6 tab 3 cover --sets 4 --jam aligner@7 --jam collator@30
    4 sets of 15 pages on 9 sheets, with 2 dividers on 5-cut tabs

    Old recovery (C)
      jam aligner@7: 6 sheets in flight, 2 half printed
        keep 1, purge 5, skip 3 tabs, resume at set 1 page 3
      jam collator@30: 7 sheets in flight, 1 half printed
        discard a partial set of 2, purge 7, skip 3 tabs, resume at set 1 page 1
      set 1: good
      set 1: REPEAT, already delivered
      sets 2-4: good

    New recovery
      jam aligner@7: 6 sheets in flight, 2 half printed
        keep 5, purge 1, skip 4 tabs, resume at set 1 page 10
      jam collator@30: 5 sheets in flight, 2 half printed
        discard a partial set of 5, purge 5, skip 1 tab, resume at set 2 page 1
      sets 1-4: good

                                    old    new
    stack                         WRONG  right
      good sets                     4/4    4/4
      faulty                          0      0
      repeated                        1      0
    wasted sheets                    45     31
      plain                           9      6
      covers                          2      3
      tabs                           25     22
      in faulty or repeated sets      9      0

`sweep` tries every single jam that the job can have, one to a run. It counts the wrong stacks, and
the sheets wasted beyond a clean run's. Its time grows with the square of the job's size.

    $ tmp/unjam sweep cover tab 6 tab 3 cover
    3 sets of 15 pages on 9 sheets, with 2 dividers on 5-cut tabs

    place     jams  old wrong  new wrong  old waste  new waste
    feeder      36         14          0        498         51
    aligner     36          0          0        274         91
    front       36          0          0        269        124
    inverter    36          0          0        262        154
    back        36          0          0        254        176
    exit        36          0          0        245        199
    bridge      36         27          0        497        222
    collator    30         13          0        555        375
    stapler      9          3          0        196        160
    all        291         57          0       3050       1552

The old recovery was written for this comparison, with three blind spots that legacy/resume.c marks.
It loses a sheet that jams on the bridge, miscounts a tab that jams in the feeder, and remembers only
every second delivered set. Those are reported, and don't fail the command. It exits with 1 if the
new recovery's stack is wrong, 2 for a bad command line, and 3 if output was lost.

## What's proved

Whatever the tracking reports, the new recovery's plan (src/recovery.stet) keeps these rules:

- The sheets that it keeps, followed by those that it reprints, carry on from the last whole set in
  order, with no gap and no repeat. None that it keeps is creased or on the wrong stock.
- After the tabs that it skips, each divider left in the set gets its own tab position. If none is
  left, the tray is at the start of a bank for the next set.
- It never resumes in a set that was delivered.
- It discards a partial set only for a bad or misplaced sheet, purges only from the first sheet that
  can't come next, and never skips a whole bank of tabs.

The inspection (src/inspection.stet) calls a booklet good exactly when its sheets match the job's,
uncreased, and its set has no good copy yet. Such a booklet has each page exactly once and in order.

## What's only tested

Nothing is proved about the C code. That it tracks sheets truly and carries out a plan, and so that
the finished stack is right, is tested on every pair of jams in five small jobs, on generated jobs
and jams, and on large runs. The command also inspects the stack on every run. Turning parts into
sheets, the verdict on a whole stack, the waste counts and the report are only tested too.
