# Reviews

## 2027-01-08, at cc13618

**No bug found.**

### What was tried
- All 16 given cases match.
- A separate model of the path and the new recovery was compared with the built program on about
  30,000 commands. They had 1 to 40 jams, double feeds and reloads, often in one tick, with one-sheet
  booklets, runs of tabs, 1 to 31 cuts, and first sets up to 2,147,483,647. Every stop, plan, missed
  incident and waste figure of the new recovery matched, and so did its columns in 127 sweeps with
  `--trays`. The old recovery wasn't modeled. Its listing always agreed with its counts of sets, and
  its stack was right whenever there were only jams from the aligner to the exit.
- About 50 odd command lines: each limit, signs, empty and non-UTF-8 words, repeated options, options
  before the command, and the largest tick.
- A full disk (exit 3), a closed pipe (141), no unjam.foreign (2), the C side killed during a run
  (101), more random jams than memory holds (102), and running through a link.
- Large runs: a million sets, 300,000 jams, and a booklet of 40,000,000 pages each took about 20 s.
  One divider on 2,147,483,647-cut tabs, with a reload and a double feed, took 150 s.

### For the owner to decide
README.md or NOTES.md already names each of these.

1. **Is `sweep` meant for whole orders?** Its time grows with the square of the job's sheets, and it
   prints nothing until it's done. `sweep cover tab 40 tab 40 tab 20 cover --sets 100` took 101 s, so
   500 sets of that 107-page booklet would take about 40 minutes.
2. **Should the listing name a lost set?** For `compare 2 --jam bridge@8`, the old recovery's listing
   is just `set 1: good` and `set 3: good`. The totals say `WRONG` and `2/3`, but the reader has to
   spot which set is missing.
3. **Should the report say when the two runs have drifted apart?** For
   `compare cover tab 6 tab 3 cover --random 2 --seed 61`, both stacks are right, and the old recovery
   wastes 34 sheets to the new one's 38. The second jam met different paper in each, so a reader could
   wrongly take the new recovery for the worse one.
4. **Which sets does the old recovery remember after an even `--first-set`?** It can change the verdict.
   `compare 20 --sets 5 --jam collator@51` and `compare 20 --sets 5 --first-set 4 --jam collator@21`
   both crease the fourth sheet of set 5. The old stack is right in the first, and repeats set 4 in
   the second.
5. **`1,000 sets` or `1000 sets`?** `compare 1200 --sets 1000` begins `1,000 sets of 1,200 pages`, and
   with `--first-set 2` it begins `1000 sets of 1,200 pages`. The ticket says that part of the line is
   as today, but its own case has no commas. A script that reads the line has to allow for both.

### What's called proved
README.md said it was proved that both recoveries are run with the same incidents, and with all that
the options ask for. The claims say less. In a scratch copy with all of these slips, all 63 still proved:

- `run` in src/main.stet dropped every `--jam`, `--double` and `--reload`, and every part but the first.
- `random_jams` returned none for a count under 1,000.
- `trial.run` injected none of its incidents under the new recovery.
- `sweep.run` never ran the old recovery for a jam on the bridge.

The committed program has none of these slips. The rule stands, but those parts of it are only tested.
