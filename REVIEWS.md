# Reviews

## 2027-01-08, at cc13618

**No bug found.**

### What was tried
- All 16 given cases match.
- A separate model of the path and the new recovery was compared with the built program on about
  30,000 commands. They had 1 to 40 jams, double feeds and reloads, often in one tick, with one-sheet
  booklets, runs of tabs, 1 to 31 cuts, and first sets up to 2,147,483,647. Every stop, plan, missed
  incident and waste figure of the new recovery matched, and so did its columns in 127 sweeps with
  `--trays`. The old recovery wasn't modeled. Its listing always agreed with its counts of sets, and
  its stack was right whenever there were only jams from the aligner to the exit.
- About 50 odd command lines: each limit, signs, empty and non-UTF-8 words, repeated options, options
  before the command, and the largest tick.
- A full disk (exit 3), a closed pipe (141), no unjam.foreign (2), the C side killed during a run
  (101), more random jams than memory holds (102), and running through a link.
- Large runs: a million sets, 300,000 jams, and a booklet of 40,000,000 pages each took about 20 s.
  One divider on 2,147,483,647-cut tabs, with a reload and a double feed, took 150 s.

### For the owner to decide
README.md or NOTES.md already names each of these.

1. **Is `sweep` meant for whole orders?** Its time grows with the square of the job's sheets, and it
   prints nothing until it's done. `sweep cover tab 40 tab 40 tab 20 cover --sets 100` took 101 s, so
   500 sets of that 107-page booklet would take about 40 minutes.
2. **Should the listing name a lost set?** For `compare 2 --jam bridge@8`, the old recovery's listing
   is just `set 1: good` and `set 3: good`. The totals say `WRONG` and `2/3`, but the reader has to
   spot which set is missing.
3. **Should the report say when the two runs have drifted apart?** For
   `compare cover tab 6 tab 3 cover --random 2 --seed 61`, both stacks are right, and the old recovery
   wastes 34 sheets to the new one's 38. The second jam met different paper in each, so a reader could
   wrongly take the new recovery for the worse one.
4. **Which sets does the old recovery remember after an even `--first-set`?** It can change the verdict.
   `compare 20 --sets 5 --jam collator@51` and `compare 20 --sets 5 --first-set 4 --jam collator@21`
   both crease the fourth sheet of set 5. The old stack is right in the first, and repeats set 4 in
   the second.
5. **`1,000 sets` or `1000 sets`?** `compare 1200 --sets 1000` begins `1,000 sets of 1,200 pages`, and
   with `--first-set 2` it begins `1000 sets of 1,200 pages`. The ticket says that part of the line is
   as today, but its own case has no commas. A script that reads the line has to allow for both.

### What's called proved
README.md said it was proved that both recoveries are run with the same incidents, and with all that
the options ask for. The claims say less. In a scratch copy with all of these slips, all 63 still proved:

- `run` in src/main.stet dropped every `--jam`, `--double` and `--reload`, and every part but the first.
- `random_jams` returned none for a count under 1,000.
- `trial.run` injected none of its incidents under the new recovery.
- `sweep.run` never ran the old recovery for a jam on the bridge.

The committed program has none of these slips. The rule stands, but those parts of it are only tested.

## 2027-01-08, at 394f846

**No bug found in the program. One figure in NOTES.md is wrong.** This review looked where the one
above didn't, and didn't go over what's called proved again.

### The wrong figure
NOTES.md says that a job takes about 55 bytes for each of a booklet's pages, so `compare 10000000`
should take about 550 MB. It peaked at 2.1 GB, and at 2.3 GB with `--jam exit@14999000`. The figure
fits the main process alone, but the C code has a process of its own, which took up to 1.9 GB in the
first run. It only matters for booklets of millions of pages. The 150 bytes for each set is right.

### What was tried
- A separate model of both recoveries and the inspection matched every line after the first, in 19,800
  random `compare` commands and 200 sweeps with `--trays`. That includes the old recovery's plans and
  waste, and which fault is named. The model's old recovery follows the rules in legacy/resume.c.
- legacy/ ran 300,000 random jobs, with 3.5 million stops, under the address and undefined-behavior
  sanitizers. There was no error or leak, and every sheet was delivered or counted as waste.
- Long command lines: 120,000 parts, 60,000 `--jam`s, and 60,000 double feeds and reloads each took
  under 2 s. A jam with 10 million sheets in the collator took 14 s. Zero, negative and extreme seeds work.
- README.md's four examples match, and so does a copy of the program in a folder with an odd name.
- Closed input and error streams, an empty environment, running from the PATH, 16 runs at once, a
  non-blocking pipe, a reader that waits for over a minute, and a pause of 70 s all gave the right report.
  Interrupting or killing the command leaves no process behind. A C library that's cut short exits with 2.
- Under `ulimit -f 100` the C side can't start, and the command exits with 101. The toolchain's message
  wrongly says "too many open files". With `ulimit -f 10000` it runs.

### For the owner to decide
Each of these follows from a rule in README.md or NOTES.md, but could mislead a reader.

1. **Should a large `--random` reach the later sets?** More jams can make the old recovery look sound.
   With `compare 100 --sets 100 --random 100`, its stack was wrong for every seed from 1 to 100. With
   `--random 2000` it was right for every one. The jams are spread over a clean run's ticks, so that
   many are used up before any set is delivered: with seed 1, every stop resumes in set 1. Such a run
   doesn't try either recovery on the rule about delivered sets. On README.md's booklet, `--random 20`
   was enough to keep all the new recovery's restarts in set 1, for 154 seeds of 200.
2. **Should a repeat that's also faulty say so?** For `compare 20 --jam collator@21 --jam bridge@37`,
   the old recovery staples nine sheets of set 1 to all ten of set 2. The report calls that booklet
   `set 1: REPEAT, already delivered`, and counts 0 faulty. The stack is rightly `WRONG`, but a reader
   would take that booklet for a spare copy of set 1.
3. **Does a reprint count if it never reaches the stack?** For `compare 2 --jam stapler@9 --jam bridge@16`,
   the old recovery prints set 1 again after it was delivered, and then loses that copy on the bridge.
   The report says `right`, with 0 repeated, which is true of the stack. But NOTES.md says that the
   command reports it when the old recovery prints a delivered set again, and the only sign here is
   `resume at set 1 page 1`.
4. **The first review's question about `sweep` applies to one thick book too.** `sweep 2000`, with the
   default three sets, had printed nothing when it was stopped after 70 s.
