# Notes

## Rules that must always hold
These hold under any mix of jams, double feeds and reloads. The first four are about the new
recovery, whose stack is always right. Where the old one breaks the first three, the command reports it.

1. Every delivered set contains each page exactly once and in order.
2. A tab divider always lands on stock with the right tab position.
3. Sets that were safely delivered before a jam are never printed again. Every plan that goes back
   over a safely delivered set is marked, and no other is.
4. Good sheets ahead of a jam aren't thrown away unless their partial set is spoiled, and a restart
   never skips a whole bank of tabs.
5. A bad booklet is never reported as good, nor a good one as bad. A booklet is called faulty exactly
   when it isn't a whole, sound copy of its set, whether or not it's a repeat.
6. Every sheet that leaves a tray is counted exactly once, in a good set or as waste. So faulty and
   repeated booklets are waste, and so is a partial set that's left when the job ends.
7. Neither sheet of a double feed ever reaches a booklet.
8. No recovery is told what the printer couldn't know. No plan allows for a second sheet that hasn't
   been found yet.
9. A run from `--first-set` goes just as a whole order of that many sets does, with the same ticks,
   random jams, stops, sweep and waste. Only the sets' numbers differ, on the paper and in the report.
   So with nothing going wrong, both recoveries deliver the rest of the order in turn. The old one
   counts every second set from the start of the run: from set 4, it remembers 5, 7 and so on, and
   never goes back before 4. The earlier sets count as safely delivered, so a copy of one is a repeat,
   but they aren't among this run's good sets.
10. Every set of the run is named in the listing, by a booklet or as missing, and never both.

## Other rules

### The job
- A cover is one sheet with two pages, and a divider is one sheet with one. Body pages are printed
  on both sides, and each part starts a new sheet. Page numbers count covers and dividers.
- Each set starts on a fresh bank of tabs. The spare tabs are purged, after the last set too, and
  `compare` counts them as waste.
- Sets, cuts and a booklet's pages each go up to 2,147,483,647, the most that the C controller's int
  holds. A job that's too large for memory ends the program with an error, unless the system kills it
  first. With the C code's own process, it takes about 210 bytes for each of a booklet's pages, and
  120 for each set of the run.

### Incidents
- A jam from the feeder to the bridge destroys that one sheet. A jam in the collator creases its top
  sheet, and the collator can only eject its whole pile.
- A jam in the stapler destroys that set, so a set is safely delivered only once it has left the
  stapler, which takes up to three ticks. Sets are numbered and the stack has to be in order, so
  what's been printed of later sets is thrown away too.
- A stop or a reload takes no ticks. Within a tick, the sheet is pulled first, with any second sheet
  that it drags along. Then comes the exit's sensor, then jams in the path's order, then reloads, and
  each is recovered from before the next. Those that met no paper are listed by tick, with ties in
  that order.
- Any sheet can start a double feed, even a spare or skipped tab. Each pull uses up at most one
  `--double`, the earliest.
- The sensor stops the printer even for a pair that's bound for the purge tray. A jam that destroys
  the pair earlier finds both sheets, and there's no second stop.
- Finding a pair of tabs only moves on the tabs behind it from the same load. Every reload starts a
  new load, and gets a plan from the new recovery, even if it throws nothing away.
- A reload meets no paper once the job is over, even if a stop in the same tick is what ended it.

### The report
- The counts in a report's first line have commas, as in `1,000 sets`. A set's own number never does,
  and nor do the figures in the tables.
- A stop's counts of sheets in flight and half printed leave out the sheet that it destroyed, and
  those already bound for the purge tray. A pair counts as one sheet in a stop's two lines, and as two
  in the waste. The tabs that a plan skips include any spare ones still due.
- A booklet counts as the set that its first page names. So a set is missing if its only copy is
  stapled behind another set's sheets.
- For `UNTRIED`, any booklet is a delivery, even a faulty one, and any plan is a restart, even one for
  a `--jam` or with nothing left to print. A reload that's not noticed isn't a plan. A run that
  delivers nothing is untried.
