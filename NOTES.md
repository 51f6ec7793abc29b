# Notes

## Open questions
- Are the sets interchangeable? They're taken to be numbered, as for a mailing, so the stack has to
  be in order. When the stapler wrecks a set, what's been printed of later sets is thrown away too.
  With identical copies, those sheets could be kept.
- How good is the older controller meant to be? The spec doesn't say. It has one blind spot for
  each of the spec's three rules, and recovers from every other jam. So the comparison's margin comes
  from those choices, and measures no real controller.

## Rules that must always hold
These are about the new recovery. Where the old one breaks the first three, the command reports it.

1. Every delivered set contains each page exactly once and in order.
2. A tab divider always lands on stock with the right tab position.
3. Sets that were safely delivered before a jam are never printed again.
4. Good sheets ahead of a jam aren't thrown away unless their partial set is spoiled, and a restart
   never skips a whole bank of tabs.
5. A bad booklet is never reported as good, nor a good one as bad.

## Other rules
- A cover is one sheet with two pages, and a divider is one sheet with one. Body pages are printed
  on both sides, and each part starts a new sheet. Page numbers count covers and dividers.
- Each set starts on a fresh bank of tabs. The spare tabs are purged, after the last set too, and
  `compare` counts them as waste.
- A jam from the feeder to the bridge destroys that one sheet. A jam in the collator creases its top
  sheet, and the collator can only eject its whole pile. A jam in the stapler destroys that set, so a
  set is safely delivered only once it has left the stapler, which takes up to three ticks.
- Clearing a jam takes no ticks. Jams that are due together happen in the path's order, and each is
  recovered from before the next.
- The two runs drift apart after their first jam, so a later jam may hit different sheets in each,
  or miss one run altogether. The new recovery can then be the one that wastes more. Only `sweep`
  always gives both the same problem.
- A jam's counts of sheets in flight and half printed leave out the sheet that it destroyed, and
  those already bound for the purge tray. The tabs that a plan skips include any spare ones still due.
- A set that never arrives has no line in the listing. It only shows in the count of good sets.
- A sheet keeps the page that it was fed for, so one that's behind a gap is purged even if it's blank.
- A booklet counts as the set that its first page names, and only its first fault is shown. Faulty
  and repeated booklets count as waste, and so does a partial set that's left when the job ends.
- Lost output exits with 3 even if the new recovery's stack is wrong. A reader that closes the pipe
  ends the command with 141.
- Sets, cuts and a booklet's pages each go up to 2,147,483,647, the most that the C controller's int
  holds. A job that's too large for memory ends the program with an error, unless the system kills it
  first. It takes about 55 bytes for each of a booklet's pages, and 150 for each set.
