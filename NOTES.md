# Notes

## Open questions
- Are the sets interchangeable? They're taken to be numbered, as for a mailing, so the stack has to
  be in order. When the stapler wrecks a set, what's been printed of later sets is thrown away too.
  With identical copies, those sheets could be kept.
- How good is the older controller meant to be? The spec doesn't say. It's written to recover from
  most jams in the print engine, and has one blind spot for each of the spec's three rules.

## Rules that must always hold
These are about the new recovery. Where the old one breaks the first three, the command reports it.

1. Every delivered set contains each page exactly once and in order.
2. A tab divider always lands on stock with the right tab position.
3. Sets that were safely delivered before a jam are never printed again.
4. Good sheets ahead of a jam aren't thrown away unless their partial set is spoiled, and a restart
   never skips a whole bank of tabs.
5. A bad booklet is never reported as good, nor a good one as bad.
