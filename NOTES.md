# Notes

## Open questions
- **May a visitor restart a program that has ended?** We assumed so. Its last screen stays, with
  the usual allowance and warning, and Enter starts a fresh copy sooner.
- **What's the allowance of an exhibit that never stops writing new text?** Taken literally it has
  no end, and the terminal would never be reset. So text that comes more than `follow_seconds`
  (ten minutes) after the last key no longer restarts the allowance. The warning still comes first.
- **Should retirement outlast a restart?** It doesn't, so restarting the host is how a mended tour
  gets another chance.
- **Is a page new if only its figures have changed?** It isn't, since it can't be told from a clock
  or a gauge. So slides that turn by themselves, with the same labels and other numbers, share one
  allowance, and the warning can cover a slide that has only just appeared. Counting them as new
  would let a clock hold an empty terminal for `follow_seconds`.
- **Are any terminals on slow serial lines?** Time spent sending to the terminal isn't counted, so a
  full-screen animation stretches an allowance and a tour's pauses, about 4 times at 115,200 baud
  and 50 times at 9,600. Counting it would shorten the time to read a page that arrives slowly.
- **Must the terminal confirm that it has shown the warning?** It needn't. One that freezes without
  holding up its output, as a hung SSH link does at first, is reset with the warning unseen. Asking
  it to confirm would keep a session forever on a terminal that never replies.
- **Should exhibits be sandboxed?** They aren't. One that saves in a fixed place, such as /tmp,
  can show it to later visitors, and shares it with tours. A sandbox needs more rights or setup.

## Rules that must always hold
1. No scripted key ever reaches a visitor's session.
2. A visitor loses a running session only by choosing 2 at the warning, or after the screen's
   reading allowance and a whole countdown with no key at all.
3. Nothing that one visitor typed is shown to the next. Once the warning is up, no key but 1 brings
   the session back, and no key that's pressed at it reaches an exhibit.
4. A visitor's first key gives them a copy that nobody has typed into, at once.
5. A terminal that has been left always goes back to its tours.
6. A tour that keeps crashing or losing its place is retired, and a tour that works never is.
7. A copy's home is removed, whatever permissions the exhibit has put on it or in it. Removing a
   home changes nothing outside it.

## Other rules
- The key that begins a visit isn't passed to the exhibit. Keys that follow it, or that follow an
  answer to the warning, are, even if they arrive before the screen has been drawn.
- With Alt, 1 and 2 don't answer the warning.
- A key that leaves the warning up doesn't count as the last key for the allowance, for
  `follow_seconds` or for what text is new.
- A visitor gets the exhibit that's on show, or the next working one if that isn't ready.
- If the waiting copy has been away from its welcome screen for a second, they get a new one.
- Exhibits take turns, with 3 seconds of welcome screen and then one tour. One that has no tours
  left shows its welcome screen for 20 seconds. One that isn't ready is skipped.
- A tour types a key about every 150 ms, and its last screen stays for 2 seconds.
- Any exit after a tour's welcome screen is a crash, except one with code 0 after its last key.
- A tour that a visitor interrupts has neither failed nor finished.
- Nor has one whose copy never gets to the welcome screen, because it can't be started, exits or
  hangs. That's logged, and the exhibit's welcome screen stays for 20 seconds before each new try.
- A waiting copy that dies, or isn't at its welcome screen for `patience_seconds`, is replaced after
  a second. That delay doubles, up to a minute, while it keeps happening.
- A word is a run of letters and digits, or one wide letter, as in Chinese.
- Text is new if, since the last key, the screen hasn't had that word or that many words. Words with
  digits only count toward the number, so clocks and looping animations don't keep a session.
- The text that was up at the key is new once more if it goes for a second and then comes back.
- New text that restarts the allowance also withdraws the warning.
- Ctrl-C, Ctrl-Z, Ctrl-\ and Ctrl-S are ordinary keys, unless an exhibit turns their meanings on.
- The mouse isn't used.
- Time that's spent waiting for a stalled terminal counts toward no allowance, warning or tour.
  Any other stall of the host, such as a slow disk's, counts as a tenth of a second at most.
- The homes are in `docent-homes` in the work folder, which is emptied at each start, and made again
  if it's removed. A home that Docent's user has no power to remove is logged, and never used
  again. So is one with a disk or a folder mounted in it, which is left alone.
