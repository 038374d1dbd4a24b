# Notes

## Open questions
- **Is a key that's typed just after 1 or 2 still "at the warning"?** We assumed not, so it reaches
  the exhibit, like one that's typed just after a first key. If the host is held up, as by a slow
  disk, and someone presses 1 twice, the second 1 is typed into their session.

## Rules that must always hold
1. No scripted key ever reaches a visitor's session.
2. A visitor loses a running session only by choosing 2 at the warning, or after the screen's
   reading allowance and a whole countdown with no key at all.
3. Nothing that one visitor typed is shown to the next. Once the warning is up, no key but 1 brings
   the session back, and no key that's pressed at it reaches an exhibit.
4. A visitor's first key gives them a copy that nobody has typed into, at once.
5. A terminal that has been left always goes back to its tours.
6. A tour that keeps crashing or losing its place is retired, and a tour that works never is.
7. A copy's home is removed, whatever permissions the exhibit has put on it or in it. Removing a
   home changes nothing outside it.

## Other rules
- The key that begins a visit isn't passed to the exhibit.
- With Alt, 1 and 2 don't answer the warning.
- A key that leaves the warning up doesn't count as the last key for the allowance, for
  `follow_seconds` or for what text is new.
- A visitor gets the exhibit that's on show, or the next working one if that isn't ready.
- If the waiting copy has been away from its welcome screen for a second, they get a new one.
- Exhibits take turns, with 3 seconds of welcome screen and then one tour. One that has no tours
  left shows its welcome screen for 20 seconds. One that isn't ready is skipped.
- A tour types a key about every 150 ms, and its last screen stays for 2 seconds.
- Any exit after a tour's welcome screen is a crash, except one with code 0 after its last key.
- A tour that a visitor interrupts has neither failed nor finished.
- Nor has one whose copy never gets to the welcome screen, because it can't be started, exits or
  hangs. That's logged, and the exhibit's welcome screen stays for 20 seconds before each new try.
- A waiting copy that dies, or isn't at its welcome screen for `patience_seconds`, is replaced after
  a second. That delay doubles, up to a minute, while it keeps happening.
- A word is a run of letters and digits, or one wide letter, as in Chinese.
- Text is new if, since the last key, the screen hasn't had that word or that many words. Words with
  digits only count toward the number, so clocks and looping animations don't keep a session.
- The text that was up at the key is new once more if it goes for a second and then comes back.
- New text that restarts the allowance also withdraws the warning.
- A resize during the warning doesn't withdraw it, and reaches the session only if that comes back.
- Ctrl-C, Ctrl-Z, Ctrl-\ and Ctrl-S are ordinary keys, unless an exhibit turns their meanings on.
- The mouse isn't used.
- Time that's spent waiting for a stalled terminal counts toward no allowance, warning or tour.
  Any other stall of the host, such as a slow disk's, counts as a tenth of a second at most.
- The homes are in `docent-homes` in the work folder, which is emptied at each start, and made again
  if it's removed. A home that Docent's user has no power to remove is logged, and never used
  again. So is one with a disk or a folder mounted in it, which is left alone.
