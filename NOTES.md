# Notes

## Open questions
None.

## Rules that must always hold
1. No scripted key ever reaches a visitor's session.
2. A visitor loses a running session only by choosing to, at the warning or in the menu, or after
   the screen's reading allowance and a whole countdown with no key at all.
3. Nothing that one visitor typed is shown to the next.
   - None of it is left on the screen once their session is hidden or over, whatever else was
     written to the terminal before. A session that's over is never shown again.
   - No key that's pressed at the warning or in the menu reaches an exhibit.
   - At the warning, no key but 1 brings the session back. Once a key has restarted the countdown,
     nothing else does either.
4. A visitor's first key gives them a copy that nobody has typed into, at once. That key is sent
   only to an exhibit with `keep_first_key`, and then only to the visitor's own copy, just once,
   and ahead of their later keys.
5. A terminal that has been left, even at the menu, always goes back to its tours, whatever has
   become of the log.
6. A tour that keeps crashing or losing its place is retired, and a tour that works never is.
7. A copy's home is removed, whatever permissions the exhibit has put on it or in it. Removing a
   home changes nothing outside it.
8. A welcome screen is as it would be had Docent started at the present size, within 2 seconds of
   the last resize, plus its loading time. A resize isn't logged or counted as a failure.

## Other rules

### Tours
- Exhibits take turns, with 3 seconds of welcome screen and then one tour. One that has no tours
  left shows its welcome screen for 20 seconds. One that isn't ready is skipped.
- A tour types a key about every 150 ms, and its last screen stays for 2 seconds.
- Any exit after a tour's welcome screen is a crash, except one with code 0 after its last key.
- A tour whose copy never gets to the welcome screen, because it can't be started, exits or hangs,
  is logged as skipped. The exhibit's welcome screen stays for 20 seconds before each new try.

### Waiting copies
- A waiting copy that dies, or isn't at its welcome screen for `patience_seconds`, is replaced after
  a second. That delay doubles, up to a minute, while it keeps happening.
- A first key gets the exhibit that's on show, or the next working one if that isn't ready.

### Keys
- For `keep_first_key`, a visible character is a letter, a mark, a number, punctuation or a symbol.
  No kind of space is one, nor is a character that Unicode leaves unseen, unassigned or private.
- With Alt, 1 and 2 don't answer the warning. With any modifier, the menu key is an ordinary key,
  and the menu's own keys do nothing.
- On an ended program's last screen, Enter with a modifier counts as Enter.
- If the allowance is so short that a warning is up while a key is still being dropped, any such key
  but 1 only restarts the countdown, because of rule 3.
- Ctrl-C, Ctrl-Z, Ctrl-\ and Ctrl-S are ordinary keys, unless an exhibit turns their meanings on.
- The mouse isn't used.

### Reading time
- A word is a run of letters and digits, or one wide letter, as in Chinese.
- Text is new if, since the last key, the screen hasn't had that word or that many words. Words with
  digits only count toward the number, so clocks and looping animations don't keep a session.
- The text that was up at the key is new once more if it goes for a second and then comes back.
- The menu's allowance is for the most words that it has had on the screen since the last key.
- Time that's spent waiting for a stalled terminal counts toward no allowance, warning or tour, nor
  toward a dropped key's 0.7 seconds. Any other stall of the host, such as a slow disk's, counts as
  a tenth of a second at most.

### The terminal's size
- A menu that's too long keeps the marked row near its middle. One that's too narrow shortens names,
  and keeps "(not ready)". On a very short terminal it loses its help first, and then its heading.
- On a narrow terminal, the bar shortens or drops its title, and keeps its hint.
- After a resize with nobody there, the exhibit on show begins its turn again.
- A resize cuts short a failed exhibit's wait for its next try.
- A resize during the warning doesn't withdraw it. There and in the menu, it reaches the session
  only if that comes back.

### Homes
- The homes are in `docent-homes` in the work folder, which is emptied at each start, and made again
  if it's removed.
- A home that Docent's user has no power to remove is logged, and never used again. So is one with a
  disk or a folder mounted in it, which is left alone.
