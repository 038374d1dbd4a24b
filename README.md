# Docent

Docent looks after an unattended terminal in a gallery. It plays scripted tours of each exhibit
program on a pseudo-terminal, and keeps another copy of each waiting at its welcome screen. A
visitor's first key swaps that copy in. When they've had time to read the screen and pressed
nothing, Docent asks whether they're still there. If no key comes, it destroys their copy and
goes back to the tours. A menu lets them finish sooner, or choose an exhibit. It runs on Linux.

    stet build
    tmp/main demo/gallery.json --work tmp/work 2>> docent.log

No key stops Docent, so send it SIGTERM or close its terminal. Failed and retired tours are logged on
standard error. It exits with 2 for a mistake in its options or its gallery file, and with 1 if it
can't use the terminal or the work folder. Each terminal needs a work folder of its own.

Docent wipes the screen whenever a visit, the menu or the warning begins or ends, and as it stops.
In between, it paints over the whole screen every 4 seconds, without flicker. So neither a system
message nor a reset of the terminal leaves its mark for long.

When the terminal is resized, a visitor's session is fitted to it. The waiting copies are replaced a
second after the last resize, and count as loading until they're ready, so that no welcome screen
stays cut off. A tour that's playing is given up, and that isn't held against it.

## The first key

The key that begins a visit is thrown away, unless the exhibit on show has `keep_first_key` on. Turn
that on where the welcome screen asks people to type. The bar then says "Start typing to begin" in
place of "Press any key to begin", on that welcome screen and in the exhibit's tours.

A first letter, digit or other visible character, in any alphabet, is then typed into the visitor's
fresh copy. Space, Enter, the arrows, keys with Ctrl or Alt and the like still only begin the visit.
The character is thrown away if the visitor gets another exhibit than the one on show, or a copy
that's still loading, as they do when the waiting one has turned to a screen saver.

## The warning

Docent can't tell two people apart, so the warning hides the session and asks whose visit it is.

| Key | What it does |
|-|-|
| 1 | Brings the session back, and starts its allowance again. |
| 2 | Destroys the session as a reset does, and begins a new visit at once. In the warning's first second it counts as any other key, since it was aimed at the exhibit. |
| Any other | Starts the countdown again. From then on, only 1 shows the session, and nothing that the exhibit writes puts off the reset. |

None of these keys reaches an exhibit. A session is in plain view until the warning comes, and
whoever presses 1 is believed. Until a key is pressed at it, new text or a longer page from the
exhibit withdraws the warning, and so shows the session to whoever is there, unless the warning is
the menu's.

## The menu

While a session is on screen, the bar says "F1: finish or change exhibit". That key opens the menu,
and never reaches the session. As a first key, it begins a visit with the menu open. It doesn't
answer the warning, and in a tour's steps it's an ordinary key.

The menu hides the session, whose program keeps running. Up and Down move the ">", Enter chooses the
marked row, and Esc goes back. Other keys do nothing, and none reaches an exhibit. A long list
scrolls.

| Row | What it does |
|-|-|
| Back to … | Shows the session again, and starts its allowance again. |
| Finish my visit | Destroys the session, and goes back to the tours at once. |
| An exhibit | Destroys the session, and gives an untouched copy of that exhibit at once, even if it's the current one. One that says "(not ready)" can't be chosen, and the menu stays. |

The menu has a reading allowance for its own words, which only a key restarts. The usual warning
follows, and there 1 brings the session back with the menu closed. Nothing that the hidden program
writes shows the session or puts off the reset. Until that warning comes, whoever is at the menu can
go back to the session.

## A key that's pressed twice

After a key answers the warning, closes the menu or starts an ended program again, that key is
dropped until 0.7 seconds pass without it, or another is pressed. So a second Enter doesn't undo
"Finish my visit".

On an ended program's last screen, an Enter is dropped if it comes within 0.7 seconds of another,
with no other key between. So doubling or holding the Enter that ends a quiz leaves its score up.
Otherwise, a running program gets every Enter.

A dropped key reaches no exhibit and begins no visit, but still restarts a visit's allowance.

## The gallery file

```json
{
  "exhibits": [{
    "name": "The lamp room",
    "command": ["./tally.sh"],
    "welcome": "Your name:",
    "keep_first_key": true,
    "tours": [{
      "name": "signing in",
      "steps": [{"type": "Kinga"}, {"press": "enter"}, {"expect": "No. 1"}, {"pause": 3}]
    }]
  }],
  "reading": {"words_per_minute": 100, "base_seconds": 20, "warning_seconds": 15, "follow_seconds": 600},
  "patience_seconds": 10,
  "retire_after": 3,
  "menu_key": "f1"
}
```

`keep_first_key` and `tours` are optional. So is everything after `exhibits`, which is shown with
its defaults.

| Field | Meaning |
|-|-|
| `command` | A program and its arguments, with no shell. A word that begins with `./` names a file beside the gallery file. |
| `welcome` | Text that stays on one row of the welcome screen. Each tour begins by waiting for it. |
| `keep_first_key` | `true` or `false`, the default. Whether a visible character that begins a visit is typed into it too. |
| `type`, `press` | Types text, or presses a key such as `enter`, `down`, `f5` or `ctrl+a`. |
| `expect` | Waits until a row has this text. Choose text that wasn't on the screen before. |
| `pause` | Waits this many seconds. |
| `words_per_minute`, `base_seconds` | A screen's reading allowance is the base time plus the time to read its words. It counts from the last key or the last new text. |
| `warning_seconds` | How long the warning's countdown lasts. |
| `follow_seconds` | How long after a key new text still restarts the allowance. |
| `patience_seconds` | How long to wait for a `welcome` or an `expect`. |
| `retire_after` | How many crashes or lost places in a row retire a tour. |
| `menu_key` | The key that opens the menu: `f1` to `f12`, `home` or `tab`. Choose one that no exhibit needs. |

Each copy sees an xterm that's one row shorter than the real terminal. It gets a new, empty folder
as its working folder, `HOME` and `TMPDIR`. That folder is removed with the copy, even if the copy
has made it read-only, and every process that the copy started is killed.

Of Docent's own variables, a copy gets only `PATH`, the language settings and `TZ`. To give it
another, as for sound, write `"command": ["env", "NAME=value", "./exhibit"]`. All its copies then
share whatever that names.

## Limits

- When a visitor's program ends, its last screen stays, with the usual allowance and warning. Enter
  on that screen starts a fresh copy sooner.
- Text that comes more than `follow_seconds` after the last key no longer restarts the allowance, or
  an exhibit that never stops writing would never be reset. The warning still comes first.
- An exhibit says "(not ready)" in the menu once its waiting copy has left its welcome screen for a
  second, so turn off an exhibit's own screen saver. This can outlast `patience_seconds`, since the
  wait before each new copy doubles, up to a minute. With the default of 10 and a saver that starts
  after 5 seconds, the gaps grow to 17 seconds within a minute and a half. A screen saver stops the
  exhibit's tours too, for up to a minute at a time.
- Docent never waits for its log. A line that the log has no room for, as when nobody reads its
  pipe, is lost whole. If the log is Docent's own terminal, just its first 4 KB are shown, as Docent
  stops.
- A restart forgets which tours were retired, which is how a mended tour gets another chance.
- A page isn't new if only its figures have changed, since it can't be told from a clock. So slides
  with the same labels share one allowance, and the warning can cover one that has just appeared.
  The same goes for a slide whose words were all on earlier ones, as is soon so in Japanese kana.
- With `keep_first_key`, a copy that's still loading signs Ada in as "da". And a 2 that comes just
  after the countdown has run out is kept, as the start of a name.
- "Press Enter to start again" gives another exhibit if this one's next copy isn't ready yet.
- A resize can cut off the top of a visitor's own screen, until their program draws it again.
- Ctrl-C ends an exhibit that turns its meaning on, as Python's curses does by default.
- A `welcome` or an `expect` is never found if it wraps across rows, or has a tab or an invisible
  right-to-left mark. The exhibit is then never ready, or the tour is retired.
- A crash during a visit isn't logged.
- If the work folder is removed, copies that are already waiting lose their homes, and the next
  visitor may see errors. So keep it away from cleanup jobs.
- Any byte from the terminal counts as a key, so a noisy line can begin a visit or keep one in view.
- The terminal has to use UTF-8. An exhibit's bell, screen flash and blinking text are dropped, and
  one that draws slowly may flicker.
- Docent isn't meant for slow lines. Time spent sending to the terminal isn't counted, so a
  full-screen animation stretches an allowance and a tour's pauses, about 4 times at 115,200 baud.
- The terminal needn't confirm that it showed the warning. One that freezes without holding up its
  output, as a hung SSH link does at first, is reset with the warning unseen.
- Exhibits aren't sandboxed. One that saves what visitors type outside its home, as in /tmp, can
  show it to later visitors, and shares it with tours.

## What's proved

1. **Scripted keys.** A tour's keys are sent only to a copy that was started for a tour, and a
   visitor is never given such a copy. A visitor's copy gets keys only from the keyboard.
2. **Resets.** While Docent runs, a visitor loses their copy in only four ways:
   - They press 2 once the warning has been up for a second.
   - In the menu, they press Enter on "Finish my visit", or on an exhibit that has a running copy.
     The menu opens at "Back to", and only Up and Down move its mark.
   - They press Enter on the last screen of a program that has ended, unless their last key was
     an Enter less than 0.7 seconds before.
   - The allowance for their screen or menu runs out, and the warning then stays up for a whole
     countdown with no key.

   Any other key restarts the allowance, or the countdown if it leaves the warning up. Counting the
   words and noticing new text are only tested. A page gets only what's left of the current
   allowance if it comes after `follow_seconds`, or doesn't count as new. That's so when only its
   numbers differ, or when earlier pages had all its words and one was as long. A page gets no time
   if it comes after a key has restarted the countdown, unless 1 is then pressed.
3. **Privacy.** A visitor is shown their own copy's screen, which takes no other copy's output. With
   nobody there, Docent shows only a tour's copy, or one that has been sent no key.

   The warning and the menu show no copy's screen. No key that's pressed at either is sent to a
   copy, and nor is the menu key. At the warning, 1 is the only key that brings the session back.
   Until a key is pressed there, the exhibit can bring it back too, in the two ways under rule 5.
   Once a key has restarted the countdown, it can't.

   "Finish my visit" leads to a welcome screen, and choosing an exhibit to a copy that has been sent
   no key. Docent asks for a copy to be killed when its visit or tour is over, and for its home to
   be removed once it has ended. That its processes, files and last picture really go is only
   tested. So is that it can't dump core, and which variables it gets.
4. **The first key.** It begins a visit, with a copy that has been sent no earlier key. So does 2,
   once the warning has been up for a second. If the exhibit on show, or one that's chosen in the
   menu, has a copy waiting at its welcome screen, the visitor gets that copy and waits for no
   program to start. Having one ready in time, and how soon it's drawn, are only tested.

   The exception is a dropped key, which begins no visit and reaches no copy. A key is dropped
   when it repeats, within 0.7 seconds, the key that has just answered the warning, closed
   the menu, started a program again or been dropped. The one other case is an Enter on an ended
   program's last screen, when the key before it was an Enter less than 0.7 seconds earlier.
5. **Going back to the tours.** The warning begins at the first frame after the allowance, and the
   visit ends at the first frame after the countdown. Apart from a key, only two things put that
   off, and either can withdraw the warning:
   - New text, within `follow_seconds` of the last key.
   - A screen with more words than the allowance was for, even one that has been shown before.

   Neither counts once a key has restarted the countdown. Behind the menu, the exhibit's text
   neither restarts the allowance nor shows the session, and once the menu's warning is up, only a
   key puts off the reset. That the menu's allowance counts only its own words, and that tours
   follow the welcome screen, are only tested.
6. **Retirement.** A retired tour is never begun. A tour's count of failures rises by one when it
   crashes or loses its place, and is cleared when it finishes. Nothing else changes it, including
   a visitor, a resize, another tour or a copy that never got to its welcome screen. A tour crashes
   only if its program ended, other than cleanly after the last key. It loses its place only if the
   text that it expects isn't there when its wait runs out. That this wait is `patience_seconds`
   long is only tested, as is turning a tour's steps into keys and waits.
7. **Homes.** That a home goes whatever its permissions, and nothing outside it changes, is only
   tested. Mounts in a home are tested only on a simulated disk.
8. **A kept character.** A first key is sent exactly when it counts as visible, and the exhibit on
   show has `keep_first_key` on and a copy waiting at its welcome screen. It's sent once, before any
   later key, and only to that copy, which becomes the visitor's. Space, named keys such as Enter,
   and keys with Ctrl or Alt never count as visible. Which other characters do is only tested.
9. **The real screen.** That it's wiped and mended after others have written to it is only tested.
10. **Resizes.** Every waiting copy and every tour has had the present size since it started. A
    resize takes no visitor's copy away, and logs nothing. Noticing a resize, and how soon the new
    copies come, are only tested.

The proofs are about Docent's decisions. The rules also rely on these jobs, which are only tested:

- Reading the gallery file.
- Turning the terminal's bytes into keys, and getting each key's bytes to the program, once and in
  order.
- Telling that a copy is waiting at its welcome screen, and isn't loading or at a screen saver. One
  that was there in the last second counts.
- Drawing: that the exhibit on the screen is the one that a first key gets, what the bar, the
  warning and the menu say, and that the menu's mark is on the right row.
- Writing the log without waiting for it.
- Keeping time, keeping the frames coming, and cleaning up after a signal. Waits for the terminal
  aren't counted, so on a slow one everything takes longer.

It isn't proved that Docent never panics. That time doesn't run backward in a visit is checked at
run time.

The scripts in test/ try the built program on a real terminal, for which they need tmux, bash,
flock and Python, and as root, setpriv.
