# Docent

Docent looks after an unattended terminal in a gallery. It runs on Linux, and its exhibits are
ordinary terminal programs.

While nobody is there, Docent shows the exhibits in turn and plays scripted tours of them. It also
keeps a fresh copy of each one waiting at its welcome screen, and a visitor's first key swaps that
copy in. When the visitor has had time to read the screen and has pressed nothing, Docent asks
whether they're still there. If no answer comes, it destroys their copy, so that the next person
sees nothing of it, and goes back to the tours.

## Try the demo

You need Stet and bash. Run these commands from this folder, in a terminal of at least 80 by 24.

```sh
stet build
tmp/main demo/gallery.json --work tmp/work 2>> docent.log
```

1. You'll see the welcome screen of "Down the shaft". The bar on the bottom row says "Press any key
   to begin". After 3 seconds a tour opens "The old sea", and later "The lamp room" has its turn.
2. Press Space while "Down the shaft" is on show. You now have a copy of your own, in which 1, 2 and
   3 choose a level.
3. Press F1 for the menu. Move down to "The lamp room", press Enter, and sign in with your name.
4. Leave the keyboard alone. After about 40 seconds Docent asks "Are you still there?", and
   15 seconds later it's back at the tours.

No key stops Docent, not even Ctrl-C. Close its terminal, or send it SIGTERM from another one:

```sh
pkill -f '^tmp/main demo/gallery.json'
```

`--work` names the folder in which the running copies keep their files, and each terminal needs one
of its own. Docent logs failed exhibits and tours on standard error, which here goes to docent.log.
Look there if it won't start. It exits with 2 for a mistake in its options or its gallery file, and
with 1 if it can't use the terminal or the work folder.

## Add an exhibit of your own

An exhibit is a program that shows a welcome screen and then waits for keys. Make a folder named
museum, and save this one as museum/quiz.sh.

```sh
echo 'The salt quiz'
while printf 'Which mineral is rock salt made of? ' && read -r answer; do
  if [ "$answer" = halite ]; then echo 'That is right!'; else echo 'Try again.'; fi
done
```

A gallery file lists a terminal's exhibits. It says how to start each one, how to recognize its
welcome screen, and what its tours do. Save this as museum/gallery.json.

```json
{
  "exhibits": [{
    "name": "The salt quiz",
    "command": ["sh", "./quiz.sh"],
    "welcome": "Which mineral",
    "keep_first_key": true,
    "tours": [{
      "name": "a right answer",
      "steps": [{"type": "halite"}, {"press": "enter"}, {"expect": "That is right!"}, {"pause": 3}]
    }]
  }]
}
```

```sh
tmp/main museum/gallery.json --work tmp/work 2>> docent.log
```

The quiz appears, and after 3 seconds its tour types "halite". Stop it as you did the demo, with
this gallery file's name. For more exhibits, add entries to the list and start Docent again. If
the screen says "This exhibit isn't ready yet.", the log will say why within 10 seconds.

### An exhibit's fields

| Field | Meaning |
|-|-|
| `name` | The bar, the menu and the log call the exhibit by this name. |
| `command` | This is a program and its arguments, which are run with no shell. A word that begins with `./` names a file beside the gallery file. |
| `welcome` | This text stays on one row of the welcome screen. Each tour begins by waiting for it. |
| `keep_first_key` | Set this to `true` if the welcome screen asks people to type, so that their first letter isn't lost. It's `false` if it's left out. |
| `tours` | Each tour has a `name` and a list of `steps`. An exhibit needn't have any tours. |

| Step | What it does |
|-|-|
| `type` | It types this text. |
| `press` | It presses a key such as `enter`, `down`, `f5` or `ctrl+a`. |
| `expect` | It waits until a row has this text. Choose text that wasn't on the screen before. |
| `pause` | It waits this many seconds. |

### The gallery's settings

These optional fields go beside `exhibits`, and are shown with their defaults.

```json
"reading": {"words_per_minute": 100, "base_seconds": 20, "warning_seconds": 15, "follow_seconds": 600},
"patience_seconds": 10,
"retire_after": 3,
"menu_key": "f1"
```

| Field | Meaning |
|-|-|
| `words_per_minute`, `base_seconds` | A screen's *allowance* is the base time plus the time to read its words. It counts from the last key or the last new text, and the warning follows it. |
| `warning_seconds` | The warning's countdown lasts this long. |
| `follow_seconds` | For this long after a key, new text still restarts the allowance. |
| `patience_seconds` | Docent waits this long for a `welcome` or an `expect`. A tour whose `expect` doesn't come has lost its place. |
| `retire_after` | A tour is no longer played once it has crashed or lost its place this many times in a row. |
| `menu_key` | This key opens the menu. It may be `f1` to `f12`, `home` or `tab`. Choose one that no exhibit needs. |

### What an exhibit is given

Each copy sees an xterm that's one row shorter than the real terminal. It gets a new, empty folder,
its *home*, as its working folder, `HOME` and `TMPDIR`. The home is removed with the copy, even if
the copy has made it read-only, and every process that the copy started is killed.

Of Docent's own variables, a copy gets only `PATH`, the language settings and `TZ`. To give it
another, as for sound, write `"command": ["env", "NAME=value", "./exhibit"]`. All its copies then
share whatever that names.

## How a visit goes

### The first key

The key that begins a visit is thrown away, unless the exhibit on show has `keep_first_key` on. The
bar then says "Start typing to begin", and a first letter, digit or other visible character, in any
alphabet, is typed into the visitor's copy. Space, Enter, the arrows and keys with Ctrl or Alt still
only begin the visit. The character is also thrown away if the visitor gets another exhibit than the
one on show, or a copy that's still loading.

### The menu

During a visit, the bar says "F1: finish or change exhibit". That key opens the menu, even as a
first key, and never reaches the session. It doesn't answer the warning, and in a tour's steps it's
an ordinary key.

The menu hides the session, whose program keeps running. Up and Down move the mark, Enter chooses
the marked row, and Esc goes back. Other keys do nothing, and none reaches an exhibit.

| Row | What it does |
|-|-|
| Back to … | It shows the session again, and starts its allowance again. |
| Finish my visit | It destroys the session, and goes back to the tours at once. |
| An exhibit | It destroys the session, and gives an untouched copy of that exhibit at once, even if it's the current one. One that says "(not ready)" can't be chosen, and the menu stays. |

The menu has an allowance for its own words, which only a key restarts. Until the warning comes,
whoever is at the menu can go back to the session. Nothing that the hidden program writes shows the
session or puts off the reset.

### The warning

Docent can't tell two people apart, so the warning hides the session and asks whose visit it is.

| Key | What it does |
|-|-|
| 1 | It brings the session back, with the menu closed, and starts its allowance again. |
| 2 | It destroys the session, and begins a new visit at once. In the warning's first second it counts as any other key, since it was aimed at the exhibit. |
| Any other | It starts the countdown again. From then on, only 1 shows the session, and nothing that the exhibit writes puts off the reset. |

None of these keys reaches an exhibit. A session is in plain view until the warning comes, and
whoever presses 1 is believed. Until a key is pressed at the warning, new text or a longer page from
the exhibit withdraws it, and so shows the session to whoever is there, unless the menu was open.

### A key that's pressed twice

After a key answers the warning, closes the menu or starts an ended program again, that key is
*dropped* until 0.7 seconds pass without it, or another is pressed. So a second Enter doesn't undo
"Finish my visit".

On an ended program's last screen, an Enter is also dropped if the key before it was an Enter less
than 0.7 seconds earlier. So doubling or holding the Enter that ends a quiz leaves its score up.

A dropped key reaches no exhibit and begins no visit, but it still restarts a visit's allowance.

### The screen

Docent wipes the screen whenever a visit, the menu or the warning begins or ends, and as it stops.
In between, it paints over the whole screen every 4 seconds, without flicker. So neither a system
message nor a reset of the terminal leaves its mark for long.

When the terminal is resized, a visitor's session is fitted to it. The waiting copies are replaced a
second after the last resize, and count as loading until they're ready, so that no welcome screen
stays cut off. A tour that's playing is given up, and that isn't held against it.

## Limits

### If you set up the terminal

- The terminal has to use UTF-8. An exhibit's bell, screen flash and blinking text are dropped, and
  one that draws slowly may flicker.
- Docent isn't meant for slow lines. Time spent sending to the terminal isn't counted, so a
  full-screen animation stretches an allowance and a tour's pauses, about 4 times at 115,200 baud.
- Any byte from the terminal counts as a key, so a noisy line can begin a visit or keep one in view.
- The terminal needn't confirm that it showed the warning. One that freezes without holding up its
  output, as a hung SSH link does at first, is reset with the warning unseen.

### If you keep Docent running

- SIGTERM takes about 16 seconds to stop Docent on a frozen terminal.
- A restart forgets which tours were retired, which is how a mended tour gets another chance.
- Docent never waits for its log. A line that the log has no room for, as when nobody reads its
  pipe, is lost whole. If the log is Docent's own terminal, just its first 4 KB are shown, as Docent
  stops.
- A crash during a visit isn't logged.
- If the work folder is removed, copies that are already waiting lose their homes, and the next
  visitor may see errors. So keep it away from cleanup jobs.

### If you write exhibits or tours

- Exhibits aren't sandboxed. One that saves what visitors type outside its home, as in /tmp, can
  show it to later visitors, and shares it with tours.
- Turn off an exhibit's own screen saver. Once its waiting copy has left the welcome screen for a
  second, the menu says "(not ready)", and a first key gets a new copy that has yet to load. This
  can outlast `patience_seconds`, since the wait before each new copy doubles, up to a minute. With
  the default of 10 and a saver that starts after 5 seconds, the gaps grow to 17 seconds within a
  minute and a half. A screen saver stops the exhibit's tours too, for up to a minute at a time.
- A `welcome` or an `expect` is never found if it wraps across rows, or has a tab or an invisible
  right-to-left mark. The exhibit is then never ready, or the tour is retired.
- Ctrl-C ends an exhibit that turns its meaning on, as Python's curses does by default.
- A page isn't new if only its figures have changed, since it can't be told from a clock. So slides
  with the same labels share one allowance, and the warning can cover one that has just appeared.
  The same goes for a slide whose words were all on earlier ones, as is soon so in Japanese kana.
- Text that comes more than `follow_seconds` after the last key no longer restarts the allowance, or
  an exhibit that never stops writing would never be reset. The warning still comes first.

### If you help visitors

- When a visitor's program ends, its last screen stays, with the usual allowance and warning. Enter
  on that screen starts a fresh copy sooner.
- "Press Enter to start again" gives another exhibit if this one's next copy isn't ready yet.
- With `keep_first_key`, a copy that's still loading signs Ada in as "da". And a 2 that comes just
  after the countdown has run out is kept, as the start of a name.
- A resize can cut off the top of a visitor's own screen, until their program draws it again.

## What's proved, and what's only tested

Stet's prover checks the claims in the source for every input. They are about what Docent decides,
given the keys, the time and what each copy has written. Dealing with the real terminal, processes
and files is only tested.

### Proved

**No scripted key reaches a visitor.** A tour's keys are sent only to a copy that was started for a
tour, and a visitor is never given such a copy. A visitor's copy gets keys only from the keyboard.

**A first key gets a fresh copy.** Unless it's dropped, it begins a visit with a copy that has been
sent no earlier key. So does 2, once the warning has been up for a second. If the exhibit on show,
or one that's chosen in the menu, has a copy waiting at its welcome screen, the visitor gets that
copy and waits for no program to start.

**A kept character goes only to its visitor.** With nobody there, a first key is typed exactly when
it counts as visible, and the exhibit on show has `keep_first_key` on and a copy waiting at its
welcome screen. It's typed once, into that copy, before any later key. Space, named keys such as
Enter, and keys with Ctrl or Alt never count as visible.

**Just the repeats are dropped.** A running session that's on screen gets every key but the menu key
and the dropped keys, which are those under "A key that's pressed twice". A dropped key begins no
visit, ends none and reaches no copy.

**A visitor loses their copy in only four ways** while Docent runs:

- They press 2 once the warning has been up for a second.
- In the menu, they press Enter on "Finish my visit", or on an exhibit that has a running copy. The
  menu opens at "Back to", and only Up and Down move its mark.
- They press an Enter that isn't dropped, on the last screen of a program that has ended.
- The allowance for their screen or menu runs out, and the warning then stays up for a whole
  countdown with no key. Any key that doesn't end the visit restarts the allowance, or the countdown
  if it leaves the warning up.

**A visit that has been left ends.** When Docent looks at the time, it begins the warning if the
allowance is over, and ends the visit if the countdown is. Apart from a key, only two things put
that off, and either can withdraw the warning. One is new text, within `follow_seconds` of the last
key. The other is a screen with more words than the allowance was for, even one that has been shown
before. Neither counts once a key has restarted the countdown. Behind the menu, the exhibit's text
neither restarts the allowance nor shows the session, and once the menu's warning is up, only a key
puts off the reset.

**A session is kept from the next visitor.**

- A visitor is shown their own copy's screen, which takes no other copy's output. With nobody there,
  Docent shows only a tour's copy, or one that has been sent no key.
- The warning and the menu show no copy's screen, and no key that's pressed at either is sent to a
  copy.
- At the warning, 1 is the only key that brings the session back. Once a key has restarted the
  countdown, the exhibit can't bring it back either.
- "Finish my visit" leads to a welcome screen, and choosing an exhibit leads to a copy that has been
  sent no key.
- Docent asks for a copy to be killed when its visit or tour is over, and for its home to be removed
  once it has ended.

**Only its own failures retire a tour.** A retired tour is never begun. A tour's count of failures
rises by one when it crashes or loses its place, and is cleared when it finishes. Nothing else
changes it, including a visitor, a resize, another tour or a copy that never got to its welcome
screen. A tour crashes only if its program ended, other than with code 0 after the last key. It
loses its place only if the text that it expects isn't there when its wait runs out.

**A resize leaves no waiting copy or tour at an old size.** Each has had the size that Docent last
noticed ever since it started. A resize takes no visitor's copy away, and logs nothing.

### Only tested

The rules above rely on many of these jobs, none of which is proved.

- **Keys.** Docent turns the terminal's bytes into keys, tells which other characters are visible,
  and gets each key's bytes to the program once and in order.
- **Reading time.** It counts the words on a screen or in the menu, and notices new text. A page
  that doesn't count as new gets only what's left of the current allowance.
- **Waiting copies.** It has one ready in time, and tells whether that is at its welcome screen. One
  that was there in the last second counts. It notices a resize, and starts new copies soon after.
- **Tours.** It reads the gallery file, turns a tour's steps into keys and waits, gives each wait
  `patience_seconds`, and plays the tours after the welcome screens.
- **Drawing.** The exhibit on the screen is the one that a first key gets, and it's drawn at once.
  The bar, the warning and the menu have the right words, and the menu's mark is on the right row.
  The screen is wiped, and is mended after others have written to it.
- **Cleaning up.** A copy's processes and files really go, even after a signal. A home goes whatever
  its permissions, and nothing outside it changes. Mounts in a home are tested only on a simulated
  disk. A copy can't dump core, and gets only the variables that are listed above.
- **Keeping time.** Docent looks at the time many times a second, and never waits for its log. Waits
  for the terminal aren't counted, so on a slow one everything takes longer.

It isn't proved that Docent never panics. That time doesn't run backward in a visit is checked at
run time.

## Working on Docent

```sh
stet prove --thorough
stet test --thorough --scripts
```

Start reading at src/console.stet, which is the event loop. src/host.stet decides what's on the
terminal, and src/controls.stet says what each key does. NOTES.md has the rules that must always
hold, and the finer points that this page leaves out.

The tests in src/scenarios/ run the whole program on a simulated machine, with a file for each
subject. The scripts in test/ try the built program on a real terminal. They need tmux, bash, flock
and Python, and as root they need setpriv too.
