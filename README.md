# Docent

Docent looks after an unattended terminal in a gallery. It plays scripted tours of each exhibit
program on a pseudo-terminal, and keeps another copy of each waiting at its welcome screen. A
visitor's first key swaps that copy in. When they've had time to read the screen and pressed
nothing, Docent asks whether they're still there. If nobody answers, it destroys their copy and
goes back to the tours. It runs on Linux.

    stet build
    tmp/main demo/gallery.json --work tmp/work 2>> docent.log

No key stops it, so send it SIGTERM or close its terminal. Failed and retired tours are logged on
standard error. It exits with 2 for a mistake in its options or its gallery file, and with 1 if it
can't use the terminal or the work folder. Each terminal needs a work folder of its own.

## The gallery file

```json
{
  "exhibits": [{
    "name": "The lamp room",
    "command": ["./tally.sh"],
    "welcome": "Your name:",
    "tours": [{
      "name": "signing in",
      "steps": [{"type": "Kinga"}, {"press": "enter"}, {"expect": "No. 1"}, {"pause": 3}]
    }]
  }],
  "reading": {"words_per_minute": 100, "base_seconds": 20, "warning_seconds": 15, "follow_seconds": 600},
  "patience_seconds": 10,
  "retire_after": 3
}
```

`tours` is optional. So is everything after `exhibits`, which is shown with its defaults.

| Field | Meaning |
|-|-|
| `command` | A program and its arguments, with no shell. A word that begins with `./` names a file beside the gallery file. |
| `welcome` | Text that stays on one row of the welcome screen. Each tour begins by waiting for it. |
| `type`, `press` | Types text, or presses a key such as `enter`, `down`, `f5` or `ctrl+a`. |
| `expect` | Waits until a row has this text. Choose text that wasn't on the screen before. |
| `pause` | Waits this many seconds. |
| `words_per_minute`, `base_seconds` | A screen's reading allowance is the base time plus the time to read its words. It counts from the last key or the last new text. |
| `warning_seconds` | How long the warning waits for a key. |
| `follow_seconds` | How long after a key new text still restarts the allowance. |
| `patience_seconds` | How long to wait for a `welcome` or an `expect`. |
| `retire_after` | How many crashes or lost places in a row retire a tour. |

Each copy sees an xterm that's one row shorter than the real terminal. It gets a new, empty folder
as its working folder, `HOME` and `TMPDIR`. That folder is removed with the copy, and every process
that the copy started is killed. This isn't a sandbox: an exhibit that saves what visitors type
somewhere else can still show it to the next one.

## What's proved

- A tour's keys are sent only to a copy that was started for a tour, and a visitor is never given
  such a copy. A visit always begins with a copy that has been sent no key.
- A visitor loses their copy only after the whole warning time, which began after the reading
  allowance, or by their own key once its program has ended. Any key ends the warning and restarts
  the allowance. Counting the words, noticing new text and drawing the warning are only tested.
- A retired tour is never picked, and only a tour's own failure can retire it. Telling whether a
  tour failed is only tested.

The rest is only tested, including that the swap is immediate, that an empty terminal goes back to
its tours, and that a visitor's screen, files and processes are gone afterward. The scripts in test/
try the built program on a real terminal, for which they need tmux, bash and Python.
