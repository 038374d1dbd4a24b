# Reviews

## 2027-01-08, of 7b437eb

I ran the built program in tmux and on a bare pseudo-terminal, and found two small bugs. These
showed no fault:

- First keys in several alphabets, keys that wake the terminal, and the Linux console's function keys.
- The demo, curses and vim as exhibits, and missing, crashing and flooding ones among good ones.
  3,001 keys arrived in order during three floods and 30 resizes, and the warning kept time.
- Names with emoji, joiners and combining marks, which left nothing on the screen after a reset.
- Terminals from 0 by 0 to 1,000 by 300, and gallery files that are cut short or have odd values.
- A linked gallery file or work folder, SIGKILL and a restart during a visit, exhibits that leave a
  daemon or signal their own group, and 1,000 quick rounds of signing in and finishing.

### Bugs

1. **Once the work folder has been removed, the next visitor gets a copy with no home.**
   - Input: start the demo, and remove its work folder a second later, as a cleanup job might. Wait
     until the tour "signing in" has Kinga as No. 1. Type "Ada" and Enter.
   - Right: "( No. 1 )  Ada is on shift." NOTES.md says that the homes' folder is made again if it's
     removed, and README.md gives each copy a folder. The tour has just worked.
   - Seen: two "No such file or directory" errors on the visitor's screen, and then
     "( No. 0 )  Ada is on shift." Nothing is logged. With the lamp room alone, and 25 seconds after
     the removal, Ada and Bo were both No. 0.
2. **A welcome screen stays cut off after the terminal has been too short for it.**
   - Input: start the demo at 80 by 24. At the first welcome screen, resize to 80 by 10 for half a
     second, and back. Wait until "Down the shaft" comes round again, and press Space.
   - Right: the whole welcome screen, since SPEC.md promises a fresh copy and a clean start. Run
     directly in tmux, the same program has its whole screen after those resizes.
   - Seen: its title and the top of its picture are missing, both on show and in the visit.
     Growing alone does it too, as when a window goes full screen after it opens. A welcome screen of
     30 lines that began at 80 by 24 still lacked its first 8 after 15 seconds at 120 by 40.

### For the owner to decide

Each follows a rule in README.md or NOTES.md, but could hurt a visitor. I saw them all. The quick
pace is `base_seconds` 2, `words_per_minute` 6000 and `warning_seconds` 3.

1. **A stranger's key at the warning can lead to their seeing the last session.** At the quick pace,
   an exhibit prints a line 7 s after Ada signs in. Left alone, her session is reset at 5 s. If a
   stranger presses Space at 4.5 s, the countdown starts again, and at 7 s the new text shows them
   her screen. README.md called it proved that no such key gives new text longer. Should new text
   still withdraw a warning at which a key has been pressed?
2. **Old text can withdraw the warning too.** With `base_seconds` 1 and `words_per_minute` 60, an
   exhibit loops between ten words, with Ada's name, for 2 s and one word for 5 s. The warning comes
   at 4 s. At 7 s her page is back in view with no key, since it has more words than the last.
3. **A slide isn't new if earlier ones had all its words, and as many.** That comes soon in Japanese
   kana, where each letter counts as a word. With `base_seconds` 1, `words_per_minute` 240 and
   `warning_seconds` 3, these came at 0, 5 and 11 s. The third needs 5.5 s, but was covered after
   0.8 s and reset after 3.8 s. README.md's limits give only slides that differ in their figures.
   - むかしここはうみでした。みずがかわいてしおがのこりました。
   - うまがしおをはこびました。ひとはあなをほりました。
   - ひとはこのみずうみでしおをとりました。
4. **Ada can still be signed in as "da", with `keep_first_key` on.** A copy that's loading loses her
   first character and gets the rest. That happens while the waiting copy is at its screen saver,
   although the bar says "Start typing to begin". It also happens just after a visit that was shorter
   than the only exhibit takes to load.
5. **A late answer to the warning becomes part of a name.** With the lamp room alone, press 2 just
   after the countdown runs out, and then type "Bo" and Enter. "2Bo" is on shift.
6. **A screen saver stops an exhibit's tours too.** README.md's limit names only the menu. With one
   exhibit whose saver starts after 5 s, the terminal said "This exhibit isn't ready yet." for 32 s
   after two minutes. It then worked for 15 s, and the next wait was a minute.
7. **A tour that works is retired if the text that it expects wraps.** On 32 columns, "shallow sea"
   was on the screen across two rows, and its tour was retired after three runs.
8. **Ctrl-C ends an ordinary curses exhibit.** Python's `curses.wrapper` turns that key's meaning on
   without being asked, and the visitor gets a traceback.

Two limits that the owner has settled are as README.md says: slides that differ only in their figures
share an allowance, and an exhibit that saves outside its home shows that to the next visitor. I
didn't try slow or frozen lines, mounts, or another user's files.

## 2027-01-08, of c235537

This review looked where the one above didn't, again in tmux and on a bare pseudo-terminal. It found
two more bugs, and the first breaks the rule on privacy. These showed no fault:

- A terminal that's frozen for 8 s, or closed while frozen, the demo read at 9,600 baud, and SIGSTOP
  and SIGCONT. SIGTERM on a frozen terminal took 16 s, but left no homes.
- Line drawing, scroll regions, insert mode, tabs and the alternate screen, compared with tmux. Every
  ASCII key, some 40 other sequences, and 25 spellings of a tour's `press`.
- Welcome text in Persian, Hindi, Thai, Korean and emoji, and 40 visits of random odd characters,
  each of which left a clean screen.
- Floods of queries, combining marks and costly sequences, 50 exhibits, empty or odd commands, huge
  times, a log that's full or closed, and the signals and open files that a copy inherits.
- A home that's 5,000 folders deep, and one with 100,000 files, which held up the next visitor's keys
  for under a second.

### Bugs

1. **After a system message, what one visitor typed stays on the screen for later visitors.**
   - Input: start the demo at 80 by 24. In the lamp room, sign in Ada, Bo, Cy, Di and Ed. Then write
     to Docent's terminal from outside, as `wall` or the kernel would:
     `printf '\r\nBroadcast message from root:\r\n\r\nUPS on battery\r\n' > "$terminal"`.
     Choose "Finish my visit", or wait for the reset. Press Space as the next visitor.
   - Right: a clean "Down the shaft". SPEC.md promises a clean start, and that nothing that one
     visitor typed is shown to the next.
   - Seen: "( No. 5 )  Ed is on shift." is on the next visitor's screen, among other scraps. The
     warning doesn't hide it, and it was still there after that visit and 70 s of tours. Resizing the
     terminal cleared it. Nothing is logged. With six names, a message of one line leaves two of them.
     A message that doesn't scroll the screen leaves only itself.
   - Likewise, a terminal that's reset (`tmux send-keys -R`), as by switching it off and on, isn't
     drawn again. With the lamp room alone and no tours, it was still blank after 25 s.
2. **Text with a right-to-left mark is never recognized.**
   - Input: an exhibit prints a Hebrew greeting that has the invisible mark U+200F in it, and its
     `welcome` is that same text, as it would be if it were pasted.
   - Right: the exhibit is ready, since that text stays on one row of its welcome screen. Failing
     that, the gallery file is refused, as it is for a `welcome` that ends with a space.
   - Seen: it doesn't become ready, and the log says that it "isn't at its welcome screen". A tour
     with `{"expect": "\u05e9\u05dc\u05d5\u05dd\u200f!"}`, whose program printed just that, was retired
     after three runs, against rule 6. A `welcome` with a tab is also accepted and never found.

### For the owner to decide

I saw each of these. An owner could have wanted them, but they could hurt a visitor.

1. **Pressing Enter twice can wipe a result before it's read.** An exhibit reads a line, prints "Your
   score: 9" and ends. A second Enter, 0.15 s after the first, replaces that with the welcome screen.
   And at the lamp room's "Press Enter to start again", a second Enter signs in an empty name as
   No. 1. Should repeats be dropped there, as they are after the menu and the warning?
2. **"Press Enter to start again" can start another exhibit.** One that takes 3 s to load was ended
   within a second of its visit's start, and Enter gave the lamp room. NOTES.md gives that rule only
   for a first key.
3. **A log that isn't being read freezes the terminal.** With standard error on a full pipe, another
   exhibit's waiting copy ended during Ada's visit. At the quick pace, her name was still in view
   after 20 s, with no warning, and F1 did nothing.
4. **Bytes that aren't keys count as a visitor.** A terminal's reply, `ESC [?62;c`, begins a visit. At
   the quick pace, a byte 0xFF each second, as from a noisy line, kept Ada's session in view for all
   of the 15 s that I sent them.
5. **A crash during a visit isn't logged.** A visitor's copy exited with code 3, and the log stayed
   empty. So the operator never hears of a crash that only visitors reach.
6. **A copy's terminal is less than the xterm that README.md gives it.** The bell, the screen flash
   and blinking text are dropped. Synchronized drawing is ignored, so a picture that took 30 ms to
   draw, ten times a second, was blank in 63 of 200 looks. Line drawing is sent as UTF-8 even with
   `LANG=C` and `TERM=vt220`, and README.md doesn't say that the terminal needs UTF-8.

I didn't try mounts, another user's files, or a real serial line or Linux console.
