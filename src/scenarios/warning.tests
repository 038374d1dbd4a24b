// What answers the warning, and what can and can't bring the session back.
import exec { ScriptStep }
import server/scenarios { HostProcess }
import ./helpers/galleries { quick_pace }
import ./helpers/screens {
  f1, has_shown_ada_again, menu_hint, moment, pass, screen, type_after, warning, words_on,
}
import ./helpers/visits { at_lamp_room_warning, with_signed_guestbook }

with scenarios

fn expect_new_visit(host: HostProcess) {
  expect words_on(host) == "Your name: The lamp room {menu_hint}"
  type_after(host, 100ms, "Bo\r")
  pass(100ms)
  expect screen(host).contains("( No. 1 ) Bo") and Exec.stdin_of(1) == "Bo\r"
  expect not has_shown_ada_again(host)
}

test "the warning offers two answers, each on a line of its own" {
  at_lamp_room_warning(scene: (host, _) => {
    shown = screen(host)
    expect shown.lines().map(line => line.trim()).filter(line => line != "") == [
      "Are you still there?",
      "Press 1 to carry on with your own visit.",
      "Press 2 to start a new visit.",
      "Otherwise this exhibit starts afresh in 3 seconds.",
      "The lamp room",
    ]
  })
}

test "1 carries on with the visit, and its allowance starts again" {
  at_lamp_room_warning(scene: (host, last_screen) => {
    type_after(host, each(300ms, 1.5s), "1")
    pass(1s)
    expect screen(host) == last_screen
    host.type_text("Bo\r")
    pass(100ms)
    expect screen(host).contains("( No. 2 ) Bo") and Exec.stdin_of(0) == "Ada\rBo\r"
  })
}

test "2 ends the visit, and begins a new one at once" {
  at_lamp_room_warning(scene: (host, _) => {
    type_after(host, 1.5s, "2")
    expect_new_visit(host)
    expect Exec.signals.has(:kill) and Exec.stdin_of(0) == "Ada\r"
  })
}

test "2 is like any other key for a second from when the warning appears" {
  at_lamp_room_warning(scene: (host, last_screen) => {
    early = each(300ms, 900ms)
    type_after(host, early, "2")
    expect screen(host).contains(warning)
    answer = each("1", "2")
    type_after(host, 1.1s - early - moment, answer)
    if answer == "1" { expect screen(host) == last_screen } else { expect_new_visit(host) }
  })
}

test "the warning asks the same once the program has ended" {
  at_lamp_room_warning(has_ended: true, scene: (host, last_screen) => {
    type_after(host, 1.5s, "\r")
    expect screen(host).contains(warning)
    answer = each("1", "2")
    type_after(host, 100ms, answer)
    if answer == "2" { return expect_new_visit(host) }
    expect screen(host) == last_screen and last_screen.contains("Press Enter to start again")
  })
}

test "only 1 brings the session back, and no key at the warning is typed into the exhibit" {
  key = each("q", "\r", "\t", "\u{3}", "\u{1b}", "\u{1b}[99~", "\u{1b}1", "\u{1b}2")
  with_signed_guestbook([:read_to_end], scene: host => {
    for _ in 0..2 {
      pass(37s)
      expect screen(host).contains(warning)
      host.type_text(key)
      pass(200ms)
      expect screen(host).contains("15 seconds") and not screen(host).contains("Ada")
      host.type_text("1")
      pass(moment)
      expect screen(host).contains("Hello Ada") and Exec.stdin_of(0) == "Ada"
    }
  })
}

test "someone who arrives at the warning and presses Space sees nothing of the last visit" {
  with_signed_guestbook([:read_to_end], scene: host => {
    pass(30s)
    expect screen(host).contains(warning)
    host.type_text(" ")
    pass(1s)
    expect not screen(host).contains("Ada")
  })
}

test "other keys start the countdown again, and then it runs out" {
  at_lamp_room_warning(scene: (host, _) => {
    type_after(host, 2s, " Cecil\r")
    expect screen(host).contains("3 seconds")
    pass(2.9s)
    expect screen(host).contains("1 second.") and Exec.signals == []
    pass(200ms)
    expect screen(host).contains("Press any key to begin") and not has_shown_ada_again(host)
  })
}

test "other keys leave the session as it was" {
  at_lamp_room_warning(scene: (host, last_screen) => {
    type_after(host, 2s, " Cecil\r")
    type_after(host, 2s, "1")
    expect screen(host) == last_screen and Exec.stdin_of(0) == "Ada\r"
  })
}

test "a key that's still arriving as the warning ends starts its countdown again" {
  with_signed_guestbook([:read_to_end], scene: host => {
    pass(37.8s)
    host.type_text("\u{1b}[1")
    pass(800ms)
    host.type_text("5~")
    pass(moment)
    expect screen(host).contains("15 seconds")
    host.type_text("1")
    pass(moment)
    expect screen(host).contains("Hello Ada")
  })
}

test "the menu key doesn't answer the warning" {
  at_lamp_room_warning(scene: (host, last_screen) => {
    type_after(host, 2s, f1)
    expect screen(host).contains("3 seconds")
    type_after(host, 2s, "1")
    expect screen(host) == last_screen
  })
}

fn lift_arrives_after(delay: Duration) -> List<ScriptStep> {
  [:sleep(delay), :stdout("\r\nThe lift has arrived"), :read_to_end]
}

test "new text withdraws a warning at which no key has been pressed" {
  with_signed_guestbook(lift_arrives_after(3.5s), [quick_pace()], host => {
    pass(3.4s)
    expect screen(host).contains(warning)
    pass(200ms)
    expect screen(host).contains("Hello Ada\nThe lift has arrived")
  })
}

test "neither old text nor new withdraws a warning that a key has left up" {
  with_signed_guestbook([:sleep(45s), :stdout(" salt"), :read_to_end], scene: host => {
    pass(35s)
    host.type_text("q")
    pass(9.9s)
    expect screen(host).contains(warning) and not has_shown_ada_again(host)
    pass(300ms)
    expect screen(host).contains(warning) and not has_shown_ada_again(host)
  })
}

test "after a stranger's Space, new text neither shows the session nor puts off the reset" {
  with_signed_guestbook(lift_arrives_after(7s), [quick_pace()], host => {
    type_after(host, 4.5s, " ")
    pass(2.9s)
    expect screen(host).contains(warning)
    pass(200ms)
    expect screen(host).contains("Press any key to begin") and not has_shown_ada_again(host)
  })
}

test "after a stranger's Space, 1 still brings the session back, with the text that came since" {
  with_signed_guestbook(lift_arrives_after(7s), [quick_pace()], host => {
    type_after(host, 4.5s, " ")
    type_after(host, 2.7s, "1")
    expect screen(host).contains("Hello Ada\nThe lift has arrived") and Exec.stdin_of(0) == "Ada"
  })
}

test "after a stranger's Space, a longer page that comes round again doesn't show the session" {
  var steps = List<ScriptStep>()
  for _ in 0..3 {
    steps.extend([
      :stdout("\u{1b}[H\u{1b}[2JAda rides the cage down to the old salt lake"),
      :sleep(2s),
      :stdout("\u{1b}[H\u{1b}[2JDarkness"),
      :sleep(5s),
    ])
  }

  reading = `"reading": {"base_seconds": 1, "words_per_minute": 60, "warning_seconds": 5}`
  with_signed_guestbook(steps + [:read_to_end], [reading], host => {
    pass(4.2s)
    expect screen(host).contains(warning)
    type_after(host, 1.3s, " ")
    pass(4.9s)
    expect screen(host).contains(warning)
    pass(200ms)
    expect screen(host).contains("Press any key to begin") and not has_shown_ada_again(host)
  })
}
