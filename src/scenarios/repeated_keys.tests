// Which keys are dropped when they're pressed twice or held down.
import exec { Script }
import server/scenarios
import ../main { with_gallery, with_gallery_file, with_quick_gallery }
import ./helpers/galleries { exhibit, gallery_file, lamp_room, program, quick_pace, sign_in, tally }
import ./helpers/screens {
  menu_hint, moment, pass, screen, type_after, typed_into_copies, warning, words_on,
}
import ./helpers/visits { at_lamp_room_warning, expect_bo_to_be }

with scenarios

test "1 is dropped while it's repeated, and is typed after a pause" {
  at_lamp_room_warning(scene: (host, last_screen) => {
    for delay in [1.5s, 500ms - moment, 500ms - moment] { type_after(host, delay, "1") }
    pass(1s - moment)
    expect screen(host) == last_screen and Exec.stdin_of(0) == "Ada\r"
    type_after(host, 0s, "1")
    expect Exec.stdin_of(0) == "Ada\r1"
  })
}

test "a second 2 isn't typed into the new visit, unless another key came first" {
  (keys, typed) = each((["2", "2", "B"], "B"), (["2", "B", "2"], "B2"))
  at_lamp_room_warning(scene: (host, _) => {
    pass(1.4s)
    for key in keys { type_after(host, 100ms - moment, key) }
    expect Exec.stdin_of(1) == typed
  })
}

test "a dropped key restarts the allowance" {
  at_lamp_room_warning(scene: (host, last_screen) => {
    for _ in 0..5 { type_after(host, 500ms, "1") }
    pass(1s)
    expect screen(host) == last_screen and Exec.stdin_of(0) == "Ada\r"
    pass(200ms)
    expect screen(host).contains(warning)
  })
}

test "a 2 that's held down through the next warning neither answers it nor gets past it" {
  file = gallery_file([lamp_room], [quick_pace(base_seconds: "0.1")])
  with_gallery_file(file, [("tally", tally([:read_to_end]))], host => {
    host.type_text(" ")
    pass(1s)
    for _ in 0..10 { type_after(host, 500ms, "2") }
    expect screen(host).contains("3 seconds") and Exec.calls.size == 3
  })
}

test "a first key that's pressed twice is typed the second time" {
  with_gallery([exhibit("brine")], [("brine", program("brine"))], host => {
    for _ in 0..2 { type_after(host, 100ms, "2") }
    expect Exec.stdin_of(0) == "2"
  })
}

test "a second Enter, or one that's held down, leaves a quiz's score up" {
  (repeats, interval) = each((1, 150ms), (100, 30ms))
  quiz = Script { steps: [:stdout("Welcome\r\n"), :read_until("salt\r"), :stdout("Your score: 9")] }
  with_quick_gallery([exhibit("quiz")], [("quiz", quiz)], host => {
    type_after(host, 0s, " salt\r")
    for _ in 0..repeats { type_after(host, interval - moment, "\r") }
    pass(1s)
    expect screen(host).contains("Your score: 9")
    type_after(host, 0s, "\r")
    expect words_on(host) == "Welcome quiz {menu_hint}"
  })
}

test "a running program gets both Enters, but not a repeat of the one that starts it again" {
  first_copy = tally(sign_in("Ada", 1) + sign_in("", 2) + [:read_until("\u{4}")])
  with_gallery([lamp_room], [("tally", first_copy)], host => {
    Exec.register("tally", tally(sign_in("Bo", 1) + [:read_to_end]))
    for keys in [" Ada\r", "\r", "\u{4}"] { type_after(host, 150ms - moment, keys) }
    pass(1s)
    expect screen(host).contains("( No. 2 )  is on shift.")
    for _ in 0..2 { type_after(host, 150ms - moment, "\r") }
    expect_bo_to_be(host, 1)
    expect typed_into_copies() == ["Ada\r\r\u{4}", "Bo\r"]
  })
}
