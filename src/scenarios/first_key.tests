// Which copy a visitor's first key gives them, and when that key is typed into it.
import exec { Script, ScriptStep }
import server/scenarios { HostProcess, becomes_true }
import ../main { with_gallery, with_gallery_file, with_quick_gallery }
import ./helpers/galleries {
  demo_exhibits, demo_lamp_room, demo_shaft, exhibit, gallery_file, program, pump_tour, pumps,
  sign_in, tally, with_keep_first_key,
}
import ./helpers/screens {
  down, f1, menu_hint, moment, pass, screen, type_after, typed_into_copies, warning, words_on,
}
import ./helpers/visits { expect_bo_to_be }

with scenarios

// In this test only tours type #, and the first copy to start is the one that waits.
test "a key at any point of a tour swaps in the waiting copy, which gets no scripted key" {
  delay = each(0ms, 2000ms, 2040ms, 2240ms, 2300ms, 2400ms, 2560ms, 4000ms, 4640ms)
  with_gallery([exhibit("brine", [pump_tour])], [("brine", pumps())], host => {
    pass(delay)
    host.type_text("xAda")
    pass(moment)
    expect words_on(host) == "Welcome to brine brine {menu_hint}"
    pass(10s)
    expect Exec.stdin_of(0) == "Ada"
    for other in 1..Exec.calls.size { expect Exec.stdin_of(other).trim_chars("#") == "" }
  })
}

test "a first key gets the waiting copy, even while that redraws its welcome screen" {
  var steps: List<ScriptStep> = [:sleep(5s)]
  for _ in 0..50 {
    steps.extend([:stdout("Welcome"), :sleep(200ms), :stdout("\u{1b}[H\u{1b}[2J"), :sleep(100ms)])
  }

  delay = 6s + each(0..6) * 50ms
  with_gallery([exhibit("brine")], [("brine", Script { steps })], host => {
    pass(delay)
    host.type_text(" ")
    expect becomes_true(500ms, () => words_on(host) == "Welcome brine {menu_hint}")
    expect Exec.signals == []
  })
}

test "a visitor gets the exhibit that's on show, or the next if that's out of order" {
  (delay, name) = each((0s, "brine"), (10s, "brine"), (30s, "shaft"))
  programs = [("brine", program("brine")), ("shaft", program("shaft"))]
  with_gallery([exhibit("missing"), exhibit("brine"), exhibit("shaft")], programs, host => {
    pass(delay)
    host.type_text(" ")
    pass(moment)
    expect words_on(host) == "Welcome to {name} {name} {menu_hint}"
  })
}

test "all of a first key is dropped, and control keys don't stop the host" {
  with_gallery([exhibit("brine")], [("brine", program("brine"))], host => {
    for piece in ["\u{1b}[1", "5~", "\u{3}\u{1a}"] {
      host.type_text(piece)
      pass(100ms)
    }

    expect Exec.stdin_of(0) == "\u{3}\u{1a}" and host.exit_code() is none
  })
}

// The scene begins a second into the lamp room's welcome screen. Its waiting copy signs in this
// name, and its tour's copy signs in Kinga.
fn at_lamp_room_welcome(name: Str, scene: fn(HostProcess)) {
  programs = [
    ("descent", Script { steps: [:stdout("Choose a level"), :read_to_end] }),
    ("tally", tally(sign_in(name, 1) + [:read_to_end])),
  ]

  with_gallery(demo_exhibits, programs, host => {
    Exec.register("tally", tally(sign_in("Kinga", 1) + [:read_to_end]))
    host.type_text("{f1}{down}\r")
    pass(1s)
    expect words_on(host) == "Your name: The lamp room Start typing to begin"
    scene(host)
  })
}

test "a name that's typed at the lamp room's welcome screen signs in whole" {
  name = each("Ada", "Łucja", "aaron", "7B")
  at_lamp_room_welcome(name, host => {
    host.type_text("{name}\r")
    pass(100ms)
    expect screen(host).contains("( No. 1 ) {name} is on shift.")
    expect typed_into_copies() == ["{name}\r"]
  })
}

test "a name that's typed during a tour goes to a fresh copy, and not to the tour's" {
  at_lamp_room_welcome("Bo", host => {
    expect becomes_true(5s, () => screen(host).contains("( No. 1 ) Kinga"))
    expect words_on(host).ends_with("demonstration: signing in Start typing to begin")
    host.type_text("Bo\r")
    pass(100ms)
    expect screen(host).contains("( No. 1 ) Bo is on shift.") and not screen(host).contains("Kinga")
    expect typed_into_copies() == ["Bo\r", "Kinga\r"]
  })
}

test "a key that wakes the terminal only begins the visit" {
  key = each(" ", "\r", down, "\u{4}", "\u{1b}x", "\t", "\u{7f}", "\u{3000}", f1 + "\r")
  at_lamp_room_welcome("Ada", host => {
    host.type_text("{key}Ada\r")
    pass(100ms)
    expect screen(host).contains("( No. 1 ) Ada") and typed_into_copies() == ["Ada\r"]
  })
}

test "a first digit is typed once if its exhibit keeps it, whatever the other exhibit does" {
  is_on = each(false, true)
  steps: List<ScriptStep> = [
    :stdout("Choose a level"),
    :read_until("3"),
    :stdout("\rA liter of this lake"),
    :read_to_end,
  ]
  exhibits = [with_keep_first_key(demo_shaft, "{is_on}"), demo_lamp_room]
  programs = [("descent", Script { steps }), ("tally", tally([:read_to_end]))]
  with_gallery(exhibits, programs, host => {
    hint = if is_on { "Start typing to begin" } else { "Press any key to begin" }
    expect words_on(host) == "Choose a level Down the shaft {hint}"
    type_after(host, 0s, "3")
    pass(2s)
    page = if is_on { "A liter of this lake" } else { "Choose a level" }
    expect words_on(host) == "{page} Down the shaft {menu_hint}"
    expect typed_into_copies() == if is_on { ["3"] } else { [] }
  })
}

test "a copy that's still loading doesn't get the first character" {
  file = gallery_file([with_keep_first_key(exhibit("brine"))])
  slow = Script { steps: [:sleep(3s), :stdout("Welcome"), :read_to_end] }
  with_gallery_file(file, [("brine", slow)], head_start: 500ms, scene: host => {
    host.type_text("A")
    expect becomes_true(3s, () => words_on(host) == "Welcome brine {menu_hint}")
    type_after(host, 0s, "b")
    expect typed_into_copies() == ["b"]
  })
}

test "a first character is kept through a blink, but not once the waiting copy has moved on" {
  (delay, typed) = each((1.5s, "Ab"), (2.5s, "b"))
  saver = Script { steps: [:stdout("Welcome"), :sleep(2s), :stdout("\rAsleep "), :read_to_end] }
  with_gallery([with_keep_first_key(exhibit("brine"))], [("brine", saver)], host => {
    type_after(host, delay, "Ab")
    expect typed_into_copies() == [typed]
  })
}

test "another exhibit than the one on show doesn't get the first character" {
  exhibits = ["missing", "brine"].map(name => with_keep_first_key(exhibit(name)))
  with_gallery(exhibits, [("brine", program("brine"))], host => {
    expect screen(host).contains("missing")
    type_after(host, 0s, "Ab")
    expect words_on(host) == "Welcome to brine brine {menu_hint}" and typed_into_copies() == ["b"]
  })
}

test "a first character that's left behind doesn't reach the next visitor" {
  echoing = tally([:read_until("A"), :stdout("A"), :read_to_end])
  with_quick_gallery([demo_lamp_room], [("tally", echoing)], host => {
    Exec.register("tally", tally(sign_in("Bo", 1) + [:read_to_end]))
    type_after(host, 0s, "A")
    pass(100ms)
    expect screen(host).contains("Your name: A")
    pass(5.2s)
    expect words_on(host) == "Your name: The lamp room Start typing to begin"
    expect_bo_to_be(host, 1)
    expect typed_into_copies() == ["A", "Bo\r"] and Exec.signals.has(:kill)
  })
}

test "the 2 that begins a visit at the warning isn't kept" {
  with_quick_gallery([demo_lamp_room], [("tally", tally([:read_to_end]))], host => {
    type_after(host, 0s, "A")
    pass(3.5s)
    expect screen(host).contains(warning)
    type_after(host, 0s, "2Bo")
    expect typed_into_copies() == ["A", "Bo"]
  })
}
