// Visits from which the tests of several subjects start.
import exec { Script, ScriptStep }
import server/scenarios { HostProcess }
import ../../main { with_gallery_file, with_quick_gallery }
import ./galleries { demo_exhibits, exhibit, gallery_file, lamp_room, quick_pace, sign_in, tally }
import ./screens { down, f1, menu_hint, menu_rows, pass, screen, type_after, warning, words_on }

with scenarios

// Begins a visit, in which the visitor signs a guestbook whose program then takes these steps.
// That leaves five words on the screen, which by default have an allowance of 23 seconds.
pub fn with_signed_guestbook(
  steps: List<ScriptStep>,
  settings: [Str] = [],
  scene: fn(HostProcess),
) {
  signing: List<ScriptStep> = [
    :stdout("Welcome, sign here\r\n"),
    :read_until("Ada"),
    :stdout("Hello Ada"),
  ]
  file = gallery_file([exhibit("book")], settings)
  with_gallery_file(file, [("book", Script { steps: signing + steps })], host => {
    host.type_text(" Ada")
    scene(host)
  })
}

// Ada signs in, and the scene begins as the warning appears. It's also given her last screen.
pub fn at_lamp_room_warning(has_ended: Bool = false, scene: fn(HostProcess, Str)) {
  rest: List<ScriptStep> = if has_ended {
    [:read_until("\u{4}")]
  } else {
    sign_in("Bo", 2) + [:read_to_end]
  }

  file = gallery_file([lamp_room], [quick_pace(base_seconds: "1")])
  with_gallery_file(file, [("tally", tally(sign_in("Ada", 1) + rest))], host => {
    Exec.register("tally", tally(sign_in("Bo", 1) + [:read_to_end]))
    host.type_text(if has_ended { " Ada\r\u{4}" } else { " Ada\r" })
    pass(500ms)
    last_screen = screen(host)
    expect last_screen.contains("Ada is on shift")
    while not screen(host).contains(warning) { pass(10ms) }
    scene(host, last_screen)
  })
}

// Ada interrupts a tour, chooses the lamp room and signs in. The scene is given her screen. Any
// more exhibits exit as they start.
pub fn with_ada_signed_in(more_exhibits: [Text] = [], scene: fn(HostProcess, Str)) {
  descent: List<ScriptStep> = [
    :stdout("Choose a level"),
    :read_until("1"),
    :stdout("\r\nA shallow sea"),
    :read_to_end,
  ]
  programs = [
    ("descent", Script { steps: descent }),
    ("tally", tally(sign_in("Ada", 1) + sign_in("Bo", 2) + [:read_to_end])),
    ("pump", Script {}),
  ]

  with_quick_gallery(demo_exhibits + more_exhibits, programs, host => {
    Exec.register("tally", tally(sign_in("Bo", 1) + [:read_to_end]))
    pass(3s)
    expect words_on(host).ends_with("demonstration: the old sea Press any key to begin")
    type_after(host, 0s, f1)
    pass(200ms)
    expect menu_rows(screen(host))[..4]
      == ["> Back to Down the shaft", "Finish my visit", "Down the shaft", "The lamp room"]
    type_after(host, 0s, down.repeat(3) + "\r")
    expect words_on(host) == "Your name: The lamp room {menu_hint}"
    host.type_text("Ada\r")
    pass(500ms)
    last_screen = screen(host)
    expect last_screen.contains("( No. 1 ) Ada") and Exec.stdin_of(1) == "Ada\r"
    scene(host, last_screen)
  })
}

pub fn expect_bo_to_be(host: HostProcess, number: Int) {
  host.type_text("Bo\r")
  pass(100ms)
  expect screen(host).contains("( No. {number} ) Bo")
}
