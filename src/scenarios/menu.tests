// Opening the menu, what its rows do, and its own allowance and warning.
import exec { ScriptStep }
import server/scenarios { HostProcess, main_host }
import ../main { with_gallery, with_gallery_file, with_quick_gallery }
import ./helpers/galleries { exhibit, gallery_file, program, pump_tour, pumps, quick_pace }
import ./helpers/screens {
  down, drawn_since, escape, f1, menu_heading, menu_hint, menu_rows, moment, pass, screen,
  type_after, typed_into_copies, up, warning, words_on,
}
import ./helpers/visits { expect_bo_to_be, with_ada_signed_in, with_signed_guestbook }

with scenarios

test "as a first key, the menu key begins a visit with the menu open" {
  with_gallery([exhibit("brine", [pump_tour])], [("brine", pumps())], host => {
    type_after(host, each(0s, 3s), f1)
    expect menu_rows(screen(host))[..2] == ["> Back to brine", "Finish my visit"]
    type_after(host, 0s, "\rAda")
    expect words_on(host) == "Welcome to brine brine {menu_hint}" and Exec.stdin_of(0) == "Ada"
  })
}

test "the menu hides the session and keeps its keys, and Back or Esc shows it as it was" {
  has_ended = each(false, true)
  with_signed_guestbook(if has_ended { [] } else { [:read_to_end] }, scene: host => {
    pass(1s)
    last_screen = screen(host)
    expect last_screen.contains(menu_hint) and last_screen.contains("Press Enter") == has_ended
    for closing in ["\r", escape, "\r"] {
      type_after(host, 0s, f1)
      type_after(host, 0s, "Cecil12{f1}{up}")
      expect menu_rows(screen(host)) == ["> Back to book", "Finish my visit", "book"]
      expect not screen(host).contains("Ada") and not screen(host).contains(menu_hint)
      if closing == escape { host.type_text(down) }
      for _ in 0..2 { type_after(host, 200ms, closing) }
      pass(200ms)
      expect screen(host) == last_screen and Exec.stdin_of(0) == "Ada"
    }
  })
}

test "with a modifier, the menu key is an ordinary key, and the menu's own keys do nothing" {
  (shift_f1, ctrl_down, alt_enter) = ("\u{1b}[1;2P", "\u{1b}[1;5B", "\u{1b}\r")
  with_gallery([exhibit("brine")], [("brine", program("brine"))], host => {
    type_after(host, 0s, " {shift_f1}")
    expect words_on(host) == "Welcome to brine brine {menu_hint}"
    expect typed_into_copies() == [shift_f1]
    for keys in [f1, ctrl_down] { type_after(host, 100ms, keys) }
    expect menu_rows(screen(host)) == ["> Back to brine", "Finish my visit", "brine"]
    for keys in [down, alt_enter] { type_after(host, 100ms, keys) }
    expect menu_rows(screen(host)) == ["Back to brine", "> Finish my visit", "brine"]
    expect typed_into_copies() == [shift_f1]
  })
}

test "Back starts the session's allowance again" {
  with_signed_guestbook([:read_to_end], scene: host => {
    type_after(host, 20s, f1)
    type_after(host, 20s, "\r")
    pass(22.9s)
    expect screen(host).contains("Hello Ada")
    pass(200ms)
    expect screen(host).contains(warning)
  })
}

test "a visitor who goes back from the menu carries on with their party" {
  with_ada_signed_in(scene: (host, last_screen) => {
    type_after(host, 0s, f1)
    expect not screen(host).contains("Ada")
    host.type_text("Cecil{f1}{up}{each("\r", escape)}")
    pass(200ms)
    expect screen(host) == last_screen
    expect_bo_to_be(host, 2)
    expect Exec.stdin_of(1) == "Ada\rBo\r"
  })
}

// Ada's copy is the second to start.
fn has_adas_home() -> Bool {
  var has_home = false
  main_host().edit_disk(disk => has_home = disk.folders.any((path, _) => path.ends_with("-2")))
  has_home
}

test "Finish goes back to the tours at once, and a second Enter doesn't undo it" {
  with_ada_signed_in(scene: (host, _) => {
    expect has_adas_home()
    drawn = host.terminal_output().size
    kills = Exec.signals.size
    for keys in [f1, down, "\r"] { type_after(host, 0s, keys) }
    welcome = "Choose a level Down the shaft Press any key to begin"
    expect words_on(host) == welcome
    type_after(host, 200ms, "\r")
    expect words_on(host) == welcome
    expect Exec.signals.size > kills and not has_adas_home()
    type_after(host, 1s, "\r")
    expect words_on(host) == "Choose a level Down the shaft {menu_hint}"
    expect Exec.stdin_of(1) == "Ada\r" and not drawn_since(host, drawn).contains("Ada")
  })
}

test "an exhibit that's chosen starts afresh, and a second Enter isn't typed into it" {
  choices = each([5], [2, 3])
  with_ada_signed_in(scene: (host, _) => {
    drawn = host.terminal_output().size
    for downs in choices {
      for keys in [f1, down.repeat(downs), "\r", "\r"] { type_after(host, 100ms, keys) }
    }

    expect words_on(host) == "Your name: The lamp room {menu_hint}"
    expect_bo_to_be(host, 1)
    expect typed_into_copies() == ["Ada\r", "1", "Bo\r"]
    expect not has_adas_home() and not drawn_since(host, drawn).contains("Ada")
  })
}

test "an exhibit can't be chosen for as long as it isn't ready" {
  pump = `{"name": "The pump", "command": ["pump"], "welcome": "Welcome"}`
  with_ada_signed_in([pump], (host, last_screen) => {
    type_after(host, 0s, f1)
    expect menu_rows(screen(host)).last() == "The pump (not ready)"
    type_after(host, 0s, down.repeat(4) + "\r")
    expect menu_rows(screen(host)).last() == "> The pump (not ready)"
    host.type_text(escape)
    pass(200ms)
    expect screen(host) == last_screen

    Exec.register("pump", program("the pump"))
    type_after(host, 0s, f1)
    for _ in 0..5 { type_after(host, 1s, down) }
    expect menu_rows(screen(host)).last() == "> The pump"
    type_after(host, 0s, "\r")
    expect words_on(host) == "Welcome to the pump The pump {menu_hint}"
  })
}

test "Tab can be the menu key, and the last of 40 exhibits can be chosen on a short terminal" {
  tabs_tour = `{"name": "tabs", "steps": [{"press": "tab"}, {"pause": 9}]}`
  names = List.filled_by(40, index => "level{index + 1}")
  exhibits = names.map(name => exhibit(name, [tabs_tour]))
  file = gallery_file(exhibits, [`"menu_key": "tab"`, quick_pace()])
  with_gallery_file(file, names.map(name => (name[..], program(name))), host => {
    host.resize(80, 10)
    pass(4s)

    // The resize has replaced the first 40 copies.
    expect Exec.stdin_of(80) == "\t" and screen(host, 80, 10).contains("demonstration: tabs")
    type_after(host, 0s, " {f1}")
    expect screen(host, 80, 10).contains("Tab: finish or change exhibit")
      and Exec.stdin_of(40) == f1
    type_after(host, 100ms, "\t")
    expect menu_rows(screen(host, 80, 10)).last() == "(more below)"
    type_after(host, 0s, down.repeat(41))
    expect menu_rows(screen(host, 80, 10))
      == ["(more above)", "level37", "level38", "level39", "> level40"]

    host.resize(80, 7)
    pass(2s)
    expect menu_rows(screen(host, 80, 7)) == ["(more above)", "> level40"]
    type_after(host, 0s, "\rAda")
    expect screen(host, 80, 7).contains("Welcome to level40")
    expect Exec.stdin_of(Exec.calls.size - 2) == "Ada" and Exec.stdin_of(40) == f1
  })
}

// The menu of `at_chatty_menu` has 33 words.
const chatty_menu_allowance = 2.33s

// The visitor opens the menu over an exhibit that prints a new word every 0.2 seconds. The scene
// is given how much had been drawn by then.
fn at_chatty_menu(scene: fn(HostProcess, Size)) {
  var steps: List<ScriptStep> = [:read_until("x")]
  for count in 0..100 {
    steps.extend([:stdout(" salt{"y".repeat(count)}"), :sleep(200ms)])
  }

  with_quick_gallery([exhibit("chat")], [("chat", program("chat", steps))], host => {
    host.type_text(" x")
    pass(1.1s)
    expect screen(host).contains("saltyyyy")
    opened = host.terminal_output().size
    host.type_text(f1)
    scene(host, opened)
  })
}

test "a menu that's left gets its own allowance and a warning, whatever the exhibit prints" {
  at_chatty_menu((host, opened) => {
    pass(chatty_menu_allowance - moment)
    expect screen(host).contains(menu_heading)
    pass(80ms)
    expect screen(host).contains(warning)
    type_after(host, 1.45s, f1)
    pass(2.9s)
    expect screen(host).contains(warning) and Exec.signals == []
    pass(200ms)
    expect screen(host).contains("Press any key to begin")
    expect not drawn_since(host, opened).contains("salt")
  })
}

test "1 at the menu's warning brings back the session, and 2 a new one, both without the menu" {
  answer = each("1", "2")
  at_chatty_menu((host, _) => {
    type_after(host, chatty_menu_allowance + 1.5s, answer)
    expect screen(host).contains(menu_hint) and screen(host).contains("salt") == (answer == "1")
  })
}

test "every key restarts the menu's allowance" {
  at_chatty_menu((host, _) => {
    for key in ["q", up, down, f1] { type_after(host, 2s, key) }
    pass(2.2s)
    expect screen(host).contains(menu_heading)
    pass(200ms)
    expect screen(host).contains(warning)
  })
}

test "Enter at the menu's warning chooses nothing" {
  downs = each(1, 2)
  with_ada_signed_in(scene: (host, last_screen) => {
    host.type_text(f1 + down.repeat(downs))
    type_after(host, 4s, "\r")
    expect screen(host).contains(warning)
    type_after(host, 0s, "1")
    expect screen(host) == last_screen
  })
}
