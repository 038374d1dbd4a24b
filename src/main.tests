// These tests run the real main on a simulated machine, with scripts in place of the exhibits.
import exec { Script, ScriptStep }
import tasks
import extra/tui
import server/scenarios { HostProcess, becomes_true, main_host, run_command, start_command }

with scenarios

// Less than a frame, but enough for a few calls of the fakes, which take 2 ms each.
const moment = 20ms

// An exhibit that greets, takes these steps and then waits.
fn program(name: Str, steps: List<ScriptStep> = []) -> Script {
  greeting: List<ScriptStep> = [:stdout("Welcome to {name}\r\n")]
  Script { steps: greeting + steps + [:read_to_end] }
}

fn exhibit(name: Str, tours: [Str] = []) -> Text {
  """
    \{"name": "{name}", "command": ["{name}"], "welcome": "Welcome", "tours": [{tours.join(",")}]}
    """
}

// Adds a field, such as `"tours": []`, to a JSON object.
fn with_field(object: Str, field: Str) -> Text { "\{{field}, {object[1..]}" }

fn with_keep_first_key(entry: Str, value: Str = "true") -> Text {
  with_field(entry, "\"keep_first_key\": {value}")
}

// Each setting is a field of the file, such as `"retire_after": 1`.
fn gallery_file(exhibits: [Text], settings: [Str] = []) -> Text {
  var file = "\{\"exhibits\": [{exhibits.join(",")}]}"
  for setting in settings { file = with_field(file, setting) }
  file
}

// Starts the host on a terminal, and lets it run for a second.
fn with_gallery(exhibits: [Text], programs: [(Str, Script)], scene: fn(HostProcess)) {
  with_gallery_file(gallery_file(exhibits), programs, scene)
}

fn with_gallery_file(
  file: Str,
  programs: [(Str, Script)],
  scene: fn(HostProcess),
  head_start: Duration = 1s,
) {
  scenarios.run(main, autostart: false, files: [("gallery.json", file.bytes)], () => {
    Exec.only_scripts = true
    for (name, script) in programs { Exec.register(name, script) }
    host = start_command("gallery.json --work work", has_terminal: true)
    pass(head_start)
    scene(host)
  })
}

fn pass(time: Duration) { _ = tasks.sleep(time) }

fn screen(host: HostProcess, columns: tui.Dimension = 80, rows: tui.Dimension = 24) -> Text {
  // The simulated terminal is sent the log at once, where a real one has it held back.
  var drawn = host.terminal_output()
  for line in host.stderr().lines() { drawn = drawn.replace("{line}\n", "") }

  var pane = tui.Pane.new(columns, rows, 0)
  _ = pane.push(drawn)
  pane.frame(0).text()
}

fn words_on(host: HostProcess) -> Text { screen(host).words().list().join(" ") }

const menu_hint = "F1: finish or change exhibit"

test "exhibits take turns, and a broken one is skipped" {
  programs = [("brine", program("brine")), ("shaft", program("shaft"))]
  with_gallery([exhibit("brine"), exhibit("missing"), exhibit("shaft")], programs, host => {
    for name in ["brine", "shaft", "brine"] {
      expect screen(host).contains("Welcome to {name}")
      pass(20s)
    }
  })
}

test "a terminal with no working exhibit says so, and recovers" {
  with_gallery([exhibit("brine")], [], host => {
    expect screen(host).contains("isn't ready")
    Exec.register("brine", program("brine"))
    pass(5s)
    expect screen(host).contains("Welcome to brine")
  })
}

fn has_started_last_copy_at(columns: Int, rows: Int) -> Bool {
  Exec.start_settings.last() is some(start) and start.columns == columns and start.rows == rows
}

test "after a resize, the waiting copy has the new size, less the bar's row" {
  with_gallery([exhibit("brine")], [("brine", program("brine"))], host => {
    for (columns, rows, exhibit_rows) in [(1, 1, 1), (100, 30, 29)] {
      host.resize(columns, rows)
      pass(2s)
      expect has_started_last_copy_at(columns, exhibit_rows)
    }

    expect host.exit_code() is none
  })
}

test "a second host is refused, and SIGTERM stops the first" {
  with_gallery([exhibit("brine")], [("brine", program("brine"))], host => {
    second = start_command("gallery.json --work work", has_terminal: true)
    expect second.wait_for_exit(1s) == 1
    expect second.terminal_output().contains("another host is using work")
    host.signal(:term)
    expect host.wait_for_exit(1s) == 143 and Exec.signals.has(:kill)
  })
}

fn expect_refusal(file: Str, reason: Str) {
  scenarios.run(main, autostart: false, files: [("gallery.json", file.bytes)], () => {
    result = run_command("gallery.json --work work")
    expect result.exit_code == 2 and result.stderr.contains(reason)
  })
}

test "a mistake in the gallery file is named" {
  expect_refusal(gallery_file([exhibit("brine")], [`"retire_afterr": 1`]), "retire_afterr")
}

const pump_tour = `{"name": "pumps", "steps": [{"type": "###"}, {"expect": "Pumping"}]}`
const lost_tour = `{"name": "myth", "steps": [{"expect": "Atlantis"}, {"type": "#"}]}`

fn pumps() -> Script { program("brine", [:read_until("###"), :stdout("Pumping")]) }

test "a tour plays again and again, each time on a new copy" {
  with_gallery([exhibit("brine", [pump_tour])], [("brine", pumps())], host => {
    pass(3s)
    expect screen(host).contains("Pumping") and screen(host).contains("demonstration: pumps")
    pass(30s)
    expect Exec.stdin_of(0) == "" and Exec.calls.size == 7
    for tour_copy in 1..7 { expect Exec.stdin_of(tour_copy) == "###" }
    expect not host.stderr().contains("tour pumps")
  })
}

test "a tour presses a key with its modifiers" {
  tour = `{"name": "keys", "steps": [{"press": "ctrl+a"}, {"press": "shift+tab"}]}`
  with_gallery([exhibit("brine", [tour])], [("brine", program("brine"))], _ => {
    pass(3s)
    expect Exec.stdin_of(1) == "\u{1}\u{1b}[Z"
  })
}

test "each exhibit plays its own tours, and one's failures aren't the other's" {
  exhibits = [exhibit("brine", [pump_tour]), exhibit("shaft", [lost_tour])]
  with_gallery(exhibits, [("brine", pumps()), ("shaft", program("shaft"))], host => {
    pass(1m)
    log = host.stderr()
    expect log.contains("tour myth of shaft is retired") and not log.contains("of brine")
    expect becomes_true(30s, () => screen(host).contains("Pumping"))
  })
}

test "a tour that loses its place three times is retired, and the other plays on" {
  with_gallery([exhibit("brine", [lost_tour, pump_tour])], [("brine", pumps())], host => {
    pass(2m)
    expect becomes_true(6s, () => screen(host).contains("Pumping"))
    log = host.stderr()
    expect log.count("tour myth of brine lost its place: it never saw Atlantis") == 3
    expect log.count("is retired") == 1 and log.contains("tour myth of brine is retired")
  })
}

test "a tour that crashes three times is retired, and the welcome screen stays" {
  crashing = Script { steps: [:stdout("Welcome"), :read_until("##")], code: 9 }
  with_gallery([exhibit("brine", [pump_tour])], [("brine", crashing)], host => {
    pass(1m)
    expect screen(host).contains("Welcome") and Exec.calls.size == 4
    log = host.stderr()
    expect log.count("crashed: its program exited with code 9") == 3
    expect log.contains("tour pumps of brine is retired")
  })
}

test "an exhibit that's out of order doesn't lose its tours" {
  with_gallery([exhibit("brine", [pump_tour])], [], host => {
    pass(1m)
    Exec.register("brine", pumps())
    expect becomes_true(20s, () => screen(host).contains("Pumping"))
  })
}

test "a slow exhibit and its tour get the patience that the operator set" {
  file = gallery_file([exhibit("brine", [pump_tour])], [`"patience_seconds": 20`])
  slow = Script {
    steps: [
      :sleep(19s),
      :stdout("Welcome"),
      :read_until("###"),
      :sleep(19s),
      :stdout("Pumping"),
      :read_to_end,
    ],
  }

  with_gallery_file(file, [("brine", slow)], host => {
    pass(55s)
    expect becomes_true(10s, () => screen(host).contains("Pumping"))
    expect not host.stderr().contains("of brine")
  })
}

test "a resize reaches a visitor's copy at once" {
  with_gallery([exhibit("brine", [pump_tour])], [("brine", pumps())], host => {
    host.type_text(" ")
    pass(2.5s)
    host.resize(100, 30)
    pass(100ms)
    expect Exec.calls.size == 2 and Exec.resize(rows: 29, columns: 100).calls.size == 1
  })
}

test "a tour that a resize interrupts is played again at the new size" {
  with_gallery([exhibit("brine", [pump_tour])], [("brine", pumps())], host => {
    pass(2.5s)
    host.resize(100, 30)
    pass(4s)
    expect screen(host).contains("Pumping") and has_started_last_copy_at(100, 29)
    expect Exec.calls.size == 4 and Exec.stdin_of(3) == "###"
  })
}

test "a tour isn't retired because its copies can't be started for a while" {
  with_gallery([exhibit("brine", [pump_tour])], [("brine", pumps())], host => {
    main_host().edit_disk(disk => disk.denied = ["work/docent-homes"])
    pass(1m)
    expect host.stderr().count("tour pumps of brine was skipped: its program couldn't start") == 3
    main_host().edit_disk(disk => disk.denied = [])
    expect not host.stderr().contains("is retired")
    expect becomes_true(25s, () => screen(host).contains("Pumping"))
  })
}

test "a tour isn't retired because its program fails before the welcome screen for a while" {
  broken = each(Script { code: 1 }, Script { steps: [:stdout("Connecting"), :read_to_end] })
  with_gallery([exhibit("brine", [pump_tour])], [("brine", pumps())], host => {
    Exec.register("brine", broken)
    pass(80s)
    Exec.register("brine", pumps())
    expect not host.stderr().contains("is retired")
    expect host.stderr().count("tour pumps of brine was skipped") >= 3
    expect becomes_true(35s, () => screen(host).contains("Pumping"))
  })
}

// In these tests only tours type #, and the first copy to start is the one that waits.
test "a key at any point of a tour swaps in the waiting copy, which gets no scripted key" {
  delay = each(0ms, 2000ms, 2040ms, 2240ms, 2300ms, 2400ms, 2560ms, 4000ms, 4640ms)
  with_gallery([exhibit("brine", [pump_tour])], [("brine", pumps())], host => {
    pass(delay)
    host.type_text("xAda")
    pass(moment)
    expect words_on(host) == "Welcome to brine brine {menu_hint}"
    pass(10s)
    expect Exec.stdin_of(0) == "Ada"
    for other in 1..Exec.calls.size { expect Exec.stdin_of(other).trim_chars("#") == "" }
  })
}

test "a first key gets the waiting copy, even while that redraws its welcome screen" {
  var steps: List<ScriptStep> = [:sleep(5s)]
  for _ in 0..50 {
    steps.extend([:stdout("Welcome"), :sleep(200ms), :stdout("\u{1b}[H\u{1b}[2J"), :sleep(100ms)])
  }

  delay = 6s + each(0..6) * 50ms
  with_gallery([exhibit("brine")], [("brine", Script { steps })], host => {
    pass(delay)
    host.type_text(" ")
    expect becomes_true(500ms, () => words_on(host) == "Welcome brine {menu_hint}")
    expect Exec.signals == []
  })
}

test "a tour that visitors keep interrupting isn't retired" {
  with_gallery([exhibit("brine", [pump_tour])], [("brine", pumps())], host => {
    for _ in 0..4 {
      expect becomes_true(10s, () => screen(host).contains("demonstration: pumps"))
      host.type_text(" ")
      pass(37s)
    }

    expect not host.stderr().contains("tour pumps")
  })
}

test "a visitor gets the exhibit that's on show, or the next if that's out of order" {
  (delay, name) = each((0s, "brine"), (10s, "brine"), (30s, "shaft"))
  programs = [("brine", program("brine")), ("shaft", program("shaft"))]
  with_gallery([exhibit("missing"), exhibit("brine"), exhibit("shaft")], programs, host => {
    pass(delay)
    host.type_text(" ")
    pass(moment)
    expect words_on(host) == "Welcome to {name} {name} {menu_hint}"
  })
}

test "a visit that begins while no exhibit works is still reset" {
  with_gallery([exhibit("brine")], [], host => {
    host.type_text(" ")
    pass(1s)
    expect screen(host).contains("Press Enter to start again")
    Exec.register("brine", program("brine"))
    pass(35s)
    expect screen(host).contains("Press any key to begin")
  })
}

test "all of a first key is dropped, and control keys don't stop the host" {
  with_gallery([exhibit("brine")], [("brine", program("brine"))], host => {
    for piece in ["\u{1b}[1", "5~", "\u{3}\u{1a}"] {
      host.type_text(piece)
      pass(100ms)
    }

    expect Exec.stdin_of(0) == "\u{3}\u{1a}" and host.exit_code() is none
  })
}

const warning = "Are you still there?"

// Begins a visit, in which the visitor signs a guestbook whose program then takes these steps.
// That leaves five words on the screen, which by default have an allowance of 23 seconds.
fn with_signed_guestbook(steps: List<ScriptStep>, settings: [Str] = [], scene: fn(HostProcess)) {
  signing: List<ScriptStep> = [
    :stdout("Welcome, sign here\r\n"),
    :read_until("Ada"),
    :stdout("Hello Ada"),
  ]
  file = gallery_file([exhibit("book")], settings)
  with_gallery_file(file, [("book", Script { steps: signing + steps })], host => {
    host.type_text(" Ada")
    scene(host)
  })
}

test "an abandoned session is warned and then reset, and the next visitor sees none of it" {
  with_signed_guestbook([:read_to_end], scene: host => {
    pass(22.9s)
    expect screen(host).contains("Hello Ada")
    shown_to_first = host.terminal_output().size
    pass(300ms)
    expect screen(host).contains("15 seconds") and not screen(host).contains("Ada")
    pass(14.7s)
    expect screen(host).contains("1 second.") and Exec.signals == []
    pass(500ms)
    expect screen(host).contains("Press any key to begin") and Exec.signals.has(:kill)
    host.type_text(" Bo")
    pass(1s)
    expect Exec.stdin_of(1) == "Bo" and not drawn_since(host, shown_to_first).contains("Ada")
  })
}

test "someone who arrives at the warning and presses Space sees nothing of the last visit" {
  with_signed_guestbook([:read_to_end], scene: host => {
    pass(30s)
    expect screen(host).contains(warning)
    host.type_text(" ")
    pass(1s)
    expect not screen(host).contains("Ada")
  })
}

test "only 1 brings the session back, and no key at the warning is typed into the exhibit" {
  key = each("q", "\r", "\t", "\u{3}", "\u{1b}", "\u{1b}[99~", "\u{1b}1", "\u{1b}2")
  with_signed_guestbook([:read_to_end], scene: host => {
    for _ in 0..2 {
      pass(37s)
      expect screen(host).contains(warning)
      host.type_text(key)
      pass(200ms)
      expect screen(host).contains("15 seconds") and not screen(host).contains("Ada")
      host.type_text("1")
      pass(moment)
      expect screen(host).contains("Hello Ada") and Exec.stdin_of(0) == "Ada"
    }
  })
}

test "a key that's still arriving as the warning ends starts its countdown again" {
  with_signed_guestbook([:read_to_end], scene: host => {
    pass(37.8s)
    host.type_text("\u{1b}[1")
    pass(800ms)
    host.type_text("5~")
    pass(moment)
    expect screen(host).contains("15 seconds")
    host.type_text("1")
    pass(moment)
    expect screen(host).contains("Hello Ada")
  })
}

// Begins a visit with an allowance of 21.8 seconds. Another exhibit's waiting copy dies
// `stall_after` the host's start, and removing its home holds the host up until `free_disk`.
fn with_stalling_disk(stall_after: Duration, scene: fn(HostProcess)) {
  dying = Script { steps: [:stdout("Welcome"), :sleep(stall_after)] }
  programs = [("brine", program("brine")), ("shaft", dying)]
  with_gallery([exhibit("brine"), exhibit("shaft")], programs, host => {
    host.type_text(" ")
    pass(1s)
    main_host().edit_disk(disk => { _ = disk.stall("work/docent-homes") })
    scene(host)
  })
}

// The fake takes up to a second to resume a call, so this waits for the host to carry on.
fn free_disk(host: HostProcess) {
  main_host().edit_disk(disk => { _ = disk.stall(none) })
  expect becomes_true(2s, () => host.stderr().contains("the waiting copy of shaft"))
}

test "a disk that stalls just as a warning is due doesn't use it up" {
  with_stalling_disk(22.7s + each(0..10) * 20ms, host => {
    pass(1m)
    free_disk(host)
    pass(14s)
    expect screen(host).contains(warning)
    pass(2s)
    expect screen(host).contains("Press any key to begin")
  })
}

test "a key at the warning counts while the disk is stalled" {
  with_stalling_disk(25s, host => {
    pass(30s)
    expect screen(host).contains("13 seconds")
    key = each("1", " ", "\u{1b}")
    host.type_text(key)
    pass(30s)
    free_disk(host)
    pass(200ms)
    if key != "1" {
      expect screen(host).contains("15 seconds")
      host.type_text("1")
    }

    pass(1s)
    expect words_on(host) == "Welcome to brine brine {menu_hint}"
  })
}

test "a long page that comes by itself gets its own allowance" {
  with_signed_guestbook([:sleep(30s), :stdout(" salt".repeat(10)), :read_to_end], scene: host => {
    pass(29s)
    expect screen(host).contains(warning)
    pass(29.9s)
    expect screen(host).contains("salt")
    pass(300ms)
    expect screen(host).contains(warning)
  })
}

test "neither old text nor new withdraws a warning that a key has left up" {
  with_signed_guestbook([:sleep(45s), :stdout(" salt"), :read_to_end], scene: host => {
    pass(35s)
    host.type_text("q")
    pass(9.9s)
    expect screen(host).contains(warning) and not has_shown_ada_again(host)
    pass(300ms)
    expect screen(host).contains(warning) and not has_shown_ada_again(host)
  })
}

test "a resize at the warning doesn't bring the session back" {
  (columns, rows) = each((12, 24), (1, 1))
  with_signed_guestbook([:read_to_end], scene: host => {
    pass(24s)
    for (new_columns, new_rows) in [(columns, rows), (80, 24)] {
      host.resize(new_columns, new_rows)
      pass(100ms)
    }

    expect screen(host).contains(warning) and not has_shown_ada_again(host)
    host.type_text("\r")
    pass(100ms)
    expect Exec.stdin_of(0) == "Ada"
  })
}

test "a resize at the warning reaches the session as it comes back, by 1 or by new text" {
  with_signed_guestbook([:sleep(30s), :stdout(" salt"), :read_to_end], scene: host => {
    pass(24s)
    host.resize(100, 30)
    pass(1s)
    expect Exec.resize never called
    if each(true, false) { type_after(host, 0s, "1") } else { pass(5.2s) }
    expect screen(host).contains("Hello Ada")
    expect Exec.resize(rows: 29, columns: 100).calls.size == 1
  })
}

test "slides that a visitor plays again get their allowances again" {
  slides: List<ScriptStep> = [
    :stdout("\u{1b}[5Hhalite"),
    :sleep(10s),
    :stdout("\u{1b}[5Hgypsum"),
    :sleep(1s),
    :stdout("\u{1b}[5H\u{1b}[K"),
    :read_until("r"),
  ]
  with_signed_guestbook(slides + slides, scene: host => {
    pass(12s)
    host.type_text("r")
    pass(33.5s)
    expect screen(host).contains("Hello Ada")
    pass(300ms)
    expect screen(host).contains(warning)
  })
}

test "the slide from which a visitor plays them again gets its allowance too" {
  slides: List<ScriptStep> = [
    :sleep(100ms),
    :stdout("\u{1b}[5Hhalite"),
    :sleep(20s),
    :stdout("\u{1b}[5Hgypsum"),
    :read_until("r"),
  ]
  with_signed_guestbook(slides + slides, scene: host => {
    pass(22s)
    host.type_text("r")
    pass(43.5s)
    expect screen(host).contains("gypsum")
    pass(400ms)
    expect screen(host).contains(warning)
  })
}

test "a ticking clock doesn't keep a session" {
  var ticks = List<ScriptStep>()
  for second in 0..100 { ticks.extend([:stdout("\u{1b}[5H{second}"), :sleep(1s)]) }
  with_signed_guestbook(ticks, scene: host => {
    pass(40s)
    expect screen(host).contains("Press any key to begin")
  })
}

test "the last screen of a program that has ended gets its allowance and its warning" {
  with_signed_guestbook([], scene: host => {
    pass(22s)
    expect screen(host).contains("Hello Ada") and screen(host).contains("Press Enter")
    pass(15s)
    expect screen(host).contains(warning)
    pass(2s)
    expect screen(host).contains("Press any key to begin")
  })
}

test "Enter restarts a program that has ended, without what was typed meanwhile" {
  with_signed_guestbook([], scene: host => {
    pass(1s)
    host.type_text(" Lovelace\rBo")
    pass(1s)
    expect Exec.stdin_of(1) == "Bo" and not screen(host).contains("Ada")
  })
}

const lamp_room = `{"name": "The lamp room", "command": ["tally"], "welcome": "Your name:"}`

fn sign_in(name: Str, number: Int) -> List<ScriptStep> {
  [:read_until("{name}\r"), :stdout("( No. {number} ) {name} is on shift.\r\nYour name: ")]
}

fn tally(steps: List<ScriptStep>) -> Script {
  prompt: List<ScriptStep> = [:stdout("Your name: ")]
  Script { steps: prompt + steps }
}

// Ada signs in, and the scene begins as the warning appears. It's also given her last screen.
fn at_lamp_room_warning(has_ended: Bool = false, scene: fn(HostProcess, Str)) {
  rest: List<ScriptStep> = if has_ended {
    [:read_until("\u{4}")]
  } else {
    sign_in("Bo", 2) + [:read_to_end]
  }

  file = gallery_file([lamp_room], [quick_pace(base_seconds: "1")])
  with_gallery_file(file, [("tally", tally(sign_in("Ada", 1) + rest))], host => {
    Exec.register("tally", tally(sign_in("Bo", 1) + [:read_to_end]))
    host.type_text(if has_ended { " Ada\r\u{4}" } else { " Ada\r" })
    pass(500ms)
    last_screen = screen(host)
    expect last_screen.contains("Ada is on shift")
    while not screen(host).contains(warning) { pass(10ms) }
    scene(host, last_screen)
  })
}

// Types the keys after this delay, and lets the host draw.
fn type_after(host: HostProcess, delay: Duration, keys: Str) {
  pass(delay)
  host.type_text(keys)
  pass(moment)
}

// Whether Ada has been drawn since the warning first was.
fn has_shown_ada_again(host: HostProcess) -> Bool {
  (_, some(later)) = host.terminal_output().cut_text(warning) else panic("a warning was drawn")
  later.contains("Ada")
}

fn expect_new_visit(host: HostProcess) {
  expect words_on(host) == "Your name: The lamp room {menu_hint}"
  type_after(host, 100ms, "Bo\r")
  pass(100ms)
  expect screen(host).contains("( No. 1 ) Bo") and Exec.stdin_of(1) == "Bo\r"
  expect not has_shown_ada_again(host)
}

test "the warning offers two answers, each on a line of its own" {
  at_lamp_room_warning(scene: (host, _) => {
    shown = screen(host)
    expect shown.lines().map(line => line.trim()).filter(line => line != "") == [
      "Are you still there?",
      "Press 1 to carry on with your own visit.",
      "Press 2 to start a new visit.",
      "Otherwise this exhibit starts afresh in 3 seconds.",
      "The lamp room",
    ]
  })
}

test "1 carries on with the visit, and its allowance starts again" {
  at_lamp_room_warning(scene: (host, last_screen) => {
    type_after(host, each(300ms, 1.5s), "1")
    pass(1s)
    expect screen(host) == last_screen
    host.type_text("Bo\r")
    pass(100ms)
    expect screen(host).contains("( No. 2 ) Bo") and Exec.stdin_of(0) == "Ada\rBo\r"
  })
}

test "2 ends the visit, and begins a new one at once" {
  at_lamp_room_warning(scene: (host, _) => {
    type_after(host, 1.5s, "2")
    expect_new_visit(host)
    expect Exec.signals.has(:kill) and Exec.stdin_of(0) == "Ada\r"
  })
}

test "other keys start the countdown again, and then it runs out" {
  at_lamp_room_warning(scene: (host, _) => {
    type_after(host, 2s, " Cecil\r")
    expect screen(host).contains("3 seconds")
    pass(2.9s)
    expect screen(host).contains("1 second.") and Exec.signals == []
    pass(200ms)
    expect screen(host).contains("Press any key to begin") and not has_shown_ada_again(host)
  })
}

test "other keys leave the session as it was" {
  at_lamp_room_warning(scene: (host, last_screen) => {
    type_after(host, 2s, " Cecil\r")
    type_after(host, 2s, "1")
    expect screen(host) == last_screen and Exec.stdin_of(0) == "Ada\r"
  })
}

test "2 is like any other key for a second from when the warning appears" {
  at_lamp_room_warning(scene: (host, last_screen) => {
    early = each(300ms, 900ms)
    type_after(host, early, "2")
    expect screen(host).contains(warning)
    answer = each("1", "2")
    type_after(host, 1.1s - early - moment, answer)
    if answer == "1" { expect screen(host) == last_screen } else { expect_new_visit(host) }
  })
}

test "the warning asks the same once the program has ended" {
  at_lamp_room_warning(has_ended: true, scene: (host, last_screen) => {
    type_after(host, 1.5s, "\r")
    expect screen(host).contains(warning)
    answer = each("1", "2")
    type_after(host, 100ms, answer)
    if answer == "2" { return expect_new_visit(host) }
    expect screen(host) == last_screen and last_screen.contains("Press Enter to start again")
  })
}

test "1 is dropped while it's repeated, and is typed after a pause" {
  at_lamp_room_warning(scene: (host, last_screen) => {
    for delay in [1.5s, 500ms - moment, 500ms - moment] { type_after(host, delay, "1") }
    pass(1s - moment)
    expect screen(host) == last_screen and Exec.stdin_of(0) == "Ada\r"
    type_after(host, 0s, "1")
    expect Exec.stdin_of(0) == "Ada\r1"
  })
}

test "a second 2 isn't typed into the new visit, unless another key came first" {
  (keys, typed) = each((["2", "2", "B"], "B"), (["2", "B", "2"], "B2"))
  at_lamp_room_warning(scene: (host, _) => {
    pass(1.4s)
    for key in keys { type_after(host, 100ms - moment, key) }
    expect Exec.stdin_of(1) == typed
  })
}

test "a dropped key restarts the allowance" {
  at_lamp_room_warning(scene: (host, last_screen) => {
    for _ in 0..5 { type_after(host, 500ms, "1") }
    pass(1s)
    expect screen(host) == last_screen and Exec.stdin_of(0) == "Ada\r"
    pass(200ms)
    expect screen(host).contains(warning)
  })
}

test "a 2 that's held down through the next warning neither answers it nor gets past it" {
  file = gallery_file([lamp_room], [quick_pace(base_seconds: "0.1")])
  with_gallery_file(file, [("tally", tally([:read_to_end]))], host => {
    host.type_text(" ")
    pass(1s)
    for _ in 0..10 { type_after(host, 500ms, "2") }
    expect screen(host).contains("3 seconds") and Exec.calls.size == 3
  })
}

test "a first key that's pressed twice is typed the second time" {
  with_gallery([exhibit("brine")], [("brine", program("brine"))], host => {
    for _ in 0..2 { type_after(host, 100ms, "2") }
    expect Exec.stdin_of(0) == "2"
  })
}

const f1 = "\u{1b}OP"
const up = "\u{1b}[A"
const down = "\u{1b}[B"
const escape = "\u{1b}"
const menu_heading = "Where next?"

// A setting that gives each word 10 ms, and the warning 3 seconds.
fn quick_pace(base_seconds: Str = "2") -> Text {
  """
    "reading": \{"base_seconds": {base_seconds}, "words_per_minute": 6000, "warning_seconds": 3}
    """
}

fn with_quick_gallery(exhibits: [Text], programs: [(Str, Script)], scene: fn(HostProcess)) {
  with_gallery_file(gallery_file(exhibits, [quick_pace()]), programs, scene)
}

// The menu's rows, as they're shown between its heading and its help.
fn menu_rows(shown: Str) -> List<Text> {
  (_, some(below_heading)) = shown.cut_text(menu_heading) else return []
  lines = below_heading.cut_text("Press Up and Down").0.lines()
  lines.map(line => copy line.trim()).filter(line => line != "")
}

fn drawn_since(host: HostProcess, mark: Size) -> Text { copy host.terminal_output()[mark..] }

test "as a first key, the menu key begins a visit with the menu open" {
  with_gallery([exhibit("brine", [pump_tour])], [("brine", pumps())], host => {
    type_after(host, each(0s, 3s), f1)
    expect menu_rows(screen(host))[..2] == ["> Back to brine", "Finish my visit"]
    type_after(host, 0s, "\rAda")
    expect words_on(host) == "Welcome to brine brine {menu_hint}" and Exec.stdin_of(0) == "Ada"
  })
}

test "the menu hides the session and keeps its keys, and Back or Esc shows it as it was" {
  has_ended = each(false, true)
  with_signed_guestbook(if has_ended { [] } else { [:read_to_end] }, scene: host => {
    pass(1s)
    last_screen = screen(host)
    expect last_screen.contains(menu_hint) and last_screen.contains("Press Enter") == has_ended
    for closing in ["\r", escape, "\r"] {
      type_after(host, 0s, f1)
      type_after(host, 0s, "Cecil12{f1}{up}")
      expect menu_rows(screen(host)) == ["> Back to book", "Finish my visit", "book"]
      expect not screen(host).contains("Ada") and not screen(host).contains(menu_hint)
      if closing == escape { host.type_text(down) }
      for _ in 0..2 { type_after(host, 200ms, closing) }
      pass(200ms)
      expect screen(host) == last_screen and Exec.stdin_of(0) == "Ada"
    }
  })
}

test "Back starts the session's allowance again" {
  with_signed_guestbook([:read_to_end], scene: host => {
    type_after(host, 20s, f1)
    type_after(host, 20s, "\r")
    pass(22.9s)
    expect screen(host).contains("Hello Ada")
    pass(200ms)
    expect screen(host).contains(warning)
  })
}

test "the menu key doesn't answer the warning" {
  at_lamp_room_warning(scene: (host, last_screen) => {
    type_after(host, 2s, f1)
    expect screen(host).contains("3 seconds")
    type_after(host, 2s, "1")
    expect screen(host) == last_screen
  })
}

test "a resize in the menu reaches the session only as it comes back" {
  with_signed_guestbook([:read_to_end], scene: host => {
    type_after(host, 1s, f1)
    host.resize(100, 30)
    pass(1s)
    expect Exec.resize never called
    type_after(host, 0s, "\r")
    expect Exec.resize(rows: 29, columns: 100).calls.size == 1
  })
}

// The menu of `at_chatty_menu` has 33 words.
const chatty_menu_allowance = 2.33s

// The visitor opens the menu over an exhibit that prints a new word every 0.2 seconds. The scene
// is given how much had been drawn by then.
fn at_chatty_menu(scene: fn(HostProcess, Size)) {
  var steps: List<ScriptStep> = [:read_until("x")]
  for count in 0..100 {
    steps.extend([:stdout(" salt{"y".repeat(count)}"), :sleep(200ms)])
  }

  with_quick_gallery([exhibit("chat")], [("chat", program("chat", steps))], host => {
    host.type_text(" x")
    pass(1.1s)
    expect screen(host).contains("saltyyyy")
    opened = host.terminal_output().size
    host.type_text(f1)
    scene(host, opened)
  })
}

test "a menu that's left gets its own allowance and a warning, whatever the exhibit prints" {
  at_chatty_menu((host, opened) => {
    pass(chatty_menu_allowance - moment)
    expect screen(host).contains(menu_heading)
    pass(80ms)
    expect screen(host).contains(warning)
    type_after(host, 1.45s, f1)
    pass(2.9s)
    expect screen(host).contains(warning) and Exec.signals == []
    pass(200ms)
    expect screen(host).contains("Press any key to begin")
    expect not drawn_since(host, opened).contains("salt")
  })
}

test "1 at the menu's warning brings back the session, and 2 a new one, both without the menu" {
  answer = each("1", "2")
  at_chatty_menu((host, _) => {
    type_after(host, chatty_menu_allowance + 1.5s, answer)
    expect screen(host).contains(menu_hint) and screen(host).contains("salt") == (answer == "1")
  })
}

test "every key restarts the menu's allowance" {
  at_chatty_menu((host, _) => {
    for key in ["q", up, down, f1] { type_after(host, 2s, key) }
    pass(2.2s)
    expect screen(host).contains(menu_heading)
    pass(200ms)
    expect screen(host).contains(warning)
  })
}

test "a resize that would show more of the menu doesn't withdraw its warning" {
  exhibits = List.filled_by(12, _ => exhibit("brine"))
  with_quick_gallery(exhibits, [("brine", program("brine"))], host => {
    host.resize(80, 3)
    type_after(host, 2s, f1)
    pass(3s)
    host.resize(80, 24)

    // The next frame waits until the fake disk has removed the 12 waiting copies' homes.
    pass(300ms)
    expect screen(host).contains("2 seconds")
    pass(1.9s)
    expect screen(host).contains("Press any key to begin")
  })
}

test "a menu key that isn't one of the choices is refused" {
  setting = each(`"menu_key": "m"`, `"menu_key": "enter"`)
  expect_refusal(gallery_file([exhibit("brine")], [setting]), "f11, f12, home or tab")
}

test "a keep_first_key that isn't true or false is refused" {
  value = each(`"yes"`, "1", "0", `"true"`, "null", "[]")
  expect_refusal(gallery_file([with_keep_first_key(exhibit("brine"), value)]), "keep_first_key")
}

const demo_shaft: Text =
  `{"name": "Down the shaft", "command": ["descent"], "welcome": "Choose a level", "tours": [`
    + `{"name": "the old sea", `
    + `"steps": [{"press": "1"}, {"expect": "shallow sea"}, {"pause": 12}]}]}`

// As in the demo, the lamp room keeps the first key, and has a tour.
const demo_lamp_room = with_field(
  with_keep_first_key(lamp_room),
  `"tours": [{"name": "signing in", `
    + `"steps": [{"type": "Kinga"}, {"press": "enter"}, {"expect": "No. 1"}, {"pause": 2}]}]`,
)

const demo_exhibits: List<Text> = [demo_shaft, demo_lamp_room]

// Ada interrupts a tour, chooses the lamp room and signs in. The scene is given her screen. Any
// more exhibits exit as they start.
fn with_ada_signed_in(more_exhibits: [Text] = [], scene: fn(HostProcess, Str)) {
  descent: List<ScriptStep> = [
    :stdout("Choose a level"),
    :read_until("1"),
    :stdout("\r\nA shallow sea"),
    :read_to_end,
  ]
  programs = [
    ("descent", Script { steps: descent }),
    ("tally", tally(sign_in("Ada", 1) + sign_in("Bo", 2) + [:read_to_end])),
    ("pump", Script {}),
  ]

  with_quick_gallery(demo_exhibits + more_exhibits, programs, host => {
    Exec.register("tally", tally(sign_in("Bo", 1) + [:read_to_end]))
    pass(3s)
    expect words_on(host).ends_with("demonstration: the old sea Press any key to begin")
    type_after(host, 0s, f1)
    pass(200ms)
    expect menu_rows(screen(host))[..4]
      == ["> Back to Down the shaft", "Finish my visit", "Down the shaft", "The lamp room"]
    type_after(host, 0s, down.repeat(3) + "\r")
    expect words_on(host) == "Your name: The lamp room {menu_hint}"
    host.type_text("Ada\r")
    pass(500ms)
    last_screen = screen(host)
    expect last_screen.contains("( No. 1 ) Ada") and Exec.stdin_of(1) == "Ada\r"
    scene(host, last_screen)
  })
}

fn expect_bo_to_be(host: HostProcess, number: Int) {
  host.type_text("Bo\r")
  pass(100ms)
  expect screen(host).contains("( No. {number} ) Bo")
}

test "a visitor who goes back from the menu carries on with their party" {
  with_ada_signed_in(scene: (host, last_screen) => {
    type_after(host, 0s, f1)
    expect not screen(host).contains("Ada")
    host.type_text("Cecil{f1}{up}{each("\r", escape)}")
    pass(200ms)
    expect screen(host) == last_screen
    expect_bo_to_be(host, 2)
    expect Exec.stdin_of(1) == "Ada\rBo\r"
  })
}

// Ada's copy is the second to start.
fn has_adas_home() -> Bool {
  var has_home = false
  main_host().edit_disk(disk => has_home = disk.folders.any((path, _) => path.ends_with("-2")))
  has_home
}

test "Finish goes back to the tours at once, and a second Enter doesn't undo it" {
  with_ada_signed_in(scene: (host, _) => {
    expect has_adas_home()
    drawn = host.terminal_output().size
    kills = Exec.signals.size
    for keys in [f1, down, "\r"] { type_after(host, 0s, keys) }
    welcome = "Choose a level Down the shaft Press any key to begin"
    expect words_on(host) == welcome
    type_after(host, 200ms, "\r")
    expect words_on(host) == welcome
    expect Exec.signals.size > kills and not has_adas_home()
    type_after(host, 1s, "\r")
    expect words_on(host) == "Choose a level Down the shaft {menu_hint}"
    expect Exec.stdin_of(1) == "Ada\r" and not drawn_since(host, drawn).contains("Ada")
  })
}

// What each copy has been sent, in the order that they started, without those that got nothing.
fn typed_into_copies() -> List<Text> {
  List.filled_by(Exec.calls.size, index => Exec.stdin_of(index)).filter(keys => keys != "")
}

test "an exhibit that's chosen starts afresh, and a second Enter isn't typed into it" {
  choices = each([5], [2, 3])
  with_ada_signed_in(scene: (host, _) => {
    drawn = host.terminal_output().size
    for downs in choices {
      for keys in [f1, down.repeat(downs), "\r", "\r"] { type_after(host, 100ms, keys) }
    }

    expect words_on(host) == "Your name: The lamp room {menu_hint}"
    expect_bo_to_be(host, 1)
    expect typed_into_copies() == ["Ada\r", "1", "Bo\r"]
    expect not has_adas_home() and not drawn_since(host, drawn).contains("Ada")
  })
}

test "an exhibit can't be chosen for as long as it isn't ready" {
  pump = `{"name": "The pump", "command": ["pump"], "welcome": "Welcome"}`
  with_ada_signed_in([pump], (host, last_screen) => {
    type_after(host, 0s, f1)
    expect menu_rows(screen(host)).last() == "The pump (not ready)"
    type_after(host, 0s, down.repeat(4) + "\r")
    expect menu_rows(screen(host)).last() == "> The pump (not ready)"
    host.type_text(escape)
    pass(200ms)
    expect screen(host) == last_screen

    Exec.register("pump", program("the pump"))
    type_after(host, 0s, f1)
    for _ in 0..5 { type_after(host, 1s, down) }
    expect menu_rows(screen(host)).last() == "> The pump"
    type_after(host, 0s, "\r")
    expect words_on(host) == "Welcome to the pump The pump {menu_hint}"
  })
}

test "Enter at the menu's warning chooses nothing" {
  downs = each(1, 2)
  with_ada_signed_in(scene: (host, last_screen) => {
    host.type_text(f1 + down.repeat(downs))
    type_after(host, 4s, "\r")
    expect screen(host).contains(warning)
    type_after(host, 0s, "1")
    expect screen(host) == last_screen
  })
}

test "Tab can be the menu key, and the last of 40 exhibits can be chosen on a short terminal" {
  tabs_tour = `{"name": "tabs", "steps": [{"press": "tab"}, {"pause": 9}]}`
  names = List.filled_by(40, index => "level{index + 1}")
  exhibits = names.map(name => exhibit(name, [tabs_tour]))
  file = gallery_file(exhibits, [`"menu_key": "tab"`, quick_pace()])
  with_gallery_file(file, names.map(name => (name[..], program(name))), host => {
    host.resize(80, 10)
    pass(4s)

    // The resize has replaced the first 40 copies.
    expect Exec.stdin_of(80) == "\t" and screen(host, 80, 10).contains("demonstration: tabs")
    type_after(host, 0s, " {f1}")
    expect screen(host, 80, 10).contains("Tab: finish or change exhibit")
      and Exec.stdin_of(40) == f1
    type_after(host, 100ms, "\t")
    expect menu_rows(screen(host, 80, 10)).last() == "(more below)"
    type_after(host, 0s, down.repeat(41))
    expect menu_rows(screen(host, 80, 10))
      == ["(more above)", "level37", "level38", "level39", "> level40"]

    host.resize(80, 7)
    pass(2s)
    expect menu_rows(screen(host, 80, 7)) == ["(more above)", "> level40"]
    type_after(host, 0s, "\rAda")
    expect screen(host, 80, 7).contains("Welcome to level40")
    expect Exec.stdin_of(Exec.calls.size - 2) == "Ada" and Exec.stdin_of(40) == f1
  })
}

// The scene begins a second into the lamp room's welcome screen. Its waiting copy signs in this
// name, and its tour's copy signs in Kinga.
fn at_lamp_room_welcome(name: Str, scene: fn(HostProcess)) {
  programs = [
    ("descent", Script { steps: [:stdout("Choose a level"), :read_to_end] }),
    ("tally", tally(sign_in(name, 1) + [:read_to_end])),
  ]

  with_gallery(demo_exhibits, programs, host => {
    Exec.register("tally", tally(sign_in("Kinga", 1) + [:read_to_end]))
    host.type_text("{f1}{down}\r")
    pass(1s)
    expect words_on(host) == "Your name: The lamp room Start typing to begin"
    scene(host)
  })
}

test "a name that's typed at the lamp room's welcome screen signs in whole" {
  name = each("Ada", "Łucja", "aaron", "7B")
  at_lamp_room_welcome(name, host => {
    host.type_text("{name}\r")
    pass(100ms)
    expect screen(host).contains("( No. 1 ) {name} is on shift.")
    expect typed_into_copies() == ["{name}\r"]
  })
}

test "a name that's typed during a tour goes to a fresh copy, and not to the tour's" {
  at_lamp_room_welcome("Bo", host => {
    expect becomes_true(5s, () => screen(host).contains("( No. 1 ) Kinga"))
    expect words_on(host).ends_with("demonstration: signing in Start typing to begin")
    host.type_text("Bo\r")
    pass(100ms)
    expect screen(host).contains("( No. 1 ) Bo is on shift.") and not screen(host).contains("Kinga")
    expect typed_into_copies() == ["Bo\r", "Kinga\r"]
  })
}

test "a key that wakes the terminal only begins the visit" {
  key = each(" ", "\r", down, "\u{4}", "\u{1b}x", "\t", "\u{7f}", "\u{3000}", f1 + "\r")
  at_lamp_room_welcome("Ada", host => {
    host.type_text("{key}Ada\r")
    pass(100ms)
    expect screen(host).contains("( No. 1 ) Ada") and typed_into_copies() == ["Ada\r"]
  })
}

test "a first digit is typed once if its exhibit keeps it, whatever the other exhibit does" {
  is_on = each(false, true)
  steps: List<ScriptStep> = [
    :stdout("Choose a level"),
    :read_until("3"),
    :stdout("\rA liter of this lake"),
    :read_to_end,
  ]
  exhibits = [with_keep_first_key(demo_shaft, "{is_on}"), demo_lamp_room]
  programs = [("descent", Script { steps }), ("tally", tally([:read_to_end]))]
  with_gallery(exhibits, programs, host => {
    hint = if is_on { "Start typing to begin" } else { "Press any key to begin" }
    expect words_on(host) == "Choose a level Down the shaft {hint}"
    type_after(host, 0s, "3")
    pass(2s)
    page = if is_on { "A liter of this lake" } else { "Choose a level" }
    expect words_on(host) == "{page} Down the shaft {menu_hint}"
    expect typed_into_copies() == if is_on { ["3"] } else { [] }
  })
}

test "a copy that's still loading doesn't get the first character" {
  file = gallery_file([with_keep_first_key(exhibit("brine"))])
  slow = Script { steps: [:sleep(3s), :stdout("Welcome"), :read_to_end] }
  with_gallery_file(file, [("brine", slow)], head_start: 500ms, scene: host => {
    host.type_text("A")
    expect becomes_true(3s, () => words_on(host) == "Welcome brine {menu_hint}")
    type_after(host, 0s, "b")
    expect typed_into_copies() == ["b"]
  })
}

test "a first character is kept through a blink, but not once the waiting copy has moved on" {
  (delay, typed) = each((1.5s, "Ab"), (2.5s, "b"))
  saver = Script { steps: [:stdout("Welcome"), :sleep(2s), :stdout("\rAsleep "), :read_to_end] }
  with_gallery([with_keep_first_key(exhibit("brine"))], [("brine", saver)], host => {
    type_after(host, delay, "Ab")
    expect typed_into_copies() == [typed]
  })
}

test "another exhibit than the one on show doesn't get the first character" {
  exhibits = ["missing", "brine"].map(name => with_keep_first_key(exhibit(name)))
  with_gallery(exhibits, [("brine", program("brine"))], host => {
    expect screen(host).contains("missing")
    type_after(host, 0s, "Ab")
    expect words_on(host) == "Welcome to brine brine {menu_hint}" and typed_into_copies() == ["b"]
  })
}

test "a first character that's left behind doesn't reach the next visitor" {
  echoing = tally([:read_until("A"), :stdout("A"), :read_to_end])
  with_quick_gallery([demo_lamp_room], [("tally", echoing)], host => {
    Exec.register("tally", tally(sign_in("Bo", 1) + [:read_to_end]))
    type_after(host, 0s, "A")
    pass(100ms)
    expect screen(host).contains("Your name: A")
    pass(5.2s)
    expect words_on(host) == "Your name: The lamp room Start typing to begin"
    expect_bo_to_be(host, 1)
    expect typed_into_copies() == ["A", "Bo\r"] and Exec.signals.has(:kill)
  })
}

test "the 2 that begins a visit at the warning isn't kept" {
  with_quick_gallery([demo_lamp_room], [("tally", tally([:read_to_end]))], host => {
    type_after(host, 0s, "A")
    pass(3.5s)
    expect screen(host).contains(warning)
    type_after(host, 0s, "2Bo")
    expect typed_into_copies() == ["A", "Bo"]
  })
}

// What the generated tests press.
table Key       | bytes: Str       | is_whole: Bool {
  letter        | "q"              | true
  space         | " "              | true
  one           | "1"              | true
  two           | "2"              | true
  enter         | "\r"             | true
  escape        | escape           | true
  up            | up               | true
  down          | down             | true
  menu_key      | f1               | true
  half_a_key    | "\u{1b}[1"       | false
  half_a_string | "\u{1b}]0;Ada"   | false
  half_a_paste  | "\u{1b}[200~Ada" | false
}

type Action = press(Key) | resize | pause
type Actions = List<Action> where it.size <= 6

fn act(host: HostProcess, actions: Actions) {
  for action in actions {
    match action {
      :press(key) => host.type_text(key.bytes)
      :resize => for (columns, rows) in [(1, 1), (80, 24)] {
        host.resize(columns, rows)
        pass(100ms)
      }
      :pause => pass(12s)
    }
  }
}

test "whatever a visitor does last, the terminal is reset for the next" (actions: Actions) {
  set_time_limit(120s)
  with_signed_guestbook([:read_to_end], scene: host => {
    act(host, actions)

    // With "(not ready)", the menu has 30 more words than the guestbook, which take 18 seconds.
    pass(if actions.has(:press(:menu_key)) { 58s } else { 40s })
    expect screen(host).contains("Press any key to begin")
    shown_before = host.terminal_output().size
    waiting_copy = Exec.calls.size - 1
    host.type_text(" Bo")
    pass(1s)
    expect Exec.stdin_of(waiting_copy) == "Bo"
    expect not screen(host).contains("Ada") and not drawn_since(host, shown_before).contains("Ada")
  })
}

type StrangersActions = Actions where not it.has(:press(:one))

test "whatever a stranger does at the warning but press 1, they get nothing of the last visit" (
  actions: StrangersActions,
) {
  set_time_limit(120s)
  with_signed_guestbook([:read_to_end], scene: host => {
    pass(23.5s)
    expect screen(host).contains(warning)
    shown_to_first = host.terminal_output().size
    act(host, actions)
    pass(2s)
    expect Exec.stdin_of(0) == "Ada"
    expect not drawn_since(host, shown_to_first).contains("Ada")
  })
}

// A plain model of a visit, which shares no code with the host. The menu's rows are Back, Finish
// and these.
const model_exhibits = ["brine", "shaft", "missing"]

// The model doesn't follow keys that are left unfinished.
type Button = Key where it.is_whole

type Place = tours | session | menu(row: Int) | warning

type Model {
  // Whether brine and shaft have keep_first_key on.
  keeps_first_key: [Bool; 2],
  place: Place = :tours,
  exhibit: Size = 0,
  // What each visit's copy has been sent.
  typed: List<Text> = [],
  dropping: Button? = none,
}

fn Model.begin_visit(edit self) {
  @typed.push("")
  @place = :session
}

fn Model.press(edit self, button: Button) {
  if @dropping == button { return }
  before = @place
  match (before, button) {
    (:tours, _) => {
      @begin_visit()
      if button is :menu_key { @place = :menu(0) }
      if button is :letter | :one | :two and @keeps_first_key[@exhibit] {
        @typed[@typed.size - 1].add(button.bytes)
      }
    }
    (:session, :menu_key) => @place = :menu(0)
    (:session, _) => @typed[@typed.size - 1].add(button.bytes)
    (:menu(row), :up) => @place = :menu(max(row - 1, 0))
    (:menu(row), :down) => @place = :menu(min(row + 1, 4))
    (:menu(0), :enter) | (:menu(_), :escape) | (:warning, :one) => @place = :session
    (:menu(1), :enter) => {
      @place = :tours
      @exhibit = 1 - @exhibit
    }
    (:menu(row), :enter) if row != 4 => {
      @exhibit = row - 2
      @begin_visit()
    }
    (:warning, :two) => @begin_visit()
    else => {}
  }

  has_closed = before is :menu(_) | :warning and @place is :tours | :session
  @dropping = if has_closed { button } else { none }
}

fn Model.expect_screen(self, host: HostProcess) {
  name = model_exhibits[@exhibit]
  match @place {
    :tours => {
      invitation = if @keeps_first_key[@exhibit] { "Start typing" } else { "Press any key" }
      expect words_on(host) == "Welcome to {name} {name} {invitation} to begin"
    }
    :session => {
      secret = if @typed[@typed.size - 1].contains("q") { "Secret " } else { "" }
      expect words_on(host) == "Welcome to {name} {secret}{name} {menu_hint}"
    }
    :menu(row) => {
      var rows: List<Text> = [
        "Back to {name}",
        "Finish my visit",
        "brine",
        "shaft",
        "missing (not ready)",
      ]
      rows[row] = "> {rows[row]}"
      expect menu_rows(screen(host)) == rows and not screen(host).contains("Secret")
    }
    :warning => expect screen(host).contains(warning) and not screen(host).contains("Secret")
  }
}

type Move = press(Button) | press_twice(Button) | choose(RowNumber) | hesitate | await_warning
type RowNumber = Int where 0 <= it <= 4
type Moves = List<Move> where it.size <= 6

fn Move.buttons(self) -> List<Key> {
  match self {
    :press(button) => [button]
    :press_twice(button) => [button, button]
    :choose(row) => [Key.menu_key] + List.filled(row, Key.down) + [Key.enter]
    :hesitate | :await_warning => []
  }
}

test "the screen, and what each copy is sent, follow a plain model" (
  moves: Moves,
  keeps_first_key: [Bool; 2],
) {
  set_time_limit(120s)
  steps: List<ScriptStep> = [:read_until("q"), :stdout("Secret")]
  programs = [("brine", program("brine", steps)), ("shaft", program("shaft", steps))]
  var exhibits = model_exhibits.map(name => exhibit(name))
  for index, is_on in keeps_first_key {
    if is_on { exhibits[index] = with_keep_first_key(exhibits[index]) }
  }

  with_quick_gallery(exhibits, programs, host => {
    var model = Model { keeps_first_key }, idle = 0s
    for move in [Move.press(:letter), Move.press(:letter)] + moves {
      for button in move.buttons() {
        host.type_text(button.bytes)
        pass(200ms)
        idle = 200ms
        model.press(button)
        model.expect_screen(host)
      }

      // Each wait counts from the last key. The longer one ends over a second into a warning.
      wait = match move {
        :hesitate => 1s
        :await_warning if model.place is not :warning => 3.6s
        else => 0s
      }

      if wait <= idle { continue }
      pass(wait - idle)
      idle = wait
      model.dropping = none
      if move is :await_warning and model.place is not :tours { model.place = :warning }
      model.expect_screen(host)
    }

    expect typed_into_copies().sorted() == model.typed.filter(keys => keys != "").sorted()
  })
}

const broadcast = "\r\nBroadcast message from root:\r\n\r\nUPS on battery\r\n"
const terminal_reset = "\u{1b}c"

// The host's terminal, to which others can write too.
type SharedTerminal { pane: tui.Pane = tui.Pane.new(80, 24, 0), received: Size = 0 }

fn SharedTerminal.look(edit self, host: HostProcess) -> tui.Frame {
  drawn = drawn_since(host, @received)
  _ = @pane.push(drawn)
  @received += drawn.size
  @pane.frame(0)
}

fn SharedTerminal.write(edit self, host: HostProcess, text: Str) {
  _ = @look(host)
  _ = @pane.push(text)
}

// A lamp room whose prompt is on the bottom row, so that any message scrolls the terminal.
fn full_tally(names: [Str]) -> Script {
  var steps: List<ScriptStep> = [:stdout("\r\n".repeat(22) + "Your name: ")]
  for index, name in names { steps.append(sign_in(name, index + 1)) }
  Script { steps: steps + [:read_to_end] }
}

test "no name or system message is left on the menu, the warning or the next visit" {
  names = ["Ada", "Bo", "Cy", "Di", "Ed"]
  with_quick_gallery([lamp_room], [("tally", full_tally(names))], host => {
    var terminal = SharedTerminal {}
    type_after(host, 0s, " {names.join("\r")}\r")
    pass(2s)
    terminal.write(host, broadcast)
    if each(true, false) {
      pass(500ms)
      expect screen(host).contains(warning) and terminal.look(host).text() == screen(host)
      return
    }

    type_after(host, 0s, f1)
    expect screen(host).contains(menu_heading) and terminal.look(host).text() == screen(host)
    terminal.write(host, broadcast)
    for keys in ["{down}\r", " "] {
      type_after(host, 0s, keys)
      expect terminal.look(host).text() == screen(host)
    }
  })
}

test "a welcome screen that's spoiled or blanked is whole again within 5 seconds" {
  with_gallery([lamp_room], [("tally", full_tally([]))], host => {
    var terminal = SharedTerminal {}
    welcome = screen(host)
    terminal.write(host, each(broadcast, terminal_reset))
    pass(5s)
    expect terminal.look(host).text() == welcome
  })
}

test "a visitor's screen is mended too, and the warning comes when it otherwise would" {
  with_signed_guestbook([:read_to_end], scene: host => {
    var terminal = SharedTerminal {}
    pass(1s)
    last_screen = screen(host)
    terminal.write(host, each(broadcast, terminal_reset))
    pass(5s)
    expect terminal.look(host).text() == last_screen
    pass(16.9s)
    expect terminal.look(host).text() == last_screen
    pass(300ms)
    expect terminal.look(host).text().contains(warning)
  })
}

// What others may write. Some of it changes how the terminal takes whatever comes next.
table Intrusion   | bytes: Str {
  message         | broadcast
  reset           | terminal_reset
  wide_text       | "\u{1b}[12;20H岩塩坑の停電"
  last_cell       | "\u{1b}[24;80H#"
  scroll_down     | "\u{1b}[H\u{1b}M\u{1b}M"
  colors          | "\u{1b}[7;31;44m"
  scroll_region   | "\u{1b}[5;9r\u{1b}[?6h"
  insert_mode     | "\u{1b}[4h"
  line_drawing    | "\u{1b}(0"
  shift_out       | "\u{1b})0\u{e}"
  cursor          | "\u{1b}[3;3H\u{1b}[?25h"
  main_screen     | "\u{1b}[?1049l"
  half_a_sequence | "\u{1b}[3"
  half_a_string   | "\u{1b}]0;UPS"
}

type Intrusions = List<Intrusion> where it.size <= 4

// How to get to just before each change of scene, and the keys or the wait that then bring it.
table SceneChange | setup: Str    | delay: Duration | keys: Str        | wait: Duration {
  first_key       | ""            | 1s              | " "              | moment
  shortest_visit  | ""            | 1s              | "{f1}{down}\r"   | moment
  menu            | " Ada\r"      | 1s              | f1               | moment
  warning         | " Ada\r"      | 2s              | ""               | 500ms
  menu_warning    | " Ada\r{f1}"  | 2s              | ""               | 500ms
  reset           | " Ada\r"      | 5s              | ""               | 500ms
  new_visit       | " Ada\r"      | 4s              | "2"              | moment
  finish          | " Ada\r{f1}"  | 1s              | "{down}\r"       | moment
  other_exhibit   | " Ada\r{f1}"  | 1s              | "{down}{down}\r" | moment
  start_again     | " Ada\r\u{4}" | 1s              | "\r"             | moment
}

fn expect_same_picture(shown: tui.Frame, right: tui.Frame) {
  expect shown.runs() == right.runs() and shown.cursor == right.cursor
}

test "whatever others wrote, a new scene is as it would be without them" (
  change: SceneChange,
  intrusions: Intrusions,
) {
  set_time_limit(120s)
  script = tally(sign_in("Ada", 1) + [:read_until("\u{4}")])
  with_quick_gallery([lamp_room], [("tally", script)], host => {
    var terminal = SharedTerminal {}, twin = SharedTerminal {}
    host.type_text(change.setup)
    pass(change.delay)
    for intrusion in intrusions { terminal.write(host, intrusion.bytes) }
    host.type_text(change.keys)
    pass(change.wait)
    expect_same_picture(terminal.look(host), twin.look(host))
  })
}

test "whatever others wrote, and whenever, the screen is whole again in 5 seconds" (
  intrusions: Intrusions,
  delay_frames: u8,
  is_menu_open: Bool,
) {
  set_time_limit(120s)
  with_signed_guestbook([:stdout("\r\n\u{1b}[33mŁucja 岩塩"), :read_to_end], scene: host => {
    var terminal = SharedTerminal {}, twin = SharedTerminal {}
    if is_menu_open { host.type_text(f1) }
    pass(Int(delay_frames) * 40ms)
    for intrusion in intrusions { terminal.write(host, intrusion.bytes) }
    pass(5s)
    expect_same_picture(terminal.look(host), twin.look(host))
  })
}

fn lift_arrives_after(delay: Duration) -> List<ScriptStep> {
  [:sleep(delay), :stdout("\r\nThe lift has arrived"), :read_to_end]
}

test "after a stranger's Space, new text neither shows the session nor puts off the reset" {
  with_signed_guestbook(lift_arrives_after(7s), [quick_pace()], host => {
    type_after(host, 4.5s, " ")
    pass(2.9s)
    expect screen(host).contains(warning)
    pass(200ms)
    expect screen(host).contains("Press any key to begin") and not has_shown_ada_again(host)
  })
}

test "after a stranger's Space, 1 still brings the session back, with the text that came since" {
  with_signed_guestbook(lift_arrives_after(7s), [quick_pace()], host => {
    type_after(host, 4.5s, " ")
    type_after(host, 2.7s, "1")
    expect screen(host).contains("Hello Ada\nThe lift has arrived") and Exec.stdin_of(0) == "Ada"
  })
}

test "new text withdraws a warning at which no key has been pressed" {
  with_signed_guestbook(lift_arrives_after(3.5s), [quick_pace()], host => {
    pass(3.4s)
    expect screen(host).contains(warning)
    pass(200ms)
    expect screen(host).contains("Hello Ada\nThe lift has arrived")
  })
}

test "after a stranger's Space, a longer page that comes round again doesn't show the session" {
  var steps = List<ScriptStep>()
  for _ in 0..3 {
    steps.extend([
      :stdout("\u{1b}[H\u{1b}[2JAda rides the cage down to the old salt lake"),
      :sleep(2s),
      :stdout("\u{1b}[H\u{1b}[2JDarkness"),
      :sleep(5s),
    ])
  }

  reading = `"reading": {"base_seconds": 1, "words_per_minute": 60, "warning_seconds": 5}`
  with_signed_guestbook(steps + [:read_to_end], [reading], host => {
    pass(4.2s)
    expect screen(host).contains(warning)
    type_after(host, 1.3s, " ")
    pass(4.9s)
    expect screen(host).contains(warning)
    pass(200ms)
    expect screen(host).contains("Press any key to begin") and not has_shown_ada_again(host)
  })
}

test "a second Enter, or one that's held down, leaves a quiz's score up" {
  (repeats, interval) = each((1, 150ms), (100, 30ms))
  quiz = Script { steps: [:stdout("Welcome\r\n"), :read_until("salt\r"), :stdout("Your score: 9")] }
  with_quick_gallery([exhibit("quiz")], [("quiz", quiz)], host => {
    type_after(host, 0s, " salt\r")
    for _ in 0..repeats { type_after(host, interval - moment, "\r") }
    pass(1s)
    expect screen(host).contains("Your score: 9")
    type_after(host, 0s, "\r")
    expect words_on(host) == "Welcome quiz {menu_hint}"
  })
}

test "a running program gets both Enters, but not a repeat of the one that starts it again" {
  first_copy = tally(sign_in("Ada", 1) + sign_in("", 2) + [:read_until("\u{4}")])
  with_gallery([lamp_room], [("tally", first_copy)], host => {
    Exec.register("tally", tally(sign_in("Bo", 1) + [:read_to_end]))
    for keys in [" Ada\r", "\r", "\u{4}"] { type_after(host, 150ms - moment, keys) }
    pass(1s)
    expect screen(host).contains("( No. 2 )  is on shift.")
    for _ in 0..2 { type_after(host, 150ms - moment, "\r") }
    expect_bo_to_be(host, 1)
    expect typed_into_copies() == ["Ada\r\r\u{4}", "Bo\r"]
  })
}

// An exhibit whose welcome screen has this many lines, and is printed only once.
fn tall_welcome(height: Int) -> Script {
  var lines = List.filled_by(height - 1, index => "Depth {index}")
  lines.push("Welcome")
  Script { steps: [:stdout(lines.join("\r\n")), :read_to_end] }
}

fn shrink_and_restore(host: HostProcess) {
  host.resize(80, 10)
  pass(500ms)
  host.resize(80, 24)
}

test "a welcome screen is whole again after the terminal has been too short for it" {
  (height, columns, rows) = each((14, 80, 24), (30, 120, 40))
  with_gallery([exhibit("shaft")], [("shaft", tall_welcome(height))], host => {
    if rows == 24 { shrink_and_restore(host) } else { host.resize(columns, rows) }
    pass(2s)
    for keys in ["", " "] {
      type_after(host, 0s, keys)
      expect screen(host, columns, rows).count("Depth") == height - 1
    }

    expect host.stderr() == ""
  })
}

test "a resize leaves a visitor their session, and the next exhibit whole" {
  programs = [("tally", full_tally(["Ada", "Bo"])), ("shaft", tall_welcome(14))]
  with_gallery([lamp_room, exhibit("shaft")], programs, host => {
    type_after(host, 0s, " Ada\r")
    shrink_and_restore(host)
    expect_bo_to_be(host, 2)
    type_after(host, 2s, f1 + down.repeat(3) + "\r")
    expect screen(host).count("Depth") == 13 and host.stderr() == ""
  })
}

test "a resize during a tour isn't held against it, and leaves nothing cut off on show" {
  tour = `{"name": "top", "steps": [{"pause": 2}, {"expect": "Depth 0"}]}`
  file = gallery_file([exhibit("shaft", [tour])], [`"retire_after": 1`])
  with_gallery_file(file, [("shaft", tall_welcome(14))], host => {
    pass(3s)
    expect screen(host).contains("demonstration: top")
    shrink_and_restore(host)
    pass(2s)
    expect screen(host).count("Depth") == 13
    pass(20s)
    expect host.stderr() == ""
    expect becomes_true(5s, () => screen(host).contains("demonstration: top"))
  })
}

test "many resizes start only one new copy, and one to the same size starts none" {
  with_gallery([exhibit("brine")], [("brine", program("brine"))], host => {
    for rows in 5..=24 {
      host.resize(80, rows)
      pass(200ms)
    }

    pass(1.8s)
    host.resize(80, 24)
    pass(100ms)
    expect screen(host).contains("Welcome") and Exec.calls.size == 2
  })
}

test "an exhibit that failed at the old size is tried again within 2 seconds of a resize" {
  with_gallery([exhibit("brine")], [("brine", Script { code: 1 })], host => {
    pass(40s)
    Exec.register("brine", program("brine"))
    host.resize(100, 30)
    pass(2s)
    expect screen(host, 100, 30).contains("Welcome")
  })
}
