// How long a visitor is given to read, and the reset that follows.
import exec { Script, ScriptStep }
import server/scenarios { HostProcess, becomes_true, main_host }
import ../main { with_gallery }
import ./helpers/galleries { exhibit, program }
import ./helpers/screens { Key, drawn_since, menu_hint, pass, screen, warning, words_on }
import ./helpers/visits { with_signed_guestbook }

with scenarios

test "an abandoned session is warned and then reset, and the next visitor sees none of it" {
  with_signed_guestbook([:read_to_end], scene: host => {
    pass(22.9s)
    expect screen(host).contains("Hello Ada")
    shown_to_first = host.terminal_output().size
    pass(300ms)
    expect screen(host).contains("15 seconds") and not screen(host).contains("Ada")
    pass(14.7s)
    expect screen(host).contains("1 second.") and Exec.signals == []
    pass(500ms)
    expect screen(host).contains("Press any key to begin") and Exec.signals.has(:kill)
    host.type_text(" Bo")
    pass(1s)
    expect Exec.stdin_of(1) == "Bo" and not drawn_since(host, shown_to_first).contains("Ada")
  })
}

test "a visit that begins while no exhibit works is still reset" {
  with_gallery([exhibit("brine")], [], host => {
    host.type_text(" ")
    pass(1s)
    expect screen(host).contains("Press Enter to start again")
    Exec.register("brine", program("brine"))
    pass(35s)
    expect screen(host).contains("Press any key to begin")
  })
}

test "a long page that comes by itself gets its own allowance" {
  with_signed_guestbook([:sleep(30s), :stdout(" salt".repeat(10)), :read_to_end], scene: host => {
    pass(29s)
    expect screen(host).contains(warning)
    pass(29.9s)
    expect screen(host).contains("salt")
    pass(300ms)
    expect screen(host).contains(warning)
  })
}

test "slides that a visitor plays again get their allowances again" {
  slides: List<ScriptStep> = [
    :stdout("\u{1b}[5Hhalite"),
    :sleep(10s),
    :stdout("\u{1b}[5Hgypsum"),
    :sleep(1s),
    :stdout("\u{1b}[5H\u{1b}[K"),
    :read_until("r"),
  ]
  with_signed_guestbook(slides + slides, scene: host => {
    pass(12s)
    host.type_text("r")
    pass(33.5s)
    expect screen(host).contains("Hello Ada")
    pass(300ms)
    expect screen(host).contains(warning)
  })
}

test "the slide from which a visitor plays them again gets its allowance too" {
  slides: List<ScriptStep> = [
    :sleep(100ms),
    :stdout("\u{1b}[5Hhalite"),
    :sleep(20s),
    :stdout("\u{1b}[5Hgypsum"),
    :read_until("r"),
  ]
  with_signed_guestbook(slides + slides, scene: host => {
    pass(22s)
    host.type_text("r")
    pass(43.5s)
    expect screen(host).contains("gypsum")
    pass(400ms)
    expect screen(host).contains(warning)
  })
}

test "a ticking clock doesn't keep a session" {
  var ticks = List<ScriptStep>()
  for second in 0..100 { ticks.extend([:stdout("\u{1b}[5H{second}"), :sleep(1s)]) }
  with_signed_guestbook(ticks, scene: host => {
    pass(40s)
    expect screen(host).contains("Press any key to begin")
  })
}

// Begins a visit with an allowance of 21.8 seconds. Another exhibit's waiting copy dies
// `stall_after` the host's start, and removing its home holds the host up until `free_disk`.
fn with_stalling_disk(stall_after: Duration, scene: fn(HostProcess)) {
  dying = Script { steps: [:stdout("Welcome"), :sleep(stall_after)] }
  programs = [("brine", program("brine")), ("shaft", dying)]
  with_gallery([exhibit("brine"), exhibit("shaft")], programs, host => {
    host.type_text(" ")
    pass(1s)
    main_host().edit_disk(disk => { _ = disk.stall("work/docent-homes") })
    scene(host)
  })
}

// The fake takes up to a second to resume a call, so this waits for the host to carry on.
fn free_disk(host: HostProcess) {
  main_host().edit_disk(disk => { _ = disk.stall(none) })
  expect becomes_true(2s, () => host.stderr().contains("the waiting copy of shaft"))
}

test "a disk that stalls just as a warning is due doesn't use it up" {
  with_stalling_disk(22.7s + each(0..10) * 20ms, host => {
    pass(1m)
    free_disk(host)
    pass(14s)
    expect screen(host).contains(warning)
    pass(2s)
    expect screen(host).contains("Press any key to begin")
  })
}

test "a key at the warning counts while the disk is stalled" {
  with_stalling_disk(25s, host => {
    pass(30s)
    expect screen(host).contains("13 seconds")
    key = each("1", " ", "\u{1b}")
    host.type_text(key)
    pass(30s)
    free_disk(host)
    pass(200ms)
    if key != "1" {
      expect screen(host).contains("15 seconds")
      host.type_text("1")
    }

    pass(1s)
    expect words_on(host) == "Welcome to brine brine {menu_hint}"
  })
}

type Action = press(Key) | resize | pause
type Actions = List<Action> where it.size <= 6

fn act(host: HostProcess, actions: Actions) {
  for action in actions {
    match action {
      :press(key) => host.type_text(key.bytes)
      :resize => for (columns, rows) in [(1, 1), (80, 24)] {
        host.resize(columns, rows)
        pass(100ms)
      }
      :pause => pass(12s)
    }
  }
}

test "whatever a visitor does last, the terminal is reset for the next" (actions: Actions) {
  set_time_limit(120s)
  with_signed_guestbook([:read_to_end], scene: host => {
    act(host, actions)

    // With "(not ready)", the menu has 30 more words than the guestbook, which take 18 seconds.
    pass(if actions.has(:press(:menu_key)) { 58s } else { 40s })
    expect screen(host).contains("Press any key to begin")
    shown_before = host.terminal_output().size
    waiting_copy = Exec.calls.size - 1
    host.type_text(" Bo")
    pass(1s)
    expect Exec.stdin_of(waiting_copy) == "Bo"
    expect not screen(host).contains("Ada") and not drawn_since(host, shown_before).contains("Ada")
  })
}

type StrangersActions = Actions where not it.has(:press(:one))

test "whatever a stranger does at the warning but press 1, they get nothing of the last visit" (
  actions: StrangersActions,
) {
  set_time_limit(120s)
  with_signed_guestbook([:read_to_end], scene: host => {
    pass(23.5s)
    expect screen(host).contains(warning)
    shown_to_first = host.terminal_output().size
    act(host, actions)
    pass(2s)
    expect Exec.stdin_of(0) == "Ada"
    expect not drawn_since(host, shown_to_first).contains("Ada")
  })
}
