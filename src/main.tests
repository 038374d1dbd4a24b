// Runs the real main on a simulated machine, with scripts in place of the exhibits. This file tests
// starting and stopping, and scenarios/ has a file for each other subject.
import exec { Script }
import server/scenarios { HostProcess, run_command, start_command }
import ./scenarios/helpers/galleries {
  exhibit, gallery_file, program, quick_pace, with_keep_first_key,
}
import ./scenarios/helpers/screens { pass }

with scenarios

pub fn with_gallery(exhibits: [Text], programs: [(Str, Script)], scene: fn(HostProcess)) {
  with_gallery_file(gallery_file(exhibits), programs, scene)
}

pub fn with_quick_gallery(exhibits: [Text], programs: [(Str, Script)], scene: fn(HostProcess)) {
  with_gallery_file(gallery_file(exhibits, [quick_pace()]), programs, scene)
}

// Starts the host on a terminal, and lets it run for `head_start`. Only this file can name main.
pub fn with_gallery_file(
  file: Str,
  programs: [(Str, Script)],
  scene: fn(HostProcess),
  head_start: Duration = 1s,
) {
  scenarios.run(main, autostart: false, files: [("gallery.json", file.bytes)], () => {
    Exec.only_scripts = true
    for (name, script) in programs { Exec.register(name, script) }
    host = start_command("gallery.json --work work", has_terminal: true)
    pass(head_start)
    scene(host)
  })
}

test "a second host is refused, and SIGTERM stops the first" {
  with_gallery([exhibit("brine")], [("brine", program("brine"))], host => {
    second = start_command("gallery.json --work work", has_terminal: true)
    expect second.wait_for_exit(1s) == 1
    expect second.terminal_output().contains("another host is using work")
    host.signal(:term)
    expect host.wait_for_exit(1s) == 143 and Exec.signals.has(:kill)
  })
}

fn expect_refusal(file: Str, reason: Str) {
  scenarios.run(main, autostart: false, files: [("gallery.json", file.bytes)], () => {
    result = run_command("gallery.json --work work")
    expect result.exit_code == 2 and result.stderr.contains(reason)
  })
}

test "a mistake in the gallery file is named" {
  expect_refusal(gallery_file([exhibit("brine")], [`"retire_afterr": 1`]), "retire_afterr")
}

test "a menu key that isn't one of the choices is refused" {
  setting = each(`"menu_key": "m"`, `"menu_key": "enter"`)
  expect_refusal(gallery_file([exhibit("brine")], [setting]), "f11, f12, home or tab")
}

test "a keep_first_key that isn't true or false is refused" {
  value = each(`"yes"`, "1", "0", `"true"`, "null", "[]")
  expect_refusal(gallery_file([with_keep_first_key(exhibit("brine"), value)]), "keep_first_key")
}
