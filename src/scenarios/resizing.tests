// What a resize does to the waiting copies, to a tour and to a visit.
import exec { Script }
import server/scenarios { HostProcess, becomes_true }
import ../main { with_gallery, with_gallery_file, with_quick_gallery }
import ./helpers/galleries {
  exhibit, full_tally, gallery_file, lamp_room, program, pump_tour, pumps, tally,
  with_keep_first_key,
}
import ./helpers/screens {
  down, f1, has_shown_ada_again, menu_hint, pass, screen, type_after, warning,
}
import ./helpers/visits { expect_bo_to_be, with_signed_guestbook }

with scenarios

fn has_started_last_copy_at(columns: Int, rows: Int) -> Bool {
  Exec.start_settings.last() is some(start) and start.columns == columns and start.rows == rows
}

// An exhibit whose welcome screen has this many lines, and is printed only once.
fn tall_welcome(height: Int) -> Script {
  var lines = List.filled_by(height - 1, index => "Depth {index}")
  lines.push("Welcome")
  Script { steps: [:stdout(lines.join("\r\n")), :read_to_end] }
}

fn shrink_and_restore(host: HostProcess) {
  host.resize(80, 10)
  pass(500ms)
  host.resize(80, 24)
}

test "after a resize, the waiting copy has the new size, less the bar's row" {
  with_gallery([exhibit("brine")], [("brine", program("brine"))], host => {
    for (columns, rows, exhibit_rows) in [(1, 1, 1), (100, 30, 29)] {
      host.resize(columns, rows)
      pass(2s)
      expect has_started_last_copy_at(columns, exhibit_rows)
    }

    expect host.exit_code() is none
  })
}

test "a welcome screen is whole again after the terminal has been too short for it" {
  (height, columns, rows) = each((14, 80, 24), (30, 120, 40))
  with_gallery([exhibit("shaft")], [("shaft", tall_welcome(height))], host => {
    if rows == 24 { shrink_and_restore(host) } else { host.resize(columns, rows) }
    pass(2s)
    for keys in ["", " "] {
      type_after(host, 0s, keys)
      expect screen(host, columns, rows).count("Depth") == height - 1
    }

    expect host.stderr() == ""
  })
}

test "many resizes start only one new copy, and one to the same size starts none" {
  with_gallery([exhibit("brine")], [("brine", program("brine"))], host => {
    for rows in 5..=24 {
      host.resize(80, rows)
      pass(200ms)
    }

    pass(1.8s)
    host.resize(80, 24)
    pass(100ms)
    expect screen(host).contains("Welcome") and Exec.calls.size == 2
  })
}

test "an exhibit that failed at the old size is tried again within 2 seconds of a resize" {
  with_gallery([exhibit("brine")], [("brine", Script { code: 1 })], host => {
    pass(40s)
    Exec.register("brine", program("brine"))
    host.resize(100, 30)
    pass(2s)
    expect screen(host, 100, 30).contains("Welcome")
  })
}

test "a tour that a resize interrupts is played again at the new size" {
  with_gallery([exhibit("brine", [pump_tour])], [("brine", pumps())], host => {
    pass(2.5s)
    host.resize(100, 30)
    pass(4s)
    expect screen(host).contains("Pumping") and has_started_last_copy_at(100, 29)
    expect Exec.calls.size == 4 and Exec.stdin_of(3) == "###"
  })
}

test "a resize during a tour isn't held against it, and leaves nothing cut off on show" {
  tour = `{"name": "top", "steps": [{"pause": 2}, {"expect": "Depth 0"}]}`
  file = gallery_file([exhibit("shaft", [tour])], [`"retire_after": 1`])
  with_gallery_file(file, [("shaft", tall_welcome(14))], host => {
    pass(3s)
    expect screen(host).contains("demonstration: top")
    shrink_and_restore(host)
    pass(2s)
    expect screen(host).count("Depth") == 13
    pass(20s)
    expect host.stderr() == ""
    expect becomes_true(5s, () => screen(host).contains("demonstration: top"))
  })
}

test "a visitor who comes just after a resize gets a copy of the new size" {
  with_gallery([exhibit("brine")], [("brine", program("brine"))], host => {
    host.resize(100, 30)
    pass(300ms)
    expect screen(host, 100, 30).contains("This exhibit isn't ready yet.")
    host.type_text(" ")
    pass(300ms)
    expect screen(host, 100, 30).contains("Welcome") and screen(host, 100, 30).contains(menu_hint)

    // The first copy to start was given up at the resize.
    type_after(host, 0s, "Ada")
    expect Exec.stdin_of(1) == "Ada" and Exec.calls.size == 2 and has_started_last_copy_at(100, 29)
    expect host.stderr() == ""
  })
}

test "a resize reaches a visitor's copy at once" {
  with_gallery([exhibit("brine", [pump_tour])], [("brine", pumps())], host => {
    host.type_text(" ")
    pass(2.5s)
    host.resize(100, 30)
    pass(100ms)
    expect Exec.calls.size == 2 and Exec.resize(rows: 29, columns: 100).calls.size == 1
  })
}

test "a resize leaves a visitor their session, and the next exhibit whole" {
  programs = [("tally", full_tally(["Ada", "Bo"])), ("shaft", tall_welcome(14))]
  with_gallery([lamp_room, exhibit("shaft")], programs, host => {
    type_after(host, 0s, " Ada\r")
    shrink_and_restore(host)
    expect_bo_to_be(host, 2)
    type_after(host, 2s, f1 + down.repeat(3) + "\r")
    expect screen(host).count("Depth") == 13 and host.stderr() == ""
  })
}

test "a resize at the warning doesn't bring the session back" {
  (columns, rows) = each((12, 24), (1, 1))
  with_signed_guestbook([:read_to_end], scene: host => {
    pass(24s)
    for (new_columns, new_rows) in [(columns, rows), (80, 24)] {
      host.resize(new_columns, new_rows)
      pass(100ms)
    }

    expect screen(host).contains(warning) and not has_shown_ada_again(host)
    host.type_text("\r")
    pass(100ms)
    expect Exec.stdin_of(0) == "Ada"
  })
}

test "a resize at the warning reaches the session as it comes back, by 1 or by new text" {
  with_signed_guestbook([:sleep(30s), :stdout(" salt"), :read_to_end], scene: host => {
    pass(24s)
    host.resize(100, 30)
    pass(1s)
    expect Exec.resize never called
    if each(true, false) { type_after(host, 0s, "1") } else { pass(5.2s) }
    expect screen(host).contains("Hello Ada")
    expect Exec.resize(rows: 29, columns: 100).calls.size == 1
  })
}

test "a resize in the menu reaches the session only as it comes back" {
  with_signed_guestbook([:read_to_end], scene: host => {
    type_after(host, 1s, f1)
    host.resize(100, 30)
    pass(1s)
    expect Exec.resize never called
    type_after(host, 0s, "\r")
    expect Exec.resize(rows: 29, columns: 100).calls.size == 1
  })
}

test "a resize that would show more of the menu doesn't withdraw its warning" {
  exhibits = List.filled_by(12, _ => exhibit("brine"))
  with_quick_gallery(exhibits, [("brine", program("brine"))], host => {
    host.resize(80, 3)
    type_after(host, 2s, f1)
    pass(3s)
    host.resize(80, 24)

    // The next frame waits until the fake disk has removed the 12 waiting copies' homes.
    pass(300ms)
    expect screen(host).contains("2 seconds")
    pass(1.9s)
    expect screen(host).contains("Press any key to begin")
  })
}

test "on a narrow terminal, the bar gives up its title and keeps its hint" {
  (columns, bar) = each(
    (40, " The lamp room    Start typing to begin"),
    (30, " The …  Start typing to begin"),
    (22, "Start typing to begin"),
  )
  with_gallery([with_keep_first_key(lamp_room)], [("tally", tally([:read_to_end]))], host => {
    host.resize(columns, 24)
    pass(2s)
    expect screen(host, columns).lines()[23] == bar
  })
}
