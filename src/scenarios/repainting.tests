// The screen is wiped and mended after others have written to the terminal.
import extra/tui
import server/scenarios { HostProcess }
import ../main { with_gallery, with_quick_gallery }
import ./helpers/galleries { full_tally, lamp_room, sign_in, tally }
import ./helpers/screens {
  down, drawn_since, f1, menu_heading, moment, pass, screen, type_after, warning,
}
import ./helpers/visits { with_signed_guestbook }

with scenarios

const broadcast = "\r\nBroadcast message from root:\r\n\r\nUPS on battery\r\n"
const terminal_reset = "\u{1b}c"

// The host's terminal, to which others can write too.
type SharedTerminal { pane: tui.Pane = tui.Pane.new(80, 24, 0), received: Size = 0 }

fn SharedTerminal.look(edit self, host: HostProcess) -> tui.Frame {
  drawn = drawn_since(host, @received)
  _ = @pane.push(drawn)
  @received += drawn.size
  @pane.frame(0)
}

fn SharedTerminal.write(edit self, host: HostProcess, text: Str) {
  _ = @look(host)
  _ = @pane.push(text)
}

test "no name or system message is left on the menu, the warning or the next visit" {
  names = ["Ada", "Bo", "Cy", "Di", "Ed"]
  with_quick_gallery([lamp_room], [("tally", full_tally(names))], host => {
    var terminal = SharedTerminal {}
    type_after(host, 0s, " {names.join("\r")}\r")
    pass(2s)
    terminal.write(host, broadcast)
    if each(true, false) {
      pass(500ms)
      expect screen(host).contains(warning) and terminal.look(host).text() == screen(host)
      return
    }

    type_after(host, 0s, f1)
    expect screen(host).contains(menu_heading) and terminal.look(host).text() == screen(host)
    terminal.write(host, broadcast)
    for keys in ["{down}\r", " "] {
      type_after(host, 0s, keys)
      expect terminal.look(host).text() == screen(host)
    }
  })
}

test "a welcome screen that's spoiled or blanked is whole again within 5 seconds" {
  with_gallery([lamp_room], [("tally", full_tally([]))], host => {
    var terminal = SharedTerminal {}
    welcome = screen(host)
    terminal.write(host, each(broadcast, terminal_reset))
    pass(5s)
    expect terminal.look(host).text() == welcome
  })
}

test "a visitor's screen is mended too, and the warning comes when it otherwise would" {
  with_signed_guestbook([:read_to_end], scene: host => {
    var terminal = SharedTerminal {}
    pass(1s)
    last_screen = screen(host)
    terminal.write(host, each(broadcast, terminal_reset))
    pass(5s)
    expect terminal.look(host).text() == last_screen
    pass(16.9s)
    expect terminal.look(host).text() == last_screen
    pass(300ms)
    expect terminal.look(host).text().contains(warning)
  })
}

// What others may write. Some of it changes how the terminal takes whatever comes next.
table Intrusion   | bytes: Str {
  message         | broadcast
  reset           | terminal_reset
  wide_text       | "\u{1b}[12;20H岩塩坑の停電"
  last_cell       | "\u{1b}[24;80H#"
  scroll_down     | "\u{1b}[H\u{1b}M\u{1b}M"
  colors          | "\u{1b}[7;31;44m"
  scroll_region   | "\u{1b}[5;9r\u{1b}[?6h"
  insert_mode     | "\u{1b}[4h"
  line_drawing    | "\u{1b}(0"
  shift_out       | "\u{1b})0\u{e}"
  cursor          | "\u{1b}[3;3H\u{1b}[?25h"
  main_screen     | "\u{1b}[?1049l"
  half_a_sequence | "\u{1b}[3"
  half_a_string   | "\u{1b}]0;UPS"
}

type Intrusions = List<Intrusion> where it.size <= 4

// How to get to just before each change of scene, and the keys or the wait that then bring it.
table SceneChange | setup: Str    | delay: Duration | keys: Str        | wait: Duration {
  first_key       | ""            | 1s              | " "              | moment
  shortest_visit  | ""            | 1s              | "{f1}{down}\r"   | moment
  menu            | " Ada\r"      | 1s              | f1               | moment
  warning         | " Ada\r"      | 2s              | ""               | 500ms
  menu_warning    | " Ada\r{f1}"  | 2s              | ""               | 500ms
  reset           | " Ada\r"      | 5s              | ""               | 500ms
  new_visit       | " Ada\r"      | 4s              | "2"              | moment
  finish          | " Ada\r{f1}"  | 1s              | "{down}\r"       | moment
  other_exhibit   | " Ada\r{f1}"  | 1s              | "{down}{down}\r" | moment
  start_again     | " Ada\r\u{4}" | 1s              | "\r"             | moment
}

fn expect_same_picture(shown: tui.Frame, right: tui.Frame) {
  expect shown.runs() == right.runs() and shown.cursor == right.cursor
}

test "whatever others wrote, a new scene is as it would be without them" (
  change: SceneChange,
  intrusions: Intrusions,
) {
  set_time_limit(120s)
  script = tally(sign_in("Ada", 1) + [:read_until("\u{4}")])
  with_quick_gallery([lamp_room], [("tally", script)], host => {
    var terminal = SharedTerminal {}, twin = SharedTerminal {}
    host.type_text(change.setup)
    pass(change.delay)
    for intrusion in intrusions { terminal.write(host, intrusion.bytes) }
    host.type_text(change.keys)
    pass(change.wait)
    expect_same_picture(terminal.look(host), twin.look(host))
  })
}

test "whatever others wrote, and whenever, the screen is whole again in 5 seconds" (
  intrusions: Intrusions,
  delay_frames: u8,
  is_menu_open: Bool,
) {
  set_time_limit(120s)
  with_signed_guestbook([:stdout("\r\n\u{1b}[33mŁucja 岩塩"), :read_to_end], scene: host => {
    var terminal = SharedTerminal {}, twin = SharedTerminal {}
    if is_menu_open { host.type_text(f1) }
    pass(Int(delay_frames) * 40ms)
    for intrusion in intrusions { terminal.write(host, intrusion.bytes) }
    pass(5s)
    expect_same_picture(terminal.look(host), twin.look(host))
  })
}
