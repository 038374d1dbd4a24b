// Types at the host's terminal, and reads what it shows and what its copies were sent.
import tasks
import extra/tui
import server/scenarios { HostProcess }

with scenarios

// Less than a frame, but enough for a few calls of the fakes, which take 2 ms each.
pub const moment = 20ms

pub const f1 = "\u{1b}OP"
pub const up = "\u{1b}[A"
pub const down = "\u{1b}[B"
pub const escape = "\u{1b}"

pub const menu_hint = "F1: finish or change exhibit"
pub const menu_heading = "Where next?"
pub const warning = "Are you still there?"

// What the generated tests press.
pub table Key   | bytes: Str       | is_whole: Bool {
  letter        | "q"              | true
  space         | " "              | true
  one           | "1"              | true
  two           | "2"              | true
  enter         | "\r"             | true
  escape        | escape           | true
  up            | up               | true
  down          | down             | true
  menu_key      | f1               | true
  half_a_key    | "\u{1b}[1"       | false
  half_a_string | "\u{1b}]0;Ada"   | false
  half_a_paste  | "\u{1b}[200~Ada" | false
}

pub fn pass(time: Duration) { _ = tasks.sleep(time) }

// Types the keys after this delay, and lets the host draw.
pub fn type_after(host: HostProcess, delay: Duration, keys: Str) {
  pass(delay)
  host.type_text(keys)
  pass(moment)
}

pub fn screen(host: HostProcess, columns: tui.Dimension = 80, rows: tui.Dimension = 24) -> Text {
  // The simulated terminal is sent the log at once, where a real one has it held back.
  var drawn = host.terminal_output()
  for line in host.stderr().lines() { drawn = drawn.replace("{line}\n", "") }

  var pane = tui.Pane.new(columns, rows, 0)
  _ = pane.push(drawn)
  pane.frame(0).text()
}

pub fn words_on(host: HostProcess) -> Text { screen(host).words().list().join(" ") }

// The menu's rows, as they're shown between its heading and its help.
pub fn menu_rows(shown: Str) -> List<Text> {
  (_, some(below_heading)) = shown.cut_text(menu_heading) else return []
  lines = below_heading.cut_text("Press Up and Down").0.lines()
  lines.map(line => copy line.trim()).filter(line => line != "")
}

pub fn drawn_since(host: HostProcess, mark: Size) -> Text { copy host.terminal_output()[mark..] }

// Whether Ada has been drawn since the warning first was.
pub fn has_shown_ada_again(host: HostProcess) -> Bool {
  (_, some(later)) = host.terminal_output().cut_text(warning) else panic("a warning was drawn")
  later.contains("Ada")
}

// What each copy has been sent, in the order that they started, without those that got nothing.
pub fn typed_into_copies() -> List<Text> {
  List.filled_by(Exec.calls.size, index => Exec.stdin_of(index)).filter(keys => keys != "")
}
