const start = MonotonicTime.distant_past()

// What an exhibit may print.
table Output | bytes: Str {
  word       | "salt"
  gap        | "  "
  new_line   | "\r\n"
  full_row   | "##########"
  wide       | "岩塩"
  accent     | "e\u{301}"
  flag       | "🇵🇱"
  colors     | "\u{1b}[1;33;44m"
  plain      | "\u{1b}[0m"
  no_cursor  | "\u{1b}[?25l"
}

type Outputs = List<Output> where it.size <= 16

fn new_pane() -> tui.Pane { tui.Pane.new(10, 4, 0) }

fn frame_of(outputs: Outputs) -> Frame {
  var pane = new_pane()
  for output in outputs { _ = pane.push(output.bytes) }
  pane.frame(0)
}

fn shows(terminal: tui.Pane, frame: Frame) -> Bool {
  terminal.frame(0).runs() == frame.runs() and terminal.frame(0).cursor == frame.cursor
}

test "a screen that's already right doesn't flicker at any point of a repaint" (outputs: Outputs) {
  frame = frame_of(outputs)
  var painter = Painter.new(:true_color), terminal = new_pane()
  _ = terminal.push(painter.draw(frame, start))
  expect painter.draw(frame, start + 1s) == ""

  repaint = painter.draw(frame, start + 5s)
  expect repaint != ""
  for piece in unicode.graphemes(repaint) {
    _ = terminal.push(piece)
    expect terminal.frame(0).runs() == frame.runs()
  }

  expect shows(terminal, frame)
}

test "a frame that changes at a repaint, and again after it, is shown" (frames: [Outputs; 3]) {
  var painter = Painter.new(:true_color), terminal = new_pane()
  for index, elapsed in [0s, 5s, 6s] {
    frame = frame_of(frames[index])
    _ = terminal.push(painter.draw(frame, start + elapsed))
    expect shows(terminal, frame)
  }
}
