// Makes the bytes that put a frame on the real terminal. Others can write there too, or reset it,
// and nothing says that they have. So what was drawn before is trusted only for a while.
import colors { ColorSupport }
import unicode
import extra/tui { Frame, Run }
import ./view { Scene }

// This leaves a second to spare, of the 5 within which a spoiled screen has to be mended.
const repaint_interval = 4s

const alternate_screen = "\u{1b}[?1049h"
const erase_rest_of_row = "\u{1b}[K"
const hide_cursor = "\u{1b}[?25l"
const show_cursor = "\u{1b}[?25h"
const wrapping_off = "\u{1b}[?7l"
const wrapping_on = "\u{1b}[?7h"

// Undoes each of these, which another writer may have left behind.
const plain_modes = "\u{1b}\\"  // An unfinished sequence or string
  + hide_cursor           // A visible cursor
  + "\u{1b}(B\u{f}"       // Another character set
  + "\u{1b}[0m"           // Colors
  + "\u{1b}[4l"           // Insert mode
  + "\u{1b}[?6l\u{1b}[r"  // A scroll region

pub type Painter {
  display: tui.Display,
  palette: ColorSupport,
  scene: Scene = :unattended,
  needs_wipe: Bool = true,
  // When every cell was last written.
  painted_at: MonotonicTime = MonotonicTime.distant_past(),
}

pub fn Painter.new(palette: ColorSupport) -> Painter {
  Painter { display: tui.Display.new(tui.Modes { paste: false, palette }), palette }
}

// Makes the next `draw` begin by wiping the screen.
pub fn Painter.request_wipe(edit self) { @needs_wipe = true }

// Call this whenever the scene may have changed. Each one begins on a wiped screen.
pub fn Painter.note_scene(edit self, scene: Scene) {
  if scene != @scene { @request_wipe() }
  @scene = scene
}

pub fn Painter.draw(edit self, take frame: Frame, now: MonotonicTime) -> Text {
  if @needs_wipe {
    @needs_wipe = false
    @painted_at = now
    @display.invalidate()

    // A terminal that has been reset is on its main screen, where rows that scroll away are kept.
    return "{wipe(frame.rows)}{alternate_screen}{@display.draw(frame)}"
  }

  if now - @painted_at < repaint_interval { return @display.draw(frame) }

  @painted_at = now
  drawing = paint_over(frame, @palette)
  _ = @display.draw(frame)  // The display has to know what the terminal now shows.
  drawing
}

// This erases row by row, since some terminals copy a screen that's cleared into their scrollback.
pub fn wipe(rows: Int) -> Text {
  var drawing: Text = plain_modes
  for row in 0..rows { drawing.add("{move_to(0, row)}{erase_rest_of_row}") }
  drawing
}

// Gives every cell its right contents. A Display would blank them first, which flickers.
fn paint_over(frame: Frame, palette: ColorSupport) -> Text {
  var drawing = "{plain_modes}{wrapping_off}"
  for row, runs in frame.runs() {
    var column = 0
    for stretch in stretches(runs) {
      drawing.add("{move_to(column, row)}{tui.format_runs(stretch, palette)}")
      column += tui.row_width(stretch)
    }

    // On a full row, this would take the last character.
    if column < frame.columns { drawing.add(erase_rest_of_row) }
  }

  drawing.add(wrapping_on)
  if frame.cursor is some((column, row)) { drawing.add("{move_to(column, row)}{show_cursor}") }
  drawing
}

// Splits a row after each character that's made of several, such as a flag. Terminals disagree
// about their widths, so what follows one has to be placed afresh, as a Display places it.
fn stretches(runs: [Run]) -> List<List<Run>> {
  var all = List<List<Run>>(), stretch = List<Run>()
  for run in runs {
    for grapheme in unicode.graphemes(run.text) {
      stretch.push(Run { text: grapheme, style: run.style })
      if grapheme.char_count() > 1 { all.push(replace(edit stretch, [])) }
    }
  }

  all.push(stretch)
  all
}

fn move_to(column: Int, row: Int) -> Text { "\u{1b}[{row + 1};{column + 1}H" }
