// What the host itself draws: the bar on the bottom row, and cards that replace an exhibit's
// screen. The menu is in menu.stet.
import extra/tui { Frame, Run, Style }
import ./gallery { Exhibit, MenuKey }
import ./instances { InstanceId, ScreenSize }

pub const heading_style = Style { bold: true, color: :yellow }

// Returns the part of a terminal of this size that's left for an exhibit.
pub fn exhibit_size(columns: tui.Dimension, rows: tui.Dimension) -> ScreenSize {
  ScreenSize { columns, rows: max(rows - 1, 1) }
}

// Nothing of one scene's picture may be left on the terminal in the next.
pub type Scene = unattended | session(InstanceId) | menu | warning

pub data Picture { body: Frame, title: Text, hint: Text = "" }

pub fn Picture.frame(self, terminal_size: (Int, Int)) -> Frame {
  var frame = Frame.new(terminal_size)
  frame.put_frame(0, 0, @body)
  frame.cursor = @body.cursor

  // On a narrow terminal, the hint matters more than the title.
  row = @body.rows
  hint_column = max(frame.columns - tui.display_width(@hint) - 1, 0)
  frame.put(0, row, " ".repeat(frame.columns), Style { reverse: true })
  frame.put(1, row, tui.truncate(@title, max(hint_column - 3, 0)), Style { reverse: true })
  frame.put(hint_column, row, @hint, Style { reverse: true, bold: true })
  frame
}

pub fn welcome(exhibit: Exhibit, take body: Frame) -> Picture {
  Picture { body, title: exhibit.name, hint: invitation(exhibit) }
}

pub fn tour(exhibit: Exhibit, index: Size, take body: Frame) -> Picture {
  title = "{exhibit.name} - demonstration: {exhibit.tours[index].name}"
  Picture { body, title, hint: invitation(exhibit) }
}

fn invitation(exhibit: Exhibit) -> Text {
  if exhibit.keep_first_key { "Start typing to begin" } else { "Press any key to begin" }
}

pub fn session(exhibit: Exhibit, take body: Frame, menu_key: MenuKey) -> Picture {
  Picture { body, title: exhibit.name, hint: menu_hint(menu_key) }
}

pub fn last_screen(exhibit: Exhibit, take body: Frame, menu_key: MenuKey) -> Picture {
  Picture { body, title: exhibit.name, hint: "Press Enter to start again.  {menu_hint(menu_key)}" }
}

fn menu_hint(menu_key: MenuKey) -> Text { "{menu_key.label}: finish or change exhibit" }

// Something of the host's own, such as the menu or the warning, in place of the exhibit's screen.
pub fn cover(exhibit: Exhibit, take body: Frame) -> Picture {
  Picture { body, title: exhibit.name }
}

pub fn not_ready(exhibit: Exhibit, size: ScreenSize) -> Picture {
  cover(exhibit, card(size, exhibit.name, "This exhibit isn't ready yet."))
}

// The warning hides the whole screen, since whoever sees it may be the next visitor.
pub fn warning_card(size: ScreenSize, time_left: Duration) -> Frame {
  seconds = time_left.micros().ceil_div(1s.micros()).with_noun("second", "seconds")
  message = """
    Press 1 to carry on with your own visit.
    Press 2 to start a new visit.

    Otherwise this exhibit starts afresh in {seconds}.
    """

  card(size, "Are you still there?", message)
}

// Returns a screen with just this text in its middle.
fn card(size: ScreenSize, heading: Str, message: Str) -> Frame {
  runs = [Run { text: "{heading}\n\n", style: heading_style }, Run { text: message }]

  var rows = tui.wrap(runs, size.columns)
  top = max((size.rows - rows.size) / 2, 0)
  var frame = Frame.new((size.columns, size.rows))
  for index, edit row in rows {
    tui.trim_row_end(edit row)
    frame.put_row((size.columns - tui.row_width(row)) / 2, top + index, row)
  }

  frame
}
