// The menu, in which a visitor finishes or chooses an exhibit: its rows, and how they're drawn.
import extra/tui { Frame, Run, Style }
import ./instances { ScreenSize }
import ./view { heading_style }

const heading = "Where next?"

const help = """
  Press Up and Down to move, Enter to choose or Esc to go back.
  Finishing or choosing an exhibit clears what you have done.
  """

// The list has a line above it and one below, which say whether there's more.
const more_lines = 2

// An exhibit is known by its position in the gallery file.
pub type Row = back | finish | exhibit(Size)

pub fn Row.position(self) -> Int {
  match self {
    :back => 0
    :finish => 1
    :exhibit(index) => 2 + index
  }
}

pub fn Row.above(self) -> Row {
  claim result.position() == max(@position() - 1, 0)

  match self {
    :back | :finish => :back
    :exhibit(0) => :finish
    :exhibit(index) => :exhibit(index - 1)
  }
}

pub fn Row.below(self, exhibit_count: Size) -> Row {
  claim if exhibit_count > 0 and @position() < 2 + exhibit_count {
    result.position() == min(@position() + 1, 1 + exhibit_count)
  }

  match self {
    :back => :finish
    :finish => :exhibit(0)
    :exhibit(index) => if index + 1 < exhibit_count { :exhibit(index + 1) } else { self }
  }
}

pub data Offer { name: Str, can_be_chosen: Bool }

// A row's text. Where it doesn't fit, the name is shortened and the note is kept.
data Label { name: Text, note: Str = "" }

fn Label.line(self, is_marked: Bool, columns: Size) -> List<Run> {
  mark = if is_marked { "> " } else { "  " }
  name = tui.truncate(@name, max(columns - mark.size - @note.size, 1))
  [Run { text: "{mark}{name}{@note}", style: Style { bold: is_marked } }]
}

fn labels(current: Str, offers: [Offer]) -> List<Label> {
  var all: List<Label> = [Label { name: "Back to {current}" }, Label { name: "Finish my visit" }]
  for offer in offers {
    all.push(Label {
      name: offer.name,
      note: if offer.can_be_chosen { "" } else { " (not ready)" },
    })
  }

  all
}

fn more_line(text: Str, is_shown: Bool) -> List<Run> {
  if is_shown { [Run { text, style: Style { dim: true } }] } else { [] }
}

// Returns `height` of these lines, with the marked one as near to the middle as it can be, between
// the two lines that say whether there's more.
fn scroll(lines: [List<Run>], marked: Int, height: Int) -> List<List<Run>> {
  start = (marked - height / 2).clamp(0, lines.size - height)
  end = start + height
  var shown: List<List<Run>> = [more_line("  (more above)", start > 0)]
  shown.extend(lines[start..end])
  shown.push(more_line("  (more below)", end < lines.size))
  shown
}

// `current` is the name of the visitor's exhibit.
pub fn frame(size: ScreenSize, current: Str, offers: [Offer], marked: Row) -> Frame {
  var list = List<List<Run>>()
  for position, label in labels(current, offers) {
    list.push(label.line(position == marked.position(), size.columns))
  }

  help_lines = tui.wrap([Run { text: help }], size.columns)
  height = (size.rows - 1 - more_lines - help_lines.size).clamp(1, list.size)
  var lines: List<List<Run>> = [[Run { text: heading, style: heading_style }]]
  lines.append(scroll(list, marked.position(), height))
  lines.extend(help_lines)

  // A short screen loses the help first, and then the two lines above the marked row.
  top = match size.rows {
    1 | 2 => -2
    3 => -1
    else => max((size.rows - lines.size) / 2, 0)
  }

  // The rows that are out of view count too, so that scrolling doesn't move the menu sideways.
  width = (list + help_lines).map(line => tui.row_width(line)).max() else panic("it has rows")
  var frame = Frame.new((size.columns, size.rows))
  for index, line in lines {
    frame.put_row(max((size.columns - width) / 2, 0), top + index, line)
  }

  frame
}
