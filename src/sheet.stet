// A frame that's drawn on in the kiosk's own coordinates, and that scrolls if the kiosk doesn't
// fit.
import extra/tui { Frame, Style }
import ./geometry { Rect, Screen }
import ./routing { Cell }

// `column` and `row` are where the kiosk's top left cell is in the frame.
pub type Sheet { pub readonly frame: Frame, column: Int, row: Int }

// Returns a sheet with just the kiosk's outline on it.
pub fn Sheet.new(size: (Int, Int), screen: Screen, focus: Rect?) -> Sheet {
  (column, row) = if focus is some(rect) { rect.middle() } else { (0, 0) }
  var sheet = Sheet {
    frame: Frame.new(size),
    column: origin(size.0, screen.width, column),
    row: origin(size.1, screen.height, row),
  }

  sheet.put_box(-1, -1, screen.width + 2, screen.height + 2, :outline, Style { dim: true })
  sheet
}

// Returns where the kiosk's first cell goes along one axis. If the kiosk and its outline don't fit
// in `room`, they scroll to keep `focus` near the middle.
fn origin(room: Int, length: Int, focus: Int) -> Int {
  spare = room - (length + 2)
  if spare >= 0 { 1 + spare / 2 } else { (room / 2 - focus).clamp(1 + spare, 1) }
}

pub fn Sheet.put(edit self, column: Int, row: Int, text: Str, style: Style) {
  @frame.put(@column + column, @row + row, text, style)
}

// Most cells of a large kiosk are out of sight, and it's quicker to leave them out here.
pub fn Sheet.mark(edit self, cell: Cell, text: Str, style: Style) {
  if not (0 <= @column + cell.column < @frame.columns and 0 <= @row + cell.row < @frame.rows) {
    return
  }

  @put(cell.column, cell.row, text, style)
}

pub table Border | top: [Str; 3]   | side: Str | bottom: [Str; 3] {
  outline        | ["·", "·", "·"] | "·"       | ["·", "·", "·"]
  plain          | ["┌", "─", "┐"] | "│"       | ["└", "─", "┘"]
  selected       | ["╔", "═", "╗"] | "║"       | ["╚", "═", "╝"]
}

pub fn Sheet.put_box(
  edit self,
  column: Int,
  row: Int,
  width: Int,
  height: Int,
  border: Border,
  style: Style,
) {
  @put(column, row, stretch(border.top, width), style)
  middle = stretch([border.side, " ", border.side], width)
  for line in 1..height - 1 { @put(column, row + line, middle, style) }
  @put(column, row + height - 1, stretch(border.bottom, width), style)
}

fn stretch(parts: [Str; 3], width: Int) -> Text {
  "{parts[0]}{parts[1].repeat(width - 2)}{parts[2]}"
}
