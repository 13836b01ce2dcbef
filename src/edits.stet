// Changes to a design's controls. Each may leave the design invalid, so the caller makes it on a
// copy, and checks that.
import extra/tui
import ./design { Control, Design, Name }
import ./geometry { Arrow, Rect, Screen, max_length, min_length }

// The room that's left around a new control, for its links.
const spare_columns = 4
const spare_rows = 2

// Adds a control that's as wide as its name, in the first clear place, or else at the top left.
pub fn add_control(edit design: Design, name: Name) {
  width = min(tui.display_width(name) + 4, design.screen.width)
  corner = Rect { column: 0, row: 0, width, height: min_length }
  design.controls.push(Control { name, rect: first_clear_place(design, corner) else corner })
}

fn first_clear_place(design: Design, wanted: Rect) -> Rect? {
  for row in 0..=design.screen.height - wanted.height {
    in_row = design.controls
      .map(control => control.rect)
      .filter(
        rect => rect.row < row + wanted.height + spare_rows and row < rect.bottom() + spare_rows
      )
    var column = 0
    for rect in in_row.sorted_by(rect => rect.column) {
      if column + wanted.width + spare_columns <= rect.column { break }
      column = max(column, rect.right() + spare_columns)
    }

    if column + wanted.width <= design.screen.width { return Rect { ..wanted, column, row } }
  }

  none
}

// What the arrows change while a control is being placed.
pub table Handle | title: Str {
  position       | "Move the control"
  size           | "Resize the control"
  screen         | "Resize the kiosk's screen"
}

// Drags the handle so many cells, or as far as there's room. Only the screen needs no `selected`.
pub fn drag(edit design: Design, handle: Handle, selected: Size?, arrow: Arrow, cells: Int) {
  (columns, rows) = (arrow.columns * cells, arrow.rows * cells)
  if handle is :screen { return resize_screen(edit design, columns, rows) }
  screen = design.screen
  edit rect = design.controls[selected else panic("a control is selected")].rect
  if handle is :position {
    rect.column = (rect.column + columns).clamp(0, screen.width - rect.width)
    rect.row = (rect.row + rows).clamp(0, screen.height - rect.height)
  } else {
    rect.width = (rect.width + columns).clamp(min_length, screen.width - rect.column)
    rect.height = (rect.height + rows).clamp(min_length, screen.height - rect.row)
  }
}

fn resize_screen(edit design: Design, columns: Int, rows: Int) {
  min_width = design.controls.map(control => control.rect.right()).max() else min_length
  min_height = design.controls.map(control => control.rect.bottom()).max() else min_length
  design.screen = Screen {
    width: (design.screen.width + columns).clamp(min_width, max_length),
    height: (design.screen.height + rows).clamp(min_height, max_length),
  }
}
