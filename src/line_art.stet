// Draws the links. A solid line has an arrowhead at each end, for two moves that undo each other.
// A one-way move is a dashed line, with a ! where it leaves. A * there means an override.
import extra/tui { Style }
import ./app { App }
import ./geometry { Arrow, Rect }
import ./links { Line, Link }
import ./routing { Cell, Step }
import ./sheet { Sheet }

pub const two_way = Style { color: :cyan }
pub const one_way = Style { color: :yellow }
pub const overridden = Style { color: :magenta }

table arrowhead(arrow: Arrow) -> Str {
  :up    => "▲"
  :down  => "▼"
  :left  => "◄"
  :right => "►"
}

table junction(arrow: Arrow) -> Str {
  :up    => "┴"
  :down  => "┬"
  :left  => "┤"
  :right => "├"
}

// The piece of line in a cell that's entered in one direction and left in another.
table piece(entering: Arrow, leaving: Arrow, is_dashed: Bool) -> Str {
  :right       | :down  | _     => "╮"
  :up          | :left  | _     => "╮"
  :left        | :down  | _     => "╭"
  :up          | :right | _     => "╭"
  :right       | :up    | _     => "╯"
  :down        | :left  | _     => "╯"
  :left        | :up    | _     => "╰"
  :down        | :right | _     => "╰"
  :up or :down | _      | true  => "╎"
  :up or :down | _      | false => "│"
  _            | _      | true  => "╌"
  _            | _      | false => "─"
}

// Whether one of the control's own arrows follows this link.
fn leaves(link: Link, control: Size?) -> Bool {
  link.from == control or (link.to == control and not link.is_one_way)
}

fn style_of(link: Link, app: App) -> Style {
  style = if link.is_override { overridden } else if link.is_one_way { one_way } else { two_way }
  is_selected = leaves(link, app.selected)
  Style { ..style, bold: is_selected, dim: not is_selected and not link.is_one_way }
}

// The selected control's lines come last, so that no other covers them.
fn each_shown(app: App, draw: fn(Line)) {
  for line in app.lines.value {
    is_shown = app.shows_all_links or line.link.to == app.selected
    if is_shown and not leaves(line.link, app.selected) { draw(line) }
  }

  for line in app.lines.value {
    if leaves(line.link, app.selected) { draw(line) }
  }
}

pub fn draw_lines(edit sheet: Sheet, app: App) {
  each_shown(app, line => {
    (route, style) = (line.route[..], style_of(line.link, app))
    for at in 1..route.size {
      before = route[at - 1]
      sheet.mark(before.cell, piece(before.arrow, route[at].arrow, line.link.is_one_way), style)
    }
  })

  each_shown(app, line => draw_arrowheads(edit sheet, line, style_of(line.link, app)))
}

fn draw_arrowheads(edit sheet: Sheet, line: Line, style: Style) {
  [first, .., last] = line.route[..] else return  // The controls touch, which leaves no room.
  tip = last.cell.next(last.arrow.opposite())
  if line.link.is_one_way {
    sheet.mark(tip, arrowhead(last.arrow), style)
  } else if tip == first.cell {
    sheet.mark(tip, if first.arrow.is_vertical() { "↕" } else { "↔" }, style)
  } else {
    sheet.mark(first.cell, arrowhead(first.arrow.opposite()), style)
    sheet.mark(tip, arrowhead(last.arrow), style)
  }
}

// Marks each border where a two-way move leaves it, or an override stops one. A side has only one
// move, so lines can't cover these.
pub fn draw_exits(edit sheet: Sheet, app: App) {
  navigation = app.preview.navigation.value
  for from in navigation.scene.usable() {
    for arrow in Arrow.all {
      move = navigation.move(from, arrow)
      if move.target is none and move.reason is :override {
        sheet.mark(middle_of_side(navigation.scene.items[from].rect, arrow), "*", overridden)
      }
    }
  }

  each_shown(app, line => {
    link = line.link
    if link.is_one_way { return }
    draw_two_way_exit(edit sheet, app, link.from, Step { cell: exit_of(line), arrow: link.arrow })
    draw_two_way_exit(edit sheet, app, link.to, Step {
      cell: line.route[line.route.size - 1].cell,
      arrow: link.arrow.opposite(),
    })
  })
}

pub fn draw_one_way_exits(edit sheet: Sheet, app: App) {
  each_shown(app, line => if line.link.is_one_way {
    sheet.mark(exit_of(line), "!", Style { ..style_of(line.link, app), bold: true })
  })
}

// Returns the cell of the border that the line leaves by.
fn exit_of(line: Line) -> Cell { line.route[0].cell.next(line.link.arrow.opposite()) }

fn draw_two_way_exit(edit sheet: Sheet, app: App, from: Size, exit: Step) {
  if app.preview.navigation.value.move(from, exit.arrow).reason is :override {
    sheet.mark(exit.cell, "*", overridden)
  } else {
    sheet.mark(exit.cell, junction(exit.arrow), two_way)
  }
}

fn middle_of_side(rect: Rect, side: Arrow) -> Cell {
  (column, row) = rect.middle()
  match side {
    :up => Cell { column, row: rect.row }
    :down => Cell { column, row: rect.bottom() - 1 }
    :left => Cell { column: rect.column, row }
    :right => Cell { column: rect.right() - 1, row }
  }
}
