// Draws the kiosk's screen. Whatever a color says is also said by a character, for terminals and
// people that can't tell colors apart.
import extra/tui { Frame, Style }
import ./app { App }
import ./geometry { Rect, Screen }
import ./scene { Item }

pub const faint = Style { dim: true }
pub const fault = Style { color: :red, bold: true }

// A frame, and the place in it of the kiosk's top left cell.
type Sheet { frame: Frame, column: Int, row: Int }

fn Sheet.put(edit self, column: Int, row: Int, text: Str, style: Style) {
  @frame.put(@column + column, @row + row, text, style)
}

table Border | top: [Str; 3]   | side: Str | bottom: [Str; 3] {
  outline    | ["·", "·", "·"] | "·"       | ["·", "·", "·"]
  plain      | ["┌", "─", "┐"] | "│"       | ["└", "─", "┘"]
  selected   | ["╔", "═", "╗"] | "║"       | ["╚", "═", "╝"]
}

fn Sheet.put_box(
  edit self,
  column: Int,
  row: Int,
  width: Int,
  height: Int,
  border: Border,
  style: Style,
) {
  @put(column, row, stretch(border.top, width), style)
  middle = stretch([border.side, " ", border.side], width)
  for line in 1..height - 1 { @put(column, row + line, middle, style) }
  @put(column, row + height - 1, stretch(border.bottom, width), style)
}

fn stretch(parts: [Str; 3], width: Int) -> Text {
  "{parts[0]}{parts[1].repeat(width - 2)}{parts[2]}"
}

// Returns where the kiosk's first cell goes along one axis. If the kiosk and its outline don't fit
// in `room`, they scroll to keep `focus` near the middle.
fn origin(room: Int, length: Int, focus: Int) -> Int {
  spare = room - (length + 2)
  if spare >= 0 { 1 + spare / 2 } else { (room / 2 - focus).clamp(1 + spare, 1) }
}

fn new_sheet(size: (Int, Int), screen: Screen, focus: Rect?) -> Sheet {
  (column, row) = if focus is some(rect) { rect.middle() } else { (0, 0) }
  Sheet {
    frame: Frame.new(size),
    column: origin(size.0, screen.width, column),
    row: origin(size.1, screen.height, row),
  }
}

pub fn draw(size: (Int, Int), app: App) -> Frame {
  navigation = app.preview.navigation.value
  items = navigation.scene.items
  screen = app.design().screen
  var sheet = new_sheet(size, screen, app.selected.map(index => items[index].rect))
  sheet.put_box(-1, -1, screen.width + 2, screen.height + 2, :outline, faint)

  groups = app.design().groups()
  for index in drawing_order(app) {
    group =
      items[index].group.map(name => groups.find(name) else panic("a control's group is listed"))
    draw_item(edit sheet, items[index], Marks {
      is_selected: index == app.selected,
      is_highlighted: index == app.preview.highlight,
      is_start: index == navigation.start,
      is_unreachable: navigation.scene.is_usable(index) and navigation.path_to(index) is none,
      group,
    })
  }

  sheet.frame
}

// Controls may overlap, so the selected one comes last. A hidden one is only drawn when it's
// selected.
fn drawing_order(app: App) -> List<Size> {
  items = app.preview.navigation.scene.items
  List
    .filled_by(items.size, index => Size(index))
    .filter(index => index == app.selected or items[index].state is not :hidden)
    .sorted_by(index => (index == app.selected, index == app.preview.highlight))
}

data Marks {
  is_selected: Bool,
  is_highlighted: Bool,
  is_start: Bool,
  is_unreachable: Bool,
  group: Size?,
}

// Groups are lettered a to z, and then a2 to z2, and so on.
pub fn group_tag(group: Size) -> Text {
  letter = Char(u8('a' + group % 26))
  if group < 26 { "{letter}" } else { "{letter}{group / 26 + 1}" }
}

fn draw_item(edit sheet: Sheet, item: Item, marks: Marks) {
  rect = item.rect
  style = if marks.is_unreachable { fault } else { Style { dim: item.state is not :usable } }
  border: Border = if marks.is_selected { :selected } else { :plain }
  sheet.put_box(rect.column, rect.row, rect.width, rect.height, border, style)

  room = rect.width - 2
  face = Style { ..style, reverse: marks.is_highlighted }
  for row in rect.row + 1..rect.bottom() - 1 {
    sheet.put(rect.column + 1, row, " ".repeat(room), face)
  }

  label = tui.truncate(label_of(item), room)
  sheet.put(rect.column + 1 + (room - tui.display_width(label)) / 2, rect.middle().1, label, face)

  if marks.group is some(group) {
    sheet.put(rect.column, rect.bottom() - 1, group_tag(group), faint)
  }

  if marks.is_start {
    sheet.put(rect.column, rect.row, "@", Style { color: :green, bold: true })
  }

  if marks.is_unreachable { sheet.put(rect.right() - 1, rect.row, "✗", fault) }
}

fn label_of(item: Item) -> Text {
  match item.state {
    :usable => item.name
    :disabled => "({item.name})"
    :hidden => "~{item.name}~"
  }
}
