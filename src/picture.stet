// Draws the kiosk's screen. Whatever a color says is also said by a character, here or in the side
// panel, for terminals and people that can't tell colors apart.
import extra/tui { Frame, Style }
import ./app { App }
import ./line_art
import ./scene { Item }
import ./sheet { Border, Sheet }

pub const faint = Style { dim: true }
pub const fault = Style { color: :red, bold: true }

pub fn draw(size: (Int, Int), app: App) -> Frame {
  items = app.preview.navigation.scene.items
  var sheet = Sheet(size, app.design().screen, app.selected.map(index => items[index].rect))
  line_art.draw_lines(edit sheet, app)

  groups = app.design().groups()
  for index in drawing_order(app) {
    group = items[index].group.map(
      name => groups.find_where(listed => listed == name) else panic("a control's group is listed")
    )
    draw_item(edit sheet, items[index], marks_for(app, index, group))
  }

  line_art.draw_exits(edit sheet, app)

  // The warnings come last, so that a control that overlaps another can't cover them.
  navigation = app.preview.navigation.value
  for index in navigation.dead_ends() { draw_warning(edit sheet, items[index], "#") }
  for index in navigation.unreachable() { draw_warning(edit sheet, items[index], "✗") }
  line_art.draw_one_way_exits(edit sheet, app)
  sheet.frame
}

fn draw_warning(edit sheet: Sheet, item: Item, mark: Str) {
  sheet.put(item.rect.right() - 1, item.rect.row, mark, fault)
}

// Controls may overlap, so the selected one comes last. A hidden one is only drawn when it's
// selected.
fn drawing_order(app: App) -> List<Size> {
  items = app.preview.navigation.scene.items
  List
    .filled_by(items.size, index => Size(index))
    .filter(index => index == app.selected or items[index].state is not :hidden)
    .sorted_by(index => (index == app.selected, index == app.preview.highlight))
}

data Marks {
  is_selected: Bool,
  is_highlighted: Bool,
  is_start: Bool,
  is_unreachable: Bool,
  group: Size?,
}

fn marks_for(app: App, index: Size, group: Size?) -> Marks {
  // The controls that are drawn as faults are those on the table's list.
  claim result.is_unreachable == app.preview.navigation.value.unreachable().has(index)
  claim if result.is_highlighted { app.preview.navigation.scene.is_usable(index) }

  navigation = app.preview.navigation.value
  Marks {
    is_selected: index == app.selected,
    is_highlighted: index == app.preview.highlight,
    is_start: index == navigation.start,
    is_unreachable: navigation.is_unreachable(index),
    group,
  }
}

// Groups are lettered a to z, and then a2 to z2, and so on.
pub fn group_tag(group: Size) -> Text {
  letter = Char(u8('a' + group % 26))
  if group < 26 { "{letter}" } else { "{letter}{group / 26 + 1}" }
}

fn draw_item(edit sheet: Sheet, item: Item, marks: Marks) {
  rect = item.rect
  style = if marks.is_unreachable { fault } else { Style { dim: item.state is not :usable } }
  border: Border = if marks.is_selected { :selected } else { :plain }
  sheet.put_box(rect.column, rect.row, rect.width, rect.height, border, style)

  room = rect.width - 2
  face = Style { ..style, reverse: marks.is_highlighted }
  for row in rect.row + 1..rect.bottom() - 1 {
    sheet.put(rect.column + 1, row, " ".repeat(room), face)
  }

  label = tui.truncate(label_of(item), room)
  sheet.put(rect.column + 1 + (room - tui.display_width(label)) / 2, rect.middle().1, label, face)

  if marks.group is some(group) {
    sheet.put(rect.column, rect.bottom() - 1, group_tag(group), faint)
  }

  if marks.is_start {
    sheet.put(rect.column, rect.row, "@", Style { color: :green, bold: true })
  }
}

fn label_of(item: Item) -> Text {
  match item.state {
    :usable => item.name
    :disabled => "({item.name})"
    :hidden => "~{item.name}~"
  }
}
