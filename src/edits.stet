// Changes to a design's controls. Each may leave the design invalid, so the caller makes it on a
// copy, and checks that.
import extra/tui
import ./design { Control, Design, Name, Override, OwnOverride, Situation }
import ./geometry { Arrow, Rect, Screen, max_length, min_length }
import ./scene { Layout }
import ./staging

// The room that's left around a new control, for its links.
const spare_columns = 4
const spare_rows = 2

// Adds a control that's as wide as its name, in the first clear place, or else at the top left.
pub fn add_control(edit design: Design, name: Name) {
  width = min(tui.display_width(name) + 4, design.screen.width)
  corner = Rect { column: 0, row: 0, width, height: min_length }
  design.controls.push(Control { name, rect: first_clear_place(design, corner) else corner })
}

fn first_clear_place(design: Design, wanted: Rect) -> Rect? {
  for row in 0..=design.screen.height - wanted.height {
    in_row = design.controls
      .map(control => control.rect)
      .filter(
        rect => rect.row < row + wanted.height + spare_rows and row < rect.bottom() + spare_rows
      )
    var column = 0
    for rect in in_row.sorted_by(rect => rect.column) {
      if column + wanted.width + spare_columns <= rect.column { break }
      column = max(column, rect.right() + spare_columns)
    }

    if column + wanted.width <= design.screen.width { return Rect { ..wanted, column, row } }
  }

  none
}

// Renames a control wherever it's named.
pub fn rename_control(edit design: Design, index: Size, name: Name) {
  former = replace(edit design.controls[index].name, name)
  for edit control in design.controls {
    for edit override in control.overrides {
      if override.to == former { override.to = name }
    }
  }

  for edit situation in design.situations {
    if situation.start == former { situation.start = name }
    rename_in(edit situation.hidden.controls, former, name)
    rename_in(edit situation.disabled.controls, former, name)
    for edit own in situation.own_overrides {
      if own.control == former { own.control = name }
      if own.to == former { own.to = name }
    }
  }
}

fn rename_in(edit names: List<Name>, former: Name, name: Name) {
  for edit listed in names {
    if listed == former { listed = name }
  }
}

// The overrides that lead to it go too, so those arrows go by position again.
pub fn remove_control(edit design: Design, index: Size) {
  name = design.controls.remove(index).name
  for edit control in design.controls { control.overrides.retain(override => override.to != name) }
  for edit situation in design.situations {
    if situation.start == name { situation.start = none }
    situation.hidden.controls.retain(listed => listed != name)
    situation.disabled.controls.retain(listed => listed != name)
    situation.own_overrides.retain(own => own.control != name and own.to != name)
  }

  forget_empty_groups(edit design)
}

pub fn set_group(edit design: Design, index: Size, group: Name?) {
  design.controls[index].group = group
  forget_empty_groups(edit design)
}

fn forget_empty_groups(edit design: Design) {
  groups = Set.of(design.groups())
  design.unmirrored_groups.retain(group => groups.has(group))
  for edit situation in design.situations {
    situation.hidden.groups.retain(group => groups.has(group))
    situation.disabled.groups.retain(group => groups.has(group))
  }
}

pub fn clear_override(edit design: Design, index: Size, arrow: Arrow, mirrored_only: Bool) {
  design.controls[index].overrides.retain(override => not override.is_for(arrow, mirrored_only))
}

pub fn set_override(edit design: Design, index: Size, take override: Override) {
  clear_override(edit design, index, override.arrow, override.mirrored_only)
  design.controls[index].overrides.push(override)
}

pub fn clear_own_override(edit situation: Situation, layout: Layout, control: Name, arrow: Arrow) {
  claim staging.keeps_other_layout(old situation, situation, layout)
  claim staging.drops_own_override(old situation, situation, layout, control, arrow)

  spec before = situation
  situation.own_overrides.retain(own => not own.is_for(layout, control, arrow))
  proof staging.drop_keeps_other_layout(before, situation, layout, control, arrow)
}

// One that's replaced keeps its place, so that making it again changes nothing.
pub fn set_own_override(edit situation: Situation, take own: OwnOverride) {
  claim staging.keeps_other_layout(old situation, situation, (old own).layout)

  edit listed = situation.own_overrides
  match listed.find_where(other => other.is_for(own.layout, own.control, own.arrow)) {
    some(at) => listed[at] = own
    none => listed.push(own)
  }
}

// Takes the name out of the list if it's there, and otherwise puts it in.
pub fn toggle(edit names: List<Name>, name: Name) {
  if names.has(name) { names.retain(listed => listed != name) } else { names.push(name) }
}

// What the arrows change while a control is being placed.
pub table Handle | title: Str {
  position       | "Move the control"
  size           | "Resize the control"
  screen         | "Resize the kiosk's screen"
}

// Drags the handle so many cells, or as far as there's room. Only the screen needs no `selected`.
pub fn drag(edit design: Design, handle: Handle, selected: Size?, arrow: Arrow, cells: Int) {
  (columns, rows) = (arrow.columns * cells, arrow.rows * cells)
  if handle is :screen { return resize_screen(edit design, columns, rows) }
  screen = design.screen
  edit rect = design.controls[selected else panic("a control is selected")].rect
  if handle is :position {
    rect.column = (rect.column + columns).clamp(0, screen.width - rect.width)
    rect.row = (rect.row + rows).clamp(0, screen.height - rect.height)
  } else {
    rect.width = (rect.width + columns).clamp(min_length, screen.width - rect.column)
    rect.height = (rect.height + rows).clamp(min_length, screen.height - rect.row)
  }
}

fn resize_screen(edit design: Design, columns: Int, rows: Int) {
  min_width = design.controls.map(control => control.rect.right()).max() else min_length
  min_height = design.controls.map(control => control.rect.bottom()).max() else min_length
  design.screen = Screen {
    width: (design.screen.width + columns).clamp(min_width, max_length),
    height: (design.screen.height + rows).clamp(min_height, max_length),
  }
}
