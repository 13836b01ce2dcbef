// What the screen shows, and what each key does.
import extra/term_ui as ui
import extra/tui { Style }
import ./app { App }
import ./dialogs
import ./geometry { Arrow }
import ./picture
import ./report
import ./side_panel

const min_panel_width = 26
const max_panel_width = 44

// This runs again after every key, so the state may only change inside a handler.
pub fn show(edit app: App) {
  if app.mode is :reading(heading, rows) { return dialogs.page(edit app, heading, rows.value) }
  title(app)
  workspace(app)
  ui.label(
    "arrows walk  Tab select  [ ] situation  m mirror  c check  q quit",
    style: picture.faint,
  )
  handle_keys(edit app)
}

fn title(app: App) {
  preview = app.preview
  place = "{preview.situation_index + 1}/{app.design().situations.size}"
  ui.label(" Situation {place}: {preview.situation().name} ({preview.layout.title})", style: Style {
    bold: true,
  })
}

// The panel grows into whatever room the kiosk and its outline leave.
fn workspace(app: App) {
  ui.with_size((columns, rows) => ui.row(height: :fill, () => {
    ui.canvas((edit frame) => frame.put_frame(0, 0, picture.draw((frame.columns, frame.rows), app)))
    spare = columns - (app.design().screen.width + 2)
    side_panel.show(app, spare.clamp(min_panel_width, max_panel_width), rows)
  }))
}

table key_of(arrow: Arrow) -> tui.Key {
  :up    => :up
  :down  => :down
  :left  => :left
  :right => :right
}

fn pressed_arrow() -> Arrow? {
  var pressed: Arrow? = none
  for arrow in Arrow.all {
    if ui.is_pressed(key_of(arrow)) { pressed = arrow }
  }

  pressed
}

fn is_typed(char: Char) -> Bool { ui.is_pressed(:char(char)) }

fn handle_keys(edit app: App) {
  if pressed_arrow() is some(arrow) { app.press(arrow) }
  if ui.is_pressed(:home) { app.go_to_start() }
  if ui.is_pressed(:tab) { app.select_next(1) }
  if ui.is_pressed(:tab, mods: :shift) { app.select_next(-1) }
  if is_typed(']') { app.show_next_situation(1) }
  if is_typed('[') { app.show_next_situation(-1) }
  if is_typed('m') { app.toggle_mirror() }
  if is_typed('l') { app.shows_all_links = not app.shows_all_links }
  if is_typed('c') {
    app.mode = :reading("Check", Frozen.of(report.rows(app.design())))
  }

  if is_typed('q') { ui.quit() }
}
