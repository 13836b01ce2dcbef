// What each key does.
import extra/term_ui as ui
import extra/tui
import ./app { App }
import ./autosave
import ./commands
import ./editor { Editor }
import ./exporting
import ./geometry { Arrow }
import ./help
import ./menus
import ./overrides { Scope }
import ./questions
import ./report

// How many cells an arrow drags while Shift is held.
pub const long_step = 5

table key_of(arrow: Arrow) -> tui.Key {
  :up    => :up
  :down  => :down
  :left  => :left
  :right => :right
}

fn pressed_arrow(mods: tui.Mods = :plain) -> Arrow? {
  var pressed: Arrow? = none
  for arrow in Arrow.all {
    if ui.is_pressed(key_of(arrow), mods: mods) { pressed = arrow }
  }

  pressed
}

fn is_typed(char: Char) -> Bool { ui.is_pressed(:char(char)) }

pub fn walking(edit app: App) {
  if pressed_arrow() is some(arrow) { app.press(arrow) }
  if ui.is_pressed(:home) { app.go_to_start() }
  if ui.is_pressed(:tab) { app.select_next(1) }
  if ui.is_pressed(:tab, mods: :shift) { app.select_next(-1) }
  if is_typed(']') { app.show_next_situation(1) }
  if is_typed('[') { app.show_next_situation(-1) }
  if is_typed('m') { app.toggle_mirror() }
  if is_typed('l') { app.shows_all_links = not app.shows_all_links }
  if is_typed('c') {
    app.mode = :reading("Check", Frozen.of(report.rows(app.design())))
  }

  if is_typed('?') { app.mode = :reading("Keys", Frozen.of(help.rows())) }
  if is_typed('q') { ui.quit() }
  design_keys(edit app)
  situation_keys(edit app)
  if app.selected is not none { control_keys(edit app) }
}

fn design_keys(edit app: App) {
  if is_typed('a') { questions.ask(edit app, :new_control) }
  if is_typed('Z') { app.start_placing(:screen) }
  if is_typed('f') { commands.repair_shown(edit app) }
  if is_typed('F') { commands.repair_all(edit app) }
  if is_typed('u') { app.undo() }
  if is_typed('U') { app.redo() }
}

fn situation_keys(edit app: App) {
  if is_typed('n') { questions.ask(edit app, :new_situation) }
  if is_typed('R') {
    questions.ask(edit app, :situation_name, app.preview.situation().name)
  }

  if is_typed('X') { commands.remove_situation(edit app) }
}

fn control_keys(edit app: App) {
  if is_typed('p') { app.start_placing(:position) }
  if is_typed('z') { app.start_placing(:size) }
  if is_typed('/') { menus.open(edit app, :find) }
  if is_typed('r') {
    questions.ask(edit app, :control_name, app.design().controls[app.selected_index()].name)
  }

  if is_typed('x') or ui.is_pressed(:delete) { commands.remove_control(edit app) }
  if is_typed('o') { app.mode = :awaiting_arrow(:shared) }
  if is_typed('O') { app.mode = :awaiting_arrow(:own) }
  if is_typed('g') { menus.open(edit app, :group) }
  if is_typed('k') { commands.toggle_group_order(edit app) }
  if is_typed('s') { commands.start_here(edit app) }
  if is_typed('h') { commands.toggle_control(edit app, :hidden) }
  if is_typed('d') { commands.toggle_control(edit app, :disabled) }
  if is_typed('H') { commands.toggle_group(edit app, :hidden) }
  if is_typed('D') { commands.toggle_group(edit app, :disabled) }
}

// These work while walking too. They're apart from the rest so that the view needs no files.
pub fn file_keys(edit editor: Editor) {
  if editor.app.mode is not :walking { return }
  if is_typed('e') { exporting.export_and_report(edit editor) }
  if is_typed('W') { autosave.overwrite(edit editor) }
}

pub fn placing(edit app: App) {
  if pressed_arrow() is some(arrow) { app.drag(arrow, 1) }
  if pressed_arrow(:shift) is some(arrow) { app.drag(arrow, long_step) }
  if ui.is_pressed(:enter) { app.accept_placing() }
  if ui.is_pressed(:escape) { app.cancel_placing() }
}

pub fn awaiting_arrow(edit app: App, scope: Scope) {
  if pressed_arrow() is some(arrow) { menus.open(edit app, :override(arrow, scope)) }
  if ui.is_pressed(:escape) { app.mode = :walking }
}
