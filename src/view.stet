// What the terminal shows.
import extra/term_ui as ui
import extra/tui { Style }
import ./app { App }
import ./dialogs
import ./keys
import ./picture
import ./side_panel

const min_panel_width = 26
const max_panel_width = 44

// This runs again after every key, so the state may only change inside a handler.
pub fn show(edit app: App) {
  ui.intercept_keys(event => {
    if event is not :key(:char('l'), :ctrl) { app.clear_notice() }  // Ctrl-L only redraws.
    false
  })

  mode = copy app.mode
  if mode is :reading(heading, rows) { return dialogs.page(edit app, heading, rows.value) }
  title(app)
  if not app.save_problem.is_empty() { ui.text(app.save_problem, style: picture.fault) }
  workspace(app)
  footer(app)
  match mode {
    :walking => keys.walking(edit app)
    :placing(_, _) => keys.placing(edit app)
    :awaiting_arrow(scope) => keys.awaiting_arrow(edit app, scope)
    :asking(question) => dialogs.ask(edit app, question)
    :choosing(menu) => dialogs.choose(edit app, menu)
    :reading(_, _) => {}
  }
}

// The last two rows say what the keys do now. A notice takes the place of the first.
fn footer(app: App) {
  (first, second) = hints(app)
  if app.notice.is_empty() or app.mode is :asking(_) {
    ui.label(first, style: Style { dim: app.mode is :walking })
  } else {
    ui.text(app.notice, style: Style { color: :yellow })
  }

  ui.label(second, style: picture.faint)
}

fn hints(app: App) -> (Text, Text) {
  match app.mode {
    :walking if app.selected is none => ("", "a add the first control  ? all keys  q quit")
    :walking => (
      "a add  p place  g group  o override  h hide  d disable  n new situation  u undo",
      "←↑↓→ walk  Tab select  [] situation  m mirror  c check  e export  ? keys  q quit",
    )
    :placing(handle, _) => (
      "{handle.title} with the arrows",
      "Shift-arrow {keys.long_step} cells  Enter done  Esc put back",
    )
    :awaiting_arrow(:shared) => ("Press the arrow that you want to override", "Esc cancel")
    :awaiting_arrow(:own) =>
      ("Press the arrow that you want to override in this table", "Esc cancel")
    :asking(_) | :choosing(_) | :reading(_, _) => ("", "")
  }
}

fn title(app: App) {
  preview = app.preview
  place = "{preview.situation_index + 1}/{app.design().situations.size}"
  ui.label(" Situation {place}: {preview.situation().name} ({preview.layout.title})", style: Style {
    bold: true,
  })
}

// The panel grows into whatever room the kiosk and its outline leave.
fn workspace(app: App) {
  ui.with_size((columns, rows) => ui.row(height: :fill, () => {
    ui.canvas((edit frame) => frame.put_frame(0, 0, picture.draw((frame.columns, frame.rows), app)))
    spare = columns - (app.design().screen.width + 2)
    side_panel.show(app, spare.clamp(min_panel_width, max_panel_width), rows)
  }))
}
