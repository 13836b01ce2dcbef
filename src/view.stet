// What the screen shows, and what each key does.
import extra/term_ui as ui
import ./app { App }

// This runs again after every key, so the state may only change inside a handler.
pub fn show(edit app: App) {
  ui.panel(
    "Kiosk {app.design().screen.width}x{app.design().screen.height}",
    height: :fill,
    () => ui.spacer(),
  )
  if ui.is_pressed(:char('q'), help: "quit") { ui.quit() }
  ui.key_help()
}
