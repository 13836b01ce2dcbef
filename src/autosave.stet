// Saves the design as it changes, and says on the screen if that fails.
import io
import extra/term_ui as ui
import ./editor { Editor }
import ./storage

pub const save_interval = 300ms

// Work goes on after a failure, and the timer tries the save again.
pub fn keep_saved(edit editor: Editor) {
  // Keys that are slow to handle hold up both the timer and a signal, so an edit is saved before
  // the next one. The steps of a placing come too quickly for that. This call is made even with
  // nothing to save, since the view's own handler would miss a key if this one went away during it.
  ui.intercept_keys(_ => {
    may_save = editor.app.save_problem.is_empty() and editor.app.mode is not :placing(_, true)
    if may_save and not editor.is_saved() { save_or_warn(edit editor) }
    false
  })

  if editor.is_saved() { return editor.app.save_problem.clear() }
  if ui.every("save", save_interval) { save_or_warn(edit editor) }
}

// Saves a design that isn't saved yet, even over another program's change.
pub fn overwrite(edit editor: Editor) {
  if not editor.is_saved() { save_or_warn(edit editor, overwrites: true) }
}

fn save_or_warn(edit editor: Editor, overwrites: Bool = false) {
  editor.storage.save(editor.design_path, editor.app.preview.design, overwrites) catch e {
    editor.app.save_problem = match e {
      storage.Conflict(conflict) => "Not saved: {conflict}. W overwrites it."
      io.Error(problem) => "Not saved: {problem}"
    }
  }
}
