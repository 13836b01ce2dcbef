// Exports the design that's on the screen, and says how that went. export.stet makes the tables,
// and tables_file.stet writes them.
import io
import ./editor { Editor }
import ./storage { Drift, Storage }
import ./tables_file

pub fn export_and_report(edit editor: Editor) {
  (design_path, tables_path) = (editor.design_path, editor.tables_path)

  // The warning comes first, so that a long path can't push it off the screen.
  if editor.storage.drift(design_path) is some(drift) {
    editor.app.add_notice("Warning: the design's file {warning_for(drift)}")
  }

  outcome = export_tables(design_path, tables_path, edit editor) catch e { "Not exported: {e}" }
  editor.app.add_notice(outcome)
}

table warning_for(drift: Drift) -> Str {
  :changed    => "has changed since this run opened or last saved it."
  :removed    => "had been removed. An export saves it again."
  :unreadable => "can no longer be read."
}

fn export_tables(design_path: Path, tables_path: Path, edit editor: Editor) -> Text {
  claim before tables_file.save(saved, _) {
    last io.is_same_file(design_path, saved) returned false
  }

  // An export that's refused for what's in its way doesn't save a new design either.
  claim before Storage.save(_, _, _, _) { tables_file.check(tables_path) returned _ }

  // Two names can only be compared once the design's file is there.
  claim before io.is_same_file(_, _) {
    last io.stat(design_path) returned some(_) or Storage.save(path: design_path) returned _
  }

  design = editor.app.preview.design
  if io.stat(design_path) is none {
    tables_file.check(tables_path)
    editor.storage.save(design_path, design)
  }

  if io.is_same_file(design_path, tables_path) {
    return "Not exported: that would overwrite the design."
  }

  tables_file.save(tables_path, design.value)
  "Exported {design.situations.size.with_noun("situation", "situations")} to {tables_path.display()}"
}
