// kiosk-paths DESIGN [--tables FILE]
//
// Opens a design on the terminal, and saves it as it changes.
import cli
import io
import screen_io { ScreenIo }
import terminal
import extra/term_ui as ui
import ./alt_escape { WithoutAltEscape }
import ./app { App }
import ./design { Design }
import ./storage { Drift, Storage }
import ./tables_file
import ./view

// Shows where each arrow key moves the highlight on a kiosk's screen. The design is saved in DESIGN
// as it changes.
data Options {
  design: cli.File,
  tables: cli.File?,  // where to export, in place of NAME.tables.json in the current folder
}

Options is cli.Cli { design as "DESIGN", tables as "--tables FILE" }

// Nothing else writes a file.
claim never uses files except [files.read, Storage.save, tables_file.save]
claim never uses tables_file.save except [export_tables]

// How long the program has to finish after a signal such as SIGTERM.
const time_to_stop = 5s

const save_interval = 300ms

type State { app: App, storage: Storage }

fn State.is_saved(self) -> Bool { @storage.holds(@app.design()) }

// Work goes on after a failure, and the timer tries the save again.
fn autosave(path: Path, edit state: State) {
  // Keys that are slow to handle hold up both the timer and a signal, so an edit is saved before
  // the next one. The steps of a placing come too quickly for that. This call is made even with
  // nothing to save, since the view's own handler would miss a key if this one went away during it.
  ui.intercept_keys(_ => {
    may_save = state.app.save_problem.is_empty() and state.app.mode is not :placing(_, true)
    if may_save and not state.is_saved() { save_or_warn(path, edit state) }
    false
  })

  if state.is_saved() { return state.app.save_problem.clear() }

  overwrites = state.app.mode is :walking and ui.is_pressed(:char('W'))
  if ui.every("save", save_interval) or overwrites { save_or_warn(path, edit state, overwrites) }
}

fn save_or_warn(path: Path, edit state: State, overwrites: Bool = false) {
  state.storage.save(path, state.app.preview.design, overwrites) catch e {
    state.app.save_problem = match e {
      storage.Conflict(conflict) => "Not saved: {conflict}. W overwrites it."
      io.Error(problem) => "Not saved: {problem}"
    }
  }
}

fn export_tables(design_path: Path, tables_path: Path, edit state: State) -> Text {
  claim before tables_file.save(saved, _) {
    last io.is_same_file(design_path, saved) returned false
  }

  // An export that's refused for what's in its way doesn't save a new design either.
  claim before Storage.save(_, _, _, _) { tables_file.check(tables_path) returned _ }

  // Two names can only be compared once the design's file is there.
  claim before io.is_same_file(_, _) {
    last io.stat(design_path) returned some(_) or Storage.save(path: design_path) returned _
  }

  design = state.app.preview.design
  if io.stat(design_path) is none {
    tables_file.check(tables_path)
    state.storage.save(design_path, design)
  }

  if io.is_same_file(design_path, tables_path) {
    return "Not exported: that would overwrite the design."
  }

  tables_file.save(tables_path, design.value)
  "Exported {design.situations.size.with_noun("situation", "situations")} to {tables_path.display()}"
}

table warning_for(drift: Drift) -> Str {
  :changed    => "has changed since this run opened or last saved it."
  :removed    => "had been removed. An export saves it again."
  :unreadable => "can no longer be read."
}

fn export_on_request(design_path: Path, tables_path: Path, edit state: State) {
  if state.app.mode is :walking and ui.is_pressed(:char('e')) {
    // The warning comes first, so that a long path can't push it off the screen.
    if state.storage.drift(design_path) is some(drift) {
      state.app.add_notice("Warning: the design's file {warning_for(drift)}")
    }

    outcome = export_tables(design_path, tables_path, edit state) catch e { "Not exported: {e}" }
    state.app.add_notice(outcome)
  }
}

fn tables_path_for(options: Options) -> Path {
  if options.tables is some(file) { return file.path() }
  (before, after) = options.design.text().cut_last('/')
  "./{(after else before).trim_suffix(".json")}.tables.json"
}

// Takes over the terminal, runs the view until it ends, and then puts the terminal back.
fn run_on_screen(path: Path, tables_path: Path, edit state: State) -> ui.Ending {
  options = ui.Options { uses_mouse: false }
  (ending, received) = terminal.full_screen(time_to_stop, screen => with ScreenIo = screen.io() {
    with ScreenIo = WithoutAltEscape {} {
      ui.run(edit state, options, (edit draft, edit provider) => with ui.View = edit provider {
        autosave(path, edit draft)  // This comes first, so that the view shows how it went.
        view.show(edit draft.app)
        export_on_request(path, tables_path, edit draft)
      })
    }
  })

  // If a signal stopped the program, it exits by that signal once main has returned.
  if received is some(signal) { Signals.exit_with_signal(signal) }
  ending
}

pub fn main() -> u8 {
  claim after run_on_screen(_, _, _) returned _ {
    Storage.finish returned _ or Console.print called
  }

  options = cli.read<Options>("kiosk-paths") catch e { return cli.report(e) }
  path = options.design.path()
  opened = storage.open(path) catch e {
    return io.report(1, "kiosk-paths: can't open the design: {e}")
  }

  var state = State { app: App(opened.saved.value), storage: opened }
  exit_code: u8 = match run_on_screen(path, tables_path_for(options), edit state) {
    :quit => 0
    :interrupted => 130  // as a shell reports Ctrl-C
  } catch e {
    io.report(1, "kiosk-paths: can't use the terminal: {e}")
  }

  // However it ended, the design is either saved or printed.
  state.storage.finish(path, state.app.preview.design) catch e {
    Console.print(state.app.design().to_json().trim_end())
    return io.report(1, "kiosk-paths: the design was printed, because it couldn't be saved: {e}")
  }

  exit_code
}
