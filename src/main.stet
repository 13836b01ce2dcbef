// kiosk-paths DESIGN [--tables FILE]
//
// Opens a design on the terminal, and saves it as it changes.
import cli
import io
import screen_io { ScreenIo }
import terminal
import extra/term_ui as ui
import ./alt_escape { WithoutAltEscape }
import ./app { App }
import ./autosave
import ./editor { Editor }
import ./exporting
import ./keys
import ./storage { Storage }
import ./tables_file
import ./view

// Shows where each arrow key moves the highlight on a kiosk's screen. The design is saved in DESIGN
// as it changes.
data Options {
  design: cli.File,
  tables: cli.File?,  // where to export, in place of NAME.tables.json in the current folder
}

Options is cli.Cli { design as "DESIGN", tables as "--tables FILE" }

// Nothing else writes a file.
claim never uses files except [files.read, Storage.save, tables_file.save]
claim never uses tables_file.save except [exporting.export_tables]

// How long the program has to finish after a signal such as SIGTERM.
const time_to_stop = 5s

fn tables_path_for(options: Options) -> Path {
  if options.tables is some(file) { return file.path() }
  (before, after) = options.design.text().cut_last('/')
  "./{(after else before).trim_suffix(".json")}.tables.json"
}

// Takes over the terminal, runs the view until it ends, and then puts the terminal back.
fn run_on_screen(edit editor: Editor) -> ui.Ending {
  options = ui.Options { uses_mouse: false }
  (ending, received) = terminal.full_screen(time_to_stop, screen => with ScreenIo = screen.io() {
    with ScreenIo = WithoutAltEscape {} {
      ui.run(edit editor, options, (edit draft, edit provider) => with ui.View = edit provider {
        autosave.keep_saved(edit draft)  // This comes first, so that the view shows how it went.
        view.show(edit draft.app)
        keys.file_keys(edit draft)
      })
    }
  })

  // If a signal stopped the program, it exits by that signal once main has returned.
  if received is some(signal) { Signals.exit_with_signal(signal) }
  ending
}

pub fn main() -> u8 {
  claim after run_on_screen(_) returned _ { Storage.finish returned _ or Console.print called }

  options = cli.read<Options>("kiosk-paths") catch e { return cli.report(e) }
  path = options.design.path()
  opened = storage.open(path) catch e {
    return io.report(1, "kiosk-paths: can't open the design: {e}")
  }

  var editor = Editor {
    app: App(opened.saved.value),
    storage: opened,
    design_path: path,
    tables_path: tables_path_for(options),
  }

  exit_code: u8 = match run_on_screen(edit editor) {
    :quit => 0
    :interrupted => 130  // as a shell reports Ctrl-C
  } catch e {
    io.report(1, "kiosk-paths: can't use the terminal: {e}")
  }

  // However it ended, the design is either saved or printed.
  editor.storage.finish(path, editor.app.preview.design) catch e {
    Console.print(editor.app.design().to_json().trim_end())
    return io.report(1, "kiosk-paths: the design was printed, because it couldn't be saved: {e}")
  }

  exit_code
}
