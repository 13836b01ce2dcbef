// kiosk-paths DESIGN
//
// Opens a design, and shows it on the terminal until the user quits.
import cli
import io
import screen_io { ScreenIo }
import terminal
import extra/term_ui as ui
import ./app { App }
import ./storage
import ./view

// Shows where each arrow key moves the highlight on a kiosk's screen.
data Options { design: cli.File }

Options is cli.Cli { design as "DESIGN" }

// How long the program has to finish after a signal such as SIGTERM.
const time_to_stop = 5s

// Takes over the terminal, runs the view until it ends, and then puts the terminal back.
fn run_on_screen(edit app: App) -> ui.Ending {
  (ending, received) = terminal.full_screen(time_to_stop, screen => with ScreenIo = screen.io() {
    ui.run(
      edit app,
      ui.Options { uses_mouse: false, uses_alt: false },
      (edit draft, edit provider) => with ui.View = edit provider { view.show(edit draft) },
    )
  })

  // If a signal stopped the program, it exits by that signal once main has returned.
  if received is some(signal) { Signals.exit_with_signal(signal) }
  ending
}

fn main() -> u8 {
  options = cli.read<Options>("kiosk-paths") catch e { return cli.report(e) }
  design = storage.load(options.design.path()) catch e {
    return io.report(1, "kiosk-paths: can't open the design: {e}")
  }

  var app = App(design)
  ending = run_on_screen(edit app) catch e {
    return io.report(1, "kiosk-paths: can't use the terminal: {e}")
  }

  match ending {
    :quit => 0
    :interrupted => 130  // as a shell reports Ctrl-C
  }
}
