// Runs the real main on a simulated machine, where waiting takes no time, for the tests of several
// modules.
import file_details
import io
import system
import extra/tui
import server/scenarios {
  HostProcess, becomes_true, main_host, read_file, read_file_bytes, start_command, wait, write_file,
}
import ./design { Design }
import ./main
import ./samples { station_json }

const leave_full_screen = "\x1b[?1049l"

// Runs the scene on a machine that has the program, and an empty folder.
pub fn on_machine(scene: fn()) { scenarios.run(main.main, autostart: false, scene) }

pub fn screen(program: HostProcess) -> Text {
  var pane = tui.Pane.new(80, 24, 0)
  _ = pane.push(program.terminal_output().bytes)
  pane.frame(0).text()
}

// Types the keys, and waits for the screen to show the text.
pub fn press(program: HostProcess, keys: Str, expected: Str) {
  program.type_text(keys)
  expect becomes_true(5s, () => screen(program).contains(expected))
}

// Types the keys, and returns the screen once a lone Esc among them would have been handled.
pub fn screen_after(program: HostProcess, keys: Str) -> ignorable Text {
  program.type_text(keys)
  wait(100ms)
  screen(program)
}

pub fn start(arguments: Str = "kiosk.json") -> HostProcess {
  program = start_command(arguments, has_terminal: true)
  press(program, "", "Situation")
  program
}

// Starts the program on a fresh copy of the example, in kiosk.json.
pub fn start_example(arguments: Str = "kiosk.json") -> HostProcess {
  write_file("kiosk.json", station_json)
  start(arguments)
}

pub fn holds(name: Str, contents: [u8]) -> Bool { read_file_bytes(name) == copy contents }

pub fn saved_names() -> List<Text> {
  design = Design.from_json(read_file("kiosk.json") else return []) catch e {
    panic("damaged: {e}")
  }

  design.controls.map(control => control.name)
}

// Ends the run by a key, or by "signal", and returns its exit code and what it printed once it had
// put the terminal back.
pub fn finish(program: HostProcess, ending: Str) -> (Int?, Text) {
  if ending == "signal" { program.signal(:term) } else { program.type_text(ending) }
  code = program.wait_for_exit(5s)
  output = program.terminal_output()
  (_, some(after)) = output.cut_text(leave_full_screen) else panic("it kept the screen")
  (code, after.replace("\r\n", "\n"))
}

pub const changed = "another program has changed the file"

// What the designer does, or another program does to her file.
pub type Event = edit_design | undo | overwrite | export | replace_file | remove_file

pub fn make_unreadable(path: Path) {
  main_host().edit_disk(disk => with Fs, Disk, FileInfo, FileControl = edit disk {
    file_details.chmod(path, 0o200)
  })
}

pub fn make_pipe(path: Path) {
  main_host().edit_disk(disk => with Fs, Disk, FileInfo, FileControl = edit disk {
    file_details.make_pipe(path, 0o600)
  })
}

pub fn make_link(path: Path, target: Path) {
  main_host().edit_disk(disk => with Fs, Disk, FileInfo, FileControl = edit disk {
    file_details.make_symlink(target, path)
  })
}

pub fn fill_disk() { main_host().edit_disk(disk => disk.free_bytes = 0) }

pub fn modified(path: Path) -> system.FileTime {
  var stat: io.Stat? = none
  main_host()
    .edit_disk(disk => with Fs, Disk, FileInfo, FileControl = edit disk { stat = io.stat(path) })

  stat?.modified else panic("there's no such file")
}
