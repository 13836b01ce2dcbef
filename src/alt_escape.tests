import server/scenarios { read_file }
import ./design { Design }
import ./desk { Desk, station_after }
import ./runs { finish, on_machine, saved_names, screen, screen_after, start_example }
import ./samples { station }

test "Alt doesn't close a dialog or a menu, or run a command, and Esc alone still closes them"
    with scenarios {
  on_machine(() => {
    program = start_example()
    for keys in ["r", "\x1b\x7f", "\x15", "Express\r", "\x1bx"] { screen_after(program, keys) }
    expect screen_after(program, "/").contains("Find a control")
    expect screen_after(program, "\x1bf").contains("Find a control")
    expect not screen_after(program, "\x1b").contains("Find a control")
    expect finish(program, "q") == (0, "") and saved_names().size == 11
    expect read_file("kiosk.json") == station_after("r\x15Express\r").to_json()
  })
}

test "Alt-B, Alt-F and Alt-D work on the words of a name" {
  (alt_b, alt_f, alt_d) = ("\x1bb", "\x1bf", "\x1bd")
  var desk = Desk(station())
  desk.press("/Start pump\rr{alt_b}{alt_d}now\r")
  expect desk.app.selected_control()?.name == "Start now"
  desk.press("r{alt_b}{alt_b}{alt_f} it\r")
  expect desk.app.selected_control()?.name == "Start it now"
}

// Returns what terminals send for each key with Alt. Most put Esc before the key's own bytes, and
// some give the special keys a modifier.
fn alt_keys() -> List<Text> {
  special = ["[A", "[B", "[C", "[D", "OA", "[H", "[F", "[Z", "[3~", "[5~", "[6~", "[1;2C"]
  modified = ["[1;3A", "[1;3B", "[1;3C", "[1;3D", "[1;4C", "[1;3H", "[3;3~", "[13;3u", "[27;3u"]
  List.filled_by(128, code => "\x1b{Char(u8(code))}")
    + ["\x1bé"]
    + special.map(key => "\x1b\x1b{key}")
    + modified.map(key => "\x1b{key}")
}

test "no key that's pressed with Alt closes what's open, or runs a command" with scenarios {
  set_time_limit(120s)
  opening = each("", "a", "n", "/", "g", "o", "O", "o\x1b[B", "p\x1b[C", "Z", "c", "?")
  on_machine(() => {
    program = start_example()
    (walking, opened) = (screen(program), screen_after(program, opening))
    for key in alt_keys() { expect (key, screen_after(program, key)) == (key, opened) }
    expect screen_after(program, "\x1b") == walking and finish(program, "q") == (0, "")
    expect Design.from_json(read_file("kiosk.json") else "") == station()
    expect read_file("kiosk.tables.json") is none
  })
}
