// Saving while the program runs. main.tests has the last save, as it ends.
import server/scenarios {
  HostProcess, becomes_true, main_host, power_loss, read_file, wait, write_file,
}
import ./design { Design }
import ./desk { Desk, escape, station_after }
import ./runs {
  changed, fill_disk, finish, on_machine, press, saved_names, screen, screen_after, start,
  start_example,
}
import ./samples { station }

// Types the keys, and kills the program once it shows the text, before the timer's next save.
fn kill_after(program: HostProcess, keys: Str, expected: Str) {
  program.type_text(keys)
  wait(save_interval / 2)
  expect screen(program).contains(expected)
  program.signal(:kill)
}

test "a design is saved as it changes, and is there the next time" with scenarios {
  on_machine(() => {
    first = start()
    press(first, "aPay\r\r", "7x3")
    expect becomes_true(1s, () => saved_names() == ["Pay"])
    first.signal(:kill)
    press(start(), "", "Pay")
  })
}

// A signal ends the program if it's busy for longer than time_to_stop. Nothing is slow in simulated
// time, so a kill stands in for that.
test "an edit is saved before the next key's work, which may be too slow for a signal to wait for"
    with scenarios {
  on_machine(() => {
    program = start_example()
    kill_after(program, "xc", "Check")
    expect not saved_names().has("Petrol")
  })
}

// Each of these leaves the program walking. A # stands for a name that's new.
const steps: List<Text> = [
  "a#\r\r", "r#\r", "x", "p\x1b[C\r", "z\x1b[B\x1b[B\r", "Z\x1b[C\r", "g#\r", "k", "o\x1b[Dstay\r",
  "O\x1b[Astay\r", "n#\r", "R#\r", "X", "h", "d", "H", "D", "s", "u", "U", "\t", "]", "m",
]

test "whatever edits came before a key, they're in the file once it's been handled" (
  choices: List<u8>,
) with scenarios {
  var keys = ""
  for at, choice in choices.first_items(8) {
    keys.add(steps[choice % steps.size].replace("#", "new{at}"))
  }

  on_machine(() => {
    kill_after(start_example(), "{keys}?", "Looking")
    expect Design.from_json(read_file("kiosk.json") else "") == station_after(keys)
  })
}

test "a key that saves the edit before it also clears that edit's notice" with scenarios {
  on_machine(() => {
    shown = screen_after(start_example(), "xe")
    expect shown.contains("Exported") and not shown.contains("Removed Petrol")
  })
}

test "saving doesn't change what the screen shows after any edit and one more key" with scenarios {
  keys = "{steps[each(0..steps.size)].replace("#", "new")}{each("l", "O", "u", "W")}"
  var desk = Desk(station())
  alone = desk.press(keys)
  on_machine(() => { expect screen_after(start_example(), keys) == alone })
}

test "of two runs on one file, the second doesn't overwrite the first until it's told to"
    with scenarios {
  on_machine(() => {
    (first, second) = (start(), start())
    press(first, "aOne\r\r", "7x3")
    expect becomes_true(1s, () => saved_names() == ["One"])
    press(second, "aTwo\r\r", "another program has changed the file")
    expect saved_names() == ["One"]

    second.type_text("W")
    expect becomes_true(
      1s,
      () => saved_names() == ["Two"] and not screen(second).contains("Not saved"),
    )
  })
}

test "an empty file that another program has made since a new design was opened is a change"
    with scenarios {
  on_machine(() => {
    program = start()
    write_file("kiosk.json", "")
    press(program, "aPay\r\r", changed)
    expect read_file("kiosk.json") == ""
  })
}

test "undoing an edit doesn't end a conflict, since the file still isn't the design"
    with scenarios {
  on_machine(() => {
    program = start_example()
    write_file("kiosk.json", `{ }`)
    press(program, "x", "another program has changed the file")
    press(program, "u", "10x3 at 1,0")
    expect screen(program).contains("another program has changed the file")
    program.type_text("W")
    expect becomes_true(1s, () => read_file("kiosk.json") == station().to_json())
  })
}

test "W and e do nothing on a page or in a name, while saving has stopped" with scenarios {
  on_machine(() => {
    program = start_example()
    write_file("kiosk.json", `{ }`)
    press(program, "h", "Not saved: {changed}")
    expect screen_after(program, "cWe").contains("Check")
    screen_after(program, escape)
    expect screen_after(program, "rWe").contains("PetrolWe")
    screen_after(program, escape)
    expect read_file("kiosk.json") == `{ }` and read_file("kiosk.tables.json") is none

    screen_after(program, "W")
    saved = Design.from_json(read_file("kiosk.json") else "")
    expect saved == station_after("h") and saved.situations[0].hidden.controls == ["Petrol"]
  })
}

test "when two runs save at once, one wins and the other says so" with scenarios {
  on_machine(() => {
    (first, second) = (start(), start())
    first.type_text("aOne\r\rq")
    second.type_text("aTwo\r\rq")
    codes = [first.wait_for_exit(5s), second.wait_for_exit(5s)]
    expect (codes == [0, 1] and saved_names() == ["One"])
      or (codes == [1, 0] and saved_names() == ["Two"])
  })
}

test "a full disk is reported, and the design is saved once there's room" with scenarios {
  on_machine(() => {
    program = start()
    fill_disk()
    press(program, "aPay\r\r", "Not saved")
    main_host().edit_disk(disk => disk.free_bytes = 1_000_000)
    expect becomes_true(1s, () => saved_names() == ["Pay"])
  })
}

test "an edit that's undone after its save failed isn't left in the file" with scenarios {
  failing_change = each(0..10)
  on_machine(() => {
    program = start_example()
    main_host().edit_disk(disk => disk.failing_changes = [failing_change])
    press(program, "x", "Removed Petrol")
    expect becomes_true(
      1s,
      () => screen(program).contains("Not saved") or not saved_names().has("Petrol"),
    )
    main_host().edit_disk(disk => disk.failing_changes = [])  // in case the save made fewer
    expect finish(program, "uq") == (0, "") and saved_names().has("Petrol")
  })
}

test "whatever fails during a save, the file is whole, and the design is saved or printed"
    with scenarios {
  on_machine(() => {
    program = start_example()
    before = saved_names()
    var code: Int? = none
    simulate(() => {
      program.type_text("xq")
      code = program.wait_for_exit(1m)
    })

    power_loss()
    expect saved_names() == before[1..] or (saved_names() == before and code != 0)
    if code == 1 {
      expect program.terminal_output().contains(`"name": "Diesel"`)
    }
  })
}
