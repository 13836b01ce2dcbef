// How a run starts, and how it ends.
import server/scenarios {
  HostProcess, becomes_true, main_host, read_file, remove_file, run_command, wait, write_file,
}
import ./autosave { save_interval }
import ./design { Design }
import ./desk { override_keys, station_after }
import ./runs {
  Event, changed, fill_disk, finish, holds, make_pipe, make_unreadable, on_machine, press,
  saved_names, screen, start, start_example,
}
import ./samples { station_json }

test "a file that isn't a design is refused, and left alone" with scenarios {
  on_machine(() => {
    write_file("kiosk.json", "shopping list")
    result = run_command("kiosk.json")
    expect result.exit_code == 1 and result.stderr.contains("can't open the design")
    expect read_file("kiosk.json") == "shopping list"
  })
}

test "it says so if there's no terminal" with scenarios {
  on_machine(() => {
    result = run_command("kiosk.json")
    expect result.exit_code == 1 and result.stderr.contains("can't use the terminal")
  })
}

fn printed_with_reason(design: Design, reason: Str) -> Text {
  "{design.to_json()}kiosk-paths: the design was printed, because it couldn't be saved: {reason}\n"
}

test "the last change is saved, and the terminal put back, however the program ends"
    with scenarios {
  (ending, code) = each(("q", 0), ("\x03", 130), ("signal", 143))
  on_machine(() => {
    program = start()
    press(program, "aPay\r\r", "7x3")
    expect finish(program, ending) == (code, "") and saved_names() == ["Pay"]
  })
}

test "looking at a design doesn't rewrite its file" with scenarios {
  on_machine(() => {
    write_file("kiosk.json", `{ }`)
    program = start()
    expect finish(program, "m]q") == (0, "") and read_file("kiosk.json") == `{ }`
  })
}

test "a design that can't be saved is printed at the end" with scenarios {
  (ending, code) = each(("q", 1), ("\x03", 1), ("signal", 143))
  on_machine(() => {
    program = start()
    fill_disk()
    press(program, "aPay\r\r", "7x3")
    (exit_code, printed) = finish(program, ending)
    expect exit_code == code and printed.contains(`"name": "Pay"`)
  })
}

fn save_override(program: HostProcess) {
  program.type_text(override_keys)
  expect becomes_true(1s, () => read_file("kiosk.json") == station_after(override_keys).to_json())
}

test "a saved design is printed at the end if another program has put the old file back"
    with scenarios {
  (ending, code) = each(("q", 1), ("\x03", 1), ("signal", 143))
  on_machine(() => {
    program = start_example()
    save_override(program)
    write_file("kiosk.json", station_json)
    expect finish(program, ending)
      == (code, printed_with_reason(station_after(override_keys), changed))
    expect holds("kiosk.json", station_json)
  })
}

test "a saved design is saved again at the end if its file has been removed" with scenarios {
  (ending, code) = each(("q", 0), ("\x03", 130), ("signal", 143))
  on_machine(() => {
    program = start_example()
    save_override(program)
    remove_file("kiosk.json")
    expect finish(program, ending) == (code, "")
    expect read_file("kiosk.json") == station_after(override_keys).to_json()
  })
}

test "a saved design is printed at the end if a second run has overwritten it" with scenarios {
  on_machine(() => {
    (first, second) = (start_example(), start())
    save_override(first)
    press(second, "/Help\rx", changed)
    expect finish(second, "Wq") == (0, "")
    expect finish(first, "q") == (1, printed_with_reason(station_after(override_keys), changed))
    expect read_file("kiosk.json") == station_after("/Help\rx").to_json()
  })
}

test "a run that only looks ends quietly, whatever became of the file" with scenarios {
  by_hand: Text? = each(some("half an edit"), none)
  on_machine(() => {
    program = start_example()
    press(program, "\x1b[Bm]", "Out of paper (right to left)")
    if by_hand is some(text) { write_file("kiosk.json", text) } else { remove_file("kiosk.json") }
    expect finish(program, "q") == (0, "") and read_file("kiosk.json") == by_hand
  })
}

test "whatever happens to the file, an edited design ends in it or printed, and only W overwrites" (
  events: List<Event>,
  choice: u8,
) with scenarios {
  (ending, quiet_code, failing_code) =
    [("q", 0, 1), ("\x03", 130, 1), ("signal", 143, 143)][choice % 3]
  on_machine(() => {
    program = start_example()

    // `theirs` is another program's change, for as long as it has to stay in the file.
    var keys = "", theirs: Text? = none, has_work = false
    for at, event in events.first_items(8) {
      var typed = ""
      match event {
        :edit_design => (typed, has_work) = ("n{at}\r", true)
        :undo => typed = "u"
        :overwrite => {
          typed = "W"
          if screen(program).contains("W overwrites it") { theirs = none }
        }
        :export => {
          typed = "e"
          if read_file("kiosk.json") is none { has_work = true }
        }
        :replace_file => {
          other = station_after("nTheirs{at}\r").to_json()
          write_file("kiosk.json", other)
          theirs = other
        }
        :remove_file => {
          remove_file("kiosk.json")
          theirs = none
        }
      }

      program.type_text(typed)
      keys.add(typed)
      wait(2 * save_interval)
      if theirs is not none { expect read_file("kiosk.json") == theirs }
    }

    (design, before) = (station_after(keys), read_file("kiosk.json"))
    expect finish(program, ending)
      == if has_work and theirs is not none {
        (failing_code, printed_with_reason(design, changed))
      } else {
        (quiet_code, "")
      }

    expect read_file("kiosk.json")
      == if has_work and theirs is none { design.to_json() } else { before }
  })
}

test "a saved design is printed at the end if its file can't be read, or can't be saved again"
    with scenarios {
  fault = each("unreadable", "pipe", "full")
  on_machine(() => {
    program = start_example()
    save_override(program)
    if fault != "unreadable" { remove_file("kiosk.json") }
    match fault {
      "full" => fill_disk()
      "pipe" => make_pipe("kiosk.json")
      else => make_unreadable("kiosk.json")
    }

    reason = match fault {
      "full" => `"kiosk.json": the disk is full`
      "pipe" => changed
      else => `"kiosk.json": access is denied`
    }

    expect finish(program, "q") == (1, printed_with_reason(station_after(override_keys), reason))
  })
}

fn disk_changes() -> Int {
  var count = 0
  main_host().edit_disk(disk => count = disk.changes_tried)
  count
}

test "a file that's as it was last saved isn't written again at the end" with scenarios {
  on_machine(() => {
    program = start_example()
    save_override(program)
    wait(1s)
    before = disk_changes()
    expect finish(program, "q") == (0, "") and disk_changes() == before
  })
}
