import json
import sim
import server/scenarios {
  HostProcess, becomes_true, main_host, read_file, read_file_bytes, remove_file, wait, write_file,
}
import ./autosave { save_interval }
import ./design { Design }
import ./desk { override_keys, station_after }
import ./export
import ./runs {
  Event, changed, finish, holds, make_link, make_pipe, make_unreadable, modified, on_machine, press,
  saved_names, screen, screen_after, start, start_example,
}
import ./samples { Sketch, sketched, station, station_json }

test "e exports the tables, to a file named after the design or to the one that was asked for"
    with scenarios {
  (arguments, output) =
    each(("kiosk.json", "kiosk.tables.json"), ("kiosk.json --tables out", "out"))
  on_machine(() => {
    press(start_example(arguments), "e", "Exported 4 situations")
    expect read_file(output) == export.to_json(station())
  })
}

test "an export has the design that's on the screen, even if that isn't saved" with scenarios {
  on_machine(() => {
    program = start_example()
    write_file("kiosk.json", `{ }`)
    press(program, "xe", "Exported 4 situations")
    expect read_file("kiosk.tables.json") == export.to_json(station_after("x"))
    expect read_file("kiosk.json") == `{ }`
  })
}

test "a design that has no file yet is saved by its export" with scenarios {
  on_machine(() => {
    press(start(), "e", "Exported 1 situation")
    expect read_file("kiosk.json") == Design {}.to_json()
    expect read_file("kiosk.tables.json") == export.to_json(Design {})
  })
}

test "an export that has the same bytes as the last keeps its modification time" with scenarios {
  on_machine(() => {
    program = start_example()
    press(program, "e", "Exported 4 situations")
    first = modified("kiosk.tables.json")
    wait(5s)
    expect not screen_after(program, "l").contains("Exported")
    press(program, "e", "Exported 4 situations")
    expect modified("kiosk.tables.json") == first

    expect screen_after(program, "he").contains("Exported 4 situations")
    expect modified("kiosk.tables.json") > first
  })
}

test "an export that fails says so, and none overwrites the design" with scenarios {
  output = each("./kiosk.json", "missing/out.json")
  on_machine(() => {
    write_file("kiosk.json", `{ }`)
    press(start("kiosk.json --tables {output}"), "e", "Not exported")
    expect read_file("kiosk.json") == `{ }`
  })
}

test "an export doesn't take the place of a design that has no file yet" with scenarios {
  on_machine(() => {
    press(start("kiosk.json --tables kiosk.json"), "e", "Not exported")
    expect saved_names() == []
  })
}

test "no export takes the design's place, however the two are named" with scenarios {
  (design, tables) = each(
    ("kiosk.json", "./kiosk.json"),
    ("kiosk.json", "KIOSK.json"),
    ("kiosk.json", "link"),
    ("link", "kiosk.json"),
  )
  file = each("new", "saved", "removed since")
  on_machine(() => {
    main_host().edit_disk(disk => disk.ignores_case = true)
    make_link("link", target: "kiosk.json")
    if file != "new" { write_file("kiosk.json", station_json) }
    names = saved_names()
    program = start("{design} --tables {tables}")
    if file == "removed since" { remove_file("kiosk.json") }
    press(program, "e", "that would overwrite the design")
    expect finish(program, "q") == (0, "") and saved_names() == names
  })
}

test "an export doesn't replace another design" with scenarios {
  on_machine(() => {
    write_file("station.json", station_json)
    write_file("carwash.json", station_json)
    program = start("station.json --tables carwash.json")
    press(program, "e", "Not exported: carwash.json isn't an earlier export.")
    expect finish(program, "q") == (0, "")
    expect holds("station.json", station_json) and holds("carwash.json", station_json)
  })
}

test "with the two names swapped, an export is refused and writes nothing" with scenarios {
  on_machine(() => {
    write_file("station.json", station_json)
    program = start("tables.json --tables station.json")
    press(program, "e", "Not exported: station.json isn't an earlier export.")
    expect finish(program, "q") == (0, "")
    expect holds("station.json", station_json) and read_file("tables.json") is none
  })
}

test "an export replaces an empty file and an earlier export, but not one with another field"
    with scenarios {
  on_machine(() => {
    write_file("station.json", station_json)
    write_file("out.json", "")
    program = start("station.json --tables out.json")
    press(program, "e", "Exported")
    expect read_file("out.json") == export.to_json(station())

    press(program, override_keys, "a add")
    press(program, "e", "Exported")
    tables = json.parse(read_file("out.json") else "")
    row = tables.at("tables").item(0).at("moves").item(9)
    expect row.at("control").text() == "Start pump" and row.at("left").text() == "Receipt"

    write_file("out.json", `{"tables": [], "owner": "me"}`)
    press(program, "e", "Not exported: out.json isn't an earlier export.")
    expect read_file("out.json") == `{"tables": [], "owner": "me"}`
  })
}

test "without --tables, an export is refused until the file that's in its way is removed"
    with scenarios {
  on_machine(() => {
    write_file("station.json", station_json)
    write_file("station.tables.json", "my notes")
    program = start("station.json")
    press(program, "e", "Not exported: ./station.tables.json isn't an earlier export.")
    expect read_file("station.tables.json") == "my notes"

    remove_file("station.tables.json")
    press(program, "e", "Exported")
    expect read_file("station.tables.json") == export.to_json(station())
  })
}

table Field      | json: Str {
  empty_tables   | `"tables": []`
  other_tables   | `"tables" : [1, {"seats": 4}]`
  null_tables    | `"tables": null`
  object_tables  | `"tables": {"tables": []}`
  text_tables    | `"tables": "[]"`
  capital_tables | `"Tables": []`
  controls       | `"controls": []`
  null_owner     | `"owner": null`
}

// What an export may find in its way.
type Occupant =
  | nothing
  | export(Sketch)
  | design(Sketch)
  | object(List<Field>)
  | cut_export
  | two_exports
  | export_in_list
  | spaces(u8)
  | bytes(List<u8>)

fn Occupant.contents(self) -> List<u8>? {
  whole = export.to_json(Design {})
  text: Text = match self {
    :nothing => return none
    :bytes(bytes) => return bytes
    :export(sketch) => export.to_json(sketched(sketch))
    :design(sketch) => sketched(sketch).to_json()
    :object(fields) => "\{{fields.map(field => field.json).join(",")}}"
    :cut_export => whole.trim_end().trim_suffix("}")
    :two_exports => whole.repeat(2)
    :export_in_list => "[{whole}]"
    :spaces(count) => " ".repeat(count)
  }

  text.into_bytes()
}

fn Occupant.gives_way(self) -> Bool {
  match self {
    :nothing | :export(_) => true
    :object(fields) => fields == [:empty_tables] or fields == [:other_tables]
    :design(_) | :cut_export | :two_exports | :export_in_list => false
    :spaces(count) => count == 0
    :bytes(bytes) => bytes.is_empty()
  }
}

test "each e writes exactly where there's no file, an empty one or an export, or else nothing" (
  occupants: List<Occupant>,
  is_named: Bool,
  is_new: Bool,
) with scenarios {
  (arguments, name) = if is_named {
    ("kiosk.json --tables out", "out")
  } else {
    ("kiosk.json", "kiosk.tables.json")
  }

  design = if is_new { Design {} } else { station() }
  on_machine(() => {
    if not is_new { write_file("kiosk.json", design.to_json()) }
    program = start(arguments)
    var has_file = not is_new
    for occupant in occupants.first_items(4) {
      contents = occupant.contents()
      if contents is some(bytes) { write_file(name, bytes) } else { remove_file(name) }
      program.type_text("l")  // Any key clears the last notice.
      expect becomes_true(1s, () => not screen(program).contains("xported"))
      if occupant.gives_way() {
        press(program, "e", "Exported")
        expect read_file(name) == export.to_json(design)
        has_file = true
      } else {
        press(program, "e", "{name} isn't an earlier export.")
        expect read_file_bytes(name) == contents
      }

      expect read_file("kiosk.json") == if has_file { design.to_json() } else { none }
    }
  })
}

test "a file that can't be read isn't replaced by an export, and the screen says why"
    with scenarios {
  on_machine(() => {
    write_file("out", `{"tables": []}`)
    make_unreadable("out")
    press(start("kiosk.json --tables out"), "e", `Not exported: "out": access is denied`)
    expect read_file("out") == `{"tables": []}` and read_file("kiosk.json") is none
  })
}

// A change in the instant between writing the tables and renaming them can't be seen.
test "notes that arrive during an export, before its tables are written, are kept" with scenarios {
  operation = each(1..=30)
  tables = export.to_json(Design {}).into_bytes()
  on_machine(() => {
    write_file("kiosk.json", `{ }`)
    write_file("out", "")
    program = start("kiosk.json --tables out")
    (_, is_in_time) = sim.pause_at_file_operation(
      operation,
      1m,
      () => press(program, "e", "xported"),
      _ => {
        var is_written = false
        main_host().edit_disk(disk => is_written = disk.files.values().has(tables))
        write_file("out", "my notes")
        not is_written
      },
    )

    if operation == 30 { expect is_in_time is none }  // So no operation was left out.
    if is_in_time == true {
      expect read_file("out") == "my notes" and screen(program).contains("isn't an earlier export")
    }
  })
}

test "two runs that export at once both succeed" with scenarios {
  on_machine(() => {
    (first, second) = (start_example("kiosk.json --tables out"), start("new.json --tables out"))
    first.type_text("e")
    press(second, "e", "Exported 1 situation")
    press(first, "", "Exported 4 situations")
    expect [station(), Design {}].any(design => read_file("out") == export.to_json(design))
  })
}

const file_changed =
  "Warning: the design's file has changed since this run opened or last saved it."

const file_unreadable = "Warning: the design's file can no longer be read."
const file_removed = "Warning: the design's file had been removed. An export saves it again."

// Presses e, and returns the rows of the screen that warn.
fn export_warnings(program: HostProcess) -> List<Text> {
  shown = screen_after(program, "e")
  expect shown.contains("Exported")
  shown.lines().filter(line => line.contains("Warning")).map(line => Text(line.trim()))
}

test "e warns that the design's file has changed, and that changes nothing else" with scenarios {
  goes_on = each(false, true)
  with_gas = station().to_json().replace("Petrol", "Gas")
  on_machine(() => {
    program = start_example()
    expect export_warnings(program) == []
    write_file("kiosk.json", with_gas)
    expect export_warnings(program) == [file_changed]
    expect read_file("kiosk.tables.json") == export.to_json(station())
    if goes_on {
      press(program, "h", "Not saved: {changed}")
      expect export_warnings(program) == [file_changed] and read_file("kiosk.json") == with_gas
      program.type_text("W")
      expect export_warnings(program) == []
    }

    expect finish(program, "q") == (0, "")
    expect read_file("kiosk.json") == if goes_on { station_after("h").to_json() } else { with_gas }
  })
}

test "whatever happens to the file, e warns exactly when it isn't as this run last left it" (
  events: List<Event>,
  is_new: Bool,
) with scenarios {
  on_machine(() => {
    if not is_new { write_file("kiosk.json", station_json) }
    program = start()
    var left = read_file("kiosk.json")
    for at, event in events.first_items(8) + [:export] {
      // Half of the replacements put back the same bytes.
      if event is :replace_file {
        write_file("kiosk.json", "{left else ""}{" ".repeat(at % 2)}")
      }

      if event is :remove_file { remove_file("kiosk.json") }
      found = read_file("kiosk.json")
      warning = if found is none { file_removed } else { file_changed }
      match event {
        :edit_design => program.type_text("n{at}\r")
        :undo => program.type_text("u")
        :overwrite => program.type_text("W")
        :export => expect export_warnings(program) == if found == left { [] } else { [warning] }
        :replace_file | :remove_file => {}
      }

      wait(2 * save_interval)
      if read_file("kiosk.json") != found { left = read_file("kiosk.json") }
    }
  })
}

test "e's warning says what became of the file, however long the export's path is" with scenarios {
  folder = "{"f".repeat(200)}/".repeat(each(0, 1, 15))
  (fault, warning) = each(
    ("unreadable", file_unreadable),
    ("pipe", file_unreadable),
    ("folder", file_unreadable),
    ("same size", file_changed),
    ("removed", file_removed),
  )
  on_machine(() => {
    write_file("kiosk.json", station().to_json())
    write_file("{folder}out", "")
    program = start("kiosk.json --tables {folder}out")
    if fault != "unreadable" { remove_file("kiosk.json") }
    match fault {
      "folder" => write_file("kiosk.json/notes", "")
      "same size" => write_file("kiosk.json", station().to_json().replace("Petrol", "Benzin"))
      "unreadable" => make_unreadable("kiosk.json")
      "pipe" => make_pipe("kiosk.json")
      else => {}
    }

    expect export_warnings(program) == [warning]
    expect read_file("{folder}out") == export.to_json(station()) and finish(program, "q") == (0, "")
  })
}

test "if the design's name can't even be looked up, e warns, and can't rule out overwriting it"
    with scenarios {
  on_machine(() => {
    program = start_example()
    remove_file("kiosk.json")
    make_link("kiosk.json", target: "kiosk.json")
    shown = screen_after(program, "e")
    expect shown.contains(file_unreadable) and shown.contains("Not exported")
    expect finish(program, "q") == (0, "") and read_file("kiosk.tables.json") is none
  })
}
