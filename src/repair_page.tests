// Presses f and F, and reads the page that they open. repair.tests has the choice of steps.
import json
import server/scenarios { becomes_true, read_file }
import ./design { Control, Design, Override }
import ./desk { Desk, down, escape, history, left, normal, other_tables, page_down, right, up }
import ./geometry { Rect, Screen }
import ./runs { finish, holds, on_machine, press, screen, start, start_example }
import ./samples { Visit, station }

fn Desk.dead_ends(self) -> List<Text> { @exported(table => table.at("dead_ends")) }

test "f repairs the table that's shown, and no other" {
  var desk = Desk(station())
  expect desk.page("f") == [normal, "Added:", "Diesel ↓ Receipt"]
  expect desk.panel("").has("All can be reached") and desk.panel("").has("One-way moves: 5")
  expect desk.diesel_down() == [`"Receipt"`] + List<Text>.filled(7, `"Help"`)
  expect desk.exported(table => table.at("unreachable"))[0] == "[]" and desk.dead_ends()[0] == "[]"
  expect desk.press("f").contains("Nothing to repair.") and desk.app.mode is :walking
}

test "F repairs every table, as one edit" {
  var desk = Desk(station())
  expect desk.page("F").join("|")
    == [normal, "Normal, right to left", "Night, left to right", "Night, right to left"]
      .map(title => "{title}|Added:|Diesel ↓ Receipt")
      .join("||")
  expect desk.app.design().situations.map(situation => situation.own_overrides.size) == [2, 0, 2, 0]
  expect desk.page("c").count(row => row.starts_with("✓")) == 8
  expect desk.page("uc").count(row => row.starts_with("✗")) == 4 and desk.app.design() == station()
  expect desk.page("Uc").count(row => row.starts_with("✓")) == 8
}

test "a repair leaves a move that was overridden" {
  var desk = Desk(station())
  expect desk.page("/Diesel\ro{down}Help\rf") == [normal, "Added:", "Help ↑ Receipt"]
  expect desk.panel("").has("↓ Help * one-way")
}

test "a dead end that can't be repaired is listed, and the repair is no edit" {
  var desk = Desk(station())
  expect desk.press("]/Cancel\rO{up}stay\rO{left}stay\r").contains("═#")
  expect desk.page("c")[2..4] == [
    "✗ Out of paper, left to right: 1 dead end",
    "✓ Out of paper, right to left: all can be reached",
  ]
  expect desk.dead_ends()[2] == `["Cancel"]`
  expect desk.page("f") == ["Out of paper, left to right", "Not repaired:", "Cancel"]
  expect desk.panel("u").join("|").contains("Only in this table: 1|Cancel ↑ (stays)")
}

test "a repair that adds nothing keeps what can be redone" {
  var desk = Desk(station())
  desk.press(each("]", "]/Cancel\rO{up}stay\rO{left}stay\r"))
  desk.press("xu")
  before = history(desk.app)
  desk.press("f")
  expect history(desk.app) == before
}

test "a table with both kinds of fault is repaired in two steps" {
  var desk = Desk(station())
  desk.press("/Cancel\rO{left}stay\r/Cash\rO{up}stay\rO{left}stay\r")
  expect desk.page("c")[0] == "✗ {normal}: 1 can't be reached, 2 dead ends"
  expect desk.dead_ends()[0] == `["Cash","Cancel"]`
  expect desk.page("f") == [normal, "Added:", "Diesel ↓ Receipt", "Cash ↓ Start pump"]
  expect desk.page("c")[0] == "✓ {normal}: all can be reached"
}

test "a repair follows a rename, is copied by n, and goes with its target" {
  var desk = Desk(station())
  desk.page("f")
  desk.press("/Receipt\rr{"\x7f".repeat(7)}Ticket\rnBusy\r")
  expect desk.diesel_down()[..4] == [`"Ticket"`, `"Help"`, `"Ticket"`, `"Help"`]
  desk.press("/Diesel\rO{down}\r")
  expect desk.diesel_down()[..4] == [`"Ticket"`, `"Help"`, `"Help"`, `"Help"`]
  expect not desk.page("/Ticket\rxc").has("Only in this table:")
  expect Design.from_json(desk.app.design().to_json()) == desk.app.design()
}

test "O makes a repair's override the designer's, as an edit, even with the same target" {
  var desk = Desk(station())
  desk.page("f")
  desk.press("/Diesel\rO{down}Receipt\r")
  expect desk.app.preview.situation().own_overrides.map(own => own.by_repair) == [false]
  desk.press("u")
  expect desk.app.preview.situation().own_overrides.map(own => own.by_repair) == [true]
}

test "a start that nothing leads back to makes every other control a dead end" {
  var desk = Desk(station())
  panel = desk.panel("/Receipt\rs")
  expect panel.has("Dead ends: 10") and not panel.has("All can be reached")
  expect desk.page("c")[0] == "✗ {normal}: 10 dead ends"
  expect desk.page("f") == [normal, "Added:", "Diesel ↓ Receipt"]
  expect desk.dead_ends()[0] == "[]"
}

// Moves Receipt under Card, where ↓ reaches it anyway.
const move_receipt = "/Receipt\rp{right.repeat(11)}\r"

const receipt_taken_off: List<Text> = [normal, "Taken off:", "Diesel ↓ Receipt"]

test "f takes off a leftover that the shown table no longer needs" {
  var desk = Desk(station())
  desk.page("F")
  expect desk.panel(move_receipt).has("One-way moves: 5") and desk.panel("").has("9x3 at 24,10")
  expect desk.page("f") == receipt_taken_off
  expect desk.panel("").has("All can be reached") and desk.panel("").has("One-way moves: 3")
  expect desk.diesel_down().map(to => to.trim_chars(`"`)).join(" ")
    == "Help Receipt Help Help Receipt Receipt Help Help"
  expect desk.press("f").contains("Nothing to repair.")
}

test "a leftover that's still needed stays, and the repair is no edit" {
  var desk = Desk(station())
  desk.page("f")
  expect desk.press("/Cancel\rhf").contains("Nothing to repair.")
  expect desk.diesel_down()[0] == `"Receipt"`
  desk.press("u")
  expect desk.app.preview.situation().hidden.controls == []
}

test "a leftover that's still needed stays, even if its target is no longer that way" {
  var desk = Desk(station())
  desk.page("f")
  desk.press("/Receipt\rp{up.repeat(5)}{left.repeat(12)}\r")  // to where Diesel is
  expect desk.press("f").contains("Nothing to repair.") and desk.diesel_down()[0] == `"Receipt"`
}

test "a leftover whose target is hidden stays until a repair takes it off" {
  var desk = Desk(station())
  desk.page("f")
  panel = desk.panel("/Receipt\rh")
  expect panel.join("|")
    .contains("set aside: 1|Diesel ↓ Help|Only in this table: 1|Diesel ↓ Receipt")
  expect desk.page("f") == receipt_taken_off
  expect not desk.press("").contains("set aside")
}

test "what's taken off is listed before what's added, and they're one edit" {
  var desk = Desk(station())
  desk.page("f")
  expect desk.panel("/Diesel\rh/Card\rh").join("|").contains("Can't be reached: 1|Receipt")
  before = copy desk.app.design()
  expect desk.page("f") == receipt_taken_off + ["Added:", "Help ↑ Receipt"]
  expect desk.panel("").has("All can be reached")
  desk.press("u")
  expect desk.app.design() == before
}

test "a leftover is still one after a rename, and in a situation that n copied" {
  var desk = Desk(station())
  desk.page("f")
  desk.press("/Receipt\rr{"\x7f".repeat(7)}Ticket\rnBusy\r/Help\rh")
  expect desk.page("f") == ["Busy, left to right", "Taken off:", "Diesel ↓ Ticket"]
  expect desk.panel("").has("All can be reached")
  expect desk.app.design().situations[..2].map(situation => situation.own_overrides.size) == [1, 0]
}

test "an override that one repair adds and then takes off is in neither list" {
  controls = [("A", 0, 10), ("B", 10, 10), ("C", 0, 15), ("D", 40, 15)].map(
    ((name, column, row)) => Control {
      name,
      rect: Rect { column, row, width: 5, height: 3 },
      group: if name is "A" | "D" { "Pair" } else { none },
    }
  )

  var desk = Desk(Design { controls })
  expect desk.panel("s").join("|").contains("Can't be reached: 2|B|C")
  expect desk.page("f") == [normal, "Added:", "A → B"]
  expect desk.panel("").join("|").contains("Only in this table: 1|A → B")
  expect desk.panel("").has("All can be reached")
  desk.press(down)
  expect desk.highlighted() == "D"
}

test "an override that O made is never taken off, even where a repair had made it first" {
  var desk = Desk(station())
  if each(false, true) { desk.page("f") }
  desk.press("/Diesel\rO{down}Receipt\r{each(move_receipt, "/Receipt\rh", "/Diesel\rh")}")
  before = copy desk.app.preview.situation().own_overrides
  desk.press("f")
  expect desk.app.preview.situation().own_overrides.starts_with(before) and before.size == 1
}

test "a leftover gives way to the shared override behind it, once the table does as well by that" {
  var desk = Desk(station())
  desk.page("f")
  expect desk.press("/Diesel\ro{down}Cancel\rf").contains("Nothing to repair.")
  expect desk.page("{move_receipt}f") == receipt_taken_off
  expect desk.diesel_down()[0] == `"Cancel"`
}

test "the page says why a large table is left alone" {
  var controls = List.filled_by(101, at => Control {
    name: "k{at}",
    rect: Rect { column: at * 4, row: 0, width: 3, height: 3 },
  })

  controls[100].overrides = [Override { arrow: :left }]
  var desk = Desk(Design { screen: Screen { width: 500, height: 3 }, controls })
  expect desk.page("f")
    == [normal, "Left alone, because it has over 100 usable controls.", "Not repaired:", "k100"]
}

test "there's nothing to repair where no control is usable" {
  var desk = Desk(Design {})
  expect desk.press(each("f", "F")).contains("Nothing to repair.")
}

test "a repair's page opens at its top, wherever the last one was scrolled to" {
  var desk = Desk(station(), (80, 10))
  expect not desk.press("F{page_down}").contains(normal)
  desk.press(escape)
  expect desk.press("uF").contains(normal)
}

test "f changes no table but the one that's shown" (visit: Visit) {
  var desk = Desk.of(visit.open().1)
  before = other_tables(desk.app)
  desk.press("f")
  expect other_tables(desk.app) == before
}

test "a repair is saved, and is there the next time" with scenarios {
  on_machine(() => {
    first = start_example()
    press(first, "F", "Diesel ↓ Receipt")
    press(first, "q", "All can be reached")
    expect finish(first, "uUq") == (0, "")

    second = start()
    press(second, "c", "Check")
    expect screen(second).count("✓") == 8
  })
}

test "F takes off the leftovers of an earlier run, as one edit" with scenarios {
  on_machine(() => {
    first = start_example()
    press(first, "F", "Diesel ↓ Receipt")
    press(first, "q/Receipt\rp{"\x1b[C".repeat(11)}\r", "9x3 at 24,10")
    expect finish(first, "q") == (0, "")
    before = read_file("kiosk.json") else panic("it wasn't saved")

    second = start()
    press(second, "F", "Taken off")
    page = screen(second)
    for title in ["Normal", "Night"] {
      expect page.contains("{title}, left to right") and page.contains("{title}, right to left")
    }

    expect page.count(" to ") == 4 and page.count("Taken off") == 4
    expect page.count("Diesel ↓ Receipt") == 4 and not page.contains("Added")
    press(second, "qc", "Check")
    expect screen(second).count("✓") == 8
    press(second, "qe", "Exported")
    tables = json.parse(read_file("kiosk.tables.json") else panic("there's no export"))
    for at in 0..8 {
      expect tables.at("tables").item(at).at("moves").item(1).at("down").json() == `"Help"`
    }

    after = read_file("kiosk.json") else panic("it wasn't saved")
    expect before.count("by_repair") == 4 and after.count("by_repair") == 0
    press(second, "u", "Only in this table")
    expect becomes_true(1s, () => holds("kiosk.json", before))
    expect finish(second, "Uq") == (0, "") and holds("kiosk.json", after)
  })
}
