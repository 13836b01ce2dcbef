import ./desk { Desk, down, escape, history, key_for, left, normal, other_tables, right, up }
import ./menus
import ./model
import ./samples { Visit, station }

test "an override makes the receipt reachable, and is passed over when there's no paper" {
  var desk = Desk(station())
  expect desk.panel("/pump\ro{left}rec\r").has("← Receipt * one-way")
  expect desk.panel(left).has("All can be reached") and desk.highlighted() == "Receipt"
  desk.press("]/pump\r{left}")
  expect desk.highlighted() == "Help"
}

test "an arrow is stopped by an override, and freed again" {
  var desk = Desk(station())
  expect desk.press("o{right}stay\r{right}").contains("Petrol *") and desk.highlighted() == "Petrol"
  desk.press("o{right}\r")
  expect desk.app.design() == station()
}

test "an override that's made in the mirrored version applies only there" {
  var desk = Desk(station())
  expect desk.panel("mo{down}help\r").has("↓ Help * one-way")
  expect desk.panel("m").has("↓ Diesel")
  desk.press("mo{down}\r")
  expect desk.app.design() == station()
}

test "O overrides an arrow in one table, and gives way while its target is hidden" {
  var desk = Desk(station())
  panel = desk.panel("/20\rO{down}Card\r")
  expect panel.has("↓ Card * one-way")
    and panel.has("Only in this table: 1")
    and panel.has("20 ↓ Card")
  expect desk.panel("m").has("↓ Cash * one-way")
  expect desk.panel("m]").has("↓ Cash * one-way")

  hidden = desk.panel("[/Card\rh/20\r")
  expect hidden.has("↓ Cash * one-way")
  expect hidden.join("|")
    .contains("Overrides set aside: 1|20 ↓ Cash|Only in this table: 1|20 ↓ Card")
  expect desk.panel("/Card\rh/20\r") == panel
  expect desk.press("c").contains("Only in this table:")
}

test "o says that the table's own override still comes first, on just that arrow of that table" {
  var desk = Desk(station())
  expect not desk.press("O{down}Help\r").contains("still comes first")
  expect desk.press("o{down}Card\r").contains("own override still comes first")
  expect desk.panel("").has("↓ Help * one-way") and desk.panel("]").has("↓ Card * one-way")
  expect desk.press("[o{down}\r").contains("own override still comes first")
  for keys in ["o{up}stay\r", "mo{down}stay\r", "m]o{down}stay\r"] {
    expect not desk.press(keys).contains("still comes first")
  }
}

test "a table's own override is replaced, undone and taken off, and making it again is no edit" {
  var desk = Desk(station())
  expect desk.panel("O{down}Help\rO{up}stay\rO{down}Help\rO{down}Card\r").has("↓ Card * one-way")
  expect history(desk.app).1 == 3 and desk.panel("u").has("↓ Help * one-way")
  desk.press("O{down}\rO{up}\r")
  expect desk.app.design() == station()
}

test "O changes no table but the one that's shown" (visit: Visit, arrow: Arrow, row: u8) {
  var desk = Desk.of(visit.open().1)
  before = other_tables(desk.app)
  desk.press("O{key_for(arrow)}{down.repeat(row % 6)}\r")
  expect desk.app.mode is :walking and other_tables(desk.app) == before
}

test "Esc leaves an override half made without changing anything" {
  var desk = Desk(station())
  desk.press(each("o", "o{left}rec", "O", "O{left}rec"))
  desk.press(escape)
  expect desk.app.mode is :walking and desk.app.design() == station()
}

// Returns what the check lists under "Overruled", each after the title of its table.
fn Desk.overruled(edit self) -> List<Text> {
  var found = List<Text>(), table_title = "", list_title = ""
  for row in @page("c") {
    if row.ends_with("left to right") or row.ends_with("right to left") {
      table_title = row
    } else if row.is_empty() or row.ends_with(":") {
      list_title = row
    } else if list_title == "Overruled:" {
      found.push("{table_title}: {row}")
    }
  }

  found
}

test "an override that repairs overrule in other tables is counted, and listed in each" {
  var desk = Desk(station())
  desk.page("F")
  expect desk.press("[/Diesel\ro{down}stay\r").contains("overruled in 4 tables")
  listed = [normal, "Normal, right to left", "Night, left to right", "Night, right to left"].map(
    title => "{title}: Diesel ↓ (stays)"
  )
  expect desk.overruled() == listed
  expect desk.page("c").count(row => row.starts_with("✓")) == 8
  expect desk.diesel_down().map(to => to.trim_chars(`"`)).join(" ")
    == "Receipt Receipt null null Receipt Receipt null null"
  desk.press("]O{down}\r")
  expect desk.overruled() == listed[1..]
}

test "an override is only overruled while its target is usable, and the two moves differ" {
  var desk = Desk(station())
  expect desk.page("/Diesel\ro{down}Cancel\r/Cancel\rhf") == [normal, "Added:", "Diesel ↓ Receipt"]
  expect desk.overruled() == []
  expect desk.panel("h").join("|").contains("Overruled: 1|Diesel ↓ Cancel")
  screen = desk.press("/Diesel\ro{down}Receipt\r")
  expect screen.contains("own override still comes first") and not screen.contains("verruled")
  expect desk.overruled() == []
}

test "O overrules an override in its table alone, while the control is usable" {
  var desk = Desk(station())
  expect desk.panel("/20\rO{down}Card\r").join("|").contains("Overruled: 1|20 ↓ Cash")
  expect desk.overruled() == ["{normal}: 20 ↓ Cash"]
  desk.press(each("h", "d"))
  expect desk.overruled() == []
}

test "both of o's notices can be read at 80 columns" {
  var desk = Desk(station())
  desk.page("f")
  expect desk.press("/Diesel\ro{down}stay\r").lines()[21..23].map(line => Text(line.trim())) == [
    "The table's own override still comes first. O changes it, or takes it off.",
    "The new override is overruled in 1 table. c lists it there.",
  ]
}

test "o counts the tables that overrule the new override, and taking it off counts none" (
  visit: Visit,
  target: u8,
) {
  (kiosk, opened) = visit.open()
  controls = kiosk.design.controls
  for index, control in controls {
    for arrow in Arrow.all {
      other = controls[(Int(target) + Int(arrow)) % controls.size].name
      to: Name? = if other == control.name { none } else { other }
      var app = copy opened
      app.select(index)
      menus.choose(edit app, :set_override(arrow, :shared, to))
      made = Override { arrow, to, mirrored_only: app.is_mirrored() }
      count = model.kiosks(app.design()).count(table => table.overrules(control.name, made))
      expect app.notice.contains(
        if count == 0 { "overruled" } else { "overruled in {count} table" }
      ) == (count > 0)
      expect app.notice.contains("still comes first")
        == (kiosk.own_override(control.name, arrow) is not none)

      app.clear_notice()
      menus.choose(edit app, :clear_override(arrow, :shared))
      expect not app.notice.contains("overruled")
    }
  }
}
