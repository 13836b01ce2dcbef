import ./design { Control, Name, Override }
import ./desk { Desk, escape, normal, page_down, right, tab }
import ./geometry { Rect }
import ./model
import ./samples { Sketch, sketched, station }

test "c checks every situation in both layouts" {
  var desk = Desk(station())
  screen = desk.press("c")
  expect screen.contains("✗ Normal, right to left: 1 can't be reached")
  expect screen.contains("✓ Prepaid, left to right: all can be reached")
  expect desk.press(escape).contains("Situation 1/4")
}

test "the check lists every unreachable control, however many there are" {
  var controls = List.filled_by(60, at => Control {
    name: "<{at}>",
    rect: Rect { column: at % 10 * 5, row: at / 10 * 3, width: 4, height: 3 },
  })

  controls[0].overrides = [Override { arrow: :right }, Override { arrow: :down }]
  var desk = Desk(Design { controls })
  expect desk.panel("").has("Can't be reached: 59")

  var seen = desk.press("c")
  for _ in 0..3 { seen.add(desk.press(page_down)) }
  for at in 1..60 { expect seen.contains("<{at}>") }
}

// Mirroring puts OK exactly on the keypad's 0.
fn keypad() -> Design {
  places = List.filled_by(9, at => ("{at + 1}", 10 + at % 3 * 10, at / 3 * 4))
    + [("0", 10, 12), ("OK", 30, 12)]
  controls = places.map(((name, column, row)) => Control {
    name,
    rect: Rect { column, row, width: 7, height: 3 },
    group: if name == "OK" { none } else { "Keypad" },
  })

  Design { controls, unmirrored_groups: ["Keypad"] }
}

test "a table with an overlap gets a ✗, which a repair ignores, until one of the two is hidden" {
  var desk = Desk(keypad())
  mirrored = "Normal, right to left"
  expect desk.page("c")[1] == "✗ {mirrored}: 1 can't be reached, 1 overlap"
  desk.page("F")
  expect desk.page("c")[..2] == ["✓ {normal}: all can be reached", "✗ {mirrored}: 1 overlap"]
  expect desk.press("F").contains("Nothing to repair.")
  expect desk.page("/OK\rdc")[1] == "✗ {mirrored}: 1 overlap"
  expect desk.page("hc").count(row => row.starts_with("✓")) == 2
}

test "disabled controls that overlap get a ✗, even where no control is usable" {
  rect = Rect { column: 0, row: 0, width: 3, height: 3 }
  var desk = Desk(Design { controls: [Name("A"), "B", "C"].map(name => Control { name, rect }) })
  expect desk.page("d{tab}d{tab}dc")[0] == "✗ {normal}: no control is usable, 3 overlaps"
  expect desk.page("h{tab}hc")[0] == "- {normal}: no control is usable"
}

test "an overlap gets a ✗ in the check, but the side panel doesn't list it among the faults" {
  var desk = Desk(station())
  desk.page("/Card\rp{right.repeat(5)}\rf")
  expect desk.panel("")
    .join("|")
    .contains(
      "All can be reached|Groups|a Fuel|b Amounts (unflipped)|c Payment|Overlapping: 1|Card and Cash"
    )
  expect desk.page("c")[0] == "✗ {normal}: 1 overlap"
}

test "the summary writes a large count without a comma" {
  rect = Rect { column: 0, row: 0, width: 7, height: 3 }
  design = Design { controls: List.filled_by(50, at => Control { name: "k{at}", rect }) }
  expect rows(design)[0].text == "✗ {normal}: 49 can't be reached, 1225 overlaps"
}

fn counted(count: Int, one: Str, several: Str) -> List<Text> {
  if count == 0 { [] } else { ["{count} {if count == 1 { one } else { several }}"] }
}

fn listed(title: Str, names: [Text]) -> List<Text> {
  if names.is_empty() { [] } else { ["  {title}:"] + names.map(name => "    {name}") }
}

test "the check sums up every table, and lists its faults under its title" (sketch: Sketch) {
  design = sketched(sketch)
  page = rows(design).map(row => row.text)
  for at, kiosk in model.kiosks(design) {
    (title, missed) = ("{kiosk.situation().name}, {kiosk.layout.title}", kiosk.unreachable())
    dead_ends = kiosk.dead_ends()
    counts = counted(missed.size, "can't be reached", "can't be reached")
      + counted(dead_ends.size, "dead end", "dead ends")
      + counted(kiosk.overlaps().size, "overlap", "overlaps")
    if kiosk.names().is_empty() and counts.is_empty() {
      expect page[at] == "- {title}: no control is usable"
    } else if kiosk.names().is_empty() {
      expect page[at] == "✗ {title}: no control is usable, {counts.join(", ")}"
    } else if counts.is_empty() {
      expect page[at] == "✓ {title}: all can be reached"
    } else {
      expect page[at] == "✗ {title}: {counts.join(", ")}"
      heading = page.find(title) else panic("{title} has no details")
      faults = listed("Can't be reached", missed) + listed("Dead ends", dead_ends)
      expect page[heading + 1..=heading + faults.size] == faults
    }
  }
}
