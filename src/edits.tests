import ./model
import ./samples { Sketch, sketched, station }

test "new controls fill the screen in reading order, with room between them" {
  var design = Design { screen: Screen { width: 20, height: 8 } }
  for name in ["One", "Two", "Three", "A name that's too long"] { add_control(edit design, name) }
  expect design.controls.map(control => (control.rect.column, control.rect.row, control.rect.width))
    == [(0, 0, 7), (11, 0, 7), (0, 5, 9), (0, 0, 20)]
}

test "a control stops at the screen's edges, and at its smallest size" {
  var design = station()
  drag(edit design, :position, 0, :left, 5)
  drag(edit design, :position, 0, :down, 99)
  drag(edit design, :size, 0, :down, 1)
  drag(edit design, :size, 0, :left, 99)
  expect design.controls[0].rect == Rect { column: 0, row: 16, width: 3, height: 3 }
}

test "the screen doesn't shrink past a control" {
  var design = station()
  drag(edit design, :screen, none, :left, 5)
  drag(edit design, :screen, none, :down, 999)
  expect design.screen == Screen { width: 50, height: 500 }
}

test "a renamed control keeps its overrides and its place in every situation" {
  var design = station()
  for (index, name) in [(0, "Unleaded"), (6, "Coins"), (7, "Bill")] {
    rename_control(edit design, index, name)
  }

  expected = station().to_json().replace("Petrol", "Unleaded").replace("Cash", "Coins")
  expect design.to_json() == expected.replace("Receipt", "Bill")
}

test "nothing names a control that's been removed" {
  index = each(0, 6, 7)
  var design = station()
  remove_control(edit design, index)
  expect design.controls.size == 10
    and not design.to_json().contains(station().controls[index].name)
}

test "a group is forgotten when its last member leaves" {
  var design = station()
  set_group(edit design, 2, none)
  set_group(edit design, 3, "Fuel")
  expect design.unmirrored_groups == ["Amounts"]
  remove_control(edit design, 4)
  expect design.unmirrored_groups == [] and design.situations[3].hidden.groups == ["Payment"]
}

test "renaming changes the name wherever it's used, and nothing else" (sketch: Sketch, choice: u8) {
  before = sketched(sketch)
  if before.controls.is_empty() { return }
  index = choice % before.controls.size
  var design = copy before
  rename_control(edit design, index, "renamed")
  expect design.to_json()
    == before.to_json().replace("\"{before.controls[index].name}\"", `"renamed"`)
}

test "removing a control leaves a valid design, with the rest as it was" (
  sketch: Sketch,
  choice: u8,
) {
  before = sketched(sketch)
  if before.controls.is_empty() { return }
  index = choice % before.controls.size
  name = before.controls[index].name
  var design = copy before
  remove_control(edit design, index)
  expect design.check() succeeds
  expect design.controls
    == before.controls.filter(control => control.name != name).map(control => Control {
      ..control,
      overrides: control.overrides.filter(override => override.to != name),
    })

  expect design.unmirrored_groups
    == before.unmirrored_groups.filter(group => design.groups().has(group))

  kiosks = model.kiosks(design)
  for at, was in model.kiosks(before) {
    start = was.situation().start
    expect kiosks[at].situation().start == if start == name { none } else { start }
    expect kiosks[at].situation().own_overrides
      == was.situation().own_overrides.filter(own => own.control != name and own.to != name)
    expect design.controls.all(control => kiosks[at].state(control.name) == was.state(control.name))
  }
}
