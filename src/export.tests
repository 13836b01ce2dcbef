import ./app { App }
import ./samples { Sketch, Step, sketched, station }

fn exported(design: Design) -> List<Table> { json.decode<Export>(to_json(design)).tables }

test "each situation has a table for each layout" {
  tables = exported(station())
  expect tables.size == 8
  expect tables[0].unreachable == ["Receipt"] and tables[2].disabled == ["Receipt"]
  night = tables[5]
  expect night.situation == "Night" and night.layout is :right_to_left and night.hidden == ["Cash"]
  expect night.moves[0]
    == Row { control: "Petrol", up: none, down: "Diesel", left: "50", right: none, one_way: [] }
  expect tables[0].moves[3].one_way == [:down]
}

test "an arrow that does nothing is written as null" {
  expect to_json(station()).contains(`"up": null`) and to_json(Design {}).contains(`"start": null`)
}

test "a kiosk that follows a table moves as the screen does, and never onto a withdrawn control" (
  sketches: List<Sketch>,
  start: Step,
  is_mirrored: Bool,
  presses: List<Arrow>,
) {
  design = sketched(sketches.first_items(10), start)
  table = exported(design)[if is_mirrored { 1 } else { 0 }]
  var app = App(design)
  if is_mirrored { app.toggle_mirror() }
  app.go_to_start()
  expect table.start == name_at(app.preview.navigation.value, app.preview.highlight)

  situation = design.situations[0]
  var at = table.start else return
  for arrow in presses {
    row = table.moves.first_where(found => found.control == at) else panic("{at} has no row")
    at = (match arrow {
      :up => row.up
      :down => row.down
      :left => row.left
      :right => row.right
    }) else at

    app.press(arrow)
    expect at == name_at(app.preview.navigation.value, app.preview.highlight)
    expect not (situation.hidden.controls + situation.disabled.controls).any(name => name == at)
    expect not table.unreachable.has(at)
  }
}
