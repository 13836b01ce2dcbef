import ./app { App }
import ./model
import ./samples { Sketch, sketched, station }

fn exported(design: Design) -> List<Table> { json.decode<Export>(to_json(design)).tables }

test "each situation has a table for each layout" {
  tables = exported(station())
  expect tables.size == 8
  expect tables[0].unreachable == ["Receipt"] and tables[2].disabled == ["Receipt"]
  night = tables[5]
  expect night.situation == "Night" and night.layout is :right_to_left and night.hidden == ["Cash"]
  expect night.moves[0]
    == Row { control: "Petrol", up: none, down: "Diesel", left: "50", right: none, one_way: [] }
  expect tables[0].moves[3].one_way == [:down]
}

test "an arrow that does nothing is written as null" {
  expect to_json(station()).contains(`"up": null`) and to_json(Design {}).contains(`"start": null`)
}

test "the dead ends come right after the controls that can't be reached" {
  expect to_json(Design {}).words().list().join(" ").contains(`"unreachable": [], "dead_ends": [],`)
}

test "the exported file has the model's tables" (sketch: Sketch) {
  design = sketched(sketch)
  expect exported(design) == model.kiosks(design).map(kiosk => Table {
    situation: kiosk.situation().name,
    layout: kiosk.layout,
    start: kiosk.start(),
    unreachable: kiosk.unreachable(),
    dead_ends: kiosk.dead_ends(),
    hidden: kiosk.names(:hidden),
    disabled: kiosk.names(:disabled),
    moves: kiosk.names().map(name => Row {
      control: name,
      up: kiosk.target(name, :up),
      down: kiosk.target(name, :down),
      left: kiosk.target(name, :left),
      right: kiosk.target(name, :right),
      one_way: Arrow.all.filter(arrow => kiosk.is_one_way(name, arrow)),
    }),
  })
}

test "a kiosk that follows a table moves as the screen does, and never onto a withdrawn control" (
  sketch: Sketch,
  choice: u8,
  presses: List<Arrow>,
) {
  design = sketched(sketch)
  kiosks = model.kiosks(design)
  (kiosk, table) = (kiosks[choice % kiosks.size], exported(design)[choice % kiosks.size])
  var app = App(design)
  app.show(kiosk.situation_index, kiosk.layout)
  app.go_to_start()
  expect table.start == app.preview.navigation.scene.name_at(app.preview.highlight)

  var at = table.start else return
  for arrow in presses {
    row = table.moves.first_where(found => found.control == at) else panic("{at} has no row")
    at = (match arrow {
      :up => row.up
      :down => row.down
      :left => row.left
      :right => row.right
    }) else at

    app.press(arrow)
    expect at == app.preview.navigation.scene.name_at(app.preview.highlight)
    expect kiosk.state(at) is :usable and not table.unreachable.has(at)
  }
}
