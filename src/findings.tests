import ./design { Control, Design }
import ./geometry { Rect }
import ./model { Kiosk }
import ./samples { Sketch, sketched, station }
import ./staging

fn entries(design: Design, situation: Size, title: Str) -> List<Text> {
  findings = of(staging.navigate(design, design.situations[situation]))
  finding = findings.first_where(found => found.kind.title == title) else return []
  finding.entries
}

test "the unreachable controls and the one-way moves are listed" {
  expect entries(station(), 0, "Can't be reached") == ["Receipt"]
  expect entries(station(), 1, "One-way moves") == ["20 ↓ Cash"]
}

test "a control that's out of use is listed as that, and not as a fault" {
  expect entries(station(), 1, "Can't be reached") == []
  expect entries(station(), 1, "Disabled") == ["Receipt"]
  expect entries(station(), 2, "Hidden") == ["Cash"]
}

test "an override or a start that can't be used is listed with what takes its place" {
  var design = station()
  design.situations[2].start = "Cash"
  expect entries(design, 2, "Overrides set aside") == ["20 ↓ Card"]
  expect entries(design, 2, "Start replaced") == ["Cash by Petrol"]
}

test "controls that share a place are listed only where both are shown" {
  var design = station()
  design.controls[6].rect = design.controls[5].rect
  expect entries(design, 0, "Overlapping") == ["Card and Cash"]
  expect entries(design, 2, "Overlapping") == []
}

test "a control that lies across two others is listed with both" {
  design = Design {
    controls: [("A", 0), ("B", 10), ("C", 5)].map(((name, column)) => Control {
      name,
      rect: Rect { column, row: 0, width: 7, height: 3 },
    }),
  }

  expect entries(design, 0, "Overlapping") == ["A and C", "B and C"]
}

fn model_moves(kiosk: Kiosk, test: fn(Str, Arrow) -> Bool) -> List<Text> {
  kiosk.names().flat_map(
    name => Arrow.all
      .filter(arrow => test(name, arrow))
      .map(arrow => "{name} {arrow.symbol} {kiosk.target(name, arrow) else "(stays)"}")
  )
}

test "the lists agree with the model" (sketch: Sketch) {
  for kiosk in model.kiosks(sketched(sketch)) {
    found = of(staging.navigate(kiosk.design, kiosk.situation(), kiosk.layout))
    lists = Map.of(found, finding => (finding.kind.title, finding.entries))
    expect (lists.get("Can't be reached") else []) == kiosk.unreachable()
    expect (lists.get("Dead ends") else []) == kiosk.dead_ends()
    expect (lists.get("Hidden") else []) == kiosk.names(:hidden)
    expect (lists.get("Disabled") else []) == kiosk.names(:disabled)
    expect (lists.get("Overlapping") else []).sorted()
      == kiosk.overlaps().map(((first, second)) => "{first} and {second}").sorted()
    expect (lists.get("One-way moves") else [])
      == model_moves(kiosk, (name, arrow) => kiosk.is_one_way(name, arrow))
    expect (lists.get("Overrides set aside") else []) == model_moves(
      kiosk,
      (name, arrow) => kiosk.is_set_aside(name, arrow) or kiosk.is_own_set_aside(name, arrow),
    )

    expect (lists.get("Overruled") else [])
      == model_moves(kiosk.shared_only(), (name, arrow) => kiosk.is_overruled(name, arrow))

    expect (lists.get("Only in this table") else []) == kiosk.design.controls.flat_map(
      control => Arrow.all
        .filter_map(arrow => kiosk.own_override(control.name, arrow))
        .map(own => "{own.control} {own.arrow.symbol} {own.to else "(stays)"}")
    )

    chosen = kiosk.situation().start
    expect lists.get("Start replaced")
      == if chosen is some(name) and kiosk.start() is some(start) and start != name {
        some(["{name} by {start}"])
      } else {
        none
      }
  }
}
