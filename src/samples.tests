// Scenes and designs for the tests of several modules.
import ./design { Control, Design, Override }
import ./geometry { Arrow, Rect }
import ./scene { Item, State }

pub fn button(name: Str, column: Int, row: Int, width: Int = 6) -> Item {
  Item { name, rect: Rect { column, row, width, height: 3 } }
}

pub const station_json: [u8] = embed "../examples/fuel-station.json"

pub fn station() -> Design { Design.from_json(station_json) }

pub type Step = Int where 0 <= it <= 4

// A control on a coarse grid, so that generated designs often have ties and overlaps.
pub data Sketch {
  column: Step,
  row: Step,
  extra_width: Step,
  group: Bool?,
  state: State,
  override: (Arrow, Step?)?,
}

pub fn sketched(sketches: [Sketch], start: Step) -> Design {
  var design = Design {}
  for index, sketch in sketches {
    name = "c{index}"
    var control = Control {
      name,
      rect: Rect {
        column: sketch.column * 6,
        row: sketch.row * 3,
        width: 4 + sketch.extra_width * 2,
        height: 3,
      },
      group: sketch.group.map(is_first => if is_first { "first" } else { "second" }),
    }

    if sketch.override is some((arrow, step)) {
      to = step.map(ahead => "c{(index + ahead) % sketches.size}")
      if to != name { control.overrides.push(Override { arrow, to }) }
    }

    design.controls.push(control)
    if index == start { design.situations[0].start = name }
    if sketch.state is :hidden { design.situations[0].hidden.controls.push(name) }
    if sketch.state is :disabled { design.situations[0].disabled.controls.push(name) }
  }

  design.check()
  design
}
