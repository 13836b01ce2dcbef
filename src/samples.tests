// Scenes and designs for the tests of several modules.
import random { Rng }
import ./app { App }
import ./design { Control, Design, Name, Override, OwnOverride, Selection, Situation }
import ./geometry { Arrow, Rect, Screen }
import ./model { Kiosk }
import ./scene { Item }

pub fn button(name: Str, column: Int, row: Int, width: Int = 6) -> Item {
  Item { name, rect: Rect { column, row, width, height: 3 } }
}

pub const station_json: [u8] = embed "../examples/fuel-station.json"

pub fn station() -> Design { Design.from_json(station_json) }

pub type ControlCount = Int where 0 <= it <= 16

// Stands for a generated design. The seed draws the details, so that every feature is common.
pub data Sketch { controls: ControlCount, seed: u64 }

pub fn sketched(sketch: Sketch) -> Design {
  var rng = random.new(sketch.seed)
  names = List.filled_by(sketch.controls, index => Name("c{index}"))
  is_on_grid = rng.chance(0.7)
  var design = Design {
    screen: Screen { width: rng.between(48, 52), height: 19 },
    controls: names.map(name => Control {
      name,
      rect: random_rect(edit rng, is_on_grid),
      group: rng.choice(some_of(edit rng, ["first", "second", "third"], 0.3)),
      overrides: random_overrides(edit rng, names.filter(other => other != name)),
    }),
  }

  rng.shuffle(edit design.controls)  // so that the order of the list isn't that of the names
  groups = design.groups()
  design.unmirrored_groups = some_of(edit rng, groups, 0.4)
  design.situations = List.filled_by(rng.between(1, 3), index => Situation {
    name: "s{index}",
    start: if rng.chance(0.7) { rng.choice(names) } else { none },
    hidden: random_selection(edit rng, names, groups),
    disabled: random_selection(edit rng, names, groups),
  })

  for edit situation in design.situations {
    if rng.chance(0.6) {
      situation.own_overrides = random_own_overrides(edit rng, names)
    }
  }

  for edit situation in design.situations {
    for edit own in situation.own_overrides { own.by_repair = rng.chance(0.5) }
  }

  design.check()
  design
}

fn some_of(edit rng: Rng, names: [Name], share: F64) -> List<Name> {
  names.filter(_ => rng.chance(share))
}

// On a coarse grid, controls often tie, touch or share a place. Off it, they miss by a cell.
fn random_rect(edit rng: Rng, is_on_grid: Bool) -> Rect {
  (across, down) = if is_on_grid { (6, 3) } else { (1, 1) }
  (width, height) = if is_on_grid {
    (4 + 2 * rng.below(5), 3 + rng.below(2) * rng.below(4))
  } else {
    (rng.between(3, 12), rng.between(3, 7))
  }

  Rect {
    column: across * rng.between(0, 36 / across),
    row: down * rng.between(0, 12 / down),
    width,
    height,
  }
}

// Most controls have none, and a few have many.
fn random_overrides(edit rng: Rng, others: [Name]) -> List<Override> {
  share = if rng.chance(0.4) { 0.4 } else { 0.0 }
  var overrides = List<Override>()
  for arrow in Arrow.all {
    for mirrored_only in [false, true] {
      to = if rng.chance(0.6) { rng.choice(others) } else { none }
      if rng.chance(share) { overrides.push(Override { arrow, to, mirrored_only }) }
    }
  }

  rng.shuffle(edit overrides)
  overrides
}

fn random_own_overrides(edit rng: Rng, names: [Name]) -> List<OwnOverride> {
  var overrides = names.flat_map(
    control => random_overrides(edit rng, names.filter(other => other != control))
      .map(drawn => OwnOverride {
        layout: if drawn.mirrored_only { :right_to_left } else { :left_to_right },
        control,
        arrow: drawn.arrow,
        to: drawn.to,
      })
  )

  rng.shuffle(edit overrides)
  overrides
}

fn random_selection(edit rng: Rng, names: [Name], groups: [Name]) -> Selection {
  Selection { controls: some_of(edit rng, names, 0.12), groups: some_of(edit rng, groups, 0.12) }
}

// One situation and layout of a generated design, with any one of its controls selected.
pub data Visit { sketch: Sketch, kiosk: u8, selected: u8 }

pub fn Visit.open(self) -> (Kiosk, App) {
  kiosks = model.kiosks(sketched(@sketch))
  kiosk = kiosks[@kiosk % kiosks.size]
  var app = App(kiosk.design)
  app.show(kiosk.situation_index, kiosk.layout)
  if @sketch.controls > 0 { app.select(@selected % @sketch.controls) }
  (kiosk, app)
}
