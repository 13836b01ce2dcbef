import ./design { Override }
import ./geometry { Arrow, Rect }
import ./samples { Sketch, Step, sketched, station }

// Returns the name of the control that an arrow leads to.
fn target(navigation: Navigation, from: Str, arrow: Arrow) -> Text? {
  items = navigation.scene.items
  index = items.find_where(item => item.name == from) else panic("no such control")
  items[try navigation.move(index, arrow).target].name
}

fn unreachable(navigation: Navigation) -> List<Text> {
  navigation.unreachable().map(index => navigation.scene.items[index].name)
}

test "a situation hides and disables controls, and whole groups" {
  design = station()
  in_state = design.situations.map(situation => {
    items = navigate(design, situation).scene.items
    items.filter(item => item.state is not :usable).map(item => "{item.name} {item.state.name}")
  })

  expect in_state.map(names => names.join(", ")) == [
    "",
    "Receipt disabled",
    "Cash hidden",
    "10 hidden, 20 hidden, 50 hidden, Card hidden, Cash hidden",
  ]
}

test "a control that's both hidden and disabled is hidden" {
  var design = station()
  design.situations[1].hidden.controls.push("Receipt")
  expect navigate(design, design.situations[1]).scene.items[7].state is :hidden
}

test "the station's receipt can't be reached until an override leads to it" {
  var design = station()
  expect unreachable(navigate(design, design.situations[0])) == ["Receipt"]

  design.controls[9].overrides.push(Override { arrow: :left, to: "Receipt" })
  expect unreachable(navigate(design, design.situations[0])) == []
  expect target(navigate(design, design.situations[0]), "Start pump", :left) == "Receipt"
  expect target(navigate(design, design.situations[1]), "Start pump", :left) == "Help"
}

fn mirrored(design: Design) -> Navigation { navigate(design, design.situations[0], :right_to_left) }

test "mirroring flips the controls, but a group that keeps its order moves as one block" {
  items = mirrored(station()).scene.items
  expect items[..7].map(item => item.rect.column) == [41, 41, 2, 12, 22, 17, 2]
  expect target(mirrored(station()), "10", :right) == "20"
  expect target(mirrored(station()), "Card", :left) == "Cash"
}

test "hiding a member doesn't shift a group that keeps its order" {
  var design = station()
  design.situations[0].hidden.controls.push("50")
  expect mirrored(design).scene.items[2].rect.column == 2
}

test "an override is mirrored with its control" {
  var design = station()
  design.controls[9].overrides.push(Override { arrow: :left, to: "Receipt" })
  design.controls[2].overrides.push(Override { arrow: :right, to: "50" })
  expect target(mirrored(design), "Start pump", :right) == "Receipt"
  expect target(mirrored(design), "Start pump", :left) == "Cancel"
  expect target(mirrored(design), "10", :right) == "50"
}

test "an override for the mirrored version comes first there, and counts nowhere else" {
  var design = station()
  design.controls[3].overrides.push(Override { arrow: :down, to: "Help", mirrored_only: true })
  design.check()
  expect target(mirrored(design), "20", :down) == "Help"
  expect target(navigate(design, design.situations[0]), "20", :down) == "Cash"
}

// A plain model of the rules, from left to right. It calls none of the code that it checks.

fn is_in_use(situation: Situation, name: Name) -> Bool {
  not situation.hidden.controls.has(name) and not situation.disabled.controls.has(name)
}

// Returns a box's back, front and two sides, as if the arrow pointed right. A row is two units.
fn turned(rect: Rect, arrow: Arrow) -> (Int, Int, Int, Int) {
  (left, right) = (rect.column, rect.column + rect.width)
  (top, bottom) = (rect.row * 2, (rect.row + rect.height) * 2)
  match arrow {
    :right => (left, right, top, bottom)
    :left => (-right, -left, top, bottom)
    :down => (top, bottom, left, right)
    :up => (-bottom, -top, left, right)
  }
}

fn model_target(design: Design, from: Control, arrow: Arrow) -> Text? {
  situation = design.situations[0]
  for override in from.overrides {
    if override.arrow != arrow { continue }
    to = try override.to
    if is_in_use(situation, to) { return to }
  }

  (_, front, low, high) = turned(from.rect, arrow)
  var ahead = design.controls.filter(
    other => is_in_use(situation, other.name) and turned(other.rect, arrow).0 >= front
  )
  if from.group is not none and ahead.any(other => other.group == from.group) {
    ahead.retain(other => other.group == from.group)
  }

  ranked = ahead.map(other => {
    (back, _, other_low, other_high) = turned(other.rect, arrow)
    is_in_line = other_low < high and low < other_high
    aside = if is_in_line {
      0
    } else if other_low >= high {
      other_low - high
    } else {
      low - other_high
    }

    off_center = (low + high - other_low - other_high).abs()
    (
      not is_in_line,
      back - front + 2 * aside,
      off_center,
      other.rect.row,
      other.rect.column,
      copy other.name,
    )
  })

  (try ranked.sorted().first()).5
}

test "moves and unreachable controls agree with the model" (sketches: List<Sketch>, start: Step) {
  design = sketched(sketches.first_items(16), start)
  navigation = navigate(design, design.situations[0])
  in_use = design.controls.filter(control => is_in_use(design.situations[0], control.name))
  var reached = Set<Text>()
  if navigation.start is some(first) { reached.add(design.controls[first].name) }
  for _ in in_use {
    for control in in_use {
      for arrow in Arrow.all {
        expected = model_target(design, control, arrow)
        expect target(navigation, control.name, arrow) == expected
        if expected is some(name) and reached.has(control.name) { reached.add(name) }
      }
    }
  }

  expect unreachable(navigation)
    == in_use.map(control => copy control.name).filter(name => not reached.has(name))
}

test "the mirrored table is the exact mirror image, ties included" (
  sketches: List<Sketch>,
  start: Step,
) {
  design = sketched(sketches.first_items(16), start)
  (plain, flipped) = (navigate(design, design.situations[0]), mirrored(design))
  expect flipped.start == plain.start and flipped.unreachable() == plain.unreachable()
  for index in 0..design.controls.size {
    for arrow in Arrow.all {
      expect flipped.move(index, arrow.mirrored()) == plain.move(index, arrow)
    }
  }
}
