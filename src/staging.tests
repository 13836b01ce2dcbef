import ./design { Override }
import ./geometry { Arrow }
import ./model
import ./samples { Sketch, sketched, station }

// Returns the name of the control that an arrow leads to.
fn target(navigation: Navigation, from: Str, arrow: Arrow) -> Text? {
  items = navigation.scene.items
  index = items.find_where(item => item.name == from) else panic("no such control")
  items[try navigation.move(index, arrow).target].name
}

fn unreachable(navigation: Navigation) -> List<Text> {
  navigation.unreachable().map(index => navigation.scene.items[index].name)
}

test "a situation hides and disables controls, and whole groups" {
  design = station()
  in_state = design.situations.map(situation => {
    items = navigate(design, situation).scene.items
    items.filter(item => item.state is not :usable).map(item => "{item.name} {item.state.name}")
  })

  expect in_state.map(names => names.join(", ")) == [
    "",
    "Receipt disabled",
    "Cash hidden",
    "10 hidden, 20 hidden, 50 hidden, Card hidden, Cash hidden",
  ]
}

test "a control that's both hidden and disabled is hidden" {
  var design = station()
  design.situations[1].hidden.controls.push("Receipt")
  expect navigate(design, design.situations[1]).scene.items[7].state is :hidden
}

test "the station's receipt can't be reached until an override leads to it" {
  var design = station()
  expect unreachable(navigate(design, design.situations[0])) == ["Receipt"]

  design.controls[9].overrides.push(Override { arrow: :left, to: "Receipt" })
  expect unreachable(navigate(design, design.situations[0])) == []
  expect target(navigate(design, design.situations[0]), "Start pump", :left) == "Receipt"
  expect target(navigate(design, design.situations[1]), "Start pump", :left) == "Help"
}

fn mirrored(design: Design) -> Navigation { navigate(design, design.situations[0], :right_to_left) }

test "mirroring flips the controls, but a group that keeps its order moves as one block" {
  items = mirrored(station()).scene.items
  expect items[..7].map(item => item.rect.column) == [41, 41, 2, 12, 22, 17, 2]
  expect target(mirrored(station()), "10", :right) == "20"
  expect target(mirrored(station()), "Card", :left) == "Cash"
}

test "hiding a member doesn't shift a group that keeps its order" {
  var design = station()
  design.situations[0].hidden.controls.push("50")
  expect mirrored(design).scene.items[2].rect.column == 2
}

test "an override is mirrored with its control" {
  var design = station()
  design.controls[9].overrides.push(Override { arrow: :left, to: "Receipt" })
  design.controls[2].overrides.push(Override { arrow: :right, to: "50" })
  expect target(mirrored(design), "Start pump", :right) == "Receipt"
  expect target(mirrored(design), "Start pump", :left) == "Cancel"
  expect target(mirrored(design), "10", :right) == "50"
}

test "an override for the mirrored version comes first there, and counts nowhere else" {
  var design = station()
  design.controls[3].overrides.push(Override { arrow: :down, to: "Help", mirrored_only: true })
  design.check()
  expect target(mirrored(design), "20", :down) == "Help"
  expect target(navigate(design, design.situations[0]), "20", :down) == "Cash"
}

test "a table's own override comes before every other, and isn't mirrored" {
  var design = station()
  design.controls[3].overrides.push(Override { arrow: :left, to: "Help", mirrored_only: true })
  design.situations[0].own_overrides = [
    OwnOverride { layout: :right_to_left, control: "20", arrow: :left, to: "Cancel" },
    OwnOverride { layout: :left_to_right, control: "Help", arrow: :right },
  ]

  expect target(mirrored(design), "20", :left) == "Cancel"
  expect target(mirrored(design), "Help", :left) == "Start pump"
  expect target(navigate(design, design.situations[0]), "Help", :right) is none
  expect target(navigate(design, design.situations[0]), "20", :left) == "10"
  expect target(navigate(design, design.situations[1], :right_to_left), "20", :left) == "Help"
}

test "every situation agrees with the model, in both layouts" (sketch: Sketch) {
  for kiosk in model.kiosks(sketched(sketch)) {
    navigation = navigate(kiosk.design, kiosk.situation(), kiosk.layout)
    items = navigation.scene.items
    expect navigation.start.map(index => items[index].name) == kiosk.start()
    expect unreachable(navigation) == kiosk.unreachable()
    for item in items {
      expect item.rect == kiosk.rect(item.name) and item.state == kiosk.state(item.name)
    }

    for name in kiosk.names() {
      for arrow in Arrow.all {
        expect target(navigation, name, arrow) == kiosk.target(name, arrow)
      }
    }
  }
}

test "the mirrored table is the exact mirror image, ties included" (sketch: Sketch) {
  // These three features are there to make it differ.
  var design = Design { ..sketched(sketch), unmirrored_groups: [] }
  for edit control in design.controls {
    control.overrides.retain(override => not override.mirrored_only)
  }

  for edit situation in design.situations { situation.own_overrides.clear() }

  for situation in design.situations {
    (plain, flipped) = (navigate(design, situation), navigate(design, situation, :right_to_left))
    expect flipped.start == plain.start and flipped.unreachable() == plain.unreachable()
    for index in 0..design.controls.size {
      for arrow in Arrow.all {
        expect flipped.move(index, arrow.mirrored()) == plain.move(index, arrow)
      }
    }
  }
}
