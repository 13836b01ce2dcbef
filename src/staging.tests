import ./design { Override }
import ./geometry { Arrow }
import ./samples { station }

// Returns the name of the control that an arrow leads to.
fn target(navigation: Navigation, from: Str, arrow: Arrow) -> Text? {
  items = navigation.scene.items
  index = items.find_where(item => item.name == from) else panic("no such control")
  items[try navigation.move(index, arrow).target].name
}

fn unreachable(navigation: Navigation) -> List<Text> {
  navigation.unreachable().map(index => navigation.scene.items[index].name)
}

test "a situation hides and disables controls, and whole groups" {
  design = station()
  in_state = design.situations.map(situation => {
    items = navigate(design, situation).scene.items
    items.filter(item => item.state is not :usable).map(item => "{item.name} {item.state.name}")
  })

  expect in_state.map(names => names.join(", ")) == [
    "",
    "Receipt disabled",
    "Cash hidden",
    "10 hidden, 20 hidden, 50 hidden, Card hidden, Cash hidden",
  ]
}

test "a control that's both hidden and disabled is hidden" {
  var design = station()
  design.situations[1].hidden.controls.push("Receipt")
  expect navigate(design, design.situations[1]).scene.items[7].state is :hidden
}

test "the station's receipt can't be reached until an override leads to it" {
  var design = station()
  expect unreachable(navigate(design, design.situations[0])) == ["Receipt"]

  design.controls[9].overrides.push(Override { arrow: :left, to: "Receipt" })
  expect unreachable(navigate(design, design.situations[0])) == []
  expect target(navigate(design, design.situations[0]), "Start pump", :left) == "Receipt"
  expect target(navigate(design, design.situations[1]), "Start pump", :left) == "Help"
}
