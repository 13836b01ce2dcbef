import ./samples { station }

fn App.highlighted(self) -> Text? { @design().controls[try @preview.highlight].name }

test "the arrows move the highlight from the start, and the selection goes with it" {
  var app = App(station())
  expect app.highlighted() == "Petrol"
  for arrow in [Arrow.down, :right, :right, :right] { app.press(arrow) }
  expect app.highlighted() == "Cash" and app.selected_control()?.name == "Cash"
  app.go_to_start()
  expect app.highlighted() == "Petrol"
}

test "a hidden control can be selected, but the highlight stays behind" {
  var app = App(station())
  app.show(2, :left_to_right)
  app.select(5)
  app.select_next(1)
  expect app.selected_control()?.name == "Cash" and app.highlighted() == "Card"
}

test "the highlight leaves a control that the next situation disables" {
  var app = App(station())
  app.select(7)
  app.show_next_situation(1)
  expect app.selected_control()?.name == "Receipt" and app.highlighted() == "Petrol"
}

test "an empty design has no highlight or selection" {
  var app = App(Design {})
  app.press(:down)
  app.select_next(-1)
  app.show_next_situation(-1)
  app.toggle_mirror()
  expect app.highlighted() is none and app.selected is none
}
