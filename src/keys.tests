import ./design { Design }
import ./desk { Desk, down, history, home, left, right, up }
import ./model { Kiosk }
import ./samples { Sketch, sketched, station }

test "the arrows move the highlight" {
  var desk = Desk(station())
  expect desk.highlighted() == "Petrol"
  desk.press("{down}{right}{up}{right}{right}{left}")
  expect desk.highlighted() == "20"
}

test "Home goes back to the start" {
  var desk = Desk(station())
  desk.press("{down}{right}{home}")
  expect desk.highlighted() == "Petrol"
}

test "m shows the mirrored version" {
  var desk = Desk(station())
  expect desk.press("m").contains("right to left")
  desk.press("{down}{left}")
  expect desk.highlighted() == "Card"
}

// Presses one of the keys that do something now, apart from q.
fn Desk.press_any(edit self, choice: Int) {
  events = @session.active_events().filter(event => event != :key(:char('q'), :plain))
  @session.send_event(events[choice % events.size])
  @press("")
}

test "no keys break the design, or put the highlight on a control that's out of use" (
  choices: List<u8>,
) {
  var desk = Desk(station())
  desk.press("")
  for choice in choices.first_items(60) {
    desk.press_any(choice)
    design = desk.app.design()
    expect Design.from_json(design.to_json()) == design
    expect (desk.app.selected is none) == design.controls.is_empty()
    expect not desk.app.notice.contains("there's no")

    situation = desk.app.preview.situation()
    control = design.controls[desk.app.preview.highlight else continue]
    expect not situation.hidden.covers(control) and not situation.disabled.covers(control)
  }
}

test "after any keys the table is the model's, and undo and redo lose nothing" (
  sketch: Sketch,
  choices: List<u8>,
) {
  original = sketched(sketch)
  var desk = Desk(original)
  desk.press("")
  for choice in choices.first_items(30) {
    desk.press_any(choice)
    if desk.app.mode is :asking(_) { desk.press("n{choice}\r") }
  }

  (edited, preview) = (copy desk.app.design(), copy desk.app.preview)
  kiosk = Kiosk { design: edited, situation_index: preview.situation_index, layout: preview.layout }
  for from in preview.navigation.scene.usable() {
    for arrow in Arrow.all {
      expect preview.navigation.value.move(from, arrow).target.map(to => edited.controls[to].name)
        == kiosk.target(edited.controls[from].name, arrow)
    }
  }

  (designs, at) = history(desk.app)
  expect designs[0] == original and designs[at] == edited
}
