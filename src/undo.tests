// What u, U and Esc take back, and what counts as one edit.
import ./desk { Desk, delete, down, escape, history, key_for, right, up }
import ./geometry { Arrow, Rect }
import ./samples { Sketch, sketched, station }

test "a whole placing is undone by u, redone by U and canceled by Esc" {
  var desk = Desk(station())
  desk.press("p{up}{right}{right}\ru")
  expect desk.app.design() == station()
  expect desk.press("u").contains("nothing to undo")
  desk.press("U")
  desk.press("p{down}{down}{escape}")
  desk.press("p{escape}")
  expect desk.app.selected_control()?.rect == Rect { column: 3, row: 0, width: 10, height: 3 }
}

test "a placing that's canceled leaves what was undone to be redone" {
  var desk = Desk(station())
  desk.press("aPay\r\rup{right}{escape}")
  desk.press("U")
  expect desk.app.design().find("Pay") is not none
}

test "a placing that's accepted is one edit, which ends what could be redone" {
  var desk = Desk(station())
  desk.press("xup{right}{right}\r")
  expect history(desk.app) == ([station(), desk.app.design()], 1)
}

test "whatever Esc cancels leaves the design, undo and redo as they were" (
  sketch: Sketch,
  arrows: List<Arrow>,
) {
  set_time_limit(120s)
  begun = each("p", "z", "Z", "a", "r", "n", "R", "g", "/", "o", "O")
  var desk = Desk(sketched(sketch))
  desk.press("aOne\r\raTwo\r\ru")
  before = history(desk.app)
  desk.press(begun)
  for arrow in arrows.first_items(4) { desk.press(key_for(arrow)) }
  desk.press(escape)
  expect desk.app.mode is :walking and history(desk.app) == before
}

test "Delete removes a control, u brings it back, and U can redo that just once" {
  var desk = Desk(station())
  expect desk.press(delete).contains("Removed Petrol. u brings it back.")
  expect desk.app.design().controls.size == 10
  expect desk.press("uUU").contains("There's nothing to redo.")
  expect desk.app.design().controls.size == 10
}
