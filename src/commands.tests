import ./design { Design }
import ./desk { Desk, down, right, shift_down, tab }
import ./geometry { Rect, Screen }
import ./samples { station }

fn Desk.rect(self) -> Rect? { @app.selected_control()?.rect }

test "a control is added, moved and resized" {
  var desk = Desk(Design {})
  desk.press("aPay\r{right}{shift_down}\rz{right}{down}\r")
  expect desk.highlighted() == "Pay"
    and desk.rect() == Rect { column: 1, row: 5, width: 8, height: 4 }
  desk.press("Z{right}\r")
  expect desk.app.design().screen == Screen { width: 53, height: 19 }
}

test "placing a control leaves the mirrored version" {
  var desk = Desk(station())
  expect desk.press("mp{right}").contains("left to right") and desk.rect()?.column == 2
}

test "a name that's taken or blank is refused, and can be corrected" {
  var desk = Desk(station())
  expect desk.press("a \r").contains("can't be blank")
  expect desk.press("Help\r").contains("there's already a control")
  expect not desk.press("!").contains("Not done")
  desk.press("\r\r")
  expect desk.app.selected_control()?.name == "Help!"
}

test "a control is renamed, removed and brought back" {
  var desk = Desk(station())
  desk.press("r 95\r")
  expect desk.highlighted() == "Petrol …"
  expect desk.press("x").contains("Removed Petrol 95") and desk.highlighted() == "Diesel"
  desk.press("uu")
  expect desk.app.design() == station() and desk.highlighted() == "Petrol"
}

test "g puts a control in a new group, an old one or none" {
  var desk = Desk(station())
  desk.press("gPay\r")
  expect desk.app.selected_control()?.group == "Payment"
  desk.press("gPay{down}\r")
  expect desk.app.selected_control()?.group == "Pay"
  expect desk.panel("k").has("a Pay (unflipped)")
  desk.press("gno group\r")
  expect desk.press("k").contains("Petrol isn't in a group")
}

test "k says whether the group now keeps its order, and the mirrored table follows" {
  var desk = Desk(station())
  expect desk.press("/10\rk").contains("Amounts is flipped in the mirrored version.")
  expect desk.panel("m")[6] == "→ Petrol"
  expect desk.press("mk").contains("Amounts keeps its order in the mirrored version.")
  expect desk.panel("m")[6] == "→ 20"
}

test "a new situation starts as a copy, and changes by itself" {
  var desk = Desk(station())
  expect desk.press("]nNo fuel\rhd{tab}ds").contains("Situation 3/5: No fuel")
  expect desk.app.design().situations[1] == station().situations[1]
  situation = desk.app.preview.situation()
  expect situation.hidden.controls == ["Petrol"] and situation.start == "Diesel"
  expect situation.disabled.controls == ["Receipt", "Petrol", "Diesel"]
}

test "hiding or disabling the highlighted control moves the highlight off it" {
  key = each("h", "d", "H", "D")
  var desk = Desk(station())
  desk.press("{right}{key}")
  expect desk.highlighted() == "Petrol"
  desk.press(key)
  expect desk.highlighted() == "10" and desk.app.design() == station()
}

test "it says so when a control stays hidden because its group is" {
  var desk = Desk(station())
  expect desk.press("Hhh").contains("Its group is hidden here")
}

test "it says so when a control stays disabled because its group is" {
  var desk = Desk(station())
  expect desk.press("/10\rDd").contains("Its group is disabled here, until you press D.")
}

test "situations are renamed and removed, but one always stays" {
  var desk = Desk(station())
  expect desk.press("[R card\r").contains("4/4: Prepaid card")
  expect desk.press("XXX").contains("1/1: Normal")
  expect desk.press("X").contains("at least one")
  expect desk.press("uuu").contains("4/4: Prepaid card")
}
