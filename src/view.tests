import ./design { Design }
import ./desk {
  Desk, back_tab, down, escape, history, home, key_for, left, page_down, right, shift_down, tab, up,
}
import ./geometry { Arrow, Rect, Screen }
import ./help
import ./model { Kiosk }
import ./samples { Sketch, sketched, station }

test "the arrows move the highlight" {
  var desk = Desk(station())
  expect desk.highlighted() == "Petrol"
  desk.press("{down}{right}{up}{right}{right}{left}")
  expect desk.highlighted() == "20"
}

test "Home goes back to the start" {
  var desk = Desk(station())
  desk.press("{down}{right}{home}")
  expect desk.highlighted() == "Petrol"
}

test "the start, the groups and an unreachable control are marked" {
  var desk = Desk(station())
  screen = desk.press("")
  expect screen.contains("@═══") and screen.contains("c───") and screen.contains("───✗")
}

test "a disabled control is in parentheses, and a hidden one only shows while it's selected" {
  var desk = Desk(station())
  expect desk.press("]").contains("(Recei…")
  expect not desk.press("]").contains("│  Cash")
  expect desk.press(back_tab.repeat(5)).contains("~Cash~") and desk.highlighted() == "Receipt"
}

test "m shows the mirrored version" {
  var desk = Desk(station())
  expect desk.press("m").contains("right to left")
  desk.press("{down}{left}")
  expect desk.highlighted() == "Card"
}

test "a small terminal scrolls to the selection" {
  var desk = Desk(station(), (50, 12))
  desk.press(back_tab)
  expect desk.highlighted() == "Cancel"
}

test "a terminal of any size can be drawn on" (columns: u8, rows: u8) {
  var desk = Desk(station(), (Int(columns), Int(rows)))
  desk.press(back_tab)
}

test "moves that undo each other share a solid line, and the others are dashed and marked" {
  var desk = Desk(station())
  screen = desk.press("")
  expect screen.contains("Petrol ├◄───────────►┤ 10 ├◄──►┤ 20")
  expect screen.contains("╌!Receipt!╌")

  // There's one for each of the receipt's four moves, and one for the override from 20.
  expect screen.count("!") == 5
}

test "l leaves only the selected control's links" {
  var desk = Desk(station())
  screen = desk.press("l")
  expect screen.contains("Petrol ├◄─") and not screen.contains("Diesel ├◄─")
}

fn Desk.rect(self) -> Rect? { @app.selected_control()?.rect }

test "a control is added, moved and resized" {
  var desk = Desk(Design {})
  desk.press("aPay\r{right}{shift_down}\rz{right}{down}\r")
  expect desk.highlighted() == "Pay"
    and desk.rect() == Rect { column: 1, row: 5, width: 8, height: 4 }
  desk.press("Z{right}\r")
  expect desk.app.design().screen == Screen { width: 53, height: 19 }
}

test "a name that's taken or blank is refused, and can be corrected" {
  var desk = Desk(station())
  expect desk.press("a \r").contains("can't be blank")
  expect desk.press("Help\r").contains("there's already a control")
  expect not desk.press("!").contains("Not done")
  desk.press("\r\r")
  expect desk.app.selected_control()?.name == "Help!"
}

test "a whole placing is undone by u, redone by U and canceled by Esc" {
  var desk = Desk(station())
  desk.press("p{up}{right}{right}\ru")
  expect desk.app.design() == station()
  expect desk.press("u").contains("nothing to undo")
  desk.press("U")
  desk.press("p{down}{down}{escape}")
  desk.press("p{escape}")
  expect desk.rect() == Rect { column: 3, row: 0, width: 10, height: 3 }
}

test "a placing that's canceled leaves what was undone to be redone" {
  var desk = Desk(station())
  desk.press("aPay\r\rup{right}{escape}")
  desk.press("U")
  expect desk.app.design().find("Pay") is not none
}

test "placing a control leaves the mirrored version" {
  var desk = Desk(station())
  expect desk.press("mp{right}").contains("left to right") and desk.rect()?.column == 2
}

test "/ finds a control by part of its name" {
  var desk = Desk(station())
  desk.press("/ca{down}\r")
  expect desk.highlighted() == "Cash"
  desk.press("/{down}{down}ca\r")
  expect desk.highlighted() == "Card"
  expect desk.press("/nothing\r").contains("Find a control")
}

test "of two names that differ only in case, an override goes to the one that was typed" {
  var desk = Desk(station())
  desk.press("aa\r\raA\r\r{home}o{up}A\r{up}")
  expect desk.highlighted() == "A"
}

test "a control is renamed, removed and brought back" {
  var desk = Desk(station())
  desk.press("r 95\r")
  expect desk.highlighted() == "Petrol …"
  expect desk.press("x").contains("Removed Petrol 95") and desk.highlighted() == "Diesel"
  desk.press("uu")
  expect desk.app.design() == station() and desk.highlighted() == "Petrol"
}

test "g puts a control in a new group, an old one or none" {
  var desk = Desk(station())
  desk.press("gPay\r")
  expect desk.app.selected_control()?.group == "Payment"
  desk.press("gPay{down}\r")
  expect desk.app.selected_control()?.group == "Pay"
  expect desk.panel("k").has("a Pay (unflipped)")
  desk.press("gno group\r")
  expect desk.press("k").contains("Petrol isn't in a group")
}

test "a new situation starts as a copy, and changes by itself" {
  var desk = Desk(station())
  expect desk.press("]nNo fuel\rhd{tab}ds").contains("Situation 3/5: No fuel")
  expect desk.app.design().situations[1] == station().situations[1]
  situation = desk.app.preview.situation()
  expect situation.hidden.controls == ["Petrol"] and situation.start == "Diesel"
  expect situation.disabled.controls == ["Receipt", "Petrol", "Diesel"]
}

test "hiding or disabling the highlighted control moves the highlight off it" {
  key = each("h", "d", "H", "D")
  var desk = Desk(station())
  desk.press("{right}{key}")
  expect desk.highlighted() == "Petrol"
  desk.press(key)
  expect desk.highlighted() == "10" and desk.app.design() == station()
}

test "it says so when a control stays hidden because its group is" {
  var desk = Desk(station())
  expect desk.press("Hhh").contains("Its group is hidden here")
}

test "situations are renamed and removed, but one always stays" {
  var desk = Desk(station())
  expect desk.press("[R card\r").contains("4/4: Prepaid card")
  expect desk.press("XXX").contains("1/1: Normal")
  expect desk.press("X").contains("at least one")
  expect desk.press("uuu").contains("4/4: Prepaid card")
}

test "? lists the keys, and each line fits in 80 columns" {
  var desk = Desk(station())
  expect desk.press("").contains("? keys  q quit")
  expect desk.press("?").contains("override that move")
  expect desk.press(page_down).contains("take off those that repairs left")
  expect help.rows().all(row => row.text.char_count() <= 75)
}

// Presses one of the keys that do something now, apart from q.
fn Desk.press_any(edit self, choice: Int) {
  events = @session.active_events().filter(event => event != :key(:char('q'), :plain))
  @session.send_event(events[choice % events.size])
  @press("")
}

test "no keys break the design, or put the highlight on a control that's out of use" (
  choices: List<u8>,
) {
  var desk = Desk(station())
  desk.press("")
  for choice in choices.first_items(60) {
    desk.press_any(choice)
    design = desk.app.design()
    expect Design.from_json(design.to_json()) == design
    expect (desk.app.selected is none) == design.controls.is_empty()
    expect not desk.app.notice.contains("there's no")

    situation = desk.app.preview.situation()
    control = design.controls[desk.app.preview.highlight else continue]
    expect not situation.hidden.covers(control) and not situation.disabled.covers(control)
  }
}

test "after any keys the table is the model's, and undo and redo lose nothing" (
  sketch: Sketch,
  choices: List<u8>,
) {
  original = sketched(sketch)
  var desk = Desk(original)
  desk.press("")
  for choice in choices.first_items(30) {
    desk.press_any(choice)
    if desk.app.mode is :asking(_) { desk.press("n{choice}\r") }
  }

  (edited, preview) = (copy desk.app.design(), copy desk.app.preview)
  kiosk = Kiosk { design: edited, situation_index: preview.situation_index, layout: preview.layout }
  for from in preview.navigation.scene.usable() {
    for arrow in Arrow.all {
      expect preview.navigation.value.move(from, arrow).target.map(to => edited.controls[to].name)
        == kiosk.target(edited.controls[from].name, arrow)
    }
  }

  (designs, at) = history(desk.app)
  expect designs[0] == original and designs[at] == edited
}

test "whatever Esc cancels leaves the design, undo and redo as they were" (
  sketch: Sketch,
  arrows: List<Arrow>,
) {
  set_time_limit(120s)
  begun = each("p", "z", "Z", "a", "r", "n", "R", "g", "/", "o", "O")
  var desk = Desk(sketched(sketch))
  desk.press("aOne\r\raTwo\r\ru")
  before = history(desk.app)
  desk.press(begun)
  for arrow in arrows.first_items(4) { desk.press(key_for(arrow)) }
  desk.press(escape)
  expect desk.app.mode is :walking and history(desk.app) == before
}

test "a placing that's accepted is one edit, which ends what could be redone" {
  var desk = Desk(station())
  desk.press("xup{right}{right}\r")
  expect history(desk.app) == ([station(), desk.app.design()], 1)
}

test "a notice outlasts a redraw, but not another key" {
  var desk = Desk(station())
  expect desk.press("u\x0c").contains("nothing to undo")
  expect not desk.press(down).contains("nothing to undo")
}
