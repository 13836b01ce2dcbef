import ./desk { Desk, back_tab, down, left, page_down, up }
import ./help
import ./samples { station }

test "the start, the groups and an unreachable control are marked" {
  var desk = Desk(station())
  screen = desk.press("")
  expect screen.contains("@═══") and screen.contains("c───") and screen.contains("───✗")
}

test "a disabled control is in parentheses, and a hidden one only shows while it's selected" {
  var desk = Desk(station())
  expect desk.press("]").contains("(Recei…")
  expect not desk.press("]").contains("│  Cash")
  expect desk.press(back_tab.repeat(5)).contains("~Cash~") and desk.highlighted() == "Receipt"
}

test "a small terminal scrolls to the selection" {
  var desk = Desk(station(), (50, 12))
  desk.press(back_tab)
  expect desk.highlighted() == "Cancel"
}

test "a terminal of any size can be drawn on" (columns: u8, rows: u8) {
  var desk = Desk(station(), (Int(columns), Int(rows)))
  desk.press(back_tab)
}

test "moves that undo each other share a solid line, and the others are dashed and marked" {
  var desk = Desk(station())
  screen = desk.press("")
  expect screen.contains("Petrol ├◄───────────►┤ 10 ├◄──►┤ 20")
  expect screen.contains("╌!Receipt!╌")

  // There's one for each of the receipt's four moves, and one for the override from 20.
  expect screen.count("!") == 5
}

test "a link that has one cell of room is a single arrow with two heads" {
  var desk = Desk(station())
  lines = desk.press("/Diesel\rp{up}\r").lines()
  at = lines.find_where(line => line.contains("↕")) else panic("there's no ↕")
  expect lines[at - 2].contains("Petrol") and lines[at + 2].contains("Diesel")
  expect desk.press("/20\rp{left.repeat(3)}\r").contains("10 ├↔┤ 20")
}

test "l leaves only the selected control's links" {
  var desk = Desk(station())
  screen = desk.press("l")
  expect screen.contains("Petrol ├◄─") and not screen.contains("Diesel ├◄─")
}

test "? lists the keys, and each line fits in 80 columns" {
  var desk = Desk(station())
  expect desk.press("").contains("? keys  q quit")
  expect desk.press("?").contains("override that move")
  expect desk.press(page_down).contains("take off those that repairs left")
  expect help.rows().all(row => row.text.char_count() <= 75)
}

test "a notice outlasts a redraw, but not another key" {
  var desk = Desk(station())
  expect desk.press("u\x0c").contains("nothing to undo")
  expect not desk.press(down).contains("nothing to undo")
}
