import ./design { Control, Design }
import ./desk { Desk, back_tab, right }
import ./geometry { Rect, Screen }
import ./model { Kiosk }
import ./samples { Visit, station }

test "the panel has the selected control's moves, and what can't be reached" {
  var desk = Desk(station())
  expect desk.panel("{right}{right}")[1..11] == [
    "20",
    "6x3 at 34,0",
    "↑ (stays)",
    "↓ Cash * one-way",
    "← 10",
    "→ 50",
    "from the start: →→",
    "",
    "Can't be reached: 1",
    "Receipt",
  ]
  expect desk.panel("]]").has("↓ Card (*) one-way")
  expect desk.panel("]").has("is hidden here") and desk.panel("").has("All can be reached")
}

test "the panel has all the keys from the start to the far end of a keyboard" {
  controls = List.filled_by(52, at => Control {
    name: "k{at}",
    rect: Rect { column: at % 13 * 4, row: at / 13 * 4, width: 3, height: 3 },
  })

  var desk = Desk(Design { controls })
  keys = desk.panel(back_tab)[7..10].join("")
  expect keys.count("↓") == 3 and keys.count("→") == 12
}

test "a path that's too long for the panel says so, and leaves room for the findings" {
  controls = List.filled_by(160, at => Control {
    name: "k{at}",
    rect: Rect { column: at * 3, row: 0, width: 3, height: 3 },
  })

  var desk = Desk(Design { screen: Screen { width: 500, height: 3 }, controls })
  panel = desk.panel(back_tab)
  expect panel[9].ends_with("…") and panel[11] == "All can be reached"
}

// Returns the rows below the title, on a terminal that gives the panel room for everything.
fn rows(app: App) -> List<Text> {
  var desk = Desk.of(app, (98, 123))
  desk.panel("")[1..]
}

fn move_in_words(kiosk: Kiosk, from: Str, arrow: Arrow) -> Text {
  var words = "{arrow.symbol} {kiosk.target(from, arrow) else "(stays)"}"
  if kiosk.is_overridden(from, arrow) { words.add(" *") }
  if kiosk.is_set_aside(from, arrow) { words.add(" (*)") }
  if kiosk.is_one_way(from, arrow) { words.add(" one-way") }
  words
}

test "the selected control's moves are the model's" (visit: Visit) {
  (kiosk, app) = visit.open()
  name = app.selected_control()?.name else return
  if kiosk.state(name) is :usable {
    expect rows(app)[2..6] == Arrow.all.map(arrow => move_in_words(kiosk, name, arrow))
  } else {
    expect rows(app)[2] == "is {kiosk.state(name).name} here"
  }
}

test "the keys from the start lead to the selected control, and no fewer would" (visit: Visit) {
  (kiosk, app) = visit.open()
  name = app.selected_control()?.name else return
  if kiosk.state(name) is not :usable { return }
  row = rows(app)[6]
  match kiosk.distances().get(name) {
    none => expect row == "no keys lead here"
    some(0) => expect row == "the start"
    some(distance) => {
      expect row.starts_with("from the start: ")
      keys = row.trim_prefix("from the start: ").char_list()
      var at = kiosk.start() else panic("a control was reached")
      for key in keys {
        arrow =
          Arrow.all.first_where(found => found.symbol == "{key}") else panic("{key} is no key")
        at = kiosk.target(at, arrow) else at
      }

      expect at == name and keys.size == distance
    }
  }
}

fn listed(title: Str, names: List<Text>) -> List<Text> {
  if names.is_empty() { [] } else { ["{title}: {names.size}"] + names }
}

test "the panel lists the faults, and only says that all can be reached if there are none" (
  visit: Visit,
) {
  (kiosk, app) = visit.open()
  shown = rows(app)
  faults = listed("Can't be reached", kiosk.unreachable()) + listed("Dead ends", kiosk.dead_ends())
  expect shown.has("All can be reached") == (faults.is_empty() and not kiosk.names().is_empty())
  expect shown.has("No control is usable") == kiosk.names().is_empty()
  is_title = shown.map(row => row.starts_with("Can't be reached") or row.starts_with("Dead ends"))
  expect is_title.count(found => found) == faults.count(row => row.contains(":"))
  if is_title.find(true) is some(at) { expect shown[at..at + faults.size] == faults }
}
