import ./design { Control, Design }
import ./desk { Desk, down, home, up }
import ./geometry { Rect }
import ./samples { station }

// These are alike but for case or how an accent is written, or are part of another entry.
const names: List<Text> = ["a", "A", "ab", "Ab", "AB", "ba", "é", "e\u{301}", "É", "no", "stay"]

test "a name that's typed in full is what Enter chooses, in every menu" (choices: List<u8>) {
  listed = Set.of(choices.map(choice => names[choice % names.size])).keys()
  rect = Rect { column: 0, row: 0, width: 3, height: 3 }
  var design = Design { controls: listed.map(name => Control { name, rect, group: Name(name) }) }
  design.controls.push(Control { name: "selected", rect })
  var app = App(design)
  app.select(listed.size)

  for index, name in listed {
    app.typed = name
    expect entries(app, :find)[0].action == :select(index)
    expect entries(app, :group)[0].action == :set_group(Name(name))
    for scope in Scope.all {
      expect entries(app, :override(:up, scope))[0].action
        == :set_override(:up, scope, to: Name(name))
    }
  }
}

test "/ finds a control by part of its name" {
  var desk = Desk(station())
  desk.press("/ca{down}\r")
  expect desk.highlighted() == "Cash"
  desk.press("/{down}{down}ca\r")
  expect desk.highlighted() == "Card"
  expect desk.press("/nothing\r").contains("Find a control")
}

test "of two names that differ only in case, an override goes to the one that was typed" {
  var desk = Desk(station())
  desk.press("aa\r\raA\r\r{home}o{up}A\r{up}")
  expect desk.highlighted() == "A"
}
