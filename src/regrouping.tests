import ./design { Name, Selection, Situation }
import ./desk { Desk, tab }
import ./menus
import ./model { Kiosk }
import ./samples { Visit, station }

// Returns the screen after these keys, without its title, which names the shown situation.
fn Desk.below_title(edit self, keys: Str) -> Text { @press(keys).lines()[1..].join("\n") }

fn Desk.situations_named(edit self, keys: Str) -> List<Text> {
  screen = @below_title(keys)
  @app.design().situations
    .map(situation => Text(situation.name))
    .filter(name => screen.contains(name))
}

test "g names the situations in which the control has changed, and no others" {
  var desk = Desk(station())
  expect desk.situations_named("/Card\rgCards\r") == ["Prepaid"]
  expect desk.press("").contains("Card has changed in 1 situation: Prepaid (now usable).")
  expect desk.situations_named("/Help\rgFuel\r") == []
  expect desk.situations_named("gPayment\r") == ["Prepaid"]
  expect desk.press("").contains("Help has changed in 1 situation: Prepaid (now hidden).")
}

test "g says that the control has left or joined a group that keeps its order" {
  var desk = Desk(station())
  expect desk.situations_named("/50\rgSums\r") == ["Prepaid"]
  expect desk.press("").contains("50 has left a group that keeps its order.")
  expect desk.press("gAmounts\r").contains("50 has joined a group that keeps its order.")
  desk.press("gAmounts\r")
  expect desk.app.notice == ""
}

test "at 80 by 24, each situation that g changes is named in full, or counted among the rest" (
  lengths: List<u8>,
  name_length: u8,
) {
  var design = station()
  design.controls[4].name = "5{"給".repeat(name_length)}"
  design.unmirrored_groups.push("Fuel")
  names = List.filled_by(lengths.size, at => "<{at}{"給x".repeat(lengths[at] / 4)}>")
  design.situations = [Situation { name: "Normal" }]
    + names.map(name => Situation { name: Name(name), disabled: Selection { groups: ["Fuel"] } })

  var desk = Desk(design)
  screen = desk.press("{tab.repeat(4)}gFuel\r")
  unwrapped = screen.words().list().join("")
  more = names.count(name => not unwrapped.contains("{name}(nowdisabled)"))
  expect screen.contains(if more == 0 { "more" } else { "and {more} more." }) == (more > 0)
  expect screen.contains("has left a group that keeps its order.")
  expect screen.contains("has joined a group that keeps its order.") and screen.contains("q quit")
  if names.size <= 2 { expect more < names.size or names.is_empty() }
}

test "g tells of each change to the control's state or its keeping of order, and nothing else" (
  visit: Visit,
) {
  (before, opened) = visit.open()
  control = opened.selected_control() else return
  group: Name? = each(none, some("first"), some("second"), some("third"), some("new"))
  var app = copy opened
  menus.choose(edit app, :set_group(group))
  after = Kiosk { ..before, design: app.design() }

  var changes = List<Text>()
  for situation_index, situation in before.design.situations {
    state = Kiosk { ..after, situation_index }.state(control.name)
    if state != Kiosk { ..before, situation_index }.state(control.name) {
      changes.push("{situation.name} (now {state.name})")
    }
  }

  expect changes.all(change => app.notice.contains(change))
  expect app.notice.bytes.count(byte => byte == '(') == changes.size
  has_moved = group != control.group
  expect app.notice.contains("has left") == (has_moved and before.keeps_order(control.name))
  expect app.notice.contains("has joined") == (has_moved and after.keeps_order(control.name))
}
