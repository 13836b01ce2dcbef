import ./samples { button }

// Returns the name of the first item's neighbor.
fn neighbor(items: List<Item>, arrow: Arrow, layout: Layout = :left_to_right) -> Text? {
  items[try nearest(Scene { items, layout }, items[0], arrow)].name
}

test "each arrow finds the control on its own side" {
  items: List<Item> = [
    button("middle", 10, 4),
    button("up", 10, 0),
    button("down", 10, 8),
    button("left", 0, 4),
    button("right", 20, 4),
  ]
  arrow = each(Arrow.all)
  expect neighbor(items, arrow) == arrow.name
}

test "the highlight doesn't wrap around, or move to a control that overlaps" {
  expect neighbor([button("a", 10, 0), button("b", 0, 0)], :right) is none
  expect neighbor([button("a", 0, 0), button("b", 5, 0)], :right) is none
  expect neighbor([button("a", 0, 0), button("b", 6, 0)], :right) == "b"
}

test "a control in line beats a nearer one that's off to the side" {
  expect neighbor([button("a", 0, 0), button("near", 6, 3), button("far", 5, 40)], :down) == "far"
}

test "a step sideways counts double, and a row counts as two columns" {
  from = button("a", 10, 0)
  deep = button("deep", 16, 6)
  expect neighbor([from, deep, button("wide", 18, 3)], :down) == "wide"
  expect neighbor([from, deep, button("wide", 20, 3)], :down) == "deep"
}

test "of two that are as near, the better centered wins" {
  expect neighbor([button("a", 4, 0, 10), button("b", 0, 4), button("c", 7, 4)], :down) == "c"
}

test "hidden and disabled controls are passed over" {
  skipped = Item { ..button("b", 10, 0), state: each(:hidden, :disabled) }
  expect neighbor([button("a", 0, 0), skipped, button("c", 20, 0)], :right) == "c"
  expect neighbor([button("a", 0, 0), skipped], :right) is none
}

test "an arrow stays in its group while it can, and then leaves" {
  seven = Item { ..button("7", 0, 0), group: "keypad" }
  zero = Item { ..button("0", 10, 4), group: "keypad" }
  cancel = button("cancel", 0, 8)
  expect neighbor([seven, zero, cancel], :down) == "0"
  expect neighbor([zero, seven, cancel], :down) == "cancel"
}

test "a control with no group doesn't favor others that have none" {
  grouped = Item { ..button("b", 10, 0), group: "keypad" }
  expect neighbor([button("a", 0, 0), grouped, button("c", 20, 0)], :right) == "b"
}

test "a tie goes to the first in reading order" {
  row: List<Item> = [button("a", 5, 0), button("east", 10, 4), button("west", 0, 4)]
  expect neighbor(row, :down) == "west"
  expect neighbor(row, :down, :right_to_left) == "east"
  expect neighbor([button("a", 0, 2), button("low", 9, 4), button("top", 9, 0)], :right) == "top"
  expect neighbor([button("a", 0, 0), button("z", 9, 0), button("y", 9, 0)], :right) == "y"
}
