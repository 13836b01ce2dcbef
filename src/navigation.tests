import ./samples { button }
import ./scene { Item, IndexedOverride, State }

// Down from "pay" is "help", which is in line, and nothing else leads to "receipt".
fn skipped_receipt() -> Scene {
  Scene {
    items: [
      button("pay", 0, 0, 20),
      Item { ..button("help", 0, 8), overrides: [IndexedOverride { arrow: :right, target: none }] },
      button("receipt", 14, 12),
    ],
  }
}

test "a move is one-way if the opposite key goes elsewhere, or nowhere" {
  pair = Navigation(Scene { items: [button("a", 0, 0, 20), button("b", 0, 4), button("c", 14, 4)] })
  expect pair.press(2, :up) == 0 and pair.is_one_way(2, :up)
  expect not pair.is_one_way(1, :up) and not pair.is_one_way(0, :down)

  blocked = Navigation(skipped_receipt())
  expect blocked.press(2, :left) == 1 and blocked.is_one_way(2, :left)
}

test "an arrow that does nothing isn't one-way" {
  expect not Navigation(skipped_receipt()).is_one_way(0, :up)
}

test "a control is unreachable if nothing leads to it, even though it leads to others" {
  var scene = skipped_receipt()
  expect Navigation(scene).path_to(2) == some([:down, :down])

  scene.items[1].overrides.push(IndexedOverride { arrow: :down, target: none })
  expect Navigation(scene).unreachable() == [2]

  scene.chosen_start = 2
  expect Navigation(scene).unreachable() == []
}

test "controls that only lead to each other are all unreachable" {
  trap = Item { ..button("a", 0, 0), overrides: [IndexedOverride { arrow: :right, target: none }] }
  scene = Scene { items: [trap, button("b", 10, 0), button("c", 20, 0)] }
  expect Navigation(scene).unreachable() == [1, 2]
}

// Four controls in a row, of which one has a ← that does nothing.
fn row_with_no_left(stuck: Size) -> Scene {
  var items = List.filled_by(4, at => button("k{at}", at * 10, 0))
  items[stuck].overrides.push(IndexedOverride { arrow: :left, target: none })
  Scene { items }
}

test "controls are dead ends if none leads back to the start, even though they lead to each other" {
  expect Navigation(row_with_no_left(2)).dead_ends() == [2, 3]
  expect Navigation(row_with_no_left(0)).dead_ends() == []
}

test "any way back will do, however long" {
  var scene = row_with_no_left(1)
  scene.items[3].overrides.push(IndexedOverride { arrow: :up, target: 0 })
  expect Navigation(scene).dead_ends() == []
}

test "a control that can't be reached isn't a dead end, even with no way back" {
  var scene = row_with_no_left(2)
  scene.items[2].overrides.push(IndexedOverride { arrow: :right, target: none })
  expect Navigation(scene).dead_ends() == [2] and Navigation(scene).unreachable() == [3]
}

test "if the chosen start isn't usable, the first in reading order is the start" {
  gone = Item { ..button("gone", 0, 0), state: each(:hidden, :disabled) }
  items: List<Item> = [gone, button("low", 0, 8), button("east", 20, 4), button("west", 10, 4)]
  expect Navigation(Scene { items, chosen_start: 0 }).start == 3
  expect Navigation(Scene { items, chosen_start: 0, layout: :right_to_left }).start == 2
}

test "with no usable control, there's no start and nothing to reach" {
  empty = Navigation(Scene { items: [Item { ..button("a", 0, 0), state: :disabled }] })
  expect empty.start is none and empty.unreachable() == [] and empty.dead_ends() == []
  expect Navigation(Scene { items: [] }).start is none
}
