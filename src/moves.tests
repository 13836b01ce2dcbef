import ./samples { button }
import ./scene { Item, State }

// Three controls in a row. The first has the overrides, and the last has the state.
fn row(overrides: List<IndexedOverride>, state: State = :usable) -> Scene {
  Scene {
    items: [
      Item { ..button("a", 0, 0), overrides },
      button("b", 10, 0),
      Item { ..button("c", 20, 0), state },
    ],
  }
}

test "an override beats position, for its own arrow alone" {
  scene = row([IndexedOverride { arrow: :left, target: 2 }])
  expect choose(scene, 0, :left) == Move { target: 2, reason: :override }
  expect choose(scene, 0, :right) == Move { target: 1, reason: :position }
}

test "an override can make an arrow do nothing" {
  scene = row([IndexedOverride { arrow: :right, target: none }])
  expect choose(scene, 0, :right) == Move { target: none, reason: :override }
}

test "an override to a hidden or disabled control is set aside" {
  scene = row([IndexedOverride { arrow: :right, target: 2 }], each(:hidden, :disabled))
  expect choose(scene, 0, :right) == Move { target: 1, reason: :set_aside }
}

test "the first override that can be followed counts" {
  overrides: List<IndexedOverride> = [
    IndexedOverride { arrow: :up, target: 2 },
    IndexedOverride { arrow: :up, target: 1 },
  ]
  expect choose(row(overrides), 0, :up).target == 2
  expect choose(row(overrides, :hidden), 0, :up).target == 1
}
