import ./samples { button }
import ./scene { Item, State }

// Three controls in a row. The first has the jumps, and the last has the state.
fn row(jumps: List<Jump>, state: State = :usable) -> Scene {
  Scene {
    items: [
      Item { ..button("a", 0, 0), jumps },
      button("b", 10, 0),
      Item { ..button("c", 20, 0), state },
    ],
  }
}

test "an override beats position, for its own arrow alone" {
  scene = row([Jump { arrow: :left, target: 2 }])
  expect choose(scene, 0, :left) == Move { target: 2, reason: :override }
  expect choose(scene, 0, :right) == Move { target: 1, reason: :position }
}

test "an override can make an arrow do nothing" {
  scene = row([Jump { arrow: :right, target: none }])
  expect choose(scene, 0, :right) == Move { target: none, reason: :override }
}

test "an override to a hidden or disabled control is set aside" {
  scene = row([Jump { arrow: :right, target: 2 }], each(:hidden, :disabled))
  expect choose(scene, 0, :right) == Move { target: 1, reason: :set_aside }
}

test "the first override that can be followed counts" {
  jumps: List<Jump> = [Jump { arrow: :up, target: 2 }, Jump { arrow: :up, target: 1 }]
  expect choose(row(jumps), 0, :up).target == 2
  expect choose(row(jumps, :hidden), 0, :up).target == 1
}
