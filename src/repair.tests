import ./design { Control, Override }
import ./geometry { Arrow, Rect, Screen }
import ./model { Kiosk }
import ./samples { Sketch, sketched, station }

const first_table = TableId { situation_index: 0, layout: :left_to_right }

// Returns what a repair adds to the first situation, as in "a down b".
fn added(take design: Design, layout: Layout = :left_to_right) -> List<Text> {
  var repaired = design
  repair(edit repaired, [TableId { ..first_table, layout }])
    .flat_map(outcome => outcome.added)
    .map(own => "{own.control} {own.arrow.name} {own.to else "(stays)"}")
}

test "the station's receipt is mended wherever it can't be reached" {
  var design = station()
  outcomes = repair(edit design, all_tables(station()))
  expect outcomes.map(outcome => Text(outcome.situation)) == ["Normal", "Normal", "Night", "Night"]
  for outcome in outcomes {
    mend = OwnOverride { layout: outcome.layout, control: "Diesel", arrow: :down, to: "Receipt" }
    expect outcome.added == [OwnOverride { ..mend, by_repair: true }] and outcome.not_repaired == []
  }

  expect repair(edit design, all_tables(station())) == []
}

test "an arrow whose shared override is set aside is used, but not if it's the table's own" {
  var design = station()
  design.situations[0].hidden.controls = ["50"]
  design.controls[1].overrides = [Override { arrow: :down, to: "50" }]
  expect added(design) == ["Diesel down Receipt"]

  design.situations[0].own_overrides = [
    OwnOverride { layout: :left_to_right, control: "Diesel", arrow: :down, to: "50" },
  ]
  expect added(design) == ["Help up Receipt"]
}

fn key(name: Name, column: Int, row: Int, stays: [Arrow] = []) -> Control {
  Control {
    name,
    rect: Rect { column, row, width: 3, height: 3 },
    overrides: stays.map(arrow => Override { arrow }),
  }
}

// Position picks "b" over "c", which shares its place.
test "of two arrows that would do as well, up or down is used" {
  design = Design { controls: [key("a", 0, 0), key("b", 5, 4), key("c", 5, 4)] }
  expect added(design) == ["a down c"] and added(design, :right_to_left) == ["a down c"]
}

test "a control isn't reached if that would cut another off, or make it a dead end" {
  expect added(Design { controls: [key("a", 0, 0), key("b", 5, 0), key("c", 5, 0)] }) == []
  expect added(Design { controls: [key("a", 0, 0), key("b", 5, 4), key("c", 5, 4, [:up, :left])] })
    == []
}

test "a table with a fault is left alone if it has over 100 usable controls" {
  var design = Design {
    screen: Screen { width: 500, height: 500 },
    controls: [key("a", 0, 0), key("b", 5, 4), key("c", 5, 4)]
      + List.filled_by(98, at => key("k{at}", 10 + at * 4, 8)),
  }

  before = copy design
  expect repair(edit design, [first_table]) == [
    Outcome {
      situation: "Normal",
      layout: :left_to_right,
      is_too_large: true,
      added: [],
      not_repaired: ["c"],
    },
  ]

  expect design == before
  design.situations[0].disabled.controls = ["k97"]
  expect added(design).size == 1
  expect repair(edit design, [first_table])[0].not_repaired == []

  design.situations[0].disabled.controls = []
  expect repair(edit design, [first_table]) == []
}

test "a repair adds what the model does, in the same order" (sketch: Sketch, choice: u8) {
  set_time_limit(120s)
  var design = sketched(sketch)
  kiosks = model.kiosks(design)
  kiosk = kiosks[choice % kiosks.size]
  var expected = copy kiosk, mends = List<OwnOverride>()
  while expected.best_mend() is some(mend) {
    expected = expected.with_own(mend)
    mends.push(mend)
  }

  outcomes =
    repair(edit design, [TableId { situation_index: kiosk.situation_index, layout: kiosk.layout }])
  expect design == expected.design
  expect outcomes
    == if kiosk.sound() == kiosk.names() {
      []
    } else {
      sound = expected.sound()
      [
        Outcome {
          situation: kiosk.situation().name,
          layout: kiosk.layout,
          is_too_large: false,
          added: mends,
          not_repaired: kiosk.names().filter(name => not sound.has(name)),
        },
      ]
    }
}

test "a repair cuts nothing off, makes no dead end, and keeps each move that was overridden" (
  sketch: Sketch,
) {
  var design = sketched(sketch)
  before = model.kiosks(design)
  _ = repair(edit design, all_tables(design))
  expect design.check() succeeds
  for at, after in model.kiosks(design) {
    expect Set.of(before[at].unreachable()).has_all(Set.of(after.unreachable()))
    expect Set.of(before[at].dead_ends()).has_all(Set.of(after.dead_ends()))
    for name in after.names() {
      for arrow in Arrow.all.filter(arrow => before[at].is_overridden(name, arrow)) {
        expect after.target(name, arrow) == before[at].target(name, arrow)
      }
    }
  }

  expect repair(edit design, all_tables(design)).all(outcome => outcome.added == [])
}
