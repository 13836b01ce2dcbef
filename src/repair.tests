import ./design { Control, Override }
import ./geometry { Arrow, Rect, Screen }
import ./model { Kiosk }
import ./samples { Sketch, sketched, station }

const first_table = TableId { situation_index: 0, layout: :left_to_right }

// Returns what a repair adds to the first situation, as in "a down b".
fn added(take design: Design, layout: Layout = :left_to_right) -> List<Text> {
  var repaired = design
  repair(edit repaired, [TableId { ..first_table, layout }])
    .flat_map(outcome => outcome.added)
    .map(own => "{own.control} {own.arrow.name} {own.to else "(stays)"}")
}

test "the station's receipt is mended wherever it can't be reached" {
  var design = station()
  outcomes = repair(edit design, all_tables(station()))
  expect outcomes.map(outcome => Text(outcome.situation)) == ["Normal", "Normal", "Night", "Night"]
  for outcome in outcomes {
    own = OwnOverride { layout: outcome.layout, control: "Diesel", arrow: :down, to: "Receipt" }
    expect outcome.added == [OwnOverride { ..own, by_repair: true }] and outcome.not_repaired == []
  }

  expect repair(edit design, all_tables(station())) == []
}

test "an arrow whose shared override is set aside is used, but not if it's the table's own" {
  var design = station()
  design.situations[0].hidden.controls = ["50"]
  design.controls[1].overrides = [Override { arrow: :down, to: "50" }]
  expect added(design) == ["Diesel down Receipt"]

  design.situations[0].own_overrides = [
    OwnOverride { layout: :left_to_right, control: "Diesel", arrow: :down, to: "50" },
  ]
  expect added(design) == ["Help up Receipt"]
}

fn key(name: Name, column: Int, row: Int, stays: [Arrow] = []) -> Control {
  Control {
    name,
    rect: Rect { column, row, width: 3, height: 3 },
    overrides: stays.map(arrow => Override { arrow }),
  }
}

// Position picks "b" over "c", which shares its place.
test "of two arrows that would do as well, up or down is used" {
  design = Design { controls: [key("a", 0, 0), key("b", 5, 4), key("c", 5, 4)] }
  expect added(design) == ["a down c"] and added(design, :right_to_left) == ["a down c"]
}

test "a control isn't reached if that would cut another off, or make it a dead end" {
  expect added(Design { controls: [key("a", 0, 0), key("b", 5, 0), key("c", 5, 0)] }) == []
  expect added(Design { controls: [key("a", 0, 0), key("b", 5, 4), key("c", 5, 4, [:up, :left])] })
    == []
}

test "a table with a fault is left alone if it has over 100 usable controls" {
  var design = Design {
    screen: Screen { width: 500, height: 500 },
    controls: [key("a", 0, 0), key("b", 5, 4), key("c", 5, 4)]
      + List.filled_by(98, at => key("k{at}", 10 + at * 4, 8)),
  }

  before = copy design
  expect repair(edit design, [first_table]) == [
    Outcome {
      situation: "Normal",
      layout: :left_to_right,
      is_too_large: true,
      taken_off: [],
      added: [],
      not_repaired: ["c"],
    },
  ]

  expect design == before
  design.situations[0].disabled.controls = ["k97"]
  expect added(design).size == 1
  expect repair(edit design, [first_table])[0].not_repaired == []

  design.situations[0].disabled.controls = []
  expect repair(edit design, [first_table]) == []
}

test "a table with over 100 usable controls keeps its leftovers, and with no fault isn't listed" {
  leftover = OwnOverride {
    layout: :left_to_right,
    control: "k0",
    arrow: :down,
    to: "k1",
    by_repair: true,
  }

  var design = Design {
    screen: Screen { width: 500, height: 3 },
    controls: List.filled_by(101, at => key("k{at}", at * 4, 0)),
    situations: [Situation { name: "Normal", own_overrides: [leftover] }],
  }

  expect repair(edit design, [first_table]) == []
    and design.situations[0].own_overrides == [leftover]
  design.situations[0].hidden.controls = ["k100"]
  expect repair(edit design, [first_table])[0].taken_off == [leftover]
}

test "of two leftovers that would each do alone, the older goes" {
  by_diesel = OwnOverride {
    layout: :left_to_right,
    control: "Diesel",
    arrow: :down,
    to: "Receipt",
    by_repair: true,
  }

  by_help = OwnOverride { ..by_diesel, control: "Help", arrow: :up }
  (older, newer) = each((by_diesel, by_help), (by_help, by_diesel))
  var design = station()
  design.situations[0].own_overrides = [older, newer]
  expect repair(edit design, [first_table])[0].taken_off == [older]
  expect design.situations[0].own_overrides == [newer]
}

// Returns the table after a repair by the model, and what the page should say of it.
fn model_repair(kiosk: Kiosk) -> (Kiosk, Outcome?) {
  var now = copy kiosk, inherited = kiosk.leftovers(), taken_off = List<OwnOverride>()
  loop {
    if now.leftovers().first_where(own => now.is_needless(own)) is some(own) {
      if inherited.find(own) is some(at) { taken_off.push(inherited.remove(at)) }
      now = now.without_own(own)
    } else {
      now = now.with_own(now.best_addition() else break)
    }
  }

  if kiosk.sound() == kiosk.names() and now == kiosk { return (now, none) }
  sound = now.sound()
  outcome = Outcome {
    situation: kiosk.situation().name,
    layout: kiosk.layout,
    is_too_large: false,
    taken_off,
    added: now.leftovers().filter(own => not inherited.has(own)),
    not_repaired: kiosk.names().filter(name => not sound.has(name)),
  }

  (now, outcome)
}

// Repairs the table, and returns the design after that.
fn compare_repair(kiosk: Kiosk) -> Design {
  (expected, outcome) = model_repair(kiosk)
  var design = copy kiosk.design
  outcomes =
    repair(edit design, [TableId { situation_index: kiosk.situation_index, layout: kiosk.layout }])
  expect design == expected.design
  expect outcomes == if outcome is some(listed) { [listed] } else { [] }
  design
}

test "a repair takes off and adds what the model does, in order, and again once a control has moved" (
  sketch: Sketch,
  choice: u8,
  moved: u8,
) {
  set_time_limit(120s)
  kiosks = model.kiosks(sketched(sketch))
  kiosk = kiosks[choice % kiosks.size]
  var design = compare_repair(kiosk)
  if design.controls.is_empty() { return }

  edit rect = design.controls[moved % design.controls.size].rect
  (rect.column, rect.row) = (36 - rect.column, 12 - rect.row)
  _ = compare_repair(Kiosk { ..kiosk, design })
}

test "a repair cuts nothing off, makes no dead end, and keeps what the designer overrode" (
  sketch: Sketch,
) {
  set_time_limit(120s)
  var design = sketched(sketch)
  before = model.kiosks(design)
  _ = repair(edit design, all_tables(design))
  expect design.check() succeeds
  for at, after in model.kiosks(design) {
    expect Set.of(before[at].unreachable()).has_all(Set.of(after.unreachable()))
    expect Set.of(before[at].dead_ends()).has_all(Set.of(after.dead_ends()))
    expect after.situation().own_overrides.filter(own => not own.by_repair)
      == before[at].situation().own_overrides.filter(own => not own.by_repair)
    for name in after.names() {
      for arrow in Arrow.all.filter(arrow => before[at].is_designers(name, arrow)) {
        expect after.target(name, arrow) == before[at].target(name, arrow)
      }
    }
  }
}

test "a repair leaves no needless leftover, and a second one changes nothing" (sketch: Sketch) {
  set_time_limit(120s)
  var design = sketched(sketch)
  _ = repair(edit design, all_tables(design))
  for kiosk in model.kiosks(design) {
    expect not kiosk.leftovers().any(own => kiosk.is_needless(own))
  }

  repaired = copy design
  outcomes = repair(edit design, all_tables(design))
  expect design == repaired
  expect outcomes.all(outcome => outcome.taken_off == [] and outcome.added == [])
}
