// Puts into words what a designer should know about a table.
import ./geometry { Arrow }
import ./moves
import ./navigation { Navigation }
import ./scene { Scene }

pub data Finding { title: Text, entries: List<Text>, is_fault: Bool = false }

// Returns the findings that have entries, with the faults first.
pub fn of(navigation: Navigation) -> List<Finding> {
  scene = navigation.scene
  all: List<Finding> = [
    Finding {
      title: "Can't be reached",
      entries: navigation.unreachable().map(index => scene.items[index].name),
      is_fault: true,
    },
    Finding {
      title: "Dead ends",
      entries: navigation.dead_ends().map(index => scene.items[index].name),
      is_fault: true,
    },
    Finding { title: "Start replaced", entries: replaced_start(navigation) },
    Finding { title: "Overlapping", entries: overlapping(scene) },
    Finding { title: "Overruled", entries: overruled(scene) },
    Finding {
      title: "Overrides set aside",
      entries: moves_where(navigation, (from, arrow) => is_set_aside(navigation, from, arrow)),
    },
    Finding { title: "Only in this table", entries: own_overrides(scene) },
    Finding { title: "Hidden", entries: scene.names_in_state(:hidden) },
    Finding { title: "Disabled", entries: scene.names_in_state(:disabled) },
    Finding {
      title: "One-way moves",
      entries: moves_where(navigation, (from, arrow) => navigation.is_one_way(from, arrow)),
    },
  ]

  all.filter(finding => not finding.entries.is_empty())
}

// Returns a move such as "20 ↓ Cash". With no `to`, the highlight stays.
pub fn describe(from: Str, arrow: Arrow, to: Str?) -> Text { "{from} {describe_onward(arrow, to)}" }

// The same, without the name of the control that it leaves.
pub fn describe_onward(arrow: Arrow, to: Str?) -> Text { "{arrow.symbol} {to else "(stays)"}" }

// Each is given as it was made, even where it has no effect for now.
fn own_overrides(scene: Scene) -> List<Text> {
  scene.items.flat_map(
    item => item.own_jumps
      .sorted_by(jump => Int(jump.arrow))
      .map(jump => describe(item.name, jump.arrow, scene.name_at(jump.target)))
  )
}

// Each is given as the move that it would have made.
fn overruled(scene: Scene) -> List<Text> {
  var entries = List<Text>()
  for from, item in scene.items {
    for arrow in Arrow.all {
      at = moves.find_overruled(scene, from, arrow) else continue
      entries.push(describe(item.name, arrow, scene.name_at(item.jumps[at].target)))
    }
  }

  entries
}

fn moves_where(navigation: Navigation, test: fn(Size, Arrow) -> Bool) -> List<Text> {
  scene = navigation.scene
  var entries = List<Text>()
  for from in scene.usable() {
    for arrow in Arrow.all {
      if not test(from, arrow) { continue }
      to = scene.name_at(navigation.move(from, arrow).target)
      entries.push(describe(scene.items[from].name, arrow, to))
    }
  }

  entries
}

// One of the table's own overrides counts even if a shared one takes its place.
fn is_set_aside(navigation: Navigation, from: Size, arrow: Arrow) -> Bool {
  scene = navigation.scene
  navigation.move(from, arrow).reason is :set_aside
    or scene.items[from].own_jumps.any(
      jump => jump.arrow == arrow and not moves.can_follow(scene, jump, arrow)
    )
}

fn replaced_start(navigation: Navigation) -> List<Text> {
  chosen = navigation.scene.chosen_start else return []
  start = navigation.start else return []
  items = navigation.scene.items
  if start == chosen { [] } else { ["{items[chosen].name} by {items[start].name}"] }
}

fn overlapping(scene: Scene) -> List<Text> {
  items = scene.items
  scene.overlaps().map(((first, second)) => "{items[first].name} and {items[second].name}")
}
