// Puts into words what a designer should know about a table.
import ./geometry { Arrow }
import ./moves
import ./navigation { Navigation }
import ./scene { Scene }

// The kinds are listed in this order. The faults are those of `Navigation.faulty`, which a repair
// mends. What gets a table a ✗ is another matter, which report.stet decides.
pub table Kind   | title: Str            | is_fault: Bool {
  unreachable    | "Can't be reached"    | true
  dead_end       | "Dead ends"           | true
  replaced_start | "Start replaced"      | false
  overlap        | "Overlapping"         | false
  overruled      | "Overruled"           | false
  set_aside      | "Overrides set aside" | false
  own_override   | "Only in this table"  | false
  hidden         | "Hidden"              | false
  disabled       | "Disabled"            | false
  one_way        | "One-way moves"       | false
}

pub data Finding { kind: Kind, entries: List<Text> }

pub spec fn has_kind(found: [Finding], kind: Kind) -> Bool {
  any finding in found { finding.kind == kind }
}

// Returns the findings that have entries, with the faults first.
pub fn of(navigation: Navigation) -> List<Finding> {
  claim has_kind(result, :unreachable) == not navigation.unreachable().is_empty()
  claim has_kind(result, :dead_end) == not navigation.dead_ends().is_empty()
  claim has_kind(result, :overlap) == not navigation.scene.overlaps().is_empty()

  Kind.all
    .map(kind => Finding { kind, entries: entries_of(navigation, kind) })
    .filter(finding => not finding.entries.is_empty())
}

fn entries_of(navigation: Navigation, kind: Kind) -> List<Text> {
  scene = navigation.scene
  match kind {
    :unreachable => navigation.unreachable().map(index => scene.items[index].name)
    :dead_end => navigation.dead_ends().map(index => scene.items[index].name)
    :replaced_start => replaced_start(navigation)
    :overlap => overlapping(scene)
    :overruled => overruled(scene)
    :set_aside => moves_where(navigation, (from, arrow) => is_set_aside(navigation, from, arrow))
    :own_override => own_overrides(scene)
    :hidden => scene.names_in_state(:hidden)
    :disabled => scene.names_in_state(:disabled)
    :one_way => moves_where(navigation, (from, arrow) => navigation.is_one_way(from, arrow))
  }
}

// Returns a move such as "20 ↓ Cash". With no `to`, the highlight stays.
pub fn describe(from: Str, arrow: Arrow, to: Str?) -> Text { "{from} {describe_onward(arrow, to)}" }

// The same, without the name of the control that it leaves.
pub fn describe_onward(arrow: Arrow, to: Str?) -> Text { "{arrow.symbol} {to else "(stays)"}" }

// Each is given as it was made, even where it has no effect for now.
fn own_overrides(scene: Scene) -> List<Text> {
  scene.items.flat_map(
    item => item.own_overrides
      .sorted_by(override => Int(override.arrow))
      .map(override => describe(item.name, override.arrow, scene.name_at(override.target)))
  )
}

// Each is given as the move that it would have made.
fn overruled(scene: Scene) -> List<Text> {
  var entries = List<Text>()
  for from, item in scene.items {
    for arrow in Arrow.all {
      at = moves.find_overruled(scene, from, arrow) else continue
      entries.push(describe(item.name, arrow, scene.name_at(item.overrides[at].target)))
    }
  }

  entries
}

fn moves_where(navigation: Navigation, test: fn(Size, Arrow) -> Bool) -> List<Text> {
  scene = navigation.scene
  var entries = List<Text>()
  for from in scene.usable() {
    for arrow in Arrow.all {
      if not test(from, arrow) { continue }
      to = scene.name_at(navigation.move(from, arrow).target)
      entries.push(describe(scene.items[from].name, arrow, to))
    }
  }

  entries
}

// One of the table's own overrides counts even if a shared one takes its place.
fn is_set_aside(navigation: Navigation, from: Size, arrow: Arrow) -> Bool {
  scene = navigation.scene
  navigation.move(from, arrow).reason is :set_aside
    or scene.items[from].own_overrides.any(
      override => override.arrow == arrow and not moves.can_follow(scene, override, arrow)
    )
}

fn replaced_start(navigation: Navigation) -> List<Text> {
  chosen = navigation.scene.chosen_start else return []
  start = navigation.start else return []
  items = navigation.scene.items
  if start == chosen { [] } else { ["{items[chosen].name} by {items[start].name}"] }
}

fn overlapping(scene: Scene) -> List<Text> {
  items = scene.items
  scene.overlaps().map(((first, second)) => "{items[first].name} and {items[second].name}")
}
