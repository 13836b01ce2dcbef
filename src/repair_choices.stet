// Chooses the steps of a repair, by trying them on a table: which override to add next, and which
// the table can do without. It changes nothing, and repair.stet takes the steps in the design.
part proofs/repair_choices

import ./geometry { Arrow }
import ./moves
import ./navigation { Navigation, faults_follow_scene }
import ./neighbors
import ./scene { IndexedOverride, gains_own_override, loses_own_override }

// An override that a repair might add.
pub data Addition { from: Size, arrow: Arrow, to: Size }

pub fn Addition.override(self) -> IndexedOverride { IndexedOverride { arrow: @arrow, target: @to } }

pub spec fn has_no_new_fault(before: Navigation, after: Navigation) -> Bool {
  every index in 0..before.scene.items.size {
    (before.is_unreachable(index) or not after.is_unreachable(index))
      and (before.is_dead_end(index) or not after.is_dead_end(index))
  }
}

// One of the table's own overrides counts even while it's set aside.
pub spec fn is_overridden(navigation: Navigation, from: Size, arrow: Arrow) -> Bool {
  navigation.move(from, arrow).reason is :override
    or any override in navigation.scene.items[from].own_overrides { override.arrow == arrow }
}

spec fn keeps_overridden_moves(before: Navigation, after: Navigation) -> Bool {
  every from in 0..before.scene.items.size {
    every arrow: Arrow {
      if is_overridden(before, from, arrow) {
        is_overridden(after, from, arrow) and after.move(from, arrow) == before.move(from, arrow)
      }
    }
  }
}

pub spec fn is_allowed(navigation: Navigation, addition: Addition) -> Bool {
  navigation.scene.is_usable(addition.from)
    and navigation.scene.is_usable(addition.to)
    and not is_overridden(navigation, addition.from, addition.arrow)
}

// Whether trying the addition finds nothing amiss, however the table is then worked out.
pub spec fn is_safe(navigation: Navigation, addition: Addition) -> Bool {
  is_allowed(navigation, addition) and every after: Navigation {
    if gains_own_override(navigation.scene, after.scene, addition.from, addition.override()) {
      has_no_new_fault(navigation, after) and keeps_overridden_moves(navigation, after)
    }
  }
}

// Whether the table would have a new fault without its own override of this arrow.
pub spec fn is_needed(navigation: Navigation, from: Size, arrow: Arrow) -> Bool {
  every after: Navigation {
    if loses_own_override(navigation.scene, after.scene, from, arrow) {
      not has_no_new_fault(navigation, after)
    }
  }
}

// Whether neither list of faults would gain a name without the table's own override of this arrow.
pub fn is_needless(navigation: Navigation, from: Size, arrow: Arrow) -> Bool {
  claim result == not is_needed(navigation, from, arrow)

  tried = navigation.without_own_override(from, arrow)
  proof one_drop_is_enough(navigation, tried, from, arrow)
  is_harmless(navigation, tried)
}

// Returns the best of the overrides that qualify, if any does.
pub fn best_addition(navigation: Navigation) -> Addition? {
  claim if result is some(addition) { is_safe(navigation, addition) }

  // Trying an addition is slow, so the longer ones are only tried if all the shorter ones fail.
  by_length = candidates(navigation).sorted_by(addition => length(navigation, addition))
  for equals in by_length.chunks_by(addition => length(navigation, addition)) {
    if best_of(navigation, equals) is some(chosen) { return chosen }
  }

  none
}

// A control can only become sound if the new move is on a round trip from the start, and one of its
// ends isn't on such a trip already. So the other moves are left out.
fn candidates(navigation: Navigation) -> List<Addition> {
  claim every addition in result { is_allowed(navigation, addition) }

  scene = navigation.scene
  targets = scene.usable().filter(to => navigation.has_way_back(to))
  var found = List<Addition>()
  for from in scene.usable() {
    if navigation.is_unreachable(from) { continue }
    for arrow in Arrow.all {
      if not is_free(navigation, from, arrow) { continue }
      for to in targets {
        if navigation.is_sound(from) and navigation.is_sound(to) { continue }
        if neighbors.is_candidate(scene, scene.items[from], arrow, to) {
          found.push(Addition { from, arrow, to })
        }
      }
    }
  }

  found
}

fn is_free(navigation: Navigation, from: Size, arrow: Arrow) -> Bool {
  navigation.move(from, arrow).reason is not :override
    and not navigation.scene.items[from].has_own_override(arrow)
}

fn length(navigation: Navigation, addition: Addition) -> Int {
  items = navigation.scene.items
  neighbors.distance(items[addition.from], addition.arrow, items[addition.to])
}

// Chooses among additions of one length.
fn best_of(navigation: Navigation, additions: [Addition]) -> Addition? {
  proved require every addition in additions { is_allowed(navigation, addition) }

  claim if result is some(addition) { is_safe(navigation, addition) }

  var qualified = List<(Addition, Int)>()
  for addition in additions {
    invariant every pair in qualified { is_safe(navigation, pair.0) }

    after = navigation.with_own_override(addition.from, addition.override())
    if not is_improvement(navigation, after) { continue }
    proof one_trial_is_enough(navigation, after, addition)
    qualified.push((addition, one_way_count(after)))
  }

  scene = navigation.scene
  (chosen, _) = try qualified.min_by(
    ((addition, one_way)) => (
      one_way,
      scene.layout.reading_order(scene.items[addition.from]),
      scene.layout.reading_order(scene.items[addition.to]),
      not addition.arrow.is_vertical(),
    )
  )

  chosen
}

// If no control is cut off or becomes a dead end, then the sound ones stay sound.
fn is_improvement(before: Navigation, after: Navigation) -> Bool {
  claim if result { has_no_new_fault(before, after) }

  is_harmless(before, after)
    and before.scene.usable().any(index => after.is_sound(index) and not before.is_sound(index))
}

fn is_harmless(before: Navigation, after: Navigation) -> Bool {
  claim result == has_no_new_fault(before, after)

  for index in 0..before.scene.items.size {
    if after.is_unreachable(index) and not before.is_unreachable(index) { return false }
    if after.is_dead_end(index) and not before.is_dead_end(index) { return false }
  }

  true
}

fn one_way_count(navigation: Navigation) -> Int {
  navigation.scene.usable()
    .sum(from => Arrow.all.count(arrow => navigation.is_one_way(from, arrow)))
}
