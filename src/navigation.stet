// The navigation table of one scene, which both the screen and the export read.
import ./geometry { Arrow }
import ./moves { Move, Moves }
import ./neighbors
import ./reach { leads_to, walk }
import ./scene { IndexedOverride, Scene, gains_own_override, loses_own_override }

// `rows` has the moves from each item, and `paths` the fewest presses that reach it from the start.
// `leads_back` says whether any presses lead from it to the start.
pub type Navigation {
  pub readonly scene: Scene,
  pub readonly start: Size?,
  rows: List<Moves>,
  paths: List<List<Arrow>?>,
  leads_back: List<Bool>,
}
  claim @rows.size == @scene.items.size and @paths.size == @rows.size
  claim @leads_back.size == @rows.size
  claim @start == @scene.start()
  claim every from in 0..@rows.size { @rows[from] == moves.choose_all(@scene, from) }

  // Each path really leads to its item, and whatever any presses lead to has a path.
  claim if @start is some(start) {
    every index in 0..@rows.size {
      if @paths[index] is some(path) { walk(@rows, start, path) == index }
    }
  }
  claim if @start is some(start) {
    every presses: List<Arrow> {
      0 <= walk(@rows, start, presses) < @rows.size
        and @paths[walk(@rows, start, presses)] is not none
    }
  }
  claim if @start is some(start) {
    every index in 0..@rows.size { @leads_back[index] == leads_to(@rows, index, start) }
  }

pub fn Navigation.new(take scene: Scene) -> Navigation {
  claim result.scene == scene

  rows = List.filled_by(scene.items.size, from => moves.choose_all(scene, from))
  explore(scene, rows)
}

// Returns the table as it would be with one more override of its own.
pub fn Navigation.with_own_override(self, from: Size, override: IndexedOverride) -> Navigation {
  require from < @scene.items.size

  claim gains_own_override(@scene, result.scene, from, override)

  @with_own_overrides(from, @scene.items[from].own_overrides + [override])
}

// The same, for the table without its own override of this arrow.
pub fn Navigation.without_own_override(self, from: Size, arrow: Arrow) -> Navigation {
  require from < @scene.items.size

  claim loses_own_override(@scene, result.scene, from, arrow)

  @with_own_overrides(from, @scene.items[from].own_overrides.filter(own => own.arrow != arrow))
}

// Replaces one item's own overrides. That's much quicker than making the table afresh, since only
// that item's moves can change.
fn Navigation.with_own_overrides(self, from: Size, take own: List<IndexedOverride>) -> Navigation {
  var scene = @scene, rows = @rows
  scene.items[from].own_overrides = own
  rows[from] = moves.choose_all(scene, from)
  prove every other in 0..rows.size {
    every arrow: Arrow { rows[other].get(arrow) == moves.choose(scene, other, arrow) }
  } by {
    neighbors.own_overrides_are_ignored(@scene, scene, other, arrow)
  }

  explore(scene, rows)
}

fn explore(take scene: Scene, take rows: List<Moves>) -> Navigation {
  proved require rows.size == scene.items.size
  proved require every from in 0..rows.size { rows[from] == moves.choose_all(scene, from) }

  claim result.scene == scene

  start = scene.start()
  (paths, leads_back) = if start is some(first) {
    (reach.paths_from(rows, first), reach.leading_to(rows, first))
  } else {
    (List<List<Arrow>?>.filled(rows.size, none), List.filled(rows.size, false))
  }

  Navigation { scene, start, rows, paths, leads_back }
}

pub fn Navigation.move(self, from: Size, arrow: Arrow) -> Move {
  require from < @scene.items.size

  claim result == moves.choose(@scene, from, arrow)
  claim if result.target is some(target) { @scene.is_usable(target) }

  @rows[from].get(arrow)
}

// Returns where the highlight is after one press.
pub fn Navigation.press(self, from: Size, arrow: Arrow) -> Size {
  require @scene.is_usable(from)

  claim @scene.is_usable(result)
  claim result == walk(@rows, from, [arrow])

  @move(from, arrow).target else from
}

// Whether the arrow moves the highlight, and the opposite one doesn't bring it back.
pub fn Navigation.is_one_way(self, from: Size, arrow: Arrow) -> Bool {
  require @scene.is_usable(from)

  // **The marks.** A move is marked exactly when the opposite key doesn't undo it.
  claim result
    == (walk(@rows, from, [arrow]) != from and walk(@rows, from, [arrow, arrow.opposite()]) != from)

  target = @press(from, arrow)
  target != from and @press(target, arrow.opposite()) != from
}

// Returns the fewest presses that lead from the start to this item, if any do.
pub fn Navigation.path_to(self, index: Size) -> List<Arrow>? {
  require @scene.is_usable(index)

  claim (result is none) == @unreachable().has(index)
  claim if result is some(path) { @start is some(start) and walk(@rows, start, path) == index }

  @paths[index]
}

pub fn Navigation.is_unreachable(self, index: Size) -> Bool {
  @scene.is_usable(index) and @paths[index] is none
}

// Returns the usable items that no presses lead to from the start.
pub fn Navigation.unreachable(self) -> List<Size> {
  claim every index in 0..@scene.items.size { result.has(index) == @is_unreachable(index) }

  // **The list.** It has every control that can't be reached, and none that can.
  claim every index in result { @scene.is_usable(index) }
  claim if @start is some(start) {
    every index in 0..@scene.items.size {
      if @scene.is_usable(index) {
        result.has(index) == every presses: List<Arrow> { walk(@rows, start, presses) != index }
      }
    }
  }

  @scene.usable().filter(index => @is_unreachable(index))
}

// Whether any presses lead from this item to the start, even if none lead to it.
pub fn Navigation.has_way_back(self, index: Size) -> Bool { @leads_back[index] }

// Whether the item can be reached, and isn't a dead end.
pub fn Navigation.is_sound(self, index: Size) -> Bool {
  @scene.is_usable(index) and not @is_unreachable(index) and not @is_dead_end(index)
}

// Returns the usable items that aren't sound. These are the table's faults, and a repair mends
// nothing else.
pub fn Navigation.faulty(self) -> List<Size> {
  @scene.usable().filter(index => not @is_sound(index))
}

pub fn Navigation.is_dead_end(self, index: Size) -> Bool {
  @scene.is_usable(index) and @paths[index] is not none and not @leads_back[index]
}

// Returns the items that can be reached from the start, but from which no presses lead back to it.
pub fn Navigation.dead_ends(self) -> List<Size> {
  claim every index in 0..@scene.items.size { result.has(index) == @is_dead_end(index) }

  // **The dead ends.** Every one is listed, and nothing else is.
  claim every index in result { @scene.is_usable(index) }
  claim if @start is some(start) {
    every index in 0..@scene.items.size {
      if @scene.is_usable(index) {
        result.has(index)
          == ((any presses: List<Arrow> { walk(@rows, start, presses) == index })
            and not leads_to(@rows, index, start))
      }
    }
  }

  @scene.usable().filter(index => @is_dead_end(index))
}

// A table's faults follow from its scene, however the table was made.
pub proof fn faults_follow_scene(first: Navigation, second: Navigation) {
  require first.scene == second.scene

  claim every index in 0..first.scene.items.size {
    first.is_unreachable(index) == second.is_unreachable(index)
      and first.is_dead_end(index) == second.is_dead_end(index)
  }

  prove first.rows == second.rows
}
