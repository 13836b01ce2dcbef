// Picks a control's neighbors by position.
import ./geometry { Arrow, Rect }
import ./scene {
  Item, Layout, Scene, are_alike, differ_in_own_overrides, has_alike, is_read_before,
}

// A terminal's cell is about twice as tall as it's wide, so a row is as far as two columns.
const row_height = 2

// How much more a step sideways counts than a step in the arrow's direction.
const sideways_weight = 2

// A box's extent along one axis, measured in columns.
data Span { from: i16, to: i16 }

fn horizontal(rect: Rect) -> Span { Span { from: i16(rect.column), to: i16(rect.right()) } }

fn vertical(rect: Rect) -> Span {
  Span { from: i16(rect.row * row_height), to: i16(rect.bottom() * row_height) }
}

// The space between two spans, which is negative if they overlap.
fn Span.gap(self, other: Span) -> Int { max(Int(other.from) - @to, Int(@from) - other.to) }

// Twice the distance between their middles, which keeps it a whole number.
fn Span.offset(self, other: Span) -> Int { (Int(@from) + @to - other.from - other.to).abs() }

// Whether all of `to` is past the edge of `from` that the arrow points at.
pub fn lies_toward(from: Rect, arrow: Arrow, to: Rect) -> Bool {
  match arrow {
    :up => to.bottom() <= from.row
    :down => to.row >= from.bottom()
    :left => to.right() <= from.column
    :right => to.column >= from.right()
  }
}

// How poor a neighbor is. The earlier a field comes, the more it matters.
data Cost { leaves_group: Bool, is_out_of_line: Bool, distance: Int, offset: Int }
Cost is Ordered

fn cost(from: Item, arrow: Arrow, to: Item) -> Cost {
  (ahead, beside) = spans(from.rect, arrow)
  (to_ahead, to_beside) = spans(to.rect, arrow)
  sideways = beside.gap(to_beside)
  Cost {
    leaves_group: from.group is not none and to.group != from.group,
    is_out_of_line: sideways >= 0,
    distance: ahead.gap(to_ahead) + sideways_weight * max(sideways, 0),
    offset: beside.offset(to_beside),
  }
}

// How long a move is, as it counts in picking a neighbor.
pub fn distance(from: Item, arrow: Arrow, to: Item) -> Int { cost(from, arrow, to).distance }

// Returns the box's span in the arrow's direction, and its span across it.
fn spans(rect: Rect, arrow: Arrow) -> (Span, Span) {
  if arrow.is_vertical() {
    (vertical(rect), horizontal(rect))
  } else {
    (horizontal(rect), vertical(rect))
  }
}

// Equally good neighbors are settled by reading order.
fn is_better(layout: Layout, from: Item, arrow: Arrow, first: Item, second: Item) -> Bool {
  claim if cost(from, arrow, first) == cost(from, arrow, second) {
    result == is_read_before(layout, first, second)
  }

  (first_cost, second_cost) = (cost(from, arrow, first), cost(from, arrow, second))
  if first_cost != second_cost { return first_cost < second_cost }
  layout.reading_order(first) < layout.reading_order(second)
}

pub fn is_candidate(scene: Scene, from: Item, arrow: Arrow, index: Int) -> Bool {
  scene.is_usable(index) and lies_toward(from.rect, arrow, scene.items[index].rect)
}

// Returns the best of the usable items that lie in the arrow's direction.
pub fn nearest(scene: Scene, from: Item, arrow: Arrow) -> Size? {
  claim (result is none)
    == every index in 0..scene.items.size { not is_candidate(scene, from, arrow, index) }
  claim if result is some(chosen) { is_candidate(scene, from, arrow, chosen) }
  claim if result is some(chosen) {
    every index in 0..scene.items.size {
      if is_candidate(scene, from, arrow, index) {
        not is_better(scene.layout, from, arrow, scene.items[index], scene.items[chosen])
      }
    }
  }

  // Only controls with one name and one place could still tie, and then the first is chosen.
  claim if result is some(chosen) {
    every index in 0..chosen {
      if is_candidate(scene, from, arrow, index) {
        is_better(scene.layout, from, arrow, scene.items[chosen], scene.items[index])
      }
    }
  }

  var best: Size? = none
  for index, item in scene.items {
    if not is_candidate(scene, from, arrow, index) { continue }
    if best is some(rival) and not is_better(scene.layout, from, arrow, item, scene.items[rival]) {
      continue
    }

    best = index
  }

  best
}

// **Ties.** The same controls give the same neighbor, in whatever order they're listed.
pub proof fn order_is_ignored(first: Scene, second: Scene, from: Item, same: Item, arrow: Arrow) {
  require are_alike(first, second) and has_alike([same], from)

  claim (nearest(first, from, arrow) is none) == (nearest(second, same, arrow) is none)
  claim if nearest(first, from, arrow) is some(one)
      and nearest(second, same, arrow) is some(other) {
    first.items[one].name == second.items[other].name
  }
}

// No override has a say in the neighbor that's picked by position.
pub proof fn own_overrides_are_ignored(first: Scene, second: Scene, from: Size, arrow: Arrow) {
  require differ_in_own_overrides(first, second) and from < first.items.size

  claim nearest(first, first.items[from], arrow) == nearest(second, second.items[from], arrow)
}
