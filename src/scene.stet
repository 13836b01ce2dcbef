// What a customer is shown: the controls as they are in one situation and one layout.
import ./geometry { Arrow, Rect }

pub type State = usable | disabled | hidden

pub table Layout | title: Str {
  left_to_right  | "left to right"
  right_to_left  | "right to left"
}

// An override, with an index in place of its target's name. With no target, the arrow leaves the
// highlight where it is.
pub data IndexedOverride { arrow: Arrow, target: Size? }

pub data Item {
  name: Text,
  rect: Rect,
  group: Text? = none,
  state: State = :usable,

  // If an arrow has several, the first that can be followed counts, and the table's own come first.
  overrides: List<IndexedOverride> = [],
  own_overrides: List<IndexedOverride> = [],
}

pub fn Item.has_own_override(self, arrow: Arrow) -> Bool {
  @own_overrides.any(override => override.arrow == arrow)
}

// An item is known by its index in `items`.
pub data Scene { items: List<Item>, layout: Layout = :left_to_right, chosen_start: Size? = none }

// Whether the highlight may land on the item.
pub fn Scene.is_usable(self, index: Int) -> Bool {
  claim result == (0 <= index < @items.size and @items[index].state is not :hidden | :disabled)

  0 <= index < @items.size and @items[index].state is :usable
}

// Items are read from the top down, and each row from the side where the layout's lines begin.
// Only items that overlap can have the same corner, and those are read in the order of their names.
pub fn Layout.reading_order(self, item: Item) -> (Int, Int, Str) {
  leading_edge = if self is :left_to_right { item.rect.column } else { -item.rect.right() }
  (item.rect.row, leading_edge, item.name)
}

// The same order, as README.md puts it.
pub spec fn is_read_before(layout: Layout, first: Item, second: Item) -> Bool {
  (one, other) = (first.rect, second.rect)
  if one.row != other.row { return one.row < other.row }
  if layout is :left_to_right and one.column != other.column { return one.column < other.column }
  if layout is :right_to_left and one.right() != other.right() {
    return one.right() > other.right()
  }

  first.name < second.name
}

// Returns where the highlight starts. If the designer's choice isn't usable, or she made none,
// that's the first usable item in reading order.
pub fn Scene.start(self) -> Size? {
  claim if result is some(start) { @is_usable(start) }
  claim (result is none) == every index in 0..@items.size { not @is_usable(index) }
  claim if @chosen_start is some(chosen) and @is_usable(chosen) { result == chosen }
  claim if result is some(start) and @chosen_start != start {
    every index in 0..@items.size {
      if @is_usable(index) { not is_read_before(@layout, @items[index], @items[start]) }
    }
  }

  if @chosen_start is some(chosen) and @is_usable(chosen) { return chosen }
  @usable().min_by(index => @layout.reading_order(@items[index]))
}

// Returns the indexes of the items that the highlight may land on.
pub fn Scene.usable(self) -> List<Size> {
  claim every index in result { @is_usable(index) }
  claim every index in 0..@items.size {
    if @is_usable(index) { result.has(index) }
  }

  List.filled_by(@items.size, index => Size(index)).filter(index => @is_usable(index))
}

pub fn Scene.name_at(self, index: Size?) -> Str? { @items[try index].name }

pub fn Scene.names_in_state(self, state: State) -> List<Text> {
  @items.filter(item => item.state == state).map(item => item.name)
}

// Whether both items are shown, and some cell is in both.
pub spec fn is_overlap(scene: Scene, first: Int, second: Int) -> Bool {
  if not (0 <= first < second < scene.items.size) { return false }
  (one, other) = (scene.items[first], scene.items[second])
  one.state is not :hidden
    and other.state is not :hidden
    and max(one.rect.column, other.rect.column) < min(one.rect.right(), other.rect.right())
    and max(one.rect.row, other.rect.row) < min(one.rect.bottom(), other.rect.bottom())
}

// Returns each pair of items that are shown and share a cell. Two controls may share a place, as
// long as no situation shows both.
pub fn Scene.overlaps(self) -> List<(Size, Size)> {
  claim every pair in result { is_overlap(self, pair.0, pair.1) }
  claim every second in 0..@items.size {
    every first in 0..second {
      if is_overlap(self, first, second) { result.has((first, second)) }
    }
  }

  var pairs = List<(Size, Size)>()
  for second, item in @items {
    if item.state is :hidden { continue }
    for first, other in @items[..second] {
      if other.state is not :hidden and other.rect.overlaps(item.rect) {
        pairs.push((first, second))
      }
    }
  }

  pairs
}

// Overrides are left out, since they hold indexes, which change with the order.
pub spec fn has_alike(items: [Item], item: Item) -> Bool {
  any other in items {
    other.name == item.name
      and other.rect == item.rect
      and other.group == item.group
      and other.state == item.state
  }
}

// Whether the scenes have the same controls, in any order.
pub spec fn are_alike(first: Scene, second: Scene) -> Bool {
  first.layout == second.layout
    and (every item in first.items { has_alike(second.items, item) })
    and (every item in second.items { has_alike(first.items, item) })
}

// Whether the scenes are the same, apart from their own overrides.
pub spec fn differ_in_own_overrides(first: Scene, second: Scene) -> Bool {
  first.layout == second.layout
    and first.items.size == second.items.size
    and every index, item in first.items {
      item.name == second.items[index].name
        and item.rect == second.items[index].rect
        and item.group == second.items[index].group
        and item.state == second.items[index].state
        and item.overrides == second.items[index].overrides
    }
}

// Whether `after` is `before`, with one more override of its own on that item.
pub spec fn gains_own_override(
  before: Scene,
  after: Scene,
  from: Int,
  override: IndexedOverride,
) -> Bool {
  differ_in_own_overrides(before, after)
    and after.chosen_start == before.chosen_start
    and every index, item in before.items {
      after.items[index].own_overrides
        == if index == from { item.own_overrides + [override] } else { item.own_overrides }
    }
}

// Whether `after` is `before`, with no override of its own for that arrow of that item.
pub spec fn loses_own_override(before: Scene, after: Scene, from: Int, arrow: Arrow) -> Bool {
  differ_in_own_overrides(before, after)
    and after.chosen_start == before.chosen_start
    and every index, item in before.items {
      after.items[index].own_overrides
        == if index == from {
          item.own_overrides.filter(override => override.arrow != arrow)
        } else {
          item.own_overrides
        }
    }
}

// **Ties.** The start that stands in for a missing or unusable one doesn't depend on the order in
// which the controls are listed.
pub proof fn start_ignores_order(first: Scene, second: Scene) {
  require are_alike(first, second)
  require if first.chosen_start is some(chosen) { not first.is_usable(chosen) }
  require if second.chosen_start is some(chosen) { not second.is_usable(chosen) }

  claim (first.start() is none) == (second.start() is none)
  claim if first.start() is some(one) and second.start() is some(other) {
    first.items[one].name == second.items[other].name
  }
}
