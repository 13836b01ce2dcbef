// What a customer is shown: the controls as they are in one situation and one layout.
import ./geometry { Arrow, Rect }

pub type State = usable | disabled | hidden

pub table Layout | title: Str {
  left_to_right  | "left to right"
  right_to_left  | "right to left"
}

// An override. With no target, the arrow leaves the highlight where it is.
pub data Jump { arrow: Arrow, target: Size? }

pub data Item {
  name: Text,
  rect: Rect,
  group: Text? = none,
  state: State = :usable,
  jumps: List<Jump> = [],  // If an arrow has several, the first that can be followed counts.
}

// An item is known by its index in `items`.
pub data Scene { items: List<Item>, layout: Layout = :left_to_right, chosen_start: Size? = none }

// Whether the highlight may land on the item.
pub fn Scene.is_usable(self, index: Int) -> Bool {
  claim result == (0 <= index < @items.size and @items[index].state is not :hidden | :disabled)

  0 <= index < @items.size and @items[index].state is :usable
}

// Items are read from the top down, and each row from the side where the layout's lines begin.
// Only items that overlap can have the same corner, and those are read in the order of their names.
pub fn Layout.reading_order(self, item: Item) -> (Int, Int, Str) {
  leading_edge = if self is :left_to_right { item.rect.column } else { -item.rect.right() }
  (item.rect.row, leading_edge, item.name)
}

// Returns where the highlight starts. If the designer's choice isn't usable, or she made none,
// that's the first usable item in reading order.
pub fn Scene.start(self) -> Size? {
  claim if result is some(start) { @is_usable(start) }
  claim (result is none) == every index in 0..@items.size { not @is_usable(index) }
  claim if @chosen_start is some(chosen) and @is_usable(chosen) { result == chosen }

  if @chosen_start is some(chosen) and @is_usable(chosen) { return chosen }
  @usable().min_by(index => @layout.reading_order(@items[index]))
}

// Returns the indexes of the items that the highlight may land on.
pub fn Scene.usable(self) -> List<Size> {
  claim every index in result { @is_usable(index) }
  claim every index in 0..@items.size {
    if @is_usable(index) { result.has(index) }
  }

  List.filled_by(@items.size, index => Size(index)).filter(index => @is_usable(index))
}

pub fn Scene.names_in_state(self, state: State) -> List<Text> {
  @items.filter(item => item.state == state).map(item => item.name)
}
