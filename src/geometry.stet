// Boxes on the kiosk's screen, and the four arrows. Positions are in character cells, with (0, 0)
// at the top left.

pub table Arrow | symbol: Str | columns: Int | rows: Int {
  up            | "↑"         | 0            | -1
  down          | "↓"         | 0            | 1
  left          | "←"         | -1           | 0
  right         | "→"         | 1            | 0
}

pub table Arrow.opposite(self) -> Arrow {
  :up    => :down
  :down  => :up
  :left  => :right
  :right => :left
}

pub fn Arrow.is_vertical(self) -> Bool { self is :up | :down }

pub fn Arrow.mirrored(self) -> Arrow {
  if @is_vertical() { self } else { @opposite() }
}

// A control is drawn with a border around its name, which takes three cells each way.
pub const min_length = 3
pub const max_length = 500

pub type Position = Int where 0 <= it < max_length
pub type Length = Int where min_length <= it <= max_length

pub data Rect { column: Position, row: Position, width: Length, height: Length }

// The column and the row just past the box.
pub fn Rect.right(self) -> Int { @column + @width }
pub fn Rect.bottom(self) -> Int { @row + @height }

// Returns the column and the row of the middle cell.
pub fn Rect.middle(self) -> (Int, Int) { (@column + (@width - 1) / 2, @row + (@height - 1) / 2) }

pub fn Rect.overlaps(self, other: Rect) -> Bool {
  @column < other.right()
    and other.column < @right()
    and @row < other.bottom()
    and other.row < @bottom()
}

// The size of the kiosk's screen. The default fits beside the side panel in an 80 by 24 terminal.
pub data Screen { width: Length = 52, height: Length = 19 }

pub fn Screen.holds(self, rect: Rect) -> Bool {
  rect.right() <= @width and rect.bottom() <= @height
}
