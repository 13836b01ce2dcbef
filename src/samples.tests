// Scenes for the tests of several modules.
import ./geometry { Rect }
import ./scene { Item }

pub fn button(name: Str, column: Int, row: Int, width: Int = 6) -> Item {
  Item { name, rect: Rect { column, row, width, height: 3 } }
}
