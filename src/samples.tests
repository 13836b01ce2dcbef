// Scenes and designs for the tests of several modules.
import ./design { Design }
import ./geometry { Rect }
import ./scene { Item }

pub fn button(name: Str, column: Int, row: Int, width: Int = 6) -> Item {
  Item { name, rect: Rect { column, row, width, height: 3 } }
}

pub const station_json: [u8] = embed "../examples/fuel-station.json"

pub fn station() -> Design { Design.from_json(station_json) }
