// Works the interface with no terminal and no files, for the tests of several modules.
import json
import extra/term_ui as ui
import extra/tui
import ./app { App }
import ./design { Design }
import ./export
import ./geometry { Arrow }
import ./model
import ./samples { station }
import ./view

pub const up = "\x1b[A"
pub const down = "\x1b[B"
pub const right = "\x1b[C"
pub const left = "\x1b[D"
pub const shift_down = "\x1b[1;2B"
pub const home = "\x1b[H"
pub const page_down = "\x1b[6~"
pub const delete = "\x1b[3~"
pub const escape = "\x1b"
pub const tab = "\t"
pub const back_tab = "\x1b[Z"

pub fn key_for(arrow: Arrow) -> Str { [up, down, left, right][Int(arrow)] }

// The title of the table that the example opens in.
pub const normal = "Normal, left to right"

// An override of ← on Start pump, which makes Receipt reachable.
pub const override_keys = "/pump\ro\x1b[Drec\r"

pub data Desk { app: App, session: ui.Session }

pub fn Desk.new(design: Design, size: (Int, Int) = (80, 24)) -> Desk { Desk.of(App(design), size) }

pub fn Desk.of(take app: App, size: (Int, Int) = (80, 24)) -> Desk {
  Desk { app, session: ui.Session.new(size) }
}

fn Desk.frame(edit self) -> tui.Frame {
  @session.render((edit provider) => with ui.View = edit provider { view.show(edit @app) })
}

// Returns the text on the screen after these keys.
pub fn Desk.press(edit self, keys: Str) -> ignorable Text {
  @session.send_keys(keys)
  @frame().text()
}

pub fn Desk.highlighted(edit self) -> Text { ui.highlighted_text(@frame()).trim() }

// The side panel begins here, at 80 columns and at the 98 that give it its full width.
const panel_column = 54

// Returns the lines of the side panel after these keys, with single spaces between words.
pub fn Desk.panel(edit self, keys: Str) -> List<Text> {
  @press(keys).lines().map(line => {
    chars = line.char_list().last_items(max(line.char_count() - panel_column, 0))
    chars.map(char => "{char}").join("").words().list().join(" ")
  })
}

// Returns the rows of the page that these keys open, and closes it.
pub fn Desk.page(edit self, keys: Str) -> ignorable List<Text> {
  @press(keys)
  :reading(_, page) = copy @app.mode else panic("{keys} opened no page")
  @press(escape)
  page.value.map(row => Text(row.text.trim()))
}

// Returns every design that undo and redo lead to, from the oldest, and where this one is in that.
pub fn history(take app: App) -> (List<Design>, Int) {
  var undone = -1
  app.clear_notice()
  while app.notice.is_empty() {
    app.undo()
    undone += 1
  }

  var designs = List<Design>()
  app.clear_notice()
  while app.notice.is_empty() {
    designs.push(app.design())
    app.redo()
  }

  (designs, undone)
}

// Returns the example as these keys leave it.
pub fn station_after(keys: Str) -> Design {
  var desk = Desk(station())
  desk.press(keys)
  desk.app.design()
}

// Returns all that the model knows of the moves in each table but the one that's shown.
pub fn other_tables(app: App) -> List<(Text?, Bool, Bool)> {
  model.kiosks(app.design())
    .filter(
      kiosk => (kiosk.situation_index, kiosk.layout)
        != (app.preview.situation_index, app.preview.layout)
    )
    .flat_map(
      kiosk => kiosk.names().flat_map(
        name => Arrow.all.map(
          arrow => (
            kiosk.target(name, arrow),
            kiosk.is_overridden(name, arrow),
            kiosk.own_override(name, arrow) is none,
          )
        )
      )
    )
}

// Returns one value from each exported table, as JSON.
pub fn Desk.exported(self, read_value: fn(json.Node) -> json.Node) -> List<Text> {
  document = json.parse(export.to_json(@app.design()))
  List.filled_by(
    2 * @app.design().situations.size,
    at => read_value(document.at("tables").item(at)).json(),
  )
}

pub fn Desk.diesel_down(self) -> List<Text> {
  @exported(table => table.at("moves").item(1).at("down"))
}
