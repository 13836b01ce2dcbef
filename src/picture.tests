// These tests read the marks back from the drawn cells, and compare them with the model.
import extra/term_ui as ui
import ./design { Control, Design }
import ./geometry { Arrow, Rect }
import ./model { Kiosk }
import ./samples { Visit }

// The drawn characters by row and column, without the kiosk's outline above and to the left.
type Cells { rows: List<List<Char>> }

fn whole_picture(app: App) -> Frame {
  draw((app.design().screen.width + 2, app.design().screen.height + 2), app)
}

fn Cells.new(app: App) -> Cells {
  Cells { rows: whole_picture(app).text().lines()[1..].map(line => copy line.char_list()[1..]) }
}

// Returns the column and the row of each cell that has the mark.
fn Cells.places(self, mark: Char) -> List<(Int, Int)> {
  var found = List<(Int, Int)>()
  for row, chars in @rows {
    for column, char in chars {
      if char == mark { found.push((column, row)) }
    }
  }

  found
}

fn is_on_side(place: (Int, Int), rect: Rect, side: Arrow) -> Bool {
  (column, row) = (place.0 - rect.column, place.1 - rect.row)
  match side {
    :up => row == 0 and 0 < column < rect.width - 1
    :down => row == rect.height - 1 and 0 < column < rect.width - 1
    :left => column == 0 and 0 < row < rect.height - 1
    :right => column == rect.width - 1 and 0 < row < rect.height - 1
  }
}

// Whether another control that's drawn shares a cell with this one.
fn is_overlapped(kiosk: Kiosk, app: App, name: Str) -> Bool {
  kiosk.design.controls.any(
    other => other.name != name
      and (kiosk.state(other.name) is not :hidden or other.name == app.selected_control()?.name)
      and kiosk.rect(other.name).overlaps(kiosk.rect(name))
  )
}

test "a ✗ is on each control that can't be reached, and an @ on the start" (visit: Visit) {
  (kiosk, app) = visit.open()
  cells = Cells(app)
  unreachable = kiosk.unreachable()
  corners = unreachable.map(name => kiosk.rect(name)).map(rect => (rect.right() - 1, Int(rect.row)))
  expect cells.places('✗').all(place => corners.has(place))
  for at, name in unreachable {
    // The one thing that may take its cell is the ! of a control that overlaps.
    expect cells.places('✗').has(corners[at])
      or (cells.places('!').has(corners[at]) and is_overlapped(kiosk, app, name))
  }

  start = kiosk.start() else return
  rect = kiosk.rect(start)
  expect cells.places('@') == [(rect.column, rect.row)]
    or (cells.places('@') == [] and is_overlapped(kiosk, app, start))
}

test "a # is on each dead end, and nowhere else" (visit: Visit) {
  (kiosk, app) = visit.open()
  cells = Cells(app)
  dead_ends = kiosk.dead_ends()
  corners = dead_ends.map(name => kiosk.rect(name)).map(rect => (rect.right() - 1, Int(rect.row)))
  expect cells.places('#').all(place => corners.has(place))
  for at, name in dead_ends {
    // Only another warning, of a control that overlaps, may take its cell.
    is_covered = cells.places('!').has(corners[at]) or cells.places('✗').has(corners[at])
    expect cells.places('#').has(corners[at]) or (is_covered and is_overlapped(kiosk, app, name))
  }
}

test "a ! is on the side that each one-way move leaves by, and nowhere else" (
  visit: Visit,
  shows_all_links: Bool,
) {
  (kiosk, opened) = visit.open()
  var app = opened
  app.shows_all_links = shows_all_links
  selected = app.selected_control()?.name
  var sides = List<(Rect, Arrow)>()
  for name in kiosk.names() {
    for arrow in Arrow.all {
      is_shown = shows_all_links or name == selected or kiosk.target(name, arrow) == selected
      if is_shown and kiosk.is_one_way(name, arrow) { sides.push((kiosk.rect(name), arrow)) }
    }
  }

  marks = Cells(app).places('!')
  expect marks.size <= sides.size
  for (rect, side) in sides { expect marks.any(place => is_on_side(place, rect, side)) }
  for place in marks {
    expect sides.any(((rect, side)) => is_on_side(place, rect, side))
  }
}

test "a * is on the side of each other move that follows an override" (visit: Visit) {
  (kiosk, app) = visit.open()
  marks = Cells(app).places('*')
  for name in kiosk.names().filter(name => not is_overlapped(kiosk, app, name)) {
    for arrow in Arrow.all {
      expect marks.any(place => is_on_side(place, kiosk.rect(name), arrow))
        == (kiosk.is_overridden(name, arrow) and not kiosk.is_one_way(name, arrow))
    }
  }
}

test "what's drawn as the highlight is a usable control, however the others overlap" (
  visit: Visit,
) {
  (kiosk, app) = visit.open()
  highlighted = ui.highlighted_text(whole_picture(app)).trim()
  index = app.preview.highlight else {
    expect highlighted == "" and kiosk.names() == []
    return
  }

  control = kiosk.design.controls[index]
  expect kiosk.state(control.name) is :usable
  expect highlighted == tui.truncate(control.name, control.rect.width - 2)
    or is_overlapped(kiosk, app, control.name)
}

test "a control that shares another's place doesn't cover its warnings" {
  place = Rect { column: 0, row: 0, width: 7, height: 3 }
  app = App(Design {
    controls: [
      Control { name: "a", rect: place },
      Control { name: "b", rect: place },
      Control { name: "c", rect: Rect { ..place, column: 12 } },
    ],
  })

  // a is selected, and has a two-way link with c. Nothing leads back to b.
  expect Cells(app).places('!') == [(6, 1)] and Cells(app).places('✗') == [(6, 0)]
}
