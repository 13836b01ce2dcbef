// The panel beside the kiosk: the selected control's moves, the groups and the table's findings.
import extra/term_ui as ui
import extra/tui { Style }
import ./app { App }
import ./findings { Finding }
import ./geometry { Arrow }
import ./line_art
import ./moves { Reason }
import ./navigation { Navigation }
import ./picture { faint, fault }

const heading = Style { bold: true }

// More would push what can't be reached out of a small terminal.
const max_path_rows = 3

pub fn show(app: App, width: Size, height: Size) {
  ui.column(width: :fixed(width), padding: (1, 0), () => {
    if app.selected is some(index) { selected_control(app, index) }
    if not app.findings.value.any(finding => finding.kind.is_fault) { all_clear(app) }
    for finding in app.findings.value {
      if finding.kind.is_fault { list(finding, height) }
    }

    groups(app, height)
    for finding in app.findings.value {
      if not finding.kind.is_fault { list(finding, height) }
    }
  })
}

fn selected_control(app: App, index: Size) {
  navigation = app.preview.navigation.value
  item = navigation.scene.items[index]
  ui.label(item.name, style: heading)
  ui.label(
    "{item.rect.width}x{item.rect.height} at {item.rect.column},{item.rect.row}",
    style: faint,
  )
  if item.state is :usable {
    for arrow in Arrow.all { move_row(navigation, index, arrow) }
    ui.column(height: :at_most(max_path_rows), () => {
      ui.text(how_reached(navigation, index), style: faint)
    })
  } else {
    ui.label("is {item.state.name} here")
  }

  ui.label("")
}

table note_for(reason: Reason, is_one_way: Bool) -> Str {
  :override  | true  => "* one-way"
  :override  | false => "*"
  :set_aside | true  => "(*) one-way"
  :set_aside | false => "(*)"
  :position  | true  => "one-way"
  :position  | false => ""
}

fn move_row(navigation: Navigation, from: Size, arrow: Arrow) {
  move = navigation.move(from, arrow)
  ui.row(gap: 1, () => {
    ui.label(findings.describe_onward(arrow, navigation.scene.name_at(move.target)), width: :fill)
    style = if move.reason is :override { line_art.overridden } else { line_art.one_way }
    ui.label(note_for(move.reason, navigation.is_one_way(from, arrow)), style: style)
  })
}

fn how_reached(navigation: Navigation, index: Size) -> Text {
  path = navigation.path_to(index) else return "no keys lead here"
  if path.is_empty() { return "the start" }
  "from the start: {path.map(arrow => arrow.symbol).join("")}"
}

fn all_clear(app: App) {
  if app.preview.highlight is none { return ui.label("No control is usable", style: faint) }
  ui.label("All can be reached", style: Style { color: :green })
}

// No more than `height` entries can be seen, so no more are laid out. The report has them all.
fn list(finding: Finding, height: Size) {
  ui.label(
    "{finding.kind.title}: {finding.entries.size}",
    style: if finding.kind.is_fault { fault } else { heading },
  )
  for entry in finding.entries.first_items(height) { ui.label(" {entry}") }
}

fn groups(app: App, height: Size) {
  names = app.design().groups()
  if not names.is_empty() { ui.label("Groups", style: heading) }
  for at, name in names.first_items(height) {
    note = if app.design().unmirrored_groups.has(name) { " (unflipped)" } else { "" }
    ui.label(" {picture.group_tag(at)} {name}{note}")
  }
}
