// The questions that the designer answers by choosing from a list, which narrows as she types.
import unicode
import ./app { App }
import ./design { Name, Override }
import ./edits
import ./geometry { Arrow }

pub type Menu = find | group | override(Arrow)

pub type Action =
  | select(Size)
  | set_group(Name?)
  | set_override(Arrow, to: Name?)
  | clear_override(Arrow)

pub data Entry { text: Text, action: Action }

pub fn title(app: App, menu: Menu) -> Text {
  match menu {
    :find => "Find a control"
    :group => "Choose a group, or name a new one"
    :override(arrow) => {
      scope = if app.is_mirrored() { ", when mirrored" } else { "" }
      "Where {arrow.symbol} leads from {app.design().controls[app.selected_index()].name}{scope}"
    }
  }
}

pub fn open(edit app: App, menu: Menu) {
  app.typed.clear()
  app.choice = 0
  app.mode = :choosing(menu)
}

// Returns the entries that contain what's been typed. Those that begin with it come first, after
// any that's just that. Case is ignored, except to choose among those.
pub fn entries(app: App, menu: Menu) -> List<Entry> {
  typed = unicode.trim(app.typed)
  wanted = unicode.name_key(typed)
  var found = all_entries(app, menu)
    .filter(entry => unicode.name_key(entry.text).contains(wanted))
    .sorted_by(entry => {
      key = unicode.name_key(entry.text)
      (entry.text != typed, key != wanted, not key.starts_with(wanted))
    })

  if menu is :group and Name.of(typed) is some(name) and not app.design().groups().has(name) {
    found.push(Entry { text: "(new group) {name}", action: :set_group(name) })
  }

  found
}

fn all_entries(app: App, menu: Menu) -> List<Entry> {
  controls = app.design().controls
  match menu {
    :find => List.filled_by(controls.size, index => Entry {
      text: controls[index].name,
      action: :select(index),
    })
    :group => app.design().groups().map(name => Entry { text: name, action: :set_group(name) })
      + [Entry { text: "(no group)", action: :set_group(none) }]
    :override(arrow) => override_entries(app, arrow)
  }
}

fn override_entries(app: App, arrow: Arrow) -> List<Entry> {
  usual = if app.is_mirrored() { "(no override for the mirrored version)" } else { "(no override)" }
  var found: List<Entry> = [
    Entry { text: usual, action: :clear_override(arrow) },
    Entry { text: "(stay here)", action: :set_override(arrow, to: none) },
  ]

  for index, control in app.design().controls {
    if index == app.selected { continue }
    found.push(Entry { text: control.name, action: :set_override(arrow, to: control.name) })
  }

  found
}

pub fn choose(edit app: App, action: Action) {
  app.mode = :walking
  (selected, mirrored_only) = (app.selected_index(), app.is_mirrored())
  match action {
    :select(index) => app.select(index)
    :set_group(group) => app.change((edit design) => edits.set_group(edit design, selected, group))
    :set_override(arrow, to) => app.change((edit design) => {
      edits.set_override(edit design, selected, Override { arrow, to, mirrored_only })
    })
    :clear_override(arrow) => app.change((edit design) => {
      edits.clear_override(edit design, selected, arrow, mirrored_only)
    })
  }
}
