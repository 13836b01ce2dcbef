// The questions that the designer answers by choosing from a list, which narrows as she types.
import unicode
import ./app { App }
import ./commands
import ./design { Name }
import ./geometry { Arrow }
import ./overrides { Scope }

pub type Menu = find | group | override(Arrow, Scope)

pub type Action =
  | select(Size)
  | set_group(Name?)
  | set_override(Arrow, Scope, to: Name?)
  | clear_override(Arrow, Scope)

pub data Entry { text: Text, action: Action }

pub fn title(app: App, menu: Menu) -> Text {
  match menu {
    :find => "Find a control"
    :group => "Choose a group, or name a new one"
    :override(arrow, scope) => {
      name = app.design().controls[app.selected_index()].name
      "Where {arrow.symbol} leads from {name}{title_ending(scope, app.is_mirrored())}"
    }
  }
}

table title_ending(scope: Scope, is_mirrored: Bool) -> Str {
  :shared | false => ""
  :shared | true  => ", when mirrored"
  :own    | _     => ", in this table"
}

table no_override(scope: Scope, is_mirrored: Bool) -> Str {
  :shared | false => "(no override)"
  :shared | true  => "(no override for the mirrored version)"
  :own    | _     => "(no override for this table)"
}

pub fn open(edit app: App, menu: Menu) {
  app.typed.clear()
  app.choice = 0
  app.mode = :choosing(menu)
}

// Returns the entries that contain what's been typed. Those that begin with it come first, after
// any that's just that. Case is ignored, except to choose among those.
pub fn entries(app: App, menu: Menu) -> List<Entry> {
  typed = unicode.trim(app.typed)
  wanted = unicode.name_key(typed)
  var found = all_entries(app, menu)
    .filter(entry => unicode.name_key(entry.text).contains(wanted))
    .sorted_by(entry => {
      key = unicode.name_key(entry.text)
      (entry.text != typed, key != wanted, not key.starts_with(wanted))
    })

  if menu is :group and Name.of(typed) is some(name) and not app.design().groups().has(name) {
    found.push(Entry { text: "(new group) {name}", action: :set_group(name) })
  }

  found
}

fn all_entries(app: App, menu: Menu) -> List<Entry> {
  controls = app.design().controls
  match menu {
    :find => List.filled_by(controls.size, index => Entry {
      text: controls[index].name,
      action: :select(index),
    })
    :group => app.design().groups().map(name => Entry { text: name, action: :set_group(name) })
      + [Entry { text: "(no group)", action: :set_group(none) }]
    :override(arrow, scope) => override_entries(app, arrow, scope)
  }
}

fn override_entries(app: App, arrow: Arrow, scope: Scope) -> List<Entry> {
  var found: List<Entry> = [
    Entry { text: no_override(scope, app.is_mirrored()), action: :clear_override(arrow, scope) },
    Entry { text: "(stay here)", action: :set_override(arrow, scope, to: none) },
  ]

  for index, control in app.design().controls {
    if index == app.selected { continue }
    found.push(Entry { text: control.name, action: :set_override(arrow, scope, to: control.name) })
  }

  found
}

pub fn choose(edit app: App, action: Action) {
  app.mode = :walking
  match action {
    :select(index) => app.select(index)
    :set_group(group) => commands.set_group(edit app, group)
    :set_override(arrow, scope, to) => overrides.set(edit app, arrow, scope, to)
    :clear_override(arrow, scope) => overrides.clear(edit app, arrow, scope)
  }
}
