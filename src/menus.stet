// The questions that the designer answers by choosing from a list, which narrows as she types.
import unicode
import ./app { App }
import ./commands
import ./design { Design, Name, Override }
import ./edits
import ./geometry { Arrow }
import ./staging

// Whether an override is shared by all situations, or is the shown table's own.
pub type Scope = shared | own

pub type Menu = find | group | override(Arrow, Scope)

pub type Action =
  | select(Size)
  | set_group(Name?)
  | set_override(Arrow, Scope, to: Name?)
  | clear_override(Arrow, Scope)

pub data Entry { text: Text, action: Action }

pub fn title(app: App, menu: Menu) -> Text {
  match menu {
    :find => "Find a control"
    :group => "Choose a group, or name a new one"
    :override(arrow, scope) => {
      name = app.design().controls[app.selected_index()].name
      "Where {arrow.symbol} leads from {name}{title_ending(scope, app.is_mirrored())}"
    }
  }
}

table title_ending(scope: Scope, is_mirrored: Bool) -> Str {
  :shared | false => ""
  :shared | true  => ", when mirrored"
  :own    | _     => ", in this table"
}

table no_override(scope: Scope, is_mirrored: Bool) -> Str {
  :shared | false => "(no override)"
  :shared | true  => "(no override for the mirrored version)"
  :own    | _     => "(no override for this table)"
}

pub fn open(edit app: App, menu: Menu) {
  app.typed.clear()
  app.choice = 0
  app.mode = :choosing(menu)
}

// Returns the entries that contain what's been typed. Those that begin with it come first, after
// any that's just that. Case is ignored, except to choose among those.
pub fn entries(app: App, menu: Menu) -> List<Entry> {
  typed = unicode.trim(app.typed)
  wanted = unicode.name_key(typed)
  var found = all_entries(app, menu)
    .filter(entry => unicode.name_key(entry.text).contains(wanted))
    .sorted_by(entry => {
      key = unicode.name_key(entry.text)
      (entry.text != typed, key != wanted, not key.starts_with(wanted))
    })

  if menu is :group and Name.of(typed) is some(name) and not app.design().groups().has(name) {
    found.push(Entry { text: "(new group) {name}", action: :set_group(name) })
  }

  found
}

fn all_entries(app: App, menu: Menu) -> List<Entry> {
  controls = app.design().controls
  match menu {
    :find => List.filled_by(controls.size, index => Entry {
      text: controls[index].name,
      action: :select(index),
    })
    :group => app.design().groups().map(name => Entry { text: name, action: :set_group(name) })
      + [Entry { text: "(no group)", action: :set_group(none) }]
    :override(arrow, scope) => override_entries(app, arrow, scope)
  }
}

fn override_entries(app: App, arrow: Arrow, scope: Scope) -> List<Entry> {
  var found: List<Entry> = [
    Entry { text: no_override(scope, app.is_mirrored()), action: :clear_override(arrow, scope) },
    Entry { text: "(stay here)", action: :set_override(arrow, scope, to: none) },
  ]

  for index, control in app.design().controls {
    if index == app.selected { continue }
    found.push(Entry { text: control.name, action: :set_override(arrow, scope, to: control.name) })
  }

  found
}

pub fn choose(edit app: App, action: Action) {
  app.mode = :walking
  (selected, mirrored_only) = (app.selected_index(), app.is_mirrored())
  match action {
    :select(index) => app.select(index)
    :set_group(group) => commands.set_group(edit app, group)
    :set_override(arrow, :own, to) => commands.set_own_override(edit app, arrow, to)
    :clear_override(arrow, :own) => commands.clear_own_override(edit app, arrow)
    :set_override(arrow, :shared, to) => set_shared(edit app, Override { arrow, to, mirrored_only })
    :clear_override(arrow, :shared) => change_shared(edit app, arrow, (edit design) => {
      edits.clear_override(edit design, selected, arrow, mirrored_only)
    })
  }
}

fn set_shared(edit app: App, override: Override) {
  selected = app.selected_index()
  change_shared(
    edit app,
    override.arrow,
    (edit design) => edits.set_override(edit design, selected, override),
  )

  count = staging.count_overruling(app.design(), selected, override)
  if count > 0 {
    tables = count.with_noun("table", "tables")
    app.add_notice("The new override is overruled in {tables}. c lists it there.")
  }
}

// The change may have no effect on what's shown, so the designer is told why.
fn change_shared(edit app: App, arrow: Arrow, apply: fn(edit Design)) {
  if app.preview.navigation.scene.items[app.selected_index()].has_own_jump(arrow) {
    app.notice = "The table's own override still comes first. O changes it, or takes it off."
  }

  app.change(apply)
}
