// What o and O do to an arrow of the selected control.
import ./app { App }
import ./commands { change_situation, changes_only_shown, selected_control }
import ./design { Name, Override, OwnOverride }
import ./edits
import ./geometry { Arrow }
import ./staging

// Whether an override is shared by all situations, as o makes it, or is the shown table's own.
pub type Scope = shared | own

// With no `to`, the arrow stays.
pub fn set(edit app: App, arrow: Arrow, scope: Scope, to: Name?) {
  match scope {
    :shared => set_shared(edit app, Override { arrow, to, mirrored_only: app.is_mirrored() })
    :own => set_own(edit app, arrow, to)
  }
}

pub fn clear(edit app: App, arrow: Arrow, scope: Scope) {
  match scope {
    :shared => clear_shared(edit app, arrow)
    :own => clear_own(edit app, arrow)
  }
}

fn set_own(edit app: App, arrow: Arrow, to: Name?) {
  claim changes_only_shown(old app.preview, app.preview)

  own = OwnOverride { layout: app.preview.layout, control: selected_control(app).name, arrow, to }
  change_situation(edit app, (edit situation) => edits.set_own_override(edit situation, own))
}

fn clear_own(edit app: App, arrow: Arrow) {
  claim changes_only_shown(old app.preview, app.preview)

  (layout, name) = (app.preview.layout, selected_control(app).name)
  change_situation(
    edit app,
    (edit situation) => edits.clear_own_override(edit situation, layout, name, arrow),
  )
}

fn set_shared(edit app: App, override: Override) {
  selected = app.selected_index()
  app.change((edit design) => edits.set_override(edit design, selected, override))
  mention_own_override(edit app, override.arrow)

  count = staging.count_overruling(app.design(), selected, override)
  if count > 0 {
    tables = count.with_noun("table", "tables")
    app.add_notice("The new override is overruled in {tables}. c lists it there.")
  }
}

fn clear_shared(edit app: App, arrow: Arrow) {
  (selected, mirrored_only) = (app.selected_index(), app.is_mirrored())
  app.change((edit design) => edits.clear_override(edit design, selected, arrow, mirrored_only))
  mention_own_override(edit app, arrow)
}

// A change to a shared override may have no effect on what's shown, so the designer is told why.
fn mention_own_override(edit app: App, arrow: Arrow) {
  if app.preview.navigation.scene.items[app.selected_index()].has_own_override(arrow) {
    app.add_notice("The table's own override still comes first. O changes it, or takes it off.")
  }
}
