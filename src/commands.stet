// The edits that take one key or one choice. Most act on the selected control, in the situation
// that's shown. Those for overrides are in overrides.stet.
import ./app { App }
import ./design { Control, Design, Name, Selection, Situation }
import ./edits
import ./preview { Preview }
import ./regrouping
import ./repair { Outcome, TableId }
import ./repair_page
import ./staging

// The two ways in which a situation takes controls out of use.
pub table Withdrawal | group_key: Str {
  hidden             | "H"
  disabled           | "D"
}

fn selection(situation: Situation, withdrawal: Withdrawal) -> edit Selection {
  if withdrawal is :hidden { situation.hidden } else { situation.disabled }
}

pub fn selected_control(app: App) -> Control { app.design().controls[app.selected_index()] }

// If the selected control has no group, this tells the designer.
fn selected_group(edit app: App) -> Name? {
  control = selected_control(app)
  if control.group is none {
    app.add_notice("{control.name} isn't in a group. g puts it in one.")
  }

  control.group
}

pub fn change_situation(edit app: App, apply: fn(edit Situation)) {
  index = app.preview.situation_index
  app.change((edit design) => apply(edit design.situations[index]))
}

pub fn remove_control(edit app: App) {
  (index, name) = (app.selected_index(), selected_control(app).name)
  remove(edit app, name, (edit design) => edits.remove_control(edit design, index))
}

pub fn remove_situation(edit app: App) {
  if app.design().situations.size == 1 {
    app.add_notice("A design needs at least one situation.")
    return
  }

  (index, name) = (app.preview.situation_index, app.preview.situation().name)
  remove(edit app, name, (edit design) => _ = design.situations.remove(index))
}

fn remove(edit app: App, name: Str, apply: fn(edit Design)) {
  if app.change(apply) { app.add_notice("Removed {name}. u brings it back.") }
}

pub fn start_here(edit app: App) {
  name = selected_control(app).name
  change_situation(edit app, (edit situation) => situation.start = name)
}

// **Other tables.** O and f change no table but the one that's shown.
pub spec fn changes_only_shown(before: Preview, after: Preview) -> Bool {
  staging.changes_only(
    before.design.value, after.design.value, before.situation_index, before.layout,
  )
}

pub fn toggle_control(edit app: App, withdrawal: Withdrawal) {
  control = selected_control(app)
  change_situation(
    edit app,
    (edit situation) => edits.toggle(
      edit selection(edit situation, withdrawal).controls,
      control.name,
    ),
  )
  if control.group is some(group)
      and selection(app.preview.situation(), withdrawal).groups.has(group) {
    app.add_notice("Its group is {withdrawal.name} here, until you press {withdrawal.group_key}.")
  }
}

pub fn toggle_group(edit app: App, withdrawal: Withdrawal) {
  group = selected_group(edit app) else return
  change_situation(
    edit app,
    (edit situation) => edits.toggle(edit selection(edit situation, withdrawal).groups, group),
  )
}

pub fn set_group(edit app: App, group: Name?) {
  (index, before) = (app.selected_index(), app.preview.design)
  app.change((edit design) => edits.set_group(edit design, index, group))
  for effect in regrouping.effects(before.value, app.design(), index) { app.add_notice(effect) }
}

pub fn toggle_group_order(edit app: App) {
  group = selected_group(edit app) else return
  app.change((edit design) => edits.toggle(edit design.unmirrored_groups, group))
  outcome = if app.design().unmirrored_groups.has(group) { "keeps its order" } else { "is flipped" }
  app.add_notice("{group} {outcome} in the mirrored version.")
}

pub fn repair_shown(edit app: App) {
  claim changes_only_shown(old app.preview, app.preview)

  repair_tables(edit app, [
    TableId { situation_index: app.preview.situation_index, layout: app.preview.layout },
  ])
}

pub fn repair_all(edit app: App) { repair_tables(edit app, repair.all_tables(app.design())) }

fn repair_tables(edit app: App, tables: [TableId]) {
  var outcomes = List<Outcome>()
  if not app.change((edit design) => outcomes = repair.repair(edit design, tables)) { return }
  if outcomes.is_empty() {
    app.add_notice("Nothing to repair.")
  } else {
    app.mode = :reading("Repair", Frozen.of(repair_page.rows(outcomes)))
  }
}
