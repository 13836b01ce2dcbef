// Repairs a design's tables, by giving each overrides of its own, and taking off those that earlier
// repairs left and that it no longer needs. repair_choices.stet chooses each step.
part proofs/repair

import ./design { Design, Name, OwnOverride, Situation }
import ./edits
import ./geometry { Arrow }
import ./moves
import ./navigation { Navigation }
import ./repair_choices { Addition }
import ./scene { Layout, gains_own_override, loses_own_override }
import ./staging

// A table with more usable controls than this is left alone.
pub const max_usable = 100

pub data TableId { situation_index: Size, layout: Layout }

pub fn all_tables(design: Design) -> List<TableId> {
  var tables = List<TableId>()
  for situation_index in 0..design.situations.size {
    for layout in Layout.all { tables.push(TableId { situation_index, layout }) }
  }

  tables
}

type Step = taken_off(OwnOverride) | added(OwnOverride)

// What became of a table that had a fault or was changed. An override that was added and then taken
// off is in neither list.
pub data Outcome {
  situation: Name,
  layout: Layout,
  is_too_large: Bool,
  taken_off: List<OwnOverride>,  // in the order that they went
  added: List<OwnOverride>,      // in the order added
  not_repaired: List<Text>,
}

spec fn has_leftover(situation: Situation, layout: Layout, control: Str, arrow: Arrow) -> Bool {
  any own in situation.own_overrides {
    own.by_repair and own.layout == layout and own.control == control and own.arrow == arrow
  }
}

// Whether the designer overrode this move. A leftover isn't hers, and while it's in force it comes
// before what is.
spec fn is_designers(situation: Situation, table: Navigation, from: Size, arrow: Arrow) -> Bool {
  moves.follows_shared(table.scene, from, arrow)
    or (repair_choices.is_overridden(table, from, arrow)
      and not has_leftover(situation, table.scene.layout, table.scene.items[from].name, arrow))
}

// **Repairs.** This is rule 11 of NOTES.md. No control is cut off or made a dead end, and no move
// that the designer overrode changes.
spec fn does_no_harm(
  was: Situation,
  before: Navigation,
  now: Situation,
  after: Navigation,
) -> Bool {
  after.scene.items.size == before.scene.items.size
    and repair_choices.has_no_new_fault(before, after)
    and every from in 0..before.scene.items.size {
      every arrow: Arrow {
        if is_designers(was, before, from, arrow) {
          is_designers(now, after, from, arrow)
            and after.move(from, arrow) == before.move(from, arrow)
        }
      }
    }
}

// `Design.check` sees to this.
spec fn has_one_per_arrow(situation: Situation) -> Bool {
  every own in situation.own_overrides {
    every other in situation.own_overrides {
      own == other or not own.is_for(other.layout, other.control, other.arrow)
    }
  }
}

// Whether each override that isn't a leftover is still there, and no arrow has gained a second.
spec fn keeps_designers(was: Situation, now: Situation) -> Bool {
  has_one_per_arrow(now)
    and every own in was.own_overrides { own.by_repair or now.own_overrides.has(own) }
}

// What each step keeps to, and so any series of them.
spec fn is_fair_change(design: Design, was: Situation, now: Situation, layout: Layout) -> Bool {
  (before, after) = (staging.navigate(design, was, layout), staging.navigate(design, now, layout))
  staging.keeps_other_layout(was, now, layout)
    and if staging.has_distinct_names(design) {
      does_no_harm(was, before, now, after)
        and if has_one_per_arrow(was) { keeps_designers(was, now) }
    }
}

spec fn is_needless_leftover(design: Design, table: Navigation, own: OwnOverride) -> Bool {
  own.by_repair
    and own.layout == table.scene.layout
    and design.find(own.control) is some(from)
    and not repair_choices.is_needed(table, from, own.arrow)
}

// Whether a repair has no step to take in this table.
spec fn is_finished(design: Design, situation: Situation, table: Navigation) -> Bool {
  table.scene.usable().size > max_usable
    or ((every own in situation.own_overrides { not is_needless_leftover(design, table, own) })
      and repair_choices.best_addition(table) returns _
      and repair_choices.best_addition(table) is none)
}

// Whether the table is finished, in this design and after any edit that leaves that table alone.
pub spec fn is_repaired(design: Design, at: Size, layout: Layout) -> Bool {
  every later: Design {
    if staging.keeps_table(design, later, at, layout)
        and staging.navigate(later, later.situations[at], layout) returns table {
      is_finished(later, later.situations[at], table)
    }
  }
}

// Returns an outcome for each of these tables that had a fault or was changed.
pub fn repair(edit design: Design, tables: [TableId]) -> List<Outcome> {
  // **Other tables.** They're left as they were.
  claim every at in 0..design.situations.size {
    every layout: Layout {
      tables.has(TableId { situation_index: at, layout })
        or staging.keeps_table(old design, design, at, layout)
    }
  }

  // **Leftovers.** No table is left with a step to take, so none has a needless leftover.
  claim every table in tables { is_repaired(design, table.situation_index, table.layout) }

  // **A second repair.** It changes nothing.
  claim if every table in tables { is_repaired(old design, table.situation_index, table.layout) } {
    design == old design
  }

  var outcomes = List<Outcome>()
  for table in tables {
    if repair_table(edit design, table.situation_index, table.layout) is some(outcome) {
      outcomes.push(outcome)
    }
  }

  outcomes
}

fn repair_table(edit design: Design, at: Size, layout: Layout) -> Outcome? {
  require at < design.situations.size

  claim staging.changes_only(old design, design, at, layout)
  claim is_repaired(design, at, layout)
  claim if is_repaired(old design, at, layout) { design == old design }

  // **Repairs.** The table is no worse than it was.
  claim if staging.has_distinct_names(old design)
      and staging.navigate(old design, (old design).situations[at], layout) returns before
      and staging.navigate(design, design.situations[at], layout) returns after {
    does_no_harm((old design).situations[at], before, design.situations[at], after)
  }

  // Only leftovers are taken off.
  claim if staging.has_distinct_names(old design)
      and has_one_per_arrow((old design).situations[at]) {
    keeps_designers((old design).situations[at], design.situations[at])
  }

  var situation = copy design.situations[at]
  outcome = take_steps(design, edit situation, layout)
  spec (former, finished) = (design, situation)
  design.situations[at] = situation
  proof stays_finished(former, finished, design, at, layout)
  outcome
}

fn take_steps(design: Design, edit situation: Situation, layout: Layout) -> Outcome? {
  claim staging.navigate(design, old situation, layout) returns _
  claim staging.navigate(design, situation, layout) returns _
  claim is_fair_change(design, old situation, situation, layout)
  claim is_finished(design, situation, staging.navigate(design, situation, layout))
  claim if is_finished(design, old situation, staging.navigate(design, old situation, layout)) {
    situation == old situation
  }

  var table = staging.navigate(design, situation, layout), steps = List<Step>()
  had_fault = not table.faulty().is_empty()

  // This ends, since each addition makes another control sound, and no step makes one unsound.
  while not is_too_large(table) {
    invariant table == staging.navigate(design, situation, layout)
    invariant is_fair_change(design, old situation, situation, layout)

    if oldest_needless(design, situation, table) is some(own) {
      steps.push(take_off(design, edit situation, own))
    } else {
      addition = repair_choices.best_addition(table) else break
      steps.push(add(design, edit situation, layout, addition))
    }

    table = staging.navigate(design, situation, layout)
  }

  outcome_of(situation.name, had_fault, steps, table)
}

fn is_too_large(table: Navigation) -> Bool { table.scene.usable().size > max_usable }

fn take_off(design: Design, edit situation: Situation, own: OwnOverride) -> Step {
  proved require situation.own_overrides.has(own)
  proved require staging.navigate(design, situation, own.layout) returns _
  proved require is_needless_leftover(design, staging.navigate(design, situation, own.layout), own)

  claim if staging.navigate(design, situation, own.layout) returns _ {
    is_fair_change(design, old situation, situation, own.layout)
  }

  edits.clear_own_override(edit situation, own.layout, own.control, own.arrow)
  proof taking_off_does_no_harm(design, old situation, situation, own)
  :taken_off(own)
}

fn add(design: Design, edit situation: Situation, layout: Layout, addition: Addition) -> Step {
  proved require staging.navigate(design, situation, layout) returns _
  proved require repair_choices.is_safe(staging.navigate(design, situation, layout), addition)

  claim if staging.navigate(design, situation, layout) returns _ {
    is_fair_change(design, old situation, situation, layout)
  }

  (from, to) = (design.controls[addition.from].name, design.controls[addition.to].name)
  own = OwnOverride { layout, control: from, arrow: addition.arrow, to, by_repair: true }
  situation.own_overrides.push(own)
  proof adding_does_no_harm(design, old situation, situation, own, addition)
  proof adding_keeps_one_per_arrow(design, old situation, situation, own, addition)
  :added(own)
}

// A situation lists its own overrides from the oldest.
fn oldest_needless(design: Design, situation: Situation, navigation: Navigation) -> OwnOverride? {
  claim if result is some(own) {
    situation.own_overrides.has(own) and is_needless_leftover(design, navigation, own)
  } else {
    every own in situation.own_overrides { not is_needless_leftover(design, navigation, own) }
  }

  situation.own_overrides.first_where(
    own => own.by_repair
      and own.layout == navigation.scene.layout
      and repair_choices.is_needless(navigation, staging.index_of(design, own.control), own.arrow)
  )
}

// Sums up the steps that led to this table, unless it had no fault and wasn't changed.
fn outcome_of(situation: Name, had_fault: Bool, steps: [Step], table: Navigation) -> Outcome? {
  var taken_off = List<OwnOverride>(), added = List<OwnOverride>()
  for step in steps {
    match step {
      :added(own) => added.push(own)
      :taken_off(own) if added.has(own) => added.retain(other => other != own)
      :taken_off(own) => taken_off.push(own)
    }
  }

  if not had_fault and taken_off.is_empty() { return none }
  Outcome {
    situation,
    layout: table.scene.layout,
    is_too_large: is_too_large(table),
    taken_off,
    added,
    not_repaired: table.faulty().map(index => table.scene.items[index].name),
  }
}
