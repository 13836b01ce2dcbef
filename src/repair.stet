// Repairs a design's tables, by giving each overrides of its own.
import ./design { Design, Name, OwnOverride, Situation }
import ./mending
import ./scene { Layout }
import ./staging

// A table with more usable controls than this is left alone.
pub const max_usable = 100

pub data TableId { situation_index: Size, layout: Layout }

pub fn all_tables(design: Design) -> List<TableId> {
  var tables = List<TableId>()
  for situation_index in 0..design.situations.size {
    for layout in Layout.all { tables.push(TableId { situation_index, layout }) }
  }

  tables
}

// What became of a table that had a fault.
pub data Outcome {
  situation: Name,
  layout: Layout,
  is_too_large: Bool,
  added: List<OwnOverride>,  // in the order added
  not_repaired: List<Text>,
}

// Returns an outcome for each of these tables that had a fault.
pub fn repair(edit design: Design, tables: [TableId]) -> List<Outcome> {
  // **Other tables.** They're left as they were.
  claim every at in 0..design.situations.size {
    every layout: Layout {
      tables.has(TableId { situation_index: at, layout })
        or staging.keeps_table(old design, design, at, layout)
    }
  }

  var outcomes = List<Outcome>()
  for table in tables {
    if repair_table(edit design, table.situation_index, table.layout) is some(outcome) {
      outcomes.push(outcome)
    }
  }

  outcomes
}

fn repair_table(edit design: Design, at: Size, layout: Layout) -> Outcome? {
  require at < design.situations.size

  claim staging.changes_only(old design, design, at, layout)

  // **Repairs.** The table is no worse than it was.
  claim if staging.has_distinct_names(old design)
      and staging.navigate(old design, (old design).situations[at], layout) returns before
      and staging.navigate(design, design.situations[at], layout) returns after {
    mending.is_no_worse(before, after)
  }

  var situation = copy design.situations[at]
  outcome = add_mends(design, edit situation, layout)
  design.situations[at] = situation
  outcome
}

fn add_mends(design: Design, edit situation: Situation, layout: Layout) -> Outcome? {
  claim staging.keeps_other_layout(old situation, situation, layout)

  claim if staging.has_distinct_names(design) {
    mending.is_no_worse(
      staging.navigate(design, old situation, layout),
      staging.navigate(design, situation, layout),
    )
  }

  var navigation = staging.navigate(design, situation, layout)
  spec first = navigation
  usable = navigation.scene.usable()
  if usable.all(index => navigation.is_sound(index)) { return none }

  is_too_large = usable.size > max_usable
  var added = List<OwnOverride>()
  while not is_too_large and mending.best(navigation) is some(mend) {
    invariant navigation == staging.navigate(design, situation, layout)

    // No step makes the table worse, so no series of them does.
    invariant if staging.has_distinct_names(design) { mending.is_no_worse(first, navigation) }

    (from, to) = (design.controls[mend.from], design.controls[mend.to])
    own = OwnOverride {
      layout,
      control: from.name,
      arrow: mend.arrow,
      to: to.name,
      by_repair: true,
    }

    spec (earlier, before, pushed) = (situation, navigation, own)
    added.push(own)
    situation.own_overrides.push(own)
    navigation = staging.navigate(design, situation, layout)
    prove if staging.has_distinct_names(design) { mending.is_no_worse(before, navigation) } by {
      staging.own_override_is_added(design, earlier, situation, pushed, mend.from, mend.to)
    }
  }

  not_repaired = usable
    .filter(index => not navigation.is_sound(index))
    .map(index => navigation.scene.items[index].name)
  Outcome { situation: situation.name, layout, is_too_large, added, not_repaired }
}
