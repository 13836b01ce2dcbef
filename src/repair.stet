// Repairs a design's tables, by giving each overrides of its own.
import ./design { Design, Name, OwnOverride, Situation }
import ./mending
import ./scene { Layout }
import ./staging

// A table with more usable controls than this is left alone.
pub const max_usable = 100

pub data TableId { situation_index: Size, layout: Layout }

pub fn all_tables(design: Design) -> List<TableId> {
  var tables = List<TableId>()
  for situation_index in 0..design.situations.size {
    for layout in Layout.all { tables.push(TableId { situation_index, layout }) }
  }

  tables
}

// What became of a table that had a fault.
pub data Outcome {
  situation: Name,
  layout: Layout,
  is_too_large: Bool,
  added: List<OwnOverride>,  // in the order added
  not_repaired: List<Text>,
}

// Returns an outcome for each of these tables that had a fault.
pub fn repair(edit design: Design, tables: [TableId]) -> List<Outcome> {
  var outcomes = List<Outcome>()
  for table in tables {
    var situation = copy design.situations[table.situation_index]
    if repair_table(design, edit situation, table.layout) is some(outcome) {
      outcomes.push(outcome)
    }

    design.situations[table.situation_index] = situation
  }

  outcomes
}

fn repair_table(design: Design, edit situation: Situation, layout: Layout) -> Outcome? {
  var navigation = staging.navigate(design, situation, layout)
  usable = navigation.scene.usable()
  if usable.all(index => navigation.is_sound(index)) { return none }

  is_too_large = usable.size > max_usable
  var added = List<OwnOverride>()
  while not is_too_large and mending.best(navigation) is some(mend) {
    (from, to) = (design.controls[mend.from], design.controls[mend.to])
    own = OwnOverride { layout, control: from.name, arrow: mend.arrow, to: to.name }
    added.push(own)
    situation.own_overrides.push(own)
    navigation = staging.navigate(design, situation, layout)
  }

  not_repaired = usable
    .filter(index => not navigation.is_sound(index))
    .map(index => navigation.scene.items[index].name)
  Outcome { situation: situation.name, layout, is_too_large, added, not_repaired }
}
