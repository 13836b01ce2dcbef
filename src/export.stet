// The navigation tables, as JSON for the kiosk's own software.
import json { Json }
import ./design { Design, Situation }
import ./geometry { Arrow }
import ./navigation { Navigation }
import ./scene { Layout }
import ./staging

// Where each arrow leads from one usable control. A null means that the highlight stays.
data Row { control: Text, up: Text?, down: Text?, left: Text?, right: Text?, one_way: List<Arrow> }
Row is Json { writes_null = true }

data Table {
  situation: Text,
  layout: Layout,
  start: Text?,
  unreachable: List<Text>,
  dead_ends: List<Text>,
  hidden: List<Text>,
  disabled: List<Text>,
  moves: List<Row>,
}

Table is Json { writes_null = true }

data Export { tables: List<Table> }
Export is Json

// Whether the name is that of the item at the index, or both are none.
spec fn is_name_of(navigation: Navigation, index: Size?, name: Text?) -> Bool {
  if index is some(at) {
    at < navigation.scene.items.size and name == navigation.scene.items[at].name
  } else {
    name is none
  }
}

spec fn is_row_for(navigation: Navigation, from: Size, row: Row) -> Bool {
  navigation.scene.is_usable(from)
    and is_name_of(navigation, from, row.control)
    and is_name_of(navigation, navigation.move(from, :up).target, row.up)
    and is_name_of(navigation, navigation.move(from, :down).target, row.down)
    and is_name_of(navigation, navigation.move(from, :left).target, row.left)
    and is_name_of(navigation, navigation.move(from, :right).target, row.right)
    and every arrow: Arrow { row.one_way.has(arrow) == navigation.is_one_way(from, arrow) }
}

fn row_for(navigation: Navigation, from: Size) -> Row {
  require navigation.scene.is_usable(from)

  claim is_row_for(navigation, from, result)

  scene = navigation.scene
  Row {
    control: scene.items[from].name,
    up: scene.name_at(navigation.move(from, :up).target),
    down: scene.name_at(navigation.move(from, :down).target),
    left: scene.name_at(navigation.move(from, :left).target),
    right: scene.name_at(navigation.move(from, :right).target),
    one_way: Arrow.all.filter(arrow => navigation.is_one_way(from, arrow)),
  }
}

// Whether the table has the same start, unreachable controls, dead ends and moves.
spec fn is_table_for(navigation: Navigation, table: Table) -> Bool {
  (usable, unreachable) = (navigation.scene.usable(), navigation.unreachable())
  dead_ends = navigation.dead_ends()
  is_name_of(navigation, navigation.start, table.start)
    and table.unreachable.size == unreachable.size
    and (every at, index in unreachable { is_name_of(navigation, index, table.unreachable[at]) })
    and table.dead_ends.size == dead_ends.size
    and (every at, index in dead_ends { is_name_of(navigation, index, table.dead_ends[at]) })
    and table.moves.size == usable.size
    and (every at, from in usable { is_row_for(navigation, from, table.moves[at]) })
}

fn table_for(design: Design, situation: Situation, layout: Layout) -> Table {
  claim result.situation == situation.name and result.layout == layout

  // **The export.** It has the moves that the screen shows, since a Preview makes the same call.
  claim is_table_for(staging.navigate(design, situation, layout), result)

  navigation = staging.navigate(design, situation, layout)
  scene = navigation.scene
  Table {
    situation: situation.name,
    layout,
    start: scene.name_at(navigation.start),
    unreachable: navigation.unreachable().map(index => scene.items[index].name),
    dead_ends: navigation.dead_ends().map(index => scene.items[index].name),
    hidden: scene.names_in_state(:hidden),
    disabled: scene.names_in_state(:disabled),
    moves: scene.usable().map(from => row_for(navigation, from)),
  }
}

fn tables_for(design: Design) -> List<Table> {
  claim result.size == 2 * design.situations.size
  claim every at, situation in design.situations {
    result[2 * at] == table_for(design, situation, :left_to_right)
      and result[2 * at + 1] == table_for(design, situation, :right_to_left)
  }

  var tables = List<Table>()
  for situation in design.situations {
    for layout in Layout.all { tables.push(table_for(design, situation, layout)) }
  }

  tables
}

// Every table goes in one file, so an export can't leave a stale one behind.
pub fn to_json(design: Design) -> Text {
  "{json.pretty(json.encode(Export { tables: tables_for(design) }))}\n"
}
