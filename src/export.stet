// The navigation tables, as JSON for the kiosk's own software.
import json { Json }
import ./design { Design, Situation }
import ./geometry { Arrow }
import ./navigation { Navigation }
import ./scene { Layout }
import ./staging

// Where each arrow leads from one usable control. A null means that the highlight stays.
data Row { control: Text, up: Text?, down: Text?, left: Text?, right: Text?, one_way: List<Arrow> }
Row is Json { writes_null = true }

data Table {
  situation: Text,
  layout: Layout,
  start: Text?,
  unreachable: List<Text>,
  hidden: List<Text>,
  disabled: List<Text>,
  moves: List<Row>,
}

Table is Json { writes_null = true }

data Export { tables: List<Table> }
Export is Json

fn name_at(navigation: Navigation, index: Size?) -> Text? { navigation.scene.items[try index].name }

fn row_for(navigation: Navigation, from: Size) -> Row {
  Row {
    control: navigation.scene.items[from].name,
    up: name_at(navigation, navigation.move(from, :up).target),
    down: name_at(navigation, navigation.move(from, :down).target),
    left: name_at(navigation, navigation.move(from, :left).target),
    right: name_at(navigation, navigation.move(from, :right).target),
    one_way: Arrow.all.filter(arrow => navigation.is_one_way(from, arrow)),
  }
}

fn table_for(design: Design, situation: Situation, layout: Layout) -> Table {
  navigation = staging.navigate(design, situation, layout)
  scene = navigation.scene
  Table {
    situation: situation.name,
    layout,
    start: name_at(navigation, navigation.start),
    unreachable: navigation.unreachable().map(index => scene.items[index].name),
    hidden: scene.names_in_state(:hidden),
    disabled: scene.names_in_state(:disabled),
    moves: scene.usable().map(from => row_for(navigation, from)),
  }
}

// Every table goes in one file, so an export can't leave a stale one behind.
pub fn to_json(design: Design) -> Text {
  tables = design.situations.flat_map(
    situation => Layout.all.map(layout => table_for(design, situation, layout))
  )
  "{json.pretty(json.encode(Export { tables }))}\n"
}
