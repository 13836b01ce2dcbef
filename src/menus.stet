// The questions that the designer answers by choosing from a list, which narrows as she types.
import unicode
import ./app { App }
import ./design { Name }
import ./edits

pub type Menu = find | group

pub type Action = select(Size) | set_group(Name?)

pub data Entry { text: Text, action: Action }

pub fn title(menu: Menu) -> Text {
  match menu {
    :find => "Find a control"
    :group => "Choose a group, or name a new one"
  }
}

pub fn open(edit app: App, menu: Menu) {
  app.typed.clear()
  app.choice = 0
  app.mode = :choosing(menu)
}

// Returns the entries that contain what's been typed. One that's just what was typed comes first.
pub fn entries(app: App, menu: Menu) -> List<Entry> {
  wanted = unicode.name_key(app.typed)
  var found = all_entries(app, menu)
    .filter(entry => unicode.name_key(entry.text).contains(wanted))
    .sorted_by(entry => unicode.name_key(entry.text) != wanted)
  if menu is :group
      and Name.of(unicode.trim(app.typed)) is some(name)
      and not app.design().groups().has(name) {
    found.push(Entry { text: "(new group) {name}", action: :set_group(name) })
  }

  found
}

fn all_entries(app: App, menu: Menu) -> List<Entry> {
  controls = app.design().controls
  match menu {
    :find => List.filled_by(controls.size, index => Entry {
      text: controls[index].name,
      action: :select(index),
    })
    :group => app.design().groups().map(name => Entry { text: name, action: :set_group(name) })
      + [Entry { text: "(no group)", action: :set_group(none) }]
  }
}

pub fn choose(edit app: App, action: Action) {
  app.mode = :walking
  selected = app.selected_index()
  match action {
    :select(index) => app.select(index)
    :set_group(group) => app.change((edit design) => edits.set_group(edit design, selected, group))
  }
}
