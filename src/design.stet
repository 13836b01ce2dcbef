// What the designer has made, as it's saved. Its parts refer to each other by name, so that the
// file can be read and edited by hand.
import json { Json }
import system
import unicode
import ./geometry { Arrow, Rect, Screen }
import ./scene { Layout }

pub type Name = Text where not unicode.trim(it).is_empty(), "can't be blank"

// With no `to`, the arrow does nothing. An override is mirrored along with its control, unless it's
// `mirrored_only`. Then it applies only from right to left, to the arrow that it names.
pub data Override { arrow: Arrow, to: Name? = none, mirrored_only: Bool = false }

pub fn Override.is_for(self, arrow: Arrow, mirrored_only: Bool) -> Bool {
  @arrow == arrow and @mirrored_only == mirrored_only
}

// A group exists for as long as a control names it.
pub data Control { name: Name, rect: Rect, group: Name? = none, overrides: List<Override> = [] }

// Some controls, and some whole groups.
pub data Selection { controls: List<Name> = [], groups: List<Name> = [] }

// An override for one table, which is a situation in one layout. It's never mirrored. One that's
// `by_repair` is a leftover, which a later repair may take off. The others are the designer's.
pub data OwnOverride {
  layout: Layout,
  control: Name,
  arrow: Arrow,
  to: Name? = none,
  by_repair: Bool = false,
}

pub fn OwnOverride.is_for(self, layout: Layout, control: Name, arrow: Arrow) -> Bool {
  @layout == layout and @control == control and @arrow == arrow
}

pub data Situation {
  name: Name,
  start: Name? = none,
  hidden: Selection = Selection {},
  disabled: Selection = Selection {},
  own_overrides: List<OwnOverride> = [],
}

pub type Situations = List<Situation> where it.size > 0, "needs at least one situation"

pub data Design {
  screen: Screen = Screen {},
  controls: List<Control> = [],
  situations: Situations = [Situation { name: "Normal" }],
  // These keep their order from right to left, as a keypad does.
  unmirrored_groups: List<Name> = [],
}

pub Design is Json { is_saved = true }

pub fn Selection.covers(self, control: Control) -> Bool {
  @controls.has(control.name) or (control.group is some(group) and @groups.has(group))
}

pub fn Design.find(self, name: Str) -> Size? {
  @controls.find_where(control => control.name == name)
}

// Returns the names of the groups, in the order of their first members.
pub fn Design.groups(self) -> List<Name> {
  Set.of(@controls.filter_map(control => control.group)).keys()
}

pub fn Design.keeps_order(self, control: Control) -> Bool {
  control.group is some(group) and @unmirrored_groups.has(group)
}

// Why a design can't be used.
pub data Invalid { message: Text }

pub Invalid is Shown {
  fn text(self) -> LogLine { system.unquoted_line(@message) }
}

// Every design that's read or edited has to pass this, and other modules rely on that.
pub fn Design.check(self) {
  controls = distinct("control", @controls.map(control => control.name))
  groups = Set.of(@groups())
  _ = distinct("situation", @situations.map(situation => situation.name))
  check_known("group", @unmirrored_groups, groups)

  for control in @controls {
    if not @screen.holds(control.rect) {
      fail Invalid { message: "\"{control.name}\" doesn't fit on the screen" }
    }

    check_overrides(control, controls)
  }

  for situation in @situations {
    if situation.start is some(start) { check_known("control", [start], controls) }
    for selection in [situation.hidden, situation.disabled] {
      check_known("control", selection.controls, controls)
      check_known("group", selection.groups, groups)
    }

    check_own_overrides(situation, controls)
  }
}

fn check_overrides(control: Control, controls: Set<Name>) {
  check_known("control", control.overrides.filter_map(override => override.to), controls)
  for override in control.overrides {
    if override.to == control.name {
      fail Invalid { message: "\"{control.name}\" has an override that leads to itself" }
    }

    if control.overrides.count(other => other.is_for(override.arrow, override.mirrored_only)) > 1 {
      fail Invalid { message: "\"{control.name}\" has two overrides for {override.arrow.name}" }
    }
  }
}

fn check_own_overrides(situation: Situation, controls: Set<Name>) {
  var seen = Set<(Layout, Name, Arrow)>()
  for own in situation.own_overrides {
    check_known("control", [own.control], controls)
    if own.to is some(to) { check_known("control", [to], controls) }
    owner = "in \"{situation.name}\", {own.layout.title}, \"{own.control}\""
    if own.to == own.control {
      fail Invalid { message: "{owner} has an override that leads to itself" }
    }

    if not seen.add((own.layout, own.control, own.arrow)) {
      fail Invalid { message: "{owner} has two overrides for {own.arrow.name}" }
    }
  }
}

fn distinct(kind: Str, names: [Name]) -> Set<Name> {
  var seen = Set<Name>()
  for name in names {
    if not seen.add(name) {
      fail Invalid { message: "there's already a {kind} called \"{name}\"" }
    }
  }

  seen
}

fn check_known(kind: Str, names: [Name], known: Set<Name>) {
  if names.first_where(name => not known.has(name)) is some(unknown) {
    fail Invalid { message: "there's no {kind} called \"{unknown}\"" }
  }
}

pub fn Design.to_json(self) -> Text { "{json.pretty(json.encode(self))}\n" }

// An unknown field is refused, because the next save would drop it.
pub fn Design.from_json(bytes: [u8]) -> Design {
  design = json.decode_strict<Design>(bytes) catch e { fail Invalid { message: "{e}" } }
  design.check()
  design
}
