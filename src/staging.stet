// Works out what a customer is shown in one of a design's situations.
part proofs/staging, proofs/own_overrides, proofs/taking_off

import ./design { Control, Design, Name, Override, OwnOverride, Selection, Situation }
import ./geometry { Arrow }
import ./mirror
import ./moves { Move }
import ./navigation { Navigation }
import ./scene {
  Item, IndexedOverride, Layout, Scene, State, gains_own_override, are_alike, loses_own_override,
  has_alike,
}

// Whether the selection has the control, by its own name or by its group's.
pub spec fn is_listed(selection: Selection, control: Control) -> Bool {
  selection.controls.has(control.name)
    or (control.group is some(group) and selection.groups.has(group))
}

// Whether the situation takes the control out of use.
pub spec fn is_withdrawn(situation: Situation, control: Control) -> Bool {
  is_listed(situation.hidden, control) or is_listed(situation.disabled, control)
}

pub spec fn is_in_use(design: Design, situation: Situation, name: Name) -> Bool {
  design.find(name) is some(index) and not is_withdrawn(situation, design.controls[index])
}

pub fn state_of(situation: Situation, control: Control) -> State {
  if situation.hidden.covers(control) { return :hidden }
  if situation.disabled.covers(control) { :disabled } else { :usable }
}

pub fn index_of(design: Design, name: Name) -> Size {
  claim result < design.controls.size and design.controls[result].name == name

  design.find(name) else panic("a checked design has every control that it names")
}

// Whether the override is meant for this arrow of its control, in this layout.
pub spec fn is_for_arrow(
  design: Design,
  layout: Layout,
  control: Control,
  override: Override,
  arrow: Arrow,
) -> Bool {
  if layout is :left_to_right {
    return not override.mirrored_only and override.arrow == arrow
  }

  is_swapped = not override.mirrored_only and not mirror.is_in_block(design, control, control)
  match arrow {
    :left if is_swapped => override.arrow is :right
    :right if is_swapped => override.arrow is :left
    else => override.arrow == arrow
  }
}

// Returns the overrides that count in this layout, each with the arrow that it's for there.
fn overrides_in(design: Design, layout: Layout, control: Control) -> List<Override> {
  claim every override in result {
    any original in control.overrides {
      is_for_arrow(design, layout, control, original, override.arrow)
        and original.to == override.to
        and original.mirrored_only == override.mirrored_only
    }
  }

  claim every original in control.overrides {
    every arrow: Arrow {
      if is_for_arrow(design, layout, control, original, arrow) {
        result.has(Override { ..original, arrow })
      }
    }
  }

  claim every at, override in result {
    if override.mirrored_only {
      every earlier in 0..at { result[earlier].mirrored_only }
    }
  }

  match layout {
    :left_to_right => control.overrides.filter(override => not override.mirrored_only)
    :right_to_left => mirror.overrides(design, control)
  }
}

// Returns the overrides that the control has in this table alone.
fn own_overrides_in(situation: Situation, layout: Layout, control: Control) -> List<Override> {
  situation.own_overrides
    .filter(own => own.layout == layout)
    .filter(own => own.control == control.name)
    .map(own => Override { arrow: own.arrow, to: own.to })
}

// Whether `indexed` is these overrides, with an index in place of each name.
spec fn are_indexed(design: Design, overrides: [Override], indexed: [IndexedOverride]) -> Bool {
  indexed.size == overrides.size and every at, override in overrides {
    indexed[at].arrow == override.arrow
      and if override.to is some(name) {
        indexed[at].target is some(target) and design.find(name) == target
      } else {
        indexed[at].target is none
      }
  }
}

fn index_overrides(design: Design, overrides: [Override]) -> List<IndexedOverride> {
  claim are_indexed(design, overrides, result)

  overrides.map(override => IndexedOverride {
    arrow: override.arrow,
    target: override.to.map(name => index_of(design, name)),
  })
}

fn item_for(design: Design, situation: Situation, layout: Layout, control: Control) -> Item {
  claim result.name == control.name and result.group == control.group
  claim (result.state is :usable) == not is_withdrawn(situation, control)
  claim (result.state is :hidden) == is_listed(situation.hidden, control)
  claim result.rect
    == if layout is :left_to_right { control.rect } else { mirror.rect(design, control) }
  claim are_indexed(design, overrides_in(design, layout, control), result.overrides)
  claim are_indexed(design, own_overrides_in(situation, layout, control), result.own_overrides)

  Item {
    name: control.name,
    rect: if layout is :left_to_right { control.rect } else { mirror.rect(design, control) },
    group: control.group,
    state: state_of(situation, control),
    overrides: index_overrides(design, overrides_in(design, layout, control)),
    own_overrides: index_overrides(design, own_overrides_in(situation, layout, control)),
  }
}

fn scene_for(design: Design, situation: Situation, layout: Layout) -> Scene {
  Scene {
    items: design.controls.map(control => item_for(design, situation, layout, control)),
    layout,
    chosen_start: situation.start.map(name => index_of(design, name)),
  }
}

// Each control has the same index in the scene as in the design.
pub fn navigate(
  design: Design,
  situation: Situation,
  layout: Layout = :left_to_right,
) -> Navigation {
  claim result.scene.items.size == design.controls.size
  claim every index, control in design.controls {
    result.scene.items[index].name == control.name
      and result.scene.items[index].group == control.group
      and result.scene.is_usable(index) == not is_withdrawn(situation, control)
      and (result.scene.items[index].state is :hidden) == is_listed(situation.hidden, control)
  }

  claim result == Navigation(result.scene)
  claim result.scene.layout == layout
  claim every index, control in design.controls {
    result.scene.items[index].rect
      == if layout is :left_to_right { control.rect } else { mirror.rect(design, control) }
  }

  claim every index, control in design.controls {
    are_indexed(design, overrides_in(design, layout, control), result.scene.items[index].overrides)
  }

  claim every index, control in design.controls {
    are_indexed(
      design,
      own_overrides_in(situation, layout, control),
      result.scene.items[index].own_overrides,
    )
  }

  // The highlight starts where the designer chose, unless that control is out of use.
  claim result.scene.chosen_start == situation.start.map(name => index_of(design, name))
  claim if situation.start is some(name) and is_in_use(design, situation, name) {
    result.start is some(start) and design.controls[start].name == name
  }

  Navigation(scene_for(design, situation, layout))
}

// Returns how many tables overrule this one of a control's shared overrides.
pub fn count_overruling(design: Design, from: Size, override: Override) -> Int {
  var count = 0
  for layout in Layout.all {
    arrow = arrow_in(design, layout, design.controls[from], override) else continue
    count += design.situations.count(
      situation => overruled(design, situation, layout, from, arrow)
        == Override { ..override, arrow }
    )
  }

  count
}

// Returns the arrow that the override is for in this layout, if it counts there.
fn arrow_in(design: Design, layout: Layout, control: Control, override: Override) -> Arrow? {
  claim every arrow: Arrow {
    (result == arrow) == is_for_arrow(design, layout, control, override, arrow)
  }

  match layout {
    :left_to_right => if override.mirrored_only { none } else { override.arrow }
    :right_to_left => mirror.arrow(design, control, override)
  }
}

// Returns the shared override that the table overrules on this arrow, as `overrides_in` gives it.
fn overruled(
  design: Design,
  situation: Situation,
  layout: Layout,
  from: Size,
  arrow: Arrow,
) -> Override? {
  // An item lists its shared overrides in the order of `overrides_in`, so one index fits both
  // lists.
  claim if result is some(override) and scene_for(design, situation, layout) returns scene {
    moves.find_overruled(scene, from, arrow) is some(at)
      and are_indexed(design, [override], [scene.items[from].overrides[at]])
  }

  control = design.controls[from]

  // This only saves making a scene for every table.
  if own_overrides_in(situation, layout, control).is_empty() { return none }
  at = try moves.find_overruled(scene_for(design, situation, layout), from, arrow)
  overrides_in(design, layout, control)[at]
}
