// Works out what a customer is shown in one of a design's situations.
import ./design { Control, Design, Name, Selection, Situation }
import ./mirror
import ./navigation { Navigation }
import ./scene { Item, Jump, Layout, Scene, State }

// Whether the selection has the control, by its own name or by its group's.
pub spec fn is_listed(selection: Selection, control: Control) -> Bool {
  selection.controls.has(control.name)
    or (control.group is some(group) and selection.groups.has(group))
}

// Whether the situation takes the control out of use.
pub spec fn is_withdrawn(situation: Situation, control: Control) -> Bool {
  is_listed(situation.hidden, control) or is_listed(situation.disabled, control)
}

pub spec fn is_in_use(design: Design, situation: Situation, name: Name) -> Bool {
  design.controls.first_where(control => control.name == name) is some(control)
    and not is_withdrawn(situation, control)
}

fn state_of(situation: Situation, control: Control) -> State {
  if situation.hidden.covers(control) { return :hidden }
  if situation.disabled.covers(control) { :disabled } else { :usable }
}

fn index_of(design: Design, name: Name) -> Size {
  claim result < design.controls.size and design.controls[result].name == name

  design.find(name) else panic("a checked design has every control that it names")
}

fn item_for(design: Design, situation: Situation, layout: Layout, control: Control) -> Item {
  claim result.name == control.name and result.group == control.group
  claim (result.state is :usable) == not is_withdrawn(situation, control)
  claim (result.state is :hidden) == is_listed(situation.hidden, control)
  claim result.rect
    == if layout is :left_to_right { control.rect } else { mirror.rect(design, control) }

  (rect, overrides) = match layout {
    :left_to_right =>
      (control.rect, control.overrides.filter(override => not override.mirrored_only))
    :right_to_left => (mirror.rect(design, control), mirror.overrides(design, control))
  }

  Item {
    name: control.name,
    rect,
    group: control.group,
    state: state_of(situation, control),
    jumps: overrides.map(override => Jump {
      arrow: override.arrow,
      target: override.to.map(name => index_of(design, name)),
    }),
  }
}

// Each control has the same index in the scene as in the design.
pub fn navigate(
  design: Design,
  situation: Situation,
  layout: Layout = :left_to_right,
) -> Navigation {
  claim result.scene.items.size == design.controls.size
  claim every index, control in design.controls {
    result.scene.items[index].name == control.name
      and result.scene.items[index].group == control.group
      and result.scene.is_usable(index) == not is_withdrawn(situation, control)
      and (result.scene.items[index].state is :hidden) == is_listed(situation.hidden, control)
  }

  claim result.scene.layout == layout
  claim every index, control in design.controls {
    result.scene.items[index].rect
      == if layout is :left_to_right { control.rect } else { mirror.rect(design, control) }
  }

  // The highlight starts where the designer chose, unless that control is out of use.
  claim result.scene.chosen_start == situation.start.map(name => index_of(design, name))
  claim if situation.start is some(name) and is_in_use(design, situation, name) {
    result.start is some(start) and design.controls[start].name == name
  }

  Navigation(Scene {
    items: design.controls.map(control => item_for(design, situation, layout, control)),
    layout,
    chosen_start: situation.start.map(name => index_of(design, name)),
  })
}
