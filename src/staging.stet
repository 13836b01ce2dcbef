// Works out what a customer is shown in one of a design's situations.
import ./design { Control, Design, Name, Situation }
import ./mirror
import ./navigation { Navigation }
import ./scene { Item, Jump, Layout, Scene, State }

// Whether the situation takes the control out of use, by its own name or by its group's.
pub spec fn is_withdrawn(situation: Situation, control: Control) -> Bool {
  situation.hidden.controls.has(control.name)
    or situation.disabled.controls.has(control.name)
    or (control.group is some(group)
      and (situation.hidden.groups.has(group) or situation.disabled.groups.has(group)))
}

fn state_of(situation: Situation, control: Control) -> State {
  if situation.hidden.covers(control) { return :hidden }
  if situation.disabled.covers(control) { :disabled } else { :usable }
}

fn index_of(design: Design, name: Name) -> Size {
  design.find(name) else panic("a checked design has every control that it names")
}

fn item_for(design: Design, situation: Situation, layout: Layout, control: Control) -> Item {
  claim result.name == control.name
  claim (result.state is :usable) == not is_withdrawn(situation, control)

  (rect, overrides) = match layout {
    :left_to_right =>
      (control.rect, control.overrides.filter(override => not override.mirrored_only))
    :right_to_left => (mirror.rect(design, control), mirror.overrides(design, control))
  }

  Item {
    name: control.name,
    rect,
    group: control.group,
    state: state_of(situation, control),
    jumps: overrides.map(override => Jump {
      arrow: override.arrow,
      target: override.to.map(name => index_of(design, name)),
    }),
  }
}

// Each control has the same index in the scene as in the design.
pub fn navigate(
  design: Design,
  situation: Situation,
  layout: Layout = :left_to_right,
) -> Navigation {
  claim result.scene.items.size == design.controls.size
  claim every index, control in design.controls {
    result.scene.items[index].name == control.name
      and result.scene.is_usable(index) == not is_withdrawn(situation, control)
  }

  Navigation(Scene {
    items: design.controls.map(control => item_for(design, situation, layout, control)),
    layout,
    chosen_start: situation.start.map(name => index_of(design, name)),
  })
}
