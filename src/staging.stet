// Works out what a customer is shown in one of a design's situations.
import ./design { Control, Design, Name, Situation }
import ./navigation { Navigation }
import ./scene { Item, Jump, Scene, State }

// Whether the situation takes the control out of use, by its own name or by its group's.
pub spec fn is_withdrawn(situation: Situation, control: Control) -> Bool {
  situation.hidden.controls.has(control.name)
    or situation.disabled.controls.has(control.name)
    or (control.group is some(group)
      and (situation.hidden.groups.has(group) or situation.disabled.groups.has(group)))
}

fn state_of(situation: Situation, control: Control) -> State {
  if situation.hidden.covers(control) { return :hidden }
  if situation.disabled.covers(control) { :disabled } else { :usable }
}

fn index_of(design: Design, name: Name) -> Size {
  design.find(name) else panic("a checked design has every control that it names")
}

fn item_for(design: Design, situation: Situation, control: Control) -> Item {
  claim result.name == control.name
  claim (result.state is :usable) == not is_withdrawn(situation, control)

  Item {
    name: control.name,
    rect: control.rect,
    group: control.group,
    state: state_of(situation, control),
    jumps: control.overrides.map(override => Jump {
      arrow: override.arrow,
      target: override.to.map(name => index_of(design, name)),
    }),
  }
}

// Each control has the same index in the scene as in the design.
pub fn navigate(design: Design, situation: Situation) -> Navigation {
  claim result.scene.items.size == design.controls.size
  claim every index, control in design.controls {
    result.scene.items[index].name == control.name
      and result.scene.is_usable(index) == not is_withdrawn(situation, control)
  }

  Navigation(Scene {
    items: design.controls.map(control => item_for(design, situation, control)),
    chosen_start: situation.start.map(name => index_of(design, name)),
  })
}
