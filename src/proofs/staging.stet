// Proves that a table follows the design's overrides, and ignores the order of its controls.
part of staging

// An override is set aside while its target is out of use.
pub spec fn is_in_force(
  design: Design,
  situation: Situation,
  layout: Layout,
  control: Control,
  override: Override,
  arrow: Arrow,
) -> Bool {
  is_for_arrow(design, layout, control, override, arrow)
    and (if override.to is some(name) { is_in_use(design, situation, name) } else { true })
}

pub spec fn is_own_in_force(
  design: Design,
  situation: Situation,
  layout: Layout,
  control: Control,
  own: OwnOverride,
  arrow: Arrow,
) -> Bool {
  own.layout == layout
    and own.control == control.name
    and own.arrow == arrow
    and (if own.to is some(name) { is_in_use(design, situation, name) } else { true })
}

// One of the table's own overrides comes first, if it's in force. Otherwise it has no say.
pub spec fn obeys_overrides(
  design: Design,
  situation: Situation,
  layout: Layout,
  control: Control,
  arrow: Arrow,
  move: Move,
) -> Bool {
  if every own in situation.own_overrides {
    not is_own_in_force(design, situation, layout, control, own, arrow)
  } {
    return obeys_shared_overrides(design, situation, layout, control, arrow, move)
  }

  move.reason is :override and any own in situation.own_overrides {
    is_own_in_force(design, situation, layout, control, own, arrow)
      and (if own.to is some(name) {
        move.target == design.find(name)
      } else {
        move.target is none
      })
  }
}

// A move follows an override exactly when one is in force, and one that was made for the mirrored
// version comes first.
pub spec fn obeys_shared_overrides(
  design: Design,
  situation: Situation,
  layout: Layout,
  control: Control,
  arrow: Arrow,
  move: Move,
) -> Bool {
  if move.reason is not :override {
    return every override in control.overrides {
      not is_in_force(design, situation, layout, control, override, arrow)
    }
  }

  any followed in control.overrides {
    is_in_force(design, situation, layout, control, followed, arrow)
      and (if followed.to is some(name) {
        move.target == design.find(name)
      } else {
        move.target is none
      })
      and (followed.mirrored_only or every other in control.overrides {
        not (other.mirrored_only and is_in_force(design, situation, layout, control, other, arrow))
      })
  }
}

// **Overrides.** Every move in a table obeys the design's overrides.
pub proof fn overrides_are_followed(
  design: Design,
  situation: Situation,
  layout: Layout,
  from: Size,
  arrow: Arrow,
) {
  require from < design.controls.size

  spec control = design.controls[from]
  claim if navigate(design, situation, layout) returns table {
    obeys_overrides(design, situation, layout, control, arrow, table.move(from, arrow))
  } by {
    choice_obeys(design, situation, navigate(design, situation, layout).scene, from, arrow)
  }
}

proof fn choice_obeys(
  design: Design,
  situation: Situation,
  scene: Scene,
  from: Size,
  arrow: Arrow,
) {
  require from < design.controls.size and scene.items.size == design.controls.size
  require every index, control in design.controls {
    scene.is_usable(index) == not is_withdrawn(situation, control)
  }

  require are_indexed(
    design,
    overrides_in(design, scene.layout, design.controls[from]),
    scene.items[from].overrides,
  )

  require are_indexed(
    design,
    own_overrides_in(situation, scene.layout, design.controls[from]),
    scene.items[from].own_overrides,
  )

  claim obeys_overrides(
    design,
    situation,
    scene.layout,
    design.controls[from],
    arrow,
    moves.choose(scene, from, arrow),
  )

  // Each of the item's own overrides stands for one of the situation's, and is in force with it.
  spec control = design.controls[from]
  prove every override in scene.items[from].own_overrides {
    if moves.can_follow(scene, override, arrow) {
      any own in situation.own_overrides {
        is_own_in_force(design, situation, scene.layout, control, own, arrow)
          and (if own.to is some(name) {
            override.target == design.find(name)
          } else {
            override.target is none
          })
      }
    }
  }

  // If one is in force, then one of the item's is followed.
  prove every own in situation.own_overrides {
    if is_own_in_force(design, situation, scene.layout, control, own, arrow) {
      scene.items[from].own_overrides.has(IndexedOverride {
        arrow,
        target: moves.choose(scene, from, arrow).target,
      })
    }
  }
}

pub spec fn is_reordering(first: Design, second: Design) -> Bool {
  first.screen == second.screen
    and first.unmirrored_groups == second.unmirrored_groups
    and (every control in first.controls { second.controls.has(control) })
    and (every control in second.controls { first.controls.has(control) })
}

// **Ties.** Listing a design's controls in another order gives a scene with the same controls,
// mirrored or not. So `neighbors.order_is_ignored` and `scene.start_ignores_order` apply to
// designs.
pub proof fn reordering_changes_nothing(
  first: Design,
  second: Design,
  situation: Situation,
  layout: Layout,
) {
  require is_reordering(first, second)

  claim if navigate(first, situation, layout) returns one
      and navigate(second, situation, layout) returns other {
    are_alike(one.scene, other.scene)
  } by {
    spec one_scene = navigate(first, situation, layout).scene
    spec other_scene = navigate(second, situation, layout).scene

    // Each control of the first design is in the second's scene.
    prove every index in 0..first.controls.size {
      has_alike(other_scene.items, one_scene.items[index])
    } by {
      // Its counterpart is the same control, at another index.
      has_counterpart(first, second, situation, layout, index)
    }

    // The same holds the other way around.
    prove every index in 0..second.controls.size {
      has_alike(one_scene.items, other_scene.items[index])
    } by {
      has_counterpart(second, first, situation, layout, index)
    }
  }
}

proof fn has_counterpart(
  first: Design,
  second: Design,
  situation: Situation,
  layout: Layout,
  index: Int,
) {
  require is_reordering(first, second) and 0 <= index < first.controls.size

  claim if navigate(first, situation, layout) returns one
      and navigate(second, situation, layout) returns other {
    has_alike(other.scene.items, one.scene.items[index])
  }

  spec control = first.controls[index]
  spec at = second.controls.find(control) else 0
  prove second.controls[at] == control
  prove mirror.block(first, control) == mirror.block(second, control)
}
