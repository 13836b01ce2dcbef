// Proves what taking off one of a table's own overrides does to that table, and to its other
// layout.
part of staging

// Whether `after` is `before`, with no override of its own for that arrow of that control.
pub spec fn drops_own_override(
  before: Situation,
  after: Situation,
  layout: Layout,
  control: Name,
  arrow: Arrow,
) -> Bool {
  after.start == before.start
    and after.hidden == before.hidden
    and after.disabled == before.disabled
    and after.own_overrides
      == before.own_overrides.filter(own => not own.is_for(layout, control, arrow))
}

// Taking an override off a situation drops just that one from its scene.
pub proof fn own_override_is_dropped(
  design: Design,
  before: Situation,
  after: Situation,
  layout: Layout,
  from: Size,
  arrow: Arrow,
) {
  require has_distinct_names(design) and from < design.controls.size
  require drops_own_override(before, after, layout, design.controls[from].name, arrow)

  claim if navigate(design, before, layout) returns one
      and navigate(design, after, layout) returns other {
    loses_own_override(one.scene, other.scene, from, arrow)
  } by {
    spec was = navigate(design, before, layout).scene.items
    spec now = navigate(design, after, layout).scene.items
    prove every index, control in design.controls { now[index].overrides == was[index].overrides }
    prove every index, control in design.controls {
      if index != from { now[index].own_overrides == was[index].own_overrides }
    } by {
      drop_changes_one_control(before, after, layout, design.controls[from], arrow, control)
    }

    spec owner = design.controls[from]
    drop_changes_one_control(before, after, layout, owner, arrow, owner)
    indexing_keeps_filter(
      design,
      own_overrides_in(before, layout, owner),
      was[from].own_overrides,
      now[from].own_overrides,
      arrow,
    )
  }
}

proof fn drop_changes_one_control(
  before: Situation,
  after: Situation,
  layout: Layout,
  owner: Control,
  arrow: Arrow,
  control: Control,
) {
  require drops_own_override(before, after, layout, owner.name, arrow)

  claim if control.name != owner.name {
    own_overrides_in(after, layout, control) == own_overrides_in(before, layout, control)
  } by {
    others_keep_overrides(before.own_overrides, layout, owner.name, arrow, control)
  }

  claim own_overrides_in(after, layout, owner)
      == own_overrides_in(before, layout, owner).filter(override => override.arrow != arrow) by {
    owner_loses_override(before.own_overrides, layout, owner, arrow)
    map_keeps_arrows(
      before.own_overrides
        .filter(own => own.layout == layout)
        .filter(own => own.control == owner.name),
      arrow,
    )
  }
}

proof fn map_keeps_arrows(owns: [OwnOverride], arrow: Arrow) {
  claim owns.filter(own => own.arrow != arrow).map(own => Override { arrow: own.arrow, to: own.to })
    == owns
      .map(own => Override { arrow: own.arrow, to: own.to })
      .filter(override => override.arrow != arrow)

  if owns.size > 0 { map_keeps_arrows(owns[..owns.size - 1], arrow) }
}

proof fn others_keep_overrides(
  owns: [OwnOverride],
  layout: Layout,
  owner: Name,
  arrow: Arrow,
  control: Control,
) {
  require control.name != owner

  claim owns
      .filter(own => not own.is_for(layout, owner, arrow))
      .filter(own => own.layout == layout)
      .filter(own => own.control == control.name)
    == owns.filter(own => own.layout == layout).filter(own => own.control == control.name)

  if owns.size > 0 {
    others_keep_overrides(owns[..owns.size - 1], layout, owner, arrow, control)
  }
}

proof fn owner_loses_override(owns: [OwnOverride], layout: Layout, control: Control, arrow: Arrow) {
  claim owns
      .filter(own => not own.is_for(layout, control.name, arrow))
      .filter(own => own.layout == layout)
      .filter(own => own.control == control.name)
    == owns
      .filter(own => own.layout == layout)
      .filter(own => own.control == control.name)
      .filter(own => own.arrow != arrow)

  if owns.size > 0 {
    owner_loses_override(owns[..owns.size - 1], layout, control, arrow)
  }
}

proof fn indexing_keeps_filter(
  design: Design,
  overrides: [Override],
  all: [IndexedOverride],
  kept: [IndexedOverride],
  arrow: Arrow,
) {
  require are_indexed(design, overrides, all)
  require are_indexed(design, overrides.filter(override => override.arrow != arrow), kept)

  claim kept == all.filter(override => override.arrow != arrow)

  if all.last() is some(last) {
    spec rest = if last.arrow == arrow { kept } else { kept[..kept.size - 1] }
    indexing_keeps_filter(design, overrides[..all.size - 1], all[..all.size - 1], rest, arrow)
  }
}

pub proof fn drop_keeps_other_layout(
  before: Situation,
  after: Situation,
  layout: Layout,
  control: Name,
  arrow: Arrow,
) {
  require drops_own_override(before, after, layout, control, arrow)

  claim keeps_other_layout(before, after, layout)

  spec other: Layout = if layout is :left_to_right { :right_to_left } else { :left_to_right }
  layout_keeps_overrides(before.own_overrides, layout, control, arrow, other)
}

proof fn layout_keeps_overrides(
  owns: [OwnOverride],
  layout: Layout,
  control: Name,
  arrow: Arrow,
  other: Layout,
) {
  require other != layout

  claim owns
      .filter(own => not own.is_for(layout, control, arrow))
      .filter(own => own.layout == other)
    == owns.filter(own => own.layout == other)

  if owns.size > 0 {
    layout_keeps_overrides(owns[..owns.size - 1], layout, control, arrow, other)
  }
}
