// Proves what a change to the overrides of one table does to that table, and to the others.
part of staging

// Whether the situations are the same, apart from their own overrides for the other layout.
pub spec fn are_same_in(first: Situation, second: Situation, layout: Layout) -> Bool {
  first.start == second.start
    and first.hidden == second.hidden
    and first.disabled == second.disabled
    and first.own_overrides.filter(own => own.layout == layout)
      == second.own_overrides.filter(own => own.layout == layout)
}

pub spec fn keeps_other_layout(before: Situation, after: Situation, changed: Layout) -> Bool {
  every layout: Layout { layout == changed or are_same_in(before, after, layout) }
}

pub spec fn have_same_controls(first: Design, second: Design) -> Bool {
  first.screen == second.screen
    and first.controls == second.controls
    and first.unmirrored_groups == second.unmirrored_groups
}

// Whether an edit has left alone all that this table is made from.
pub spec fn keeps_table(before: Design, after: Design, at: Int, layout: Layout) -> Bool {
  have_same_controls(before, after)
    and after.situations.size == before.situations.size
    and 0 <= at < before.situations.size
    and are_same_in(before.situations[at], after.situations[at], layout)
}

pub spec fn changes_only(
  before: Design,
  after: Design,
  changed: Int,
  changed_layout: Layout,
) -> Bool {
  after.situations.size == before.situations.size and every at in 0..before.situations.size {
    every layout: Layout {
      (at == changed and layout == changed_layout) or keeps_table(before, after, at, layout)
    }
  }
}

// **Other tables.** An edit that `keeps_table` leaves it exactly as it was.
pub proof fn table_is_unchanged(
  first: Design,
  one: Situation,
  second: Design,
  other: Situation,
  layout: Layout,
) {
  require have_same_controls(first, second) and are_same_in(one, other, layout)

  claim if navigate(first, one, layout) returns before
      and navigate(second, other, layout) returns after {
    after == before
  } by {
    spec before_items = navigate(first, one, layout).scene.items
    spec after_items = navigate(second, other, layout).scene.items
    prove every index, control in first.controls { after_items[index] == before_items[index] } by {
      prove overrides_in(first, layout, control) == overrides_in(second, layout, control)
      prove own_overrides_in(one, layout, control) == own_overrides_in(other, layout, control)
      prove after_items[index].overrides == before_items[index].overrides
      prove after_items[index].own_overrides == before_items[index].own_overrides
    }
  }
}

// `Design.check` sees to this.
pub spec fn has_distinct_names(design: Design) -> Bool {
  every index, control in design.controls { design.find(control.name) == index }
}

// Adding an override to a situation adds just that one to its scene.
pub proof fn own_override_is_added(
  design: Design,
  before: Situation,
  after: Situation,
  own: OwnOverride,
  from: Size,
  to: Size,
) {
  require has_distinct_names(design) and from < design.controls.size and to < design.controls.size
  require own.control == design.controls[from].name and own.to == design.controls[to].name
  require after.start == before.start
    and after.hidden == before.hidden
    and after.disabled == before.disabled
  require after.own_overrides == before.own_overrides + [own]

  claim if navigate(design, before, own.layout) returns one
      and navigate(design, after, own.layout) returns other {
    gains_own_override(one.scene, other.scene, from, IndexedOverride {
      arrow: own.arrow,
      target: to,
    })
  } by {
    spec was = navigate(design, before, own.layout).scene.items
    spec now = navigate(design, after, own.layout).scene.items
    prove every index, control in design.controls { now[index].overrides == was[index].overrides }
    prove every index, control in design.controls {
      now[index].own_overrides
        == if index == from {
          was[index].own_overrides + [IndexedOverride { arrow: own.arrow, target: to }]
        } else {
          was[index].own_overrides
        }
    } by {
      prove own_overrides_in(after, own.layout, control)
        == if index == from {
          own_overrides_in(before, own.layout, control)
            + [Override { arrow: own.arrow, to: own.to }]
        } else {
          own_overrides_in(before, own.layout, control)
        }
    }
  }
}

// An arrow with no own override in the table has none in the situation.
pub proof fn own_overrides_are_indexed(
  design: Design,
  situation: Situation,
  layout: Layout,
  from: Size,
) {
  require from < design.controls.size

  claim if navigate(design, situation, layout) returns table {
    every own in situation.own_overrides {
      if own.layout == layout and own.control == design.controls[from].name {
        any override in table.scene.items[from].own_overrides { override.arrow == own.arrow }
      }
    }
  }
}
