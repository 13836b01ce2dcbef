// Proves that neither kind of step in a repair does any harm, and what a finished repair leaves.
part of repair

proof fn taking_off_does_no_harm(design: Design, was: Situation, now: Situation, own: OwnOverride) {
  require was.own_overrides.has(own)
  require staging.drops_own_override(was, now, own.layout, own.control, own.arrow)

  claim if staging.has_distinct_names(design)
      and staging.navigate(design, was, own.layout) returns before
      and staging.navigate(design, now, own.layout) returns after
      and is_needless_leftover(design, before, own) {
    does_no_harm(was, before, now, after)
  } by {
    spec before_table = staging.navigate(design, was, own.layout)
    spec after_table = staging.navigate(design, now, own.layout)
    spec owner = design.find(own.control) else 0
    staging.own_override_is_dropped(design, was, now, own.layout, owner, own.arrow)
    repair_choices.one_drop_is_enough(before_table, after_table, owner, own.arrow)
    dropping_keeps_designers(was, before_table, now, after_table, own, owner)
  }
}

proof fn dropping_keeps_designers(
  was: Situation,
  before: Navigation,
  now: Situation,
  after: Navigation,
  own: OwnOverride,
  owner: Size,
) {
  require was.own_overrides.has(own) and own.by_repair and own.layout == before.scene.layout
  require staging.drops_own_override(was, now, own.layout, own.control, own.arrow)
  require owner < before.scene.items.size and before.scene.items[owner].name == own.control
  require loses_own_override(before.scene, after.scene, owner, own.arrow)

  claim every from in 0..before.scene.items.size {
    every arrow: Arrow {
      if is_designers(was, before, from, arrow) {
        is_designers(now, after, from, arrow)
          and after.move(from, arrow) == before.move(from, arrow)
      }
    }
  } by {
    moves.others_outlast_drop(before.scene, after.scene, owner, own.arrow, from, arrow)
  }
}

proof fn adding_does_no_harm(
  design: Design,
  was: Situation,
  now: Situation,
  own: OwnOverride,
  addition: Addition,
) {
  require addition.from < design.controls.size and addition.to < design.controls.size
  require own.control == design.controls[addition.from].name
    and own.to == design.controls[addition.to].name
    and own.arrow == addition.arrow
  require now.start == was.start and now.hidden == was.hidden and now.disabled == was.disabled
  require now.own_overrides == was.own_overrides + [own]

  claim if staging.has_distinct_names(design)
      and staging.navigate(design, was, own.layout) returns before
      and staging.navigate(design, now, own.layout) returns after
      and repair_choices.is_safe(before, addition) {
    does_no_harm(was, before, now, after)
  } by {
    spec before_table = staging.navigate(design, was, own.layout)
    spec after_table = staging.navigate(design, now, own.layout)
    staging.own_override_is_added(design, was, now, own, addition.from, addition.to)
    adding_keeps_designers(was, before_table, now, after_table, own, addition)
  }
}

proof fn adding_keeps_designers(
  was: Situation,
  before: Navigation,
  now: Situation,
  after: Navigation,
  own: OwnOverride,
  addition: Addition,
) {
  require now.own_overrides == was.own_overrides + [own] and own.arrow == addition.arrow
  require repair_choices.is_allowed(before, addition)
  require gains_own_override(before.scene, after.scene, addition.from, addition.override())
  require every index, item in before.scene.items {
    item.name != own.control or index == addition.from
  }

  claim every from in 0..before.scene.items.size {
    every arrow: Arrow {
      if is_designers(was, before, from, arrow) {
        is_designers(now, after, from, arrow) and repair_choices.is_overridden(before, from, arrow)
      }
    }
  }
}

proof fn adding_keeps_one_per_arrow(
  design: Design,
  was: Situation,
  now: Situation,
  own: OwnOverride,
  addition: Addition,
) {
  require addition.from < design.controls.size
  require own.control == design.controls[addition.from].name and own.arrow == addition.arrow
  require now.own_overrides == was.own_overrides + [own]
  require staging.navigate(design, was, own.layout) returns _
  require repair_choices.is_allowed(staging.navigate(design, was, own.layout), addition)

  claim if has_one_per_arrow(was) { has_one_per_arrow(now) }

  staging.own_overrides_are_indexed(design, was, own.layout, addition.from)
}

proof fn stays_finished(
  former: Design,
  situation: Situation,
  design: Design,
  at: Size,
  layout: Layout,
) {
  require staging.have_same_controls(former, design)
  require at < design.situations.size and design.situations[at] == situation
  require staging.navigate(former, situation, layout) returns _
  require is_finished(former, situation, staging.navigate(former, situation, layout))

  claim is_repaired(design, at, layout)

  prove every later: Design {
    if staging.keeps_table(design, later, at, layout)
        and staging.navigate(later, later.situations[at], layout) returns table {
      is_finished(later, later.situations[at], table)
    }
  } by {
    staging.table_is_unchanged(former, situation, later, later.situations[at], layout)
    prove every own in later.situations[at].own_overrides {
      own.layout != layout
        or situation.own_overrides.filter(other => other.layout == layout).has(own)
    } by {
      filter_is(later.situations[at].own_overrides, other => other.layout == layout)
    }
  }
}

// **Leftovers.** Without any one of a repaired table's leftovers, it would have a new fault.
pub proof fn leftovers_are_needed(design: Design, at: Size, own: OwnOverride, lesser: Situation) {
  require staging.has_distinct_names(design) and design.find(own.control) is not none
  require at < design.situations.size and is_repaired(design, at, own.layout)
  require design.situations[at].own_overrides.has(own) and own.by_repair
  require staging.drops_own_override(
    design.situations[at],
    lesser,
    own.layout,
    own.control,
    own.arrow,
  )

  claim if staging.navigate(design, design.situations[at], own.layout) returns table
      and staging.navigate(design, lesser, own.layout) returns without {
    table.scene.usable().size > 100 or not repair_choices.has_no_new_fault(table, without)
  } by {
    spec from = design.find(own.control) else 0
    prove staging.keeps_table(design, design, at, own.layout)
    staging.own_override_is_dropped(
      design,
      design.situations[at],
      lesser,
      own.layout,
      from,
      own.arrow,
    )
  }
}
