// Proves that an addition is safe if trying it shows no new fault, and that one trial shows whether
// an override is needed.
part of repair_choices

proof fn overridden_moves_are_kept(before: Navigation, after: Navigation, addition: Addition) {
  require is_allowed(before, addition)
    and gains_own_override(before.scene, after.scene, addition.from, addition.override())

  claim every from in 0..before.scene.items.size {
    every arrow: Arrow {
      if is_overridden(before, from, arrow) {
        is_overridden(after, from, arrow) and after.move(from, arrow) == before.move(from, arrow)
      }
    }
  } by {
    moves.others_are_kept(
      before.scene,
      after.scene,
      addition.from,
      addition.override(),
      from,
      arrow,
    )
  }
}

proof fn one_trial_is_enough(before: Navigation, tried: Navigation, addition: Addition) {
  require is_allowed(before, addition) and has_no_new_fault(before, tried)
  require gains_own_override(before.scene, tried.scene, addition.from, addition.override())

  claim is_safe(before, addition)

  prove every after: Navigation {
    if gains_own_override(before.scene, after.scene, addition.from, addition.override()) {
      has_no_new_fault(before, after) and keeps_overridden_moves(before, after)
    }
  } by {
    faults_follow_scene(tried, after)
    overridden_moves_are_kept(before, after, addition)
  }
}

pub proof fn one_drop_is_enough(before: Navigation, tried: Navigation, from: Size, arrow: Arrow) {
  require loses_own_override(before.scene, tried.scene, from, arrow)

  claim is_needed(before, from, arrow) == not has_no_new_fault(before, tried)

  prove every after: Navigation {
    if loses_own_override(before.scene, after.scene, from, arrow) {
      has_no_new_fault(before, after) == has_no_new_fault(before, tried)
    }
  } by {
    faults_follow_scene(tried, after)
  }
}
