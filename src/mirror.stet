// Turns a control of a checked design into its right-to-left version.
import ./design { Control, Design, Override }
import ./geometry { Arrow, Rect }

// Whether the two controls change sides together.
pub spec fn is_in_block(design: Design, control: Control, other: Control) -> Bool {
  control.group is some(group) and other.group == group and design.unmirrored_groups.has(group)
}

// Returns the left and right edges of what changes sides along with the control. That's all of a
// group that keeps its order, with its hidden members, so that the others don't shift from one
// situation to the next.
pub fn block(design: Design, control: Control) -> (Int, Int) {
  claim result.0 <= control.rect.column and control.rect.right() <= result.1
  claim every member in design.controls {
    if is_in_block(design, control, member) {
      result.0 <= member.rect.column and member.rect.right() <= result.1
    }
  }

  // It's no wider than it has to be.
  claim result.0 == control.rect.column or any member in design.controls {
    is_in_block(design, control, member) and result.0 == member.rect.column
  }

  claim result.1 == control.rect.right() or any member in design.controls {
    is_in_block(design, control, member) and result.1 == member.rect.right()
  }

  var left = control.rect.column, right = control.rect.right()
  if design.keeps_order(control) {
    for member in design.controls {
      if member.group != control.group { continue }
      left = min(left, member.rect.column)
      right = max(right, member.rect.right())
    }
  }

  (left, right)
}

pub fn rect(design: Design, control: Control) -> Rect {
  claim result.row == control.rect.row
    and result.width == control.rect.width
    and result.height == control.rect.height

  // The block ends up as far from the left edge as it was from the right, and is unchanged inside.
  claim result.column - (control.rect.column - block(design, control).0)
    == design.screen.width - block(design, control).1

  // Mirroring never pushes a control off the screen.
  claim if design.screen.holds(control.rect)
      and design.controls.all(other => design.screen.holds(other.rect)) {
    design.screen.holds(result)
  }

  (left, right) = block(design, control)
  Rect { ..control.rect, column: design.screen.width - right + (control.rect.column - left) }
}

// A keypad's keys stay as far apart as they were, and in the same order.
pub proof fn block_keeps_order(design: Design, first: Control, second: Control) {
  require design.controls.has(first) and design.controls.has(second)
  require is_in_block(design, first, second)

  claim if rect(design, first) returns one and rect(design, second) returns other {
    other.column - one.column == second.rect.column - first.rect.column
  }
}

// Returns the arrow that one of the control's overrides is for in the mirrored version.
pub fn arrow(design: Design, control: Control, override: Override) -> Arrow {
  is_swapped = not override.mirrored_only and not design.keeps_order(control)
  if is_swapped { override.arrow.mirrored() } else { override.arrow }
}

// Those that were made for the mirrored version come first, so they win.
pub fn overrides(design: Design, control: Control) -> List<Override> {
  inherited = control.overrides
    .filter(override => not override.mirrored_only)
    .map(override => Override { ..override, arrow: arrow(design, control, override) })
  control.overrides.filter(override => override.mirrored_only) + inherited
}
