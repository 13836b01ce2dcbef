// Turns a control of a checked design into its right-to-left version.
import ./design { Control, Design, Override }
import ./geometry { Rect }

// A group that keeps its order changes sides as one block. The block includes hidden members, so
// that the others don't shift from one situation to the next.
pub fn rect(design: Design, control: Control) -> Rect {
  var left = control.rect.column, right = control.rect.right()
  if design.keeps_order(control) {
    for member in design.controls {
      if member.group != control.group { continue }
      left = min(left, member.rect.column)
      right = max(right, member.rect.right())
    }
  }

  Rect { ..control.rect, column: design.screen.width - right + (control.rect.column - left) }
}

// Those that were made for the mirrored version come first, so they win.
pub fn overrides(design: Design, control: Control) -> List<Override> {
  var inherited = control.overrides.filter(override => not override.mirrored_only)
  if not design.keeps_order(control) {
    for edit override in inherited { override.arrow = override.arrow.mirrored() }
  }

  control.overrides.filter(override => override.mirrored_only) + inherited
}
