# Notes

## Open questions about the spec
- **What does a group do?** The spec only says that controls are grouped. Here an arrow stays in its
  group while any usable member lies that way, a situation can hide or disable a whole group, and a
  group such as a keypad can keep its order in the mirrored version.
- **What happens to an override whose target is hidden or disabled?** Here it's set aside in that
  situation, and the neighbor is picked by position.
- **What if the starting control is hidden or disabled?** Here the highlight starts on the first
  usable control in reading order.
- **Is a hidden or disabled control "a control that cannot be reached"?** Here it's listed as hidden
  or disabled, so that the list of unreachable controls holds only faults.

## Rules that must always hold
1. The highlight never lands on a hidden or disabled control, even through an override.
2. Every control that can't be reached from the starting one is listed, and none that can.
3. Ties between equally good neighbors are always settled the same way.
4. A move is marked exactly when the opposite key doesn't undo it.
5. An exported table has the same moves as the screen shows.
6. My design is never lost or damaged without my being told.
