# Notes

## Rules that must always hold
1. The highlight never lands on a hidden or disabled control, even through an override.
2. Every control that can't be reached from the starting one is listed as that, and every dead end as
   one. Nothing else is in those lists.
3. Ties between equally good neighbors are always settled the same way.
4. A move is marked exactly when the opposite key doesn't undo it.
5. Every overruled override is listed as that, and nothing else is.
6. A table has a ✓ exactly when it has a usable control, and no unreachable control, dead end or
   overlap.
7. An exported table has the same moves as the screen shows.
8. An export never replaces anything but an empty file or an earlier export.
9. Another program's change to the design's file is overwritten only by `W`.
10. My design is never lost or damaged without my being told. When a run in which I edited ends, it's
    in its file, or else it's printed and I'm told why. The exception is a program that's still busy
    5 s after a signal, which ends without a last save.
11. A repair never cuts a control off, makes a new dead end, or changes a move that I overrode.
12. `O` and `f` change no table but the one that's shown.
13. A repaired table has no needless leftover.
14. `f` straight after `f` changes nothing, and nor does `F` straight after `F`.
15. A key that's pressed with Alt never closes what I'm in, or runs a command.

## Other rules

### Controls and the screen
- Positions are in character cells. A control is at least 3 by 3, and the screen at most 500 by 500.
  A screen that doesn't fit in the terminal scrolls with the selection.
- A control's name is also its label, so no two controls share one. Case matters. A menu ignores
  case as it narrows, but a name that's typed exactly comes first.
- A control is in at most one group, and a group ends when its last member leaves.
- A hidden or disabled control is listed as that, and not as one that can't be reached. One that's
  both is hidden.
- Controls may overlap, as alternatives for different situations, and position never links one of such
  a pair to the other. A `!`, a `✗` or a `#` shows through the control on top, and they win in that
  order if several need one cell.
- A table with no usable control has a `-` in the check, unless it has an overlap.
- The side panel gives the keys from the start in up to three rows, which is 56 keys at 80 columns.
  A longer path ends in `…`.
- What `g` says is laid out for 80 by 24, on any terminal. The situations get eight rows, in the
  design's order, and one whose name doesn't fit is counted among the rest. The shown one is named too.
- Placing or resizing switches back to left to right.
- Removing a control removes the overrides that lead to it.
- Undo lasts until the program ends.

### Overrides
- Mirroring swaps a shared override's left and right, except on a control whose group keeps its order.
  There it keeps its arrow even if it leads out of the group, since swapping it would take away a move
  inside the group.
- An override that `o` makes in the mirrored version applies only there. While it comes before the
  arrow's ordinary one, that one isn't overruled there, or counted by `o`.
- An override whose target is hidden or disabled gives way to the arrow's next, and at last to
  position. A table's own is then always listed as set aside, but a shared one only if position decides.
- "Only in this table" gives each override as it was made, even if it's set aside or its control is
  hidden or disabled. "Overrides set aside" gives the move that takes its place.
- After `o` on an arrow that has one of the table's own overrides, the screen says that this still
  comes first, even if it's set aside for now. The shared override is changed all the same.

### Repair
- `O` on a leftover's arrow is an edit even with the same target. `o` there doesn't make the leftover
  mine, and it's needless if the table does as well by the shared override.
- A leftover that's taken off, and then added again by the same repair, is in both of the page's lists.
- A control that couldn't be reached, and would become a dead end, counts as a new dead end.
- A table that's too large to repair is only listed if it has a fault, with its faulty controls under
  "Not repaired".

### Files
- A file that isn't a valid design, or that has an unknown field, is refused and left alone.
- An edit is saved before the next key is handled, or after 0.3 s. The steps of a placing wait for the
  0.3 s.
- Any change that another program makes to the bytes of the design's file stops saving, even one of
  spacing, and so does an empty file where there was none.
- After a save has failed or met such a change, the design counts as unsaved until one succeeds, even
  if the edit is undone.
- If the design has no file, an export saves it first, and isn't written if that fails. That counts as
  a save when the run ends. An export that's refused for what's in its way doesn't save it.
- `e` gives its warning even if the export is refused. A removed file gets a warning of its own, but a
  new design that has never had one doesn't. A file that has its old bytes back hasn't changed.
- If the design's name can't even be looked up, as in a folder that may no longer be entered, `e` warns
  and refuses. It can't then tell whether the export would replace the design's file.
- An export is written even if its tables have faults. If the file already has the same bytes, it keeps
  its modification time.
- A folder, a pipe or a device such as /dev/null is neither an empty file nor an earlier export. Nor
  is a file of only spaces, or an object that has `tables` twice. A file of 1 GiB or more is too large
  to be read as JSON, so it's left alone too.
