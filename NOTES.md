# Notes

## Rules that must always hold
1. The highlight never lands on a hidden or disabled control, even through an override.
2. Every control that can't be reached from the starting one is listed, and none that can.
3. Ties between equally good neighbors are always settled the same way.
4. A move is marked exactly when the opposite key doesn't undo it.
5. An exported table has the same moves as the screen shows.
6. My design is never lost or damaged without my being told.
7. An export never replaces anything but an empty file or an earlier export.
8. When a run in which I edited ends, my design is in its file, or else it's printed and I'm told why.
   The exception is a program that's still busy 5 s after a signal.
9. Another program's change to the design's file is overwritten only by `W`.
10. Every dead end is listed, and nothing else is listed as one.
11. A repair never cuts a control off, makes a new dead end, or changes a move that I overrode.
12. `O` and `f` change no table but the one that's shown.
13. A repaired table has no needless leftover.
14. `f` straight after `f` changes nothing, and nor does `F` straight after `F`.
15. A key that's pressed with Alt never closes what I'm in, or runs a command.
16. Every overruled override is listed as that, and nothing else is.
17. A table has a ✓ exactly when it has a usable control, and no unreachable control, dead end or
    overlap.

## Other rules
- Positions are in character cells. A control is at least 3 by 3, and the screen at most 500 by 500.
  A screen that doesn't fit in the terminal scrolls with the selection.
- The side panel gives the keys from the start in up to three rows, which is 56 keys at 80 columns.
  A longer path ends in `…`.
- A control's name is also its label, so no two controls share one. Case matters. A menu ignores
  case as it narrows, but a name that's typed exactly comes first.
- A control is in at most one group, and a group ends when its last member leaves.
- What `g` says is laid out for 80 by 24, on any terminal. The situations get eight rows, in the
  design's order, and one whose name doesn't fit is counted among the rest. The shown one is named too.
- An arrow stays in its group while any usable member lies that way. A situation can hide or disable
  a whole group, and a group such as a keypad can keep its order in the mirrored version.
- The highlight doesn't wrap around at an edge, unless an override says so.
- Controls may overlap, as alternatives for different situations. A situation that shows both lists
  the pair as overlapping, and position never links one to the other. A `!`, a `✗` or a `#` shows
  through the control on top, and they win in that order if several need one cell.
- A table with no usable control has a `-` in the summary, or a ✗ if its disabled controls overlap.
- Each situation has its own start. Overrides that are made by `o` are shared by all situations.
- If the starting control is hidden or disabled, the highlight starts on the first usable control in
  reading order.
- A control that's both hidden and disabled is hidden.
- A hidden or disabled control is listed as that, and not as one that can't be reached.
- A shared override whose target is hidden or disabled is set aside in that situation, and the neighbor
  is picked by position. But one that was made for the mirrored version gives way to that arrow's
  ordinary override first, and isn't then listed as set aside.
- Mirroring swaps a shared override's left and right, except on a control whose group keeps its order.
  There it keeps its arrow even if it leads out of the group, since swapping it would take away a move
  inside the group. It can be overridden in the mirrored version.
- An override that `o` makes in the mirrored version applies only there, and comes before a mirrored
  one.
- A table's own override is listed as set aside even where a shared one takes its place. A shared one
  isn't listed as set aside while the table's own decides that arrow.
- "Only in this table" gives each override as it was made, even if it's set aside or its control is
  hidden or disabled. "Overrides set aside" gives the move that takes its place.
- After `o` on an arrow that has one of the table's own overrides, the screen says that this still
  comes first, even if it's set aside for now. The shared override is changed all the same.
- Only the shared override that would decide an arrow can be overruled. So an ordinary one isn't, or
  counted by `o`, where one that was made for the mirrored version comes before it.
- A repair may use an arrow whose shared override is set aside in that table, since position decides it.
- A leftover is an override that a repair added. One that I made by `o` or `O` is never taken off,
  however needless. `O` on a leftover's arrow makes it mine, and is an edit even with the same target.
- An override from a file that was saved before repairs marked theirs is mine, and stays.
- `o` on a leftover's arrow doesn't make it mine. The leftover is needless if the table does as well
  by the shared override, which decides the move once the leftover has gone.
- A leftover that's taken off, and then added again by the same repair, is in both of the page's lists.
- A control that couldn't be reached, and would become a dead end, counts as a new dead end.
- A table that's too large to repair keeps its leftovers. It's only listed if it has a fault, with its
  faulty controls under "Not repaired".
- Placing or resizing switches back to left to right. Esc leaves undo and redo as they were.
- Removing a control removes the overrides that lead to it. Undo lasts until the program ends.
- An edit is saved before the next key is handled, or after 0.3 s. The steps of a placing wait for the
  0.3 s. A signal ends a program that's still busy after 5 s, without a last save.
- If another program has changed the design's file, saving stops and says so, until `W` overwrites it.
  Any change to its bytes counts, even one of spacing, and so does an empty file where there was none.
- The save that an export makes for a design with no file counts as a save when the run ends.
- After a save has failed or met such a change, the design counts as unsaved until one succeeds, even
  if the edit is undone.
- A file that isn't a valid design, or that has an unknown field, is refused and left alone.
- If the design has no file, an export saves it first, and isn't written if that fails. An export
  that's refused for what's in its way doesn't save it.
- `e` gives its warning even if the export is refused. A removed file gets a warning of its own, but a
  new design that has never had one doesn't. A file that has its old bytes back hasn't changed.
- If the design's name can't even be looked up, as in a folder that may no longer be entered, `e` warns
  and refuses. It can't then tell whether the export would replace the design's file.
- An export is written even if some controls can't be reached, or are dead ends. If the file already
  has the same bytes, it keeps its modification time.
- A folder, a pipe or a device such as /dev/null is neither an empty file nor an earlier export. Nor
  is a file of only spaces, or an object that has `tables` twice. A file of 1 GiB or more is too large
  to be read as JSON, so it's left alone too.
