# Kiosk Arrow Key Paths

This program is for designing the screen of a kiosk that customers work with four arrow keys. You place
the buttons, which it calls *controls*, and it shows where each arrow will move the highlight and which
controls nobody can reach. It does that for each *situation*, such as being out of paper, in which some
controls are hidden or disabled, and for the mirrored, right-to-left layout too. One situation in one
layout is a *table*. When the tables are right, you export them for the kiosk's own software.

## From a design to its export

The example is a fuel station whose customers can't reach Receipt. Build the program, and open a copy
of the example in a terminal of at least 80 by 24 cells:

    stet build
    cp examples/fuel-station.json tmp/station.json
    tmp/main tmp/station.json --tables tmp/tables.json

This is the middle of what you'll see:

```
· ┌───┴────┐             ┌──┴──────┐    ┌─────┴───┐  ·
· │ Diesel ├◄───────────►┤  Card   ├◄──►┤  Cash   │  ·
· a───┬────┘             c────┬────┘    c────┬────┘  · Can't be reached: 1
·     ▲  ▲▲╌╌╌╌╮          ▲   ▲              ▲       ·  Receipt
·     │  ╎     ╎          ╎   │              │       ·
·     │  ╎    ┌!──────✗   ╎   │              │       ·
·     │  ╰╌╌╌╌!Receipt!╌╌╌╯   │              │       ·
```

A solid line is two moves that undo each other, and a dashed line from a `!` is a move that the
opposite key doesn't undo. A `✗` marks a control that can't be reached from the start. A `#` would mark
a *dead end*, which can be reached, but from which no presses lead back. Those two are the *faults*.

1. Press ↓ twice, as a customer would. The highlight goes to Diesel and then to Help, past Receipt.
2. Press `F` to repair every table. A page says that "Diesel ↓ Receipt" was added in Normal and in
   Night. Press Esc to close it.
3. Press `c` to check the design. All eight tables have a ✓. Press Esc again.
4. Press `e`. The screen says "Exported 4 situations to tmp/tables.json".
5. Press `q` to quit. The design was saved as it changed.

The export has every table, and the first begins like this. Only *usable* controls, which are neither
hidden nor disabled, have moves, and `null` means that the highlight stays.

```json
{"tables": [{
  "situation": "Normal", "layout": "left_to_right", "start": "Petrol",
  "unreachable": [], "dead_ends": [], "hidden": [], "disabled": [],
  "moves": [{"control": "Petrol", "up": null, "down": "Diesel", "left": null, "right": "10", "one_way": []}]
}]}
```

To make a design of your own, open a name that doesn't exist yet, and press `a` to add a control.

## The keys

| Keys | What they do |
|-|-|
| arrows, Home | Move the highlight as a customer would, or back to the start |
| Tab, Shift-Tab, `/` | Select any control, even a hidden one |
| `a` `r` `x` | Add, rename or remove a control |
| `p` `z` `Z` | Place it, resize it, or resize the kiosk's screen |
| `g` `k` | Group it, or make its group keep its order when mirrored |
| `o` and an arrow | Override a move in every situation, or take the override off |
| `O` and an arrow | The same, for the shown table alone |
| `f` `F` | Repair the shown table, or every table, and clear away needless leftovers |
| `[` `]` `n` `R` `X` | Switch, add, rename or remove a situation |
| `h` `d` `H` `D` `s` | In this situation: hide or disable the control or its group, or start on it |
| `m` `l` `c` | Mirror the screen, draw only the selection's links, or check everything |
| `u` `U` `e` `?` `q` | Undo, redo, export, help, quit |
| Esc | Close a page, or cancel what you've begun, with no effect on undo or redo |

An arrow goes by position unless it has an *override*. One that you make by `o` is *shared* by all the
situations. One that `O` or a repair makes is its table's *own*, and can *overrule* a shared one. An
override that a repair added is a *leftover*, and later repairs take it off once it's needless.

## What's proved, and what's only tested

These are proved about tables, for every design, situation and layout:
- The highlight is never on a control that the situation hides or disables, by name or by group,
  and no move in a table leads to one, even through an override.
- A table has the design's own controls, positions and groups. A mirrored control is in its mirrored
  place and on the screen, and a group that keeps its order changes sides as one block.
- A move follows an override exactly when the design has one for that arrow and layout whose target
  is usable, or that says to stay. The table's own comes first. In the mirrored version, one that was
  made for that version comes next.
- A table starts on the chosen control if that's usable, and otherwise on the first usable one in
  reading order.
- "Can't be reached" has exactly the usable controls that no presses of the arrows lead to from the
  start. For each other usable control, the keys given "from the start" do lead there.
- "Dead ends" has exactly the usable controls that some presses lead to from the start, and from
  which none lead back.
- Neither the neighbor that's picked by position nor the start depends on the order in which
  controls are listed, so those ties are always settled the same way. There's a neighbor whenever
  there's a candidate.
- A table calls a move one-way exactly when the opposite key doesn't lead back. Each line for the
  picture is one of the table's moves, and is one-way if that is. Every one-way move has a line.
- An arrow is found to have an overruled override exactly when its control is usable, and a shared
  override would make a different move if the table's own were taken off. It's that one that's found.
- A table's overlaps are exactly the pairs of controls that share a cell, with neither hidden.
- The check's row for a table begins with a ✓ exactly when the table has a usable control, and no
  unreachable control, dead end or overlap.
- The table behind the screen is that of the current design, situation and layout, and its lines and
  findings are never left over from an earlier one. The export has a table for each situation and
  layout, with the same start, moves, one-way moves, unreachable controls and dead ends.

These are proved about repairs:
- Repairing a table cuts no control off, makes no new dead end, and takes off nothing but leftovers.
  It changes no move that one of your overrides decides there at the time.
- A repaired table with up to 100 usable controls has no needless leftover.
- Repairing the same tables again changes nothing in the design.
- `O` and `f` leave every table but the shown one exactly as it was.

That `f` does repair the shown table, and `F` every table, is only tested.

These are proved about files:
- Only a save and an export write files. An export is only written after finding that the design has
  a file, and that the export's file is a different one.
- An export only replaces a file that it has just found to be empty, or taken for an earlier export.
  Telling an earlier export from other contents is only tested.
- After a save that fails, no design counts as saved.
- If a run has saved, or has something to save, its last look at the file only passes if it finds
  exactly the design there, or if a last save succeeds. Unlike `W`, it never forces that save. Any
  other run writes nothing as it ends.
- The look at the design's file for `e`'s warning writes nothing. When it warns is only tested.

The rest of saving is only tested, with a failing disk, kills, power cuts and two runs at once. That
includes that a save writes your design to its file, that it notices another program's change, and
that a design that can't be saved is printed, with the reason and the exit code.

The proofs don't rule out a panic. Apart from the ✓, they stop at the tables and the lines, before
those become characters or JSON. They take for granted which key is opposite which, and where a
control's right edge is. Those are tested. Some also rely on what's checked at run time, on opening
and after every edit: names are distinct, whatever is named exists, every control is on the screen,
and a table has at most one override of its own for each arrow of a control.

These are only tested, on generated designs against a separate model (src/model.tests):
- Which controls are candidates for a neighbor, and how steps 1 to 4 of picking one rank them.
- Which overrides a repair adds and how it settles ties, the order in which it adds and takes off, its
  two lists, and that it stops only when no override qualifies.
- The lists of a table's own overrides, of those that are set aside or overruled, and of overlaps, as
  they're put into words. So are the numbers in the check's summary, and what `o` and `g` say.
- The `!`, `✗`, `#`, `*`, `@` and highlight in the picture, the side panel, the check page and the
  exported JSON, including that "from the start" takes the fewest presses.

The editing keys, keys with Alt, the menus, the repair's page, undo, the paths that the lines take and
reading the design's file are only tested too. Only tests show that just a repair's overrides are marked
as leftovers and stay marked, and that `e` exports the design that's on the screen.

## The finer rules

NOTES.md has the rules that must always hold, and the smallest details.

### How a neighbor is picked

An override comes first, if its target is usable. Otherwise the candidates are the usable controls
that lie wholly past the edge that the arrow points at. With no candidate the highlight stays, so it
doesn't wrap around. Among several, each of these settles what the last left:

1. One in the same group.
2. One that's in line, sharing a row or a column.
3. The nearest. A row counts as two columns, and distance sideways counts double.
4. The best centered.
5. The first in reading order: topmost, then leftmost (rightmost when mirrored), then by name.

### Overrides

A table's own override is never mirrored, and comes before every other. If its target is hidden or
disabled, it's listed as set aside, and the arrow does what it would without it. The side panel and the
check list these overrides under "Only in this table", and `n` copies them. In the design's file they're
part of their situation, from the oldest. One with no `to` makes the arrow stay, and `by_repair` marks a
leftover:

```json
{"name": "Normal", "start": "Petrol", "own_overrides": [
  {"layout": "left_to_right", "control": "Diesel", "arrow": "down", "to": "Receipt", "by_repair": true},
  {"layout": "right_to_left", "control": "Cancel", "arrow": "left"}
]}
```

A shared override is overruled in a table if it would decide a usable control's arrow there, but the
table's own decides it and gives a different move. That isn't a fault. It's listed under "Overruled", as
the move that it would have made, and `o` says in how many tables its new override is overruled.

### Groups

A situation can hide or disable a whole group, so `g` can change situations that aren't shown. The
screen names each one in which the control has changed between usable, disabled and hidden, and counts
any that don't fit. It also says if the control has joined or left a group that keeps its order.

### The check

The check begins with a row for each table. One with a fault or an overlap gets a ✗, with the number of
each kind, and overlaps are counted in pairs. A disabled control is still shown, so it can overlap. An
overlap isn't a fault, and a repair ignores it, so move or hide one of the two.

### Repair

At each step, a repair takes off the table's oldest needless leftover, or if there's none, adds an
override that qualifies. It ends when it can do neither, whether or not the table had a fault.

A leftover, even one from this repair, is *needless* if "Can't be reached" and "Dead ends" would each
gain no name without it. One that's still needed stays, even if its target has moved, and only `f` and
`F` clear leftovers away. They never take off an override that isn't marked `by_repair`, so `O` on a
leftover's arrow is the way to keep it. A file from before there was that mark has no leftovers.

A control is *sound* if it can be reached and isn't a dead end. An override qualifies if:

- its arrow isn't decided by an override now, and has none of the table's own;
- its target is usable, and lies wholly past the edge that the arrow points at;
- it makes at least one more control sound, cuts no control off and makes no new dead end.

Each of these settles what the last left:

1. The shortest move, measured as in step 3 of picking a neighbor.
2. The fewest one-way moves in the table afterwards.
3. The control that's first in reading order, and then the target that is.
4. Up or down before left or right.

A page then lists each table that had a fault or was changed, with what was "Taken off" and "Added",
each in order, and what's "Not repaired". An override that one repair adds and then takes off is in
neither list. A table with over 100 usable controls is left alone. One `u` undoes a whole `f` or `F`,
and one that takes off nothing and adds nothing is no edit.

### Saving

If another program has changed the design's file, saving stops and says so, until `W` overwrites it.

A run that has saved the design looks at its file again as it ends, whether by `q`, Ctrl-C or a
signal. If the file is missing, it's saved again. If it has changed, it's left alone. Then, or if it
can't be read or saved, the design is printed with the reason, and the exit code is 1, or the signal's.
A run that has saved nothing, and has nothing to save, doesn't look, and says nothing whatever became
of the file. So you can view a design while you edit it by hand.

### Exporting

Without `--tables`, the export of `station.json` is `station.tables.json` in the current folder. It's
written only where there's no file, an empty file or an earlier export, which is a JSON object whose
only field is `tables`, a list. The file is judged at each `e`. Anything else, or a file that can't be
read, is left as it is, and the screen says why. No key forces it, so remove the file yourself.

`e` exports the design that's on the screen. It also warns if the design's file has changed since this
run opened or last saved it, has been removed, or can no longer be read. The warning doesn't change
whether the design is saved, or how the run ends. To see a change that you made by hand, open the
design again.

### Keys with Alt

A key that's pressed with Alt never closes anything or runs a command. In a name, Alt-B, Alt-F and
Alt-D work on words as they do in a shell.

## Limits

- A design that can't be saved is printed as the run ends, so it's lost if the terminal has closed.
- The steps of a placing aren't saved while more of its keys are queued, which can take seconds in a
  large design.
- Any JSON object with just a `tables` list counts as an earlier export, even if it's another
  design's, or isn't an export at all.
- The default export can't be a link to a file in another folder. Name that file with `--tables`.
- If a new group's name is part of "(no group)", as "Group" is, the menu finds that entry first. Use ↓
  to choose "(new group)".
- `U` can show another situation than the one that it changes.
- A placing that moves, and then ends where it began, still clears what can be redone.
- A terminal sends Alt as Esc, so Esc with another key within 50 ms is read as Alt and that key. A key
  that quickly follows a real Esc is lost along with it, as is one that you type ahead after Esc while
  the program is busy. If a slow connection puts over 50 ms between the two halves of an Alt key, they
  count as Esc and that key.
- A save or an export looks at its file until just before it renames the new one into place. A change
  that another program makes in that last instant is lost. Two runs of this program take turns, so they
  aren't affected.

An edit takes about a millisecond with 50 controls, and most of a second with 1,000 scattered over the
largest screen. `F` takes under 0.1 s with 60 scattered controls in five situations. Designs that were
made to be slow to repair took about 0.4 s with 60 controls, 3 s with 100, and 13 s with 900 hidden
ones too. Clearing a leftover off every arrow in five situations took 0.4 s, 2 s and 31 s.
