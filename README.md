# Kiosk Arrow Key Paths

Place the buttons of a kiosk screen, and see where each arrow key will move the highlight, including
when some buttons are hidden. It's a full-screen terminal program that needs 80 by 24 cells.

```
· ┌───┴────┐             ┌──┴──────┐    ┌─────┴───┐  ·
· │ Diesel ├◄───────────►┤  Card   ├◄──►┤  Cash   │  ·
· a───┬────┘             c────┬────┘    c────┬────┘  · Can't be reached: 1
·     ▲  ▲▲╌╌╌╌╮          ▲   ▲              ▲       ·  Receipt
·     │  ╎     ╎          ╎   │              │       ·
·     │  ╎    ┌!──────✗   ╎   │              │       ·
·     │  ╰╌╌╌╌!Receipt!╌╌╌╯   │              │       ·
```

A solid line is two moves that undo each other. A dashed line from a `!` is a move that the opposite
key doesn't undo, and `✗` is a control that can't be reached.

## Run it

    stet build
    cp examples/fuel-station.json tmp/station.json
    tmp/main tmp/station.json --tables tmp/tables.json

The design is saved as it changes, and a name that doesn't exist yet starts an empty one. In the
example, no key leads to Receipt. To mend that, type `/pump` and Enter to select Start pump, `o` and
← to override that arrow, and `rec` and Enter to choose Receipt. Then `c` checks every situation,
and `e` exports.

| Keys | What they do |
|-|-|
| arrows, Home | Move the highlight as a customer would, or back to the start |
| Tab, Shift-Tab, `/` | Select any control, even a hidden one |
| `a` `r` `x` | Add, rename or remove a control |
| `p` `z` `Z` | Place it, resize it, or resize the kiosk's screen |
| `g` `k` | Group it, or make its group keep its order when mirrored |
| `o` and an arrow | Override a move, or take the override off |
| `[` `]` `n` `R` `X` | Switch, add, rename or remove a situation |
| `h` `d` `H` `D` `s` | In this situation: hide or disable the control or its group, or start on it |
| `m` `l` `c` | Mirror the screen, draw only the selection's links, or check everything |
| `u` `U` `e` `?` `q` | Undo, redo, export, help, quit |

A run that has saved the design looks at its file again as it ends, whether by `q`, Ctrl-C or a
signal. If the file is missing, it's saved again. If it has changed, it's left alone. Then, or if it
can't be read or saved, the design is printed with the reason, and the exit code is 1, or the signal's.
A run that has saved nothing, and has nothing to save, doesn't look, and says nothing whatever became
of the file. So you can view a design while you edit it by hand.

## How a neighbor is picked

An override comes first, if its target is usable. Otherwise the candidates are the usable controls
that lie wholly past the edge that the arrow points at. Each of these settles what the last left:

1. One in the same group.
2. One that's in line, sharing a row or a column.
3. The nearest. A row counts as two columns, and distance sideways counts double.
4. The best centered.
5. The first in reading order: topmost, then leftmost (rightmost when mirrored), then by name.

## The export

`e` writes one JSON file, with a table for each situation in each layout. Without `--tables`, the
file for `station.json` is `station.tables.json` in the current folder. Only usable controls have
moves, and `null` means that the highlight stays.

```json
{"tables": [{
  "situation": "Normal", "layout": "left_to_right", "start": "Petrol",
  "unreachable": ["Receipt"], "hidden": [], "disabled": [],
  "moves": [{"control": "Petrol", "up": null, "down": "Diesel", "left": null, "right": "10", "one_way": []}]
}]}
```

An export is written only where there's no file, an empty file or an earlier export, which is a JSON
object whose only field is `tables`, a list. The file is judged at each `e`. Anything else, or a file
that can't be read, is left as it is, and the screen says why. No key forces it, so remove the file
yourself.

## What's proved, and what isn't

Proved, for every design, situation and layout:
- The highlight is never on a control that the situation hides or disables, by name or by group,
  and no move in a table leads to one, even through an override.
- A table has the design's own controls, positions and groups. A mirrored control is in its mirrored
  place and on the screen, and a group that keeps its order changes sides as one block.
- A move follows an override exactly when the design has one for that arrow and layout whose target
  is usable, or that says to stay. One for the mirrored version comes first there.
- A table starts on the chosen control if that's usable, and otherwise on the first usable one in
  reading order.
- A table's list of unreachable controls has exactly the usable ones that no presses of the arrows
  lead to from the start. For each other usable control, the presses that it gives do lead there.
- Neither the neighbor that's picked by position nor the start depends on the order in which
  controls are listed, so a tie is always settled the same way. There's a neighbor whenever there's
  a candidate.
- A table calls a move one-way exactly when the opposite key doesn't lead back. Each line for the
  picture is one of the table's moves, and is one-way if that is. Every one-way move has a line.
- The table behind the screen is that of the current design, situation and layout, and its lines and
  findings are never left over from an earlier one. The export has a table for each situation and
  layout, with the same start, moves, one-way moves and unreachable controls.
- Only a save and an export write files, and an export only after finding that the design has a file,
  and that its own is a different one. After a save that fails, no design counts as saved.
- An export only replaces a file that it has just found to be empty, or taken for an earlier export.
  Telling an earlier export from other contents is only tested.
- The last step of a run that has saved, or has something to save, only succeeds if it saves the
  design or reads exactly that design from the file, and it never forces a save as `W` does. In any
  other run it succeeds and writes nothing. That the design, the reason and the exit code follow a
  failure is only tested, as is noticing another program's change during a save.

The proofs are about calls that return, so they don't rule out a panic. They stop at the tables and
the lines, before those become characters or JSON. They take for granted which key is opposite which,
and where a control's right edge is. Those are tested.

Only tested, on generated designs against a separate model (src/model.tests):
- Which controls are candidates, and how the first four steps above rank them.
- The `!`, `✗`, `*`, `@` and highlight in the picture, the side panel, the check page and the exported
  JSON, including that "from the start" takes the fewest presses.

Also only tested: the editing keys, the menus, undo, the list of overlaps, the paths that the lines
take, that `e` exports the design that's on the screen, reading the design's file, and the rest of
saving, which is tried with a failing disk, kills, power cuts and two runs at once.

A save or an export looks at its file until just before it renames the new one into place. A change
that another program makes in that last instant can't be seen, and is lost. Two runs of this program
take turns, so they aren't affected.

Checked at run time, on opening and after every edit: names are distinct, whatever is named exists,
and every control is on the screen.

An edit takes about a millisecond with 50 controls, and most of a second with 1,000 scattered over the
largest screen.
