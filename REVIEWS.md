# Reviews

## 2027-01-09, at a39e5b2

**No bug found.** There are six gaps for the owner to decide, below.

### What I tried
All of it was in the built program, on a terminal.
- 600 drawn designs, each with up to 60 drawn actions of every editing kind, against a model that I
  wrote from README.md and the ticket. They had many ties and overlaps, and names such as
  `(stay here)`, `null`, `Help` beside `help`, and `給油`. Every export matched. So did every `F`, of
  which 1,203 changed the design and 630 took leftovers off, and so did a second `F`, `u` and `U`.
- `F` on 150 designs of 60 scattered controls in five situations, which took at most 0.11 s. Grids of
  up to 2,500 controls, and wrap-around overrides on the largest screen, took about a second at most.
- Files that were cut short, had a field twice, were changed or moved during a run, or were reached by
  a symbolic link, a hard link or a pipe. Exports aimed at the design, and at a missing folder.
- SIGTERM, SIGINT, SIGHUP and a closed terminal, after an edit and in the middle of a placing.
- Names with line breaks, escape codes and wide letters, a 3 by 3 screen, and a 20 by 5 terminal.

I couldn't try file permissions, since I ran as root.

### For the owner to decide
README.md or NOTES.md allows each of these, or can't reasonably promise more, but each could hurt. The
worst is first. Unless it says otherwise, each begins with a fresh copy of the example.

1. **A leftover can overrule your `o` without a word.** Press `F`, go to Prepaid, and make Diesel's ↓
   stay by `o`, which overrides "in every situation". There's no notice, but in the export Diesel's
   down is still Receipt in Normal and Night, in both layouts. The notice only comes if the *shown*
   table has its own override. It can also happen to an older override: make Diesel ↓ Cancel by `o`,
   hide Cancel, press `f`, and bring Cancel back. Diesel's ↓ leads to Receipt, `f` says "Nothing to
   repair.", and your override isn't listed anywhere. Should a shared override that a leftover
   overrules be listed?
2. **`e` exports an old design after you've edited the file by hand.** README.md invites viewing a
   design while you edit it. Open it, change Petrol to Gas in the file, and press `e`. The screen says
   "Exported 4 situations", and the tables have Petrol and no Gas. They match the screen, which never
   reloads or says that the file has changed. Should `e` warn?
3. **Closing the terminal can lose a design.** Press `x`, and wait for the save. Have another program
   overwrite the file, and then close the terminal. The design is printed to a terminal that's gone,
   so it's nowhere, and nothing on the screen had warned of the change. Rule 8 doesn't list this
   exception. Should a design that can't be saved also go to a spare file?
4. **Any JSON object with just a `tables` list counts as an earlier export.** With
   `{"tables":[{"name":"users"}]}` in k.tables.json, `e` on b/k.json replaced it without asking. By the
   same rule, a/k.json and b/k.json share one export when they're opened from one folder. Should an
   export say which design it came from?
5. **A placing isn't saved after 0.3 s while its keys are queued.** With 1,000 controls scattered over
   the largest screen, I sent `p` and 40 presses of → at once, and SIGTERM 4 s later. The program ended
   9 s after the first key, with no step in the file, and said only "the grace period after a signal
   ran out". Rule 8 excepts this, but NOTES.md reads as if a step waits only 0.3 s.
6. **The default export can't be a link to a file in another folder.** With d.tables.json linked to an
   empty o/t.json, `e` says "access is denied", and on quitting the program says to edit package.stet.
   Nothing is lost. Should it follow the link, or point to `--tables`?

## 2027-01-09, at ec4dd28

**No bug found.** This review looked where the one above didn't. There are five more gaps, below.

### What I tried
All of it was in the built program under tmux, so I read the screen as a terminal shows it.
- The screen against the export, on 3,600 screens from walks through 300 drawn designs in both layouts,
  with overlaps, wide letters and scrolling. The selection, the panel's moves and each `!` matched, no
  `✗` or `#` was missing, and Ctrl-L after a walk changed nothing.
- Pasting while walking and into a name, keys with Ctrl, Alt or Shift, Ctrl-Z and `fg`, Ctrl-C in a
  placing, and resizing the terminal from 1 by 1 to 300 by 90 with a page or a dialog open.
- The editing keys on an empty design, and `W` on a page or in a name while saving had stopped.
- Names in Arabic, Hebrew, Persian and Hindi, with emoji or combining marks, and of 10,000 characters.
- Odd file names and command lines, and files with a byte order mark, CRLF, a huge number, an unknown
  inner field, or the design twice.
- The design's or the export's folder swapped, remade or made late during a run, links pointed
  elsewhere, a limit on file size, and another program's lock. A save keeps the file's mode.
- 1,000 situations, 1,000 controls in one heap, and up to 100 controls in interleaved groups. None of
  `m`, `c`, `e` and `F` took a second.

I too ran as root, so I couldn't try a file that may not be read or written.

### For the owner to decide
None of these breaks a written rule, but each could hurt. The worst is first. Unless it says otherwise,
each begins with a fresh copy of the example.

1. **An Alt key closes a name's dialog, and the rest of the name runs as commands.** Press `r` and
   Alt-Backspace, as a shell takes it to delete a word, and type `Express` and Enter. Petrol is removed
   by the `x`, the next letter clears the notice, and the file is saved. `u` brings it back, until you
   quit. `Deluxe` also replaces the export with one that has no Petrol. Alt and a key is read as Esc and
   that key, which suits a quick Esc. Should a dialog ignore Alt keys?
2. **Mirroring can put one control exactly on another, and the check can give it a ✓.** On a screen of
   52 by 19, group ten keys of 7 by 3: 1 to 9 at columns 10, 20 and 30 of rows 0, 4 and 8, and 0 at
   10,12. Put OK, of that size and in no group, at 30,12. Press `k` on a key, and then `F`. Mirrored,
   both 0 and OK are at 15,12, so a customer can see only one. The panel and the check's details list
   the overlap, but the summary has two ✓ and the export says nothing. Should the summary count overlaps?
3. **Regrouping shows a control in other situations without a word.** In Normal, put Card in a new
   group by `g`. In Prepaid, which hides Payment, Card is now usable, and Receipt can't be reached. It's
   also the only way to rename a group in the program: move 10, 20 and 50 to Sums, and Prepaid no longer
   hides them, nor do they keep their order. Should `g` say so, or should a group have a rename?
4. **Typing a new group's name can take the control out of its group.** On Card, press `g`, and type
   `Group` and Enter. "(no group)" contains that word and is listed before "(new group) Group", so Card
   ends up in none. Should the new group come before "(no group)"?
5. **`U` can act out of sight, or be lost to a placing that changes nothing.** Press `h`, go to Night,
   and press `u`, which shows Normal. `U` hides Petrol in Normal again, but shows Night, with no notice.
   And after a `u`, pressing `p`, →, ← and Enter leaves "nothing to redo". Should `U` show the table
   that it changes, and should such a placing be no edit?
