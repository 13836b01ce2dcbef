# Reviews

## 2027-01-09, at a39e5b2

**No bug found.** There are six gaps for the owner to decide, below.

### What I tried
All of it was in the built program, on a terminal.
- 600 drawn designs, each with up to 60 drawn actions of every editing kind, against a model that I
  wrote from README.md and the ticket. They had many ties and overlaps, and names such as
  `(stay here)`, `null`, `Help` beside `help`, and `給油`. Every export matched. So did every `F`, of
  which 1,203 changed the design and 630 took leftovers off, and so did a second `F`, `u` and `U`.
- `F` on 150 designs of 60 scattered controls in five situations, which took at most 0.11 s. Grids of
  up to 2,500 controls, and wrap-around overrides on the largest screen, took about a second at most.
- Files that were cut short, had a field twice, were changed or moved during a run, or were reached by
  a symbolic link, a hard link or a pipe. Exports aimed at the design, and at a missing folder.
- SIGTERM, SIGINT, SIGHUP and a closed terminal, after an edit and in the middle of a placing.
- Names with line breaks, escape codes and wide letters, a 3 by 3 screen, and a 20 by 5 terminal.

I couldn't try file permissions, since I ran as root.

### For the owner to decide
README.md or NOTES.md allows each of these, or can't reasonably promise more, but each could hurt. The
worst is first. Unless it says otherwise, each begins with a fresh copy of the example.

1. **A leftover can overrule your `o` without a word.** Press `F`, go to Prepaid, and make Diesel's ↓
   stay by `o`, which overrides "in every situation". There's no notice, but in the export Diesel's
   down is still Receipt in Normal and Night, in both layouts. The notice only comes if the *shown*
   table has its own override. It can also happen to an older override: make Diesel ↓ Cancel by `o`,
   hide Cancel, press `f`, and bring Cancel back. Diesel's ↓ leads to Receipt, `f` says "Nothing to
   repair.", and your override isn't listed anywhere. Should a shared override that a leftover
   overrules be listed?
2. **`e` exports an old design after you've edited the file by hand.** README.md invites viewing a
   design while you edit it. Open it, change Petrol to Gas in the file, and press `e`. The screen says
   "Exported 4 situations", and the tables have Petrol and no Gas. They match the screen, which never
   reloads or says that the file has changed. Should `e` warn?
3. **Closing the terminal can lose a design.** Press `x`, and wait for the save. Have another program
   overwrite the file, and then close the terminal. The design is printed to a terminal that's gone,
   so it's nowhere, and nothing on the screen had warned of the change. Rule 8 doesn't list this
   exception. Should a design that can't be saved also go to a spare file?
4. **Any JSON object with just a `tables` list counts as an earlier export.** With
   `{"tables":[{"name":"users"}]}` in k.tables.json, `e` on b/k.json replaced it without asking. By the
   same rule, a/k.json and b/k.json share one export when they're opened from one folder. Should an
   export say which design it came from?
5. **A placing isn't saved after 0.3 s while its keys are queued.** With 1,000 controls scattered over
   the largest screen, I sent `p` and 40 presses of → at once, and SIGTERM 4 s later. The program ended
   9 s after the first key, with no step in the file, and said only "the grace period after a signal
   ran out". Rule 8 excepts this, but NOTES.md reads as if a step waits only 0.3 s.
6. **The default export can't be a link to a file in another folder.** With d.tables.json linked to an
   empty o/t.json, `e` says "access is denied", and on quitting the program says to edit package.stet.
   Nothing is lost. Should it follow the link, or point to `--tables`?
