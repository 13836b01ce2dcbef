#!/usr/bin/env python3
"""Edits, checks and exports a crowded design on the largest screen, in the built program, $PROGRAM.

The exported tables are then checked against the design. An argument sets the number of controls.
"""
import fcntl
import json
import os
import pty
import random
import select
import struct
import subprocess
import sys
import termios
import time

ARROWS = ["up", "down", "left", "right"]
count = int(sys.argv[1]) if len(sys.argv) > 1 else 1000
rng = random.Random(1)
names = [f"c{number}" for number in range(count)]


def control(name):
    width, height = rng.randint(3, 14), rng.randint(3, 5)
    column, row = rng.randint(0, 500 - width), rng.randint(0, 500 - height)
    made = {"name": name, "rect": {"column": column, "row": row, "width": width, "height": height}}
    if rng.random() < 0.2:
        made["group"] = f"g{rng.randrange(30)}"
    target = rng.choice(names)
    if rng.random() < 0.1 and target != name:
        made["overrides"] = [{"arrow": rng.choice(ARROWS), "to": target}]
    return made


def situation(name):
    hidden, disabled = ({"controls": rng.sample(names, count // 10)} for _ in range(2))
    return {"name": name, "start": "c0", "hidden": hidden, "disabled": disabled}


situations = {name: situation(name) for name in ["Day", "Night", "Storm"]}
with open("large.json", "w") as file:
    design = {"screen": {"width": 500, "height": 500}, "controls": [control(name) for name in names]}
    json.dump({**design, "situations": list(situations.values())}, file)

keyboard, terminal = pty.openpty()
fcntl.ioctl(terminal, termios.TIOCSWINSZ, struct.pack("4H", 50, 160, 0, 0))
program = subprocess.Popen([os.environ["PROGRAM"], "large.json"], stdin=terminal, stdout=terminal)
os.close(terminal)


def press(keys, expected):
    began, shown = time.monotonic(), b""
    # Only what changes is sent, so Ctrl-L asks for the whole screen. Even then spaces may be
    # skipped, so `expected` is one word.
    os.write(keyboard, keys.encode() + b"\x0c")
    while expected.encode() not in shown:
        if not select.select([keyboard], [], [], 60)[0]:
            program.kill()
            sys.exit(f"{keys!r} didn't show {expected!r}")
        shown += os.read(keyboard, 65536)
    print(f"{keys!r}: {time.monotonic() - began:.2f} s")


select.select([keyboard], [], [], 60)  # Keys are lost until it has taken over the terminal.
press("", "Situation")
press("\x1b[B" * 10 + "o", "Press")
press("\x1b[Astay\raExtra\r", "Move")
press("\rmc", "Storm")
press("qe", "Exported")
os.write(keyboard, b"q")
try:
    while os.read(keyboard, 65536):
        pass
except OSError:
    pass  # On Linux, this is how a read says that the program has closed the terminal.
assert program.wait() == 0

with open("large.json") as file:
    assert json.load(file)["controls"][-1]["name"] == "Extra"
with open("large.tables.json") as file:
    tables = json.load(file)["tables"]
assert len(tables) == 6
for table in tables:
    wanted = situations[table["situation"]]
    usable = {*names, "Extra"} - {*wanted["hidden"]["controls"], *wanted["disabled"]["controls"]}
    rows = {row["control"]: row for row in table["moves"]}
    assert rows.keys() == usable and table["start"] in usable

    for name, row in rows.items():
        moves = [(at, row[arrow]) for at, arrow in enumerate(ARROWS) if row[arrow] is not None]
        assert all(target in usable for _, target in moves)
        one_way = [ARROWS[at] for at, target in moves if rows[target][ARROWS[at ^ 1]] != name]
        assert row["one_way"] == one_way

    reached, edge = set(), {table["start"]}
    while edge:
        reached |= edge
        edge = {rows[name][arrow] for name in edge for arrow in ARROWS} - reached - {None}
    assert set(table["unreachable"]) == usable - reached

    leading_back, edge = set(), {table["start"]}
    while edge:
        leading_back |= edge
        edge = {name for name in usable - leading_back if edge & {rows[name][to] for to in ARROWS}}
    assert table["dead_ends"] == [name for name in rows if name in reached - leading_back]
