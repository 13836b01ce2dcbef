#!/usr/bin/env python3
"""Edits, checks and exports a crowded design on the largest screen, in the built program, $PROGRAM.

The exported tables are then checked against the design. An argument sets the number of controls.
"""
import json
import random
import sys

from on_terminal import Run

ARROWS = ["up", "down", "left", "right"]
count = int(sys.argv[1]) if len(sys.argv) > 1 else 1000
rng = random.Random(1)
names = [f"c{number}" for number in range(count)]


def control(name):
    width, height = rng.randint(3, 14), rng.randint(3, 5)
    column, row = rng.randint(0, 500 - width), rng.randint(0, 500 - height)
    made = {"name": name, "rect": {"column": column, "row": row, "width": width, "height": height}}
    if rng.random() < 0.2:
        made["group"] = f"g{rng.randrange(30)}"
    target = rng.choice(names)
    if rng.random() < 0.1 and target != name:
        made["overrides"] = [{"arrow": rng.choice(ARROWS), "to": target}]
    return made


def situation(name):
    hidden, disabled = ({"controls": rng.sample(names, count // 10)} for _ in range(2))
    return {"name": name, "start": "c0", "hidden": hidden, "disabled": disabled}


situations = {name: situation(name) for name in ["Day", "Night", "Storm"]}
with open("large.json", "w") as file:
    design = {"screen": {"width": 500, "height": 500}, "controls": [control(name) for name in names]}
    json.dump({**design, "situations": list(situations.values())}, file)

run = Run("large.json")
run.press("\x1b[B" * 10 + "o", "Press")
run.press("\x1b[Astay\raExtra\r", "Move")
run.press("\rF", "Repair")
run.press("qmc", "Storm")
run.press("qe", "Exported")
run.quit()

with open("large.json") as file:
    assert json.load(file)["controls"][-1]["name"] == "Extra"
with open("large.tables.json") as file:
    tables = json.load(file)["tables"]
assert len(tables) == 6
for table in tables:
    wanted = situations[table["situation"]]
    usable = {*names, "Extra"} - {*wanted["hidden"]["controls"], *wanted["disabled"]["controls"]}
    rows = {row["control"]: row for row in table["moves"]}
    assert rows.keys() == usable and table["start"] in usable

    for name, row in rows.items():
        moves = [(at, row[arrow]) for at, arrow in enumerate(ARROWS) if row[arrow] is not None]
        assert all(target in usable for _, target in moves)
        one_way = [ARROWS[at] for at, target in moves if rows[target][ARROWS[at ^ 1]] != name]
        assert row["one_way"] == one_way

    reached, edge = set(), {table["start"]}
    while edge:
        reached |= edge
        edge = {rows[name][arrow] for name in edge for arrow in ARROWS} - reached - {None}
    assert set(table["unreachable"]) == usable - reached

    leading_back, edge = set(), {table["start"]}
    while edge:
        leading_back |= edge
        edge = {name for name in usable - leading_back if edge & {rows[name][to] for to in ARROWS}}
    assert table["dead_ends"] == [name for name in rows if name in reached - leading_back]
