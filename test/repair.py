#!/usr/bin/env python3
"""Times F in the built program, and checks the exported tables from before it and after it."""
import json
import random

from on_terminal import Run

ARROWS = ["up", "down", "left", "right"]


def scattered(count, width, height, stay_share, hidden_count=0):
    """Returns a design with five situations, in which that share of the arrows stay."""
    rng = random.Random(1)
    controls = []
    for number in range(count):
        size = {"width": rng.randint(3, 14), "height": rng.randint(3, 5)}
        column, row = rng.randint(0, width - size["width"]), rng.randint(0, height - size["height"])
        controls.append({
            "name": f"c{number}",
            "rect": {"column": column, "row": row, **size},
            "group": f"g{rng.randrange(6)}" if rng.random() < 0.5 else None,
            "overrides": [{"arrow": arrow} for arrow in ARROWS if rng.random() < stay_share],
        })

    names = [control["name"] for control in controls]
    situations = [
        {"name": f"s{at}", "start": names[at], "hidden": {"controls": rng.sample(names, hidden_count)}}
        for at in range(5)
    ]
    return {"screen": {"width": width, "height": height}, "controls": controls, "situations": situations}


def swap_places(design):
    """Gives each control another's place, so that most of what repairs have added is needless."""
    rects = [control["rect"] for control in design["controls"]]
    random.Random(2).shuffle(rects)
    for control, rect in zip(design["controls"], rects):
        control["rect"] = rect


def saved():
    with open("design.json") as file:
        return json.load(file)


def export(run):
    run.press("e", "Exported")
    with open("design.tables.json") as file:
        return json.load(file)["tables"]


def fault_count(tables):
    return sum(len(table["unreachable"]) + len(table["dead_ends"]) for table in tables)


def repair(design, heading):
    """Returns how many seconds F took to show a page with that heading."""
    with open("design.json", "w") as file:
        json.dump(design, file)
    run = Run("design.json")
    before = export(run)
    seconds = run.press("F", heading)
    run.press("q", "Situation")
    after = export(run)
    repaired = saved()
    run.press("F", "epair")  # which is in the page's title, and in "Nothing to repair."
    run.press("\x1b[27u", "Situation")  # Esc, in a form that can't run into the next key
    run.quit()
    assert saved() == repaired

    print(f"{len(design['controls'])} controls: {fault_count(before)} faults, then {fault_count(after)}")
    assert fault_count(after) < fault_count(before)
    overrides = {control["name"]: control["overrides"] for control in design["controls"]}
    for was, table in zip(before, after):
        assert {*table["unreachable"]} <= {*was["unreachable"]}
        assert {*table["dead_ends"]} <= {*was["dead_ends"]}
        if table["layout"] == "left_to_right":
            for row in table["moves"]:
                assert all(row[stay["arrow"]] is None for stay in overrides[row["control"]])
    return seconds


def repair_twice(design):
    """Repairs the design, and again once its controls have moved. Returns the longer time."""
    first = repair(design, "Added")
    moved = saved()
    swap_places(moved)
    return max(first, repair(moved, "Taken"))


if __name__ == "__main__":
    for width, height, stay_share in [(500, 500, 0), (52, 19, 0), (200, 60, 0.3)]:
        assert repair_twice(scattered(60, width, height, stay_share)) < 2

    # These have the most usable controls that a repair takes.
    repair_twice(scattered(100, 200, 60, 0.3))
    repair_twice(scattered(1000, 500, 500, 0.3, hidden_count=900))
