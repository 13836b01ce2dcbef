#!/usr/bin/env python3
"""Times F in the built program, and checks the exported tables from before it and after it."""
import json
import random

from on_terminal import Run

ARROWS = ["up", "down", "left", "right"]


def scattered(count, width, height, stay_share, hidden_count=0):
    """Returns a design with five situations, in which that share of the arrows stay."""
    rng = random.Random(1)
    controls = []
    for number in range(count):
        size = {"width": rng.randint(3, 14), "height": rng.randint(3, 5)}
        column, row = rng.randint(0, width - size["width"]), rng.randint(0, height - size["height"])
        controls.append({
            "name": f"c{number}",
            "rect": {"column": column, "row": row, **size},
            "group": f"g{rng.randrange(6)}" if rng.random() < 0.5 else None,
            "overrides": [{"arrow": arrow} for arrow in ARROWS if rng.random() < stay_share],
        })

    names = [control["name"] for control in controls]
    situations = [
        {"name": f"s{at}", "start": names[at], "hidden": {"controls": rng.sample(names, hidden_count)}}
        for at in range(5)
    ]
    return {"screen": {"width": width, "height": height}, "controls": controls, "situations": situations}


def export(run):
    run.press("e", "Exported")
    with open("design.tables.json") as file:
        return json.load(file)["tables"]


def fault_count(tables):
    return sum(len(table["unreachable"]) + len(table["dead_ends"]) for table in tables)


def repair(design):
    """Returns how many seconds F took."""
    with open("design.json", "w") as file:
        json.dump(design, file)
    run = Run("design.json")
    before = export(run)
    seconds = run.press("F", "Repair")
    run.press("q", "Situation")
    after = export(run)
    run.quit()

    print(f"{len(design['controls'])} controls: {fault_count(before)} faults, then {fault_count(after)}")
    assert fault_count(after) < fault_count(before)
    overrides = {control["name"]: control["overrides"] for control in design["controls"]}
    for was, table in zip(before, after):
        assert {*table["unreachable"]} <= {*was["unreachable"]}
        assert {*table["dead_ends"]} <= {*was["dead_ends"]}
        if table["layout"] == "left_to_right":
            for row in table["moves"]:
                assert all(row[stay["arrow"]] is None for stay in overrides[row["control"]])
    return seconds


if __name__ == "__main__":
    for width, height, stay_share in [(500, 500, 0), (52, 19, 0), (200, 60, 0.3)]:
        assert repair(scattered(60, width, height, stay_share)) < 2

    # These have the most usable controls that a repair takes.
    repair(scattered(100, 200, 60, 0.3))
    repair(scattered(1000, 500, 500, 0.3, hidden_count=900))
