#!/usr/bin/env python3
"""Draws streets, and expects the same heights and costs however each is typed in: with its lists in
any order, and with or without windows that have no sun."""
import random
import sys

sys.dont_write_bytecode = True
import program

SITES = 60
DATES = ["2027-02-01", "2027-03-20", "2027-12-21"]


def make_site(rng):
    """Windows and rules often come out alike, or as twins, and the lot has many tied designs."""
    rows, columns = rng.randint(1, 4), rng.randint(5, 10)
    north, east = 5 * rows + 10, 5 * columns + 6
    places = [(5 * rng.randint(0, columns), north, 180) for _ in range(rng.randint(3, 7))]
    places += [(east, 5 * rng.randint(0, rows), 270) for _ in range(rng.randint(0, 3))]
    windows = [
        {"name": f"window-{index}", "x": x, "y": y, "z": rng.choice([1.5, 4.5]), "facing": facing}
        for index, (x, y, facing) in enumerate(places)
    ]
    rules = [
        {
            "name": f"rule-{index}",
            "required_samples": rng.randint(3, 6),
            "dates": rng.sample(DATES, rng.randint(1, 2)),
            "windows": [window["name"] for window in rng.sample(windows, 3)],
        }
        for index in range(rng.randint(0, 3))
    ]
    return {
        "latitude": rng.randint(35, 55),
        "grid_bearing": rng.randint(-20, 20),
        "dates": DATES,
        "hours": {"from": "08:00", "to": "16:00"},
        "sample_minutes": 30,
        "required_samples": rng.randint(10, 25),
        "lot": {"cell_size": 5, "story_height": 3, "max_stories": [[20] * columns] * rows},
        "buildings": [
            {"name": "north", "x": [-900, 900], "y": [north, north + 10], "height": 30},
            {"name": "east", "x": [east, east + 10], "y": [0, 5 * rows], "height": 12},
        ],
        "windows": windows,
        "rules": rules,
    }


def shuffled(rng, entry, fields=("dates", "buildings", "windows", "rules")):
    lists = {field: rng.sample(entry[field], len(entry[field])) for field in fields if field in entry}
    if "rules" in lists:
        lists["rules"] = [shuffled(rng, rule) for rule in lists["rules"]]
    return {**entry, **lists}


def with_sunless_windows(rng, site):
    """They're behind the north building, and every rule covers them."""
    windows, behind = list(site["windows"]), site["buildings"][0]["y"][1]
    names = [f"sunless-{index}" for index in range(rng.randint(1, 3))]
    for name in names:
        window = {"name": name, "x": rng.randint(0, 30), "y": behind, "z": 1.5}
        windows.insert(rng.randint(0, len(windows)), window)
    rules = [{**rule, "windows": rule["windows"] + names} for rule in site["rules"]]
    return {**site, "windows": windows, "rules": rules}


def answer(site):
    """The area, the heights, and the words of each row of costs."""
    report = program.report_for(site)
    for name, *words in report.sunshine:
        assert "sunless" not in name or " ".join(words).endswith("has no sun now"), (name, words)
    return report.area, report.heights, sorted(report.window_costs + report.rule_costs)


changed = {"order": [], "sunless": []}
costly = 0
for seed in range(SITES):
    rng = random.Random(seed)
    site = make_site(rng)
    expected = answer(site)
    costly += len(expected[2]) >= 3
    if answer(shuffled(rng, site)) != expected:
        changed["order"].append(seed)
    if answer(with_sunless_windows(rng, site)) != expected:
        changed["sunless"].append(seed)

assert not any(changed.values()), changed

# A site that's built to its limits shows little.
assert costly >= SITES // 2, costly
