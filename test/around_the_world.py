#!/usr/bin/env python3
"""Retraces the reports for small sites at any latitude and bearing, with windows in every wall."""
import random
import sys

sys.dont_write_bytecode = True
import retrace

SITES = 60


def make_building(rng, name, width, depth):
    """It stands beyond one side of the lot, and may touch the lot."""
    building = {"name": name, "height": rng.randint(4, 12)}
    beyond = rng.choice("xy")
    for axis, length in [("x", width), ("y", depth)]:
        size, gap = rng.randint(3, 8), rng.randint(0, 12)
        low = rng.choice([-gap - size, length + gap]) if axis == beyond else rng.randint(-4, length)
        building[axis] = [low, low + size]
    return building


def make_windows(rng, building):
    for facing, axis, wall in [(0, "y", 1), (90, "x", 1), (180, "y", 0), (270, "x", 0)]:
        window = {each: round(rng.uniform(*building[each]), 2) for each in "xy"}
        window[axis] = building[axis][wall]
        window.update(name=f"{building['name']}-{facing}", z=round(rng.uniform(0, 3.5), 2))
        if rng.random() < 0.8:
            window["facing"] = facing + rng.choice([0, 0, -30, 30])
        if rng.random() < 0.3:
            window["required_samples"] = rng.randint(0, 20)
        yield window


def is_in_own_wall_only(window, buildings):
    def touches(box):
        return all(box[axis][0] <= window[axis] <= box[axis][1] for axis in "xy")

    return sum(map(touches, buildings)) == 1


def make_site(rng):
    rows, columns, cell_size = rng.randint(1, 5), rng.randint(1, 5), rng.randint(3, 7)
    buildings = [make_building(rng, name, columns * cell_size, rows * cell_size) for name in "abcd"]
    windows = [window for building in buildings for window in make_windows(rng, building)]
    return {
        "unit": rng.choice(["m", "ft"]),
        "latitude": rng.uniform(-80, 80),
        "grid_bearing": rng.uniform(-360, 360),
        "dates": rng.sample(list(retrace.DECLINATIONS), rng.randint(1, 2)),
        "hours": {"from": f"{rng.randint(0, 10):02}:10", "to": f"{rng.randint(13, 23)}:45"},
        "sample_minutes": rng.choice([15, 20, 45]),
        "required_samples": rng.randint(1, 15),
        "lot": {
            "cell_size": cell_size,
            "story_height": rng.choice([2.75, 3, 4.5]),
            "max_stories": [[rng.randint(0, 9) for _ in range(columns)] for _ in range(rows)],
        },
        "buildings": buildings,
        "windows": [window for window in windows if is_in_own_wall_only(window, buildings)],
    }


restricted = 0
for seed in range(SITES):
    print("seed", seed)
    site = make_site(random.Random(seed))
    restricted += retrace.check(site) < sum(map(sum, site["lot"]["max_stories"]))

# A site that's built to its limits shows little.
assert restricted >= SITES // 2, restricted
