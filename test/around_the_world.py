#!/usr/bin/env python3
"""Retraces the reports for small sites at any latitude and bearing, with windows in every wall.
Each site is run without rules, then with some, then with least heights too, and last with samples
so far apart that many windows are warned of."""
import random
import sys

sys.dont_write_bytecode = True
import retrace

SITES = 60


def make_building(rng, name, width, depth):
    """It stands beyond one side of the lot, and may touch the lot."""
    building = {"name": name, "height": rng.randint(4, 12)}
    beyond = rng.choice("xy")
    for axis, length in [("x", width), ("y", depth)]:
        size, gap = rng.randint(3, 8), rng.randint(0, 12)
        low = rng.choice([-gap - size, length + gap]) if axis == beyond else rng.randint(-4, length)
        building[axis] = [low, low + size]
    return building


def make_windows(rng, building):
    for facing, axis, wall in [(0, "y", 1), (90, "x", 1), (180, "y", 0), (270, "x", 0)]:
        window = {each: round(rng.uniform(*building[each]), 2) for each in "xy"}
        window[axis] = building[axis][wall]
        window.update(name=f"{building['name']}-{facing}", z=round(rng.uniform(0, 3.5), 2))
        if rng.random() < 0.8:
            window["facing"] = facing + rng.choice([0, 0, -30, 30])
        if rng.random() < 0.3:
            window["required_samples"] = rng.randint(0, 20)
        yield window


def is_in_own_wall_only(window, buildings):
    def touches(box):
        return all(box[axis][0] <= window[axis] <= box[axis][1] for axis in "xy")

    return sum(map(touches, buildings)) == 1


def make_site(rng):
    rows, columns, cell_size = rng.randint(1, 5), rng.randint(1, 5), rng.randint(3, 7)
    buildings = [make_building(rng, name, columns * cell_size, rows * cell_size) for name in "abcd"]
    windows = [window for building in buildings for window in make_windows(rng, building)]
    return {
        "unit": rng.choice(["m", "ft"]),
        "latitude": rng.uniform(-80, 80),
        "grid_bearing": rng.uniform(-360, 360),
        "dates": rng.sample(list(retrace.DECLINATIONS), rng.randint(1, 2)),
        "hours": {"from": f"{rng.randint(0, 10):02}:10", "to": f"{rng.randint(13, 23)}:45"},
        "sample_minutes": rng.choice([15, 20, 45]),
        "required_samples": rng.randint(1, 15),
        "lot": {
            "cell_size": cell_size,
            "story_height": rng.choice([2.75, 3, 4.5]),
            "max_stories": [[rng.randint(0, 9) for _ in range(columns)] for _ in range(rows)],
        },
        "buildings": buildings,
        "windows": [window for window in windows if is_in_own_wall_only(window, buildings)],
    }


def with_rules(rng, site):
    """Each rule's hours begin exactly at a sunny sample, if the samples are on whole minutes."""
    names = [window["name"] for window in site["windows"]]
    suns = list(retrace.sun_directions(site))
    rules = []
    for index in range(rng.randint(1, 3)):
        rule = {"name": f"rule-{index}", "required_samples": rng.randint(0, 12)}
        if suns:
            sun = rng.choice(suns)
            start = int(sun["minute"])
            end = min(start + 60 * rng.randint(1, 6), retrace.minute_of(site["hours"]["to"]))
            if rng.random() < 0.6:
                rule["dates"] = [sun["date"]]
            if rng.random() < 0.6:
                rule["hours"] = {"from": clock(start), "to": clock(end)}
        if index > 0 and rng.random() < 0.6:
            rule["windows"] = rng.sample(names, rng.randint(1, len(names)))
        rules.append(rule)

    ruled = {**site, "rules": rules}
    if rng.random() < 0.5:
        del ruled["required_samples"]  # The first rule covers every window.
    return ruled


def with_least_heights(site, min_stories):
    return {**site, "lot": {**site["lot"], "min_stories": min_stories}}


def check_least_heights(rng, site):
    """Starts from the limits, and lowers them until they leave enough sun. The last grid that
    doesn't is a story away from one that does. Returns whether there was such a grid."""
    least = [list(row) for row in site["lot"]["max_stories"]]
    too_high = None
    while not retrace.is_feasible(with_least_heights(site, least)):
        too_high = [list(row) for row in least]
        row = rng.choice([row for row in least if any(row)])
        row[rng.choice([column for column, count in enumerate(row) if count])] -= 1

    retrace.check(with_least_heights(site, least))
    if too_high:
        retrace.check_refused(with_least_heights(site, too_high))
    return too_high is not None


def clock(minute):
    return f"{minute // 60:02}:{minute % 60:02}"


restricted = cut_by_rules = refused = warned = 0
for seed in range(SITES):
    print("seed", seed)
    rng = random.Random(seed)
    site = make_site(rng)
    stories = retrace.check(site).stories
    restricted += stories < sum(map(sum, site["lot"]["max_stories"]))
    ruled = with_rules(rng, site)
    cut_by_rules += retrace.check(ruled).stories < stories
    refused += check_least_heights(rng, ruled)
    sparse = with_rules(rng, {**site, "sample_minutes": 90})
    warned += len(retrace.check(sparse).warnings) > 0

# A site that's built to its limits shows little.
assert restricted >= SITES // 2, restricted
assert cut_by_rules >= SITES // 4, cut_by_rules
assert refused >= SITES // 2, refused
assert warned >= SITES // 4, warned
