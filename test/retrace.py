"""Runs the built program, $PROGRAM, on a site. Then it traces the printed heights again, in
floating point and by other formulas, and compares the sunshine and the warnings."""
from math import acos, asin, cos, radians, sin, tau

import program

DECLINATIONS = {"2027-03-20": -0.13922, "2027-12-21": -23.43344}
ALL_DAY = {"from": "00:00", "to": "24:00"}


def minute_of(time):
    return 60 * int(time[:2]) + int(time[3:])


def sun_directions(site):
    latitude, period = radians(site["latitude"]), site["sample_minutes"]
    hours = site.get("hours", ALL_DAY)
    for date in site["dates"]:
        tilt = radians(DECLINATIONS[date])
        for end in range(minute_of(hours["from"]) + period, minute_of(hours["to"]) + 1, period):
            hour_angle = radians((end - period / 2) / 4 - 180)
            altitude = asin(sin(latitude) * sin(tilt) + cos(latitude) * cos(tilt) * cos(hour_angle))
            level = cos(altitude)
            north = (sin(tilt) - sin(altitude) * sin(latitude)) / (level * cos(latitude))
            azimuth = acos(max(-1, min(north, 1)))
            bearing = (azimuth if hour_angle < 0 else tau - azimuth) - radians(site["grid_bearing"])
            if altitude > 0:
                sun = {"x": level * sin(bearing), "y": level * cos(bearing), "z": sin(altitude)}
                yield {**sun, "date": date, "minute": end - period / 2}


def is_in_front(window, sun):
    if "facing" not in window:
        return True
    facing = radians(window["facing"])
    return sin(facing) * sun["x"] + cos(facing) * sun["y"] > 0


def is_stopped(window, sun, block):
    enters, leaves = 1e-9, (block["height"] - window["z"]) / sun["z"]
    for axis in "xy":
        low, high = block[axis]
        near, far = (low - window[axis]) / sun[axis], (high - window[axis]) / sun[axis]
        if near > far:
            near, far = far, near
        enters = near if near > enters else enters
        leaves = far if far < leaves else leaves
        if enters >= leaves:
            return False
    return True


def sunny(window, suns, blocks):
    in_front = (sun for sun in suns if is_in_front(window, sun))
    return [sun for sun in in_front if not any(is_stopped(window, sun, block) for block in blocks)]


def blocks_of(lot, heights):
    size = lot["cell_size"]
    for row, line in enumerate(reversed(heights)):
        for column, stories in enumerate(line):
            yield {
                "x": [column * size, (column + 1) * size],
                "y": [row * size, (row + 1) * size],
                "height": stories * lot["story_height"],
                "unused_stories": lot["max_stories"][-1 - row][column] - stories,
            }


def rows_of(lot, heights):
    """Each row's blocks, after one that's around them all. A ray that passes it passes them."""
    blocks, columns = list(blocks_of(lot, heights)), len(heights[0])
    for first in range(0, len(blocks), columns):
        row = blocks[first : first + columns]
        tallest = max(row, key=lambda block: block["height"])
        yield {**tallest, "x": [0, columns * lot["cell_size"]]}, row


def covers(rule, window):
    return window["name"] in rule.get("windows", [window["name"]])


def counts_for(rule, sun):
    hours = rule.get("hours", ALL_DAY)
    is_in_hours = minute_of(hours["from"]) <= sun["minute"] < minute_of(hours["to"])
    return is_in_hours and sun["date"] in rule.get("dates", DECLINATIONS)


def is_feasible(site):
    """Whether the least heights leave every window the sun that it's owed."""
    lowest = list(blocks_of(site["lot"], site["lot"]["min_stories"]))
    for window in site["windows"]:
        before = sunny(window, sun_directions(site), site["buildings"])
        after = sunny(window, before, lowest)
        plain_count = window.get("required_samples", site.get("required_samples", 0))
        for rule in [{"required_samples": plain_count}, *site.get("rules", [])]:
            had, left = (sum(counts_for(rule, sun) for sun in suns) for suns in (before, after))
            if covers(rule, window) and left < min(had, rule["required_samples"]):
                return False
    return True


def check_refused(site):
    run = program.run(site)
    assert (run.returncode, run.stdout, run.stderr.count("\n")) == (1, "", 1), run
    assert run.stderr.startswith('sunlot: "min_stories" alone would leave the window'), run


def warnings_for(site, heights):
    """The words of a row for each count that's left under three quarters of its minutes."""
    minutes = list(sun_directions({**site, "sample_minutes": 1}))
    rows = list(rows_of(site["lot"], heights))
    for window in site["windows"]:
        before = sunny(window, minutes, site["buildings"])
        plain_count = window.get("required_samples", site.get("required_samples", 0))
        for rule in [{"name": "-", "required_samples": plain_count}, *site.get("rules", [])]:
            counted = [sun for sun in before if covers(rule, window) and counts_for(rule, sun)]
            due, left = min(rule["required_samples"] * site["sample_minutes"], len(counted)), 0
            while counted and left < 0.75 * due:
                sun = counted.pop()
                near = (row for around, row in rows if is_stopped(window, sun, around))
                left += all(sunny(window, [sun], row) for row in near)
            if left < 0.75 * due:
                yield [window["name"], rule["name"], str(due), str(left)]


def check(site):
    """Returns the report."""
    report = program.report_for(site)
    lot, rules, heights = site["lot"], site.get("rules", []), report.heights
    assert list(map(len, heights)) == list(map(len, lot["max_stories"])), heights
    area = report.stories * lot["cell_size"] ** 2
    assert f"found: {area:,} {site.get('unit', 'm')}" in report.area, report.area
    for line, least in zip(heights, lot.get("min_stories", [])):
        assert all(count >= lowest for count, lowest in zip(line, least)), heights

    warnings = list(warnings_for(site, heights))
    assert report.warnings == warnings, (report.warnings, warnings)

    new_building = list(blocks_of(lot, heights))
    traced = []
    for window in site["windows"]:
        before = sunny(window, sun_directions(site), site["buildings"])
        traced.append((window, before, sunny(window, before, new_building)))

    # Each is a row's names, its window, its required count, and its suns before and after.
    expected = []
    for window, before, after in traced:
        required = window.get("required_samples", site.get("required_samples"))
        expected.append(([window["name"]], window, required, before, after))
    for rule in rules:
        for window, *suns in traced:
            if covers(rule, window):
                counted = ([sun for sun in each if counts_for(rule, sun)] for each in suns)
                names = [rule["name"], window["name"]]
                expected.append((names, window, rule["required_samples"], *counted))

    rows = report.sunshine + report.rule_sunshine
    assert len(rows) == len(expected), rows
    kept = []
    for row, (names, window, required, before, after) in zip(rows, expected):
        counts = ["-" if required is None else str(required), str(len(before)), str(len(after))]
        assert row[: len(names) + 3] == names + counts, row
        if required is not None:
            spare = len(after) - min(len(before), required)
            assert spare >= 0, row
            kept.append((window, after, spare))

    for block in new_building:
        taller = {**block, "height": block["height"] + lot["story_height"]}
        assert block["unused_stories"] >= 0, block
        assert block["unused_stories"] == 0 or any(
            sum(is_stopped(window, sun, taller) for sun in after) > spare
            for window, after, spare in kept
        ), block

    return report
