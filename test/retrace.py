"""Runs the built program, $PROGRAM, on a site. Then it traces the printed heights again, in
floating point and by other formulas, and compares the sunshine and the warnings."""
from math import acos, asin, cos, radians, sin, tau
from typing import NamedTuple, Optional

import program

DECLINATIONS = {"2027-03-20": -0.13922, "2027-12-21": -23.43344}
ALL_DAY = {"from": "00:00", "to": "24:00"}


def minute_of(time):
    return 60 * int(time[:2]) + int(time[3:])


def sun_directions(site):
    latitude, period = radians(site["latitude"]), site["sample_minutes"]
    hours = site.get("hours", ALL_DAY)
    for date in site["dates"]:
        tilt = radians(DECLINATIONS[date])
        for end in range(minute_of(hours["from"]) + period, minute_of(hours["to"]) + 1, period):
            hour_angle = radians((end - period / 2) / 4 - 180)
            altitude = asin(sin(latitude) * sin(tilt) + cos(latitude) * cos(tilt) * cos(hour_angle))
            level = cos(altitude)
            north = (sin(tilt) - sin(altitude) * sin(latitude)) / (level * cos(latitude))
            azimuth = acos(max(-1, min(north, 1)))
            bearing = (azimuth if hour_angle < 0 else tau - azimuth) - radians(site["grid_bearing"])
            if altitude > 0:
                sun = {"x": level * sin(bearing), "y": level * cos(bearing), "z": sin(altitude)}
                yield {**sun, "date": date, "minute": end - period / 2}


def is_in_front(window, sun):
    if "facing" not in window:
        return True
    facing = radians(window["facing"])
    return sin(facing) * sun["x"] + cos(facing) * sun["y"] > 0


def is_stopped(window, sun, block):
    enters, leaves = 1e-9, (block["height"] - window["z"]) / sun["z"]
    for axis in "xy":
        low, high = block[axis]
        near, far = (low - window[axis]) / sun[axis], (high - window[axis]) / sun[axis]
        if near > far:
            near, far = far, near
        enters = near if near > enters else enters
        leaves = far if far < leaves else leaves
        if enters >= leaves:
            return False
    return True


def sunny(window, suns, blocks):
    in_front = (sun for sun in suns if is_in_front(window, sun))
    return [sun for sun in in_front if not any(is_stopped(window, sun, block) for block in blocks)]


def blocks_of(lot, heights):
    size = lot["cell_size"]
    for row, line in enumerate(reversed(heights)):
        for column, stories in enumerate(line):
            yield {
                "x": [column * size, (column + 1) * size],
                "y": [row * size, (row + 1) * size],
                "height": stories * lot["story_height"],
                "unused_stories": lot["max_stories"][-1 - row][column] - stories,
            }


def rows_of(lot, heights):
    """Each row's blocks, after one that's around them all. A ray that passes it passes them."""
    blocks, columns = list(blocks_of(lot, heights)), len(heights[0])
    for first in range(0, len(blocks), columns):
        row = blocks[first : first + columns]
        tallest = max(row, key=lambda block: block["height"])
        yield {**tallest, "x": [0, columns * lot["cell_size"]]}, row


def covers(rule, window):
    return window["name"] in rule.get("windows", [window["name"]])


def counts_for(rule, sun):
    hours = rule.get("hours", ALL_DAY)
    is_in_hours = minute_of(hours["from"]) <= sun["minute"] < minute_of(hours["to"])
    return is_in_hours and sun["date"] in rule.get("dates", DECLINATIONS)


class Count(NamedTuple):
    """A window's plain count or its part in a rule, with the sun that counts toward it today."""

    window: dict
    rule: Optional[str]  # It's None for the plain count.
    required: Optional[int]  # It's None for a plain count that wasn't given.
    before: list

    @property
    def owed(self):
        return min(self.required or 0, len(self.before))

    def after(self, new_building):
        return sunny(self.window, self.before, new_building)


def counts_of(site):
    """They go by window, with its plain count before its rules."""
    suns = list(sun_directions(site))
    for window in site["windows"]:
        before = sunny(window, suns, site["buildings"])
        plain_count = window.get("required_samples", site.get("required_samples"))
        yield Count(window, None, plain_count, before)
        for rule in site.get("rules", []):
            if covers(rule, window):
                counted = [sun for sun in before if counts_for(rule, sun)]
                yield Count(window, rule["name"], rule["required_samples"], counted)


def is_feasible(site):
    """Whether the least heights leave every window the sun that it's owed."""
    lowest = list(blocks_of(site["lot"], site["lot"]["min_stories"]))
    return all(len(count.after(lowest)) >= count.owed for count in counts_of(site))


def warnings_for(site, heights):
    """The words of a row for each count that's left under three quarters of its minutes."""
    rows = list(rows_of(site["lot"], heights))
    for window, rule, required, before in counts_of({**site, "sample_minutes": 1}):
        due, left = min((required or 0) * site["sample_minutes"], len(before)), 0
        for sun in before:
            if left >= 0.75 * due:
                break
            near = (row for around, row in rows if is_stopped(window, sun, around))
            left += all(sunny(window, [sun], row) for row in near)
        if left < 0.75 * due:
            yield [window["name"], rule or "-", str(due), str(left)]


def check_heights(lot, heights):
    assert list(map(len, heights)) == list(map(len, lot["max_stories"])), heights
    for line, limits in zip(heights, lot["max_stories"]):
        assert all(stories <= limit for stories, limit in zip(line, limits)), heights
    for line, least in zip(heights, lot.get("min_stories", [])):
        assert all(stories >= lowest for stories, lowest in zip(line, least)), heights


def check_area(site, report):
    area = report.stories * site["lot"]["cell_size"] ** 2
    assert f"found: {area:,} {site.get('unit', 'm')}" in report.area, report.area


def check_warnings(site, report):
    expected = list(warnings_for(site, report.heights))
    assert report.warnings == expected, (report.warnings, expected)


def check_sunshine(site, report, traced):
    """Each count is kept, and has its row. The rows go by rule, after the plain counts."""
    rules = [None] + [rule["name"] for rule in site.get("rules", [])]
    by_rule = [(count, after) for rule in rules for count, after in traced if count.rule == rule]
    rows = report.sunshine + report.rule_sunshine
    assert len(rows) == len(by_rule), rows
    for row, (count, after) in zip(rows, by_rule):
        names = [name for name in (count.rule, count.window["name"]) if name is not None]
        required = "-" if count.required is None else str(count.required)
        expected = names + [required, str(len(count.before)), str(len(after))]
        assert row[: len(expected)] == expected, (row, expected)
        assert len(after) >= count.owed, row


def check_no_floor_is_wasted(lot, new_building, traced):
    """Each cell is at its limit, or one more story would take sun that a window is owed."""
    for block in new_building:
        taller = {**block, "height": block["height"] + lot["story_height"]}
        assert block["unused_stories"] == 0 or any(
            sum(not is_stopped(count.window, sun, taller) for sun in after) < count.owed
            for count, after in traced
        ), block


def check(site):
    """Returns the site's report, once it has passed every check."""
    report, lot = program.report_for(site), site["lot"]
    check_heights(lot, report.heights)
    check_area(site, report)
    check_warnings(site, report)

    new_building = list(blocks_of(lot, report.heights))
    traced = [(count, count.after(new_building)) for count in counts_of(site)]
    check_sunshine(site, report, traced)
    check_no_floor_is_wasted(lot, new_building, traced)
    return report


def check_refused(site):
    run = program.run(site)
    assert (run.returncode, run.stdout, run.stderr.count("\n")) == (1, "", 1), run
    assert run.stderr.startswith('sunlot: "min_stories" alone would leave the window'), run
