#!/usr/bin/env python3
"""Runs the built program, $PROGRAM, on a lot of 400 cells among 96 windows. Then it traces the
printed heights again, in floating point and by other formulas, and compares the sunshine."""
import json
import os
import random
import subprocess
from math import acos, asin, cos, radians, sin, tau

CELLS, CELL_SIZE, STORY_HEIGHT, MAX_STORIES = 20, 3, 3, 25
LATITUDE, GRID_BEARING, SAMPLE_MINUTES, REQUIRED = 41, -15, 10, 30
DECLINATIONS = {"2027-03-20": -0.13922, "2027-12-21": -23.43344}
BUILDINGS = [
    {"name": "north", "x": [-10, 70], "y": [72, 84], "height": 13},
    {"name": "east", "x": [68, 80], "y": [0, 60], "height": 13},
    {"name": "west", "x": [-22, -10], "y": [0, 60], "height": 13},
    {"name": "tower", "x": [36, 48], "y": [-25, -12], "height": 30},
]


def make_windows():
    rng = random.Random(3)
    for floor in range(4):
        for bay in range(8):
            along = round(7.5 * (bay + rng.random()), 2)
            for side, x, y in [("north", along, 72), ("east", 68, along), ("west", -10, along)]:
                yield {"name": f"{side}-{floor}-{bay}", "x": x, "y": y, "z": 1.5 + 3 * floor}


def sun_directions():
    latitude = radians(LATITUDE)
    for tilt in map(radians, DECLINATIONS.values()):
        for minute in range(SAMPLE_MINUTES // 2, 24 * 60, SAMPLE_MINUTES):
            hour_angle = radians(minute / 4 - 180)
            altitude = asin(sin(latitude) * sin(tilt) + cos(latitude) * cos(tilt) * cos(hour_angle))
            level = cos(altitude)
            azimuth = acos((sin(tilt) - sin(altitude) * sin(latitude)) / (level * cos(latitude)))
            bearing = (azimuth if hour_angle < 0 else tau - azimuth) - radians(GRID_BEARING)
            if altitude > 0:
                yield {"x": level * sin(bearing), "y": level * cos(bearing), "z": sin(altitude)}


def is_stopped(window, sun, block):
    enters, leaves = 1e-9, (block["height"] - window["z"]) / sun["z"]
    for axis in "xy":
        near, far = sorted((wall - window[axis]) / sun[axis] for wall in block[axis])
        enters, leaves = max(enters, near), min(leaves, far)
    return enters < leaves


def sunny(window, suns, blocks):
    return [sun for sun in suns if not any(is_stopped(window, sun, block) for block in blocks)]


def blocks_of(heights):
    for row, line in enumerate(reversed(heights)):
        for column, stories in enumerate(map(int, line.split())):
            assert 0 <= stories <= MAX_STORIES
            yield {
                "x": [column * CELL_SIZE, (column + 1) * CELL_SIZE],
                "y": [row * CELL_SIZE, (row + 1) * CELL_SIZE],
                "height": stories * STORY_HEIGHT,
            }


windows = list(make_windows())
site = {
    "latitude": LATITUDE,
    "grid_bearing": GRID_BEARING,
    "dates": list(DECLINATIONS),
    "sample_minutes": SAMPLE_MINUTES,
    "required_samples": REQUIRED,
    "lot": {
        "cell_size": CELL_SIZE,
        "story_height": STORY_HEIGHT,
        "max_stories": [[MAX_STORIES] * CELLS] * CELLS,
    },
    "buildings": BUILDINGS,
    "windows": windows,
}
report = subprocess.check_output([os.environ["PROGRAM"], "-"], input=json.dumps(site).encode())
area, heights, sunshine, _ = (section.splitlines() for section in report.decode().split("\n\n"))

new_building = list(blocks_of(heights[1:]))
stories = sum(block["height"] for block in new_building) // STORY_HEIGHT
assert len(new_building) == CELLS * CELLS and len(sunshine[2:]) == len(windows)
assert f"found: {stories * CELL_SIZE**2:,} m" in area[0], area

# This is the most that any search has found. Keeping each window's cheapest rays gives about 4,000.
assert stories >= 4318, stories

for window, row in zip(windows, sunshine[2:]):
    before = sunny(window, sun_directions(), BUILDINGS)
    after = sunny(window, before, new_building)
    assert row.split()[:4] == [window["name"], str(REQUIRED), str(len(before)), str(len(after))], row
    assert len(after) >= min(len(before), REQUIRED), row
