#!/usr/bin/env python3
"""Retraces the report for a lot of 400 cells among 96 windows: without rules, with two, and with
least heights."""
import random
import sys

sys.dont_write_bytecode = True
import retrace

CELLS, CELL_SIZE, STORY_HEIGHT, MAX_STORIES = 20, 3, 3, 25
LATITUDE, GRID_BEARING, SAMPLE_MINUTES, REQUIRED = 41, -15, 10, 30
BUILDINGS = [
    {"name": "north", "x": [-10, 70], "y": [72, 84], "height": 13},
    {"name": "east", "x": [68, 80], "y": [0, 60], "height": 13},
    {"name": "west", "x": [-22, -10], "y": [0, 60], "height": 13},
    {"name": "tower", "x": [36, 48], "y": [-25, -12], "height": 30},
]


def make_windows():
    rng = random.Random(3)
    for floor in range(4):
        for bay in range(8):
            along = round(7.5 * (bay + rng.random()), 2)
            for side, x, y in [("north", along, 72), ("east", 68, along), ("west", -10, along)]:
                yield {"name": f"{side}-{floor}-{bay}", "x": x, "y": y, "z": 1.5 + 3 * floor}


windows = list(make_windows())
site = {
    "latitude": LATITUDE,
    "grid_bearing": GRID_BEARING,
    "dates": list(retrace.DECLINATIONS),
    "sample_minutes": SAMPLE_MINUTES,
    "required_samples": REQUIRED,
    "lot": {
        "cell_size": CELL_SIZE,
        "story_height": STORY_HEIGHT,
        "max_stories": [[MAX_STORIES] * CELLS] * CELLS,
    },
    "buildings": BUILDINGS,
    "windows": windows,
}

# The three floors below are the largest designs that are known, and a good search needn't find them.
# Few seeds reach them all, and `fixed_seed` in src/search.stet was picked because it does. So a
# change to the search may fall under one by luck alone, and be no worse on other sites.
stories = retrace.check(site).stories

# This is the most that any search has found. Keeping each window's cheapest rays gives about 4,000.
assert stories >= 4318, stories

rules = [
    {"name": "winter", "dates": ["2027-12-21"], "required_samples": 12},
    {"name": "midday", "hours": {"from": "10:00", "to": "14:00"}, "required_samples": 12},
]
stories = retrace.check({**site, "rules": rules}).stories

# This is the most that a search eight times as long has found.
assert stories >= 3487, stories

# A podium of one story, with a street wall of four along the south side.
min_stories = [[1] * CELLS] * (CELLS - 1) + [[4] * CELLS]
stories = retrace.check({**site, "lot": {**site["lot"], "min_stories": min_stories}}).stories

# This too is the most that a search eight times as long has found.
assert stories >= 4166, stories
