#!/usr/bin/env python3
"""Times the built program, $PROGRAM, on the README's lot of 1,600 cells among 300 windows. It takes
two minutes, so the gate doesn't run it: PROGRAM=tmp/main slow/large_lot.py"""
import random
import sys
import time
from pathlib import Path

sys.dont_write_bytecode = True
sys.path.insert(0, str(Path(__file__).resolve().parent.parent / "test"))
import program

# For each seed, the area in m² that a search of over five minutes found.
KNOWN_AREAS = {3: 163_953, 1: 165_222}


def make_site(cells, bays, floors, seed):
    rng, side = random.Random(seed), 3 * cells
    windows = []
    for floor in range(floors):
        for bay in range(bays):
            along = round(side / bays * (bay + rng.random()), 2)
            for wall, x, y in [("n", along, side + 12), ("e", side + 8, along), ("w", -10, along)]:
                windows.append({"name": f"{wall}-{floor}-{bay}", "x": x, "y": y, "z": 1.5 + 3 * floor})
    return {
        "latitude": 41,
        "grid_bearing": -15,
        "dates": ["2027-03-20", "2027-12-21"],
        "sample_minutes": 10,
        "required_samples": 30,
        "lot": {"cell_size": 3, "story_height": 3, "max_stories": [[25] * cells] * cells},
        "buildings": [
            {"name": "n", "x": [-10, side + 10], "y": [side + 12, side + 24], "height": 20},
            {"name": "e", "x": [side + 8, side + 20], "y": [0, side], "height": 20},
            {"name": "w", "x": [-22, -10], "y": [0, side], "height": 20},
        ],
        "windows": windows,
    }


def timed_area(site, timeout=None):
    """Returns the area, and the seconds that it took."""
    start = time.monotonic()
    report = program.report_for(site, timeout)
    return int(report.area.split()[4].replace(",", "")), time.monotonic() - start


# The lot of 400 cells measures the machine. Where it takes 3 seconds, the large one may take 90.
_, small_seconds = timed_area(make_site(20, 8, 4, 3))
for seed, known in KNOWN_AREAS.items():
    area, seconds = timed_area(make_site(40, 20, 5, seed), timeout=30 * small_seconds)
    print(f"seed {seed}: {area:,} m² in {seconds:.0f} s, where 400 cells took {small_seconds:.1f} s")
    assert area >= 0.995 * known, area
