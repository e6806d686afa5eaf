"""Runs the built program, $PROGRAM, on a site, and takes its report apart."""
import json
import os
import subprocess
from typing import NamedTuple

WARNING = "Warning: traced minute by minute, these windows keep less than three quarters of their due"


class Report(NamedTuple):
    """Each table is a list of rows without its headings, and each row is a list of words."""

    area: str  # The whole first line.
    heights: list
    sunshine: list
    rule_sunshine: list
    warnings: list
    window_costs: list
    rule_costs: list

    @property
    def stories(self):
        return sum(map(sum, self.heights))


def run(site, timeout=None):
    command, text = [os.environ["PROGRAM"], "-"], json.dumps(site)
    return subprocess.run(command, input=text, capture_output=True, encoding="utf-8", timeout=timeout)


def report_for(site, timeout=None):
    """The program has to succeed, and print the sections that the site calls for, in order."""
    result = run(site, timeout)
    assert result.returncode == 0, result
    area, grid, *tables = (section.splitlines() for section in result.stdout.split("\n\n"))

    def next_table():
        return [row.split() for row in tables.pop(0)[2:]]

    sunshine = next_table()
    rule_sunshine = next_table() if site.get("rules") else []
    warnings = []
    if tables[0][0] == WARNING:
        *warnings, _advice = next_table()
        assert warnings, result.stdout
    window_costs = next_table()
    rule_costs = next_table() if site.get("rules") else []
    assert not tables, tables

    heights = [[0 if label == "." else int(label) for label in line.split()] for line in grid[1:]]
    return Report(area[0], heights, sunshine, rule_sunshine, warnings, window_costs, rule_costs)
