// What the order of the site's lists changes, and what it doesn't.
import server/scenarios { CommandResult, run_command }
import ../main { with_tool }

// Its windows, rules and dates are listed as they're written here, or all backward.
fn back_street(is_backward: Bool) -> Text {
  dates = [`"2027-03-20"`, `"2027-12-21"`]
  windows = [
    `{"name": "Parlor", "x": 27, "y": 25, "z": 1.5, "facing": 180}`,
    `{"name": "Kitchen", "x": 8, "y": 25, "z": 1.5, "facing": 180}`,
    `{"name": "Studio", "x": 15, "y": 25, "z": 4.5, "facing": 180}`,
    `{"name": "Back", "x": 10, "y": 35, "z": 1.5}`,
  ]

  rules = [
    `{"name": "December", "dates": ["2027-12-21"], "required_samples": 8}`,
    `{"name": "Midday", "hours": {"from": "11:00", "to": "13:00"}, "required_samples": 6}`,
  ]

  """
    \{
      "latitude": 48, "grid_bearing": -20, "dates": {listed(dates, is_backward)},
      "hours": \{"from": "08:00", "to": "16:00"}, "sample_minutes": 20, "required_samples": 31,
      "lot": \{"cell_size": 8, "story_height": 3, "max_stories": [[10, 10, 10], [10, 10, 10]]},
      "buildings": [\{"name": "Row", "x": [-20, 50], "y": [25, 35], "height": 12}],
      "windows": {listed(windows, is_backward)},
      "rules": {listed(rules, is_backward)}
    }
    """
}

fn listed(items: [Str], is_backward: Bool) -> Text {
  "[" + (if is_backward { items.reversed().join(",\n") } else { items.join(",\n") }) + "]"
}

test "the tables follow the site's order, and the heights and costs don't" with scenarios {
  forward = """
    Largest floor area found: 1,344 m², of the 3,840 m² that the height limits allow

    Allowed heights, in stories of 3 m on cells of 8 m
    1  4  3
    2  6  5

    Sunshine, in samples of 20 minutes
    Window   Required  Before  After  2027-03-20  2027-12-21
    Parlor         31      48     34    24 of 24    10 of 24
    Kitchen        31      48     31    15 of 24    16 of 24
    Studio         31      48     31    23 of 24     8 of 24
    Back           31       0      0      0 of 0      0 of 0  has no sun now

    Sunshine under each rule
    Rule      Window   Required  Before  After
    December  Parlor          8      24     10
    December  Kitchen         8      24     16
    December  Studio          8      24      8
    December  Back            8       0      0  has no sun now
    Midday    Parlor          6      12      6
    Midday    Kitchen         6      12     12
    Midday    Studio          6      12      6
    Midday    Back            6       0      0  has no sun now

    Windows that cost the most floor area, as estimated by searching again
    Window   Gained if it's waived  Lost if it's the only one
    Parlor                  448 m²                   1,408 m²
    Studio                  320 m²                   1,920 m²
    Kitchen                 256 m²                   1,088 m²

    Rules that cost the most floor area, as estimated by searching again
    Rule      Gained if it's waived  Lost if it's the only one
    Midday                   320 m²                   2,176 m²
    December                   0 m²                   1,024 m²

    """

  backward = """
    Largest floor area found: 1,344 m², of the 3,840 m² that the height limits allow

    Allowed heights, in stories of 3 m on cells of 8 m
    1  4  3
    2  6  5

    Sunshine, in samples of 20 minutes
    Window   Required  Before  After  2027-12-21  2027-03-20
    Back           31       0      0      0 of 0      0 of 0  has no sun now
    Studio         31      48     31     8 of 24    23 of 24
    Kitchen        31      48     31    16 of 24    15 of 24
    Parlor         31      48     34    10 of 24    24 of 24

    Sunshine under each rule
    Rule      Window   Required  Before  After
    Midday    Back            6       0      0  has no sun now
    Midday    Studio          6      12      6
    Midday    Kitchen         6      12     12
    Midday    Parlor          6      12      6
    December  Back            8       0      0  has no sun now
    December  Studio          8      24      8
    December  Kitchen         8      24     16
    December  Parlor          8      24     10

    Windows that cost the most floor area, as estimated by searching again
    Window   Gained if it's waived  Lost if it's the only one
    Parlor                  448 m²                   1,408 m²
    Studio                  320 m²                   1,920 m²
    Kitchen                 256 m²                   1,088 m²

    Rules that cost the most floor area, as estimated by searching again
    Rule      Gained if it's waived  Lost if it's the only one
    Midday                   320 m²                   2,176 m²
    December                   0 m²                   1,024 m²

    """

  with_tool(() => {
    expect run_command("-", input: back_street(false)) == CommandResult { stdout: forward }
    expect run_command("-", input: back_street(true)) == CommandResult { stdout: backward }
  })
}
