// Reports for sites that have only plain counts.
import server/scenarios { CommandResult, run_command }
import ../main { with_tool }

test "a site may be in feet, and south of the equator" with scenarios {
  input = `
    {
      "unit": "ft", "latitude": -34, "grid_bearing": 12, "dates": ["2027-03-20", "2027-06-21"],
      "hours": {"from": "09:00", "to": "15:00"}, "sample_minutes": 30, "required_samples": 9,
      "lot": {"cell_size": 22.5, "story_height": 10, "max_stories": [[8, 5, 7, 9]]},
      "buildings": [{"name": "Terrace", "x": [-10, 100], "y": [-70, -40], "height": 30}],
      "windows": [
        {"name": "Kitchen", "x": 35, "y": -40, "z": 5, "facing": 0},
        {"name": "Parlor", "x": 62, "y": -40, "z": 5, "facing": 0}
      ]
    }
    `

  stdout = """
    Largest floor area found: 13,668.75 ft², of the 14,681.25 ft² that the height limits allow

    Allowed heights, in stories of 10 ft on cells of 22.5 ft
    7  5  6  9

    Sunshine, in samples of 30 minutes
    Window   Required  Before  After  2027-03-20  2027-06-21
    Kitchen         9      24      9     7 of 12     2 of 12
    Parlor          9      24      9     9 of 12     0 of 12  loses a whole day's sun

    Windows that cost the most floor area, as estimated by searching again
    Window   Gained if it's waived  Lost if it's the only one
    Parlor              506.25 ft²                1,012.5 ft²
    Kitchen                  0 ft²                 506.25 ft²

    """

  with_tool(() => { expect run_command("-", input) == CommandResult { stdout } })
}

test "twin windows get the same costs, and waiving one gains nothing" with scenarios {
  input = `
    {
      "latitude": 45, "grid_bearing": 9, "dates": ["2027-03-20"],
      "hours": {"from": "09:00", "to": "15:00"}, "sample_minutes": 20, "required_samples": 9,
      "lot": {"cell_size": 8, "story_height": 3, "max_stories": [[6, 8, 9, 9]]},
      "windows": [
        {"name": "Parlor", "x": 20, "y": 18, "z": 1.5, "facing": 180},
        {"name": "Front room", "x": 20, "y": 18, "z": 1.5, "facing": 180}
      ]
    }
    `

  stdout = """
    Largest floor area found: 1,408 m², of the 2,048 m² that the height limits allow

    Allowed heights, in stories of 3 m on cells of 8 m
    6  3  9  4

    Sunshine, in samples of 20 minutes
    Window      Required  Before  After
    Parlor             9      18      9
    Front room         9      18      9

    Windows that cost the most floor area, as estimated by searching again
    Window      Gained if it's waived  Lost if it's the only one
    Parlor                       0 m²                     640 m²
    Front room                   0 m²                     640 m²

    """

  with_tool(() => { expect run_command("-", input) == CommandResult { stdout } })
}

test "in a polar night, the lot is built to its limits" with scenarios {
  input = `
    {
      "latitude": 78, "dates": ["2027-12-21", "2027-01-10"], "required_samples": 8,
      "lot": {"cell_size": 5, "story_height": 3, "max_stories": [[4, 0], [12, 7]]},
      "windows": [{"name": "Kitchen", "x": 5, "y": 16, "z": 1.5, "facing": 180}]
    }
    `

  stdout = """
    Largest floor area found: 575 m², of the 575 m² that the height limits allow

    Allowed heights, in stories of 3 m on cells of 5 m
     4   .
    12   7

    Sunshine, in samples of 15 minutes
    Window   Required  Before  After  2027-12-21  2027-01-10
    Kitchen         8       0      0      0 of 0      0 of 0  has no sun now

    No window costs any floor area.

    """

  with_tool(() => { expect run_command("-", input) == CommandResult { stdout } })
}
