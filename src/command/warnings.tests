// The warning of sun that's lost between the samples. Cells of 2 m that are sampled once an hour
// let a gap be far narrower than a period.
import server/scenarios { CommandResult, run_command }
import ../main { with_tool }
import ../site_text { edited }

test "a window that keeps its samples but not the sun between them is warned of" with scenarios {
  input = `
    {
      "latitude": 45, "grid_bearing": -8, "dates": ["2027-03-20"],
      "hours": {"from": "09:00", "to": "15:00"}, "sample_minutes": 60, "required_samples": 4,
      "lot": {"cell_size": 2, "story_height": 3, "max_stories": [[8, 8, 8, 8, 8, 8, 8, 8, 8]]},
      "windows": [{"name": "Parlor", "x": 8.2, "y": 8, "z": 1.5, "facing": 180}]
    }
    `

  stdout = """
    Largest floor area found: 196 m², of the 288 m² that the height limits allow

    Allowed heights, in stories of 3 m on cells of 2 m
    3  2  8  8  2  2  8  8  8

    Sunshine, in samples of 60 minutes
    Window  Required  Before  After
    Parlor         4       6      4

    Warning: traced minute by minute, these windows keep less than three quarters of their due
    Window  Rule  Minutes due  Minutes left
    Parlor  -             240           142
    Shorten the samples and raise the counts to match, or use larger cells.

    Windows that cost the most floor area, as estimated by searching again
    Window  Gained if it's waived  Lost if it's the only one
    Parlor                  92 m²                      92 m²

    """

  with_tool(() => { expect run_command("-", input) == CommandResult { stdout } })
}

test "warnings go by window, with the plain count before the rules" with scenarios {
  input = `
    {
      "latitude": 40, "grid_bearing": -8, "dates": ["2027-03-20", "2027-12-21"],
      "hours": {"from": "09:00", "to": "15:00"}, "sample_minutes": 60, "required_samples": 4,
      "lot": {"cell_size": 2, "story_height": 3, "max_stories": [[8, 8, 8, 8, 8, 8, 8, 8, 8]]},
      "windows": [
        {"name": "Parlor", "x": 10.7, "y": 11, "z": 1.5, "facing": 180},
        {"name": "Kitchen", "x": 11.7, "y": 8, "z": 1.5, "facing": 180}
      ],
      "rules": [
        {"name": "December", "required_samples": 2, "dates": ["2027-12-21"]},
        {"name": "Midday", "required_samples": 1, "hours": {"from": "11:00", "to": "13:00"}}
      ]
    }
    `

  stdout = """
    Largest floor area found: 212 m², of the 288 m² that the height limits allow

    Allowed heights, in stories of 3 m on cells of 2 m
    8  8  1  3  8  8  1  8  8

    Sunshine, in samples of 60 minutes
    Window   Required  Before  After  2027-03-20  2027-12-21
    Parlor          4      12      5      3 of 6      2 of 6
    Kitchen         4      12      4      2 of 6      2 of 6

    Sunshine under each rule
    Rule      Window   Required  Before  After
    December  Parlor          2       6      2
    December  Kitchen         2       6      2
    Midday    Parlor          1       4      1
    Midday    Kitchen         1       4      1

    Warning: traced minute by minute, these windows keep less than three quarters of their due
    Window   Rule      Minutes due  Minutes left
    Parlor   December          120            52
    Kitchen  -                 240           151
    Kitchen  December          120            56
    Shorten the samples and raise the counts to match, or use larger cells.

    Windows that cost the most floor area, as estimated by searching again
    Window   Gained if it's waived  Lost if it's the only one
    Parlor                   20 m²                      56 m²
    Kitchen                  20 m²                      56 m²

    Rules that cost the most floor area, as estimated by searching again
    Rule      Gained if it's waived  Lost if it's the only one
    December                   4 m²                      56 m²
    Midday                     0 m²                      28 m²

    """

  with_tool(() => { expect run_command("-", input) == CommandResult { stdout } })
}

test "a window that keeps exactly three quarters of its minutes gets no warning" with scenarios {
  input = `
    {
      "latitude": 50, "grid_bearing": 0, "dates": ["2027-03-20"],
      "hours": {"from": "09:00", "to": "15:00"}, "sample_minutes": 60, "required_samples": 3,
      "lot": {
        "cell_size": 2, "story_height": 3,
        "max_stories": [[8, 8, 8, 8, 0, 0, 8, 0, 8]],
        "min_stories": [[8, 8, 8, 8, 0, 0, 8, 0, 8]]
      },
      "windows": [{"name": "Parlor", "x": 9.2, "y": 11, "z": 1.5, "facing": 180}]
    }
    `

  stdout = """
    Largest floor area found: 192 m², of the 192 m² that the height limits allow

    Allowed heights, in stories of 3 m on cells of 2 m
    8  8  8  8  .  .  8  .  8

    Sunshine, in samples of 60 minutes
    Window  Required  Before  After
    Parlor         3       6      3

    No window costs any floor area.

    """

  with_tool(() => { expect run_command("-", input) == CommandResult { stdout } })
}

test "a window is due no more minutes than it has today, whatever its count" with scenarios {
  input = `
    {
      "latitude": 45, "grid_bearing": 5, "dates": ["2027-03-20"],
      "hours": {"from": "09:00", "to": "15:00"}, "sample_minutes": 60, "required_samples": 10,
      "lot": {"cell_size": 2, "story_height": 3, "max_stories": [[8, 8, 8, 8, 8, 8, 8, 8, 8]]},
      "buildings": [{"name": "Tower", "x": [3, 11], "y": [-8, -2], "height": 40}],
      "windows": [{"name": "Parlor", "x": 8.2, "y": 11, "z": 1.5, "facing": 180}]
    }
    `

  stdout = """
    Largest floor area found: 208 m², of the 288 m² that the height limits allow

    Allowed heights, in stories of 3 m on cells of 2 m
    3  3  8  8  8  3  8  3  8

    Sunshine, in samples of 60 minutes
    Window  Required  Before  After
    Parlor        10       5      5  already below, loses none

    Warning: traced minute by minute, these windows keep less than three quarters of their due
    Window  Rule  Minutes due  Minutes left
    Parlor  -             261           167
    Shorten the samples and raise the counts to match, or use larger cells.

    Windows that cost the most floor area, as estimated by searching again
    Window  Gained if it's waived  Lost if it's the only one
    Parlor                  80 m²                      80 m²

    """

  largest = edited(input, `"required_samples": 10`, "\"required_samples\": {Int.max_value()}")
  with_tool(() => {
    expect run_command("-", input) == CommandResult { stdout }
    expect run_command("-", input: largest).stdout
      .contains("Parlor  -             261           167")
  })
}

test "a window that has sun only between the samples can still be warned of" with scenarios {
  input = `
    {
      "latitude": 45, "dates": ["2027-12-21"],
      "hours": {"from": "10:00", "to": "14:00"}, "sample_minutes": 120, "required_samples": 1,
      "lot": {"cell_size": 10, "story_height": 3, "max_stories": [[8, 8]]},
      "buildings": [
        {"name": "West flats", "x": [-20, 9], "y": [12, 16], "height": 20},
        {"name": "East flats", "x": [12, 40], "y": [12, 16], "height": 20}
      ],
      "windows": [{"name": "Alley", "x": 10.2, "y": 24, "z": 1.5, "facing": 180}]
    }
    `

  stdout = """
    Largest floor area found: 1,600 m², of the 1,600 m² that the height limits allow

    Allowed heights, in stories of 3 m on cells of 10 m
    8  8

    Sunshine, in samples of 120 minutes
    Window  Required  Before  After
    Alley          1       0      0  has no sun now

    Warning: traced minute by minute, these windows keep less than three quarters of their due
    Window  Rule  Minutes due  Minutes left
    Alley   -              58             0
    Shorten the samples and raise the counts to match, or use larger cells.

    No window costs any floor area.

    """

  with_tool(() => { expect run_command("-", input) == CommandResult { stdout } })
}
