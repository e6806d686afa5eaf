// Least heights: what they do to the design and the costs, and when they're refused.
import server/scenarios { CommandResult, run_command }
import ../main { refused, three_windows, with_tool }
import ../site_text { with_min_stories, with_rules }

test "a least height moves the gap to other cells" with scenarios {
  input = `
    {
      "latitude": 40.7, "dates": ["2027-03-20", "2027-12-21"],
      "hours": {"from": "08:00", "to": "16:00"}, "sample_minutes": 30, "required_samples": 18,
      "lot": {
        "cell_size": 10, "story_height": 3,
        "max_stories": [[9, 9, 5, 5]],
        "min_stories": [[0, 0, 3, 0]]
      },
      "buildings": [{"name": "Elm row", "x": [-5, 45], "y": [22, 32], "height": 9}],
      "windows": [
        {"name": "Kitchen", "x": 4, "y": 22, "z": 1.5, "facing": 180},
        {"name": "Parlor", "x": 20, "y": 22, "z": 1.5, "facing": 180}
      ]
    }
    `

  stdout = """
    Largest floor area found: 1,700 m², of the 2,800 m² that the height limits allow

    Allowed heights, in stories of 3 m on cells of 10 m
    5  2  5  5

    Sunshine, in samples of 30 minutes
    Window   Required  Before  After  2027-03-20  2027-12-21
    Kitchen        18      32     23    16 of 16     7 of 16
    Parlor         18      32     19    16 of 16     3 of 16

    Windows that cost the most floor area, as estimated by searching again
    Window   Gained if it's waived  Lost if it's the only one
    Parlor                  700 m²                   1,100 m²
    Kitchen                   0 m²                     400 m²

    """

  with_tool(() => { expect run_command("-", input) == CommandResult { stdout } })
}

test "a least height that equals the limit fixes a cell, in the costs too" with scenarios {
  input = `
    {
      "latitude": 40.7, "dates": ["2027-03-20", "2027-12-21"],
      "hours": {"from": "08:00", "to": "16:00"}, "sample_minutes": 60, "required_samples": 8,
      "lot": {
        "cell_size": 10, "story_height": 3,
        "max_stories": [[5, 5, 7, 8]],
        "min_stories": [[1, 1, 7, 1]]
      },
      "buildings": [{"name": "Elm row", "x": [-5, 45], "y": [22, 32], "height": 9}],
      "windows": [
        {"name": "Kitchen", "x": 5, "y": 22, "z": 4.5, "facing": 180},
        {"name": "Parlor", "x": 26, "y": 22, "z": 4.5, "facing": 180}
      ],
      "rules": [{"name": "Winter", "required_samples": 1, "dates": ["2027-12-21"]}]
    }
    `

  stdout = """
    Largest floor area found: 2,000 m², of the 2,500 m² that the height limits allow

    Allowed heights, in stories of 3 m on cells of 10 m
    5  5  7  3

    Sunshine, in samples of 60 minutes
    Window   Required  Before  After  2027-03-20  2027-12-21
    Kitchen         8      16      8      6 of 8      2 of 8
    Parlor          8      16      8      6 of 8      2 of 8

    Sunshine under each rule
    Rule    Window   Required  Before  After
    Winter  Kitchen         1       8      2
    Winter  Parlor          1       8      2

    Windows that cost the most floor area, as estimated by searching again
    Window  Gained if it's waived  Lost if it's the only one
    Parlor                 500 m²                     500 m²

    Rules that cost the most floor area, as estimated by searching again
    Rule    Gained if it's waived  Lost if it's the only one
    Winter                   0 m²                     200 m²

    """

  with_tool(() => { expect run_command("-", input) == CommandResult { stdout } })
}

test "least heights of 0 change nothing" with scenarios {
  input = `
    {
      "latitude": 40.7, "dates": ["2027-03-20", "2027-12-21"],
      "hours": {"from": "08:00", "to": "16:00"}, "sample_minutes": 60, "required_samples": 9,
      "lot": {"cell_size": 10, "story_height": 3, "max_stories": [[8, 8, 9]]},
      "buildings": [{"name": "Elm row", "x": [-5, 35], "y": [22, 32], "height": 9}],
      "windows": [
        {"name": "Kitchen", "x": 9, "y": 22, "z": 1.5, "facing": 180},
        {"name": "Parlor", "x": 21, "y": 22, "z": 4.5, "facing": 180}
      ]
    }
    `

  stdout = """
    Largest floor area found: 1,600 m², of the 2,500 m² that the height limits allow

    Allowed heights, in stories of 3 m on cells of 10 m
    5  2  9

    Sunshine, in samples of 60 minutes
    Window   Required  Before  After  2027-03-20  2027-12-21
    Kitchen         9      16      9      6 of 8      3 of 8
    Parlor          9      16      9      6 of 8      3 of 8

    Windows that cost the most floor area, as estimated by searching again
    Window   Gained if it's waived  Lost if it's the only one
    Kitchen                 300 m²                     600 m²
    Parlor                  300 m²                     600 m²

    """

  with_zeros = with_min_stories(input, "[[0, 0, 0]]")
  with_tool(() => {
    expect run_command("-", input) == CommandResult { stdout }
    expect run_command("-", input: with_zeros) == CommandResult { stdout }
  })
}

// A lot of two rows, under a winter rule.
fn podium(min_stories: Str, max_stories: Str = "[[5, 7, 6], [7, 7, 0]]") -> Text {
  """
    \{
      "latitude": 40.7, "dates": ["2027-03-20", "2027-12-21"],
      "hours": \{"from": "08:00", "to": "16:00"}, "sample_minutes": 30, "required_samples": 10,
      "lot": \{
        "cell_size": 10, "story_height": 3,
        "max_stories": {max_stories},
        "min_stories": {min_stories}
      },
      "buildings": [\{"name": "Elm row", "x": [-5, 35], "y": [32, 42], "height": 9}],
      "windows": [
        \{"name": "Kitchen", "x": 9, "y": 32, "z": 1.5, "facing": 180},
        \{"name": "Parlor", "x": 22, "y": 32, "z": 4.5, "facing": 180}
      ],
      "rules": [\{"name": "Winter", "required_samples": 6, "dates": ["2027-12-21"]}]
    }
    """
}

test "a podium is kept under a rule" with scenarios {
  input = podium("[[2, 2, 2], [1, 1, 0]]")
  stdout = """
    Largest floor area found: 2,300 m², of the 3,200 m² that the height limits allow

    Allowed heights, in stories of 3 m on cells of 10 m
    2  7  3
    4  7  .

    Sunshine, in samples of 30 minutes
    Window   Required  Before  After  2027-03-20  2027-12-21
    Kitchen        10      32     18    12 of 16     6 of 16
    Parlor         10      32     22    13 of 16     9 of 16

    Sunshine under each rule
    Rule    Window   Required  Before  After
    Winter  Kitchen         6      16      6
    Winter  Parlor          6      16      9

    Windows that cost the most floor area, as estimated by searching again
    Window   Gained if it's waived  Lost if it's the only one
    Kitchen                 600 m²                     600 m²
    Parlor                  300 m²                     300 m²

    Rules that cost the most floor area, as estimated by searching again
    Rule    Gained if it's waived  Lost if it's the only one
    Winter                 900 m²                     900 m²

    """

  with_tool(() => { expect run_command("-", input) == CommandResult { stdout } })
}

test "a slip in the least heights is refused by name" with scenarios {
  with_tool(() => {
    expect run_command("-", input: podium("[[1, 1], [1, 1], [1, 0]]"))
      == refused(`"min_stories" must have the same rows and columns as "max_stories"`)
    expect run_command("-", input: podium("[[1, -1, 1], [1, 1, 0]]"))
      == refused(`"lot.min_stories[0][1]": can't be negative`)
    expect run_command("-", input: podium("[[1, 1, 1], [1, 1, 1]]"))
      == refused(`"min_stories" is 1 at row 2, column 3 of the lot, above its limit of 0`)
    expect run_command("-", input: podium("[[0, 0, 2], [2, 0, 0]]", "[[5, 7, 1], [1, 7, 0]]"))
      == refused(`"min_stories" is 2 at row 1, column 3 of the lot, above its limit of 1`)
  })
}

// In `three_windows`, 2 stories on a cell stop the kitchen's December ray over it, and 4 stop both
// rays.
test "least heights may take the sun that a window can spare, and no more" with scenarios {
  kitchen = `"min_stories" alone would leave the window "Kitchen" `
  winter = `{"name": "Winter", "required_samples": 9, "dates": ["2027-12-21"]}`
  just_enough = with_min_stories(three_windows, "[[2, 2, 1, 0]]")
  too_high = with_min_stories(three_windows, "[[2, 2, 2, 0]]")
  too_high_for_winter = with_min_stories(with_rules(three_windows, winter), "[[0, 2, 0, 0]]")
  with_tool(() => {
    expect run_command("-", input: just_enough).stdout.contains("\n3  3  1  .\n")
    expect run_command("-", input: too_high)
      == refused(kitchen + "3 of the 4 sunny samples that it must keep")
    expect run_command("-", input: too_high_for_winter)
      == refused(kitchen + `2 of the 3 sunny samples that it must keep under the rule "Winter"`)
  })
}

test "a refusal passes over the windows and the rules that are left enough" with scenarios {
  input = `
    {
      "latitude": 45, "dates": ["2027-03-20", "2027-12-21"],
      "hours": {"from": "09:00", "to": "15:00"}, "sample_minutes": 120, "required_samples": 4,
      "lot": {
        "cell_size": 10, "story_height": 3,
        "max_stories": [[6, 5, 8]],
        "min_stories": [[0, 2, 0]]
      },
      "windows": [
        {"name": "Attic", "x": 15, "y": 20, "z": 30, "facing": 180},
        {"name": "Kitchen", "x": 15, "y": 20, "z": 1.5, "facing": 180}
      ],
      "rules": [
        {"name": "Spring", "dates": ["2027-03-20"], "required_samples": 3},
        {"name": "Winter", "dates": ["2027-12-21"], "required_samples": 9}
      ]
    }
    `

  reason = `"min_stories" alone would leave the window "Kitchen" `
    + `2 of the 3 sunny samples that it must keep under the rule "Winter"`
  with_tool(() => { expect run_command("-", input) == refused(reason) })
}
