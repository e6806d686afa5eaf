// Rules for certain dates, hours and windows: their tables, their costs and their refusals.
import server/scenarios { CommandResult, run_command }
import ../main { refused, three_windows, with_tool }
import ../site_text { with_rules }

// A row of houses north of a lot of four cells.
fn two_windows_under(rule: Str) -> Text {
  """
    \{
      "latitude": 40.7, "dates": ["2027-03-20", "2027-12-21"],
      "hours": \{"from": "08:00", "to": "16:00"}, "sample_minutes": 30, "required_samples": 14,
      "lot": \{"cell_size": 10, "story_height": 3, "max_stories": [[6, 7, 5, 8]]},
      "buildings": [\{"name": "Elm row", "x": [-5, 45], "y": [22, 32], "height": 9}],
      "windows": [
        \{"name": "Kitchen", "x": 11, "y": 22, "z": 1.5, "facing": 180},
        \{"name": "Parlor", "x": 26, "y": 22, "z": 1.5, "facing": 180}
      ],
      "rules": [{rule}]
    }
    """
}

test "a winter rule is kept beside the plain count, and has its own tables" with scenarios {
  input = two_windows_under(`{"name": "Winter", "dates": ["2027-12-21"], "required_samples": 4}`)
  stdout = """
    Largest floor area found: 1,800 m², of the 2,600 m² that the height limits allow

    Allowed heights, in stories of 3 m on cells of 10 m
    6  2  2  8

    Sunshine, in samples of 30 minutes
    Window   Required  Before  After  2027-03-20  2027-12-21
    Kitchen        14      32     15     8 of 16     7 of 16
    Parlor         14      32     17    10 of 16     7 of 16

    Sunshine under each rule
    Rule    Window   Required  Before  After
    Winter  Kitchen         4      16      7
    Winter  Parlor          4      16      7

    Windows that cost the most floor area, as estimated by searching again
    Window   Gained if it's waived  Lost if it's the only one
    Parlor                  400 m²                     500 m²
    Kitchen                 300 m²                     400 m²

    Rules that cost the most floor area, as estimated by searching again
    Rule    Gained if it's waived  Lost if it's the only one
    Winter                 400 m²                     700 m²

    """

  with_tool(() => { expect run_command("-", input) == CommandResult { stdout } })
}

test "a rule with a slip in its windows, dates or hours is refused by name" with scenarios {
  playtime = `{"name": "Playtime", "windows": ["Kitchen", "Parlour"], "required_samples": 4}`
  midwinter = `{"name": "Midwinter", "dates": ["2027-12-22"], "required_samples": 4}`
  lunch = `{"name": "Lunch", "hours": {"from": "12:00", "to": "12:15"}, "required_samples": 1}`
  advice = "A sample is taken in the middle of its period"
  with_tool(() => {
    expect run_command("-", input: two_windows_under(playtime))
      == refused(`the rule "Playtime" lists "Parlour", which isn't one of the site's windows`)
    expect run_command("-", input: two_windows_under(midwinter))
      == refused(`the rule "Midwinter" lists "2027-12-22", which isn't one of the site's dates`)
    expect run_command("-", input: two_windows_under(lunch))
      == refused(`the rule "Lunch" counts no sample with the sun up. ` + advice)
  })
}

test "a window may be already below a rule's count, or have none of its sun" with scenarios {
  input = `
    {
      "latitude": 40.7, "dates": ["2027-03-20", "2027-12-21"],
      "hours": {"from": "08:00", "to": "16:00"}, "sample_minutes": 30, "required_samples": 6,
      "lot": {"cell_size": 10, "story_height": 3, "max_stories": [[6, 9, 5, 7]]},
      "buildings": [
        {"name": "Elm row", "x": [-5, 45], "y": [22, 32], "height": 9},
        {"name": "Tower", "x": [45, 75], "y": [-30, -10], "height": 26},
        {"name": "Shop", "x": [-20, -8], "y": [0, 15], "height": 5}
      ],
      "windows": [
        {"name": "Kitchen", "x": 5, "y": 22, "z": 1.5, "facing": 180},
        {"name": "Parlor", "x": 31, "y": 22, "z": 4.5, "facing": 180},
        {"name": "Shop west", "x": -20, "y": 8, "z": 1.5, "facing": 270}
      ],
      "rules": [
        {"name": "Winter morning", "required_samples": 4,
         "dates": ["2027-12-21"], "hours": {"from": "09:00", "to": "12:00"}}
      ]
    }
    `

  stdout = """
    Largest floor area found: 1,200 m², of the 2,700 m² that the height limits allow

    Allowed heights, in stories of 3 m on cells of 10 m
    2  2  5  3

    Sunshine, in samples of 30 minutes
    Window     Required  Before  After  2027-03-20  2027-12-21
    Kitchen           6      28     28    16 of 16    12 of 12
    Parlor            6      26     20    16 of 16     4 of 10
    Shop west         6      16     16      8 of 8      8 of 8

    Sunshine under each rule
    Rule            Window     Required  Before  After
    Winter morning  Kitchen           4       5      5
    Winter morning  Parlor            4       2      2  already below, loses none
    Winter morning  Shop west         4       0      0  has no sun now

    Windows that cost the most floor area, as estimated by searching again
    Window   Gained if it's waived  Lost if it's the only one
    Kitchen               1,100 m²                   1,100 m²
    Parlor                  400 m²                     400 m²

    Rules that cost the most floor area, as estimated by searching again
    Rule            Gained if it's waived  Lost if it's the only one
    Winter morning               1,500 m²                   1,500 m²

    """

  with_tool(() => { expect run_command("-", input) == CommandResult { stdout } })
}

test "a rule in a polar night, or one that requires nothing, costs nothing" with scenarios {
  input = `
    {
      "latitude": 69.6, "dates": ["2027-03-20", "2027-12-21"],
      "hours": {"from": "08:00", "to": "16:00"}, "sample_minutes": 30, "required_samples": 7,
      "lot": {"cell_size": 10, "story_height": 3, "max_stories": [[6, 9, 5, 7]]},
      "buildings": [{"name": "Elm row", "x": [-5, 45], "y": [22, 32], "height": 9}],
      "windows": [
        {"name": "Kitchen", "x": 5, "y": 22, "z": 1.5, "facing": 180},
        {"name": "Parlor", "x": 31, "y": 22, "z": 4.5, "facing": 180}
      ],
      "rules": [
        {"name": "Winter", "required_samples": 4, "dates": ["2027-12-21"]},
        {"name": "Noon, for the record", "required_samples": 0,
         "hours": {"from": "11:00", "to": "13:00"}, "windows": ["Parlor"]}
      ]
    }
    `

  stdout = """
    Largest floor area found: 1,700 m², of the 2,700 m² that the height limits allow

    Allowed heights, in stories of 3 m on cells of 10 m
    1  9  5  2

    Sunshine, in samples of 30 minutes
    Window   Required  Before  After  2027-03-20  2027-12-21
    Kitchen         7      16     10    10 of 16      0 of 0
    Parlor          7      16      8     8 of 16      0 of 0

    Sunshine under each rule
    Rule                  Window   Required  Before  After
    Winter                Kitchen         4       0      0  has no sun now
    Winter                Parlor          4       0      0  has no sun now
    Noon, for the record  Parlor          0       4      2

    Windows that cost the most floor area, as estimated by searching again
    Window   Gained if it's waived  Lost if it's the only one
    Kitchen                 500 m²                     500 m²
    Parlor                  500 m²                     500 m²

    No rule costs any floor area.

    """

  with_tool(() => { expect run_command("-", input) == CommandResult { stdout } })
}

test "rules may overlap, and cover windows that have no plain count" with scenarios {
  input = `
    {
      "latitude": 40.7, "dates": ["2027-03-20", "2027-12-21"],
      "hours": {"from": "08:00", "to": "16:00"}, "sample_minutes": 60,
      "lot": {"cell_size": 10, "story_height": 3, "max_stories": [[6, 9, 9, 6]]},
      "buildings": [{"name": "Elm row", "x": [-5, 45], "y": [22, 32], "height": 9}],
      "windows": [
        {"name": "Kitchen", "x": 9, "y": 22, "z": 1.5, "facing": 180},
        {"name": "Parlor", "x": 33, "y": 22, "z": 4.5, "facing": 180},
        {"name": "Nursery", "x": 22, "y": 22, "z": 1.5, "facing": 180, "required_samples": 6}
      ],
      "rules": [
        {"name": "Year", "required_samples": 6, "windows": ["Parlor", "Kitchen"]},
        {"name": "Playtime", "required_samples": 4,
         "hours": {"from": "10:30", "to": "13:30"}, "windows": ["Nursery"]},
        {"name": "Winter morning", "required_samples": 1,
         "dates": ["2027-12-21"], "hours": {"from": "08:00", "to": "12:00"}}
      ]
    }
    `

  stdout = """
    Largest floor area found: 1,800 m², of the 3,000 m² that the height limits allow

    Allowed heights, in stories of 3 m on cells of 10 m
    6  9  1  2

    Sunshine, in samples of 60 minutes
    Window   Required  Before  After  2027-03-20  2027-12-21
    Kitchen         -      16      6      4 of 8      2 of 8
    Parlor          -      16     13      7 of 8      6 of 8
    Nursery         6      16      8      5 of 8      3 of 8

    Sunshine under each rule
    Rule            Window   Required  Before  After
    Year            Kitchen         6      16      6
    Year            Parlor          6      16     13
    Playtime        Nursery         4       6      4
    Winter morning  Kitchen         1       4      1
    Winter morning  Parlor          1       4      4
    Winter morning  Nursery         1       4      3

    Warning: traced minute by minute, these windows keep less than three quarters of their due
    Window   Rule            Minutes due  Minutes left
    Kitchen  Winter morning           60            30
    Shorten the samples and raise the counts to match, or use larger cells.

    Windows that cost the most floor area, as estimated by searching again
    Window   Gained if it's waived  Lost if it's the only one
    Nursery                 500 m²                   1,000 m²
    Kitchen                 200 m²                     700 m²

    Rules that cost the most floor area, as estimated by searching again
    Rule            Gained if it's waived  Lost if it's the only one
    Winter morning                 100 m²                   1,100 m²
    Playtime                       100 m²                   1,000 m²
    Year                             0 m²                     200 m²

    """

  with_tool(() => { expect run_command("-", input) == CommandResult { stdout } })
}

test "a window with no plain count and no rule is refused by name" with scenarios {
  input = `
    {
      "latitude": 40.7, "dates": ["2027-03-20", "2027-12-21"],
      "hours": {"from": "08:00", "to": "16:00"}, "sample_minutes": 30,
      "lot": {"cell_size": 10, "story_height": 3, "max_stories": [[6, 7, 5, 8]]},
      "buildings": [{"name": "Elm row", "x": [-5, 45], "y": [22, 32], "height": 9}],
      "windows": [
        {"name": "Kitchen", "x": 11, "y": 22, "z": 1.5, "facing": 180},
        {"name": "Parlor", "x": 26, "y": 22, "z": 1.5, "facing": 180}
      ],
      "rules": [
        {"name": "Winter", "required_samples": 4, "dates": ["2027-12-21"], "windows": ["Kitchen"]}
      ]
    }
    `

  advice = `"required_samples", its own or the site's, or a rule that covers it`
  with_tool(() => {
    expect run_command("-", input) == refused(`the window "Parlor" needs ` + advice)
  })
}

test "an empty list of rules changes nothing" with scenarios {
  with_tool(() => {
    expect run_command("-", input: with_rules(three_windows, ""))
      == run_command("-", input: three_windows)
  })
}

test "a slip in a rule is refused before a building on the lot" with scenarios {
  input = `
    {
      "latitude": 40, "dates": ["2027-03-20"],
      "hours": {"from": "09:00", "to": "15:00"}, "required_samples": 5,
      "lot": {"cell_size": 5, "story_height": 3, "max_stories": [[3, 3]]},
      "buildings": [{"name": "Shed", "x": [2, 4], "y": [1, 3], "height": 3}],
      "windows": [{"name": "Kitchen", "x": 5, "y": 16, "z": 1.5, "facing": 180}],
      "rules": [
        {"name": "Breakfast", "hours": {"from": "08:00", "to": "10:00"}, "required_samples": 2}
      ]
    }
    `

  reason = `the rule "Breakfast" has hours that reach outside the site's`
  with_tool(() => { expect run_command("-", input) == refused(reason) })
}
