// Where a window may be, and which way it may face.
import server/scenarios { CommandResult, run_command }
import ../main { refused, with_tool }
import ../site_text { edited }

const elm_street: Str = embed "../../examples/elm-street.json"

// Two houses that share a wall, north of a lot of three cells.
fn ash_street(windows: [Str]) -> Text {
  """
    \{
      "latitude": 40.7, "dates": ["2027-12-21"], "sample_minutes": 30, "required_samples": 10,
      "lot": \{"cell_size": 5, "story_height": 3, "max_stories": [[6, 6, 6]]},
      "buildings": [
        \{"name": "1 Ash", "x": [-5, 5], "y": [14, 22], "height": 9},
        \{"name": "3 Ash", "x": [5, 15], "y": [14, 22], "height": 9}
      ],
      "windows": [{windows.join(", ")}]
    }
    """
}

test "a window that faces into its own wall is refused" with scenarios {
  advice = `"facing" is in degrees clockwise from the top of the plan`
  parlor = `"x": 19, "y": 39, "z": 1.5, "facing": `
  porch = `{"name": "Shared porch", "x": 5, "y": 14, "z": 1.5, "facing": 0}`
  den = `{"name": "Den", "x": 8, "y": 14, "z": 1.5, "facing": 89}`
  with_tool(() => {
    expect run_command("-", input: edited(elm_street, parlor + "180", parlor + "0"))
      == refused(`the window "4 Elm parlor" faces into "Elm Street row". ` + advice)
    expect run_command("-", input: ash_street([porch]))
      == refused(`the window "Shared porch" faces into "1 Ash" and "3 Ash". ` + advice)
    expect run_command("-", input: ash_street([den]))
      == refused(`the window "Den" faces into "3 Ash". ` + advice)
  })
}

test "a window may face along its wall, out from it, or over a roof" with scenarios {
  input = ash_street([
    `{"name": "Angled bay", "x": 2.2, "y": 14, "z": 1.5, "facing": 135}`,
    `{"name": "Side of a bay", "x": 8.4, "y": 14, "z": 1.5, "facing": 90, "required_samples": 4}`,
    `{"name": "Shared porch", "x": 5, "y": 14, "z": 1.5, "facing": 180}`,
    `{"name": "Back hall", "x": 8, "y": 22, "z": 1.5, "facing": 0}`,
    `{"name": "Roof edge", "x": 8, "y": 22, "z": 9, "facing": 180}`,
  ])

  stdout = """
    Largest floor area found: 225 m², of the 450 m² that the height limits allow

    Allowed heights, in stories of 3 m on cells of 5 m
    1  2  6

    Sunshine, in samples of 30 minutes
    Window         Required  Before  After
    Angled bay           10      16     10
    Side of a bay         4       9      4
    Shared porch         10      18     11
    Back hall            10       0      0  has no sun now
    Roof edge            10      18     16

    Windows that cost the most floor area, as estimated by searching again
    Window        Gained if it's waived  Lost if it's the only one
    Angled bay                   100 m²                     225 m²
    Shared porch                   0 m²                     125 m²

    """

  with_tool(() => { expect run_command("-", input) == CommandResult { stdout } })
}

test "a window that the new building could swallow is refused" with scenarios {
  misplaced = edited(elm_street, `"x": 19, "y": 39, "z": 1.5`, `"x": 19, "y": 19, "z": 1.5`)
  between_cells = `
    {
      "latitude": 40.7, "dates": ["2027-12-21"], "sample_minutes": 30, "required_samples": 10,
      "lot": {"cell_size": 5, "story_height": 3, "max_stories": [[6, 2, 6]]},
      "buildings": [],
      "windows": [{"name": "Attic", "x": 5, "y": 2, "z": 4.5}]
    }
    `

  inside = "would be inside the new building, on"
  advice = "of the lot. Move the window, or give that cell 0 stories"
  with_tool(() => {
    expect run_command("-", input: misplaced)
      == refused("the window \"4 Elm parlor\" {inside} row 2, column 4 {advice}")
    expect run_command("-", input: between_cells)
      == refused("the window \"Attic\" {inside} row 1, column 1 {advice}")
  })
}

test "a window may be on the lot line, on a cell of 0 stories or on a new roof" with scenarios {
  input = `
    {
      "latitude": 40.7, "dates": ["2027-12-21"], "sample_minutes": 30, "required_samples": 10,
      "lot": {"cell_size": 5, "story_height": 3, "max_stories": [[4, 0, 2], [4, 4, 4]]},
      "buildings": [{"name": "Next door", "x": [-6, 0], "y": [0, 10], "height": 6}],
      "windows": [
        {"name": "Lot line", "x": 15, "y": 1.2, "z": 1.5, "facing": 90, "required_samples": 3},
        {"name": "Courtyard", "x": 7.3, "y": 8.6, "z": 0, "required_samples": 6},
        {"name": "Terrace", "x": 12.1, "y": 8.2, "z": 6, "required_samples": 8}
      ]
    }
    `

  stdout = """
    Largest floor area found: 250 m², of the 450 m² that the height limits allow

    Allowed heights, in stories of 3 m on cells of 5 m
    4  .  2
    4  0  0

    Sunshine, in samples of 30 minutes
    Window     Required  Before  After
    Lot line          3       9      9
    Courtyard         6      15      7
    Terrace           8      18     15

    Windows that cost the most floor area, as estimated by searching again
    Window     Gained if it's waived  Lost if it's the only one
    Courtyard                 150 m²                     200 m²
    Terrace                     0 m²                      50 m²

    """

  with_tool(() => { expect run_command("-", input) == CommandResult { stdout } })
}
