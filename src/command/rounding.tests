// Refusals that the rounding of a size may have caused.
import server/scenarios { run_command }
import ../main { refused, with_tool }

fn building_at_20(cell_size: F64) -> Text {
  """
    \{
      "latitude": 40, "dates": ["2027-03-20"], "required_samples": 5,
      "lot": \{"cell_size": {cell_size}, "story_height": 3, "max_stories": [[3, 3, 3]]},
      "buildings": [\{"name": "Next door", "x": [20, 30], "y": [0, 10], "height": 9}],
      "windows": [\{"name": "Parlor", "x": 10, "y": 20, "z": 1.5, "facing": 180}]
    }
    """
}

fn window_at_20(cell_size: F64) -> Text {
  """
    \{
      "latitude": 40, "dates": ["2027-03-20"], "required_samples": 5,
      "lot": \{"cell_size": {cell_size}, "story_height": 3, "max_stories": [[3, 3, 3]]},
      "windows": [\{"name": "Side", "x": 20, "y": 3, "z": 1.5, "facing": 270}]
    }
    """
}

test "a refusal that a rounded cell size may have caused says so" with scenarios {
  place = "on row 1, column 3 of the lot"
  stands = "the building \"Next door\" stands {place}. "
    + "Give that cell 0 stories if the building stays, or leave the building out"
  inside = "the window \"Side\" would be inside the new building, {place}. "
    + "Move the window, or give that cell 0 stories"
  rounded = `. "cell_size" was rounded to 6.667, which may be the cause`
  with_tool(() => {
    expect run_command("-", input: building_at_20(6.6666666)) == refused(stands + rounded)
    expect run_command("-", input: window_at_20(6.6666666)) == refused(inside + rounded)
    expect run_command("-", input: building_at_20(6.667)) == refused(stands)
    expect run_command("-", input: window_at_20(6.667)) == refused(inside)
    expect run_command("-", input: building_at_20(6.666)).exit_code == 0
    expect run_command("-", input: window_at_20(6.666)).exit_code == 0
  })
}

test "a window's refusal names a rounded story height" with scenarios {
  input = `
    {
      "latitude": 40, "dates": ["2027-03-20"], "required_samples": 5,
      "lot": {"cell_size": 5, "story_height": 2.6666666, "max_stories": [[3, 3]]},
      "windows": [{"name": "Roof garden", "x": 7, "y": 2, "z": 8}]
    }
    `

  reason = `the window "Roof garden" would be inside the new building, `
    + "on row 1, column 2 of the lot. Move the window, or give that cell 0 stories. "
    + `"story_height" was rounded to 2.667, which may be the cause`
  with_tool(() => { expect run_command("-", input) == refused(reason) })
}
