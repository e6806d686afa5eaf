// These tests run the real main on a simulated machine. So do those in command/, which has a file
// for each subject.
import server/scenarios { CommandResult, run_command }
import ./site_text { edited }

// The samples are at 10:00, 12:00 and 14:00. The kitchen's rays cross one cell each, and by hand
// they're 11.1, 11.5 and 11.1 m high there in March, and 4.7, 5.5 and 4.7 m high in December. The
// kitchen needs four of the six, and the cheapest are those over the two lower cells.
pub const three_windows = `
  {
    "latitude": 45, "dates": ["2027-03-20", "2027-12-21"],
    "hours": {"from": "09:00", "to": "15:00"}, "sample_minutes": 120, "required_samples": 4,
    "lot": {"cell_size": 10, "story_height": 3, "max_stories": [[6, 5, 8, 0]]},
    "windows": [
      {"name": "Cellar", "x": 15, "y": 30, "z": 0, "facing": 0},
      {"name": "Kitchen", "x": 15, "y": 20, "z": 1.5, "facing": 180},
      {"name": "Attic", "x": 15, "y": 20, "z": 30, "facing": 90}
    ]
  }
  `

pub fn refused(reason: Str) -> CommandResult {
  CommandResult { exit_code: 1, stderr: "sunlot: {reason}\n" }
}

pub fn with_tool(scene: fn()) {
  scenarios.run(main, autostart: false, files: [("site.json", three_windows)], scene)
}

test "it prints the whole report, from a file or standard input" with scenarios {
  stdout = """
    Largest floor area found: 1,000 m², of the 1,900 m² that the height limits allow

    Allowed heights, in stories of 3 m on cells of 10 m
    1  1  8  .

    Sunshine, in samples of 120 minutes
    Window   Required  Before  After  2027-03-20  2027-12-21
    Cellar          4       0      0      0 of 0      0 of 0  has no sun now
    Kitchen         4       6      4      2 of 3      2 of 3
    Attic           4       2      2      1 of 1      1 of 1  already below, loses none

    Windows that cost the most floor area, as estimated by searching again
    Window   Gained if it's waived  Lost if it's the only one
    Kitchen                 900 m²                     900 m²

    """

  with_tool(() => {
    expect run_command("site.json") == CommandResult { stdout }
    expect run_command("-", input: three_windows) == CommandResult { stdout }
  })
}

test "each kind of mistake has its exit code" with scenarios {
  with_tool(() => {
    expect run_command("-", input: edited(three_windows, "Attic", "Cellar"))
      == CommandResult { exit_code: 1, stderr: "sunlot: two windows are named \"Cellar\"\n" }
    expect run_command("x")
      == CommandResult { exit_code: 2, stderr: "sunlot: \"x\": no such file or folder\n" }
    expect run_command("").exit_code == 2
  })
}

// Its windows, rules and dates are listed as they're written here, or all backward.
fn back_street(is_backward: Bool) -> Text {
  dates = [`"2027-03-20"`, `"2027-12-21"`]
  windows = [
    `{"name": "Parlor", "x": 27, "y": 25, "z": 1.5, "facing": 180}`,
    `{"name": "Kitchen", "x": 8, "y": 25, "z": 1.5, "facing": 180}`,
    `{"name": "Studio", "x": 15, "y": 25, "z": 4.5, "facing": 180}`,
    `{"name": "Back", "x": 10, "y": 35, "z": 1.5}`,
  ]

  rules = [
    `{"name": "December", "dates": ["2027-12-21"], "required_samples": 8}`,
    `{"name": "Midday", "hours": {"from": "11:00", "to": "13:00"}, "required_samples": 6}`,
  ]

  [
    `{"latitude": 48, "grid_bearing": -20, "hours": {"from": "08:00", "to": "16:00"},`,
    `"lot": {"cell_size": 8, "story_height": 3, "max_stories": [[10, 10, 10], [10, 10, 10]]},`,
    `"buildings": [{"name": "Row", "x": [-20, 50], "y": [25, 35], "height": 12}],`,
    `"dates": ` + listed(dates, is_backward) + `, "sample_minutes": 20, "required_samples": 31,`,
    `"windows": ` + listed(windows, is_backward) + `, "rules": ` + listed(rules, is_backward) + "}",
  ].join("\n")
}

fn listed(items: [Str], is_backward: Bool) -> Text {
  "[" + (if is_backward { items.reversed().join(",\n") } else { items.join(",\n") }) + "]"
}

test "the tables follow the site's order, and the heights and costs don't" with scenarios {
  forward = """
    Largest floor area found: 1,344 m², of the 3,840 m² that the height limits allow

    Allowed heights, in stories of 3 m on cells of 8 m
    1  4  3
    2  6  5

    Sunshine, in samples of 20 minutes
    Window   Required  Before  After  2027-03-20  2027-12-21
    Parlor         31      48     34    24 of 24    10 of 24
    Kitchen        31      48     31    15 of 24    16 of 24
    Studio         31      48     31    23 of 24     8 of 24
    Back           31       0      0      0 of 0      0 of 0  has no sun now

    Sunshine under each rule
    Rule      Window   Required  Before  After
    December  Parlor          8      24     10
    December  Kitchen         8      24     16
    December  Studio          8      24      8
    December  Back            8       0      0  has no sun now
    Midday    Parlor          6      12      6
    Midday    Kitchen         6      12     12
    Midday    Studio          6      12      6
    Midday    Back            6       0      0  has no sun now

    Windows that cost the most floor area, as estimated by searching again
    Window   Gained if it's waived  Lost if it's the only one
    Parlor                  448 m²                   1,408 m²
    Studio                  320 m²                   1,920 m²
    Kitchen                 256 m²                   1,088 m²

    Rules that cost the most floor area, as estimated by searching again
    Rule      Gained if it's waived  Lost if it's the only one
    Midday                   320 m²                   2,176 m²
    December                   0 m²                   1,024 m²

    """

  backward = """
    Largest floor area found: 1,344 m², of the 3,840 m² that the height limits allow

    Allowed heights, in stories of 3 m on cells of 8 m
    1  4  3
    2  6  5

    Sunshine, in samples of 20 minutes
    Window   Required  Before  After  2027-12-21  2027-03-20
    Back           31       0      0      0 of 0      0 of 0  has no sun now
    Studio         31      48     31     8 of 24    23 of 24
    Kitchen        31      48     31    16 of 24    15 of 24
    Parlor         31      48     34    10 of 24    24 of 24

    Sunshine under each rule
    Rule      Window   Required  Before  After
    Midday    Back            6       0      0  has no sun now
    Midday    Studio          6      12      6
    Midday    Kitchen         6      12     12
    Midday    Parlor          6      12      6
    December  Back            8       0      0  has no sun now
    December  Studio          8      24      8
    December  Kitchen         8      24     16
    December  Parlor          8      24     10

    Windows that cost the most floor area, as estimated by searching again
    Window   Gained if it's waived  Lost if it's the only one
    Parlor                  448 m²                   1,408 m²
    Studio                  320 m²                   1,920 m²
    Kitchen                 256 m²                   1,088 m²

    Rules that cost the most floor area, as estimated by searching again
    Rule      Gained if it's waived  Lost if it's the only one
    Midday                   320 m²                   2,176 m²
    December                   0 m²                   1,024 m²

    """

  with_tool(() => {
    expect run_command("-", input: back_street(false)) == CommandResult { stdout: forward }
    expect run_command("-", input: back_street(true)) == CommandResult { stdout: backward }
  })
}

test "a refusal that a rounded cell size may have caused says so" with scenarios {
  lot = [
    `{"latitude": 40, "dates": ["2027-03-20"], "required_samples": 5,`,
    `"lot": {"cell_size": 6.6666666, "story_height": 3, "max_stories": [[3, 3, 3]]},`,
  ].join("\n")

  next_door = lot
    + `"buildings": [{"name": "Next door", "x": [20, 30], "y": [0, 10], "height": 9}],`
    + `"windows": [{"name": "Parlor", "x": 10, "y": 20, "z": 1.5, "facing": 180}]}`
  side = lot + `"windows": [{"name": "Side", "x": 20, "y": 3, "z": 1.5, "facing": 270}]}`

  place = "on row 1, column 3 of the lot"
  stands = "the building \"Next door\" stands {place}. "
    + "Give that cell 0 stories if the building stays, or leave the building out"
  inside = "the window \"Side\" would be inside the new building, {place}. "
    + "Move the window, or give that cell 0 stories"
  rounded = `. "cell_size" was rounded to 6.667, which may be the cause`
  with_tool(() => {
    expect run_command("-", input: next_door) == refused(stands + rounded)
    expect run_command("-", input: side) == refused(inside + rounded)
    expect run_command("-", input: next_door.replace("6.6666666", "6.667")) == refused(stands)
    expect run_command("-", input: side.replace("6.6666666", "6.667")) == refused(inside)
    expect run_command("-", input: next_door.replace("6.6666666", "6.666")).exit_code == 0
    expect run_command("-", input: side.replace("6.6666666", "6.666")).exit_code == 0
  })
}
