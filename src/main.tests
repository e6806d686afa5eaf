// These tests run the real main on a simulated machine. So do those in command/, which has a file
// for each subject.
import server/scenarios { CommandResult, run_command }
import ./site_text { edited }

// The samples are at 10:00, 12:00 and 14:00. The kitchen's rays cross one cell each, and by hand
// they're 11.1, 11.5 and 11.1 m high there in March, and 4.7, 5.5 and 4.7 m high in December. The
// kitchen needs four of the six, and the cheapest are those over the two lower cells.
pub const three_windows = `
  {
    "latitude": 45, "dates": ["2027-03-20", "2027-12-21"],
    "hours": {"from": "09:00", "to": "15:00"}, "sample_minutes": 120, "required_samples": 4,
    "lot": {"cell_size": 10, "story_height": 3, "max_stories": [[6, 5, 8, 0]]},
    "windows": [
      {"name": "Cellar", "x": 15, "y": 30, "z": 0, "facing": 0},
      {"name": "Kitchen", "x": 15, "y": 20, "z": 1.5, "facing": 180},
      {"name": "Attic", "x": 15, "y": 20, "z": 30, "facing": 90}
    ]
  }
  `

pub fn refused(reason: Str) -> CommandResult {
  CommandResult { exit_code: 1, stderr: "sunlot: {reason}\n" }
}

pub fn with_tool(scene: fn()) {
  scenarios.run(main, autostart: false, files: [("site.json", three_windows)], scene)
}

test "it prints the whole report, from a file or standard input" with scenarios {
  stdout = """
    Largest floor area found: 1,000 m², of the 1,900 m² that the height limits allow

    Allowed heights, in stories of 3 m on cells of 10 m
    1  1  8  .

    Sunshine, in samples of 120 minutes
    Window   Required  Before  After  2027-03-20  2027-12-21
    Cellar          4       0      0      0 of 0      0 of 0  has no sun now
    Kitchen         4       6      4      2 of 3      2 of 3
    Attic           4       2      2      1 of 1      1 of 1  already below, loses none

    Windows that cost the most floor area, as estimated by searching again
    Window   Gained if it's waived  Lost if it's the only one
    Kitchen                 900 m²                     900 m²

    """

  with_tool(() => {
    expect run_command("site.json") == CommandResult { stdout }
    expect run_command("-", input: three_windows) == CommandResult { stdout }
  })
}

test "each kind of mistake has its exit code" with scenarios {
  with_tool(() => {
    expect run_command("-", input: edited(three_windows, "Attic", "Cellar"))
      == CommandResult { exit_code: 1, stderr: "sunlot: two windows are named \"Cellar\"\n" }
    expect run_command("missing.json") == CommandResult {
      exit_code: 2,
      stderr: "sunlot: \"missing.json\": no such file or folder\n",
    }

    expect run_command("").exit_code == 2
  })
}
