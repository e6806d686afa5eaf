import ./site_file

// Ten windows beside a lot that has several designs of nearly the largest area, and then one that
// has no sun.
fn street() -> Site {
  north = [(35, 1.5), (44, 1.5), (22, 4.5), (44, 1.5), (39, 4.5), (4, 4.5), (4, 1.5)]
  var windows = List<Text>()
  for index, (x, z) in north { windows.push(entry("N{index}", x, 25, z, 180)) }
  for index, y in [15, 14, 1] { windows.push(entry("E{index}", 56, y, 4.5, 270)) }
  windows.push(`{"name": "Back", "x": 10, "y": 35, "z": 1.5}`)

  row = "[20, 20, 20, 20, 20, 20, 20, 20, 20, 20]"
  site_file.parse(
    [
      `{"latitude": 52, "grid_bearing": -20, "dates": ["2027-03-20", "2027-12-21"],`,
      `"hours": {"from": "08:00", "to": "16:00"}, "required_samples": 20,`,
      `"lot": {"cell_size": 5, "story_height": 3, "max_stories": ` + "[{row}, {row}, {row}]},",
      `"buildings": [{"name": "n", "x": [-20, 70], "y": [25, 35], "height": 12},`,
      `{"name": "e", "x": [56, 66], "y": [0, 15], "height": 12}],`,
      `"windows": [` + windows.join(",\n") + "]}",
    ].join("\n")
  )
}

fn entry(name: Str, x: Int, y: Int, z: F64, facing: Int) -> Text {
  "\{\"name\": \"{name}\", \"x\": {x}, \"y\": {y}, \"z\": {z}, \"facing\": {facing}}"
}

// The heights, and each cost that's printed by its window's name, with just these of the windows.
fn answer(positions: [Size]) -> (List<Stories>, Map<Text, Cost>) {
  var site = street()
  site.windows = positions.map(position => site.windows[position])
  study = Study(site, 1)
  var costs = Map<Text, Cost>()
  for index, cost in study.window_costs {
    if cost.loss_if_alone > 0 { costs[site.windows[index].name] = cost }
  }

  (study.design.stories, costs)
}

test "a window with no sun changes no height and no cost" {
  with_back = answer([0, 1, 2, 3, 4, 5, 6, 7, 8, 9, 10])
  expect with_back == answer([0, 1, 2, 3, 4, 5, 6, 7, 8, 9])
  expect with_back.0.sum() * 25 >= 8550
}

test "nor does listing a window last" {
  expect answer([0, 1, 2, 4, 5, 6, 7, 8, 9, 3]) == answer([0, 1, 2, 3, 4, 5, 6, 7, 8, 9])
}
