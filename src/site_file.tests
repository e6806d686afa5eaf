import random { Rng }
import ./sample_sites { equinox, on_the_hour }
import ./site_text { edited, with_min_stories, with_rules }

const valid = [
  `{"latitude": 40, "dates": ["2027-03-20"], "hours": {"from": "09:00", "to": "15:00"},`,
  `"required_samples": 8,`,
  `"lot": {"cell_size": 5, "story_height": 3.2, "max_stories": [[4, 0], [6, 7]]},`,
  `"buildings": [{"name": "Flats", "x": [0, 10], "y": [20, 30], "height": 9}],`,
  `"windows": [{"name": "A", "x": 5, "y": 20, "z": 1.5, "facing": 180},`,
  `{"name": "B", "x": 5, "y": 25, "z": 9, "required_samples": 2}]}`,
].join("\n")

// Why a file is refused, or else "accepted".
fn verdict(source: [u8]) -> Text {
  _ = parse(source) catch e { return e.reason }
  "accepted"
}

// Why the valid file is refused after this edit.
fn refusal(before: Str, after: Str) -> Text { verdict(edited(valid, before, after)) }

test "a site is read in thousandths of its unit" {
  site = parse(valid)
  expect site.lot == Lot {
    cell_size: 5000,
    story_height: 3200,
    columns: 2,
    min_stories: [0, 0, 0, 0],
    max_stories: [4, 0, 6, 7],
  }

  flats = Footprint { x: Span { low: 0, high: 10_000 }, y: Span { low: 20_000, high: 30_000 } }
  expect site.buildings == [Block { footprint: flats, height: 9000 }]
  expect site.windows == [
    Window {
      name: "A",
      position: Point { x: 5000, y: 20_000, z: 1500 },
      facing: Facing(180.0),
      required: 8,
    },
    Window {
      name: "B",
      position: Point { x: 5000, y: 25_000, z: 9000 },
      facing: none,
      required: 2,
    },
  ]
  expect site.samples.size == 24
}

test "the grid's bearing turns the sun" {
  expect parse(valid).samples.all(sample => sample.toward.y < 0)
  turned = parse(edited(valid, `"latitude"`, `"grid_bearing": 180, "latitude"`))
  expect turned.samples.all(sample => sample.toward.y > 0)
}

test "a value that's out of range is refused by name" {
  expect refusal(`"latitude": 40`, `"latitude": 91`) == `"latitude": must be from -90 to 90 degrees`
  expect refusal(`"z": 1.5`, `"z": -1`) == `"windows[0].z": must be from 0 to 1,000,000`
  expect refusal(`: 8,`, `: -1,`) == `"required_samples": can't be negative`
  expect refusal(`3.2`, `0`) == `"lot.story_height": must be from 0.001 to 1,000,000`
  expect refusal(`[0, 10]`, `[10, 0]`) == `"buildings[0].x": must have the lower number first`
  expect refusal(`15:00`, `08:00`) == `"hours": must start before they end`
  expect refusal(`["2027-03-20"]`, `[]`) == `"dates": must have at least one date`
}

test "the lot has to be a rectangle whose lengths are in range" {
  expect refusal(`[[4, 0], [6, 7]]`, each(`[]`, `[[]]`, `[[4, 0], [6]]`))
    == `"lot.max_stories": must be rows of cells, all of one length`

  too_large = "the lot must be at most 1,000,000 wide, deep and high"
  expect refusal(`[6, 7]`, `[6, 1000000000]`) == too_large
  expect refusal(`"cell_size": 5`, `"cell_size": 500001`) == too_large

  // 312,500 stories of 3.2 are exactly 1,000,000 high.
  expect refusal(`[6, 7]`, `[6, 312500]`) == "accepted"
  expect refusal(`[6, 7]`, `[6, 312501]`) == too_large
}

fn least_refusal(grid: Str) -> Text { verdict(with_min_stories(valid, grid)) }

test "least heights are read in reading order, and may equal the limits" {
  expect parse(with_min_stories(valid, "[[1, 0], [2, 3]]")).lot.min_stories == [1, 0, 2, 3]
  expect parse(with_min_stories(valid, "[[0, 0], [0, 0]]")) == parse(valid)

  undemanding = with_min_stories(edited(valid, `: 8,`, `: 0,`), "[[4, 0], [6, 7]]")
  expect parse(undemanding).lot.min_stories == [4, 0, 6, 7]
}

test "the least heights need the rows and columns of the limits" {
  grid = each(
    "[]",
    "[[], []]",
    "[[0, 0]]",
    "[[0, 0, 0, 0]]",
    "[[0], [0, 0, 0]]",
    "[[0, 0], [0]]",
    "[[0, 0], [0, 0], []]",
  )

  expect least_refusal(grid) == `"min_stories" must have the same rows and columns as "max_stories"`
}

test "a least height has to be a whole number, and not negative" {
  expect least_refusal("[[0, 0], [-1, 0]]") == `"lot.min_stories[1][0]": can't be negative`
  entry = each("1.5", "-0.5", `"2"`, "null", "true", "[1]", "99999999999999999999")
  expect least_refusal("[[0, 0], [{entry}, 0]]").starts_with(`"lot.min_stories[1][0]": `)
  expect least_refusal(each("3", "[1, 2]")).starts_with(`"lot.min_stories`)
}

test "the first least height that's above its limit is refused by its row and column" {
  expect least_refusal("[[4, 1], [7, 0]]")
    == `"min_stories" is 1 at row 1, column 2 of the lot, above its limit of 0`
  expect least_refusal("[[4, 0], [7, 8]]")
    == `"min_stories" is 7 at row 2, column 1 of the lot, above its limit of 6`
  expect least_refusal("[[0, 0], [0, 9000000000]]")
    == `"min_stories" is 9000000000 at row 2, column 2 of the lot, above its limit of 7`
}

test "a misspelled name isn't skipped" {
  expect refusal(`"facing"`, `"faces"`)
    == `"windows[0]": line 5: the name at column 54 isn't allowed here`
}

test "a date or a window can't be listed twice" {
  expect refusal(`"2027-03-20"`, `"2027-03-20", "2027-03-20"`)
    == "the date 2027-03-20 is listed twice"
  expect refusal(`"B"`, `"A"`) == `two windows are named "A"`
}

test "the hours have to hold a sample" {
  expect refusal("15:00", "09:14") == "the hours are too short for one sample"
  expect refusal("15:00", "09:15") == "accepted"
}

test "the samples can't all miss the daylight" {
  // The planner meant from one to four in the afternoon.
  expect refusal(`"09:00", "to": "15:00"`, `"01:00", "to": "04:00"`)
    == `the sun is down at every sample. Check "hours" and "sample_minutes"`
}

test "a polar night is no mistake" {
  arctic = edited(valid, `"latitude": 40`, `"latitude": 80`)
  expect parse(edited(arctic, "03-20", "12-21")).samples.is_empty()
}

test "a site is refused exactly when the sun rises and no sample sees it" (seed: Int) {
  var rng = random.new(seed)
  for _ in 0..20 {
    latitude = rng.between(-90, 90)
    dates = [2027, 2028].map(year => Date { year, month: rng.between(1, 12), day: 21 })
    start = rng.between(0, 22)
    end = rng.between(start + 1, 23)
    hours = Hours { from: on_the_hour(start), to: on_the_hour(end) }
    sample_minutes = rng.between(1, 60 * (end - start))
    file = json.decode<SiteFile>(valid)
    source = json.encode(SiteFile { ..file, latitude: F64(latitude), dates, hours, sample_minutes })

    sky = Sky { latitude: F64(latitude), grid_bearing: 0.0, dates, sample_minutes, hours }
    noons = Sky { ..sky, sample_minutes: 24 * 60, hours: none }
    if sky.samples().is_empty() and not noons.samples().is_empty() {
      expect parse(source) fails InvalidSite { .. }
    } else {
      expect parse(source).samples == sky.samples()
    }
  }
}

test "every window needs a required count" {
  expect refusal(`"required_samples": 8,`, "")
    == `the window "A" needs "required_samples", its own or the site's`
}

test "a window can't be inside a building" {
  expect refusal(`"y": 20,`, `"y": 20.01,`)
    == `the window "A" is inside "Flats". Put it on the wall`
}

test "a window can't be in the seam between two boxes of one building" {
  porch = `"height": 9}, {"name": "Porch", "x": [4, 6], "y": [18, 20], "height": 3}`
  expect refusal(`"height": 9}`, porch)
    == `the window "A" is inside "Porch" and "Flats". Put it on an outside wall`

  // It's in the open at the porch's roof, or in the corner beside it.
  expect refusal(`"height": 9}`, edited(porch, `3}`, `1.5}`)) == "accepted"
  expect refusal(`"height": 9}`, edited(porch, "[4, 6]", each("[4, 5]", "[5, 6]"))) == "accepted"
}

// Walls are at whole numbers, so that they often meet each other and the windows.
fn drawn_building(edit rng: Rng, name: Str, left: Int) -> BuildingEntry {
  (x, y) = (left + rng.below(3), rng.below(3))
  BuildingEntry {
    name,
    x: (F64(x), F64(x + rng.between(1, 2))),
    y: (F64(y), F64(y + rng.between(1, 2))),
    height: F64(rng.between(1, 3)),
  }
}

fn drawn_window(edit rng: Rng, left: Int, facing: Bearing?) -> WindowEntry {
  (x, y, z) = (left + rng.below(5), rng.below(5), rng.below(4))
  WindowEntry { name: "W", x: F64(x), y: F64(y), z: F64(z), facing, required_samples: 1 }
}

fn plan_refusal(lot: LotEntry, buildings: [BuildingEntry], window: WindowEntry) -> Text {
  file = SiteFile { ..json.decode<SiteFile>(valid), lot, buildings, windows: [window] }
  verdict(json.encode(file))
}

// A model of being shut in. It gives the boxes around a spot, in order, or none of them if the spot
// is a hair from the open air.
fn boxes_around(boxes: [BuildingEntry], x: F64, y: F64, z: F64) -> List<BuildingEntry> {
  hair = 1e-12
  nearby = [(x - hair, y - hair), (x - hair, y + hair), (x + hair, y - hair), (x + hair, y + hair)]
  if not nearby.all(spot => boxes.any(box => box.holds(spot, z))) { return [] }
  boxes.filter(box => nearby.any(spot => box.holds(spot, z)))
}

fn BuildingEntry.holds(self, spot: (F64, F64), z: F64) -> Bool {
  @x.0 < spot.0 < @x.1 and @y.0 < spot.1 < @y.1 and z < @height
}

test "a window is refused exactly when a short step ahead is inside the buildings" (seed: Int) {
  var rng = random.new(seed)
  lot = LotEntry { cell_size: 1.0, story_height: 1.0, max_stories: [[1]] }
  for _ in 0..100 {
    buildings = ["A", "B", "C", "D"].map(name => drawn_building(edit rng, name, 10))
    slip = [0.0, 0.0, 0.00001, 1.0, 45.0, 90.0 * rng.float()][rng.below(6)]
    quarters = rng.between(-4, 4)
    facing = 90.0 * F64(quarters) + if rng.between(-4, 3) < quarters { -slip } else { slip }
    window = drawn_window(edit rng, 10, facing)
    x = window.x + 0.01 * facing.to_radians().sin()
    y = window.y + 0.01 * facing.to_radians().cos()
    ahead = boxes_around(buildings, x, y, window.z)

    reason = plan_refusal(lot, buildings, window)
    if not boxes_around(buildings, window.x, window.y, window.z).is_empty() {
      expect reason.starts_with(`the window "W" is inside `)
    } else if ahead.is_empty() {
      expect reason == "accepted"
    } else {
      expect reason.starts_with(`the window "W" faces into `)

      // The buildings that are named are all in the way, and are enough to shut the spot in.
      named = buildings.filter(building => reason.contains("\"{building.name}\""))
      expect not named.is_empty() and boxes_around(named, x, y, window.z) == named
    }
  }
}

// The cells at their limits, in reading order, each named for its place.
fn largest_building(lot: LotEntry) -> List<BuildingEntry> {
  var cells = List<BuildingEntry>()
  for row, limits in lot.max_stories {
    top = F64(lot.max_stories.size - row) * lot.cell_size
    for column, stories in limits {
      if stories == 0 { continue }
      left = F64(column) * lot.cell_size
      cells.push(BuildingEntry {
        name: "row {row + 1}, column {column + 1}",
        x: (left, left + lot.cell_size),
        y: (top - lot.cell_size, top),
        height: F64(stories) * lot.story_height,
      })
    }
  }

  cells
}

test "a window is refused exactly when the lot's cells alone could shut it in" (seed: Int) {
  var rng = random.new(seed)
  for _ in 0..100 {
    (rows, columns) = (rng.between(1, 4), rng.between(1, 4))
    lot = LotEntry {
      cell_size: F64(rng.between(1, 3)),
      story_height: 0.5 * F64(rng.between(1, 3)),
      max_stories: List.filled_by(rows, _ => List.filled_by(columns, _ => rng.below(5))),
    }

    // Its wall is on the lot's left edge.
    neighbor = BuildingEntry { name: "Next door", x: (-5.0, 0.0), y: (0.0, 12.0), height: 9.0 }
    window = drawn_window(edit rng, 0, if rng.below(2) == 0 { none } else { 90.0 })
    around = boxes_around(largest_building(lot), window.x, window.y, window.z)

    reason = plan_refusal(lot, [neighbor], window)
    if around.first() is some(cell) {
      expect reason.contains("\"W\" would be inside the new building, on {cell.name} of the lot")
    } else {
      expect reason == "accepted"
    }
  }
}

test "a window may be in a neighbor's wall that stands on the lot line" {
  touching = edited(valid, "[20, 30]", "[10, 30]")
  on_the_line = edited(touching, `"x": 5, "y": 20`, `"x": 2, "y": 10`)
  expect parse(on_the_line).windows[0].position == Point { x: 2000, y: 10_000, z: 1500 }
}

test "a building may touch the lot, and stand only on cells of 0 stories" {
  expect refusal(`[20, 30]`, `[10, 19]`) == "accepted"
  expect refusal(`[0, 10], "y": [20, 30]`, `[5, 10], "y": [5, 20]`) == "accepted"
  expect refusal(`[20, 30]`, `[9, 20]`)
    .starts_with(`the building "Flats" stands on row 1, column 1 of the lot.`)
}

// Why the file is refused with a rule named R that has these fields too.
fn rule_refusal(fields: Str) -> Text {
  verdict(with_rules(valid, `{"name": "R", "required_samples": 1, ` + fields + "}"))
}

fn hours_refusal(from: Str, to: Str) -> Text {
  rule_refusal("\"hours\": \{\"from\": \"{from}\", \"to\": \"{to}\"}")
}

const two_rules = [
  `{"name": "Year", "required_samples": 9},`,
  `{"name": "Noon", "required_samples": 0, "dates": ["2027-03-20"],`,
  `"hours": {"from": "11:00", "to": "13:00"}, "windows": ["B", "A"]}`,
].join("\n")

test "rules are read in order, and add no samples" {
  hours = Hours { from: on_the_hour(11), to: on_the_hour(13) }
  noon = Rule { name: "Noon", required: 0, dates: [equinox], hours, windows: ["B", "A"] }
  expect parse(with_rules(valid, two_rules))
    == Site { ..parse(valid), rules: [Rule { name: "Year", required: 9 }, noon] }
  expect parse(with_rules(valid, "")) == parse(valid)
}

test "a window needs no plain count if a rule covers it, and keeps one that it has" {
  source = with_rules(edited(valid, `"required_samples": 8,`, ""), two_rules)
  expect parse(source).windows.map(window => window.required) == [none, 2]
  expect parse(with_rules(valid, two_rules)).windows.map(window => window.required) == [8, 2]
}

test "a rule's name, values and fields are checked as elsewhere" {
  refused = [
    (`"Year"`, `"Noon"`, `two rules are named "Noon"`),
    (`"Year"`, `" "`, `"rules[0].name": can't be blank`),
    (`: 9`, `: -1`, `"rules[0].required_samples": can't be negative`),
    (`13:00`, `11:00`, `"rules[1].hours": must start before they end`),
    (`, "required_samples": 9`, "", `"rules[0].required_samples"`),
    (`"windows"`, `"window"`, `"rules[1]": line 5: window isn't allowed here`),
  ]

  (before, after, reason) = each(refused)
  expect verdict(with_rules(valid, edited(two_rules, before, after))).starts_with(reason)
}

test "a rule's dates and windows have to be some of the site's, each listed once" {
  expect rule_refusal(`"dates": []`) == `the rule "R" lists no dates. Leave "dates" out to mean all`
  expect rule_refusal(`"dates": ["2027-03-20", "2027-03-20"]`)
    == `the rule "R" lists "2027-03-20" twice`
  expect rule_refusal(`"dates": ["2027-03-20", "2028-03-20"]`)
    == `the rule "R" lists "2028-03-20", which isn't one of the site's dates`

  expect rule_refusal(`"windows": []`)
    == `the rule "R" lists no windows. Leave "windows" out to mean all`
  expect rule_refusal(`"windows": ["A", "B", "A"]`) == `the rule "R" lists "A" twice`
  expect rule_refusal(`"windows": ["A", "b"]`)
    == `the rule "R" lists "b", which isn't one of the site's windows`
}

test "a rule's hours have to be within the site's, and hold the middle of a period" {
  outside = `the rule "R" has hours that reach outside the site's`
  expect hours_refusal("09:00", "15:00") == "accepted"
  expect hours_refusal("08:59", "15:00") == outside
  expect hours_refusal("09:00", "15:01") == outside

  expect hours_refusal("12:07:30", "12:07:31") == "accepted"
  expect hours_refusal("12:00", "12:07:30")
    .starts_with(`the rule "R" counts no sample with the sun up.`)
}

test "a rule is refused exactly when the sun rises on its dates and it counts none" (seed: Int) {
  var rng = random.new(seed)
  for _ in 0..20 {
    latitude = F64(rng.between(-90, 90))
    dates = [6, 12, rng.between(1, 5)].map(month => Date { year: 2027, month, day: 21 })
    first = rng.below(3)
    picked = copy dates[first..rng.between(first + 1, 3)]
    from = rng.between(0, 22)
    hours = Hours { from: on_the_hour(from), to: on_the_hour(rng.between(from + 1, 23)) }
    rule = RuleEntry { name: "R", required_samples: 1, dates: picked, hours, windows: none }
    file = SiteFile { ..json.decode<SiteFile>(valid), latitude, dates, hours: none, rules: [rule] }

    // Whole hours hold whole periods, so these are the samples that the rule should count.
    own = Sky { latitude, grid_bearing: 0.0, dates: picked, sample_minutes: 15, hours }
    noons = Sky { ..own, sample_minutes: 24 * 60, hours: none }
    if own.samples().is_empty() and not noons.samples().is_empty() {
      expect parse(json.encode(file)) fails InvalidSite { .. }
    } else {
      site = parse(json.encode(file))
      expect site.samples.filter(sample => site.rules[0].counts(sample)) == own.samples()
    }
  }
}

test "a damaged file is read or refused, with no panic" (position: u16, new_byte: u8?) {
  var source = copy each(
    valid,
    with_rules(valid, two_rules),
    with_min_stories(valid, "[[1, 0], [2, 3]]"),
  ).bytes
  index = Int(position) % source.size
  if new_byte is some(byte) { source[index] = byte } else { source.truncate(index) }
  _ = parse(source) catch e { expect not e.reason.is_empty() }
}

// The lot's width and height are whole numbers, which its cells and stories may not divide. The
// neighbor and the windows are exactly on its edges, or else well inside.
test "a refusal for overlapping the lot names just the sizes that were rounded" (seed: Int) {
  var rng = random.new(seed)
  for _ in 0..50 {
    (width, columns) = (rng.between(8, 40), rng.between(1, 7))
    (height, stories) = (rng.between(8, 40), rng.between(1, 7))
    lot = LotEntry {
      cell_size: F64(width) / F64(columns),
      story_height: F64(height) / F64(stories),
      max_stories: [List.filled(columns, Stories(stories))],
    }

    overlap = rng.below(2)
    (x, z) = (F64(width - overlap), F64(height - overlap))
    neighbor = BuildingEntry { name: "Next door", x: (x, 50.0), y: (0.0, 1.0), height: 9.0 }
    away = WindowEntry { name: "W", x: 0.0, y: 60.0, z: 0.0, facing: none, required_samples: 1 }
    on_lot = plan_refusal(lot, [neighbor], away)
    in_wall = plan_refusal(lot, [], WindowEntry { ..away, x, y: 0.5 })
    in_roof = plan_refusal(lot, [], WindowEntry { ..away, x: 0.5, y: 0.5, z })
    for reason in [on_lot, in_wall, in_roof] {
      if reason == "accepted" {
        expect overlap == 0
        continue
      }

      expect overlap == 1 or reason.ends_with("which may be the cause")
      expect size_named(reason, "cell_size") == rounded_share(width, columns)
      expect size_named(reason, "story_height")
        == if reason.starts_with("the window") { rounded_share(height, stories) } else { none }
    }
  }
}

// A length over a count, in thousandths, or none if that needs no rounding.
fn rounded_share(length: Int, count: Int) -> Int? {
  if 1000 * length % count == 0 { none } else { (2000 * length + count) / (2 * count) }
}

// What a refusal says that a field was rounded to, in thousandths.
fn size_named(reason: Str, field: Str) -> Int? {
  (_, rest) = reason.cut_text("\"{field}\" was rounded to ")
  word = try (try rest).words().first()
  (1000.0 * try word.trim_suffix(",").to_float()).round().to_int()
}
