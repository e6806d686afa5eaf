// Reads the planner's JSON file, and refuses the mistakes that would quietly leave a home
// unprotected.
import json { Json }
import time { Date }
import ./geometry {
  Block, Footprint, Point, Span, enclosing, enclosing_ahead, in_units, is_in_the_open,
  is_open_ahead, steps_per_unit,
}
import ./requirement { Shortfall }
import ./site {
  Lot, Rule, SampleCount, Site, Stories, Unit, Window, is_counted, is_covered, is_in_range,
  is_within_limits,
}
import ./sun { Bearing, Facing, Hours, Latitude, Sample, SampleMinutes, Sky }
import ./sunshine { first_shortfall, is_feasible }

pub data InvalidSite { reason: Text }

// Joins the sentences that are there.
fn InvalidSite.saying(sentences: [Text?]) -> InvalidSite {
  InvalidSite { reason: sentences.filter_map(sentence => sentence).join(". ") }
}

type Offset = F64 where -1e6 <= it <= 1e6, "must be from -1,000,000 to 1,000,000"
type Elevation = F64 where 0.0 <= it <= 1e6, "must be from 0 to 1,000,000"
type Extent = F64 where 0.001 <= it <= 1e6, "must be from 0.001 to 1,000,000"
type Interval = (Offset, Offset) where it.0 < it.1, "must have the lower number first"
type Name = Text where not it.is_blank(), "can't be blank"
type Dates = List<Date> where not it.is_empty(), "must have at least one date"
type Grid = List<List<Stories>> where is_rectangle(it), "must be rows of cells, all of one length"

// It has no upper bound here, so that the refusal of one that's too high can name its cell.
type LeastHeight = Int where it >= 0, "can't be negative"

data SiteFile {
  unit: Unit = :m,
  latitude: Latitude,
  grid_bearing: Bearing = 0.0,
  dates: Dates,
  hours: Hours?,
  sample_minutes: SampleMinutes = 15,
  required_samples: SampleCount?,
  lot: LotEntry,
  buildings: List<BuildingEntry> = [],
  windows: List<WindowEntry>,
  rules: List<RuleEntry> = [],
}

SiteFile is Json

data LotEntry {
  cell_size: Extent,
  story_height: Extent,
  max_stories: Grid,
  min_stories: List<List<LeastHeight>>? = none,
}

data BuildingEntry { name: Name, x: Interval, y: Interval, height: Extent }

data WindowEntry {
  name: Name,
  x: Offset,
  y: Offset,
  z: Elevation,
  facing: Bearing?,
  required_samples: SampleCount?,
}

// Its lists may be empty here, so that the refusal can name the rule.
data RuleEntry {
  name: Name,
  required_samples: SampleCount,
  dates: List<Date>?,
  hours: Hours?,
  windows: List<Text>?,
}

// Whether a building stays off every cell that may be built on.
spec fn leaves_room(building: Block, lot: Lot) -> Bool {
  every cell, limit in lot.max_stories {
    limit == 0 or not building.footprint.overlaps(lot.footprint(cell))
  }
}

// Whether each cell's least height is the one in its row and column of this grid.
spec fn are_least_heights_of(rows: [List<LeastHeight>], lot: Lot) -> Bool {
  rows.size == lot.rows()
    and (every row in rows { row.size == lot.columns })
    and every cell, count in lot.min_stories {
      count == rows[cell / lot.columns][cell % lot.columns]
    }
}

spec fn faces_out(window: Window, buildings: [Block]) -> Bool {
  if window.facing is some(facing) { is_open_ahead(window.position, facing.heading, buildings) }
}

spec fn has_a_count(window: Window, rules: [Rule]) -> Bool {
  window.required is not none or any rule in rules { is_covered(rule, window) }
}

spec fn picks_from<T: Exact>(listed: [T], known: [T]) -> Bool {
  listed.size > 0 and listed.all_distinct(item => item) and every item in listed { known.has(item) }
}

// Whether a rule's dates and windows, where it lists them, are some of the site's.
spec fn picks_from_site(rule: Rule, dates: [Date], windows: [Text]) -> Bool {
  has_known_dates = if rule.dates is some(listed) { picks_from(listed, dates) }
  has_known_windows = if rule.windows is some(listed) { picks_from(listed, windows) }
  has_known_dates and has_known_windows
}

pub fn parse(source: [u8]) -> Site {
  // No window loses its protection to a shadow that can't be real, or to a day that's counted
  // twice.
  claim if succeeds {
    (every window in result.windows { is_in_the_open(window.position, result.buildings) })
      and (every building in result.buildings { leaves_room(building, result.lot) })
      and result.dates.all_distinct(date => date)
  }

  // Nor does one lose it by facing into a wall.
  claim if succeeds {
    every window in result.windows { faces_out(window, result.buildings) }
  }

  // No building that the limits allow could swallow one.
  claim if succeeds {
    every stories: [Stories] {
      if is_within_limits(result.lot, stories) {
        every window in result.windows {
          is_in_the_open(window.position, result.lot.blocks(stories))
        }
      }
    }
  }

  // Every window has a plain count or a rule.
  claim if succeeds {
    every window in result.windows { has_a_count(window, result.rules) }
  }

  // No rule misses a home or a day for a slip in its lists, and no two share a name.
  claim if succeeds {
    result.rules.all_distinct(rule => rule.name) and every rule in result.rules {
      picks_from_site(rule, result.dates, result.windows.map(window => window.name))
    }
  }

  // Some building has both its least heights and every window's sun.
  claim if succeeds { is_feasible(result) }

  // Of several mistakes, the one that's refused is the first that these steps come to.
  file = decode(source)
  check_no_repeats(file)
  sky = read_sky(file)
  samples = take_samples(sky)
  window_names: List<Text> = file.windows.map(window => window.name)
  rules = file.rules.map(entry => read_rule(entry, sky, samples, window_names))
  plan = read_plan(file.lot, file.buildings)
  windows = file.windows.map(entry => read_window(entry, file.required_samples, plan, rules))
  site = Site {
    unit: file.unit,
    lot: plan.lot,
    buildings: plan.buildings,
    windows,
    rules,
    dates: sky.dates,
    sample_minutes: sky.sample_minutes,
    samples,
    minutes: Sky { ..sky, sample_minutes: 1 }.samples(),
  }

  check_least_heights(site)
  site
}

fn decode(source: [u8]) -> SiteFile {
  json.decode_strict<SiteFile>(source) catch e { fail InvalidSite { reason: "{e}" } }
}

fn check_no_repeats(file: SiteFile) {
  if first_repeat(file.dates) is some(date) {
    fail InvalidSite { reason: "the date {date} is listed twice" }
  }

  if first_repeat(file.windows.map(window => window.name)) is some(name) {
    fail InvalidSite { reason: "two windows are named \"{name}\"" }
  }

  if first_repeat(file.rules.map(rule => rule.name)) is some(name) {
    fail InvalidSite { reason: "two rules are named \"{name}\"" }
  }
}

fn read_sky(file: SiteFile) -> Sky {
  SiteFile { latitude, grid_bearing, dates, sample_minutes, hours, .. } = file
  if hours is some(given) and given.length() < 1m * sample_minutes {
    fail InvalidSite { reason: "the hours are too short for one sample" }
  }

  Sky { latitude, grid_bearing, dates, sample_minutes, hours }
}

// There may only be none if every date is in a polar night.
fn take_samples(sky: Sky) -> List<Sample> {
  samples = sky.samples()
  if samples.is_empty() and sky.has_daylight() {
    fail InvalidSite {
      reason: `the sun is down at every sample. Check "hours" and "sample_minutes"`,
    }
  }

  samples
}

// A taller building only takes more sun, so if the least heights darken a window, every design
// does.
fn check_least_heights(site: Site) {
  claim succeeds == is_feasible(site)

  // An empty lot darkens nobody, so there's no need to trace it.
  if site.lot.min_stories.all(count => count == 0) { return }

  Shortfall { requirement, due, left } = first_shortfall(site, site.lot.min_stories) else return
  window = site.windows[requirement.window].name
  owed = due.with_noun("sunny sample", "sunny samples")
  loss = "leave the window \"{window}\" {left} of the {owed} that it must keep"
  under_rule = requirement.rule.map(rule => " under the rule \"{site.rules[rule].name}\"") else ""
  fail InvalidSite { reason: "\"min_stories\" alone would {loss}{under_rule}" }
}

fn read_rule(entry: RuleEntry, sky: Sky, samples: [Sample], window_names: [Text]) -> Rule {
  claim if succeeds {
    result.name == entry.name and picks_from_site(result, sky.dates, window_names)
  }

  // It's only left with nothing to count if the sun doesn't rise on any of its dates.
  claim if succeeds {
    (any sample in samples { is_counted(result, sample) })
      or not Sky { ..sky, dates: result.dates else sky.dates }.has_daylight()
  }

  RuleEntry { name, required_samples, dates, hours, windows } = entry
  subject = "the rule \"{name}\""
  if dates is some(listed) { check_list(subject, "dates", listed, sky.dates) }
  if windows is some(listed) { check_list(subject, "windows", listed, window_names) }
  if hours is some(own) and sky.hours is some(all) and (own.from < all.from or all.to < own.to) {
    fail InvalidSite { reason: "{subject} has hours that reach outside the site's" }
  }

  rule = Rule { name, required: required_samples, dates, hours, windows }
  if rule.count_in(samples) == 0 and Sky { ..sky, dates: dates else sky.dates }.has_daylight() {
    advice = "A sample is taken in the middle of its period"
    fail InvalidSite { reason: "{subject} counts no sample with the sun up. {advice}" }
  }

  rule
}

fn check_list<T: Key + Copy + Shown>(subject: Str, field: Str, listed: [T], known: [T]) {
  claim succeeds == picks_from(listed, known)

  if listed.is_empty() {
    fail InvalidSite { reason: "{subject} lists no {field}. Leave \"{field}\" out to mean all" }
  }

  if first_repeat(listed) is some(item) {
    fail InvalidSite { reason: "{subject} lists \"{item}\" twice" }
  }

  if listed.first_where(item => not known.has(item)) is some(item) {
    fail InvalidSite { reason: "{subject} lists \"{item}\", which isn't one of the site's {field}" }
  }
}

fn read_lot(entry: LotEntry) -> Lot {
  // Each limit goes to the cell in the row and column where the planner wrote it.
  claim if succeeds {
    result.max_stories.size == entry.max_stories.size * result.columns
      and every row, limits in entry.max_stories {
        result.max_stories[row * result.columns..(row + 1) * result.columns] == limits
      }
  }

  // So does each least height, and they're all 0 if she wrote none.
  claim if succeeds {
    if entry.min_stories is some(rows) {
      are_least_heights_of(rows, result)
    } else {
      every count in result.min_stories { count == 0 }
    }
  }

  cell_size = steps(entry.cell_size)
  story_height = steps(entry.story_height)
  columns = entry.max_stories[0].size
  max_stories = entry.max_stories.flat_map(row => row)
  if not is_in_range(cell_size, story_height, columns, max_stories) {
    fail InvalidSite { reason: "the lot must be at most 1,000,000 wide, deep and high" }
  }

  min_stories = if entry.min_stories is some(rows) {
    read_least_heights(rows, columns, max_stories)
  } else {
    List.filled(max_stories.size, Stories(0))
  }

  Lot { cell_size, story_height, columns, min_stories, max_stories }
}

fn read_least_heights(
  rows: [List<LeastHeight>],
  columns: Size,
  max_stories: [Stories],
) -> List<Stories> {
  require columns > 0
  claim if succeeds {
    result.size == max_stories.size
      and every cell, count in result { count == rows[cell / columns][cell % columns] }
  }

  if rows.size != max_stories.size / columns or rows.any(row => row.size != columns) {
    fail InvalidSite {
      reason: `"min_stories" must have the same rows and columns as "max_stories"`,
    }
  }

  List.filled_by(max_stories.size, cell => {
    least = rows[cell / columns][cell % columns]
    limit = max_stories[cell]
    if least > limit {
      place = cell_name(cell, columns)
      fail InvalidSite {
        reason: "\"min_stories\" is {least} at {place}, above its limit of {limit}",
      }
    }

    Stories(least)
  })
}

// The lot and the buildings around it, with what a refusal has to say about them.
data Plan {
  lot: Lot,
  buildings: List<Block>,
  building_names: List<Text>,
  cell_size_note: Text?,
  story_height_note: Text?,
}

fn read_plan(lot: LotEntry, buildings: [BuildingEntry]) -> Plan {
  claim if succeeds {
    every building in result.buildings { leaves_room(building, result.lot) }
  }

  plan = Plan {
    lot: read_lot(lot),
    buildings: buildings.map(building => building.block()),
    building_names: buildings.map(building => building.name),
    cell_size_note: rounding_note("cell_size", lot.cell_size),
    story_height_note: rounding_note("story_height", lot.story_height),
  }

  for index, building in plan.buildings {
    plan.check_leaves_room(building, plan.building_names[index])
  }

  plan
}

// If a building that's to be torn down counted as existing, its shadow would excuse the new one's.
fn Plan.check_leaves_room(self, building: Block, name: Str) {
  claim succeeds == leaves_room(building, @lot)

  for cell, stories in @lot.max_stories {
    if stories > 0 and building.footprint.overlaps(@lot.footprint(cell)) {
      fail InvalidSite.saying([
        "the building \"{name}\" stands on {cell_name(cell, @lot.columns)}",
        "Give that cell 0 stories if the building stays, or leave the building out",
        @cell_size_note,
      ])
    }
  }
}

fn read_window(entry: WindowEntry, site_count: SampleCount?, plan: Plan, rules: [Rule]) -> Window {
  claim if succeeds {
    is_in_the_open(result.position, plan.buildings)
      and faces_out(result, plan.buildings)
      and has_a_count(result, rules)
      and result.name == entry.name
      and is_in_the_open(result.position, plan.lot.blocks(plan.lot.max_stories))
  }

  window = Window {
    name: entry.name,
    position: Point { x: steps(entry.x), y: steps(entry.y), z: steps(entry.z) },
    facing: entry.facing.map(Facing.new),
    required: entry.required_samples else site_count,
  }

  plan.check_outside_buildings(window)
  plan.check_outside_new_building(window)
  plan.check_faces_out(window)
  check_has_a_count(window, rules)
  window
}

// A window that's inside a building would have no sun to protect.
fn Plan.check_outside_buildings(self, window: Window) {
  around = enclosing(@buildings, window.position)
  if around.is_empty() { return }

  fail InvalidSite.saying([
    "the window \"{window.name}\" is inside {@names_of(around)}",
    if around.size == 1 { "Put it on the wall" } else { "Put it on an outside wall" },
  ])
}

// A window that's inside the lot is taken for a slip, which would leave the real one unprotected.
fn Plan.check_outside_new_building(self, window: Window) {
  cell = enclosing(@lot.blocks(@lot.max_stories), window.position).min() else return
  place = cell_name(cell, @lot.columns)
  fail InvalidSite.saying([
    "the window \"{window.name}\" would be inside the new building, on {place}",
    "Move the window, or give that cell 0 stories",
    @cell_size_note,
    @story_height_note,
  ])
}

// A window that faces into a building would have little or no sun to protect.
fn Plan.check_faces_out(self, window: Window) {
  facing = window.facing else return
  ahead = enclosing_ahead(@buildings, window.position, facing.heading)
  if ahead.is_empty() { return }

  fail InvalidSite.saying([
    "the window \"{window.name}\" faces into {@names_of(ahead)}",
    `"facing" is in degrees clockwise from the top of the plan`,
  ])
}

fn check_has_a_count(window: Window, rules: [Rule]) {
  if window.required is not none or rules.any(rule => rule.covers(window)) { return }

  count = `"required_samples", its own or the site's`
  or_rule = if rules.is_empty() { "" } else { ", or a rule that covers it" }
  fail InvalidSite { reason: "the window \"{window.name}\" needs {count}{or_rule}" }
}

fn Plan.names_of(self, buildings: [Size]) -> Text {
  buildings.map(index => "\"{@building_names[index]}\"").join(" and ")
}

// A sentence for a refusal, or none if the size needed no rounding. The error adds up over the
// cells or stories, so the lot may reach further than it does by the planner's figures.
fn rounding_note(field: Str, size: Extent) -> Text? {
  rounded = in_units(steps(size))
  if rounded == size { return none }
  "\"{field}\" was rounded to {rounded}, which may be the cause"
}

fn cell_name(cell: Size, columns: Size) -> Text {
  "row {cell / columns + 1}, column {cell % columns + 1} of the lot"
}

fn BuildingEntry.block(self) -> Block {
  Block { footprint: Footprint { x: span(@x), y: span(@y) }, height: steps(@height) }
}

fn span(interval: Interval) -> Span { Span { low: steps(interval.0), high: steps(interval.1) } }

fn steps(length: Offset) -> Int {
  (length * F64(steps_per_unit)).round().to_int() else panic("an Offset is finite")
}

fn is_rectangle(rows: [List<Stories>]) -> Bool {
  not rows.is_empty() and rows.all(row => not row.is_empty() and row.size == rows[0].size)
}

fn first_repeat<T: Key + Copy>(items: [T]) -> T? {
  claim (result is none) == items.all_distinct(item => item)

  var seen = Set<T>()
  for index, item in items {
    invariant every other: T { seen.has(other) == items[..index].has(other) }
    invariant items[..index].all_distinct(earlier => earlier)

    if seen.has(item) { return item }
    seen.add(item)
  }

  none
}
