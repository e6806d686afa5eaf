// Reads the planner's JSON file, and refuses the mistakes that would quietly leave a home
// unprotected.
part site_file/lot, site_file/plan, site_file/rules, site_file/sky

import json { Json }
import time { Date }
import ./geometry {
  Block, Footprint, Point, Span, enclosing, enclosing_ahead, in_units, is_in_the_open,
  is_open_ahead, steps_per_unit,
}
import ./requirement { Shortfall }
import ./site {
  Lot, Rule, SampleCount, Site, Stories, Unit, Window, is_counted, is_covered, is_in_range,
  is_within_limits,
}
import ./sun { Bearing, Facing, Hours, Latitude, Sample, SampleMinutes, Sky }
import ./sunshine { first_shortfall, is_feasible }

pub data InvalidSite { reason: Text }

// Joins the sentences that are there.
fn InvalidSite.saying(sentences: [Text?]) -> InvalidSite {
  InvalidSite { reason: sentences.filter_map(sentence => sentence).join(". ") }
}

type Offset = F64 where -1e6 <= it <= 1e6, "must be from -1,000,000 to 1,000,000"
type Elevation = F64 where 0.0 <= it <= 1e6, "must be from 0 to 1,000,000"
type Extent = F64 where 0.001 <= it <= 1e6, "must be from 0.001 to 1,000,000"
type Interval = (Offset, Offset) where it.0 < it.1, "must have the lower number first"
type Name = Text where not it.is_blank(), "can't be blank"
type Dates = List<Date> where not it.is_empty(), "must have at least one date"
type Grid = List<List<Stories>> where is_rectangle(it), "must be rows of cells, all of one length"

// It has no upper bound here, so that the refusal of one that's too high can name its cell.
type LeastHeight = Int where it >= 0, "can't be negative"

data SiteFile {
  unit: Unit = :m,
  latitude: Latitude,
  grid_bearing: Bearing = 0.0,
  dates: Dates,
  hours: Hours?,
  sample_minutes: SampleMinutes = 15,
  required_samples: SampleCount?,
  lot: LotEntry,
  buildings: List<BuildingEntry> = [],
  windows: List<WindowEntry>,
  rules: List<RuleEntry> = [],
}

SiteFile is Json

data LotEntry {
  cell_size: Extent,
  story_height: Extent,
  max_stories: Grid,
  min_stories: List<List<LeastHeight>>? = none,
}

data BuildingEntry { name: Name, x: Interval, y: Interval, height: Extent }

data WindowEntry {
  name: Name,
  x: Offset,
  y: Offset,
  z: Elevation,
  facing: Bearing?,
  required_samples: SampleCount?,
}

// Its lists may be empty here, so that the refusal can name the rule.
data RuleEntry {
  name: Name,
  required_samples: SampleCount,
  dates: List<Date>?,
  hours: Hours?,
  windows: List<Text>?,
}

// Whether a building stays off every cell that may be built on.
spec fn leaves_room(building: Block, lot: Lot) -> Bool {
  every cell, limit in lot.max_stories {
    limit == 0 or not building.footprint.overlaps(lot.footprint(cell))
  }
}

spec fn faces_out(window: Window, buildings: [Block]) -> Bool {
  if window.facing is some(facing) { is_open_ahead(window.position, facing.heading, buildings) }
}

spec fn has_a_count(window: Window, rules: [Rule]) -> Bool {
  window.required is not none or any rule in rules { is_covered(rule, window) }
}

spec fn picks_from<T: Exact>(listed: [T], known: [T]) -> Bool {
  listed.size > 0 and listed.all_distinct(item => item) and every item in listed { known.has(item) }
}

// Whether a rule's dates and windows, where it lists them, are some of the site's.
spec fn picks_from_site(rule: Rule, dates: [Date], windows: [Text]) -> Bool {
  has_known_dates = if rule.dates is some(listed) { picks_from(listed, dates) }
  has_known_windows = if rule.windows is some(listed) { picks_from(listed, windows) }
  has_known_dates and has_known_windows
}

pub fn parse(source: [u8]) -> Site {
  // No window loses its protection to a shadow that can't be real, or to a day that's counted
  // twice.
  claim if succeeds {
    (every window in result.windows { is_in_the_open(window.position, result.buildings) })
      and (every building in result.buildings { leaves_room(building, result.lot) })
      and result.dates.all_distinct(date => date)
  }

  // Nor does one lose it by facing into a wall.
  claim if succeeds {
    every window in result.windows { faces_out(window, result.buildings) }
  }

  // No building that the limits allow could swallow one.
  claim if succeeds {
    every stories: [Stories] {
      if is_within_limits(result.lot, stories) {
        every window in result.windows {
          is_in_the_open(window.position, result.lot.blocks(stories))
        }
      }
    }
  }

  // Every window has a plain count or a rule.
  claim if succeeds {
    every window in result.windows { has_a_count(window, result.rules) }
  }

  // No rule misses a home or a day for a slip in its lists, and no two share a name.
  claim if succeeds {
    result.rules.all_distinct(rule => rule.name) and every rule in result.rules {
      picks_from_site(rule, result.dates, result.windows.map(window => window.name))
    }
  }

  // Some building has both its least heights and every window's sun.
  claim if succeeds { is_feasible(result) }

  // Of several mistakes, the one that's refused is the first that these steps come to.
  file = decode(source)
  check_no_repeats(file)
  sky = read_sky(file)
  samples = take_samples(sky)
  window_names: List<Text> = file.windows.map(window => window.name)
  rules = file.rules.map(entry => read_rule(entry, sky, samples, window_names))
  plan = read_plan(file.lot, file.buildings)
  windows = file.windows.map(entry => read_window(entry, file.required_samples, plan, rules))
  site = Site {
    unit: file.unit,
    lot: plan.lot,
    buildings: plan.buildings,
    windows,
    rules,
    dates: sky.dates,
    sample_minutes: sky.sample_minutes,
    samples,
    minutes: Sky { ..sky, sample_minutes: 1 }.samples(),
  }

  check_least_heights(site)
  site
}

fn decode(source: [u8]) -> SiteFile {
  json.decode_strict<SiteFile>(source) catch e { fail InvalidSite { reason: "{e}" } }
}

fn check_no_repeats(file: SiteFile) {
  if first_repeat(file.dates) is some(date) {
    fail InvalidSite { reason: "the date {date} is listed twice" }
  }

  if first_repeat(file.windows.map(window => window.name)) is some(name) {
    fail InvalidSite { reason: "two windows are named \"{name}\"" }
  }

  if first_repeat(file.rules.map(rule => rule.name)) is some(name) {
    fail InvalidSite { reason: "two rules are named \"{name}\"" }
  }
}

fn steps(length: Offset) -> Int {
  (length * F64(steps_per_unit)).round().to_int() else panic("an Offset is finite")
}

fn is_rectangle(rows: [List<Stories>]) -> Bool {
  not rows.is_empty() and rows.all(row => not row.is_empty() and row.size == rows[0].size)
}

fn first_repeat<T: Key + Copy>(items: [T]) -> T? {
  claim (result is none) == items.all_distinct(item => item)

  var seen = Set<T>()
  for index, item in items {
    invariant every other: T { seen.has(other) == items[..index].has(other) }
    invariant items[..index].all_distinct(earlier => earlier)

    if seen.has(item) { return item }
    seen.add(item)
  }

  none
}
